# Notes

## Open questions
None.

## Rules that must always hold
1. A sound that I hear from another room points through the opening of the door that it names, and never
   at the wall beside it, even in an earlier answer.
2. Closing a door never makes a sound louder.
3. My navigation cues are worked out before any background sound.
4. A navigation cue never tells me how things were before a door changed.
5. If I'm given an earlier answer, I'm told how old it is.
6. Every sound that I ask about in a frame gets one reply.
7. Other games' large searches never use up the memory that my game was counted for, on a server with
   2 GB or more.
8. A sound anywhere in the opening of a door of my room always comes straight to me, whichever side I'm on.
9. While a sound and I stay still, a reply is never louder than the last frame's, unless a door was
   opened further or added in between. That goes for earlier answers too.
10. A new answer for a sound in plain view, however many rooms away, has the direction, loudness, delay
    and muffling that it would have with no walls between us. An opening that's just a point gives no
    view, even one sent as corners.
11. Removing a door never makes a sound louder, while that sound and I stay still.
12. After a door is removed, a new answer is what it would be if that door had never been sent. Where routes
    tie exactly, either will do.
13. From a second after a door changes, nothing that I'm told is from before that change.

## Other rules
- A sound has one route, the loudest before rounding to a tenth of a decibel, whatever was asked before.
  Each leg's length is still rounded up to a millimeter. Of two that are equally loud, the shorter wins, and
  then one that's in plain view. If their door losses differ and they're within 0.001 dB, either will do.
- A line that runs along a wall has to meet its openings in order, for its sound to be in plain view.
- A sound fades by 6 dB each time that its route doubles in length, beyond the first meter.
- A door's loss is in proportion to how far it's closed, rounded up to a whole decibel.
- A point on a floor between two rooms is in the upper one. On a wall, it's in the room with the
  higher floor, or else the one that was sent first. A listener is in just that room. A sound is in
  that room, and in the rooms of every door whose opening holds it.
- A door with no size is a point. A player whose ears are just above it hears the next room from
  straight below.
- A door whose corners are where its rooms touch, but whose point isn't, is `point_outside_opening`.
- A listener who stands anywhere in a route's first opening hears the sound from its next stop. If
  they're on that very point too, they hear it from the first other point that the route goes on to.
- A sound that's straight above or below the listener, or at the same point, has an azimuth of 0.
- A frame hears the doors as they are at its `frame` line, even if one changed after an `ask`.
- There are two importances, navigation and background.
- A navigation cue that can't meet its deadline is still worked out, and labeled `late`.
- A background sound that's out of time, and has no earlier answer that fits, is `missed`.
- A name can be asked about once in a frame. The second call is refused.
- Calls with the same importance and deadline are answered in the order that they were sent.
- A background sound that's out of time still gets a new answer if it needs no more searching, as in
  the listener's own room, or in plain view in the next. One that's always too faint for its deadline
  stays old, or `missed`.
- An earlier answer is reused only if the last frame gave it, the listener is still in the same room, and
  the source is in just the same rooms. While the doors stay as they are, it has no greatest age.
- Once `open` leaves any door more open than it was, or `door` adds one, no answer from before that is
  reused, even a silent one, and even if the door closes again. `remove` drops those that name its door,
  even if another opening overlaps the place.
- Once any door is removed or left less open, even if its loss stays the same, an answer from before is
  reused for under 1,000 ms more. That runs from when the server reads the line to when it words the reply.
  Adding a room isn't a change.
- Rules 2, 9 and 11 count staying still from when the last frame's answer was worked out. An earlier answer
  keeps its loudness after a move within a room, so the next new answer can be louder.
- A new room can take in a listener or a sound that's on its floor or its wall, which counts as moving.
- A refused frame doesn't count as the last frame, so the answers from before it can still be reused.
- An earlier answer keeps its door and its next stop, even if that stop was a sound that has since moved.
  Its crossing place and direction are from where the listener is and faces now.
- Games share no world. Each connection has its own, and one listener.
- A heavy game waits for memory, so its cues can be late by as long as the large searches ahead of it
  take. The line doesn't put cues ahead of other games' background sounds.
- A game that has just connected is served like any other, however busy its core is.
- The very largest searches may delay other games. A cue that's held up before it's read can still
  say `fresh`.
- A game that closes its sending side is still answered, unless it needs a large search. It's then
  taken to have left.
- A game that leaves with over about 100 KB of commands unread may keep its place in line until it's
  next sent a reply, since TCP holds its close back behind them.
- Rooms can't be moved or removed. A game connects again for a new level.
