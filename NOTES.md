# Notes

## Rules that must always hold
1. A sound that I hear from another room points toward the opening that it arrives through.
2. Closing a door never makes a sound louder.
3. My navigation cues are worked out before any background sound.
4. A navigation cue never tells me how things were before a door changed.
5. If I'm given an earlier answer, I'm told how old it is.
6. Every sound that I ask about in a frame gets one reply.
7. Other games' large searches never use up the memory that my game was counted for, on a server with
   2 GB or more.
8. A sound on a door of my room always comes straight from that door, whichever side I'm on.
9. While a sound and I stay still, a reply is never louder than the last frame's, unless a door was
   opened further or added in between. That goes for earlier answers too.

## Other rules
- A sound has one route, the loudest. Of two that are equal to a tenth of a decibel, the shorter wins.
- A sound fades by 6 dB each time that its route doubles in length, beyond the first meter.
- A door's loss is in proportion to how far it's closed, rounded up to a whole decibel.
- A point on a floor between two rooms is in the upper one. On a wall, it's in the room with the
  higher floor, or else the one that was sent first. A listener is in just that room. A sound on a
  door's very point is in that room, and in the rooms of every door at that point.
- A door is a point. A player whose ears are just above it hears the next room from straight below.
- A listener who stands on a door's very point hears a sound from where its route goes next.
- A sound that's straight above or below the listener, or at the same point, has an azimuth of 0.
- A frame hears the doors as they are at its `frame` line, even if one changed after an `ask`.
- There are two importances, navigation and background.
- A navigation cue that can't meet its deadline is still worked out, and labeled `late`.
- A background sound that's out of time, and has no earlier answer that fits, is `missed`.
- A name can be asked about once in a frame. The second call is refused.
- Calls with the same importance and deadline are answered in the order that they were sent.
- A background sound that's out of time still gets a new answer if it needs no more searching, as in
  the listener's own room. One that's always too faint for its deadline stays old, or `missed`.
- An earlier answer is reused only if the last frame gave it, the listener is still in the same room, and
  the source is in just the same rooms. It has no greatest age.
- Once `open` leaves any door more open than it was, or `door` adds one, no answer from before that is
  reused, even a silent one, and even if the door closes again. Earlier answers survive every other
  change to the world and any refused command, so one can stay loud behind a door that has closed.
- Rules 2 and 9 count staying still from when the last frame's answer was worked out. An earlier answer
  keeps its loudness after a move within a room, so the next new answer can be louder.
- A new room can take in a listener or a sound that's on its floor or its wall, which counts as moving.
- A refused frame doesn't count as the last frame, so the answers from before it can still be reused.
- An earlier answer keeps its door, but its direction is from where the listener is and faces now. On
  that door's very point, it points to where its route went next when it was worked out.
- Games share no world. Each connection has its own, and one listener.
- A heavy game waits for memory, so its cues can be late by as long as the large searches ahead of it
  take. The line doesn't put cues ahead of other games' background sounds.
- The very largest searches may delay other games. A cue that's held up before it's read can still
  say `fresh`.
- A game that closes its sending side is still answered, unless it needs a large search. It's then
  taken to have left.
- A game that leaves with over about 100 KB of commands unread may keep its place in line until it's
  next sent a reply, since TCP holds its close back behind them.
- Rooms and doors can't be moved or removed. A game connects again for a new level.
