# Notes

## Rules that must always hold
1. A sound that I hear from another room points through the opening of the door that it names, and never
   at the wall beside it, even in an earlier answer.
2. Closing or removing a door never makes a sound louder. While a sound and I stay still, no reply, new or
   earlier, is louder than the last frame's, unless a door was opened further or added in between. Staying
   still counts from when the last frame's answer was worked out, and being taken into a new room is a move.
3. My navigation cues are worked out before any background sound.
4. A navigation cue never tells me how things were before a door changed. From a second after the change,
   no other reply does either.
5. If I'm given an earlier answer, I'm told how old it is.
6. Every sound that I ask about in a frame gets one reply.
7. Other games' large searches never use up the memory that my game was counted for, on a server with
   2 GB or more.
8. A sound anywhere in the opening of a door of my room always comes straight to me, whichever side I'm on.
9. A new answer for a sound in plain view, however many rooms away, has the direction, loudness, delay
   and muffling that it would have with no walls between us. An opening that's just a point gives no
   view, even one sent as corners.
10. After a door is removed, a new answer is what it would be if that door had never been sent. Where routes
    tie exactly, either will do.

## Other rules

### Rooms and doors
- A point on a floor between two rooms is in the upper one. On a wall, it's in the room with the higher
  floor, or else the one that was sent first. A listener is in just that room, even in an opening. A new
  room can take in a listener or a sound that's on its floor or its wall.
- A door's loss is in proportion to how far it's closed, rounded up to a whole decibel.
- A door whose corners are where its rooms touch, but whose point isn't, is `point_outside_opening`.

### Routes and directions
- A sound fades by 6 dB each time that its route doubles in length, beyond the first meter.
- Routes are compared before they're rounded to a tenth of a decibel, whatever was asked before, but with
  each leg's length rounded up to a millimeter. Of two that are equally loud, the shorter wins, and then one
  that's in plain view. If their door losses differ and they're within 0.001 dB, either will do.
- A line that runs along a wall has to meet its openings in order, for its sound to be in plain view.
- A listener who stands in a route's first opening, and on its next stop too, hears the sound from the
  first other point that the route goes on to.
- A player whose ears are just above a door with no size hears the next room from straight below.
- A sound that's straight above or below the listener, or at the same point, has an azimuth of 0.

### Frames
- A name can be asked about once in a frame. The second call is refused.
- Calls with the same importance and deadline are answered in the order that they were sent.
- A background sound that's out of time still gets a new answer if it needs no more searching, as when the
  search for another call has passed it.

### Earlier answers
- Any `open` or `close` that moves a door is a change, even if the door's loss stays the same. Adding a
  room isn't one.
- An answer that was dropped stays dropped, even if the door that opened closes again. `remove` drops those
  that name its door even if another opening overlaps the place.
- The second after a change runs from when the server reads that line to when it words the reply. At
  exactly 1,000 ms, the answer is no longer reused.
- A refused frame doesn't count as the last frame, so the answers from before it can still be reused.

### Sharing the server
- The line for large searches doesn't put one game's cues ahead of another's background sounds.
- A game that has just connected is served like any other, however busy its core is.
- A game that leaves with over about 100 KB of commands unread may keep its place in line until it's
  next sent a reply, since TCP holds its close back behind them.
