# Where Sounds Come From

A TCP server for audio games, whose players find their way by hearing which doorway a sound comes
through. A game sends its rooms and doors, and then asks about its sounds every frame. The server
finds each sound's loudest route through the doors, and returns its direction, loudness, delay and
muffling. Navigation cues are worked out first. If time runs short, a background sound gets its
earlier answer, labeled with its age.

    stet build
    tmp/main --listen 127.0.0.1:7400

There's no sign-in, so run it beside the game or on a network that you trust.

## Try it

Paste this into bash. A player in a hall faces north, and listens to a kettle in the kitchen.

```bash
exec 3<>/dev/tcp/127.0.0.1/7400
cat >&3 <<END
room hall 0 0 0 4 6 3
room kitchen 4 0 0 10 6 3
room gallery 0 6 0 10 8 3
door kitchen_door hall kitchen 4 3 1.5 25
door west_arch hall gallery 1 6 1.5 20
door east_arch kitchen gallery 8 6 1.5 20
ask kettle navigation 2 8 1 1.5
frame 2 1 1.5 0
close kitchen_door
ask kettle navigation 2 8 1 1.5
frame 2 1 1.5 0
END
head -n 11 <&3 | grep heard
```

The kettle is ahead and to the right, at the kitchen door. Once that closes, it comes the long way
around, from the arch: quieter, later and duller.

    heard kettle azimuth=45.0 elevation=0.0 loudness=-17.3 delay=21.3 muffling=0.09 door=kitchen_door status=fresh
    heard kettle azimuth=-11.3 elevation=0.0 loudness=-24.7 delay=49.9 muffling=0.32 door=west_arch status=fresh

## The protocol

Each command and each reply is a line of words. Each connection has a world of its own, which ends
with it. Positions are in meters, to the nearest millimeter: x is east, y is north and z is up.

| Command | What it does | Reply |
|-|-|-|
| `room NAME X Y Z X Y Z` | Adds a box with these opposite corners. Rooms may touch, but not overlap. | `ok` |
| `door NAME ROOM ROOM X Y Z LOSS [X Y Z X Y Z]` | Adds an open door, at a point where the two rooms touch. When it's closed, it takes LOSS decibels off a sound: a whole number up to 120. The last six numbers give it a size (see below). | `ok` |
| `close DOOR` | Closes a door. | `ok` |
| `open DOOR [PERCENT]` | Sets how far open a door is: a whole number from 0 to the default of 100. | `ok` |
| `remove DOOR` | Takes a door out of the world, however far open it is (see below). | `ok` |
| `ask NAME IMPORTANCE DEADLINE X Y Z` | Asks about a sound in the next frame. IMPORTANCE is `navigation` or `background`. DEADLINE is 0 or more milliseconds from when the server reads this line. | None yet |
| `frame X Y Z FACING` | Answers those calls for a listener at this point, who faces this many degrees clockwise from north. | A line for each call, then `done` |

Sound passes only through doors, and never through walls. A door is any opening, such as a window or
a stairwell. Put its point where a player should walk: in the middle, at ear height. If walls are
thick, have the rooms meet in the middle of them.

To mark a door, put a sound on its point, or anywhere in its opening. It's then in both of the door's
rooms, whether it's open or closed. A listener in either hears it in a straight line, with no loss and
no `door` field, and any other hears its loudest route from either. Anywhere else on a wall, a sound
is in just one room, so put it a millimeter inside the room that should hear it.

Send a frame's `ask` lines and its `frame` line in one write. The navigation cues come back first,
and then the background sounds, each in order of deadline.

| Reply | Meaning |
|-|-|
| `heard NAME azimuth=… elevation=… loudness=… delay=… muffling=… [door=…] status=…` | The sound can be heard. |
| `silent NAME status=…` | It has no route, or every route loses more than 120 dB. |
| `missed NAME` | There was no time for this background sound, and no earlier answer fits. |
| `outside NAME` | The sound isn't in any room. |

| Field | Meaning |
|-|-|
| `azimuth` | Degrees to the right of straight ahead, from -180 to 180. |
| `elevation` | Degrees above the level, from -90 to 90. |
| `loudness` | Decibels, compared with the same sound 1 m away. It's never above 0. |
| `delay` | Milliseconds that the sound takes along its route. |
| `muffling` | From 0 for clear to 1 for no treble. Corners and closed doors add to it. |
| `door` | The opening that it arrives through, if it's in another room. |
| `status=fresh` | It was worked out in this frame, before its deadline. |
| `status=late` | It was worked out in this frame, but not before its deadline. |
| `status=earlier age=…` | It was worked out this many milliseconds ago. Only a background sound gets this. |

Opening any door further, or adding one, drops every earlier answer. Once any door is removed or left
less open, an answer from before that, even a `silent` one, is reused for just 1,000 ms more, and can be
too loud until then. A later change doesn't extend that. While the doors stay as they are, it has no
greatest age. It keeps its loudness while the listener or the sound moves within a room. It keeps its
door and its next stop too, but its direction is from where the listener is now.

A sound in the listener's room, or in plain view in the next (see below), always gets a new answer,
whatever its deadline. A background sound that's in plain view farther off may go without.

**Each frame's search starts afresh.** So a background sound that's too faint for its deadline stays
`missed`, or its earlier answer grows old, however many frames ask for it. That can begin when any door
changes, even one that's far from its route. To get it back, ask for it once with a longer deadline, and
later frames will reuse that answer. **The next frame's cues wait for that search.**

A refused line gets `error REASON` followed by that line, as in `error unknown_door close attic`, and
the connection carries on. src/refusal.stet lists the reasons. A refused frame drops its calls, and
still ends with `done`. After `error unknown_command`, `error line_too_long` or `error server_full`,
the server closes the connection. It also closes one that's silent for 60 s, so a paused game should
send an empty frame now and then. Keep your sending side open until `done`: a game that closes it is
taken to have left, and is disconnected, if its frame needs a large search (see below).

## Doors with a size

A door with no size is a point, so sounds swing as a player walks past it. To give it a size, add two
opposite corners of its opening. This one is 1 m wide and 2 m high:

    door kitchen_door hall kitchen 4 3 1.5 25 4 2.5 0 4 3.5 2

An opening is a rectangle in a wall or a floor, edges included. It may be as thin as a line or a point,
and may overlap others. Both corners must be where the rooms touch (`door_not_between_rooms`), and it
must hold the door's point (`point_outside_opening`). It keeps its size however far the door is open.

A sound is **in plain view** if the straight line to it passes from room to room, however many, only
through openings of doors that take nothing off it. Edges count, but an opening that's just a point
doesn't. Its new answer is what it would be with no walls in between, and names the first of those doors.
Its next stop is the sound.

Any other route crosses its first opening, the one that it enters the listener's room by, wherever makes
the way shortest to its next stop: the next door's point, or else the sound. It goes straight if it can,
and otherwise bends around an edge or a corner. The sound comes from that crossing place, or for a
listener who stands in the opening, from where the route goes next. **Only the first opening's size
shapes such a route.** It passes every other door at that door's point, so a sound that's two or more
rooms away can jump as it goes out of view.

**A player who follows a sound walks toward an opening's edge.** So make the opening narrower than the
real doorway, by half the player's width on each side.

To make an L-shaped room, join two boxes by a door with no loss, whose opening is all of the side that
they share. If players will follow sounds around the inner corner, stop the opening short of it.

    room long 0 0 0 10 4 3
    room short 0 4 0 4 10 3
    door join long short 2 4 1.5 0 0 4 0 4 4 3

## Removing and moving doors

A closed door still lets sound through. After `remove`, its place is wall again, except where another
opening overlaps it, and each new answer is what it would be if the door had never been sent. That
includes the calls that are already waiting for a frame. Rooms can't be removed.

The door's name is free at once, and it no longer counts toward the limits. So to move a door, resize it
or change its loss, remove it and send it again:

    remove kitchen_door
    door kitchen_door hall kitchen 4 1 1.5 40 4 0.5 0 4 1.5 2

That adds a door like any other: it starts open, and drops every earlier answer.

`remove` by itself gives the earlier answers a second more, so the background carries on through a cave-in.
**But no answer is reused if it names the removed door,** since it would point at a wall, or if its sound
was on that door and is now in fewer rooms. Such a sound is `missed` until a frame has time for it.

## Limits and speed

A world has up to 1,024 rooms and 2,048 doors, with 64 doors to a room, within 100 km of the origin
on each axis. A frame has up to 1,024 calls, and a line 512 bytes. A name is up to 64 ASCII letters,
digits, `_`, `-` and `.`.

One search spreads out from the listener and serves the whole frame, so its cost depends mostly on
the faintest sound. These are round trips on one machine, with sounds all over the world. Eight of
them are navigation cues, and every deadline is 2 ms.

| World | Calls | A frame takes |
|-|-|-|
| 100 rooms, a third of the doors closed | 48 | 0.3 ms |
| 1,024 rooms, a third of the doors closed | 48 | 2.5 ms |
| 1,024 rooms, most doors ajar by different amounts | 1,024 | 70 ms |
| A maze built to be slow, with a cue that can't be heard | 1,024 | 16 s, while other games carry on |

Giving every door a doorway's size adds up to about 15%. With 64 windows in one wall of the listener's
room, and 1,024 sounds behind it, out of view, a frame goes from 3 ms to 6 ms. A long view takes time for
each room that it crosses, so 1,024 sounds along one open hall of 1,024 rooms take about 25 ms. With 32
overlapping openings in each of 64 walls, they take about 70 ms.

Removing a door takes about 0.03 ms in the largest world, with 1,024 earlier answers.

The server counts 16 MB for each game, and takes as many as fit in half of its memory. That covers a
search of 32,000 routes, where ordinary worlds of 1,024 rooms needed up to 13,000. A larger search
waits in line, and one runs at a time for each 2 GB of memory, or just one if there's less. Its cues
wait with it, its background sounds still go without at their deadlines, and games with small
searches don't wait. The hungriest world that we know of takes about 100 MB, and a game that passed
256 MB would be disconnected. `STET_MEMORY=2G` sets the server's memory, which is otherwise the
container's or the machine's. With less than 2 GB, a full server may still run out.

A game that leaves or stops reading doesn't keep its place in line. The very largest searches can
hold a core for about 100 ms at a stretch, which delays the other games on it.

## What's proved, and what's tested

These rules are proved for every world, for a game that stays connected. The proofs take one command
or one frame at a time. It's only tested that each frame is handed the world, the waiting calls and the
earlier answers just as the lines before it left them, and each command the time that it was read.

- **Routes.** A fresh or late answer follows a real path through the doors as they are at its frame,
  or the straight line if it's in plain view, and no path is louder. Of those that round to the same
  loudness, none is louder before rounding. It's `silent` only if no path can be heard. A bend in a path's
  first opening is only proved to be no shorter than going straight, and no longer than going by the
  door's point.
- **Direction.** A sound that's heard from another room names a door of the listener's room, which
  for a new answer is the one that its path arrives through. Its direction leads through that door's
  opening from where the listener is now, even in an earlier answer. If the listener is in the opening,
  a new answer comes from the next point on its path. Turning that direction and the listener's facing
  into an azimuth and an elevation is only tested.
- **Plain view.** A new answer for a sound in plain view, however many rooms away, has the straight
  line's direction and length, and no door's loss. If it names a door, that's the first of some series
  that the sound is in view through.
- **Sounds on doors.** A sound is in the room that its point is in, in the rooms of every door whose
  opening holds it, and in no other. A new answer for a sound on a door of the listener's room follows
  the straight line, through no door and with no door's loss.
- **Closing and removing doors.** `open` and `close` move just the door that they name, and `remove`
  takes out just that door, leaving the others, the rooms and the waiting calls. Unless a door has opened
  further or been added, a sound is sent no louder than in the last frame, and a silent one stays
  silent, whether either answer is new or earlier. That's for a listener and a source that are where
  the last frame's answer was worked out for, and haven't been taken into a new room.
- **Forgetting.** Between frames, the last frame's answers are all dropped if a door opens further or
  is added. Removing a door drops just those that name it, and the rest still name the same doors.
  Otherwise they're all kept. Each has the time of the first change to any door since it was worked
  out, and isn't reused from 1,000 ms after that.
- **Order.** A frame has one reply for each of its calls: navigation cues first, and then background
  sounds, each by deadline. It doesn't work on a background sound while a cue is waiting, and starts no
  more searching for one from 0.25 ms before its deadline.
- **Navigation cues** are never given an earlier answer, and are never missed.
- **Labels.** A new answer is `late` exactly if the clock had reached its deadline when it was worked
  out. A background sound only goes without a new answer from 0.25 ms before its deadline, and never
  if it's in the listener's room, or in plain view in the next. It then gets the answer that the last
  frame gave it, if that's still kept, hasn't run out and was for just the same rooms, and is `missed`
  only if there's none. Its age is the time since that answer was worked out.
- **A search ends.** A frame searches for at most 32 million steps, each of which ends, and between
  steps holds at most 250 waiting routes for each door. That's no promise about seconds or bytes.
- **A game that stops reading.** While a frame is being worked out, the server never waits for its game
  to read, so that can't stall a large search that others are waiting behind.

The proofs take as given whether a box holds a point, whether a room is the next one, how much a sound
fades with distance, and how a door's loss compares with that before rounding. Those are tested, and both
the search and the server's replies are compared with a model that shares none of them.
These are also only tested:

- that a way bends at the best place in its opening, and has that place's length
- the delay, the muffling, and writing numbers other than the loudness
- that a sound in the listener's room has no `door` field
- that the shorter of two equally loud routes is the one that's heard
- that a line through a corner doesn't name a door that only goes around it
- that the choice between routes that tie doesn't depend on a frame's other calls
- that `room` and `door` build the world that they describe, and that a valid line isn't refused
- that after `remove`, new replies are word for word those of a world that never had the door, and
  that its name and its share of the limits are free
- splitting a line into words, reading its positions, facing and deadline, and sending the replies
- that a large search gets its turn, and gives it up when its frame ends or its game leaves
- that heavy games leave room for an ordinary one
- all timing and memory

Each number's range is checked as it's read.

## The code

- src/talk.stet runs a connection, src/parse.stet reads its commands, and src/report.stet words the replies.
- src/frame.stet decides what a frame's time is spent on, and src/line.stet when a large search may run.
- src/search.stet finds the loudest of the routes in src/route.stet. src/paths.stet defines what
  that means, and src/proofs/ has the longer proofs.
- src/world.stet has the rooms and doors, src/space.stet the geometry, and src/acoustics.stet the physics.
  src/crossing.stet finds the shortest way through an opening, and src/sight.stet what's in plain view.
- test/run.stet runs the built server on the largest worlds, and test/memory.stet on the hungriest.
