# Where Sounds Come From

A TCP server for audio games, whose players find their way by hearing which doorway a sound comes
through. A game sends its rooms and doors, and then asks about its sounds every frame. The server
finds each sound's loudest route through the doors, and returns its direction, loudness, delay and
muffling. Navigation cues are worked out first. If time runs short, a background sound gets its
earlier answer, labeled with its age.

    stet build
    tmp/main --listen 127.0.0.1:7400

There's no sign-in, so run it beside the game or on a network that you trust.

## Try it

Paste this into bash. A player in a hall faces north, and listens to a kettle in the kitchen.

```bash
exec 3<>/dev/tcp/127.0.0.1/7400
cat >&3 <<END
room hall 0 0 0 4 6 3
room kitchen 4 0 0 10 6 3
room gallery 0 6 0 10 8 3
door kitchen_door hall kitchen 4 3 1.5 25
door west_arch hall gallery 1 6 1.5 20
door east_arch kitchen gallery 8 6 1.5 20
ask kettle navigation 2 8 1 1.5
frame 2 1 1.5 0
close kitchen_door
ask kettle navigation 2 8 1 1.5
frame 2 1 1.5 0
END
head -n 11 <&3 | grep heard
```

The kettle is ahead and to the right, at the kitchen door. Once that closes, it comes the long way
around, from the arch: quieter, later and duller.

    heard kettle azimuth=45.0 elevation=0.0 loudness=-17.3 delay=21.3 muffling=0.09 door=kitchen_door status=fresh
    heard kettle azimuth=-11.3 elevation=0.0 loudness=-24.7 delay=49.9 muffling=0.32 door=west_arch status=fresh

## The protocol

Each command and each reply is a line of words. Each connection has a world of its own, which ends
with it. Positions are in meters, to the nearest millimeter: x is east, y is north and z is up.

| Command | What it does | Reply |
|-|-|-|
| `room NAME X Y Z X Y Z` | Adds a box with these opposite corners. Rooms may touch, but not overlap. | `ok` |
| `door NAME ROOM ROOM X Y Z LOSS` | Adds an open door, at a point where the two rooms touch. When it's closed, it takes LOSS decibels off a sound: a whole number up to 120. | `ok` |
| `close DOOR` | Closes a door. | `ok` |
| `open DOOR [PERCENT]` | Sets how far open a door is, from 0 to the default of 100. | `ok` |
| `ask NAME IMPORTANCE DEADLINE X Y Z` | Asks about a sound in the next frame. IMPORTANCE is `navigation` or `background`. DEADLINE is 0 or more milliseconds from when the server reads this line. | None yet |
| `frame X Y Z FACING` | Answers those calls for a listener at this point, who faces this many degrees clockwise from north. | A line for each call, then `done` |

Sound passes only through doors, and never through walls. A door is any opening, such as a window or
a stairwell. Put its point where a player should walk: in the middle, at ear height. If walls are
thick, have the rooms meet in the middle of them.

Send a frame's `ask` lines and its `frame` line in one write. The navigation cues come back first,
and then the background sounds, each in order of deadline.

| Reply | Meaning |
|-|-|
| `heard NAME azimuth=… elevation=… loudness=… delay=… muffling=… [door=…] status=…` | The sound can be heard. |
| `silent NAME status=…` | It has no route, or every route loses more than 120 dB. |
| `missed NAME` | There was no time for this background sound, and no earlier answer fits. |
| `outside NAME` | The sound isn't in any room. |

| Field | Meaning |
|-|-|
| `azimuth` | Degrees to the right of straight ahead, from -180 to 180. |
| `elevation` | Degrees above the level, from -90 to 90. |
| `loudness` | Decibels, compared with the same sound 1 m away. It's never above 0. |
| `delay` | Milliseconds that the sound takes along its route. |
| `muffling` | From 0 for clear to 1 for no treble. Corners and closed doors add to it. |
| `door` | The opening that it arrives through, if it's in another room. |
| `status=fresh` | It was worked out in this frame, before its deadline. |
| `status=late` | It was worked out in this frame, but not before its deadline. |
| `status=earlier age=…` | It was worked out this many milliseconds ago. Only a background sound gets this. |

A refused line gets `error REASON` followed by that line, as in `error unknown_door close attic`, and
the connection carries on. src/refusal.stet lists the reasons. A refused frame drops its calls, and
still ends with `done`. After `error unknown_command`, `error line_too_long` or `error server_full`,
the server closes the connection. It also closes one that's silent for 60 s, so a paused game should
send an empty frame now and then.

## Limits and speed

A world has up to 1,024 rooms and 2,048 doors, with 64 doors to a room, within 100 km of the origin
on each axis. A frame has up to 1,024 calls, and a line 512 bytes. A name is up to 64 ASCII letters,
digits, `_`, `-` and `.`.

One search spreads out from the listener and serves the whole frame, so its cost depends mostly on
the faintest sound. These are round trips on one machine, with sounds all over the world. Eight of
them are navigation cues, and every deadline is 2 ms.

| World | Calls | A frame takes |
|-|-|-|
| 100 rooms, a third of the doors closed | 48 | 0.3 ms |
| 1,024 rooms, a third of the doors closed | 48 | 2.5 ms |
| 1,024 rooms, most doors ajar by different amounts | 1,024 | 70 ms |
| A maze built to be slow, with a cue that can't be heard | 1,024 | 16 s, while other games carry on |

## What's proved, and what's tested

These are proved for every world, of the calls that return:

- A fresh or late answer follows a real path through the doors, and no path is louder. It's `silent`
  only if no path can be heard.
- Closing doors, even partway, never makes such an answer louder, or a silent sound audible.
- Such an answer for a sound in another room comes through a door of the listener's room, and is
  placed at that door, unless the listener is standing on its very point.
- A frame gives each of its calls one reply, and spends no step on a background sound while a
  navigation cue is waiting.
- A navigation cue is never given an earlier answer, and is never missed. It's worked out from the
  doors that its frame was given.
- A background sound only goes without a new answer from 0.25 ms before its deadline, and an earlier
  answer's age is the time since the moment that's stamped on it.

The proofs take some helpers as given: the distance between two points, whether a room holds a point,
a door's loss and its other side, and the table of fading. Those are only tested, and the search is
also compared with a model that shares none of them. Also only tested are the angles, the delay and
the muffling, handing each frame its world and the last frame's answers, reading and writing the
lines, that a search ends, and all timing. Each number's range is checked as it's read.

## The code

- src/talk.stet runs a connection, src/parse.stet reads its commands, and src/report.stet words the replies.
- src/frame.stet decides what a frame's time is spent on.
- src/search.stet finds the loudest of the routes in src/route.stet. src/paths.stet defines what
  that means, and src/proofs/ has the longer proofs.
- src/world.stet has the rooms and doors, src/space.stet the geometry, and src/acoustics.stet the physics.
- test/run.stet runs the built server on the largest worlds.
