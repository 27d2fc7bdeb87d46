# Where Sounds Come From

This is a TCP server for audio games, whose players find their way by hearing which doorway a sound
comes through. A game sends its rooms and doors, and then asks about its sounds every frame. The server
finds each sound's loudest route through the doors, and returns its direction, loudness, delay and
muffling. The game plays the sound itself.

## Try it

Build the server and start it. It keeps running in this terminal until you press Ctrl-C. There's no
sign-in, so run it beside the game or on a network that you trust.

```bash
stet build
tmp/main --listen 127.0.0.1:7400
```

Once it says that it's listening, paste this into bash in another terminal. A player in a hall faces
north, and listens to a kettle in the kitchen, before and after its door closes.

```bash
exec 3<>/dev/tcp/127.0.0.1/7400
listen() {
  printf 'ask kettle navigation 100 8 1 1.5\nframe 2 1 1.5 0\n' >&3
  sed '/^done$/q' <&3 | grep heard
}
cat >&3 <<END
room hall 0 0 0 4 6 3
room kitchen 4 0 0 10 6 3
room gallery 0 6 0 10 8 3
door kitchen_door hall kitchen 4 3 1.5 25
door west_arch hall gallery 1 6 1.5 20
door east_arch kitchen gallery 8 6 1.5 20
END
listen
echo 'close kitchen_door' >&3
listen
```

At first the kettle is ahead and to the right, at the kitchen door. Then it comes the long way around,
from the arch, and is quieter, later and duller.

    heard kettle azimuth=45.0 elevation=0.0 loudness=-17.3 delay=21.3 muffling=0.09 door=kitchen_door status=fresh
    heard kettle azimuth=-11.3 elevation=0.0 loudness=-24.7 delay=49.9 muffling=0.32 door=west_arch status=fresh

## The protocol

Each command and each reply is a line of words. Positions are in meters, to the nearest millimeter: x is
east, y is north and z is up. Each connection has a world of its own, which ends with it. Rooms can't be
moved or removed, so connect again for a new level.

| Command | What it does | Reply |
|-|-|-|
| `room NAME X Y Z X Y Z` | Adds a box with these opposite corners. Rooms may touch, but not overlap. | `ok` |
| `door NAME ROOM ROOM X Y Z LOSS [X Y Z X Y Z]` | Adds an open door, at a point where the two rooms touch. When it's closed, it takes LOSS decibels off a sound: a whole number up to 120. The last six numbers are opposite corners of its opening. | `ok` |
| `close DOOR` | Closes a door. | `ok` |
| `open DOOR [PERCENT]` | Sets how far open a door is: a whole number from 0 to the default of 100. | `ok` |
| `remove DOOR` | Makes a door wall again, except where another opening overlaps it. Its name and its share of the limits are free at once. | `ok` |
| `ask NAME IMPORTANCE DEADLINE X Y Z` | Makes a call about a sound, for the next frame. IMPORTANCE is `navigation` for a cue, or `background`. DEADLINE is 0 or more milliseconds from when the server reads this line. | None yet |
| `frame X Y Z FACING` | Answers those calls, with the doors as they are now, for a listener at this point who faces this many degrees clockwise from north. | A line for each call, then `done` |

| Reply | Meaning |
|-|-|
| `heard NAME azimuth=… elevation=… loudness=… delay=… muffling=… [door=…] status=…` | The sound can be heard. |
| `silent NAME status=…` | It has no route, or every route loses more than 120 dB. |
| `missed NAME` | There was no time for this background sound, and no earlier answer fits. |
| `outside NAME` | The sound isn't in any room. |

| Field | Meaning |
|-|-|
| `azimuth` | Degrees to the right of straight ahead, from -180 to 180. |
| `elevation` | Degrees above the level, from -90 to 90. |
| `loudness` | Decibels, compared with the same sound 1 m away. It's never above 0. |
| `delay` | Milliseconds that the sound takes along its route. |
| `muffling` | From 0 for clear to 1 for no treble. Corners and closed doors add to it. |
| `door` | The door that it arrives through, if it's in another room. |
| `status=fresh` | It's a new answer, worked out in this frame before its deadline. |
| `status=late` | It's a new answer, but wasn't worked out before its deadline. |
| `status=earlier age=…` | It was worked out this many milliseconds ago. |

A refused line gets `error REASON` followed by that line, as in `error unknown_door close attic`, and
the connection carries on. src/refusal.stet lists the reasons. A refused frame drops its calls, and
still ends with `done`. The server closes the connection after `error unknown_command`,
`error line_too_long` or `error server_full`, and after 60 s of silence.

### Routes

Sound passes only through doors, and never through walls. A door is any way through, such as a window or
a stairwell. Without corners it's a point, so sounds swing as a player walks past it. This one has an
opening that's 1 m wide and 2 m high:

    door kitchen_door hall kitchen 4 3 1.5 25 4 2.5 0 4 3.5 2

An opening is a rectangle in a wall or a floor, edges included. It may be as thin as a line or a point,
and may overlap others. Both corners must be where the rooms touch (`door_not_between_rooms`), and it must
hold the door's point (`point_outside_opening`). It keeps its size however far the door is open.

- **A sound on a door,** anywhere in its opening, is in both of its rooms, even if it's closed. A listener
  in either hears it in a straight line, with no loss, and any other hears its loudest route from either.
- **A sound is in plain view** if the straight line to it passes from room to room, however many, only
  through openings of doors that take nothing off it. An opening that's just a point doesn't count. It's
  heard as if there were no walls, and names the first of those doors. Its next stop is the sound.
- **Any other sound from another room** comes from the place in its first opening, the one in the
  listener's room, that makes the way shortest to its next stop. That stop is the next door's point, or
  else the sound. A listener who stands in the opening hears it from that stop. Later doors are passed at
  their points, so a sound that's two or more rooms away can jump as it goes out of view.

### When time is short

Cues are worked out and sent first, and then background sounds, each in order of deadline. A cue always
gets a new answer, however late. So does any sound in the listener's room, or in plain view in the next.

The search for any other background sound stops 0.25 ms before its deadline. If it hasn't been found, it
gets the answer that the last frame gave it, even a `silent` one, so long as the listener and the sound are
in just the same rooms. That answer keeps its loudness, its door and its next stop, even if the sound has
moved, but its direction is from where the listener is now. It has no greatest age until a door changes:

- Adding a door, or opening one further, drops every earlier answer.
- Once any door is removed or left less open, an answer from before is reused for just a second more, and
  can be too loud until then. A later change doesn't extend that.
- An answer that names a removed door is dropped at once.

## Advice

**Building a level**

- Put a door's point where a player should walk: in the middle, at ear height. To mark the door, put a
  sound there. If walls are thick, have the rooms meet in the middle of them.
- A player who follows a sound walks toward an opening's edge. So make the opening narrower than the real
  doorway, by half the player's width on each side.
- To make an L-shaped room, join two boxes by a door with no loss, whose opening is all of the side that
  they share. If players will follow sounds around the inner corner, stop the opening short of it.

      room long 0 0 0 10 4 3
      room short 0 4 0 4 10 3
      door join long short 2 4 1.5 0 0 4 0 4 4 3

- To move a door, resize it or change its loss, remove it and send it again.
- **Keep listeners off walls, and sounds off walls and ceilings,** where they may count as being in the
  next room. A millimeter inside the room is enough.

**Playing**

- Send a frame's `ask` lines and its `frame` line in one write.
- **Wait for `done` before you send the next frame.** A deadline only starts when its line is read, so a
  cue that was held up before then can still say `fresh`.
- Each frame's search starts afresh, so a background sound that's too faint for its deadline stays
  `missed`, or its earlier answer grows old. That can begin when any door changes, however far away. To
  get it back, ask for it once with a longer deadline. The next frame's cues wait for that search.
- While the game is paused, send an empty frame now and then to stay connected.
- Keep your sending side open until `done`. A game that closes it is disconnected if its frame needs a
  large search.

## Limits and speed

A world has up to 1,024 rooms and 2,048 doors, with 64 doors to a room, within 100 km of the origin
on each axis. A frame has up to 1,024 calls, and a line 512 bytes. A name is up to 64 ASCII letters,
digits, `_`, `-` and `.`.

One search serves the whole frame, so its cost depends mostly on the faintest sound. These are round trips
on one machine. In the first three, sounds are all over the world, eight are cues, and deadlines are 2 ms.

| World | Calls | A frame takes |
|-|-|-|
| 100 rooms, a third of the doors closed | 48 | 0.3 ms |
| 1,024 rooms, a third of the doors closed | 48 | 2.5 ms |
| 1,024 rooms, most doors ajar by different amounts | 1,024 | 70 ms |
| 64 windows in one wall, with the sounds out of view behind it | 1,024 | 6 ms |
| One open hall of 1,024 rooms | 1,024 | 25 ms |
| A view through 64 walls, each with 32 overlapping openings | 1,024 | 70 ms |
| A maze built to be slow, with a cue that can't be heard | 1,024 | 16 s, while other games carry on |

Giving every door a doorway's size adds up to about 15%. Removing a door takes about 0.03 ms in the
largest world.

The server counts 16 MB for each game, and takes as many as fit in half of its memory. That covers a
search of 32,000 routes, where ordinary worlds of 1,024 rooms needed up to 13,000. A search that needs more
is a **large search**, and waits in line. One runs at a time for each 2 GB of memory, or just one if there's
less. Its cues wait with it, its background sounds still go without at their deadlines, and games with
small searches don't wait. A game that leaves or stops reading doesn't keep its place. The very largest
searches can hold a core for about 100 ms at a stretch, which delays the other games on it.

The hungriest world that we know of takes about 100 MB, and a game that passed 256 MB would be
disconnected. `STET_MEMORY=2G` sets the server's memory, which is otherwise the container's or the
machine's. With less than 2 GB, a full server may still run out.

## What's proved, and what's only tested

The compiler proves these for every world, for a game that stays connected:

- **A new answer is the loudest real route,** even before rounding. It's `silent` only if none can be heard.
- **A sound from another room points through the door that it names,** which is a door of the listener's
  room, even in an earlier answer. From within that opening, a new answer points on along its route.
- **A sound in plain view, or on a door of the listener's room, comes straight** and loses nothing to doors,
  in a new answer.
- **Closing or removing a door never makes a sound louder** than in the last frame. That's if no door opened
  further or was added, the listener and the sound are where that frame's answer was worked out for, and no
  new room has taken them in.
- **`open`, `close` and `remove` change just the door that they name,** and a refused line changes no room,
  door or earlier answer.
- **Every call gets one reply, by the rules in "When time is short".** That covers their order, which ones
  get a new answer, which earlier answers are reused, and each one's status and age.
- **Every frame's search ends,** within 32 million steps and with at most 250 routes waiting for each door
  between steps. It never waits for its game to read. That's no promise about seconds or bytes.

The proofs take one command or one frame at a time, and take a few basics as given. These are only tested,
with the routes and directions checked against a separate, slow model:

- The basics are right: whether a point is in a box, which rooms are next door, and how distance and a
  door's loss add up to a loudness.
- Each command sees the game as the lines before it left it, and the time that it was read.
- Lines are read as they were meant, a valid one isn't refused, `room` and `door` build what they describe,
  and the replies are sent.
- A route bends at the best place in its first opening. It's only proved to be no shorter than going
  straight, and no longer than going by the door's point.
- A direction becomes the right azimuth and elevation, the delay and the muffling are right, and a sound in
  the listener's room has no `door` field.
- When routes tie, the shorter is heard, whatever else the frame asks. A line through a corner doesn't name
  a door that only goes around it.
- After `remove`, new replies and the limits are those of a world that never had the door.
- Large searches take turns, and leave room for ordinary games. All timing and memory is only measured.

## The code

- src/talk.stet runs a connection. src/parse.stet reads its commands, src/commands.stet carries them out,
  and src/report.stet words the replies.
- src/frame.stet decides what a frame's time is spent on, src/answers.stet when an answer may be reused, and
  src/line.stet when a large search may run.
- src/search.stet finds the loudest of the routes in src/route.stet, and src/sight.stet what's in plain view.
  src/paths.stet defines what "loudest" means, and src/proofs/ has the longer proofs.
- src/world.stet has the rooms and doors, src/space.stet the geometry, src/crossing.stet the way through an
  opening, and src/acoustics.stet the physics.
- Each module's tests are beside it, src/scenes/ tests the protocol by subject, and test/ runs the built
  server on the largest and hungriest worlds. Run `stet prove`, and then `stet test --scripts`.

NOTES.md has the rules that must always hold, and the finer ones that this page leaves out.
