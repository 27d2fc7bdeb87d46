# Reviews

## 2027-01-08, of c1a6b86

**The review found no bug, but the gate then found one, which is below.** All of this was tried on the built server:

- 16,000 random games, with 2.3 million replies, against a model written for this review. They added, swung,
  removed and moved doors, with listeners and sounds on walls, floors, corners and openings. The model
  checked the order, each field but the age, and when an earlier answer is reused. Two directions differed,
  both for a listener on a point door with another door 1 mm away, where routes tie to the millimeter.
- Odd numbers and bytes, lines of 511 to 513 bytes, lines cut short or sent a byte at a time, 1,025 calls,
  and rooms at the 100 km limit.
- Twelve layouts at or near the limit on doors. The slowest frame took 0.4 s.
- A full server, an idle game, games that leave during a search, and a restart during one. With 2 GB, 62
  large searches at once were all answered, in 410 MB, while another game moved doors and played on.

### The bug that the gate found

**A game that has just connected can wait 5 s behind another game's search.** In test/run.stet, one game asks
for a cue in the vault of `maze()`, soon after other slow games. Twenty more then connect, and each sends
`grid(3)` and one cue. They should be answered in milliseconds, since README.md says that games with small
searches don't wait. In five runs of six, they took 5.0 s. The test allows them half as long as the slow
search, so it passed whenever that took over 10 s.

It's fixed, since nothing could land until the gate passed: the listener no longer queues new callers, and
the twenty games take about 3 ms.

### For the owner to decide

README.md or NOTES.md allows each of these, but each could hurt a player. The worst is first. `grid(32)` is
in test/games.stet, `maze()` is in test/run.stet, and "the house" is README.md's three rooms with these doors:

    door kitchen_door hall kitchen 4 3 1.5 25 4 2.5 0 4 3.5 2
    door west_arch hall gallery 1 6 1.5 20 0 6 0 3 6 3
    door east_arch kitchen gallery 8 6 1.5 20 7 6 0 9 6 3

1. **A background sound that's sealed off may never stop.** In `grid(32)`, `ask drip background 1000 25 5 1`
   and `frame 1 1 1 0` give -27.8 dB. Remove `w20.0`, `w30.0` and `s20.10`, which are all of its room's doors,
   and ask each frame with a deadline of 1. All 600 frames, over 10 s, still said `heard` at -27.8 dB, with
   `status=earlier`. With every third door closed, so did a deadline of 2. A cue there is `silent`.
   Should an earlier answer have a greatest age?
2. **A cue in plain view two rooms away can point well away from it.** Send `room a 0 0 0 4 20 3`,
   `room b 4 0 0 8 20 3`, `room c 8 0 0 12 20 3`, `door ab a b 4 10 1.5 0 4 0 0 4 20 3` and
   `door bc b c 8 10 1.5 0 8 0 0 8 20 3`, which make one open hall. From `4.1 1 1.5`, facing 0, a cue at
   `9 1 1.5` is at 90.0 degrees and -13.8 dB. From 20 cm farther back, it's at 24.5 degrees and -25.6 dB.
   Should the sizes of later openings count too?
3. **One game can hold up another's cues for many seconds.** With 2 GB, a cue that takes 40 ms alone took
   22 s in line behind two games of `maze()`. Its world was just a grid of 8 by 128 rooms, with doors of 3 or
   6 dB and 70% of them ajar, which is enough for a large search. Behind a game that had left with 320 KB of
   commands unread, it took 10 s.
4. **The 100 ms delays add up, even for a game with a small search.** On one core, a frame of `grid(32)` that
   takes 2.5 ms took 0.4 s as four games of `maze()` began to search, and 1.3 s with twelve. Sixty games on four
   cores made it 1.5 s. That was just after the game had sent its level. After a second of play, the worst
   was 57 ms. The fix above mostly cures this. In a new trial with twelve games on one core, or sixty on four,
   a new game's worst frame fell from 0.7 s to 70 ms. A settled game's rose from 48 ms to 102 ms.
5. **A cave-in cuts out the background that came through that door** (NOTES.md's open questions). In the
   house, from `3 2 1.5`, a background sound at `8 1 1.5` comes through `kitchen_door`. After
   `remove kitchen_door` it's `missed` with a deadline of 0, though the ticket says that earlier answers stay.
   So is a sound on that door, heard from `5 7 1.5`.
6. **An earlier answer doesn't follow a sound that moves.** In the house, from `3.5 3 1.5`, a background sound
   moves from `5 1 1.5` to `5 5 1.5`. With a deadline of 0 it stays at 135.0 degrees, where a new answer is 45.0.
7. **A player in a door with no size can hear the next room from their feet.** In README.md's first
   example, the kettle has an elevation of -90.0 from `4 3 1.7`.

## 2027-01-08, of 4cc8978

**This second review found no bug.** It looked where the first didn't, on the built server:

- 4,000 random worlds that are full of ties, with 120,000 cues. Each got the same answer when it was asked
  alone, when it was asked again with no time, and when the world was turned and moved 100 km. Sending the
  doors in another order changed no loudness, delay or muffling. The 2,000 worlds with no sizes matched a
  build of f7d7898, from before doors had them, word for word.
- 400 players who followed a cue in 10 cm steps, through doors with sizes, some ajar or closed. All 391 who
  could hear it reached it, and none walked into a wall.
- Games that waited in line for up to 222 s, far past the idle limit, one with 60,000 more frames to send.
  Games that paused, sent only `ask` lines, or stopped reading for 30 s at a time. None lost a reply.
- Full servers of the hungriest world, with 2 GB and 4 GB, now that new callers aren't queued. Every game
  got its reply, and an ordinary game's worst frame was 126 ms. Floods of cheap lines on its core cost it 3 ms.
- The number of games from 32 MB to 2 GB, on one to four cores, and changing levels on a full server.
  Half a million frames with ever new names, and then 10,000 connections, left the server at 3 MB.
- Huge and tiny deadlines, a line that closes the connection in the middle of a long write, and `--listen`
  with IPv6, port 0, a bad port and a port in use.

### For the owner to decide

README.md or NOTES.md allows each of these, but each could hurt a player. The worst is first. The worlds are
those of the first review.

1. **A cue can flicker between two doors as a player walks straight.** In the house, send
   `open kitchen_door 75`, and ask for a cue at `8 1 1.5` from `2 Y 1.5`, facing 0. With Y at 0.8, 0.85, 0.9
   and 1, its azimuth is 10.9, 50.5, 11.1 and 53.1, from `west_arch` and `kitchen_door` in turn, and its delay
   jumps between 44 and 20 ms. In 2 cm steps, it changed doors eight times in 1.3 m. The two routes keep
   tying to a tenth of a decibel. Should a sound keep its door until another is clearly louder?
2. **A player who's pressed against a wall hears from its other side.** In the house, after
   `close kitchen_door`, a cue at `6 1 1.5` is at 90.0 degrees and -6.0 dB from `4.001 1 1.5`. From `4 1 1.5`,
   it's at -11.3 degrees and -23.8 dB, through `west_arch`, which isn't a door of the kitchen. Likewise, a cue
   on the hall's ceiling at `2 3 3` is `silent` in the hall once `room loft 0 0 3 4 6 6` is added. README.md
   only warns about a sound on a wall. Should it warn about listeners and ceilings too?
3. **Opening one far door can cut out the background for good.** In `grid(32)`, send `close w310.310`,
   `ask b background 1000 255 255 1` and `frame 1 1 1 0`. With a deadline of 1, it then gets that earlier
   answer. After `open w310.310`, which isn't on its route, it was `missed` in all of 300 frames, on an idle
   server. Should README.md tell a game to ask again with more time?
4. **A cue that's a second late can say `fresh`.** In `maze()`, send `ask coins background 1000 50.5 0.5 0.5`
   and `frame 0 0 1 0`, and 16 ms later `ask exit navigation 2 0 1 1` and the same frame. The cue waited 984 ms
   behind the last frame's background sound, and said `fresh`. In `grid(32)` with 70% of its doors ajar, a
   game that sent 60 frames a second without waiting was 0.6 s behind after 10 s, and its near cue always
   said `fresh`. Should README.md tell a game to wait for `done`?
5. **A background sound that's 2 m away in plain view can be `missed`.** In the house,
   `ask k background 0 5 3 1.5` and `frame 3 3 1.5 0` give `missed k`.

Two more gaps were settled by earlier tickets, and work as NOTES.md says. A game that closes its sending side
during a large search gets no reply. A player who walked up to a background sound on earlier answers, and
then stood still, heard it go from -12.9 dB to -3.0 dB in the frame that its door began to close.
