// Generated games whose doors swing, go and come, while a background sound gets earlier answers.
import server/scenarios { checkpoint, wait }
import ../fixtures { CubeNumber, DoorNumber, Gap, Hatch, Spot, block, house, in_cube, point }
import ../main { with_server }
import ../model { rooms_of_sound }
import ../space { Point }
import ../world { World }
import ./client {
  ask_all, build, door_line, expect_ok, field, figures, hurried, in_meters, number, question,
  relaxed, send,
}
import ./levels { inside, sounds_all_over_a_block }

// True if any door that the reply names is still there, and its sound is still in these rooms.
fn outlives_removals(reply: Str, rooms: Set<Size>, world: World, sound: Point) -> Bool {
  door = field(reply, "door")
  (door is none or world.doors.any(other => other.name == door))
    and rooms_of_sound(world, sound) == rooms
}

type Quarters = Int where 0 <= it <= 4

type Event =
  | swing(DoorNumber, Quarters)
  | shut(DoorNumber)
  | remove(DoorNumber)
  | add_door(Gap)
  | add_shed
  | mistake

fn find_door(world: World, door: Int) -> Size? {
  world.doors.find_where(other => other.name == "d{door}")
}

// Carries out an event on the test's own world, and returns its lines and whether it opened a way.
fn play_event(edit world: World, event: Event) -> (Text, Bool) {
  match event {
    :swing(door, quarters) => {
      line = "open d{door} {quarters * 25}"
      id = find_door(world, door) else return (line, false)
      opens = quarters * 25 > world.doors[id].open
      world.swing_door(id, quarters * 25)
      (line, opens)
    }
    :shut(door) => {
      if find_door(world, door) is some(id) { world.swing_door(id, 0) }
      ("close d{door}", false)
    }
    :remove(door) => {
      if find_door(world, door) is some(id) { world.remove_door(id) }
      ("remove d{door}", false)
    }
    :add_door(gap) => {
      var free = 0
      while find_door(world, free) is not none { free += 1 }
      world.add_door(gap.door("d{free}"))
      (door_line(world.doors[world.doors.size - 1]), true)
    }
    :add_shed => ("room shed 50 0 0 51 1 1", false)
    :mistake => {
      name = world.doors.first()?.name else "bad=name"
      ("open d0 101\nopen attic\ndoor {name} r0 r1 10 5 1 20\nframe 99 99 99 0", false)
    }
  }
}

// The events go in the same write as the call, so that no time passes between them. Their replies
// are left out, since some are refused on purpose.
fn ask_after(events: Str, ear: Point, sound: Point, has_time: Bool) -> Text {
  terms = if has_time { relaxed } else { hurried }
  replies = send([events, question(in_meters(ear), in_meters(sound), terms)])
  expect replies.last() == "done"
  replies[replies.size - 2]
}

test "a player who stands still hears a sound get louder only when a door opens or is added" (
  gaps: [Gap; 10],
  start: Spot,
  sound: Spot,
  turns: [([Event; 2], Bool); 8],
) with scenarios {
  with_server(() => {
    (ear, at) = (inside(start), sound.place().at)
    var world = house(gaps), last_loudness: F64? = none
    var last_reply = "", last_rooms = Set<Size>()
    build(world)
    for (events, has_time) in turns {
      played = events.map(event => play_event(edit world, event))
      if played.any(((_, opens)) => opens) { last_loudness = none }
      reply = ask_after(played.map(((lines, _)) => lines).join("\n"), ear.at, at, has_time)
      is_kept = last_loudness is not none and outlives_removals(last_reply, last_rooms, world, at)
      if reply == "missed sound" {
        expect not has_time and not is_kept
        continue
      }

      loudness = if reply.starts_with("silent") { -1000.0 } else { number(reply, "loudness") }
      if last_loudness is some(last) { expect loudness <= last }
      if field(reply, "status") == "earlier" { expect is_kept and last_loudness == loudness }
      last_loudness = loudness
      last_reply = reply
      last_rooms = rooms_of_sound(world, at)
    }
  })
}

test "an earlier answer lasts until a second after the first change to any door" (
  gaps: [Gap; 10],
  turns: [(Event, Quarters, Bool); 12],
) with scenarios {
  with_server(() => {
    // The sound is three rooms away, and one door always gives the search somewhere to go.
    var world = house(gaps)
    world.add_door(Gap { wall: 0, along: 5, closed_loss: 0, open: 100 }.door("fixed"))
    build(world)

    var last_reply: Text? = none, changed_at: Int? = none
    for (event, pause, asks_again) in turns {
      (now, doors) = (checkpoint().at, copy world.doors)
      (lines, opens) = play_event(edit world, event)
      if world.doors != doors { changed_at = changed_at else now }

      has_time = last_reply is none or (asks_again and pause == 0)
      reply = ask_after(lines, point(5, 5), point(25, 15), has_time)
      if has_time {
        changed_at = none
      } else {
        is_kept = not opens
          and last_reply is some(last)
          and outlives_removals(last, Set.of([5]), world, point(25, 15))
        is_recent = now - (changed_at else now) < 1000
        expect if is_kept and is_recent {
          field(reply, "status") == "earlier"
        } else {
          reply == "missed sound"
        }
      }

      last_reply = if reply == "missed sound" { none } else { reply }
      wait(pause * 300ms)
    }
  })
}

test "a cave-in only cuts off the background sounds that named its doors, or were on them" (
  hatches: [Hatch; 10],
  cube: CubeNumber,
  removals: [u8; 2],
) with scenarios {
  with_server(() => {
    (ear, sounds, whole) = (in_cube(cube, [2, 7, 4]), sounds_all_over_a_block(), block(hatches))
    build(whole)
    before = ask_all(ear, sounds, relaxed)

    var world = block(hatches)
    for removal in removals {
      id = removal % world.doors.size
      expect_ok(["remove {world.doors[id].name}"])
      world.remove_door(id)
    }

    after = ask_all(ear, sounds, hurried)
    for n, sound in sounds {
      fits = outlives_removals(before[n], rooms_of_sound(whole, sound), world, sound)
      if field(after[n], "status") == "earlier" {
        expect fits and figures(after[n]) == figures(before[n])
      }

      if after[n].starts_with("missed") { expect not fits }
    }
  })
}
