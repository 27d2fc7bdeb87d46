// The real main, on a simulated network and clock. These tests are about connections, and those in
// scenes/ have a file for each other subject.
import tasks
import server/scenarios { checkpoint, send_sigterm, wait, write_bytes }
import ./fixtures { CubeNumber, DoorNumber, Gap, Hatch, Spot, block, house, in_cube, point }
import ./model { rooms_of_sound }
import ./space { Point }
import ./world { World }
import ./scenes/client {
  ask, ask_all, build, door_line, expect_ok, expect_refused, field, figures, hear, hear_earlier,
  hurried, in_meters, number, question, relaxed, send,
}
import ./scenes/levels {
  hall_and_kitchen, heard_by_the_arch, heard_by_the_door, home, inside, kitchen_door, sized_home,
  sounds_all_over_a_block, the_long_way,
}

pub fn with_server(scenario: fn()) {
  scenarios.run(main, settings: ["--listen", "127.0.0.1:8090"], scenario)
}

test "an earlier answer keeps its next stop, and crosses its opening anew" with scenarios {
  with_server(() => {
    expect_ok(sized_home)
    first = ask("2 1 1.5", "8 1 1.5", relaxed)
    kept = "-16.6 19.7 0.06 kitchen_door"
    expect figures(first) == "53.1 0.0 {kept}"

    expect hear_earlier("3 5 1.5", each("8 1 1.5", "9 5 0")) == "146.3 0.0 {kept}"

    // The next stop is in plain view from here, so the sound has to have moved or be shut off.
    expect hear_earlier("0 5 1.5", "9 5 0") == "116.6 0.0 {kept}"
    expect_ok(["close kitchen_door"])
    sound = each("8 1 1.5", "9 5 0")
    expect hear_earlier("0 5 1.5", sound) == "116.6 0.0 {kept}"
    expect hear_earlier("4 3.5 1.5", sound) == "122.0 0.0 {kept}"
  })
}

test "an earlier answer says its age, and still points to its door as the listener turns"
    with scenarios {
  with_server(() => {
    expect_ok(home)
    since = checkpoint()
    _ = ask("2 1 1.5", "8 1 1.5")
    wait(5s)

    replies =
      send(["ask sound background 0 8 1 1.5", "ask tap background 0 9 1 1", "frame 2 3 1.5 180"])
    (heard, age) = replies[0].cut_text(" age=")
    expect heard == "{heard_by_the_door.replace("=45.0", "=-90.0")} status=earlier"
    expect replies[1..] == ["missed tap", "done"]

    // A send takes some time of its own, so the exact ages are in frame.tests and report.tests.
    expect age?.to_float() is some(ms) and 5000.0 <= ms <= F64(checkpoint().at - since.at)
  })
}

test "a sound doesn't get louder as a door that had opened half closes" with scenarios {
  with_server(() => {
    expect_ok(hall_and_kitchen + [kitchen_door, "close kitchen_door"])
    expect field(ask("2 1 1.5", "8 1 1.5", relaxed), "loudness") == "-42.3"
    expect_ok(["open kitchen_door"])
    expect ask("2 1 1.5", "8 1 1.5", hurried) == "missed sound"
    expect_ok(["open kitchen_door 50"])
    expect field(ask("2 1 1.5", "8 1 1.5", relaxed), "loudness") == "-30.3"
  })
}

test "an earlier answer survives commands that open no door any further" with scenarios {
  with_server(() => {
    expect_ok(hall_and_kitchen + [kitchen_door, "open kitchen_door 50"])
    expect field(ask("2 1 1.5", "8 1 1.5", relaxed), "loudness") == "-30.3"
    expect_ok(["open kitchen_door 50", "close kitchen_door"])
    expect_refused("unknown_door", "open attic")
    reply = ask("2 1 1.5", "8 1 1.5", hurried)
    expect field(reply, "loudness") == "-30.3" and field(reply, "status") == "earlier"
  })
}

test "an answer from before a door opened doesn't come back when it closes" with scenarios {
  with_server(() => {
    expect_ok(hall_and_kitchen + [kitchen_door, "close kitchen_door"])
    expect field(ask("2 1 1.5", "8 1 1.5", relaxed), "loudness") == "-42.3"
    expect_ok(["open kitchen_door", "close kitchen_door"])
    expect ask("2 1 1.5", "8 1 1.5", hurried) == "missed sound"
  })
}

test "a silence from before a door was added isn't reused" with scenarios {
  with_server(() => {
    expect_ok(hall_and_kitchen)
    expect ask("2 1 1.5", "8 1 1.5", relaxed) == "silent sound status=fresh"
    expect_ok([kitchen_door])
    expect ask("2 1 1.5", "8 1 1.5", hurried) == "missed sound"
    expect_ok(["close kitchen_door"])
    expect field(ask("2 1 1.5", "8 1 1.5", relaxed), "loudness") == "-42.3"
  })
}

test "any door that opens a little further ends reuse, even if its loss stays the same"
    with scenarios {
  with_server(() => {
    expect_ok(home + ["open east_arch 50"])
    _ = ask("2 1 1.5", "8 1 1.5", relaxed)
    expect_ok(["open east_arch 51"])
    expect ask("2 1 1.5", "8 1 1.5", hurried) == "missed sound"
  })
}

test "an earlier answer is as loud as where it was worked out, until there's a new one"
    with scenarios {
  with_server(() => {
    expect_ok(home)
    _ = ask("0 0 1.5", "8 1 1.5", relaxed)
    expect field(ask("2 1 1.5", "8 1 1.5", hurried), "loudness") == "-19.5"
    expect field(ask("2 1 1.5", "8 1 1.5", relaxed), "loudness") == "-17.3"
  })
}

test "an earlier answer carries on, from its own door, as others are removed" with scenarios {
  with_server(() => {
    expect_ok(sized_home)
    first = ask("1 4 1.5", "5 7 1.5", relaxed)
    expect figures(first) == "45.0 0.0 -14.1 14.8 0.01 west_arch"
    for door in each(["kitchen_door", "east_arch"], ["east_arch", "kitchen_door"]) {
      expect_ok(["remove {door}"])
      expect hear_earlier("1 4 1.5", "5 7 1.5") == figures(first)
    }
  })
}

test "an earlier answer outlives a door farther along its route, and so does a silence"
    with scenarios {
  with_server(() => {
    expect_ok(sized_home + ["remove kitchen_door", "door hatch hall gallery 3.5 6 1.5 10"])
    before = hear("1 2 1.5", "8 1 1.5")
    expect_ok(["remove east_arch"])
    expect hear_earlier("1 2 1.5", "8 1 1.5") == before

    expect ask("1 2 1.5", "8 1 1.5") == "silent sound status=fresh"
    expect_ok(["remove hatch"])
    expect ask("1 2 1.5", "8 1 1.5", hurried).starts_with("silent sound status=earlier ")
  })
}

test "a background sound that's sealed off stops within a second" with scenarios {
  with_server(() => {
    (ear, sound) = ("3 2 1.5", "8 1 1.5")
    expect_ok(sized_home + ["remove kitchen_door"])
    expect figures(ask(ear, sound, relaxed)) == the_long_way
    wait(1.2s)
    expect hear_earlier(ear, sound) == the_long_way
    expect_ok(["remove east_arch"])
    expect hear_earlier(ear, sound) == the_long_way
    wait(1.2s)
    expect ask(ear, sound, hurried) == "missed sound"

    expect ask(ear, sound, relaxed) == "silent sound status=fresh"
    expect ask(ear, sound, hurried).starts_with("silent sound status=earlier ")
  })
}

const bell_by_the_arch = "45.0 0.0 -14.1 14.8 0.01 west_arch"

test "a second change doesn't give an earlier answer more time" with scenarios {
  with_server(() => {
    expect_ok(sized_home)
    expect figures(ask("1 4 1.5", "5 7 1.5", relaxed)) == bell_by_the_arch
    for door in ["west_arch", "east_arch"] {
      since = checkpoint()
      expect_ok(["close {door}"])
      expect hear_earlier("1 4 1.5", "5 7 1.5") == bell_by_the_arch
      wait(600ms - (checkpoint().at - since.at) * 1ms)
    }

    expect ask("1 4 1.5", "5 7 1.5", hurried) == "missed sound"
  })
}

test "a command that leaves the doors as they were isn't a change" with scenarios {
  with_server(() => {
    expect_ok(sized_home + ["close east_arch"])
    expect figures(ask("1 4 1.5", "5 7 1.5", relaxed)) == bell_by_the_arch
    expect send(["close east_arch", "open west_arch", "remove attic"])
      == ["ok", "ok", "error unknown_door remove attic"]
    wait(1.2s)
    expect hear_earlier("1 4 1.5", "5 7 1.5") == bell_by_the_arch
  })
}

test "no earlier answer points at the wall where a door was" with scenarios {
  with_server(() => {
    // The door is the first or the last that was sent, and the sound is behind it or on it.
    doors = sized_home[3..]
    expect_ok(sized_home[..3] + each(copy doors, doors.reversed()))
    sound = each("1 3 1.5", "4 3 1.5")
    expect hear("6 3 1.5", sound).starts_with("-90.0 0.0 ")
    expect_ok(["remove kitchen_door"])
    expect ask("6 3 1.5", sound, hurried) == "missed sound"
  })
}

test "a sound on a removed door keeps its earlier answer while it's in the same rooms"
    with scenarios {
  with_server(() => {
    expect_ok(sized_home + ["door hatch hall kitchen 4 3 1.5 10"])
    before = hear("7 7 1.5", "4 3 1.5")
    expect_ok(["remove kitchen_door"])
    expect hear_earlier("7 7 1.5", "4 3 1.5") == before
    expect_ok(["remove hatch"])
    expect ask("7 7 1.5", "4 3 1.5", hurried) == "missed sound"
  })
}

// True if any door that the reply names is still there, and its sound is still in these rooms.
fn outlives_removals(reply: Str, rooms: Set<Size>, world: World, sound: Point) -> Bool {
  door = field(reply, "door")
  (door is none or world.doors.any(other => other.name == door))
    and rooms_of_sound(world, sound) == rooms
}

test "a cave-in only cuts off the background sounds that named its doors, or were on them" (
  hatches: [Hatch; 10],
  cube: CubeNumber,
  removals: [u8; 2],
) with scenarios {
  with_server(() => {
    (ear, sounds, whole) = (in_cube(cube, [2, 7, 4]), sounds_all_over_a_block(), block(hatches))
    build(whole)
    before = ask_all(ear, sounds, relaxed)

    var world = block(hatches)
    for removal in removals {
      id = removal % world.doors.size
      expect_ok(["remove {world.doors[id].name}"])
      world.remove_door(id)
    }

    after = ask_all(ear, sounds, hurried)
    for n, sound in sounds {
      fits = outlives_removals(before[n], rooms_of_sound(whole, sound), world, sound)
      if field(after[n], "status") == "earlier" {
        expect fits and figures(after[n]) == figures(before[n])
      }

      if after[n].starts_with("missed") { expect not fits }
    }
  })
}

type Quarters = Int where 0 <= it <= 4

type Event =
  | swing(DoorNumber, Quarters)
  | shut(DoorNumber)
  | remove(DoorNumber)
  | add_door(Gap)
  | add_shed
  | mistake

fn find_door(world: World, door: Int) -> Size? {
  world.doors.find_where(other => other.name == "d{door}")
}

// Carries out an event on the test's own world, and returns its lines and whether it opened a way.
fn play_event(edit world: World, event: Event) -> (Text, Bool) {
  match event {
    :swing(door, quarters) => {
      line = "open d{door} {quarters * 25}"
      id = find_door(world, door) else return (line, false)
      opens = quarters * 25 > world.doors[id].open
      world.swing_door(id, quarters * 25)
      (line, opens)
    }
    :shut(door) => {
      if find_door(world, door) is some(id) { world.swing_door(id, 0) }
      ("close d{door}", false)
    }
    :remove(door) => {
      if find_door(world, door) is some(id) { world.remove_door(id) }
      ("remove d{door}", false)
    }
    :add_door(gap) => {
      var free = 0
      while find_door(world, free) is not none { free += 1 }
      world.add_door(gap.door("d{free}"))
      (door_line(world.doors[world.doors.size - 1]), true)
    }
    :add_shed => ("room shed 50 0 0 51 1 1", false)
    :mistake => {
      name = world.doors.first()?.name else "bad=name"
      ("open d0 101\nopen attic\ndoor {name} r0 r1 10 5 1 20\nframe 99 99 99 0", false)
    }
  }
}

// The events go in the same write as the call, so that no time passes between them. Their replies
// are left out, since some are refused on purpose.
fn ask_after(events: Str, ear: Point, sound: Point, has_time: Bool) -> Text {
  terms = if has_time { relaxed } else { hurried }
  replies = send([events, question(in_meters(ear), in_meters(sound), terms)])
  expect replies.last() == "done"
  replies[replies.size - 2]
}

test "a player who stands still hears a sound get louder only when a door opens or is added" (
  gaps: [Gap; 10],
  start: Spot,
  sound: Spot,
  turns: [([Event; 2], Bool); 8],
) with scenarios {
  with_server(() => {
    (ear, at) = (inside(start), sound.place().at)
    var world = house(gaps), last_loudness: F64? = none
    var last_reply = "", last_rooms = Set<Size>()
    build(world)
    for (events, has_time) in turns {
      played = events.map(event => play_event(edit world, event))
      if played.any(((_, opens)) => opens) { last_loudness = none }
      reply = ask_after(played.map(((lines, _)) => lines).join("\n"), ear.at, at, has_time)
      is_kept = last_loudness is not none and outlives_removals(last_reply, last_rooms, world, at)
      if reply == "missed sound" {
        expect not has_time and not is_kept
        continue
      }

      loudness = if reply.starts_with("silent") { -1000.0 } else { number(reply, "loudness") }
      if last_loudness is some(last) { expect loudness <= last }
      if field(reply, "status") == "earlier" { expect is_kept and last_loudness == loudness }
      last_loudness = loudness
      last_reply = reply
      last_rooms = rooms_of_sound(world, at)
    }
  })
}

test "an earlier answer lasts until a second after the first change to any door" (
  gaps: [Gap; 10],
  turns: [(Event, Quarters, Bool); 12],
) with scenarios {
  with_server(() => {
    // The sound is three rooms away, and one door always gives the search somewhere to go.
    var world = house(gaps)
    world.add_door(Gap { wall: 0, along: 5, closed_loss: 0, open: 100 }.door("fixed"))
    build(world)

    var last_reply: Text? = none, changed_at: Int? = none
    for (event, pause, asks_again) in turns {
      (now, doors) = (checkpoint().at, copy world.doors)
      (lines, opens) = play_event(edit world, event)
      if world.doors != doors { changed_at = changed_at else now }

      has_time = last_reply is none or (asks_again and pause == 0)
      reply = ask_after(lines, point(5, 5), point(25, 15), has_time)
      if has_time {
        changed_at = none
      } else {
        is_kept = not opens
          and last_reply is some(last)
          and outlives_removals(last, Set.of([5]), world, point(25, 15))
        is_recent = now - (changed_at else now) < 1000
        expect if is_kept and is_recent {
          field(reply, "status") == "earlier"
        } else {
          reply == "missed sound"
        }
      }

      last_reply = if reply == "missed sound" { none } else { reply }
      wait(pause * 300ms)
    }
  })
}

test "games that play at once each hear their own world" with scenarios {
  with_server(() => {
    replies = simulate(only: [], () => tasks.map_index(3, n => {
      swing = if n == 1 { "close kitchen_door" } else { "open kitchen_door" }
      expect_ok(home + [swing], "game-{n}")

      // The deadline is long because a simulation resumes tasks a little late.
      ask("2 1 1.5", "8 1 1.5", "navigation 900", game: "game-{n}")
    }))

    expect replies == [heard_by_the_door, heard_by_the_arch, heard_by_the_door].map(
      heard => "{heard} status=fresh"
    )
  })
}

test "a line that isn't a command closes the connection" with scenarios {
  with_server(() => {
    unknown = write_bytes("a", "hello\nroom hall 0 0 0 4 4 3\n", 1s)
    expect unknown.bytes() == "error unknown_command\n" and unknown.is_closed()

    long = write_bytes("b", "room {"x".repeat(600)}\n", 1s)
    expect long.bytes() == "error line_too_long\n" and long.is_closed()
  })
}

test "a shutdown doesn't wait for an idle game" with scenarios {
  with_server(() => {
    expect_ok(["room hall 0 0 0 4 4 3"])
    since = checkpoint()
    send_sigterm()
    expect since.exit_codes() == [0]
    elapsed_ms = checkpoint().at - since.at
    expect elapsed_ms < 1000
  })
}
