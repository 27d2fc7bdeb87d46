// What an earlier answer says, and when it's no longer given. changing_doors.tests tries the same
// rules on generated games.
import server/scenarios { checkpoint, wait }
import ../main { with_server }
import ./client {
  ask, expect_ok, expect_refused, field, figures, hear, hear_earlier, hurried, relaxed, send,
}
import ./levels {
  hall_and_kitchen, heard_by_the_door, home, kitchen_door, sized_home, the_long_way,
}

// What it says.

test "an earlier answer says its age, and still points to its door as the listener turns"
    with scenarios {
  with_server(() => {
    expect_ok(home)
    since = checkpoint()
    _ = ask("2 1 1.5", "8 1 1.5")
    wait(5s)

    replies =
      send(["ask sound background 0 8 1 1.5", "ask tap background 0 9 1 1", "frame 2 3 1.5 180"])
    (heard, age) = replies[0].cut_text(" age=")
    expect heard == "{heard_by_the_door.replace("=45.0", "=-90.0")} status=earlier"
    expect replies[1..] == ["missed tap", "done"]

    // A send takes some time of its own, so the exact ages are in frame.tests and report.tests.
    expect age?.to_float() is some(ms) and 5000.0 <= ms <= F64(checkpoint().at - since.at)
  })
}

test "an earlier answer keeps its next stop, and crosses its opening anew" with scenarios {
  with_server(() => {
    expect_ok(sized_home)
    first = ask("2 1 1.5", "8 1 1.5", relaxed)
    kept = "-16.6 19.7 0.06 kitchen_door"
    expect figures(first) == "53.1 0.0 {kept}"

    expect hear_earlier("3 5 1.5", each("8 1 1.5", "9 5 0")) == "146.3 0.0 {kept}"

    // The next stop is in plain view from here, so the sound has to have moved or be shut off.
    expect hear_earlier("0 5 1.5", "9 5 0") == "116.6 0.0 {kept}"
    expect_ok(["close kitchen_door"])
    sound = each("8 1 1.5", "9 5 0")
    expect hear_earlier("0 5 1.5", sound) == "116.6 0.0 {kept}"
    expect hear_earlier("4 3.5 1.5", sound) == "122.0 0.0 {kept}"
  })
}

test "an earlier answer is as loud as where it was worked out, until there's a new one"
    with scenarios {
  with_server(() => {
    expect_ok(home)
    _ = ask("0 0 1.5", "8 1 1.5", relaxed)
    expect field(ask("2 1 1.5", "8 1 1.5", hurried), "loudness") == "-19.5"
    expect field(ask("2 1 1.5", "8 1 1.5", relaxed), "loudness") == "-17.3"
  })
}

// A frame goes by.

const around_the_edge = "53.1 0.0 -16.6 19.7 0.06 kitchen_door"

test "an earlier answer outlives a refused frame, but not an empty one" with scenarios {
  with_server(() => {
    (ear, sound) = ("2 1 1.5", "8 1 1.5")
    expect_ok(sized_home)
    expect figures(ask(ear, sound, relaxed)) == around_the_edge
    expect ask("50 1 1.5", sound, hurried) == "error listener_outside frame 50 1 1.5 0"
    expect hear_earlier(ear, sound, facing: 90) == around_the_edge.replace("53.1", "-36.9")
    expect send(["frame {ear} 0"]) == ["done"]
    expect ask(ear, sound, hurried) == "missed sound"
  })
}

// A door opens further, or is added.

test "a sound doesn't get louder as a door that had opened half closes" with scenarios {
  with_server(() => {
    expect_ok(hall_and_kitchen + [kitchen_door, "close kitchen_door"])
    expect field(ask("2 1 1.5", "8 1 1.5", relaxed), "loudness") == "-42.3"
    expect_ok(["open kitchen_door"])
    expect ask("2 1 1.5", "8 1 1.5", hurried) == "missed sound"
    expect_ok(["open kitchen_door 50"])
    expect field(ask("2 1 1.5", "8 1 1.5", relaxed), "loudness") == "-30.3"
  })
}

test "an earlier answer survives commands that open no door any further" with scenarios {
  with_server(() => {
    expect_ok(hall_and_kitchen + [kitchen_door, "open kitchen_door 50"])
    expect field(ask("2 1 1.5", "8 1 1.5", relaxed), "loudness") == "-30.3"
    expect_ok(["open kitchen_door 50", "close kitchen_door"])
    expect_refused("unknown_door", "open attic")
    reply = ask("2 1 1.5", "8 1 1.5", hurried)
    expect field(reply, "loudness") == "-30.3" and field(reply, "status") == "earlier"
  })
}

test "an answer from before a door opened doesn't come back when it closes" with scenarios {
  with_server(() => {
    expect_ok(hall_and_kitchen + [kitchen_door, "close kitchen_door"])
    expect field(ask("2 1 1.5", "8 1 1.5", relaxed), "loudness") == "-42.3"
    expect_ok(["open kitchen_door", "close kitchen_door"])
    expect ask("2 1 1.5", "8 1 1.5", hurried) == "missed sound"
  })
}

test "a silence from before a door was added isn't reused" with scenarios {
  with_server(() => {
    expect_ok(hall_and_kitchen)
    expect ask("2 1 1.5", "8 1 1.5", relaxed) == "silent sound status=fresh"
    expect_ok([kitchen_door])
    expect ask("2 1 1.5", "8 1 1.5", hurried) == "missed sound"
    expect_ok(["close kitchen_door"])
    expect field(ask("2 1 1.5", "8 1 1.5", relaxed), "loudness") == "-42.3"
  })
}

test "any door that opens a little further ends reuse, even if its loss stays the same"
    with scenarios {
  with_server(() => {
    expect_ok(home + ["open east_arch 50"])
    _ = ask("2 1 1.5", "8 1 1.5", relaxed)
    expect_ok(["open east_arch 51"])
    expect ask("2 1 1.5", "8 1 1.5", hurried) == "missed sound"
  })
}

// A door closes, and a second passes.

const bell_by_the_arch = "45.0 0.0 -14.1 14.8 0.01 west_arch"

test "a second change doesn't give an earlier answer more time" with scenarios {
  with_server(() => {
    expect_ok(sized_home)
    expect figures(ask("1 4 1.5", "5 7 1.5", relaxed)) == bell_by_the_arch
    for door in ["west_arch", "east_arch"] {
      since = checkpoint()
      expect_ok(["close {door}"])
      expect hear_earlier("1 4 1.5", "5 7 1.5") == bell_by_the_arch
      wait(600ms - (checkpoint().at - since.at) * 1ms)
    }

    expect ask("1 4 1.5", "5 7 1.5", hurried) == "missed sound"
  })
}

test "a command that leaves the doors as they were isn't a change" with scenarios {
  with_server(() => {
    expect_ok(sized_home + ["close east_arch"])
    expect figures(ask("1 4 1.5", "5 7 1.5", relaxed)) == bell_by_the_arch
    expect send(["close east_arch", "open west_arch", "remove attic"])
      == ["ok", "ok", "error unknown_door remove attic"]
    wait(1.2s)
    expect hear_earlier("1 4 1.5", "5 7 1.5") == bell_by_the_arch
  })
}

test "a new room isn't a change, but a door that barely moves is" with scenarios {
  with_server(() => {
    (ear, sound) = ("2 1 1.5", "8 1 1.5")
    expect_ok(sized_home + ["open east_arch 54"])
    expect figures(ask(ear, sound, relaxed)) == around_the_edge
    expect_ok(["room shed 20 0 0 24 4 3"])
    wait(1.2s)
    expect hear_earlier(ear, sound) == around_the_edge

    expect_ok(["open east_arch 53"])  // Its loss is still 10 dB.
    expect hear_earlier(ear, sound) == around_the_edge
    wait(1.2s)
    expect ask(ear, sound, hurried) == "missed sound"
  })
}

// A door is removed.

test "a background sound that's sealed off stops within a second" with scenarios {
  with_server(() => {
    (ear, sound) = ("3 2 1.5", "8 1 1.5")
    expect_ok(sized_home + ["remove kitchen_door"])
    expect figures(ask(ear, sound, relaxed)) == the_long_way
    wait(1.2s)
    expect hear_earlier(ear, sound) == the_long_way
    expect_ok(["remove east_arch"])
    expect hear_earlier(ear, sound) == the_long_way
    wait(1.2s)
    expect ask(ear, sound, hurried) == "missed sound"

    expect ask(ear, sound, relaxed) == "silent sound status=fresh"
    expect ask(ear, sound, hurried).starts_with("silent sound status=earlier ")
  })
}

test "an earlier answer carries on, from its own door, as others are removed" with scenarios {
  with_server(() => {
    expect_ok(sized_home)
    first = ask("1 4 1.5", "5 7 1.5", relaxed)
    expect figures(first) == "45.0 0.0 -14.1 14.8 0.01 west_arch"
    for door in each(["kitchen_door", "east_arch"], ["east_arch", "kitchen_door"]) {
      expect_ok(["remove {door}"])
      expect hear_earlier("1 4 1.5", "5 7 1.5") == figures(first)
    }
  })
}

test "an earlier answer outlives a door farther along its route, and so does a silence"
    with scenarios {
  with_server(() => {
    expect_ok(sized_home + ["remove kitchen_door", "door hatch hall gallery 3.5 6 1.5 10"])
    before = hear("1 2 1.5", "8 1 1.5")
    expect_ok(["remove east_arch"])
    expect hear_earlier("1 2 1.5", "8 1 1.5") == before

    expect ask("1 2 1.5", "8 1 1.5") == "silent sound status=fresh"
    expect_ok(["remove hatch"])
    expect ask("1 2 1.5", "8 1 1.5", hurried).starts_with("silent sound status=earlier ")
  })
}

test "no earlier answer points at the wall where a door was" with scenarios {
  with_server(() => {
    // The door is the first or the last that was sent, and the sound is behind it or on it.
    doors = sized_home[3..]
    expect_ok(sized_home[..3] + each(copy doors, doors.reversed()))
    sound = each("1 3 1.5", "4 3 1.5")
    expect hear("6 3 1.5", sound).starts_with("-90.0 0.0 ")
    expect_ok(["remove kitchen_door"])
    expect ask("6 3 1.5", sound, hurried) == "missed sound"
  })
}

test "a sound on a removed door keeps its earlier answer while it's in the same rooms"
    with scenarios {
  with_server(() => {
    expect_ok(sized_home + ["door hatch hall kitchen 4 3 1.5 10"])
    before = hear("7 7 1.5", "4 3 1.5")
    expect_ok(["remove kitchen_door"])
    expect hear_earlier("7 7 1.5", "4 3 1.5") == before
    expect_ok(["remove hatch"])
    expect ask("7 7 1.5", "4 3 1.5", hurried) == "missed sound"
  })
}
