// Which door a sound is heard through.
import server/scenarios
import ../main { with_server }
import ./client { ask, expect_ok, field, figures, hear, send }
import ./levels {
  hall_and_kitchen, heard_by_the_arch, heard_by_the_door, home, sized_home, the_long_way,
}

test "a sound points to its doorway, and moves to another as doors close" with scenarios {
  with_server(() => {
    expect_ok(home)
    expect ask("2 1 1.5", "8 1 1.5", "navigation 2") == "{heard_by_the_door} status=fresh"

    expect_ok(["close kitchen_door"])
    expect ask("2 1 1.5", "8 1 1.5", "navigation 2") == "{heard_by_the_arch} status=fresh"

    expect_ok(["close east_arch"])
    expect ask("2 1 1.5", "8 1 1.5", "navigation 2")
      == "heard sound azimuth=45.0 elevation=0.0 loudness=-42.3 delay=21.3 muffling=0.79 door=kitchen_door status=fresh"
  })
}

test "a call that's waiting when a door closes is answered with that door closed" with scenarios {
  with_server(() => {
    expect_ok(sized_home)
    replies = send(["ask s navigation 1000 8 1 1.5", "close kitchen_door", "frame 3 2 1.5 0"])
    expect replies[0] == "ok" and figures(replies[1]) == the_long_way and replies[2..] == ["done"]
  })
}

test "a listener in a doorway hears the sound from beyond it" with scenarios {
  with_server(() => {
    expect_ok(home + ["close kitchen_door"])
    expect ask("1 6 1.5", "8 1 1.5").starts_with("heard sound azimuth=90.0 elevation=0.0 ")
  })
}

test "a listener just above a door with no size hears it from straight below" with scenarios {
  with_server(() => {
    expect_ok(home)
    reply = ask("4 3 1.7", "8 1 1.5", facing: 77)
    expect figures(reply) == "0.0 -90.0 -13.4 13.6 0.02 kitchen_door"
  })
}

test "a cue changes doors just where the other way becomes louder" with scenarios {
  with_server(() => {
    expect_ok(sized_home + ["open kitchen_door 75"])
    expect hear("2 0.85 1.5", "8 1 1.5") == "11.0 0.0 -23.7 44.5 0.30 west_arch"
    expect hear("2 1.5 1.5", "8 1 1.5") == "63.4 0.0 -23.3 19.0 0.36 kitchen_door"

    steps = List.filled_by(41, n => "2 {500 + n * 50}e-3 1.5")
    there = steps.map(step => hear(step, "8 1 1.5"))
    expect there.chunks_by(heard => heard.ends_with("west_arch")).size == 3
    expect steps.reversed().map(step => hear(step, "8 1 1.5")) == there.reversed()
  })
}

test "the louder of two doors with no size wins, though they round the same" with scenarios {
  with_server(() => {
    expect_ok(home + ["open kitchen_door 75"])
    for (listener, door) in [("2 3.5 1.5", "kitchen_door"), ("2 3.6 1.5", "west_arch")] {
      reply = ask(listener, "8 1 1.5")
      expect field(reply, "door") == door and field(reply, "loudness") == "-23.3"
    }
  })
}

test "a sound is heard until it has lost more than 120 dB" with scenarios {
  with_server(() => {
    expect_ok(hall_and_kitchen + ["door thick hall kitchen 4 3 1.5 120", "close thick"])
    expect hear("3.5 3 1.5", "4.5 3 1.5") == "90.0 0.0 -120.0 2.9 1.00 thick"
    expect ask("3.5 3 1.5", "4.51 3 1.5") == "silent sound status=fresh"
  })
}
