// Which door a sound is heard through.
import server/scenarios
import ../main { with_server }
import ./client { ask, expect_ok, field, hear }
import ./levels { heard_by_the_arch, heard_by_the_door, home, sized_home }

test "a sound points to its doorway, and moves to another as doors close" with scenarios {
  with_server(() => {
    expect_ok(home)
    expect ask("2 1 1.5", "8 1 1.5", "navigation 2") == "{heard_by_the_door} status=fresh"

    expect_ok(["close kitchen_door"])
    expect ask("2 1 1.5", "8 1 1.5", "navigation 2") == "{heard_by_the_arch} status=fresh"

    expect_ok(["close east_arch"])
    expect ask("2 1 1.5", "8 1 1.5", "navigation 2")
      == "heard sound azimuth=45.0 elevation=0.0 loudness=-42.3 delay=21.3 muffling=0.79 door=kitchen_door status=fresh"
  })
}

test "a listener in a doorway hears the sound from beyond it" with scenarios {
  with_server(() => {
    expect_ok(home + ["close kitchen_door"])
    expect ask("1 6 1.5", "8 1 1.5").starts_with("heard sound azimuth=90.0 elevation=0.0 ")
  })
}

test "a cue changes doors just where the other way becomes louder" with scenarios {
  with_server(() => {
    expect_ok(sized_home + ["open kitchen_door 75"])
    expect hear("2 0.85 1.5", "8 1 1.5") == "11.0 0.0 -23.7 44.5 0.30 west_arch"
    expect hear("2 1.5 1.5", "8 1 1.5") == "63.4 0.0 -23.3 19.0 0.36 kitchen_door"

    steps = List.filled_by(41, n => "2 {500 + n * 50}e-3 1.5")
    there = steps.map(step => hear(step, "8 1 1.5"))
    expect there.chunks_by(heard => heard.ends_with("west_arch")).size == 3
    expect steps.reversed().map(step => hear(step, "8 1 1.5")) == there.reversed()
  })
}

test "the louder of two doors with no size wins, though they round the same" with scenarios {
  with_server(() => {
    expect_ok(home + ["open kitchen_door 75"])
    for (listener, door) in [("2 3.5 1.5", "kitchen_door"), ("2 3.6 1.5", "west_arch")] {
      reply = ask(listener, "8 1 1.5")
      expect field(reply, "door") == door and field(reply, "loudness") == "-23.3"
    }
  })
}
