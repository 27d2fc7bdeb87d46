// Which rooms a sound or a listener is in, on a door, a wall or a floor.
import server/scenarios
import ../main { with_server }
import ./client { ask, expect_ok, field, hear }
import ./levels { hall_and_kitchen, home, sized_home }

test "a beacon on a door comes straight from it, on either side" with scenarios {
  with_server(() => {
    expect_ok(home + [each("close kitchen_door", "open kitchen_door")])
    for (listener, azimuth) in [("6 3 1.5", "-90.0"), ("2 3 1.5", "90.0")] {
      expect ask(listener, "4 3 1.5")
        == "heard sound azimuth={azimuth} elevation=0.0 loudness=-6.0 delay=5.8 muffling=0.00 status=fresh"
    }
  })
}

test "a beacon on a closed door reaches a third room from its louder side" with scenarios {
  with_server(() => {
    expect_ok(home + ["close kitchen_door"])
    expect ask("8 7 1.5", "4 3 1.5")
      == "heard sound azimuth=180.0 elevation=0.0 loudness=-15.6 delay=17.5 muffling=0.03 door=east_arch status=fresh"
    expect ask("1 7 1.5", "4 3 1.5")
      == "heard sound azimuth=180.0 elevation=0.0 loudness=-14.4 delay=15.3 muffling=0.02 door=west_arch status=fresh"
  })
}

test "a sound that's beside a door, or on its wall, is in just one room" with scenarios {
  with_server(() => {
    expect_ok(home + ["close kitchen_door"])
    for (beacon, loudness) in [("3.999 3 1.5", "-23.4"), ("4 2 1.5", "-23.9")] {
      reply = ask("6 3 1.5", beacon)
      expect reply.starts_with("heard sound azimuth=33.7 elevation=0.0 loudness={loudness} ")
      expect field(reply, "door") == "east_arch"
    }
  })
}

test "a sound on the very corner of an opening is in both of its rooms" with scenarios {
  with_server(() => {
    expect_ok(sized_home + ["close kitchen_door"])
    expect hear("6 3.5 2", "4 3.5 2") == "-90.0 0.0 -6.0 5.8 0.00"
    expect hear("2 3.5 2", "4 3.5 2") == "90.0 0.0 -6.0 5.8 0.00"
    expect hear("6 3.5 2", "4 3.501 2") == "21.8 -3.3 -22.0 36.9 0.42 east_arch"
  })
}

test "a listener on a wall is in the room that was sent first" with scenarios {
  with_server(() => {
    expect_ok(sized_home + ["close kitchen_door"])
    expect hear("4.001 1 1.5", "6 1 1.5") == "90.0 0.0 -6.0 5.8 0.00"
    expect hear("4 1 1.5", "6 1 1.5") == "-11.3 0.0 -23.8 45.1 0.44 west_arch"
  })
}

test "a sound on a ceiling is in the room above, once there is one" with scenarios {
  with_server(() => {
    overhead = "0.0 36.9 -8.0 7.3 0.00"
    expect_ok(sized_home)
    expect hear("2 1 1.5", "2 3 3") == overhead
    expect_ok(["room loft 0 0 3 4 6 6"])
    expect ask("2 1 1.5", "2 3 3") == "silent sound status=fresh"
    expect hear("2 1 1.5", "2 3 2.999") == overhead
  })
}

test "a new room takes in a listener and a sound that are on its floor" with scenarios {
  with_server(() => {
    expect_ok(hall_and_kitchen)
    expect ask("3 1 3", "5 1 3") == "silent sound status=fresh"
    expect_ok(["room attic 0 0 3 10 6 5"])
    expect field(ask("3 1 3", "5 1 3"), "loudness") == "-6.0"
  })
}
