// How the size of a door shapes a route and its direction.
import server/scenarios
import ../main { with_server }
import ./client { ask, expect_ok, field, hear, hear_earlier }
import ./levels { home, sized_home }

test "a sound holds its direction as the listener walks through an opening" with scenarios {
  with_server(() => {
    expect_ok(sized_home)
    expect ["3.95", "3.999", "4", "4.05"].map(x => hear("{x} 3.3 1.7", "8 1 1.7")) == [
      "119.6 0.0 -13.4 13.6 0.00 kitchen_door",
      "119.9 0.0 -13.3 13.5 0.00 kitchen_door",
      "119.9 0.0 -13.3 13.5 0.00 kitchen_door",
      "120.2 0.0 -13.2 13.3 0.00",
    ]
  })
}

test "a sound that's out of view bends around an edge" with scenarios {
  with_server(() => {
    expect_ok(sized_home)
    expect hear("2 1 1.5", "8 1 1.5") == "53.1 0.0 -16.6 19.7 0.06 kitchen_door"
    expect hear("2 1 1.5", "8 1 0") == "53.1 -12.5 -16.8 20.2 0.05 kitchen_door"
    expect hear("3.999 2.499 1.5", "8 1 0") == "45.0 -19.3 -13.1 13.2 0.00 kitchen_door"
    expect hear("3 3 1.5", "5 3 2.9") == "90.0 26.6 -7.8 7.2 0.00 kitchen_door"
  })
}

test "an opening's size can change the loudest route" with scenarios {
  with_server(() => {
    expect_ok(sized_home)
    expect hear("3 4 1.5", "7 7 1.5") == "0.0 0.0 -15.7 17.9 0.09 west_arch"

    expect_ok(home, "no sizes")
    reply = ask("3 4 1.5", "7 7 1.5", game: "no sizes")
    expect field(reply, "loudness") == "-17.9" and field(reply, "door") == "kitchen_door"
  })
}

test "only the first opening shapes a route, and a closed one keeps its size" with scenarios {
  with_server(() => {
    expect_ok(sized_home + ["close kitchen_door"])
    expect hear("3 2 1.5", "8 1 1.5") == "0.0 0.0 -22.9 40.8 0.32 west_arch"
    expect_ok(["close west_arch"])
    expect hear("3 3.3 1.7", "6 3.3 1.7") == "90.0 0.0 -34.5 8.7 0.76 kitchen_door"
  })
}

test "an opening can be a whole wall, or in a floor" with scenarios {
  with_server(() => {
    expect_ok([
      "room south 0 0 0 10 5 3",
      "room north 0 5 0 10 10 3",
      "room loft 0 0 3 10 5 6",
      "door join south north 5 5 1.5 0 10 5 0 0 5 3",
      "door well south loft 5 2 3 0 4 1 3 6 4 3",
    ])
    expect hear("1 4.95 1.5", "1 6 1.5") == "0.0 0.0 -0.4 3.1 0.00 join"
    expect hear("4.5 0.5 1.5", "4.5 4.5 4.5") == "0.0 36.9 -14.0 14.6 0.00 well"
  })
}

test "a sound doesn't come by way of a door that it only passes close to" with scenarios {
  with_server(() => {
    expect_ok(
      home[..3] + [
        "door passed kitchen gallery 5 6 1.5 20",
        "door wide hall kitchen 4 3 1.5 20 4 0 0 4 6 3",
        "close wide",
      ]
    )
    expect hear("3.5 6 1.5", "6 5.96 1.5") == "90.9 0.0 -28.0 7.3 0.69 wide"
  })
}

test "a listener in an opening, and on the next door's point, hears the stop after that"
    with scenarios {
  with_server(() => {
    expect_ok(
      home[..3]
        + ["door wide hall kitchen 4 3 1.5 0 4 0 0 4 6 3", "door corner kitchen gallery 4 6 1.5 0"]
    )
    expect hear("4 6 1.5", "5 7 1.5") == "45.0 0.0 -3.0 4.1 0.00 wide"
    expect hear("3 6 1.5", "5 7 1.5") == "90.0 0.0 -7.7 7.0 0.04 wide"
    expect hear_earlier("4 6 1.5", "5 7 1.5") == "45.0 0.0 -7.7 7.0 0.04 wide"
  })
}
