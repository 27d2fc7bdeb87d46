// What each command replies, and which lines are refused.
import server/scenarios
import ../main { with_server }
import ./client { ask, expect_ok, expect_refused, send }
import ./levels { heard_by_the_door, home, sized_home }

test "a refused line is sent back with the reason, and the game carries on" with scenarios {
  with_server(() => {
    expect send([
      "room hall 0 0 0 4 4 3",
      "room closet 1 1 0 2 2 3",
      "",
      "room rug 5 5 0 6 6 0",
      "room shed",
      "room kitchen 4 0 0 8 4 3\r",
    ])
      == [
        "ok",
        "error rooms_overlap room closet 1 1 0 2 2 3",
        "error flat_room room rug 5 5 0 6 6 0",
        "error wrong_arguments room shed",
        "ok",
      ]
  })
}

test "doors are added, opened and closed by name" with scenarios {
  with_server(() => {
    expect_ok(["room hall 0 0 0 4 4 3", "room den 4 0 0 8 4 3"])
    expect_refused("bad_loss", "door d hall den 4 2 1 121")
    expect_refused("unknown_door", "close d")
    expect_ok(["door d hall den 4 2 1 20"])
    expect_ok(["close d", "open d 30", "open d"])
    expect_refused("bad_percent", "open d 101")
  })
}

test "an opening has to be where its rooms touch, and to hold its door's point" with scenarios {
  with_server(() => {
    expect_ok(sized_home)
    refusals = [
      ("door_not_between_rooms", "4 0.5 1 4 6.001 2"),
      ("door_not_between_rooms", "3.9 0.5 1 4 1.5 2"),
      ("door_not_between_rooms", "4 2 1 4 7 2"),
      ("point_outside_opening", "4 1.001 1 4 2 2"),
      ("wrong_arguments", "4 0.5 1"),
      ("wrong_arguments", "4 0.5 1 4 1.5 2 0"),
      ("bad_position", "4 0.5 1 4 wide 2"),
    ]
    hatch = "door hatch hall kitchen 4 1 1.5 10"
    for (reason, corners) in refusals { expect_refused(reason, "{hatch} {corners}") }

    off_the_wall = "door hatch hall kitchen 3 1 1.5 10 4 0.5 1 4 1.5 2"
    expect_refused("point_outside_opening", off_the_wall)
    expect_ok(["{hatch} 4 1 1.5 4 1 1.5"])
  })
}

test "a command with the wrong words is refused, and changes nothing" with scenarios {
  with_server(() => {
    expect_ok(home)
    refusals = [
      ("wrong_arguments", "door hatch hall kitchen 4 1 1"),
      ("wrong_arguments", "open kitchen_door 0 0"),
      ("wrong_arguments", "close kitchen_door 0"),
      ("wrong_arguments", "ask sound navigation 2 8 1"),
      ("bad_loss", "door hatch hall kitchen 4 1 1 none"),
      ("bad_percent", "open kitchen_door 0.5"),
    ]
    for (reason, line) in refusals { expect_refused(reason, line) }
    expect send(["frame 2 1 1.5"]) == ["error wrong_arguments frame 2 1 1.5", "done"]
    expect ask("2 1 1.5", "8 1 1.5", "navigation 2") == "{heard_by_the_door} status=fresh"
  })
}

test "each call gets its own kind of reply" with scenarios {
  with_server(() => {
    expect_ok(home + ["room vault 20 0 0 24 4 3"])
    replies = send([
      "ask crow background 2 50 50 9",
      "ask clock background 3 2 4 1.5",
      "ask typo background soon 2 4 1.5",
      "ask coins navigation 2 22 2 1",
      "ask sound navigation 0 8 1 1.5",
      "ask sound background 9 8 1 1.5",
      "frame 2 1 1.5 0",
    ])
    expect replies == [
      "error bad_deadline ask typo background soon 2 4 1.5",
      "error name_in_use ask sound background 9 8 1 1.5",
      "{heard_by_the_door} status=late",
      "silent coins status=fresh",
      "outside crow",
      "heard clock azimuth=0.0 elevation=0.0 loudness=-9.5 delay=8.7 muffling=0.00 status=fresh",
      "done",
    ]
  })
}

test "a refused frame drops its calls, and still says that it's done" with scenarios {
  with_server(() => {
    expect_ok(home)
    (frame, reason) =
      each(("frame 50 1 1 0", "listener_outside"), ("frame NaN 1 1 0", "bad_position"))
    expect send(["ask sound navigation 2 8 1 1.5", frame]) == ["error {reason} {frame}", "done"]
    expect send(["frame 2 1 1.5 0"]) == ["done"]
  })
}

test "a frame has a limited number of calls" with scenarios {
  with_server(() => {
    asks = List.filled_by(1025, n => "ask s{n} background 1 1 1 1").join("\n")
    expect send([asks]) == ["error too_many_calls ask s1024 background 1 1 1 1"]
  })
}
