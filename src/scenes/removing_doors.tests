// What `remove` does to a world and to new answers. For the rest, see earlier_answers.tests.
import server/scenarios
import ../fixtures { CubeNumber, Hatch, block, in_cube }
import ../main { with_server }
import ./client {
  ask, ask_all, build, expect_ok, expect_refused, figures, hear, hear_earlier, hurried,
  lines_that_build, number, send,
}
import ./levels { sized_home, sounds_all_over_a_block, the_long_way, the_short_way }

test "as doors are removed, a sound goes the long way, and then stops" with scenarios {
  with_server(() => {
    expect_ok(sized_home)
    expect hear("3 2 1.5", "8 1 1.5") == the_short_way
    expect_ok(["open kitchen_door {each(0, 50, 100)}", "remove kitchen_door"])
    expect hear("3 2 1.5", "8 1 1.5") == the_long_way
    expect_ok(["remove east_arch"])
    expect ask("3 2 1.5", "8 1 1.5") == "silent sound status=fresh"
  })
}

test "a call that's waiting when a door is removed is answered without that door" with scenarios {
  with_server(() => {
    expect_ok(sized_home)
    replies = send(["ask s navigation 1000 8 1 1.5", "remove kitchen_door", "frame 3 2 1.5 0"])
    expect replies[0] == "ok" and figures(replies[1]) == the_long_way and replies[2] == "done"
  })
}

test "removing a door leaves the others as they were" with scenarios {
  with_server(() => {
    expect_ok(sized_home + ["open east_arch 50", "remove kitchen_door"])
    expect hear("3 2 1.5", "8 1 1.5") == "0.0 0.0 -32.9 40.8 0.62 west_arch"
    expect_ok(["open east_arch"])
    expect hear("3 2 1.5", "8 1 1.5") == the_long_way
  })
}

test "a door is moved by removing it and adding it, which drops earlier answers" with scenarios {
  with_server(() => {
    expect_ok(sized_home)
    _ = hear("1 4 1.5", "5 7 1.5")
    expect_ok([
      "close kitchen_door",
      "remove kitchen_door",
      "door kitchen_door hall kitchen 4 1 1.5 40 4 0.5 0 4 1.5 2",
    ])
    expect ask("1 4 1.5", "5 7 1.5", hurried) == "missed sound"
    expect hear("2 1 1.5", "8 1 1.5") == "90.0 0.0 -15.6 17.5 0.00 kitchen_door"
  })
}

test "a sound on a removed door is in one room, unless another opening holds it" with scenarios {
  with_server(() => {
    expect_ok(sized_home + ["door hatch hall kitchen 4 3.2 1 10 4 3 1 4 4 2"])
    (first, second) = each(("hatch", "kitchen_door"), ("kitchen_door", "hatch"))
    expect_ok(["remove {first}"])
    expect hear("6 3 1.5", "4 3 1.5") == "-90.0 0.0 -6.0 5.8 0.00"
    expect_ok(["remove {second}"])
    expect hear("6 3 1.5", "4 3 1.5") == "18.4 0.0 -22.5 39.1 0.43 east_arch"
  })
}

test "remove takes the name of one door, and otherwise changes nothing" with scenarios {
  with_server(() => {
    expect_ok(sized_home)
    _ = hear("3 2 1.5", "8 1 1.5")
    refusals = [
      ("wrong_arguments", "remove"),
      ("wrong_arguments", "remove west_arch east_arch"),
      ("unknown_door", "remove attic"),
      ("unknown_door", "remove hall"),
      ("unknown_door", "remove a=b"),
    ]
    for (reason, line) in refusals { expect_refused(reason, line) }
    expect hear_earlier("3 2 1.5", "8 1 1.5") == the_short_way

    expect_ok(["remove kitchen_door"])
    for line in ["remove kitchen_door", "open kitchen_door", "close kitchen_door"] {
      expect_refused("unknown_door", line)
    }

    expect hear("3 2 1.5", "8 1 1.5") == the_long_way
  })
}

fn window(number: Int) -> Text { "door w{number} hall kitchen 4 1 1.5 10" }

test "a removed door stops counting, however often it's sent again" with scenarios {
  with_server(() => {
    expect_ok(sized_home)
    for number in 1..=62 { expect_ok([window(number)]) }
    expect_refused("too_many_doors", window(63))
    expect_ok(["remove w1", window(63)])
    for _ in 0..50 {
      expect send(["remove w63\n{window(63)}\n".repeat(100)]) == List.filled(200, "ok")
    }

    expect_refused("too_many_doors", window(1))
  })
}

test "after each removal, every sound is no louder, and is as if the door had never been sent" (
  hatches: [Hatch; 10],
  cube: CubeNumber,
  removals: [u8; 3],
) with scenarios {
  with_server(() => {
    (ear, sounds) = (in_cube(cube, [2, 7, 4]), sounds_all_over_a_block())
    var lines = lines_that_build(block(hatches)), names = List.filled_by(10, n => "d{n}")
    build(block(hatches))
    var before = ask_all(ear, sounds)
    for removal in removals {
      name = names.remove(removal % names.size)
      expect_ok(["remove {name}"])
      after = ask_all(ear, sounds)
      for n, reply in after {
        if reply.starts_with("heard") {
          expect number(reply, "loudness") <= number(before[n], "loudness")
        }
      }

      lines.retain(line => line.words().get(1) != name)
      expect_ok(lines.map(line => line[..]), "without {name}")
      expect after == ask_all(ear, sounds, game: "without {name}")
      before = after
    }
  })
}
