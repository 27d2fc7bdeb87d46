// The real main, on a simulated network and clock. These tests are about connections, and those in
// scenes/ have a file for each other subject.
import tasks
import server/scenarios { checkpoint, send_sigterm, write_bytes }
import ./scenes/client { ask, expect_ok }
import ./scenes/levels { heard_by_the_arch, heard_by_the_door, home }

pub fn with_server(scenario: fn()) {
  scenarios.run(main, settings: ["--listen", "127.0.0.1:8090"], scenario)
}

test "games that play at once each hear their own world" with scenarios {
  with_server(() => {
    replies = simulate(only: [], () => tasks.map_index(3, n => {
      swing = if n == 1 { "close kitchen_door" } else { "open kitchen_door" }
      expect_ok(home + [swing], "game-{n}")

      // The deadline is long because a simulation resumes tasks a little late.
      ask("2 1 1.5", "8 1 1.5", "navigation 900", game: "game-{n}")
    }))

    expect replies == [heard_by_the_door, heard_by_the_arch, heard_by_the_door].map(
      heard => "{heard} status=fresh"
    )
  })
}

test "a line that isn't a command closes the connection" with scenarios {
  with_server(() => {
    unknown = write_bytes("a", "hello\nroom hall 0 0 0 4 4 3\n", 1s)
    expect unknown.bytes() == "error unknown_command\n" and unknown.is_closed()

    long = write_bytes("b", "room {"x".repeat(600)}\n", 1s)
    expect long.bytes() == "error line_too_long\n" and long.is_closed()
  })
}

test "a shutdown doesn't wait for an idle game" with scenarios {
  with_server(() => {
    expect_ok(["room hall 0 0 0 4 4 3"])
    since = checkpoint()
    send_sigterm()
    expect since.exit_codes() == [0]
    elapsed_ms = checkpoint().at - since.at
    expect elapsed_ms < 1000
  })
}
