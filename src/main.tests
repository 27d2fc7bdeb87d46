// These tests run the real main on a simulated network and clock.
import server/scenarios { checkpoint, send_sigterm, write_bytes }

fn with_server(scenario: fn()) {
  scenarios.run(main, settings: ["--listen", "127.0.0.1:8090"], scenario)
}

// Sends lines on the named connection, which stays open, and returns the lines that come back.
fn send(connection: Str, lines: [Str]) -> List<Text> {
  reply = write_bytes(connection, lines.join("\n") + "\n", 1s).bytes().utf8_lossy()
  reply.lines().map(line => "{line}")
}

test "a refused line is sent back with the reason, and the game carries on" with scenarios {
  with_server(() => {
    expect send("game", [
      "room hall 0 0 0 4 4 3",
      "room closet 1 1 0 2 2 3",
      "",
      "room rug 5 5 0 6 6 0",
      "room shed",
      "room kitchen 4 0 0 8 4 3\r",
    ])
      == [
        "ok",
        "error rooms_overlap room closet 1 1 0 2 2 3",
        "error flat_room room rug 5 5 0 6 6 0",
        "error wrong_arguments room shed",
        "ok",
      ]
  })
}

test "doors are added, opened and closed by name" with scenarios {
  with_server(() => {
    _ = send("game", ["room hall 0 0 0 4 4 3", "room den 4 0 0 8 4 3"])
    expect send("game", ["door d hall den 4 2 1 121"])
      == ["error bad_loss door d hall den 4 2 1 121"]
    expect send("game", ["close d"]) == ["error unknown_door close d"]
    expect send("game", ["door d hall den 4 2 1 20"]) == ["ok"]
    expect send("game", ["close d", "open d 30", "open d"]) == ["ok", "ok", "ok"]
    expect send("game", ["open d 101"]) == ["error bad_percent open d 101"]
  })
}

test "a line that isn't a command closes the connection" with scenarios {
  with_server(() => {
    unknown = write_bytes("a", "hello\nroom hall 0 0 0 4 4 3\n", 1s)
    expect unknown.bytes() == "error unknown_command\n" and unknown.is_closed()

    long = write_bytes("b", "room {"x".repeat(600)}\n", 1s)
    expect long.bytes() == "error line_too_long\n" and long.is_closed()
  })
}

test "a shutdown doesn't wait for an idle game" with scenarios {
  with_server(() => {
    expect send("game", ["room hall 0 0 0 4 4 3"]) == ["ok"]
    since = checkpoint()
    send_sigterm()
    expect since.exit_codes() == [0]
    elapsed_ms = checkpoint().at - since.at
    expect elapsed_ms < 1000
  })
}
