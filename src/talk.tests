// How games share the line for large searches. The real main has no memory limit in a scene, and so
// no line, which is why these tests have a server of their own.
import server/scenarios { close, wait, write_bytes }

with LargeSearches = Line(1)

fn serve() -> u8 {
  has_listened = listener.serve(
    "127.0.0.1",
    scenarios.port,
    options,
    _ => {},
    connection => handle_connection(edit connection),
    send_goodbye,
  )
  if has_listened { 0 } else { 1 }
}

// A corridor whose six forks trade length for loss. That gives 64 routes to each side of 290 doors,
// which is a large search but a quick one.
fn large_world() -> Text {
  var lines = "room vault -9 0 0 -8 1 1\nroom r0 0 0 0 1 40 3\n"
  for n in 1..=300 {
    lines.add("room r{n} {n} 0 0 {n + 1} 40 3\n")
    loss = if n < 12 and n % 2 == 1 { 1 << (n / 2) } else { 0 }
    lines.add("door d{n} r{n - 1} r{n} {n} 0 1 {loss}\nclose d{n}\n")
    if loss > 0 { lines.add("door detour{n} r{n - 1} r{n} {n} {loss} 1 0\n") }
  }

  lines
}

// A cue in the sealed vault has to rule out every route.
const ask_for_coins = "ask coins navigation 900 -8.5 0.5 0.5\n"
const listen = "frame 0 0 1 0\n"
const coins_in_time = "silent coins status=fresh\ndone\n"

fn send(game: Str, lines: Str) -> Text { write_bytes(game, lines, 1s).bytes().utf8_lossy() }

fn build_large_world(game: Str) {
  lines = large_world()
  expect send(game, lines) == "ok\n".repeat(lines.lines().size)
}

test "a game that stops reading doesn't keep its turn, and loses no reply" with scenarios {
  scenarios.run(serve, () => {
    for game in ["paused", "playing"] { build_large_world(game) }

    // These replies are more than a connection holds unread. They come before the large search,
    // with its cue, or at the end of the frame.
    terms = each("navigation 500", "navigation 900", "background 900")
    asks =
      ask_for_coins + List.filled_by(1000, n => "ask {n.zero_pad(64)} {terms} 0 1 1\n").join("")
    expect send("paused", asks) == ""
    _ = write_bytes("paused", listen, 0s)
    wait(1s)
    expect send("playing", ask_for_coins + listen) == coins_in_time

    expect send("playing", asks) == ""
    replies = send("playing", listen)
    expect replies.lines().size == 1002 and send("paused", "") == replies
  })
}

test "a game that leaves gives up its place in line, whatever it had asked for" with scenarios {
  scenarios.run(serve, () => {
    running = LargeSearches.join()
    build_large_world("leaving")

    // The game may have sent more frames than the server has read.
    importance = each("navigation", "background")
    frames = "ask coins {importance} 60000 -8.5 0.5 0.5\n{listen}".repeat(each(1, 2, 1000))
    expect send("leaving", frames) == ""
    next = LargeSearches.join()
    close("leaving")
    wait(1s)

    _ = take running
    expect LargeSearches.is_admitted(next.number)
  })
}

test "a game that stays keeps its place in line, and what it sends while it waits" with scenarios {
  scenarios.run(serve, () => {
    running = LargeSearches.join()
    build_large_world("waiting")
    for _ in 0..2 { expect send("waiting", ask_for_coins + listen) == "" }
    next = LargeSearches.join()

    _ = take running
    expect send("waiting", "") == "silent coins status=late\ndone\n"
    _ = take next
    expect send("waiting", "") == coins_in_time
  })
}
