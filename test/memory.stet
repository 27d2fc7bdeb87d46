// Runs the built server on worlds that are built to use up its memory.
import exec
import net
import tasks
import ./games { check, grid, play, read_frame }

fn closed_door(name: Str, a: Str, b: Str, x: Int, y: Int, z: Int, loss: Int) -> Text {
  "door {name} {a} {b} {x}e-3 {y}e-3 {z}e-3 {loss}\nclose {name}\n"
}

// The hungriest world that we know of, measured in millimeters. Six forks trade length for loss,
// which gives 64 routes. Each cell then takes them in by 32 doors, of which each is a little better
// for reaching its 31 lossy side doors. So nearly every lead is beaten before its turn comes.
fn funnel(cell_count: Int) -> Text {
  var lines = "room vault 50 0 0 51 1 1\n"
  for n in -12..cell_count {
    lines.add("room hall{n} {n * 100}e-3 0 1 {n * 100 + 100}e-3 9 2\n")
  }

  for fork in 0..6 {
    n = fork * 2 - 12
    (a, b, c, x) = ("hall{n}", "hall{n + 1}", "hall{n + 2}", n * 100 + 100)
    lines.add(closed_door("short{fork}", a, b, x, 0, 1000, 1 << fork))
    lines.add(closed_door("long{fork}", a, b, x, 100 + (45 << fork), 1000, 0))
    lines.add(closed_door("join{fork}", b, c, x + 100, 0, 1000, 0))
  }

  for n in 0..cell_count {
    (cell, x) = ("cell{n}", n * 100 + 100)
    lines.add("room {cell} {x - 50}e-3 0 0 {x + 50}e-3 1 1\n")
    for k in 0..32 {
      lines.add(closed_door("in{n}.{k}", "hall{n}", cell, x, k * 3, 1000, 0))
    }

    if n + 1 < cell_count {
      lines.add(closed_door("out{n}", cell, "hall{n + 1}", x, 0, 1000, 0))
    }

    if n % 2 == 0 { continue }
    for k in 0..31 {
      lines.add(closed_door("side{n}.{k}", "cell{n - 1}", cell, x - 50, 1000, 1000 - k, 48))
    }
  }

  lines
}

// A cue in the sealed vault has to rule out every route.
const listen_for_coins = "ask coins navigation 0 50.5 0.5 0.5\nframe -1.2 0 1 0\n"

fn check_hungriest_world_is_answered() {
  (server, port) = games.start_server()
  replies = play(net.connect("127.0.0.1", port), funnel(41) + listen_for_coins)
  check(replies == ["silent coins status=late"], "the hungriest world is answered")
  games.stop_server(server)
}

// Each of these searches takes about 50 MB, so the server can't run them all at once.
fn check_heavy_games_end_no_other() {
  (server, port) = games.start_server([
    exec.EnvVar { name: "STET_MEMORY", value: "256M" },
    exec.EnvVar { name: "STET_CORES", value: "2" },
  ])
  ordinary = net.connect("127.0.0.1", port)
  _ = play(ordinary, grid(32) + "frame 1 1 1 0\n")

  var heavy = List<net.Conn>()
  for _ in 0..6 { heavy.push(net.connect("127.0.0.1", port)) }
  for game in heavy { _ = play(game, funnel(16) + "frame -1.2 0 1 0\n") }
  start = Clock.monotonic()
  for game in heavy { game.add(listen_for_coins.bytes) }

  for _ in 0..10 {
    replies = play(ordinary, "ask exit navigation 5 315 315 1\nframe 1 1 1 0\n")
    check(replies[0].starts_with("heard exit"), "the ordinary game plays on")
    _ = tasks.sleep(16ms)
  }

  ordinary_took = Clock.monotonic() - start
  for game in heavy {
    check(read_frame(game) == ["silent coins status=late"], "each heavy game is answered")
  }

  check(ordinary_took * 2 < Clock.monotonic() - start, "the ordinary game didn't wait in line")
  check(play(ordinary, "frame 1 1 1 0\n").is_empty(), "the ordinary game is still connected")
  games.stop_server(server)
}

// The server has room for one large search, and the game that leaves has by far the longer one.
fn check_game_that_left_holds_up_no_other() {
  (server, port) = games.start_server([exec.EnvVar { name: "STET_MEMORY", value: "2G" }])
  staying = net.connect("127.0.0.1", port)
  _ = play(staying, funnel(4) + "frame -1.2 0 1 0\n")

  leaving = net.connect("127.0.0.1", port)
  _ = play(leaving, funnel(41) + "frame -1.2 0 1 0\n")
  whole_search = time_to_rule_out_coins(leaving)
  leaving.add(listen_for_coins.bytes)
  _ = tasks.sleep(whole_search / 10)
  Net.close(leaving)

  check(time_to_rule_out_coins(staying) < whole_search / 2, "the game that left gave up its turn")
  games.stop_server(server)
}

fn time_to_rule_out_coins(game: net.Conn) -> Duration {
  start = Clock.monotonic()
  check(play(game, listen_for_coins) == ["silent coins status=late"], "the coins are silent")
  Clock.monotonic() - start
}

fn main() {
  check_hungriest_world_is_answered()
  check_heavy_games_end_no_other()
  check_game_that_left_holds_up_no_other()
}
