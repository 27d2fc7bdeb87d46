// Runs the built server on real sockets and a real clock, with the largest worlds and frames.
import exec
import net
import server/listener
import ./games { check, grid, play, read_frame }

// A frame with a sound in each room of the largest grid. Those asked for last are navigation cues.
fn full_frame(deadline_ms: Int, cue_count: Int = 8) -> Text {
  var lines = ""
  for n in reverse 0..1024 {
    call = if n < cue_count { "cue{n} navigation" } else { "hum{n} background" }
    lines.add("ask {call} {deadline_ms} {n / 32 * 10 + 5} {n % 32 * 10 + 5} 1\n")
  }

  lines + "frame 1 1 1 0\n"
}

fn check_largest_frames(port: net.Port, has_sizes: Bool) {
  game = net.connect("127.0.0.1", port)
  relaxed = play(game, grid(32, has_sizes) + full_frame(60_000))
  check(relaxed.size == 1024, "every call is answered")
  check(relaxed.all(line => line.starts_with("heard") and line.ends_with("fresh")), "all are heard")

  hurried = play(game, full_frame(0))
  check(hurried.size == 1024, "every hurried call is answered")
  check(hurried[..8].all(line => line.contains(" cue") and line.ends_with("late")), "cues go first")
  check(hurried[8].contains("status=earlier age="), "the farthest sound gets its earlier answer")
}

// The two worlds take turns, and each counts its quickest frame, since the machine may be busy.
fn check_sizes_cost_little(port: net.Port) {
  (plain, sized) = (net.connect("127.0.0.1", port), net.connect("127.0.0.1", port))
  _ = play(plain, grid(32) + "frame 1 1 1 0\n")
  _ = play(sized, grid(32, has_sizes: true) + "frame 1 1 1 0\n")

  var plain_took = 1m, sized_took = 1m
  for _ in 0..100 {
    plain_took = min(plain_took, time_full_frame(plain))
    sized_took = min(sized_took, time_full_frame(sized))
  }

  check(sized_took < plain_took * 2, "doors with sizes take about as long")
}

fn time_full_frame(game: net.Conn) -> Duration {
  lines = full_frame(60_000)
  start = Clock.monotonic()
  _ = play(game, lines)
  Clock.monotonic() - start
}

fn check_beacons_on_the_doors_of_the_largest_world(port: net.Port) {
  var lines = grid(32)
  for x in 10..320 by 10 {
    for y in 0..320 by 10 {
      lines.add("close w{x}.{y}\nask b{x}.{y} navigation 60000 {x} {y + 3} 1\n")
    }
  }

  replies = play(net.connect("127.0.0.1", port), lines + "frame 155 153 1 0\n")
  straight = replies.filter(line => line.starts_with("heard") and not line.contains("door="))
  check(replies.size == 992, "every beacon is answered")
  check(
    straight.size == 2 and straight.all(line => line.contains("loudness=-14.0")),
    "just the two beacons in the listener's room come straight",
  )
}

// Every door of the largest grid goes, but the one to the east of the listener's room.
fn check_cave_in_of_the_largest_world(port: net.Port) {
  (game, level) = (net.connect("127.0.0.1", port), grid(32, has_sizes: true))
  doors = level.lines().filter(line => line.starts_with("door") and not line.contains(" w10.0 "))
  cave_in = doors.map(line => "remove {line.words().list()[1]}\n").join("")

  // A cue would finish the search, and then every sound would get a new answer.
  (with_time, no_time) = (full_frame(60_000, cue_count: 0), full_frame(0, cue_count: 0))
  before = play(game, level + with_time)
  hurried = play(game, cave_in + no_time)
  for n in 0..1024 {
    if before[n].contains("door=s0.10 ") {
      check(hurried[n].starts_with("missed"), "nothing is heard from a removed door")
    } else {
      check(hurried[n].starts_with(before[n].cut_text("status").0), "the background carries on")
    }
  }

  relaxed = play(game, with_time)
  check(relaxed.count(line => line.starts_with("silent")) == 1022, "just two rooms are heard")
  rebuilt = play(game, doors.join("\n") + "\n" + with_time)
  check(
    rebuilt.map(from_loudness_to_muffling) == before.map(from_loudness_to_muffling),
    "every door can be sent again",
  )
}

// This leaves out the door and the direction, since routes may tie.
fn from_loudness_to_muffling(reply: Str) -> Text { reply.words().list()[4..7].join(" ") }

// The longest view: a row of the most rooms, each wall of which is one opening.
fn check_view_along_the_longest_hall(port: net.Port) {
  var lines = "room r0 0 0 0 10 10 3\n"
  for n in 1..1024 {
    x = n * 10
    lines.add("room r{n} {x} 0 0 {x + 10} 10 3\n")
    lines.add("door d{n} r{n - 1} r{n} {x} 9 1 20 {x} 0 0 {x} 10 3\n")
    lines.add("ask s{n} navigation 60000 {x + 5} 1 1\n")
  }

  replies = play(net.connect("127.0.0.1", port), lines + "frame 1 1 1 0\n")
  check(replies.size == 1023, "every cue in the hall is answered")
  check(
    replies.all(
      line => line.contains(" azimuth=90.0 ") and line.contains(" muffling=0.00 door=d1 ")
    ),
    "they all come straight",
  )
}

fn check_game_that_has_finished_sending_is_answered(port: net.Port) {
  game = net.connect("127.0.0.1", port)
  game.add((grid(32) + full_frame(60_000)).bytes)
  Net.shutdown(game)
  check(read_frame(game).size == 1024, "an ordinary game may close its sending side")
}

// The slowest world that we know of. It has the most doors, and detours that trade length for loss,
// so that each door keeps a route for every loss. A cue in a sealed vault has to rule them all out.
fn maze() -> Text {
  var lines = "room vault 50 0 0 51 1 1\n"
  for n in 0..=64 { lines.add("room r{n} {n}e-3 -1 0 {n + 1}e-3 1 3\n") }
  for n in 0..64 {
    for detour in 0..32 {
      y = if n % 2 == 0 { detour } else { -detour }
      loss = if n < 4 { 31 - detour } else { 0 }
      lines.add("door d{n}.{detour} r{n} r{n + 1} {n + 1}e-3 {y}e-3 1 {loss}\n")
      lines.add("close d{n}.{detour}\n")
    }
  }

  lines
}

fn check_cue_leaves_before_background_search(port: net.Port) {
  game = net.connect("127.0.0.1", port)
  _ = play(game, maze() + "frame 0 0 1 0\n")
  start = Clock.monotonic()
  game.add(
    "ask coins background 1000 50.5 0.5 0.5\nask exit navigation 5000 0 1 1\nframe 0 0 1 0\n".bytes
  )

  var connection = listener.wrap_outgoing(game.id(), 5m)
  check(connection.read_line(1000).starts_with("heard exit"), "the cue comes first")
  check(Clock.monotonic() - start < 1s, "the cue didn't wait for the background sound")
  check(connection.read_line(1000) == "missed coins", "the search stops at its deadline")
}

fn check_frame_ends_before_the_next_is_searched(port: net.Port) {
  game = net.connect("127.0.0.1", port)
  _ = play(game, maze() + "frame 0 0 1 0\n")
  start = Clock.monotonic()
  quick = "ask hum background 5000 0 1 1\nframe 0 0 1 0\n"
  slow = "ask coins background 1000 50.5 0.5 0.5\nframe 0 0 1 0\n"
  check(play(game, quick + slow).size == 1, "the first frame is answered")
  check(Clock.monotonic() - start < 900ms, "its replies didn't wait for the next frame")
  check(read_frame(game) == ["missed coins"], "the second frame is answered")
}

fn play_new_games(port: net.Port) {
  var games = List<net.Conn>()
  for _ in 0..20 { games.push(net.connect("127.0.0.1", port)) }
  for game in games {
    game.add("{grid(3)}ask exit navigation 5 25 5 1\nframe 1 1 1 0\n".bytes)
  }

  for game in games {
    check(read_frame(game)[0].contains("door=w10.0"), "the exit is to the east")
  }
}

fn check_slow_game_holds_up_no_other(port: net.Port) {
  slow = net.connect("127.0.0.1", port)
  _ = play(slow, maze() + "frame 0 0 1 0\n")
  start = Clock.monotonic()
  slow.add("ask coins navigation 1 50.5 0.5 0.5\nframe 0 0 1 0\n".bytes)
  play_new_games(port)
  others_took = Clock.monotonic() - start

  check(read_frame(slow) == ["silent coins status=late"], "the slow game is answered in the end")
  check(others_took * 2 < Clock.monotonic() - start, "the other games didn't wait for it")
}

// A listener that queues new callers only holds them up once a core has been busy for a while. So
// this has one core, and several slow games in a row.
fn check_new_games_start_on_a_busy_core() {
  (server, port) = games.start_server([exec.EnvVar { name: "STET_CORES", value: "1" }])
  for _ in 0..4 {
    slow = net.connect("127.0.0.1", port)
    _ = play(slow, maze() + "frame 0 0 1 0\n")
    start = Clock.monotonic()
    slow.add("ask coins background 1500 50.5 0.5 0.5\nframe 0 0 1 0\n".bytes)
    play_new_games(port)
    check(Clock.monotonic() - start < 1.4s, "the new games didn't wait for the search to end")
    check(read_frame(slow) == ["missed coins"], "the search ran until its deadline")
  }

  games.stop_server(server)
}

fn main() {
  (server, port) = games.start_server()
  for has_sizes in [false, true] { check_largest_frames(port, has_sizes) }
  check_sizes_cost_little(port)
  check_beacons_on_the_doors_of_the_largest_world(port)
  check_cave_in_of_the_largest_world(port)
  check_view_along_the_longest_hall(port)
  check_game_that_has_finished_sending_is_answered(port)
  check_cue_leaves_before_background_search(port)
  check_frame_ends_before_the_next_is_searched(port)
  check_slow_game_holds_up_no_other(port)
  games.stop_server(server)

  check_new_games_start_on_a_busy_core()
}
