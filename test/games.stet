// What the scripts share: starting the built server, and playing games on it.
import exec
import net
import settings
import server/listener

pub fn check(holds: Bool, what: Str) {
  if not holds { panic("expected that {what}") }
}

// Reads the replies to a frame, without the `ok` lines before them or the `done` after.
pub fn read_frame(game: net.Conn) -> List<Text> {
  var connection = listener.wrap_outgoing(game.id(), 5m), replies = List<Text>()
  loop {
    line = connection.read_line(1000).utf8_lossy()
    if line == "done" { return replies }
    if line.starts_with("error") { panic("{line}") }
    if line != "ok" { replies.push(line) }
  }
}

pub fn play(game: net.Conn, lines: Str) -> List<Text> {
  game.add(lines.bytes)
  read_frame(game)
}

// A square of 10 m rooms, with an open door in every wall between two of them.
pub fn grid(side: Int, has_sizes: Bool = false) -> Text {
  var lines = ""
  for x in 0..side * 10 by 10 {
    for y in 0..side * 10 by 10 {
      lines.add("room r{x}.{y} {x} {y} 0 {x + 10} {y + 10} 3\n")
      if x > 0 {
        size = if has_sizes { " {x} {y + 2} 0 {x} {y + 4} 2" } else { "" }
        lines.add("door w{x}.{y} r{x}.{y} r{x - 10}.{y} {x} {y + 3} 1 20{size}\n")
      }

      if y > 0 {
        size = if has_sizes { " {x + 5} {y} 0 {x + 7} {y} 2" } else { "" }
        lines.add("door s{x}.{y} r{x}.{y} r{x}.{y - 10} {x + 6} {y} 1 20{size}\n")
      }
    }
  }

  lines
}

pub fn start_server(take variables: List<exec.EnvVar> = []) -> (exec.Child, net.Port) {
  program = Env.get("PROGRAM") else panic("PROGRAM isn't set")
  port = settings.port("PORT") else panic("PORT isn't set")
  command = exec.any_program(program, ["--listen", "127.0.0.1:{port}"])
  start = exec.Start { output: :pipe, error: :inherit, settings: variables }
  :started(server) = exec.start(command, start) else panic("the server didn't start")
  check(Exec.stream(server, :output)?.next() is not none, "the server starts")
  (server, port)
}

pub fn stop_server(take server: exec.Child) {
  check(exec.stop(server, :term, 10s) is :exited(0), "the server stops cleanly")
}
