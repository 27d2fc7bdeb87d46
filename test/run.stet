// Checks that the built server starts, answers many games on real sockets, and stops cleanly.
import exec
import net
import settings

fn main() {
  program = Env.get("PROGRAM") else panic("PROGRAM isn't set")
  port = settings.port("PORT") else panic("PORT isn't set")
  command = exec.any_program(program, ["--listen", "127.0.0.1:{port}"])
  :started(server) = exec.start(command, exec.Start { output: :pipe, error: :inherit })
    else panic("the server didn't start")
  if Exec.stream(server, :output)?.next() is none { panic("the server didn't start") }

  var games = List<net.Conn>()
  for _ in 0..100 { games.push(net.connect("127.0.0.1", port)) }
  for game in games { game.add("room hall 0 0 0 4 4 3\n".bytes) }
  for game in games {
    if (game.next() else []).utf8_lossy() != "ok\n" { panic("a game's room was refused") }
  }

  if exec.stop(server, :term, 10s) is not :exited(0) { panic("the server didn't stop cleanly") }
}
