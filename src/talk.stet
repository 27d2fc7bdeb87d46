// Handles one game's connection: it reads each line, carries it out, and sends the reply.
import net
import tasks
import server/listener { Connection }
import ./parse
import ./refusal { Refusal }
import ./world { World }

const max_line_size = 512

pub const options: listener.Options = listener.Options {
  shutdown_timeout: 4s,
  files_per_connection: 0,
  memory_per_connection: 4 << 20,
  limits: tasks.Limits { cpu: :per_slice(10s), memory: 4 << 20 },
}

// All that the server knows about a game. It's dropped when the connection ends.
type Game { world: World = World() }

type Command = room | door | open | close

pub fn handle_connection(edit connection: Connection) {
  var game = Game {}
  loop {
    connection.mark_idle()  // A shutdown doesn't wait for a connection that is between requests.
    line = connection.read_line(max_line_size).utf8_lossy()
    words = line.words().list()
    first = words.first() else continue

    // The client may be speaking some other protocol, so this closes the connection.
    command = Command.from_name(first) else return connection.send("error unknown_command\n")
    game.run(edit connection, command, words[1..]) catch Refusal(refusal) {
      connection.send("error {refusal.name} {words.join(" ")}\n")
    }
  }
}

fn Game.run(edit self, edit connection: Connection, command: Command, arguments: [Str]) {
  match command {
    :room => {
      room = parse.room(arguments)
      @world.add_room(room.name, room.bounds)
    }
    :door => @world.add_door(parse.door(arguments))
    :open => @swing_door(parse.open(arguments))
    :close => @swing_door(parse.close(arguments))
  }

  connection.send("ok\n")
}

fn Game.swing_door(edit self, swing: parse.Swing) {
  @world.swing_door(@world.door_named(swing.door), swing.open)
}

// The listener calls this whenever a connection ends, unless handle_connection returned normally.
pub fn send_goodbye(socket: net.Conn, reason: listener.EndReason) {
  match reason {
    :full => _ = Net.write(socket, "error server_full\n")
    :too_long => _ = Net.write(socket, "error line_too_long\n")
    :draining | :idle | :stopped(_) | :closed | :aborted => {}
  }
}
