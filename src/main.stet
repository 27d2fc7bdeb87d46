// sounds --listen HOST:PORT
//
// Tells audio games where their sounds seem to come from. README.md describes the protocol.

import cli
import cores
import net
import runtime
import tasks
import server/listener
import ./line { LargeSearches }
import ./talk

data Options is cli.Cli {
  listen: net.Address,  // where games connect
}

// The exit code is 2 for a bad option, and 1 for any other failure.
fn main() {
  Options { listen: address } = cli.read<Options>("sounds")

  memory_limit = runtime.read(:memory_limit) else Size.max_items()

  // Games share nothing but memory, so each core serves its own.
  with LargeSearches = talk.line_for_large_searches(memory_limit) {
    cores.each(cores.count(), _ => {
      has_listened = listener.serve(
        address.host,
        address.port,
        talk.options,
        port => Console.line("listening on {address.line_with_port(port)}"),
        connection => talk.handle_connection(edit connection),
        talk.send_goodbye,
      )
      if not has_listened { tasks.quit(1) }
    })
  }
}
