// parrot --listen HOST:PORT [--scenes 3]
//
// Hosts Who Taught the Parrot, a party game that's played with any line-by-line TCP client.

import cli
import net
import tasks
import server/listener
import ./game { SceneCount, Settings }
import ./talk
import ./theater { Shared }

data Options is cli.Cli {
  listen: net.Address,     // where players connect
  scenes: SceneCount = 3,  // how many scenes a game has, from 1 to 9
}

// The exit code is 2 for a bad option, and 1 for any other failure.
fn main() {
  Options { listen: address, scenes } = cli.read<Options>("parrot")
  with Shared = theater.new(Settings { scene_count: scenes }) {
    has_listened = listener.serve(
      address.host,
      address.port,
      talk.options,
      port => Console.line("listening on {address.line_with_port(port)}"),
      connection => talk.handle_connection(edit connection),
      talk.send_goodbye,
    )
    if not has_listened { tasks.quit(1) }
  }
}
