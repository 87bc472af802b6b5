// parrot --listen HOST:PORT [--scenes 3] [--time 3m] [--scraps 3]
//
// Hosts Who Taught the Parrot, a party game that's played with any line-by-line TCP client.

import cli
import net
import tasks
import server/listener
import ./game { SceneCount, Settings }
import ./scraps { ScrapCount }
import ./talk
import ./theater { Shared }

data Options is cli.Cli {
  listen: net.Address,     // where players connect
  scenes: SceneCount = 3,  // how many scenes a game has
  time: Duration = 3m,     // how long players have for each step of a scene
  scraps: ScrapCount = 3,  // how many scraps of the others' lessons each writer overhears
}

// The exit code is 2 for a bad option, and 1 for any other failure.
fn main() {
  Options { listen: address, scenes, time, scraps } = cli.read<Options>("parrot")
  if time < 1s { fail cli.invalid("parrot", "--time has to be at least 1s") }
  with Shared =
      theater.new(Settings { scene_count: scenes, step_time: time, scrap_count: scraps }) {
    has_listened = listener.serve(
      address.host,
      address.port,
      talk.options,
      port => Console.line("listening on {address.line_with_port(port)}"),
      connection => talk.handle_connection(edit connection),
      talk.send_goodbye,
      background: theater.keep_time,
    )
    if not has_listened { tasks.quit(1) }
  }
}
