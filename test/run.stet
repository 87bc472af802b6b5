// Plays the largest game that the limits allow against the built server, over real sockets: ten
// players and nine scenes, with lines of twelve long words. A few hundred other tables are open.
import exec
import net
import settings
import unix

const player_count = 10
const scene_count = 9

type Player { socket: net.Conn, unread: List<u8> = [] }

fn sit(port: net.Port, name: Str, table_name: Str) -> Player {
  var player = Player { socket: net.connect("127.0.0.1", port) }
  player.type_in("{name}\n{table_name}")
  _ = player.read_past("type /start.")
  player
}

fn Player.type_in(self, line: Str) { @socket.add("{line}\n".bytes) }

fn Player.read_past(edit self, marker: Str) -> Text {
  loop {
    if @unread.find_bytes(marker) is some(at) {
      rest = @unread.split_off(at + marker.size)
      return replace(edit @unread, rest).utf8_lossy()
    }

    @unread.extend(@socket.next() else panic("the server hung up before \"{marker}\""))
  }
}

fn word(number: Int) -> Text { "w{number.zero_pad(19)}" }

// Every third word is shared, so the lessons cross often, and the rest are new.
fn lesson(number: Int) -> Text {
  List.filled_by(12, at => word(if at % 3 == 1 { at } else { number * 12 + at })).join(" ")
}

fn play_scene(edit players: [Player], scene: Int) {
  first_lesson = scene * player_count * 3
  for seat, edit player in players {
    _ = player.read_past("TEACH:")
    for turn in 0..3 { player.type_in(lesson(first_lesson + seat * 3 + turn)) }
  }

  for seat, edit player in players {
    _ = player.read_past("WRITE:")
    player.type_in(lesson(first_lesson + seat).words().list().reversed().join(" "))
  }

  for edit player in players {
    _ = player.read_past("VOTE:")
    first_row = player.read_past("  2. ")
    player.type_in(if first_row.contains("(yours)") { "2" } else { "1" })
  }

  for edit player in players {
    screen = player.read_past("SCORES:")
    if screen.count("That was THE PARROT") != 3 or screen.count("who fooled") != player_count {
      panic("scene {scene + 1} has the wrong lines in its reveal")
    }

    player.type_in("")
  }
}

fn main() {
  program = Env.get("PROGRAM") else panic("PROGRAM isn't set")
  port = settings.port("PORT") else panic("PORT isn't set")
  command = exec.any_program(program, ["--listen", "127.0.0.1:{port}", "--scenes", "{scene_count}"])
  :started(server) = exec.start(command, exec.Start { output: :pipe, error: :inherit })
    else panic("the server didn't start")
  if Exec.stream(server, :output)?.next() is none { panic("the server didn't start") }

  var others = List<Player>(), players = List<Player>()
  for number in 0..200 { others.push(sit(port, "Ann", "table{number}")) }
  for seat in 0..player_count { players.push(sit(port, "player{seat}", "globe")) }

  players[0].type_in("/start")
  for scene in 0..scene_count { play_scene(edit players, scene) }
  for edit player in players { _ = player.read_past("=== CURTAIN") }

  // On Windows, :term is a kill.
  stopped = exec.stop(server, :term, 10s)
  if stopped is not :exited(0) and Process.system() is not :windows {
    panic("the server didn't stop cleanly")
  }

  for edit other in others {
    if other.read_past("The theater is closing.").contains("SCENE") { panic("a table overheard") }
  }
}
