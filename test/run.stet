// Takes the built server to its limits, over real sockets.
import exec
import net
import settings
import tasks
import unix

const player_count = 10
const scene_count = 9

type Player { socket: net.Conn, unread: List<u8> = [] }

fn sit(port: net.Port, name: Str, table_name: Str) -> Player {
  var player = Player { socket: net.connect("127.0.0.1", port) }
  player.type_in("{name}\n{table_name}")
  _ = player.read_past("type /start.")
  player
}

fn Player.type_in(self, line: Str) { @socket.add("{line}\n".bytes) }

fn Player.read_past(edit self, marker: Str) -> Text {
  loop {
    if @unread.find_bytes(marker) is some(at) {
      rest = @unread.split_off(at + marker.size)
      return replace(edit @unread, rest).utf8_lossy()
    }

    @unread.extend(@socket.next() else panic("the server hung up before \"{marker}\""))
  }
}

fn word(number: Int) -> Text { "w{number.zero_pad(19)}" }

// Every third word is shared, so the lessons cross often, and the rest are new.
fn lesson(number: Int) -> Text {
  List.filled_by(12, at => word(if at % 3 == 1 { at } else { number * 12 + at })).join(" ")
}

fn play_scene(edit players: [Player], scene: Int) {
  first_lesson = scene * player_count * 3
  for seat, edit player in players {
    _ = player.read_past("TEACH:")
    for turn in 0..2 { player.type_in(lesson(1000 + turn)) }
    for turn in reverse 0..2 {
      player.type_in("/undo")
      _ = player.read_past("The parrot forgets \"{lesson(1000 + turn)}\".")
    }

    for turn in 0..3 { player.type_in(lesson(first_lesson + seat * 3 + turn)) }
  }

  for seat, edit player in players {
    scraps = player.read_past("WRITE:").lines().filter(row => row.contains("..."))
    if scraps.size != 5 {
      panic("a player overheard {scraps.size} scraps in scene {scene + 1}")
    }

    // An entry is seven words that were overheard, and five that nobody else writes.
    own_words = lesson(first_lesson + seat).words().list().reversed().first_items(5).join(" ")
    player.type_in("{scraps[0].replace("...", "").trim()} {own_words}")
  }

  for edit player in players {
    _ = player.read_past("VOTE:")
    first_row = player.read_past("  2. ")
    player.type_in(if first_row.contains("(yours)") { "2" } else { "1" })
  }

  for edit player in players {
    screen = player.read_past("SCORES:")
    if screen.count("That was THE PARROT") != 3 or screen.count("who fooled") != player_count {
      panic("scene {scene + 1} has the wrong lines in its reveal")
    }

    if screen.count(" overheard ") != player_count { panic("scene {scene + 1} lost a scrap") }
    player.type_in("")
  }
}

fn start_server(port: net.Port, variables: List<exec.EnvVar> = []) -> exec.Child {
  program = Env.get("PROGRAM") else panic("PROGRAM isn't set")
  command = exec.any_program(program, [
    "--listen",
    "127.0.0.1:{port}",
    "--scenes",
    "{scene_count}",
    "--scraps",
    "5",
  ])
  options = exec.Start { output: :pipe, error: :inherit, settings: variables }
  :started(server) = exec.start(command, options) else panic("the server didn't start")
  if Exec.stream(server, :output)?.next() is none { panic("the server didn't start") }
  server
}

// Ten players go through nine scenes, with lines of twelve long words and five scraps each. They
// take two lines back in every scene. A few hundred other tables are open.
fn play_the_largest_game(port: net.Port) {
  server = start_server(port)
  var others = List<Player>(), players = List<Player>()
  for number in 0..200 { others.push(sit(port, "Ann", "table{number}")) }
  for seat in 0..player_count { players.push(sit(port, "player{seat}", "globe")) }

  players[0].type_in("/start")
  for scene in 0..scene_count { play_scene(edit players, scene) }
  for edit player in players { _ = player.read_past("=== CURTAIN") }

  // On Windows, :term is a kill.
  stopped = exec.stop(server, :term, 10s)
  if stopped is not :exited(0) and Process.system() is not :windows {
    panic("the server didn't stop cleanly")
  }

  for edit other in others {
    if other.read_past("The theater is closing.").contains("SCENE") { panic("a table overheard") }
  }
}

// A listener gives its connections half of the memory limit, and each of ours asks for 512 KiB.
// This can't be a scene in src/main.tests, whose server has no memory limit.
fn overfill_the_theater(port: net.Port) {
  server = start_server(port, [exec.EnvVar { name: "STET_MEMORY", value: "64M" }])
  var players = List<Player>()
  for number in 0..64 {
    players.push(sit(port, "player{number}", "table{number / 2}"))
  }

  late = net.connect("127.0.0.1", port)
  var told = List<u8>()
  while late.next() is some(bytes) {
    told.extend(bytes)
    if told.contains("your name?") { panic("the theater wasn't full") }
  }

  if told != "The theater is full. Please try again later.\n".bytes {
    panic("a full theater said \"{told.utf8_lossy()}\"")
  }

  for player in players { player.type_in("/start\nmy horse is on fire\n/done") }
  for edit player in players { _ = player.read_past("WRITE:") }
  _ = exec.stop(server, :term, 10s)
}

// Reads for a while at 1 Mbit/s, which is 8us a byte.
fn Player.read_slowly(self, time: Duration) -> Text {
  end = Clock.monotonic() + time
  var screen = List<u8>()
  while Clock.monotonic() < end {
    var piece = List<u8>()
    if Net.read_some(@socket, edit piece, 1250) is not :ok(_) { panic("a reader was disconnected") }
    screen.extend(piece)
    if tasks.sleep(max(8us * piece.size, 1ms)) is not :woke { break }
  }

  screen.utf8_lossy()
}

// Ann floods the table, and reads her replies. Bob and Cy read slowly, and Bob still gets an
// answer.
fn flood_the_table(port: net.Port) {
  server = start_server(port)
  (ann, bob, cy) = (sit(port, "Ann", "globe"), sit(port, "Bob", "globe"), sit(port, "Cy", "globe"))
  bob.type_in("/start\nthe soup is getting cold")
  flood = "a b c d\n/done\n/undo\n".repeat(100_000)
  (_, _, bobs, cys) = tasks.all(
    () => tasks.limit_waits(7s, () => Net.write(ann.socket, flood)),
    () => tasks.limit_waits(7s, () => {
      var replies = List<u8>()
      while Net.read(ann.socket, edit replies, 65_536) is :ok(_) { replies.clear() }
    }),
    () => {
      before = bob.read_slowly(5s)
      bob.type_in("/undo")
      before + bob.read_slowly(2s)
    },
    () => cy.read_slowly(7s),
  )

  if not cys.contains("Ann is teaching again.") { panic("there was no flood") }
  if bobs.contains("has left") or cys.contains("has left") { panic("a flood threw someone out") }
  if not bobs.contains(`The parrot forgets "the soup is getting cold".`) {
    panic("Bob's /undo got no answer during a flood")
  }

  _ = exec.stop(server, :term, 10s)
}

fn main() {
  port = settings.port("PORT") else panic("PORT isn't set")
  play_the_largest_game(port)
  overfill_the_theater(port + 1)
  flood_the_table(port + 2)
}
