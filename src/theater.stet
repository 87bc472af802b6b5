// What all connections share: each table's game, and the text that each player has yet to be sent.
// A change runs on a draft, so if it fails or panics, the other tables carry on.
import shared_state { SharedState, Table, Tx, Visitor }
import tasks
import ./commands { Command }
import ./game { Game, SeatRefusal, Settings }

const max_outbox_size = 256 << 10  // A player who falls further behind than this is disconnected.
const output_added = tasks.Notify.new()

pub shared port Shared = SharedState<Theater>

pub data Guest { table_name: Text, name: Text }

// If `is_last` is set, the connection ends after this text.
pub data Outbox { text: Text = "", is_last: Bool = false }

pub type Theater {
  settings: Settings,
  games: Table<Text, Game> = Table(),
  outboxes: Table<Guest, Outbox> = Table(),
}

fn Theater.visit_tables(edit self, edit visitor: Visitor) {
  @games.visit(edit visitor)
  @outboxes.visit(edit visitor)
}

pub fn new(settings: Settings) -> SharedState<Theater> {
  shared_state.new(Theater { settings }, Theater.visit_tables)
}

// This is woken whenever the guest's outbox grows.
pub fn Guest.doorbell(self) -> tasks.Notify {
  output_added.derive_from_text("{@table_name} {@name}")
}

// The first player to name a table opens it.
pub fn Theater.join(edit self, edit tx: Tx, table_name: Str, name: Str) -> Guest fails SeatRefusal {
  edit game = @games.get_or_insert(table_name, Game(@settings, Random.bytes(8).load_le64(0)))
  guest = Guest { table_name, name: game.join(name) }
  @outboxes.put(guest, Outbox {})
  @deliver(edit tx, table_name)
  guest
}

pub fn Theater.act(edit self, edit tx: Tx, guest: Guest, command: Command) {
  @games.at_to_edit(guest.table_name).act(guest.name, command, Clock.monotonic())
  @deliver(edit tx, guest.table_name)
}

// The last player to leave a table closes it.
pub fn Theater.leave(edit self, edit tx: Tx, guest: Guest) {
  @games.at_to_edit(guest.table_name).leave(guest.name, Clock.monotonic())
  @outboxes.remove(guest)
  @deliver(edit tx, guest.table_name)
  if @games.at(guest.table_name).is_deserted() { @games.remove(guest.table_name) }
}

// Runs every table's clock, until the server stops.
pub fn keep_time() {
  while tasks.sleep(500ms) is :woke {
    now = Clock.monotonic()
    due = shared_state.read(
      Shared,
      theater => theater.games.keys_where((_, game) => game.is_due(now)),
    )
    for table_name in due {
      tasks.isolated(
        () => shared_state.change(Shared, (theater, tx) => theater.tick(edit tx, table_name))
      ) catch why {
        Log.line("a table's clock failed: {why}")
      }
    }
  }
}

fn Theater.tick(edit self, edit tx: Tx, table_name: Str) {
  edit game = @games.get_to_edit(table_name) else return  // Its last player has just left.
  game.tick(Clock.monotonic())
  @deliver(edit tx, table_name)
}

pub fn Theater.has_output(self, guest: Guest) -> Bool { @outboxes.at(guest).text != "" }

pub fn Theater.take_outbox(edit self, guest: Guest) -> Outbox {
  replace(edit @outboxes.at_to_edit(guest), Outbox {})
}

fn Theater.deliver(edit self, edit tx: Tx, table_name: Str) {
  for message in @games.at_to_edit(table_name).take_messages() {
    guest = Guest { table_name, name: message.to }
    @outboxes.at_to_edit(guest).add_line(message.text)
    tx.wake_all(guest.doorbell())
  }
}

fn Outbox.add_line(edit self, line: Str) {
  if @is_last { return }
  @is_last = @text.size + line.size > max_outbox_size
  @text.add(if @is_last { "You fell too far behind. Please connect again." } else { line })
  @text.push('\n')
}

test "an outbox that nobody empties stops growing" {
  var outbox = Outbox {}
  for _ in 0..300 { outbox.add_line("x".repeat(1023)) }
  expect outbox.is_last
  expect outbox.text.lines().size == 257
  expect outbox.text.ends_with("Please connect again.\n")
}
