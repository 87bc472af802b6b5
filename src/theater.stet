// What all connections share: each table's game, and the text that each player has yet to be sent.
// A change runs on a draft, so if it fails or panics, the other tables carry on. Sitting down and
// commands are charged to the table's allowance of notices, which floods.stet explains.
import shared_state { SharedState, Table, Tx, Visitor }
import tasks
import ./commands { Command }
import ./floods { Allowances, Traffic }
import ./game { Game, Message, SeatRefusal, Settings }
import ./screens

const max_outbox_size = 256 << 10  // A player who falls further behind than this is disconnected.
const output_added = tasks.Notify.new()

pub shared port Shared = SharedState<Theater>

pub data Guest { table_name: Text, name: Text }

// If `is_last` is set, the connection ends after this text.
pub data Outbox { text: Text = "", is_last: Bool = false }

pub type Theater {
  settings: Settings,
  games: Table<Text, Game> = Table(),
  allowances: Allowances = Allowances(),
  outboxes: Table<Guest, Outbox> = Table(),
}

fn Theater.visit_tables(edit self, edit visitor: Visitor) {
  @games.visit(edit visitor)
  @allowances.visit(edit visitor)
  @outboxes.visit(edit visitor)
}

pub fn new(settings: Settings) -> SharedState<Theater> {
  shared_state.new(Theater { settings }, Theater.visit_tables)
}

// This is woken whenever the guest's outbox grows.
pub fn Guest.doorbell(self) -> tasks.Notify {
  output_added.derive_from_text("{@table_name} {@name}")
}

// The first player to name a table opens it.
pub fn Theater.join(edit self, edit tx: Tx, table_name: Str, name: Str) -> (Guest, Traffic)
    fails SeatRefusal {
  edit game = @games.get_or_insert(table_name, Game(@settings, Random.bytes(8).load_le64(0)))
  guest = Guest { table_name, name: game.join(name) }
  messages = game.take_messages()
  @outboxes.put(guest, Outbox {})
  @deliver(edit tx, table_name, messages)
  (guest, @allowances.charge(table_name, guest.name, messages))
}

pub fn Theater.act(edit self, edit tx: Tx, guest: Guest, command: Command) -> Traffic {
  edit game = @games.at_to_edit(guest.table_name)
  progress = game.act(guest.name, command, Clock.monotonic())
  messages = game.take_messages()
  @deliver(edit tx, guest.table_name, messages)
  if progress is :same_step {
    return @allowances.charge(guest.table_name, guest.name, messages)
  }

  // Nobody can be flooded with new steps, since the game soon waits for them. So a step's screens
  // aren't charged, and it starts with a full allowance.
  @allowances.reset(guest.table_name)
  :normal
}

// The last player to leave a table closes it. This notice isn't charged, since it can only come
// once for each longer one from `join`.
pub fn Theater.leave(edit self, edit tx: Tx, guest: Guest) {
  edit game = @games.at_to_edit(guest.table_name)
  game.leave(guest.name, Clock.monotonic())
  messages = game.take_messages()
  @outboxes.remove(guest)
  @deliver(edit tx, guest.table_name, messages)
  if @games.at(guest.table_name).is_deserted() {
    @games.remove(guest.table_name)
    @allowances.reset(guest.table_name)
  }
}

// Runs every table's clock, until the server stops.
pub fn keep_time() {
  while tasks.sleep(500ms) is :woke {
    now = Clock.monotonic()
    due = shared_state.read(
      Shared,
      theater => theater.games.keys_where((_, game) => game.is_due(now)),
    )
    for table_name in due {
      tasks.isolated(
        () => shared_state.change(Shared, (theater, tx) => theater.tick(edit tx, table_name))
      ) catch why {
        Log.line("a table's clock failed: {why}")
      }
    }
  }
}

fn Theater.tick(edit self, edit tx: Tx, table_name: Str) {
  edit game = @games.get_to_edit(table_name) else return  // Its last player has just left.
  game.tick(Clock.monotonic())
  messages = game.take_messages()
  @deliver(edit tx, table_name, messages)
}

pub fn Theater.has_output(self, guest: Guest) -> Bool { @outboxes.at(guest).text != "" }

pub fn Theater.take_outbox(edit self, guest: Guest) -> Outbox {
  replace(edit @outboxes.at_to_edit(guest), Outbox {})
}

// Puts what a table has to say in its players' outboxes.
fn Theater.deliver(edit self, edit tx: Tx, table_name: Str, messages: [Message]) {
  for message in messages {
    guest = Guest { table_name, name: message.to }
    @outboxes.at_to_edit(guest).add_line(message.text)
    tx.wake_all(guest.doorbell())
  }
}

fn Outbox.add_line(edit self, line: Str) {
  if @is_last { return }
  @is_last = @text.size + line.size > max_outbox_size
  @text.add(if @is_last { screens.too_far_behind } else { line })
  @text.push('\n')
}

test "an outbox that nobody empties stops growing" {
  var outbox = Outbox {}
  for _ in 0..300 { outbox.add_line("x".repeat(1023)) }
  expect outbox.is_last
  expect outbox.text.lines().size == 257
  expect outbox.text.ends_with("Please connect again.\n")
}
