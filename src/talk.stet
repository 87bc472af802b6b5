// Handles one connection: it seats the player, and then passes lines between them and their table.
// floods.stet says when it pauses, and outages.stet how long it waits for a lost network.
import net
import shared_state
import tasks
import unicode
import server/listener { Connection }
import ./commands { parse_command }
import ./floods { Throttle }
import ./game { max_players }
import ./names { fold_name, parse_name }
import ./outages
import ./screens
import ./theater { Guest, Shared }

const max_line_size = 256

pub const options: listener.Options = listener.Options {
  idle_timeout: 5m,  // This only applies until the player is seated.
  shutdown_timeout: 4s,
  memory_per_connection: 512 << 10,  // an outbox, and a share of a table
  limits: tasks.Limits { cpu: :per_slice(10s), memory: 16 << 20 },
}

// However the connection ends, even in a panic, this is dropped and the table hears of it.
unique type Presence { guest: Guest, throttle: Throttle } cleanup leave(guest)

fn leave(guest: Guest) {
  shared_state.change(Shared, (theater, tx) => theater.leave(edit tx, guest))
}

pub fn handle_connection(edit connection: Connection) {
  socket = connection.socket
  tasks.cancel_when(() => converse(edit connection), () => outages.watch(socket))
}

fn converse(edit connection: Connection) {
  connection.send(screens.banner)
  var presence = take_seat(edit connection) else return connection.send(screens.goodbye)
  guest = presence.guest
  connection.idle_timeout = forever  // Friends can be late.
  loop {
    outbox = shared_state.change(Shared, (theater, _) => theater.take_outbox(guest))
    connection.send(outbox.text)
    if outbox.is_last { return }

    typed = next_line(edit connection, guest) else continue
    if is_quit(typed) { return connection.send(screens.goodbye) }
    command = parse_command(typed)
    traffic = shared_state.change(Shared, (theater, tx) => theater.act(edit tx, guest, command))
    presence.throttle.pause_if_flooding(traffic, edit connection)
  }
}

fn is_quit(typed: Str) -> Bool { unicode.trim(typed).lower_ascii() == "/quit" }

// This and `ask_name` return none if the player quits.
fn take_seat(edit connection: Connection) -> Presence? {
  loop {
    name = try ask_name(edit connection, screens.name_question)
    table_name = fold_name(try ask_name(edit connection, screens.table_question))
    (guest, traffic) = shared_state.change(
      Shared,
      (theater, tx) => theater.join(edit tx, table_name, name),
    ) catch refusal {
      connection.send(match refusal {
        :name_taken => screens.name_taken
        :table_full => screens.table_full(max_players)
      })

      continue
    }

    var presence = Presence { guest, throttle: Throttle() }
    presence.throttle.pause_if_flooding(traffic, edit connection)
    return presence
  }
}

fn ask_name(edit connection: Connection, question: Str) -> Text? {
  connection.send(question)
  loop {
    connection.mark_idle()
    typed = connection.read_line(max_line_size).utf8_lossy()
    if is_quit(typed) { return none }
    if parse_name(typed) is some(name) { return name }
    connection.send(screens.how_to_name)
  }
}

// Waits for the player's next line. It returns none if there's output to send first, or if the
// line was unreadable.
fn next_line(edit connection: Connection, guest: Guest) -> Text? {
  connection.mark_idle()
  line = connection.read_line_or(
    max_line_size,
    guest.doorbell(),
    () => shared_state.read(Shared, theater => theater.has_output(guest)),
  ) catch :too_long {
    connection.skip_line()
    connection.send(screens.line_too_long)
    return none
  }

  // A plain client sends an arrow key as an escape code, whose letters would be taken for words.
  bytes = try line
  if bytes.utf8() is some(text)
      and text.chars.all(c => c == '\t' or unicode.category(c) is not :control) {
    return unicode.trim(text)
  }

  connection.send(screens.line_garbled)
  none
}

// The listener calls this whenever a connection ends, unless handle_connection returned normally.
pub fn send_goodbye(socket: net.Conn, reason: listener.EndReason) {
  match reason {
    :full => _ = Net.write(socket, screens.goodbye_when_full)
    :draining => _ = Net.write(socket, screens.goodbye_when_closing)
    :idle => _ = Net.write(socket, screens.goodbye_when_silent)
    :too_long => _ = Net.write(socket, screens.goodbye_when_too_long)
    :stopped(_) | :closed | :aborted => {}
  }
}
