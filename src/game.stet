// The game at one table. It uses no ports, and what it has to say waits in `take_messages`.
import unicode

pub const max_players = 10

pub data Message { to: Text, text: Text }
pub type SeatRefusal = name_taken | table_full

data Seat { name: Text }

pub type Game { seats: List<Seat> = [], messages: List<Message> = [] }

pub fn Game.new() -> Game { Game {} }

pub fn Game.is_deserted(self) -> Bool { @seats.is_empty() }

pub fn Game.take_messages(edit self) -> List<Message> { replace(edit @messages, []) }

// Seats a player, and returns the name that the table knows them by.
pub fn Game.join(edit self, name: Str) -> Text fails SeatRefusal {
  key = unicode.name_key(name)
  if @seats.any(seat => unicode.name_key(seat.name) == key) { fail SeatRefusal.name_taken }
  if @seats.size >= max_players { fail SeatRefusal.table_full }
  @announce("{name} sits down.")
  @seats.push(Seat { name })
  @tell(name, "Welcome, {name}! At the table: {@seats.map(seat => seat.name).join(", ")}.")
  name
}

pub fn Game.leave(edit self, name: Str) {
  @seats.retain(seat => seat.name != name)
  @announce("{name} has left.")
}

fn Game.tell(edit self, name: Str, text: Str) { @messages.push(Message { to: name, text }) }

fn Game.announce(edit self, text: Str) {
  for seat in @seats { @messages.push(Message { to: seat.name, text }) }
}
