// Slows down players who flood a table with notices, so that nobody's outbox overflows while they
// keep reading. No notice is ever left out.
//
// The theater charges the notices that a player causes to their table's allowance. Once that has
// run out the table is flooded, and the connection of a player who causes another has to pause.
import rate_limit { Bucket, BucketLimit }
import shared_state { Table, Visitor }
import tasks
import server/listener { Connection }
import ./game { Message }

// How many bytes of notices a player may be sent because of the others, before that's a flood.
const notice_limit = BucketLimit { n: 1 << 10, per: 1s, burst: 16 << 10 }

// In a flood, each seat gets one notice out in this time. A notice is under 1 KB, so nine seats
// together send less than half of what a player can read at 1 Mbit/s.
const flood_pause = 200ms

// Whether the notices that a player has just caused took their table over `notice_limit`.
pub type Traffic = normal | flood

// What each table has left of `notice_limit`. One that isn't listed has all of it.
pub type Allowances { pub readonly by_table: Table<Text, Bucket> = Table() }

pub fn Allowances.new() -> Allowances { Allowances {} }

pub fn Allowances.visit(edit self, edit visitor: Visitor) { @by_table.visit(edit visitor) }

// The charge is the most bytes that any one player is sent, apart from the sender.
pub fn Allowances.charge(edit self, table_name: Str, sender: Str, messages: [Message]) -> Traffic {
  var sizes = Map<Str, Int>()
  for message in messages {
    if message.to != sender { sizes.get_or_insert(message.to, 0) += message.text.size + 1 }
  }

  size = sizes.values().max() else return :normal
  now = Clock.monotonic()
  edit allowance = @by_table.get_or_insert(table_name, Bucket.full(notice_limit, now))
  decision = allowance.try_take_many(notice_limit, now, size) catch _ { return :flood }
  if decision is :allowed { :normal } else { :flood }
}

pub fn Allowances.reset(edit self, table_name: Str) { @by_table.remove(table_name) }

// Each seated player's connection has one.
pub type Throttle { last_pause: MonotonicTime }

pub fn Throttle.new() -> Throttle { Throttle { last_pause: Clock.monotonic() } }

// A flooder has to wait in their seat, before anything that could end the connection. Otherwise
// they could skip the wait by hanging up, and sit down again.
pub fn Throttle.pause_if_flooding(edit self, traffic: Traffic, edit connection: Connection) {
  if traffic is :normal { return }
  _ = tasks.sleep(max(@last_pause + flood_pause - Clock.monotonic(), 0s))
  @last_pause = Clock.monotonic()
  connection.flush()
}
