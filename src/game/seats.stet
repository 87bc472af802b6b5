// Who is at the table: sitting down and leaving, and whom a step is waiting for.
part of game

pub const max_players = 10

pub type SeatRefusal = name_taken | table_full

// Whoever sits down during the writing or the vote only watches until that scene ends. Nothing
// shows who is behind a name, so that goes for a held seat as well as a new one.
type Role = player | watcher_in_new_seat | watcher_in_held_seat

data Seat {
  name: Text,
  score: Int = 0,
  is_here: Bool = false,
  role: Role = :player,
  is_done: Bool = false,  // The step needn't wait for this player.
}

fn Seat.is_playing(self) -> Bool { @is_here and @role is :player }

fn Seat.is_awaited(self) -> Bool { @is_playing() and not @is_done }

fn Game.seat(self, name: Str) -> edit Seat {
  @seats.first_where(seat => seat.name == name) else panic("only a seated player can act")
}

fn Game.present(self) -> List<Text> { @seats.filter(seat => seat.is_here).map(seat => seat.name) }

pub fn Game.is_deserted(self) -> Bool { @present().is_empty() }

// ## Coming and going

// Seats a player, and returns the name that the table knows them by. One who left during this game
// gets their seat back, with its score. Its entry and its vote stand.
pub fn Game.join(edit self, typed_name: Str) -> Text fails SeatRefusal {
  claim @stays_at(old self)
  claim identical(@step, old @step) and @seats.size >= old @seats.size
  claim every at, seat in @seats {
    if (old @seats).get(at) is some(was) {
      if succeeds and result == was.name {
        role = if @step.is_writing_or_voting() { Role.watcher_in_held_seat } else { Role.player }
        seat == Seat { ..was, is_here: true, role }
      } else {
        seat == was
      }
    } else {
      seat.score == 0
        and seat.role == if @step.is_writing_or_voting() { :watcher_in_new_seat } else { :player }
    }
  }

  claim if succeeds {
    any seat in @seats { seat.name == result and seat.is_here }
  }

  // Nobody gets a seat that has another name on it, or that someone is sitting in.
  claim if succeeds {
    fold_name(result) == fold_name(typed_name)
      and every was in old @seats { not (was.name == result and was.is_here) }
  }

  // A held seat can be had back, even at a full table, and a newcomer can have a free one.
  claim succeeds
    == if (old self).seat_named(typed_name) is some(held) {
      not held.is_here
    } else {
      old @seats.size < 10
    }

  key = fold_name(typed_name)
  held_at = @seats.find_where(seat => fold_name(seat.name) == key)
  at = held_at else @add_seat(typed_name)
  if @seats[at].is_here { fail SeatRefusal.name_taken }
  name = @seats[at].name
  @announce(screens.arrival_notice(name))
  @seats[at].is_here = true
  if @step is :teaching { @inherited[name] = @lesson_count(name) }
  if @step is :writing(_) | :voting(_) {
    @seats[at].role = if held_at is none { :watcher_in_new_seat } else { :watcher_in_held_seat }
  }

  @tell(name, "\n{screens.help(@settings.scrap_count)}\n")
  @tell(name, screens.welcome(name, @present()))
  if @step is not :lobby { @tell(name, @scene_heading()) }
  @prompt(name)
  name
}

fn Game.add_seat(edit self, name: Str) -> Size fails SeatRefusal {
  proved require every seat in @seats { seat.name != name }

  if @seats.size >= max_players { fail SeatRefusal.table_full }
  @seats.push(Seat { name })
  @seats.size - 1
}

pub fn Game.leave(edit self, name: Str, now: MonotonicTime) {
  claim if @step.is_writing_or_voting() { not @is_playing(name) }
  claim if (old self).is_settled() and old @step is not :lobby {
    if (old self).awaits_someone_but(name) {
      @stays_at(old self)
    } else {
      @moves_on_from(old self, now)
    }
  }

  @seat(name).is_here = false
  if @step is :lobby { @free_empty_seats() }
  @announce(screens.departure_notice(name))
  @advance(now)
}

fn Game.free_empty_seats(edit self) { @seats.retain(seat => seat.is_here) }

// ## Being waited for

fn Game.awaited(self) -> List<Text> {
  claim result.is_empty() == not @awaits_someone()

  @seats.filter(seat => seat.is_awaited()).map(seat => seat.name)
}

fn Game.finish(edit self, name: Str) {
  claim @seats == finished(old @seats, name)
  claim @messages == old @messages + if @seats != old @seats { @waiting_notices(name) } else { [] }
  claim identical(self, Game { ..old self, seats: @seats, messages: @messages })
  claim @keeps_command_private(old self, name)

  if not @seat(name).is_awaited() { return }
  @seat(name).is_done = true
  waiting = @awaited()
  if not waiting.is_empty() { @announce(screens.done_notice(name, waiting)) }
}

fn Game.resume(edit self, name: Str) {
  proved require @is_playing(name)
  claim @seats == resumed(old @seats, name)
  claim @messages == old @messages + if @seats != old @seats { @waiting_notices(name) } else { [] }
  claim identical(self, Game { ..old self, seats: @seats, messages: @messages })

  if not @seat(name).is_done { return }
  @seat(name).is_done = false
  @announce(screens.resumed_notice(name, @awaited()))
}
