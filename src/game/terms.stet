// The terms that the game's claims are written in. None of this is built.
part of game

spec fn Game.names(self) -> [Text] { @seats.map(seat => seat.name) }

spec fn Game.seat_named(self, typed: Str) -> Seat? {
  @seats.first_where(seat => name_key(seat.name) == name_key(typed))
}

spec fn Game.is_playing(self, name: Str) -> Bool {
  any seat in @seats { seat.name == name and seat.is_here and seat.role is :player }
}

spec fn Game.is_contest_on(self) -> Bool { @step is :writing(_) | :voting(_) }

spec fn Game.entry_of(self, name: Str) -> Line? {
  match @step {
    :writing(entries) => entries.by_author.get(name)
    :voting(ballot) => ballot.entries.get(name)
    :lobby | :teaching | :between_scenes => none
  }
}

spec fn Game.vote_of(self, name: Str) -> Line? {
  if @step is :voting(ballot) { ballot.votes.get(name) } else { none }
}

// Until the scene ends, the same people are playing, with the same entries and votes.
spec fn Game.keeps_contest_of(self, before: Game) -> Bool {
  if @is_contest_on() {
    every name: Text {
      @is_playing(name) == before.is_playing(name)
        and @entry_of(name) == before.entry_of(name)
        and @vote_of(name) == before.vote_of(name)
    }
  }
}

// A teaching begins with none of its own lessons, and nothing else moves where they start.
spec fn Game.keeps_scene_start_of(self, before: Game) -> Bool {
  is_new_scene =
    @step is :teaching and (before.step is not :teaching or @steps_left() < before.steps_left())
  @step is :lobby
    or @first_lesson == if is_new_scene { @parrot.lessons.size } else { before.first_lesson }
}

// What has been overheard only changes as a teaching ends, and isn't forgotten until the game ends.
spec fn Game.keeps_scraps_of(self, before: Game) -> Bool {
  if @step is :lobby { return true }
  if before.step is :teaching and @steps_left() < before.steps_left() {
    (every pair in before.overheard.spent { @overheard.spent.has(pair) })
      and if @is_contest_on() { @has_dealt_after(before.overheard) }
  } else {
    identical(@overheard, before.overheard) and if @is_contest_on() { before.is_contest_on() }
  }
}

// Everyone who's playing has a fair share of this scene's scraps, and nobody else has any.
spec fn Game.has_dealt_after(self, before: Overheard) -> Bool {
  every name: Text {
    if @is_playing(name) {
      @overheard.latest.get(name) is some(share)
        and before.is_fair_share(name, share, @parrot.lessons, @first_lesson, @settings.scrap_count)
    } else {
      not @overheard.latest.has(name)
    }
  }
}

// A seat's score, and the points that it would get if the vote ended now.
spec fn Game.earnings(self, seat: Seat) -> Int {
  seat.score + if @step is :voting(ballot) { ballot.points(seat.name) } else { 0 }
}

spec fn Game.keeps_earnings_of(self, before: Game) -> Bool {
  every seat in @seats {
    any was in before.seats {
      was.name == seat.name and before.earnings(was) == @earnings(seat)
    }
  }
}

spec fn Game.has_no_watchers(self) -> Bool {
  every seat in @seats { seat.role is :player }
}

spec fn Game.keeps_watchers_of(self, before: Game) -> Bool {
  if @step is :writing(_) | :voting(_) {
    @seats.size == before.seats.size
      and every at, seat in @seats { seat.role == before.seats[at].role }
  }
}

spec fn Game.keeps_scores_of(self, before: Game) -> Bool {
  every seat in @seats {
    any was in before.seats { was.name == seat.name and was.score == seat.score }
  }
}

spec fn is_put(after: Map<Text, Line>, before: Map<Text, Line>, name: Str, line: Line) -> Bool {
  every key: Text {
    after.get(key) == if key == name { line } else { before.get(key) }
  }
}

// The lines of this game's ballots, including any that's still open.
spec fn Game.staged(self) -> [Line] {
  @parrot.performed + if @step is :voting(ballot) { ballot.lines } else { [] }
}

spec fn Game.awaits_someone(self) -> Bool {
  any seat in @seats { seat.is_here and seat.role is :player and not seat.is_done }
}

spec fn Game.awaits_someone_but(self, name: Str) -> Bool {
  any seat in @seats {
    seat.name != name and seat.is_here and seat.role is :player and not seat.is_done
  }
}

// A game that's under way is waiting for someone who's there, and not for ever.
spec fn Game.is_settled(self) -> Bool {
  if @step is :lobby { @timer is none } else { @awaits_someone() and @timer is not none }
}

// The most steps that this game can still take, counting the one that it's in. It falls at every
// new step, so claims use it to tell one step from another, and to show that a game ends.
spec fn Game.steps_left(self) -> Int {
  steps_per_scene = 4  // the pause before it, the teaching, the writing and the vote
  later_scenes = max(@program.size - @scene_number, 0)
  match @step {
    :lobby => 0
    :teaching => steps_per_scene * later_scenes + 3
    :writing(_) => steps_per_scene * later_scenes + 2
    :voting(_) => steps_per_scene * later_scenes + 1
    // A scene always follows a pause, but no claim on Game says so.
    :between_scenes => steps_per_scene * max(later_scenes, 1)
  }
}

spec fn Game.deadline(self) -> MonotonicTime? {
  if @timer is some(timer) { timer.deadline } else { none }
}

// It's the same step, with the same deadline.
spec fn Game.stays_at(self, before: Game) -> Bool {
  @steps_left() == before.steps_left() and @deadline() == before.deadline()
}

// The game is over, or it's at a later step, which has its full time.
spec fn Game.moves_on_from(self, before: Game, now: MonotonicTime) -> Bool {
  @steps_left() < before.steps_left()
    and (@step is :lobby or @deadline() == now + @settings.step_time)
}

spec fn finished(seats: [Seat], name: Str) -> [Seat] {
  opaque
  seats.map(seat => if seat.name == name and seat.is_here and seat.role is :player {
    Seat { ..seat, is_done: true }
  } else {
    seat
  })
}

spec fn resumed(seats: [Seat], name: Str) -> [Seat] {
  opaque
  seats.map(seat => if seat.name == name { Seat { ..seat, is_done: false } } else { seat })
}

spec fn Game.can_take_back(self, name: Str) -> Bool {
  @step is :teaching and @is_playing(name) and @taught_by(name) > 0
}

// The player's latest lesson of this scene is gone, and the rest are in the same order.
spec fn Game.lacks_latest_line_of(self, before: Game, name: Str) -> Bool {
  lessons = before.parrot.lessons
  any at in before.first_lesson..lessons.size {
    lessons[at].teacher == name
      and (every later in at + 1..lessons.size { lessons[later].teacher != name })
      and @parrot.lessons == lessons[..at] + lessons[at + 1..]
  }
}

// Either a line has gone and the table waits for its player, or nothing has changed.
spec fn Game.is_after_undo(self, before: Game, name: Str) -> Bool {
  if not before.can_take_back(name) {
    return identical(self, Game { ..before, messages: @messages })
  }

  @lacks_latest_line_of(before, name)
    and @parrot.performed == before.parrot.performed
    and @seats == resumed(before.seats, name)
    and identical(self, Game {
      ..before,
      seats: @seats,
      parrot: @parrot,
      inherited: @inherited,
      messages: @messages,
    })
}
