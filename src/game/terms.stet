// The terms that the game's claims are written in, and two lemmas about them. The running program
// uses none of this.
part of game

// ## Seats

spec fn Game.names(self) -> [Text] { @seats.map(seat => seat.name) }

spec fn Game.seat_named(self, typed: Str) -> Seat? {
  @seats.first_where(seat => fold_name(seat.name) == fold_name(typed))
}

spec fn Game.is_playing(self, name: Str) -> Bool {
  any seat in @seats { seat.name == name and seat.is_here and seat.role is :player }
}

spec fn Game.has_no_watchers(self) -> Bool {
  every seat in @seats { seat.role is :player }
}

spec fn Game.keeps_watchers_of(self, before: Game) -> Bool {
  if @step.is_writing_or_voting() {
    @seats.size == before.seats.size
      and every at, seat in @seats { seat.role == before.seats[at].role }
  }
}

spec fn Game.awaits_someone(self) -> Bool {
  any seat in @seats { seat.is_here and seat.role is :player and not seat.is_done }
}

spec fn Game.awaits_someone_but(self, name: Str) -> Bool {
  any seat in @seats {
    seat.name != name and seat.is_here and seat.role is :player and not seat.is_done
  }
}

spec fn finished(seats: [Seat], name: Str) -> [Seat] {
  opaque
  seats.map(seat => if seat.name == name and seat.is_here and seat.role is :player {
    Seat { ..seat, is_done: true }
  } else {
    seat
  })
}

spec fn resumed(seats: [Seat], name: Str) -> [Seat] {
  opaque
  seats.map(seat => if seat.name == name { Seat { ..seat, is_done: false } } else { seat })
}

// ## Steps and the clock

// The most steps that this game can still take, counting the one that it's in. It falls at every
// new step, so claims use it to tell one step from another, and to show that a game ends.
spec fn Game.steps_left(self) -> Int {
  steps_per_scene = 4  // the pause before it, the teaching, the writing and the vote
  later_scenes = max(@program.size - @scene_number, 0)
  match @step {
    :lobby => 0
    :teaching => steps_per_scene * later_scenes + 3
    :writing(_) => steps_per_scene * later_scenes + 2
    :voting(_) => steps_per_scene * later_scenes + 1
    // A scene always follows a pause, but no claim on Game says so.
    :between_scenes => steps_per_scene * max(later_scenes, 1)
  }
}

spec fn Step.is_writing_or_voting(self) -> Bool { self is :writing(_) | :voting(_) }

spec fn Game.deadline(self) -> MonotonicTime? {
  if @timer is some(timer) { timer.deadline } else { none }
}

// A game that's under way is waiting for someone who's there, and not for ever.
spec fn Game.is_settled(self) -> Bool {
  if @step is :lobby { @timer is none } else { @awaits_someone() and @timer is not none }
}

// It's the same step, with the same deadline.
spec fn Game.stays_at(self, before: Game) -> Bool {
  @steps_left() == before.steps_left() and @deadline() == before.deadline()
}

// The game is over, or it's at a later step, which has its full time.
spec fn Game.moves_on_from(self, before: Game, now: MonotonicTime) -> Bool {
  @steps_left() < before.steps_left()
    and (@step is :lobby or @deadline() == now + @settings.step_time)
}

// Only claims use this, since they can't call a method that edits.
fn Game.after_response(self, name: Str, command: Command) -> Game {
  var game = copy self
  game.respond(name, command)
  game
}

// ## Lessons

spec fn Game.taught_by(self, name: Str) -> Int { @lessons_by(name).size }

// A player's lessons in this scene.
spec fn Game.lessons_by(self, name: Str) -> [Lesson] {
  taught_since(@parrot.lessons, @first_lesson, name)
}

// `first` can be past the end after a game, when the parrot has forgotten its lessons.
spec fn taught_since(lessons: [Lesson], first: Size, name: Str) -> [Lesson] {
  opaque
  if first > lessons.size { return [] }
  lessons[first..].filter(lesson => lesson.teacher == name)
}

proof fn learning_adds_one(before: [Lesson], after: [Lesson], first: Size, added: Lesson) {
  require first <= before.size and after == before + [added]
  claim every name: Text {
    taught_since(after, first, name)
      == taught_since(before, first, name) + if name == added.teacher { [added] } else { [] }
  }
}

proof fn forgetting_drops_one(before: [Lesson], after: [Lesson], first: Size, at: Int, name: Str) {
  require first <= at < before.size and after == before[..at] + before[at + 1..]
  require before[at].teacher != name
    or every later in at + 1..before.size { before[later].teacher != name }
  claim taught_since(before, first, name)
    == taught_since(after, first, name) + if name == before[at].teacher { [before[at]] } else { [] }

  filter_join(before[first..at], before[at + 1..], lesson => lesson.teacher == name)
}

// A teaching begins with none of its own lessons, and nothing else moves where they start.
spec fn Game.keeps_scene_start_of(self, before: Game) -> Bool {
  is_new_scene =
    @step is :teaching and (before.step is not :teaching or @steps_left() < before.steps_left())
  @step is :lobby
    or @first_lesson == if is_new_scene { @parrot.lessons.size } else { before.first_lesson }
}

// ## /undo

spec fn Game.can_take_back(self, name: Str) -> Bool {
  @step is :teaching and @is_playing(name) and @taught_by(name) > 0
}

// The player's latest lesson of this scene is gone, and the rest are in the same order.
spec fn Game.lacks_latest_line_of(self, before: Game, name: Str) -> Bool {
  lessons = before.parrot.lessons
  any at in before.first_lesson..lessons.size {
    lessons[at].teacher == name
      and (every later in at + 1..lessons.size { lessons[later].teacher != name })
      and @parrot.lessons == lessons[..at] + lessons[at + 1..]
  }
}

// Either a line has gone and the table waits for its player, or nothing has changed.
spec fn Game.is_after_undo(self, before: Game, name: Str) -> Bool {
  if not before.can_take_back(name) {
    return identical(self, Game { ..before, messages: @messages })
  }

  @lacks_latest_line_of(before, name)
    and @parrot.performed == before.parrot.performed
    and @seats == resumed(before.seats, name)
    and identical(self, Game {
      ..before,
      seats: @seats,
      parrot: @parrot,
      inherited: @inherited,
      messages: @messages,
    })
}

spec fn Game.undo_reply(self, name: Str) -> Text {
  if @step is not :teaching or not @is_playing(name) {
    return "You can only take back a line while teaching."
  }

  lesson = @lessons_by(name).last() else return "You have no line to take back."
  if @taught_by(name) <= @inherited_by(name) { return screens.inherited_line_forgotten }
  screens.line_forgotten(lesson.line)
}

// ## Scraps

// What has been overheard only changes as a teaching ends, and isn't forgotten until the game ends.
spec fn Game.keeps_scraps_of(self, before: Game) -> Bool {
  if @step is :lobby { return true }
  if before.step is :teaching and @steps_left() < before.steps_left() {
    (every pair in before.overheard.spent { @overheard.spent.has(pair) })
      and if @step.is_writing_or_voting() { @has_dealt_after(before.overheard) }
  } else {
    identical(@overheard, before.overheard)
      and if @step.is_writing_or_voting() { before.step.is_writing_or_voting() }
  }
}

// Everyone who's playing has a fair share of this scene's scraps, and nobody else has any.
spec fn Game.has_dealt_after(self, before: Overheard) -> Bool {
  every name: Text {
    if @is_playing(name) {
      @overheard.latest.get(name) is some(share)
        and before.is_fair_share(name, share, @parrot.lessons, @first_lesson, @settings.scrap_count)
    } else {
      not @overheard.latest.has(name)
    }
  }
}

// ## Entries, votes and points

spec fn Game.entry_of(self, name: Str) -> Line? {
  match @step {
    :writing(entries) => entries.by_author.get(name)
    :voting(ballot) => ballot.entries.get(name)
    :lobby | :teaching | :between_scenes => none
  }
}

spec fn Game.vote_of(self, name: Str) -> Line? {
  if @step is :voting(ballot) { ballot.votes.get(name) } else { none }
}

// Until the scene ends, the same people are playing, with the same entries and votes.
spec fn Game.keeps_players_and_choices_of(self, before: Game) -> Bool {
  if @step.is_writing_or_voting() {
    every name: Text {
      @is_playing(name) == before.is_playing(name)
        and @entry_of(name) == before.entry_of(name)
        and @vote_of(name) == before.vote_of(name)
    }
  }
}

spec fn is_put(after: Map<Text, Line>, before: Map<Text, Line>, name: Str, line: Line) -> Bool {
  every key: Text {
    after.get(key) == if key == name { line } else { before.get(key) }
  }
}

// The lines of this game's ballots, including any that's still open.
spec fn Game.staged(self) -> [Line] {
  @parrot.performed + if @step is :voting(ballot) { ballot.lines } else { [] }
}

// A seat's score, and the points that it would get if the vote ended now.
spec fn Game.earnings(self, seat: Seat) -> Int {
  seat.score + if @step is :voting(ballot) { ballot.points(seat.name) } else { 0 }
}

spec fn Game.keeps_earnings_of(self, before: Game) -> Bool {
  every seat in @seats {
    any was in before.seats {
      was.name == seat.name and before.earnings(was) == @earnings(seat)
    }
  }
}

spec fn Game.keeps_scores_of(self, before: Game) -> Bool {
  every seat in @seats {
    any was in before.seats { was.name == seat.name and was.score == seat.score }
  }
}

// ## What players are told

spec fn Game.sent_to(self, viewer: Text) -> [Message] {
  @messages.filter(message => message.to == viewer)
}

// The player gets this reply, and the table hears if they're now done, or no longer are.
spec fn Game.answers(self, before: Game, name: Str, reply: Text) -> Bool {
  notices = if @seats != before.seats { @waiting_notices(name) } else { [] }
  @messages == before.messages + [Message { to: name, text: reply }] + notices
}

// What the table is told when a player has become done, or is teaching again.
spec fn Game.waiting_notices(self, name: Str) -> [Message] {
  opaque
  if not @awaits_someone() { return [] }
  text = if @seats.any(seat => seat.name == name and seat.is_done) {
    screens.done_notice(name, @awaited())
  } else {
    screens.resumed_notice(name, @awaited())
  }

  @present().map(to => Message { to, text })
}

// All that the others hear of a command is that its player is done, or no longer is.
spec fn Game.keeps_command_private(self, before: Game, name: Str) -> Bool {
  notices = if @seats != before.seats { @waiting_notices(name) } else { [] }
  identical(self, Game {
    ..before,
    seats: @seats,
    step: @step,
    parrot: @parrot,
    inherited: @inherited,
    messages: @messages,
  })
    and @parrot.performed == before.parrot.performed
    and every viewer: Text {
      viewer == name
        or (@taught_by(viewer) == before.taught_by(viewer)
          and @lessons_by(viewer) == before.lessons_by(viewer)
          and @inherited_by(viewer) == before.inherited_by(viewer)
          and @sent_to(viewer)
            == before.sent_to(viewer) + notices.filter(message => message.to == viewer))
    }
}

// ## What a player may know

// The games agree on all that the viewer may know, and on what the viewer has been sent. They may
// differ in every lesson but those that the viewer has taught in this teaching since sitting down,
// in the others' entries and scraps, in where the viewer's scraps came from, in every vote, and in
// their random numbers. Unless the viewer is playing, they may differ in all the lessons, the entry
// and the scraps of the viewer's own seat too.
spec fn Game.looks_like(self, other: Game, viewer: Text) -> Bool {
  @sent_to(viewer) == other.sent_to(viewer)
    and @settings == other.settings
    and @seats == other.seats
    and @timer == other.timer
    and @program == other.program
    and @scene_number == other.scene_number
    and @parrot.performed == other.parrot.performed
    and match @step {
      :lobby | :between_scenes => false
      :teaching => other.step is :teaching
        and @taught_by(viewer) == other.taught_by(viewer)
        and if @is_playing(viewer) { @shares_own_lessons_with(other, viewer) }
      :writing(_) => other.step is :writing(_)
        and if @is_playing(viewer) {
          @overheard.scraps_of(viewer) == other.overheard.scraps_of(viewer)
        }
      :voting(ballot) => other.step is :voting(twin)
        and ballot.lines == twin.lines
        and if @is_playing(viewer) { ballot.entries.get(viewer) == twin.entries.get(viewer) }
    }
}

// The viewer has taught the same lines in this scene since they sat down.
spec fn Game.shares_own_lessons_with(self, other: Game, viewer: Text) -> Bool {
  @inherited_by(viewer) == other.inherited_by(viewer) and every at, lesson in @lessons_by(viewer) {
    at < @inherited_by(viewer) or other.lessons_by(viewer).get(at) == lesson
  }
}

// While players are teaching, even the word list is a secret.
fn Game.shows_words_of(self, other: Game) -> Bool {
  @step is :teaching or @parrot.vocabulary() == other.parrot.vocabulary()
}
