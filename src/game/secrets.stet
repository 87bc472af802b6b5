// Proves that, while a step lasts, what a player is sent doesn't depend on the others' secrets.
// Each function has the same thing happen in two games that look alike. Nothing calls them.
// Some start with the same messages in both, as the theater takes them all after each event.
part of game

// The games agree on all that the viewer may know, and on what the viewer has been sent. They may
// differ in every lesson but those that the viewer has taught in this teaching since sitting down,
// in the others' entries and scraps, in where the viewer's scraps came from, in every vote, and in
// their random numbers. Unless the viewer is playing, they may differ in all the lessons, the entry
// and the scraps of the viewer's own seat too.
spec fn Game.looks_like(self, other: Game, viewer: Text) -> Bool {
  @sent_to(viewer) == other.sent_to(viewer)
    and @settings == other.settings
    and @seats == other.seats
    and @timer == other.timer
    and @program == other.program
    and @scene_number == other.scene_number
    and @parrot.performed == other.parrot.performed
    and match @step {
      :lobby | :between_scenes => false
      :teaching => other.step is :teaching
        and @taught_by(viewer) == other.taught_by(viewer)
        and if @is_playing(viewer) { @shares_own_lessons_with(other, viewer) }
      :writing(_) => other.step is :writing(_)
        and if @is_playing(viewer) {
          @overheard.scraps_of(viewer) == other.overheard.scraps_of(viewer)
        }
      :voting(ballot) => other.step is :voting(twin)
        and ballot.lines == twin.lines
        and if @is_playing(viewer) { ballot.entries.get(viewer) == twin.entries.get(viewer) }
    }
}

spec fn Game.sent_to(self, viewer: Text) -> [Message] {
  @messages.filter(message => message.to == viewer)
}

spec fn Game.taught_by(self, name: Str) -> Int {
  if @first_lesson > @parrot.lessons.size { return -1 }
  @lessons_by(name).size
}

spec fn Game.lessons_by(self, name: Str) -> [Lesson] {
  taught_since(@parrot.lessons, @first_lesson, name)
}

spec fn taught_since(lessons: [Lesson], first: Size, name: Str) -> [Lesson] {
  opaque
  if first > lessons.size { return [] }
  lessons[first..].filter(lesson => lesson.teacher == name)
}

proof fn learning_adds_one(before: [Lesson], after: [Lesson], first: Size, added: Lesson) {
  require first <= before.size and after == before + [added]
  claim every name: Text {
    taught_since(after, first, name)
      == taught_since(before, first, name) + if name == added.teacher { [added] } else { [] }
  }
}

proof fn forgetting_drops_one(before: [Lesson], after: [Lesson], first: Size, at: Int, name: Str) {
  require first <= at < before.size and after == before[..at] + before[at + 1..]
  require before[at].teacher != name
    or every later in at + 1..before.size { before[later].teacher != name }
  claim taught_since(before, first, name)
    == taught_since(after, first, name) + if name == before[at].teacher { [before[at]] } else { [] }

  filter_join(before[first..at], before[at + 1..], lesson => lesson.teacher == name)
  if name == before[at].teacher {
    filter_none(before[at + 1..], lesson => lesson.teacher == name)
  }
}

// The viewer has taught the same lines in this scene since they sat down.
spec fn Game.shares_own_lessons_with(self, other: Game, viewer: Text) -> Bool {
  @inherited_by(viewer) == other.inherited_by(viewer) and every at, lesson in @lessons_by(viewer) {
    at < @inherited_by(viewer) or other.lessons_by(viewer).get(at) == lesson
  }
}

spec fn Game.undo_reply(self, name: Str) -> Text {
  if @step is not :teaching or not @is_playing(name) {
    return "You can only take back a line while teaching."
  }

  lesson = @lessons_by(name).last() else return "You have no line to take back."
  if @taught_by(name) <= @inherited_by(name) { return screens.inherited_line_forgotten }
  screens.line_forgotten(lesson.line)
}

// All that the others hear of a command is that its player is done, or no longer is.
spec fn Game.keeps_command_private(self, before: Game, name: Str) -> Bool {
  notices = if @seats != before.seats { @done_notices(name) } else { [] }
  identical(self, Game {
    ..before,
    seats: @seats,
    step: @step,
    parrot: @parrot,
    inherited: @inherited,
    messages: @messages,
  })
    and @parrot.performed == before.parrot.performed
    and every viewer: Text {
      viewer == name
        or (@taught_by(viewer) == before.taught_by(viewer)
          and @lessons_by(viewer) == before.lessons_by(viewer)
          and @inherited_by(viewer) == before.inherited_by(viewer)
          and @sent_to(viewer)
            == before.sent_to(viewer) + notices.filter(message => message.to == viewer))
    }
}

// The player gets this reply, and the table hears if they're now done, or no longer are.
spec fn Game.answers(self, before: Game, name: Str, reply: Text) -> Bool {
  notices = if @seats != before.seats { @done_notices(name) } else { [] }
  @messages == before.messages + [Message { to: name, text: reply }] + notices
}

spec fn Game.done_notices(self, name: Str) -> [Message] {
  opaque
  if not @awaits_someone() { return [] }
  text = if @seats.any(seat => seat.name == name and seat.is_done) {
    screens.done_notice(name, @awaited())
  } else {
    screens.resumed_notice(name, @awaited())
  }

  @present().map(to => Message { to, text })
}

// While players are teaching, even the word list is a secret.
fn Game.shows_words_of(self, other: Game) -> Bool {
  @step is :teaching or @parrot.vocabulary() == other.parrot.vocabulary()
}

// Whatever another player types in each game, the viewer can only tell whether they're done.
// `act` claims to do no more than `respond` while a step lasts.
pub fn others_commands_keep_secrets(
  edit a: Game,
  edit b: Game,
  viewer: Text,
  name: Text,
  first: Command,
  second: Command,
) -> ProofOnly<Bool> {
  proved require a.looks_like(b, viewer) and name != viewer
  claim result

  a.respond(name, first)
  b.respond(name, second)
  if a.seats != b.seats { return proof_only(true) }
  prove a.done_notices(name) == b.done_notices(name)
  proof_only(a.looks_like(b, viewer))
}

pub fn own_lessons_keep_secrets(
  edit a: Game,
  edit b: Game,
  viewer: Text,
  typed: Text,
) -> ProofOnly<Bool> {
  proved require a.looks_like(b, viewer) and a.messages == b.messages
  proved require a.step is :teaching and a.is_playing(viewer)
  claim result

  if not a.shows_words_of(b) { return proof_only(true) }
  prove a.is_playing(viewer) == b.is_playing(viewer)
  a.respond(viewer, :say(typed))
  b.respond(viewer, :say(typed))
  prove a.taught_by(viewer) == b.taught_by(viewer)
  prove a.seats == b.seats
  prove a.done_notices(viewer) == b.done_notices(viewer)
  prove a.messages == b.messages
  proof_only(a.looks_like(b, viewer))
}

// A refusal is left out if it differs. `parrot.objections_hide_lessons` says what that can show.
pub fn own_entries_keep_secrets(
  edit a: Game,
  edit b: Game,
  viewer: Text,
  typed: Text,
) -> ProofOnly<Bool> {
  proved require a.looks_like(b, viewer) and a.messages == b.messages
  proved require a.step is :writing(_) and a.is_playing(viewer)
  claim result

  if not a.shows_words_of(b) { return proof_only(true) }
  if a.parrot.objection(parse_line(typed)) != b.parrot.objection(parse_line(typed)) {
    return proof_only(true)
  }

  a.respond(viewer, :say(typed))
  b.respond(viewer, :say(typed))
  prove a.seats == b.seats
  prove a.done_notices(viewer) == b.done_notices(viewer)
  proof_only(a.looks_like(b, viewer))
}

pub fn own_votes_keep_secrets(
  edit a: Game,
  edit b: Game,
  viewer: Text,
  typed: Text,
) -> ProofOnly<Bool> {
  proved require a.looks_like(b, viewer) and a.messages == b.messages
  proved require a.step is :voting(_) and a.is_playing(viewer)
  claim result

  if not a.shows_words_of(b) { return proof_only(true) }
  a.respond(viewer, :say(typed))
  b.respond(viewer, :say(typed))
  prove a.seats == b.seats
  prove a.done_notices(viewer) == b.done_notices(viewer)
  proof_only(a.looks_like(b, viewer))
}

pub fn own_undoing_keeps_secrets(edit a: Game, edit b: Game, viewer: Text) -> ProofOnly<Bool> {
  proved require a.looks_like(b, viewer) and a.messages == b.messages
  claim result

  prove a.is_playing(viewer) == b.is_playing(viewer)
  prove a.undo_reply(viewer) == b.undo_reply(viewer)
  a.respond(viewer, :undo)
  b.respond(viewer, :undo)
  prove a.seats == b.seats
  prove a.done_notices(viewer) == b.done_notices(viewer)
  prove a.messages == b.messages
  proof_only(a.looks_like(b, viewer))
}

// This covers whatever the four above don't.
pub fn own_commands_keep_secrets(
  edit a: Game,
  edit b: Game,
  viewer: Text,
  command: Command,
) -> ProofOnly<Bool> {
  proved require a.looks_like(b, viewer) and a.messages == b.messages
  proved require command is not :undo
  proved require command is not :say(_) or not a.is_playing(viewer)
  claim result

  if not a.shows_words_of(b) { return proof_only(true) }
  prove a.is_playing(viewer) == b.is_playing(viewer)
  a.respond(viewer, command)
  b.respond(viewer, command)
  prove a.seats == b.seats
  prove a.done_notices(viewer) == b.done_notices(viewer)
  prove a.sent_to(viewer) == b.sent_to(viewer) by { cases command }
  proof_only(a.looks_like(b, viewer))
}

// The viewer may be the one who joins.
pub fn joining_keeps_secrets(
  edit a: Game,
  edit b: Game,
  viewer: Text,
  name: Text,
) -> ProofOnly<Bool> fails nothing {
  proved require a.looks_like(b, viewer) and a.messages == b.messages
  claim result

  if not a.shows_words_of(b) { return proof_only(true) }
  first = a.try_join(name)
  second = b.try_join(name)
  prove first == second
  prove a.seats == b.seats
  prove if first is :refused(_) { a.messages == b.messages }

  // Whoever sits down during a contest only watches, so their prompt has none of the seat's
  // secrets.
  prove if first is :seated(who) and a.is_contest_on() { not a.is_playing(who) }
  prove if first is :seated(who) and who == viewer { a.request(who) == b.request(who) }
  prove if first is :seated(who) and who == viewer { a.messages == b.messages }
  prove a.sent_to(viewer) == b.sent_to(viewer)
  proof_only(first == second and a.looks_like(b, viewer))
}

type Seating = seated(Text) | refused(SeatRefusal)

fn Game.try_join(edit self, name: Str) -> Seating {
  :seated(@join(name) catch refusal { return :refused(refusal) })
}

pub fn leaving_keeps_secrets(
  edit a: Game,
  edit b: Game,
  viewer: Text,
  name: Text,
  now: MonotonicTime,
) -> ProofOnly<Bool> {
  proved require a.is_settled() and a.looks_like(b, viewer)
  claim result

  a.leave(name, now)
  b.leave(name, now)
  proof_only(if a.stays_at(old a) { a.looks_like(b, viewer) })
}

pub fn the_clock_keeps_secrets(
  edit a: Game,
  edit b: Game,
  viewer: Text,
  now: MonotonicTime,
) -> ProofOnly<Bool> {
  proved require a.is_settled() and a.looks_like(b, viewer)
  claim result

  a.tick(now)
  b.tick(now)
  proof_only(if a.stays_at(old a) { a.looks_like(b, viewer) })
}
