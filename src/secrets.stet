// Proves that, while a step lasts, what a player is sent doesn't depend on the others' secrets.
// Each function has the same thing happen in two games that look alike. Nothing calls them.
// Some start with the same messages in both, as the theater takes them all after each event.
part of game

// The games agree on all that the viewer may know, and on what the viewer has been sent. They may
// differ in the lessons, in the others' entries and scraps, in where the viewer's scraps came from,
// in every vote, and in their random numbers. Unless the viewer is playing, they may differ in the
// entry and the scraps of the viewer's own seat too.
spec fn Game.looks_like(self, other: Game, viewer: Text) -> Bool {
  @sent_to(viewer) == other.sent_to(viewer)
    and @settings == other.settings
    and @seats == other.seats
    and @timer == other.timer
    and @program == other.program
    and @scene_number == other.scene_number
    and @parrot.performed == other.parrot.performed
    and match @phase {
      :lobby | :between_scenes => false
      :teaching => other.phase is :teaching and @taught_by(viewer) == other.taught_by(viewer)
      :writing(_) => other.phase is :writing(_)
        and if @is_playing(viewer) {
          @overheard.scraps_of(viewer) == other.overheard.scraps_of(viewer)
        }
      :voting(ballot) => other.phase is :voting(twin)
        and ballot.lines == twin.lines
        and if @is_playing(viewer) { ballot.entries.get(viewer) == twin.entries.get(viewer) }
    }
}

spec fn Game.sent_to(self, viewer: Text) -> [Message] {
  @messages.filter(message => message.to == viewer)
}

spec fn Game.taught_by(self, name: Str) -> Int {
  if @first_lesson > @parrot.lessons.size { return -1 }
  @parrot.lessons[@first_lesson..].count(lesson => lesson.teacher == name)
}

// All that the others hear of a command is that its player is done.
spec fn Game.keeps_command_private(self, before: Game, name: Str) -> Bool {
  notices = if @seats != before.seats { @done_notices(name) } else { [] }
  identical(self, Game {
    ..before,
    seats: @seats,
    phase: @phase,
    parrot: @parrot,
    messages: @messages,
  })
    and @parrot.performed == before.parrot.performed
    and every viewer: Text {
      viewer == name
        or (@taught_by(viewer) == before.taught_by(viewer)
          and @sent_to(viewer)
            == before.sent_to(viewer) + notices.filter(message => message.to == viewer))
    }
}

// The player gets this reply, and the table hears if they're now done.
spec fn Game.answers(self, before: Game, name: Str, reply: Text) -> Bool {
  notices = if @seats != before.seats { @done_notices(name) } else { [] }
  @messages == before.messages + [Message { to: name, text: reply }] + notices
}

spec fn Game.done_notices(self, name: Str) -> [Message] {
  if not @awaits_someone() { return [] }
  @present().map(to => Message { to, text: screens.done_notice(name, @awaited()) })
}

// While players are teaching, even the word list is a secret.
fn Game.shows_words_of(self, other: Game) -> Bool {
  @phase is :teaching or @parrot.vocabulary() == other.parrot.vocabulary()
}

// Whatever another player types in each game, the viewer can only tell whether they're done.
// `act` claims to do no more than `respond` while a step lasts.
pub fn others_commands_keep_secrets(
  edit a: Game,
  edit b: Game,
  viewer: Text,
  name: Text,
  first: Command,
  second: Command,
) -> ProofOnly<Bool> {
  proved require a.looks_like(b, viewer) and name != viewer
  claim result

  a.respond(name, first)
  b.respond(name, second)
  if a.seats != b.seats { return proof_only(true) }
  prove a.done_notices(name) == b.done_notices(name)
  proof_only(a.looks_like(b, viewer))
}

pub fn own_lessons_keep_secrets(
  edit a: Game,
  edit b: Game,
  viewer: Text,
  typed: Text,
) -> ProofOnly<Bool> {
  proved require a.looks_like(b, viewer) and a.messages == b.messages
  proved require a.phase is :teaching and a.is_playing(viewer)
  claim result

  if not a.shows_words_of(b) { return proof_only(true) }
  prove a.is_playing(viewer) == b.is_playing(viewer)
  a.respond(viewer, :say(typed))
  b.respond(viewer, :say(typed))
  prove a.seats == b.seats
  prove a.done_notices(viewer) == b.done_notices(viewer)
  prove a.messages == b.messages
  proof_only(a.looks_like(b, viewer))
}

// A refusal is left out if it differs. `parrot.objections_hide_lessons` says what that can show.
pub fn own_entries_keep_secrets(
  edit a: Game,
  edit b: Game,
  viewer: Text,
  typed: Text,
) -> ProofOnly<Bool> {
  proved require a.looks_like(b, viewer) and a.messages == b.messages
  proved require a.phase is :writing(_) and a.is_playing(viewer)
  claim result

  if not a.shows_words_of(b) { return proof_only(true) }
  if a.parrot.objection(parse_line(typed)) != b.parrot.objection(parse_line(typed)) {
    return proof_only(true)
  }

  a.respond(viewer, :say(typed))
  b.respond(viewer, :say(typed))
  prove a.seats == b.seats
  prove a.done_notices(viewer) == b.done_notices(viewer)
  proof_only(a.looks_like(b, viewer))
}

pub fn own_votes_keep_secrets(
  edit a: Game,
  edit b: Game,
  viewer: Text,
  typed: Text,
) -> ProofOnly<Bool> {
  proved require a.looks_like(b, viewer) and a.messages == b.messages
  proved require a.phase is :voting(_) and a.is_playing(viewer)
  claim result

  if not a.shows_words_of(b) { return proof_only(true) }
  a.respond(viewer, :say(typed))
  b.respond(viewer, :say(typed))
  prove a.seats == b.seats
  prove a.done_notices(viewer) == b.done_notices(viewer)
  proof_only(a.looks_like(b, viewer))
}

// This covers whatever the three above don't.
pub fn own_commands_keep_secrets(
  edit a: Game,
  edit b: Game,
  viewer: Text,
  command: Command,
) -> ProofOnly<Bool> {
  proved require a.looks_like(b, viewer) and a.messages == b.messages
  proved require command is not :say(_) or not a.is_playing(viewer)
  claim result

  if not a.shows_words_of(b) { return proof_only(true) }
  prove a.is_playing(viewer) == b.is_playing(viewer)
  a.respond(viewer, command)
  b.respond(viewer, command)
  prove a.seats == b.seats
  prove a.done_notices(viewer) == b.done_notices(viewer)
  prove a.sent_to(viewer) == b.sent_to(viewer) by { cases command }
  proof_only(a.looks_like(b, viewer))
}

// The viewer may be the one who joins.
pub fn joining_keeps_secrets(
  edit a: Game,
  edit b: Game,
  viewer: Text,
  name: Text,
) -> ProofOnly<Bool> fails nothing {
  proved require a.looks_like(b, viewer) and a.messages == b.messages
  claim result

  if not a.shows_words_of(b) { return proof_only(true) }
  first = a.try_join(name)
  second = b.try_join(name)
  prove first == second
  prove a.seats == b.seats
  prove if first is :refused(_) { a.messages == b.messages }
  prove if first is :seated(who) and a.is_contest_on() { not a.is_playing(who) }
  prove if first is :seated(who) and who == viewer { a.request(who) == b.request(who) }
  prove if first is :seated(who) and who == viewer { a.messages == b.messages }
  prove a.sent_to(viewer) == b.sent_to(viewer)
  proof_only(first == second and a.looks_like(b, viewer))
}

type Seating = seated(Text) | refused(SeatRefusal)

fn Game.try_join(edit self, name: Str) -> Seating {
  :seated(@join(name) catch refusal { return :refused(refusal) })
}

pub fn leaving_keeps_secrets(
  edit a: Game,
  edit b: Game,
  viewer: Text,
  name: Text,
  now: MonotonicTime,
) -> ProofOnly<Bool> {
  proved require a.is_settled() and a.looks_like(b, viewer)
  claim result

  a.leave(name, now)
  b.leave(name, now)
  proof_only(if a.stays_at(old a) { a.looks_like(b, viewer) })
}

pub fn the_clock_keeps_secrets(
  edit a: Game,
  edit b: Game,
  viewer: Text,
  now: MonotonicTime,
) -> ProofOnly<Bool> {
  proved require a.is_settled() and a.looks_like(b, viewer)
  claim result

  a.tick(now)
  b.tick(now)
  proof_only(if a.stays_at(old a) { a.looks_like(b, viewer) })
}
