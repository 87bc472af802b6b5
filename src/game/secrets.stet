// Proves that, while a step lasts, what a player is sent doesn't depend on the others' secrets.
// Each public function has the same thing happen in two games that look alike, by `looks_like` in
// terms.stet. Nothing calls them. They're only here to be proved. Some start with the same messages
// in both games, as the theater takes them all after each event.
part of game

// Whatever another player types in each game, the viewer can only tell whether they're done.
// `act` claims to do no more than `respond` while a step lasts.
pub fn others_commands_keep_secrets(
  edit a: Game,
  edit b: Game,
  viewer: Text,
  name: Text,
  first: Command,
  second: Command,
) -> ProofOnly<Bool> {
  proved require a.looks_like(b, viewer) and name != viewer
  claim result

  a.respond(name, first)
  b.respond(name, second)
  if a.seats != b.seats { return proof_only(true) }
  prove a.waiting_notices(name) == b.waiting_notices(name)
  proof_only(a.looks_like(b, viewer))
}

pub fn own_lessons_keep_secrets(
  edit a: Game,
  edit b: Game,
  viewer: Text,
  typed: Text,
) -> ProofOnly<Bool> {
  proved require a.looks_like(b, viewer) and a.messages == b.messages
  proved require a.step is :teaching and a.is_playing(viewer)
  claim result

  if not a.shows_words_of(b) { return proof_only(true) }
  a.respond(viewer, :say(typed))
  b.respond(viewer, :say(typed))
  prove a.taught_by(viewer) == b.taught_by(viewer)
  prove a.seats == b.seats
  prove a.waiting_notices(viewer) == b.waiting_notices(viewer)
  prove a.messages == b.messages
  prove a.shares_own_lessons_with(b, viewer)
  proof_only(a.looks_like(b, viewer))
}

// A refusal is left out if it differs. `parrot.objections_hide_lessons` says what that can show.
pub fn own_entries_keep_secrets(
  edit a: Game,
  edit b: Game,
  viewer: Text,
  typed: Text,
) -> ProofOnly<Bool> {
  proved require a.looks_like(b, viewer) and a.messages == b.messages
  proved require a.step is :writing(_) and a.is_playing(viewer)
  claim result

  if not a.shows_words_of(b) { return proof_only(true) }
  if a.parrot.objection(parse_line(typed)) != b.parrot.objection(parse_line(typed)) {
    return proof_only(true)
  }

  a.respond(viewer, :say(typed))
  b.respond(viewer, :say(typed))
  prove a.seats == b.seats
  prove a.waiting_notices(viewer) == b.waiting_notices(viewer)
  proof_only(a.looks_like(b, viewer))
}

pub fn own_votes_keep_secrets(
  edit a: Game,
  edit b: Game,
  viewer: Text,
  typed: Text,
) -> ProofOnly<Bool> {
  proved require a.looks_like(b, viewer) and a.messages == b.messages
  proved require a.step is :voting(_) and a.is_playing(viewer)
  claim result

  if not a.shows_words_of(b) { return proof_only(true) }
  a.respond(viewer, :say(typed))
  b.respond(viewer, :say(typed))
  prove a.waiting_notices(viewer) == b.waiting_notices(viewer)
  proof_only(a.looks_like(b, viewer))
}

pub fn own_undoing_keeps_secrets(edit a: Game, edit b: Game, viewer: Text) -> ProofOnly<Bool> {
  proved require a.looks_like(b, viewer) and a.messages == b.messages
  claim result

  prove a.is_playing(viewer) == b.is_playing(viewer)
  a.respond(viewer, :undo)
  b.respond(viewer, :undo)
  prove a.seats == b.seats
  prove a.waiting_notices(viewer) == b.waiting_notices(viewer)
  prove a.messages == b.messages
  proof_only(a.looks_like(b, viewer))
}

// This covers whatever the four above don't.
pub fn own_commands_keep_secrets(
  edit a: Game,
  edit b: Game,
  viewer: Text,
  command: Command,
) -> ProofOnly<Bool> {
  proved require a.looks_like(b, viewer) and a.messages == b.messages
  proved require command is not :undo
  proved require command is not :say(_) or not a.is_playing(viewer)
  claim result

  if not a.shows_words_of(b) { return proof_only(true) }
  prove a.is_playing(viewer) == b.is_playing(viewer)
  a.respond(viewer, command)
  b.respond(viewer, command)
  prove a.seats == b.seats
  prove a.waiting_notices(viewer) == b.waiting_notices(viewer)
  prove a.sent_to(viewer) == b.sent_to(viewer) by { cases command }
  proof_only(a.looks_like(b, viewer))
}

// The viewer may be the one who joins.
pub fn joining_keeps_secrets(
  edit a: Game,
  edit b: Game,
  viewer: Text,
  name: Text,
) -> ProofOnly<Bool> fails nothing {
  proved require a.looks_like(b, viewer) and a.messages == b.messages
  claim result

  if not a.shows_words_of(b) { return proof_only(true) }
  first = a.try_join(name)
  second = b.try_join(name)
  prove first == second
  prove a.seats == b.seats
  prove if first is :refused(_) { a.messages == b.messages }

  // Whoever sits down during the writing or the vote only watches, so their prompt has none of the
  // seat's secrets.
  prove if first is :seated(who) and a.step.is_writing_or_voting() { not a.is_playing(who) }
  prove if first is :seated(who) and who == viewer { a.request(who) == b.request(who) }
  prove if first is :seated(who) and who == viewer { a.messages == b.messages }
  prove a.sent_to(viewer) == b.sent_to(viewer)
  proof_only(first == second and a.looks_like(b, viewer))
}

type Seating = seated(Text) | refused(SeatRefusal)

fn Game.try_join(edit self, name: Str) -> Seating {
  :seated(@join(name) catch refusal { return :refused(refusal) })
}

pub fn leaving_keeps_secrets(
  edit a: Game,
  edit b: Game,
  viewer: Text,
  name: Text,
  now: MonotonicTime,
) -> ProofOnly<Bool> {
  proved require a.is_settled() and a.looks_like(b, viewer)
  claim result

  a.leave(name, now)
  b.leave(name, now)
  proof_only(if a.stays_at(old a) { a.looks_like(b, viewer) })
}

pub fn the_clock_keeps_secrets(
  edit a: Game,
  edit b: Game,
  viewer: Text,
  now: MonotonicTime,
) -> ProofOnly<Bool> {
  proved require a.is_settled() and a.looks_like(b, viewer)
  claim result

  a.tick(now)
  b.tick(now)
  proof_only(if a.stays_at(old a) { a.looks_like(b, viewer) })
}
