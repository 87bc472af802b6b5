// One scene's entries, the vote on them, and the points that follow.
import random { Rng }
import ./improvise { improvise }
import ./parrot { Lesson, Objection, Parrot, every_pair_was_typed }
import ./words { Line }

pub const points_for_spotting = 2
pub const points_for_fooling = 3

// Each author's line. Two authors may have the same one, since refusing it would give it away.
pub type Entries { pub readonly by_author: Map<Text, Line> = Map() }

pub fn Entries.new() -> Entries { Entries {} }

pub spec fn Entries.suit(self, parrot: Parrot) -> Bool {
  every _, line in @by_author { parrot.accepts(line) }
}

// A second entry replaces the author's first.
pub fn Entries.submit(edit self, parrot: Parrot, author: Str, line: Line) fails Objection {
  claim succeeds == parrot.accepts(line)
  claim if succeeds { @by_author.get(author) == line } else { identical(self, old self) }
  claim every other: Text {
    if other != author { @by_author.get(other) == (old @by_author).get(other) }
  }

  claim if (old self).suit(parrot) { @suit(parrot) }

  if parrot.objection(line) is some(objection) { fail objection }
  @by_author[author] = line
}

// These are sorted, so that a ballot can't depend on who wrote which, or on who was first.
fn Entries.lines(self) -> List<Line> {
  claim every line in result { @by_author.values().has(line) }
  claim every line in @by_author.values() { result.has(line) }
  claim result.strictly_sorted((x, y) => x < y)

  distinct = Set.of(@by_author.values()).keys()
  proof words.lines_can_be_sorted(distinct)
  lines = distinct.sorted()
  prove lines.all_distinct(line => line)
  lines
}

pub type Ballot {
  pub readonly lines: List<Line>,  // in the order that everyone sees
  pub readonly entries: Map<Text, Line>,
  pub readonly votes: Map<Text, Line> = Map(),
}
  // Nobody has voted for their own entry.
  claim every voter, line in @votes { @entries.get(voter) != line }

// Every line passes the same test, and the parrot's own are made of pairs that it was taught.
pub spec fn Ballot.suits(self, parrot: Parrot) -> Bool {
  every line in @lines {
    parrot.accepts(line) and if @is_parrots(line) { every_pair_was_typed(parrot.lessons, line) }
  }
}

// Shuffles the parrot's attempts in among the entries. It returns none if the parrot is speechless.
pub fn Ballot.draw_up(
  parrot: Parrot,
  prompts: [Lesson],
  entries: Entries,
  edit rng: Rng,
) -> Ballot? {
  claim if result is some(ballot) {
    identical(ballot.entries, entries.by_author) and ballot.votes.is_empty()
  }

  claim if result is some(ballot) {
    every _, line in entries.by_author { ballot.lines.has(line) }
  }

  claim if result is some(ballot) {
    every line in ballot.lines {
      if ballot.is_parrots(line) {
        every_pair_was_typed(parrot.lessons, line) and parrot.accepts(line)
      }
    }
  }

  claim if result is some(ballot) and entries.suit(parrot) { ballot.suits(parrot) }

  // There's always a right answer, and no line is there twice.
  claim if result is some(ballot) {
    any line in ballot.lines { ballot.is_parrots(line) }
  }

  claim if result is some(ballot) {
    every line in ballot.lines { ballot.lines.count(other => other == line) == 1 }
  }

  lines = try line_up(parrot, prompts, entries.lines(), edit rng)
  Ballot { lines, entries: entries.by_author }
}

// This isn't told who wrote what.
fn line_up(parrot: Parrot, prompts: [Lesson], written: [Line], edit rng: Rng) -> List<Line>? {
  proved require written.all_distinct(line => line)
  claim if result is some(lines) {
    every line in written { lines.has(line) }
  }

  claim if result is some(lines) {
    any line in lines { not written.has(line) }
  }

  claim if result is some(lines) {
    every line in lines { lines.count(other => other == line) == 1 }
  }

  claim if result is some(lines) {
    every line in lines {
      written.has(line) or (every_pair_was_typed(parrot.lessons, line) and parrot.accepts(line))
    }
  }

  attempts = improvise(parrot, prompts, written, if written.size < 6 { 2 } else { 3 }, edit rng)
  if attempts.is_empty() { return none }
  prove every line in written { written.count(other => other == line) == 1 }
  prove every line in written { attempts.count(other => other == line) == 0 }
  prove every line in attempts { written.count(other => other == line) == 0 }
  var lines = written + attempts
  rng.shuffle(edit lines)
  lines
}

pub spec fn Entries.has_every_line_of(self, other: Entries) -> Bool {
  other.by_author.values().all(line => @by_author.values().has(line))
}

// The same entries make the same ballot, whoever wrote them, however many did and in whatever
// order. Nothing calls this. It's only here to be proved.
pub fn ballot_hides_authors(
  parrot: Parrot,
  prompts: [Lesson],
  a: Entries,
  b: Entries,
  rng: Rng,
) -> ProofOnly<Bool> {
  proved require a.has_every_line_of(b) and b.has_every_line_of(a)
  claim result

  proof same_members_sorted(a.lines(), b.lines(), (x, y) => x < y)
  var rng_a = copy rng, rng_b = copy rng
  first = Ballot.draw_up(parrot, prompts, a, edit rng_a)
  second = Ballot.draw_up(parrot, prompts, b, edit rng_b)
  proof_only(first?.lines == second?.lines and identical(rng_a, rng_b))
}

pub fn Ballot.is_parrots(self, line: Line) -> Bool {
  claim result == every _, entry in @entries { entry != line }

  @entries.all((_, entry) => entry != line)
}

pub type VoteRefusal = no_such_line | own_entry

pub spec fn Ballot.allows_vote(self, voter: Str, number: Int) -> Bool {
  1 <= number <= @lines.size and @entries.get(voter) != @lines[number - 1]
}

// Lines are numbered from 1. A second vote replaces the voter's first.
pub fn Ballot.vote(edit self, voter: Str, number: Int) fails VoteRefusal {
  claim succeeds == @allows_vote(voter, number)
  claim if succeeds { @votes.get(voter) == @lines[number - 1] } else { identical(self, old self) }
  claim every other: Text {
    if other != voter { @votes.get(other) == (old @votes).get(other) }
  }

  claim @lines == old @lines and identical(@entries, old @entries)

  if not (1 <= number <= @lines.size) { fail VoteRefusal.no_such_line }
  line = @lines[number - 1]
  if @entries.get(voter) == line { fail VoteRefusal.own_entry }
  @votes[voter] = line
}

pub fn Ballot.points(self, player: Str) -> Int {
  claim result
    == 3 * @votes.count((_, line) => @entries.get(player) == line)
      + if @votes.get(player) is some(choice) and @is_parrots(choice) { 2 } else { 0 }

  // Nobody loses points, or gets any for sitting out.
  claim result >= 0
  claim if not @entries.has(player) and not @votes.has(player) { result == 0 }

  has_spotted = @votes.get(player) is some(choice) and @is_parrots(choice)
  fooled = @votes.count((_, line) => @entries.get(player) == line)
  fooled * points_for_fooling + if has_spotted { points_for_spotting } else { 0 }
}

// These two are sorted by name.
pub fn Ballot.authors(self, line: Line) -> List<Text> { names_with(@entries, line) }
pub fn Ballot.voters(self, line: Line) -> List<Text> { names_with(@votes, line) }

fn names_with(lines: Map<Text, Line>, line: Line) -> List<Text> {
  lines.keys().filter(name => lines.get(name) == line).sorted()
}
