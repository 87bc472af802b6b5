// Plays unruly games at random, and checks each word list, ballot and reveal against the rules in
// NOTES.md. The audience knows only what was typed and what was shown, and calls none of the code
// that it judges.
import random { Rng }
import ./commands { parse_command }
import ./game { Game, Message, Settings }

data Audience {
  lessons: List<(Text, Text)> = [],  // each teacher and line
  performed: Set<Text> = Set(),
  entries: Map<Text, Text> = Map(),
  ballots: List<Map<Int, Text>> = [],  // each time that this scene's was shown to anyone
  votes: Map<Text, Int> = Map(),
  watchers: Set<Text> = Set(),  // all who have sat down since this scene's writing began
  is_writing_or_voting: Bool = false,
  scores: Map<Text, Int> = Map(),
  reveal_count: Int = 0,
}

// Ann never leaves, so she's told all that the table is.
fn Audience.watch(edit self, typed: Str, messages: [Message]) {
  for Message { to, text } in messages {
    if text.starts_with("Welcome") and @is_writing_or_voting { @watchers.add(to) }
    if text.contains("\nWRITE:") { @is_writing_or_voting = true }
    if text.starts_with("You're only watching") { expect @watchers.has(to) }
    if text.starts_with("Your entry is") or text.starts_with("You voted for") {
      expect not @watchers.has(to)
    }

    if text.starts_with("Squawk!") { @lessons.push((to, typed)) }
    if text.starts_with("Your entry is") { @entries[to] = typed }
    if text.starts_with("You voted for") { @votes[to] = typed.to_int() else panic("not a vote") }
    if text.contains("knows these words:") { @check_word_list(text) }
    if text.starts_with("\nVOTE:") { @read_ballot(to, text) }
    if to != "Ann" { continue }

    if text.contains("raises the curtain") { self = Audience { reveal_count: @reveal_count } }
    if text.starts_with("\nTHE REVEAL") { @check_reveal(text) }
    if text.strip_prefix("\nSCORES: ") is some(rest) {
      for standing in rest.lines()[0].split_text(", ") {
        name = standing.cut(' ').0
        expect standing == "{name} {@scores.get(name) else 0}"
      }

      @entries.clear()
      @ballots.clear()
      @votes.clear()
      @watchers.clear()
      @is_writing_or_voting = false
    }
  }
}

fn has_words(line: Str, part: Str) -> Bool { " {line} ".contains(" {part} ") }

fn Audience.check_word_list(self, screen: Str) {
  rows = screen.lines().filter(row => row.starts_with("  "))
  shown = rows.flat_map(row => row.words().map(word => Text(word)))
  taught = @lessons.flat_map(((_, lesson)) => lesson.words().map(word => Text(word)))
  expect shown == Set.of(taught).keys().sorted()
}

fn Audience.read_ballot(edit self, voter: Str, screen: Str) {
  var ballot = Map<Int, Text>()
  for row in screen.lines()[2..] {
    (number, some(rest)) = row.trim().cut_text(". ") else panic("not a ballot's row")
    line = rest.trim_suffix("   (yours)")
    expect (line != rest) == (@entries.get(voter) == line and not @watchers.has(voter))
    ballot[number.to_int() else panic("not a line's number")] = line
  }

  @ballots.push(ballot)
}

fn Audience.check_reveal(edit self, screen: Str) {
  @reveal_count += 1
  rows = screen.lines().map(row => row.trim())
  var ballot = Map<Int, Text>()
  for at, row in rows {
    (label, some(line)) = row.cut_text(". ") else continue
    number = label.to_int() else panic("not a line's number")
    ballot[number] = line
    authors = @entries.keys().filter(name => @entries.get(name) == line)
    voters = @votes.keys().filter(name => @votes.get(name) == number)
    @check_line(line, not authors.is_empty())
    if authors.is_empty() {
      expect rows[at + 1] == "That was THE PARROT, spotted by {with_points(voters, 2)}."
      @check_trace(line, rows[at + 2..])
    } else {
      expect rows[at + 1]
        == "That was {in_words(authors)}, who fooled {with_points(voters, 3 * voters.size)}."
    }
  }

  // A number means the same line to each voter as it does in the reveal.
  expect not @ballots.is_empty() and @ballots.all(shown => shown == ballot)
  expect @entries.values().all(entry => ballot.values().has(entry))
  for voter, number in @votes {
    line = ballot.get(number) else panic("a vote for no line")
    expect @entries.get(voter) != line
    if not @entries.values().has(line) { @scores.get_or_insert(voter, 0) += 2 }
    for author, entry in @entries {
      if entry == line { @scores.get_or_insert(author, 0) += 3 }
    }
  }
}

fn in_words(names: [Text]) -> Text {
  (most, last) = names.sorted().join(",").cut_last(',')
  if last is some(name) { "{most.replace(",", ", ")} and {name}" } else { most }
}

fn with_points(voters: [Text], points: Int) -> Text {
  if voters.is_empty() { "nobody" } else { "{in_words(voters)} (+{points})" }
}

// The rows below a parrot line spell it out, and each names the first lesson that had its phrase.
fn Audience.check_trace(self, line: Str, rows: [Str]) {
  var spelled = Text(line.cut(' ').0)
  for row in rows {
    (quoted, some(source)) = row.cut_text(" <- ") else break
    phrase = quoted.trim_chars("\"")
    (teacher, lesson) = @lessons.first_where(((_, taught)) => has_words(taught, phrase))
      else panic("nobody taught \"{phrase}\"")
    expect source == "{teacher}: {lesson}"
    (first, some(rest)) = phrase.cut(' ') else panic("a phrase of one word")
    expect spelled.words().last() == first
    spelled.add(" {rest}")
  }

  expect spelled == line
}

fn Audience.check_line(edit self, line: Str, is_entry: Bool) {
  expect @performed.add(line)
  expect not @lessons.any(((_, lesson)) => has_words(line, lesson))
  words = line.words().list()
  for at, word in words {
    heard = if is_entry or at == 0 { "{word}" } else { "{words[at - 1]} {word}" }
    expect @lessons.any(((_, lesson)) => has_words(lesson, heard))
  }
}

// There are few words, so that lines often cross and players often write the same one.
fn babble(edit rng: Rng, word_count: Int) -> Text {
  match rng.below(12) {
    0 => "/start"
    1 => "/done"
    2 => ""
    3..=7 => "{rng.below(8)}"
    else => List.filled_by(3 + rng.below(3), _ => "w{rng.below(word_count)}").join(" ")
  }
}

test "every reveal keeps the rules, however the players behave" {
  var rng = random.new(each(0..10)), now = Clock.monotonic()
  word_count = each(2, 5, 20)
  var game = Game(Settings { scene_count: 3, phase_time: 60s, scrap_count: 0 }, rng.next())
  var audience = Audience {}, present = Set<Text>()
  names: List<Text> = ["Ann", "Bob", "Cy", "Di"]
  for _ in 0..1500 {
    name = names[rng.below(names.size)]
    typed = babble(edit rng, word_count)
    if present.add(name) {
      _ = game.join(name)
    } else if name != "Ann" and rng.chance(0.05) {
      present.swap_remove(name)
      game.leave(name, now)
    } else if present.has("Ann") {
      game.act(name, parse_command(typed), now)
    }

    now += 2s
    game.tick(now)
    messages = game.take_messages()
    expect messages.all(message => present.has(message.to))
    audience.watch(typed, messages)
  }

  expect audience.reveal_count >= 5
}
