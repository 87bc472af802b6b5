// Plays unruly games at random, and checks each word list, scrap, ballot and reveal against the
// rules in NOTES.md. The audience knows only what was typed and what was shown, and calls none of
// the code that it judges.
import random { Rng }
import ./commands { parse_command }
import ./game { Game, Message, Settings }
import ./helpers { ScrapReading, read_scraps, undotted }

data Audience {
  scrap_count: Int,
  lessons: List<(Text, Text)> = [],  // each teacher and line
  first_lesson: Size = 0,            // where this scene's begin
  is_teaching: Bool = false,
  fresh_counts: Map<Text, Int> = Map(),   // each player's lessons in this scene since they sat down
  scraps: Map<Text, List<Text>> = Map(),  // each player's in this scene, as they were shown
  // Lines that are alike give the same scraps, so this has every list of lines that a player's
  // scraps in this game could have come from.
  sources: Map<Text, List<List<Text>>> = Map(),
  performed: Set<Text> = Set(),
  entries: Map<Text, Text> = Map(),
  ballots: List<Map<Int, Text>> = [],  // each time that this scene's was shown to anyone
  votes: Map<Text, Int> = Map(),
  watchers: Set<Text> = Set(),  // all who have sat down since this scene's writing began
  is_writing_or_voting: Bool = false,
  scores: Map<Text, Int> = Map(),
  reveal_count: Int = 0,
}

// ## Following the game

fn Audience.watch(edit self, typed: Str, messages: [Message]) {
  for Message { to, text } in messages {
    @follow_step(text)
    @follow_player(to, typed, text)
    @check_watching(to, text)
    @check_materials(to, text)
    if text.starts_with("\nVOTE:") { @read_ballot(to, text) }

    // Ann never leaves, so she's told all that the table is.
    if to == "Ann" { @follow_announcement(text) }
  }
}

fn Audience.follow_step(edit self, text: Str) {
  if text.starts_with("TEACH:") { @is_teaching = true }
  if text.contains("\nWRITE:") or text.starts_with("\nSCORES:") { @is_teaching = false }
  if text.contains("\nWRITE:") { @is_writing_or_voting = true }
}

// A reply shows that a player has sat down, or that what they typed was accepted.
fn Audience.follow_player(edit self, name: Str, typed: Str, reply: Str) {
  if reply.starts_with("Welcome") {
    @fresh_counts[name] = 0
    if @is_writing_or_voting { @watchers.add(name) }
  } else if reply.starts_with("Squawk!") {
    @lessons.push((name, typed))
    @fresh_counts.increment(name)
  } else if reply.starts_with("Your entry is") {
    @entries[name] = typed
  } else if reply.starts_with("You voted for") {
    @votes[name] = typed.to_int() else panic("not a vote")
  }
}

fn Audience.follow_announcement(edit self, text: Str) {
  if text.contains("raises the curtain") {
    self = Audience { scrap_count: @scrap_count, reveal_count: @reveal_count }
  } else if text.starts_with("\nTHE REVEAL") {
    @check_reveal(text)
  } else if text.strip_prefix("\nSCORES: ") is some(rest) {
    @check_scores(rest.lines()[0])
    @end_scene()
  }
}

fn Audience.end_scene(edit self) {
  @first_lesson = @lessons.size
  @fresh_counts.clear()
  @scraps.clear()
  @entries.clear()
  @ballots.clear()
  @votes.clear()
  @watchers.clear()
  @is_writing_or_voting = false
}

// Returns the answer that /undo has to get.
fn Audience.undo(edit self, name: Str) -> Text {
  if not @is_teaching { return "You can only take back a line while teaching." }
  for at in reverse @first_lesson..@lessons.size {
    if @lessons[at].0 != name { continue }
    (_, line) = @lessons.remove(at)
    edit fresh_count = @fresh_counts.get_or_insert(name, 0)
    if fresh_count == 0 {
      return "The parrot forgets a line that was taught before you sat down."
    }

    fresh_count -= 1
    return "The parrot forgets \"{line}\"."
  }

  "You have no line to take back."
}

fn Audience.check_watching(self, name: Str, text: Str) {
  is_watcher = @watchers.has(name)
  if text.starts_with("You're only watching") { expect is_watcher }
  if text.starts_with("Your entry is") or text.starts_with("You voted for") {
    expect not is_watcher
  }

  // Nothing asks a watcher to type, and the WRITE and VOTE lines ask everyone else.
  if is_watcher or text.contains("\nWRITE:") or text.contains("\nVOTE:") {
    expect text.lower_ascii().contains("type ") == not is_watcher
  }
}

// ## The word list and the scraps

// Scraps come only with the word list, and only to those who are writing.
fn Audience.check_materials(edit self, name: Str, screen: Str) {
  ScrapReading { scraps, rest } = read_scraps(screen)
  has_word_list = screen.contains("knows these words:")
  is_writer = @is_writing_or_voting and @ballots.is_empty() and not @watchers.has(name)
  if has_word_list { @check_word_list(rest) }
  if has_word_list and is_writer { @check_scraps(name, scraps) } else { expect scraps.is_empty() }
}

fn Audience.check_word_list(self, screen: Str) {
  rows = screen.lines().filter(row => row.starts_with("  "))
  shown = rows.flat_map(row => row.words().map(word => Text(word)))
  taught = @lessons.flat_map(((_, lesson)) => lesson.words().map(word => Text(word)))
  expect shown == Set.of(taught).keys().sorted()
}

fn Audience.check_scraps(edit self, name: Str, shown: [Text]) {
  if @scraps.get(name) is some(before) {
    expect shown == before
    return
  }

  @scraps[name] = shown
  expect shown.size <= @scrap_count
    and Set.of(shown.map(scrap => undotted(scrap))).size == shown.size
  var sources: List<List<Text>> = copy @sources.get(name) else [[]]
  for scrap in shown {
    sources = sources.flat_map(used => {
      @lines_for(name, used).filter(line => @ends_of(line).has(scrap)).map(line => used + [line])
    })
  }

  // A player gets fewer only if every end that's left has the words of one that they got.
  if shown.size < @scrap_count {
    sources.retain(
      used => @lines_for(name, used)
        .flat_map(line => @ends_of(line))
        .all(left => shown.any(scrap => undotted(scrap) == undotted(left)))
    )
  }

  expect not sources.is_empty()
  @sources[name] = Set.of(sources.map(used => used.sorted())).keys()
}

// The lines of this scene that could give a player a scrap.
fn Audience.lines_for(self, name: Str, used: [Text]) -> List<Text> {
  lines = Set.of(@lessons[@first_lesson..].map(((_, line)) => line)).keys()
  lines.filter(line => not used.has(line) and not @lessons.has((name, line)))
}

// The scraps that a line could give, as they'd be shown.
fn Audience.ends_of(self, line: Str) -> List<Text> {
  words = line.words().list()
  missing = (words.size - 1) / 2
  ends: List<Text> = [
    "{words[..words.size - missing].join(" ")} ...",
    "... {words[missing..].join(" ")}",
  ]
  ends.filter(scrap => not @lessons.any(((_, lesson)) => has_words(scrap, lesson)))
}

fn has_words(line: Str, part: Str) -> Bool { " {line} ".contains(" {part} ") }

// ## The ballot, the reveal and the scores

fn Audience.read_ballot(edit self, voter: Str, screen: Str) {
  var ballot = Map<Int, Text>()
  for row in screen.lines()[2..] {
    (number, some(rest)) = row.trim().cut_text(". ") else panic("not a ballot's row")
    line = rest.trim_suffix("   (yours)")
    expect (line != rest) == (@entries.get(voter) == line and not @watchers.has(voter))
    ballot[number.to_int() else panic("not a line's number")] = line
  }

  @ballots.push(ballot)
}

fn Audience.check_reveal(edit self, screen: Str) {
  @reveal_count += 1
  rows = screen.lines().map(row => row.trim())
  var ballot = Map<Int, Text>()
  for at, row in rows {
    (label, some(line)) = row.cut_text(". ") else continue
    number = label.to_int() else panic("not a line's number")
    ballot[number] = line
    authors = @entries.keys().filter(name => @entries.get(name) == line)
    voters = @votes.keys().filter(name => @votes.get(name) == number)
    @check_line(line, not authors.is_empty())
    if authors.is_empty() {
      expect rows[at + 1] == "That was THE PARROT, spotted by {with_points(voters, 2)}."
      @check_trace(line, rows[at + 2..])
    } else {
      expect rows[at + 1]
        == "That was {in_words(authors)}, who fooled {with_points(voters, 3 * voters.size)}."
      @check_borrowing(line, authors, rows[at + 2..])
    }
  }

  // A number means the same line to each voter as it does in the reveal.
  expect not @ballots.is_empty() and @ballots.all(shown => shown == ballot)
  expect @entries.values().all(entry => ballot.values().has(entry))
  for voter, number in @votes {
    line = ballot.get(number) else panic("a vote for no line")
    expect @entries.get(voter) != line
    if not @entries.values().has(line) { @scores.get_or_insert(voter, 0) += 2 }
    for author, entry in @entries {
      if entry == line { @scores.get_or_insert(author, 0) += 3 }
    }
  }
}

fn Audience.check_line(edit self, line: Str, is_entry: Bool) {
  expect @performed.add(line)
  expect not @lessons.any(((_, lesson)) => has_words(line, lesson))
  words = line.words().list()
  for at, word in words {
    heard = if is_entry or at == 0 { "{word}" } else { "{words[at - 1]} {word}" }
    expect @lessons.any(((_, lesson)) => has_words(lesson, heard))
  }
}

// The rows below a parrot line spell it out, and each names the first lesson that had its phrase.
fn Audience.check_trace(self, line: Str, rows: [Str]) {
  var spelled = Text(line.cut(' ').0)
  for row in rows {
    (quoted, some(source)) = row.cut_text(" <- ") else break
    phrase = quoted.trim_chars("\"")
    (teacher, lesson) = @lessons.first_where(((_, taught)) => has_words(taught, phrase))
      else panic("nobody taught \"{phrase}\"")
    expect source == "{teacher}: {lesson}"
    (first, some(rest)) = phrase.cut(' ') else panic("a phrase of one word")
    expect spelled.words().last() == first
    spelled.add(" {rest}")
  }

  expect spelled == line
}

// The rows below an entry have each scrap of its authors' that's inside it, and no more.
fn Audience.check_borrowing(self, entry: Str, authors: [Text], rows: [Str]) {
  var at = 0
  for author in authors.sorted() {
    used = (@scraps.get(author) else []).filter(scrap => has_words(entry, undotted(scrap)))
    for scrap in used.sorted_by(
      scrap => (" {entry} ".find_bytes(" {undotted(scrap)} ") else 0, scrap.size)
    ) {
      (quoted, some(source)) = rows[at].cut_text(" <- ") else panic("a scrap has no credit")
      expect quoted == "{author} overheard \"{undotted(scrap)}\""
      (teacher, line) = @lessons[@first_lesson..].first_where(
        ((_, line)) => source.ends_with(": {line}")
      ) else panic("nobody taught that in this scene")
      expect source == "{teacher}: {line}" and @ends_of(line).has(scrap)
      expect (@sources.get(author) else []).any(lines => lines.has(line))
      at += 1
    }
  }

  expect not rows[at].contains("overheard")
}

fn Audience.check_scores(self, standings: Str) {
  for standing in standings.split_text(", ") {
    name = standing.cut(' ').0
    expect standing == "{name} {@scores.get(name) else 0}"
  }
}

fn in_words(names: [Text]) -> Text {
  (most, last) = names.sorted().join(",").cut_last(',')
  if last is some(name) { "{most.replace(",", ", ")} and {name}" } else { most }
}

fn with_points(voters: [Text], points: Int) -> Text {
  if voters.is_empty() { "nobody" } else { "{in_words(voters)} (+{points})" }
}

// ## The games that it watches

// There are few words, so that lines often cross and players often write the same one.
fn babble(edit rng: Rng, word_count: Int) -> Text {
  match rng.below(13) {
    0 => "/start"
    1 => "/done"
    2 => if rng.chance(0.8) { "" } else { "/words" }
    3..=7 => "{rng.below(8)}"
    8 if rng.chance(0.5) =>
      List.filled_by(6 + rng.below(7), _ => "w{rng.below(word_count)}").join(" ")
    12 => "/undo"
    else => List.filled_by(3 + rng.below(3), _ => "w{rng.below(word_count)}").join(" ")
  }
}

test "every reveal keeps the rules, however the players behave" {
  set_time_limit(120s)
  var rng = random.new(each(0..10)), now = Clock.monotonic()
  word_count = each(2, 5, 20)
  scrap_count = each(0, 2, 5)
  var game = Game(Settings { scene_count: 3, step_time: 60s, scrap_count }, rng.next())
  var audience = Audience { scrap_count }, present = Set<Text>()
  names: List<Text> = ["Ann", "Bob", "Cy", "Di"]
  for _ in 0..1500 {
    name = names[rng.below(names.size)]
    typed = babble(edit rng, word_count)
    var undo_answer: Text? = none
    if present.add(name) {
      _ = game.join(name)
    } else if name != "Ann" and rng.chance(0.05) {
      present.swap_remove(name)
      game.leave(name, now)
    } else if present.has("Ann") {
      _ = game.act(name, parse_command(typed), now)
      if typed == "/undo" { undo_answer = audience.undo(name) }
    }

    now += 2s
    game.tick(now)
    messages = game.take_messages()
    expect messages.all(message => present.has(message.to))
    if undo_answer is some(text) { expect messages[0] == Message { to: name, text } }
    audience.watch(typed, messages)
  }

  expect audience.reveal_count >= 5
}
