// Plays unruly games at random, and checks each reveal against the rules in NOTES.md. The audience
// knows only what was typed and what was shown, and calls none of the code that it judges.
import random { Rng }
import ./commands { parse_command }
import ./game { Game, Message, Settings }

data Audience {
  lessons: List<(Text, Text)> = [],  // each teacher and line
  performed: Set<Text> = Set(),
  entries: Map<Text, Text> = Map(),
  votes: Map<Text, Int> = Map(),
  scores: Map<Text, Int> = Map(),
  reveal_count: Int = 0,
}

// Ann never leaves, so she's told all that the table is.
fn Audience.watch(edit self, typed: Str, messages: [Message]) {
  for Message { to, text } in messages {
    if text.starts_with("Squawk!") { @lessons.push((to, typed)) }
    if text.starts_with("Your entry is") { @entries[to] = typed }
    if text.starts_with("You voted for") { @votes[to] = typed.to_int() else panic("not a vote") }
    if to != "Ann" { continue }

    if text.contains("raises the curtain") { self = Audience { reveal_count: @reveal_count } }
    if text.starts_with("\nTHE REVEAL") { @check_reveal(text) }
    if text.strip_prefix("\nSCORES: ") is some(rest) {
      for standing in rest.lines()[0].split_text(", ") {
        name = standing.cut(' ').0
        expect standing == "{name} {@scores.get(name) else 0}"
      }

      @entries.clear()
      @votes.clear()
    }
  }
}

fn has_words(line: Str, part: Str) -> Bool { " {line} ".contains(" {part} ") }

fn Audience.check_reveal(edit self, screen: Str) {
  @reveal_count += 1
  rows = screen.lines().map(row => row.trim())
  var ballot = Map<Int, Text>()
  for at, row in rows {
    if row.cut_text(". ") is (number, some(line)) {
      ballot[number.to_int() else panic("not a line's number")] = line
      is_entry = @entries.values().has(line)
      expect rows[at + 1].contains("THE PARROT") == not is_entry
      @check_line(line, is_entry)
    }

    if row.cut_text(" <- ") is (phrase, some(source)) {
      expect @lessons.any(
        ((teacher, lesson)) => source == "{teacher}: {lesson}"
          and has_words(lesson, phrase.trim_chars("\""))
      )
    }
  }

  expect @entries.values().all(entry => ballot.values().has(entry))
  for voter, number in @votes {
    line = ballot.get(number) else panic("a vote for no line")
    expect @entries.get(voter) != line
    if not @entries.values().has(line) { @scores.get_or_insert(voter, 0) += 2 }
    for author, entry in @entries {
      if entry == line { @scores.get_or_insert(author, 0) += 3 }
    }
  }
}

fn Audience.check_line(edit self, line: Str, is_entry: Bool) {
  expect @performed.add(line)
  expect not @lessons.any(((_, lesson)) => has_words(line, lesson))
  words = line.words().list()
  for at, word in words {
    heard = if is_entry or at == 0 { "{word}" } else { "{words[at - 1]} {word}" }
    expect @lessons.any(((_, lesson)) => has_words(lesson, heard))
  }
}

// There are few words, so that lines often cross and players often write the same one.
fn babble(edit rng: Rng, word_count: Int) -> Text {
  match rng.below(12) {
    0 => "/start"
    1 => "/done"
    2 => ""
    3..=7 => "{rng.below(8)}"
    else => List.filled_by(3 + rng.below(3), _ => "w{rng.below(word_count)}").join(" ")
  }
}

test "every reveal keeps the rules, however the players behave" {
  var rng = random.new(each(0..10)), now = Clock.monotonic()
  word_count = each(2, 5, 20)
  var game = Game(Settings { scene_count: 3, phase_time: 60s }, rng.next())
  var audience = Audience {}, present = Set<Text>()
  names: List<Text> = ["Ann", "Bob", "Cy", "Di"]
  for _ in 0..1500 {
    name = names[rng.below(names.size)]
    typed = babble(edit rng, word_count)
    if present.add(name) {
      _ = game.join(name)
    } else if name != "Ann" and rng.chance(0.05) {
      present.swap_remove(name)
      game.leave(name, now)
    } else if present.has("Ann") {
      game.act(name, parse_command(typed), now)
    }

    now += 2s
    game.tick(now)
    messages = game.take_messages()
    expect messages.all(message => present.has(message.to))
    audience.watch(typed, messages)
  }

  expect audience.reveal_count >= 5
}
