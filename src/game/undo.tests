import ../helpers { scraps_in }

fn only_to(name: Str, text: Str) -> List<Message> { [Message { to: name, text }] }

fn to_both(text: Str) -> List<Message> { only_to("Ann", text) + only_to("Bob", text) }

const no_line = "You have no line to take back."
const not_teaching = "You can only take back a line while teaching."
const ann_again = "Ann is teaching again. Waiting for Ann, Bob."
const unseen_line = "The parrot forgets a line that was taught before you sat down."

// ## Which line goes

test "a mistyped lesson can be taken back in secret, and another taught in its place" {
  var game = ready_to_teach(each(0..10))
  _ = game.type_in("Ann", "My hrose is on fire!")
  expect game.type_in("Ann", "/undo") == only_to("Ann", `The parrot forgets "my hrose is on fire".`)
  expect game.reply_to("Ann", "my horse is on fire").ends_with("(1 of 3)")
  _ = game.type_in("Bob", "the soup is getting cold")
  screen = seen_by("Bob", game.all_pass())
  expect words_in(screen) == "cold fire getting horse is my on soup the"
  expect scraps_in(screen) == ["my horse is ..."] or scraps_in(screen) == ["... is on fire"]
  expect game.reply_to("Bob", "my hrose is cold").starts_with("The parrot has never heard: hrose.")
}

test "each /undo takes back the player's latest line, and nobody else's" {
  var game = ready_to_teach()
  for (name, line) in [
    ("Ann", "a b c d"),
    ("Bob", "e f g h"),
    ("Ann", "i j k l"),
    ("Bob", "m n o p"),
  ] {
    _ = game.type_in(name, line)
  }

  expect game.reply_to("Ann", "/UNDO") == `The parrot forgets "i j k l".`
  expect game.reply_to("Ann", "/undo") == `The parrot forgets "a b c d".`
  expect game.reply_to("Ann", "/undo") == no_line
  expect game.reply_to("Ann", "").starts_with("TEACH: Type 3 lines ")
  expect game.reply_to("Bob", "").starts_with("TEACH: Type 1 line ")
  messages = game.all_pass()
  expect words_in(seen_by("Ann", messages)) == "e f g h m n o p"
  expect ["Ann", "Bob"].map(name => scraps_in(seen_by(name, messages)).size) == [2, 0]
}

test "a line that a player taught twice is taken back once" {
  var game = ready_to_teach()
  _ = game.type_in("Ann", "a b c d\na b c d\n/undo")
  expect game.reply_to("Ann", "").starts_with("TEACH: Type 2 lines ")
  expect words_in(seen_by("Ann", game.all_pass())) == "a b c d"
}

test "/undo works only while teaching, and only on this scene's lines" {
  var game = table_of(["Ann", "Bob"])
  expect game.type_in("Ann", "/undo") == only_to("Ann", not_teaching)
  _ = game.type_in("Ann", "/start\na b c d")
  _ = game.all_pass()
  _ = game.type_in("Ann", "d c b")
  expect game.type_in("Ann", "/undo") == only_to("Ann", not_teaching)
  expect game.reply_to("Bob", "/done").contains("VOTE:")
  expect game.type_in("Ann", "/undo") == only_to("Ann", not_teaching)
  expect seen_by("Ann", game.all_pass()).contains("THE REVEAL")
  expect game.type_in("Ann", "/undo") == only_to("Ann", not_teaching)

  expect seen_by("Ann", game.all_pass()).contains("SCENE 2 OF 2")
  expect game.type_in("Ann", "/undo") == only_to("Ann", no_line)
  expect game.reply_to("Ann", "a b c d\n/undo").ends_with(`The parrot forgets "a b c d".`)
  _ = game.type_in("Ann", "e f g h")
  expect words_in(seen_by("Ann", game.all_pass())) == "a b c d e f g h"
}

// ## What is left of it

test "a line that's taken back stays if another player taught it, who gets all the credit" {
  var game = ready_to_teach()
  for name in ["Ann", "Bob"] { _ = game.type_in(name, "my horse is on fire") }
  _ = game.type_in("Ann", "/undo")
  messages = game.all_pass()
  expect ["Ann", "Bob"].map(name => scraps_in(seen_by(name, messages)).size) == [1, 0]
  expect game.reply_to("Ann", "my horse is on fire").contains("whole taught line")
  _ = game.type_in("Ann", "on fire my horse")
  _ = game.type_in("Bob", "/done")
  screen = seen_by("Ann", game.all_pass())
  expect screen.contains(" <- Bob: ") and screen.count(" <- Bob: ") == screen.count(" <- ")
}

test "a line that was taken back can be an entry" {
  var game = ready_to_teach()
  _ = game.type_in("Ann", "my horse is on fire\n/undo\nmy horse is cold")
  _ = game.type_in("Bob", "the soup is on fire")
  _ = game.all_pass()
  expect game.reply_to("Bob", "my horse is on fire").starts_with("Your entry is")
}

// There are few words, so lines are often taught twice, or have another inside them.
fn some_line(edit rng: Rng, words: [Str]) -> Text {
  List.filled_by(4 + rng.below(3), _ => words[rng.below(words.size)]).join(" ")
}

// In the second game, players also teach lines that they take back after others have taught theirs.
test "a game goes on just as if the lines that were taken back had never been taught" (seed: Int) {
  names = ["Ann", "Bob", "Cy"]
  var plain = table_of(names, seed: seed), mended = table_of(names, seed: seed)
  var rng = random.stream(seed, 1)
  expect plain.type_in("Ann", "/start") == mended.type_in("Ann", "/start")
  for _ in 0..2 {
    for teacher in ["Ann", "Bob", "Cy", "Bob", "Ann"] {
      line = some_line(edit rng, ["a", "b", "c"])
      mistaken = names.filter(name => name != teacher and rng.chance(0.5))
      for name in mistaken {
        typed = if rng.chance(0.3) { copy line } else { some_line(edit rng, ["a", "b", "oops"]) }
        _ = mended.type_in(name, typed)
      }

      expect plain.type_in(teacher, line) == mended.type_in(teacher, line)
      for name in mistaken { _ = mended.type_in(name, "/undo") }
    }

    // Ann writes an entry, and the rest is passes, until the next teaching or the curtain.
    for name in names {
      expect plain.type_in(name, "/done") == mended.type_in(name, "/done")
    }

    entry = some_line(edit rng, ["a", "b", "c"])
    expect plain.type_in("Ann", entry) == mended.type_in("Ann", entry)
    while plain.step is not :teaching | :lobby {
      name = plain.awaited()[0]
      expect plain.type_in(name, "/done") == mended.type_in(name, "/done")
    }
  }
}

// ## Being waited for again

test "the table waits again for a player who takes back their third line" {
  var game = ready_to_teach()
  _ = game.type_in("Ann", "a b c d\ne f g h\ni j k l")
  expect game.type_in("Ann", "/undo")
    == only_to("Ann", `The parrot forgets "i j k l".`) + to_both(ann_again)
  expect game.type_in("Bob", "/done") == to_both("Bob is done. Waiting for Ann.")
  screen = game.reply_to("Ann", "m n o p")
  expect screen.contains("(3 of 3)") and screen.contains("WRITE:")

  // It's too late for the line that ended the teaching.
  expect game.type_in("Ann", "/undo") == only_to("Ann", not_teaching)
  expect words_in(game.reply_to("Ann", "/words")) == "a b c d e f g h m n o p"
}

test "a player who typed /done stays done only if there's no line to take back" {
  var game = ready_to_teach()
  _ = game.type_in("Ann", "a b c d\n/done")
  expect game.type_in("Ann", "/undo")
    == only_to("Ann", `The parrot forgets "a b c d".`) + to_both(ann_again)
  expect game.type_in("Ann", "/done\n/undo")
    == to_both("Ann is done. Waiting for Bob.") + only_to("Ann", no_line)
  expect game.reply_to("Bob", "/done").contains("Nobody fed the parrot, so it sulks.")
}

test "those who are present hear once that a player is teaching again" {
  var game = table_of(["Di", "Cy", "Bob", "Ann"])
  _ = game.type_in("Ann", "/start")
  _ = game.type_in("Bob", "a b c d\ne f g h\ni j k l")
  _ = game.type_in("Cy", "/done")
  game.leave("Ann", Clock.monotonic())
  _ = game.take_messages()
  told = game.type_in("Bob", "/undo\n/undo").filter(message => not message.text.contains("forgets"))
  expect told.map(message => message.to) == ["Di", "Cy", "Bob"]
  expect told.all(message => message.text == "Bob is teaching again. Waiting for Di, Bob.")
}

test "taking a line back doesn't put off the deadline" {
  start = Clock.monotonic()
  var game = ready_to_teach()
  _ = game.type_in("Ann", "a b c d\ne f g h\ni j k l")
  expect game.tick_at(start + 40s).map(message => message.to) == ["Bob"]
  _ = game.act("Ann", :undo, start + 50s)
  _ = game.take_messages()
  expect game.tick_at(start + 59s).is_empty()
  expect words_in(seen_by("Ann", game.tick_at(start + 60s))) == "a b c d e f g h"
}

// ## Lines that came with the seat

test "whoever takes a seat can take its lines back, but is shown only those that they taught" {
  var game = table_of(["Ann", "Bob", "Cy"])
  _ = game.type_in("Ann", "/start\na b c d\ne f g h")
  game.leave("Ann", Clock.monotonic())
  _ = game.come_back("Bob", "ANN")
  _ = game.type_in("Ann", "i j k l")
  expect game.reply_to("Ann", "/undo").starts_with(`The parrot forgets "i j k l".`)
  expect game.reply_to("Ann", "/undo") == unseen_line
  expect game.reply_to("Ann", "m n o p\n/undo").ends_with(`The parrot forgets "m n o p".`)
  expect game.reply_to("Ann", "/undo") == unseen_line
  expect game.reply_to("Ann", "/undo") == no_line
  _ = game.type_in("Ann", "q r s t\n/done")
  expect words_in(game.reply_to("Cy", "/done")) == "q r s t"
}

test "coming back hides only that seat's lines, and only for that scene" {
  var game = ready_to_teach()
  _ = game.type_in("Ann", "a b c d\n/done")
  _ = game.type_in("Bob", "e f g h")
  _ = game.come_back("Ann", "Ann")
  expect game.reply_to("Bob", "/undo") == `The parrot forgets "e f g h".`
  expect game.reply_to("Ann", "i j k l\n/undo").ends_with("\"i j k l\".\n{ann_again}")
  for _ in 0..3 { _ = game.all_pass() }
  expect game.reply_to("Ann", "m n o p\n/undo").ends_with(`The parrot forgets "m n o p".`)
}
