// The game is at each of its steps in turn. Ann is done, Bob isn't, and Di has just arrived.
test "whatever anyone types, whenever they do, they get an answer" {
  var game = table_of(["Ann", "Bob", "Cy"])
  for typed in ["/start", "my horse is on fire", "my fire is horse", "/done"][..each(0..5)] {
    _ = game.type_in("Ann", typed)
    if typed != "/start" { _ = game.all_pass() }
  }

  _ = game.type_in("Ann", "/done")
  _ = game.join("Di")
  _ = game.take_messages()
  name = each("Ann", "Bob", "Di")
  typed =
    each("", "/done", "/undo", "/start", "/words", "/help", "/what", "?", "1", "fire is my horse")
  expect game.reply_to(name, typed) != ""
}

// ## Lessons, entries and votes

test "each player teaches three lines in secret, and then everyone sees the words" {
  var game = table_of(["Ann", "Bob"], scrap_count: 0)
  _ = game.type_in("Ann", "/start")
  expect game.reply_to("Ann", "much too short") == "That needs to be 4 to 12 words long. Try again."
  expect game.reply_to("Ann", "D, c, b, a!") == "Squawk! \"d c b a\" (1 of 3)"
  expect seen_by("Bob", game.type_in("Ann", "a b c e\na b c f")) == "Ann is done. Waiting for Bob."
  expect game.reply_to("Ann", "a b c g") == "The parrot has had enough from you for this scene."
  expect game.reply_to("Bob", "/words").contains("keeps its words to itself")
  expect game.reply_to("Bob", "/done").contains("these words:\n  a  b  c  d  e  f\nWRITE")
}

test "an entry is held to the parrot's words and punctuation, and the others don't see it" {
  var game = ready_to_write()
  expect game.reply_to("Ann", "my goat is cold").starts_with("The parrot has never heard: goat.")
  expect game.reply_to("Ann", "the soup is getting cold").contains("whole taught line")

  messages = game.type_in("Ann", "My SOUP... is cold?!")
  expect seen_by("Ann", messages).starts_with("Your entry is \"my soup is cold\".")
  expect seen_by("Bob", messages) == "Ann is done. Waiting for Bob, Cy."
  expect seen_by("Bob", game.type_in("Ann", "my horse is soup")) == ""
}

test "everyone sees the same ballot, with only their own entry marked" {
  var game = ready_to_vote()
  bobs = game.reply_to("Bob", "")
  expect bobs.contains("the horse is getting soup   (yours)")
  expect bobs.replace("   (yours)", "") == game.reply_to("Cy", "")
  expect game.vote_for("Bob", "the horse is getting soup").contains("can't vote for your own")
  expect game.reply_to("Bob", each("0", "5", "two", "9".repeat(30)))
    == "Type the number of a line, from 1 to 4."
}

// ## Spelling

test "lessons and entries have the same words, whichever keyboard they're typed on" {
  var game = table_of(["Ann", "Bob"], scrap_count: 0)
  _ = game.type_in("Ann", "/start")
  expect game.reply_to("Ann", "I don´t like ‘wet’ soup")
    == "Squawk! \"i don't like wet soup\" (1 of 3)"
  expect game.reply_to("Bob", "we donʼt want `dry` toast")
    == "Squawk! \"we don't want dry toast\" (1 of 3)"
  _ = game.type_in("Ann", "/done")
  expect game.reply_to("Bob", "/done")
    .contains("words:\n  don't  dry  i  like  soup  toast  want  we  wet\nWRITE")
  expect game.reply_to("Ann", "We don‘t like toast")
    .starts_with("Your entry is \"we don't like toast\".")
}

test "a full-width apostrophe doesn't split a word" {
  var game = ready_to_teach()
  expect game.reply_to("Ann", "we don＇t want ＇wet＇ soup")
    == `Squawk! "we don't want wet soup" (1 of 3)`
  _ = game.all_pass()
  expect game.reply_to("Bob", "don't want we").starts_with(`Your entry is "don't want we".`)
}

test "punctuation after a Greek word in capitals doesn't change it" {
  var game = ready_to_teach()
  for (name, typed) in [("Ann", "ΤΟ ΦΩΣ...ΚΑΙ ΤΟ ΝΕΡΟ"), ("Bob", "ΤΟ ΦΩΣ:ΚΑΙ ΤΟ ΝΕΡΟ")] {
    expect game.reply_to(name, typed) == `Squawk! "το φως και το νερο" (1 of 3)`
  }

  expect words_in(seen_by("Bob", game.all_pass())) == "και νερο το φως"
  expect game.reply_to("Bob", "ΝΕΡΟ ΚΑΙ ΦΩΣ").starts_with(`Your entry is "νερο και φως".`)
}

// ## The word list

test "an accented word is listed by its plain letters, but is still a different word" {
  var game = ready_to_teach()
  _ = game.type_in("Ann", "un éclair à la vanille\noù est la côte")
  _ = game.type_in("Bob", "le zèbre est à moi\nou a la cote")
  expect words_in(seen_by("Bob", game.all_pass()))
    == "a à cote côte éclair est la le moi ou où un vanille zèbre"
  expect game.reply_to("Bob", "un eclair est").starts_with("The parrot has never heard: eclair.")
}

test "the word list wraps after 78 columns, and a wide character takes two" {
  (a, b, c) = ("a".repeat(24), "b".repeat(24), "c".repeat(24))
  (one, three, two) = ("一".repeat(12), "三".repeat(12), "二".repeat(12))
  (lesson, rows) = each(
    ("{a} {b} {c} d", "  {a}  {b}  {c}\n  d"),
    ("{a} {b} {c}c d", "  {a}  {b}\n  {c}c  d"),
    ("{one} {three} {two} 四", "  {one}  {three}  {two}\n  四"),
  )
  var game = after_lessons([("Ann", lesson[..]), ("Bob", "")]).0
  expect game.reply_to("Ann", "/words") == "The parrot knows these words:\n{rows}"
}

test "someone who sits down after the curtain can't read the last game's words" {
  var game = ready_to_vote(1)
  expect seen_by("Ann", game.all_pass()).contains("CURTAIN")
  _ = game.join("Di")
  _ = game.take_messages()
  expect game.reply_to("Di", "/words") == "The parrot doesn't know any words yet."
}

// ## /done, Enter and /help

test "a /done just after a step ends passes the next, but an entry is still accepted" {
  var game = ready_to_teach()
  _ = game.type_in("Ann", "my horse is on fire\n/done")
  expect game.reply_to("Bob", "a b c d\ne f g h\ni j k l").contains("WRITE:")
  expect game.reply_to("Bob", "/done") == "Bob is done. Waiting for Ann."
  expect game.reply_to("Bob", "fire on horse")
    == `Your entry is "fire on horse". Type another to change it.`
  expect game.reply_to("Ann", "").contains("\nWRITE: Type one new line")
}

test "between scenes, Enter tells a player who's ready whom they're waiting for" {
  var game = ready_to_vote()
  _ = game.all_pass()
  _ = game.type_in("Ann", "")
  expect game.reply_to("Ann", "").contains("You're done. Waiting for Bob, Cy.")
}

test "/help warns of what coming back costs" {
  var game = table_of(["Ann"])
  expect game.reply_to("Ann", "/help").contains("the writing or the vote means watching the rest")
}

test "/help lists /undo, with scraps or without" {
  var game = table_of(["Ann"], scrap_count: each(0..6))
  expect game.reply_to("Ann", "/help").contains("\n  /undo    take back a line")
}
