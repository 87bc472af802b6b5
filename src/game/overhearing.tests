import ../helpers { scraps_in }

const long_and_short: List<(Str, Str)> = [
  ("Ann", "my horse is on fire again today"),
  ("Bob", "my horse is on"),
]

const three_lengths: List<(Str, Str)> = [
  ("Ann", "a b c d\ne f g h i j k\n1 2 3 4 5 6 7 8 9 10 11 12"),
  ("Bob", ""),
]

const bobs_borrowing =
  "       Bob overheard \"on fire again today\" <- Ann: my horse is on fire again today"

// Returns every list of scraps that a player is shown in 300 such games.
fn ever_overheard(name: Str, lessons: [(Str, Str)]) -> List<List<Text>> {
  Set.of(List.filled_by(300, seed => scraps_in(seen_by(name, after_lessons(lessons, seed).1))))
    .keys()
    .sorted()
}

fn scrap_counts(messages: [Message]) -> List<Int> {
  ["Ann", "Bob", "Cy"].map(name => {
    screen = seen_by(name, messages)
    expect screen.contains("WRITE:")
    scraps_in(screen).size
  })
}

// ## Who gets which scraps

test "each player overhears either end of the other's line" {
  expect ever_overheard("Ann", horse_and_soup) == [["... is getting cold"], ["the soup is ..."]]
  expect ever_overheard("Bob", horse_and_soup) == [["... is on fire"], ["my horse is ..."]]
}

test "a player who taught nothing overhears three lines, by any ends and in any order" {
  ends = [
    ["a b c ...", "... b c d"],
    ["e f g h ...", "... h i j k"],
    ["1 2 3 4 5 6 7 ...", "... 6 7 8 9 10 11 12"],
  ]
  heard = ever_overheard("Bob", three_lengths)
  expect heard.size == 8 * 6
  for scraps in heard {
    expect scraps.size == 3 and ends.all(pair => scraps.any(scrap => pair.has(scrap[..])))
  }

  expect ever_overheard("Ann", three_lengths) == [[]]
}

test "an end with a whole lesson inside it is never overheard, but the other end may be" {
  expect ever_overheard("Bob", long_and_short) == [["... on fire again today"]]
  expect ever_overheard("Bob", long_and_short + [("Cy", "on fire again today")])
    == [["... fire again today"], ["on fire again ..."]]
}

test "a line is overheard after its teacher has left, and by a separate draw for each player" {
  var pairs = Set<List<Text>>()
  for seed in 0..60 {
    var game = table_of(["Ann", "Bob", "Cy"], seed: seed)
    _ = game.type_in("Ann", "/start\nmy horse is on fire")
    game.leave("Ann", Clock.monotonic())
    messages = game.teach_all([("Bob", ""), ("Cy", "")])
    pairs.add(scraps_in(seen_by("Bob", messages)) + scraps_in(seen_by("Cy", messages)))
  }

  (start, end) = ("my horse is ...", "... is on fire")
  expect pairs.keys().sorted() == [[end, end], [end, start], [start, end], [start, start]]
}

test "a line gives a player one scrap in a game, and none to those who taught it" {
  line = "my horse is on fire"
  (started, messages) = after_lessons([("Ann", line), ("Bob", line), ("Cy", "")])
  var game = started
  expect scrap_counts(messages) == [0, 0, 1]
  for _ in 0..2 { _ = game.all_pass() }
  expect scrap_counts(game.teach_all([("Ann", line), ("Bob", ""), ("Cy", "")])) == [0, 0, 0]

  expect seen_by("Ann", game.all_pass()).contains("CURTAIN")
  _ = game.type_in("Ann", "/start")
  expect scrap_counts(game.teach_all([("Ann", line), ("Bob", ""), ("Cy", "")])) == [0, 1, 1]
}

test "coming back doesn't buy a second scrap of a line, and being away doesn't cost the first" {
  line = "my horse is on fire"
  var game = table_of(["Ann", "Bob", "Cy"])
  _ = game.type_in("Ann", "/start")
  game.leave("Cy", Clock.monotonic())
  _ = game.teach_all([("Ann", line), ("Bob", "")])
  _ = game.join("Cy")
  _ = game.come_back("Bob", "BOB")
  _ = game.type_in("Ann", "/done")
  _ = game.all_pass()
  expect scrap_counts(game.teach_all([("Ann", line), ("Bob", ""), ("Cy", "")])) == [0, 0, 1]
}

// ## Where they're shown

test "the TEACH line and /help tell of scraps, unless there are none" {
  scrap_count = each(0..6)
  var game = table_of(["Ann", "Bob"], scrap_count: scrap_count)
  privacy = if scrap_count == 0 { "Only the parrot hears." } else { "Bits may be overheard." }
  expect game.reply_to("Ann", "/start").contains("of 4 to 12 words. {privacy}\nIt mixes")

  for help in [game.reply_to("Ann", "/help"), game.come_back("Bob", "Bob")] {
    if scrap_count == 0 {
      expect help.contains("really is the parrot's.\nYou get 2 points")
        and not help.contains("scrap")
    } else {
      expect help.contains(
        "really is the parrot's.\nEach writer overhears up to {scrap_count} scrap"
      )
      expect help.contains("who borrowed what.\nYou get 2 points")
    }
  }
}

test "scraps come between the word list and the WRITE line, and not in the vote" {
  var game = after_lessons(long_and_short).0
  words = "The parrot knows these words:\n  again  fire  horse  is  my  on  today"
  scraps = "You overhear the parrot muttering:\n  ... on fire again today"
  expect game.reply_to("Bob", "").starts_with("\n{words}\n{scraps}\nWRITE: Type one")
  expect game.reply_to("Bob", "/words") == "{words}\n{scraps}"

  _ = game.type_in("Ann", "fire is my horse")
  screen = game.reply_to("Bob", "/done\n")
  expect screen.count("VOTE:") == 2
    and not screen.contains("overhear")
    and not screen.contains("...")
  expect game.reply_to("Bob", "/words") == words
}

test "Enter and /words repeat the same scraps in the same order, even after an entry" {
  (started, messages) =
    after_lessons(if each(true, false) { horse_and_soup } else { three_lengths }, each(0..5))
  var game = started
  for name in ["Ann", "Bob"] {
    for typed in ["", "/words"] {
      expect scraps_in(game.reply_to(name, typed)) == scraps_in(seen_by(name, messages))
    }
  }

  _ = game.type_in("Bob", "is is is\na a a")
  expect scraps_in(game.reply_to("Bob", "/words")) == scraps_in(seen_by("Bob", messages))
}

test "a watcher is shown no scraps, even in a held seat that had some" {
  var game = after_lessons(long_and_short).0
  _ = game.type_in("Bob", "horse on fire again today")
  var shown: List<Text> = [game.come_back("Bob", "Bob")]
  _ = game.join("Di")
  shown.push(seen_by("Di", game.take_messages()))
  for name in ["Bob", "Di"] {
    for typed in ["", "/words", "/done", "fire is my horse"] {
      shown.push(game.reply_to(name, typed))
    }
  }

  for screen in shown {
    expect screen.contains("knows these words")
    expect not screen.contains("You overhear") and not screen.contains("...")
  }
}

// ## In the reveal

test "the reveal shows a scrap that's whole inside its listener's entry, and no other" {
  (entry, is_whole) = each(
    ("horse on fire again today", true),
    ("on fire again today", true),
    ("horse on fire again", false),
  )
  var game = after_lessons(long_and_short).0
  _ = game.type_in("Bob", entry)
  _ = game.type_in("Ann", "/done")
  _ = game.vote_for("Ann", entry)
  screen = game.reply_to("Bob", "/done")
  expect screen.contains("{entry}\n     That was Bob, who fooled Ann (+3).\n{bobs_borrowing}\n")
    == is_whole
  expect screen.count("overheard") == if is_whole { 1 } else { 0 }
  expect screen.contains("SCORES: Bob 3, Ann 0")
}

test "the reveal shows what an author borrowed, even if they've left" {
  var game = after_lessons(long_and_short).0
  _ = game.type_in("Bob", "horse on fire again today")
  game.leave("Bob", Clock.monotonic())
  for name in ["Bob", "Di"][..each(0..3)] { _ = game.join(name) }
  _ = game.type_in("Ann", "/done")
  expect game.reply_to("Ann", "/done")
    .contains("That was Bob, who fooled nobody.\n{bobs_borrowing}\n")
}

test "a shared entry's scraps go author by author, and a teacher borrows nothing" {
  var game = after_lessons([("Cy", "")] + long_and_short).0
  for name in ["Cy", "Bob", "Ann"] { _ = game.type_in(name, "on fire again today") }
  expect seen_by("Ann", game.all_pass()).contains("""
    That was Ann, Bob and Cy, who fooled nobody.
    {bobs_borrowing}
    {bobs_borrowing.replace("Bob", "Cy")}

    """)
}

test "the reveal doesn't show a scrap from an earlier scene" {
  var game = after_lessons(long_and_short + [("Cy", "")]).0
  for _ in 0..2 { _ = game.all_pass() }
  _ = game.teach_all([("Ann", "this cake is a lie"), ("Bob", ""), ("Cy", "")])
  _ = game.type_in("Bob", "on fire again today")
  _ = game.all_pass()
  screen = seen_by("Ann", game.all_pass())
  expect screen.contains("That was Bob") and not screen.contains("overheard")
}
