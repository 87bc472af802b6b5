import ./helpers { taught }
import ./words { parse_line, show_line }

// Deals to Zed from the lessons that follow the first `earlier`, and returns his scraps' words.
fn Overheard.deal_to_zed(
  edit self,
  typed: [(Str, Str)],
  seed: Int,
  count: ScrapCount = 3,
  earlier: Size = 0,
) -> List<Text> {
  lessons = taught(typed).lessons
  var rng = random.new(seed)
  @deal(lessons, earlier, ["Zed"], count, edit rng)
  @scraps_of("Zed").map(scrap => show_line(scrap.words))
}

// Counts what Zed overhears in 600 games.
fn tally(typed: [(Str, Str)], count: ScrapCount = 3, earlier: Size = 0) -> Map<Text, Int> {
  var counts = Map<Text, Int>()
  for seed in 0..600 {
    var overheard = Overheard()
    counts.increment(overheard.deal_to_zed(typed, seed, count, earlier).join(", "))
  }

  counts
}

fn outcomes(typed: [(Str, Str)], earlier: Size = 0) -> List<Text> {
  tally(typed, earlier: earlier).keys().sorted()
}

// A scrap is either end of a line, with half its words, rounded down, plus one.
expect outcomes([("Ann", "a b c d")]) == ["a b c", "b c d"]
expect outcomes([("Ann", "a b c d e")]) == ["a b c", "c d e"]
expect outcomes([("Ann", "a b c d e f")]) == ["a b c d", "c d e f"]

// A line gives one scrap however often it's taught, and none to anyone who ever taught it.
expect outcomes([("Ann", "a b c d"), ("Bob", "a b c d"), ("Ann", "a b c d")]) == ["a b c", "b c d"]
expect outcomes([("Ann", "a b c d"), ("Zed", "a b c d")]) == [""]
expect outcomes([("Zed", "a b c d"), ("Ann", "a b c d")], earlier: 1) == [""]

// An earlier scene's line gives no scrap, and no scrap may have it inside, even in the middle.
expect outcomes([("Ann", "b c d e"), ("Bob", "a b c d e f g h i j")], earlier: 1) == ["e f g h i j"]

test "no two scraps have the same words, even from opposite ends" {
  expect outcomes([("Ann", "a a a a"), ("Bob", "a a a a a")]) == ["a a a"]
  expect outcomes([("Ann", "a b c d"), ("Bob", "b c d e")]) == [
    "a b c, b c d", "a b c, c d e", "b c d, a b c", "b c d, c d e", "c d e, a b c", "c d e, b c d",
  ]
}

test "a line that has given a scrap gives no other, but one that was passed over still can" {
  first = [("Ann", "a b c d"), ("Ann", "e f g h")]
  seed = each(0..10)
  var overheard = Overheard()
  [heard] = overheard.deal_to_zed(first, seed, count: 1) else panic("Zed was due one scrap")
  again = [("Ann", "a b c d"), ("Ann", "e f g h"), ("Bob", "a b c d"), ("Bob", "e f g h")]
  [next] = overheard.deal_to_zed(again, seed, earlier: 2) else panic("one line was left")
  expect heard.contains("b c") != next.contains("b c")
  expect overheard.deal_to_zed(again, seed, earlier: 2) == []
}

test "a line is no likelier for being taught twice, or for having both its ends to give" {
  lessons = [("Zed", "e f g h"), ("Ann", "a b c d"), ("Bob", "a b c d"), ("Cy", "e f g h i j")]
  counts = tally(lessons, count: 1)
  expect counts.keys().sorted() == ["a b c", "b c d", "g h i j"]
  expect 260 <= (counts.get("g h i j") else 0) <= 340
  expect 115 <= (counts.get(each("a b c", "b c d")) else 0) <= 185
}

test "a scrap's source is whoever first taught its line in this scene" {
  var overheard = Overheard()
  _ = overheard.deal_to_zed(
    [("Ann", "a b c d"), ("Cy", "a b c d"), ("Bob", "a b c d")],
    each(0..10),
    earlier: 1,
  )
  expect overheard.quotes_of("Zed").map(quote => quote.source.teacher) == ["Cy"]
}

// Zed has these scraps, in this order.
fn borrowings(scraps: [Str], entry: Str) -> List<Text> {
  quotes = scraps.map(typed => Quote {
    scrap: Scrap { words: parse_line(typed), side: :start },
    source: Lesson { teacher: "Ann", line: parse_line("{typed} y z") },
  })

  overheard = Overheard { latest: Map.of_pairs([(Text("Zed"), quotes)]) }
  expect overheard.borrowed("Ann", parse_line(entry)) == []
  overheard.borrowed("Zed", parse_line(entry)).map(quote => show_line(quote.scrap.words))
}

expect borrowings(["a b c"], "a b c") == ["a b c"]
expect borrowings(["a b c"], each("x a b", "a b x c", "a b cd", "c b a")) == []

// Each is listed once, by where it first begins, and then by its length.
expect borrowings(["d e f", "a b c"], "a b c d e f a b c") == ["a b c", "d e f"]
expect borrowings(["b c d", "a b c d e", "a b c"], "a b c d e") == ["a b c", "a b c d e", "b c d"]
