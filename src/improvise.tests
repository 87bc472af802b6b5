import ./helpers { pirate_parrot, taught }
import ./words { parse_line, show_line }

fn attempts(parrot: Parrot, entries: [Str], count: Size, seed: Int) -> List<Text> {
  var rng = random.new(seed)
  lines = entries.map(entry => parse_line(entry))
  improvise(parrot, parrot.lessons, lines, count, edit rng).map(line => show_line(line))
}

test "the parrot crosses from one teacher to another, and finishes its sentence" (seed: Int) {
  parrot = taught([("Ann", "my horse is on fire"), ("Bob", "the soup is getting cold")])
  expect attempts(parrot, [], 2, seed).sorted()
    == ["my horse is getting cold", "the soup is on fire"]
}

test "it matches the length of the players' entries" (seed: Int) {
  expect attempts(pirate_parrot(), ["who ate the map"], 1, seed)[0].words().count() == 4
  expect attempts(pirate_parrot(), ["who ate the terrible captain again"], 1, seed)[0]
      .words()
      .count()
    == 6
}

test "with nothing to cross, it says part of a line, unless the players got there first" (
  seed: Int,
) {
  parrot = taught([("Ann", "one two three four")])
  expect attempts(parrot, [], 3, seed).sorted() == ["one two three", "two three four"]
  expect attempts(parrot, ["one two three"], 3, seed) == ["two three four"]
  expect attempts(parrot, ["one two three", "two three four"], 3, seed).is_empty()
}

test "it stays with the scene, though an old one begins with the same word" (seed: Int) {
  parrot = taught([
    ("Ann", "the plank is too short"),
    ("Bob", "my shark is very angry"),
    ("Cy", "the goose was found guilty"),
    ("Ann", "our queen was in there"),
  ])
  var rng = random.new(seed)
  lines = improvise(parrot, parrot.lessons[2..], [], 2, edit rng).map(line => show_line(line))
  expect lines.sorted() == ["our queen was found guilty", "the goose was in there"]
}

// With this seed, a search that was wholly random missed the second line.
expect attempts(taught([("Ann", "one two three four")]), [], 3, 1835862355794).size == 2

expect attempts(taught([("Ann", "ha ha ha ha")]), [], 3, 1) == ["ha ha ha"]
expect attempts(Parrot(), [], 3, 1).is_empty()

type Token = a | b | c | d | e | f
type Typed = List<Token> where 4 <= it.size <= 12

// This searches the text, so it shares nothing with the code's own search for runs of words.
test "whatever it's taught, it speaks, and the trace spells out its line" (
  first: Typed,
  more: [Typed],
  seed: Int,
) {
  texts = ([first] + more).map(tokens => tokens.map(token => token.name).join(" "))
  parrot = taught(texts.map(text => ("Ann", text[..])))
  lines = attempts(parrot, [], 3, seed)
  expect not lines.is_empty()
  for line in lines {
    expect not texts.any(text => line.contains(text))
    var spelled = line[..1].repeat(1)
    for phrase in parrot.trace(parse_line(line)) else [] {
      run = show_line(phrase.words)
      expect show_line(phrase.lesson.line).contains(run) and spelled.ends_with(run[..1])
      spelled.add(run[1..])
    }

    expect spelled == line
  }
}
