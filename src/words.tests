import ./helpers { every_character }

fn tidy(typed: Str) -> Text { show_line(parse_line(typed)) }

expect tidy("  Stop, THIEF!!  That's   my hat... ") == "stop thief that's my hat"
expect tidy("'Yo-ho-ho,' she didn’t say") == "yo ho ho she didn't say"
expect tidy("it''s '''odd'''") == "it s odd"
expect tidy("CAFE\u{301} Привет 42") == "café привет 42"
expect tidy("İyi bir gün") == "iyi bir gün"
expect tidy("pi\u{200b}rate \u{2764}\u{fe0f} \u{301}ship") == "pirate ship"
expect parse_line(each("", " ", "?!", "' '", "\u{301}")).is_empty()

test "a line is shown as single-spaced words, which can be typed back" (typed: Text) {
  shown = tidy(typed)
  expect tidy(shown) == shown
  expect shown == shown.words().list().join(" ")
  for byte in shown.bytes {
    expect byte is 'a'..='z' | '0'..='9' | ' ' | '\'' | 0x80..=0xff
  }
}

test "no capital, in any script, makes a word differ from its lower case" {
  capitals = every_character().filter(c => unicode.is_letter(c) and unicode.lower_char(c) != c)
  expect capitals.size > 1000
  expect capitals.filter(c => tidy("{c}a") != tidy("{unicode.lower_char(c)}a")) == []
  expect capitals.filter(c => tidy(unicode.nfd("{c}a")) != tidy("{c}a")) == []
}

table Apostrophe | text: Str {
  plain          | "'"
  right_quote    | "\u{2019}"
  left_quote     | "\u{2018}"
  acute_accent   | "\u{b4}"
  backtick       | "\u{60}"
  modifier       | "\u{2bc}"
  full_width     | "\u{ff07}"
}

// What can stand beside an apostrophe. How a Σ is lowered depends on its neighbors.
table Filler | text: Str {
  empty      | ""
  letter     | "a"
  sigma      | "AΣ"
  digit      | "7"
  space      | " "
  accent     | "\u{301}"
  invisible  | "\u{200b}"
}

test "a word is the same word, whichever apostrophes it has" (parts: List<(Apostrophe, Filler)>) {
  start = each("", "O")
  mixed = parts.map(((mark, filler)) => "{mark.text}{filler.text}").join("")
  plain = parts.map(((_, filler)) => "'{filler.text}").join("")
  expect tidy("{start}{mixed}") == tidy("{start}{plain}")
}

// Unicode has a second code for ´ and for `, among its Greek accents.
test "a character is an apostrophe just if it's one of those, however it's encoded" {
  marks = Apostrophe.all.map(mark => Text(mark.text))
  misjudged =
    every_character().filter(c => (tidy("a{c}b") == "a'b") != marks.has(unicode.nfc("{c}")))
  expect misjudged == []
}

// This asks Unicode, so it doesn't depend on our own list being complete.
test "every other form of ' or of a curly apostrophe is an apostrophe" {
  missed = every_character()
    .filter(c => ["'", "‘", "’", "ʼ"].has(unicode.nfkc("{c}")[..]) and tidy("a{c}b") != "a'b")
  expect missed == []
}

test "whatever character splits two words gives just the words that a space would" {
  (before, after) = each(("ΦΩΣ", "ΚΑΙ"), ("Α", "Σ"), ("İ'", "\u{338}e"), ("E\u{301}", "\u{345}Σ"))
  spaced = tidy("{before} {after}")
  splitters =
    every_character().filter(c => unicode.is_printable(c) and parse_line("a{c}b").size == 2)
  expect splitters.size > 5000
  expect splitters.filter(c => tidy("{before}{c}{after}") != spaced) == []
}

test "a word doesn't depend on its neighbors" (
  left: List<Filler>,
  right: List<Filler>,
  other: Text,
) {
  (before, after) = (left.map(part => part.text).join(""), right.map(part => part.text).join(""))
  splitter = each(" ", ".", "...", ":", "-", "''", "’`", "^", ".'")
  for (first, second) in [(before, after), (before, other), (other, after)] {
    expect parse_line("{first}{splitter}{second}") == parse_line(first) + parse_line(second)
  }
}

test "a run is made of whole, neighboring words" {
  line = parse_line("the cat sat down")
  expect has_run(line, parse_line(each("the cat", "sat down", "the cat sat down")))
  expect not has_run(
    line,
    parse_line(each("the sat", "cat the", "he cat", "the cat sat down again")),
  )
}
