import random
import ./helpers { pirate_parrot, taught }
import ./words { parse_line, show_line }

fn objection_to(typed: Str) -> Objection? { pirate_parrot().objection(parse_line(typed)) }

expect objection_to("Sandwich, captain? SANDWICH!") is none
expect objection_to("the captain is asleep") is none
expect objection_to(each("the captain", "map ".repeat(13))) == :wrong_length(3)
expect objection_to("the captains ate cake") == :unknown_words(parse_line("captains cake"))
expect objection_to("this is a terrible sandwich") == :repeats_a_lesson
expect objection_to("captain this is a terrible sandwich again") == :repeats_a_lesson

test "a line from an earlier ballot can't be used again, and teaches nothing" {
  var parrot = pirate_parrot()
  line = parse_line("who is the captain")
  parrot.retire([line])
  expect parrot.objection(line) == :already_performed
  expect parrot.trace(line) is none
}

test "the vocabulary is sorted, and has each word once" {
  expect taught([("Ann", "to be or not to be")]).vocabulary() == ["be", "not", "or", "to"]
}

// What a word can be made of, and what that's listed as. Unicode has no single code for ẹ́ or q̃.
// It can take й, ё, が and 한 apart, as it does é, but those aren't Latin or Greek.
const spellings: List<(Str, Str)> = [
  ("a", "a"),
  ("à", "a"),
  ("å", "a"),
  ("ç", "c"),
  ("d'o", "d'o"),
  ("e", "e"),
  ("é", "e"),
  ("ệ", "e"),
  ("ẹ\u{301}", "e"),
  ("q\u{303}", "q"),
  ("z", "z"),
  ("ž", "z"),
  ("ß", "ß"),
  ("ø", "ø"),
  ("ǿ", "ø"),
  ("ı", "ı"),
  ("ł", "ł"),
  ("α", "α"),
  ("ά", "α"),
  ("ᾷ", "α"),
  ("ΐ", "ι"),
  ("ς", "ς"),
  ("σ", "σ"),
  ("ώ", "ω"),
  ("е", "е"),
  ("и", "и"),
  ("й", "й"),
  ("ё", "ё"),
  ("є", "є"),
  ("क", "क"),
  ("कि", "कि"),
  ("か", "か"),
  ("が", "が"),
  ("中", "中"),
  ("한", "한"),
  ("7", "7"),
]

test "words are listed by their plain letters, and then by their codes" (seed: Int) {
  var rng = random.new(seed)
  words = List.filled_by(60, _ => {
    parts = List.filled_by(1 + rng.below(3), _ => spellings[rng.below(spellings.size)])
    (parts.map(((_, plain)) => plain).join(""), parts.map(((typed, _)) => typed).join(""))
  })

  lines = words.chunks(12).map(line => line.map(((_, typed)) => typed).join(" "))
  expect taught(lines.map(line => ("Ann", line[..]))).vocabulary()
    == Set.of(words).keys().sorted().map(((_, typed)) => typed)
}

fn credits(typed: Str) -> List<Text>? {
  phrases = try pirate_parrot().trace(parse_line(typed))
  phrases.map(phrase => "{phrase.lesson.teacher}: {show_line(phrase.words)}")
}

expect credits("the captain is a terrible map")
  == ["Ann: the captain is", "Bob: is a terrible", "Cy: terrible map"]

expect credits("a terrible map") == ["Cy: a terrible map"]
expect credits("a terrible") == ["Bob: a terrible"]

// The end of one lesson and the start of the next were never neighbors.
expect credits("asleep again this is") is none
