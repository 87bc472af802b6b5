import ./helpers { pirate_parrot, taught }
import ./words { parse_line, show_line }

fn objection_to(typed: Str) -> Objection? { pirate_parrot().objection(parse_line(typed)) }

expect objection_to("Sandwich, captain? SANDWICH!") is none
expect objection_to("the captain is asleep") is none
expect objection_to(each("the captain", "map ".repeat(13))) == :wrong_length(3)
expect objection_to("the captains ate cake") == :unknown_words(parse_line("captains cake"))
expect objection_to("this is a terrible sandwich") == :repeats_a_lesson
expect objection_to("captain this is a terrible sandwich again") == :repeats_a_lesson

test "a line from an earlier ballot can't be used again, and teaches nothing" {
  var parrot = pirate_parrot()
  line = parse_line("who is the captain")
  parrot.retire([line])
  expect parrot.objection(line) == :already_performed
  expect parrot.trace(line) is none
}

test "the vocabulary is sorted, and has each word once" {
  expect taught([("Ann", "to be or not to be")]).vocabulary() == ["be", "not", "or", "to"]
}

fn credits(typed: Str) -> List<Text>? {
  phrases = try pirate_parrot().trace(parse_line(typed))
  phrases.map(phrase => "{phrase.lesson.teacher}: {show_line(phrase.words)}")
}

expect credits("the captain is a terrible map")
  == ["Ann: the captain is", "Bob: is a terrible", "Cy: terrible map"]

expect credits("a terrible map") == ["Cy: a terrible map"]
expect credits("a terrible") == ["Bob: a terrible"]

// The end of one lesson and the start of the next were never neighbors.
expect credits("asleep again this is") is none
