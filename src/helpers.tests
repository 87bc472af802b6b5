// What the tests of several modules share.
import ./parrot { Parrot }
import ./words { parse_line }

// Returns a parrot that has been taught these lines, each of which comes with its teacher.
pub fn taught(lessons: [(Str, Str)]) -> Parrot {
  var parrot = Parrot()
  for (teacher, typed) in lessons {
    parrot.learn(teacher, parse_line(typed)) catch _ { panic("the parrot refused a lesson") }
  }

  parrot
}

pub fn pirate_parrot() -> Parrot {
  taught([
    ("Ann", "The captain is asleep again!"),
    ("Bob", "This is a terrible sandwich."),
    ("Cy", "Who ate a terrible map?"),
  ])
}

// Unicode's first two planes have all its capitals and punctuation. The rest are mostly ideographs.
pub fn every_character() -> List<Char> {
  List.filled_by(0x2_0000, code => u32(code)).filter_map(code => Char.of(code))
}

// There's one for each seat. They're as long as a name can be, in bytes, so that notices are too.
pub fn long_name(number: Int) -> Text { "{"𐐀".repeat(19)}{"𐐁𐐂𐐃𐐄𐐅𐐆𐐇𐐈𐐉𐐊".char_list()[number]}" }
