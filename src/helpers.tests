// What the tests of several modules share.
import ./parrot { Parrot }
import ./words { parse_line }

// Returns a parrot that has been taught these lines, each of which comes with its teacher.
pub fn taught(lessons: [(Str, Str)]) -> Parrot {
  var parrot = Parrot()
  for (teacher, typed) in lessons {
    parrot.learn(teacher, parse_line(typed)) catch _ { panic("the parrot refused a lesson") }
  }

  parrot
}

pub fn pirate_parrot() -> Parrot {
  taught([
    ("Ann", "The captain is asleep again!"),
    ("Bob", "This is a terrible sandwich."),
    ("Cy", "Who ate a terrible map?"),
  ])
}

// Unicode's first two planes have all its capitals and punctuation. The rest are mostly ideographs.
pub fn every_character() -> List<Char> {
  List.filled_by(0x2_0000, code => u32(code)).filter_map(code => Char.of(code))
}

// There's one for each seat. They're as long as a name can be, in bytes, so that notices are too.
pub fn long_name(number: Int) -> Text { "{"𐐀".repeat(19)}{"𐐁𐐂𐐃𐐄𐐅𐐆𐐇𐐈𐐉𐐊".char_list()[number]}" }

// The scraps on a screen, as they're shown, and the screen without them or their heading.
pub data ScrapReading { scraps: List<Text>, rest: Text }

// Scraps have to be indented, below a heading that isn't there without them, and nowhere else.
pub fn read_scraps(screen: Str) -> ScrapReading {
  (above, below) = screen.cut_text("\nYou overhear the parrot muttering:\n")
  var scraps = List<Text>(), rest = Text(above)
  if below is some(text) {
    (rows, prompt) = text.cut_text("\nWRITE:")
    for row in rows.lines() {
      expect row.starts_with("  ... ") != row.ends_with(" ...")
      scraps.push(row.strip_prefix("  ") else panic("a scrap isn't indented"))
    }

    expect not scraps.is_empty()
    if prompt is some(wording) { rest.add("\nWRITE:{wording}") }
  }

  expect not rest.contains("You overhear") and not rest.contains("...")
  ScrapReading { scraps, rest }
}

pub fn scraps_in(screen: Str) -> List<Text> { read_scraps(screen).scraps }

pub fn undotted(scrap: Str) -> Text { scrap.trim_prefix("... ").trim_suffix(" ...") }
