import ./parrot { Parrot }
import ./words { parse_line }

// Returns a parrot that has been taught these lines, each of which comes with its teacher.
pub fn taught(lessons: [(Str, Str)]) -> Parrot {
  var parrot = Parrot()
  for (teacher, typed) in lessons {
    parrot.learn(teacher, parse_line(typed)) catch _ { panic("the parrot refused a lesson") }
  }

  parrot
}

pub fn pirate_parrot() -> Parrot {
  taught([
    ("Ann", "The captain is asleep again!"),
    ("Bob", "This is a terrible sandwich."),
    ("Cy", "Who ate a terrible map?"),
  ])
}
