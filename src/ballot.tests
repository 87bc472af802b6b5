import ./helpers { pirate_parrot, taught }
import ./words { parse_line }

fn ballot_of(written: [(Str, Str)], seed: Int = 1, parrot: Parrot = pirate_parrot()) -> Ballot? {
  var entries = Entries(), rng = random.new(seed)
  for (author, typed) in written {
    entries.submit(parrot, author, parse_line(typed)) catch _ { panic("an entry was refused") }
  }

  Ballot.draw_up(parrot, parrot.lessons, entries, edit rng)
}

fn Ballot.number_of(self, typed: Str) -> Int {
  1 + (@lines.find(parse_line(typed)) else panic("it isn't on the ballot"))
}

fn Ballot.a_parrot_number(self) -> Int {
  1 + (@lines.find_where(line => @is_parrots(line)) else panic("the parrot has no line"))
}

test "spotting the parrot is worth 2, each player fooled 3, and only a last vote counts" {
  var ballot = ballot_of([("Ann", "who is asleep"), ("Bob", "map map map")]) else panic("no ballot")
  ballot.vote("Ann", ballot.a_parrot_number())
  ballot.vote("Bob", ballot.number_of("who is asleep"))
  ballot.vote("Cy", ballot.number_of("map map map"))
  ballot.vote("Cy", ballot.number_of("who is asleep"))
  expect ballot.vote("Cy", each(Int.min_value(), 0, 5)) fails :no_such_line
  expect [ballot.points("Ann"), ballot.points("Bob"), ballot.points("Cy")] == [8, 0, 0]
}

test "two who write the same line share one place, and neither can vote for it" {
  var ballot =
    ballot_of([("Bob", "Who is asleep?"), ("Ann", "who is ASLEEP")]) else panic("no ballot")
  number = ballot.number_of("who is asleep")
  expect ballot.lines.size == 3
  expect ballot.authors(ballot.lines[number - 1]) == ["Ann", "Bob"]
  expect ballot.vote(each("Ann", "Bob"), number) fails :own_entry
  ballot.vote("Cy", number)
  expect ballot.points("Ann") == 3 and ballot.points("Bob") == 3
}

test "a line's place on the ballot says nothing about who wrote it" {
  var counts = [0; 4]
  for seed in 0..200 {
    ballot =
      ballot_of([("Ann", "who is asleep"), ("Bob", "map map map")], seed) else panic("no ballot")
    counts[ballot.number_of("who is asleep") - 1] += 1
  }

  expect counts.all(count => 30 <= count <= 70)
}

test "the parrot adds two lines, or three to six different entries" {
  (different, parrots) = each((5, 2), (6, 3))
  names = List.filled_by(7, at => "p{at}")
  lines = List.filled_by(7, at => "map ".repeat(3 + at % different))
  ballot =
    ballot_of(List.filled_by(7, at => (names[at][..], lines[at][..]))) else panic("no ballot")
  expect ballot.lines.count(line => ballot.is_parrots(line)) == parrots
  expect ballot.lines.size == different + parrots
}

test "there's no ballot if the players took all that the parrot could say" {
  parrot = taught([("Ann", "ha ha ha ha")])
  expect ballot_of([("Bob", "ha ha ha")], parrot: parrot) is none
}
