import ../words { show_line }

fn numbered_rows(screen: Str) -> List<Text> {
  screen.lines().filter(row => row.contains(". ")).map(row => Text(row.trim_suffix("   (yours)")))
}

test "a game needs two players, and can't be started twice" {
  var alone = table_of(["Ann"]), pair = table_of(["Ann", "Bob"])
  expect alone.reply_to("Ann", "/start") == "A game needs at least 2 players."
  expect seen_by("Bob", pair.type_in("Ann", "/start")).contains("SCENE 1 OF 2")
  expect pair.reply_to("Bob", "/start") == "A game is already under way."
}

// ## The vote and the reveal

test "a scene has no vote if the parrot is speechless" {
  var game = table_of(["Ann", "Bob", "Cy"])
  _ = game.type_in("Ann", "/start\nha ha ha ha")
  _ = game.all_pass()
  _ = game.type_in("Bob", "ha ha ha")
  expect seen_by("Ann", game.all_pass()).contains("can think of nothing new")
}

test "the reveal names the impostors and the teachers, and gives out the points" {
  var game = ready_to_vote()
  _ = game.vote_for("Ann", "the soup is on fire")
  _ = game.vote_for("Bob", "my soup is cold")
  screen = game.vote_for("Cy", "my soup is cold")
  expect screen.contains("my soup is cold\n     That was Ann, who fooled Bob and Cy (+6).")
  expect screen.contains("getting soup\n     That was Bob, who fooled nobody.")
  expect screen.contains("""
    the soup is on fire
         That was THE PARROT, spotted by Ann (+2).
           "the soup is" <- Bob: the soup is getting cold
           "is on fire" <- Ann: my horse is on fire
    """)
  expect screen.contains("SCORES: Ann 8, Bob 0, Cy 0")
}

test "the reveal has the entries and then the parrot's lines, in the ballot's order" (seed: Int) {
  var game = after_lessons(horse_and_soup, seed).0
  _ = game.type_in("Ann", "my soup is cold")
  ballot = numbered_rows(seen_by("Ann", game.type_in("Bob", "the horse is cold")))[1..]
  entries = ballot.filter(row => ["my soup is cold", "the horse is cold"].has(row[5..]))
  parrots = ballot.filter(row => not entries.has(row))
  expect entries.size == 2 and parrots.size == 2
  expect numbered_rows(seen_by("Ann", game.all_pass())) == entries + parrots
}

// ## Later scenes, and the curtain

test "the parrot's lines come from this scene, though the last has better ones left" {
  var game = ready_to_write()
  _ = game.all_pass()
  _ = game.all_pass()
  _ = game.type_in("Ann", "one two three four")
  _ = game.all_pass()
  _ = game.type_in("Ann", "my soup is cold")
  _ = game.all_pass()
  :voting(ballot) = game.step else panic("there's no vote")
  expect ballot.lines.map(line => show_line(line)).sorted()
    == ["my soup is cold", "one two three", "two three four"]
}

test "the parrot remembers earlier scenes, and the next game starts afresh" {
  var game = ready_to_vote()
  _ = game.vote_for("Ann", "the soup is on fire")
  _ = game.all_pass()
  expect game.step is :between_scenes
  for name in ["Ann", "Bob", "Cy"] { _ = game.type_in(name, "") }
  _ = game.type_in("Cy", "this cake is a lie")
  expect seen_by("Ann", game.all_pass()).contains("cake  cold  fire")
  expect game.reply_to("Ann", each("my soup is cold", "the soup is on fire"))
    .contains("earlier scene")

  ending = seen_by("Ann", game.all_pass())
  expect ending.contains("Nobody wrote a line") and ending.contains("CURTAIN: Ann wins")
  _ = game.type_in("Ann", "/start")
  expect game.parrot.lessons.is_empty() and game.parrot.performed.is_empty()
  ending_again = seen_by("Ann", game.all_pass())
  expect ending_again.contains("Nobody fed the parrot") and ending_again.contains("Ann 0, Bob 0")
}

test "leaders who tie share the win, and nobody wins with no points" {
  var tied = ready_to_vote(1), scoreless = ready_to_vote(1)
  for name in ["Bob", "Cy"] { _ = tied.vote_for(name, "the soup is on fire") }
  expect seen_by("Ann", tied.all_pass()).contains("Bob 2, Cy 2, Ann 0\n=== CURTAIN: Bob and Cy tie")
  expect seen_by("Ann", scoreless.all_pass()).contains("the parrot takes the bow")
}
