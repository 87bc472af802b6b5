const back_notice =
  "You're only watching until this scene ends. Anything you handed in still counts."

// ## Leaving

test "the table doesn't wait for a player who has left, and frees their seat when the game ends" {
  var game = ready_to_vote()
  for name in ["Ann", "Bob"] { _ = game.type_in(name, "/done") }
  game.leave("Cy", Clock.monotonic())
  expect seen_by("Ann", game.take_messages()).contains("THE REVEAL")
  game.leave("Bob", Clock.monotonic())
  expect game.reply_to("Ann", "").contains("too few players")
  expect game.seats.map(seat => seat.name) == ["Ann"]
}

test "an absent player's points for the last scene count at the curtain" {
  var game = ready_to_vote(1)
  game.leave("Ann", Clock.monotonic())
  _ = game.vote_for("Bob", "my soup is cold")
  expect game.reply_to("Cy", "/done").contains("SCORES: Ann 3, Bob 0, Cy 0\n=== CURTAIN: Ann wins")
}

test "a scene with only watchers left runs to its end, and retires its ballot" {
  var game = ready_to_write()
  _ = game.type_in("Ann", "my soup is cold")
  for name in ["Di", "Ed"] { _ = game.join(name) }
  for name in ["Ann", "Bob", "Cy"] { game.leave(name, Clock.monotonic()) }
  expect seen_by("Di", game.take_messages()).contains("That was Ann, who fooled nobody.")
  expect game.parrot.performed.size == 3
  _ = game.type_in("Di", "")
  expect game.reply_to("Ed", "").contains("SCENE 2 OF 2")
}

// ## Coming back

test "a player who comes back during the teaching plays that scene" {
  var game = table_of(["Ann", "Bob", "Cy"])
  _ = game.type_in("Ann", "/start\nmy horse is on fire")
  _ = game.type_in("Bob", "the soup is getting cold")
  expect game.come_back("Bob", "Bob").contains("TEACH: Type 2 lines")
  _ = game.all_pass()
  expect game.reply_to("Bob", "the horse is cold").starts_with("Your entry is")
  _ = game.all_pass()
  expect game.vote_for("Bob", "the soup is on fire").starts_with("You voted for")
}

test "leaving and coming back doesn't buy more lessons" {
  var game = table_of(["Ann", "Bob"])
  _ = game.type_in("Ann", "/start\na b c d\na b c e\na b c f")
  game.leave("Ann", Clock.monotonic())
  _ = game.join("ann")
  expect game.reply_to("Ann", "a b c g").ends_with("has had enough from you for this scene.")
}

test "whoever takes a seat during the writing can't replace its entry, and plays the next scene" {
  var game = ready_to_write()
  _ = game.type_in("Bob", "the horse is cold")
  expect game.come_back("Bob", "Bob").ends_with(back_notice)
  answer = game.reply_to("Bob", "cold cold cold")
  expect answer.contains("cold  fire  getting") and answer.ends_with(back_notice)
  _ = game.type_in("Ann", "my soup is cold")
  messages = game.type_in("Cy", "/done")
  for name in ["Ann", "Bob", "Cy"] {
    ballot = seen_by(name, messages)
    expect ballot.lines().any(row => row.ends_with(". the horse is cold"))
    expect not ballot.contains("cold cold cold")
  }

  _ = game.vote_for("Cy", "the horse is cold")
  expect game.reply_to("Ann", "/done").contains("SCORES: Bob 3, Ann 0, Cy 0")

  for name in ["Ann", "Bob", "Cy"] { _ = game.type_in(name, "") }
  expect game.reply_to("Bob", "this cake is a lie").starts_with("Squawk!")
  _ = game.all_pass()
  expect game.reply_to("Bob", "my cake is soup").starts_with("Your entry is")
  _ = game.all_pass()
  expect game.reply_to("Bob", "").contains("my cake is soup   (yours)")
  expect game.vote_for("Bob", "this cake is on fire").starts_with("You voted for")
  expect seen_by("Ann", game.all_pass()).contains("SCORES: Bob 5, Ann 0, Cy 0")
}

test "a player who comes back keeps their entry and score, but only watches the vote" {
  var game = ready_to_vote()
  game.leave("Ann", Clock.monotonic())
  _ = game.vote_for("Bob", "my soup is cold")
  expect game.join("ANN") == "Ann"
  expect seen_by("Ann", game.take_messages()).contains(". my soup is cold\n")
  expect game.vote_for("Ann", "my soup is cold").ends_with(back_notice)
  expect game.reply_to("Cy", "/done").contains("SCORES: Ann 3")
}

test "a player who comes back between scenes plays the next one" {
  var game = ready_to_vote()
  _ = game.all_pass()
  expect game.come_back("Bob", "Bob").ends_with("ready for the next scene.")
  _ = game.all_pass()
  expect game.reply_to("Bob", "this cake is a lie").starts_with("Squawk!")
}

// ## Watching

test "a newcomer is told why they're watching, and is back in a held seat if they return" {
  var game = if each(true, false) { ready_to_write() } else { ready_to_vote() }
  expect game.come_back("Cy", "Di")
    .ends_with("You're only watching this scene, since it began without you.")
  expect game.come_back("Di", "Di").ends_with(back_notice)
}

test "a watcher isn't told to type, and a player still is" {
  new_notice = "You're only watching this scene, since it began without you."
  var game = table_of(["Ann", "Bob"], scrap_count: 0)
  _ = game.type_in("Ann", "/start\na b c d")
  _ = game.all_pass()
  words = "\nThe parrot knows these words:\n  a  b  c  d"
  writing = "{words}\nWRITE: The players are writing their lines.\n{new_notice}"
  _ = game.join("Cy")
  expect seen_by("Cy", game.take_messages()).ends_with(writing)
  expect game.reply_to("Cy", "") == writing
  expect game.reply_to("Ann", "")
    == "{words}\nWRITE: Type one new line of 3 to 12 of those words, to pass as the parrot's."

  _ = game.type_in("Ann", "d c b")
  messages = game.type_in("Bob", "/done")
  heading = "\nVOTE: Some of these really are the parrot's."
  ballot = seen_by("Bob", messages).strip_prefix("{heading} Type the number of one.\n")
    else panic("a player wasn't asked to vote")
  expect ballot.contains(". d c b")
  expect seen_by("Cy", messages) == "{heading}\n{ballot}\n{new_notice}"
  expect game.reply_to("Cy", "") == "{heading}\n{ballot}\n{new_notice}"
  expect game.come_back("Bob", "Bob").ends_with("{heading}\n{ballot}\n{back_notice}")
  expect game.reply_to("Ann", "").starts_with("{heading} Type the number of one.\n")
}

// ## Changing seats to cheat

test "an author can't come back under a new name to vote, but plays from the next scene" {
  var game = ready_to_vote()
  game.leave("Ann", Clock.monotonic())
  _ = game.join("Nan")
  expect game.vote_for("Nan", "my soup is cold").contains("You're only watching")
  _ = game.type_in("Bob", "/done")
  expect game.reply_to("Cy", "/done").contains("That was Ann, who fooled nobody.")
  for name in ["Bob", "Cy", "Nan"] { _ = game.type_in(name, "") }
  expect game.reply_to("Nan", "here I am again").starts_with("Squawk!")
}

test "an author can't vote for their entry from a seat that they left before the writing" {
  var game = table_of(["Nan", "Bob", "Cy"])
  _ = game.type_in("Nan", "/start")
  _ = game.come_back("Nan", "Ann")
  _ = game.type_in("Ann", "my horse is on fire")
  _ = game.type_in("Bob", "the soup is getting cold")
  _ = game.all_pass()
  _ = game.type_in("Ann", "my soup is cold")
  for name in ["Bob", "Cy"] { _ = game.type_in(name, "/done") }
  _ = game.come_back("Ann", "Nan")
  expect game.vote_for("Nan", "my soup is cold").ends_with(back_notice)
  _ = game.type_in("Bob", "/done")
  expect game.reply_to("Cy", "/done").contains("That was Ann, who fooled nobody.")
}

// Nan and Ann are held seats, and Di is a new one. The cheat may also stay where they are.
fn Game.change_seats(edit self, name: Str) -> Text {
  new_name = each("", "Nan", "Ann", "Di")
  if new_name == "" { return name }
  _ = @come_back(name, new_name)
  new_name
}

test "with one connection, nobody can vote for their own entry, whatever names they give" {
  var game = table_of(["Nan", "Bob", "Cy"]), mine = List<Text>()
  _ = game.type_in("Bob", "/start\nmy horse is on fire\nthe soup is getting cold")
  _ = game.come_back("Nan", "Ann")
  var name = game.change_seats("Ann")
  for player in [name, "Bob", "Cy"] { _ = game.type_in(player, "/done") }

  for line in ["my soup is cold", "cold cold cold"] {
    name = game.change_seats(name)
    if game.reply_to(name, line).starts_with("Your entry is") { mine.push(line) }
  }

  _ = game.type_in("Bob", "the horse is cold")
  _ = game.type_in("Cy", "/done")
  name = game.change_seats(name)
  :voting(ballot) = game.step else panic("there's no vote")
  for line in mine.filter(line => ballot.lines.has(parse_line(line))) {
    expect not game.vote_for(name, line).starts_with("You voted for")
  }
}
