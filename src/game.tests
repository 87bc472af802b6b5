import ./commands { parse_command }

fn table_of(names: [Str], scene_count: SceneCount = 2) -> Game {
  var game = Game(Settings { scene_count }, 1)
  for name in names {
    _ = game.join(name) catch _ { panic("a seat was refused") }
  }

  _ = game.take_messages()
  game
}

// Has a player type some lines, and returns what everyone is told in response.
fn Game.type_in(edit self, name: Str, typed: Str) -> List<Message> {
  for line in typed.split('\n') { @act(name, parse_command(line)) }
  @take_messages()
}

fn seen_by(name: Str, messages: [Message]) -> Text {
  messages.filter(message => message.to == name).map(message => message.text).join("\n")
}

fn Game.reply_to(edit self, name: Str, typed: Str) -> Text { seen_by(name, @type_in(name, typed)) }

// The parrot's only lifelike lines are "my horse is getting cold" and "the soup is on fire".
fn ready_to_write(scene_count: SceneCount = 2) -> Game {
  var game = table_of(["Ann", "Bob", "Cy"], scene_count)
  _ = game.type_in("Ann", "/start\nMy horse is on fire!\n/done")
  _ = game.type_in("Bob", "The soup is getting cold.\n/done")
  _ = game.type_in("Cy", "/done")
  game
}

test "a game needs two players, and can't be started twice" {
  var alone = table_of(["Ann"]), pair = table_of(["Ann", "Bob"])
  expect alone.reply_to("Ann", "/start") == "A game needs at least 2 players."
  expect seen_by("Bob", pair.type_in("Ann", "/start")).contains("SCENE 1 OF 2")
  expect pair.reply_to("Bob", "/start") == "A game is already under way."
}

test "each player teaches three lines in secret, and then everyone sees the words" {
  var game = table_of(["Ann", "Bob"])
  _ = game.type_in("Ann", "/start")
  expect game.reply_to("Ann", "much too short") == "That needs to be 4 to 12 words long. Try again."
  expect game.reply_to("Ann", "D, c, b, a!") == "Squawk! \"d c b a\" (1 of 3)"
  expect seen_by("Bob", game.type_in("Ann", "a b c e\na b c f")) == "Ann is done. Waiting for Bob."
  expect game.reply_to("Ann", "a b c g") == "The parrot has had enough from you for this scene."
  expect game.reply_to("Bob", "/words").contains("keeps its words to itself")
  expect game.reply_to("Bob", "/done").contains("these words:\n  a  b  c  d  e  f\nWRITE")
}

test "an entry is held to the parrot's words and punctuation, and the others don't see it" {
  var game = ready_to_write()
  expect game.reply_to("Ann", "my goat is cold").starts_with("The parrot has never heard: goat.")
  expect game.reply_to("Ann", "the soup is getting cold").contains("whole taught line")

  messages = game.type_in("Ann", "My SOUP... is cold?!")
  expect seen_by("Ann", messages).starts_with("Your entry is \"my soup is cold\".")
  expect seen_by("Bob", messages) == "Ann is done. Waiting for Bob, Cy."
  expect seen_by("Bob", game.type_in("Ann", "my horse is soup")) == ""
}
