import ./commands { parse_command }
import ./words { show_line }

fn table_of(
  names: [Str],
  scene_count: SceneCount = 2,
  scrap_count: ScrapCount = 3,
  seed: Int = 1,
) -> Game {
  var game = Game(Settings { scene_count, step_time: 60s, scrap_count }, seed)
  for name in names {
    _ = game.join(name) catch _ { panic("a seat was refused") }
  }

  _ = game.take_messages()
  game
}

// Has a player type some lines, and returns what everyone is told in response.
fn Game.type_in(edit self, name: Str, typed: Str) -> List<Message> {
  for line in typed.split('\n') { @act(name, parse_command(line), Clock.monotonic()) }
  @take_messages()
}

fn seen_by(name: Str, messages: [Message]) -> Text {
  messages.filter(message => message.to == name).map(message => message.text).join("\n")
}

fn Game.reply_to(edit self, name: Str, typed: Str) -> Text { seen_by(name, @type_in(name, typed)) }

// The parrot's only lifelike lines are "my horse is getting cold" and "the soup is on fire".
fn ready_to_write(scene_count: SceneCount = 2) -> Game {
  var game = table_of(["Ann", "Bob", "Cy"], scene_count)
  _ = game.type_in("Ann", "/start\nMy horse is on fire!\n/done")
  _ = game.type_in("Bob", "The soup is getting cold.\n/done")
  _ = game.type_in("Cy", "/done")
  game
}

test "a game needs two players, and can't be started twice" {
  var alone = table_of(["Ann"]), pair = table_of(["Ann", "Bob"])
  expect alone.reply_to("Ann", "/start") == "A game needs at least 2 players."
  expect seen_by("Bob", pair.type_in("Ann", "/start")).contains("SCENE 1 OF 2")
  expect pair.reply_to("Bob", "/start") == "A game is already under way."
}

test "each player teaches three lines in secret, and then everyone sees the words" {
  var game = table_of(["Ann", "Bob"], scrap_count: 0)
  _ = game.type_in("Ann", "/start")
  expect game.reply_to("Ann", "much too short") == "That needs to be 4 to 12 words long. Try again."
  expect game.reply_to("Ann", "D, c, b, a!") == "Squawk! \"d c b a\" (1 of 3)"
  expect seen_by("Bob", game.type_in("Ann", "a b c e\na b c f")) == "Ann is done. Waiting for Bob."
  expect game.reply_to("Ann", "a b c g") == "The parrot has had enough from you for this scene."
  expect game.reply_to("Bob", "/words").contains("keeps its words to itself")
  expect game.reply_to("Bob", "/done").contains("these words:\n  a  b  c  d  e  f\nWRITE")
}

test "an entry is held to the parrot's words and punctuation, and the others don't see it" {
  var game = ready_to_write()
  expect game.reply_to("Ann", "my goat is cold").starts_with("The parrot has never heard: goat.")
  expect game.reply_to("Ann", "the soup is getting cold").contains("whole taught line")

  messages = game.type_in("Ann", "My SOUP... is cold?!")
  expect seen_by("Ann", messages).starts_with("Your entry is \"my soup is cold\".")
  expect seen_by("Bob", messages) == "Ann is done. Waiting for Bob, Cy."
  expect seen_by("Bob", game.type_in("Ann", "my horse is soup")) == ""
}

test "lessons and entries have the same words, whichever keyboard they're typed on" {
  var game = table_of(["Ann", "Bob"], scrap_count: 0)
  _ = game.type_in("Ann", "/start")
  expect game.reply_to("Ann", "I don´t like ‘wet’ soup")
    == "Squawk! \"i don't like wet soup\" (1 of 3)"
  expect game.reply_to("Bob", "we donʼt want `dry` toast")
    == "Squawk! \"we don't want dry toast\" (1 of 3)"
  _ = game.type_in("Ann", "/done")
  expect game.reply_to("Bob", "/done")
    .contains("words:\n  don't  dry  i  like  soup  toast  want  we  wet\nWRITE")
  expect game.reply_to("Ann", "We don‘t like toast")
    .starts_with("Your entry is \"we don't like toast\".")
}

test "a full-width apostrophe doesn't split a word" {
  var game = ready_to_teach()
  expect game.reply_to("Ann", "we don＇t want ＇wet＇ soup")
    == `Squawk! "we don't want wet soup" (1 of 3)`
  _ = game.all_pass()
  expect game.reply_to("Bob", "don't want we").starts_with(`Your entry is "don't want we".`)
}

test "punctuation after a Greek word in capitals doesn't change it" {
  var game = ready_to_teach()
  for (name, typed) in [("Ann", "ΤΟ ΦΩΣ...ΚΑΙ ΤΟ ΝΕΡΟ"), ("Bob", "ΤΟ ΦΩΣ:ΚΑΙ ΤΟ ΝΕΡΟ")] {
    expect game.reply_to(name, typed) == `Squawk! "το φως και το νερο" (1 of 3)`
  }

  expect words_in(seen_by("Bob", game.all_pass())) == "και νερο το φως"
  expect game.reply_to("Bob", "ΝΕΡΟ ΚΑΙ ΦΩΣ").starts_with(`Your entry is "νερο και φως".`)
}

test "an accented word is listed by its plain letters, but is still a different word" {
  var game = ready_to_teach()
  _ = game.type_in("Ann", "un éclair à la vanille\noù est la côte")
  _ = game.type_in("Bob", "le zèbre est à moi\nou a la cote")
  expect words_in(seen_by("Bob", game.all_pass()))
    == "a à cote côte éclair est la le moi ou où un vanille zèbre"
  expect game.reply_to("Bob", "un eclair est").starts_with("The parrot has never heard: eclair.")
}

fn ready_to_vote(scene_count: SceneCount = 2) -> Game {
  var game = ready_to_write(scene_count)
  _ = game.type_in("Ann", "my soup is cold")
  _ = game.type_in("Bob", "the horse is getting soup")
  _ = game.type_in("Cy", "/done")
  game
}

// Votes for a line by its words, and returns what the voter sees.
fn Game.vote_for(edit self, name: Str, line: Str) -> Text {
  :voting(ballot) = @step else panic("there's no vote")
  number = 1 + (ballot.lines.find(parse_line(line)) else panic("it isn't on the ballot"))
  @reply_to(name, "{number}")
}

test "everyone sees the same ballot, with only their own entry marked" {
  var game = ready_to_vote()
  bobs = game.reply_to("Bob", "")
  expect bobs.contains("the horse is getting soup   (yours)")
  expect bobs.replace("   (yours)", "") == game.reply_to("Cy", "")
  expect game.vote_for("Bob", "the horse is getting soup").contains("can't vote for your own")
  expect game.reply_to("Bob", each("0", "5", "two", "9".repeat(30)))
    == "Type the number of a line, from 1 to 4."
}

test "the reveal names the impostors and the teachers, and gives out the points" {
  var game = ready_to_vote()
  _ = game.vote_for("Ann", "the soup is on fire")
  _ = game.vote_for("Bob", "my soup is cold")
  screen = game.vote_for("Cy", "my soup is cold")
  expect screen.contains("my soup is cold\n     That was Ann, who fooled Bob and Cy (+6).")
  expect screen.contains("getting soup\n     That was Bob, who fooled nobody.")
  expect screen.contains("""
    the soup is on fire
         That was THE PARROT, spotted by Ann (+2).
           "the soup is" <- Bob: the soup is getting cold
           "is on fire" <- Ann: my horse is on fire
    """)
  expect screen.contains("SCORES: Ann 8, Bob 0, Cy 0")
}

// Has everyone who's present type /done, and returns what they're told at the end. Ann goes last,
// so if she was already done, she passes the next step.
fn Game.all_pass(edit self) -> List<Message> {
  for name in @present().filter(name => name != "Ann") { _ = @type_in(name, "/done") }
  @type_in("Ann", "/done")
}

test "the parrot remembers earlier scenes, and the next game starts afresh" {
  var game = ready_to_vote()
  _ = game.vote_for("Ann", "the soup is on fire")
  _ = game.all_pass()
  expect game.step is :between_scenes
  for name in ["Ann", "Bob", "Cy"] { _ = game.type_in(name, "") }
  _ = game.type_in("Cy", "this cake is a lie")
  expect seen_by("Ann", game.all_pass()).contains("cake  cold  fire")
  expect game.reply_to("Ann", each("my soup is cold", "the soup is on fire"))
    .contains("earlier scene")

  ending = seen_by("Ann", game.all_pass())
  expect ending.contains("Nobody wrote a line") and ending.contains("CURTAIN: Ann wins")
  _ = game.type_in("Ann", "/start")
  expect game.parrot.lessons.is_empty() and game.parrot.performed.is_empty()
  ending_again = seen_by("Ann", game.all_pass())
  expect ending_again.contains("Nobody fed the parrot") and ending_again.contains("Ann 0, Bob 0")
}

test "the parrot's lines come from this scene, though the last has better ones left" {
  var game = ready_to_write()
  _ = game.all_pass()
  _ = game.all_pass()
  _ = game.type_in("Ann", "one two three four")
  _ = game.all_pass()
  _ = game.type_in("Ann", "my soup is cold")
  _ = game.all_pass()
  :voting(ballot) = game.step else panic("there's no vote")
  expect ballot.lines.map(line => show_line(line)).sorted()
    == ["my soup is cold", "one two three", "two three four"]
}

test "leaders who tie share the win, and nobody wins with no points" {
  var tied = ready_to_vote(1), scoreless = ready_to_vote(1)
  for name in ["Bob", "Cy"] { _ = tied.vote_for(name, "the soup is on fire") }
  expect seen_by("Ann", tied.all_pass()).contains("Bob 2, Cy 2, Ann 0\n=== CURTAIN: Bob and Cy tie")
  expect seen_by("Ann", scoreless.all_pass()).contains("the parrot takes the bow")
}

test "a scene has no vote if the parrot is speechless" {
  var game = table_of(["Ann", "Bob", "Cy"])
  _ = game.type_in("Ann", "/start\nha ha ha ha")
  _ = game.all_pass()
  _ = game.type_in("Bob", "ha ha ha")
  expect seen_by("Ann", game.all_pass()).contains("can think of nothing new")
}

fn Game.tick_at(edit self, now: MonotonicTime) -> List<Message> {
  @tick(now)
  @take_messages()
}

// A player quits, and someone sits down under a name. It returns what they're shown.
fn Game.come_back(edit self, name: Str, new_name: Str) -> Text {
  @leave(name, Clock.monotonic())
  seated = @join(new_name) catch _ { panic("a seat was refused") }
  seen_by(seated, @take_messages())
}

test "/help warns of what coming back costs" {
  var game = table_of(["Ann"])
  expect game.reply_to("Ann", "/help").contains("the writing or the vote means watching the rest")
}

test "between scenes, Enter tells a player who's ready whom they're waiting for" {
  var game = ready_to_vote()
  _ = game.all_pass()
  _ = game.type_in("Ann", "")
  expect game.reply_to("Ann", "").contains("You're done. Waiting for Bob, Cy.")
}

// The game is at each of its steps in turn. Ann is done, Bob isn't, and Di has just arrived.
test "whatever anyone types, whenever they do, they get an answer" {
  var game = table_of(["Ann", "Bob", "Cy"])
  for typed in ["/start", "my horse is on fire", "my fire is horse", "/done"][..each(0..5)] {
    _ = game.type_in("Ann", typed)
    if typed != "/start" { _ = game.all_pass() }
  }

  _ = game.type_in("Ann", "/done")
  _ = game.join("Di")
  _ = game.take_messages()
  name = each("Ann", "Bob", "Di")
  typed =
    each("", "/done", "/undo", "/start", "/words", "/help", "/what", "?", "1", "fire is my horse")
  expect game.reply_to(name, typed) != ""
}

test "someone who sits down after the curtain can't read the last game's words" {
  var game = ready_to_vote(1)
  expect seen_by("Ann", game.all_pass()).contains("CURTAIN")
  _ = game.join("Di")
  _ = game.take_messages()
  expect game.reply_to("Di", "/words") == "The parrot doesn't know any words yet."
}

// Each player types their lessons, which are one to a line, and then /done if they need to.
fn Game.teach_all(edit self, lessons: [(Str, Str)]) -> List<Message> {
  var messages = List<Message>()
  for (name, typed) in lessons {
    messages = @type_in(name, if typed.lines().size < 3 { "{typed}\n/done" } else { "{typed}" })
  }

  messages
}

// Starts a game, and returns it with what everyone is told as its writing begins.
fn after_lessons(lessons: [(Str, Str)], seed: Int = 1) -> (Game, List<Message>) {
  var game = table_of(lessons.map(((name, _)) => name), seed: seed)
  _ = game.type_in(lessons[0].0, "/start")
  messages = game.teach_all(lessons)
  (game, messages)
}

const horse_and_soup: List<(Str, Str)> = [
  ("Ann", "my horse is on fire"),
  ("Bob", "the soup is getting cold"),
]

// Ann and Bob have just begun to teach.
fn ready_to_teach(seed: Int = 1) -> Game {
  var game = table_of(["Ann", "Bob"], seed: seed)
  _ = game.type_in("Ann", "/start")
  game
}

fn words_in(screen: Str) -> Text {
  rest = screen.cut_text("knows these words:\n").1 else panic("there's no word list")
  rest.lines()[0].words().list().join(" ")
}

test "/help lists /undo, with scraps or without" {
  var game = table_of(["Ann"], scrap_count: each(0..6))
  expect game.reply_to("Ann", "/help").contains("\n  /undo    take back a line")
}

test "the word list wraps after 78 columns, and a wide character takes two" {
  (a, b, c) = ("a".repeat(24), "b".repeat(24), "c".repeat(24))
  (one, three, two) = ("一".repeat(12), "三".repeat(12), "二".repeat(12))
  (lesson, rows) = each(
    ("{a} {b} {c} d", "  {a}  {b}  {c}\n  d"),
    ("{a} {b} {c}c d", "  {a}  {b}\n  {c}c  d"),
    ("{one} {three} {two} 四", "  {one}  {three}  {two}\n  四"),
  )
  var game = after_lessons([("Ann", lesson[..]), ("Bob", "")]).0
  expect game.reply_to("Ann", "/words") == "The parrot knows these words:\n{rows}"
}

fn numbered_rows(screen: Str) -> List<Text> {
  screen.lines().filter(row => row.contains(". ")).map(row => Text(row.trim_suffix("   (yours)")))
}

test "the reveal has the entries and then the parrot's lines, in the ballot's order" (seed: Int) {
  var game = after_lessons(horse_and_soup, seed).0
  _ = game.type_in("Ann", "my soup is cold")
  ballot = numbered_rows(seen_by("Ann", game.type_in("Bob", "the horse is cold")))[1..]
  entries = ballot.filter(row => ["my soup is cold", "the horse is cold"].has(row[5..]))
  parrots = ballot.filter(row => not entries.has(row))
  expect entries.size == 2 and parrots.size == 2
  expect numbered_rows(seen_by("Ann", game.all_pass())) == entries + parrots
}

test "a /done just after a step ends passes the next, but an entry is still accepted" {
  var game = ready_to_teach()
  _ = game.type_in("Ann", "my horse is on fire\n/done")
  expect game.reply_to("Bob", "a b c d\ne f g h\ni j k l").contains("WRITE:")
  expect game.reply_to("Bob", "/done") == "Bob is done. Waiting for Ann."
  expect game.reply_to("Bob", "fire on horse")
    == `Your entry is "fire on horse". Type another to change it.`
  expect game.reply_to("Ann", "").contains("\nWRITE: Type one new line")
}
