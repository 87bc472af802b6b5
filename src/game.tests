// What the game's tests share. The tests themselves are beside the parts that they cover, in game/.
import ./commands { parse_command }

// ## Reading what players are told

fn seen_by(name: Str, messages: [Message]) -> Text {
  messages.filter(message => message.to == name).map(message => message.text).join("\n")
}

fn words_in(screen: Str) -> Text {
  rest = screen.cut_text("knows these words:\n").1 else panic("there's no word list")
  rest.lines()[0].words().list().join(" ")
}

// ## Playing

// Has a player type some lines, and returns what everyone is told in response.
fn Game.type_in(edit self, name: Str, typed: Str) -> List<Message> {
  for line in typed.split('\n') { _ = @act(name, parse_command(line), Clock.monotonic()) }
  @take_messages()
}

fn Game.reply_to(edit self, name: Str, typed: Str) -> Text { seen_by(name, @type_in(name, typed)) }

// Each player types their lessons, which are one to a line, and then /done if they need to.
fn Game.teach_all(edit self, lessons: [(Str, Str)]) -> List<Message> {
  var messages = List<Message>()
  for (name, typed) in lessons {
    messages = @type_in(name, if typed.lines().size < 3 { "{typed}\n/done" } else { "{typed}" })
  }

  messages
}

// Votes for a line by its words, and returns what the voter sees.
fn Game.vote_for(edit self, name: Str, line: Str) -> Text {
  :voting(ballot) = @step else panic("there's no vote")
  number = 1 + (ballot.lines.find(parse_line(line)) else panic("it isn't on the ballot"))
  @reply_to(name, "{number}")
}

// Has everyone who's present type /done, and returns what they're told at the end. Ann goes last,
// so if she was already done, she passes the next step.
fn Game.all_pass(edit self) -> List<Message> {
  for name in @present().filter(name => name != "Ann") { _ = @type_in(name, "/done") }
  @type_in("Ann", "/done")
}

// A player quits, and someone sits down under a name. It returns what they're shown.
fn Game.come_back(edit self, name: Str, new_name: Str) -> Text {
  @leave(name, Clock.monotonic())
  seated = @join(new_name) catch _ { panic("a seat was refused") }
  seen_by(seated, @take_messages())
}

fn Game.tick_at(edit self, now: MonotonicTime) -> List<Message> {
  @tick(now)
  @take_messages()
}

// ## Games to start from

fn table_of(
  names: [Str],
  scene_count: SceneCount = 2,
  scrap_count: ScrapCount = 3,
  seed: Int = 1,
) -> Game {
  var game = Game(Settings { scene_count, step_time: 60s, scrap_count }, seed)
  for name in names {
    _ = game.join(name) catch _ { panic("a seat was refused") }
  }

  _ = game.take_messages()
  game
}

// Ann and Bob have just begun to teach.
fn ready_to_teach(seed: Int = 1) -> Game {
  var game = table_of(["Ann", "Bob"], seed: seed)
  _ = game.type_in("Ann", "/start")
  game
}

// The parrot's only lifelike lines are "my horse is getting cold" and "the soup is on fire".
fn ready_to_write(scene_count: SceneCount = 2) -> Game {
  var game = table_of(["Ann", "Bob", "Cy"], scene_count)
  _ = game.type_in("Ann", "/start\nMy horse is on fire!\n/done")
  _ = game.type_in("Bob", "The soup is getting cold.\n/done")
  _ = game.type_in("Cy", "/done")
  game
}

fn ready_to_vote(scene_count: SceneCount = 2) -> Game {
  var game = ready_to_write(scene_count)
  _ = game.type_in("Ann", "my soup is cold")
  _ = game.type_in("Bob", "the horse is getting soup")
  _ = game.type_in("Cy", "/done")
  game
}

const horse_and_soup: List<(Str, Str)> = [
  ("Ann", "my horse is on fire"),
  ("Bob", "the soup is getting cold"),
]

// Starts a game, and returns it with what everyone is told as its writing begins.
fn after_lessons(lessons: [(Str, Str)], seed: Int = 1) -> (Game, List<Message>) {
  var game = table_of(lessons.map(((name, _)) => name), seed: seed)
  _ = game.type_in(lessons[0].0, "/start")
  messages = game.teach_all(lessons)
  (game, messages)
}
