// Plays one game in two worlds, which differ only in something that Ann mustn't learn before the
// reveal. Until then, she has to be sent the same text at the same moments in both.
import random { Rng }
import ./commands { parse_command }
import ./game { Game, Settings }
import ./helpers { read_scraps }
import ./scraps { ScrapCount }

// Zed is always the last one that a step waits for, so a step lasts until the test ends it.
const others: List<Text> = ["Bob", "Cy", "Di", "Ed"]

data Worlds {
  games: List<Game>,
  scrap_count: ScrapCount,
  rng: Rng,
  now: MonotonicTime,
  hides_ballot: Bool = false,  // Other lessons make another ballot, which Ann does get to see.
  hides_scraps: Bool = false,  // They give her other scraps too.

  // A draft that stands because its author dropped out changes the ballot, so these stay seated.
  yet_to_write: Set<Text> = Set(),
}

fn Worlds.new(seed: Int, scrap_count: ScrapCount) -> Worlds {
  var game = Game(Settings { scene_count: 2, step_time: 60s, scrap_count }, seed)
  for name in ["Ann", "Zed"] + others {
    _ = game.join(name) catch _ { panic("a seat was refused") }
  }

  _ = game.act("Zed", :start, Clock.monotonic())
  Worlds { games: [game, game], scrap_count, rng: random.stream(seed, 1), now: Clock.monotonic() }
}

// Checks that Ann was sent the same in both worlds, and returns it, as far as any reveal.
fn Worlds.compare(edit self) -> Text {
  var screens = List<List<Text>>()
  for edit game in @games {
    var screen = List<Text>()
    for message in game.take_messages().filter(message => message.to == "Ann") {
      if message.text.starts_with("\nTHE REVEAL") {
        screen.push("THE REVEAL")
        break
      }

      text = if @hides_scraps { read_scraps(message.text).rest } else { copy message.text }
      rows = text.lines().filter(row => not (@hides_ballot and is_ballot_row(row)))
      screen.push(rows.join("\n"))
    }

    screens.push(screen)
  }

  expect screens[0] == screens[1]
  screens[0].join("\n")
}

fn is_ballot_row(row: Str) -> Bool { row.cut('.').0.trim().to_int() is not none }

// A player types one thing in the first world, and another in the second. Ann then asks for the
// word list.
fn Worlds.type_in(edit self, name: Str, first: Str, second: Str) {
  for at, typed in [first, second] { _ = @games[at].act(name, parse_command(typed), @now) }
  for edit game in @games { _ = game.act("Ann", :words, @now) }
  _ = @compare()
  for _ in 0..@rng.below(3) { @fidget() }
}

// Someone does the same thing in both worlds, which may bring a screen up again.
fn Worlds.fidget(edit self) {
  name = if @rng.chance(0.5) { "Ann" } else { others[@rng.below(others.size)] }
  typed = ["", "/words", "/help", "/start", "/what", "/done", "99", "goat goat goat"][@rng.below(8)]
  drops_out = @rng.chance(0.2) and not @yet_to_write.has(name)
  for edit game in @games {
    if drops_out {
      game.leave(name, @now)
      _ = game.join(name) catch _ { panic("a seat wasn't held") }
    } else {
      _ = game.act(name, parse_command(typed), @now)
    }
  }

  _ = @compare()
}

// Hurries those who aren't done, and ends the step by a pass or by the clock.
fn Worlds.end_step(edit self) -> Text {
  @now += 40s
  for edit game in @games { game.tick(@now) }
  _ = @compare()
  if @rng.chance(0.5) {
    @now += 20s
    for edit game in @games { game.tick(@now) }
  } else {
    for name in ["Ann"] + others + ["Zed"] {
      for edit game in @games { _ = game.act(name, :done, @now) }
    }
  }

  @compare()
}

fn scene_words(scene: Int) -> List<Text> { List.filled_by(6, at => "s{scene}w{at}") }

fn some_words(edit rng: Rng, scene: Int) -> Text {
  words = scene_words(scene)
  List.filled_by(3 + rng.below(3), _ => words[rng.below(words.size)]).join(" ")
}

// Only lessons begin with "polly", so no entry is refused for having one inside it.
fn some_lesson(edit rng: Rng, scene: Int, may_be_short: Bool) -> Text {
  if may_be_short and rng.chance(0.3) { "polly" } else { "polly {some_words(edit rng, scene)}" }
}

// If lessons are the secret, the worlds agree only on who taught all three, and on the word list
// once the last lesson is in. The others' lines that are taken back always differ.
fn Worlds.teach(edit self, scene: Int, is_secret: Bool) {
  for name in ["Ann"] + others {
    if @rng.chance(0.5) {
      @type_in(name, "oops a b c", if name == "Ann" { "oops a b c" } else { "oops d e f g" })
      @type_in(name, "/undo", "/undo")
    }

    count = @rng.below(4)
    for _ in 0..count {
      first = some_lesson(edit @rng, scene, count < 3)
      second = some_lesson(edit @rng, scene, count < 3)
      @type_in(name, first, if is_secret and name != "Ann" { second } else { first })
    }

    if count == 3 and @rng.chance(0.3) { @type_in(name, "/undo", "/undo") }
  }

  first = scene_words(scene).join(" ")
  second = @rng.sample(scene_words(scene), 6).join(" ")
  @type_in("Zed", "polly {first}", "polly {if is_secret { second } else { first }}")
  @hides_scraps = is_secret and @scrap_count > 0
  expect @end_step().contains("WRITE:")
  @hides_ballot = is_secret
}

// Gives each line to at least one of the others. The rest write one of them too, or pass.
fn deal(edit rng: Rng, lines: [Text]) -> List<Text> {
  var hands = copy lines
  while hands.size < others.size {
    hands.push(lines.get(rng.below(lines.size + 1)) else "/done")
  }

  rng.shuffle(edit hands)
  hands
}

// If authors are the secret, the worlds agree only on Ann's entry and on which lines the others
// end up with.
fn Worlds.write(edit self, scene: Int, is_secret: Bool) {
  lines = List.filled_by(1 + @rng.below(others.size), _ => some_words(edit @rng, scene))
  first = deal(edit @rng, lines)
  second = if is_secret { deal(edit @rng, lines) } else { copy first }
  @yet_to_write = Set.of(others)
  for at, name in others {
    drafts = [first[at], second[at]].map(last => if last == "/done" {
      copy last
    } else {
      some_words(edit @rng, scene)
    })

    @type_in(name, drafts[0], drafts[1])
  }

  anns = if @rng.chance(0.5) { copy lines[0] } else { some_words(edit @rng, scene) }
  @type_in("Ann", anns, anns)
  for at, name in others {
    @yet_to_write.swap_remove(name)
    @type_in(name, first[at], second[at])
  }

  expect @end_step().contains("VOTE:")
}

// Reads a player's ballot, and returns the numbers that they can vote for.
fn choices(take game: Game, name: Str, now: MonotonicTime) -> List<Text> {
  _ = game.act(name, :blank, now)
  rows = game.take_messages()[0].text.lines()
  rows
    .filter(row => is_ballot_row(row) and not row.ends_with("(yours)"))
    .map(row => Text(row.cut('.').0.trim()))
}

// The others' votes always differ, and either world may have a pass in place of one.
fn Worlds.vote(edit self) {
  if not @hides_ballot and @rng.chance(0.5) {
    for number in 0..9 { @type_in("Ann", "{number}", "{number}") }
  }

  for _ in 0..8 {
    name = @rng.choice(["Ann"] + others) else panic("nobody is seated")
    [first, second] =
      @games.map(game => choices(game, name, @now) + ["/done"]) else panic("there are two worlds")
    if name == "Ann" {
      typed = @rng.choice(first.filter(choice => second.has(choice))) else "/done"
      @type_in(name, typed, typed)
    } else {
      @type_in(name, @rng.choice(first) else "/done", @rng.choice(second) else "/done")
    }
  }

  expect @end_step().ends_with("THE REVEAL")
}

type Secret = lessons | authors | votes

test "before the reveal, nothing that Ann is sent depends on the others' secrets" (seed: Int) {
  secret = each(Secret.all)
  var worlds = Worlds(seed, each(0, 3))
  for scene in 0..2 {
    worlds.teach(scene, secret is :lessons)
    worlds.write(scene, secret is :authors)
    worlds.vote()

    // The reveal has told the worlds apart, so the next scene starts from one of them.
    worlds.games[1] = worlds.games[0]
    worlds.hides_ballot = false
    worlds.hides_scraps = false
    if scene == 0 { expect worlds.end_step().contains("TEACH:") }
  }
}

// In each world, Ann's seat hands in any of the lines and any vote, or passes, or does nothing.
test "before the reveal, nothing tells whoever takes Ann's seat what it handed in" (seed: Int) {
  leaves_while_writing = each(true, false)
  var worlds = Worlds(seed, each(0, 3)), rng = random.stream(seed, 2)
  worlds.teach(0, false)
  lines = List.filled_by(1 + rng.below(others.size), _ => some_words(edit rng, 0))
  now = worlds.now
  if not leaves_while_writing { worlds.now += 60s }
  later = worlds.now
  for edit game in worlds.games {
    for at, typed in deal(edit rng, lines) { _ = game.act(others[at], parse_command(typed), now) }
    _ = game.act("Ann", parse_command(rng.choice(lines + ["/done", ""]) else ""), now)
    if not leaves_while_writing {
      game.tick(later)
      _ = game.act("Ann", parse_command(rng.choice(["1", "2", "3", "/done", ""]) else ""), later)
    }

    game.leave("Ann", later)
    _ = game.take_messages()
    _ = game.join("Ann")
  }

  _ = worlds.compare()
  for line in lines { worlds.type_in("Ann", line, line) }
  if leaves_while_writing { expect worlds.end_step().contains("VOTE:") }
  for number in 0..9 { worlds.type_in("Ann", "{number}", "{number}") }
  expect worlds.end_step().ends_with("THE REVEAL")
}

test "nothing tells whoever takes Ann's seat during the teaching what it taught" (seed: Int) {
  var worlds = Worlds(seed, 3), rng = random.stream(seed, 2)
  count = each(1..4)
  now = worlds.now
  for edit game in worlds.games {
    for _ in 0..count {
      _ = game.act("Ann", :say(some_lesson(edit rng, 0, false)), now)
    }

    game.leave("Ann", now)
    _ = game.take_messages()
    _ = game.join("Ann")
  }

  for _ in 0..10 {
    typed = if rng.chance(0.7) { "/undo" } else { some_lesson(edit rng, 0, false) }
    worlds.type_in("Ann", typed, typed)
  }
}
