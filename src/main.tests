// These tests run the real main on a simulated network and clock, so a wait takes no time and a
// race can be repeated.
import random
import tasks
import unicode
import server/scenarios { checkpoint, close, send_sigterm, wait, write_bytes, write_bytes_until }
import ./helpers { every_character, long_name, scraps_in, undotted }

fn with_server(scenario: fn()) { with_options("", scenario) }

fn with_options(options: Str, scenario: fn()) {
  arguments = "--listen 127.0.0.1:8090 {options}"
  scenarios.run(main, settings: arguments.words().list(), scenario)
}

// Sends text on the named connection, which stays open, and returns what arrives within a second.
fn send(connection: Str, text: Str) -> Text {
  write_bytes(connection, text, 1s).bytes().utf8_lossy()
}

fn send_until(connection: Str, text: Str, awaited: Str) -> Text {
  write_bytes_until(connection, text, 30s, reply => reply.contains(awaited)).bytes().utf8_lossy()
}

fn receive(connection: Str) -> Text { send(connection, "") }

// Each player's connection has their name.
fn sit(name: Str, table_name: Str = "globe") -> Text { send(name, "{name}\n{table_name}\n") }

// Returns what a player types to vote for a line.
fn vote_on(ballot: Str, line: Str) -> Text {
  row = ballot.lines().first_where(row => row.contains(". {line}")) else panic("it isn't there")
  "{row.cut('.').0.trim()}\n"
}

// ## Options

test "a --scenes or a --time that's out of range is refused" with scenarios {
  (option, complaint) = each(
    ("--scenes 0", "--scenes must be 1 to 9"),
    ("--scenes 10", "--scenes must be 1 to 9"),
    ("--time 999ms", "--time has to be at least 1s"),
  )
  scenarios.run(main, autostart: false, () => {
    result = scenarios.run_command("--listen 127.0.0.1:8090 {option}")
    expect result.exit_code == 2 and result.stderr.contains(complaint)
  })
}

test "any other --scraps is refused" with scenarios {
  scenarios.run(main, autostart: false, () => {
    result =
      scenarios.run_command("--listen 127.0.0.1:8090 --scraps {each("6", "-1", "2.5", "few")}")
    expect result.exit_code == 2 and result.stderr.contains("--scraps")
  })
}

test "--scenes 9 gives nine different scenes" with scenarios {
  with_options("--scenes 9", () => {
    for name in ["Ann", "Bob"] { _ = sit(name) }
    var screen = send("Ann", "/start\n")

    // Nobody teaches, so there are just nine teachings and the eight pauses between them.
    for _ in 0..17 {
      _ = send("Bob", "/done\n")
      screen.add(send("Ann", "/done\n"))
    }

    headings = screen.lines().filter(row => row.starts_with("=== SCENE"))
    expect headings.map(row => Text(row.cut(':').0))
      == List.filled_by(9, at => "=== SCENE {at + 1} OF 9")
    expect Set.of(headings.filter_map(row => row.cut(':').1)).size == 9
    expect screen.contains("=== CURTAIN")
  })
}

test "a step can be as short as a second" with scenarios {
  with_options("--time 1s", () => {
    for name in ["Ann", "Bob"] { _ = sit(name) }
    expect send("Ann", "/start\n").contains("Each step has a limit of 1s.\n")
  })
}

test "--scraps sets how many each player overhears" with scenarios {
  (option, for_teachers, for_cy) = each(("", 3, 3), ("--scraps 5", 3, 5), ("--scraps 0", 0, 0))
  with_options(option, () => {
    for name in ["Ann", "Bob", "Cy"] { _ = sit(name) }
    _ = send("Ann", "/start\na1 a2 a3 a4\nb1 b2 b3 b4\nc1 c2 c3 c4\n")
    _ = send("Bob", "d1 d2 d3 d4\ne1 e2 e3 e4\nf1 f2 f3 f4\n")
    cys = scraps_in(send_until("Cy", "/done\n", "WRITE:"))
    expect cys.size == for_cy and Set.of(cys.map(scrap => undotted(scrap)[0])).size == for_cy
    for name in ["Ann", "Bob"] { expect scraps_in(receive(name)).size == for_teachers }
  })
}

// ## Names and tables

test "players see who comes and goes at their own table only" with scenarios {
  with_server(() => {
    expect receive("Ann") == "WHO TAUGHT THE PARROT\nWhat's your name?\n"
    expect sit("Ann").contains("Welcome, Ann! At the table: Ann.\n")
    expect sit("Cy", "rose").contains("At the table: Cy.\n")
    expect send("Bob", "Bob\r\nGLOBE\r\n").contains("At the table: Ann, Bob.\n")
    expect receive("Ann") == "Bob sits down.\n"

    expect write_bytes("Bob", "/quit\n", 1s).is_closed()
    expect receive("Ann") == "Bob has left.\n"
    expect receive("Cy") == ""
  })
}

test "a bad name is asked for again, and a name is free once its player has gone" with scenarios {
  with_server(() => {
    expect send("Ann", "Ann Lee\n").contains("Please type one word")
    _ = sit("Ann")
    expect sit("ann").ends_with("already has that name.\nWhat's your name?\n")
    close("Ann")
    wait(1s)
    expect sit("ann").contains("Welcome, ann! At the table: ann.\n")
  })
}

test "of players who ask for one name at once, just one gets it" with scenarios {
  with_server(() => {
    replies = simulate(only: [], () => tasks.map_index(3, i => send("c{i}", "Ann\nglobe\n")))
    expect replies.count(reply => reply.contains("Welcome")) == 1
    expect replies.count(reply => reply.contains("already has that name")) == 2
  })
}

test "a table is the same in Turkish capitals, but ş isn't s" with scenarios {
  (anns, bobs, present) = each(
    ("İzmir", "izmir", "Ann, Bob"),
    ("Işık", "ışık", "Ann, Bob"),
    ("IŞIK", "ışık", "Ann, Bob"),
    ("ışık", "isik", "Bob"),
  )
  with_server(() => {
    _ = sit("Ann", anns)
    expect sit("Bob", bobs).contains("At the table: {present}.\n")
  })
}

test "İpek and ipek are one player, who's shown as she first typed it" with scenarios {
  with_server(() => {
    for name in ["İpek", "Bob", "Cy"] { _ = sit(name) }
    _ = send("İpek", "/start\n")
    expect sit("ipek").contains("Someone at that table already has that name.\n")
    _ = send("İpek", "my horse is on fire\n/quit\n")
    screen = sit("ipek")
    expect screen.contains("Welcome, İpek! At the table: İpek, Bob, Cy.\n")
    expect screen.contains("TEACH: Type 2 lines")
  })
}

// In Turkish the capital of i is İ, and the capital of ı is I, with or without an accent.
fn in_other_cases(name: Str) -> List<Text> {
  apart = unicode.nfd(name)
  [
    unicode.upper(name),
    unicode.lower(name),
    unicode.upper(apart.replace("i", "İ")),
    unicode.lower(apart.replace("I\u{307}", "i").replace("I", "ı")),
  ]
}

// A second player is only refused if both their table and their name match the first's.
test "case never tells two names or two tables apart, in any script" with scenarios {
  letters = every_character()
    .filter(c => unicode.is_letter(c))
    .map(c => "{c}")
    .filter(letter => unicode.upper(letter) != unicode.lower(letter))
  expect letters.size > 2000
  with_server(() => {
    var split = List<Text>()
    for some_letters in letters.chunks(4) {
      name = some_letters.join("")
      expect send("first", "{name}\n{name}\n").contains("Welcome")
      spellings = in_other_cases(name)
      screen = send("second", spellings.map(other => "{other}\n{other}\n").join(""))
      if screen.count("already has that name") != spellings.size { split.push(name) }
      for connection in ["first", "second"] { _ = send(connection, "/quit\n") }
      for connection in ["first", "second"] { close(connection) }
    }

    expect split == []
  })
}

// ## Seats

test "a table seats ten" with scenarios {
  with_server(() => {
    for i in 0..10 { expect sit("p{i}").contains("Welcome") }
    expect sit("late").contains("All 10 seats at that table are taken.\n")
  })
}

test "names that only sat down and left fill a table until its game ends" with scenarios {
  with_options("--scenes 1", () => {
    for name in ["Ann", "Bob"] { _ = sit(name) }
    _ = send("Ann", "/start\n")
    for i in 0..8 {
      expect send("p{i}", "p{i}\nglobe\n/quit\n").contains("Welcome")
    }

    expect sit("Cy").contains("All 10 seats at that table are taken.\n")

    _ = send("Ann", "/done\n")
    expect send("Bob", "/done\n").contains("=== CURTAIN")
    expect sit("Cy").contains("At the table: Ann, Bob, Cy.\n")
  })
}

test "a dropped connection keeps its seat, until the table's last player goes" with scenarios {
  with_server(() => {
    for name in ["Ann", "Bob"] { _ = sit(name) }
    _ = send("Ann", "/start\nmy horse is on fire\n")
    close("Ann")
    wait(1s)
    expect send("again", "ANN\nglobe\n").contains("TEACH: Type 2 lines")
    expect send("again", "the soup is getting cold\n").contains("(2 of 3)")

    for connection in ["again", "Bob"] { close(connection) }
    wait(1s)
    expect sit("Ann").ends_with("At the table: Ann.\nWhen everyone is here, type /start.\n")
    expect send("Ann", "/words\n") == "The parrot doesn't know any words yet.\n"
  })
}

test "whoever takes a seat during the vote can't see its entry or change its vote" with scenarios {
  with_server(() => {
    for name in ["Ann", "Bob", "Cy"] { _ = sit(name) }
    _ = send("Ann", "/start\nmy horse is on fire\n/done\n")
    _ = send("Bob", "the soup is getting cold\n/done\n")
    _ = send("Cy", "/done\n")
    _ = send("Ann", "my soup is cold\n")
    _ = send("Bob", "the horse is cold\n")
    ballot = send("Cy", "/done\n")
    expect send("Bob", "{vote_on(ballot, "the soup is on fire")}/quit\n").contains("You voted for")

    screen = send("thief", "Bob\nglobe\n")
    expect screen.contains(". the horse is cold\n") and not screen.contains("(yours)")
    answers = ["my soup is cold", "the horse is cold", "my horse is getting cold"].map(
      line => send("thief", vote_on(ballot, line))
    )
    expect answers.all(answer => answer == answers[0]) and screen.ends_with(answers[0])
    expect screen.ends_with(
      "You're only watching until this scene ends. Anything you handed in still counts.\n"
    )

    _ = send("Ann", "/done\n")
    expect send("Cy", "/done\n").contains("SCORES: Bob 2, Ann 0, Cy 0\n")
  })
}

// ## Lines that are refused

test "a line can have 256 bytes, and a longer one isn't taught" with scenarios {
  with_server(() => {
    for name in ["Ann", "Bob"] { _ = sit(name) }
    _ = send("Ann", "/start\n")
    longest = "a b c {"d".repeat(250)}"
    expect send("Ann", "{longest}\n") == "Squawk! \"{longest}\" (1 of 3)\n"
    expect send("Ann", "{longest}d\n") == "That line is too long.\n"
    expect send("Ann", "e f g h\n") == "Squawk! \"e f g h\" (2 of 3)\n"
  })
}

test "a long or garbled line doesn't cost a player their seat" with scenarios {
  with_server(() => {
    _ = sit("Ann")
    expect send("Ann", "{"ha ".repeat(500)}\n") == "That line is too long.\n"
    expect send("Ann", "oops\u{1b}[D\n").starts_with("That line was garbled")
    expect write_bytes("Ann", [0xff, '\n'], 1s).bytes().starts_with("That line was garbled")
    expect send("Ann", "/quit\n") == "Goodbye!\n"
  })
}

test "a backspace that the client sends as DEL isn't taught as a break in a word" with scenarios {
  with_server(() => {
    for name in ["Ann", "Bob"] { _ = sit(name) }
    _ = send("Ann", "/start\n")
    expect send("Ann", "my hoa\u{7f}rse is on fire\n").starts_with("That line was garbled")
  })
}

// All of Unicode's control codes are among its first 256 characters.
test "a line is garbled just if it has a control code other than a tab" with scenarios {
  with_server(() => {
    _ = sit("Ann")
    misjudged = List.filled_by(256, code => u8(code)).filter(code => {
      if code == '\n' { return false }
      is_garbled = send("Ann", "a{Char(code)}b\n").starts_with("That line was garbled")
      is_garbled != (code is 0..=8 | 11..=31 | 127..=159)
    })

    expect misjudged == []
  })
}

// ## Playing together

// This allows for what README.md says is drawn at random.
test "the game for two in README.md runs as shown" with scenarios {
  with_options("--scenes 1", () => {
    for name in ["Ann", "Bob"] { _ = sit(name) }
    _ = receive("Ann")
    opening = send("Ann", "/start\n").lines().map(row => Text(row))
    expect opening.size == 5
    expect opening[..2] == ["Ann raises the curtain! Each step has a limit of 180s.", ""]
    expect opening[2].starts_with("=== SCENE 1 OF 1: ")
    expect opening[3]
      == "TEACH: Type 3 lines for this scene, of 4 to 12 words. Bits may be overheard."
    expect opening[4].starts_with("It mixes lines best when they share words. Try some of: ")

    expect send("Ann", "My horse is on fire!\n") == "Squawk! \"my horse is on fire\" (1 of 3)\n"
    _ = send("Bob", "The soup is getting cold.\n")
    expect send("Ann", "/done\n") == "Ann is done. Waiting for Bob.\n"
    _ = send("Bob", "/done\n")
    expect receive("Ann").replace("... is getting cold", "the soup is ...") == """

      The parrot knows these words:
        cold  fire  getting  horse  is  my  on  soup  the
      You overhear the parrot muttering:
        the soup is ...
      WRITE: Type one new line of 3 to 12 of those words, to pass as the parrot's.

      """

    expect send("Ann", "my soup is cold\n").starts_with(`Your entry is "my soup is cold".`)
    _ = send("Bob", "the horse is cold\n")
    ballot = receive("Ann")
    expect ballot.lines()[2..].map(row => Text(row[5..])).sorted() == [
      "my horse is getting cold",
      "my soup is cold   (yours)",
      "the horse is cold",
      "the soup is on fire",
    ]

    expect send("Ann", vote_on(ballot, "the soup is on fire")).starts_with("You voted for")
    _ = send("Bob", vote_on(ballot, "my soup is cold"))
    ending = receive("Ann")
    expect ending.contains("my soup is cold\n     That was Ann, who fooled Bob (+3).\n")
    expect ending.contains("the horse is cold\n     That was Bob, who fooled nobody.\n")
    expect ending.contains("the soup is on fire\n     That was THE PARROT, spotted by Ann (+2).\n")
    expect ending.contains("getting cold\n     That was THE PARROT, spotted by nobody.\n")
    expect ending.contains("SCORES: Ann 5, Bob 0\n=== CURTAIN: Ann wins, and takes a bow! ===\n")
  })
}

test "a player's lines reach nobody else, even a namesake at another table" with scenarios {
  with_server(() => {
    for name in ["Ann", "Bob"] { _ = sit(name) }
    _ = send("namesake", "Ann\nrose\n")
    _ = send("Ann", "/start\n")
    _ = receive("Bob")
    expect send("Ann", "my horse is on fire\n/done\n").contains("my horse is on fire")
    expect receive("Bob") == "Ann is done. Waiting for Bob.\n"
    expect send("Bob", "/done\n").contains("WRITE")
    expect send("Ann", "my fire is horse\n").contains("my fire is horse")
    expect receive("Bob") == "Ann is done. Waiting for Bob.\n"
    expect receive("namesake") == ""
  })
}

test "players who all act at once get one ballot and one reveal, the same for each" with scenarios {
  with_server(() => {
    names = ["Ann", "Bob", "Cy"]
    lessons = ["my horse is on fire", "the soup is getting cold", "this cake is a lie"]
    entries = ["my soup is cake", "this horse is cold", "a fire is soup"]
    for name in names { _ = sit(name) }
    _ = send("Ann", "/start\n")

    screens = simulate(only: [], () => tasks.map_index(3, i => {
      var screen = ""
      for (typed, awaited) in [("{lessons[i]}\n/done\n", "WRITE"), ("{entries[i]}\n", "VOTE")] {
        screen.add(send_until(names[i], typed, awaited))
      }

      vote = if screen.contains("1. {entries[i]}") { 2 } else { 1 }
      screen + send_until(names[i], "{vote}\n", "next scene")
    }))

    for screen in screens {
      expect screen.count("VOTE:") == 1 and screen.count("THE REVEAL") == 1
      expect screen.count("(yours)") == 1 and screen.contains("You voted for")
      expect screen.cut_text("THE REVEAL").1 == screens[0].cut_text("THE REVEAL").1
    }
  })
}

test "an /undo that races the last /done either holds the teaching open, or is too late"
    with scenarios {
  with_server(() => {
    names = ["Ann", "Bob"]
    for name in names { _ = sit(name) }
    _ = send("Ann", "/start\na b c d\ne f g h\ni j k l\n")
    replies =
      simulate(only: [], () => tasks.map_index(2, i => send(names[i], ["/undo\n", "/done\n"][i])))
    is_in_time = replies[0].contains(`The parrot forgets "i j k l".`)
    expect replies[0].contains("You can only take back a line while teaching.") == not is_in_time
    for reply in replies { expect reply.contains("WRITE:") == not is_in_time }

    if is_in_time { expect send("Ann", "/done\n").contains("WRITE:") }
    expect send("Ann", "/words\n")
      == "The parrot knows these words:\n  a  b  c  d  e  f  g  h{if is_in_time { "" } else { "  i  j  k  l" }}\n"
  })
}

// ## The clock

// The server looks at its clocks twice a second.
fn is_about(elapsed: Duration, expected: Duration) -> Bool {
  expected <= elapsed <= expected + 750ms
}

test "players are warned 20 seconds before the end of a step, if it's longer than that"
    with scenarios {
  time = each(20s, 21s)
  with_options("--time {time}", () => {
    for name in ["Ann", "Bob"] { _ = sit(name) }
    start = Clock.monotonic()
    _ = send("Ann", "/start\n")
    _ = receive("Bob")
    if time == 21s {
      expect send_until("Ann", "", "\n") == "Hurry! 20 seconds left.\n"
      expect is_about(Clock.monotonic() - start, 1s)
      expect receive("Bob") == "Hurry! 20 seconds left.\n"
    }

    expect send_until("Ann", "", "\n").starts_with("Time's up!\n")
    expect is_about(Clock.monotonic() - start, time)
    expect receive("Bob").starts_with("Time's up!\n")
  })
}

test "a game that everyone ignores runs out by itself, and can be started again" with scenarios {
  with_server(() => {
    for name in ["Ann", "Bob"] { _ = sit(name) }
    expect send("Ann", "/start\n").contains("Each step has a limit of 180s.")
    wait(165s)
    expect receive("Ann") == "Hurry! 20 seconds left.\n"
    wait(13m)
    expect receive("Ann").contains("=== CURTAIN")
    expect send("Ann", "/start\n").contains("SCENE 1 OF 3")
  })
}

test "each table's clock is its own, and chatter doesn't put it off" with scenarios {
  with_server(() => {
    for name in ["Ann", "Bob"] { _ = sit(name) }
    for name in ["Cy", "Di"] { _ = sit(name, "rose") }
    _ = send("Ann", "/start\n")
    wait(90s)
    _ = send("Cy", "/start\n")
    _ = send("Bob", "\n/help\ntoo short\n/quit\n")
    _ = send("again", "Bob\nglobe\n")
    wait(80s)
    expect not receive("Ann").contains("Time's up!")
    wait(10s)
    expect receive("Ann").starts_with("Time's up!")
    expect receive("Cy") == ""
    wait(90s)
    expect receive("Cy").contains("Time's up!")
  })
}

// ## Slow readers and floods

test "a player who stops reading doesn't hold up the others" with scenarios {
  with_server(() => {
    for name in ["Ann", "Bob"] { _ = sit(name) }
    _ = write_bytes("Bob", "/help\n".repeat(500), 0s)
    wait(1s)
    expect send("Ann", "/start\n").contains("TEACH")
    wait(4m)
    expect receive("Ann").contains("Bob has left.")
  })
}

test "a player who falls too far behind is told so, and can connect again" with scenarios {
  with_server(() => {
    _ = sit("Bob")
    _ = write_bytes("Bob", "/help\n".repeat(500), 0s)
    _ = tasks.map_index(9, number => {
      for _ in 0..170 {
        _ = write_bytes_until(
          "restless{number}",
          "{long_name(number)}\nglobe\n/quit\n",
          1s,
          _ => false,
        )
        close("restless{number}")
      }
    })

    expect receive("Bob").ends_with("You fell too far behind. Please connect again.\n")
    expect send("again", "Bob\nglobe\n").contains("Welcome, Bob!")
  })
}

// Flooders each sit down, type a routine 100 times, quit and come straight back, until `end`. Work
// takes no time here, so they also stop after some thousands of lines.
fn flood(routine: Str, flooder_count: Int, patience: Duration, end: MonotonicTime) {
  _ = tasks.map_index(flooder_count, number => {
    visit = "{long_name(number)}\nglobe\n{routine.repeat(100)}/quit\n"
    for _ in 0..=3000 / flooder_count / visit.count("\n") {
      if Clock.monotonic() >= end { break }
      _ = write_bytes_until("flooder{number}", visit, patience, _ => false)
      close("flooder{number}")
    }
  })
}

const moves: List<Text> = ["a b c d", "c b a", "1", "", "/start", "/done", "/undo", "/words"]

test "whatever the others do, a player who reads at 1 Mbit/s keeps up" with scenarios {
  set_time_limit(120s)
  var rng = random.new(each(0..2))
  routine = rng.sample(moves, each(0, 3, moves.size)).map(typed => "{typed}\n").join("")
  with_server(() => {
    for name in ["Ann", "Bob"] { _ = sit(name) }

    // The flood comes in the lobby, the teaching, the writing or the vote.
    for typed in ["/start\n", "a b c d\n/done\n", "d c b\n"][..each(0..4)] {
      for name in ["Ann", "Bob"] { _ = send(name, typed) }
    }

    close("Ann")
    (flooder_count, patience) = (each(1, 9), each(1ms, 2s))
    end = Clock.monotonic() + 2s
    _ = tasks.all(
      () => flood(routine, flooder_count, patience, end),
      () => {
        while Clock.monotonic() < end {
          _ = tasks.sleep(500ms)
          reply = write_bytes("Bob", "", 1ms)
          expect reply.bytes().size <= 1_000_000 / 8 / 2 and not reply.is_closed()
        }
      },
    )

    expect send("Bob", "/strat\n").contains("There's no such command.")
  })
}

test "a flood slows nobody who plays at a human pace, and none of their notices is lost"
    with scenarios {
  with_server(() => {
    for name in ["Bob", "Cy"] { _ = sit(name) }
    _ = send("Bob", "/start\n")
    _ = tasks.all(
      () => flood("a b c d\n/done\n/undo\n", 8, 10s, Clock.monotonic() + 10s),
      () => {
        for _ in 0..5 {
          for (typed, reply) in [
            ("e f g h\n/done\n", "Cy is done."),
            ("/undo\n", "Cy is teaching again."),
          ] {
            _ = tasks.sleep(250ms)
            expect write_bytes("Cy", typed, 5ms).bytes().contains(reply)
            expect receive("Bob").count(reply) == 1
          }
        }
      },
    )
  })
}

// ## The end of a connection

fn leaves_by(connection: Str, typed: Str) -> Bool {
  reply = write_bytes(connection, typed, 1s)
  reply.bytes() == "Goodbye!\n".bytes and reply.is_closed()
}

test "/quit leaves at either opening question, but quit is a name" with scenarios {
  with_server(() => {
    _ = receive("first")
    expect leaves_by("first", "/quit\n")
    expect send("second", "Ann\n").contains("Which table?")
    expect leaves_by("second", "/QUIT\n")
    expect send("third", "quit\n").contains("Which table?")
  })
}

// These lines take Ann through each question and refusal, and then each step of a scene.
test "/quit leaves wherever a player is, however it's typed" with scenarios {
  lines = ["?", "Bob", "?", "globe", "Ann", "globe", "/start", "a b c d\n/done", "c b a", "/done"]
  count = each(0..lines.size + 1)
  with_server(() => {
    _ = sit("Bob")
    _ = receive("Ann")
    for line in lines[..count] {
      _ = send("Bob", "/done\n")
      _ = send("Ann", "{line}\n")
    }

    expect leaves_by("Ann", each("/quit\n", "/QUIT\r\n", " /Quit\t\u{a0}\n", "/quit\nCy\nglobe\n"))
    expect not receive("Bob").contains("Cy sits down")
  })
}

test "silence or a long line ends a connection only before it's seated" with scenarios {
  with_server(() => {
    _ = sit("Ann")
    _ = receive("shy")
    expect send("loud", "{"a".repeat(300)}\n").ends_with("That line is too long. Goodbye!\n")
    wait(290s)
    expect receive("shy") == ""
    wait(20s)
    expect receive("shy") == "Nobody there? Goodbye!\n"
    expect send("Ann", "/strat\n") == "There's no such command. /help lists them.\n"
  })
}

test "a shutdown tells the players, and doesn't wait for them" with scenarios {
  with_server(() => {
    _ = sit("Ann")
    since = checkpoint()
    send_sigterm()
    expect since.exit_codes() == [0]
    elapsed_ms = checkpoint().at - since.at
    expect elapsed_ms < 1000
    expect receive("Ann") == "The theater is closing. Goodbye!\n"
  })
}
