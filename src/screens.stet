// The wording of all that a player is told, in the order that they meet it. Only the scenes' titles
// and cues are elsewhere, in scenes.stet. The game and the connection choose what to say, and when.
import unicode
import ./ballot { Ballot, points_for_fooling, points_for_spotting }
import ./names { max_name_length }
import ./parrot { Lesson, Objection, Parrot, max_line_words, min_lesson_words, min_line_words }
import ./scenes { Scene }
import ./scraps { Overheard, Scrap, ScrapCount }
import ./words { Line, show_line }

pub const lessons_per_scene = 3
const screen_width = 78

// ## The connection
// These are sent just as they are, so each has its own newline.

pub const banner: Text = "WHO TAUGHT THE PARROT\n"
pub const name_question: Text = "What's your name?\n"

pub const table_question: Text =
  "Which table? Make up a word, or type the one your friends chose.\n"

pub const how_to_name: Text =
  "Please type one word of up to {max_name_length} letters and digits, starting with a letter.\n"

pub const name_taken: Text = "Someone at that table already has that name.\n"

pub fn table_full(seat_count: Int) -> Text { "All {seat_count} seats at that table are taken.\n" }

pub const line_too_long: Text = "That line is too long.\n"

pub const line_garbled: Text =
  "That line was garbled, perhaps by an arrow key. Please type it again.\n"

pub const goodbye: Text = "Goodbye!\n"
pub const goodbye_when_full: Text = "The theater is full. Please try again later.\n"
pub const goodbye_when_closing: Text = "The theater is closing. Goodbye!\n"
pub const goodbye_when_silent: Text = "Nobody there? Goodbye!\n"
pub const goodbye_when_too_long: Text = "That line is too long. Goodbye!\n"

// ## At the table
// From here on, a player's outbox adds the newline.

pub fn help(scrap_count: ScrapCount) -> Text {
  """
    The company's parrot knows only what this table teaches it. In each scene:
      TEACH  Secretly feed it {lessons_per_scene} lines. It splices them where they share a word.
      WRITE  Using only its words, write a new line that could pass as the bird's.
      VOTE   Pick a line that you think really is the parrot's.
    {scraps_help(scrap_count)}You get {points_for_spotting} points for spotting the parrot, and {points_for_fooling} for each player you fool.
    If you drop out of a game, your seat is held. But coming back during
    the writing or the vote means watching the rest of that scene.
      /start   begin a game           /done    pass, or move on
      /words   the parrot's words     /help    these rules
      /quit    leave                  Enter    what do I do now?
      /undo    take back a line
    """
}

fn scraps_help(scrap_count: ScrapCount) -> Text {
  if scrap_count == 0 { return "" }
  """
    Each writer overhears up to {scrap_count.with_noun("scrap", "scraps")}. A scrap is the start or the end of
    another player's lesson. Use yours or not. The reveal shows who borrowed what.

    """
}

pub fn welcome(name: Str, present: [Text]) -> Text {
  "Welcome, {name}! At the table: {present.join(", ")}."
}

pub fn arrival_notice(name: Str) -> Text { "{name} sits down." }

pub fn departure_notice(name: Str) -> Text { "{name} has left." }

pub const watching_in_new_seat: Text =
  "You're only watching this scene, since it began without you."

pub const watching_in_held_seat: Text =
  "You're only watching until this scene ends. Anything you handed in still counts."

pub const unknown_command: Text = "There's no such command. /help lists them."
pub const too_far_behind: Text = "You fell too far behind. Please connect again."

// ## The lobby

pub const lobby_prompt: Text = "When everyone is here, type /start."
pub const already_started: Text = "A game is already under way."

pub fn too_few_to_start(min_players: Int) -> Text { "A game needs at least {min_players} players." }

pub fn start_notice(name: Str, step_time: Duration) -> Text {
  "{name} raises the curtain! Each step has a limit of {step_time}."
}

// ## In any step

pub fn done_notice(name: Str, waiting: [Text]) -> Text {
  "{name} is done. Waiting for {waiting.join(", ")}."
}

pub fn waiting_for_others(waiting: [Text]) -> Text {
  "You're done. Waiting for {waiting.join(", ")}."
}

pub fn hurry(time_left: Duration) -> Text { "Hurry! {time_left.seconds()} seconds left." }

pub const time_is_up: Text = "Time's up!"

// ## The teaching

pub fn scene_heading(scene: Scene, number: Int, count: Int) -> Text {
  "\n=== SCENE {number} OF {count}: {scene.title} ==="
}

pub fn teaching_prompt(scene: Scene, lines_left: Int, scrap_count: ScrapCount) -> Text {
  if lines_left == 0 { return "TEACH: The parrot has all your lines." }
  privacy = if scrap_count == 0 { "Only the parrot hears." } else { "Bits may be overheard." }
  """
    TEACH: Type {lines_left.with_noun("line", "lines")} for this scene, of {min_lesson_words} to {max_line_words} words. {privacy}
    It mixes lines best when they share words. Try some of: {scene.cues}
    """
}

pub fn lesson_accepted(line: Line, lines_left: Int) -> Text {
  "Squawk! \"{show_line(line)}\" ({lessons_per_scene - lines_left} of {lessons_per_scene})"
}

pub const enough_lessons: Text = "The parrot has had enough from you for this scene."
pub const words_are_hidden: Text = "The parrot keeps its words to itself until teaching ends."

pub fn line_forgotten(line: Line) -> Text { "The parrot forgets \"{show_line(line)}\"." }

pub const inherited_line_forgotten: Text =
  "The parrot forgets a line that was taught before you sat down."

pub const no_line_to_take_back: Text = "You have no line to take back."
pub const undo_only_while_teaching: Text = "You can only take back a line while teaching."

pub fn resumed_notice(name: Str, waiting: [Text]) -> Text {
  "{name} is teaching again. Waiting for {waiting.join(", ")}."
}

pub const nobody_taught: Text = "Nobody fed the parrot, so it sulks."

// ## The writing

pub fn writing_prompt(known: [Text], scraps: [Scrap]) -> Text {
  """

    {materials(known, scraps)}
    WRITE: Type one new line of {min_line_words} to {max_line_words} of those words, to pass as the parrot's.
    """
}

pub fn watching_the_writing(known: [Text]) -> Text {
  "\n{vocabulary(known)}\nWRITE: The players are writing their lines."
}

// This isn't given the parrot, so all it can show of the lessons is their words and these scraps.
pub fn materials(known: [Text], scraps: [Scrap]) -> Text {
  if scraps.is_empty() { return vocabulary(known) }
  rows = scraps.map(scrap => match scrap.side {
    :start => "  {show_line(scrap.words)} ..."
    :end => "  ... {show_line(scrap.words)}"
  })

  "{vocabulary(known)}\nYou overhear the parrot muttering:\n{rows.join("\n")}"
}

fn vocabulary(known: [Text]) -> Text {
  if known.is_empty() { return "The parrot doesn't know any words yet." }
  var rows = List<Text>(), row = ""
  for word in known {
    if row != "" and unicode.display_width("{row}  {word}") > screen_width {
      rows.push(replace(edit row, ""))
    }

    row.add("  {word}")
  }

  rows.push(row)
  "The parrot knows these words:\n{rows.join("\n")}"
}

pub fn objection(reason: Objection) -> Text {
  match reason {
    :wrong_length(min_words) =>
      "That needs to be {min_words} to {max_line_words} words long. Try again."
    :unknown_words(unknown) =>
      "The parrot has never heard: {show_line(unknown)}. Try again, or see /words."
    :repeats_a_lesson =>
      "That has a whole taught line in it, which the parrot never does. Try again."
    :already_performed => "That line was in an earlier scene's vote. Try a new one."
  }
}

pub fn entry_accepted(line: Line) -> Text {
  "Your entry is \"{show_line(line)}\". Type another to change it."
}

pub const nobody_wrote: Text = "Nobody wrote a line, so there's no vote."

pub const parrot_is_speechless: Text =
  "The parrot can think of nothing new to say, so there's no vote."

// ## The vote

const vote_heading = "VOTE: Some of these really are the parrot's."

pub fn voting_prompt(lines: [Line], own_entry: Line?) -> Text {
  "\n{vote_heading} Type the number of one.\n{ballot_rows(lines, own_entry)}"
}

pub fn watching_the_vote(lines: [Line]) -> Text { "\n{vote_heading}\n{ballot_rows(lines, none)}" }

// This isn't given the ballot, so it can't show who wrote what, apart from the voter's own entry.
fn ballot_rows(lines: [Line], own_entry: Line?) -> Text {
  var screen = ""
  for at, line in lines {
    screen.add(numbered(at, line))
    if own_entry == line { screen.add("   (yours)") }
    if at < lines.size - 1 { screen.push('\n') }
  }

  screen
}

fn numbered(at: Int, line: Line) -> Text { "{"{at + 1}".pad_start(3)}. {show_line(line)}" }

pub fn how_to_vote(line_count: Size) -> Text {
  "Type the number of a line, from 1 to {line_count}."
}

pub fn vote_accepted(number: Int) -> Text {
  "You voted for {number}. Type another number to change it."
}

pub const own_vote_refused: Text = "Nice try, but you can't vote for your own entry."

// ## The reveal

// The impostors are unmasked first, and the parrot's lines are saved for last.
pub fn the_reveal(ballot: Ballot, parrot: Parrot, overheard: Overheard) -> Text {
  proved require ballot.suits(parrot)

  var impostors = List<Text>(), genuine = List<Text>()
  for at, line in ballot.lines {
    if ballot.is_parrots(line) {
      genuine.push("{numbered(at, line)}\n{credit_teachers(ballot, parrot, line)}")
    } else {
      impostors.push("{numbered(at, line)}\n{credit_authors(ballot, overheard, line)}")
    }
  }

  "THE REVEAL\n{(impostors + genuine).join("\n")}"
}

fn credit_authors(ballot: Ballot, overheard: Overheard, line: Line) -> Text {
  voters = ballot.voters(line)
  outcome = if voters.is_empty() {
    "nobody"
  } else {
    "{listed(voters)} (+{voters.size * points_for_fooling})"
  }

  authors = ballot.authors(line)
  var text = "     That was {listed(authors)}, who fooled {outcome}."
  for author in authors {
    for quote in overheard.borrowed(author, line) {
      text.add("\n       {author} overheard {credit(quote.scrap.words, quote.source)}")
    }
  }

  text
}

fn credit_teachers(ballot: Ballot, parrot: Parrot, line: Line) -> Text {
  proved require parrot.trace(line) is not none

  voters = ballot.voters(line)
  spotters = if voters.is_empty() { "nobody" } else { "{listed(voters)} (+{points_for_spotting})" }
  var text = "     That was THE PARROT, spotted by {spotters}."
  for phrase in parrot.trace(line) else panic("the parrot only says pairs that it was taught") {
    text.add("\n       {credit(phrase.words, phrase.lesson)}")
  }

  text
}

fn credit(words: Line, lesson: Lesson) -> Text {
  "\"{show_line(words)}\" <- {lesson.teacher}: {show_line(lesson.line)}"
}

// ## After a scene

pub data Standing { name: Text, score: Int }

pub fn scores(standings: [Standing]) -> Text {
  "\nSCORES: {standings.map(each => "{each.name} {each.score}").join(", ")}"
}

pub const next_scene_prompt: Text = "Press Enter when you're ready for the next scene."
pub const too_few_to_go_on: Text = "There are too few players to go on."

pub fn curtain_call(standings: [Standing]) -> Text {
  winners = standings
    .filter(each => each.score > 0 and standings.all(other => other.score <= each.score))
    .map(each => each.name)
  verdict = match winners {
    [] => "Nobody scored, so the parrot takes the bow."
    [winner] => "{winner} wins, and takes a bow!"
    else => "{listed(winners)} tie, and share the bow!"
  }

  "{scores(standings)}\n=== CURTAIN: {verdict} ===\n"
}

fn listed(names: [Text]) -> Text {
  if names.size < 2 { return names.join("") }
  "{names[..names.size - 1].join(", ")} and {names[names.size - 1]}"
}
