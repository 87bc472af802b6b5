// The game's longer messages.
import unicode
import ./ballot { points_for_fooling, points_for_spotting }
import ./parrot { Objection, Parrot, max_line_words, min_lesson_words, min_line_words }
import ./scenes { Scene }
import ./words { show_line }

pub const lessons_per_scene = 3
const screen_width = 78

pub fn help() -> Text {
  """
    The company's parrot knows only what this table teaches it. In each scene:
      TEACH  Secretly feed it {lessons_per_scene} lines. It splices them where they share a word.
      WRITE  Using only its words, write a new line that could pass as the bird's.
      VOTE   Pick a line that you think really is the parrot's.
    You get {points_for_spotting} points for spotting the parrot, and {points_for_fooling} for each player you fool.
      /start   begin a game           /done    pass, or move on
      /words   the parrot's words     /help    these rules
      /quit    leave                  Enter    what do I do now?
    """
}

pub fn scene_heading(scene: Scene, number: Int, count: Int) -> Text {
  "\n=== SCENE {number} OF {count}: {scene.title} ==="
}

pub fn teaching_prompt(scene: Scene, lines_left: Int) -> Text {
  """
    TEACH: Type {lines_left.with_noun("line", "lines")} for this scene, of {min_lesson_words} to {max_line_words} words. Only the parrot hears.
    It mixes lines best when they share words. Try some of: {scene.cues}
    """
}

pub fn writing_prompt(parrot: Parrot) -> Text {
  """

    {vocabulary(parrot)}
    WRITE: Type one new line of {min_line_words} to {max_line_words} of those words, to pass as the parrot's.
    """
}

pub fn vocabulary(parrot: Parrot) -> Text {
  known = parrot.vocabulary()
  if known.is_empty() { return "The parrot doesn't know any words yet." }
  var rows = List<Text>(), row = ""
  for word in known {
    if row != "" and unicode.display_width("{row}  {word}") > screen_width {
      rows.push(replace(edit row, ""))
    }

    row.add("  {word}")
  }

  rows.push(row)
  "The parrot knows these words:\n{rows.join("\n")}"
}

pub fn objection(reason: Objection) -> Text {
  match reason {
    :wrong_length(min_words) =>
      "That needs to be {min_words} to {max_line_words} words long. Try again."
    :unknown_words(unknown) =>
      "The parrot has never heard: {show_line(unknown)}. Try again, or see /words."
    :repeats_a_lesson =>
      "That has a whole taught line in it, which the parrot never does. Try again."
    :already_performed => "That line was in an earlier scene's vote. Try a new one."
  }
}
