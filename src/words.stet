// Turns what a player typed into words. This is the only source of a Word, and the parrot and the
// players both speak in Words, so neither can use a capital or a comma that the other can't.
import unicode
import ./characters { is_mark, is_word_character }

// Lower-case letters and digits, with perhaps an apostrophe between two of them.
pub type Word { pub readonly text: Text }

pub Word is Ordered

pub type Line = List<Word>

// The order matters. Invisible characters go first, or one would split a word, or keep an accent
// from joining its letter. Composing comes next, since it turns Unicode's second codes for ´ and `
// into the ones that we list. Apostrophes are then made plain, or the split would take most of them
// for punctuation.
pub fn parse_line(typed: Str) -> Line {
  split_into_words(with_plain_apostrophes(unicode.nfc(without_invisibles(typed))))
}

fn without_invisibles(text: Str) -> Text {
  var visible = ""
  for c in text.chars {
    if not unicode.is_default_ignorable(c) { visible.push_char(c) }
  }

  visible
}

// What some keyboards type in place of '. The last is U+02BC, which Unicode counts as a letter.
const other_apostrophes: List<Text> = ["’", "‘", "´", "`", "＇", "ʼ"]

fn with_plain_apostrophes(take text: Text) -> Text {
  for mark in other_apostrophes { text = text.replace(mark, "'") }
  text
}

// Anything that can't be part of a word, such as a hyphen or an emoji, separates words. So do two
// apostrophes in a row, which some people type for a double quote, and which no word has inside it.
fn split_into_words(text: Str) -> Line {
  var line = List<Word>()
  for run in unicode.split_where(text, c => c != '\'' and not is_word_character(c)) {
    for piece in run.split_text("''") {
      word = trim_to_word(piece)
      if word != "" { line.push(lower_case_word(word)) }
    }
  }

  line
}

// An apostrophe at either end is a quotation mark. Nor can a word begin with an accent, which would
// be drawn on the space before it.
fn trim_to_word(piece: Str) -> Str {
  (_, rest) =
    unicode.split_prefix_where(piece, c => not unicode.is_letter(c) and not unicode.is_digit(c))
  rest.trim_chars("'")
}

// This has to be given one word at a time, since `lower` looks past punctuation to tell whether a Σ
// ends a word. It would also leave the dot of a capital İ behind, as an accent on the i.
fn lower_case_word(text: Str) -> Word {
  Word { text: unicode.nfc(unicode.lower(text.replace("İ", "i"))) }
}

pub fn show_line(line: [Word]) -> Text { line.map(word => word.text).join(" ") }

// Takes the accents off Latin and Greek letters. In other scripts a mark often makes a new letter,
// as in й, so those stay as they are.
pub fn without_accents(word: Str) -> Text {
  if word.bytes.is_ascii() { return word }
  var plain = "", drops_marks = false
  for c in word.chars {
    if not is_mark(c) {
      drops_marks = unicode.script(c) is :latin | :greek
      plain.push_char(if drops_marks { unicode.nfd("{c}").char_list()[0] } else { c })
    } else if not drops_marks {
      plain.push_char(c)
    }
  }

  plain
}

// Returns whether `part` appears in `line`, in order and unbroken.
pub fn has_run(line: [Word], part: [Word]) -> Bool {
  claim result == any at in 0..=line.size - part.size { line[at..at + part.size] == part }

  for at in 0..line.size - part.size + 1 {
    if line[at..at + part.size] == part { return true }
  }

  false
}

pub proof fn lines_can_be_sorted(lines: [Line]) {
  claim is_strict_weak_order(lines, (a, b) => a < b)
  claim every a in lines {
    every b in lines { a < b or b < a or a == b }
  }
}
