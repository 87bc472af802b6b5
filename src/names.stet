// The names of players and of tables.
import unicode
import ./characters { is_mark, is_word_character }

pub const max_name_length = 20
const dot_above: Char = '\u{307}'

// Others read a player's name, so it has no spaces or symbols that could pass for the game's words.
pub fn parse_name(typed: Str) -> Text? {
  name = unicode.nfc(unicode.trim(typed))
  characters = name.char_list()
  first = try characters.first()
  if not unicode.is_letter(first) or characters.size > max_name_length { return none }
  if characters.all(c => is_word_character(c)) { name } else { none }
}

// Two names are the same just if they fold to the same text. `unicode.name_key` alone isn't enough.
// Turkish pairs I with ı and İ with i, where other languages pair I with i, so here all four are
// one letter.
pub fn fold_name(name: Str) -> Text {
  var folded = "", is_on_i = false
  for c in unicode.nfd(unicode.name_key(name)).replace("ı", "i").chars {
    if not is_mark(c) { is_on_i = c == 'i' }
    if not (is_on_i and c == dot_above) { folded.push_char(c) }
  }

  folded
}

expect parse_name("  Zoë2 ") == "Zoë2"
expect parse_name("हिन्दी") == "हिन्दी"
expect parse_name("a".repeat(20)) is not none

// A name has no apostrophes, but Unicode counts U+02BC as a letter.
expect parse_name("O\u{2bc}Neil") == "O\u{2bc}Neil"
expect parse_name(each("O'Neil", "O’Neil", "O‘Neil", "O´Neil", "O`Neil", "O＇Neil")) is none

expect parse_name(each("", "2", "/help", "THE PARROT", "a\u{1b}c", "a\u{3164}", "a".repeat(21)))
  is none

expect fold_name(each("I", "İ", "ı", "i", "i\u{307}")) == "i"

// Any other accent still counts, as does a dot on another letter.
expect fold_name(each("íz", "iż", "ız\u{307}")) != fold_name("iz")
