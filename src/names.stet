// The names of players and of tables.
import unicode

pub const max_name_length = 20

// Others read a player's name, so it has no spaces or symbols that could pass for the game's words.
pub fn parse_name(typed: Str) -> Text? {
  name = unicode.nfc(unicode.trim(typed))
  characters = name.char_list()
  first = try characters.first()
  if not unicode.is_letter(first) or characters.size > max_name_length { return none }
  if characters.all(c => is_word_character(c)) { name } else { none }
}

// A visible letter or digit in any script, or an accent on one.
pub fn is_word_character(c: Char) -> Bool {
  if unicode.is_default_ignorable(c) { return false }
  unicode.is_letter(c) or unicode.is_digit(c) or unicode.category(c).label.starts_with("M")
}

expect parse_name("  Zoë2 ") == "Zoë2"
expect parse_name("हिन्दी") == "हिन्दी"
expect parse_name("a".repeat(20)) is not none

// A name has no apostrophes, but Unicode counts U+02BC as a letter.
expect parse_name("O\u{2bc}Neil") == "O\u{2bc}Neil"
expect parse_name(each("O'Neil", "O’Neil", "O‘Neil", "O´Neil", "O`Neil")) is none

expect parse_name(each("", "2", "/help", "THE PARROT", "a\u{1b}c", "a\u{3164}", "a".repeat(21)))
  is none
