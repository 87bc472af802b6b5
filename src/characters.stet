// The kinds of character that words and names are made of.
import unicode

// A visible letter or digit in any script, or an accent on one.
pub fn is_word_character(c: Char) -> Bool {
  if unicode.is_default_ignorable(c) { return false }
  unicode.is_letter(c) or unicode.is_digit(c) or is_mark(c)
}

// An accent, or any other sign that's drawn on the character before it.
pub fn is_mark(c: Char) -> Bool { unicode.category(c).label.starts_with("M") }
