// What the parrot remembers of one game, and which lines it would accept as its own.
import ./words { Line, Word, has_run }

pub const min_line_words = 3
pub const max_line_words = 12

// A lesson is longer than the shortest line, so that a part of it is never all of another lesson.
pub const min_lesson_words = min_line_words + 1

pub data Lesson { teacher: Text, line: Line }

pub type Objection =
  | wrong_length(min_words: Int)
  | unknown_words(List<Word>)
  | repeats_a_lesson
  | already_performed

pub type Parrot {
  pub readonly lessons: List<Lesson> = [],
  pub readonly performed: List<Line> = [],  // every line from this game's earlier ballots
}

pub fn Parrot.new() -> Parrot { Parrot {} }

pub fn Parrot.learn(edit self, teacher: Str, line: Line) fails Objection {
  claim succeeds == (4 <= line.size <= 12)
  claim @lessons == if succeeds { old @lessons + [Lesson { teacher, line }] } else { old @lessons }
  claim @performed == old @performed

  if not (min_lesson_words <= line.size <= max_line_words) {
    fail Objection.wrong_length(min_lesson_words)
  }

  @lessons.push(Lesson { teacher, line })
}

// The parrot doesn't learn from a ballot, but nobody may use its lines again.
pub fn Parrot.retire(edit self, lines: [Line]) {
  claim @performed == old @performed + lines and @lessons == old @lessons
  claim every line in lines { not @is_new(line) }

  @performed.extend(lines)
}

// This is sorted, so that it gives away nothing about which words were neighbors.
pub fn Parrot.vocabulary(self) -> List<Text> {
  Set.of(@lessons.flat_map(lesson => lesson.line.map(word => word.text))).keys().sorted()
}

pub spec fn Parrot.knows_every_word(self, line: [Word]) -> Bool {
  every word in line {
    any lesson in @lessons { lesson.line.has(word) }
  }
}

pub spec fn Parrot.is_new(self, line: Line) -> Bool {
  not @performed.has(line) and every lesson in @lessons { not has_run(line, lesson.line) }
}

// Returns why a line can't go on a ballot. The parrot's lines and the players' take the same test.
pub fn Parrot.objection(self, line: Line) -> Objection? {
  claim (result is none) == (3 <= line.size <= 12 and @knows_every_word(line) and @is_new(line))

  if not (min_line_words <= line.size <= max_line_words) { return :wrong_length(min_line_words) }
  unknown = line.filter(word => not @lessons.any(lesson => lesson.line.has(word)))
  if not unknown.is_empty() { return :unknown_words(unknown) }
  if @lessons.any(lesson => has_run(line, lesson.line)) { return :repeats_a_lesson }
  if @performed.has(line) { return :already_performed }
  none
}

// A run of words, and the lesson that it came from.
pub data Phrase { words: Line, lesson: Lesson }

// Splits a line into as few taught phrases as it can. Each begins on the word that the one before
// ended on, so every pair of neighbors has a teacher. It returns none if some pair was never
// taught.
pub fn Parrot.trace(self, line: Line) -> List<Phrase>? {
  claim if result is some(phrases) {
    every phrase in phrases {
      @lessons.has(phrase.lesson) and has_run(phrase.lesson.line, phrase.words)
    }
  }

  var phrases = List<Phrase>(), start = 0
  while start < line.size - 1 {
    phrase = try @longest_phrase(line[start..])
    start += phrase.words.size - 1
    phrases.push(phrase)
  }

  phrases
}

// If several lessons have the phrase, the first to teach it gets the credit.
fn Parrot.longest_phrase(self, words: [Word]) -> Phrase? {
  for size in reverse 2..words.size + 1 {
    if @lessons.first_where(lesson => has_run(lesson.line, words[..size])) is some(lesson) {
      return Phrase { words: copy words[..size], lesson }
    }
  }

  none
}
