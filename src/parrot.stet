// What the parrot remembers of one game, and which lines it would accept as its own.
import ./words { Line, Word, has_run, without_accents }

pub const min_line_words = 3
pub const max_line_words = 12

// A lesson is longer than the shortest line, so that a part of it is never all of another lesson.
pub const min_lesson_words = min_line_words + 1

pub data Lesson { teacher: Text, line: Line }

pub type Objection =
  | wrong_length(min_words: Int)
  | unknown_words(List<Word>)
  | repeats_a_lesson
  | already_performed

pub type Parrot {
  pub readonly lessons: List<Lesson> = [],
  pub readonly performed: List<Line> = [],  // every line from this game's earlier ballots
}

pub fn Parrot.new() -> Parrot { Parrot {} }

pub fn Parrot.learn(edit self, teacher: Str, line: Line) fails Objection {
  claim succeeds == (4 <= line.size <= 12)
  claim @lessons == if succeeds { old @lessons + [Lesson { teacher, line }] } else { old @lessons }
  claim @performed == old @performed

  if not (min_lesson_words <= line.size <= max_line_words) {
    fail Objection.wrong_length(min_lesson_words)
  }

  @lessons.push(Lesson { teacher, line })
}

// Leaves the parrot as if it had never had that lesson.
pub fn Parrot.forget(edit self, at: Int) -> Lesson {
  require 0 <= at < @lessons.size
  claim result == (old @lessons)[at] and @lessons == (old @lessons)[..at] + (old @lessons)[at + 1..]
  claim @performed == old @performed

  @lessons.remove(at)
}

// The parrot doesn't learn from a ballot, but nobody may use its lines again.
pub fn Parrot.retire(edit self, lines: [Line]) {
  claim @performed == old @performed + lines and @lessons == old @lessons
  claim every line in lines { not @is_new(line) }

  @performed.extend(lines)
}

// This is sorted, so that it gives away nothing about which words were neighbors.
pub fn Parrot.vocabulary(self) -> List<Text> {
  claim every word: Word {
    result.has(word.text) == any lesson in @lessons { lesson.line.has(word) }
  }

  known = Set.of(@lessons.flat_map(lesson => lesson.line.map(word => word.text))).keys()
  known.sorted_by(text => (without_accents(text), text))
}

pub spec fn was_typed(lessons: [Lesson], first: Word, second: Word) -> Bool {
  any lesson in lessons {
    any at in 1..lesson.line.size { lesson.line[at - 1] == first and lesson.line[at] == second }
  }
}

pub spec fn every_pair_was_typed(lessons: [Lesson], line: [Word]) -> Bool {
  every at in 1..line.size { was_typed(lessons, line[at - 1], line[at]) }
}

pub spec fn Parrot.knows_every_word(self, line: [Word]) -> Bool {
  every word in line {
    any lesson in @lessons { lesson.line.has(word) }
  }
}

pub spec fn Parrot.is_new(self, line: Line) -> Bool {
  not @performed.has(line) and every lesson in @lessons { not has_run(line, lesson.line) }
}

pub spec fn Parrot.accepts(self, line: Line) -> Bool {
  3 <= line.size <= 12 and @knows_every_word(line) and @is_new(line)
}

// Returns why a line can't go on a ballot. The parrot's lines and the players' take the same test.
pub fn Parrot.objection(self, line: Line) -> Objection? {
  claim (result is none) == @accepts(line)

  if not (min_line_words <= line.size <= max_line_words) { return :wrong_length(min_line_words) }
  unknown = line.filter(word => not @lessons.any(lesson => lesson.line.has(word)))
  if not unknown.is_empty() { return :unknown_words(unknown) }
  if @lessons.any(lesson => has_run(line, lesson.line)) { return :repeats_a_lesson }
  if @performed.has(line) { return :already_performed }
  none
}

// All that a refusal adds to the word list is whether the line has a whole lesson inside it.
// Nothing calls this. It's only here to be proved.
pub fn objections_hide_lessons(a: Parrot, b: Parrot, line: Line) -> ProofOnly<Bool> {
  claim result

  if a.vocabulary() != b.vocabulary() or a.performed != b.performed { return proof_only(true) }

  proof filter_same(
    line,
    word => not a.lessons.any(lesson => lesson.line.has(word)),
    word => not b.lessons.any(lesson => lesson.line.has(word)),
  )
  (first, second) = (a.objection(line), b.objection(line))
  proof_only(
    first == second or first is some(:repeats_a_lesson) or second is some(:repeats_a_lesson)
  )
}

// A run of words, and the lesson that it came from.
pub data Phrase { words: Line, lesson: Lesson }

// The phrases are the whole line, in order, and each begins on the word that the one before ended
// on.
pub spec fn spell_out(phrases: [Phrase], line: [Word]) -> Bool {
  last = phrases.last() else return line.size <= 1
  start = line.size - last.words.size
  0 <= start < line.size - 1
    and line[start..] == last.words
    and spell_out(phrases[..phrases.size - 1], line[..start + 1])
}

// The phrase is in the lesson that it's credited to, and in none that was taught before that.
pub spec fn credits_first_teacher(lessons: [Lesson], phrase: Phrase) -> Bool {
  any at in 0..lessons.size {
    lessons[at] == phrase.lesson
      and has_run(lessons[at].line, phrase.words)
      and every earlier in 0..at { not has_run(lessons[earlier].line, phrase.words) }
  }
}

// Splits a line into as few taught phrases as it can. Each begins on the word that the one before
// ended on, so every pair of neighbors has a teacher. It returns none if some pair was never
// taught.
pub fn Parrot.trace(self, line: Line) -> List<Phrase>? {
  claim (result is not none) == every_pair_was_typed(@lessons, line)
  claim if result is some(phrases) { spell_out(phrases, line) }
  claim if result is some(phrases) {
    every phrase in phrases { credits_first_teacher(@lessons, phrase) }
  }

  claim terminates

  var phrases = List<Phrase>(), start = 0
  while start < line.size - 1 {
    // The phrases so far spell out the line up to and including the word at `start`.
    invariant spell_out(phrases, line[..min(start + 1, line.size)])

    phrase = try @longest_phrase(line[start..])
    start += phrase.words.size - 1
    phrases.push(phrase)
  }

  phrases
}

// If several lessons have the phrase, the first to teach it gets the credit.
fn Parrot.longest_phrase(self, words: [Word]) -> Phrase? {
  proved require words.size >= 2
  claim (result is not none) == was_typed(@lessons, words[0], words[1])
  claim if result is some(phrase) {
    2 <= phrase.words.size <= words.size
      and phrase.words == words[..phrase.words.size]
      and every_pair_was_typed(@lessons, phrase.words)
      and credits_first_teacher(@lessons, phrase)
  }

  proof typed_pair_is_a_run(@lessons, words[..2])
  for size in reverse 2..words.size + 1 {
    invariant size > 2 or not was_typed(@lessons, words[0], words[1])

    if @lessons.first_where(lesson => has_run(lesson.line, words[..size])) is some(lesson) {
      return Phrase { words: copy words[..size], lesson }
    }
  }

  none
}

proof fn typed_pair_is_a_run(lessons: [Lesson], pair: [Word]) {
  require pair.size == 2
  claim if was_typed(lessons, pair[0], pair[1]) {
    any lesson in lessons { has_run(lesson.line, pair) }
  }

  prove every lesson in lessons {
    every at in 1..lesson.line.size {
      if lesson.line[at - 1] == pair[0] and lesson.line[at] == pair[1] {
        lesson.line[at - 1..at + 1] == pair and has_run(lesson.line, pair)
      }
    }
  }
}
