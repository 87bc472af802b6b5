// The parrot's own attempts: random walks along a word chain, of which it keeps the most lifelike.
import random { Rng }
import ./parrot { Lesson, Parrot, every_pair_was_typed, max_line_words, min_line_words, was_typed }
import ./words { Line, Word }

const walk_count = 80

// Returns up to `count` lines to hide among the players' entries, or none at all if the parrot can
// think of nothing new. It favors the `prompts`, which are this scene's lessons.
pub fn improvise(
  parrot: Parrot,
  prompts: [Lesson],
  entries: [Line],
  count: Size,
  edit rng: Rng,
) -> List<Line> {
  claim every line in result { every_pair_was_typed(parrot.lessons, line) }
  claim every line in result { parrot.accepts(line) and not entries.has(line) }
  claim every line in result { result.count(other => other == line) == 1 }

  attempts = (walks(parrot.lessons, prompts, edit rng) + pieces(parrot.lessons, prompts)).filter(
    line => parrot.objection(line) is none and not entries.has(line)
  )
  flaws = attempts.map(line => awkwardness(parrot, prompts, line))

  var chosen = List<Line>()
  for _ in 0..count {
    // It copies the length of someone's entry, or its lines would stand out by their size.
    size = rng.choice(entries)?.size else max_line_words / 2
    unused = List.filled_by(attempts.size, at => at).filter(at => not chosen.has(attempts[at]))
    best = unused.min_by(at => flaws[at] + conspicuousness(attempts[at], size, chosen)) else break
    chosen.push(attempts[best])
  }

  chosen
}

// Lists the words that have followed each word, as many times as they did.
fn word_chain(lessons: [Lesson]) -> Map<Word, List<Word>> {
  claim every word, followers in result {
    every next in followers { was_typed(lessons, word, next) }
  }

  var chain = Map<Word, List<Word>>()
  for lesson in lessons {
    for at in 1..lesson.line.size {
      chain.get_or_insert(lesson.line[at - 1], []).push(lesson.line[at])
    }
  }

  chain
}

// Walks from the first words of some prompts, and returns every place where each could have
// stopped.
fn walks(lessons: [Lesson], prompts: [Lesson], edit rng: Rng) -> List<Line> {
  claim every line in result { every_pair_was_typed(lessons, line) }

  chain = word_chain(lessons)
  var lines = List<Line>()
  for _ in 0..walk_count {
    invariant every found in lines { every_pair_was_typed(lessons, found) }

    prompt = rng.choice(prompts) else break
    var line: Line = [prompt.line.first() else panic("a lesson is never empty")]
    while line.size < max_line_words {
      invariant every_pair_was_typed(lessons, line)

      followers = chain.get(line[line.size - 1]) else break
      line.push(rng.choice(followers) else break)
      lines.push_unique(line)
    }
  }

  lines
}

// The shortest pieces of the prompts. They're dull, but they leave the parrot something to say when
// no lessons cross, however its walks fall.
fn pieces(lessons: [Lesson], prompts: [Lesson]) -> List<Line> {
  claim every line in result { every_pair_was_typed(lessons, line) }

  var lines = List<Line>()
  for lesson in lessons {
    if not prompts.has(lesson) { continue }
    for at in 0..lesson.line.size - min_line_words + 1 {
      lines.push(copy lesson.line[at..at + min_line_words])
    }
  }

  lines
}

// A good line joins two or three phrases, starts and ends as a taught line did, and doesn't circle.
// It also has a phrase from this scene, as the players' lines will.
// The weights were chosen by reading what the parrot says.
fn awkwardness(parrot: Parrot, prompts: [Lesson], line: Line) -> Int {
  proved require parrot.trace(line) is not none

  phrases = parrot.trace(line) else panic("the parrot only walks along taught pairs")
  var flaws = if phrases.size == 1 { 40 } else { 3 * max(phrases.size - 3, 0) }
  if not parrot.lessons.any(lesson => lesson.line.first() == line.first()) { flaws += 12 }
  if not parrot.lessons.any(lesson => lesson.line.last() == line.last()) { flaws += 20 }
  if not phrases.any(phrase => prompts.has(phrase.lesson)) { flaws += 30 }
  pairs = pairs_of(line)
  flaws + 20 * (pairs.size - Set.of(pairs).size)
}

// A line stands out if it's an odd length, or if it sounds like another of the parrot's.
fn conspicuousness(line: Line, usual_size: Int, others: [Line]) -> Int {
  used = others.flat_map(other => pairs_of(other))
  2 * (line.size - usual_size).abs() + 6 * pairs_of(line).count(pair => used.has(pair))
}

fn pairs_of(line: [Word]) -> List<(Word, Word)> {
  var pairs = List<(Word, Word)>()
  for at in 1..line.size { pairs.push((line[at - 1], line[at])) }
  pairs
}
