// The scraps of each other's lessons that players overhear, and the rules for drawing them.
import random { Rng }
import ./parrot { Lesson }
import ./words { Line, has_run }

pub type ScrapCount = Int where 0 <= it <= 5

pub type Side = start | end

// All that a player is told of a lesson before the reveal.
pub data Scrap { words: Line, side: Side }

// A scrap, and the lesson that it was drawn from.
pub data Quote { scrap: Scrap, source: Lesson }

// What the players have overheard in one game.
pub type Overheard {
  pub readonly latest: Map<Text, List<Quote>> = Map(),  // each listener's share of the last deal
  pub readonly spent: Set<(Text, Line)> = Set(),  // each listener, and a line that gave them one
}

pub fn Overheard.new() -> Overheard { Overheard {} }

pub fn Overheard.quotes_of(self, listener: Str) -> List<Quote> { @latest.get(listener) else [] }

pub fn Overheard.scraps_of(self, listener: Str) -> List<Scrap> {
  @quotes_of(listener).map(quote => quote.scrap)
}

// Returns the author's quotes that are whole inside the entry, in the order that they first begin
// there, and the shorter first on a tie.
pub fn Overheard.borrowed(self, author: Str, entry: Line) -> List<Quote> {
  shortest_first = @quotes_of(author).sorted_by(quote => quote.scrap.words.size)
  var found = List<Quote>()
  for at in 0..entry.size {
    for quote in shortest_first {
      words = quote.scrap.words
      if entry[at..].first_items(words.size) == words { found.push_unique(quote) }
    }
  }

  found
}

// Gives each listener up to `count` scraps of this scene's lessons, in place of the last scene's.
// `lessons` are those of the whole game.
pub fn Overheard.deal(
  edit self,
  lessons: [Lesson],
  this_scene: [Lesson],
  listeners: [Text],
  count: ScrapCount,
  edit rng: Rng,
) {
  quotes = quotable(lessons, this_scene)
  @latest = Map()
  for listener in listeners {
    offered = quotes.filter(quote => @is_news_to(listener, quote.source.line, lessons))
    @latest[listener] = draw(offered, count, edit rng)
  }

  for listener, drawn in @latest {
    for quote in drawn { @spent.add((listener, quote.source.line)) }
  }
}

fn Overheard.is_news_to(self, listener: Text, line: Line, lessons: [Lesson]) -> Bool {
  not @spent.has((listener, line))
    and not lessons.any(lesson => lesson.teacher == listener and lesson.line == line)
}

// Both ends of each line of this scene, under the name of whoever taught it first, apart from any
// end that would give a whole lesson away.
fn quotable(lessons: [Lesson], this_scene: [Lesson]) -> List<Quote> {
  var quotes = List<Quote>()
  for at, source in this_scene {
    if this_scene[..at].any(earlier => earlier.line == source.line) { continue }
    for side in Side.all {
      scrap = tear_off(source.line, side)
      if not lessons.any(lesson => has_run(scrap.words, lesson.line)) {
        quotes.push(Quote { scrap, source })
      }
    }
  }

  quotes
}

fn tear_off(line: Line, side: Side) -> Scrap {
  size = line.size / 2 + 1
  match side {
    :start => Scrap { words: copy line.first_items(size), side }
    :end => Scrap { words: copy line.last_items(size), side }
  }
}

// The line is drawn before the end, so that one with a single end to give is as likely as the rest.
fn draw(offered: [Quote], count: ScrapCount, edit rng: Rng) -> List<Quote> {
  var drawn = List<Quote>()
  while drawn.size < count {
    left = offered.filter(quote => not drawn.any(other => quote.clashes_with(other)))
    line = rng.choice(Set.of(left.map(quote => quote.source.line)).keys()) else break
    ends = left.filter(quote => quote.source.line == line)
    drawn.push(rng.choice(ends) else panic("the line came from one of those quotes"))
  }

  drawn
}

fn Quote.clashes_with(self, other: Quote) -> Bool {
  @source.line == other.source.line or @scrap.words == other.scrap.words
}
