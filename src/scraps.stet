// The scraps of each other's lessons that players overhear, and the rules for drawing them.
import random { Rng }
import ./parrot { Lesson }
import ./words { Line, has_run }

pub type ScrapCount = Int where 0 <= it <= 5

pub type Side = start | end

// All that a player is told of a lesson before the reveal.
pub data Scrap { words: Line, side: Side }

// A scrap, and the lesson that it was drawn from.
pub data Quote { scrap: Scrap, source: Lesson }

// What the players have overheard in one game.
pub type Overheard {
  pub readonly latest: Map<Text, List<Quote>> = Map(),  // each listener's share of the last deal
  pub readonly spent: Set<(Text, Line)> = Set(),  // each listener, and a line that gave them one
}
  claim every listener, share in @latest {
    every quote in share { @spent.has((listener, quote.source.line)) }
  }

pub fn Overheard.new() -> Overheard { Overheard {} }

pub fn Overheard.quotes_of(self, listener: Str) -> List<Quote> { @latest.get(listener) else [] }

pub fn Overheard.scraps_of(self, listener: Str) -> List<Scrap> {
  @quotes_of(listener).map(quote => quote.scrap)
}

// Returns the author's quotes that are whole inside the entry, in the order that they first begin
// there, and the shorter first on a tie.
pub fn Overheard.borrowed(self, author: Str, entry: Line) -> List<Quote> {
  shortest_first = @quotes_of(author).sorted_by(quote => quote.scrap.words.size)
  var found = List<Quote>()
  for at in 0..entry.size {
    for quote in shortest_first {
      words = quote.scrap.words
      if entry[at..].first_items(words.size) == words { found.push_unique(quote) }
    }
  }

  found
}

// The scrap is one end of the line, with half its words, rounded down, plus one.
spec fn Scrap.is_torn_from(self, line: Line) -> Bool {
  @words.size == line.size / 2 + 1
    and @words.size <= line.size
    and @words
      == if @side is :start { line[..@words.size] } else { line[line.size - @words.size..] }
}

// The source is the first lesson of this scene with its line, and no lesson is inside the scrap.
spec fn Quote.is_quotable(self, lessons: [Lesson], first_lesson: Size) -> Bool {
  @scrap.is_torn_from(@source.line)
    and (every lesson in lessons { not has_run(@scrap.words, lesson.line) })
    and any at in first_lesson..lessons.size {
      lessons[at] == @source
        and every earlier in first_lesson..at { lessons[earlier].line != @source.line }
    }
}

spec fn Overheard.allows(
  self,
  listener: Text,
  quote: Quote,
  lessons: [Lesson],
  first_lesson: Size,
) -> Bool {
  quote.is_quotable(lessons, first_lesson)
    and not @spent.has((listener, quote.source.line))
    and not lessons.has(Lesson { teacher: listener, line: quote.source.line })
}

spec fn are_apart(quotes: [Quote]) -> Bool {
  quotes.all_distinct(quote => quote.source.line)
    and quotes.all_distinct(quote => quote.scrap.words)
}

spec fn rule_out(quotes: [Quote], further: Quote) -> Bool {
  any quote in quotes {
    quote.source.line == further.source.line or quote.scrap.words == further.scrap.words
  }
}

// After what has been overheard so far, these quotes keep the rules, and there are `count` of them
// unless the rules allow no further one.
pub spec fn Overheard.is_fair_share(
  self,
  listener: Text,
  quotes: [Quote],
  lessons: [Lesson],
  first_lesson: Size,
  count: Int,
) -> Bool {
  opaque
  quotes.size <= count
    and are_apart(quotes)
    and (every quote in quotes { @allows(listener, quote, lessons, first_lesson) })
    and (quotes.size == count or every further: Quote {
      if @allows(listener, further, lessons, first_lesson) { rule_out(quotes, further) }
    })
}

// What a fair share means for the teachers: it's really theirs, and never a whole line. And it's
// never more of a line that the listener has had a scrap of.
pub proof fn fair_shares_do_no_harm(
  before: Overheard,
  listener: Text,
  quotes: [Quote],
  lessons: [Lesson],
  first_lesson: Size,
  count: Int,
) {
  require before.is_fair_share(listener, quotes, lessons, first_lesson, count)
  claim every quote in quotes {
    any at in first_lesson..lessons.size {
      lessons[at].teacher != listener and has_run(lessons[at].line, quote.scrap.words)
    }
  }

  claim every quote in quotes {
    every lesson in lessons { not has_run(quote.scrap.words, lesson.line) }
  }

  claim every quote in quotes { not before.spent.has((listener, quote.source.line)) }
  claim quotes.all_distinct(quote => quote.source.line)
}

// Gives each listener up to `count` scraps of this scene's lessons, which begin at `first_lesson`,
// in place of the last scene's.
pub fn Overheard.deal(
  edit self,
  lessons: [Lesson],
  first_lesson: Size,
  listeners: [Text],
  count: ScrapCount,
  edit rng: Rng,
) {
  claim every name: Text {
    if listeners.has(name) {
      @latest.get(name) is some(share)
        and (old self).is_fair_share(name, share, lessons, first_lesson, count)
    } else {
      not @latest.has(name)
    }
  }

  // A line is spent for just those who got a scrap of it.
  claim every name: Text, line: Line {
    @spent.has((name, line))
      == ((old @spent).has((name, line))
        or (@latest.get(name) is some(share) and share.any(quote => quote.source.line == line)))
  }

  quotes = quotable(lessons, first_lesson)
  var shares = Map<Text, List<Quote>>()
  for at, listener in listeners {
    invariant every name: Text {
      if listeners[..at].has(name) {
        shares.get(name) is some(share)
          and @is_fair_share(name, share, lessons, first_lesson, count)
      } else {
        not shares.has(name)
      }
    }

    offered = quotes.filter(quote => @is_news_to(listener, quote.source.line, lessons))
    prove every quote: Quote {
      offered.has(quote) == @allows(listener, quote, lessons, first_lesson)
    }

    drawn = draw(offered, count, edit rng)
    prove @is_fair_share(listener, drawn, lessons, first_lesson, count)
    shares[listener] = drawn
  }

  for listener, drawn in shares {
    invariant every name: Text, line: Line {
      @spent.has((name, line))
        == ((old @spent).has((name, line))
          or (not _rest.has(name)
            and shares.get(name) is some(share)
            and share.any(quote => quote.source.line == line)))
    }

    @spent.extend(drawn.map(quote => (listener, quote.source.line)))
  }

  @latest = shares
}

fn Overheard.is_news_to(self, listener: Text, line: Line, lessons: [Lesson]) -> Bool {
  not @spent.has((listener, line))
    and not lessons.any(lesson => lesson.teacher == listener and lesson.line == line)
}

// Both ends of each line of this scene, under the name of whoever taught it first, apart from any
// end that would give a whole lesson away.
fn quotable(lessons: [Lesson], first_lesson: Size) -> List<Quote> {
  claim every quote: Quote {
    result.has(quote) == quote.is_quotable(lessons, first_lesson)
  }

  var quotes = List<Quote>()
  for at in first_lesson..lessons.size {
    invariant every quote in quotes { quote.is_quotable(lessons, first_lesson) }
    invariant every quote: Quote {
      if quote.is_quotable(lessons, first_lesson) and lessons[first_lesson..at].has(quote.source) {
        quotes.has(quote)
      }
    }

    source = lessons[at]
    if lessons[first_lesson..at].any(earlier => earlier.line == source.line) { continue }
    for scrap in [tear_off(source.line, :start), tear_off(source.line, :end)] {
      if not lessons.any(lesson => has_run(scrap.words, lesson.line)) {
        quotes.push(Quote { scrap, source })
      }
    }
  }

  quotes
}

fn tear_off(line: Line, side: Side) -> Scrap {
  claim result.is_torn_from(line) and result.side == side

  size = line.size / 2 + 1
  match side {
    :start => Scrap { words: copy line[..size], side }
    :end => Scrap { words: copy line[line.size - size..], side }
  }
}

// The line is drawn before the end, so that one with a single end to give is as likely as the rest.
fn draw(offered: [Quote], count: ScrapCount, edit rng: Rng) -> List<Quote> {
  claim result.size <= count and are_apart(result) and every quote in result { offered.has(quote) }
  claim result.size == count or every further in offered { rule_out(result, further) }

  var drawn = List<Quote>()
  while drawn.size < count {
    left = offered.filter(quote => not drawn.any(other => quote.clashes_with(other)))
    line = rng.choice(Set.of(left.map(quote => quote.source.line)).keys()) else break
    ends = left.filter(quote => quote.source.line == line)
    drawn.push(rng.choice(ends) else panic("the line came from one of those quotes"))
  }

  drawn
}

fn Quote.clashes_with(self, other: Quote) -> Bool {
  @source.line == other.source.line or @scrap.words == other.scrap.words
}
