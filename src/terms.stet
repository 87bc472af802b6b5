// The terms that the game's claims are written in. None of this is built.
part of game

spec fn Game.names(self) -> [Text] { @seats.map(seat => seat.name) }

spec fn Game.is_playing(self, name: Str) -> Bool {
  any seat in @seats { seat.name == name and not seat.is_watching }
}

// A seat's score, and the points that it would get if the vote ended now.
spec fn Game.earnings(self, seat: Seat) -> Int {
  seat.score + if @phase is :voting(ballot) { ballot.points(seat.name) } else { 0 }
}

spec fn Game.keeps_earnings_of(self, before: Game) -> Bool {
  every seat in @seats {
    any was in before.seats {
      was.name == seat.name and before.earnings(was) == @earnings(seat)
    }
  }
}

spec fn Game.keeps_scores_of(self, before: Game) -> Bool {
  every seat in @seats {
    any was in before.seats { was.name == seat.name and was.score == seat.score }
  }
}

spec fn is_put(after: Map<Text, Line>, before: Map<Text, Line>, name: Str, line: Line) -> Bool {
  every key: Text {
    after.get(key) == if key == name { line } else { before.get(key) }
  }
}

// The lines of this game's ballots, including any that's still open.
spec fn Game.staged(self) -> [Line] {
  @parrot.performed + if @phase is :voting(ballot) { ballot.lines } else { [] }
}
