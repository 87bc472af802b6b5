// The game at one table. It uses no ports, and what it has to say waits in `take_messages`. This
// file has its state, and the claims that all its parts keep.
part game/seats        // sitting down, leaving and being waited for
part game/responses    // what each command does
part game/undo         // taking a line back
part game/clock        // each step's time limit
part game/steps        // the run of scenes
part game/overhearing  // who gets scraps
part game/messages     // who is told what
part game/terms        // the terms that the claims use
part game/secrets      // the proofs that secrets are kept

import random { Rng }
import ./ballot { Ballot, Entries }
import ./commands { Command }
import ./names { fold_name }
import ./parrot { Lesson, Parrot }
import ./scenes { Scene }
import ./scraps { Overheard, Scrap, ScrapCount }
import ./screens { Standing, lessons_per_scene }
import ./words { Line, parse_line }

pub type SceneCount = Int where 1 <= it <= 9
pub data Settings { scene_count: SceneCount, step_time: Duration, scrap_count: ScrapCount }

type Step = lobby | teaching | writing(Entries) | voting(Ballot) | between_scenes

pub type Game {
  settings: Settings,
  rng: Rng,
  seats: List<Seat> = [],
  step: Step = :lobby,
  timer: Timer? = none,       // The lobby has none.
  program: List<Scene> = [],  // this game's scenes, in order
  scene_number: Size = 0,     // counted from 1
  first_lesson: Size = 0,     // where this scene's lessons begin among the parrot's
  // How many of each seat's lessons in this scene were taught before its player sat down.
  inherited: Map<Text, Int> = Map(),
  // Every command copies the Game, and these are the only parts that grow large.
  parrot: Frozen<Parrot> = Frozen.of(Parrot()),
  overheard: Frozen<Overheard> = Frozen.of(Overheard()),
  messages: List<Message> = [],
}
  claim if @step is :writing(entries) { entries.suit(@parrot) }
  claim if @step is :voting(ballot) { ballot.suits(@parrot) }

  // Nothing that was typed outlasts its game, however that ends.
  claim if @step is :lobby { @parrot.lessons.is_empty() and @parrot.performed.is_empty() }
  claim if @step is :lobby { @overheard.latest.is_empty() and @overheard.spent.is_empty() }

  // Until the game ends, no line that has been on a ballot is forgotten, so none is on another.
  claim every pub method {
    @step is :lobby or every line in (old self).staged() { @staged().has(line) }
  }

  // The parrot learns only what `act` says it does.
  claim every pub method except [act] { @step is :lobby or @parrot.lessons == old @parrot.lessons }

  // While a step lasts, only a command can change an entry or a vote.
  claim every pub method except [act] {
    if @steps_left() == (old self).steps_left() { identical(@step, old @step) }
  }

  // Only a command can change what a player has earned. So when a vote ends, however that happens,
  // each score goes up by that player's points, and never again.
  claim every pub method except [act, join] { @keeps_earnings_of(old self) }

  // Nobody is kept waiting for a player who has left or is done, or without a clock.
  claim every pub method {
    if (old self).is_settled() { @is_settled() }
  }

  claim every pub method { @settings == old @settings }

  // Seats are held until the game ends, and no two can earn the same points.
  claim every pub method except [join] { @step is :lobby or @names() == (old self).names() }
  claim @seats.all_distinct(seat => seat.name)

  // Only `join` makes a watcher, who goes on watching just until the scene ends.
  claim @step.is_writing_or_voting() or @has_no_watchers()
  claim every pub method except [join] { @keeps_watchers_of(old self) }

  // Once the writing has begun, nobody comes into play until the scene ends. So whoever writes or
  // votes has sat in that one seat since the teaching.
  claim every pub method {
    if (old @step).is_writing_or_voting() and @step.is_writing_or_voting() {
      every name: Text {
        if @is_playing(name) { (old self).is_playing(name) }
      }
    }
  }

  // Nobody can change the entry or the vote of a player who has left, even from their seat.
  claim every pub method {
    if (old @step).is_writing_or_voting() and @step.is_writing_or_voting() {
      every name: Text {
        (old self).is_playing(name)
          or (@entry_of(name) == (old self).entry_of(name)
            and @vote_of(name) == (old self).vote_of(name))
      }
    }
  }

  // This scene's lessons are just those that were taught since it began.
  claim every pub method { @keeps_scene_start_of(old self) }

  // Scraps are dealt as the writing begins, and at no other time.
  claim every pub method { @keeps_scraps_of(old self) }

pub fn Game.new(settings: Settings, seed: i128) -> Game {
  claim result.is_settled()

  Game { settings, rng: random.new(seed) }
}
