// The game at one table. It uses no ports, and what it has to say waits in `take_messages`.
part game/clock, game/responses, game/seats, game/secrets, game/terms, game/undo

import random { Rng }
import ./ballot { Ballot, Entries }
import ./commands { Command }
import ./names { name_key }
import ./parrot { Lesson, Parrot }
import ./scenes { Scene }
import ./scraps { Overheard, Scrap, ScrapCount }
import ./screens { Standing, lessons_per_scene }
import ./words { Line, parse_line }

const min_players = 2

pub type SceneCount = Int where 1 <= it <= 9
pub data Settings { scene_count: SceneCount, step_time: Duration, scrap_count: ScrapCount }

pub data Message { to: Text, text: Text }

type Step = lobby | teaching | writing(Entries) | voting(Ballot) | between_scenes

pub type Game {
  settings: Settings,
  rng: Rng,
  seats: List<Seat> = [],
  step: Step = :lobby,
  timer: Timer? = none,       // The lobby has none.
  program: List<Scene> = [],  // this game's scenes, in order
  scene_number: Size = 0,     // counted from 1
  first_lesson: Size = 0,     // where this scene's lessons begin among the parrot's
  // How many of each seat's lessons in this scene were taught before its player sat down.
  inherited: Map<Text, Int> = Map(),
  // Every command copies the Game, and these are the only parts that grow large.
  parrot: Frozen<Parrot> = Frozen.of(Parrot()),
  overheard: Frozen<Overheard> = Frozen.of(Overheard()),
  messages: List<Message> = [],
}
  claim if @step is :writing(entries) { entries.suit(@parrot) }
  claim if @step is :voting(ballot) { ballot.suits(@parrot) }

  // Nothing that was typed outlasts its game, however that ends.
  claim if @step is :lobby { @parrot.lessons.is_empty() and @parrot.performed.is_empty() }
  claim if @step is :lobby { @overheard.latest.is_empty() and @overheard.spent.is_empty() }

  // Until the game ends, no line that has been on a ballot is forgotten, so none is on another.
  claim every pub method {
    @step is :lobby or every line in (old self).staged() { @staged().has(line) }
  }

  // The parrot learns only what `act` says it does.
  claim every pub method except [act] { @step is :lobby or @parrot.lessons == old @parrot.lessons }

  // While a step lasts, only a command can change an entry or a vote.
  claim every pub method except [act] {
    if @steps_left() == (old self).steps_left() { identical(@step, old @step) }
  }

  // Only a command can change what a player has earned. So when a vote ends, however that happens,
  // each score goes up by that player's points, and never again.
  claim every pub method except [act, join] { @keeps_earnings_of(old self) }

  // Nobody is kept waiting for a player who has left or is done, or without a clock.
  claim every pub method {
    if (old self).is_settled() { @is_settled() }
  }

  claim every pub method { @settings == old @settings }

  // Seats are held until the game ends, and no two can earn the same points.
  claim every pub method except [join] { @step is :lobby or @names() == (old self).names() }
  claim @seats.all_distinct(seat => seat.name)

  // Only `join` makes a watcher, who goes on watching just until the scene ends.
  claim @step is :writing(_) | :voting(_) or @has_no_watchers()
  claim every pub method except [join] { @keeps_watchers_of(old self) }

  // Once the writing has begun, nobody comes into play until the scene ends. So whoever writes or
  // votes has sat in that one seat since the teaching.
  claim every pub method {
    if (old self).is_contest_on() and @is_contest_on() {
      every name: Text {
        if @is_playing(name) { (old self).is_playing(name) }
      }
    }
  }

  // Nobody can change the entry or the vote of a player who has left, even from their seat.
  claim every pub method { @keeps_handed_in(old self) }

  // This scene's lessons are just those that were taught since it began.
  claim every pub method { @keeps_scene_start_of(old self) }

  // Scraps are dealt as the writing begins, and at no other time.
  claim every pub method { @keeps_scraps_of(old self) }

pub fn Game.new(settings: Settings, seed: i128) -> Game {
  claim result.is_settled()

  Game { settings, rng: random.new(seed) }
}

// The most steps that this game can still take, counting the one that it's in.
pub fn Game.steps_left(self) -> Int {
  later_scenes = max(@program.size - @scene_number, 0)
  match @step {
    :lobby => 0
    :teaching => 4 * later_scenes + 3
    :writing(_) => 4 * later_scenes + 2
    :voting(_) => 4 * later_scenes + 1
    :between_scenes => 4 * max(later_scenes, 1)
  }
}

pub fn Game.take_messages(edit self) -> List<Message> { replace(edit @messages, []) }

fn Game.start(edit self, name: Str) {
  claim old @step is :lobby
    or @messages == old @messages + [Message { to: name, text: "A game is already under way." }]
  claim identical(@overheard, old @overheard)
  claim @keeps_scene_start_of(old self)
  claim @names() == (old self).names()
  claim if old @step is :lobby and @step is not :lobby {
    @step is :teaching
      and @timer is none
      and @parrot.lessons.is_empty()
      and @parrot.performed.is_empty()
      and every seat in @seats { seat.score == 0 }
  } else {
    identical(self, Game { ..old self, messages: @messages })
  }

  if @step is not :lobby { return @tell(name, screens.already_started) }
  if @present().size < min_players { return @tell(name, screens.too_few_to_start(min_players)) }

  @program = @rng.sample(scenes.all, @settings.scene_count)
  @scene_number = 0
  for edit seat in @seats { seat.score = 0 }
  prove @names() == (old self).names()
  @announce(screens.start_notice(name, @settings.step_time))
  @open_scene()
}

// A watcher's seat may have scraps, but they're the secret of whoever left it.
fn Game.scraps_shown_to(self, name: Str) -> List<Scrap> {
  if @step is :writing(_) and @seat(name).is_playing() { @overheard.scraps_of(name) } else { [] }
}

// Ends each step that has nobody left to wait for, and starts the clock on a new one.
fn Game.advance(edit self, now: MonotonicTime) {
  claim @keeps_earnings_of(old self) and @keeps_watchers_of(old self)
  claim @keeps_contest_of(old self) and @keeps_scraps_of(old self)
  claim @keeps_scene_start_of(old self)
  claim @step is :lobby or @parrot.lessons == old @parrot.lessons
  claim @step is :lobby or every line in (old self).staged() { @staged().has(line) }
  claim if @step is :writing(_) | :voting(_) { old @step is not :between_scenes }
  claim if old @step is not :lobby or old @timer is none { @is_settled() }
  claim if old @step is :lobby or (old self).awaits_someone() {
    identical(self, Game { ..old self, timer: @timer })
      and if old @step is :lobby or old @timer is not none {
        @timer == old @timer
      } else {
        @deadline() == now + @settings.step_time
      }
  } else {
    @moves_on_from(old self, now)
  }

  claim terminates

  while @step is not :lobby and @awaited().is_empty() {
    invariant identical(self, old self)
      or (old @step is not :lobby
        and not (old self).awaits_someone()
        and @steps_left() < (old self).steps_left()
        and @timer is none)
    invariant @keeps_contest_of(old self) and @keeps_scraps_of(old self)
    invariant @keeps_scene_start_of(old self)
    invariant if @step is :teaching { identical(self, old self) or @awaits_someone() }
    invariant if @step is :writing(_) | :voting(_) { old @step is not :between_scenes }
    decreases @steps_left()

    @end_step()
  }

  if @step is not :lobby and @timer is none { @timer = Timer(now, @settings.step_time) }
}

fn Game.end_step(edit self) {
  claim @keeps_earnings_of(old self) and @keeps_watchers_of(old self)
  claim @keeps_contest_of(old self) and @keeps_scraps_of(old self)
  claim @keeps_scene_start_of(old self)
  claim if @step is :teaching { @awaits_someone() }
  claim if @step is :writing(_) { old @step is :teaching }
  claim @step is :lobby or @names() == (old self).names()
  claim if @step is :writing(entries) { entries.by_author.is_empty() }
  claim if @step is :voting(ballot) {
    old @step is :writing(entries)
      and identical(ballot.entries, entries.by_author)
      and ballot.votes.is_empty()
  }

  claim old @step is :lobby or (@steps_left() < (old self).steps_left() and @timer is none)
  claim @step is :lobby or @parrot.performed == (old self).staged()
  claim @step is :lobby or @parrot.lessons == old @parrot.lessons

  match @step {
    :lobby => {}
    :teaching => @open_writing()
    :writing(entries) => @open_vote(entries)
    :voting(ballot) => @reveal_ballot(ballot)
    :between_scenes => @open_scene()
  }
}

fn Game.open_scene(edit self) {
  proved require @has_no_watchers()
  claim @step is :lobby or (@step is :teaching and @awaits_someone())
  claim if (old self).present().size >= 2 { @step is :teaching and @names() == (old self).names() }

  if @present().size < min_players {
    @announce(screens.too_few_to_go_on)
    return @end_game()
  }

  @scene_number += 1
  @first_lesson = @parrot.lessons.size
  @inherited.clear()
  @announce(@scene_heading())
  @begin(:teaching)
}

fn Game.open_writing(edit self) {
  proved require @step is :teaching
  claim if @is_contest_on() { @has_dealt_after(old @overheard) }

  if @parrot.lessons.size == @first_lesson { return @close_scene(screens.nobody_taught) }

  lessons = @parrot.lessons
  listeners = @present()
  @overheard.edit_value(
    overheard => overheard.deal(lessons, @first_lesson, listeners, @settings.scrap_count, edit @rng)
  )
  @begin(:writing(Entries()))
}

fn Game.open_vote(edit self, entries: Entries) {
  proved require entries.suit(@parrot)

  if entries.by_author.is_empty() { return @close_scene(screens.nobody_wrote) }

  ballot = Ballot.draw_up(@parrot, @parrot.lessons[@first_lesson..], entries, edit @rng)
    else return @close_scene(screens.parrot_is_speechless)
  @begin(:voting(ballot))
}

fn Game.reveal_ballot(edit self, ballot: Ballot) {
  proved require ballot.suits(@parrot)
  claim @step is :between_scenes | :lobby
  claim @step is :lobby or @names() == (old self).names()
  claim every seat in @seats {
    any was in old @seats {
      was.name == seat.name and seat.score == was.score + ballot.points(was.name)
    }
  }

  for edit seat in @seats { seat.score += ballot.points(seat.name) }
  @close_scene(screens.the_reveal(ballot, @parrot, @overheard))

  // This comes last, since the lines of a ballot that's still open have to be new.
  if @step is not :lobby { @parrot.edit_value(parrot => parrot.retire(ballot.lines)) }
}

fn Game.close_scene(edit self, outcome: Str) {
  claim @step is :between_scenes | :lobby
  claim @step is :lobby or @names() == (old self).names()
  claim @keeps_scores_of(old self)

  for edit seat in @seats { seat.role = :player }
  @announce("\n{outcome}")
  if @scene_number >= @program.size { return @end_game() }
  @announce(screens.scores(@standings()))
  @begin(:between_scenes)
}

fn Game.end_game(edit self) {
  proved require @has_no_watchers()
  claim @step is :lobby
  claim @keeps_scores_of(old self)

  @announce(screens.curtain_call(@standings()))
  @free_empty_seats()
  @step = :lobby
  @parrot = Frozen.of(Parrot())
  @overheard = Frozen.of(Overheard())
  @begin(:lobby)
}

// The leader comes first.
fn Game.standings(self) -> List<Standing> {
  @seats.map(seat => Standing { name: seat.name, score: seat.score }).sorted_by(each => -each.score)
}

fn Game.begin(edit self, take step: Step) {
  proved require if step is :writing(entries) { entries.suit(@parrot) }
  proved require if step is :voting(ballot) { ballot.suits(@parrot) }
  proved require if step is :lobby { @step is :lobby }
  proved require step is :writing(_) | :voting(_) or @has_no_watchers()
  claim identical(self, Game { ..old self, step, timer: none, seats: @seats, messages: @messages })
  claim @seats == (old @seats).map(seat => Seat { ..seat, is_done: false })

  @step = step
  @timer = none
  for edit seat in @seats { seat.is_done = false }
  for name in @present() { @prompt(name) }
}

// Tells a player what the table expects of them.
fn Game.prompt(edit self, name: Str) {
  claim identical(self, Game { ..old self, messages: @messages })
  claim every viewer: Text {
    viewer == name or @sent_to(viewer) == (old self).sent_to(viewer)
  }

  claim @messages
    == old @messages
      + [Message { to: name, text: (old self).request(name) }]
      + if (old self).status(name) is some(text) { [Message { to: name, text }] } else { [] }

  @tell(name, @request(name))
  if @status(name) is some(status) { @tell(name, status) }
}

fn Game.status(self, name: Str) -> Text? {
  match @seat(name).role {
    :watcher_in_new_seat => screens.watching_in_new_seat
    :watcher_in_held_seat => screens.watching_in_held_seat
    :player if @seat(name).is_done => screens.waiting_for_others(@awaited())
    :player => none
  }
}

fn Game.request(self, name: Str) -> Text {
  is_watching = not @seat(name).is_playing()
  match @step {
    :lobby => screens.lobby_prompt
    :teaching => screens.teaching_prompt(@scene(), @lessons_left(name), @settings.scrap_count)
    :writing(_) if is_watching => screens.watching_the_writing(@parrot.vocabulary())
    :writing(_) => screens.writing_prompt(@parrot.vocabulary(), @scraps_shown_to(name))
    :voting(ballot) if is_watching => screens.watching_the_vote(ballot.lines)
    :voting(ballot) => screens.voting_prompt(ballot.lines, ballot.entries.get(name))
    :between_scenes => screens.next_scene_prompt
  }
}

fn Game.scene_heading(self) -> Text {
  screens.scene_heading(@scene(), @scene_number, @program.size)
}

fn Game.scene(self) -> read Scene { @program[@scene_number - 1] }

fn Game.tell(edit self, name: Str, text: Str) { @messages.push(Message { to: name, text }) }

fn Game.announce(edit self, text: Str) { @tell_each(@present(), text) }

fn Game.tell_each(edit self, names: [Text], text: Str) {
  claim identical(self, Game { ..old self, messages: @messages })
  claim @messages == old @messages + names.map(to => Message { to, text })

  for name in names { @tell(name, text) }
}
