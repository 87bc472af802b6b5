// The game at one table. It uses no ports, and what it has to say waits in `take_messages`.
part game/clock, game/seats, game/secrets, game/terms

import random { Rng }
import ./ballot { Ballot, Entries }
import ./commands { Command }
import ./names { name_key }
import ./parrot { Lesson, Parrot }
import ./scenes { Scene }
import ./scraps { Overheard, Scrap, ScrapCount }
import ./screens { Standing, lessons_per_scene }
import ./words { Line, parse_line }

const min_players = 2

pub type SceneCount = Int where 1 <= it <= 9
pub data Settings { scene_count: SceneCount, step_time: Duration, scrap_count: ScrapCount }

pub data Message { to: Text, text: Text }

type Step = lobby | teaching | writing(Entries) | voting(Ballot) | between_scenes

pub type Game {
  settings: Settings,
  rng: Rng,
  seats: List<Seat> = [],
  step: Step = :lobby,
  timer: Timer? = none,       // The lobby has none.
  program: List<Scene> = [],  // this game's scenes, in order
  scene_number: Size = 0,     // counted from 1
  first_lesson: Size = 0,     // where this scene's lessons begin among the parrot's
  // How many of each seat's lessons in this scene were taught before its player sat down.
  inherited: Map<Text, Int> = Map(),
  // Every command copies the Game, and these are the only parts that grow large.
  parrot: Frozen<Parrot> = Frozen.of(Parrot()),
  overheard: Frozen<Overheard> = Frozen.of(Overheard()),
  messages: List<Message> = [],
}
  claim if @step is :writing(entries) { entries.suit(@parrot) }
  claim if @step is :voting(ballot) { ballot.suits(@parrot) }

  // Nothing that was typed outlasts its game, however that ends.
  claim if @step is :lobby { @parrot.lessons.is_empty() and @parrot.performed.is_empty() }
  claim if @step is :lobby { @overheard.latest.is_empty() and @overheard.spent.is_empty() }

  // Until the game ends, no line that has been on a ballot is forgotten, so none is on another.
  claim every pub method {
    @step is :lobby or every line in (old self).staged() { @staged().has(line) }
  }

  // The parrot learns only what `act` says it does.
  claim every pub method except [act] { @step is :lobby or @parrot.lessons == old @parrot.lessons }

  // While a step lasts, only a command can change an entry or a vote.
  claim every pub method except [act] {
    if @steps_left() == (old self).steps_left() { identical(@step, old @step) }
  }

  // Only a command can change what a player has earned. So when a vote ends, however that happens,
  // each score goes up by that player's points, and never again.
  claim every pub method except [act, join] { @keeps_earnings_of(old self) }

  // Nobody is kept waiting for a player who has left or is done, or without a clock.
  claim every pub method {
    if (old self).is_settled() { @is_settled() }
  }

  claim every pub method { @settings == old @settings }

  // Seats are held until the game ends, and no two can earn the same points.
  claim every pub method except [join] { @step is :lobby or @names() == (old self).names() }
  claim @seats.all_distinct(seat => seat.name)

  // Only `join` makes a watcher, who goes on watching just until the scene ends.
  claim @step is :writing(_) | :voting(_) or @has_no_watchers()
  claim every pub method except [join] { @keeps_watchers_of(old self) }

  // Once the writing has begun, nobody comes into play until the scene ends. So whoever writes or
  // votes has sat in that one seat since the teaching.
  claim every pub method {
    if (old self).is_contest_on() and @is_contest_on() {
      every name: Text {
        if @is_playing(name) { (old self).is_playing(name) }
      }
    }
  }

  // Nobody can change the entry or the vote of a player who has left, even from their seat.
  claim every pub method { @keeps_handed_in(old self) }

  // This scene's lessons are just those that were taught since it began.
  claim every pub method { @keeps_scene_start_of(old self) }

  // Scraps are dealt as the writing begins, and at no other time.
  claim every pub method { @keeps_scraps_of(old self) }

pub fn Game.new(settings: Settings, seed: i128) -> Game {
  claim result.is_settled()

  Game { settings, rng: random.new(seed) }
}

// The most steps that this game can still take, counting the one that it's in.
pub fn Game.steps_left(self) -> Int {
  later_scenes = max(@program.size - @scene_number, 0)
  match @step {
    :lobby => 0
    :teaching => 4 * later_scenes + 3
    :writing(_) => 4 * later_scenes + 2
    :voting(_) => 4 * later_scenes + 1
    :between_scenes => 4 * max(later_scenes, 1)
  }
}

pub fn Game.take_messages(edit self) -> List<Message> { replace(edit @messages, []) }

pub fn Game.act(edit self, name: Str, command: Command, now: MonotonicTime) {
  // A lesson is a line that its teacher typed while teaching, in this game, and hasn't taken back.
  claim if old @step is :lobby and @step is not :lobby {
    @parrot.lessons.is_empty() and @parrot.performed.is_empty()
  }

  claim @step is :lobby
    or @parrot.lessons == old @parrot.lessons
    or (old @step is :teaching
      and command is :say(typed)
      and @parrot.lessons
        == old @parrot.lessons + [Lesson { teacher: name, line: parse_line(typed) }])
    or (old @step is :teaching and command is :undo and @lacks_latest_line_of(old self, name))

  claim if command is :undo and (old self).is_settled() { @is_after_undo(old self, name) }

  // /undo costs one lesson at most, and never another player's, or one from a teaching that's over.
  claim if command is :undo and @step is not :lobby {
    closed_count = if old @step is :teaching { old @first_lesson } else { old @parrot.lessons.size }

    @parrot.lessons.size >= old @parrot.lessons.size - 1
      and @parrot.lessons.first_items(closed_count)
        == (old @parrot.lessons).first_items(closed_count)
      and every lesson in old @parrot.lessons {
        lesson.teacher == name or @parrot.lessons.has(lesson)
      }
  }

  // What `respond` leaves a player with is what they keep, even if the vote now ends.
  claim @keeps_earnings_of((old self).after_response(name, command))

  // A step ends just when nobody is left to wait for, so no player can end it for another.
  claim if (old self).is_settled() and old @step is not :lobby {
    if (old self).after_response(name, command).awaits_someone() {
      @stays_at(old self) and identical(self, (old self).after_response(name, command))
    } else {
      @moves_on_from(old self, now)
    }
  }

  claim if (old self).is_settled() and old @step is not :lobby {
    if (old self).awaits_someone_but(name) {
      @stays_at(old self)
    } else {
      command is not :done or @moves_on_from(old self, now)
    }
  }

  @respond(name, command)
  prove if old @step is :lobby and @step is not :lobby { @awaits_someone() }
  @advance(now)
}

// Takes a command, but leaves it to `advance` to end the step.
fn Game.respond(edit self, name: Str, command: Command) {
  claim @names() == (old self).names()
  claim @keeps_watchers_of(old self) and @staged() == (old self).staged()
  claim identical(@overheard, old @overheard)
  claim @keeps_scene_start_of(old self)
  claim if old @step is :lobby and @step is not :lobby {
    @step is :teaching and every seat in @seats { seat.score == 0 }
  } else {
    every at, seat in @seats { seat.score == (old @seats)[at].score }
  }

  claim if old @step is :lobby {
    old @timer is not none or @timer is none
  } else {
    @stays_at(old self)
  }

  claim if old @step is not :lobby {
    every at, seat in @seats {
      was = (old @seats)[at]
      seat == was or (was.name == name and seat == Seat { ..was, is_done: command is not :undo })
    }
  }

  claim if command is :undo { @is_after_undo(old self, name) }

  claim if command is :done and old @step is not :lobby {
    @awaits_someone() == (old self).awaits_someone_but(name)
  }

  claim old @step is :lobby or @keeps_command_private(old self, name)

  // What a player says becomes their entry or their vote if it's allowed, and changes no other.
  spec is_playing = (old self).is_playing(name)
  claim if old @step is :writing(before) {
    @step is :writing(after)
      and if is_playing and command is :say(typed) and @parrot.accepts(parse_line(typed)) {
        is_put(after.by_author, before.by_author, name, parse_line(typed))
      } else {
        identical(after, before)
      }
  }

  claim if old @step is :voting(before) {
    @step is :voting(after)
      and after.lines == before.lines
      and identical(after.entries, before.entries)
      and if is_playing
          and command is :say(typed)
          and typed.to_int() is some(number)
          and before.allows_vote(name, number) {
            is_put(after.votes, before.votes, name, before.lines[number - 1])
          } else {
            identical(after, before)
          }
  }

  match command {
    :say(typed) => @hear(name, typed)
    :blank => if @step is :between_scenes { @pass(name) } else { @prompt(name) }
    :start => @start(name)
    :done => @pass(name)
    :undo => @take_back(name)
    :words => @show_words(name)
    :help => @tell(name, screens.help(@settings.scrap_count))
    :unknown => @tell(name, screens.unknown_command)
  }
}

// Only claims use this, since they can't call a method that edits.
fn Game.after_response(self, name: Str, command: Command) -> Game {
  var game = copy self
  game.respond(name, command)
  game
}

fn Game.start(edit self, name: Str) {
  claim old @step is :lobby
    or @messages == old @messages + [Message { to: name, text: "A game is already under way." }]
  claim identical(@overheard, old @overheard)
  claim @keeps_scene_start_of(old self)
  claim @names() == (old self).names()
  claim if old @step is :lobby and @step is not :lobby {
    @step is :teaching
      and @timer is none
      and @parrot.lessons.is_empty()
      and @parrot.performed.is_empty()
      and every seat in @seats { seat.score == 0 }
  } else {
    identical(self, Game { ..old self, messages: @messages })
  }

  if @step is not :lobby { return @tell(name, screens.already_started) }
  if @present().size < min_players { return @tell(name, screens.too_few_to_start(min_players)) }

  @program = @rng.sample(scenes.all, @settings.scene_count)
  @scene_number = 0
  for edit seat in @seats { seat.score = 0 }
  prove @names() == (old self).names()
  @announce(screens.start_notice(name, @settings.step_time))
  @open_scene()
}

// Watching the list grow would show what the others are typing.
fn Game.show_words(edit self, name: Str) {
  if @step is :teaching { return @tell(name, screens.words_are_hidden) }

  @tell(name, screens.materials(@parrot.vocabulary(), @scraps_shown_to(name)))
}

// A watcher's seat may have scraps, but they're the secret of whoever left it.
fn Game.scraps_shown_to(self, name: Str) -> List<Scrap> {
  if @step is :writing(_) and @seat(name).is_playing() { @overheard.scraps_of(name) } else { [] }
}

fn Game.hear(edit self, name: Str, typed: Str) {
  claim @keeps_command_private(old self, name)

  if not @seat(name).is_playing() { return @prompt(name) }
  match @step {
    :lobby | :between_scenes => @prompt(name)
    :teaching => @teach(name, typed)
    :writing(_) => @write(name, typed)
    :voting(_) => @vote(name, typed)
  }
}

fn Game.teach(edit self, name: Str, typed: Str) {
  proved require @step is :teaching
  spec is_taught = (old self).taught_by(name) != 3 and 4 <= parse_line(typed).size <= 12
  claim @taught_by(name) == (old self).taught_by(name) + if is_taught { 1 } else { 0 }
  claim @seats
    == if is_taught and @taught_by(name) == 3 { finished(old @seats, name) } else { old @seats }
  claim @lessons_by(name)
    == (old self).lessons_by(name)
      + if is_taught { [Lesson { teacher: name, line: parse_line(typed) }] } else { [] }
  claim @answers(
    old self,
    name,
    if is_taught {
      screens.lesson_accepted(parse_line(typed), @lessons_left(name))
    } else if (old self).taught_by(name) == 3 {
      screens.enough_lessons
    } else {
      screens.objection(:wrong_length(4))
    },
  )
  claim @keeps_command_private(old self, name)

  if @lessons_left(name) == 0 { return @tell(name, screens.enough_lessons) }
  line = parse_line(typed)
  @parrot.edit_value(parrot => parrot.learn(name, line)) catch reason {
    return @tell(name, screens.objection(reason))
  }

  proof learning_adds_one(old @parrot.lessons, @parrot.lessons, @first_lesson, Lesson {
    teacher: name,
    line,
  })

  left = @lessons_left(name)
  @tell(name, screens.lesson_accepted(line, left))
  if left == 0 { @finish(name) }
}

fn Game.take_back(edit self, name: Str) {
  claim @is_after_undo(old self, name)
  claim @answers(old self, name, (old self).undo_reply(name))
  claim if (old self).can_take_back(name) {
    count = (old self).taught_by(name) - 1
    @taught_by(name) == count
      and @lessons_by(name) == (old self).lessons_by(name)[..count]
      and @inherited_by(name) == min((old self).inherited_by(name), count)
  }

  claim @keeps_command_private(old self, name)

  if @step is not :teaching or not @seat(name).is_playing() {
    return @tell(name, screens.undo_only_while_teaching)
  }

  at = @parrot.lessons[@first_lesson..].find_last_where(lesson => lesson.teacher == name)
    else return @tell(name, screens.no_line_to_take_back)
  lesson = @parrot.edit_value(parrot => parrot.forget(@first_lesson + at))
  prove @lacks_latest_line_of(old self, name)
  prove every other: Text {
    (old self).lessons_by(other) == @lessons_by(other) + if other == name { [lesson] } else { [] }
  } by {
    forgetting_drops_one(
      old @parrot.lessons,
      @parrot.lessons,
      @first_lesson,
      @first_lesson + at,
      other,
    )
  }

  // Nothing shows who is behind a name, so a line that came with the seat may be another's secret.
  count = @lesson_count(name)
  if count < @inherited_by(name) {
    @inherited[name] = count
    @tell(name, screens.inherited_line_forgotten)
  } else {
    @tell(name, screens.line_forgotten(lesson.line))
  }

  @resume(name)
}

fn Game.lessons_left(self, name: Str) -> Int {
  claim result == 3 - @taught_by(name)

  lessons_per_scene - @lesson_count(name)
}

fn Game.lesson_count(self, name: Str) -> Int {
  claim result == @taught_by(name)

  @parrot.lessons[@first_lesson..].count(lesson => lesson.teacher == name)
}

fn Game.inherited_by(self, name: Str) -> Int { @inherited.get(name) else 0 }

fn Game.write(edit self, name: Str, typed: Str) {
  claim @answers(
    old self,
    name,
    if @parrot.objection(parse_line(typed)) is some(reason) {
      screens.objection(reason)
    } else {
      screens.entry_accepted(parse_line(typed))
    },
  )
  claim @seats
    == if @parrot.accepts(parse_line(typed)) { finished(old @seats, name) } else { old @seats }
  claim @keeps_command_private(old self, name)

  :writing(entries) = edit @step else panic("entries are only taken while writing")
  line = parse_line(typed)
  entries.submit(@parrot, name, line) catch reason { return @tell(name, screens.objection(reason)) }
  @tell(name, screens.entry_accepted(line))
  @finish(name)
}

fn Game.vote(edit self, name: Str, typed: Str) {
  claim old @step is :voting(ballot)
    and @answers(
      old self,
      name,
      if typed.to_int() is some(number) and 1 <= number <= ballot.lines.size {
        if ballot.allows_vote(name, number) {
          screens.vote_accepted(number)
        } else {
          screens.own_vote_refused
        }
      } else {
        screens.how_to_vote(ballot.lines.size)
      },
    )
  claim @seats
    == if old @step is :voting(ballot)
        and typed.to_int() is some(number)
        and ballot.allows_vote(name, number) {
          finished(old @seats, name)
        } else {
          old @seats
        }

  claim @keeps_command_private(old self, name)

  :voting(ballot) = edit @step else panic("votes are only taken while voting")
  how = screens.how_to_vote(ballot.lines.size)
  number = typed.to_int() else return @tell(name, how)
  ballot.vote(name, number) catch refusal {
    return @tell(name, match refusal {
      :no_such_line => how
      :own_entry => screens.own_vote_refused
    })
  }

  @tell(name, screens.vote_accepted(number))
  @finish(name)
}

// A player whom nobody is waiting for is told where things stand.
fn Game.pass(edit self, name: Str) {
  if @step is not :lobby and @seat(name).is_awaited() { @finish(name) } else { @prompt(name) }
}

// Ends each step that has nobody left to wait for, and starts the clock on a new one.
fn Game.advance(edit self, now: MonotonicTime) {
  claim @keeps_earnings_of(old self) and @keeps_watchers_of(old self)
  claim @keeps_contest_of(old self) and @keeps_scraps_of(old self)
  claim @keeps_scene_start_of(old self)
  claim @step is :lobby or @parrot.lessons == old @parrot.lessons
  claim @step is :lobby or every line in (old self).staged() { @staged().has(line) }
  claim if @step is :writing(_) | :voting(_) { old @step is not :between_scenes }
  claim if old @step is not :lobby or old @timer is none { @is_settled() }
  claim if old @step is :lobby or (old self).awaits_someone() {
    identical(self, Game { ..old self, timer: @timer })
      and if old @step is :lobby or old @timer is not none {
        @timer == old @timer
      } else {
        @deadline() == now + @settings.step_time
      }
  } else {
    @moves_on_from(old self, now)
  }

  claim terminates

  while @step is not :lobby and @awaited().is_empty() {
    invariant identical(self, old self)
      or (old @step is not :lobby
        and not (old self).awaits_someone()
        and @steps_left() < (old self).steps_left()
        and @timer is none)
    invariant @keeps_contest_of(old self) and @keeps_scraps_of(old self)
    invariant @keeps_scene_start_of(old self)
    invariant if @step is :teaching { identical(self, old self) or @awaits_someone() }
    invariant if @step is :writing(_) | :voting(_) { old @step is not :between_scenes }
    decreases @steps_left()

    @end_step()
  }

  if @step is not :lobby and @timer is none { @timer = Timer(now, @settings.step_time) }
}

fn Game.end_step(edit self) {
  claim @keeps_earnings_of(old self) and @keeps_watchers_of(old self)
  claim @keeps_contest_of(old self) and @keeps_scraps_of(old self)
  claim @keeps_scene_start_of(old self)
  claim if @step is :teaching { @awaits_someone() }
  claim if @step is :writing(_) { old @step is :teaching }
  claim @step is :lobby or @names() == (old self).names()
  claim if @step is :writing(entries) { entries.by_author.is_empty() }
  claim if @step is :voting(ballot) {
    old @step is :writing(entries)
      and identical(ballot.entries, entries.by_author)
      and ballot.votes.is_empty()
  }

  claim old @step is :lobby or (@steps_left() < (old self).steps_left() and @timer is none)
  claim @step is :lobby or @parrot.performed == (old self).staged()
  claim @step is :lobby or @parrot.lessons == old @parrot.lessons

  match @step {
    :lobby => {}
    :teaching => @open_writing()
    :writing(entries) => @open_vote(entries)
    :voting(ballot) => @reveal_ballot(ballot)
    :between_scenes => @open_scene()
  }
}

fn Game.open_scene(edit self) {
  proved require @has_no_watchers()
  claim @step is :lobby or (@step is :teaching and @awaits_someone())
  claim if (old self).present().size >= 2 { @step is :teaching and @names() == (old self).names() }

  if @present().size < min_players {
    @announce(screens.too_few_to_go_on)
    return @end_game()
  }

  @scene_number += 1
  @first_lesson = @parrot.lessons.size
  @inherited.clear()
  @announce(@scene_heading())
  @begin(:teaching)
}

fn Game.open_writing(edit self) {
  proved require @step is :teaching
  claim if @is_contest_on() { @has_dealt_after(old @overheard) }

  if @parrot.lessons.size == @first_lesson { return @close_scene(screens.nobody_taught) }

  lessons = @parrot.lessons
  listeners = @present()
  @overheard.edit_value(
    overheard => overheard.deal(lessons, @first_lesson, listeners, @settings.scrap_count, edit @rng)
  )
  @begin(:writing(Entries()))
}

fn Game.open_vote(edit self, entries: Entries) {
  proved require entries.suit(@parrot)

  if entries.by_author.is_empty() { return @close_scene(screens.nobody_wrote) }

  ballot = Ballot.draw_up(@parrot, @parrot.lessons[@first_lesson..], entries, edit @rng)
    else return @close_scene(screens.parrot_is_speechless)
  @begin(:voting(ballot))
}

fn Game.reveal_ballot(edit self, ballot: Ballot) {
  proved require ballot.suits(@parrot)
  claim @step is :between_scenes | :lobby
  claim @step is :lobby or @names() == (old self).names()
  claim every seat in @seats {
    any was in old @seats {
      was.name == seat.name and seat.score == was.score + ballot.points(was.name)
    }
  }

  for edit seat in @seats { seat.score += ballot.points(seat.name) }
  @close_scene(screens.the_reveal(ballot, @parrot, @overheard))

  // This comes last, since the lines of a ballot that's still open have to be new.
  if @step is not :lobby { @parrot.edit_value(parrot => parrot.retire(ballot.lines)) }
}

fn Game.close_scene(edit self, outcome: Str) {
  claim @step is :between_scenes | :lobby
  claim @step is :lobby or @names() == (old self).names()
  claim @keeps_scores_of(old self)

  for edit seat in @seats { seat.role = :player }
  @announce("\n{outcome}")
  if @scene_number >= @program.size { return @end_game() }
  @announce(screens.scores(@standings()))
  @begin(:between_scenes)
}

fn Game.end_game(edit self) {
  proved require @has_no_watchers()
  claim @step is :lobby
  claim @keeps_scores_of(old self)

  @announce(screens.curtain_call(@standings()))
  @free_empty_seats()
  @step = :lobby
  @parrot = Frozen.of(Parrot())
  @overheard = Frozen.of(Overheard())
  @begin(:lobby)
}

// The leader comes first.
fn Game.standings(self) -> List<Standing> {
  @seats.map(seat => Standing { name: seat.name, score: seat.score }).sorted_by(each => -each.score)
}

fn Game.begin(edit self, take step: Step) {
  proved require if step is :writing(entries) { entries.suit(@parrot) }
  proved require if step is :voting(ballot) { ballot.suits(@parrot) }
  proved require if step is :lobby { @step is :lobby }
  proved require step is :writing(_) | :voting(_) or @has_no_watchers()
  claim identical(self, Game { ..old self, step, timer: none, seats: @seats, messages: @messages })
  claim @seats == (old @seats).map(seat => Seat { ..seat, is_done: false })

  @step = step
  @timer = none
  for edit seat in @seats { seat.is_done = false }
  for name in @present() { @prompt(name) }
}

// Tells a player what the table expects of them.
fn Game.prompt(edit self, name: Str) {
  claim identical(self, Game { ..old self, messages: @messages })
  claim every viewer: Text {
    viewer == name or @sent_to(viewer) == (old self).sent_to(viewer)
  }

  claim @messages
    == old @messages
      + [Message { to: name, text: (old self).request(name) }]
      + if (old self).status(name) is some(text) { [Message { to: name, text }] } else { [] }

  @tell(name, @request(name))
  if @status(name) is some(status) { @tell(name, status) }
}

fn Game.status(self, name: Str) -> Text? {
  match @seat(name).role {
    :watcher_in_new_seat => screens.watching_in_new_seat
    :watcher_in_held_seat => screens.watching_in_held_seat
    :player if @seat(name).is_done => screens.waiting_for_others(@awaited())
    :player => none
  }
}

fn Game.request(self, name: Str) -> Text {
  is_watching = not @seat(name).is_playing()
  match @step {
    :lobby => screens.lobby_prompt
    :teaching => screens.teaching_prompt(@scene(), @lessons_left(name), @settings.scrap_count)
    :writing(_) if is_watching => screens.watching_the_writing(@parrot.vocabulary())
    :writing(_) => screens.writing_prompt(@parrot.vocabulary(), @scraps_shown_to(name))
    :voting(ballot) if is_watching => screens.watching_the_vote(ballot.lines)
    :voting(ballot) => screens.voting_prompt(ballot.lines, ballot.entries.get(name))
    :between_scenes => screens.next_scene_prompt
  }
}

fn Game.scene_heading(self) -> Text {
  screens.scene_heading(@scene(), @scene_number, @program.size)
}

fn Game.scene(self) -> read Scene { @program[@scene_number - 1] }

fn Game.tell(edit self, name: Str, text: Str) { @messages.push(Message { to: name, text }) }

fn Game.announce(edit self, text: Str) { @tell_each(@present(), text) }

fn Game.tell_each(edit self, names: [Text], text: Str) {
  claim identical(self, Game { ..old self, messages: @messages })
  claim @messages == old @messages + names.map(to => Message { to, text })

  for name in names { @tell(name, text) }
}
