// How the game responds to a player's command. /undo has a part of its own.
part of game

// Whether a command has taken the table to another step, as by starting a game or ending a vote.
pub type Progress = same_step | new_step

pub fn Game.act(edit self, name: Str, command: Command, now: MonotonicTime) -> Progress {
  claim (result is :same_step) == (@steps_left() == (old self).steps_left())

  // A lesson is a line that its teacher typed while teaching, in this game, and hasn't taken back.
  claim if old @step is :lobby and @step is not :lobby {
    @parrot.lessons.is_empty() and @parrot.performed.is_empty()
  }

  claim @step is :lobby
    or @parrot.lessons == old @parrot.lessons
    or (old @step is :teaching
      and command is :say(typed)
      and @parrot.lessons
        == old @parrot.lessons + [Lesson { teacher: name, line: parse_line(typed) }])
    or (old @step is :teaching and command is :undo and @lacks_latest_line_of(old self, name))

  claim if command is :undo and (old self).is_settled() { @is_after_undo(old self, name) }

  // /undo costs one lesson at most, and never another player's, or one from a teaching that's over.
  claim if command is :undo and @step is not :lobby {
    closed_count = if old @step is :teaching { old @first_lesson } else { old @parrot.lessons.size }

    @parrot.lessons.size >= old @parrot.lessons.size - 1
      and @parrot.lessons.first_items(closed_count)
        == (old @parrot.lessons).first_items(closed_count)
      and every lesson in old @parrot.lessons {
        lesson.teacher == name or @parrot.lessons.has(lesson)
      }
  }

  // What `respond` leaves a player with is what they keep, even if the vote now ends.
  claim @keeps_earnings_of((old self).after_response(name, command))

  // A step ends just when nobody is left to wait for, so no player can end it for another.
  claim if (old self).is_settled() and old @step is not :lobby {
    if (old self).after_response(name, command).awaits_someone() {
      @stays_at(old self) and identical(self, (old self).after_response(name, command))
    } else {
      @moves_on_from(old self, now)
    }
  }

  claim if (old self).is_settled() and old @step is not :lobby {
    if (old self).awaits_someone_but(name) {
      @stays_at(old self)
    } else {
      command is not :done or @moves_on_from(old self, now)
    }
  }

  was_in_lobby = @step is :lobby
  @respond(name, command)
  prove if old @step is :lobby and @step is not :lobby { @awaits_someone() }
  is_new_step = if was_in_lobby { @step is not :lobby } else { @is_step_over() }
  prove if was_in_lobby {
    is_new_step == (@steps_left() != 0)
  } else {
    @steps_left() == (old self).steps_left()
  }

  spec responded = self
  @advance(now)
  prove if responded.step is :lobby or responded.awaits_someone() {
    @steps_left() == responded.steps_left()
  } else {
    @steps_left() < responded.steps_left()
  }

  prove is_new_step == (@steps_left() != (old self).steps_left())
  if is_new_step { :new_step } else { :same_step }
}

// Takes a command, but leaves it to `advance` to end the step.
fn Game.respond(edit self, name: Str, command: Command) {
  claim @names() == (old self).names()
  claim @keeps_watchers_of(old self) and @staged() == (old self).staged()
  claim identical(@overheard, old @overheard)
  claim @keeps_scene_start_of(old self)
  claim if old @step is :lobby and @step is not :lobby {
    @step is :teaching and every seat in @seats { seat.score == 0 }
  } else {
    every at, seat in @seats { seat.score == (old @seats)[at].score }
  }

  claim if old @step is :lobby {
    old @timer is not none or @timer is none
  } else {
    @stays_at(old self)
  }

  claim if old @step is not :lobby {
    every at, seat in @seats {
      was = (old @seats)[at]
      seat == was or (was.name == name and seat == Seat { ..was, is_done: command is not :undo })
    }
  }

  claim if command is :undo { @is_after_undo(old self, name) }

  claim if command is :done and old @step is not :lobby {
    @awaits_someone() == (old self).awaits_someone_but(name)
  }

  claim old @step is :lobby or @keeps_command_private(old self, name)

  // What a player says becomes their entry or their vote if it's allowed, and changes no other.
  spec is_playing = (old self).is_playing(name)
  claim if old @step is :writing(before) {
    @step is :writing(after)
      and if is_playing and command is :say(typed) and @parrot.accepts(parse_line(typed)) {
        is_put(after.by_author, before.by_author, name, parse_line(typed))
      } else {
        identical(after, before)
      }
  }

  claim if old @step is :voting(before) {
    @step is :voting(after)
      and after.lines == before.lines
      and identical(after.entries, before.entries)
      and if is_playing
          and command is :say(typed)
          and typed.to_int() is some(number)
          and before.allows_vote(name, number) {
            is_put(after.votes, before.votes, name, before.lines[number - 1])
          } else {
            identical(after, before)
          }
  }

  match command {
    :say(typed) => @hear(name, typed)
    :blank => if @step is :between_scenes { @pass(name) } else { @prompt(name) }
    :start => @start(name)
    :done => @pass(name)
    :undo => @take_back(name)
    :words => @show_words(name)
    :help => @tell(name, screens.help(@settings.scrap_count))
    :unknown => @tell(name, screens.unknown_command)
  }
}

// A player whom nobody is waiting for is told where things stand.
fn Game.pass(edit self, name: Str) {
  if @step is not :lobby and @seat(name).is_awaited() { @finish(name) } else { @prompt(name) }
}

// Watching the list grow would show what the others are typing.
fn Game.show_words(edit self, name: Str) {
  if @step is :teaching { return @tell(name, screens.words_are_hidden) }

  @tell(name, screens.materials(@parrot.vocabulary(), @scraps_shown_to(name)))
}

// ## Lessons, entries and votes

fn Game.hear(edit self, name: Str, typed: Str) {
  claim @keeps_command_private(old self, name)

  if not @seat(name).is_playing() { return @prompt(name) }
  match @step {
    :lobby | :between_scenes => @prompt(name)
    :teaching => @teach(name, typed)
    :writing(_) => @write(name, typed)
    :voting(_) => @vote(name, typed)
  }
}

fn Game.teach(edit self, name: Str, typed: Str) {
  proved require @step is :teaching
  spec is_taught = (old self).taught_by(name) != 3 and 4 <= parse_line(typed).size <= 12
  claim @taught_by(name) == (old self).taught_by(name) + if is_taught { 1 } else { 0 }
  claim @seats
    == if is_taught and @taught_by(name) == 3 { finished(old @seats, name) } else { old @seats }
  claim @lessons_by(name)
    == (old self).lessons_by(name)
      + if is_taught { [Lesson { teacher: name, line: parse_line(typed) }] } else { [] }
  claim @answers(
    old self,
    name,
    if is_taught {
      screens.lesson_accepted(parse_line(typed), @lessons_left(name))
    } else if (old self).taught_by(name) == 3 {
      screens.enough_lessons
    } else {
      screens.objection(:wrong_length(4))
    },
  )
  claim @keeps_command_private(old self, name)

  if @lessons_left(name) == 0 { return @tell(name, screens.enough_lessons) }
  line = parse_line(typed)
  @parrot.edit_value(parrot => parrot.learn(name, line)) catch reason {
    return @tell(name, screens.objection(reason))
  }

  proof learning_adds_one(old @parrot.lessons, @parrot.lessons, @first_lesson, Lesson {
    teacher: name,
    line,
  })

  left = @lessons_left(name)
  @tell(name, screens.lesson_accepted(line, left))
  if left == 0 { @finish(name) }
}

fn Game.lessons_left(self, name: Str) -> Int {
  claim result == 3 - @taught_by(name)

  lessons_per_scene - @lesson_count(name)
}

fn Game.lesson_count(self, name: Str) -> Int {
  claim result == @taught_by(name)

  @parrot.lessons[@first_lesson..].count(lesson => lesson.teacher == name)
}

fn Game.write(edit self, name: Str, typed: Str) {
  claim @answers(
    old self,
    name,
    if @parrot.objection(parse_line(typed)) is some(reason) {
      screens.objection(reason)
    } else {
      screens.entry_accepted(parse_line(typed))
    },
  )
  claim @seats
    == if @parrot.accepts(parse_line(typed)) { finished(old @seats, name) } else { old @seats }
  claim @keeps_command_private(old self, name)

  :writing(entries) = edit @step else panic("entries are only taken while writing")
  line = parse_line(typed)
  entries.submit(@parrot, name, line) catch reason { return @tell(name, screens.objection(reason)) }
  @tell(name, screens.entry_accepted(line))
  @finish(name)
}

fn Game.vote(edit self, name: Str, typed: Str) {
  claim old @step is :voting(ballot)
    and @answers(
      old self,
      name,
      if typed.to_int() is some(number) and 1 <= number <= ballot.lines.size {
        if ballot.allows_vote(name, number) {
          screens.vote_accepted(number)
        } else {
          screens.own_vote_refused
        }
      } else {
        screens.how_to_vote(ballot.lines.size)
      },
    )
  claim @seats
    == if old @step is :voting(ballot)
        and typed.to_int() is some(number)
        and ballot.allows_vote(name, number) {
          finished(old @seats, name)
        } else {
          old @seats
        }

  claim @keeps_command_private(old self, name)

  :voting(ballot) = edit @step else panic("votes are only taken while voting")
  how = screens.how_to_vote(ballot.lines.size)
  number = typed.to_int() else return @tell(name, how)
  ballot.vote(name, number) catch refusal {
    return @tell(name, match refusal {
      :no_such_line => how
      :own_entry => screens.own_vote_refused
    })
  }

  @tell(name, screens.vote_accepted(number))
  @finish(name)
}
