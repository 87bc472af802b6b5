// The run of a game, from /start to the curtain. In each scene the table teaches, writes and votes,
// and after the reveal it pauses until everyone is ready for the next.
part of game

const min_players = 2

fn Game.start(edit self, name: Str) {
  claim old @step is :lobby
    or @messages == old @messages + [Message { to: name, text: "A game is already under way." }]
  claim identical(@overheard, old @overheard)
  claim @keeps_scene_start_of(old self)
  claim @names() == (old self).names()
  claim if old @step is :lobby and @step is not :lobby {
    @step is :teaching
      and @timer is none
      and @parrot.lessons.is_empty()
      and @parrot.performed.is_empty()
      and every seat in @seats { seat.score == 0 }
  } else {
    identical(self, Game { ..old self, messages: @messages })
  }

  if @step is not :lobby { return @tell(name, screens.already_started) }
  if @present().size < min_players { return @tell(name, screens.too_few_to_start(min_players)) }

  @program = @rng.sample(scenes.all, @settings.scene_count)
  @scene_number = 0
  for edit seat in @seats { seat.score = 0 }
  prove @names() == (old self).names()
  @announce(screens.start_notice(name, @settings.step_time))
  @open_scene()
}

// ## From one step to the next

fn Game.is_step_over(self) -> Bool {
  claim result == (@step is not :lobby and not @awaits_someone())

  @step is not :lobby and not @seats.any(seat => seat.is_awaited())
}

// Ends each step that has nobody left to wait for, and starts the clock on a new one.
fn Game.advance(edit self, now: MonotonicTime) {
  claim @keeps_earnings_of(old self) and @keeps_watchers_of(old self)
  claim @keeps_players_and_choices_of(old self) and @keeps_scraps_of(old self)
  claim @keeps_scene_start_of(old self)
  claim @step is :lobby or @parrot.lessons == old @parrot.lessons
  claim @step is :lobby or every line in (old self).staged() { @staged().has(line) }
  claim if @step.is_writing_or_voting() { old @step is not :between_scenes }
  claim if old @step is not :lobby or old @timer is none { @is_settled() }
  claim if old @step is :lobby or (old self).awaits_someone() {
    identical(self, Game { ..old self, timer: @timer })
      and if old @step is :lobby or old @timer is not none {
        @timer == old @timer
      } else {
        @deadline() == now + @settings.step_time
      }
  } else {
    @moves_on_from(old self, now)
  }

  claim terminates

  while @is_step_over() {
    invariant identical(self, old self)
      or (old @step is not :lobby
        and not (old self).awaits_someone()
        and @steps_left() < (old self).steps_left()
        and @timer is none)
    invariant @keeps_players_and_choices_of(old self) and @keeps_scraps_of(old self)
    invariant @keeps_scene_start_of(old self)
    invariant if @step is :teaching { identical(self, old self) or @awaits_someone() }
    invariant if @step.is_writing_or_voting() { old @step is not :between_scenes }
    decreases @steps_left()

    @end_step()
  }

  if @step is not :lobby and @timer is none { @timer = Timer(now, @settings.step_time) }
}

fn Game.end_step(edit self) {
  claim @keeps_earnings_of(old self) and @keeps_watchers_of(old self)
  claim @keeps_players_and_choices_of(old self) and @keeps_scraps_of(old self)
  claim @keeps_scene_start_of(old self)
  claim if @step is :teaching { @awaits_someone() }
  claim if @step is :writing(_) { old @step is :teaching }
  claim @step is :lobby or @names() == (old self).names()
  claim if @step is :writing(entries) { entries.by_author.is_empty() }
  claim if @step is :voting(ballot) {
    old @step is :writing(entries)
      and identical(ballot.entries, entries.by_author)
      and ballot.votes.is_empty()
  }

  claim old @step is :lobby or (@steps_left() < (old self).steps_left() and @timer is none)
  claim @step is :lobby or @parrot.performed == (old self).staged()
  claim @step is :lobby or @parrot.lessons == old @parrot.lessons

  match @step {
    :lobby => {}
    :teaching => @open_writing()
    :writing(entries) => @open_vote(entries)
    :voting(ballot) => @reveal_ballot(ballot)
    :between_scenes => @open_scene()
  }
}

fn Game.begin(edit self, take step: Step) {
  proved require if step is :writing(entries) { entries.suit(@parrot) }
  proved require if step is :voting(ballot) { ballot.suits(@parrot) }
  proved require if step is :lobby { @step is :lobby }
  proved require step.is_writing_or_voting() or @has_no_watchers()
  claim identical(self, Game { ..old self, step, timer: none, seats: @seats, messages: @messages })
  claim @seats == (old @seats).map(seat => Seat { ..seat, is_done: false })

  @step = step
  @timer = none
  for edit seat in @seats { seat.is_done = false }
  for name in @present() { @prompt(name) }
}

// ## A scene, in order

fn Game.open_scene(edit self) {
  proved require @has_no_watchers()
  claim @step is :lobby or (@step is :teaching and @awaits_someone())
  claim if (old self).present().size >= 2 { @step is :teaching and @names() == (old self).names() }

  if @present().size < min_players {
    @announce(screens.too_few_to_go_on)
    return @end_game()
  }

  @scene_number += 1
  @first_lesson = @parrot.lessons.size
  @inherited.clear()
  @announce(@scene_heading())
  @begin(:teaching)
}

fn Game.open_writing(edit self) {
  proved require @step is :teaching
  claim if @step.is_writing_or_voting() { @has_dealt_after(old @overheard) }

  if @parrot.lessons.size == @first_lesson { return @close_scene(screens.nobody_taught) }

  @deal_scraps()
  @begin(:writing(Entries()))
}

fn Game.open_vote(edit self, entries: Entries) {
  proved require entries.suit(@parrot)

  if entries.by_author.is_empty() { return @close_scene(screens.nobody_wrote) }

  ballot = Ballot.draw_up(@parrot, @parrot.lessons[@first_lesson..], entries, edit @rng)
    else return @close_scene(screens.parrot_is_speechless)
  @begin(:voting(ballot))
}

fn Game.reveal_ballot(edit self, ballot: Ballot) {
  proved require ballot.suits(@parrot)
  claim @step is :between_scenes | :lobby
  claim @step is :lobby or @names() == (old self).names()
  claim every seat in @seats {
    any was in old @seats {
      was.name == seat.name and seat.score == was.score + ballot.points(was.name)
    }
  }

  for edit seat in @seats { seat.score += ballot.points(seat.name) }
  @close_scene(screens.the_reveal(ballot, @parrot, @overheard))

  // This comes last, since the lines of a ballot that's still open have to be new.
  if @step is not :lobby { @parrot.edit_value(parrot => parrot.retire(ballot.lines)) }
}

fn Game.close_scene(edit self, outcome: Str) {
  claim @step is :between_scenes | :lobby
  claim @step is :lobby or @names() == (old self).names()
  claim @keeps_scores_of(old self)

  for edit seat in @seats { seat.role = :player }
  @announce("\n{outcome}")
  if @scene_number >= @program.size { return @end_game() }
  @announce(screens.scores(@standings()))
  @begin(:between_scenes)
}

fn Game.end_game(edit self) {
  proved require @has_no_watchers()
  claim @step is :lobby
  claim @keeps_scores_of(old self)

  @announce(screens.curtain_call(@standings()))
  @free_empty_seats()
  @step = :lobby
  @parrot = Frozen.of(Parrot())
  @overheard = Frozen.of(Overheard())
  @begin(:lobby)
}

// The leader comes first.
fn Game.standings(self) -> List<Standing> {
  @seats.map(seat => Standing { name: seat.name, score: seat.score }).sorted_by(each => -each.score)
}
