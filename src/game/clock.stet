// Each step's time limit, and the warning before it runs out.
part of game

const warning_time = 20s

data Timer { deadline: MonotonicTime, needs_warning: Bool }

fn Timer.new(now: MonotonicTime, step_time: Duration) -> Timer {
  Timer { deadline: now + step_time, needs_warning: step_time > warning_time }
}

// Returns whether `tick` has anything to do.
pub fn Game.is_due(self, now: MonotonicTime) -> Bool {
  claim if @deadline() is some(deadline) and now >= deadline { result }
  claim if result { @deadline() is some(deadline) and now >= deadline - 20s }

  timer = @timer else return false
  now >= if timer.needs_warning { timer.deadline - warning_time } else { timer.deadline }
}

// Hurries the players who are still thinking, or goes on without them.
pub fn Game.tick(edit self, now: MonotonicTime) {
  claim if (old self).is_settled() and (old self).deadline() is some(deadline) {
    if now < deadline { @stays_at(old self) } else { @moves_on_from(old self, now) }
  }

  if not @is_due(now) { return }
  edit timer = @timer else panic("only a timer can be due")
  if now < timer.deadline {
    timer.needs_warning = false
    @tell_each(@awaited(), screens.hurry(warning_time))
  } else {
    @announce(screens.time_is_up)
    @end_step()
    @advance(now)
  }
}
