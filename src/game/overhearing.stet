// Which players get scraps, and who is shown them. The rules for drawing them are in scraps.stet.
part of game

fn Game.deal_scraps(edit self) {
  proved require @step is :teaching

  lessons = @parrot.lessons
  listeners = @present()
  @overheard.edit_value(
    overheard => overheard.deal(lessons, @first_lesson, listeners, @settings.scrap_count, edit @rng)
  )
}

// A watcher's seat may have scraps, but they're the secret of whoever left it.
fn Game.scraps_shown_to(self, name: Str) -> List<Scrap> {
  if @step is :writing(_) and @seat(name).is_playing() { @overheard.scraps_of(name) } else { [] }
}
