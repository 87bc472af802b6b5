// /undo, which takes back the latest line that a player has taught in this scene.
part of game

fn Game.take_back(edit self, name: Str) {
  claim @is_after_undo(old self, name)
  claim @answers(old self, name, (old self).undo_reply(name))
  claim if (old self).can_take_back(name) {
    count = (old self).taught_by(name) - 1
    @taught_by(name) == count
      and @lessons_by(name) == (old self).lessons_by(name)[..count]
      and @inherited_by(name) == min((old self).inherited_by(name), count)
  }

  claim @keeps_command_private(old self, name)

  if @step is not :teaching or not @seat(name).is_playing() {
    return @tell(name, screens.undo_only_while_teaching)
  }

  at = @parrot.lessons[@first_lesson..].find_last_where(lesson => lesson.teacher == name)
    else return @tell(name, screens.no_line_to_take_back)
  lesson = @parrot.edit_value(parrot => parrot.forget(@first_lesson + at))
  prove @lacks_latest_line_of(old self, name)
  prove every other: Text {
    (old self).lessons_by(other) == @lessons_by(other) + if other == name { [lesson] } else { [] }
  } by {
    forgetting_drops_one(
      old @parrot.lessons,
      @parrot.lessons,
      @first_lesson,
      @first_lesson + at,
      other,
    )
  }

  // Nothing shows who is behind a name, so a line that came with the seat may be another's secret.
  count = @lesson_count(name)
  if count < @inherited_by(name) {
    @inherited[name] = count
    @tell(name, screens.inherited_line_forgotten)
  } else {
    @tell(name, screens.line_forgotten(lesson.line))
  }

  @resume(name)
}

fn Game.inherited_by(self, name: Str) -> Int { @inherited.get(name) else 0 }
