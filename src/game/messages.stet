// Sends the players their messages, and chooses each one's prompt. The wording is in screens.stet.
part of game

pub data Message { to: Text, text: Text }

pub fn Game.take_messages(edit self) -> List<Message> { replace(edit @messages, []) }

fn Game.tell(edit self, name: Str, text: Str) { @messages.push(Message { to: name, text }) }

fn Game.announce(edit self, text: Str) { @tell_each(@present(), text) }

fn Game.tell_each(edit self, names: [Text], text: Str) {
  claim identical(self, Game { ..old self, messages: @messages })
  claim @messages == old @messages + names.map(to => Message { to, text })

  for name in names { @tell(name, text) }
}

// ## Prompts

// Tells a player what the table expects of them.
fn Game.prompt(edit self, name: Str) {
  claim identical(self, Game { ..old self, messages: @messages })
  claim every viewer: Text {
    viewer == name or @sent_to(viewer) == (old self).sent_to(viewer)
  }

  claim @messages
    == old @messages
      + [Message { to: name, text: (old self).request(name) }]
      + if (old self).status(name) is some(text) { [Message { to: name, text }] } else { [] }

  @tell(name, @request(name))
  if @status(name) is some(status) { @tell(name, status) }
}

fn Game.request(self, name: Str) -> Text {
  is_watching = not @seat(name).is_playing()
  match @step {
    :lobby => screens.lobby_prompt
    :teaching => screens.teaching_prompt(@scene(), @lessons_left(name), @settings.scrap_count)
    :writing(_) if is_watching => screens.watching_the_writing(@parrot.vocabulary())
    :writing(_) => screens.writing_prompt(@parrot.vocabulary(), @scraps_shown_to(name))
    :voting(ballot) if is_watching => screens.watching_the_vote(ballot.lines)
    :voting(ballot) => screens.voting_prompt(ballot.lines, ballot.entries.get(name))
    :between_scenes => screens.next_scene_prompt
  }
}

fn Game.status(self, name: Str) -> Text? {
  match @seat(name).role {
    :watcher_in_new_seat => screens.watching_in_new_seat
    :watcher_in_held_seat => screens.watching_in_held_seat
    :player if @seat(name).is_done => screens.waiting_for_others(@awaited())
    :player => none
  }
}

fn Game.scene_heading(self) -> Text {
  screens.scene_heading(@scene(), @scene_number, @program.size)
}

fn Game.scene(self) -> read Scene { @program[@scene_number - 1] }
