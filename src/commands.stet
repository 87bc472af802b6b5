// What a seated player can type, apart from /quit, which the connection handles.

pub type Command =
  | say(Text)  // a lesson, an entry or a vote, depending on the step
  | blank
  | start
  | done
  | undo
  | words
  | help
  | unknown

pub fn parse_command(typed: Str) -> Command {
  match typed.lower_ascii() {
    "" => :blank
    "/start" => :start
    "/done" => :done
    "/undo" => :undo
    "/words" => :words
    "/help" => :help
    else => if typed.starts_with("/") { :unknown } else { :say(typed) }
  }
}

expect parse_command("/START") == :start
expect parse_command("/strat") == :unknown
expect parse_command("Start the ship!") == :say("Start the ship!")
