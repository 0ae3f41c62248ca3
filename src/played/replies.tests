// The supervisor's lines, read with none of its own code. Each unit's name is its position.
pub data Command { unit: Int, number: Int, action: Text }

pub type Change = raised | cleared

pub type Reply =
  | command(Command)
  | alarm(kind: Text, unit: Int)  // a fault, or a step that's late
  | standby(replacement: Int, failed: Int)
  | no_standby(Int)
  | no_reading(Change)
  | short_of_capacity(Change)
  | unmet_demand(Change)
  | out_of_service(Int)
  | no_relief(Int)
  | rotating(Int)
  | rotation_cancelled(Int)
  | error
  | finished

pub fn read_replies(text: Str) -> List<Reply> { text.lines().map(line => read_reply(line)) }

fn read_reply(line: Str) -> Reply {
  match line.split(' ').list() {
    ["command", unit, number, action] =>
      :command(Command { unit: int(unit), number: int(number), action })
    ["standby", replacement, "replaces", failed] => :standby(int(replacement), int(failed))
    ["alarm", "no_standby", unit] => :no_standby(int(unit))
    ["alarm", "no_relief", unit] => :no_relief(int(unit))
    ["alarm", kind, unit] => :alarm(kind, int(unit))
    [word, "no_reading"] => :no_reading(change(word))
    [word, "short_of_capacity"] => :short_of_capacity(change(word))
    [word, "unmet_demand"] => :unmet_demand(change(word))
    ["out_of_service", unit] => :out_of_service(int(unit))
    ["rotating", unit] => :rotating(int(unit))
    ["rotation_cancelled", unit] => :rotation_cancelled(int(unit))
    ["error", "line", ..] => :error
    ["finished"] => :finished
    else => panic("an unknown reply")
  }
}

fn change(word: Str) -> Change {
  expect word == "alarm" or word == "cleared"
  if word == "alarm" { :raised } else { :cleared }
}

fn int(word: Str) -> Int { word.to_int() else panic("not a number") }

// Whether this is one of the notices that follow all of an input's commands.
pub fn Reply.is_closing(self) -> Bool {
  self is :unmet_demand(_)
    | :out_of_service(_)
    | :no_relief(_)
    | :rotating(_)
    | :rotation_cancelled(_)
    | :finished
}

pub fn names_as_standby(replies: [Reply], unit: Int) -> Bool {
  replies.any(reply => reply is :standby(replacement, _) and replacement == unit)
}

// Whether the replies say what became of this failed unit's duty.
pub fn tells_of_duty(replies: [Reply], unit: Int) -> Bool {
  replies.any(reply => reply is :standby(_, failed) | :no_standby(failed) and failed == unit)
}
