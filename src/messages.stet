// The messages on the channel: one on each line, made of words. README.md lists them.
import ./config { Kw }
import ./equipment { Answer }
import ./supervisor { Input, Output }
import ./unit { Phase, Service }

pub type Message = time(Duration) | input(Input)

pub table Problem | reason: Str {
  unknown_message | "not a known message"
  bad_time        | "the time must be a number of seconds"
  bad_demand      | "demand must be a number of kW, from 0 to 4294967295"
  bad_number      | "a command's number must be a whole number"
  unknown_answer  | "not a known answer"
}

// Returns none for a blank line or a comment.
pub fn parse(line: [u8]) -> Message? {
  if line.trim().is_empty() or line.trim().starts_with("#") { return none }
  text = line.utf8() else fail Problem.unknown_message
  match text.words().list() {
    ["time", seconds] => :time(parse_time(seconds) else fail Problem.bad_time)
    ["demand", kw] => :input(:demand(parse_kw(kw) else fail Problem.bad_demand))
    ["report", name, digits, word] => {
      number = digits.parse_digits(10) else fail Problem.bad_number
      answer = Answer.from_name(word) else fail Problem.unknown_answer
      :input(:for_unit(name, :report(number, answer)))
    }
    ["flow_lost", name] => :input(:for_unit(name, :flow_lost))
    ["tripped", name] => :input(:for_unit(name, :tripped))
    ["reset", name] => :input(:for_unit(name, :reset))
    ["disable", name] => :input(:for_unit(name, :disable))
    ["enable", name] => :input(:for_unit(name, :enable))
    ["status"] => :input(:status)
    ["quit"] => :input(:quit)
    else => fail Problem.unknown_message
  }
}

fn parse_time(seconds: Str) -> Duration? { Duration.from_float_seconds(try seconds.to_float()) }

// Rounds to the nearest kW, with a half going up. It goes by the digits, since a float would round
// a long fraction twice.
fn parse_kw(number: Str) -> Kw? {
  (whole, rest) = number.cut('.')
  kw = try Kw.of(try whole.parse_digits(10))
  fraction = rest else return kw
  if fraction.is_empty() or not fraction.bytes.all(b => b.is_digit()) { return none }
  if fraction[0] >= '5' { kw.checked_add(1) } else { kw }
}

pub fn format(output: Output) -> Text {
  match output {
    :command(command) => "command {command.unit} {command.number} {command.action.name}"
    :alarm(name, alarm) => "alarm {alarm.name} {name}"
    :standby(failed, replacement) => "standby {replacement} replaces {failed}"
    :no_standby(name) => "alarm no_standby {name}"
    :shortage_began => "alarm short_of_capacity"
    :shortage_ended => "cleared short_of_capacity"
    :unmet_demand_began => "alarm unmet_demand"
    :unmet_demand_ended => "cleared unmet_demand"
    :silence_began => "alarm no_reading"
    :silence_ended => "cleared no_reading"
    :status(name, phase, false, service) => "status {name} {describe(phase)}{suffix(service)}"
    :status(name, phase, true, service) =>
      "status {name} {describe(phase)} locked_out{suffix(service)}"
    :handover(name, :out_of_service) => "out_of_service {name}"
    :handover(name, :no_relief) => "alarm no_relief {name}"
    :handover(name, :rotating) => "rotating {name}"
    :handover(name, :rotation_cancelled) => "rotation_cancelled {name}"
    :finished => "finished"
  }
}

fn describe(phase: Phase) -> Text {
  match phase {
    :idle => "idle"
    :queued => "queued"
    :running => "running"
    :awaiting(action) => "awaiting {action.name}"
  }
}

table suffix(service: Service) -> Str {
  :normal   => ""
  :rotating => " rotating"
  :disabled => " disabled"
}
