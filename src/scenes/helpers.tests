// Talks to a program that's running on the real clock.
import tasks
import server/scenarios { HostProcess, becomes_true }

pub fn expect_last_line(process: HostProcess, line: Str) {
  expect becomes_true(1s, () => process.stdout().ends_with("{line}\n"))
}

// Waits for A to be sent this action, and returns the command's number.
pub fn number_of(process: HostProcess, action: Str) -> Int {
  expect becomes_true(1s, () => process.stdout().contains(" {action}\n"))
  for line in process.stdout().lines() {
    if line.words().list() is ["command", "A", number, sent] and sent == action {
      return number.to_int() else panic("not a number")
    }
  }

  panic("only another unit was sent it")
}

// Adds this to the number in each command and report.
fn renumber(text: Str, shift: Int) -> Text {
  text.split('\n')
    .map(line => {
      ["command" | "report", _, digits, _] = line.words().list() else return "{line}"
      line.replace(" {digits} ", " {(digits.to_int() else panic("not a number")) + shift} ")
    })
    .join("\n")
}

// On the real clock, a run's numbers may begin anywhere. These two count them from 1.
pub fn send(process: HostProcess, text: Str) {
  process.type_text(renumber(text, number_of(process, "check") - 1))
}

pub fn output(process: HostProcess) -> Text {
  shift = 1 - number_of(process, "check")
  renumber(process.stdout(), shift)
}

// Lines that are skipped, the pieces of one that never ends, valid lines, and silence.
pub const chatter: [Str] = [
  "\n",
  "# alive\n",
  "demand -1\n",
  "report Z 1 run_down\n",
  "time 5\n",
  "#",
  "demand 800\n",
  "report A 1 found_off\n",
  "",
]

// Types the text more often than the supervisor would wake by itself. Returns what it sent
// meanwhile, apart from complaints about the text.
pub fn chat(process: HostProcess, text: Str, span: Duration) -> List<Text> {
  seen = output(process).size
  for _ in 0..span / 50ms {
    if not text.is_empty() { send(process, text) }
    _ = tasks.sleep(50ms)
  }

  output(process)[seen..]
    .lines()
    .filter(line => not line.starts_with("error"))
    .map(line => "{line}")
}

// Returns the answer of equipment that does as it's told, and that a check finds in this state.
table answer_to(action: Str, found: Str) -> Str {
  "open_valve"    | _ => "valve_open"
  "start_pump"    | _ => "pump_running"
  "confirm_flow"  | _ => "flow_confirmed"
  "start_chiller" | _ => "chiller_running"
  "stop_chiller"  | _ => "run_down"
  "stop_pump"     | _ => "pump_stopped"
  "close_valve"   | _ => "valve_closed"
  _               | _ => found
}

// Returns the reports that answer the commands in this text.
pub fn answers(sent: Str, found: Str) -> Text {
  var reports = ""
  for line in sent.lines() {
    ["command", unit, number, action] = line.words().list() else continue
    reports.add("report {unit} {number} {answer_to(action, found)}\n")
  }

  reports
}

// Answers what has been sent after the first `seen` bytes, and returns it.
pub fn answer_new_commands(process: HostProcess, edit seen: Int, found: Str) -> Text {
  sent = process.stdout()[seen..]
  seen += sent.size
  process.type_text(answers(sent, found))
  sent
}

pub fn without_number(line: Str) -> Text {
  ["command", unit, _, action] = line.words().list() else return line
  "{unit} {action}"
}
