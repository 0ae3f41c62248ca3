// These tests run the real main on a simulated machine.
import sim
import tasks
import unix
import server/scenarios { CommandResult, HostProcess, becomes_true, run_command, start_command }

// A plant's settings. The defaults are the example's delays and timeouts, with no minimum times and
// none of the optional settings.
pub data Plant {
  capacities: List<Int>,       // of A, B, C and D, in kW
  priorities: List<Int> = [],  // of the same units, if they have any
  min_run: Duration = 0s,
  min_rest: Duration = 0s,
  start_delay: Duration = 120s,
  stop_delay: Duration = 300s,
  retry: Duration = 10s,
  flow_timeout: Duration = 30s,
  max_reading_age: Duration? = none,
  rotate_after: Duration? = none,
  start_gap: Duration? = none,
  writes_nulls: Bool = false,  // Otherwise an optional setting that's none is left out.
}

// The same as example/plant.json.
pub const example_plant = Plant {
  capacities: [1000, 1000, 500],
  priorities: [0, 0, 1],
  min_run: 900s,
  min_rest: 600s,
  max_reading_age: 100s,
}

// The example's units, with times that suit the real clock.
pub const quick_plant = Plant {
  capacities: [1000, 1000, 500],
  priorities: [0, 0, 1],
  start_delay: 2s,
  stop_delay: 2s,
  retry: 1s,
  flow_timeout: 1500ms,
}

// This spells out each setting's name, so that the tests notice if the program's changes.
fn Plant.json(self) -> Text {
  var staging = "\"start_above_percent\": 90, \"stop_below_percent\": 70"
  times: List<(Str, Duration?)> = [
    ("start_delay_seconds", @start_delay),
    ("stop_delay_seconds", @stop_delay),
    ("max_reading_age_seconds", @max_reading_age),
    ("rotate_after_seconds", @rotate_after),
    ("start_gap_seconds", @start_gap),
  ]

  for (name, time) in times {
    if time is some(length) {
      staging.add(", \"{name}\": {length.float_seconds()}")
    } else if @writes_nulls {
      staging.add(", \"{name}\": null")
    }
  }

  units = List.filled_by(@capacities.size, at => @unit_json(at))
  """
    \{
      "staging": \{ {staging} },
      "timeouts": \{
        "retry_seconds": {@retry.float_seconds()},
        "answer_seconds": 60,
        "flow_seconds": {@flow_timeout.float_seconds()},
        "run_down_seconds": 240
      },
      "units": [{units.join(", ")}]
    }
    """
}

fn Plant.unit_json(self, at: Int) -> Text {
  name = ["A", "B", "C", "D"][at]
  priority = if @priorities.is_empty() { "" } else { "\"priority\": {@priorities[at]}," }
  """
    \{
      "name": "{name}", "capacity_kw": {@capacities[at]}, {priority}
      "min_run_seconds": {@min_run.float_seconds()}, "min_rest_seconds": {@min_rest.float_seconds()}
    }
    """
}

// Runs the scene on a machine that has the program, and this text in plant.json.
pub fn with_settings(text: Str, scene: fn()) {
  scenarios.run(main, autostart: false, files: [("plant.json", text.bytes)], scene)
}

pub fn with_plant(plant: Plant, scene: fn()) { with_settings(plant.json(), scene) }

pub fn run_manually(input: Str) -> CommandResult {
  run_command("plant.json --manual-clock", input: input)
}

// Runs a whole session on the manual clock. If the input ends while a chiller may be on, the
// output ends with its `stop_chiller`, and the exit code is 1.
pub fn expect_session(plant: Plant, input: Str, expected: Str, exit_code: u8) {
  with_plant(plant, () => {
    ended = run_manually("{input}\n")
    expect ended.stdout == "{expected}\n" and ended.exit_code == exit_code
  })
}

// How a run of three units begins, and two ways to answer.
pub const checks = "command A 1 check\ncommand B 1 check\ncommand C 1 check\n"
pub const all_off = "report A 1 found_off\nreport B 1 found_off\nreport C 1 found_off\n"
pub const a_is_running = "report A 1 found_running\nreport B 1 found_off\nreport C 1 found_off\n"

test "a bad command line or configuration exits with 2, and sends nothing" with scenarios {
  with_settings("[]", () => {
    expect run_command("x")
      == CommandResult { exit_code: 2, stderr: "chillers: \"x\": no such file or folder\n" }
    bad = run_command("plant.json")
    expect bad.exit_code == 2 and bad.stdout == "" and bad.stderr.contains("plant.json")
    expect run_command("").exit_code == 2
  })
}

test "an optional setting that's out of range is refused by its name" with scenarios {
  (plant, setting) = each(
    (
      Plant { capacities: [1000], start_delay: 120s, max_reading_age: 120s },
      "max_reading_age_seconds",
    ),
    (Plant { capacities: [1000, 1000], rotate_after: 0s }, "rotate_after_seconds"),
    (Plant { capacities: [1000, 1000], start_gap: 0s }, "start_gap_seconds"),
  )

  with_plant(plant, () => {
    refused = run_manually("")
    expect refused.exit_code == 2 and refused.stdout == "" and refused.stderr.contains(setting)
  })
}

fn expect_last_line(process: HostProcess, line: Str) {
  expect becomes_true(1s, () => process.stdout().ends_with("{line}\n"))
}

// Waits for A to be sent this action, and returns the command's number.
fn number_of(process: HostProcess, action: Str) -> Int {
  expect becomes_true(1s, () => process.stdout().contains(" {action}\n"))
  for line in process.stdout().lines() {
    if line.words().list() is ["command", "A", number, sent] and sent == action {
      return number.to_int() else panic("not a number")
    }
  }

  panic("only another unit was sent it")
}

// Adds this to the number in each command and report.
fn renumber(text: Str, shift: Int) -> Text {
  text.split('\n')
    .map(line => {
      ["command" | "report", _, digits, _] = line.words().list() else return "{line}"
      line.replace(" {digits} ", " {(digits.to_int() else panic("not a number")) + shift} ")
    })
    .join("\n")
}

// On the real clock, a run's numbers may begin anywhere. These two count them from 1.
fn send(process: HostProcess, text: Str) {
  process.type_text(renumber(text, number_of(process, "check") - 1))
}

fn output(process: HostProcess) -> Text {
  shift = 1 - number_of(process, "check")
  renumber(process.stdout(), shift)
}

test "quitting shuts a unit down in order, and nothing is read afterward" with scenarios {
  answers = "report A 2 run_down\nreport A 3 pump_stopped\r\nreport A 4 valve_closed\nstatus\n"
  commands = "command A 2 stop_chiller\ncommand A 3 stop_pump\ncommand A 4 close_valve\n"
  with_plant(example_plant, () => {
    expect run_manually("{a_is_running}quit\n{answers}")
      == CommandResult { stdout: "{checks}{commands}finished\n" }
  })
}

test "when the input ends, chillers are stopped and their pumps are left on" with scenarios {
  with_plant(example_plant, () => {
    expect run_manually(a_is_running.trim()) == CommandResult {
      exit_code: 1,
      stdout: "{checks}command A 2 stop_chiller\n",
      stderr: "chillers: the input has ended, so equipment may have been left on\n",
    }

    expect run_manually(all_off) == CommandResult { stdout: "{checks}finished\n" }
  })
}

test "bad lines are reported and skipped" with scenarios {
  with_plant(example_plant, () => {
    input = "time 5\ntime 4\n\nreset Z\nhello\n{all_off}status\n"
    expect run_manually(input).stdout == checks + """
      error line 2: the time can't go back
      error line 4: no unit has that name
      error line 5: not a known message
      status A idle
      status B idle
      status C idle
      finished

      """
    expect run_command("plant.json", input: "time 5\n").stdout
      .contains("error line 1: the time can only be set with --manual-clock\n")
  })
}

test "signals, however many, wait for the chiller to run down" with scenarios {
  signal = each(unix.SignalKind.term, :int, :hup, :quit)
  with_plant(example_plant, () => {
    process = start_command("plant.json")
    send(process, "{a_is_running}status\n")
    expect_last_line(process, "status C idle")
    for _ in 0..3 {
      process.signal(signal)
      expect process.wait_for_exit(100s) is none
    }

    expect output(process).count("command A 2 stop_chiller\n") == 30
    expect process.stdout().count("alarm not_run_down A\n") == 1
    expect not process.stdout().contains("stop_pump")

    // A message may arrive in pieces.
    send(process, "report A 2 run_")
    _ = tasks.sleep(1s)
    send(process, "down\nreport A 3 pump_stopped\nreport A 4 valve_closed\n")
    expect process.wait_for_exit(1s) == 0
    expect_last_line(process, "finished")
  })
}

test "a manual clock stands still until it's set" with scenarios {
  with_plant(example_plant, () => {
    process = start_command("plant.json --manual-clock")
    expect process.wait_for_exit(1m) is none and process.stdout() == checks
    process.type_text("time 10\n")
    expect becomes_true(1s, () => process.stdout() == checks + checks)
  })
}

test "it exits with 1 if its commands can't be sent" with scenarios {
  with_plant(example_plant, () => {
    process = start_command("plant.json")
    process.close_output()
    expect process.wait_for_exit(1m) == 1 and process.stderr().contains("commands can't be sent")
  })
}

// Lines that are skipped, the pieces of one that never ends, valid lines, and silence.
const chatter: [Str] = [
  "\n",
  "# alive\n",
  "demand -1\n",
  "report Z 1 run_down\n",
  "time 5\n",
  "#",
  "demand 800\n",
  "report A 1 found_off\n",
  "",
]

// Types the text more often than the supervisor would wake by itself. Returns what it sent
// meanwhile, apart from complaints about the text.
fn chat(process: HostProcess, text: Str, span: Duration) -> List<Text> {
  seen = output(process).size
  for _ in 0..span / 50ms {
    if not text.is_empty() { send(process, text) }
    _ = tasks.sleep(50ms)
  }

  output(process)[seen..]
    .lines()
    .filter(line => not line.starts_with("error"))
    .map(line => "{line}")
}

test "the real clock's timers keep going, whatever the input is doing" with scenarios {
  text = chatter[each(0..chatter.size)]
  with_plant(quick_plant, () => {
    process = start_command("plant.json")
    expect output(process) == checks
    send(process, "{all_off}demand 800\n")
    expect chat(process, text, 1900ms) == []
    expect chat(process, text, 250ms) == ["command A 2 open_valve"]

    // Each timer is seen not to have fired 0.1 s before it's due, and to have fired soon after.
    send(process, "\nreport A 2 valve_open\nreport A 3 pump_running\n")
    expect chat(process, text, 900ms) == ["command A 3 start_pump", "command A 4 confirm_flow"]
    expect chat(process, text, 250ms) == ["command A 4 confirm_flow"]
    expect chat(process, text, 250ms) == []
    expect chat(process, text, 250ms) == [
      "alarm no_flow A",
      "command A 5 stop_chiller",
      "command B 2 open_valve",
      "standby B replaces A",
    ]
  })
}

test "a report that was meant for an earlier run doesn't stop a pump" with scenarios {
  with_plant(example_plant, () => {
    earlier = start_command("plant.json")
    earlier.type_text("report A {number_of(earlier, "check")} found_running\nquit\n")
    held_up = "report A {number_of(earlier, "stop_chiller")} run_down\n"
    earlier.signal(:kill)

    // The chiller has been switched on again by the time that the report arrives.
    later = start_command("plant.json")
    later.type_text("report A {number_of(later, "check")} found_running\nquit\n{held_up}")
    expect later.wait_for_exit(1s) is none
    expect later.stdout().contains("stop_chiller") and not later.stdout().contains("stop_pump")
  })
}

// Returns the answer of equipment that does as it's told, and that a check finds in this state.
table answer_to(action: Str, found: Str) -> Str {
  "open_valve"    | _ => "valve_open"
  "start_pump"    | _ => "pump_running"
  "confirm_flow"  | _ => "flow_confirmed"
  "start_chiller" | _ => "chiller_running"
  "stop_chiller"  | _ => "run_down"
  "stop_pump"     | _ => "pump_stopped"
  "close_valve"   | _ => "valve_closed"
  _               | _ => found
}

// Returns the reports that answer the commands in this text.
fn answers(sent: Str, found: Str) -> Text {
  var reports = ""
  for line in sent.lines() {
    ["command", unit, number, action] = line.words().list() else continue
    reports.add("report {unit} {number} {answer_to(action, found)}\n")
  }

  reports
}

// Answers what has been sent after the first `seen` bytes, and returns it.
fn answer_new_commands(process: HostProcess, edit seen: Int, found: Str) -> Text {
  sent = process.stdout()[seen..]
  seen += sent.size
  process.type_text(answers(sent, found))
  sent
}

fn without_number(line: Str) -> Text {
  ["command", unit, _, action] = line.words().list() else return line
  "{unit} {action}"
}

data Run { rounds: List<List<Text>> = [], reports: Text = "" }

// Takes every unit up and then down again, a step in each round, and types the noise before each
// step. Returns what the supervisor sent in each round, and all the answers that it was given.
fn play_run(found: Str, noise: Str) -> Run {
  process = start_command("plant.json")
  var run = Run {}, seen = 0
  for round in 0..20 {
    process.type_text(noise + if round < 15 { "demand 2000\n" } else { "quit\n" })
    _ = tasks.sleep(300ms)
    sent = answer_new_commands(process, edit seen, found)
    run.rounds.push(sent.lines().map(line => without_number(line)))
    run.reports.add(answers(sent, found))
  }

  expect process.exit_code() == 0 and run.reports.count("valve_closed") >= 3
  run
}

const findings: [Str] = ["found_off", "found_running", "found_partway"]

test "no report to an earlier run changes anything that a later one does" with scenarios {
  found_earlier = findings[each(0..3)]
  found_later = findings[each(0..3)]
  with_plant(quick_plant, () => {
    earlier = play_run(found_earlier, "")
    expect play_run(found_later, earlier.reports).rounds == play_run(found_later, "").rounds
  })
}

test "a spike doesn't start a chiller because the supervisor was paused" with scenarios {
  with_plant(quick_plant, () => {
    process = start_command("plant.json")
    send(process, "{a_is_running}demand 2000\n")
    _ = tasks.sleep(100ms)
    process.signal(:stop)
    send(process, "demand 2001\ndemand 800\n")
    _ = tasks.sleep(1m)
    process.signal(:cont)
    _ = tasks.sleep(10s)
    expect output(process) == checks
  })
}

test "a pause counts as a second, and then the timers carry on" with scenarios {
  with_plant(quick_plant, () => {
    process = start_command("plant.json")
    send(process, "{a_is_running}demand 1000\n")
    expect chat(process, "", 500ms) == []
    process.signal(:stop)
    _ = tasks.sleep(1m)
    process.signal(:cont)
    expect chat(process, "", 400ms) == []
    expect chat(process, "", 350ms) == ["command B 2 open_valve"]
  })
}

type Tenths = Int where 1 <= it <= 50
data HoldUp { after: Tenths, length: Tenths }

// Demand is 800 kW, apart from a spike and a dip of half a second in every six seconds.
fn swinging_demand(tenth: Int) -> Int {
  match tenth % 60 {
    0..=4 => 2400
    30..=34 => 0
    else => 800
  }
}

// Returns each thing that the supervisor says, without the commands' numbers or any repeats.
fn play_hold_ups(hold_ups: [HoldUp]) -> List<Text> {
  process = start_command("plant.json")
  var tenth = 0, seen = 0

  // The plant carries on, whether or not the supervisor is there to hear it.
  for hold_up in hold_ups {
    for step in 0..hold_up.after + hold_up.length {
      if step == hold_up.after { process.signal(:stop) }
      process.type_text("demand {swinging_demand(tenth)}\n")
      _ = answer_new_commands(process, edit seen, "found_off")
      _ = tasks.sleep(100ms)
      tenth += 1
    }

    process.signal(:cont)
  }

  for _ in 0..40 {
    process.type_text("demand 800\n")
    _ = answer_new_commands(process, edit seen, "found_off")
    _ = tasks.sleep(100ms)
  }

  Set.of(process.stdout().lines().map(line => without_number(line))).keys()
}

const all_checks: List<Text> = ["A check", "B check", "C check"]
const start_of_a: List<Text> = ["A open_valve", "A start_pump", "A confirm_flow", "A start_chiller"]

test "however it's held up, no brief swing lasts and no prompt answer is late" (
  hold_ups: [HoldUp; 6],
) with scenarios {
  // All that it does is to start the one unit that's needed, and to warn if that's long put off.
  with_plant(quick_plant, () => {
    expect play_hold_ups(hold_ups).filter(line => not line.ends_with(" unmet_demand"))
      == all_checks + start_of_a
  })
}

test "hold-ups that keep putting off a start bring the alarm for unmet demand" with scenarios {
  hold_ups = [(1, 45), (8, 44), (8, 44), (8, 44), (8, 9), (8, 44)].map(((after, length)) => HoldUp {
    after,
    length,
  })

  with_plant(quick_plant, () => {
    expect play_hold_ups(hold_ups) == all_checks + ["alarm unmet_demand"] + start_of_a
  })
}

test "a line of more than a MiB is skipped, and the next one is read" with scenarios {
  longest = "status".pad_end((1 << 20) - 1)
  with_plant(example_plant, () => {
    input = "{all_off}{longest}\n{longest} \n"
    expect run_manually("{input}{longest.repeat(3)}quit\nhello\n{longest}  ").stdout == checks + """
      status A idle
      status B idle
      status C idle
      error line 5: the line is too long
      error line 6: the line is too long
      error line 7: not a known message
      error line 8: the line is too long
      finished

      """
  })
}

test "a meter that dies during a dip leaves the chillers running, with an alarm" with scenarios {
  found = "report A 1 found_running\nreport B 1 found_running\nreport C 1 found_off\n"
  var readings = ""
  for second in 0..=900 by 60 { readings.add("time {second}\ndemand 1600\n") }
  with_plant(example_plant, () => {
    expect run_manually("{found}{readings}time 910\ndemand 0\ntime 1210\nstatus\n").stdout
      .starts_with("{checks}alarm no_reading\nstatus A running\nstatus B running\n")
  })
}

test "after a silence, the stop delay begins afresh" with scenarios {
  plant = Plant { capacities: [1000, 1000], max_reading_age: 100s }
  input = """
    report A 1 found_running
    report B 1 found_running
    demand 1600
    time 50
    demand 0
    time 400
    status
    time 900
    time 1000
    demand 600
    time 1090
    demand 600
    time 1180
    demand 600
    time 1270
    demand 600
    time 1299
    status
    time 1300
    status
    """
  expected = """
    command A 1 check
    command B 1 check
    alarm no_reading
    status A running
    status B running
    cleared no_reading
    status A running
    status B running
    command B 2 stop_chiller
    status A running
    status B awaiting stop_chiller
    command A 2 stop_chiller
    """
  expect_session(plant, input, expected, exit_code: 1)
}

test "a unit that fails while the meter is silent gets a standby or an alarm" with scenarios {
  plant = Plant { capacities: [1000, 1000, 1000], max_reading_age: 100s }
  input = """
    report A 1 found_running
    report B 1 found_running
    report C 1 found_off
    demand 100
    time 500
    tripped A
    report A 2 run_down
    report C 2 valve_open
    flow_lost B
    status
    """
  expected = """
    command A 1 check
    command B 1 check
    command C 1 check
    alarm no_reading
    alarm tripped A
    command A 2 stop_chiller
    command C 2 open_valve
    standby C replaces A
    command A 3 stop_pump
    command C 3 start_pump
    alarm flow_lost B
    command B 2 stop_chiller
    alarm no_standby B
    status A awaiting stop_pump locked_out
    status B awaiting stop_chiller locked_out
    status C awaiting start_pump
    command C 4 stop_chiller
    """
  expect_session(plant, input, expected, exit_code: 1)
}

test "after a silence, a start delay of low readings doesn't clear a shortage" with scenarios {
  plant = Plant { capacities: [1000], max_reading_age: 100s }
  input = """
    report A 1 found_running
    demand 2000
    time 90
    demand 2000
    time 120
    time 190
    time 200
    demand 500
    time 290
    demand 500
    time 319
    status
    time 320
    quit
    report A 2 run_down
    report A 3 pump_stopped
    time 329
    report A 4 valve_closed
    """
  expected = """
    command A 1 check
    alarm short_of_capacity
    alarm no_reading
    cleared no_reading
    status A running
    command A 2 stop_chiller
    command A 3 stop_pump
    command A 4 close_valve
    finished
    """
  expect_session(plant, input, expected, exit_code: 0)
}

test "on the real clock, skipped lines don't put off a silent meter's alarm" with scenarios {
  text = each("", "\n", "# alive\n", "demand -1\n", "tripped Z\n", "#")
  plant = Plant { capacities: [1000], max_reading_age: 2s }
  with_plant(plant, () => {
    process = start_command("plant.json")
    send(process, "report A 1 found_running\ndemand 800\n")
    expect chat(process, text, 1900ms) == []
    expect chat(process, text, 250ms) == ["alarm no_reading"]
    expect chat(process, text, 3s) == []
    send(process, "\ndemand 800\n")
    expect_last_line(process, "cleared no_reading")
  })
}

test "readings with fractions end a dip, so the plant keeps running" with scenarios {
  found = "report A 1 found_running\nreport B 1 found_running\n"
  readings = "demand 0\ntime 5\ndemand 1612.5\ntime 10\ndemand 1598.2\n"
  expected = """
    command A 1 check
    command B 1 check
    status A running
    status B running
    command A 2 stop_chiller
    command B 2 stop_chiller
    """
  input = "{found}{readings}time 400\nstatus"
  expect_session(Plant { capacities: [1000, 1000] }, input, expected, exit_code: 1)
}

test "a reading is rounded to whole kW, and one that's malformed is refused" with scenarios {
  plant = Plant { capacities: [1000, 1000] }
  input = """
    report A 1 found_running
    report B 1 found_off
    demand 900.49
    time 5000
    status
    demand 900.5
    demand .5
    demand 5.
    demand 1e3
    demand 4294967295.5
    time 5119
    status
    time 5120
    """
  expected = """
    command A 1 check
    command B 1 check
    status A running
    status B idle
    error line 7: demand must be a number of kW, from 0 to 4294967295
    error line 8: demand must be a number of kW, from 0 to 4294967295
    error line 9: demand must be a number of kW, from 0 to 4294967295
    error line 10: demand must be a number of kW, from 0 to 4294967295
    status A running
    status B idle
    command B 2 open_valve
    command A 2 stop_chiller
    command B 3 stop_chiller
    """
  expect_session(plant, input, expected, exit_code: 1)
}

test "a meter is silent if it never starts, or if its lines are refused" with scenarios {
  plant = Plant { capacities: [1000, 1000], max_reading_age: 100s }
  input = """
    report A 1 found_off
    report B 1 found_off
    time 99.5
    status
    time 100
    time 110
    demand 800
    time 200
    demand -1
    time 210
    demand 800
    time 300
    demand 800
    time 329
    status
    time 330
    """
  expected = """
    command A 1 check
    command B 1 check
    status A idle
    status B idle
    alarm no_reading
    cleared no_reading
    error line 9: demand must be a number of kW, from 0 to 4294967295
    alarm no_reading
    cleared no_reading
    status A idle
    status B idle
    command A 2 open_valve
    command A 3 stop_chiller
    """
  expect_session(plant, input, expected, exit_code: 1)
}

test "a trip after a loss of flow raises its own alarm, once until a reset" with scenarios {
  plant = Plant { capacities: [1000, 1000] }
  input = """
    report A 1 found_running
    report B 1 found_off
    demand 600
    flow_lost A
    tripped A
    tripped A
    flow_lost A
    report A 2 run_down
    report A 3 pump_stopped
    report A 4 valve_closed
    status
    reset A
    flow_lost A
    tripped A
    status
    """
  expected = """
    command A 1 check
    command B 1 check
    alarm flow_lost A
    command A 2 stop_chiller
    command B 2 open_valve
    standby B replaces A
    alarm tripped A
    command A 3 stop_pump
    command A 4 close_valve
    status A idle locked_out
    status B awaiting open_valve
    alarm tripped A
    status A idle locked_out
    status B awaiting open_valve
    command B 3 stop_chiller
    """
  expect_session(plant, input, expected, exit_code: 1)
}

test "a trip that's sent at startup locks a unit out" with scenarios {
  plant = Plant { capacities: [1000, 1000] }
  input = """
    tripped A
    report A 1 found_off
    report B 1 found_off
    report A 2 run_down
    report A 3 pump_stopped
    report A 4 valve_closed
    demand 500
    time 120
    status
    """
  expected = """
    command A 1 check
    command B 1 check
    alarm tripped A
    command A 2 stop_chiller
    command A 3 stop_pump
    command A 4 close_valve
    command B 2 open_valve
    status A idle locked_out
    status B awaiting open_valve
    command B 3 stop_chiller
    """
  expect_session(plant, input, expected, exit_code: 1)
}

test "a disabled unit stops once its relief runs, and stays off until it's enabled" with scenarios {
  plant = Plant { capacities: [1000, 1000] }
  input = """
    report A 1 found_running
    report B 1 found_off
    demand 800
    time 300
    disable A
    status
    report B 2 valve_open
    report B 3 pump_running
    report B 4 flow_confirmed
    report B 5 chiller_running
    report A 2 run_down
    report A 3 pump_stopped
    report A 4 valve_closed
    disable A
    demand 1500
    time 420
    reset A
    status
    enable A
    """
  expected = """
    command A 1 check
    command B 1 check
    command B 2 open_valve
    status A running disabled
    status B awaiting open_valve
    command B 3 start_pump
    command B 4 confirm_flow
    command B 5 start_chiller
    command A 2 stop_chiller
    command A 3 stop_pump
    command A 4 close_valve
    out_of_service A
    alarm short_of_capacity
    status A idle disabled
    status B running
    command A 5 open_valve
    cleared short_of_capacity
    command A 6 stop_chiller
    command B 6 stop_chiller
    """
  expect_session(plant, input, expected, exit_code: 1)
}

test "a disabled unit with too little relief waits for demand to fall" with scenarios {
  plant = Plant { capacities: [1000, 1000, 500] }
  input = """
    report A 1 found_running
    report B 1 found_running
    report C 1 found_off
    demand 1600
    time 300
    disable A
    report C 2 valve_open
    report C 3 pump_running
    report C 4 flow_confirmed
    report C 5 chiller_running
    demand 1351
    time 1000
    status
    demand 1350
    time 1299
    status
    time 1300
    """
  expected = """
    command A 1 check
    command B 1 check
    command C 1 check
    command C 2 open_valve
    alarm no_relief A
    command C 3 start_pump
    command C 4 confirm_flow
    command C 5 start_chiller
    status A running disabled
    status B running
    status C running
    status A running disabled
    status B running
    status C running
    command A 2 stop_chiller
    command B 2 stop_chiller
    command C 6 stop_chiller
    """
  expect_session(plant, input, expected, exit_code: 1)
}

test "a relief that fails gets a standby, and the leaving unit has its minimum run" with scenarios {
  plant = Plant { capacities: [1000, 1000, 1000], min_run: 900s }
  input = """
    report A 1 found_running
    report B 1 found_off
    report C 1 found_off
    demand 600
    time 300
    disable A
    report B 2 valve_open
    report B 3 pump_running
    time 330
    report B 5 run_down
    report B 6 pump_stopped
    report B 7 valve_closed
    report C 2 valve_open
    report C 3 pump_running
    report C 4 flow_confirmed
    report C 5 chiller_running
    time 899
    status
    time 900
    """
  expected = """
    command A 1 check
    command B 1 check
    command C 1 check
    command B 2 open_valve
    command B 3 start_pump
    command B 4 confirm_flow
    alarm no_flow B
    command B 5 stop_chiller
    command C 2 open_valve
    standby C replaces B
    command B 6 stop_pump
    command B 7 close_valve
    command C 3 start_pump
    command C 4 confirm_flow
    command C 5 start_chiller
    status A running disabled
    status B idle locked_out
    status C running
    command A 2 stop_chiller
    command C 6 stop_chiller
    """
  expect_session(plant, input, expected, exit_code: 1)
}

test "disabling is apart from a lockout, and is still reported after quitting" with scenarios {
  plant = Plant { capacities: [1000, 1000, 1000] }
  input = """
    disable A
    disable Z
    report A 1 found_off
    report B 1 found_running
    report C 1 found_running
    tripped A
    status
    enable A
    demand 1500
    time 300
    disable C
    disable B
    enable C
    status
    quit
    report C 2 run_down
    report C 3 pump_stopped
    report C 4 valve_closed
    report B 2 run_down
    report B 3 pump_stopped
    report B 4 valve_closed
    """
  expected = """
    command A 1 check
    command B 1 check
    command C 1 check
    error line 2: no unit has that name
    out_of_service A
    alarm tripped A
    status A idle locked_out disabled
    status B running
    status C running
    alarm no_relief C
    alarm no_relief B
    status A idle locked_out
    status B running disabled
    status C running
    command B 2 stop_chiller
    command C 2 stop_chiller
    command C 3 stop_pump
    command C 4 close_valve
    command B 3 stop_pump
    command B 4 close_valve
    out_of_service B
    finished
    """
  expect_session(plant, input, expected, exit_code: 0)
}

test "a handover's start and stop both wait for fresh readings" with scenarios {
  plant = Plant { capacities: [1000, 1000], max_reading_age: 100s }
  input = """
    report A 1 found_running
    report B 1 found_off
    demand 800
    time 400
    disable A
    time 500
    demand 800
    time 590
    demand 800
    time 620
    report B 2 valve_open
    report B 3 pump_running
    report B 4 flow_confirmed
    report B 5 chiller_running
    time 680
    demand 800
    time 770
    demand 800
    time 799
    status
    time 800
    """
  expected = """
    command A 1 check
    command B 1 check
    alarm no_reading
    cleared no_reading
    command B 2 open_valve
    command B 3 start_pump
    command B 4 confirm_flow
    command B 5 start_chiller
    status A running disabled
    status B running
    command A 2 stop_chiller
    command B 6 stop_chiller
    """
  expect_session(plant, input, expected, exit_code: 1)
}

test "twins take turns under a steady load" with scenarios {
  plant = Plant { capacities: [1000, 1000, 500], min_rest: 600s, rotate_after: 3600s }
  input = """
    report A 1 found_running
    report B 1 found_off
    report C 1 found_off
    demand 800
    time 3599
    status
    time 3600
    status
    report B 2 valve_open
    report B 3 pump_running
    report B 4 flow_confirmed
    report B 5 chiller_running
    report A 2 run_down
    report A 3 pump_stopped
    report A 4 valve_closed
    time 10799
    status
    time 10800
    """
  expected = """
    command A 1 check
    command B 1 check
    command C 1 check
    status A running
    status B idle
    status C idle
    command B 2 open_valve
    rotating A
    status A running rotating
    status B awaiting open_valve
    status C idle
    command B 3 start_pump
    command B 4 confirm_flow
    command B 5 start_chiller
    command A 2 stop_chiller
    command A 3 stop_pump
    command A 4 close_valve
    status A idle
    status B running
    status C idle
    command A 5 open_valve
    rotating B
    command A 6 stop_chiller
    command B 6 stop_chiller
    """
  expect_session(plant, input, expected, exit_code: 1)
}

test "a rotation whose relief fails is cancelled, and begins again after a reset" with scenarios {
  plant = Plant { capacities: [1000, 1000], rotate_after: 3600s }
  input = """
    report A 1 found_running
    report B 1 found_off
    demand 600
    time 3600
    time 3660
    report B 3 run_down
    report B 4 pump_stopped
    report B 5 valve_closed
    time 9000
    status
    reset B
    disable A
    status
    """
  expected = """
    command A 1 check
    command B 1 check
    command B 2 open_valve
    rotating A
    alarm valve_not_open B
    command B 3 stop_chiller
    alarm no_standby B
    rotation_cancelled A
    command B 4 stop_pump
    command B 5 close_valve
    status A running
    status B idle locked_out
    command B 6 open_valve
    rotating A
    status A running disabled
    status B awaiting open_valve
    command A 2 stop_chiller
    command B 7 stop_chiller
    """
  expect_session(plant, input, expected, exit_code: 1)
}

test "a cancelled rotation's unit counts again, so another's relief is enough" with scenarios {
  plant = Plant { capacities: [1000, 1000, 1000, 1000], rotate_after: 3600s }
  input = """
    report A 1 found_off
    report B 1 found_running
    report C 1 found_running
    report D 1 found_off
    disable A
    demand 1600
    time 3600
    disable B
    tripped D
    """
  expected = """
    command A 1 check
    command B 1 check
    command C 1 check
    command D 1 check
    out_of_service A
    command D 2 open_valve
    rotating C
    rotation_cancelled C
    alarm tripped D
    command D 3 stop_chiller
    alarm no_standby D
    alarm no_relief B
    command B 2 stop_chiller
    command C 2 stop_chiller
    """
  expect_session(plant, input, expected, exit_code: 1)
}

test "each input begins one rotation at most, however the lines arrive" with scenarios {
  input = """
    report A 1 found_running
    report B 1 found_running
    report C 1 found_running
    report D 1 found_off
    demand 1600
    time 3600
    status
    """
  expected = """
    command A 1 check
    command B 1 check
    command C 1 check
    command D 1 check
    command C 2 stop_chiller
    rotating C
    status A running
    status B running
    status C awaiting stop_chiller
    status D idle
    command D 2 open_valve
    rotating B

    """
  pause = each(0s, 1s)
  plant = Plant { capacities: [1000, 1000, 1000, 1000], rotate_after: 3600s }
  with_plant(plant, () => {
    process = start_command("plant.json --manual-clock")
    for line in input.lines() {
      process.type_text("{line}\n")
      if pause > 0s { _ = tasks.sleep(pause) }
    }

    expect process.wait_for_exit(1s) is none and process.stdout() == expected
  })
}

test "chillers are switched on a gap apart, in the order that their flow was confirmed"
    with scenarios {
  plant = Plant { capacities: [1000, 1000, 1000], start_gap: 90s }
  input = """
    report A 1 found_off
    report B 1 found_off
    report C 1 found_off
    demand 2500
    time 120
    report A 2 valve_open
    report A 3 pump_running
    report A 4 flow_confirmed
    report C 2 valve_open
    report C 3 pump_running
    report C 4 flow_confirmed
    report B 2 valve_open
    report B 3 pump_running
    report B 4 flow_confirmed
    report A 5 chiller_running
    time 209.5
    status
    time 210
    report C 5 chiller_running
    time 299
    status
    time 300
    """
  expected = """
    command A 1 check
    command B 1 check
    command C 1 check
    command A 2 open_valve
    command B 2 open_valve
    command C 2 open_valve
    command A 3 start_pump
    command A 4 confirm_flow
    command A 5 start_chiller
    command C 3 start_pump
    command C 4 confirm_flow
    command B 3 start_pump
    command B 4 confirm_flow
    status A running
    status B queued
    status C queued
    command C 5 start_chiller
    status A running
    status B queued
    status C running
    command B 5 start_chiller
    command A 6 stop_chiller
    command B 6 stop_chiller
    command C 6 stop_chiller
    """
  expect_session(plant, input, expected, exit_code: 1)
}

test "a retry neither begins a gap nor waits for one" with scenarios {
  plant = Plant { capacities: [1000, 1000, 1000], start_gap: 30s }
  input = """
    report A 1 found_off
    report B 1 found_off
    report C 1 found_off
    demand 2500
    time 120
    report B 2 valve_open
    report B 3 pump_running
    report B 4 flow_confirmed
    report A 2 valve_open
    report A 3 pump_running
    report A 4 flow_confirmed
    time 140
    status
    time 150
    report A 5 chiller_running
    report B 5 chiller_running
    time 170
    report C 2 valve_open
    time 180
    report C 3 pump_running
    report C 4 flow_confirmed
    status
    """
  expected = """
    command A 1 check
    command B 1 check
    command C 1 check
    command A 2 open_valve
    command B 2 open_valve
    command C 2 open_valve
    command B 3 start_pump
    command B 4 confirm_flow
    command B 5 start_chiller
    command A 3 start_pump
    command A 4 confirm_flow
    command B 5 start_chiller
    command C 2 open_valve
    status A queued
    status B awaiting start_chiller
    status C awaiting open_valve
    command B 5 start_chiller
    command C 2 open_valve
    command A 5 start_chiller
    command C 2 open_valve
    command C 3 start_pump
    command C 3 start_pump
    command C 4 confirm_flow
    command C 5 start_chiller
    status A running
    status B running
    status C awaiting start_chiller
    command A 6 stop_chiller
    command B 6 stop_chiller
    command C 6 stop_chiller
    """
  expect_session(plant, input, expected, exit_code: 1)
}

test "a jump of the clock switches on one chiller, and the next gap counts from there"
    with scenarios {
  plant = Plant { capacities: [1000, 1000, 1000], start_gap: 30s }
  input = """
    report A 1 found_off
    report B 1 found_off
    report C 1 found_off
    demand 2500
    time 120
    report A 2 valve_open
    report A 3 pump_running
    report A 4 flow_confirmed
    report B 2 valve_open
    report B 3 pump_running
    report B 4 flow_confirmed
    report C 2 valve_open
    report C 3 pump_running
    report C 4 flow_confirmed
    report A 5 chiller_running
    time 1000
    report B 5 chiller_running
    time 1029
    status
    time 1030
    """
  expected = """
    command A 1 check
    command B 1 check
    command C 1 check
    command A 2 open_valve
    command B 2 open_valve
    command C 2 open_valve
    command A 3 start_pump
    command A 4 confirm_flow
    command A 5 start_chiller
    command B 3 start_pump
    command B 4 confirm_flow
    command C 3 start_pump
    command C 4 confirm_flow
    command B 5 start_chiller
    status A running
    status B running
    status C queued
    command C 5 start_chiller
    command A 6 stop_chiller
    command B 6 stop_chiller
    command C 6 stop_chiller
    """
  expect_session(plant, input, expected, exit_code: 1)
}

test "a standby queues, and a unit that's found running begins no gap" with scenarios {
  plant = Plant { capacities: [1000, 1000, 1000], start_gap: 90s }
  input = """
    report A 1 found_running
    report B 1 found_off
    report C 1 found_off
    demand 1500
    time 120
    report B 2 valve_open
    report B 3 pump_running
    report B 4 flow_confirmed
    report B 5 chiller_running
    time 130
    tripped A
    report C 2 valve_open
    report C 3 pump_running
    report C 4 flow_confirmed
    report A 2 run_down
    report A 3 pump_stopped
    report A 4 valve_closed
    time 209
    status
    time 210
    """
  expected = """
    command A 1 check
    command B 1 check
    command C 1 check
    command B 2 open_valve
    command B 3 start_pump
    command B 4 confirm_flow
    command B 5 start_chiller
    alarm tripped A
    command A 2 stop_chiller
    command C 2 open_valve
    standby C replaces A
    command C 3 start_pump
    command C 4 confirm_flow
    command A 3 stop_pump
    command A 4 close_valve
    status A idle locked_out
    status B running
    status C queued
    command C 5 start_chiller
    command B 6 stop_chiller
    command C 6 stop_chiller
    """
  expect_session(plant, input, expected, exit_code: 1)
}

test "a relief queues, and the leaving unit waits for it" with scenarios {
  plant = Plant { capacities: [1000, 1000, 1000], start_gap: 600s }
  input = """
    report A 1 found_running
    report B 1 found_off
    report C 1 found_off
    demand 1500
    time 120
    report B 2 valve_open
    report B 3 pump_running
    report B 4 flow_confirmed
    report B 5 chiller_running
    time 300
    disable A
    report C 2 valve_open
    report C 3 pump_running
    report C 4 flow_confirmed
    time 719
    status
    time 720
    report C 5 chiller_running
    report A 2 run_down
    report A 3 pump_stopped
    report A 4 valve_closed
    """
  expected = """
    command A 1 check
    command B 1 check
    command C 1 check
    command B 2 open_valve
    command B 3 start_pump
    command B 4 confirm_flow
    command B 5 start_chiller
    command C 2 open_valve
    command C 3 start_pump
    command C 4 confirm_flow
    status A running disabled
    status B running
    status C queued
    command C 5 start_chiller
    command A 2 stop_chiller
    command A 3 stop_pump
    command A 4 close_valve
    out_of_service A
    command B 6 stop_chiller
    command C 6 stop_chiller
    """
  expect_session(plant, input, expected, exit_code: 1)
}

test "quitting backs a queued unit out" with scenarios {
  plant = Plant { capacities: [1000, 1000], start_gap: 30s }
  input = """
    report A 1 found_off
    report B 1 found_off
    demand 1500
    time 120
    report A 2 valve_open
    report A 3 pump_running
    report A 4 flow_confirmed
    report B 2 valve_open
    report B 3 pump_running
    report B 4 flow_confirmed
    report A 5 chiller_running
    quit
    time 150
    report A 6 run_down
    report A 7 pump_stopped
    report A 8 valve_closed
    report B 5 run_down
    report B 6 pump_stopped
    report B 7 valve_closed
    """
  expected = """
    command A 1 check
    command B 1 check
    command A 2 open_valve
    command B 2 open_valve
    command A 3 start_pump
    command A 4 confirm_flow
    command A 5 start_chiller
    command B 3 start_pump
    command B 4 confirm_flow
    command A 6 stop_chiller
    command B 5 stop_chiller
    command A 6 stop_chiller
    command B 5 stop_chiller
    command A 7 stop_pump
    command A 8 close_valve
    command B 6 stop_pump
    command B 7 close_valve
    finished
    """
  expect_session(plant, input, expected, exit_code: 0)
}

test "with a gap of null, chillers are switched on together" with scenarios {
  plant = Plant { capacities: [1000, 1000], start_gap: none, writes_nulls: true }
  input = """
    report A 1 found_off
    report B 1 found_off
    demand 1500
    time 120
    report A 2 valve_open
    report A 3 pump_running
    report A 4 flow_confirmed
    report B 2 valve_open
    report B 3 pump_running
    report B 4 flow_confirmed
    status
    """
  expected = """
    command A 1 check
    command B 1 check
    command A 2 open_valve
    command B 2 open_valve
    command A 3 start_pump
    command A 4 confirm_flow
    command A 5 start_chiller
    command B 3 start_pump
    command B 4 confirm_flow
    command B 5 start_chiller
    status A awaiting start_chiller
    status B awaiting start_chiller
    command A 6 stop_chiller
    command B 6 stop_chiller
    """
  expect_session(plant, input, expected, exit_code: 1)
}

test "on the real clock, a gap ends on time, whatever the input is doing" with scenarios {
  text = chatter[each(0..chatter.size)]
  plant = Plant { ..quick_plant, start_gap: 3s }
  with_plant(plant, () => {
    process = start_command("plant.json")
    send(process, "{all_off}demand 1500\n")
    expect chat(process, "", 2150ms) == ["command A 2 open_valve", "command B 2 open_valve"]
    flow = "report A 2 valve_open\nreport A 3 pump_running\nreport A 4 flow_confirmed\n"
    send(process, "{flow}{flow.replace("A", "B")}report A 5 chiller_running\n")
    expect chat(process, text, 2900ms).last() == "command B 4 confirm_flow"
    expect chat(process, text, 250ms) == ["command B 5 start_chiller"]
  })
}

// Runs the scene on the real clock, just after A has been switched on, with B queued for a second.
fn with_b_queued(scene: fn(HostProcess)) {
  // A simulated read that's late can't be told from input that hadn't arrived yet. A real one
  // returns what's waiting at once, which test/waiting_fault.py relies on.
  sim.set_max_delay(0ms)
  plant = Plant { ..quick_plant, start_gap: 1s }
  with_plant(plant, () => {
    process = start_command("plant.json")
    send(process, "{all_off}demand 1700\n")
    _ = chat(process, "", 2150ms)
    flow = "report A 2 valve_open\nreport A 3 pump_running\nreport A 4 flow_confirmed\n"
    send(process, "{flow}{flow.replace("A", "B")}report A 5 chiller_running\n")
    expect chat(process, "", 50ms).last() == "command B 4 confirm_flow"
    scene(process)
  })
}

test "after a pause, a queued unit isn't switched on while its fault is waiting" with scenarios {
  fault = each("flow_lost B", "tripped B", "quit")
  with_b_queued(process => {
    process.signal(:stop)
    send(process, "demand 1700\n{fault}\n")
    _ = tasks.sleep(1600ms)
    process.signal(:cont)
    expect chat(process, "", 50ms).filter(line => line.starts_with("command B"))
      == ["command B 5 stop_chiller"]
  })
}

type Ending = no_fault | flow_lost | tripped | quit | signal | closed_input
type ChatterIndex = Int where 0 <= it < chatter.size
type TenthOfGap = Int where 0 <= it <= 8
type Padding = Int where 0 <= it <= 1_000_000

test "after any hold-up, a queued unit is switched on just if nothing that waits is a fault" (
  begins: TenthOfGap,
  length: Tenths,
  lines: [ChatterIndex; 4],
  padding: Padding,
  ending: Ending,
) with scenarios {
  with_b_queued(process => {
    _ = tasks.sleep(begins * 100ms)
    process.signal(:stop)
    for line in lines { send(process, chatter[line]) }
    process.type_text("{" ".repeat(padding)}\n")
    match ending {
      :no_fault => {}
      :flow_lost | :tripped => send(process, "{ending.name} B\n")
      :quit => send(process, "quit\n")
      :signal => process.signal(:term)
      :closed_input => process.close_input()
    }

    _ = tasks.sleep(1s + length * 100ms)
    process.signal(:cont)
    _ = tasks.sleep(50ms)
    action = if ending is :no_fault { "start_chiller" } else { "stop_chiller" }
    expect output(process).contains("command B 5 {action}\n")
  })
}

test "a switch-on waits for a MiB of input, and no more" with scenarios {
  (size, action) = each((1 << 20, "stop_chiller"), ((1 << 20) + (1 << 17), "start_chiller"))
  with_b_queued(process => {
    process.signal(:stop)
    process.type_text("\nflow_lost B\n".pad_start(size, '\n'))
    _ = tasks.sleep(2s)
    process.signal(:cont)
    _ = tasks.sleep(50ms)
    expect output(process).contains("command B 5 {action}\n")
  })
}

test "with input waiting, a start_chiller that needn't wait directly follows its flow_confirmed"
    with scenarios {
  with_b_queued(process => {
    process.signal(:stop)
    flow = "report C 2 valve_open\nreport C 3 pump_running\nreport C 4 flow_confirmed\n"
    send(process, "demand 1700\nflow_lost B\n{flow}status\n")
    _ = tasks.sleep(2s)
    process.signal(:cont)
    expect chat(process, "", 50ms).last_items(4) == [
      "command C 5 start_chiller",
      "status A running",
      "status B awaiting stop_chiller locked_out",
      "status C awaiting start_chiller",
    ]
  })
}

test "after a second loss of flow, the question waits for its retry" with scenarios {
  plant = Plant { capacities: [1000] }
  input = """
    report A 1 found_off
    demand 800
    time 120
    report A 2 valve_open
    report A 3 pump_running
    time 121
    flow_lost A
    flow_lost A
    flow_lost A
    report A 5 flow_confirmed
    report A 6 flow_confirmed
    time 130.5
    status
    time 131
    flow_lost A
    report A 6 flow_confirmed
    status
    time 141
    report A 7 flow_confirmed
    """
  expected = """
    command A 1 check
    command A 2 open_valve
    command A 3 start_pump
    command A 4 confirm_flow
    command A 5 confirm_flow
    status A awaiting confirm_flow
    command A 6 confirm_flow
    status A awaiting confirm_flow
    command A 7 confirm_flow
    command A 8 start_chiller
    command A 9 stop_chiller
    """
  expect_session(plant, input, expected, exit_code: 1)
}

test "flow that keeps being lost doesn't hold up a check, or move a deadline" with scenarios {
  plant = Plant { capacities: [1000, 1000] }
  input = """
    flow_lost A
    report A 1 found_off
    flow_lost A
    report A 2 found_off
    flow_lost B
    flow_lost B
    report B 2 found_running
    status
    time 10
    report B 3 found_off
    demand 800
    time 130
    report A 3 valve_open
    report A 4 pump_running
    flow_lost A
    time 155
    flow_lost A
    time 160
    """
  expected = """
    command A 1 check
    command B 1 check
    command A 2 check
    command B 2 check
    status A idle
    status B awaiting check
    command B 3 check
    command A 3 open_valve
    command A 4 start_pump
    command A 5 confirm_flow
    command A 6 confirm_flow
    command A 6 confirm_flow
    alarm no_flow A
    command A 7 stop_chiller
    command B 4 open_valve
    standby B replaces A
    command B 5 stop_chiller
    """
  expect_session(plant, input, expected, exit_code: 1)
}

// A and B are twins that rotate, and the small unit C ranks before them.
const twins_behind_small_unit = Plant {
  capacities: [1000, 1000, 500],
  priorities: [0, 0, -1],
  rotate_after: 3600s,
}

test "a rotation starts the twin, and not a small unit that ranks first" with scenarios {
  input = """
    report A 1 found_running
    report B 1 found_off
    report C 1 found_off
    demand 600
    time 3600
    report B 2 valve_open
    report B 3 pump_running
    report B 4 flow_confirmed
    report B 5 chiller_running
    report A 2 run_down
    report A 3 pump_stopped
    report A 4 valve_closed
    status
    """
  expected = """
    command A 1 check
    command B 1 check
    command C 1 check
    command B 2 open_valve
    rotating A
    command B 3 start_pump
    command B 4 confirm_flow
    command B 5 start_chiller
    command A 2 stop_chiller
    command A 3 stop_pump
    command A 4 close_valve
    status A idle
    status B running
    status C idle
    command B 6 stop_chiller
    """
  expect_session(twins_behind_small_unit, input, expected, exit_code: 1)
}

test "a rotating unit's twin is preferred, but a disabled unit's isn't" with scenarios {
  input = """
    report A 1 found_running
    report B 1 found_off
    report C 1 found_off
    demand 400
    time 3600
    report B 2 valve_open
    report B 3 pump_running
    report B 4 flow_confirmed
    report B 5 chiller_running
    report A 2 run_down
    report A 3 pump_stopped
    report A 4 valve_closed
    time 4000
    disable B
    status
    """
  expected = """
    command A 1 check
    command B 1 check
    command C 1 check
    command B 2 open_valve
    rotating A
    command B 3 start_pump
    command B 4 confirm_flow
    command B 5 start_chiller
    command A 2 stop_chiller
    command A 3 stop_pump
    command A 4 close_valve
    command C 2 open_valve
    status A idle
    status B running disabled
    status C awaiting open_valve
    command B 6 stop_chiller
    command C 3 stop_chiller
    """
  expect_session(twins_behind_small_unit, input, expected, exit_code: 1)
}

test "a standby is picked by the usual ranking, even during a rotation" with scenarios {
  plant = Plant { capacities: [1000, 1000, 500, 1000], rotate_after: 3600s }
  input = """
    report A 1 found_running
    report B 1 found_off
    report C 1 found_off
    report D 1 found_off
    demand 400
    time 3600
    tripped B
    """
  expected = """
    command A 1 check
    command B 1 check
    command C 1 check
    command D 1 check
    command B 2 open_valve
    rotating A
    alarm tripped B
    command B 3 stop_chiller
    command C 2 open_valve
    standby C replaces B
    command A 2 stop_chiller
    command C 3 stop_chiller
    """
  expect_session(plant, input, expected, exit_code: 1)
}

test "a shortage is only cleared by a load that's carried, or a unit that can start"
    with scenarios {
  plant = Plant { capacities: [1000, 1000] }
  input = """
    report A 1 found_running
    report B 1 found_off
    tripped B
    demand 1500
    time 120
    time 990
    demand 0
    time 1000
    demand 1500
    time 2000
    demand 900
    time 2299
    status
    time 2300
    demand 1500
    time 2420
    time 2490
    demand 0
    time 2500
    demand 1500
    status
    reset B
    time 2619
    status
    time 2620
    """
  expected = """
    command A 1 check
    command B 1 check
    alarm tripped B
    alarm short_of_capacity
    status A running
    status B idle locked_out
    cleared short_of_capacity
    alarm short_of_capacity
    status A running
    status B idle locked_out
    cleared short_of_capacity
    status A running
    status B idle
    command B 2 open_valve
    command A 2 stop_chiller
    command B 3 stop_chiller
    """
  expect_session(plant, input, expected, exit_code: 1)
}

test "demand that's mostly unmet raises an alarm, until the tally is back at 0" with scenarios {
  plant = Plant { capacities: [1000, 1000] }
  input = """
    report A 1 found_running
    report B 1 found_off
    demand 1500
    time 110
    demand 0
    time 120
    demand 1500
    time 230
    demand 0
    time 240
    demand 1500
    time 350
    demand 0
    time 360
    demand 1500
    time 470
    demand 0
    time 480
    demand 1500
    time 590
    demand 0
    time 600
    demand 1500
    time 699.5
    status
    time 700
    time 710
    demand 900
    time 1309.5
    status
    time 1310
    """
  expected = """
    command A 1 check
    command B 1 check
    status A running
    status B idle
    alarm unmet_demand
    status A running
    status B idle
    cleared unmet_demand
    command A 2 stop_chiller
    """
  expect_session(plant, input, expected, exit_code: 1)
}

test "the tally of unmet demand stands still from the moment that a reading expires"
    with scenarios {
  plant = Plant { capacities: [1000], max_reading_age: 115s }
  input = """
    report A 1 found_off
    demand 800
    time 110
    demand 0
    time 120
    demand 800
    time 230
    demand 0
    time 240
    demand 800
    time 350
    demand 0
    time 360
    demand 800
    time 470
    demand 0
    time 480
    demand 800
    time 5000
    demand 800
    time 5084
    status
    time 5085
    demand 800
    time 5120
    """
  expected = """
    command A 1 check
    alarm no_reading
    cleared no_reading
    status A idle
    alarm unmet_demand
    command A 2 open_valve
    command A 3 stop_chiller
    """
  expect_session(plant, input, expected, exit_code: 1)
}

test "demand isn't unmet if it's within the whole capacity, or a unit has just started"
    with scenarios {
  plant = Plant { capacities: [1000, 1000] }
  input = """
    report A 1 found_running
    report B 1 found_off
    demand 1000
    time 110
    demand 900
    time 120
    demand 1000
    time 230
    demand 900
    time 240
    demand 1000
    time 350
    demand 900
    time 360
    demand 1000
    time 470
    demand 900
    time 480
    demand 1000
    time 590
    demand 900
    time 600
    demand 1000
    time 710
    demand 900
    time 720
    demand 1000
    time 830
    demand 900
    time 840
    demand 1000
    status
    demand 1500
    time 9000
    status
    """
  expected = """
    command A 1 check
    command B 1 check
    status A running
    status B idle
    command B 2 open_valve
    status A running
    status B awaiting open_valve
    command A 2 stop_chiller
    command B 3 stop_chiller
    """
  expect_session(plant, input, expected, exit_code: 1)
}

test "a unit that's found partway is shut down, and a late check raises its alarm" with scenarios {
  plant = Plant { capacities: [1000, 1000], min_rest: 100s }
  input = """
    report A 1 found_partway
    time 59
    time 60
    status
    report B 1 found_off
    report A 2 run_down
    report A 3 pump_stopped
    report A 4 valve_closed
    demand 1500
    time 179
    status
    time 180
    """
  expected = """
    command A 1 check
    command B 1 check
    command A 2 stop_chiller
    command A 2 stop_chiller
    command B 1 check
    alarm no_answer B
    status A awaiting stop_chiller
    status B awaiting check
    command A 3 stop_pump
    command A 4 close_valve
    status A idle
    status B idle
    command A 5 open_valve
    command B 2 open_valve
    command A 6 stop_chiller
    command B 3 stop_chiller
    """
  expect_session(plant, input, expected, exit_code: 1)
}

test "each late step of a stop raises its alarm, and is retried until it's answered"
    with scenarios {
  plant = Plant { capacities: [1000] }
  input = """
    report A 1 found_running
    quit
    time 240
    report A 1 run_down
    time 250
    report A 2 run_down
    time 310
    report A 3 pump_stopped
    time 370
    status
    report A 4 valve_closed
    status
    """
  expected = """
    command A 1 check
    command A 2 stop_chiller
    alarm not_run_down A
    command A 2 stop_chiller
    command A 2 stop_chiller
    command A 3 stop_pump
    alarm pump_not_stopped A
    command A 3 stop_pump
    command A 4 close_valve
    alarm valve_not_closed A
    command A 4 close_valve
    status A awaiting close_valve
    finished
    """
  expect_session(plant, input, expected, exit_code: 0)
}

test "starts that are late together each get a different standby" with scenarios {
  plant = Plant { capacities: [1000, 1000, 1000, 1000] }
  input = """
    report A 1 found_off
    report B 1 found_off
    report C 1 found_off
    report D 1 found_off
    demand 1500
    time 120
    report A 2 valve_open
    report B 2 valve_open
    report B 3 pump_running
    report B 4 flow_confirmed
    time 180
    status
    """
  expected = """
    command A 1 check
    command B 1 check
    command C 1 check
    command D 1 check
    command A 2 open_valve
    command B 2 open_valve
    command A 3 start_pump
    command B 3 start_pump
    command B 4 confirm_flow
    command B 5 start_chiller
    alarm pump_not_running A
    command A 4 stop_chiller
    alarm chiller_not_running B
    command B 6 stop_chiller
    command C 2 open_valve
    standby C replaces A
    command D 2 open_valve
    standby D replaces B
    status A awaiting stop_chiller locked_out
    status B awaiting stop_chiller locked_out
    status C awaiting open_valve
    status D awaiting open_valve
    command C 3 stop_chiller
    command D 3 stop_chiller
    """
  expect_session(plant, input, expected, exit_code: 1)
}

test "a bad time, number or answer is refused with its reason" with scenarios {
  plant = Plant { capacities: [1000] }
  input = """
    # a comment

    time 5
    time 4
    time soon
    start A
    report A x found_off
    report A 1 stopped
    report A 1 found_off
    status
    """
  expected = """
    command A 1 check
    error line 4: the time can't go back
    error line 5: the time must be a number of seconds
    error line 6: not a known message
    error line 7: a command's number must be a whole number
    error line 8: not a known answer
    status A idle
    finished
    """
  expect_session(plant, input, expected, exit_code: 0)
}

test "a queued unit that's disabled is switched on, and one that loses flow isn't" with scenarios {
  plant = Plant { capacities: [1000, 1000, 1000], start_gap: 30s }
  input = """
    report A 1 found_off
    report B 1 found_off
    report C 1 found_off
    demand 2500
    time 120
    report A 2 valve_open
    report A 3 pump_running
    report A 4 flow_confirmed
    report B 2 valve_open
    report B 3 pump_running
    report B 4 flow_confirmed
    report C 2 valve_open
    report C 3 pump_running
    report C 4 flow_confirmed
    report A 5 chiller_running
    disable C
    flow_lost B
    status
    report B 5 run_down
    report B 6 pump_stopped
    report B 7 valve_closed
    time 150
    """
  expected = """
    command A 1 check
    command B 1 check
    command C 1 check
    command A 2 open_valve
    command B 2 open_valve
    command C 2 open_valve
    command A 3 start_pump
    command A 4 confirm_flow
    command A 5 start_chiller
    command B 3 start_pump
    command B 4 confirm_flow
    command C 3 start_pump
    command C 4 confirm_flow
    alarm no_relief C
    alarm flow_lost B
    command B 5 stop_chiller
    alarm no_standby B
    alarm short_of_capacity
    status A running
    status B awaiting stop_chiller locked_out
    status C queued disabled
    command B 6 stop_pump
    command B 7 close_valve
    command C 5 start_chiller
    command A 6 stop_chiller
    command C 6 stop_chiller
    """
  expect_session(plant, input, expected, exit_code: 1)
}

test "a failed unit only goes without a standby while demand is within the stop threshold"
    with scenarios {
  plant = Plant { capacities: [1000, 1000, 1000], min_run: 900s }
  input = """
    report A 1 found_running
    report B 1 found_running
    report C 1 found_off
    demand 700
    time 300
    tripped A
    report A 2 run_down
    report A 3 pump_stopped
    report A 4 valve_closed
    demand 701
    reset A
    tripped B
    status
    """
  expected = """
    command A 1 check
    command B 1 check
    command C 1 check
    alarm tripped A
    command A 2 stop_chiller
    command A 3 stop_pump
    command A 4 close_valve
    alarm tripped B
    command B 2 stop_chiller
    command C 2 open_valve
    standby C replaces B
    status A idle
    status B awaiting stop_chiller locked_out
    status C awaiting open_valve
    command C 3 stop_chiller
    """
  expect_session(plant, input, expected, exit_code: 1)
}

test "enabling a unit doesn't end its rotation" with scenarios {
  plant = Plant { capacities: [1000, 1000, 1000], rotate_after: 3600s }
  input = """
    report A 1 found_running
    report B 1 found_running
    report C 1 found_off
    demand 1500
    time 3600
    enable B
    status
    demand 900
    time 3610
    report C 2 valve_open
    report C 3 pump_running
    report C 4 flow_confirmed
    report C 5 chiller_running
    report B 2 run_down
    report B 3 pump_stopped
    report B 4 valve_closed
    status
    """
  expected = """
    command A 1 check
    command B 1 check
    command C 1 check
    command C 2 open_valve
    rotating B
    status A running
    status B running rotating
    status C awaiting open_valve
    command C 2 open_valve
    command C 3 start_pump
    command C 4 confirm_flow
    command C 5 start_chiller
    command B 2 stop_chiller
    command B 3 stop_pump
    command B 4 close_valve
    status A running
    status B idle
    status C running
    command A 2 stop_chiller
    command C 6 stop_chiller
    """
  expect_session(plant, input, expected, exit_code: 1)
}

test "a small unit that ranks first starts with the large one, and stops after its minimum run"
    with scenarios {
  plant = Plant { capacities: [1000, 500], priorities: [0, -1], min_run: 600s }
  input = """
    report A 1 found_off
    report B 1 found_off
    demand 600
    time 120
    report A 2 valve_open
    report A 3 pump_running
    report A 4 flow_confirmed
    report A 5 chiller_running
    report B 2 valve_open
    report B 3 pump_running
    report B 4 flow_confirmed
    report B 5 chiller_running
    time 719
    status
    time 720
    """
  expected = """
    command A 1 check
    command B 1 check
    command B 2 open_valve
    command A 2 open_valve
    command A 3 start_pump
    command A 4 confirm_flow
    command A 5 start_chiller
    command B 3 start_pump
    command B 4 confirm_flow
    command B 5 start_chiller
    status A running
    status B running
    command B 6 stop_chiller
    command A 6 stop_chiller
    """
  expect_session(plant, input, expected, exit_code: 1)
}
