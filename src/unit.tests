const timeouts = Timeouts {
  retry_seconds: 10s,
  answer_seconds: 60s,
  flow_seconds: 30s,
  run_down_seconds: 240s,
}

fn new_unit() -> Unit {
  Unit.new(
    UnitConfig { name: "A", capacity_kw: 1000, min_run_seconds: 900s, min_rest_seconds: 600s },
    timeouts,
  )
}

// Handles the event, and returns the action that it commands, if any.
fn Unit.action_at(edit self, event: Event, now: Duration) -> Action? {
  @handle(event, now).command?.action
}

// Answers the latest command.
fn Unit.answer(edit self, answer: Answer, now: Duration) -> Action? {
  @action_at(:report(@number, answer), now)
}

fn found(answer: Answer) -> Unit {
  var unit = new_unit()
  expect unit.action_at(:tick, 0s) == :check
  _ = unit.answer(answer, 0s)
  unit
}

const start_answers: [Answer] = [:valve_open, :pump_running, :flow_confirmed, :chiller_running]

// Returns a unit that was started at 600 s, and has had this many of its answers.
fn started(answer_count: Size) -> Unit {
  var unit = found(:found_off)
  _ = unit.handle(:start, 600s)
  for answer in start_answers[..answer_count] { _ = unit.answer(answer, 600s) }
  unit
}

test "a unit begins in the state that it's found in" {
  expect found(:found_off).phase == :idle
  expect found(:found_running).phase == :running
  expect found(:found_partway).phase == :awaiting(:stop_chiller)
}

test "a unit starts and stops in order, after its minimum times" {
  var unit = found(:found_off)
  expect unit.action_at(:start, 599s) is none
  expect unit.action_at(:start, 600s) == :open_valve
  expect unit.answer(:valve_open, 601s) == :start_pump
  expect unit.answer(:pump_running, 602s) == :confirm_flow
  expect unit.answer(:flow_confirmed, 603s) == :start_chiller
  expect unit.answer(:chiller_running, 604s) is none and unit.phase == :running

  expect unit.action_at(:stop, 1503s) is none
  expect unit.action_at(:stop, 1504s) == :stop_chiller
  expect unit.answer(:run_down, 1600s) == :stop_pump
  expect unit.answer(:pump_stopped, 1601s) == :close_valve
  expect unit.answer(:valve_closed, 1602s) is none and unit.phase == :idle
  expect unit.run_time(2000s) == 900s
  expect not unit.can_start(2201s) and unit.can_start(2202s)
}

test "an unanswered command is repeated with the same number" {
  var unit = started(0)
  again = Command { unit: "A", number: 2, action: :open_valve }
  expect unit.handle(:tick, 609s).command is none
  expect unit.handle(:tick, 610s).command == again
  expect unit.handle(:tick, 619s).command is none
  expect unit.handle(:tick, 620s).command == again
}

test "quitting asks the chiller first, however far a start has got" {
  var unit = started(each(0..=4))
  expect unit.action_at(:quit, 601s) == :stop_chiller
  expect unit.action_at(:quit, 602s) is none
  expect unit.answer(:run_down, 603s) == :stop_pump
  expect unit.action_at(:quit, 604s) is none
}

test "only the right answer to the latest command lets the pump stop" {
  var unit = started(4)
  _ = unit.handle(:quit, 601s)
  number = unit.number + each(-1, 0, 1)
  answer = each(Answer.all)
  expected: Action? = if number == unit.number and answer is :run_down { :stop_pump } else { none }
  expect unit.action_at(:report(number, answer), 602s) == expected
}
