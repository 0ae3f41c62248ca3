const timeouts = Timeouts {
  retry_seconds: 10s,
  answer_seconds: 60s,
  flow_seconds: 30s,
  run_down_seconds: 240s,
}

fn new_unit() -> Unit {
  Unit.new(
    UnitConfig { name: "A", capacity_kw: 1000, min_run_seconds: 900s, min_rest_seconds: 600s },
    timeouts,
    1,
  )
}

// Handles the event, and returns the action that it commands, if any.
fn Unit.action_at(edit self, event: Event, now: Duration) -> Action? {
  @handle(event, now).command?.action
}

// Answers the latest command.
fn Unit.answer(edit self, answer: Answer, now: Duration) -> Action? {
  @action_at(:report(@number, answer), now)
}

fn found(answer: Answer) -> Unit {
  var unit = new_unit()
  expect unit.action_at(:tick, 0s) == :check
  _ = unit.answer(answer, 0s)
  unit
}

const start_answers: [Answer] = [:valve_open, :pump_running, :flow_confirmed, :chiller_running]

// Returns a unit that was started at 600 s, and has had this many of its answers. It never has to
// wait for its turn.
fn started(answer_count: Size) -> Unit {
  var unit = found(:found_off)
  _ = unit.handle(:start, 600s)
  for answer in start_answers[..answer_count] {
    _ = unit.answer(answer, 600s)
    _ = unit.handle(:switch_on, 600s)
  }

  unit
}

fn queued() -> Unit {
  var unit = started(2)
  _ = unit.answer(:flow_confirmed, 600s)
  unit
}

test "a unit begins in the state that it's found in" {
  expect found(:found_off).phase == :idle
  expect found(:found_running).phase == :running
  expect found(:found_partway).phase == :awaiting(:stop_chiller)
}

test "a unit starts and stops in order, after its minimum times" {
  var unit = found(:found_off)
  expect unit.action_at(:start, 599s) is none
  expect unit.action_at(:start, 600s) == :open_valve
  expect unit.answer(:valve_open, 601s) == :start_pump
  expect unit.answer(:pump_running, 602s) == :confirm_flow
  expect unit.answer(:flow_confirmed, 603s) is none and unit.phase == :queued
  expect unit.action_at(:switch_on, 603s) == :start_chiller
  expect unit.answer(:chiller_running, 604s) is none and unit.phase == :running

  expect unit.action_at(:stop, 1503s) is none
  expect unit.action_at(:stop, 1504s) == :stop_chiller
  expect unit.answer(:run_down, 1600s) == :stop_pump
  expect unit.answer(:pump_stopped, 1601s) == :close_valve
  expect unit.answer(:valve_closed, 1602s) is none and unit.phase == :idle
  expect unit.run_time(2000s) == 900s
  expect not unit.can_start(2201s) and unit.can_start(2202s)
}

test "an unanswered command is repeated with the same number" {
  var unit = started(0)
  again = Command { unit: "A", number: 2, action: :open_valve }
  expect unit.handle(:tick, 609s).command is none
  expect unit.handle(:tick, 610s).command == again
  expect unit.handle(:tick, 619s).command is none
  expect unit.handle(:tick, 620s).command == again
}

test "quitting asks the chiller first, however far a start has got" {
  var unit = started(each(0..=4))
  expect unit.action_at(:quit, 601s) == :stop_chiller
  expect unit.action_at(:quit, 602s) is none
  expect unit.answer(:run_down, 603s) == :stop_pump
  expect unit.action_at(:quit, 604s) is none
}

test "only the right answer to the latest command lets the pump stop" {
  var unit = started(4)
  _ = unit.handle(:quit, 601s)
  number = unit.number + each(-1, 0, 1)
  answer = each(Answer.all)
  expected: Action? = if number == unit.number and answer is :run_down { :stop_pump } else { none }
  expect unit.action_at(:report(number, answer), 602s) == expected
}

test "a start that's late at any step is backed out" {
  (answer_count, limit, alarm) = each(
    (0, 60s, Alarm.valve_not_open),
    (1, 60s, Alarm.pump_not_running),
    (2, 30s, Alarm.no_flow),
    (3, 60s, Alarm.chiller_not_running),
  )
  var unit = started(answer_count)
  late_answer = Event.report(unit.number, start_answers[answer_count])
  expect unit.handle(:tick, 600s + limit - 1ms).alarm is none
  reaction = unit.handle(:tick, 600s + limit)
  expect reaction.alarm == alarm and reaction.needs_standby
  expect reaction.command?.action == :stop_chiller
  expect unit.action_at(late_answer, 600s + limit) is none
  expect unit.phase == :awaiting(:stop_chiller)
}

test "a chiller that never runs down keeps its pump, and raises one alarm" {
  var unit = started(4), alarms = List<(Int, Alarm)>()
  _ = unit.handle(:quit, 600s)
  for second in 610..5000 by 10 {
    reaction = unit.handle(:tick, second * 1s)
    expect reaction.command?.action == :stop_chiller and not reaction.needs_standby
    if reaction.alarm is some(alarm) { alarms.push((second, alarm)) }
  }

  expect alarms == [(840, Alarm.not_run_down)]
}

test "a fault stops a chiller at once, and locks it out until it's reset" {
  (event, alarm) = each((Event.flow_lost, Alarm.flow_lost), (Event.tripped, Alarm.tripped))
  var unit = started(each(3, 4))
  reaction = unit.handle(event, 601s)
  expect reaction.command?.action == :stop_chiller
  expect reaction.alarm == alarm and reaction.needs_standby
  expect unit.handle(event, 602s) == Reaction { command: none, alarm: none, needs_standby: false }

  for answer in [Answer.run_down, :pump_stopped, :valve_closed] { _ = unit.answer(answer, 700s) }
  expect unit.phase == :idle and not unit.can_start(24h)
  _ = unit.handle(:reset, 701s)
  expect not unit.can_start(1299s) and unit.can_start(1300s)
}

test "each further kind of fault raises its alarm once, and changes nothing else" {
  (first, second) = each(
    ((Event.flow_lost, Alarm.flow_lost), (Event.tripped, Alarm.tripped)),
    ((Event.tripped, Alarm.tripped), (Event.flow_lost, Alarm.flow_lost)),
  )
  var unit = started(2)
  expect unit.handle(:tick, 630s).alarm == :no_flow
  for _ in 0..2 {
    for (event, alarm) in [first, second] {
      expect unit.handle(event, 631s) == Reaction { command: none, alarm, needs_standby: false }
    }

    expect unit.handle(first.0, 631s).alarm is none and unit.handle(second.0, 631s).alarm is none
    _ = unit.handle(:reset, 631s)
  }

  expect unit.handle(:tick, 870s).alarm == :not_run_down
}

test "flow that flutters has to be confirmed again, by the same deadline" {
  var unit = started(2)
  stale = Event.report(unit.number, :flow_confirmed)
  expect unit.action_at(:flow_lost, 625s) == :confirm_flow
  expect unit.action_at(stale, 626s) is none
  expect unit.handle(:tick, 630s).alarm == :no_flow
}

test "an idle unit ignores its flow, but a trip locks it out" {
  var unit = found(:found_off)
  expect unit.handle(:flow_lost, 1s).alarm is none and unit.can_start(600s)
  expect unit.handle(:tripped, 1s)
    == Reaction { command: none, alarm: :tripped, needs_standby: false }
  expect not unit.can_start(600s)
}

test "a unit that's slow to answer its check is left alone until it does" {
  var unit = new_unit()
  _ = unit.handle(:tick, 0s)
  reaction = unit.handle(:tick, 60s)
  expect reaction.alarm == :no_answer and reaction.command?.action == :check
  expect unit.answer(:found_running, 61s) is none and unit.phase == :running
}

test "a disabled unit can't start, but a start that's underway finishes" {
  var idle = found(:found_off)
  _ = idle.handle(:disable, 1s)
  expect idle.action_at(:start, 600s) is none

  answer_count = each(0..4)
  var unit = started(answer_count)
  expect unit.action_at(:disable, 601s) is none
  for answer in start_answers[answer_count..] {
    _ = unit.answer(answer, 602s)
    _ = unit.handle(:switch_on, 602s)
  }

  expect unit.phase == :running and unit.service == :disabled
}

test "a reset doesn't enable a unit, and enabling it doesn't end a lockout" {
  (first, second) = each((Event.reset, Event.enable), (Event.enable, Event.reset))
  var unit = found(:found_off)
  for event in [Event.tripped, :disable, first, first] { _ = unit.handle(event, 1s) }
  expect not unit.can_start(600s)
  _ = unit.handle(second, 1s)
  expect unit.can_start(600s)
}

test "a rotation ends when the unit goes off duty or is disabled, but not when it's enabled" {
  (event, service) = each(
    (Event.stop, Service.normal),
    (Event.quit, Service.normal),
    (Event.tripped, Service.normal),
    (Event.cancel_rotation, Service.normal),
    (Event.disable, Service.disabled),
    (Event.enable, Service.rotating),
    (Event.reset, Service.rotating),
  )
  var unit = found(:found_running)
  _ = unit.handle(:rotate, 900s)
  _ = unit.handle(event, 900s)
  expect unit.service == service
}

test "a queued unit has no timeout and uses no number, and is timed from its switch-on" {
  var unit = queued()
  expect unit.handle(:tick, 24h) == Reaction { command: none, alarm: none, needs_standby: false }
  expect unit.is_on_duty() and not unit.can_stop(24h) and unit.run_time(24h) == 0s
  expect unit.handle(:switch_on, 24h).command
    == Command { unit: "A", number: 5, action: :start_chiller }
  expect unit.handle(:tick, 24h + 60s - 1ms).alarm is none
  expect unit.handle(:tick, 24h + 60s).alarm == :chiller_not_running
}

test "a queued unit that trips or loses its flow is backed out, and can't be switched on" {
  (event, alarm) = each((Event.flow_lost, Alarm.flow_lost), (Event.tripped, Alarm.tripped))
  var unit = queued()
  reaction = unit.handle(event, 601s)
  expect reaction.command?.action == :stop_chiller
  expect reaction.alarm == alarm and reaction.needs_standby
  expect unit.action_at(:switch_on, 602s) is none
}
