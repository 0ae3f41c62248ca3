import ./config { Timeouts, UnitConfig }
import ./equipment { Answer }
import ./unit { Event }

const settings = StagingSettings {
  start_above_percent: 90,
  start_delay_seconds: 60s,
  stop_below_percent: 70,
  stop_delay_seconds: 60s,
}

// Returns a unit that was found in this state at time 0. Both its minimum times are 100 s.
fn found(answer: Answer, capacity_kw: Kw, priority: Int = 0) -> Unit {
  var made = Unit.new(
    UnitConfig { name: "A", capacity_kw, priority, min_run_seconds: 100s, min_rest_seconds: 100s },
    Timeouts { retry_seconds: 1s, answer_seconds: 9s, flow_seconds: 9s, run_down_seconds: 9s },
    1,
  )
  _ = made.handle(:tick, 0s)
  _ = made.handle(:report(1, answer), 0s)
  made
}

fn steady(kw: Kw) -> Lasting { Lasting { at_least: kw, at_most: kw } }

test "the plant is short above the start threshold, counting units that are starting" {
  var units = [found(:found_running, 1000), found(:found_off, 1000)]
  expect not is_short(units, steady(900), settings) and is_short(units, steady(901), settings)
  _ = units[1].handle(:start, 100s)
  expect not is_short(units, steady(1800), settings) and is_short(units, steady(1801), settings)
}

test "any lasting demand needs a first chiller, and only none releases the last" {
  off = [found(:found_off, 1000)]
  expect not is_short(off, steady(0), settings) and is_short(off, steady(1), settings)
  on = [found(:found_running, 1000)]
  expect worst_spare(on, steady(1), settings, 100s) is none
  expect worst_spare(on, steady(0), settings, 100s) == 0
}

test "unknown demand changes nothing" {
  units = [found(each(Answer.found_off, Answer.found_running), 1000)]
  unknown = Lasting { at_least: none, at_most: none }
  expect not is_short(units, unknown, settings) and not is_covered(units, unknown, settings)
  expect worst_spare(units, unknown, settings, 100s) is none
}

test "units start in order of priority, then run time, then position" {
  var worn = found(:found_running, 1000)
  _ = worn.handle(:stop, 100s)
  for at, answer in [Answer.run_down, :pump_stopped, :valve_closed] {
    _ = worn.handle(:report(2 + at, answer), 100s)
  }

  var units = [found(:found_off, 1000, 1), worn, found(:found_off, 1000), found(:found_off, 1000)]
  expect best_to_start(units, 99s) is none
  for expected in [2, 3, 1, 0] {
    expect best_to_start(units, 200s) == expected
    _ = units[expected].handle(:tripped, 200s)
  }

  expect best_to_start(units, 200s) is none
}

test "the worst unit that the others can do without stops first" {
  units = [found(:found_running, 500), found(:found_running, 1000, 1)]
  expect worst_spare(units, steady(350), settings, 99s) is none
  expect worst_spare(units, steady(350), settings, 100s) == 1
  expect worst_spare(units, steady(each(351, 700)), settings, 100s) == 0
  expect worst_spare(units, steady(701), settings, 100s) is none
}

test "a unit that's still starting doesn't relieve one that's running" {
  var units = [found(:found_running, 500), found(:found_off, 1000)]
  _ = units[1].handle(:start, 100s)
  expect worst_spare(units, steady(100), settings, 100s) is none
}

test "a leaving unit counts for a shortage, but not for a start or a standby" {
  var units = [found(:found_running, 1000), found(:found_running, 1000)]
  _ = units[0].handle(:disable, 0s)
  expect not is_short(units, steady(1800), settings) and is_short(units, steady(1801), settings)
  expect not needs_another(units, steady(900), settings)
    and needs_another(units, steady(901), settings)
  expect is_covered(units, steady(700), settings) and not is_covered(units, steady(701), settings)
}

test "a leaving unit stops first, once the others are within the start threshold" {
  var units = [
    found(:found_running, 1000),
    found(:found_running, 1000),
    found(:found_running, 1000),
  ]
  _ = units[0].handle(:disable, 0s)
  expect worst_spare(units, steady(each(0, 1800)), settings, 100s) == 0
  expect worst_spare(units, steady(1801), settings, 100s) is none
  expect worst_spare(units, steady(0), settings, 99s) is none

  // Another that's leaving still carries its share.
  _ = units[1].handle(:disable, 0s)
  expect worst_spare(units, steady(1800), settings, 100s) == 1
}

test "no unit is stopped in favor of one that's leaving" {
  var units = [found(:found_running, 500), found(:found_running, 2000)]
  expect worst_spare(units, steady(600), settings, 100s) == 0
  _ = units[1].handle(:disable, 0s)
  expect worst_spare(units, steady(600), settings, 100s) is none
}

const rotating = StagingSettings { ..settings, rotate_after_seconds: 500s }

test "a unit is due once it has run for that much longer than a twin that can start" {
  var units = [found(:found_running, 1000), found(:found_off, 1000)]
  expect next_to_rotate(units, steady(900), rotating, 500s - 1ms) is none
  expect next_to_rotate(units, steady(900), rotating, 500s) == 0
  expect next_to_rotate(units, steady(901), rotating, 500s) is none
  expect next_to_rotate(units, Lasting { at_least: 900, at_most: none }, rotating, 500s) is none
  expect next_to_rotate(units, steady(900), settings, 24h) is none

  _ = units[1].handle(each(Event.tripped, Event.disable, Event.start), 500s)
  expect next_to_rotate(units, steady(900), rotating, 500s) is none
}

test "a twin has the same capacity and priority" {
  units = [found(:found_running, 1000), found(:found_off, 1001), found(:found_off, 1000, -1)]
  expect next_to_rotate(units, steady(900), rotating, 24h) is none
}

test "a unit has its minimum run before it rotates, and no other unit may be leaving" {
  soon = StagingSettings { ..settings, rotate_after_seconds: 1s }
  var units = [found(:found_running, 1000), found(:found_off, 1000), found(:found_off, 1000)]
  _ = units[1].handle(:start, 100s)
  for at, answer in [Answer.valve_open, :pump_running, :flow_confirmed, :chiller_running] {
    _ = units[1].handle(:report(2 + at, answer), 100s)
    _ = units[1].handle(:switch_on, 100s)
  }

  _ = units[0].handle(:quit, 100s)
  expect next_to_rotate(units, steady(900), soon, 199s) is none
  expect next_to_rotate(units, steady(900), soon, 200s) == 1
  units[0] = found(:found_running, 1000)
  expect next_to_rotate(units, steady(900), soon, 200s) == 0
  _ = units[0].handle(each(Event.disable, Event.rotate), 200s)
  expect next_to_rotate(units, steady(900), soon, 200s) is none
}
