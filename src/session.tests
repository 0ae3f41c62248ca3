// Plays a whole plant against the session's text, a second at a time. The channel loses commands,
// and loses, delays and repeats answers. The plant checks each command against its own state and
// its own record of demand, and calls none of the supervisor's rules.
import random
import ./config { Thresholds, Timeouts, UnitConfig }

const capacities = [1000, 700, 400]

// Each unit's name is its position.
fn settings() -> Config {
  Config {
    staging: Thresholds {
      start_above_percent: 90,
      start_delay_seconds: 12s,
      stop_below_percent: 70,
      stop_delay_seconds: 20s,
    },
    timeouts: Timeouts {
      retry_seconds: 2s,
      answer_seconds: 12s,
      flow_seconds: 9s,
      run_down_seconds: 15s,
    },
    units: List.filled_by(3, at => UnitConfig {
      name: "{at}",
      capacity_kw: u32(capacities[at]),
      min_run_seconds: 40s,
      min_rest_seconds: 30s,
    }),
  }
}

type Machine {
  kw: Int,
  is_valve_open: Bool,
  is_pump_on: Bool,
  is_chiller_on: Bool,
  is_blocked: Bool = false,  // No water can flow.
  switched_on_at: Int = 0,
  still_at: Int = 0,  // when the chiller has finished running down
  // What has passed on the channel.
  number: Int = 0,
  action: Text = "",
  heard: Text = "",  // the delivered answer to that command
  heard_at: Int = 0,
  has_failed: Bool = false,
}

fn Machine.is_off(self) -> Bool { not (@is_valve_open or @is_pump_on or @is_chiller_on) }
fn Machine.is_running(self) -> Bool { @heard == "chiller_running" or @heard == "found_running" }

fn Machine.is_on_duty(self) -> Bool {
  @is_running() or ["open_valve", "start_pump", "confirm_flow", "start_chiller"].has(@action)
}

fn Machine.is_ready(self, now: Int) -> Bool {
  (@heard == "valve_closed" or @heard == "found_off") and now - @heard_at >= 30 and not @has_failed
}

// Carries out a command, and returns the answer if it's complete.
fn Machine.obey(edit self, action: Str, now: Int, run_down_time: Int) -> Text? {
  has_flow = @is_valve_open and @is_pump_on and not @is_blocked
  if action == "stop_pump" or action == "close_valve" {
    expect not @is_chiller_on and now >= @still_at
  }

  match action {
    "check" => if @is_off() {
      "found_off"
    } else if @is_chiller_on and has_flow {
      "found_running"
    } else {
      "found_partway"
    }
    "open_valve" => {
      @is_valve_open = true
      "valve_open"
    }
    "start_pump" => {
      expect @is_valve_open
      @is_pump_on = true
      "pump_running"
    }
    "confirm_flow" => if has_flow { "flow_confirmed" } else { none }
    "start_chiller" => {
      expect @is_valve_open and @is_pump_on and now - @still_at >= 30
      if not @is_chiller_on { @switched_on_at = now }
      @is_chiller_on = true
      "chiller_running"
    }
    "stop_chiller" => {
      if @is_chiller_on { @still_at = now + run_down_time }
      @is_chiller_on = false
      if now >= @still_at { "run_down" } else { none }
    }
    "stop_pump" => {
      @is_pump_on = false
      "pump_stopped"
    }
    "close_valve" => {
      expect not @is_pump_on
      @is_valve_open = false
      "valve_closed"
    }
    else => panic("an unknown action")
  }
}

data Report { due: Int, unit: Int, number: Int, answer: Text }

unique type Plant {
  session: Session,
  rng: random.Rng,
  machines: List<Machine>,
  in_transit: List<Report> = [],
  demand_each_second: List<Int> = [],
  now: Int = 0,
  is_unreliable: Bool = true,
  is_quitting: Bool = false,
  last_command_at: Int = 0,
}

fn Plant.new(seed: u64) -> Plant {
  var rng = random.new(seed)
  machines = capacities.map(kw => {
    stage = rng.below(4)
    Machine { kw, is_valve_open: stage > 0, is_pump_on: stage > 1, is_chiller_on: stage > 2 }
  })

  var plant = Plant { session: Session.new(settings(), true), rng, machines }
  plant.send("")
  plant
}

fn Plant.is_unlucky(edit self, odds: Int) -> Bool { @is_unreliable and @rng.below(odds) == 0 }

fn Plant.send(edit self, line: Str) {
  @session.receive("{line}\n".into_bytes(), false)
  text = @session.take_unsent()
  var failed_on_duty = List<Int>()
  for reply in text.lines() {
    match reply.words().list() {
      ["command", unit, number, action] => @hear_command(int(unit), int(number), action, text)
      ["alarm", "no_standby", _] => expect not @machines.any(each => each.is_ready(@now))
      ["alarm", "no_answer" | "not_run_down" | "pump_not_stopped" | "valve_not_closed", _] => {}
      ["alarm", _, unit] => {
        if @machines[int(unit)].is_on_duty() { failed_on_duty.push(int(unit)) }
        @machines[int(unit)].has_failed = true
      }
      ["finished"] => expect @is_quitting and @machines.all(each => each.is_off())
      else => expect not reply.starts_with("error")
    }
  }

  for unit in failed_on_duty {
    expect text.contains("replaces {unit}")
      or text.contains("no_standby {unit}")
      or @stayed_within(@machines.sum(each => if each.is_on_duty() { each.kw } else { 0 }))
      or @is_quitting
  }
}

fn int(word: Str) -> Int { word.to_int() else panic("not a number") }

fn Plant.stayed_above(self, capacity: Int) -> Bool {
  @demand_each_second.size > 12
    and @demand_each_second.last_items(12).all(kw => kw * 10 > capacity * 9)
}

fn Plant.stayed_within(self, capacity: Int) -> Bool {
  @demand_each_second.size > 20
    and @demand_each_second.last_items(20).all(kw => kw * 10 <= capacity * 7)
}

// Checks that there's a reason for a command that isn't a retry.
fn Plant.check_new_command(self, unit: Int, action: Str, replies: Str) {
  machine = @machines[unit]
  match action {
    "open_valve" => {
      on_duty = @machines.sum(each => if each.is_on_duty() { each.kw } else { 0 })
      expect not machine.has_failed and not @is_quitting
      expect @stayed_above(on_duty) or replies.contains("standby {unit} replaces")
    }
    "start_chiller" => expect machine.heard == "flow_confirmed"
    "stop_pump" => expect machine.heard == "run_down"
    "stop_chiller" => if not (machine.has_failed
        or @is_quitting
        or machine.heard == "found_partway") {
      running = @machines.sum(each => if each.is_running() { each.kw } else { 0 })
      expect machine.is_running() and @now - machine.switched_on_at >= 40
      expect @stayed_within(running - machine.kw)
    }
    else => {}
  }
}

fn Plant.hear_command(edit self, unit: Int, number: Int, action: Str, replies: Str) {
  @last_command_at = @now
  if number == @machines[unit].number {
    expect action == @machines[unit].action
  } else {
    expect number > @machines[unit].number
    @check_new_command(unit, action, replies)
    @machines[unit] = Machine { ..@machines[unit], number, action, heard: "" }
  }

  if @is_unlucky(5) { return }
  run_down_time = @rng.below(25)
  answer = @machines[unit].obey(action, @now, run_down_time) else return
  if not @is_unlucky(5) {
    @in_transit.push(Report { due: @now + 1, unit, number, answer })
  }

  if @is_unlucky(3) {
    @in_transit.push(Report { due: @now + @rng.below(200), unit, number, answer })
  }
}

fn Plant.pass_second(edit self, kw: Int) {
  @demand_each_second.push(kw)
  @send("demand {kw}")
  @now += 1
  @send("time {@now}")
  due = @in_transit.filter(report => report.due <= @now)
  @in_transit.retain(report => report.due > @now)
  for report in due {
    if report.number == @machines[report.unit].number and @machines[report.unit].heard == "" {
      @machines[report.unit].heard = report.answer
      @machines[report.unit].heard_at = @now
    }

    @send("report {report.unit} {report.number} {report.answer}")
  }

  unit = @rng.below(3)
  if @is_unlucky(300) { @send("tripped {unit}") }
  if @is_unlucky(40) { @repair(unit) }
  if @is_unlucky(150) {
    @machines[unit].is_blocked = true
    if @machines[unit].is_pump_on { @send("flow_lost {unit}") }
  }
}

fn Plant.repair(edit self, unit: Int) {
  @machines[unit].is_blocked = false
  @machines[unit].has_failed = false
  @send("reset {unit}")
}

// Demand swings briefly, and moves for longer.
fn Plant.run_until(edit self, end: Int) {
  while @now < end {
    kw = max(@rng.below(2600) - 400, 0)
    longest = if @rng.below(2) == 0 { 20 } else { 100 }
    for _ in 0..=@rng.below(longest) { @pass_second(kw) }
  }
}

test "every command is safe, and quitting at any moment turns everything off" (seed: u64) {
  var plant = Plant.new(seed)
  plant.run_until(plant.rng.below(800))
  plant.is_quitting = true
  plant.send("quit")
  plant.run_until(plant.now + 200)
  expect plant.session.is_finished()
}

test "once faults are repaired, a steady demand is met and nothing more moves" (
  seed: u64,
  kw: u16,
) {
  var plant = Plant.new(seed)
  plant.run_until(200)
  plant.is_unreliable = false

  // A start that's underway may still time out, so the resets come later than the mending.
  for edit machine in plant.machines { machine.is_blocked = false }
  for _ in 0..20 { plant.pass_second(kw % 1890) }
  for unit in 0..3 { plant.repair(unit) }
  for _ in 0..300 { plant.pass_second(kw % 1890) }
  cooling = plant.machines.sum(each => if each.is_chiller_on { each.kw } else { 0 })
  expect not plant.stayed_above(cooling) and plant.now - plant.last_command_at > 100
  expect plant.machines.all(
    each => each.is_off() or (each.is_chiller_on and not plant.stayed_within(cooling - each.kw))
  )
}
