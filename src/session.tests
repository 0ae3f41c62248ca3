// Plays a whole plant against the session's text, a second at a time. The channel loses commands,
// and loses, delays and repeats answers, the meter falls silent at times, and the operator disables
// units. The plant checks each command against its own state and its own record of demand, checks
// each second that nothing is overdue, and calls none of the supervisor's rules.
import random
import ./played/replies { Reply, names_as_standby, read_replies, tells_of_duty }
import ./played/setup { Setup, each_setup, random_settings }
import ./unit { max_first_number }

type Machine {
  kw: Int,
  priority: Int,
  min_run: Int,
  min_rest: Int,
  is_valve_open: Bool,
  is_pump_on: Bool,
  is_chiller_on: Bool,
  is_blocked: Bool = false,  // No water can flow.
  switched_on_at: Int = 0,
  still_at: Int = 0,  // when the chiller has finished running down
  // What has passed on the channel.
  number: Int = 0,
  action: Text = "",
  asked_at: Int = 0,  // when that action was first asked for
  sent_at: Int = 0,
  is_late: Bool = false,  // An alarm has said so.
  heard: Text = "",       // the delivered answer to that command
  heard_at: Int = 0,
  flutters: Int = 0,         // the losses of flow during this check or confirmation of flow
  is_doubted: Bool = false,  // One has come since that command's number was first sent.
  faults: List<Text> = [],   // the alarms for them since the last reset
  run_time: Int = 0,         // the seconds between its reports of running and its commands to stop
  is_rotating: Bool = false,
  is_disabled: Bool = false,
  // Each has been said since it was last enabled.
  is_out_of_service: Bool = false,
  has_no_relief: Bool = false,
}

fn Machine.is_off(self) -> Bool { not (@is_valve_open or @is_pump_on or @is_chiller_on) }
fn Machine.is_running(self) -> Bool { @heard == "chiller_running" or @heard == "found_running" }

fn Machine.has_failed(self) -> Bool { not @faults.is_empty() }

fn Machine.is_on_duty(self) -> Bool {
  @is_running() or ["open_valve", "start_pump", "confirm_flow", "start_chiller"].has(@action)
}

fn Machine.is_leaving(self) -> Bool { @is_on_duty() and (@is_disabled or @is_rotating) }
fn Machine.is_idle(self) -> Bool { @heard == "valve_closed" or @heard == "found_off" }

fn Machine.is_twin_of(self, other: Machine) -> Bool {
  @kw == other.kw and @priority == other.priority
}

fn Machine.is_asked_of_flow(self) -> Bool {
  @heard == "" and (@action == "check" or @action == "confirm_flow")
}

fn Machine.is_ready(self, now: Int) -> Bool {
  @is_idle() and now - @heard_at >= @min_rest and not @has_failed() and not @is_disabled
}

// Carries out a command, and returns the answer if it's complete.
fn Machine.obey(edit self, action: Str, now: Int, run_down_time: Int) -> Text? {
  has_flow = @is_valve_open and @is_pump_on and not @is_blocked
  if action == "stop_pump" or action == "close_valve" {
    expect not @is_chiller_on and now >= @still_at
  }

  match action {
    "check" => if @is_off() {
      "found_off"
    } else if @is_chiller_on and has_flow {
      "found_running"
    } else {
      "found_partway"
    }
    "open_valve" => {
      @is_valve_open = true
      "valve_open"
    }
    "start_pump" => {
      expect @is_valve_open
      @is_pump_on = true
      "pump_running"
    }
    "confirm_flow" => if has_flow { "flow_confirmed" } else { none }
    "start_chiller" => {
      expect @is_valve_open and @is_pump_on and now - @still_at >= @min_rest
      if not @is_chiller_on { @switched_on_at = now }
      @is_chiller_on = true
      "chiller_running"
    }
    "stop_chiller" => {
      if @is_chiller_on { @still_at = now + run_down_time }
      @is_chiller_on = false
      if now >= @still_at { "run_down" } else { none }
    }
    "stop_pump" => {
      @is_pump_on = false
      "pump_stopped"
    }
    "close_valve" => {
      expect not @is_pump_on
      @is_valve_open = false
      "valve_closed"
    }
    else => panic("an unknown action")
  }
}

data Report { due: Int, unit: Int, number: Int, answer: Text }

fn Machine.is_answered_by(self, report: Report) -> Bool {
  tells_of_flow = report.answer == "flow_confirmed" or report.answer == "found_running"
  report.number == @number and @heard == "" and not (tells_of_flow and @is_doubted)
}

unique type Plant {
  session: Session,
  settings: Config,
  setup: Setup,
  rng: random.Rng,
  machines: List<Machine>,
  in_transit: List<Report> = [],
  demand_each_second: List<Int> = [],
  reading: Int = 0,  // the latest
  read_at: Int = 0,
  trusted_since: Int? = none,  // the first reading since startup or the last silence
  mute_until: Int = 0,         // The meter sends nothing before this.
  now: Int = 0,
  is_unreliable: Bool = true,
  is_quitting: Bool = false,
  has_finished: Bool = false,
  // An alarm has said each of these, and hasn't been cleared.
  is_short: Bool = false,
  has_no_reading: Bool = false,
  has_unmet_demand: Bool = false,
  unmet_seconds: Int = 0,  // the tally
  last_command_at: Int = 0,
  queue: List<Int> = [],  // the units that have confirmed their flow, and had no command since
  gap_ends_at: Duration = 0s,
}

fn Plant.new(seed: u64, setup: Setup) -> Plant {
  var rng = random.new(seed)
  settings = setup.draw_settings(edit rng)
  machines = settings.units.map(unit => {
    stage = rng.below(4)
    Machine {
      kw: unit.capacity_kw,
      priority: unit.priority,
      min_run: unit.min_run_seconds.seconds(),
      min_rest: unit.min_rest_seconds.seconds(),
      is_valve_open: stage > 0,
      is_pump_on: stage > 1,
      is_chiller_on: stage > 2,
    }
  })

  var plant = Plant {
    session: Session.new(settings, setup.timing is :manual_clock, 1 + rng.below(max_first_number)),
    settings,
    setup,
    rng,
    machines,
  }

  plant.send("")
  plant
}

fn Plant.is_unlucky(edit self, odds: Int) -> Bool { @is_unreliable and @rng.below(odds) == 0 }

fn Plant.send(edit self, line: Str) {
  @session.receive("{line}\n".into_bytes())
  @hear_replies(0)
}

fn Plant.is_meter_silent(self) -> Bool {
  @settings.staging.max_reading_age_seconds is some(age) and (@now - @read_at) * 1s >= age
}

fn Plant.send_reading(edit self, kw: Int) {
  ends_silence = @is_meter_silent()
  if ends_silence or @trusted_since is none { @trusted_since = @now }
  @reading = kw
  @read_at = @now
  @session.receive("demand {kw}\n".into_bytes())
  expect @session.unsent.contains("cleared no_reading") == (ends_silence and not @is_quitting)
  @hear_replies(0)
}

// Moves the session's clock on, as main does. A real clock may be read because of a wait that
// ended, a line that's skipped, a piece of a line, or a reading that may be just too late.
fn Plant.tell_time(edit self) {
  if @setup.timing is :manual_clock { return @send("time {@now}") }
  @session.note_elapsed(@now * 1s)
  match @rng.below(6) {
    0 => @catch_up()
    1 => @send(if @rng.below(2) == 0 { "" } else { "# alive" })
    2 => {
      bad_lines = ["demand -1", "tripped Z", "time 5"]
      @session.receive("{bad_lines[@rng.below(3)]}\n".into_bytes())
      @hear_replies(1)
    }
    3 if @now >= @mute_until and @trusted_since is not none => @send_reading(@reading)
    else => {
      @session.receive(copy " ".bytes)
      @hear_replies(0)
    }
  }
}

// On the real clock, a unit that has had to wait is only switched on once main has found that no
// more input is waiting.
fn Plant.hear_replies(edit self, error_count: Int) {
  @hear_turn(error_count)
  if @setup.timing is :real_clock and @is_switch_on_due() { @catch_up() }
  expect not @is_switch_on_due()
}

fn Plant.is_switch_on_due(self) -> Bool { not @queue.is_empty() and @now * 1s >= @gap_ends_at }

fn Plant.catch_up(edit self) {
  @session.catch_up()
  @hear_turn(0)
  expect not @is_switch_on_due()
}

// Follows one input's decisions in their order: standbys, a rotation, starts, a cancellation,
// stops.
fn Plant.hear_turn(edit self, error_count: Int) {
  replies = read_replies(@session.take_unsent())
  expect if @has_finished {
    replies.is_empty()
  } else {
    replies.count(reply => reply is :error) == error_count
  }

  var left = replies.reversed(), failed_on_duty = List<Int>()
  while left.last() is some(next) and not @is_for_demand(next, replies) and not next.is_closing() {
    if next is :alarm(_, unit) and @machines[unit].is_on_duty() { failed_on_duty.push(unit) }
    @hear_next(edit left, replies)
  }

  for unit in failed_on_duty {
    expect tells_of_duty(replies, unit) or @stayed_within(@kw_staying()) or @is_quitting
  }

  rotated = @next_to_rotate()
  if rotated is some(unit) { @machines[unit].is_rotating = true }
  while left.last() is some(:command(command)) and command.action == "open_valve" {
    @hear_next(edit left, replies)
  }

  cancelled = if @wants_unit_in_vain() {
    @machines.find_where(each => each.is_rotating)
  } else {
    none
  }

  if cancelled is some(unit) { @machines[unit].is_rotating = false }
  while left.last() is some(next) and not next.is_closing() { @hear_next(edit left, replies) }

  for notice in @notices_due(rotated, cancelled) { expect left.pop() == notice }
  if left.last() is some(:finished) { @hear_next(edit left, replies) }
  expect left.is_empty()
  @check_nothing_is_due()
}

// Whether this reply begins a start that isn't a standby's, or a stop that isn't forced.
fn Plant.is_for_demand(self, reply: Reply, replies: [Reply]) -> Bool {
  :command(command) = reply else return false
  machine = @machines[command.unit]
  if machine.is_idle() { return not names_as_standby(replies, command.unit) }
  command.action == "stop_chiller"
    and machine.is_running()
    and not machine.has_failed()
    and not @is_quitting
}

fn Plant.keeps_tally(self) -> Bool {
  @trusted_since is not none and not (@is_meter_silent() or @is_short or @is_quitting)
}

fn Plant.full_tally(self) -> Int { 5 * @settings.staging.start_delay_seconds.seconds() }

// Returns what has to be said of unmet demand and of handovers, and notes that it has been.
fn Plant.notices_due(edit self, rotated: Int?, cancelled: Int?) -> List<Reply> {
  var due = List<Reply>()
  if @keeps_tally() and @has_unmet_demand and @unmet_seconds == 0 {
    due.push(:unmet_demand(:cleared))
    @has_unmet_demand = false
  }

  is_full = @unmet_seconds == @full_tally()
  if @keeps_tally() and not @has_unmet_demand and is_full and @reading > @kw_on_duty() {
    due.push(:unmet_demand(:raised))
    @has_unmet_demand = true
  }

  lacks_relief = @wants_unit_in_vain()
  for unit, edit machine in @machines {
    if rotated == unit { due.push(:rotating(unit)) }
    if cancelled == unit { due.push(:rotation_cancelled(unit)) }
    if machine.is_disabled and machine.is_on_duty() and lacks_relief and not machine.has_no_relief {
      due.push(:no_relief(unit))
      machine.has_no_relief = true
    }

    if machine.is_disabled and machine.is_idle() and not machine.is_out_of_service {
      expect machine.is_off()
      due.push(:out_of_service(unit))
      machine.is_out_of_service = true
    }
  }

  due
}

// Takes the next of a turn's replies from the end of those that are left.
fn Plant.hear_next(edit self, edit left: List<Reply>, replies: [Reply]) {
  match left.pop() else panic("no reply is left") {
    :command(command) => @hear_command(command.unit, command.number, command.action, replies)
    :alarm(kind, unit) => @hear_alarm(kind, unit)
    :no_standby(_) => expect not @machines.any(each => each.is_ready(@now))
    :short_of_capacity(change) => {
      expect @is_short == (change is :cleared) and @knows_if_short()
      expect if @is_short { @has_room() } else { @stayed_above(@kw_on_duty()) }
      @is_short = not @is_short
    }
    :no_reading(change) => {
      expect @has_no_reading == (change is :cleared) and not @is_quitting
      expect @has_no_reading or @is_meter_silent() or replies.has(:no_reading(:cleared))
      @has_no_reading = not @has_no_reading
    }
    :finished => {
      expect @is_quitting and @machines.all(each => each.is_off())
      @has_finished = true
    }
    :error | :standby(_, _) => {}
    :unmet_demand(_) | :out_of_service(_) | :no_relief(_) | :rotating(_) | :rotation_cancelled(_) =>
      panic("that notice has to be matched with those that are due")
  }
}

fn Plant.hear_alarm(edit self, kind: Str, unit: Int) {
  if ["no_answer", "not_run_down", "pump_not_stopped", "valve_not_closed"].has(kind) {
    expect @is_overdue(@machines[unit]) and not @machines[unit].is_late
    @machines[unit].is_late = true
  } else {
    expect kind == "tripped" or kind == "flow_lost" or @is_overdue(@machines[unit])
    expect not @machines[unit].faults.has(kind)
    @machines[unit].faults.push(kind)
  }
}

fn Plant.is_overdue(self, machine: Machine) -> Bool {
  limit = match machine.action[..] {
    "confirm_flow" => @settings.timeouts.flow_seconds
    "stop_chiller" => @settings.timeouts.run_down_seconds
    else => @settings.timeouts.answer_seconds
  }

  machine.heard == "" and (@now - machine.asked_at) * 1s >= limit
}

fn Plant.check_nothing_is_due(self) {
  for machine in @machines {
    expect machine.heard != "" or (@now - machine.sent_at) * 1s < @settings.timeouts.retry_seconds
    expect not @is_overdue(machine) or (machine.is_late and not machine.is_on_duty())
  }

  if @is_quitting { return }
  expect @has_no_reading == @is_meter_silent()
  if @knows_if_short() {
    expect if @is_short { not @has_room() } else { not @stayed_above(@kw_on_duty()) }
  }

  needs_more = @stayed_above(@kw_staying())
  expect not @machines.any(each => @is_spare(each) or (needs_more and each.is_ready(@now)))
}

fn Plant.kw_on_duty(self) -> Int {
  @machines.sum(each => if each.is_on_duty() { each.kw } else { 0 })
}

fn Plant.kw_staying(self) -> Int {
  @kw_on_duty() - @machines.sum(each => if each.is_leaving() { each.kw } else { 0 })
}

fn Plant.kw_running(self) -> Int {
  @machines.sum(each => if each.is_running() { each.kw } else { 0 })
}

// The most that all the units can carry within the start threshold.
fn Plant.most_kw(self) -> Int {
  @machines.sum(each => each.kw) * @settings.staging.start_above_percent / 100
}

fn Plant.has_readings_for(self, delay: Duration) -> Bool {
  not @is_meter_silent() and @trusted_since is some(since) and (@now - since) * 1s >= delay
}

fn Plant.knows_if_short(self) -> Bool { @has_readings_for(@settings.staging.start_delay_seconds) }

fn Plant.has_lasted(self, delay: Duration, holds: fn(Int) -> Bool) -> Bool {
  @has_readings_for(delay) and @demand_each_second[@now - delay.seconds()..].all(kw => holds(kw))
}

fn Plant.stayed_above(self, capacity: Int) -> Bool {
  limit = capacity * @settings.staging.start_above_percent
  @has_lasted(@settings.staging.start_delay_seconds, kw => kw * 100 > limit)
}

fn Plant.stayed_within(self, capacity: Int) -> Bool {
  limit = capacity * @settings.staging.stop_below_percent
  @has_lasted(@settings.staging.stop_delay_seconds, kw => kw * 100 <= limit)
}

fn Plant.is_carried_by(self, capacity: Int) -> Bool {
  limit = capacity * @settings.staging.start_above_percent
  @has_lasted(@settings.staging.stop_delay_seconds, kw => kw * 100 <= limit)
}

fn Plant.has_room(self) -> Bool {
  @machines.any(each => each.is_ready(@now)) or @is_carried_by(@kw_on_duty())
}

fn Plant.is_spare(self, machine: Machine) -> Bool {
  if not machine.is_running() or @now - machine.heard_at < machine.min_run { return false }
  others = @kw_running() - machine.kw
  if machine.is_leaving() { return @is_carried_by(others) }
  @stayed_within(
    others
      - @machines.sum(each => if each.is_running() and each.is_leaving() { each.kw } else { 0 })
  )
}

fn Plant.wants_unit_in_vain(self) -> Bool {
  not @is_quitting
    and @stayed_above(@kw_staying())
    and not @machines.any(each => each.is_ready(@now))
}

fn Plant.next_to_rotate(self) -> Int? {
  lead = try @settings.staging.rotate_after_seconds
  if @is_quitting or @machines.any(each => each.is_leaving()) { return none }
  if not @is_carried_by(@kw_running()) { return none }
  var due = List<Int>()
  for unit, machine in @machines {
    is_ahead = @machines.any(twin => {
      twin.is_twin_of(machine)
        and twin.is_ready(@now)
        and (machine.run_time - twin.run_time) * 1s >= lead
    })

    if is_ahead and machine.is_running() and @now - machine.heard_at >= machine.min_run {
      due.push(unit)
    }
  }

  due.sorted_by(unit => @rank(unit)).last()
}

fn Plant.rank(self, unit: Int) -> (Int, Int, Int) {
  (@machines[unit].priority, @machines[unit].run_time, unit)
}

fn Plant.starting_rank(self, unit: Int, is_standby: Bool) -> (Bool, (Int, Int, Int)) {
  relieves_twin = @machines.any(each => each.is_rotating and each.is_twin_of(@machines[unit]))
  (is_standby or not relieves_twin, @rank(unit))
}

// Checks that there's a reason for a command that isn't a retry.
fn Plant.check_new_command(self, unit: Int, action: Str, replies: [Reply]) {
  machine = @machines[unit]
  match action {
    "check" | "confirm_flow" if action == machine.action => {
      expect machine.is_doubted
      expect machine.flutters == 1
        or (@now - machine.sent_at) * 1s == @settings.timeouts.retry_seconds
    }
    "open_valve" => {
      expect machine.is_ready(@now) and not @is_quitting
      is_standby = names_as_standby(replies, unit)
      expect @stayed_above(@kw_staying()) or is_standby
      for other, each in @machines {
        expect not each.is_ready(@now)
          or @starting_rank(unit, is_standby) <= @starting_rank(other, is_standby)
      }
    }
    "start_chiller" => {
      expect machine.heard == "flow_confirmed" and not machine.has_failed() and not @is_quitting
      expect @queue.first() == unit and @now * 1s >= @gap_ends_at
    }
    "stop_pump" => expect machine.heard == "run_down"
    "stop_chiller" => if not (machine.has_failed()
        or @is_quitting
        or machine.heard == "found_partway") {
      expect @is_spare(machine) and @now - machine.switched_on_at >= machine.min_run
      expect @is_carried_by(@kw_running() - machine.kw)
      for other, each in @machines {
        expect not @is_spare(each)
          or (machine.is_leaving(), @rank(unit)) >= (each.is_leaving(), @rank(other))
      }
    }
    else => {}
  }
}

fn Plant.hear_command(edit self, unit: Int, number: Int, action: Str, replies: [Reply]) {
  expect not @machines[unit].is_out_of_service
  @last_command_at = @now
  if number == @machines[unit].number {
    expect action == @machines[unit].action and not @machines[unit].is_doubted
    expect (@now - @machines[unit].sent_at) * 1s == @settings.timeouts.retry_seconds
  } else {
    expect number == @machines[unit].number + 1 or 0 == @machines[unit].number < number
    @check_new_command(unit, action, replies)
    @queue.retain(each => each != unit)
    if action == "start_chiller" and @settings.staging.start_gap_seconds is some(gap) {
      @gap_ends_at = @now * 1s + gap
    }

    if action != @machines[unit].action {
      @machines[unit] = Machine { ..@machines[unit], asked_at: @now, is_late: false, flutters: 0 }
    }

    @machines[unit] = Machine { ..@machines[unit], number, action, heard: "", is_rotating: false }
  }

  @machines[unit].sent_at = @now
  @machines[unit].is_doubted = false
  if @is_unlucky(5) { return }
  run_down_time = @rng.below(25)
  answer = @machines[unit].obey(action, @now, run_down_time) else return
  if not @is_unlucky(5) {
    @in_transit.push(Report { due: @now + 1, unit, number, answer })
  }

  if @is_unlucky(3) {
    @in_transit.push(Report { due: @now + @rng.below(200), unit, number, answer })
  }
}

fn Plant.pass_second(edit self, kw: Int) {
  if @is_unlucky(60) { @mute_until = @now + @rng.below(30) }
  @demand_each_second.push(if @now >= @mute_until { kw } else { @reading })
  if @now >= @mute_until { @send_reading(kw) }
  if @keeps_tally() {
    change = if @reading > @kw_on_duty() { 1 } else { -1 }
    @unmet_seconds = (@unmet_seconds + change).clamp(0, @full_tally())
  }

  @now += 1
  for edit machine in @machines {
    if machine.is_running() { machine.run_time += 1 }
  }

  @tell_time()
  due = @in_transit.filter(report => report.due <= @now)
  @in_transit.retain(report => report.due > @now)
  for report in due {
    is_first = @queue.is_empty() and @now * 1s >= @gap_ends_at
    is_answer = @machines[report.unit].is_answered_by(report)
    if is_answer {
      @machines[report.unit].heard = report.answer
      @machines[report.unit].heard_at = @now
      if report.answer == "flow_confirmed" { @queue.push(report.unit) }
    }

    line = "report {report.unit} {report.number} {report.answer}\n"
    @session.receive(line.into_bytes())
    if is_answer and is_first and report.answer == "flow_confirmed" {
      expect @session.unsent.starts_with("command {report.unit} {report.number + 1} start_chiller")
    }

    @hear_replies(0)
  }

  unit = @rng.below(@machines.size)
  if @is_unlucky(300) { @send_fault("tripped", unit) }
  if @machines[unit].has_failed() and @is_unlucky(8) {
    @send_fault(if @rng.below(2) == 0 { "tripped" } else { "flow_lost" }, unit)
  }

  if @queue.has(unit) and @is_unlucky(15) {
    @send_fault(if @rng.below(2) == 0 { "tripped" } else { "flow_lost" }, unit)
  }

  if @machines[unit].is_asked_of_flow() and @is_unlucky(4) {
    for _ in 0..=@rng.below(3) { @send_fault("flow_lost", unit) }
  }

  if @is_unlucky(40) { @repair(unit) }
  if @setup.is_serviced and @is_unlucky(20) {
    if @rng.below(3) == 0 { @disable(unit) } else { @enable(unit) }
  }

  if @is_unlucky(150) {
    @machines[unit].is_blocked = true
    if @machines[unit].is_pump_on { @send_fault("flow_lost", unit) }
  }
}

// By now there has to have been an alarm of this kind, unless it's for flow that isn't needed.
fn Plant.send_fault(edit self, kind: Str, unit: Int) {
  before = copy @machines[unit]
  is_fault = kind == "tripped"
    or @queue.has(unit)
    or before.is_running()
    or before.action.ends_with("_chiller")
  is_flutter = kind == "flow_lost" and before.is_asked_of_flow()
  if is_flutter {
    @machines[unit] = Machine { ..before, flutters: before.flutters + 1, is_doubted: true }
  }

  @send("{kind} {unit}")
  if @has_finished { return }
  expect not is_flutter or (@machines[unit].number != before.number) == (before.flutters == 0)
  expect @machines[unit].faults.has(kind) == (is_fault or before.faults.has(kind))
  expect @machines[unit].number == before.number or not before.has_failed()
}

fn Plant.repair(edit self, unit: Int) {
  @machines[unit].is_blocked = false
  @machines[unit].faults.clear()
  @send("reset {unit}")
}

fn Plant.disable(edit self, unit: Int) {
  if @has_finished { return }
  @machines[unit] = Machine { ..@machines[unit], is_disabled: true, is_rotating: false }
  @send("disable {unit}")
}

fn Plant.enable(edit self, unit: Int) {
  @machines[unit] = Machine {
    ..@machines[unit],
    is_disabled: false,
    is_out_of_service: false,
    has_no_relief: false,
  }

  @send("enable {unit}")
}

// Demand swings briefly, and moves for longer.
fn Plant.run_until(edit self, end: Int) {
  while @now < end {
    most = @most_kw()
    kw = max(@rng.below(most * 7 / 5) - most / 5, 0)
    longest = if @rng.below(2) == 0 { 20 } else { 100 }
    for _ in 0..=@rng.below(longest) { @pass_second(kw) }
  }
}

// Repairs every fault, and holds demand steady for long enough to meet it.
fn Plant.settle(edit self, kw: Int) {
  @is_unreliable = false

  // A start that's underway may still time out, so the resets come later than the mending.
  for edit machine in @machines { machine.is_blocked = false }
  for _ in 0..20 { @pass_second(kw) }
  for unit in 0..@machines.size { @repair(unit) }
  for _ in 0..300 { @pass_second(kw) }
}

// Quits at a random moment, and expects everything to be off in good time.
fn run_and_quit(seed: u64, setup: Setup) {
  var plant = Plant.new(seed, setup)
  plant.run_until(plant.rng.below(800))
  plant.is_quitting = true
  plant.send("quit")
  plant.run_until(plant.now + 200)
  expect plant.has_finished and plant.session.is_finished()
}

test "every command is safe, and quitting at any moment turns everything off" (seed: u64) {
  run_and_quit(seed, each_setup())
}

test "once faults are repaired, a steady demand is met and nothing more moves" (
  seed: u64,
  kw: u16,
) {
  var plant = Plant.new(seed, each_setup())
  steady_kw = kw % (plant.most_kw() + 1)
  plant.run_until(200)
  plant.settle(steady_kw)
  cooling = plant.machines.sum(each => if each.is_chiller_on { each.kw } else { 0 })
  expect not plant.stayed_above(cooling) and plant.now - plant.last_command_at > 100
  expect plant.machines.all(
    each => each.is_off() or (each.is_chiller_on and not plant.stayed_within(cooling - each.kw))
  )
}

test "units are handed over safely, whatever else goes wrong" (seed: u64) {
  set_time_limit(120s)
  (is_serviced, rotates) = each((true, false), (false, true), (true, true))
  run_and_quit(seed, Setup { ..each_setup(), rotates, is_serviced })
}

test "a unit that the others can do without gets out of service" (seed: u64, kw: u16) {
  var plant = Plant.new(seed, each_setup())
  unit = plant.rng.below(plant.machines.size)
  others = plant.machines.sum(each => each.kw) - plant.machines[unit].kw
  steady_kw = kw % (others * plant.settings.staging.start_above_percent / 100 + 1)
  plant.run_until(100)
  plant.disable(unit)
  plant.settle(steady_kw)
  expect plant.machines[unit].is_out_of_service and not plant.stayed_above(plant.kw_running())
}

// For each unit, how many of it and its twins are on duty and not leaving.
fn Plant.twins_staying(self) -> List<Int> {
  @machines.map(machine => @machines.count(each => {
    each.is_twin_of(machine) and each.is_on_duty() and not each.is_leaving()
  }))
}

test "under a steady load, rotations never add a unit of any kind" (seed: u64) {
  set_time_limit(120s)

  // It takes a light load and several units to leave a choice of relief, so this tries many plants.
  setup = Setup { design: :drawn, timing: :manual_clock, rotates: true }
  var plant = Plant.new(seed +% u64(each(0..8)), setup)
  steady_kw = plant.rng.below(plant.most_kw() / 2 + 1)
  plant.settle(steady_kw)
  settled = plant.twins_staying()
  for _ in 0..300 {
    plant.pass_second(steady_kw)
    for unit, count in plant.twins_staying() { expect count <= settled[unit] }
  }
}

test "chillers are switched on in turn and a gap apart, whatever else goes wrong" (seed: u64) {
  set_time_limit(120s)
  hands_over = each(false, true)
  setup = Setup { ..each_setup(), has_gap: true, rotates: hands_over, is_serviced: hands_over }
  run_and_quit(seed, setup)
}

test "with a gap, a plant still gets up to its full load" (seed: u64) {
  var plant = Plant.new(seed, Setup { ..each_setup(), has_gap: true })
  plant.run_until(100)
  plant.settle(plant.most_kw())
  expect plant.queue.is_empty() and not plant.stayed_above(plant.kw_running())
}

test "demand that's unmet most of the time brings an alarm, wherever its dips fall" (seed: u64) {
  var rng = random.new(seed)
  settings = random_settings(edit rng)
  var session = Session.new(settings, false, 1), now = 0s
  for unit in settings.units {
    found = if rng.below(2) == 0 { "found_off" } else { "found_running" }
    session.receive("report {unit.name} 1 {found}\n".into_bytes())
  }

  // Demand is more than the whole plant could meet, for at least two thirds of the time.
  too_much = settings.units.sum(unit => Int(unit.capacity_kw)) + 1
  delay = settings.staging.start_delay_seconds
  longest = 1 + rng.below(2 * (delay / 100ms))
  while now < 16 * delay {
    tenths = 1 + rng.below(longest)
    for (kw, length) in [(rng.below(too_much), rng.below(tenths / 2 + 1)), (too_much, tenths)] {
      session.receive("demand {kw}\n".into_bytes())
      for _ in 0..length {
        now += 100ms
        session.note_elapsed(now)
        session.catch_up()
      }
    }
  }

  said = session.take_unsent()
  expect said.contains("alarm unmet_demand") or said.contains("alarm short_of_capacity")
}

test "the tally follows a meter that keeps dropping out, whatever else goes wrong" (seed: u64) {
  set_time_limit(120s)
  var plant = Plant.new(seed, Setup { ..each_setup(), rotates: true, is_serviced: true })
  for _ in 0..4 {
    period = 2 + plant.rng.below(plant.settings.staging.start_delay_seconds.seconds())
    kw = plant.rng.below(2 * plant.most_kw() + 1)
    for second in 0..plant.rng.below(250) {
      plant.pass_second(if second % period == 0 { 0 } else { kw })
    }

    plant.run_until(plant.now + plant.rng.below(100))
  }
}
