// Judges a played plant's supervisor. It checks each reply against its own record of the units and
// of demand, checks after each input that nothing is overdue, and checks that no command harms the
// equipment. It looks like the supervisor on purpose, but calls none of its rules and shares none
// of its constants. It sends nothing, and draws no random numbers.
import ../config { Config }
import ./channel { Report }
import ./equipment { Machine }
import ./record { Record }
import ./replies { Command, Reply, names_as_standby, tells_of_duty }

// What the supervisor has been given.
pub type Input =
  | no_message  // the time, a look at the timers, or text that's skipped
  | bad_line
  | reading(Int)
  | report(Report)
  | fault(kind: Text, unit: Int)
  | reset(Int)
  | disable(Int)
  | enable(Int)
  | quit

pub type Judge {
  settings: Config,
  pub readonly units: List<Record>,
  now: Int = 0,
  past_demand: List<Int> = [],  // for each second before this one
  reading: Int = 0,             // the latest
  read_at: Int = 0,
  trusted_since: Int? = none,  // the first reading since startup or the last silence
  is_quitting: Bool = false,
  pub readonly has_finished: Bool = false,
  // An alarm has said each of these, and hasn't been cleared.
  is_short: Bool = false,
  has_no_reading: Bool = false,
  has_unmet_demand: Bool = false,
  unmet_seconds: Int = 0,  // the tally
  pub readonly last_command_at: Int = 0,
  // The units that have confirmed their flow, and had no command since.
  pub readonly queue: List<Int> = [],
  gap_ends_at: Duration = 0s,
}

pub fn Judge.new(settings: Config) -> Judge {
  units = settings.units.map(unit => Record {
    kw: unit.capacity_kw,
    priority: unit.priority,
    min_run: unit.min_run_seconds.seconds(),
    min_rest: unit.min_rest_seconds.seconds(),
  })

  Judge { settings, units }
}

pub fn Judge.pass_second(edit self) {
  @past_demand.push(@reading)
  if @keeps_tally() {
    change = if @reading > @kw_on_duty() { 1 } else { -1 }
    @unmet_seconds = (@unmet_seconds + change).clamp(0, @full_tally())
  }

  @now += 1
  for edit record in @units {
    if record.is_running() { record.run_time += 1 }
  }
}

// The harm that must never come to the equipment.

// Checks a command that has reached this machine, before it's carried out.
pub fn Judge.check_delivery(edit self, command: Command, machine: Machine) {
  has_run_down = not machine.is_chiller_on and @now >= machine.still_at
  match command.action[..] {
    "start_pump" => expect machine.is_valve_open
    "start_chiller" => {
      expect machine.is_valve_open and machine.is_pump_on
      expect @now - machine.still_at >= @units[command.unit].min_rest
      if not machine.is_chiller_on { @units[command.unit].switched_on_at = @now }
    }
    "stop_pump" => expect has_run_down
    "close_valve" => expect has_run_down and not machine.is_pump_on
    else => {}
  }
}

// Checks that whatever this reply says is off really is.
pub fn check_is_off(reply: Reply, machines: [Machine]) {
  if reply is :out_of_service(unit) { expect machines[unit].is_off() }
  if reply is :finished { expect machines.all(each => each.is_off()) }
}

// Each input, and what it has to lead to.

pub fn Judge.hear(edit self, input: Input, replies: [Reply]) {
  if @has_finished {
    expect replies.is_empty()
    return
  }

  expect replies.count(reply => reply is :error) == if input is :bad_line { 1 } else { 0 }
  match input {
    :no_message | :bad_line => {}
    :reading(kw) => @note_reading(kw, replies)
    :report(report) => @note_report(report, replies)
    :fault(kind, unit) => return @hear_fault(kind, unit, replies)
    :reset(unit) => @units[unit].faults.clear()
    :disable(unit) => @units[unit] = Record {
      ..@units[unit],
      is_disabled: true,
      is_rotating: false,
    }
    :enable(unit) => @units[unit] = Record {
      ..@units[unit],
      is_disabled: false,
      is_out_of_service: false,
      has_no_relief: false,
    }
    :quit => @is_quitting = true
  }

  @hear_turn(replies)
}

// This has to hold whenever no input is waiting.
pub fn Judge.check_no_switch_on_is_due(self) { expect @queue.is_empty() or @is_gap_underway() }

fn Judge.is_gap_underway(self) -> Bool { @now * 1s < @gap_ends_at }

fn Judge.note_reading(edit self, kw: Int, replies: [Reply]) {
  ends_silence = @is_meter_silent()
  expect replies.has(:no_reading(:cleared)) == (ends_silence and not @is_quitting)
  if ends_silence or @trusted_since is none { @trusted_since = @now }
  @reading = kw
  @read_at = @now
}

fn Judge.note_report(edit self, report: Report, replies: [Reply]) {
  unit = report.unit
  if not @units[unit].is_answered_by(report) { return }
  @units[unit].heard = report.answer
  @units[unit].heard_at = @now
  if report.answer != "flow_confirmed" { return }
  if @queue.is_empty() and not @is_gap_underway() {
    switch_on = Command { unit, number: report.number + 1, action: "start_chiller" }
    expect replies.first() == Reply.command(switch_on)
  }

  @queue.push(unit)
}

// By the end of the turn there has to have been an alarm of this kind, unless it's for flow that
// isn't needed.
fn Judge.hear_fault(edit self, kind: Str, unit: Int, replies: [Reply]) {
  before = copy @units[unit]
  is_fault = kind == "tripped"
    or @queue.has(unit)
    or before.is_running()
    or before.action.ends_with("_chiller")
  is_flutter = kind == "flow_lost" and before.is_asked_of_flow()
  if is_flutter {
    @units[unit] = Record { ..before, flutters: before.flutters + 1, is_doubted: true }
  }

  @hear_turn(replies)
  expect not is_flutter or (@units[unit].number != before.number) == (before.flutters == 0)
  expect @units[unit].faults.has(kind) == (is_fault or before.faults.has(kind))
  expect @units[unit].number == before.number or not before.has_failed()
}

// The replies of one turn.

// Follows one input's decisions in their order: standbys, a rotation, starts, a cancellation,
// stops.
fn Judge.hear_turn(edit self, replies: [Reply]) {
  var left = replies.reversed(), failed_on_duty = List<Int>()
  while left.last() is some(next) and not @is_for_demand(next, replies) and not next.is_closing() {
    if next is :alarm(_, unit) and @units[unit].is_on_duty() { failed_on_duty.push(unit) }
    @hear_next(edit left, replies)
  }

  for unit in failed_on_duty {
    expect tells_of_duty(replies, unit) or @stayed_within(@kw_staying()) or @is_quitting
  }

  rotated = @next_to_rotate()
  if rotated is some(unit) { @units[unit].is_rotating = true }
  while left.last() is some(:command(command)) and command.action == "open_valve" {
    @hear_next(edit left, replies)
  }

  cancelled = if @wants_unit_in_vain() { @units.find_where(each => each.is_rotating) } else { none }

  if cancelled is some(unit) { @units[unit].is_rotating = false }
  while left.last() is some(next) and not next.is_closing() { @hear_next(edit left, replies) }

  for notice in @notices_due(rotated, cancelled) { expect left.pop() == notice }
  if left.last() is some(:finished) { @hear_next(edit left, replies) }
  expect left.is_empty()
  @check_nothing_is_due()
}

// Whether this reply begins a start that isn't a standby's, or a stop that isn't forced.
fn Judge.is_for_demand(self, reply: Reply, replies: [Reply]) -> Bool {
  :command(command) = reply else return false
  record = @units[command.unit]
  if record.is_idle() { return not names_as_standby(replies, command.unit) }
  command.action == "stop_chiller"
    and record.is_running()
    and not record.has_failed()
    and not @is_quitting
}

// Takes the next of a turn's replies from the end of those that are left.
fn Judge.hear_next(edit self, edit left: List<Reply>, replies: [Reply]) {
  match left.pop() else panic("no reply is left") {
    :command(command) => @hear_command(command, replies)
    :alarm(kind, unit) => @hear_alarm(kind, unit)
    :no_standby(_) => expect not @units.any(each => each.is_ready(@now))
    :short_of_capacity(change) => {
      expect @is_short == (change is :cleared) and @knows_if_short()
      expect if @is_short { @has_room() } else { @stayed_above(@kw_on_duty()) }
      @is_short = not @is_short
    }
    :no_reading(change) => {
      expect @has_no_reading == (change is :cleared) and not @is_quitting
      expect @has_no_reading or @is_meter_silent() or replies.has(:no_reading(:cleared))
      @has_no_reading = not @has_no_reading
    }
    :finished => {
      expect @is_quitting
      @has_finished = true
    }
    :error | :standby(_, _) => {}
    :unmet_demand(_) | :out_of_service(_) | :no_relief(_) | :rotating(_) | :rotation_cancelled(_) =>
      panic("that notice has to be matched with those that are due")
  }
}

fn Judge.hear_alarm(edit self, kind: Str, unit: Int) {
  if ["no_answer", "not_run_down", "pump_not_stopped", "valve_not_closed"].has(kind) {
    expect @is_overdue(@units[unit]) and not @units[unit].is_late
    @units[unit].is_late = true
  } else {
    expect kind == "tripped" or kind == "flow_lost" or @is_overdue(@units[unit])
    expect not @units[unit].faults.has(kind)
    @units[unit].faults.push(kind)
  }
}

fn Judge.hear_command(edit self, command: Command, replies: [Reply]) {
  Command { unit, number, action } = command
  expect not @units[unit].is_out_of_service
  @last_command_at = @now
  if number == @units[unit].number {
    expect action == @units[unit].action and not @units[unit].is_doubted
    expect (@now - @units[unit].sent_at) * 1s == @settings.timeouts.retry_seconds
  } else {
    expect number == @units[unit].number + 1 or 0 == @units[unit].number < number
    @check_new_command(unit, action, replies)
    @queue.retain(each => each != unit)
    if action == "start_chiller" and @settings.staging.start_gap_seconds is some(gap) {
      @gap_ends_at = @now * 1s + gap
    }

    if action != @units[unit].action {
      @units[unit] = Record { ..@units[unit], asked_at: @now, is_late: false, flutters: 0 }
    }

    @units[unit] = Record { ..@units[unit], number, action, heard: "", is_rotating: false }
  }

  @units[unit].sent_at = @now
  @units[unit].is_doubted = false
}

// Checks that there's a reason for a command that isn't a retry.
fn Judge.check_new_command(self, unit: Int, action: Str, replies: [Reply]) {
  record = @units[unit]
  match action {
    "check" | "confirm_flow" if action == record.action => {
      expect record.is_doubted
      expect record.flutters == 1
        or (@now - record.sent_at) * 1s == @settings.timeouts.retry_seconds
    }
    "open_valve" => {
      expect record.is_ready(@now) and not @is_quitting
      is_standby = names_as_standby(replies, unit)
      expect @stayed_above(@kw_staying()) or is_standby
      for other, each in @units {
        expect not each.is_ready(@now)
          or @starting_rank(unit, is_standby) <= @starting_rank(other, is_standby)
      }
    }
    "start_chiller" => {
      expect record.heard == "flow_confirmed" and not record.has_failed() and not @is_quitting
      expect @queue.first() == unit and not @is_gap_underway()
    }
    "stop_pump" => expect record.heard == "run_down"
    "stop_chiller" => if not (record.has_failed()
        or @is_quitting
        or record.heard == "found_partway") {
      expect @is_spare(record) and @now - record.switched_on_at >= record.min_run
      expect @is_carried_by(@kw_running() - record.kw)
      for other, each in @units {
        expect not @is_spare(each)
          or (record.is_leaving(), @rank(unit)) >= (each.is_leaving(), @rank(other))
      }
    }
    else => {}
  }
}

// Returns what has to be said of unmet demand and of handovers, and notes that it has been.
fn Judge.notices_due(edit self, rotated: Int?, cancelled: Int?) -> List<Reply> {
  var due = List<Reply>()
  if @keeps_tally() and @has_unmet_demand and @unmet_seconds == 0 {
    due.push(:unmet_demand(:cleared))
    @has_unmet_demand = false
  }

  is_full = @unmet_seconds == @full_tally()
  if @keeps_tally() and not @has_unmet_demand and is_full and @reading > @kw_on_duty() {
    due.push(:unmet_demand(:raised))
    @has_unmet_demand = true
  }

  lacks_relief = @wants_unit_in_vain()
  for unit, edit record in @units {
    if rotated == unit { due.push(:rotating(unit)) }
    if cancelled == unit { due.push(:rotation_cancelled(unit)) }
    if record.is_disabled and record.is_on_duty() and lacks_relief and not record.has_no_relief {
      due.push(:no_relief(unit))
      record.has_no_relief = true
    }

    if record.is_disabled and record.is_idle() and not record.is_out_of_service {
      due.push(:out_of_service(unit))
      record.is_out_of_service = true
    }
  }

  due
}

fn Judge.check_nothing_is_due(self) {
  for record in @units {
    expect record.heard != "" or (@now - record.sent_at) * 1s < @settings.timeouts.retry_seconds
    expect not @is_overdue(record) or (record.is_late and not record.is_on_duty())
  }

  if @is_quitting { return }
  expect @has_no_reading == @is_meter_silent()
  if @knows_if_short() {
    expect if @is_short { not @has_room() } else { not @stayed_above(@kw_on_duty()) }
  }

  needs_more = @stayed_above(@kw_staying())
  expect not @units.any(each => @is_spare(each) or (needs_more and each.is_ready(@now)))
}

// The rules, in the judge's own terms.

fn Judge.is_overdue(self, record: Record) -> Bool {
  limit = match record.action[..] {
    "confirm_flow" => @settings.timeouts.flow_seconds
    "stop_chiller" => @settings.timeouts.run_down_seconds
    else => @settings.timeouts.answer_seconds
  }

  record.heard == "" and (@now - record.asked_at) * 1s >= limit
}

fn Judge.kw_on_duty(self) -> Int {
  @units.sum(each => if each.is_on_duty() { each.kw } else { 0 })
}

fn Judge.kw_staying(self) -> Int {
  @kw_on_duty() - @units.sum(each => if each.is_leaving() { each.kw } else { 0 })
}

pub fn Judge.kw_running(self) -> Int {
  @units.sum(each => if each.is_running() { each.kw } else { 0 })
}

fn Judge.is_meter_silent(self) -> Bool {
  @settings.staging.max_reading_age_seconds is some(age) and (@now - @read_at) * 1s >= age
}

fn Judge.has_readings_for(self, delay: Duration) -> Bool {
  not @is_meter_silent() and @trusted_since is some(since) and (@now - since) * 1s >= delay
}

fn Judge.knows_if_short(self) -> Bool { @has_readings_for(@settings.staging.start_delay_seconds) }

fn Judge.has_lasted(self, delay: Duration, holds: fn(Int) -> Bool) -> Bool {
  @has_readings_for(delay)
    and holds(@reading)
    and @past_demand[@now - delay.seconds()..].all(kw => holds(kw))
}

pub fn Judge.stayed_above(self, capacity: Int) -> Bool {
  limit = capacity * @settings.staging.start_above_percent
  @has_lasted(@settings.staging.start_delay_seconds, kw => kw * 100 > limit)
}

pub fn Judge.stayed_within(self, capacity: Int) -> Bool {
  limit = capacity * @settings.staging.stop_below_percent
  @has_lasted(@settings.staging.stop_delay_seconds, kw => kw * 100 <= limit)
}

fn Judge.is_carried_by(self, capacity: Int) -> Bool {
  limit = capacity * @settings.staging.start_above_percent
  @has_lasted(@settings.staging.stop_delay_seconds, kw => kw * 100 <= limit)
}

fn Judge.has_room(self) -> Bool {
  @units.any(each => each.is_ready(@now)) or @is_carried_by(@kw_on_duty())
}

fn Judge.is_spare(self, record: Record) -> Bool {
  if not record.is_running() or @now - record.heard_at < record.min_run { return false }
  others = @kw_running() - record.kw
  if record.is_leaving() { return @is_carried_by(others) }
  @stayed_within(
    others - @units.sum(each => if each.is_running() and each.is_leaving() { each.kw } else { 0 })
  )
}

fn Judge.wants_unit_in_vain(self) -> Bool {
  not @is_quitting and @stayed_above(@kw_staying()) and not @units.any(each => each.is_ready(@now))
}

fn Judge.keeps_tally(self) -> Bool {
  @trusted_since is not none and not (@is_meter_silent() or @is_short or @is_quitting)
}

fn Judge.full_tally(self) -> Int { 5 * @settings.staging.start_delay_seconds.seconds() }

fn Judge.next_to_rotate(self) -> Int? {
  lead = try @settings.staging.rotate_after_seconds
  if @is_quitting or @units.any(each => each.is_leaving()) { return none }
  if not @is_carried_by(@kw_running()) { return none }
  var due = List<Int>()
  for unit, record in @units {
    is_ahead = @units.any(twin => {
      twin.is_twin_of(record)
        and twin.is_ready(@now)
        and (record.run_time - twin.run_time) * 1s >= lead
    })

    if is_ahead and record.is_running() and @now - record.heard_at >= record.min_run {
      due.push(unit)
    }
  }

  due.sorted_by(unit => @rank(unit)).last()
}

fn Judge.rank(self, unit: Int) -> (Int, Int, Int) {
  (@units[unit].priority, @units[unit].run_time, unit)
}

fn Judge.starting_rank(self, unit: Int, is_standby: Bool) -> (Bool, (Int, Int, Int)) {
  relieves_twin = @units.any(each => each.is_rotating and each.is_twin_of(@units[unit]))
  (is_standby or not relieves_twin, @rank(unit))
}
