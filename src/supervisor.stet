// The whole plant. It takes one input and the time, and returns what to send. It never waits, so
// any number of sequences can be underway at once.
part capacity_rules
part channel_rules
part gap_rules
part handover_rules
part meter_rules
part staging_rules
part standby_rules

import ./config { Config, Kw, Thresholds, UnitConfig }
import ./demand {
  Demand, Lasting, Reading, covers, expiry_or, has_expired, is_highest, is_lowest, is_recent,
}
import ./equipment { Action }
import ./staging { on_duty_kw, running_kw, staying_kw, staying_running_kw }
import ./unit { Alarm, Command, Event, FirstNumber, Listener, Phase, Service, Unit }

// What the channel can say about a unit. Only staging can start or stop one.
pub type News = Event
  where it is :report(_, _) | :flow_lost | :tripped | :reset | :disable | :enable

pub type Input = tick | demand(Kw) | for_unit(Text, News) | status | quit

// What the operator is told of a unit's handover.
pub type Notice = out_of_service | no_relief | rotating | rotation_cancelled

pub type Output =
  | command(Command)
  | alarm(Text, Alarm)
  | standby(failed: Text, replacement: Text)
  | no_standby(Text)
  | shortage_began
  | shortage_ended
  | unmet_demand_began
  | unmet_demand_ended
  | silence_began
  | silence_ended
  | status(Text, Phase, is_locked_out: Bool, Service)
  | handover(Text, Notice)
  | finished

pub data UnknownUnit { name: Text }

pub type Supervisor {
  thresholds: Thresholds,
  units: List<Unit>,
  demand: Demand,
  is_quitting: Bool = false,
  has_shortage: Bool = false,
  has_unmet_demand: Bool = false,
  has_silence: Bool = false,
  unmet_time: Duration = 0s,  // a tally, which rises while demand is unmet and otherwise falls
  announced: List<Notice?>,  // for each unit, the latest notice since it was disabled
  queue: List<Int> = [],  // the positions of the queued units, in the order that they were queued
  switched_on_at: Duration? = none,  // when the latest chiller was
  now: Duration = 0s,
  listeners: ProofOnly<List<Listener>>,  // one for each unit
}
  claim are_named_apart(@units) and @announced.size == @units.size
  claim is_queue_of(@queue, @units)
  claim 0s <= @unmet_time <= 5 * @thresholds.start_delay_seconds
  claim @listeners.size == @units.size and every i, unit in @units {
    unit.agrees_with(@listeners[i]) and @listeners[i].now == @now
  }
  claim @demand.start_delay() == @thresholds.start_delay_seconds
    and @demand.stop_delay() == @thresholds.stop_delay_seconds
    and @demand.max_age() == @thresholds.max_reading_age_seconds
  claim every method {
    @thresholds == old @thresholds and @units.size == old @units.size and every i, unit in @units {
      unit.config == (old @units)[i].config and unit.timeouts == (old @units)[i].timeouts
    }
  }

// What one input has led to so far.
type Turn {
  outputs: List<Output> = [],
  failed: List<Int> = [],                // the positions of the units that need a standby
  rotated: Int? = none,                  // the unit that began rotating
  cancelled: Int? = none,                // the unit whose rotation was cancelled
  lacks_relief: Bool = false,            // Demand calls for another unit, and none can start.
  listeners: ProofOnly<List<Listener>>,  // They've heard the input, and none of the outputs.
}

pub fn Supervisor.new(config: Config, first_number: FirstNumber) -> Supervisor {
  claim result.thresholds == config.staging and result.units.size == config.units.size
  claim every i, unit in result.units {
    unit.config == config.units[i] and unit.timeouts == config.timeouts
  }

  claim every listener in result.listeners { listener == Listener {} }
  claim every notice in result.announced { notice is none }
  claim result.demand.readings.size == 0 and not result.is_quitting and not result.has_silence
  claim result.queue.size == 0 and result.switched_on_at is none
  claim result.unmet_time == 0s and not result.has_unmet_demand and not result.has_shortage

  Supervisor {
    thresholds: config.staging,
    units: config.units.map(each => Unit.new(each, config.timeouts, first_number)),
    demand: Demand.new(config.staging),
    announced: config.units.map(_ => none),
    listeners: proof_only(config.units.map(_ => Listener {})),
  }
}

pub fn Supervisor.is_finished(self) -> Bool {
  claim result == (@is_quitting and every unit in @units { unit.phase is :idle })
  claim if result { @is_all_off() }

  @is_quitting and @units.all(unit => unit.phase is :idle)
}

// Whether every chiller, pump and valve has been reported off, and not told to start since.
pub spec fn Supervisor.is_all_off(self) -> Bool {
  every listener in @listeners { listener.is_all_off() }
}

pub spec fn Supervisor.is_up_to_date(self, now: Duration) -> Bool {
  every unit in @units { unit.is_up_to_date(now) }
}

// Whether a unit is queued, and no gap is underway.
pub fn Supervisor.is_switch_on_due(self, now: Duration) -> Bool {
  claim result == not @has_no_needless_wait(now)

  proof begins_with_queued_unit(@queue, @units)
  if @queue.is_empty() { return false }
  gap = @thresholds.start_gap_seconds else return true
  last = @switched_on_at else return true
  now - last >= gap
}

// `now` is the time since the supervisor started. It's behind if more input may be waiting, which
// could tell of a queued unit's fault.
pub fn Supervisor.handle(
  edit self,
  input: Input,
  now: Duration,
  is_behind: Bool = false,
) -> List<Output> {
  require now >= @now
  proved require @only_queues_with_gap()

  // Each unit's listener hears just the messages that name it, and doesn't object to any.
  claim if succeeds {
    every i, unit in @units {
      heard = after_input((old @listeners)[i], unit.config, input, now)
      after_outputs(heard, unit.config, result) == @listeners[i]
    }
  }

  // A brief swing in demand never starts or stops a chiller.
  claim @demand.readings
    == if input is :demand(kw) {
      old @demand.readings + [Reading { kw, at: now }]
    } else {
      old @demand.readings
    }

  claim if succeeds {
    @has_reason_for_starts(old @units, @subject(:rotation_cancelled, result), result)
  }

  claim if succeeds {
    @has_reason_for_stops(old @units, input, @subject(:rotating, result), result)
  }

  // A unit that fails is backed out, and gets a standby or an alarm. No other unit gets one.
  claim if succeeds {
    every i in 0..@units.size {
      cause = (old self).fault(i, input, now)
      @has_dealt_with(i, cause, @subject(:rotating, result), result)
        and standby_count(result, @units[i]) <= if cause is none { 0 } else { 1 }
        and has_right_lockout((old @units)[i], event_for(@units[i].config, input), cause, @units[i])
    }
  }

  claim if succeeds { @are_standby_notices_true(old @units, result) }

  // No trip or loss of flow goes without an alarm, unless it has had one since the last reset.
  claim if succeeds { @has_raised_new_faults(old @listeners, input, result) }

  // A silent meter raises its alarm once, and its next reading clears that.
  claim if succeeds {
    meter_notices(result) == (old self).meter_notices_due(input, now)
  }

  claim if succeeds { @has_reported_silence(now) } else { @has_silence == old @has_silence }

  // A shortage raises its alarm, and a dip in demand doesn't clear it.
  claim @has_shortage
    == if succeeds { @is_shortage_due(old @has_shortage) } else { old @has_shortage }

  // Demand that stays mostly unmet raises its alarm, however its dips fall.
  claim @unmet_time == (old self).tally_at(now)
  claim if succeeds {
    @has_reported_unmet_demand(old @has_unmet_demand, result)
  } else {
    @has_unmet_demand == old @has_unmet_demand
  }

  // The operator is told when a disabled unit is off or has no relief, and it really is off.
  claim if succeeds {
    every i, unit in @units {
      has_right_notices(unit, @lacks_relief(), (old @announced)[i], @announced[i], result)
        and if has_notice(result, unit, :out_of_service) { @listeners[i].is_out_of_service() }
    }
  } else {
    @announced == old @announced
  }

  claim if succeeds {
    @has_reason_for_rotations(
      old @units,
      @subject(:rotating, result),
      @subject(:rotation_cancelled, result),
    )
  }

  // The unit that was queued first is switched on as soon as no gap is underway, and no other is.
  // But a queue that has formed stands still while the supervisor is behind.
  claim if succeeds {
    waiting = (old self).queue_after_input(input, now)
    due = (old self).next_due(waiting, now, is_behind and old @queue.size > 0)
    switches_on_just(due, old @units, result)
      and @queue == without(waiting, due)
      and @switched_on_at == if due is none { old @switched_on_at } else { now }
  } else {
    @queue == old @queue and @switched_on_at == old @switched_on_at
  }

  // No queued unit is switched on while news of its fault may be waiting.
  claim if succeeds and is_behind {
    every unit in old @units {
      if unit.phase is :queued { not is_switched_on(unit, result) }
    }
  }

  // Starting currents never add up, and no unit is left waiting once the gap is over.
  claim if succeeds and @thresholds.start_gap_seconds is some(gap) {
    every i, unit in old @units {
      if is_switched_on(unit, result) {
        @switched_on_at == now
          and (if old @switched_on_at is some(last) { now - last >= gap })
          and every j, other in old @units { j == i or not is_switched_on(other, result) }
      }
    }
  }

  claim @only_queues_with_gap() and if succeeds and not is_behind { @has_no_needless_wait(now) }

  // Whatever the input, and whatever the other units are waiting for, nothing is left undone.
  claim terminates
  claim if succeeds { @is_up_to_date(now) }
  claim if succeeds and not @is_quitting { @follows_demand() }
  claim if input is :quit {
    every unit in @units {
      unit.phase is :idle | :awaiting(:stop_chiller | :stop_pump | :close_valve)
    }
  }

  claim if succeeds { result.has(:finished) == @is_finished() }
  claim @is_quitting == (old @is_quitting or input is :quit) and @now == now

  // Only news of a unit that doesn't exist is refused, and it changes no unit.
  claim fails == (input is :for_unit(name, _) and every unit in @units { unit.config.name != name })
  claim if fails {
    identical(@units, old @units)
      and every i, listener in old @listeners { @listeners[i] == Listener { ..listener, now } }
  }

  @tally_unmet_time(now)
  @now = now
  @listeners = proof_only(@listeners.map(listener => Listener { ..listener, now }))
  var turn = Turn {
    listeners: proof_only(
      range_list(0, @units.size).map(i => after_input(@listeners[i], @units[i].config, input, now))
    ),
  }

  spec waiting = (old self).queue_after_input(input, now)
  spec due = (old self).next_due(waiting, now, is_behind and old @queue.size > 0)

  // A reading may be the first input since the last one expired, and mustn't hide that.
  was_silent = @demand.is_silent(now)
  spec ready = self
  prove ready.queue_after_input(input, now) == waiting
  prove every i in 0..@units.size {
    ready.fault(i, input, now) == (old self).fault(i, input, now)
  }

  @advance_sequences(edit turn, input, is_behind)
  prove @has_raised_new_faults(old @listeners, input, turn.outputs)
  prove @queue == without(waiting, due),
    @switched_on_at == if due is none { old @switched_on_at } else { now },
    switches_on_just(due, old @units, turn.outputs)
  prove every i, unit in @units { has_noted(turn, i, unit, (old self).fault(i, input, now)) }

  // Nothing has been said of the meter yet, and only a reading can have ended its silence.
  prove meter_notices(turn.outputs).size == 0
  prove was_silent == (old self).is_meter_silent(now)
  prove @is_meter_silent(now) == (was_silent and input is not :demand(_))
  if not @is_quitting { @report_silence(edit turn, was_silent) }
  prove meter_notices(turn.outputs) == (old self).meter_notices_due(input, now)

  // Only staging is left, so the faults and the forced stops are known by now.
  prove every i, unit in @units {
    cause = (old self).fault(i, input, now)
    has_noted(turn, i, unit, cause)
      and has_right_lockout((old @units)[i], event_for(unit.config, input), cause, unit)
      and is_unstaged((old @units)[i], input, unit, turn.outputs)
  }

  if not @is_quitting { @stage(edit turn) }

  // These are quicker to prove before the last outputs are added.
  prove @has_reason_for_starts(old @units, turn.cancelled, turn.outputs),
    @has_reason_for_stops(old @units, input, turn.rotated, turn.outputs),
    @has_reason_for_rotations(old @units, turn.rotated, turn.cancelled),
    @are_standby_notices_true(old @units, turn.outputs),
    @has_raised_new_faults(old @listeners, input, turn.outputs),
    switches_on_just(due, old @units, turn.outputs),
    turn.lacks_relief == @lacks_relief()
  prove every i, unit in @units {
    cause = (old self).fault(i, input, now)
    @has_dealt_with(i, cause, turn.rotated, turn.outputs)
      and standby_count(turn.outputs, unit) <= if cause is none { 0 } else { 1 }
      and has_right_lockout((old @units)[i], event_for(unit.config, input), cause, unit)
  }

  @report_handovers(edit turn)
  prove @has_reason_for_starts(old @units, turn.cancelled, turn.outputs),
    @has_reason_for_stops(old @units, input, turn.rotated, turn.outputs),
    @are_standby_notices_true(old @units, turn.outputs),
    @has_raised_new_faults(old @listeners, input, turn.outputs)
  prove every i in 0..@units.size {
    @has_dealt_with(i, (old self).fault(i, input, now), turn.rotated, turn.outputs)
  }

  spec notices = handover_notices(turn.outputs)
  if @is_finished() { turn.outputs.push(:finished) }
  prove handover_notices(turn.outputs) == notices
  proof finds_subject(self, :rotating, turn.outputs, turn.rotated)
  proof finds_subject(self, :rotation_cancelled, turn.outputs, turn.cancelled)
  turn.outputs
}

// Brings the tally up to `now`. Since the last input, nothing has changed but the reading's age.
fn Supervisor.tally_unmet_time(edit self, now: Duration) {
  claim @unmet_time == (old self).tally_at(now)

  span = @demand.fresh_until(now) - @now
  if span <= 0s or @has_shortage or @is_quitting { return }
  kw = @demand.latest() else return
  @unmet_time = if staging.is_unmet(@units, kw) {
    min(@unmet_time + span, @full_tally())
  } else {
    max(@unmet_time - span, 0s)
  }
}

fn Supervisor.full_tally(self) -> Duration { 5 * @thresholds.start_delay_seconds }

// Does all that an input means for the sequences that are underway, and begins no start.
fn Supervisor.advance_sequences(edit self, edit turn: Turn, input: Input, is_behind: Bool) {
  proved require @is_new_turn(turn, input) and @only_queues_with_gap()
  claim fails == (input is :for_unit(name, _) and every unit in @units { unit.config.name != name })
  claim if fails { identical(self, old self) }
  claim if succeeds {
    @has_taken(old self, input) and @has_only_sequenced(old turn, turn)
  }

  claim if succeeds { @has_raised_new_faults(old @listeners, input, turn.outputs) }
  claim if succeeds { @is_up_to_date(@now) }
  claim if succeeds {
    every i, unit in @units { has_noted(turn, i, unit, (old self).fault(i, input, @now)) }
  }

  claim if succeeds {
    every i, unit in @units {
      cause = (old self).fault(i, input, @now)
      has_right_lockout((old @units)[i], event_for(unit.config, input), cause, unit)
    }
  }

  claim if succeeds {
    every i, unit in @units { is_unstaged((old @units)[i], input, unit, turn.outputs) }
  }

  claim if succeeds {
    waiting = (old self).queue_after_input(input, @now)
    due = (old self).next_due(waiting, @now, is_behind and old @queue.size > 0)
    switches_on_just(due, old @units, turn.outputs)
      and @queue == without(waiting, due)
      and @switched_on_at == if due is none { old @switched_on_at } else { @now }
  }

  claim if succeeds {
    @queue.size == 0 or @is_gap_underway(@now) or (is_behind and old @queue.size > 0)
  }

  had_queue = not @queue.is_empty()
  @take_input(edit turn, input)
  spec heard = self
  spec said = turn.outputs
  @run_timers(edit turn, had_queue, is_behind)
  prove every i, unit in @units {
    every action: Action {
      if is_told(turn.outputs, unit, action) {
        is_told(said, heard.units[i], action) or unit.phase == :awaiting(action)
      }
    }
  }
}

fn Supervisor.take_input(edit self, edit turn: Turn, input: Input) {
  proved require @is_new_turn(turn, input)
  claim fails == (input is :for_unit(name, _) and every unit in @units { unit.config.name != name })
  claim if fails { identical(self, old self) }
  claim if succeeds {
    @has_taken(old self, input) and @has_only_sequenced(old turn, turn)
  }

  claim if succeeds { @has_raised_new_faults(old @listeners, input, turn.outputs) }
  claim if succeeds { switches_on_just(none, old @units, turn.outputs) }
  claim @queue == (old self).queue_after_input(input, @now) and @queue.size <= old @queue.size + 1
  claim if succeeds {
    every i, unit in @units {
      event = event_for(unit.config, input)
      if event is :tick {
        unit == (old @units)[i]
      } else {
        has_handled((old @units)[i], event, @now, unit)
      }
    }
  }

  claim if succeeds {
    every i, unit in @units { is_unstaged((old @units)[i], input, unit, turn.outputs) }
  }

  // A fault has either come with the input, or is left for the tick to find.
  claim if succeeds {
    every i, unit in @units {
      event = event_for(unit.config, input)
      cause = if event is :tick { none } else { (old @units)[i].fault(event, @now) }
      has_noted(turn, i, unit, cause)
        and (old self).fault(i, input, @now) == (cause else unit.fault(:tick, @now))
    }
  }

  match input {
    :tick => {}
    :demand(kw) => @demand.record(kw, @now)
    :for_unit(name, news) => {
      at = @units.find_where(unit => unit.config.name == name) else fail UnknownUnit { name }
      @tell(edit turn, at, news)
    }
    :status => @report_status(edit turn)
    :quit => {
      @is_quitting = true
      @tell_all(edit turn, :quit)
      prove every unit in @units { unit.phase is not :queued }
      proof begins_with_queued_unit(@queue, @units)
      prove @queue.size == 0
    }
  }
}

// Sends the retries and the switch-on that are due, and deals with any step that's late. A unit
// that hasn't had to wait is switched on first, and one that has is switched on last.
fn Supervisor.run_timers(edit self, edit turn: Turn, has_waited: Bool, is_behind: Bool) {
  proved require @is_heard(turn)
  claim @extends(old turn, turn) and @is_up_to_date(@now)
  claim standby_notices(turn.outputs) == standby_notices(old turn.outputs)
  claim @has_noted_faults(old @units, old turn.failed, turn, @units.size, :tick)
  claim every i, unit in @units {
    if (old self).next_due(old @queue, @now, has_waited and is_behind) == i {
      (old @units)[i].phase is :queued
        and has_handled((old @units)[i], :switch_on, @now, unit)
        and is_told(turn.outputs, unit, :start_chiller)
    } else {
      has_handled((old @units)[i], :tick, @now, unit)
    }
  }

  claim if (old self).next_due(old @queue, @now, has_waited and is_behind) is some(due) {
    @queue == without(old @queue, due) and @switched_on_at == @now
  } else {
    @queue == old @queue and @switched_on_at == old @switched_on_at
  }

  if has_waited {
    @tell_all(edit turn, :tick)
    if not is_behind { @switch_on_next(edit turn) }
  } else {
    @switch_on_next(edit turn)

    // A chiller that has just been switched on isn't late, so the tick leaves it as it is.
    prove every k in (old turn.outputs).size..turn.outputs.size {
      every unit in @units {
        if turn.outputs[k] is :command(command) and command.unit == unit.config.name {
          unit.fault(:tick, @now) is none and not unit.is_locked_out()
        }
      }
    }

    @tell_all(edit turn, :tick)
  }
}

fn Supervisor.report_status(self, edit turn: Turn) {
  proved require @is_heard(turn)
  claim @extends(old turn, turn)
  claim standby_notices(turn.outputs) == standby_notices(old turn.outputs)

  for unit in @units {
    turn.outputs.push(:status(unit.config.name, unit.phase, unit.is_locked_out(), unit.service))
  }
}

fn Supervisor.report_silence(edit self, edit turn: Turn, was_silent: Bool) {
  proved require @is_heard(turn) and meter_notices(turn.outputs).size == 0
  claim @has_silence == @is_meter_silent(@now)
  claim meter_notices(turn.outputs)
    == silence_notices(was_silent and not old @has_silence, was_silent and not @has_silence)
  claim @is_heard(turn) and turn.listeners == old turn.listeners
  claim handover_notices(turn.outputs) == handover_notices(old turn.outputs)
  claim @is_in_effect(old turn.outputs, turn.outputs)
  claim standby_notices(turn.outputs) == standby_notices(old turn.outputs)

  if was_silent and not @has_silence { turn.outputs.push(:silence_began) }
  @has_silence = @demand.is_silent(@now)
  if was_silent and not @has_silence { turn.outputs.push(:silence_ended) }
}

fn Supervisor.report_handovers(edit self, edit turn: Turn) {
  proved require @is_heard(turn) and handover_notices(turn.outputs).size == 0
  claim every i in 0..@units.size { @has_reported(i, (old @announced)[i], turn) }
  claim @is_heard(turn) and (old turn.outputs).is_prefix_of(turn.outputs)
  claim every k in (old turn.outputs).size..turn.outputs.size { turn.outputs[k] is :handover(_, _) }
  claim meter_notices(turn.outputs) == meter_notices(old turn.outputs)
  claim standby_notices(turn.outputs) == standby_notices(old turn.outputs)

  for at, unit in @units {
    invariant every i, each in @units {
      if i < at {
        @has_reported(i, (old @announced)[i], turn)
      } else {
        @announced[i] == (old @announced)[i]
          and every notice: Notice { not has_notice(turn.outputs, each, notice) }
      }
    }

    if turn.rotated == at { turn.outputs.push(:handover(unit.config.name, :rotating)) }
    if turn.cancelled == at {
      turn.outputs.push(:handover(unit.config.name, :rotation_cancelled))
    }

    if unit.service is not :disabled {
      @announced[at] = none
    } else if service_notice(unit, turn.lacks_relief) is some(notice) and @announced[at] != notice {
      @announced[at] = notice
      turn.outputs.push(:handover(unit.config.name, notice))
    }
  }
}

// What there is to say of a disabled unit. It stays idle once it is, so neither notice comes back.
fn service_notice(unit: Unit, lacks_relief: Bool) -> Notice? {
  if unit.phase is :idle { return :out_of_service }
  if unit.is_on_duty() and lacks_relief { :no_relief } else { none }
}

fn Supervisor.tell(edit self, edit turn: Turn, at: Int, event: Event) {
  proved require 0 <= at < @units.size == turn.listeners.size
  proved require @heard(turn, at) == @listeners[at].after_event(event, @now)
  claim turn.listeners == old turn.listeners
    and turn.outputs.has(:finished) == (old turn.outputs).has(:finished)
  claim @heard(turn, at) == @listeners[at]
  claim @is_in_effect(old turn.outputs, turn.outputs)
  claim meter_notices(turn.outputs) == meter_notices(old turn.outputs)
  claim handover_notices(turn.outputs) == handover_notices(old turn.outputs)
  claim has_handled((old @units)[at], event, @now, @units[at])
  claim if event is :tick or (old @units)[at].is_up_to_date(@now) { @units[at].is_up_to_date(@now) }
  claim standby_notices(turn.outputs) == standby_notices(old turn.outputs)
  claim if (old @units)[at].fault(event, @now) is some(cause) {
    is_backed_out(@units[at], cause, turn.outputs) and turn.failed == old turn.failed + [at]
  } else {
    turn.failed == old turn.failed
  }

  claim if (old @listeners)[at].new_fault(event) is some(cause) {
    has_alarm(turn.outputs, @units[at], cause)
  }

  // News that neither fails a start nor answers it leaves its deadline as it was.
  claim if event is :report(_, _) | :flow_lost | :tripped | :reset | :disable | :enable {
    is_waiting = (old @units)[at].fault(event, @now) is none
      and (old @listeners)[at].after_event(event, @now).is_awaited
    @units[at].fault(:tick, @now)
      == if is_waiting { (old @units)[at].fault(:tick, @now) } else { none }
  }

  claim @queue == (old self).queue_after_event(at, event, @now)
  claim if event is :switch_on and (old @units)[at].phase is :queued {
    is_told(turn.outputs, @units[at], :start_chiller)
  }

  claim @units == (old @units).with_item_at(at, @units[at])
  claim every i in 0..@units.size {
    if i != at {
      @heard(turn, i) == (old self).heard(old turn, i) and @listeners[i] == (old @listeners)[i]
    }
  }

  was_queued = @units[at].phase is :queued
  reaction = @units[at].handle(event, @now)
  is_queued = @units[at].phase is :queued
  if is_queued and not was_queued { @queue.push(at) }
  if was_queued and not is_queued { @queue.retain(each => each != at) }
  prove every i in 0..@units.size {
    @queue.has(i) == if i == at { is_queued } else { (old @queue).has(i) }
  }

  prove is_queue_of(@queue, @units)
  @listeners = proof_only(
    @listeners.with_item_at(
      at,
      @listeners[at].after_event(event, @now).after_command(reaction.command),
    )
  )
  name = @units[at].config.name
  if reaction.alarm is some(alarm) { turn.outputs.push(:alarm(name, alarm)) }
  if reaction.command is some(command) { turn.outputs.push(:command(command)) }
  if reaction.needs_standby { turn.failed.push(at) }
}

fn Supervisor.tell_all(edit self, edit turn: Turn, event: Event) {
  proved require @is_heard_from(turn, 0, event)
  claim @extends(old turn, turn)
  claim every i, unit in @units { has_handled((old @units)[i], event, @now, unit) }
  claim standby_notices(turn.outputs) == standby_notices(old turn.outputs)
  claim @has_noted_faults(old @units, old turn.failed, turn, @units.size, event)
  claim if event is :tick { @is_up_to_date(@now) and @queue == old @queue }

  for at in 0..@units.size {
    invariant @is_heard_from(turn, at, event)
    invariant if event is :tick { @queue == old @queue }
    invariant @is_in_effect(old turn.outputs, turn.outputs)
    invariant every k in (old turn.outputs).size..turn.outputs.size {
      if turn.outputs[k] is :command(command) {
        any i in 0..at { @units[i].config.name == command.unit }
      }
    }

    // The units before `at` have been told, and the rest are untouched.
    invariant every i, unit in @units {
      if i < at { has_handled((old @units)[i], event, @now, unit) } else { unit == (old @units)[i] }
    }

    // Only a unit that awaits an answer has timers.
    if event is :tick and @units[at].phase is not :awaiting(_) { continue }
    @tell(edit turn, at, event)
  }
}

// Switches on the unit that was queued first, unless a gap is underway.
fn Supervisor.switch_on_next(edit self, edit turn: Turn) {
  proved require @is_heard(turn)
  claim @extends(old turn, turn) and turn.failed == old turn.failed
  claim standby_notices(turn.outputs) == standby_notices(old turn.outputs)
  claim if (old self).next_due(old @queue, @now, false) is some(due) {
    0 <= due < @units.size
      and @units == (old @units).with_item_at(due, @units[due])
      and (old @units)[due].phase is :queued
      and has_handled((old @units)[due], :switch_on, @now, @units[due])
      and @units[due].is_up_to_date(@now)
      and is_told(turn.outputs, @units[due], :start_chiller)
      and (every k in (old turn.outputs).size..turn.outputs.size {
        if turn.outputs[k] is :command(command) { command.unit == @units[due].config.name }
      })
      and @queue == without(old @queue, due)
      and @switched_on_at == @now
  } else {
    turn.outputs == old turn.outputs
      and @units == old @units
      and @queue == old @queue
      and @switched_on_at == old @switched_on_at
  }

  if not @is_switch_on_due(@now) { return }
  @tell(edit turn, @queue[0], :switch_on)
  @switched_on_at = @now
}

fn Supervisor.stage(edit self, edit turn: Turn) {
  proved require @is_heard(turn) and standby_notices(turn.outputs).size == 0
  proved require turn.rotated is none and turn.cancelled is none and not @is_quitting
  claim @has_replaced(old @units, old turn.failed, turn.rotated, turn.outputs)
  claim @follows_demand() and turn.lacks_relief == @lacks_relief()
  claim @has_shortage == @is_shortage_due(old @has_shortage)
  claim @has_reported_unmet_demand(old @has_unmet_demand, turn.outputs)
  claim @has_reason_for_rotations(old @units, turn.rotated, turn.cancelled)
  claim if turn.rotated is some(at) { 0 <= at < @units.size }
  claim if turn.cancelled is some(at) { 0 <= at < @units.size }
  claim @extends(old turn, turn) and @queue == old @queue
  claim every i, unit in @units {
    before = (old @units)[i]
    unit == before
      or is_started(before, unit, @now)
      or is_stopped(before, unit, @now)
      or runs_on(before, unit, @now)
  }

  claim every i, unit in @units {
    if is_started((old @units)[i], unit, @now) {
      is_standby(turn.outputs, unit) or @needs_all_started(old @units, turn.cancelled)
    }
  }

  claim every i, unit in @units {
    if is_stopped((old @units)[i], unit, @now) {
      @can_do_without((old @units)[i].service is not :normal or turn.rotated == i)
    }
  }

  demand = @demand.lasting(@now)
  @replace_failed(edit turn, demand)
  @begin_rotation(edit turn, demand)
  has_enough = @add_units(edit turn, demand)
  prove every i, unit in @units {
    if is_started((old @units)[i], unit, @now) {
      is_standby(turn.outputs, unit) or @needs_all_started(old @units, none)
    }
  }

  spec started = self
  if not has_enough { @cancel_rotation(edit turn) }
  @remove_spares(edit turn, demand)
  proof stays_needed(started, self, old @units, turn.cancelled)
  prove every i, unit in @units {
    if is_started((old @units)[i], unit, @now) {
      is_standby(turn.outputs, unit) or @needs_all_started(old @units, turn.cancelled)
    }
  }

  turn.lacks_relief = staging.needs_another(@units, demand, @thresholds)
  @report_shortage(edit turn, demand)
  @report_unmet_demand(edit turn)
}

fn Supervisor.report_shortage(edit self, edit turn: Turn, demand: Lasting) {
  proved require @is_heard(turn) and @is_summed_up_by(demand) and not @is_quitting
  proved require turn.lacks_relief == @lacks_relief()
  claim @has_shortage == @is_shortage_due(old @has_shortage)
  claim @extends(old turn, turn)
  claim standby_notices(turn.outputs) == standby_notices(old turn.outputs)

  // Without readings for a whole start delay, nobody knows whether the plant is short.
  if demand.at_least is none { return }
  is_short = if @has_shortage {
    not staging.has_room(@units, demand, @thresholds, @now)
  } else {
    turn.lacks_relief and staging.is_short(@units, demand, @thresholds)
  }

  if is_short == @has_shortage { return }
  @has_shortage = is_short
  turn.outputs.push(if is_short { :shortage_began } else { :shortage_ended })
}

fn Supervisor.report_unmet_demand(edit self, edit turn: Turn) {
  proved require @is_heard(turn) and not @is_quitting
  claim @has_reported_unmet_demand(old @has_unmet_demand, turn.outputs)
  claim @extends(old turn, turn)
  claim standby_notices(turn.outputs) == standby_notices(old turn.outputs)

  if @has_shortage or @demand.is_silent(@now) { return }
  kw = @demand.latest() else return
  is_due = if @has_unmet_demand {
    @unmet_time > 0s
  } else {
    @unmet_time == @full_tally() and staging.is_unmet(@units, kw)
  }

  if is_due == @has_unmet_demand { return }
  @has_unmet_demand = is_due
  turn.outputs.push(if is_due { :unmet_demand_began } else { :unmet_demand_ended })
}

// A standby doesn't wait for the start delay, which the failed unit has already served.
fn Supervisor.replace_failed(edit self, edit turn: Turn, demand: Lasting) {
  proved require @is_heard(turn)
    and @is_summed_up_by(demand)
    and standby_notices(turn.outputs).size == 0
  claim @has_replaced(old @units, old turn.failed, none, turn.outputs)
  claim @extends(old turn, turn) and @queue == old @queue
  claim every i, unit in @units {
    unit == (old @units)[i]
      or (is_started((old @units)[i], unit, @now) and is_standby(turn.outputs, unit))
  }

  for done, failed in replace(edit turn.failed, []) {
    invariant @has_replaced(old @units, (old turn.failed)[..done], none, turn.outputs)
    invariant @extends(old turn, turn) and @queue == old @queue
    invariant every i, unit in @units {
      unit == (old @units)[i]
        or (is_started((old @units)[i], unit, @now) and is_standby(turn.outputs, unit))
    }

    if staging.is_covered(@units, demand, @thresholds) { break }
    name = @units[failed].config.name
    turn.outputs.push(match @start_standby(edit turn, none) {
      some(at) => :standby(name, @units[at].config.name)
      none => :no_standby(name)
    })
  }
}

fn Supervisor.begin_rotation(edit self, edit turn: Turn, demand: Lasting) {
  proved require @is_heard(turn) and @is_summed_up_by(demand) and turn.rotated is none
  claim @extends(old turn, turn) and @queue == old @queue
  claim standby_notices(turn.outputs) == standby_notices(old turn.outputs)
  claim staying_kw(@units) + @kw_of(turn.rotated) == staying_kw(old @units)
  claim if turn.rotated is some(chosen) {
    0 <= chosen < @units.size
      and @thresholds.rotate_after_seconds is some(lead)
      and staging.is_due((old @units)[chosen], old @units, lead, @now)
      and @is_carried_by(running_kw(old @units))
      and (every unit in old @units { not unit.is_leaving() })
      and @units == (old @units).with_item_at(chosen, @units[chosen])
      and runs_on((old @units)[chosen], @units[chosen], @now)
  } else {
    @units == old @units
  }

  at = staging.next_to_rotate(@units, demand, @thresholds, @now) else return
  @tell(edit turn, at, :rotate)
  turn.rotated = at
}

// Returns false if demand calls for another unit, and none can start.
fn Supervisor.add_units(edit self, edit turn: Turn, demand: Lasting) -> Bool {
  proved require @is_heard(turn) and @is_summed_up_by(demand)
  claim @extends(old turn, turn) and @queue == old @queue
  claim every i, unit in @units {
    unit == (old @units)[i] or is_started((old @units)[i], unit, @now)
  }

  // Each unit is needed when it starts, counting those that have just started before it.
  claim before Supervisor.tell(plant, _, _, _) { plant.stayed_above(staying_kw(plant.units)) }
  claim @units == old @units or @needs_all_started(old @units, none)
  claim staying_kw(@units) >= staying_kw(old @units)
  claim @has_started_enough() and result == not @stayed_above(staying_kw(@units))
  claim standby_notices(turn.outputs) == standby_notices(old turn.outputs)

  while staging.needs_another(@units, demand, @thresholds) {
    decreases @units.count(unit => unit.phase is :idle)
    invariant every i, unit in @units {
      unit == (old @units)[i] or is_started((old @units)[i], unit, @now)
    }

    if @start_standby(edit turn, staging.rotating_key(@units)) is none { return false }
  }

  true
}

fn Supervisor.cancel_rotation(edit self, edit turn: Turn) {
  proved require @is_heard(turn) and turn.cancelled is none
  claim @extends(old turn, turn) and @queue == old @queue
  claim standby_notices(turn.outputs) == standby_notices(old turn.outputs)
  claim staying_kw(@units) - @kw_of(turn.cancelled) == staying_kw(old @units)
  claim if turn.cancelled is some(chosen) {
    0 <= chosen < @units.size
      and @units == (old @units).with_item_at(chosen, @units[chosen])
      and runs_on((old @units)[chosen], @units[chosen], @now)
      and @units[chosen].service is :normal
  } else {
    @units == old @units and every unit in @units { unit.service is not :rotating }
  }

  at = @units.find_where(unit => unit.service is :rotating) else return
  @tell(edit turn, at, :cancel_rotation)
  turn.cancelled = at
}

fn Supervisor.remove_spares(edit self, edit turn: Turn, demand: Lasting) {
  proved require @is_heard(turn) and @is_summed_up_by(demand)
  claim @extends(old turn, turn) and @queue == old @queue
  claim every i, unit in @units {
    unit == (old @units)[i] or is_stopped((old @units)[i], unit, @now)
  }

  claim every i, unit in @units {
    if unit != (old @units)[i] { @can_do_without((old @units)[i].service is not :normal) }
  }

  claim staying_kw(@units) == staying_kw(old @units) or @stayed_within(staying_running_kw(@units))
  claim staying_running_kw(@units) <= staying_kw(@units) <= staying_kw(old @units)
  claim @has_stopped_enough()
  claim standby_notices(turn.outputs) == standby_notices(old turn.outputs)

  while staging.worst_spare(@units, demand, @thresholds, @now) is some(at) {
    decreases @units.count(unit => unit.phase is :running)
    invariant @extends(old turn, turn) and @queue == old @queue
    invariant every i, unit in @units {
      unit == (old @units)[i]
        or (is_stopped((old @units)[i], unit, @now)
          and @can_do_without((old @units)[i].service is not :normal))
    }

    @tell(edit turn, at, :stop)
  }
}

// Starts the best unit that can start, and returns its position.
fn Supervisor.start_standby(edit self, edit turn: Turn, preferred: staging.TwinKey?) -> Int? {
  proved require @is_heard(turn)
  claim @extends(old turn, turn) and @queue == old @queue
  claim standby_notices(turn.outputs) == standby_notices(old turn.outputs)
  claim if result is some(at) {
    0 <= at < @units.size
      and @units == (old @units).with_item_at(at, @units[at])
      and is_started((old @units)[at], @units[at], @now)
  } else {
    @units == old @units and every unit in @units { not unit.can_start(@now) }
  }

  at = try staging.best_standby(@units, @now, preferred)
  @tell(edit turn, at, :start)
  at
}
