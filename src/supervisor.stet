// The whole plant. It takes one input and the time, and returns what to send. It never waits, so
// any number of sequences can be underway at once. `Supervisor.handle` lists the steps of that
// turn, and each concern has its code in supervisor/.
part supervisor/sequences
part supervisor/queue
part supervisor/starts_and_stops
part supervisor/standbys
part supervisor/handovers
part supervisor/alarms

// These define the terms that the claims use. None of them runs.
part rules/capacity_rules
part rules/channel_rules
part rules/gap_rules
part rules/handover_rules
part rules/meter_rules
part rules/staging_rules
part rules/standby_rules
part rules/turn_rules

import ./config { Config, Kw, Thresholds, UnitConfig }
import ./demand {
  Demand, Lasting, Reading, covers, expiry_or, has_expired, is_highest, is_lowest, is_recent,
}
import ./equipment { Action }
import ./staging { on_duty_kw, running_kw, staying_kw, staying_running_kw }
import ./unit { Alarm, Command, Event, FirstNumber, Listener, Phase, Service, Unit }

// What the channel can say about a unit. Only staging can start or stop one.
pub type News = Event
  where it is :report(_, _) | :flow_lost | :tripped | :reset | :disable | :enable

pub type Input = tick | demand(Kw) | for_unit(Text, News) | status | quit

// What the operator is told of a unit's handover.
pub type Notice = out_of_service | no_relief | rotating | rotation_cancelled

pub type Output =
  | command(Command)
  | alarm(Text, Alarm)
  | standby(failed: Text, replacement: Text)
  | no_standby(Text)
  | shortage_began
  | shortage_ended
  | unmet_demand_began
  | unmet_demand_ended
  | silence_began
  | silence_ended
  | status(Text, Phase, is_locked_out: Bool, Service)
  | handover(Text, Notice)
  | finished

pub data UnknownUnit { name: Text }

pub type Supervisor {
  thresholds: Thresholds,
  units: List<Unit>,
  demand: Demand,
  is_quitting: Bool = false,
  has_shortage: Bool = false,
  has_unmet_demand: Bool = false,
  has_silence: Bool = false,
  unmet_time: Duration = 0s,  // a tally, which rises while demand is unmet and otherwise falls
  announced: List<Notice?>,  // for each unit, the latest notice since it was disabled
  queue: List<Int> = [],  // the positions of the queued units, in the order that they were queued
  switched_on_at: Duration? = none,  // when the latest chiller was
  now: Duration = 0s,
  listeners: ProofOnly<List<Listener>>,  // one for each unit
}
  claim are_named_apart(@units) and @announced.size == @units.size
  claim is_queue_of(@queue, @units)
  claim 0s <= @unmet_time <= 5 * @thresholds.start_delay_seconds
  claim @listeners.size == @units.size and every i, unit in @units {
    unit.agrees_with(@listeners[i]) and @listeners[i].now == @now
  }
  claim @demand.start_delay() == @thresholds.start_delay_seconds
    and @demand.stop_delay() == @thresholds.stop_delay_seconds
    and @demand.max_age() == @thresholds.max_reading_age_seconds
  claim every method {
    @thresholds == old @thresholds and @units.size == old @units.size and every i, unit in @units {
      unit.config == (old @units)[i].config and unit.timeouts == (old @units)[i].timeouts
    }
  }

// What one input has led to so far.
type Turn {
  outputs: List<Output> = [],
  failed: List<Int> = [],                // the positions of the units that need a standby
  rotated: Int? = none,                  // the unit that began rotating
  cancelled: Int? = none,                // the unit whose rotation was cancelled
  lacks_relief: Bool = false,            // Demand calls for another unit, and none can start.
  listeners: ProofOnly<List<Listener>>,  // They've heard the input, and none of the outputs.
}

pub fn Supervisor.new(config: Config, first_number: FirstNumber) -> Supervisor {
  claim result.thresholds == config.staging and result.units.size == config.units.size
  claim every i, unit in result.units {
    unit.config == config.units[i] and unit.timeouts == config.timeouts
  }

  claim every listener in result.listeners { listener == Listener {} }
  claim every notice in result.announced { notice is none }
  claim result.demand.readings.size == 0 and not result.is_quitting and not result.has_silence
  claim result.queue.size == 0 and result.switched_on_at is none
  claim result.unmet_time == 0s and not result.has_unmet_demand and not result.has_shortage

  Supervisor {
    thresholds: config.staging,
    units: config.units.map(each => Unit.new(each, config.timeouts, first_number)),
    demand: Demand.new(config.staging),
    announced: config.units.map(_ => none),
    listeners: proof_only(config.units.map(_ => Listener {})),
  }
}

pub fn Supervisor.is_finished(self) -> Bool {
  claim result == (@is_quitting and every unit in @units { unit.phase is :idle })
  claim if result { @is_all_off() }

  @is_quitting and @units.all(unit => unit.phase is :idle)
}

// Whether every chiller, pump and valve has been reported off, and not told to start since.
pub spec fn Supervisor.is_all_off(self) -> Bool {
  every listener in @listeners { listener.is_all_off() }
}

pub spec fn Supervisor.is_up_to_date(self, now: Duration) -> Bool {
  every unit in @units { unit.is_up_to_date(now) }
}

// `now` is the time since the supervisor started. It's behind if more input may be waiting, which
// could tell of a queued unit's fault.
pub fn Supervisor.handle(
  edit self,
  input: Input,
  now: Duration,
  is_behind: Bool = false,
) -> List<Output> {
  require now >= @now
  proved require @only_queues_with_gap()

  // Each unit's listener hears just the messages that name it, and doesn't object to any.
  claim if succeeds {
    every i, unit in @units {
      heard = after_input((old @listeners)[i], unit.config, input, now)
      after_outputs(heard, unit.config, result) == @listeners[i]
    }
  }

  // A brief swing in demand never starts or stops a chiller.
  claim @demand.readings
    == if input is :demand(kw) {
      old @demand.readings + [Reading { kw, at: now }]
    } else {
      old @demand.readings
    }

  claim if succeeds {
    @has_reason_for_starts(old @units, @subject(:rotation_cancelled, result), result)
  }

  claim if succeeds {
    @has_reason_for_stops(old @units, input, @subject(:rotating, result), result)
  }

  // A unit that fails is backed out, and gets a standby or an alarm. No other unit gets one.
  claim if succeeds {
    every i in 0..@units.size {
      cause = (old self).fault(i, input, now)
      @has_dealt_with(i, cause, @subject(:rotating, result), result)
        and standby_count(result, @units[i]) <= if cause is none { 0 } else { 1 }
        and has_right_lockout((old @units)[i], event_for(@units[i].config, input), cause, @units[i])
    }
  }

  claim if succeeds { @are_standby_notices_true(old @units, result) }

  // No trip or loss of flow goes without an alarm, unless it has had one since the last reset.
  claim if succeeds { @has_raised_new_faults(old @listeners, input, result) }

  // A silent meter raises its alarm once, and its next reading clears that.
  claim if succeeds {
    meter_notices(result) == (old self).meter_notices_due(input, now)
  }

  claim if succeeds { @has_reported_silence(now) } else { @has_silence == old @has_silence }

  // A shortage raises its alarm, and a dip in demand doesn't clear it.
  claim @has_shortage
    == if succeeds { @is_shortage_due(old @has_shortage) } else { old @has_shortage }

  // Demand that stays mostly unmet raises its alarm, however its dips fall.
  claim @unmet_time == (old self).tally_at(now)
  claim if succeeds {
    @has_reported_unmet_demand(old @has_unmet_demand, result)
  } else {
    @has_unmet_demand == old @has_unmet_demand
  }

  // The operator is told when a disabled unit is off or has no relief, and it really is off.
  claim if succeeds {
    every i, unit in @units {
      has_right_notices(unit, @lacks_relief(), (old @announced)[i], @announced[i], result)
        and if has_notice(result, unit, :out_of_service) { @listeners[i].is_out_of_service() }
    }
  } else {
    @announced == old @announced
  }

  claim if succeeds {
    @has_reason_for_rotations(
      old @units,
      @subject(:rotating, result),
      @subject(:rotation_cancelled, result),
    )
  }

  // The unit that was queued first is switched on as soon as no gap is underway, and no other is.
  // But a queue that has formed stands still while the supervisor is behind.
  claim if succeeds {
    waiting = (old self).queue_after_input(input, now)
    due = (old self).next_due(waiting, now, is_behind and old @queue.size > 0)
    switches_on_just(due, old @units, result)
      and @queue == without(waiting, due)
      and @switched_on_at == if due is none { old @switched_on_at } else { now }
  } else {
    @queue == old @queue and @switched_on_at == old @switched_on_at
  }

  // No queued unit is switched on while news of its fault may be waiting.
  claim if succeeds and is_behind {
    every unit in old @units {
      if unit.phase is :queued { not is_switched_on(unit, result) }
    }
  }

  // Starting currents never add up, and no unit is left waiting once the gap is over.
  claim if succeeds and @thresholds.start_gap_seconds is some(gap) {
    every i, unit in old @units {
      if is_switched_on(unit, result) {
        @switched_on_at == now
          and (if old @switched_on_at is some(last) { now - last >= gap })
          and every j, other in old @units { j == i or not is_switched_on(other, result) }
      }
    }
  }

  claim @only_queues_with_gap() and if succeeds and not is_behind { @has_no_needless_wait(now) }

  // Whatever the input, and whatever the other units are waiting for, nothing is left undone.
  claim terminates
  claim if succeeds { @is_up_to_date(now) }
  claim if succeeds and not @is_quitting { @follows_demand() }
  claim if input is :quit {
    every unit in @units {
      unit.phase is :idle | :awaiting(:stop_chiller | :stop_pump | :close_valve)
    }
  }

  claim if succeeds { result.has(:finished) == @is_finished() }
  claim @is_quitting == (old @is_quitting or input is :quit) and @now == now

  // Only news of a unit that doesn't exist is refused, and it changes no unit.
  claim fails == (input is :for_unit(name, _) and every unit in @units { unit.config.name != name })
  claim if fails {
    identical(@units, old @units)
      and every i, listener in old @listeners { @listeners[i] == Listener { ..listener, now } }
  }

  @tally_unmet_time(now)
  @now = now
  @listeners = proof_only(@listeners.map(listener => Listener { ..listener, now }))
  var turn = Turn {
    listeners: proof_only(
      range_list(0, @units.size).map(i => after_input(@listeners[i], @units[i].config, input, now))
    ),
  }

  spec waiting = (old self).queue_after_input(input, now)
  spec due = (old self).next_due(waiting, now, is_behind and old @queue.size > 0)

  // A reading may be the first input since the last one expired, and mustn't hide that.
  was_silent = @demand.is_silent(now)
  spec ready = self
  prove ready.queue_after_input(input, now) == waiting
  prove every i in 0..@units.size {
    ready.fault(i, input, now) == (old self).fault(i, input, now)
  }

  @advance_sequences(edit turn, input, is_behind)
  prove @has_raised_new_faults(old @listeners, input, turn.outputs)
  prove @queue == without(waiting, due),
    @switched_on_at == if due is none { old @switched_on_at } else { now },
    switches_on_just(due, old @units, turn.outputs)
  prove every i, unit in @units { has_noted(turn, i, unit, (old self).fault(i, input, now)) }

  // Nothing has been said of the meter yet, and only a reading can have ended its silence.
  prove meter_notices(turn.outputs).size == 0
  prove was_silent == (old self).is_meter_silent(now)
  prove @is_meter_silent(now) == (was_silent and input is not :demand(_))
  if not @is_quitting { @report_silence(edit turn, was_silent) }
  prove meter_notices(turn.outputs) == (old self).meter_notices_due(input, now)

  // Only staging is left, so the faults and the forced stops are known by now.
  prove every i, unit in @units {
    cause = (old self).fault(i, input, now)
    has_noted(turn, i, unit, cause)
      and has_right_lockout((old @units)[i], event_for(unit.config, input), cause, unit)
      and is_unstaged((old @units)[i], input, unit, turn.outputs)
  }

  if not @is_quitting { @stage(edit turn) }

  // These are quicker to prove before the last outputs are added.
  prove @has_reason_for_starts(old @units, turn.cancelled, turn.outputs),
    @has_reason_for_stops(old @units, input, turn.rotated, turn.outputs),
    @has_reason_for_rotations(old @units, turn.rotated, turn.cancelled),
    @are_standby_notices_true(old @units, turn.outputs),
    @has_raised_new_faults(old @listeners, input, turn.outputs),
    switches_on_just(due, old @units, turn.outputs),
    turn.lacks_relief == @lacks_relief()
  prove every i, unit in @units {
    cause = (old self).fault(i, input, now)
    @has_dealt_with(i, cause, turn.rotated, turn.outputs)
      and standby_count(turn.outputs, unit) <= if cause is none { 0 } else { 1 }
      and has_right_lockout((old @units)[i], event_for(unit.config, input), cause, unit)
  }

  @report_handovers(edit turn)
  prove @has_reason_for_starts(old @units, turn.cancelled, turn.outputs),
    @has_reason_for_stops(old @units, input, turn.rotated, turn.outputs),
    @are_standby_notices_true(old @units, turn.outputs),
    @has_raised_new_faults(old @listeners, input, turn.outputs)
  prove every i in 0..@units.size {
    @has_dealt_with(i, (old self).fault(i, input, now), turn.rotated, turn.outputs)
  }

  spec notices = handover_notices(turn.outputs)
  if @is_finished() { turn.outputs.push(:finished) }
  prove handover_notices(turn.outputs) == notices
  proof finds_subject(self, :rotating, turn.outputs, turn.rotated)
  proof finds_subject(self, :rotation_cancelled, turn.outputs, turn.cancelled)
  turn.outputs
}
