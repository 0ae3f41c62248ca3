// When the plant may start or stop a unit, in terms of the demand that it was told and the commands
// that it sends. None of this runs, and it calls none of staging's arithmetic.
part of supervisor

// Nothing is known of demand during a delay unless fresh readings covered all of it.
spec fn Supervisor.has_fresh_readings(self, delay: Duration) -> Bool {
  covers(@demand.readings, delay, @thresholds.max_reading_age_seconds, @now)
}

// Whether demand has been above the start threshold of this capacity for the whole start delay.
spec fn Supervisor.stayed_above(self, capacity: Int) -> Bool {
  delay = @thresholds.start_delay_seconds
  @has_fresh_readings(delay) and every i, reading in @demand.readings {
    if is_recent(@demand.readings, i, delay, @now) {
      reading.kw * 100 > @thresholds.start_above_percent * capacity
    }
  }
}

// Whether demand has been within the stop threshold of this capacity for the whole stop delay.
spec fn Supervisor.stayed_within(self, capacity: Int) -> Bool {
  delay = @thresholds.stop_delay_seconds
  @has_fresh_readings(delay) and every i, reading in @demand.readings {
    if is_recent(@demand.readings, i, delay, @now) {
      reading.kw * 100 <= @thresholds.stop_below_percent * capacity
    }
  }
}

// Whether demand has been within the start threshold of this capacity for the whole stop delay.
spec fn Supervisor.is_carried_by(self, capacity: Int) -> Bool {
  delay = @thresholds.stop_delay_seconds
  @has_fresh_readings(delay) and every i, reading in @demand.readings {
    if is_recent(@demand.readings, i, delay, @now) {
      reading.kw * 100 <= @thresholds.start_above_percent * capacity
    }
  }
}

spec fn is_told(outputs: [Output], unit: Unit, action: Action) -> Bool {
  any output in outputs {
    output is :command(command) and command.unit == unit.config.name and command.action == action
  }
}

spec fn is_standby(outputs: [Output], unit: Unit) -> Bool {
  any output in outputs {
    output is :standby(_, replacement) and replacement == unit.config.name
  }
}

// A start begins with the valve. Unless that's a retry, it's for a standby or for lasting demand.
// A unit whose rotation has just been cancelled was still leaving when the starts were decided.
spec fn Supervisor.has_reason_for_starts(
  self,
  before: [Unit],
  cancelled: Int?,
  outputs: [Output],
) -> Bool {
  before.size == @units.size and every i, unit in @units {
    if is_told(outputs, unit, :open_valve) and before[i].phase is not :awaiting(:open_valve) {
      not @is_quitting and (is_standby(outputs, unit) or @needs_all_started(before, cancelled))
    }
  }
}

// Whether the plant would still be short with one fewer of the units that it has just started. So a
// spike at the end of the delay doesn't start any extra.
spec fn Supervisor.needs_all_started(self, before: [Unit], cancelled: Int?) -> Bool {
  before.size == @units.size and any i, unit in @units {
    unit.phase is :awaiting(:open_valve)
      and before[i].phase is not :awaiting(:open_valve)
      and @stayed_above(staying_kw(@units) - @kw_of(cancelled) - unit.config.capacity_kw)
  }
}

// A stop begins with the chiller. Unless that's a retry or is forced, the units that are left
// running carry the load. Unless the unit was leaving, those that are staying do so with room to
// spare.
spec fn Supervisor.has_reason_for_stops(
  self,
  before: [Unit],
  input: Input,
  rotated: Int?,
  outputs: [Output],
) -> Bool {
  before.size == @units.size and every i, unit in @units {
    if is_told(outputs, unit, :stop_chiller) and before[i].phase is not :awaiting(:stop_chiller) {
      must_stop(before[i], input, unit)
        or @can_do_without(
          unit.service is :disabled or before[i].service is :rotating or rotated == i
        )
    }
  }
}

spec fn Supervisor.can_do_without(self, was_leaving: Bool) -> Bool {
  @is_carried_by(running_kw(@units)) and (was_leaving or @stayed_within(staying_running_kw(@units)))
}

spec fn must_stop(before: Unit, input: Input, after: Unit) -> Bool {
  input is :quit
    or after.is_locked_out()
    or (before.phase is :awaiting(:check)
      and event_for(after.config, input) is :report(_, :found_partway))
}

// The rules above would allow a plant that never did anything, and this one doesn't.
spec fn Supervisor.follows_demand(self) -> Bool { @has_started_enough() and @has_stopped_enough() }

spec fn Supervisor.has_started_enough(self) -> Bool {
  if @stayed_above(staying_kw(@units)) {
    every unit in @units { not unit.can_start(@now) }
  }
}

spec fn Supervisor.has_stopped_enough(self) -> Bool {
  every unit in @units {
    if unit.can_stop(@now) {
      if unit.service is :normal {
        not @stayed_within(staying_running_kw(@units) - unit.config.capacity_kw)
      } else {
        not @is_carried_by(running_kw(@units) - unit.config.capacity_kw)
      }
    }
  }
}

// The rest of this file is what the parts of a turn tell each other.

spec fn Supervisor.is_summed_up_by(self, demand: Lasting) -> Bool {
  max_age = @thresholds.max_reading_age_seconds
  is_lowest(demand.at_least, @demand.readings, @thresholds.start_delay_seconds, max_age, @now)
    and is_highest(demand.at_most, @demand.readings, @thresholds.stop_delay_seconds, max_age, @now)
}

spec fn Supervisor.is_new_turn(self, turn: Turn, input: Input) -> Bool {
  turn.outputs.size == 0
    and turn.failed.size == 0
    and turn.listeners.size == @units.size
    and every i, unit in @units {
      turn.listeners[i] == after_input(@listeners[i], unit.config, input, @now)
    }
}

// Whether a reading has been recorded, or quitting has begun, just if the input calls for it.
spec fn Supervisor.has_taken(self, before: Supervisor, input: Input) -> Bool {
  @is_quitting == (before.is_quitting or input is :quit)
    and (if input is :quit {
      every unit in @units {
        unit.phase is :idle | :awaiting(:stop_chiller | :stop_pump | :close_valve)
      }
    })
    and if input is :demand(kw) {
      @demand.readings == before.demand.readings + [Reading { kw, at: @now }]
    } else {
      @demand.readings == before.demand.readings
    }
}

// Whether the turn holds all that the units have done, and none of the plant's own notices.
spec fn Supervisor.has_only_sequenced(self, earlier: Turn, turn: Turn) -> Bool {
  @is_heard(turn)
    and turn.listeners == earlier.listeners
    and meter_notices(turn.outputs).size == 0
    and handover_notices(turn.outputs).size == 0
    and standby_notices(turn.outputs).size == 0
}

// Whether the outputs so far begin no start for this unit, and no stop but a forced one.
spec fn is_unstaged(before: Unit, input: Input, after: Unit, outputs: [Output]) -> Bool {
  is_starting = is_told(outputs, after, :open_valve) or after.phase is :awaiting(:open_valve)
  is_stopping = is_told(outputs, after, :stop_chiller)
  (if before.phase is :awaiting(:open_valve) { after.phase is not :idle } else { not is_starting })
    and (before.phase is :awaiting(:stop_chiller)
      or not is_stopping
      or must_stop(before, input, after))
    and (after.service is not :rotating or before.service is :rotating)
}

// What each part of a turn leaves true, apart from those that report on the meter and on handovers.
spec fn Supervisor.extends(self, earlier: Turn, turn: Turn) -> Bool {
  @is_heard(turn)
    and turn.listeners == earlier.listeners
    and @is_in_effect(earlier.outputs, turn.outputs)
    and meter_notices(turn.outputs) == meter_notices(earlier.outputs)
    and handover_notices(turn.outputs) == handover_notices(earlier.outputs)
}

// Whether outputs have only been added, and each new command is the one that its unit now awaits.
spec fn Supervisor.is_in_effect(self, earlier: [Output], outputs: [Output]) -> Bool {
  earlier.is_prefix_of(outputs) and every k in earlier.size..outputs.size {
    if outputs[k] is :command(command) {
      every unit in @units {
        if unit.config.name == command.unit { unit.phase == :awaiting(command.action) }
      }
    }
  }
}

spec fn is_started(before: Unit, after: Unit, now: Duration) -> Bool {
  before.can_start(now)
    and after.phase is :awaiting(:open_valve)
    and after.service is :normal
    and not after.is_locked_out()
    and after.is_up_to_date(now)
}

spec fn is_stopped(before: Unit, after: Unit, now: Duration) -> Bool {
  before.can_stop(now)
    and after.phase is :awaiting(:stop_chiller)
    and after.service
      == (if before.service is :disabled { Service.disabled } else { Service.normal })
    and not after.is_locked_out()
    and after.is_up_to_date(now)
}

// Whether nothing has changed but that a rotation has begun or ended.
spec fn runs_on(before: Unit, after: Unit, now: Duration) -> Bool {
  before.phase is :running
    and after.phase is :running
    and before.service is not :disabled
    and after.service is not :disabled
    and after.can_stop(now) == before.can_stop(now)
}

spec fn service_after(before: Unit, event: Event, phase: Phase) -> Service {
  match (before.service, event) {
    (_, :disable) => :disabled
    (:disabled, :enable) | (:rotating, :cancel_rotation) => :normal
    (:normal, :rotate) | (:rotating, _) => if phase is :running { :rotating } else { :normal }
    else => before.service
  }
}

spec fn has_handled(before: Unit, event: Event, now: Duration, after: Unit) -> Bool {
  is_same = after.phase == before.phase
  is_stopping = after.phase is :awaiting(:stop_chiller)
  has_right_lockout(before, event, before.fault(event, now), after)
    and after.service == service_after(before, event, after.phase)
    and match event {
      :start => if before.can_start(now) { is_started(before, after, now) }
      :stop => if before.can_stop(now) { is_stopped(before, after, now) }
      :switch_on => if before.phase is :queued {
        after.phase is :awaiting(:start_chiller)
      } else {
        is_same
      }
      :quit => (is_same or is_stopping)
        and after.phase is :idle | :awaiting(:stop_chiller | :stop_pump | :close_valve)
      :tick | :flow_lost | :tripped => is_same or (is_stopping and after.is_locked_out())
      :reset | :disable | :enable => is_same
      :rotate | :cancel_rotation => is_same and after.can_stop(now) == before.can_stop(now)
      :report(_, answer) => is_same
        or (after.phase is not :awaiting(:open_valve | :start_chiller)
          and (after.phase is not :idle or before.phase is :awaiting(:check | :close_valve))
          and is_stopping == (before.phase is :awaiting(:check) and answer is :found_partway))
    }
}

// Neither a cancellation nor a stop takes away the reason for the starts before it.
proof fn stays_needed(earlier: Supervisor, later: Supervisor, before: [Unit], cancelled: Int?) {
  require later.demand.readings == earlier.demand.readings
    and later.thresholds == earlier.thresholds
    and later.now == earlier.now
  require staying_kw(later.units) - later.kw_of(cancelled) <= staying_kw(earlier.units)
  require later.units.size == earlier.units.size and every i, unit in earlier.units {
    if unit.phase is :awaiting(:open_valve) { later.units[i] == unit }
  }

  claim if earlier.needs_all_started(before, none) { later.needs_all_started(before, cancelled) }
}
