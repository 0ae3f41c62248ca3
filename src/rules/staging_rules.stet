// When the plant may start or stop a unit, in terms of the demand that it was told and the commands
// that it sends. None of this runs, and it calls none of staging's arithmetic.
part of supervisor

// Nothing is known of demand during a delay unless fresh readings covered all of it.
spec fn Supervisor.has_fresh_readings(self, delay: Duration) -> Bool {
  covers(@demand.readings, delay, @settings.max_reading_age_seconds, @now)
}

// Whether demand has been above the start threshold of this capacity for the whole start delay.
spec fn Supervisor.stayed_above(self, capacity: Int) -> Bool {
  delay = @settings.start_delay_seconds
  @has_fresh_readings(delay) and every i, reading in @demand.readings {
    if is_recent(@demand.readings, i, delay, @now) {
      reading.kw * 100 > @settings.start_above_percent * capacity
    }
  }
}

// Whether demand has been within the stop threshold of this capacity for the whole stop delay.
spec fn Supervisor.stayed_within(self, capacity: Int) -> Bool {
  delay = @settings.stop_delay_seconds
  @has_fresh_readings(delay) and every i, reading in @demand.readings {
    if is_recent(@demand.readings, i, delay, @now) {
      reading.kw * 100 <= @settings.stop_below_percent * capacity
    }
  }
}

// Whether demand has been within the start threshold of this capacity for the whole stop delay.
spec fn Supervisor.is_carried_by(self, capacity: Int) -> Bool {
  delay = @settings.stop_delay_seconds
  @has_fresh_readings(delay) and every i, reading in @demand.readings {
    if is_recent(@demand.readings, i, delay, @now) {
      reading.kw * 100 <= @settings.start_above_percent * capacity
    }
  }
}

spec fn is_standby(outputs: [Output], unit: Unit) -> Bool {
  any output in outputs {
    output is :standby(_, replacement) and replacement == unit.config.name
  }
}

// Whether each start, stop, rotation and cancellation in the outputs has its reason.
spec fn Supervisor.has_reason_for_staging(
  self,
  before: [Unit],
  input: Input,
  outputs: [Output],
) -> Bool {
  rotated = @subject(:rotating, outputs)
  cancelled = @subject(:rotation_cancelled, outputs)
  @has_reason_for_starts(before, cancelled, outputs)
    and @has_reason_for_stops(before, input, rotated, outputs)
    and @has_reason_for_rotations(before, rotated, cancelled)
}

// A start begins with the valve. Unless that's a retry, it's for a standby or for lasting demand.
// A unit whose rotation has just been cancelled was still leaving when the starts were decided.
spec fn Supervisor.has_reason_for_starts(
  self,
  before: [Unit],
  cancelled: Int?,
  outputs: [Output],
) -> Bool {
  before.size == @units.size and every i, unit in @units {
    if is_told(outputs, unit, :open_valve) and before[i].phase is not :awaiting(:open_valve) {
      not @is_quitting and (is_standby(outputs, unit) or @needs_all_started(before, cancelled))
    }
  }
}

// Whether the plant would still be short with one fewer of the units that it has just started. So a
// spike at the end of the delay doesn't start any extra.
spec fn Supervisor.needs_all_started(self, before: [Unit], cancelled: Int?) -> Bool {
  before.size == @units.size and any i, unit in @units {
    unit.phase is :awaiting(:open_valve)
      and before[i].phase is not :awaiting(:open_valve)
      and @stayed_above(staying_kw(@units) - @kw_of(cancelled) - unit.config.capacity_kw)
  }
}

// A stop begins with the chiller. Unless that's a retry or is forced, the units that are left
// running carry the load. Unless the unit was leaving, those that are staying do so with room to
// spare.
spec fn Supervisor.has_reason_for_stops(
  self,
  before: [Unit],
  input: Input,
  rotated: Int?,
  outputs: [Output],
) -> Bool {
  before.size == @units.size and every i, unit in @units {
    if is_told(outputs, unit, :stop_chiller) and before[i].phase is not :awaiting(:stop_chiller) {
      must_stop(before[i], input, unit)
        or @can_do_without(
          unit.service is :disabled or before[i].service is :rotating or rotated == i
        )
    }
  }
}

spec fn Supervisor.can_do_without(self, was_leaving: Bool) -> Bool {
  @is_carried_by(running_kw(@units)) and (was_leaving or @stayed_within(staying_running_kw(@units)))
}

spec fn must_stop(before: Unit, input: Input, after: Unit) -> Bool {
  input is :quit
    or after.is_locked_out()
    or (before.phase is :awaiting(:check)
      and event_for(after.config, input) is :report(_, :found_partway))
}

// The rules above would allow a plant that never did anything, and this one doesn't.
spec fn Supervisor.follows_demand(self) -> Bool { @has_started_enough() and @has_stopped_enough() }

spec fn Supervisor.has_started_enough(self) -> Bool {
  if @stayed_above(staying_kw(@units)) {
    every unit in @units { not unit.can_start(@now) }
  }
}

spec fn Supervisor.has_stopped_enough(self) -> Bool {
  every unit in @units {
    if unit.can_stop(@now) {
      if unit.service is :normal {
        not @stayed_within(staying_running_kw(@units) - unit.config.capacity_kw)
      } else {
        not @is_carried_by(running_kw(@units) - unit.config.capacity_kw)
      }
    }
  }
}
