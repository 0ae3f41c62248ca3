// What the plant has to say about demand that it isn't meeting. None of this runs.
part of supervisor

// Whether `short_of_capacity` should stand once an input has been handled. It's raised when lasting
// demand is too much for the units on duty, and stands until there's room to spare.
spec fn Supervisor.is_shortage_due(self, was_raised: Bool) -> Bool {
  if @is_quitting or not @has_fresh_readings(@settings.start_delay_seconds) { return was_raised }
  if not was_raised { return @stayed_above(on_duty_kw(@units)) }
  not @is_carried_by(on_duty_kw(@units)) and every unit in @units { not unit.can_start(@now) }
}

spec fn Supervisor.is_over_capacity(self) -> Bool {
  @demand.readings.last() is some(reading) and reading.kw > on_duty_kw(@units)
}

// Whether the tally of unmet demand moves, for as long as the latest reading is fresh.
spec fn Supervisor.keeps_tally(self) -> Bool {
  @demand.readings.size > 0 and not @has_shortage and not @is_quitting
}

// What the tally comes to by `now`, if no input comes first.
spec fn Supervisor.tally_at(self, now: Duration) -> Duration {
  until = expiry_or(now, @demand.readings, @settings.max_reading_age_seconds)
  if not @keeps_tally() or until <= @now { return @unmet_time }
  change = if @is_over_capacity() { until - @now } else { @now - until }
  max(0s, min(@unmet_time + change, 5 * @settings.start_delay_seconds))
}

// Whether `unmet_demand` should stand once an input has been handled.
spec fn Supervisor.is_unmet_alarm_due(self, was_raised: Bool) -> Bool {
  if not @keeps_tally() or @is_meter_silent(@now) { return was_raised }
  if was_raised { return @unmet_time > 0s }
  @unmet_time == 5 * @settings.start_delay_seconds and @is_over_capacity()
}

// Whether the outputs tell of any change in that alarm.
spec fn Supervisor.has_reported_unmet_demand(self, was_raised: Bool, outputs: [Output]) -> Bool {
  @has_unmet_demand == @is_unmet_alarm_due(was_raised)
    and (if @has_unmet_demand and not was_raised { outputs.has(:unmet_demand_began) })
    and (if was_raised and not @has_unmet_demand { outputs.has(:unmet_demand_ended) })
}
