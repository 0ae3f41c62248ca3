// What the plant has to say about demand that it isn't meeting. None of this runs.
part of supervisor

// Whether `short_of_capacity` should stand once an input has been handled. It's raised when lasting
// demand is too much for the units on duty, and stands until there's room to spare.
spec fn Supervisor.is_shortage_due(self, was_raised: Bool) -> Bool {
  if @is_quitting or not @has_fresh_readings(@thresholds.start_delay_seconds) { return was_raised }
  if not was_raised { return @stayed_above(on_duty_kw(@units)) }
  not @is_carried_by(on_duty_kw(@units)) and every unit in @units { not unit.can_start(@now) }
}
