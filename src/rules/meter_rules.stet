// What the plant has to say about a meter that falls silent. None of this runs.
part of supervisor

spec fn Supervisor.is_meter_silent(self, now: Duration) -> Bool {
  has_expired(@demand.readings, @settings.max_reading_age_seconds, now)
}

// Whether the alarm stands just if the meter is silent. After quitting, it's left as it is.
pub spec fn Supervisor.has_reported_silence(self, now: Duration) -> Bool {
  @is_quitting or @has_silence == @is_meter_silent(now)
}

spec fn meter_notices(outputs: [Output]) -> [Output] {
  outputs.filter(output => output is :silence_began | :silence_ended)
}

// Any input that finds the meter silent raises the alarm, unless it stands already, and a reading
// then clears it.
spec fn Supervisor.meter_notices_due(self, input: Input, now: Duration) -> [Output] {
  is_due = @is_meter_silent(now) and not @is_quitting and input is not :quit
  silence_notices(is_due and not @has_silence, is_due and input is :demand(_))
}

spec fn silence_notices(is_raised: Bool, is_cleared: Bool) -> [Output] {
  match (is_raised, is_cleared) {
    (true, true) => [:silence_began, :silence_ended]
    (true, false) => [:silence_began]
    (false, true) => [:silence_ended]
    (false, false) => []
  }
}
