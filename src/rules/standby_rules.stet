// What the plant has to do about a unit that fails. None of this runs.
part of supervisor

// Whether each unit that fails is dealt with once, no other is, and every new fault has its alarm.
spec fn Supervisor.has_met_faults(
  self,
  before: Supervisor,
  input: Input,
  rotated: Int?,
  outputs: [Output],
) -> Bool {
  @are_standby_notices_true(before.units, outputs)
    and @has_raised_new_faults(before.listeners, input, outputs)
    and every i, unit in @units {
      cause = before.fault(i, input, @now)
      @has_dealt_with(i, cause, rotated, outputs)
        and standby_count(outputs, unit) <= (if cause is none { 0 } else { 1 })
        and has_right_lockout(before.units[i], event_for(unit.config, input), cause, unit)
    }
}

// How a unit on duty fails, if it does, when this input comes. Any input may find a start's step
// late, unless it's that step's answer or it ends the start.
spec fn Supervisor.fault(self, at: Int, input: Input, now: Duration) -> Alarm? {
  require 0 <= at < @units.size

  unit = @units[at]
  event = event_for(unit.config, input)
  if unit.fault(event, now) is some(cause) { return cause }
  if event is :quit or not @listeners[at].after_event(event, now).is_awaited { return none }
  unit.fault(:tick, now)
}

spec fn is_backed_out(unit: Unit, cause: Alarm, outputs: [Output]) -> Bool {
  unit.phase is :awaiting(:stop_chiller)
    and unit.is_locked_out()
    and is_told(outputs, unit, :stop_chiller)
    and has_alarm(outputs, unit, cause)
}

spec fn has_alarm(outputs: [Output], unit: Unit, cause: Alarm) -> Bool {
  any output in outputs {
    output is :alarm(name, alarm) and name == unit.config.name and alarm == cause
  }
}

// A fault that's new since its unit's last reset raises its alarm, whatever state the unit is in.
spec fn Supervisor.has_raised_new_faults(
  self,
  before: [Listener],
  input: Input,
  outputs: [Output],
) -> Bool {
  before.size == @units.size and every i, unit in @units {
    if before[i].new_fault(event_for(unit.config, input)) is some(cause) {
      has_alarm(outputs, unit, cause)
    }
  }
}

// A unit that has just begun rotating was still staying when the standbys were decided.
spec fn Supervisor.has_dealt_with(
  self,
  at: Int,
  fault: Alarm?,
  rotated: Int?,
  outputs: [Output],
) -> Bool {
  require 0 <= at < @units.size

  cause = fault else return true
  is_backed_out(@units[at], cause, outputs)
    and (@is_quitting
      or standby_count(outputs, @units[at]) > 0
      or @stayed_within(staying_kw(@units) + @kw_of(rotated)))
}

// Only a unit's own faults lock it out, and only its own reset ends that.
spec fn has_right_lockout(before: Unit, event: Event, fault: Alarm?, after: Unit) -> Bool {
  after.is_locked_out()
    == (fault is not none or match event {
      :reset => false
      :tripped => true
      :flow_lost if before.phase is :awaiting(:stop_chiller) => true
      else => before.is_locked_out()
    })
}

spec fn standby_notices(outputs: [Output]) -> [Output] {
  outputs.filter(output => output is :standby(_, _) | :no_standby(_))
}

spec fn is_about(notice: Output, unit: Unit) -> Bool {
  notice is :standby(failed, _) | :no_standby(failed) and failed == unit.config.name
}

// How many notices say what became of this unit's duty.
spec fn standby_count(outputs: [Output], unit: Unit) -> Int {
  standby_notices(outputs).count(notice => is_about(notice, unit))
}

// A unit that's named as a standby has just been started, and the alarm means that no unit can be.
spec fn Supervisor.are_standby_notices_true(self, before: [Unit], outputs: [Output]) -> Bool {
  before.size == @units.size and every notice in standby_notices(outputs) {
    (any unit in @units { is_about(notice, unit) })
      and if notice is :standby(_, replacement) {
        any i, unit in @units {
          unit.config.name == replacement
            and unit.phase is :awaiting(:open_valve)
            and before[i].phase is not :awaiting(:open_valve)
            and not unit.is_locked_out()
        }
      } else {
        every unit in @units { not unit.can_start(@now) }
      }
  }
}
