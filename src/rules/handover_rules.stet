// What the plant has to say about units that are disabled or rotating. None of this runs.
part of supervisor

spec fn handover_notices(outputs: [Output]) -> [Output] {
  outputs.filter(output => output is :handover(_, _))
}

spec fn has_handover_notice(outputs: [Output], unit: Unit, notice: HandoverNotice) -> Bool {
  handover_notices(outputs).has(:handover(unit.config.name, notice))
}

// The position of the unit that this notice is given for.
spec fn Supervisor.subject(self, notice: HandoverNotice, outputs: [Output]) -> Int? {
  opaque

  @units.find_where(unit => has_handover_notice(outputs, unit, notice))
}

spec fn Supervisor.kw_of(self, position: Int?) -> Int {
  if position is some(at) and 0 <= at < @units.size {
    Int(@units[at].config.capacity_kw)
  } else {
    0
  }
}

// Whether lasting demand calls for another unit. Once an input has been handled, none can start.
spec fn Supervisor.lacks_relief(self) -> Bool {
  not @is_quitting and @stayed_above(staying_kw(@units))
}

// Whether a disabled unit's notices are given just when they apply and weren't the last one given.
// Only enabling the unit forgets that.
spec fn has_right_notices(
  unit: Unit,
  lacks_relief: Bool,
  earlier: HandoverNotice?,
  latest: HandoverNotice?,
  outputs: [Output],
) -> Bool {
  is_off = unit.service is :disabled and unit.phase is :idle
  is_waiting = unit.service is :disabled and unit.is_on_duty() and lacks_relief
  has_handover_notice(outputs, unit, :out_of_service) == (is_off and earlier != :out_of_service)
    and has_handover_notice(outputs, unit, :no_relief) == (is_waiting and earlier != :no_relief)
    and if is_off {
      latest == :out_of_service
    } else if is_waiting {
      latest == :no_relief
    } else if unit.service is :disabled {
      latest == earlier
    } else {
      latest is none
    }
}

spec fn Supervisor.has_told_of_disabled_units(
  self,
  earlier: [HandoverNotice?],
  outputs: [Output],
) -> Bool {
  earlier.size == @units.size and every i, unit in @units {
    has_right_notices(unit, @lacks_relief(), earlier[i], @announced[i], outputs)
      and if has_handover_notice(outputs, unit, :out_of_service) {
        @listeners[i].is_out_of_service()
      }
  }
}

// A unit that's out of service stays so until it's enabled, and its listener objects to any
// command.
pub proof fn is_left_alone(
  listener: Listener,
  config: UnitConfig,
  input: Input,
  now: Duration,
  outputs: [Output],
) {
  require listener.is_out_of_service() and event_for(config, input) is not :enable
  claim if after_outputs(after_input(listener, config, input, now), config, outputs)
      is some(later) {
    later.is_out_of_service() and every output in outputs {
      not (output is :command(command) and command.unit == config.name)
    }
  }

  if outputs.size > 0 {
    is_left_alone(listener, config, input, now, outputs[..outputs.size - 1])
  }
}

// No unit rotates without the setting or without being announced. A rotation is only cancelled if
// demand needs the unit, and no other can start.
spec fn Supervisor.has_reason_for_rotations(
  self,
  before: [Unit],
  rotated: Int?,
  cancelled: Int?,
) -> Bool {
  before.size == @units.size
    and (every i, unit in @units {
      if unit.service is :rotating { before[i].service is :rotating or rotated == i }
    })
    and (if rotated is not none {
      @settings.rotate_after_seconds is not none and not @is_quitting
    })
    and if cancelled is not none {
      @stayed_above(staying_kw(@units) - @kw_of(cancelled))
        and every unit in @units { not unit.can_start(@now) }
    }
}
