// Begins and cancels rotations, and tells the operator of rotating and disabled units.
part of supervisor

fn Supervisor.begin_rotation(edit self, edit turn: Turn, demand: Lasting) {
  proved require @is_heard(turn) and @is_summed_up_by(demand) and turn.rotated is none
  claim @extends(old turn, turn) and @queue == old @queue
  claim staying_kw(@units) + @kw_of(turn.rotated) == staying_kw(old @units)
  claim if turn.rotated is some(chosen) {
    0 <= chosen < @units.size
      and @settings.rotate_after_seconds is some(lead)
      and staging.is_due((old @units)[chosen], old @units, lead, @now)
      and @is_carried_by(running_kw(old @units))
      and (every unit in old @units { not unit.is_leaving() })
      and @units == (old @units).with_item_at(chosen, @units[chosen])
      and runs_on((old @units)[chosen], @units[chosen], @now)
  } else {
    @units == old @units
  }

  at = staging.next_to_rotate(@units, demand, @settings, @now) else return
  @tell(edit turn, at, :rotate)
  turn.rotated = at
}

fn Supervisor.cancel_rotation(edit self, edit turn: Turn) {
  proved require @is_heard(turn) and turn.cancelled is none
  claim @extends(old turn, turn) and @queue == old @queue
  claim staying_kw(@units) - @kw_of(turn.cancelled) == staying_kw(old @units)
  claim if turn.cancelled is some(chosen) {
    0 <= chosen < @units.size
      and @units == (old @units).with_item_at(chosen, @units[chosen])
      and runs_on((old @units)[chosen], @units[chosen], @now)
      and @units[chosen].service is :normal
  } else {
    @units == old @units and every unit in @units { unit.service is not :rotating }
  }

  at = @units.find_where(unit => unit.service is :rotating) else return
  @tell(edit turn, at, :cancel_rotation)
  turn.cancelled = at
}

fn Supervisor.report_handovers(edit self, edit turn: Turn) {
  proved require @is_heard(turn) and @is_decided(turn) and handover_notices(turn.outputs).size == 0
  claim every i in 0..@units.size { @has_reported(i, (old @announced)[i], turn) }
  claim @extends_on(:handovers, old turn, turn)
  claim @is_decided(turn) by { stays_decided(old self, old turn, self, turn) }
  claim every k in (old turn.outputs).size..turn.outputs.size { turn.outputs[k] is :handover(_, _) }

  for at, unit in @units {
    invariant @is_heard(turn)
    invariant every i, each in @units {
      if i < at {
        @has_reported(i, (old @announced)[i], turn)
      } else {
        @announced[i] == (old @announced)[i]
          and every notice: HandoverNotice { not has_handover_notice(turn.outputs, each, notice) }
      }
    }

    if turn.rotated == at { turn.outputs.push(:handover(unit.config.name, :rotating)) }
    if turn.cancelled == at {
      turn.outputs.push(:handover(unit.config.name, :rotation_cancelled))
    }

    if unit.service is not :disabled {
      @announced[at] = none
    } else if service_notice(unit, turn.lacks_relief) is some(notice) and @announced[at] != notice {
      @announced[at] = notice
      turn.outputs.push(:handover(unit.config.name, notice))
    }
  }
}

// What there is to say of a disabled unit. It stays idle once it is, so neither notice comes back.
fn service_notice(unit: Unit, lacks_relief: Bool) -> HandoverNotice? {
  if unit.phase is :idle { return :out_of_service }
  if unit.is_on_duty() and lacks_relief { :no_relief } else { none }
}
