// Replaces the units that have failed.
part of supervisor

// A standby doesn't wait for the start delay, which the failed unit has already served.
fn Supervisor.replace_failed(edit self, edit turn: Turn, demand: Lasting) {
  proved require @is_heard(turn)
    and @is_summed_up_by(demand)
    and standby_notices(turn.outputs).size == 0
  claim @has_replaced(old @units, old turn.failed, none, turn.outputs)
  claim @extends_on(:standbys, old turn, turn) and @queue == old @queue
  claim every i, unit in @units {
    unit == (old @units)[i]
      or (is_started((old @units)[i], unit, @now) and is_standby(turn.outputs, unit))
  }

  for done, failed in replace(edit turn.failed, []) {
    invariant @has_replaced(old @units, (old turn.failed)[..done], none, turn.outputs)
    invariant @extends_on(:standbys, old turn, turn) and @queue == old @queue
    invariant every i, unit in @units {
      unit == (old @units)[i]
        or (is_started((old @units)[i], unit, @now) and is_standby(turn.outputs, unit))
    }

    if staging.is_covered(@units, demand, @settings) { break }
    name = @units[failed].config.name
    turn.outputs.push(match @start_best(edit turn, none) {
      some(at) => :standby(name, @units[at].config.name)
      none => :no_standby(name)
    })
  }
}
