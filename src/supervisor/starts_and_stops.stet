// Starts and stops units as lasting demand calls for. staging.stet does the sums and picks each
// unit.
part of supervisor

// Decides which units should be on duty, always in this order.
fn Supervisor.stage(edit self, edit turn: Turn, demand: Lasting) {
  proved require @is_heard(turn) and @is_sequenced(turn)
  proved require @is_summed_up_by(demand) and not @is_quitting
  claim @extends_on(:standbys, old turn, turn) and @queue == old @queue
  claim @is_decided(turn) and @follows_demand() and turn.lacks_relief == @lacks_relief()
  claim if old @is_up_to_date(@now) { @is_up_to_date(@now) }
  claim if turn.rotated is some(at) { 0 <= at < @units.size }
  claim if turn.cancelled is some(at) { 0 <= at < @units.size }

  @replace_failed(edit turn, demand)
  spec replaced = turn.outputs
  @begin_rotation(edit turn, demand)
  has_enough = @add_units(edit turn, demand)
  spec started = self
  prove @needs_those_started(old @units, none, turn.outputs)
  if not has_enough { @cancel_rotation(edit turn) }
  @remove_spares(edit turn, demand)
  turn.lacks_relief = staging.needs_another(@units, demand, @settings)

  proof stays_needed(started, self, old @units, turn.cancelled)
  prove standby_notices(turn.outputs) == standby_notices(replaced),
    @needs_those_started(old @units, turn.cancelled, turn.outputs),
    @is_in_effect(old turn.outputs, turn.outputs),
    @has_reason_for_rotations(old @units, turn.rotated, turn.cancelled),
    @has_replaced(old @units, old turn.failed, turn.rotated, turn.outputs)
  proof staging_decides(old self, old turn, self, turn)
}

// Returns false if demand calls for another unit, and none can start.
fn Supervisor.add_units(edit self, edit turn: Turn, demand: Lasting) -> Bool {
  proved require @is_heard(turn) and @is_summed_up_by(demand)
  claim @extends(old turn, turn) and @queue == old @queue
  claim every i, unit in @units {
    unit == (old @units)[i] or is_started((old @units)[i], unit, @now)
  }

  // Each unit is needed when it starts, counting those that have just started before it.
  claim before Supervisor.tell(plant, _, _, _) { plant.stayed_above(staying_kw(plant.units)) }
  claim @units == old @units or @needs_all_started(old @units, none)
  claim staying_kw(@units) >= staying_kw(old @units)
  claim @has_started_enough() and result == not @stayed_above(staying_kw(@units))

  while staging.needs_another(@units, demand, @settings) {
    decreases @units.count(unit => unit.phase is :idle)
    invariant every i, unit in @units {
      unit == (old @units)[i] or is_started((old @units)[i], unit, @now)
    }

    if @start_best(edit turn, staging.rotating_key(@units)) is none { return false }
  }

  true
}

fn Supervisor.remove_spares(edit self, edit turn: Turn, demand: Lasting) {
  proved require @is_heard(turn) and @is_summed_up_by(demand)
  claim @extends(old turn, turn) and @queue == old @queue
  claim every i, unit in @units {
    unit == (old @units)[i] or is_stopped((old @units)[i], unit, @now)
  }

  claim every i, unit in @units {
    if unit != (old @units)[i] { @can_do_without((old @units)[i].service is not :normal) }
  }

  claim staying_kw(@units) == staying_kw(old @units) or @stayed_within(staying_running_kw(@units))
  claim staying_running_kw(@units) <= staying_kw(@units) <= staying_kw(old @units)
  claim @has_stopped_enough()

  while staging.worst_spare(@units, demand, @settings, @now) is some(at) {
    decreases @units.count(unit => unit.phase is :running)
    invariant @extends(old turn, turn) and @queue == old @queue
    invariant every i, unit in @units {
      unit == (old @units)[i]
        or (is_stopped((old @units)[i], unit, @now)
          and @can_do_without((old @units)[i].service is not :normal))
    }

    @tell(edit turn, at, :stop)
  }
}

// Starts the best unit that can start, and returns its position.
fn Supervisor.start_best(edit self, edit turn: Turn, preferred: staging.TwinKey?) -> Int? {
  proved require @is_heard(turn)
  claim @extends(old turn, turn) and @queue == old @queue
  claim if result is some(at) {
    0 <= at < @units.size
      and @units == (old @units).with_item_at(at, @units[at])
      and is_started((old @units)[at], @units[at], @now)
  } else {
    @units == old @units and every unit in @units { not unit.can_start(@now) }
  }

  at = try staging.best_to_start(@units, @now, preferred)
  @tell(edit turn, at, :start)
  at
}
