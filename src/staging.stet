// Decides whether to add or remove a chiller, and which one. Units are named by their positions.
import ./config { Kw, StagingSettings }
import ./demand { Lasting }
import ./unit { Unit }

// These four are for the claims, so that those don't share a slip in the next four.
pub spec fn on_duty_kw(units: [Unit]) -> Int {
  units.sum(
    unit => if unit.phase is :queued
        | :running
        | :awaiting(:open_valve | :start_pump | :confirm_flow | :start_chiller) {
      Int(unit.config.capacity_kw)
    } else {
      0
    }
  )
}

pub spec fn running_kw(units: [Unit]) -> Int {
  units.sum(unit => if unit.phase is :running { Int(unit.config.capacity_kw) } else { 0 })
}

// A unit is staying if it's on duty and isn't leaving.
pub spec fn staying_kw(units: [Unit]) -> Int {
  units.sum(
    unit => if unit.service is :normal
        and unit.phase is :queued
          | :running
          | :awaiting(:open_valve | :start_pump | :confirm_flow | :start_chiller) {
      Int(unit.config.capacity_kw)
    } else {
      0
    }
  )
}

pub spec fn staying_running_kw(units: [Unit]) -> Int {
  units.sum(unit => if unit.service is :normal and unit.phase is :running {
    Int(unit.config.capacity_kw)
  } else {
    0
  })
}

// A unit that's starting counts, or another would be started for the same demand.
fn capacity_on_duty(units: [Unit]) -> Int {
  claim result == on_duty_kw(units)

  units.sum(unit => if unit.is_on_duty() { Int(unit.config.capacity_kw) } else { 0 })
}

fn capacity_running(units: [Unit]) -> Int {
  claim result == running_kw(units)

  units.sum(unit => if unit.phase is :running { Int(unit.config.capacity_kw) } else { 0 })
}

fn capacity_staying(units: [Unit]) -> Int {
  claim result == staying_kw(units)

  units.sum(unit => if unit.is_on_duty() and not unit.is_leaving() {
    Int(unit.config.capacity_kw)
  } else {
    0
  })
}

fn capacity_staying_running(units: [Unit]) -> Int {
  claim result == staying_running_kw(units)

  units.sum(unit => if unit.phase is :running and not unit.is_leaving() {
    Int(unit.config.capacity_kw)
  } else {
    0
  })
}

fn is_above(kw: Kw, percent: Int, capacity: Int) -> Bool {
  i128(kw) * 100 > i128(percent) * i128(capacity)
}

// Whether demand has been above the start threshold of this capacity for the whole start delay.
fn is_too_little(capacity: Int, demand: Lasting, settings: StagingSettings) -> Bool {
  demand.at_least is some(kw) and is_above(kw, settings.start_above_percent, capacity)
}

// A unit that's leaving doesn't count, so its relief starts as any unit would.
pub fn needs_another(units: [Unit], demand: Lasting, settings: StagingSettings) -> Bool {
  is_too_little(capacity_staying(units), demand, settings)
}

// A unit that's leaving does count here, since it still cools the building.
pub fn is_short(units: [Unit], demand: Lasting, settings: StagingSettings) -> Bool {
  is_too_little(capacity_on_duty(units), demand, settings)
}

pub fn is_unmet(units: [Unit], kw: Kw) -> Bool { kw > capacity_on_duty(units) }

// Whether a shortage is over. A dip in demand isn't enough, or a noisy meter would make it flap.
pub fn has_room(units: [Unit], demand: Lasting, settings: StagingSettings, now: Duration) -> Bool {
  units.any(unit => unit.can_start(now)) or carries_load(capacity_on_duty(units), demand, settings)
}

// Whether demand has been within the start threshold of this capacity for the whole stop delay.
fn carries_load(capacity: Int, demand: Lasting, settings: StagingSettings) -> Bool {
  demand.at_most is some(kw) and not is_above(kw, settings.start_above_percent, capacity)
}

// Whether demand has been within the stop threshold of this capacity for the whole stop delay.
fn is_ample(capacity: Int, demand: Lasting, settings: StagingSettings) -> Bool {
  demand.at_most is some(kw) and not is_above(kw, settings.stop_below_percent, capacity)
}

// Whether the units that are staying can do without one that has just failed.
pub fn is_covered(units: [Unit], demand: Lasting, settings: StagingSettings) -> Bool {
  is_ample(capacity_staying(units), demand, settings)
}

// The best unit has the lowest rank. Within a priority, this evens out the wear.
fn rank(unit: Unit, position: Int, now: Duration) -> (Int, Duration, Int) {
  (unit.config.priority, unit.run_time(now), position)
}

// The lowest starts first.
fn starting_rank(
  unit: Unit,
  position: Int,
  now: Duration,
  preferred: TwinKey?,
) -> (Bool, (Int, Duration, Int)) {
  (preferred != twin_key(unit), rank(unit, position, now))
}

// The highest stops first.
fn stopping_rank(unit: Unit, position: Int, now: Duration) -> (Bool, (Int, Duration, Int)) {
  (unit.is_leaving(), rank(unit, position, now))
}

// Returns the best unit that can start, taking any preferred twins first. Every start is picked
// here, and a standby is just one with no preference.
pub fn best_to_start(units: [Unit], now: Duration, preferred: TwinKey? = none) -> Int? {
  claim (result is not none) == any unit in units { unit.can_start(now) }
  claim if result is some(chosen) {
    0 <= chosen < units.size
      and units[chosen].can_start(now)
      and units[chosen].phase is :idle
      and not units[chosen].is_locked_out()
      and every unit in units {
        if unit.can_start(now) and preferred != twin_key(units[chosen]) {
          preferred != twin_key(unit) and units[chosen].config.priority <= unit.config.priority
        }
      }
  }

  var best: Int? = none
  for at, unit in units {
    if not unit.can_start(now) { continue }
    if best is some(other)
        and starting_rank(units[other], other, now, preferred)
          < starting_rank(unit, at, now, preferred) {
      continue
    }

    best = at
  }

  best
}

// The harm that a stop mustn't do: the chillers that are left could have carried the highest recent
// demand, and without crossing the threshold that would start another.
spec fn is_safe_to_lose(
  units: [Unit],
  chosen: Int,
  demand: Lasting,
  settings: StagingSettings,
) -> Bool {
  if not 0 <= chosen < units.size { return false }
  peak = demand.at_most else return false
  left = units.sum(unit => if unit.phase is :running { Int(unit.config.capacity_kw) } else { 0 })
    - units[chosen].config.capacity_kw
  units[chosen].phase is :running
    and peak <= left
    and peak * 100 <= left * settings.start_above_percent
}

spec fn is_spare(
  unit: Unit,
  units: [Unit],
  demand: Lasting,
  settings: StagingSettings,
  now: Duration,
) -> Bool {
  unit.can_stop(now)
    and demand.at_most is some(peak)
    and if unit.service is :normal {
      peak * 100
        <= settings.stop_below_percent * (staying_running_kw(units) - unit.config.capacity_kw)
    } else {
      peak * 100 <= settings.start_above_percent * (running_kw(units) - unit.config.capacity_kw)
    }
}

// Returns the worst unit that can stop and isn't needed, taking those that are leaving first. Only
// units that are already running can take over its load, since one that's starting may yet fail.
pub fn worst_spare(
  units: [Unit],
  demand: Lasting,
  settings: StagingSettings,
  now: Duration,
) -> Int? {
  claim if result is some(chosen) { is_safe_to_lose(units, chosen, demand, settings) }
  claim if result is some(chosen) {
    0 <= chosen < units.size and is_spare(units[chosen], units, demand, settings, now)
  } else {
    every unit in units { not is_spare(unit, units, demand, settings, now) }
  }

  running = capacity_running(units)
  staying = capacity_staying_running(units)
  var worst: Int? = none
  for at, unit in units {
    if not unit.can_stop(now) { continue }
    can_be_spared = if unit.is_leaving() {
      carries_load(running - unit.config.capacity_kw, demand, settings)
    } else {
      is_ample(staying - unit.config.capacity_kw, demand, settings)
    }

    if not can_be_spared { continue }
    if worst is some(other)
        and stopping_rank(units[other], other, now) > stopping_rank(unit, at, now) {
      continue
    }

    worst = at
  }

  worst
}

// Units that have the same key are twins.
pub type TwinKey = (Kw, Int)

fn twin_key(unit: Unit) -> TwinKey { (unit.config.capacity_kw, unit.config.priority) }

// Returns the key of the unit that's rotating, if one is.
pub fn rotating_key(units: [Unit]) -> TwinKey? {
  twin_key(try units.first_where(unit => unit.service is :rotating))
}

pub spec fn is_due(unit: Unit, units: [Unit], lead: Duration, now: Duration) -> Bool {
  unit.can_stop(now) and any twin in units {
    twin.config.capacity_kw == unit.config.capacity_kw
      and twin.config.priority == unit.config.priority
      and twin.can_start(now)
      and unit.run_time(now) - twin.run_time(now) >= lead
  }
}

// Returns the unit that should begin rotating now, if any should.
pub fn next_to_rotate(
  units: [Unit],
  demand: Lasting,
  settings: StagingSettings,
  now: Duration,
) -> Int? {
  claim if result is some(chosen) {
    0 <= chosen < units.size
      and settings.rotate_after_seconds is some(setting)
      and is_due(units[chosen], units, setting, now)
      and demand.at_most is some(peak)
      and peak * 100 <= settings.start_above_percent * running_kw(units)
      and every unit in units { not unit.is_leaving() }
  }

  lead = try settings.rotate_after_seconds
  if units.any(unit => unit.is_leaving()) { return none }
  if not carries_load(capacity_running(units), demand, settings) { return none }

  least_run_times = least_run_times_of_startable(units, now)
  var worst: Int? = none
  for at, unit in units {
    if not unit.can_stop(now) { continue }
    least = least_run_times.get(twin_key(unit)) else continue
    if unit.run_time(now) - least < lead { continue }
    if worst is some(other) and rank(units[other], other, now) > rank(unit, at, now) { continue }
    worst = at
  }

  worst
}

// For each set of twins, returns the least run time of those that can start.
fn least_run_times_of_startable(units: [Unit], now: Duration) -> Map<TwinKey, Duration> {
  claim every key, time in result {
    any unit in units {
      unit.can_start(now) and twin_key(unit) == key and unit.run_time(now) == time
    }
  }

  var least = Map<TwinKey, Duration>()
  for unit in units {
    if not unit.can_start(now) { continue }
    if least.get(twin_key(unit)) is some(time) and time <= unit.run_time(now) { continue }
    least[twin_key(unit)] = unit.run_time(now)
  }

  least
}
