// Most of these tests play a whole plant with random faults, while a judge checks all that the
// session says. Both are in played/.
import random
import ./played/plant { Plant }
import ./played/setup { Setup, each_setup, random_settings }

// Quits at a random moment, and expects everything to be off in good time.
fn run_and_quit(seed: u64, setup: Setup) {
  var plant = Plant.new(seed, setup)
  plant.run_until(plant.luck.below(800))
  plant.quit()
  plant.run_until(plant.now + 200)
  expect plant.judge.has_finished and plant.session.is_finished()
}

test "every command is safe, and quitting at any moment turns everything off" (seed: u64) {
  run_and_quit(seed, each_setup())
}

test "once faults are repaired, a steady demand is met and nothing more moves" (
  seed: u64,
  kw: u16,
) {
  var plant = Plant.new(seed, each_setup())
  steady_kw = kw % (plant.most_kw() + 1)
  plant.run_until(200)
  plant.settle(steady_kw)
  cooling = plant.machines.sum(each => if each.is_chiller_on { each.kw } else { 0 })
  expect not plant.judge.stayed_above(cooling) and plant.now - plant.judge.last_command_at > 100
  expect plant.machines.all(
    each => each.is_off()
      or (each.is_chiller_on and not plant.judge.stayed_within(cooling - each.kw))
  )
}

test "units are handed over safely, whatever else goes wrong" (seed: u64) {
  set_time_limit(120s)
  (is_serviced, rotates) = each((true, false), (false, true), (true, true))
  run_and_quit(seed, Setup { ..each_setup(), rotates, is_serviced })
}

test "a unit that the others can do without gets out of service" (seed: u64, kw: u16) {
  var plant = Plant.new(seed, each_setup())
  unit = plant.luck.below(plant.machines.size)
  others = plant.machines.sum(each => each.kw) - plant.machines[unit].kw
  steady_kw = kw % (others * plant.settings.staging.start_above_percent / 100 + 1)
  plant.run_until(100)
  plant.disable(unit)
  plant.settle(steady_kw)
  expect plant.judge.units[unit].is_out_of_service
    and not plant.judge.stayed_above(plant.judge.kw_running())
}

// For each unit, how many of it and its twins are on duty and not leaving.
fn twins_staying(plant: Plant) -> List<Int> {
  plant.judge.units.map(unit => plant.judge.units.count(each => {
    each.is_twin_of(unit) and each.is_on_duty() and not each.is_leaving()
  }))
}

test "under a steady load, rotations never add a unit of any kind" (seed: u64) {
  set_time_limit(120s)

  // It takes a light load and several units to leave a choice of relief, so this tries many plants.
  setup = Setup { design: :drawn, timing: :manual_clock, rotates: true }
  var plant = Plant.new(seed +% u64(each(0..8)), setup)
  steady_kw = plant.luck.below(plant.most_kw() / 2 + 1)
  plant.settle(steady_kw)
  settled = twins_staying(plant)
  for _ in 0..300 {
    plant.pass_second(steady_kw)
    for unit, count in twins_staying(plant) { expect count <= settled[unit] }
  }
}

test "chillers are switched on in turn and a gap apart, whatever else goes wrong" (seed: u64) {
  set_time_limit(120s)
  hands_over = each(false, true)
  setup = Setup { ..each_setup(), has_gap: true, rotates: hands_over, is_serviced: hands_over }
  run_and_quit(seed, setup)
}

test "with a gap, a plant still gets up to its full load" (seed: u64) {
  var plant = Plant.new(seed, Setup { ..each_setup(), has_gap: true })
  plant.run_until(100)
  plant.settle(plant.most_kw())
  expect plant.judge.queue.is_empty() and not plant.judge.stayed_above(plant.judge.kw_running())
}

test "demand that's unmet most of the time brings an alarm, wherever its dips fall" (seed: u64) {
  var rng = random.new(seed)
  settings = random_settings(edit rng)
  var session = Session.new(settings, has_manual_clock: false, first_number: 1), now = 0s
  for unit in settings.units {
    found = if rng.below(2) == 0 { "found_off" } else { "found_running" }
    session.receive("report {unit.name} 1 {found}\n".into_bytes())
  }

  // Demand is more than the whole plant could meet, for at least two thirds of the time.
  too_much = settings.units.sum(unit => Int(unit.capacity_kw)) + 1
  delay = settings.staging.start_delay_seconds
  longest = 1 + rng.below(2 * (delay / 100ms))
  while now < 16 * delay {
    tenths = 1 + rng.below(longest)
    for (kw, length) in [(rng.below(too_much), rng.below(tenths / 2 + 1)), (too_much, tenths)] {
      session.receive("demand {kw}\n".into_bytes())
      for _ in 0..length {
        now += 100ms
        session.note_elapsed(now)
        session.catch_up()
      }
    }
  }

  said = session.take_unsent()
  expect said.contains("alarm unmet_demand") or said.contains("alarm short_of_capacity")
}

test "the tally follows a meter that keeps dropping out, whatever else goes wrong" (seed: u64) {
  set_time_limit(120s)
  var plant = Plant.new(seed, Setup { ..each_setup(), rotates: true, is_serviced: true })
  for _ in 0..4 {
    period = 2 + plant.luck.below(plant.settings.staging.start_delay_seconds.seconds())
    kw = plant.luck.below(2 * plant.most_kw() + 1)
    for second in 0..plant.luck.below(250) {
      plant.pass_second(if second % period == 0 { 0 } else { kw })
    }

    plant.run_until(plant.now + plant.luck.below(100))
  }
}
