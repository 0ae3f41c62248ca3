// What kind of plant is played, and the settings that are drawn for it.
import random
import ../config { Config, StagingSettings, Timeouts, UnitConfig }

pub type Design = usual | drawn
pub type Timing = manual_clock | real_clock

pub data Setup {
  design: Design,
  timing: Timing,
  rotates: Bool = false,
  has_gap: Bool = false,
  is_serviced: Bool = false,  // The operator disables and enables units.
}

// Makes a test run with each design, on each clock.
pub fn each_setup() -> Setup { Setup { design: each(Design.all), timing: each(Timing.all) } }

pub fn Setup.draw_settings(self, edit rng: random.Rng) -> Config {
  var settings = if @design is :usual { usual_settings() } else { random_settings(edit rng) }

  // Readings expire in about half of the plants. A sound meter sends one each second.
  delay = min(settings.staging.start_delay_seconds, settings.staging.stop_delay_seconds).seconds()
  if delay > 2 and rng.below(2) == 0 {
    settings.staging.max_reading_age_seconds = (2 + rng.below(delay - 2)) * 1s
  }

  // Most units of a plant that rotates have a twin.
  if @rotates {
    settings.staging.rotate_after_seconds = (1 + rng.below(60)) * 1s
    for at in 1..settings.units.size {
      twin = copy settings.units[rng.below(at)]
      if rng.below(3) == 0 { continue }
      settings.units[at].capacity_kw = twin.capacity_kw
      settings.units[at].priority = twin.priority
    }
  }

  if @has_gap {
    settings.staging.start_gap_seconds = (1 + rng.below(60)) * 500ms
  }

  settings
}

const capacities = [1000, 700, 400]

// Each unit's name is its position.
fn usual_settings() -> Config {
  Config {
    staging: StagingSettings {
      start_above_percent: 90,
      start_delay_seconds: 12s,
      stop_below_percent: 70,
      stop_delay_seconds: 20s,
    },
    timeouts: Timeouts {
      retry_seconds: 2s,
      answer_seconds: 12s,
      flow_seconds: 9s,
      run_down_seconds: 15s,
    },
    units: List.filled_by(3, at => UnitConfig {
      name: "{at}",
      capacity_kw: u32(capacities[at]),
      min_run_seconds: 40s,
      min_rest_seconds: 30s,
    }),
  }
}

// Returns a plant of one to five units. Ties are common, and so are minimum times of 0.
pub fn random_settings(edit rng: random.Rng) -> Config {
  start_percent = 2 + rng.below(99)
  retry = (1 + rng.below(3)) * 1s
  Config {
    staging: StagingSettings {
      start_above_percent: start_percent,
      start_delay_seconds: (1 + rng.below(25)) * 1s,
      stop_below_percent: 1 + rng.below(start_percent - 1),
      stop_delay_seconds: (1 + rng.below(25)) * 1s,
    },
    timeouts: Timeouts {
      retry_seconds: retry,
      answer_seconds: retry + (1 + rng.below(15)) * 1s,
      flow_seconds: retry + (1 + rng.below(15)) * 1s,
      run_down_seconds: retry + (1 + rng.below(15)) * 1s,
    },
    units: List.filled_by(1 + rng.below(5), at => UnitConfig {
      name: "{at}",
      capacity_kw: u32(100 + 300 * rng.below(5)),
      priority: rng.below(3) - 1,
      min_run_seconds: max(rng.below(80) - 20, 0) * 1s,
      min_rest_seconds: max(rng.below(60) - 15, 0) * 1s,
    }),
  }
}
