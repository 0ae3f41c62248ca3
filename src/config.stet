// The plant operator's settings. A file that breaks a rule here is refused before any equipment is
// touched.
import json { Json }
import time

// Cooling, in whole kilowatts.
pub type Kw = u32

pub type Percent = Int where 1 <= it <= 100
pub type Wait = time.Seconds where it > 0s, "must be more than 0 seconds"
pub type Minimum = time.Seconds where it >= 0s, "can't be negative"

// A name is one word of a message.
pub type Name = Text where is_name(it), "must be made of letters, digits, - and _"

fn is_name(text: Str) -> Bool {
  not text.is_empty() and text.bytes.all(b => b.is_letter() or b.is_digit() or b is '-' | '_')
}

// One chiller, with its own valve and pump.
pub data UnitConfig {
  name: Name,
  capacity_kw: Kw,
  priority: Int = 0,  // Lower numbers start first and stop last.
  min_run_seconds: Minimum,
  min_rest_seconds: Minimum,
} where capacity_kw > 0, "capacity_kw must be more than 0"

// When to add, remove, rotate and switch on chillers. The distance between the two thresholds keeps
// a steady demand from starting a chiller that has just been stopped.
pub data StagingSettings {
  start_above_percent: Percent,
  start_delay_seconds: Wait,
  stop_below_percent: Percent,
  stop_delay_seconds: Wait,
  max_reading_age_seconds: Wait? = none,  // Without it, a reading holds until the next one.
  rotate_after_seconds: Wait? = none,     // Without it, nothing rotates.
  start_gap_seconds: Wait? = none,        // Without it, chillers may be switched on together.
}
  where stop_below_percent < start_above_percent,
    "stop_below_percent must be less than start_above_percent",
    (max_reading_age_seconds else 0s) < min(start_delay_seconds, stop_delay_seconds),
    "max_reading_age_seconds must be less than both delays"

// How long the equipment has to answer.
pub data Timeouts {
  retry_seconds: Wait,
  answer_seconds: Wait,
  flow_seconds: Wait,
  run_down_seconds: Wait,
}
  where retry_seconds < min(answer_seconds, min(flow_seconds, run_down_seconds)),
    "retry_seconds must be less than each timeout"

pub type Units = List<UnitConfig>
  where not it.is_empty() and has_distinct_names(it),
    "must list at least one unit, and no name twice"

fn has_distinct_names(units: [UnitConfig]) -> Bool {
  Set.of(units.map(unit => unit.name)).size == units.size
}

pub data Config { staging: StagingSettings, timeouts: Timeouts, units: Units }

pub Config is Json

pub fn parse(source: [u8]) -> Config { json.decode_strict<Config>(source) }
