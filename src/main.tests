// Describes a plant, and runs the real main for it on a simulated machine. The tests that do so are
// in scenes/, in a file for each subject.
import server/scenarios { CommandResult, run_command }

// A plant's settings. The defaults are the example's delays and timeouts, with no minimum times and
// none of the optional settings.
pub data Plant {
  capacities: List<Int>,       // of A, B, C and D, in kW
  priorities: List<Int> = [],  // of the same units, if they have any
  min_run: Duration = 0s,
  min_rest: Duration = 0s,
  start_delay: Duration = 120s,
  stop_delay: Duration = 300s,
  retry: Duration = 10s,
  flow_timeout: Duration = 30s,
  max_reading_age: Duration? = none,
  rotate_after: Duration? = none,
  start_gap: Duration? = none,
  writes_nulls: Bool = false,  // Otherwise an optional setting that's none is left out.
}

// The same as example/plant.json.
pub const example_plant = Plant {
  capacities: [1000, 1000, 500],
  priorities: [0, 0, 1],
  min_run: 900s,
  min_rest: 600s,
  max_reading_age: 100s,
}

// The example's units, with times that suit the real clock.
pub const quick_plant = Plant {
  capacities: [1000, 1000, 500],
  priorities: [0, 0, 1],
  start_delay: 2s,
  stop_delay: 2s,
  retry: 1s,
  flow_timeout: 1500ms,
}

// This spells out each setting's name, so that the tests notice if the program's changes.
fn Plant.json(self) -> Text {
  var staging = "\"start_above_percent\": 90, \"stop_below_percent\": 70"
  times: List<(Str, Duration?)> = [
    ("start_delay_seconds", @start_delay),
    ("stop_delay_seconds", @stop_delay),
    ("max_reading_age_seconds", @max_reading_age),
    ("rotate_after_seconds", @rotate_after),
    ("start_gap_seconds", @start_gap),
  ]

  for (name, time) in times {
    if time is some(length) {
      staging.add(", \"{name}\": {length.float_seconds()}")
    } else if @writes_nulls {
      staging.add(", \"{name}\": null")
    }
  }

  units = List.filled_by(@capacities.size, at => @unit_json(at))
  """
    \{
      "staging": \{ {staging} },
      "timeouts": \{
        "retry_seconds": {@retry.float_seconds()},
        "answer_seconds": 60,
        "flow_seconds": {@flow_timeout.float_seconds()},
        "run_down_seconds": 240
      },
      "units": [{units.join(", ")}]
    }
    """
}

fn Plant.unit_json(self, at: Int) -> Text {
  name = ["A", "B", "C", "D"][at]
  priority = if @priorities.is_empty() { "" } else { "\"priority\": {@priorities[at]}," }
  """
    \{
      "name": "{name}", "capacity_kw": {@capacities[at]}, {priority}
      "min_run_seconds": {@min_run.float_seconds()}, "min_rest_seconds": {@min_rest.float_seconds()}
    }
    """
}

// Runs the scene on a machine that has the program, and this text in plant.json.
pub fn with_settings(text: Str, scene: fn()) {
  scenarios.run(main, autostart: false, files: [("plant.json", text.bytes)], scene)
}

pub fn with_plant(plant: Plant, scene: fn()) { with_settings(plant.json(), scene) }

pub fn run_manually(input: Str) -> CommandResult {
  run_command("plant.json --manual-clock", input: input)
}

// Runs a whole session on the manual clock. If the input ends while a chiller may be on, the
// output ends with its `stop_chiller`, and the exit code is 1.
pub fn expect_session(plant: Plant, input: Str, expected: Str, exit_code: u8) {
  with_plant(plant, () => {
    ended = run_manually("{input}\n")
    expect ended.stdout == "{expected}\n" and ended.exit_code == exit_code
  })
}

// How a run of three units begins, and two ways to answer.
pub const checks = "command A 1 check\ncommand B 1 check\ncommand C 1 check\n"
pub const all_off = "report A 1 found_off\nreport B 1 found_off\nreport C 1 found_off\n"
pub const a_is_running = "report A 1 found_running\nreport B 1 found_off\nreport C 1 found_off\n"
