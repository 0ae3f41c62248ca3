// The command line, the configuration, and what a run makes of the state that it finds.
import server/scenarios { CommandResult, run_command }
import ../main { Plant, expect_session, run_manually, with_plant, with_settings }

test "a bad command line or configuration exits with 2, and sends nothing" with scenarios {
  with_settings("[]", () => {
    expect run_command("x")
      == CommandResult { exit_code: 2, stderr: "chillers: \"x\": no such file or folder\n" }
    bad = run_command("plant.json")
    expect bad.exit_code == 2 and bad.stdout == "" and bad.stderr.contains("plant.json")
    expect run_command("").exit_code == 2
  })
}

test "an optional setting that's out of range is refused by its name" with scenarios {
  (plant, setting) = each(
    (
      Plant { capacities: [1000], start_delay: 120s, max_reading_age: 120s },
      "max_reading_age_seconds",
    ),
    (Plant { capacities: [1000, 1000], rotate_after: 0s }, "rotate_after_seconds"),
    (Plant { capacities: [1000, 1000], start_gap: 0s }, "start_gap_seconds"),
  )

  with_plant(plant, () => {
    refused = run_manually("")
    expect refused.exit_code == 2 and refused.stdout == "" and refused.stderr.contains(setting)
  })
}

test "a unit that's found partway is shut down, and a late check raises its alarm" with scenarios {
  plant = Plant { capacities: [1000, 1000], min_rest: 100s }
  input = """
    report A 1 found_partway
    time 59
    time 60
    status
    report B 1 found_off
    report A 2 run_down
    report A 3 pump_stopped
    report A 4 valve_closed
    demand 1500
    time 179
    status
    time 180
    """
  expected = """
    command A 1 check
    command B 1 check
    command A 2 stop_chiller
    command A 2 stop_chiller
    command B 1 check
    alarm no_answer B
    status A awaiting stop_chiller
    status B awaiting check
    command A 3 stop_pump
    command A 4 close_valve
    status A idle
    status B idle
    command A 5 open_valve
    command B 2 open_valve
    command A 6 stop_chiller
    command B 3 stop_chiller
    """
  expect_session(plant, input, expected, exit_code: 1)
}

test "a trip that's sent at startup locks a unit out" with scenarios {
  plant = Plant { capacities: [1000, 1000] }
  input = """
    tripped A
    report A 1 found_off
    report B 1 found_off
    report A 2 run_down
    report A 3 pump_stopped
    report A 4 valve_closed
    demand 500
    time 120
    status
    """
  expected = """
    command A 1 check
    command B 1 check
    alarm tripped A
    command A 2 stop_chiller
    command A 3 stop_pump
    command A 4 close_valve
    command B 2 open_valve
    status A idle locked_out
    status B awaiting open_valve
    command B 3 stop_chiller
    """
  expect_session(plant, input, expected, exit_code: 1)
}
