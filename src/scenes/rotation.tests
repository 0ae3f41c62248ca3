// Twins that take turns.
import tasks
import server/scenarios { start_command }
import ../main { Plant, expect_session, with_plant }

// A and B are twins that rotate, and the small unit C ranks before them.
const twins_behind_small_unit = Plant {
  capacities: [1000, 1000, 500],
  priorities: [0, 0, -1],
  rotate_after: 3600s,
}

test "twins take turns under a steady load" with scenarios {
  plant = Plant { capacities: [1000, 1000, 500], min_rest: 600s, rotate_after: 3600s }
  input = """
    report A 1 found_running
    report B 1 found_off
    report C 1 found_off
    demand 800
    time 3599
    status
    time 3600
    status
    report B 2 valve_open
    report B 3 pump_running
    report B 4 flow_confirmed
    report B 5 chiller_running
    report A 2 run_down
    report A 3 pump_stopped
    report A 4 valve_closed
    time 10799
    status
    time 10800
    """
  expected = """
    command A 1 check
    command B 1 check
    command C 1 check
    status A running
    status B idle
    status C idle
    command B 2 open_valve
    rotating A
    status A running rotating
    status B awaiting open_valve
    status C idle
    command B 3 start_pump
    command B 4 confirm_flow
    command B 5 start_chiller
    command A 2 stop_chiller
    command A 3 stop_pump
    command A 4 close_valve
    status A idle
    status B running
    status C idle
    command A 5 open_valve
    rotating B
    command A 6 stop_chiller
    command B 6 stop_chiller
    """
  expect_session(plant, input, expected, exit_code: 1)
}

test "a rotation starts the twin, and not a small unit that ranks first" with scenarios {
  input = """
    report A 1 found_running
    report B 1 found_off
    report C 1 found_off
    demand 600
    time 3600
    report B 2 valve_open
    report B 3 pump_running
    report B 4 flow_confirmed
    report B 5 chiller_running
    report A 2 run_down
    report A 3 pump_stopped
    report A 4 valve_closed
    status
    """
  expected = """
    command A 1 check
    command B 1 check
    command C 1 check
    command B 2 open_valve
    rotating A
    command B 3 start_pump
    command B 4 confirm_flow
    command B 5 start_chiller
    command A 2 stop_chiller
    command A 3 stop_pump
    command A 4 close_valve
    status A idle
    status B running
    status C idle
    command B 6 stop_chiller
    """
  expect_session(twins_behind_small_unit, input, expected, exit_code: 1)
}

test "a rotating unit's twin is preferred, but a disabled unit's isn't" with scenarios {
  input = """
    report A 1 found_running
    report B 1 found_off
    report C 1 found_off
    demand 400
    time 3600
    report B 2 valve_open
    report B 3 pump_running
    report B 4 flow_confirmed
    report B 5 chiller_running
    report A 2 run_down
    report A 3 pump_stopped
    report A 4 valve_closed
    time 4000
    disable B
    status
    """
  expected = """
    command A 1 check
    command B 1 check
    command C 1 check
    command B 2 open_valve
    rotating A
    command B 3 start_pump
    command B 4 confirm_flow
    command B 5 start_chiller
    command A 2 stop_chiller
    command A 3 stop_pump
    command A 4 close_valve
    command C 2 open_valve
    status A idle
    status B running disabled
    status C awaiting open_valve
    command B 6 stop_chiller
    command C 3 stop_chiller
    """
  expect_session(twins_behind_small_unit, input, expected, exit_code: 1)
}

test "a standby is picked by the usual ranking, even during a rotation" with scenarios {
  plant = Plant { capacities: [1000, 1000, 500, 1000], rotate_after: 3600s }
  input = """
    report A 1 found_running
    report B 1 found_off
    report C 1 found_off
    report D 1 found_off
    demand 400
    time 3600
    tripped B
    """
  expected = """
    command A 1 check
    command B 1 check
    command C 1 check
    command D 1 check
    command B 2 open_valve
    rotating A
    alarm tripped B
    command B 3 stop_chiller
    command C 2 open_valve
    standby C replaces B
    command A 2 stop_chiller
    command C 3 stop_chiller
    """
  expect_session(plant, input, expected, exit_code: 1)
}

test "a rotation whose relief fails is cancelled, and begins again after a reset" with scenarios {
  plant = Plant { capacities: [1000, 1000], rotate_after: 3600s }
  input = """
    report A 1 found_running
    report B 1 found_off
    demand 600
    time 3600
    time 3660
    report B 3 run_down
    report B 4 pump_stopped
    report B 5 valve_closed
    time 9000
    status
    reset B
    disable A
    status
    """
  expected = """
    command A 1 check
    command B 1 check
    command B 2 open_valve
    rotating A
    alarm valve_not_open B
    command B 3 stop_chiller
    alarm no_standby B
    rotation_cancelled A
    command B 4 stop_pump
    command B 5 close_valve
    status A running
    status B idle locked_out
    command B 6 open_valve
    rotating A
    status A running disabled
    status B awaiting open_valve
    command A 2 stop_chiller
    command B 7 stop_chiller
    """
  expect_session(plant, input, expected, exit_code: 1)
}

test "a cancelled rotation's unit counts again, so another's relief is enough" with scenarios {
  plant = Plant { capacities: [1000, 1000, 1000, 1000], rotate_after: 3600s }
  input = """
    report A 1 found_off
    report B 1 found_running
    report C 1 found_running
    report D 1 found_off
    disable A
    demand 1600
    time 3600
    disable B
    tripped D
    """
  expected = """
    command A 1 check
    command B 1 check
    command C 1 check
    command D 1 check
    out_of_service A
    command D 2 open_valve
    rotating C
    rotation_cancelled C
    alarm tripped D
    command D 3 stop_chiller
    alarm no_standby D
    alarm no_relief B
    command B 2 stop_chiller
    command C 2 stop_chiller
    """
  expect_session(plant, input, expected, exit_code: 1)
}

test "enabling a unit doesn't end its rotation" with scenarios {
  plant = Plant { capacities: [1000, 1000, 1000], rotate_after: 3600s }
  input = """
    report A 1 found_running
    report B 1 found_running
    report C 1 found_off
    demand 1500
    time 3600
    enable B
    status
    demand 900
    time 3610
    report C 2 valve_open
    report C 3 pump_running
    report C 4 flow_confirmed
    report C 5 chiller_running
    report B 2 run_down
    report B 3 pump_stopped
    report B 4 valve_closed
    status
    """
  expected = """
    command A 1 check
    command B 1 check
    command C 1 check
    command C 2 open_valve
    rotating B
    status A running
    status B running rotating
    status C awaiting open_valve
    command C 2 open_valve
    command C 3 start_pump
    command C 4 confirm_flow
    command C 5 start_chiller
    command B 2 stop_chiller
    command B 3 stop_pump
    command B 4 close_valve
    status A running
    status B idle
    status C running
    command A 2 stop_chiller
    command C 6 stop_chiller
    """
  expect_session(plant, input, expected, exit_code: 1)
}

test "each input begins one rotation at most, however the lines arrive" with scenarios {
  input = """
    report A 1 found_running
    report B 1 found_running
    report C 1 found_running
    report D 1 found_off
    demand 1600
    time 3600
    status
    """
  expected = """
    command A 1 check
    command B 1 check
    command C 1 check
    command D 1 check
    command C 2 stop_chiller
    rotating C
    status A running
    status B running
    status C awaiting stop_chiller
    status D idle
    command D 2 open_valve
    rotating B

    """
  pause = each(0s, 1s)
  plant = Plant { capacities: [1000, 1000, 1000, 1000], rotate_after: 3600s }
  with_plant(plant, () => {
    process = start_command("plant.json --manual-clock")
    for line in input.lines() {
      process.type_text("{line}\n")
      if pause > 0s { _ = tasks.sleep(pause) }
    }

    expect process.wait_for_exit(1s) is none and process.stdout() == expected
  })
}
