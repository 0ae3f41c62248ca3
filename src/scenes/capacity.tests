// Having enough units on duty, and the alarms for a shortage and for unmet demand.
import server/scenarios
import ../main { Plant, expect_session }

test "a small unit that ranks first starts with the large one, and stops after its minimum run"
    with scenarios {
  plant = Plant { capacities: [1000, 500], priorities: [0, -1], min_run: 600s }
  input = """
    report A 1 found_off
    report B 1 found_off
    demand 600
    time 120
    report A 2 valve_open
    report A 3 pump_running
    report A 4 flow_confirmed
    report A 5 chiller_running
    report B 2 valve_open
    report B 3 pump_running
    report B 4 flow_confirmed
    report B 5 chiller_running
    time 719
    status
    time 720
    """
  expected = """
    command A 1 check
    command B 1 check
    command B 2 open_valve
    command A 2 open_valve
    command A 3 start_pump
    command A 4 confirm_flow
    command A 5 start_chiller
    command B 3 start_pump
    command B 4 confirm_flow
    command B 5 start_chiller
    status A running
    status B running
    command B 6 stop_chiller
    command A 6 stop_chiller
    """
  expect_session(plant, input, expected, exit_code: 1)
}

test "a shortage is only cleared by a load that's carried, or a unit that can start"
    with scenarios {
  plant = Plant { capacities: [1000, 1000] }
  input = """
    report A 1 found_running
    report B 1 found_off
    tripped B
    demand 1500
    time 120
    time 990
    demand 0
    time 1000
    demand 1500
    time 2000
    demand 900
    time 2299
    status
    time 2300
    demand 1500
    time 2420
    time 2490
    demand 0
    time 2500
    demand 1500
    status
    reset B
    time 2619
    status
    time 2620
    """
  expected = """
    command A 1 check
    command B 1 check
    alarm tripped B
    alarm short_of_capacity
    status A running
    status B idle locked_out
    cleared short_of_capacity
    alarm short_of_capacity
    status A running
    status B idle locked_out
    cleared short_of_capacity
    status A running
    status B idle
    command B 2 open_valve
    command A 2 stop_chiller
    command B 3 stop_chiller
    """
  expect_session(plant, input, expected, exit_code: 1)
}

test "after a silence, a start delay of low readings doesn't clear a shortage" with scenarios {
  plant = Plant { capacities: [1000], max_reading_age: 100s }
  input = """
    report A 1 found_running
    demand 2000
    time 90
    demand 2000
    time 120
    time 190
    time 200
    demand 500
    time 290
    demand 500
    time 319
    status
    time 320
    quit
    report A 2 run_down
    report A 3 pump_stopped
    time 329
    report A 4 valve_closed
    """
  expected = """
    command A 1 check
    alarm short_of_capacity
    alarm no_reading
    cleared no_reading
    status A running
    command A 2 stop_chiller
    command A 3 stop_pump
    command A 4 close_valve
    finished
    """
  expect_session(plant, input, expected, exit_code: 0)
}

test "demand that's mostly unmet raises an alarm, until the tally is back at 0" with scenarios {
  plant = Plant { capacities: [1000, 1000] }
  input = """
    report A 1 found_running
    report B 1 found_off
    demand 1500
    time 110
    demand 0
    time 120
    demand 1500
    time 230
    demand 0
    time 240
    demand 1500
    time 350
    demand 0
    time 360
    demand 1500
    time 470
    demand 0
    time 480
    demand 1500
    time 590
    demand 0
    time 600
    demand 1500
    time 699.5
    status
    time 700
    time 710
    demand 900
    time 1309.5
    status
    time 1310
    """
  expected = """
    command A 1 check
    command B 1 check
    status A running
    status B idle
    alarm unmet_demand
    status A running
    status B idle
    cleared unmet_demand
    command A 2 stop_chiller
    """
  expect_session(plant, input, expected, exit_code: 1)
}

test "the tally of unmet demand stands still from the moment that a reading expires"
    with scenarios {
  plant = Plant { capacities: [1000], max_reading_age: 115s }
  input = """
    report A 1 found_off
    demand 800
    time 110
    demand 0
    time 120
    demand 800
    time 230
    demand 0
    time 240
    demand 800
    time 350
    demand 0
    time 360
    demand 800
    time 470
    demand 0
    time 480
    demand 800
    time 5000
    demand 800
    time 5084
    status
    time 5085
    demand 800
    time 5120
    """
  expected = """
    command A 1 check
    alarm no_reading
    cleared no_reading
    status A idle
    alarm unmet_demand
    command A 2 open_valve
    command A 3 stop_chiller
    """
  expect_session(plant, input, expected, exit_code: 1)
}

test "demand isn't unmet if it's within the whole capacity, or a unit has just started"
    with scenarios {
  plant = Plant { capacities: [1000, 1000] }
  input = """
    report A 1 found_running
    report B 1 found_off
    demand 1000
    time 110
    demand 900
    time 120
    demand 1000
    time 230
    demand 900
    time 240
    demand 1000
    time 350
    demand 900
    time 360
    demand 1000
    time 470
    demand 900
    time 480
    demand 1000
    time 590
    demand 900
    time 600
    demand 1000
    time 710
    demand 900
    time 720
    demand 1000
    time 830
    demand 900
    time 840
    demand 1000
    status
    demand 1500
    time 9000
    status
    """
  expected = """
    command A 1 check
    command B 1 check
    status A running
    status B idle
    command B 2 open_valve
    status A running
    status B awaiting open_valve
    command A 2 stop_chiller
    command B 3 stop_chiller
    """
  expect_session(plant, input, expected, exit_code: 1)
}
