// Disabling a unit, and handing its duty over.
import server/scenarios
import ../main { Plant, expect_session }

test "a disabled unit stops once its relief runs, and stays off until it's enabled" with scenarios {
  plant = Plant { capacities: [1000, 1000] }
  input = """
    report A 1 found_running
    report B 1 found_off
    demand 800
    time 300
    disable A
    status
    report B 2 valve_open
    report B 3 pump_running
    report B 4 flow_confirmed
    report B 5 chiller_running
    report A 2 run_down
    report A 3 pump_stopped
    report A 4 valve_closed
    disable A
    demand 1500
    time 420
    reset A
    status
    enable A
    """
  expected = """
    command A 1 check
    command B 1 check
    command B 2 open_valve
    status A running disabled
    status B awaiting open_valve
    command B 3 start_pump
    command B 4 confirm_flow
    command B 5 start_chiller
    command A 2 stop_chiller
    command A 3 stop_pump
    command A 4 close_valve
    out_of_service A
    alarm short_of_capacity
    status A idle disabled
    status B running
    command A 5 open_valve
    cleared short_of_capacity
    command A 6 stop_chiller
    command B 6 stop_chiller
    """
  expect_session(plant, input, expected, exit_code: 1)
}

test "a disabled unit with too little relief waits for demand to fall" with scenarios {
  plant = Plant { capacities: [1000, 1000, 500] }
  input = """
    report A 1 found_running
    report B 1 found_running
    report C 1 found_off
    demand 1600
    time 300
    disable A
    report C 2 valve_open
    report C 3 pump_running
    report C 4 flow_confirmed
    report C 5 chiller_running
    demand 1351
    time 1000
    status
    demand 1350
    time 1299
    status
    time 1300
    """
  expected = """
    command A 1 check
    command B 1 check
    command C 1 check
    command C 2 open_valve
    alarm no_relief A
    command C 3 start_pump
    command C 4 confirm_flow
    command C 5 start_chiller
    status A running disabled
    status B running
    status C running
    status A running disabled
    status B running
    status C running
    command A 2 stop_chiller
    command B 2 stop_chiller
    command C 6 stop_chiller
    """
  expect_session(plant, input, expected, exit_code: 1)
}

test "a relief that fails gets a standby, and the leaving unit has its minimum run" with scenarios {
  plant = Plant { capacities: [1000, 1000, 1000], min_run: 900s }
  input = """
    report A 1 found_running
    report B 1 found_off
    report C 1 found_off
    demand 600
    time 300
    disable A
    report B 2 valve_open
    report B 3 pump_running
    time 330
    report B 5 run_down
    report B 6 pump_stopped
    report B 7 valve_closed
    report C 2 valve_open
    report C 3 pump_running
    report C 4 flow_confirmed
    report C 5 chiller_running
    time 899
    status
    time 900
    """
  expected = """
    command A 1 check
    command B 1 check
    command C 1 check
    command B 2 open_valve
    command B 3 start_pump
    command B 4 confirm_flow
    alarm no_flow B
    command B 5 stop_chiller
    command C 2 open_valve
    standby C replaces B
    command B 6 stop_pump
    command B 7 close_valve
    command C 3 start_pump
    command C 4 confirm_flow
    command C 5 start_chiller
    status A running disabled
    status B idle locked_out
    status C running
    command A 2 stop_chiller
    command C 6 stop_chiller
    """
  expect_session(plant, input, expected, exit_code: 1)
}

test "disabling is apart from a lockout, and is still reported after quitting" with scenarios {
  plant = Plant { capacities: [1000, 1000, 1000] }
  input = """
    disable A
    disable Z
    report A 1 found_off
    report B 1 found_running
    report C 1 found_running
    tripped A
    status
    enable A
    demand 1500
    time 300
    disable C
    disable B
    enable C
    status
    quit
    report C 2 run_down
    report C 3 pump_stopped
    report C 4 valve_closed
    report B 2 run_down
    report B 3 pump_stopped
    report B 4 valve_closed
    """
  expected = """
    command A 1 check
    command B 1 check
    command C 1 check
    error line 2: no unit has that name
    out_of_service A
    alarm tripped A
    status A idle locked_out disabled
    status B running
    status C running
    alarm no_relief C
    alarm no_relief B
    status A idle locked_out
    status B running disabled
    status C running
    command B 2 stop_chiller
    command C 2 stop_chiller
    command C 3 stop_pump
    command C 4 close_valve
    command B 3 stop_pump
    command B 4 close_valve
    out_of_service B
    finished
    """
  expect_session(plant, input, expected, exit_code: 0)
}

test "a handover's start and stop both wait for fresh readings" with scenarios {
  plant = Plant { capacities: [1000, 1000], max_reading_age: 100s }
  input = """
    report A 1 found_running
    report B 1 found_off
    demand 800
    time 400
    disable A
    time 500
    demand 800
    time 590
    demand 800
    time 620
    report B 2 valve_open
    report B 3 pump_running
    report B 4 flow_confirmed
    report B 5 chiller_running
    time 680
    demand 800
    time 770
    demand 800
    time 799
    status
    time 800
    """
  expected = """
    command A 1 check
    command B 1 check
    alarm no_reading
    cleared no_reading
    command B 2 open_valve
    command B 3 start_pump
    command B 4 confirm_flow
    command B 5 start_chiller
    status A running disabled
    status B running
    command A 2 stop_chiller
    command B 6 stop_chiller
    """
  expect_session(plant, input, expected, exit_code: 1)
}
