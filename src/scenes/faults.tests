// Trips, lost flow and late starts, and the standbys that they bring.
import server/scenarios
import ../main { Plant, expect_session }

test "a trip after a loss of flow raises its own alarm, once until a reset" with scenarios {
  plant = Plant { capacities: [1000, 1000] }
  input = """
    report A 1 found_running
    report B 1 found_off
    demand 600
    flow_lost A
    tripped A
    tripped A
    flow_lost A
    report A 2 run_down
    report A 3 pump_stopped
    report A 4 valve_closed
    status
    reset A
    flow_lost A
    tripped A
    status
    """
  expected = """
    command A 1 check
    command B 1 check
    alarm flow_lost A
    command A 2 stop_chiller
    command B 2 open_valve
    standby B replaces A
    alarm tripped A
    command A 3 stop_pump
    command A 4 close_valve
    status A idle locked_out
    status B awaiting open_valve
    alarm tripped A
    status A idle locked_out
    status B awaiting open_valve
    command B 3 stop_chiller
    """
  expect_session(plant, input, expected, exit_code: 1)
}

test "after a second loss of flow, the question waits for its retry" with scenarios {
  plant = Plant { capacities: [1000] }
  input = """
    report A 1 found_off
    demand 800
    time 120
    report A 2 valve_open
    report A 3 pump_running
    time 121
    flow_lost A
    flow_lost A
    flow_lost A
    report A 5 flow_confirmed
    report A 6 flow_confirmed
    time 130.5
    status
    time 131
    flow_lost A
    report A 6 flow_confirmed
    status
    time 141
    report A 7 flow_confirmed
    """
  expected = """
    command A 1 check
    command A 2 open_valve
    command A 3 start_pump
    command A 4 confirm_flow
    command A 5 confirm_flow
    status A awaiting confirm_flow
    command A 6 confirm_flow
    status A awaiting confirm_flow
    command A 7 confirm_flow
    command A 8 start_chiller
    command A 9 stop_chiller
    """
  expect_session(plant, input, expected, exit_code: 1)
}

test "flow that keeps being lost doesn't hold up a check, or move a deadline" with scenarios {
  plant = Plant { capacities: [1000, 1000] }
  input = """
    flow_lost A
    report A 1 found_off
    flow_lost A
    report A 2 found_off
    flow_lost B
    flow_lost B
    report B 2 found_running
    status
    time 10
    report B 3 found_off
    demand 800
    time 130
    report A 3 valve_open
    report A 4 pump_running
    flow_lost A
    time 155
    flow_lost A
    time 160
    """
  expected = """
    command A 1 check
    command B 1 check
    command A 2 check
    command B 2 check
    status A idle
    status B awaiting check
    command B 3 check
    command A 3 open_valve
    command A 4 start_pump
    command A 5 confirm_flow
    command A 6 confirm_flow
    command A 6 confirm_flow
    alarm no_flow A
    command A 7 stop_chiller
    command B 4 open_valve
    standby B replaces A
    command B 5 stop_chiller
    """
  expect_session(plant, input, expected, exit_code: 1)
}

test "starts that are late together each get a different standby" with scenarios {
  plant = Plant { capacities: [1000, 1000, 1000, 1000] }
  input = """
    report A 1 found_off
    report B 1 found_off
    report C 1 found_off
    report D 1 found_off
    demand 1500
    time 120
    report A 2 valve_open
    report B 2 valve_open
    report B 3 pump_running
    report B 4 flow_confirmed
    time 180
    status
    """
  expected = """
    command A 1 check
    command B 1 check
    command C 1 check
    command D 1 check
    command A 2 open_valve
    command B 2 open_valve
    command A 3 start_pump
    command B 3 start_pump
    command B 4 confirm_flow
    command B 5 start_chiller
    alarm pump_not_running A
    command A 4 stop_chiller
    alarm chiller_not_running B
    command B 6 stop_chiller
    command C 2 open_valve
    standby C replaces A
    command D 2 open_valve
    standby D replaces B
    status A awaiting stop_chiller locked_out
    status B awaiting stop_chiller locked_out
    status C awaiting open_valve
    status D awaiting open_valve
    command C 3 stop_chiller
    command D 3 stop_chiller
    """
  expect_session(plant, input, expected, exit_code: 1)
}

test "a failed unit only goes without a standby while demand is within the stop threshold"
    with scenarios {
  plant = Plant { capacities: [1000, 1000, 1000], min_run: 900s }
  input = """
    report A 1 found_running
    report B 1 found_running
    report C 1 found_off
    demand 700
    time 300
    tripped A
    report A 2 run_down
    report A 3 pump_stopped
    report A 4 valve_closed
    demand 701
    reset A
    tripped B
    status
    """
  expected = """
    command A 1 check
    command B 1 check
    command C 1 check
    alarm tripped A
    command A 2 stop_chiller
    command A 3 stop_pump
    command A 4 close_valve
    alarm tripped B
    command B 2 stop_chiller
    command C 2 open_valve
    standby C replaces B
    status A idle
    status B awaiting stop_chiller locked_out
    status C awaiting open_valve
    command C 3 stop_chiller
    """
  expect_session(plant, input, expected, exit_code: 1)
}
