// The start gap and its queue. hold_ups.tests has those of a queue with input waiting.
import server/scenarios { start_command }
import ../main { Plant, all_off, expect_session, quick_plant, with_plant }
import ./helpers { chat, chatter, send }

test "chillers are switched on a gap apart, in the order that their flow was confirmed"
    with scenarios {
  plant = Plant { capacities: [1000, 1000, 1000], start_gap: 90s }
  input = """
    report A 1 found_off
    report B 1 found_off
    report C 1 found_off
    demand 2500
    time 120
    report A 2 valve_open
    report A 3 pump_running
    report A 4 flow_confirmed
    report C 2 valve_open
    report C 3 pump_running
    report C 4 flow_confirmed
    report B 2 valve_open
    report B 3 pump_running
    report B 4 flow_confirmed
    report A 5 chiller_running
    time 209.5
    status
    time 210
    report C 5 chiller_running
    time 299
    status
    time 300
    """
  expected = """
    command A 1 check
    command B 1 check
    command C 1 check
    command A 2 open_valve
    command B 2 open_valve
    command C 2 open_valve
    command A 3 start_pump
    command A 4 confirm_flow
    command A 5 start_chiller
    command C 3 start_pump
    command C 4 confirm_flow
    command B 3 start_pump
    command B 4 confirm_flow
    status A running
    status B queued
    status C queued
    command C 5 start_chiller
    status A running
    status B queued
    status C running
    command B 5 start_chiller
    command A 6 stop_chiller
    command B 6 stop_chiller
    command C 6 stop_chiller
    """
  expect_session(plant, input, expected, exit_code: 1)
}

test "with a gap of null, chillers are switched on together" with scenarios {
  plant = Plant { capacities: [1000, 1000], start_gap: none, writes_nulls: true }
  input = """
    report A 1 found_off
    report B 1 found_off
    demand 1500
    time 120
    report A 2 valve_open
    report A 3 pump_running
    report A 4 flow_confirmed
    report B 2 valve_open
    report B 3 pump_running
    report B 4 flow_confirmed
    status
    """
  expected = """
    command A 1 check
    command B 1 check
    command A 2 open_valve
    command B 2 open_valve
    command A 3 start_pump
    command A 4 confirm_flow
    command A 5 start_chiller
    command B 3 start_pump
    command B 4 confirm_flow
    command B 5 start_chiller
    status A awaiting start_chiller
    status B awaiting start_chiller
    command A 6 stop_chiller
    command B 6 stop_chiller
    """
  expect_session(plant, input, expected, exit_code: 1)
}

test "a retry neither begins a gap nor waits for one" with scenarios {
  plant = Plant { capacities: [1000, 1000, 1000], start_gap: 30s }
  input = """
    report A 1 found_off
    report B 1 found_off
    report C 1 found_off
    demand 2500
    time 120
    report B 2 valve_open
    report B 3 pump_running
    report B 4 flow_confirmed
    report A 2 valve_open
    report A 3 pump_running
    report A 4 flow_confirmed
    time 140
    status
    time 150
    report A 5 chiller_running
    report B 5 chiller_running
    time 170
    report C 2 valve_open
    time 180
    report C 3 pump_running
    report C 4 flow_confirmed
    status
    """
  expected = """
    command A 1 check
    command B 1 check
    command C 1 check
    command A 2 open_valve
    command B 2 open_valve
    command C 2 open_valve
    command B 3 start_pump
    command B 4 confirm_flow
    command B 5 start_chiller
    command A 3 start_pump
    command A 4 confirm_flow
    command B 5 start_chiller
    command C 2 open_valve
    status A queued
    status B awaiting start_chiller
    status C awaiting open_valve
    command B 5 start_chiller
    command C 2 open_valve
    command A 5 start_chiller
    command C 2 open_valve
    command C 3 start_pump
    command C 3 start_pump
    command C 4 confirm_flow
    command C 5 start_chiller
    status A running
    status B running
    status C awaiting start_chiller
    command A 6 stop_chiller
    command B 6 stop_chiller
    command C 6 stop_chiller
    """
  expect_session(plant, input, expected, exit_code: 1)
}

test "a jump of the clock switches on one chiller, and the next gap counts from there"
    with scenarios {
  plant = Plant { capacities: [1000, 1000, 1000], start_gap: 30s }
  input = """
    report A 1 found_off
    report B 1 found_off
    report C 1 found_off
    demand 2500
    time 120
    report A 2 valve_open
    report A 3 pump_running
    report A 4 flow_confirmed
    report B 2 valve_open
    report B 3 pump_running
    report B 4 flow_confirmed
    report C 2 valve_open
    report C 3 pump_running
    report C 4 flow_confirmed
    report A 5 chiller_running
    time 1000
    report B 5 chiller_running
    time 1029
    status
    time 1030
    """
  expected = """
    command A 1 check
    command B 1 check
    command C 1 check
    command A 2 open_valve
    command B 2 open_valve
    command C 2 open_valve
    command A 3 start_pump
    command A 4 confirm_flow
    command A 5 start_chiller
    command B 3 start_pump
    command B 4 confirm_flow
    command C 3 start_pump
    command C 4 confirm_flow
    command B 5 start_chiller
    status A running
    status B running
    status C queued
    command C 5 start_chiller
    command A 6 stop_chiller
    command B 6 stop_chiller
    command C 6 stop_chiller
    """
  expect_session(plant, input, expected, exit_code: 1)
}

test "a standby queues, and a unit that's found running begins no gap" with scenarios {
  plant = Plant { capacities: [1000, 1000, 1000], start_gap: 90s }
  input = """
    report A 1 found_running
    report B 1 found_off
    report C 1 found_off
    demand 1500
    time 120
    report B 2 valve_open
    report B 3 pump_running
    report B 4 flow_confirmed
    report B 5 chiller_running
    time 130
    tripped A
    report C 2 valve_open
    report C 3 pump_running
    report C 4 flow_confirmed
    report A 2 run_down
    report A 3 pump_stopped
    report A 4 valve_closed
    time 209
    status
    time 210
    """
  expected = """
    command A 1 check
    command B 1 check
    command C 1 check
    command B 2 open_valve
    command B 3 start_pump
    command B 4 confirm_flow
    command B 5 start_chiller
    alarm tripped A
    command A 2 stop_chiller
    command C 2 open_valve
    standby C replaces A
    command C 3 start_pump
    command C 4 confirm_flow
    command A 3 stop_pump
    command A 4 close_valve
    status A idle locked_out
    status B running
    status C queued
    command C 5 start_chiller
    command B 6 stop_chiller
    command C 6 stop_chiller
    """
  expect_session(plant, input, expected, exit_code: 1)
}

test "a relief queues, and the leaving unit waits for it" with scenarios {
  plant = Plant { capacities: [1000, 1000, 1000], start_gap: 600s }
  input = """
    report A 1 found_running
    report B 1 found_off
    report C 1 found_off
    demand 1500
    time 120
    report B 2 valve_open
    report B 3 pump_running
    report B 4 flow_confirmed
    report B 5 chiller_running
    time 300
    disable A
    report C 2 valve_open
    report C 3 pump_running
    report C 4 flow_confirmed
    time 719
    status
    time 720
    report C 5 chiller_running
    report A 2 run_down
    report A 3 pump_stopped
    report A 4 valve_closed
    """
  expected = """
    command A 1 check
    command B 1 check
    command C 1 check
    command B 2 open_valve
    command B 3 start_pump
    command B 4 confirm_flow
    command B 5 start_chiller
    command C 2 open_valve
    command C 3 start_pump
    command C 4 confirm_flow
    status A running disabled
    status B running
    status C queued
    command C 5 start_chiller
    command A 2 stop_chiller
    command A 3 stop_pump
    command A 4 close_valve
    out_of_service A
    command B 6 stop_chiller
    command C 6 stop_chiller
    """
  expect_session(plant, input, expected, exit_code: 1)
}

test "a queued unit that's disabled is switched on, and one that loses flow isn't" with scenarios {
  plant = Plant { capacities: [1000, 1000, 1000], start_gap: 30s }
  input = """
    report A 1 found_off
    report B 1 found_off
    report C 1 found_off
    demand 2500
    time 120
    report A 2 valve_open
    report A 3 pump_running
    report A 4 flow_confirmed
    report B 2 valve_open
    report B 3 pump_running
    report B 4 flow_confirmed
    report C 2 valve_open
    report C 3 pump_running
    report C 4 flow_confirmed
    report A 5 chiller_running
    disable C
    flow_lost B
    status
    report B 5 run_down
    report B 6 pump_stopped
    report B 7 valve_closed
    time 150
    """
  expected = """
    command A 1 check
    command B 1 check
    command C 1 check
    command A 2 open_valve
    command B 2 open_valve
    command C 2 open_valve
    command A 3 start_pump
    command A 4 confirm_flow
    command A 5 start_chiller
    command B 3 start_pump
    command B 4 confirm_flow
    command C 3 start_pump
    command C 4 confirm_flow
    alarm no_relief C
    alarm flow_lost B
    command B 5 stop_chiller
    alarm no_standby B
    alarm short_of_capacity
    status A running
    status B awaiting stop_chiller locked_out
    status C queued disabled
    command B 6 stop_pump
    command B 7 close_valve
    command C 5 start_chiller
    command A 6 stop_chiller
    command C 6 stop_chiller
    """
  expect_session(plant, input, expected, exit_code: 1)
}

test "quitting backs a queued unit out" with scenarios {
  plant = Plant { capacities: [1000, 1000], start_gap: 30s }
  input = """
    report A 1 found_off
    report B 1 found_off
    demand 1500
    time 120
    report A 2 valve_open
    report A 3 pump_running
    report A 4 flow_confirmed
    report B 2 valve_open
    report B 3 pump_running
    report B 4 flow_confirmed
    report A 5 chiller_running
    quit
    time 150
    report A 6 run_down
    report A 7 pump_stopped
    report A 8 valve_closed
    report B 5 run_down
    report B 6 pump_stopped
    report B 7 valve_closed
    """
  expected = """
    command A 1 check
    command B 1 check
    command A 2 open_valve
    command B 2 open_valve
    command A 3 start_pump
    command A 4 confirm_flow
    command A 5 start_chiller
    command B 3 start_pump
    command B 4 confirm_flow
    command A 6 stop_chiller
    command B 5 stop_chiller
    command A 6 stop_chiller
    command B 5 stop_chiller
    command A 7 stop_pump
    command A 8 close_valve
    command B 6 stop_pump
    command B 7 close_valve
    finished
    """
  expect_session(plant, input, expected, exit_code: 0)
}

test "on the real clock, a gap ends on time, whatever the input is doing" with scenarios {
  text = chatter[each(0..chatter.size)]
  plant = Plant { ..quick_plant, start_gap: 3s }
  with_plant(plant, () => {
    process = start_command("plant.json")
    send(process, "{all_off}demand 1500\n")
    expect chat(process, "", 2150ms) == ["command A 2 open_valve", "command B 2 open_valve"]
    flow = "report A 2 valve_open\nreport A 3 pump_running\nreport A 4 flow_confirmed\n"
    send(process, "{flow}{flow.replace("A", "B")}report A 5 chiller_running\n")
    expect chat(process, text, 2900ms).last() == "command B 4 confirm_flow"
    expect chat(process, text, 250ms) == ["command B 5 start_chiller"]
  })
}
