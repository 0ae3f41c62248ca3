// A meter that falls silent.
import server/scenarios { start_command }
import ../main { Plant, checks, example_plant, expect_session, run_manually, with_plant }
import ./helpers { chat, expect_last_line, send }

test "a meter that dies during a dip leaves the chillers running, with an alarm" with scenarios {
  found = "report A 1 found_running\nreport B 1 found_running\nreport C 1 found_off\n"
  var readings = ""
  for second in 0..=900 by 60 { readings.add("time {second}\ndemand 1600\n") }
  with_plant(example_plant, () => {
    expect run_manually("{found}{readings}time 910\ndemand 0\ntime 1210\nstatus\n").stdout
      .starts_with("{checks}alarm no_reading\nstatus A running\nstatus B running\n")
  })
}

test "a meter is silent if it never starts, or if its lines are refused" with scenarios {
  plant = Plant { capacities: [1000, 1000], max_reading_age: 100s }
  input = """
    report A 1 found_off
    report B 1 found_off
    time 99.5
    status
    time 100
    time 110
    demand 800
    time 200
    demand -1
    time 210
    demand 800
    time 300
    demand 800
    time 329
    status
    time 330
    """
  expected = """
    command A 1 check
    command B 1 check
    status A idle
    status B idle
    alarm no_reading
    cleared no_reading
    error line 9: demand must be a number of kW, from 0 to 4294967295
    alarm no_reading
    cleared no_reading
    status A idle
    status B idle
    command A 2 open_valve
    command A 3 stop_chiller
    """
  expect_session(plant, input, expected, exit_code: 1)
}

test "after a silence, the stop delay begins afresh" with scenarios {
  plant = Plant { capacities: [1000, 1000], max_reading_age: 100s }
  input = """
    report A 1 found_running
    report B 1 found_running
    demand 1600
    time 50
    demand 0
    time 400
    status
    time 900
    time 1000
    demand 600
    time 1090
    demand 600
    time 1180
    demand 600
    time 1270
    demand 600
    time 1299
    status
    time 1300
    status
    """
  expected = """
    command A 1 check
    command B 1 check
    alarm no_reading
    status A running
    status B running
    cleared no_reading
    status A running
    status B running
    command B 2 stop_chiller
    status A running
    status B awaiting stop_chiller
    command A 2 stop_chiller
    """
  expect_session(plant, input, expected, exit_code: 1)
}

test "a unit that fails while the meter is silent gets a standby or an alarm" with scenarios {
  plant = Plant { capacities: [1000, 1000, 1000], max_reading_age: 100s }
  input = """
    report A 1 found_running
    report B 1 found_running
    report C 1 found_off
    demand 100
    time 500
    tripped A
    report A 2 run_down
    report C 2 valve_open
    flow_lost B
    status
    """
  expected = """
    command A 1 check
    command B 1 check
    command C 1 check
    alarm no_reading
    alarm tripped A
    command A 2 stop_chiller
    command C 2 open_valve
    standby C replaces A
    command A 3 stop_pump
    command C 3 start_pump
    alarm flow_lost B
    command B 2 stop_chiller
    alarm no_standby B
    status A awaiting stop_pump locked_out
    status B awaiting stop_chiller locked_out
    status C awaiting start_pump
    command C 4 stop_chiller
    """
  expect_session(plant, input, expected, exit_code: 1)
}

test "on the real clock, skipped lines don't put off a silent meter's alarm" with scenarios {
  text = each("", "\n", "# alive\n", "demand -1\n", "tripped Z\n", "#")
  plant = Plant { capacities: [1000], max_reading_age: 2s }
  with_plant(plant, () => {
    process = start_command("plant.json")
    send(process, "report A 1 found_running\ndemand 800\n")
    expect chat(process, text, 1900ms) == []
    expect chat(process, text, 250ms) == ["alarm no_reading"]
    expect chat(process, text, 3s) == []
    send(process, "\ndemand 800\n")
    expect_last_line(process, "cleared no_reading")
  })
}
