// Reading lines, and keeping the time by either clock.
import server/scenarios { becomes_true, run_command, start_command }
import ../main {
  Plant, all_off, checks, example_plant, expect_session, quick_plant, run_manually, with_plant,
}
import ./helpers { chat, chatter, output, send }

test "bad lines are reported and skipped" with scenarios {
  with_plant(example_plant, () => {
    input = "time 5\ntime 4\n\nreset Z\nhello\n{all_off}status\n"
    expect run_manually(input).stdout == checks + """
      error line 2: the time can't go back
      error line 4: no unit has that name
      error line 5: not a known message
      status A idle
      status B idle
      status C idle
      finished

      """
    expect run_command("plant.json", input: "time 5\n").stdout
      .contains("error line 1: the time can only be set with --manual-clock\n")
  })
}

test "a bad time, number or answer is refused with its reason" with scenarios {
  plant = Plant { capacities: [1000] }
  input = """
    # a comment

    time 5
    time 4
    time soon
    start A
    report A x found_off
    report A 1 stopped
    report A 1 found_off
    status
    """
  expected = """
    command A 1 check
    error line 4: the time can't go back
    error line 5: the time must be a number of seconds
    error line 6: not a known message
    error line 7: a command's number must be a whole number
    error line 8: not a known answer
    status A idle
    finished
    """
  expect_session(plant, input, expected, exit_code: 0)
}

test "a line of more than a MiB is skipped, and the next one is read" with scenarios {
  longest = "status".pad_end((1 << 20) - 1)
  with_plant(example_plant, () => {
    input = "{all_off}{longest}\n{longest} \n"
    expect run_manually("{input}{longest.repeat(3)}quit\nhello\n{longest}  ").stdout == checks + """
      status A idle
      status B idle
      status C idle
      error line 5: the line is too long
      error line 6: the line is too long
      error line 7: not a known message
      error line 8: the line is too long
      finished

      """
  })
}

test "a reading is rounded to whole kW, and one that's malformed is refused" with scenarios {
  plant = Plant { capacities: [1000, 1000] }
  input = """
    report A 1 found_running
    report B 1 found_off
    demand 900.49
    time 5000
    status
    demand 900.5
    demand .5
    demand 5.
    demand 1e3
    demand 4294967295.5
    time 5119
    status
    time 5120
    """
  expected = """
    command A 1 check
    command B 1 check
    status A running
    status B idle
    error line 7: demand must be a number of kW, from 0 to 4294967295
    error line 8: demand must be a number of kW, from 0 to 4294967295
    error line 9: demand must be a number of kW, from 0 to 4294967295
    error line 10: demand must be a number of kW, from 0 to 4294967295
    status A running
    status B idle
    command B 2 open_valve
    command A 2 stop_chiller
    command B 3 stop_chiller
    """
  expect_session(plant, input, expected, exit_code: 1)
}

test "readings with fractions end a dip, so the plant keeps running" with scenarios {
  found = "report A 1 found_running\nreport B 1 found_running\n"
  readings = "demand 0\ntime 5\ndemand 1612.5\ntime 10\ndemand 1598.2\n"
  expected = """
    command A 1 check
    command B 1 check
    status A running
    status B running
    command A 2 stop_chiller
    command B 2 stop_chiller
    """
  input = "{found}{readings}time 400\nstatus"
  expect_session(Plant { capacities: [1000, 1000] }, input, expected, exit_code: 1)
}

test "a manual clock stands still until it's set" with scenarios {
  with_plant(example_plant, () => {
    process = start_command("plant.json --manual-clock")
    expect process.wait_for_exit(1m) is none and process.stdout() == checks
    process.type_text("time 10\n")
    expect becomes_true(1s, () => process.stdout() == checks + checks)
  })
}

test "the real clock's timers keep going, whatever the input is doing" with scenarios {
  text = chatter[each(0..chatter.size)]
  with_plant(quick_plant, () => {
    process = start_command("plant.json")
    expect output(process) == checks
    send(process, "{all_off}demand 800\n")
    expect chat(process, text, 1900ms) == []
    expect chat(process, text, 250ms) == ["command A 2 open_valve"]

    // Each timer is seen not to have fired 0.1 s before it's due, and to have fired soon after.
    send(process, "\nreport A 2 valve_open\nreport A 3 pump_running\n")
    expect chat(process, text, 900ms) == ["command A 3 start_pump", "command A 4 confirm_flow"]
    expect chat(process, text, 250ms) == ["command A 4 confirm_flow"]
    expect chat(process, text, 250ms) == []
    expect chat(process, text, 250ms) == [
      "alarm no_flow A",
      "command A 5 stop_chiller",
      "command B 2 open_valve",
      "standby B replaces A",
    ]
  })
}
