// Shutting down: by `quit`, by a signal, and when the channel closes.
import tasks
import unix
import server/scenarios { CommandResult, start_command }
import ../main {
  Plant, a_is_running, all_off, checks, example_plant, expect_session, run_manually, with_plant,
}
import ./helpers { expect_last_line, output, send }

test "quitting shuts a unit down in order, and nothing is read afterward" with scenarios {
  answers = "report A 2 run_down\nreport A 3 pump_stopped\r\nreport A 4 valve_closed\nstatus\n"
  commands = "command A 2 stop_chiller\ncommand A 3 stop_pump\ncommand A 4 close_valve\n"
  with_plant(example_plant, () => {
    expect run_manually("{a_is_running}quit\n{answers}")
      == CommandResult { stdout: "{checks}{commands}finished\n" }
  })
}

test "each late step of a stop raises its alarm, and is retried until it's answered"
    with scenarios {
  plant = Plant { capacities: [1000] }
  input = """
    report A 1 found_running
    quit
    time 240
    report A 1 run_down
    time 250
    report A 2 run_down
    time 310
    report A 3 pump_stopped
    time 370
    status
    report A 4 valve_closed
    status
    """
  expected = """
    command A 1 check
    command A 2 stop_chiller
    alarm not_run_down A
    command A 2 stop_chiller
    command A 2 stop_chiller
    command A 3 stop_pump
    alarm pump_not_stopped A
    command A 3 stop_pump
    command A 4 close_valve
    alarm valve_not_closed A
    command A 4 close_valve
    status A awaiting close_valve
    finished
    """
  expect_session(plant, input, expected, exit_code: 0)
}

test "signals, however many, wait for the chiller to run down" with scenarios {
  signal = each(unix.SignalKind.term, :int, :hup, :quit)
  with_plant(example_plant, () => {
    process = start_command("plant.json")
    send(process, "{a_is_running}status\n")
    expect_last_line(process, "status C idle")
    for _ in 0..3 {
      process.signal(signal)
      expect process.wait_for_exit(100s) is none
    }

    expect output(process).count("command A 2 stop_chiller\n") == 30
    expect process.stdout().count("alarm not_run_down A\n") == 1
    expect not process.stdout().contains("stop_pump")

    // A message may arrive in pieces.
    send(process, "report A 2 run_")
    _ = tasks.sleep(1s)
    send(process, "down\nreport A 3 pump_stopped\nreport A 4 valve_closed\n")
    expect process.wait_for_exit(1s) == 0
    expect_last_line(process, "finished")
  })
}

test "when the input ends, chillers are stopped and their pumps are left on" with scenarios {
  with_plant(example_plant, () => {
    expect run_manually(a_is_running.trim()) == CommandResult {
      exit_code: 1,
      stdout: "{checks}command A 2 stop_chiller\n",
      stderr: "chillers: the input has ended, so equipment may have been left on\n",
    }

    expect run_manually(all_off) == CommandResult { stdout: "{checks}finished\n" }
  })
}

test "it exits with 1 if its commands can't be sent" with scenarios {
  with_plant(example_plant, () => {
    process = start_command("plant.json")
    process.close_output()
    expect process.wait_for_exit(1m) == 1 and process.stderr().contains("commands can't be sent")
  })
}
