// Reports that were meant for an earlier run.
import tasks
import server/scenarios { start_command }
import ../main { example_plant, quick_plant, with_plant }
import ./helpers { answer_new_commands, answers, number_of, without_number }

test "a report that was meant for an earlier run doesn't stop a pump" with scenarios {
  with_plant(example_plant, () => {
    earlier = start_command("plant.json")
    earlier.type_text("report A {number_of(earlier, "check")} found_running\nquit\n")
    held_up = "report A {number_of(earlier, "stop_chiller")} run_down\n"
    earlier.signal(:kill)

    // The chiller has been switched on again by the time that the report arrives.
    later = start_command("plant.json")
    later.type_text("report A {number_of(later, "check")} found_running\nquit\n{held_up}")
    expect later.wait_for_exit(1s) is none
    expect later.stdout().contains("stop_chiller") and not later.stdout().contains("stop_pump")
  })
}

data Run { rounds: List<List<Text>> = [], reports: Text = "" }

// Takes every unit up and then down again, a step in each round, and types the noise before each
// step. Returns what the supervisor sent in each round, and all the answers that it was given.
fn play_run(found: Str, noise: Str) -> Run {
  process = start_command("plant.json")
  var run = Run {}, seen = 0
  for round in 0..20 {
    process.type_text(noise + if round < 15 { "demand 2000\n" } else { "quit\n" })
    _ = tasks.sleep(300ms)
    sent = answer_new_commands(process, edit seen, found)
    run.rounds.push(sent.lines().map(line => without_number(line)))
    run.reports.add(answers(sent, found))
  }

  expect process.exit_code() == 0 and run.reports.count("valve_closed") >= 3
  run
}

const findings: [Str] = ["found_off", "found_running", "found_partway"]

test "no report to an earlier run changes anything that a later one does" with scenarios {
  found_earlier = findings[each(0..3)]
  found_later = findings[each(0..3)]
  with_plant(quick_plant, () => {
    earlier = play_run(found_earlier, "")
    expect play_run(found_later, earlier.reports).rounds == play_run(found_later, "").rounds
  })
}
