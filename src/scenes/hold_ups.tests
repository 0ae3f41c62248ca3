// A supervisor on the real clock that's paused while its input goes on arriving.
import sim
import tasks
import server/scenarios { HostProcess, start_command }
import ../main { Plant, a_is_running, all_off, checks, quick_plant, with_plant }
import ./helpers { answer_new_commands, chat, chatter, output, send, without_number }

test "a spike doesn't start a chiller because the supervisor was paused" with scenarios {
  with_plant(quick_plant, () => {
    process = start_command("plant.json")
    send(process, "{a_is_running}demand 2000\n")
    _ = tasks.sleep(100ms)
    process.signal(:stop)
    send(process, "demand 2001\ndemand 800\n")
    _ = tasks.sleep(1m)
    process.signal(:cont)
    _ = tasks.sleep(10s)
    expect output(process) == checks
  })
}

test "a pause counts as a second, and then the timers carry on" with scenarios {
  with_plant(quick_plant, () => {
    process = start_command("plant.json")
    send(process, "{a_is_running}demand 1000\n")
    expect chat(process, "", 500ms) == []
    process.signal(:stop)
    _ = tasks.sleep(1m)
    process.signal(:cont)
    expect chat(process, "", 400ms) == []
    expect chat(process, "", 350ms) == ["command B 2 open_valve"]
  })
}

type Tenths = Int where 1 <= it <= 50
data HoldUp { after: Tenths, length: Tenths }

// Demand is 800 kW, apart from a spike and a dip of half a second in every six seconds.
fn swinging_demand(tenth: Int) -> Int {
  match tenth % 60 {
    0..=4 => 2400
    30..=34 => 0
    else => 800
  }
}

// Returns each thing that the supervisor says, without the commands' numbers or any repeats.
fn play_hold_ups(hold_ups: [HoldUp]) -> List<Text> {
  process = start_command("plant.json")
  var tenth = 0, seen = 0

  // The plant carries on, whether or not the supervisor is there to hear it.
  for hold_up in hold_ups {
    for step in 0..hold_up.after + hold_up.length {
      if step == hold_up.after { process.signal(:stop) }
      process.type_text("demand {swinging_demand(tenth)}\n")
      _ = answer_new_commands(process, edit seen, "found_off")
      _ = tasks.sleep(100ms)
      tenth += 1
    }

    process.signal(:cont)
  }

  for _ in 0..40 {
    process.type_text("demand 800\n")
    _ = answer_new_commands(process, edit seen, "found_off")
    _ = tasks.sleep(100ms)
  }

  Set.of(process.stdout().lines().map(line => without_number(line))).keys()
}

const all_checks: List<Text> = ["A check", "B check", "C check"]
const start_of_a: List<Text> = ["A open_valve", "A start_pump", "A confirm_flow", "A start_chiller"]

test "however it's held up, no brief swing lasts and no prompt answer is late" (
  hold_ups: [HoldUp; 6],
) with scenarios {
  // All that it does is to start the one unit that's needed, and to warn if that's long put off.
  with_plant(quick_plant, () => {
    expect play_hold_ups(hold_ups).filter(line => not line.ends_with(" unmet_demand"))
      == all_checks + start_of_a
  })
}

test "hold-ups that keep putting off a start bring the alarm for unmet demand" with scenarios {
  hold_ups = [(1, 45), (8, 44), (8, 44), (8, 44), (8, 9), (8, 44)].map(((after, length)) => HoldUp {
    after,
    length,
  })

  with_plant(quick_plant, () => {
    expect play_hold_ups(hold_ups) == all_checks + ["alarm unmet_demand"] + start_of_a
  })
}

// Runs the scene on the real clock, just after A has been switched on, with B queued for a second.
fn with_b_queued(scene: fn(HostProcess)) {
  // A simulated read that's late can't be told from input that hadn't arrived yet. A real one
  // returns what's waiting at once, which test/waiting_fault.py relies on.
  sim.set_max_delay(0ms)
  plant = Plant { ..quick_plant, start_gap: 1s }
  with_plant(plant, () => {
    process = start_command("plant.json")
    send(process, "{all_off}demand 1700\n")
    _ = chat(process, "", 2150ms)
    flow = "report A 2 valve_open\nreport A 3 pump_running\nreport A 4 flow_confirmed\n"
    send(process, "{flow}{flow.replace("A", "B")}report A 5 chiller_running\n")
    expect chat(process, "", 50ms).last() == "command B 4 confirm_flow"
    scene(process)
  })
}

test "after a pause, a queued unit isn't switched on while its fault is waiting" with scenarios {
  fault = each("flow_lost B", "tripped B", "quit")
  with_b_queued(process => {
    process.signal(:stop)
    send(process, "demand 1700\n{fault}\n")
    _ = tasks.sleep(1600ms)
    process.signal(:cont)
    expect chat(process, "", 50ms).filter(line => line.starts_with("command B"))
      == ["command B 5 stop_chiller"]
  })
}

type Ending = no_fault | flow_lost | tripped | quit | signal | closed_input
type ChatterIndex = Int where 0 <= it < chatter.size
type TenthOfGap = Int where 0 <= it <= 8
type Padding = Int where 0 <= it <= 1_000_000

test "after any hold-up, a queued unit is switched on just if nothing that waits is a fault" (
  begins: TenthOfGap,
  length: Tenths,
  lines: [ChatterIndex; 4],
  padding: Padding,
  ending: Ending,
) with scenarios {
  with_b_queued(process => {
    _ = tasks.sleep(begins * 100ms)
    process.signal(:stop)
    for line in lines { send(process, chatter[line]) }
    process.type_text("{" ".repeat(padding)}\n")
    match ending {
      :no_fault => {}
      :flow_lost | :tripped => send(process, "{ending.name} B\n")
      :quit => send(process, "quit\n")
      :signal => process.signal(:term)
      :closed_input => process.close_input()
    }

    _ = tasks.sleep(1s + length * 100ms)
    process.signal(:cont)
    _ = tasks.sleep(50ms)
    action = if ending is :no_fault { "start_chiller" } else { "stop_chiller" }
    expect output(process).contains("command B 5 {action}\n")
  })
}

test "a switch-on waits for a MiB of input, and no more" with scenarios {
  (size, action) = each((1 << 20, "stop_chiller"), ((1 << 20) + (1 << 17), "start_chiller"))
  with_b_queued(process => {
    process.signal(:stop)
    process.type_text("\nflow_lost B\n".pad_start(size, '\n'))
    _ = tasks.sleep(2s)
    process.signal(:cont)
    _ = tasks.sleep(50ms)
    expect output(process).contains("command B 5 {action}\n")
  })
}

test "with input waiting, a start_chiller that needn't wait directly follows its flow_confirmed"
    with scenarios {
  with_b_queued(process => {
    process.signal(:stop)
    flow = "report C 2 valve_open\nreport C 3 pump_running\nreport C 4 flow_confirmed\n"
    send(process, "demand 1700\nflow_lost B\n{flow}status\n")
    _ = tasks.sleep(2s)
    process.signal(:cont)
    expect chat(process, "", 50ms).last_items(4) == [
      "command C 5 start_chiller",
      "status A running",
      "status B awaiting stop_chiller locked_out",
      "status C awaiting start_chiller",
    ]
  })
}
