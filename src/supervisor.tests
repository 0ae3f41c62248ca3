import random
import ./equipment { Action, Answer }

// A and B have 1000 kW each, and C, which ranks last, has 500.
const example: [u8] = embed "../example/plant.json"

fn Supervisor.answer(
  edit self,
  name: Str,
  number: Int,
  answer: Answer,
  now: Duration,
) -> List<Output> {
  @handle(:for_unit(name, :report(number, answer)), now)
}

// Returns the example plant, with these units found running at time 0 and the others off.
// Its readings only expire if it's given a maximum age.
fn plant(running: [Str], kw: Kw, max_age: Duration? = none, gap: Duration? = none) -> Supervisor {
  var settings = config.parse(example)
  settings.staging.max_reading_age_seconds = max_age
  settings.staging.start_gap_seconds = gap
  var made = Supervisor.new(settings, 1)
  expect commands(made.handle(:demand(kw), 0s)) == "A check, B check, C check"
  for name in ["A", "B", "C"] {
    _ = made.answer(name, 1, if running.has(name) { :found_running } else { :found_off }, 0s)
  }

  made
}

fn commands(outputs: [Output]) -> Text {
  outputs
    .filter_map(output => {
      :command(command) = output else return none
      "{command.unit} {command.action.name}"
    })
    .join(", ")
}

fn notices(outputs: [Output]) -> List<Output> {
  outputs.filter(output => output is not :command(_))
}

test "a lasting jump in demand starts as many units as it needs, together" {
  var supervisor = plant([], 0)
  _ = supervisor.handle(:demand(1500), 600s)
  expect supervisor.handle(:tick, 719s) == []
  expect commands(supervisor.handle(:tick, 720s)) == "A open_valve, B open_valve"
  expect commands(supervisor.answer("B", 2, :valve_open, 721s)) == "B start_pump"
  expect commands(supervisor.handle(:tick, 730s)) == "A open_valve"
}

test "a spike at the end of the delay starts nothing extra" {
  var supervisor = plant([], 0)
  _ = supervisor.handle(:demand(500), 600s)
  expect commands(supervisor.handle(:demand(2400), 720s)) == "A open_valve"
}

test "swings that are just shorter than the delays change nothing" {
  var supervisor = plant(["A"], 800)
  for start in 1000..20_000 by 420 {
    for (after, kw) in [(0, 2500), (119, 2500), (119, 0), (418, 0), (418, 800)] {
      expect supervisor.handle(:demand(u32(kw)), (start + after) * 1s) == []
    }
  }
}

test "units stop when demand stays low, but not before their minimum run" {
  var supervisor = plant(["A", "B", "C"], 700)
  expect supervisor.handle(:tick, 899s) == []
  expect commands(supervisor.handle(:tick, 900s)) == "C stop_chiller, B stop_chiller"
}

test "standbys take over in turn, until an alarm says that none is left" {
  var supervisor = plant(["A"], 400)
  var outputs = supervisor.handle(:for_unit("A", :flow_lost), 600s)
  expect commands(outputs) == "A stop_chiller, B open_valve"
  expect notices(outputs) == [Output.alarm("A", :flow_lost), :standby("A", "B")]

  _ = supervisor.answer("B", 2, :valve_open, 600s)
  _ = supervisor.answer("B", 3, :pump_running, 600s)
  outputs = supervisor.handle(:tick, 630s)
  expect commands(outputs) == "A stop_chiller, B stop_chiller, C open_valve"
  expect notices(outputs) == [Output.alarm("B", :no_flow), :standby("B", "C")]

  expect notices(supervisor.handle(:for_unit("C", :tripped), 631s))
    == [Output.alarm("C", :tripped), :no_standby("C"), :shortage_began]
}

test "a standby starts even during a brief dip, and replaces only one unit" {
  var supervisor = plant(["A", "B"], 1500)
  _ = supervisor.handle(:demand(0), 600s)
  expect notices(supervisor.handle(:for_unit("A", :tripped), 601s)).has(:standby("A", "C"))
  expect notices(supervisor.handle(:for_unit("B", :tripped), 601s)).has(:no_standby("B"))
}

test "a resting unit isn't a standby, but starts when its rest is over" {
  var supervisor = plant(["A"], 800)
  expect notices(supervisor.handle(:for_unit("A", :flow_lost), 599s))
    == [Output.alarm("A", :flow_lost), :no_standby("A"), :shortage_began]
  outputs = supervisor.handle(:tick, 600s)
  expect commands(outputs) == "B open_valve" and notices(outputs) == [Output.shortage_ended]
}

test "a failed unit that's no longer needed isn't replaced" {
  var supervisor = plant(["A", "B"], 700)
  outputs = supervisor.handle(:for_unit("A", :tripped), 600s)
  expect commands(outputs) == "A stop_chiller" and notices(outputs) == [Output.alarm("A", :tripped)]
}

test "a silent meter's alarm follows the units' own, and comes before a standby" {
  var supervisor = plant(["A", "B"], 0, 100s)
  outputs = supervisor.handle(:for_unit("A", :tripped), 600s)
  expect commands(outputs[..2]) == "A stop_chiller" and commands(outputs[3..]) == "C open_valve"
  expect notices(outputs) == [Output.alarm("A", :tripped), :silence_began, :standby("A", "C")]
}

test "a reading that's just too late raises the alarm and clears it" {
  var supervisor = plant(["A"], 2500, 100s)
  expect supervisor.handle(:demand(2500), 100s - 1ms) == []
  expect supervisor.handle(:demand(2500), 200s - 1ms) == [Output.silence_began, :silence_ended]
  expect supervisor.handle(:demand(2500), 290s) == []
  expect supervisor.handle(:tick, 320s - 2ms) == []
  expect supervisor.handle(:tick, 320s - 1ms) == [Output.shortage_began]
}

test "after a silence, a failed unit is replaced until readings cover a whole stop delay" {
  (at, is_replaced) = each((899s, true), (900s, false))
  var supervisor = plant(["A", "B"], 100, 100s)
  for second in 600..900 by 60 { _ = supervisor.handle(:demand(100), second * 1s) }
  expect supervisor.handle(:for_unit("A", :tripped), at).has(:standby("A", "C")) == is_replaced
}

test "with every unit on, no noise between high readings makes a shortage flap" (seed: u64) {
  var supervisor = plant(["A", "B", "C"], 2350), rng = random.new(seed)
  expect supervisor.handle(:tick, 120s) == [Output.shortage_began]

  // The units carry 2250 kW, and at least one reading in each stop delay is above that.
  for second in 130..3000 by 10 {
    kw = if second % 290 == 0 { 2251 } else { rng.below(2501) }
    expect supervisor.handle(:demand(u32(kw)), second * 1s) == []
  }
}

test "a shortage isn't cleared until readings cover a whole start delay again" {
  var supervisor = plant(["A"], 2000, 100s)
  _ = supervisor.handle(:demand(2000), 90s)
  expect supervisor.handle(:tick, 120s) == [Output.shortage_began]

  // B and C have had their rest by now.
  expect supervisor.handle(:demand(500), 600s) == [Output.silence_began, :silence_ended]
  expect supervisor.handle(:demand(500), 690s) == []
  expect supervisor.handle(:tick, 720s - 1ms) == []
  expect supervisor.handle(:tick, 720s) == [Output.shortage_ended]
}

// Reads 2400 kW from time 0, with a dip that takes no time every 100 s, and says nothing.
fn dipping_until(end: Int) -> Supervisor {
  var made = plant(["A"], 2400)
  for second in 100..end by 100 {
    for kw in [u32(0), 2400] { expect made.handle(:demand(kw), second * 1s) == [] }
  }

  made
}

test "unmet demand is only raised by an input that leaves it unmet, and only once" {
  var supervisor = dipping_until(600)
  expect supervisor.handle(:tick, 600s - 1ms) == []
  expect supervisor.handle(:demand(1000), 600s) == []
  expect supervisor.handle(:demand(1001), 600s) == [Output.unmet_demand_began]
  expect supervisor.handle(:demand(0), 610s) == []
  expect supervisor.handle(:demand(1001), 611s) == []
  expect supervisor.handle(:tick, 620s) == []
}

test "a refused input doesn't lose the tally any time" {
  var supervisor = dipping_until(600)
  expect supervisor.handle(:for_unit("Z", :reset), 600s) fails UnknownUnit { name: "Z" }
  expect supervisor.handle(:tick, 600s) == [Output.unmet_demand_began]
}

test "unmet demand isn't raised during a shortage, and follows its end" {
  var supervisor = dipping_until(600)
  for name in ["B", "C"] { _ = supervisor.handle(:for_unit(name, :tripped), 500s) }
  expect supervisor.handle(:tick, 620s) == [Output.shortage_began]
  expect supervisor.handle(:demand(0), 5000s) == []
  expect supervisor.handle(:demand(2400), 5100s) == []
  expect supervisor.handle(:for_unit("B", :reset), 5100s)
    == [Output.shortage_ended, :unmet_demand_began]
}

test "nothing is said of unmet demand after quitting" {
  var supervisor = dipping_until(600)
  if each(true, false) {
    expect supervisor.handle(:tick, 600s) == [Output.unmet_demand_began]
  }

  expect notices(supervisor.handle(:quit, 600s)) == []
  expect notices(supervisor.handle(:demand(0), 601s)) == []
  expect not supervisor.handle(:tick, 5000s).has(:unmet_demand_ended)
}

test "nothing is said of the meter after quitting" {
  var supervisor = plant(["A"], 800, 100s)
  if each(true, false) {
    expect supervisor.handle(:tick, 100s) == [Output.silence_began]
  }

  expect notices(supervisor.handle(:quit, 100s)) == []
  expect notices(supervisor.handle(:demand(800), 101s)) == []
  expect notices(supervisor.handle(:tick, 300s)) == []
}

test "quitting starts nothing, and finishes when the last valve has closed" {
  var supervisor = plant(["A"], 2500)
  expect commands(supervisor.handle(:quit, 1s)) == "A stop_chiller"
  expect commands(supervisor.answer("A", 2, :run_down, 1000s)) == "A stop_pump"
  expect commands(supervisor.answer("A", 3, :pump_stopped, 1000s)) == "A close_valve"
  expect not supervisor.is_finished()
  expect supervisor.answer("A", 4, :valve_closed, 1000s) == [Output.finished]
}

test "an unknown unit is refused" {
  var supervisor = plant([], 0)
  news = each(Event.tripped, Event.disable, Event.enable)
  expect supervisor.handle(:for_unit("Z", news), 0s) fails UnknownUnit { name: "Z" }
}

test "an idle unit is said to be out of service once, until it's enabled" {
  var supervisor = plant([], 0)
  for _ in 0..2 {
    expect supervisor.handle(:for_unit("A", :disable), 1s)
      == [Output.handover("A", :out_of_service)]
    for news in [Event.disable, :reset, :enable, :enable] {
      expect supervisor.handle(:for_unit("A", news), 1s) == []
    }
  }
}

test "a disabled unit is no standby, and demand doesn't start it" {
  var supervisor = plant(["A"], 800)
  _ = supervisor.handle(:for_unit("B", :disable), 1s)
  expect notices(supervisor.handle(:for_unit("A", :tripped), 600s))
    == [Output.alarm("A", :tripped), :standby("A", "C"), :shortage_began]
  expect commands(supervisor.handle(:for_unit("B", :enable), 601s)) == "B open_valve"
}

test "a unit that's disabled while the plant quits is out of service before it finishes" {
  var supervisor = plant(["A"], 800)
  _ = supervisor.handle(:quit, 1s)
  expect supervisor.handle(:for_unit("A", :disable), 1s) == []
  expect notices(supervisor.answer("A", 2, :run_down, 2s)) == []
  expect notices(supervisor.answer("A", 3, :pump_stopped, 2s)) == []
  expect supervisor.answer("A", 4, :valve_closed, 2s)
    == [Output.handover("A", :out_of_service), :finished]
}

test "enabling a leaving unit keeps it running, and its relief goes on starting" {
  var supervisor = plant(["A"], 800)
  expect commands(supervisor.handle(:for_unit("A", :disable), 900s)) == "B open_valve"
  expect supervisor.handle(:for_unit("A", :enable), 901s) == []
  for at, answer in [Answer.valve_open, :pump_running, :flow_confirmed] {
    expect supervisor.answer("B", 2 + at, answer, 902s).size == 1
  }

  expect supervisor.answer("B", 5, :chiller_running, 902s) == []
  expect supervisor.handle(:tick, 5000s) == []
}

test "a unit with no relief raises its alarm once until it's enabled, and keeps waiting" {
  var supervisor = plant(["A"], 800)
  for news in [Event.enable, :enable] {
    expect supervisor.handle(:for_unit("A", news), 300s) == []
    expect supervisor.handle(:for_unit("A", :disable), 300s) == [Output.handover("A", :no_relief)]
    expect supervisor.handle(:for_unit("A", :disable), 300s) == []
  }

  expect commands(supervisor.handle(:tick, 600s)) == "B open_valve"
  expect notices(supervisor.handle(:for_unit("B", :tripped), 601s))
    == [Output.alarm("B", :tripped), :standby("B", "C")]
}

test "a leaving unit that fails is backed out at once, and gets a standby" {
  var supervisor = plant(["A"], 800)
  _ = supervisor.handle(:for_unit("A", :disable), 600s)
  outputs = supervisor.handle(:for_unit("A", :flow_lost), 601s)
  expect commands(outputs) == "A stop_chiller, C open_valve"
  expect notices(outputs) == [Output.alarm("A", :flow_lost), :standby("A", "C")]
}

test "a brief dip doesn't stop a leaving unit, and a brief spike starts no relief" {
  var supervisor = plant(["A", "B"], 1000)
  _ = supervisor.handle(:for_unit("A", :disable), 0s)
  for start in 100..20_000 by 300 {
    for (after, kw) in [(0, 0), (181, 2500), (299, 2500)] {
      expect supervisor.handle(:demand(u32(kw)), (start + after) * 1s) == []
    }
  }
}

// Answers a unit's first start as far as its flow, and returns what that last answer led to.
fn Supervisor.bring_flow(edit self, name: Str, now: Duration) -> List<Output> {
  _ = @answer(name, 2, :valve_open, now)
  _ = @answer(name, 3, :pump_running, now)
  @answer(name, 4, :flow_confirmed, now)
}

// All three units start at 600 s. C is switched on, which begins a gap of 20 s, and these queue.
fn pull_down(queued: [Str]) -> Supervisor {
  var made = plant([], 2000, gap: 20s)
  expect commands(made.handle(:tick, 600s)) == "A open_valve, B open_valve, C open_valve"
  expect commands(made.bring_flow("C", 600s)) == "C start_chiller"
  expect made.answer("C", 5, :chiller_running, 600s) == []
  for name in queued { expect made.bring_flow(name, 600s) == [] }
  made
}

test "a unit whose flow is confirmed just as the gap ends doesn't jump the queue" {
  var supervisor = pull_down(["B"])
  _ = supervisor.answer("A", 2, :valve_open, 619s)
  _ = supervisor.answer("A", 3, :pump_running, 619s)
  expect commands(supervisor.answer("A", 4, :flow_confirmed, 620s)) == "B start_chiller"
  _ = supervisor.answer("B", 5, :chiller_running, 625s)
  expect supervisor.handle(:tick, 640s - 1ms) == []
  expect commands(supervisor.handle(:tick, 640s)) == "A start_chiller"
}

test "a switch-on follows the retries if it has waited, and otherwise comes before them" {
  var waiting = pull_down(["A"]), prompt = pull_down([])
  expect commands(waiting.answer("A", 4, :flow_confirmed, 620s)) == "B open_valve, A start_chiller"
  _ = prompt.answer("B", 2, :valve_open, 600s)
  _ = prompt.answer("B", 3, :pump_running, 600s)
  expect commands(prompt.answer("B", 4, :flow_confirmed, 620s)) == "B start_chiller, A open_valve"
}

test "a delayed switch-on follows the timeouts, and comes before no_reading and a standby" {
  var supervisor = plant([], 1500, 100s, 20s)
  for second in 60..=600 by 60 { _ = supervisor.handle(:demand(1500), second * 1s) }
  for name in ["B", "A"] { _ = supervisor.bring_flow(name, 600s) }
  outputs = supervisor.handle(:tick, 700s)
  expect commands(outputs[1..3]) == "B stop_chiller, A start_chiller"
  expect commands(outputs[4..]) == "C open_valve"
  expect notices(outputs)
    == [Output.alarm("B", :chiller_not_running), :silence_began, :standby("B", "C")]
}

test "a queued unit that fails as the gap ends isn't switched on, and the next one is" {
  (news, alarm) = each((Event.flow_lost, Alarm.flow_lost), (Event.tripped, Alarm.tripped))
  var supervisor = pull_down(["A", "B"])
  outputs = supervisor.handle(:for_unit("A", news), 620s)
  expect commands(outputs) == "A stop_chiller, B start_chiller"
  expect notices(outputs) == [Output.alarm("A", alarm), :no_standby("A"), :shortage_began]
}

test "a gap runs on if its chiller fails, and a queued unit keeps its place if it's disabled" {
  var supervisor = pull_down(["B", "A"])
  expect commands(supervisor.handle(:for_unit("C", :tripped), 601s)) == "C stop_chiller"
  expect commands(supervisor.handle(:for_unit("B", :disable), 602s)) == ""
  expect commands(supervisor.handle(:tick, 620s)) == "C stop_chiller, B start_chiller"
}

test "quitting as the gap ends switches nothing on" {
  var supervisor = pull_down(["A", "B"])
  expect commands(supervisor.handle(:quit, 620s))
    == "A stop_chiller, B stop_chiller, C stop_chiller"
}
