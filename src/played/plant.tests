// Plays a whole plant against the session's text, a second at a time: its clock, a meter that falls
// silent at times, equipment that fails and an operator. The judge is shown each input and its
// replies. The play only looks at the judge's record to aim a fault where it will matter.
import random
import ../config { Config }
import ../session { Session }
import ../unit { max_first_number }
import ./channel { Channel, Luck, Report, loses_command }
import ./equipment { Machine }
import ./judge { Input, Judge, check_is_off }
import ./replies { Command, read_replies }
import ./setup { Setup }

pub unique type Plant {
  setup: Setup,
  pub readonly settings: Config,
  pub readonly session: Session,
  pub readonly judge: Judge,
  pub readonly machines: List<Machine>,
  pub luck: Luck,
  channel: Channel = Channel.new(),
  pub readonly now: Int = 0,
  reading: Int? = none,  // the latest that the meter has sent
  mute_until: Int = 0,   // The meter sends nothing before this.
}

pub fn Plant.new(seed: u64, setup: Setup) -> Plant {
  var rng = random.new(seed)
  settings = setup.draw_settings(edit rng)
  machines = settings.units.map(unit => {
    stage = rng.below(4)
    Machine {
      kw: unit.capacity_kw,
      is_valve_open: stage > 0,
      is_pump_on: stage > 1,
      is_chiller_on: stage > 2,
    }
  })

  session = Session.new(settings, setup.timing is :manual_clock, 1 + rng.below(max_first_number))
  judge = Judge.new(settings)
  var plant = Plant { setup, settings, session, judge, machines, luck: Luck { rng } }
  plant.send(:no_message, "\n")
  plant
}

// The most that all the units can carry within the start threshold.
pub fn Plant.most_kw(self) -> Int {
  @machines.sum(each => each.kw) * @settings.staging.start_above_percent / 100
}

// Demand swings briefly, and moves for longer.
pub fn Plant.run_until(edit self, end: Int) {
  while @now < end {
    most = @most_kw()
    kw = max(@luck.below(most * 7 / 5) - most / 5, 0)
    longest = if @luck.below(2) == 0 { 20 } else { 100 }
    for _ in 0..=@luck.below(longest) { @pass_second(kw) }
  }
}

// Repairs every fault, and holds demand steady for long enough to meet it.
pub fn Plant.settle(edit self, kw: Int) {
  @luck.is_reliable = true

  // A start that's underway may still time out, so the resets come later than the mending.
  for edit machine in @machines { machine.is_blocked = false }
  for _ in 0..20 { @pass_second(kw) }
  for unit in 0..@machines.size { @repair(unit) }
  for _ in 0..300 { @pass_second(kw) }
}

pub fn Plant.pass_second(edit self, kw: Int) {
  @read_meter(kw)
  @now += 1
  @judge.pass_second()
  @tell_time()
  @deliver_reports()
  unit = @luck.below(@machines.size)
  @cause_faults(unit)
  @play_operator(unit)
  @block_flow(unit)
}

// The session, as main drives it.

// On the real clock, a unit that has had to wait is only switched on once main has found that no
// more input is waiting.
fn Plant.send(edit self, input: Input, text: Str) {
  @session.receive(copy text.bytes)
  @take_replies(input)
  if @setup.timing is :real_clock and @session.is_switch_on_due() { @catch_up() }
  @judge.check_no_switch_on_is_due()
}

fn Plant.catch_up(edit self) {
  @session.catch_up()
  @take_replies(:no_message)
  @judge.check_no_switch_on_is_due()
}

fn Plant.take_replies(edit self, input: Input) {
  replies = read_replies(@session.take_unsent())
  @judge.hear(input, replies)
  for reply in replies {
    if reply is :command(command) { @deliver_command(command) }
    check_is_off(reply, @machines)
  }
}

// Moves the session's clock on. A real clock may be read because of a wait that ended, a line
// that's skipped, a piece of a line, or a reading that may be just too late.
fn Plant.tell_time(edit self) {
  if @setup.timing is :manual_clock { return @send(:no_message, "time {@now}\n") }
  @session.note_elapsed(@now * 1s)
  match @luck.below(6) {
    0 => @catch_up()
    1 => @send(:no_message, ["\n", "# alive\n"][@luck.below(2)])
    2 => @send(:bad_line, ["demand -1\n", "tripped Z\n", "time 5\n"][@luck.below(3)])
    3 if @now >= @mute_until and @reading is some(kw) => @send_reading(kw)
    else => @send(:no_message, " ")
  }
}

// The meter.

fn Plant.read_meter(edit self, kw: Int) {
  if @luck.strikes(60) { @mute_until = @now + @luck.below(30) }
  if @now >= @mute_until { @send_reading(kw) }
}

fn Plant.send_reading(edit self, kw: Int) {
  @reading = kw
  @send(:reading(kw), "demand {kw}\n")
}

// The equipment.

fn Plant.deliver_command(edit self, command: Command) {
  if loses_command(edit @luck) { return }
  @judge.check_delivery(command, @machines[command.unit])
  run_down_time = @luck.below(25)
  answer = @machines[command.unit].obey(command.action, @now, run_down_time) else return
  @channel.carry(Report { unit: command.unit, number: command.number, answer }, @now, edit @luck)
}

fn Plant.deliver_reports(edit self) {
  for report in @channel.take_arrivals(@now) {
    @send(:report(report), "report {report.unit} {report.number} {report.answer}\n")
  }
}

// Faults are likelier during a lockout, in the queue, and while flow is being asked about.
fn Plant.cause_faults(edit self, unit: Int) {
  if @luck.strikes(300) { @send_fault("tripped", unit) }
  if @judge.units[unit].has_failed() and @luck.strikes(8) { @send_either_fault(unit) }
  if @judge.queue.has(unit) and @luck.strikes(15) { @send_either_fault(unit) }
  if @judge.units[unit].is_asked_of_flow() and @luck.strikes(4) {
    for _ in 0..=@luck.below(3) { @send_fault("flow_lost", unit) }
  }
}

fn Plant.block_flow(edit self, unit: Int) {
  if not @luck.strikes(150) { return }
  @machines[unit].is_blocked = true
  if @machines[unit].is_pump_on { @send_fault("flow_lost", unit) }
}

fn Plant.send_either_fault(edit self, unit: Int) {
  @send_fault(["tripped", "flow_lost"][@luck.below(2)], unit)
}

fn Plant.send_fault(edit self, kind: Str, unit: Int) {
  @send(:fault(kind, unit), "{kind} {unit}\n")
}

// The operator.

fn Plant.play_operator(edit self, unit: Int) {
  if @luck.strikes(40) { @repair(unit) }
  if @setup.is_serviced and @luck.strikes(20) {
    if @luck.below(3) == 0 { @disable(unit) } else { @enable(unit) }
  }
}

fn Plant.repair(edit self, unit: Int) {
  @machines[unit].is_blocked = false
  @send(:reset(unit), "reset {unit}\n")
}

pub fn Plant.disable(edit self, unit: Int) { @send(:disable(unit), "disable {unit}\n") }
fn Plant.enable(edit self, unit: Int) { @send(:enable(unit), "enable {unit}\n") }
pub fn Plant.quit(edit self) { @send(:quit, "quit\n") }
