// The whole plant. It takes one input and the time, and returns what to send. It never waits, so
// any number of sequences can be underway at once.
import ./config { Config, Kw, Thresholds }
import ./demand { Demand }
import ./staging
import ./unit { Alarm, Command, Event, Phase, Unit }

pub type Input = tick | demand(Kw) | for_unit(Text, Event) | status | quit

pub type Output =
  | command(Command)
  | alarm(Text, Alarm)
  | standby(failed: Text, replacement: Text)
  | no_standby(Text)
  | shortage_began
  | shortage_ended
  | status(Text, Phase, is_locked_out: Bool)
  | finished

pub data UnknownUnit { name: Text }

pub type Supervisor {
  thresholds: Thresholds,
  units: List<Unit>,
  demand: Demand,
  is_quitting: Bool = false,
  has_shortage: Bool = false,
}

// What one input has led to so far.
type Turn {
  now: Duration,
  outputs: List<Output> = [],
  failed: List<Text> = [],  // the units that need a standby
}

fn Turn.tell(edit self, edit unit: Unit, event: Event) {
  reaction = unit.handle(event, @now)
  if reaction.alarm is some(alarm) { @outputs.push(:alarm(unit.config.name, alarm)) }
  if reaction.command is some(command) { @outputs.push(:command(command)) }
  if reaction.needs_standby { @failed.push(unit.config.name) }
}

pub fn Supervisor.new(config: Config) -> Supervisor {
  Supervisor {
    thresholds: config.staging,
    units: config.units.map(each => Unit.new(each, config.timeouts)),
    demand: Demand.new(config.staging),
  }
}

pub fn Supervisor.is_finished(self) -> Bool {
  @is_quitting and @units.all(unit => unit.phase is :idle)
}

// `now` is the time since the supervisor started, and never goes back.
pub fn Supervisor.handle(edit self, input: Input, now: Duration) -> List<Output> {
  var turn = Turn { now }
  match input {
    :tick => {}
    :demand(kw) => @demand.record(kw, now)
    :for_unit(name, event) => {
      at = @units.find_where(unit => unit.config.name == name) else fail UnknownUnit { name }
      turn.tell(edit @units[at], event)
    }
    :status => for unit in @units {
      turn.outputs.push(:status(unit.config.name, unit.phase, unit.is_locked_out))
    }
    :quit => {
      @is_quitting = true
      for edit unit in @units { turn.tell(edit unit, :quit) }
    }
  }

  for edit unit in @units { turn.tell(edit unit, :tick) }
  if not @is_quitting { @stage(edit turn) }
  if @is_finished() { turn.outputs.push(:finished) }
  turn.outputs
}

fn Supervisor.stage(edit self, edit turn: Turn) {
  demand = @demand.lasting(turn.now)

  // A standby doesn't wait for the start delay, which the failed unit has already served.
  for failed in replace(edit turn.failed, []) {
    if staging.is_covered(@units, demand, @thresholds) { break }
    turn.outputs.push(match @start_standby(edit turn) {
      some(replacement) => :standby(failed, replacement)
      none => :no_standby(failed)
    })
  }

  while staging.is_short(@units, demand, @thresholds) {
    if @start_standby(edit turn) is none { break }
  }

  while staging.worst_spare(@units, demand, @thresholds, turn.now) is some(at) {
    turn.tell(edit @units[at], :stop)
  }

  is_short = staging.is_short(@units, demand, @thresholds)
  if is_short != @has_shortage {
    @has_shortage = is_short
    turn.outputs.push(if is_short { :shortage_began } else { :shortage_ended })
  }
}

// Starts the best unit that can start, and returns its name.
fn Supervisor.start_standby(edit self, edit turn: Turn) -> Text? {
  at = try staging.best_standby(@units, turn.now)
  turn.tell(edit @units[at], :start)
  @units[at].config.name
}
