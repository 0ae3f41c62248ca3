// One unit's sequences for starting and stopping. A unit waits for at most one answer at a time,
// and knows nothing of the other units. Times are measured from the supervisor's start.
import ./config { Timeouts, UnitConfig }
import ./equipment { Action, Answer }

pub type Phase = idle | running | awaiting(Action)

pub type Event =
  | tick   // Time has passed.
  | start  // Staging wants this unit. It's ignored unless `can_start`.
  | stop   // Staging can spare this unit. It's ignored unless `can_stop`.
  | quit
  | report(Int, Answer)  // The equipment answers the command that has this number.

// Only this module can make a command. A retry has the same number, and a new command a higher one.
pub type Command { pub readonly unit: Text, pub readonly number: Int, pub readonly action: Action }

pub data Reaction { command: Command? = none }

pub type Unit {
  pub readonly config: UnitConfig,
  timeouts: Timeouts,
  pub readonly phase: Phase = :awaiting(:check),
  since: Duration = 0s,  // when this phase began
  number: Int = 1,       // of the latest command
  sent_at: Duration? = none,
  // The time that it has spent running, apart from the current run.
  earlier_run_time: Duration = 0s,
}

// An earlier supervisor may have left the equipment in any state, so a unit begins by asking.
pub fn Unit.new(take config: UnitConfig, timeouts: Timeouts) -> Unit { Unit { config, timeouts } }

// Whether the unit is running or on its way to running.
pub fn Unit.is_on_duty(self) -> Bool {
  @phase is :running | :awaiting(:open_valve | :start_pump | :confirm_flow | :start_chiller)
}

pub fn Unit.can_start(self, now: Duration) -> Bool {
  @phase is :idle and now - @since >= @config.min_rest_seconds
}

pub fn Unit.can_stop(self, now: Duration) -> Bool {
  @phase is :running and now - @since >= @config.min_run_seconds
}

pub fn Unit.run_time(self, now: Duration) -> Duration {
  if @phase is :running { @earlier_run_time + (now - @since) } else { @earlier_run_time }
}

// The sequences. It's none if the answer doesn't belong to the action.
table phase_after(action: Action, answer: Answer) -> Phase? {
  :check         | :found_off       => :idle
  :check         | :found_running   => :running
  :check         | :found_partway   => :awaiting(:stop_chiller)
  :open_valve    | :valve_open      => :awaiting(:start_pump)
  :start_pump    | :pump_running    => :awaiting(:confirm_flow)
  :confirm_flow  | :flow_confirmed  => :awaiting(:start_chiller)
  :start_chiller | :chiller_running => :running
  :stop_chiller  | :run_down        => :awaiting(:stop_pump)
  :stop_pump     | :pump_stopped    => :awaiting(:close_valve)
  :close_valve   | :valve_closed    => :idle
  _              | _                => none
}

pub fn Unit.handle(edit self, event: Event, now: Duration) -> Reaction {
  match event {
    :tick => {}
    :start => if @can_start(now) { @enter(:awaiting(:open_valve), now) }
    :stop => if @can_stop(now) { @enter(:awaiting(:stop_chiller), now) }
    :quit => @shut_down(now)
    :report(number, answer) => @hear(number, answer, now)
  }

  Reaction { command: @command_due(now) }
}

// Retries bring repeated and late answers, so only one to the latest command counts.
fn Unit.hear(edit self, number: Int, answer: Answer, now: Duration) {
  :awaiting(action) = @phase else return
  if number != @number or @sent_at is none { return }
  if phase_after(action, answer) is some(next) { @enter(next, now) }
}

// However far a start has got, the way down begins with the chiller.
fn Unit.shut_down(edit self, now: Duration) {
  if @is_on_duty() or @phase is :awaiting(:check) { @enter(:awaiting(:stop_chiller), now) }
}

fn Unit.enter(edit self, phase: Phase, now: Duration) {
  @earlier_run_time = @run_time(now)
  @phase = phase
  @since = now
  if phase is :awaiting(_) { @begin_command() }
}

fn Unit.begin_command(edit self) {
  @number += 1
  @sent_at = none
}

// Returns the awaited command if it hasn't been sent yet, or it's time to repeat it.
fn Unit.command_due(edit self, now: Duration) -> Command? {
  :awaiting(action) = @phase else return none
  if @sent_at is some(sent) and now - sent < @timeouts.retry_seconds { return none }
  @sent_at = now
  Command { unit: @config.name, number: @number, action }
}
