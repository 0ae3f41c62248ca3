// One unit's sequences for starting and stopping. A unit waits for at most one answer at a time,
// and knows nothing of the other units. Times are measured from the supervisor's start.
part safety

import ./config { Timeouts, UnitConfig }
import ./equipment { Action, Answer }

// A queued unit has its flow confirmed, and waits for the plant to switch its chiller on.
pub type Phase = idle | queued | running | awaiting(Action)

// Whether the plant may go on using a unit. This is apart from any lockout.
pub type Service = normal | rotating | disabled

pub type Event =
  | tick       // Time has passed.
  | start      // Staging wants this unit. It's ignored unless `can_start`.
  | stop       // Staging can spare this unit. It's ignored unless `can_stop`.
  | switch_on  // It's this unit's turn. It's ignored unless the unit is queued.
  | quit
  | report(Int, Answer)  // The equipment answers the command that has this number.
  | flow_lost
  | tripped  // The chiller's own protection has found a fault.
  | reset    // The operator ends a failed unit's lockout.
  | disable  // The operator wants this unit off, to work on it.
  | enable
  // Staging wants a twin to have a turn. It's ignored unless the unit is running normally.
  | rotate
  | cancel_rotation

pub type Alarm =
  | no_answer
  | valve_not_open
  | pump_not_running
  | no_flow
  | chiller_not_running
  | not_run_down
  | pump_not_stopped
  | valve_not_closed
  | flow_lost
  | tripped

// Only this module can make a command. A retry has the same number, and a new command a higher one.
pub type Command { pub readonly unit: Text, pub readonly number: Int, pub readonly action: Action }

// The number of each unit's first command. It leaves room for a billion more in a signed 32 bits.
pub const max_first_number = 1_000_000_000
pub type FirstNumber = Int where 1 <= it <= max_first_number

pub data Reaction {
  command: Command?,
  alarm: Alarm?,
  needs_standby: Bool,  // The unit was on duty, and has just failed.
}

// What losses of flow have done to the question of a check or of a confirmation of flow.
type Question =
  | first
  | renewed  // It has been asked again, under a new number.
  | stale    // Flow has been lost since then, so its next retry takes a new number too.

pub type Unit {
  pub readonly config: UnitConfig,
  pub readonly timeouts: Timeouts,
  pub readonly phase: Phase = :awaiting(:check),
  pub readonly service: Service = :normal,
  since: Duration = 0s,  // when this phase began
  number: Int,           // of the latest command
  sent_at: Duration? = none,
  question: Question = :first,
  is_overdue: Bool = false,  // This phase's timeout has already raised its alarm.
  faults: List<Alarm> = [],  // each kind that it has had since it was last reset
  // The time that it has spent running, apart from the current run.
  earlier_run_time: Duration = 0s,
}

// An earlier supervisor may have left the equipment in any state, so a unit begins by asking.
pub fn Unit.new(take config: UnitConfig, timeouts: Timeouts, first_number: FirstNumber) -> Unit {
  claim result.agrees_with(Listener {})

  Unit { config, timeouts, number: first_number }
}

pub fn Unit.is_locked_out(self) -> Bool { not @faults.is_empty() }

// Whether the unit is running or on its way to running.
pub fn Unit.is_on_duty(self) -> Bool {
  @phase is :queued
    | :running
    | :awaiting(:open_valve | :start_pump | :confirm_flow | :start_chiller)
}

// Whether the unit's duty is being handed over.
pub fn Unit.is_leaving(self) -> Bool { @is_on_duty() and @service is not :normal }

// The plant's claims rely on these two, so each is tied to the report that began the wait.
pub fn Unit.can_start(self, now: Duration) -> Bool {
  claim every listener: Listener {
    if @agrees_with(listener) {
      result
        == (@phase is :idle
          and not @is_locked_out()
          and not listener.is_disabled
          and now - listener.answered_at >= @config.min_rest_seconds)
    }
  }

  @phase is :idle
    and not @is_locked_out()
    and @service is not :disabled
    and now - @since >= @config.min_rest_seconds
}

pub fn Unit.can_stop(self, now: Duration) -> Bool {
  claim every listener: Listener {
    if @agrees_with(listener) {
      result == (@phase is :running and now - listener.answered_at >= @config.min_run_seconds)
    }
  }

  @phase is :running and now - @since >= @config.min_run_seconds
}

pub fn Unit.run_time(self, now: Duration) -> Duration {
  if @phase is :running { @earlier_run_time + (now - @since) } else { @earlier_run_time }
}

// The sequences. It's none if the answer doesn't belong to the action.
table phase_after(action: Action, answer: Answer) -> Phase? {
  :check         | :found_off       => :idle
  :check         | :found_running   => :running
  :check         | :found_partway   => :awaiting(:stop_chiller)
  :open_valve    | :valve_open      => :awaiting(:start_pump)
  :start_pump    | :pump_running    => :awaiting(:confirm_flow)
  :confirm_flow  | :flow_confirmed  => :queued
  :start_chiller | :chiller_running => :running
  :stop_chiller  | :run_down        => :awaiting(:stop_pump)
  :stop_pump     | :pump_stopped    => :awaiting(:close_valve)
  :close_valve   | :valve_closed    => :idle
  _              | _                => none
}

table timeout_alarm(action: Action) -> Alarm {
  :check         => :no_answer
  :open_valve    => :valve_not_open
  :start_pump    => :pump_not_running
  :confirm_flow  => :no_flow
  :start_chiller => :chiller_not_running
  :stop_chiller  => :not_run_down
  :stop_pump     => :pump_not_stopped
  :close_valve   => :valve_not_closed
}

fn time_allowed(action: Action, timeouts: Timeouts) -> Duration {
  match action {
    :confirm_flow => timeouts.flow_seconds
    :stop_chiller => timeouts.run_down_seconds
    :check | :open_valve | :start_pump | :start_chiller | :stop_pump | :close_valve =>
      timeouts.answer_seconds
  }
}

pub fn Unit.handle(edit self, event: Event, now: Duration) -> Reaction {
  claim @config == old @config and @timeouts == old @timeouts
  claim every listener: Listener {
    if (old self).agrees_with(listener) and listener.now <= now {
      heard = listener.after_event(event, now)
      next = heard.after_command(result.command)
      @agrees_with(next)
        // Every command is safe, and a unit is only idle once all of it has been reported off.
        and (if result.command is some(command) { heard.allows(command, @config) })
        and (if @phase is :idle { next.is_all_off() })
        // An unanswered command isn't repeated too soon, and is never left for a whole retry
        // interval.
        and (if result.command is some(command) { heard.is_paced(command, @timeouts) })
        and (if next.is_awaited { now - next.sent_at < @timeouts.retry_seconds })
        // Any step that's late raises its alarm, once.
        and (if event is :tick {
          result.alarm == if old @is_overdue { none } else { (old self).lateness(now) }
        })
        // So does each kind of fault, once until the next reset, whatever else has gone wrong.
        and (if event is not :tick { result.alarm == listener.new_fault(event) })
        // A further fault doesn't restart the stop.
        and (if old @is_locked_out() and event is :tripped | :flow_lost {
          @phase == old @phase and @since == old @since and @number == old @number
        })
        and @is_overdue
          == (@phase == old @phase
            and (old @is_overdue or (event is :tick and result.alarm is not none)))
        // A unit on duty that fails is backed out and locked out, with an alarm, and calls for a
        // standby. Nothing else calls for one.
        and result.needs_standby == ((old self).fault(event, now) is not none)
        and (if (old self).fault(event, now) is some(cause) {
          @phase is :awaiting(:stop_chiller)
            and @is_locked_out()
            and result.command?.action == :stop_chiller
            and result.alarm == cause
        })
    }
  }

  // Only quitting or a fault interrupts a start.
  claim if old @is_on_duty() and not @is_on_duty() {
    event is :quit or @is_locked_out() or old @phase is :running
  }

  was_on_duty = @is_on_duty()
  var alarm: Alarm? = none
  match event {
    :tick => alarm = @check_timeout(now)
    :start => if @can_start(now) { @enter(:awaiting(:open_valve), now) }
    :stop => if @can_stop(now) { @enter(:awaiting(:stop_chiller), now) }
    :switch_on => if @phase is :queued { @enter(:awaiting(:start_chiller), now) }
    :quit => @shut_down(now)
    :report(number, answer) => @hear(number, answer, now)
    :flow_lost => alarm = @lose_flow(now)
    :tripped => alarm = @back_out(:tripped, now)
    :reset => @faults.clear()
    :disable => @service = :disabled
    :enable => if @service is :disabled { @service = :normal }
    :rotate => if @phase is :running and @service is :normal { @service = :rotating }
    :cancel_rotation => @end_rotation()
  }

  Reaction { command: @command_due(now), alarm, needs_standby: was_on_duty and @is_locked_out() }
}

// A start that's late is abandoned. Any other step can't be skipped, so it goes on being retried.
fn Unit.check_timeout(edit self, now: Duration) -> Alarm? {
  :awaiting(action) = @phase else return none
  if @is_overdue or now - @since < time_allowed(action, @timeouts) { return none }
  if @is_on_duty() { return @back_out(timeout_alarm(action), now) }
  @is_overdue = true
  timeout_alarm(action)
}

fn Unit.lose_flow(edit self, now: Duration) -> Alarm? {
  match @phase {
    :queued | :running | :awaiting(:start_chiller | :stop_chiller) =>
      return @back_out(:flow_lost, now)
    // Flow may flutter as a pump starts. Asking anew voids any confirmation that's on its way, and
    // doesn't extend the timeout. Doing that at once every time could flood the channel.
    :awaiting(:check | :confirm_flow) => if @question is :first {
      @renew_question()
    } else {
      @question = :stale
    }
    :idle | :awaiting(:open_valve | :start_pump | :stop_pump | :close_valve) => {}
  }

  none
}

// Stops a failed unit and locks it out. Each kind of fault raises its alarm once during a lockout.
fn Unit.back_out(edit self, cause: Alarm, now: Duration) -> Alarm? {
  @shut_down(now)
  if @faults.has(cause) { return none }
  @faults.push(cause)
  cause
}

// Retries bring repeated and late answers, so only one to the latest command counts.
fn Unit.hear(edit self, number: Int, answer: Answer, now: Duration) {
  :awaiting(action) = @phase else return
  if number != @number or @sent_at is none { return }
  if @question is :stale and answer is :flow_confirmed | :found_running { return }
  if phase_after(action, answer) is some(next) { @enter(next, now) }
}

// However far a start has got, the way down begins with the chiller.
fn Unit.shut_down(edit self, now: Duration) {
  if @is_on_duty() or @phase is :awaiting(:check) { @enter(:awaiting(:stop_chiller), now) }
}

fn Unit.enter(edit self, phase: Phase, now: Duration) {
  @earlier_run_time = @run_time(now)
  @phase = phase
  @since = now
  @question = :first
  @is_overdue = false
  if phase is :awaiting(_) { @begin_command() }

  // Only a running unit rotates, so a change of phase takes it off duty, whether it has been
  // relieved, has failed or is quitting. Left marked, it would count as leaving at its next start.
  @end_rotation()
}

fn Unit.end_rotation(edit self) {
  if @service is :rotating { @service = :normal }
}

fn Unit.begin_command(edit self) {
  @number += 1
  @sent_at = none
}

fn Unit.renew_question(edit self) {
  @question = :renewed
  @begin_command()
}

// Returns the awaited command if it hasn't been sent yet, or it's time to repeat it.
fn Unit.command_due(edit self, now: Duration) -> Command? {
  :awaiting(action) = @phase else return none
  if @sent_at is some(sent) and now - sent < @timeouts.retry_seconds { return none }
  if @question is :stale { @renew_question() }
  @sent_at = now
  Command { unit: @config.name, number: @number, action }
}
