// The safety rules, as someone listening to one unit's messages would check them. `Unit.handle`
// proves that such a listener never objects. None of this runs.
part of unit

// What the messages so far have established.
pub data Listener {
  now: Duration = 0s,
  // The latest command, and whether it has been answered.
  number: Int = 0,
  action: Action = :check,
  sent_at: Duration = 0s,
  first_sent_at: Duration = 0s,  // when that action was first asked for
  is_renumbered: Bool = false,   // That action has been asked for under an earlier number too.
  is_doubted: Bool = false,      // Flow has been lost since that number was first sent.
  is_awaited: Bool = false,
  answered_at: Duration = 0s,
  // Each is set by a report, and cleared by anything that could undo it.
  is_valve_open: Bool = false,
  is_valve_closed: Bool = false,
  is_pump_running: Bool = false,
  is_pump_stopped: Bool = false,
  has_flow: Bool = false,
  has_run_down: Bool = false,
  rest_began: Duration? = none,
  run_began: Duration? = none,  // It's none once there's a reason to stop at once.
  // Each is set by that fault, and cleared by a reset.
  has_tripped: Bool = false,
  has_lost_flow: Bool = false,
  is_disabled: Bool = false,
}

pub spec fn Listener.allows(self, command: Command, config: UnitConfig) -> Bool {
  // A number is never used for two commands, so an old report can't pass for a new one.
  is_retry = command.number == @number and command.action == @action and @is_awaited
  is_next = if @number == 0 { command.number > 0 } else { command.number == @number + 1 }
  if @is_out_of_service() { return false }
  command.unit == config.name and (is_retry or is_next) and match command.action {
    :check | :open_valve | :confirm_flow => true
    :start_pump => @is_valve_open
    :start_chiller => @is_valve_open
      and @is_pump_running
      and @has_flow
      and @rest_began is some(began)
      and @now - began >= config.min_rest_seconds
    :stop_chiller => if @run_began is some(began) {
      @now - began >= config.min_run_seconds
    } else {
      true
    }
    :stop_pump => @has_run_down
    :close_valve => @has_run_down and @is_pump_stopped
  }
}

// Nothing that the equipment says can flood the channel. A step's command is only repeated when its
// retry is due, apart from once after a loss of flow.
spec fn Listener.is_paced(self, command: Command, timeouts: Timeouts) -> Bool {
  if @is_awaited and command.action == @action and @now - @sent_at < timeouts.retry_seconds {
    @is_doubted and command.number != @number and not @is_renumbered
  }
}

pub spec fn Listener.is_all_off(self) -> Bool {
  @has_run_down and @is_pump_stopped and @is_valve_closed
}

// Someone may be working on it.
pub spec fn Listener.is_out_of_service(self) -> Bool { @is_disabled and @is_all_off() }

// Whether flow has been confirmed, and nothing has been commanded since.
pub spec fn Listener.is_queued(self) -> Bool { @action is :confirm_flow and not @is_awaited }

// Whether the chiller is queued, starting, running or stopping.
spec fn Listener.needs_flow(self) -> Bool {
  @is_queued() or @action is :start_chiller | :stop_chiller or @run_began is not none
}

// The fault that this event reports, if it's the first of its kind since the last reset.
pub spec fn Listener.new_fault(self, event: Event) -> Alarm? {
  match event {
    :tripped if not @has_tripped => :tripped
    :flow_lost if @needs_flow() and not @has_lost_flow => :flow_lost
    else => none
  }
}

pub spec fn Listener.after_event(self, event: Event, now: Duration) -> Listener {
  later = Listener { ..self, now }
  match event {
    :report(number, answer) if @is_awaited and number == @number => later.after_answer(answer)
    :flow_lost => Listener {
      ..later,
      is_doubted: true,
      has_flow: false,
      run_began: none,
      has_lost_flow: @has_lost_flow or @needs_flow(),
    }
    :tripped => Listener { ..later, run_began: none, has_tripped: true }
    :quit => Listener { ..later, run_began: none }
    :reset => Listener { ..later, has_tripped: false, has_lost_flow: false }
    :disable => Listener { ..later, is_disabled: true }
    :enable => Listener { ..later, is_disabled: false }
    :report(_, _) | :tick | :start | :stop | :switch_on | :rotate | :cancel_rotation => later
  }
}

spec fn Listener.after_answer(self, answer: Answer) -> Listener {
  done = Listener { ..self, is_awaited: false, answered_at: @now }
  match (@action, answer) {
    // It may have been sent before the flow was lost.
    (_, :found_running | :flow_confirmed) if @is_doubted => self
    (:check, :found_off) => Listener {
      ..done,
      has_run_down: true,
      is_pump_stopped: true,
      is_valve_closed: true,
      rest_began: @now,
    }
    (:check, :found_running) | (:start_chiller, :chiller_running) => Listener {
      ..done,
      run_began: @now,
    }
    (:check, :found_partway) => done
    (:open_valve, :valve_open) => Listener { ..done, is_valve_open: true }
    (:start_pump, :pump_running) => Listener { ..done, is_pump_running: true }
    (:confirm_flow, :flow_confirmed) => Listener {
      ..done,
      has_flow: @is_valve_open and @is_pump_running,
    }
    (:stop_chiller, :run_down) => Listener { ..done, has_run_down: true, rest_began: @now }
    (:stop_pump, :pump_stopped) => Listener { ..done, is_pump_stopped: true }
    (:close_valve, :valve_closed) => Listener { ..done, is_valve_closed: true }
    else => self
  }
}

pub spec fn Listener.after_command(self, sent: Command?) -> Listener {
  command = sent else return self
  next = Listener {
    ..self,
    number: command.number,
    action: command.action,
    sent_at: @now,
    first_sent_at: if command.action == @action { @first_sent_at } else { @now },
    is_renumbered: @is_awaited
      and command.action == @action
      and (@is_renumbered or command.number != @number),
    is_doubted: @is_doubted and command.number == @number,
    is_awaited: true,
  }

  match command.action {
    :check | :confirm_flow => next
    :open_valve => Listener { ..next, is_valve_closed: false }
    :start_pump => Listener { ..next, is_pump_stopped: false }
    :start_chiller => Listener { ..next, has_run_down: false }
    :stop_chiller => Listener { ..next, run_began: none, rest_began: none }
    :stop_pump => Listener { ..next, is_pump_running: false, has_flow: false }
    :close_valve => Listener { ..next, is_valve_open: false, has_flow: false }
  }
}

// The alarm for the awaited step, if its time is up.
pub spec fn Unit.lateness(self, now: Duration) -> Alarm? {
  :awaiting(action) = @phase else return none
  (limit, alarm) = match action {
    :check => (@timeouts.answer_seconds, Alarm.no_answer)
    :open_valve => (@timeouts.answer_seconds, Alarm.valve_not_open)
    :start_pump => (@timeouts.answer_seconds, Alarm.pump_not_running)
    :confirm_flow => (@timeouts.flow_seconds, Alarm.no_flow)
    :start_chiller => (@timeouts.answer_seconds, Alarm.chiller_not_running)
    :stop_chiller => (@timeouts.run_down_seconds, Alarm.not_run_down)
    :stop_pump => (@timeouts.answer_seconds, Alarm.pump_not_stopped)
    :close_valve => (@timeouts.answer_seconds, Alarm.valve_not_closed)
  }

  if now - @since >= limit { alarm } else { none }
}

// How a unit that's starting or running fails at this event, if it does.
pub spec fn Unit.fault(self, event: Event, now: Duration) -> Alarm? {
  match (@phase, event) {
    (:idle | :awaiting(:check | :stop_chiller | :stop_pump | :close_valve), _) => none
    (_, :tripped) => :tripped
    (:queued | :running | :awaiting(:start_chiller), :flow_lost) => :flow_lost
    (_, :tick) => @lateness(now)
    else => none
  }
}

// Whether no timer is due: an awaited command was sent within the retry interval, no start is late,
// and any other step that's late has raised its alarm.
pub spec fn Unit.is_up_to_date(self, now: Duration) -> Bool {
  if @phase is :awaiting(_) {
    @sent_at is some(sent)
      and now - sent < @timeouts.retry_seconds
      and (@lateness(now) is none or (@is_overdue and not @is_on_duty()))
  }
}

// Whether this listener could have heard the unit's whole history. It's true of a new unit and a
// new listener, and `handle`, the only way to change a unit, keeps it true.
pub spec fn Unit.agrees_with(self, listener: Listener) -> Bool {
  has_rested =
    listener.rest_began is some(began) and listener.now - began >= @config.min_rest_seconds
  is_in_step = match @phase {
    :awaiting(action) if @sent_at is some(sent) => listener.is_awaited
      and listener.number == @number
      and listener.action == action
      and listener.sent_at == sent
      and (@question is not :first or not listener.is_renumbered)
      and (@question is :stale) == (listener.is_doubted and action is :check | :confirm_flow)
    :awaiting(action) => action is :check
      and not listener.is_awaited
      and 0 == listener.number < @number
      and @question is :first
    :idle | :queued | :running =>
      not listener.is_awaited and listener.number == @number and listener.answered_at == @since
  }

  is_in_step
    and 0s <= @since <= listener.now
    and (not @is_on_duty() or not (@is_locked_out() or @is_overdue))
    // Neither a retry nor flow that flutters puts off a start's deadline.
    and (not @is_on_duty() or @phase is :queued | :running or listener.first_sent_at == @since)
    and (@phase is :queued) == listener.is_queued()
    and (@phase is :idle or not listener.is_valve_closed)
    and (@phase is not :idle or listener.action is :check | :close_valve)
    and (@phase is not :awaiting(:check) or (listener.action is :check and not @is_locked_out()))
    and (if @phase is :running { listener.run_began == @since } else { listener.run_began is none })
    and @faults.has(:tripped) == listener.has_tripped
    and @faults.has(:flow_lost) == listener.has_lost_flow
    and (@service is :disabled) == listener.is_disabled
    and (@service is not :rotating or @phase is :running)
    and match @phase {
      :idle => listener.is_all_off() and listener.rest_began is some(began) and began <= @since
      :running | :awaiting(:check | :stop_chiller) => true
      :awaiting(:open_valve) => has_rested
      :awaiting(:start_pump) => has_rested and listener.is_valve_open
      :awaiting(:confirm_flow) => has_rested and listener.is_valve_open and listener.is_pump_running
      :queued | :awaiting(:start_chiller) =>
        has_rested and listener.is_valve_open and listener.is_pump_running and listener.has_flow
      :awaiting(:stop_pump) =>
        listener.has_run_down and listener.rest_began is some(began) and began <= @since
      :awaiting(:close_valve) => listener.has_run_down
        and listener.is_pump_stopped
        and listener.rest_began is some(began)
        and began <= @since
    }
}
