// Passes an input and the time on to the units, whose sequences are in unit.stet.
part of supervisor

// Does all that an input means for the sequences that are underway, and begins no start.
fn Supervisor.advance_sequences(edit self, edit turn: Turn, input: Input) {
  proved require @is_new_turn(turn, input) and @is_as_turn_began(turn) and @only_queues_with_gap()
  claim fails == @is_unknown_unit(input)
  claim if fails { identical(self, old self) }
  claim if succeeds {
    @has_taken(old self, input) and @has_only_sequenced(old turn, turn)
  }

  claim if succeeds { @is_up_to_date(@now) and @is_sequenced(turn) }
  claim if succeeds and @is_quitting { @is_decided(turn) }
  claim if succeeds {
    @queue.size == 0 or @is_gap_underway(@now) or (old self).holds_queue(turn.queue_mode)
  }

  // Whether a unit has had to wait goes by the queue as it was before the input.
  if @queue.is_empty() {
    @take_input(edit turn, input)
    @run_queue_then_timers(edit turn)
  } else {
    @take_input(edit turn, input)
    @run_timers_then_queue(edit turn)
  }

  prove (old self).queue_after_input(input, @now) == turn.before.queue_after_input(input, @now)
  prove every i in 0..@units.size {
    (old self).fault(i, input, @now) == turn.before.fault(i, input, @now)
  }

  prove @has_raised_new_faults(old @listeners, input, turn.outputs)
  prove every i, unit in @units { has_noted(turn, i, unit, (old self).fault(i, input, @now)) }
  prove every i, unit in @units {
    cause = (old self).fault(i, input, @now)
    has_right_lockout((old @units)[i], event_for(unit.config, input), cause, unit)
  }

  prove every i, unit in @units { is_unstaged((old @units)[i], input, unit, turn.outputs) }
  prove @has_moved_queue(old self, input, turn.queue_mode, turn.outputs)
  proof quitting_decides(self, turn)
}

fn Supervisor.take_input(edit self, edit turn: Turn, input: Input) {
  proved require @is_new_turn(turn, input)
  claim fails == @is_unknown_unit(input)
  claim if fails { identical(self, old self) }
  claim if succeeds {
    @has_taken(old self, input) and @has_only_sequenced(old turn, turn)
  }

  claim if succeeds { @has_raised_new_faults(old @listeners, input, turn.outputs) }
  claim if succeeds { switches_on_just(none, old @units, turn.outputs) }
  claim @queue == (old self).queue_after_input(input, @now) and @queue.size <= old @queue.size + 1
  claim if succeeds {
    every i, unit in @units {
      event = event_for(unit.config, input)
      if event is :tick {
        unit == (old @units)[i]
      } else {
        has_handled((old @units)[i], event, @now, unit)
      }
    }
  }

  claim if succeeds {
    every i, unit in @units { is_unstaged((old @units)[i], input, unit, turn.outputs) }
  }

  // A fault has either come with the input, or is left for the tick to find.
  claim if succeeds {
    every i, unit in @units {
      event = event_for(unit.config, input)
      cause = if event is :tick { none } else { (old @units)[i].fault(event, @now) }
      has_noted(turn, i, unit, cause)
        and (old self).fault(i, input, @now) == (cause else unit.fault(:tick, @now))
    }
  }

  match input {
    :tick => {}
    :demand(kw) => @demand.record(kw, @now)
    :for_unit(name, news) => {
      at = @units.find_where(unit => unit.config.name == name) else fail UnknownUnit { name }
      @tell(edit turn, at, news)
    }
    :status => @report_status(edit turn)
    :quit => {
      @is_quitting = true
      @tell_all(edit turn, :quit)
      prove every unit in @units { unit.phase is not :queued }
      proof begins_with_queued_unit(@queue, @units)
      prove @queue.size == 0
    }
  }
}

// Sends the retries that are due, deals with any step that's late, and only then moves the queue.
fn Supervisor.run_timers_then_queue(edit self, edit turn: Turn) {
  proved require @is_heard(turn)
  claim @has_run_timers(
    old self,
    old turn,
    if turn.queue_mode is :held { none } else { (old self).next_due(old @queue, @now) },
    turn,
  )

  @tell_all(edit turn, :tick)
  if turn.queue_mode is :free { @switch_on_next(edit turn) }
}

// A unit that has only just joined an empty queue is switched on directly, if no gap is underway.
fn Supervisor.run_queue_then_timers(edit self, edit turn: Turn) {
  proved require @is_heard(turn)
  claim @has_run_timers(old self, old turn, (old self).next_due(old @queue, @now), turn)

  @switch_on_next(edit turn)

  // A chiller that has just been switched on isn't late, so the tick leaves it as it is.
  prove every k in (old turn.outputs).size..turn.outputs.size {
    every unit in @units {
      if turn.outputs[k] is :command(command) and command.unit == unit.config.name {
        unit.fault(:tick, @now) is none and not unit.is_locked_out()
      }
    }
  }

  @tell_all(edit turn, :tick)
}

fn Supervisor.report_status(self, edit turn: Turn) {
  proved require @is_heard(turn)
  claim @extends(old turn, turn)

  for unit in @units {
    turn.outputs.push(:status(unit.config.name, unit.phase, unit.is_locked_out(), unit.service))
  }
}

fn Supervisor.tell(edit self, edit turn: Turn, at: Int, event: Event) {
  proved require 0 <= at < @units.size == turn.listeners.size
  proved require @heard(turn, at) == @listeners[at].after_event(event, @now)
  claim turn.listeners == old turn.listeners
    and turn.outputs.has(:finished) == (old turn.outputs).has(:finished)
  claim @heard(turn, at) == @listeners[at]
  claim @is_in_effect(old turn.outputs, turn.outputs)
  claim only_adds_notices_on(none, old turn.outputs, turn.outputs)
  claim has_handled((old @units)[at], event, @now, @units[at])
  claim if event is :tick or (old @units)[at].is_up_to_date(@now) { @units[at].is_up_to_date(@now) }
  claim if (old @units)[at].fault(event, @now) is some(cause) {
    is_backed_out(@units[at], cause, turn.outputs) and turn.failed == old turn.failed + [at]
  } else {
    turn.failed == old turn.failed
  }

  claim if (old @listeners)[at].new_fault(event) is some(cause) {
    has_alarm(turn.outputs, @units[at], cause)
  }

  // News that neither fails a start nor answers it leaves its deadline as it was.
  claim if event is :report(_, _) | :flow_lost | :tripped | :reset | :disable | :enable {
    is_waiting = (old @units)[at].fault(event, @now) is none
      and (old @listeners)[at].after_event(event, @now).is_awaited
    @units[at].fault(:tick, @now)
      == if is_waiting { (old @units)[at].fault(:tick, @now) } else { none }
  }

  claim @queue == (old self).queue_after_event(at, event, @now)
  claim if event is :switch_on and (old @units)[at].phase is :queued {
    is_told(turn.outputs, @units[at], :start_chiller)
  }

  claim @units == (old @units).with_item_at(at, @units[at])
  claim every i in 0..@units.size {
    if i != at {
      @heard(turn, i) == (old self).heard(old turn, i) and @listeners[i] == (old @listeners)[i]
    }
  }

  was_queued = @units[at].phase is :queued
  reaction = @units[at].handle(event, @now)
  is_queued = @units[at].phase is :queued
  if is_queued and not was_queued { @queue.push(at) }
  if was_queued and not is_queued { @queue.retain(each => each != at) }
  prove every i in 0..@units.size {
    @queue.has(i) == if i == at { is_queued } else { (old @queue).has(i) }
  }

  prove is_queue_of(@queue, @units)
  @listeners = proof_only(
    @listeners.with_item_at(
      at,
      @listeners[at].after_event(event, @now).after_command(reaction.command),
    )
  )
  name = @units[at].config.name
  if reaction.alarm is some(alarm) { turn.outputs.push(:alarm(name, alarm)) }
  if reaction.command is some(command) { turn.outputs.push(:command(command)) }
  if reaction.needs_standby { turn.failed.push(at) }
}

fn Supervisor.tell_all(edit self, edit turn: Turn, event: Event) {
  proved require @is_heard_from(turn, 0, event)
  claim @extends(old turn, turn)
  claim every i, unit in @units { has_handled((old @units)[i], event, @now, unit) }
  claim @has_noted_faults(old @units, old turn.failed, turn, @units.size, event)
  claim if event is :tick { @is_up_to_date(@now) and @queue == old @queue }

  for at in 0..@units.size {
    invariant @is_heard_from(turn, at, event)
    invariant if event is :tick { @queue == old @queue }
    invariant @is_in_effect(old turn.outputs, turn.outputs)
    invariant every k in (old turn.outputs).size..turn.outputs.size {
      if turn.outputs[k] is :command(command) {
        any i in 0..at { @units[i].config.name == command.unit }
      }
    }

    // The units before `at` have been told, and the rest are untouched.
    invariant every i, unit in @units {
      if i < at { has_handled((old @units)[i], event, @now, unit) } else { unit == (old @units)[i] }
    }

    // Only a unit that awaits an answer has timers.
    if event is :tick and @units[at].phase is not :awaiting(_) { continue }
    @tell(edit turn, at, event)
  }
}
