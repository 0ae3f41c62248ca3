// What the parts of a turn tell each other, so that `Supervisor.handle` can be proved. The rules
// that a user relies on are in the other files here. None of this runs.
part of supervisor

// Every part of a turn.

// One unit's listener, once it has heard the turn so far.
spec fn Supervisor.heard(self, turn: Turn, at: Int) -> Listener? {
  require 0 <= at < @units.size == turn.listeners.size

  after_outputs(turn.listeners[at], @units[at].config, turn.outputs)
}

spec fn Supervisor.is_heard(self, turn: Turn) -> Bool { @is_heard_from(turn, @units.size, :tick) }

// Whether the turn holds all that the units have done, when those from `next` on have yet to be
// told of the event.
spec fn Supervisor.is_heard_from(self, turn: Turn, next: Int, event: Event) -> Bool {
  turn.listeners.size == @units.size
    and not turn.outputs.has(:finished)
    and every i in 0..@units.size {
      @heard(turn, i)
        == if i < next { @listeners[i] } else { @listeners[i].after_event(event, @now) }
    }
}

// The notices that are about one of these only come from one part of a turn.
spec type Topic = meter | standbys | handovers

// What a part of a turn leaves true if it gives no notice on any topic.
spec fn Supervisor.extends(self, earlier: Turn, turn: Turn) -> Bool {
  @extends_on(none, earlier, turn)
}

// What any part of a turn leaves true. It only gives notices on its own topic.
spec fn Supervisor.extends_on(self, topic: Topic?, earlier: Turn, turn: Turn) -> Bool {
  @is_heard(turn)
    and turn.listeners == earlier.listeners
    and @is_in_effect(earlier.outputs, turn.outputs)
    and only_adds_notices_on(topic, earlier.outputs, turn.outputs)
}

spec fn only_adds_notices_on(topic: Topic?, earlier: [Output], outputs: [Output]) -> Bool {
  (topic == :meter or meter_notices(outputs) == meter_notices(earlier))
    and (topic == :standbys or standby_notices(outputs) == standby_notices(earlier))
    and (topic == :handovers or handover_notices(outputs) == handover_notices(earlier))
}

// Whether outputs have only been added, and each new command is the one that its unit now awaits.
spec fn Supervisor.is_in_effect(self, earlier: [Output], outputs: [Output]) -> Bool {
  earlier.is_prefix_of(outputs) and every k in earlier.size..outputs.size {
    if outputs[k] is :command(command) {
      every unit in @units {
        if unit.config.name == command.unit { unit.phase == :awaiting(command.action) }
      }
    }
  }
}

// How far a turn has got. It begins, its sequences advance, and then staging decides.

spec fn Supervisor.is_as_turn_began(self, turn: Turn) -> Bool {
  @has_only_aged(turn.before)
    and @settings == turn.before.settings
    and turn.rotated is none
    and turn.cancelled is none
    and not turn.lacks_relief
}

// Whether the faults, the forced stops and the switch-on are known, and nothing has been staged.
spec fn Supervisor.is_sequenced(self, turn: Turn) -> Bool {
  opaque

  before = turn.before
  before.units.size == @units.size
    and (every i, unit in @units { unit.config == before.units[i].config })
    and turn.rotated is none
    and turn.cancelled is none
    and standby_notices(turn.outputs).size == 0
    and @has_raised_new_faults(before.listeners, turn.input, turn.outputs)
    and @has_moved_queue(before, turn.input, turn.queue_mode, turn.outputs)
    and every i, unit in @units {
      cause = before.fault(i, turn.input, @now)
      has_noted(turn, i, unit, cause)
        and has_right_lockout(before.units[i], event_for(unit.config, turn.input), cause, unit)
        and is_unstaged(before.units[i], turn.input, unit, turn.outputs)
        and if unit.phase is :awaiting(:start_chiller) {
          before.units[i].phase == unit.phase or is_told(turn.outputs, unit, :start_chiller)
        }
    }
}

// Whether every command has been given and keeps the rules, so that only notices are left to give.
spec fn Supervisor.is_decided(self, turn: Turn) -> Bool {
  opaque

  before = turn.before
  @has_reason_for_starts(before.units, turn.cancelled, turn.outputs)
    and @has_reason_for_stops(before.units, turn.input, turn.rotated, turn.outputs)
    and @has_reason_for_rotations(before.units, turn.rotated, turn.cancelled)
    and @has_met_faults(before, turn.input, turn.rotated, turn.outputs)
    and @has_moved_queue(before, turn.input, turn.queue_mode, turn.outputs)
}

// A plant that's quitting stages nothing.
proof fn quitting_decides(plant: Supervisor, turn: Turn) {
  require plant.is_sequenced(turn)
  claim if plant.is_quitting { plant.is_decided(turn) }
}

proof fn staging_decides(earlier: Supervisor, earlier_turn: Turn, plant: Supervisor, turn: Turn) {
  require earlier.is_sequenced(earlier_turn) and plant.has_staged(earlier, earlier_turn, turn)
  require identical(turn.before, earlier_turn.before)
    and turn.input == earlier_turn.input
    and turn.queue_mode == earlier_turn.queue_mode
  claim plant.is_decided(turn)

  before = turn.before
  prove every i, unit in earlier.units {
    cause = before.fault(i, turn.input, plant.now)
    has_noted(earlier_turn, i, unit, cause)
      and has_right_lockout(before.units[i], event_for(unit.config, turn.input), cause, unit)
      and is_unstaged(before.units[i], turn.input, unit, earlier_turn.outputs)
  }

  prove plant.has_reason_for_starts(before.units, turn.cancelled, turn.outputs)
  prove plant.has_reason_for_stops(before.units, turn.input, turn.rotated, turn.outputs)
  prove plant.has_raised_new_faults(before.listeners, turn.input, turn.outputs)
  prove plant.has_met_faults(before, turn.input, turn.rotated, turn.outputs)
}

// The notices of handovers take nothing away from what has been decided.
proof fn stays_decided(earlier: Supervisor, earlier_turn: Turn, plant: Supervisor, turn: Turn) {
  require earlier.is_decided(earlier_turn)
  require identical(plant, Supervisor { ..earlier, announced: plant.announced })
  require identical(turn, Turn { ..earlier_turn, outputs: turn.outputs })
  require earlier_turn.outputs.is_prefix_of(turn.outputs)
  require standby_notices(turn.outputs) == standby_notices(earlier_turn.outputs)
  require every k in earlier_turn.outputs.size..turn.outputs.size {
    turn.outputs[k] is :handover(_, _)
  }

  claim plant.is_decided(turn)
}

// What an event does to one unit.

spec fn has_handled(before: Unit, event: Event, now: Duration, after: Unit) -> Bool {
  is_same = after.phase == before.phase
  is_stopping = after.phase is :awaiting(:stop_chiller)
  has_right_lockout(before, event, before.fault(event, now), after)
    and after.service == service_after(before, event, after.phase)
    and match event {
      :start => if before.can_start(now) { is_started(before, after, now) }
      :stop => if before.can_stop(now) { is_stopped(before, after, now) }
      :switch_on => if before.phase is :queued {
        after.phase is :awaiting(:start_chiller)
      } else {
        is_same
      }
      :quit => (is_same or is_stopping)
        and after.phase is :idle | :awaiting(:stop_chiller | :stop_pump | :close_valve)
      :tick | :flow_lost | :tripped => is_same or (is_stopping and after.is_locked_out())
      :reset | :disable | :enable => is_same
      :rotate | :cancel_rotation => is_same and after.can_stop(now) == before.can_stop(now)
      :report(_, answer) => is_same
        or (after.phase is not :awaiting(:open_valve | :start_chiller)
          and (after.phase is not :idle or before.phase is :awaiting(:check | :close_valve))
          and is_stopping == (before.phase is :awaiting(:check) and answer is :found_partway))
    }
}

spec fn service_after(before: Unit, event: Event, phase: Phase) -> Service {
  match (before.service, event) {
    (_, :disable) => :disabled
    (:disabled, :enable) | (:rotating, :cancel_rotation) => :normal
    (:normal, :rotate) | (:rotating, _) => if phase is :running { :rotating } else { :normal }
    else => before.service
  }
}

spec fn is_started(before: Unit, after: Unit, now: Duration) -> Bool {
  before.can_start(now)
    and after.phase is :awaiting(:open_valve)
    and after.service is :normal
    and not after.is_locked_out()
    and after.is_up_to_date(now)
}

spec fn is_stopped(before: Unit, after: Unit, now: Duration) -> Bool {
  before.can_stop(now)
    and after.phase is :awaiting(:stop_chiller)
    and after.service
      == (if before.service is :disabled { Service.disabled } else { Service.normal })
    and not after.is_locked_out()
    and after.is_up_to_date(now)
}

// Whether nothing has changed but that a rotation has begun or ended.
spec fn runs_on(before: Unit, after: Unit, now: Duration) -> Bool {
  before.phase is :running
    and after.phase is :running
    and before.service is not :disabled
    and after.service is not :disabled
    and after.can_stop(now) == before.can_stop(now)
}

// The sequences.

spec fn Supervisor.is_new_turn(self, turn: Turn, input: Input) -> Bool {
  turn.input == input
    and turn.outputs.size == 0
    and turn.failed.size == 0
    and turn.listeners.size == @units.size
    and every i, unit in @units {
      turn.listeners[i] == after_input(@listeners[i], unit.config, input, @now)
    }
}

// Whether the turn holds all that the units have done, and none of the plant's own notices.
spec fn Supervisor.has_only_sequenced(self, earlier: Turn, turn: Turn) -> Bool {
  @is_heard(turn)
    and turn.listeners == earlier.listeners
    and meter_notices(turn.outputs).size == 0
    and handover_notices(turn.outputs).size == 0
    and standby_notices(turn.outputs).size == 0
}

// Whether the outputs so far begin no start for this unit, and no stop but a forced one.
spec fn is_unstaged(before: Unit, input: Input, after: Unit, outputs: [Output]) -> Bool {
  is_starting = is_told(outputs, after, :open_valve) or after.phase is :awaiting(:open_valve)
  is_stopping = is_told(outputs, after, :stop_chiller) or after.phase is :awaiting(:stop_chiller)
  (if before.phase is :awaiting(:open_valve) { after.phase is not :idle } else { not is_starting })
    and (before.phase is :awaiting(:stop_chiller)
      or not is_stopping
      or must_stop(before, input, after))
    and (after.service is not :rotating or before.service is :rotating)
}

// Whether every unit has had its tick, apart from the one that was due and has been switched on.
spec fn Supervisor.has_run_timers(
  self,
  earlier: Supervisor,
  earlier_turn: Turn,
  due: Int?,
  turn: Turn,
) -> Bool {
  @extends(earlier_turn, turn)
    and @is_up_to_date(@now)
    and @has_noted_faults(earlier.units, earlier_turn.failed, turn, @units.size, :tick)
    and @queue == without(earlier.queue, due)
    and @switched_on_at == (if due is none { earlier.switched_on_at } else { @now })
    and every i, unit in @units {
      if due == i {
        earlier.units[i].phase is :queued
          and has_handled(earlier.units[i], :switch_on, @now, unit)
          and is_told(turn.outputs, unit, :start_chiller)
      } else {
        has_handled(earlier.units[i], :tick, @now, unit)
      }
    }
}

spec fn has_noted(turn: Turn, at: Int, unit: Unit, fault: Alarm?) -> Bool {
  cause = fault else return turn.failed.count_of(at) == 0
  turn.failed.count_of(at) == 1 and is_backed_out(unit, cause, turn.outputs)
}

// Whether the units before `next` have been told of the event, and the turn has noted their faults.
spec fn Supervisor.has_noted_faults(
  self,
  before: [Unit],
  failed: [Int],
  turn: Turn,
  next: Int,
  event: Event,
) -> Bool {
  before.size == @units.size and every i, unit in @units {
    if i < next and before[i].fault(event, @now) is some(cause) {
      is_backed_out(unit, cause, turn.outputs) and turn.failed.count_of(i) == failed.count_of(i) + 1
    } else {
      turn.failed.count_of(i) == failed.count_of(i)
    }
  }
}

// Staging.

spec fn Supervisor.is_summed_up_by(self, demand: Lasting) -> Bool {
  max_age = @settings.max_reading_age_seconds
  is_lowest(demand.at_least, @demand.readings, @settings.start_delay_seconds, max_age, @now)
    and is_highest(demand.at_most, @demand.readings, @settings.stop_delay_seconds, max_age, @now)
}

spec fn Supervisor.has_replaced(
  self,
  before: [Unit],
  failed: [Int],
  rotated: Int?,
  outputs: [Output],
) -> Bool {
  @are_standby_notices_true(before, outputs) and every i, unit in @units {
    standby_count(outputs, unit) <= failed.count_of(i)
      and (standby_count(outputs, unit) == failed.count_of(i)
        or @stayed_within(staying_kw(@units) + @kw_of(rotated)))
  }
}

spec fn Supervisor.needs_those_started(
  self,
  before: [Unit],
  cancelled: Int?,
  outputs: [Output],
) -> Bool {
  before.size == @units.size and every i, unit in @units {
    if is_started(before[i], unit, @now) {
      is_standby(outputs, unit) or @needs_all_started(before, cancelled)
    }
  }
}

// What staging has done since the turn was sequenced, and its reasons.
spec fn Supervisor.has_staged(self, earlier: Supervisor, earlier_turn: Turn, turn: Turn) -> Bool {
  @now == earlier.now
    and not @is_quitting
    and @queue == earlier.queue
    and @switched_on_at == earlier.switched_on_at
    and @has_replaced(earlier.units, earlier_turn.failed, turn.rotated, turn.outputs)
    and @has_reason_for_rotations(earlier.units, turn.rotated, turn.cancelled)
    and @needs_those_started(earlier.units, turn.cancelled, turn.outputs)
    and @is_in_effect(earlier_turn.outputs, turn.outputs)
    and every i, unit in @units {
      before = earlier.units[i]
      unit.config == before.config
        and (unit == before
          or is_started(before, unit, @now)
          or is_stopped(before, unit, @now)
          or runs_on(before, unit, @now))
        and if is_stopped(before, unit, @now) {
          @can_do_without(before.service is not :normal or turn.rotated == i)
        }
    }
}

// Neither a cancellation nor a stop takes away the reason for the starts before it.
proof fn stays_needed(earlier: Supervisor, later: Supervisor, before: [Unit], cancelled: Int?) {
  require later.demand.readings == earlier.demand.readings
    and later.settings == earlier.settings
    and later.now == earlier.now
  require staying_kw(later.units) - later.kw_of(cancelled) <= staying_kw(earlier.units)
  require later.units.size == earlier.units.size and every i, unit in earlier.units {
    if unit.phase is :awaiting(:open_valve) { later.units[i] == unit }
  }

  claim if earlier.needs_all_started(before, none) { later.needs_all_started(before, cancelled) }
}

// The notices of handovers.

spec fn Supervisor.has_reported(self, at: Int, earlier: HandoverNotice?, turn: Turn) -> Bool {
  require 0 <= at < @units.size

  has_right_notices(@units[at], turn.lacks_relief, earlier, @announced[at], turn.outputs)
    and has_handover_notice(turn.outputs, @units[at], :rotating) == (turn.rotated == at)
    and has_handover_notice(turn.outputs, @units[at], :rotation_cancelled) == (turn.cancelled == at)
}

spec fn Supervisor.has_told_of_rotations(self, turn: Turn) -> Bool {
  (if turn.rotated is some(at) { 0 <= at < @units.size })
    and (if turn.cancelled is some(at) { 0 <= at < @units.size })
    and every i, unit in @units {
      has_handover_notice(turn.outputs, unit, :rotating) == (turn.rotated == i)
        and has_handover_notice(turn.outputs, unit, :rotation_cancelled) == (turn.cancelled == i)
    }
}

proof fn finds_subject(
  plant: Supervisor,
  notice: HandoverNotice,
  outputs: [Output],
  position: Int?,
) {
  require if position is some(at) { 0 <= at < plant.units.size }
  require every i, unit in plant.units {
    has_handover_notice(outputs, unit, notice) == (position == i)
  }

  claim plant.subject(notice, outputs) == position

  prove if position is some(at) { has_handover_notice(outputs, plant.units[at], notice) }
}
