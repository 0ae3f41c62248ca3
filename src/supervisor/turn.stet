// A turn is all that one input leads to. This begins and ends one.
part of supervisor

// What one input has led to so far.
type Turn {
  queue_mode: QueueMode,
  was_silent: Bool,  // The meter was silent as the input came, which a reading mustn't hide.
  outputs: List<Output> = [],
  failed: List<Int> = [],      // the positions of the units that need a standby
  rotated: Int? = none,        // the unit that began rotating
  cancelled: Int? = none,      // the unit whose rotation was cancelled
  lacks_relief: Bool = false,  // Demand calls for another unit, and none can start.
  input: ProofOnly<Input>,
  before: ProofOnly<Supervisor>,         // the plant as the last input left it
  listeners: ProofOnly<List<Listener>>,  // They've heard the input, and none of the outputs.
}

// Moves the plant's clock on to `now`.
fn Supervisor.begin_turn(edit self, input: Input, now: Duration, queue_mode: QueueMode) -> Turn {
  require now >= @now
  claim @now == now and @has_only_aged(old self) and @unmet_time == (old self).tally_at(now)
  claim identical(result.before, old self) and result.queue_mode == queue_mode
  claim @is_new_turn(result, input) and @is_as_turn_began(result)
  claim result.was_silent == (old self).is_meter_silent(now)

  @tally_unmet_time(now)
  @now = now
  @listeners = proof_only(@listeners.map(listener => Listener { ..listener, now }))
  Turn {
    queue_mode,
    was_silent: @demand.is_silent(now),
    input: proof_only(input),
    before: proof_only(old self),
    listeners: proof_only(
      range_list(0, @units.size).map(i => after_input(@listeners[i], @units[i].config, input, now))
    ),
  }
}

fn Supervisor.report_finished(self, edit turn: Turn) {
  proved require @is_decided(turn) and @has_told_of_rotations(turn)
  claim @is_decided(turn)
  claim @subject(:rotating, turn.outputs) == turn.rotated by {
    finds_subject(self, :rotating, turn.outputs, turn.rotated)
  }

  claim @subject(:rotation_cancelled, turn.outputs) == turn.cancelled by {
    finds_subject(self, :rotation_cancelled, turn.outputs, turn.cancelled)
  }

  claim turn.outputs
    == if @is_finished() { old turn.outputs + [Output.finished] } else { old turn.outputs }
  claim only_adds_notices_on(none, old turn.outputs, turn.outputs)

  if @is_finished() { turn.outputs.push(:finished) }
}
