// Switches queued units on, one in each start gap.
part of supervisor

// Whether an input may switch on a unit that was already queued.
//
// A gap can end while the supervisor is held up, with news of a queued unit's fault waiting among
// the input that it has yet to read. So the queue is held for as long as more input may be waiting,
// and is freed when none is, or when a flood has gone on for too long. That's the session's to say.
// An empty queue has nothing to hold: a unit that needn't wait is switched on in either mode.
pub type QueueMode = held | free

// Whether a unit is queued, and no gap is underway.
pub fn Supervisor.is_switch_on_due(self, now: Duration) -> Bool {
  claim result == not @has_no_needless_wait(now)

  proof begins_with_queued_unit(@queue, @units)
  if @queue.is_empty() { return false }
  gap = @settings.start_gap_seconds else return true
  last = @switched_on_at else return true
  now - last >= gap
}

// Switches on the unit that was queued first, unless a gap is underway.
fn Supervisor.switch_on_next(edit self, edit turn: Turn) {
  proved require @is_heard(turn)
  claim @extends(old turn, turn) and turn.failed == old turn.failed
  claim if (old self).next_due(old @queue, @now) is some(due) {
    0 <= due < @units.size
      and @units == (old @units).with_item_at(due, @units[due])
      and (old @units)[due].phase is :queued
      and has_handled((old @units)[due], :switch_on, @now, @units[due])
      and @units[due].is_up_to_date(@now)
      and is_told(turn.outputs, @units[due], :start_chiller)
      and (every k in (old turn.outputs).size..turn.outputs.size {
        if turn.outputs[k] is :command(command) { command.unit == @units[due].config.name }
      })
      and @queue == without(old @queue, due)
      and @switched_on_at == @now
  } else {
    turn.outputs == old turn.outputs
      and @units == old @units
      and @queue == old @queue
      and @switched_on_at == old @switched_on_at
  }

  if not @is_switch_on_due(@now) { return }
  @tell(edit turn, @queue[0], :switch_on)
  @switched_on_at = @now
}
