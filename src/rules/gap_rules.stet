// When the plant may switch a chiller on, and when it has to. None of this runs.
part of supervisor

// Whether the outputs hold this unit's first `start_chiller`, as opposed to a retry.
spec fn is_switched_on(before: Unit, outputs: [Output]) -> Bool {
  is_told(outputs, before, :start_chiller) and before.phase is not :awaiting(:start_chiller)
}

spec fn Supervisor.is_gap_underway(self, now: Duration) -> Bool {
  gap = @settings.start_gap_seconds else return false
  began = @switched_on_at else return false
  now - began < gap
}

spec fn is_queue_of(queue: [Int], units: [Unit]) -> Bool {
  (every at in queue { 0 <= at < units.size })
    and every i, unit in units { queue.has(i) == (unit.phase is :queued) }
}

spec fn without(queue: [Int], position: Int?) -> [Int] {
  at = position else return queue
  queue.filter(each => each != at)
}

// A unit joins the back of the queue when its flow is confirmed, and the others keep their order.
spec fn Supervisor.queue_after_event(self, at: Int, event: Event, now: Duration) -> [Int] {
  require 0 <= at < @units.size

  if @listeners[at].is_queued() {
    if event is :switch_on | :tripped | :flow_lost | :quit { without(@queue, at) } else { @queue }
  } else if @listeners[at].after_event(event, now).is_queued() {
    @queue + [at]
  } else {
    @queue
  }
}

// The queue once this input has been heard, and before any chiller is switched on.
spec fn Supervisor.queue_after_input(self, input: Input, now: Duration) -> [Int] {
  if input is :quit { return [] }
  :for_unit(name, news) = input else return @queue
  at = @units.find_where(unit => unit.config.name == name) else return @queue
  @queue_after_event(at, news, now)
}

// The unit in this queue whose turn has come, if any's has.
spec fn Supervisor.next_due(self, queue: [Int], now: Duration) -> Int? {
  if @is_gap_underway(now) { none } else { queue.first() }
}

spec fn switches_on_just(due: Int?, before: [Unit], outputs: [Output]) -> Bool {
  every i, unit in before { is_switched_on(unit, outputs) == (due == i) }
}

spec fn Supervisor.holds_queue(self, queue_mode: QueueMode) -> Bool {
  queue_mode is :held and @queue.size > 0
}

// Unless the queue is held, the unit that was queued first is switched on as soon as no gap is
// underway. No other unit ever is.
spec fn Supervisor.has_moved_queue(
  self,
  before: Supervisor,
  input: Input,
  queue_mode: QueueMode,
  outputs: [Output],
) -> Bool {
  waiting = before.queue_after_input(input, @now)
  due = if before.holds_queue(queue_mode) { none } else { before.next_due(waiting, @now) }
  switches_on_just(due, before.units, outputs)
    and @queue == without(waiting, due)
    and @switched_on_at == if due is none { before.switched_on_at } else { @now }
}

// The harm that the gap prevents: no two chillers are switched on less than its length apart.
spec fn Supervisor.keeps_starts_apart(self, before: Supervisor, outputs: [Output]) -> Bool {
  gap = @settings.start_gap_seconds else return true
  every i, unit in before.units {
    if is_switched_on(unit, outputs) {
      @switched_on_at == @now
        and (if before.switched_on_at is some(last) { @now - last >= gap })
        and every j, other in before.units { j == i or not is_switched_on(other, outputs) }
    }
  }
}

spec fn switches_on_no_queued_unit(before: [Unit], outputs: [Output]) -> Bool {
  every unit in before {
    if unit.phase is :queued { not is_switched_on(unit, outputs) }
  }
}

pub spec fn Supervisor.has_no_needless_wait(self, now: Duration) -> Bool {
  @is_gap_underway(now) or every unit in @units { unit.phase is not :queued }
}

// Without the setting, a unit never stays queued from one input to the next.
pub spec fn Supervisor.only_queues_with_gap(self) -> Bool {
  @queue.size == 0 or @settings.start_gap_seconds is not none
}

proof fn begins_with_queued_unit(queue: [Int], units: [Unit]) {
  require is_queue_of(queue, units)
  claim if queue.size > 0 {
    0 <= queue[0] < units.size and units[queue[0]].phase is :queued
  }
}
