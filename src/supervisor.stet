// The whole plant. It takes one input and the time, and returns what to send. It never waits, so
// any number of sequences can be underway at once. `Supervisor.handle` lists the steps of that
// turn, and each concern has its code in supervisor/.
part supervisor/turn
part supervisor/sequences
part supervisor/queue
part supervisor/starts_and_stops
part supervisor/standbys
part supervisor/handovers
part supervisor/alarms

// These define the terms that the claims use. None of them runs.
part rules/capacity_rules
part rules/channel_rules
part rules/gap_rules
part rules/handover_rules
part rules/input_rules
part rules/meter_rules
part rules/staging_rules
part rules/standby_rules
part rules/turn_rules

import ./config { Config, Kw, StagingSettings, UnitConfig }
import ./demand {
  Demand, Lasting, Reading, covers, expiry_or, has_expired, is_highest, is_lowest, is_recent,
}
import ./equipment { Action }
import ./staging { on_duty_kw, running_kw, staying_kw, staying_running_kw }
import ./unit { Alarm, Command, Event, FirstNumber, Listener, Phase, Service, Unit }

// What the channel can say about a unit. Only staging can start or stop one.
pub type News = Event
  where it is :report(_, _) | :flow_lost | :tripped | :reset | :disable | :enable

pub type Input = tick | demand(Kw) | for_unit(Text, News) | status | quit

// What the operator is told of a unit's handover.
pub type HandoverNotice = out_of_service | no_relief | rotating | rotation_cancelled

pub type Output =
  | command(Command)
  | alarm(Text, Alarm)
  | standby(failed: Text, replacement: Text)
  | no_standby(Text)
  | shortage_began
  | shortage_ended
  | unmet_demand_began
  | unmet_demand_ended
  | silence_began
  | silence_ended
  | status(Text, Phase, is_locked_out: Bool, Service)
  | handover(Text, HandoverNotice)
  | finished

pub data UnknownUnit { name: Text }

pub type Supervisor {
  settings: StagingSettings,
  units: List<Unit>,
  demand: Demand,
  is_quitting: Bool = false,
  has_shortage: Bool = false,
  has_unmet_demand: Bool = false,
  has_silence: Bool = false,
  unmet_time: Duration = 0s,  // a tally, which rises while demand is unmet and otherwise falls
  announced: List<HandoverNotice?>,  // for each unit, the latest notice since it was disabled
  queue: List<Int> = [],  // the positions of the queued units, in the order that they were queued
  switched_on_at: Duration? = none,  // when the latest chiller was
  now: Duration = 0s,
  listeners: ProofOnly<List<Listener>>,  // one for each unit
}
  claim are_named_apart(@units) and @announced.size == @units.size
  claim is_queue_of(@queue, @units)
  claim 0s <= @unmet_time <= 5 * @settings.start_delay_seconds
  claim @listeners.size == @units.size and every i, unit in @units {
    unit.agrees_with(@listeners[i]) and @listeners[i].now == @now
  }
  claim @demand.start_delay() == @settings.start_delay_seconds
    and @demand.stop_delay() == @settings.stop_delay_seconds
    and @demand.max_age() == @settings.max_reading_age_seconds
  claim every method {
    @settings == old @settings and @units.size == old @units.size and every i, unit in @units {
      unit.config == (old @units)[i].config and unit.timeouts == (old @units)[i].timeouts
    }
  }

pub fn Supervisor.new(config: Config, first_number: FirstNumber) -> Supervisor {
  claim result.settings == config.staging and result.units.size == config.units.size
  claim every i, unit in result.units {
    unit.config == config.units[i] and unit.timeouts == config.timeouts
  }

  claim every listener in result.listeners { listener == Listener {} }
  claim every notice in result.announced { notice is none }
  claim result.demand.readings.size == 0 and not result.is_quitting and not result.has_silence
  claim result.queue.size == 0 and result.switched_on_at is none
  claim result.unmet_time == 0s and not result.has_unmet_demand and not result.has_shortage

  Supervisor {
    settings: config.staging,
    units: config.units.map(each => Unit.new(each, config.timeouts, first_number)),
    demand: Demand.new(config.staging),
    announced: config.units.map(_ => none),
    listeners: proof_only(config.units.map(_ => Listener {})),
  }
}

pub fn Supervisor.is_finished(self) -> Bool {
  claim result == (@is_quitting and every unit in @units { unit.phase is :idle })
  claim if result { @is_all_off() }

  @is_quitting and @units.all(unit => unit.phase is :idle)
}

// Whether every chiller, pump and valve has been reported off, and not told to start since.
pub spec fn Supervisor.is_all_off(self) -> Bool {
  every listener in @listeners { listener.is_all_off() }
}

pub spec fn Supervisor.is_up_to_date(self, now: Duration) -> Bool {
  every unit in @units { unit.is_up_to_date(now) }
}

// Takes one input, and returns what to send. `now` is the time since the supervisor started.
pub fn Supervisor.handle(
  edit self,
  input: Input,
  now: Duration,
  queue_mode: QueueMode = :free,
) -> List<Output> {
  require now >= @now
  proved require @only_queues_with_gap()
  claim terminates
  claim @now == now and @has_taken(old self, input) and @only_queues_with_gap()

  // Only news of a unit that doesn't exist is refused, and then only time passes.
  claim fails == @is_unknown_unit(input)
  claim if fails { @has_only_aged(old self) }

  // Every command is safe, as judged by each unit's listener.
  claim if succeeds { @is_heard_without_objection(old @listeners, input, result) }

  // A brief swing in demand never starts or stops a chiller, and lasting demand always does.
  claim if succeeds { @has_reason_for_staging(old @units, input, result) }
  claim if succeeds and not @is_quitting { @follows_demand() }

  // A unit that fails is backed out, and gets a standby or an alarm. No other unit gets one.
  claim if succeeds {
    @has_met_faults(old self, input, @subject(:rotating, result), result)
  }

  // The operator is told when a disabled unit is off or has no relief, and it really is off.
  claim if succeeds { @has_told_of_disabled_units(old @announced, result) }

  // The queue moves in its turn. Starting currents never add up, no queued unit is switched on
  // while news of its fault may be waiting, and otherwise none waits once the gap is over.
  claim if succeeds { @has_moved_queue(old self, input, queue_mode, result) }
  claim if succeeds { @keeps_starts_apart(old self, result) }
  claim if succeeds and queue_mode is :held { switches_on_no_queued_unit(old @units, result) }
  claim if succeeds and queue_mode is :free { @has_no_needless_wait(now) }

  // Each of the plant's three alarms is raised and cleared when it should be.
  claim if succeeds {
    meter_notices(result) == (old self).meter_notices_due(input, now)
  }

  claim if succeeds { @has_reported_silence(now) }
  claim if succeeds { @has_shortage == @is_shortage_due(old @has_shortage) }
  claim if succeeds { @has_reported_unmet_demand(old @has_unmet_demand, result) }
  claim @unmet_time == (old self).tally_at(now)

  // Whatever the input, and whatever the other units are waiting for, nothing is left undone.
  claim if succeeds {
    @is_up_to_date(now) and result.has(:finished) == @is_finished()
  }

  var turn = @begin_turn(input, now, queue_mode)
  @advance_sequences(edit turn, input)
  if not @is_quitting {
    @report_silence(edit turn)
    demand = @demand.lasting(now)
    @stage(edit turn, demand)
    @report_shortage(edit turn, demand)
    @report_unmet_demand(edit turn)
  }

  @report_handovers(edit turn)
  @report_finished(edit turn)
  turn.outputs
}
