// Which inputs the plant refuses, and what it keeps of the others. None of this runs.
part of supervisor

spec fn Supervisor.is_unknown_unit(self, input: Input) -> Bool {
  input is :for_unit(name, _) and every unit in @units { unit.config.name != name }
}

// Whether no unit, queue, alarm or notice has changed, though the listeners know the time.
spec fn Supervisor.has_only_aged(self, before: Supervisor) -> Bool {
  identical(@units, before.units)
    and (every i, listener in before.listeners {
      @listeners[i] == Listener { ..listener, now: @now }
    })
    and @queue == before.queue
    and @switched_on_at == before.switched_on_at
    and @has_silence == before.has_silence
    and @has_shortage == before.has_shortage
    and @has_unmet_demand == before.has_unmet_demand
    and @announced == before.announced
}

// Whether a reading has been recorded, or quitting has begun, just if the input calls for it.
spec fn Supervisor.has_taken(self, before: Supervisor, input: Input) -> Bool {
  @is_quitting == (before.is_quitting or input is :quit)
    and (if input is :quit {
      every unit in @units {
        unit.phase is :idle | :awaiting(:stop_chiller | :stop_pump | :close_valve)
      }
    })
    and if input is :demand(kw) {
      @demand.readings == before.demand.readings + [Reading { kw, at: @now }]
    } else {
      @demand.readings == before.demand.readings
    }
}
