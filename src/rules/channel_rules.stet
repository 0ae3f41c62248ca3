// Gives each unit one of safety.stet's listeners, on the channel that all the units share. A
// listener goes by the names in the messages, as the equipment does. None of this runs.
part of supervisor

spec fn are_named_apart(units: [Unit]) -> Bool {
  every i in 0..units.size {
    every j in 0..i { units[i].config.name != units[j].config.name }
  }
}

// What an input means for one unit. If it's about something else, only time has passed.
spec fn event_for(config: UnitConfig, input: Input) -> Event {
  match input {
    :for_unit(name, news) if name == config.name => news
    :quit => :quit
    :for_unit(_, _) | :tick | :demand(_) | :status => :tick
  }
}

spec fn after_input(
  listener: Listener,
  config: UnitConfig,
  input: Input,
  now: Duration,
) -> Listener {
  listener.after_event(event_for(config, input), now)
}

// It's none if the listener objects to one of its unit's commands.
spec fn after_outputs(listener: Listener, config: UnitConfig, outputs: [Output]) -> Listener? {
  last = outputs.last() else return listener
  earlier = try after_outputs(listener, config, outputs[..outputs.size - 1])
  :command(command) = last else return earlier
  if command.unit != config.name { return earlier }
  if earlier.allows(command, config) { earlier.after_command(command) } else { none }
}

spec fn is_told(outputs: [Output], unit: Unit, action: Action) -> Bool {
  any output in outputs {
    output is :command(command) and command.unit == unit.config.name and command.action == action
  }
}

// Whether each unit's listener hears just the messages that name it, and doesn't object to any.
spec fn Supervisor.is_heard_without_objection(
  self,
  before: [Listener],
  input: Input,
  outputs: [Output],
) -> Bool {
  before.size == @units.size and every i, unit in @units {
    heard = after_input(before[i], unit.config, input, @now)
    after_outputs(heard, unit.config, outputs) == @listeners[i]
  }
}
