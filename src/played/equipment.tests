// One unit's valve, pump and chiller. They do as they're told, and leave it to the judge to object.
pub data Machine {
  kw: Int,
  is_valve_open: Bool,
  is_pump_on: Bool,
  is_chiller_on: Bool,
  is_blocked: Bool = false,  // No water can flow.
  still_at: Int = 0,         // when the chiller has finished running down
}

pub fn Machine.is_off(self) -> Bool { not (@is_valve_open or @is_pump_on or @is_chiller_on) }

// Carries out a command, and returns the answer if it's complete.
pub fn Machine.obey(edit self, action: Str, now: Int, run_down_time: Int) -> Text? {
  has_flow = @is_valve_open and @is_pump_on and not @is_blocked
  match action {
    "check" => if @is_off() {
      "found_off"
    } else if @is_chiller_on and has_flow {
      "found_running"
    } else {
      "found_partway"
    }
    "open_valve" => {
      @is_valve_open = true
      "valve_open"
    }
    "start_pump" => {
      @is_pump_on = true
      "pump_running"
    }
    "confirm_flow" => if has_flow { "flow_confirmed" } else { none }
    "start_chiller" => {
      @is_chiller_on = true
      "chiller_running"
    }
    "stop_chiller" => {
      if @is_chiller_on { @still_at = now + run_down_time }
      @is_chiller_on = false
      if now >= @still_at { "run_down" } else { none }
    }
    "stop_pump" => {
      @is_pump_on = false
      "pump_stopped"
    }
    "close_valve" => {
      @is_valve_open = false
      "valve_closed"
    }
    else => panic("an unknown action")
  }
}
