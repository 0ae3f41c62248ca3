// What the supervisor can ask of a unit's equipment, and what the equipment can answer.

pub type Action =
  | check  // Asks what state the unit is in, and changes nothing.
  | open_valve
  | start_pump
  | confirm_flow
  | start_chiller
  | stop_chiller
  | stop_pump
  | close_valve

pub type Answer =
  | found_off      // The chiller has run down, the pump is off and the valve is closed.
  | found_running  // The valve is open, the pump and the chiller are on, and water is flowing.
  | found_partway  // The unit is in any other state.
  | valve_open
  | pump_running
  | flow_confirmed
  | chiller_running
  | run_down
  | pump_stopped
  | valve_closed
