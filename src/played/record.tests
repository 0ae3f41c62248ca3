// What the judge knows of one unit, from its settings and from all that has passed on the channel.
import ./channel { Report }

pub data Record {
  kw: Int,
  priority: Int,
  min_run: Int,
  min_rest: Int,
  switched_on_at: Int = 0,  // when the chiller really began to run
  // What has passed on the channel, beginning with the latest command.
  number: Int = 0,
  action: Text = "",
  asked_at: Int = 0,  // when that action was first asked for
  sent_at: Int = 0,
  is_late: Bool = false,  // An alarm has said so.
  heard: Text = "",       // the delivered answer to that command
  heard_at: Int = 0,
  flutters: Int = 0,         // the losses of flow during this check or confirmation of flow
  is_doubted: Bool = false,  // One has come since that command's number was first sent.
  faults: List<Text> = [],   // the alarms for them since the last reset
  run_time: Int = 0,         // the seconds between its reports of running and its commands to stop
  is_rotating: Bool = false,
  is_disabled: Bool = false,
  // Each has been said since it was last enabled.
  is_out_of_service: Bool = false,
  has_no_relief: Bool = false,
}

pub fn Record.is_running(self) -> Bool { @heard == "chiller_running" or @heard == "found_running" }
pub fn Record.has_failed(self) -> Bool { not @faults.is_empty() }

pub fn Record.is_on_duty(self) -> Bool {
  @is_running() or ["open_valve", "start_pump", "confirm_flow", "start_chiller"].has(@action)
}

pub fn Record.is_leaving(self) -> Bool { @is_on_duty() and (@is_disabled or @is_rotating) }
pub fn Record.is_idle(self) -> Bool { @heard == "valve_closed" or @heard == "found_off" }

pub fn Record.is_twin_of(self, other: Record) -> Bool {
  @kw == other.kw and @priority == other.priority
}

pub fn Record.is_asked_of_flow(self) -> Bool {
  @heard == "" and (@action == "check" or @action == "confirm_flow")
}

pub fn Record.is_ready(self, now: Int) -> Bool {
  @is_idle() and now - @heard_at >= @min_rest and not @has_failed() and not @is_disabled
}

pub fn Record.is_answered_by(self, report: Report) -> Bool {
  tells_of_flow = report.answer == "flow_confirmed" or report.answer == "found_running"
  report.number == @number and @heard == "" and not (tells_of_flow and @is_doubted)
}
