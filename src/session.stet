// Joins the supervisor to the channel's bytes, and keeps the time. It uses no ports.
import streams
import system
import ./config { Config }
import ./messages
import ./supervisor { Input, Supervisor, UnknownUnit }

type ClockProblem = not_manual | backward

pub unique type Session {
  supervisor: Supervisor,
  has_manual_clock: Bool,
  now: Duration = 0s,
  lines: streams.LineReader = streams.LineReader.new(system.no_limit),
  unsent: Text = "",
}

pub fn Session.new(config: Config, has_manual_clock: Bool) -> Session {
  var session = Session { supervisor: Supervisor.new(config), has_manual_clock }
  session.tick()  // This asks each unit what state it's in.
  session
}

pub fn Session.is_finished(self) -> Bool { @supervisor.is_finished() }
pub fn Session.take_unsent(edit self) -> Text { replace(edit @unsent, "") }

// Tells the session how long it has really been running. A manual clock ignores that.
pub fn Session.note_elapsed(edit self, elapsed: Duration) {
  if not @has_manual_clock { @now = elapsed }
}

pub fn Session.tick(edit self) {
  @handle(:tick) catch _ { panic("a tick names no unit") }
}

pub fn Session.quit(edit self) {
  @handle(:quit) catch _ { panic("quitting names no unit") }
}

// Handles each line that these bytes complete. A bad line is reported and skipped, since the plant
// still needs its supervisor.
pub fn Session.receive(edit self, take bytes: List<u8>, is_last: Bool) {
  while @next_line(edit bytes, is_last) {
    @handle_line() catch e {
      reason = match e {
        messages.Problem(problem) => problem.reason
        UnknownUnit(_) => "no unit has that name"
        ClockProblem(:not_manual) => "the time can only be set with --manual-clock"
        ClockProblem(:backward) => "the time can't go back"
      }

      @unsent.add("error line {@lines.number}: {reason}\n")
    }
  }

  // Time has passed even if the bytes held no message, and more of them may always be waiting.
  @tick()
}

fn Session.next_line(edit self, edit bytes: List<u8>, is_last: Bool) -> Bool {
  if @is_finished() { return false }
  @lines.next_from_buffer(edit bytes, is_last) catch _ { panic("lines have no limit") }
}

fn Session.handle_line(edit self) {
  match messages.parse(@lines.line()) else return {
    :input(input) => @handle(input)
    :time(time) => {
      if not @has_manual_clock { fail ClockProblem.not_manual }
      if time < @now { fail ClockProblem.backward }
      @now = time
      @tick()
    }
  }
}

fn Session.handle(edit self, input: Input) {
  if @is_finished() { return }
  for output in @supervisor.handle(input, @now) { @unsent.add("{messages.format(output)}\n") }
}
