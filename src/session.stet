// Joins the supervisor to the channel's bytes, and keeps the time. It uses no ports.
import streams
import ./config { Config }
import ./messages
import ./supervisor { Input, Output, Supervisor, UnknownUnit }
import ./unit { FirstNumber }

type ClockProblem = not_manual | backward

// This is far more than any message needs, and keeps a line that never ends from filling memory.
const max_line_bytes = 1 << 20

// The most that the real clock can move the session's clock at once. The main loop looks at its
// input far more often, unless it's paused or nobody is reading its output.
const longest_step = 1s

pub unique type Session {
  supervisor: Supervisor,
  has_manual_clock: Bool,
  now: Duration = 0s,
  elapsed: Duration = 0s,        // by the real clock, when that was last read
  handled_at: Duration? = none,  // when the supervisor last accepted an input
  lines: streams.LineReader = streams.LineReader.new(max_line_bytes),
  unsent: Text = "",
}
  claim @supervisor.only_queues_with_gap()
  claim if @handled_at is some(time) {
    @supervisor.is_up_to_date(time)
      and @supervisor.has_reported_silence(time)
      and @supervisor.has_no_needless_wait(time)
  }

// Whether every retry, timeout, silence and switch-on that's due by the session's clock has been
// dealt with.
pub spec fn Session.is_up_to_date(self) -> Bool {
  @supervisor.is_up_to_date(@now)
    and @supervisor.has_reported_silence(@now)
    and @supervisor.has_no_needless_wait(@now)
}

pub fn Session.new(config: Config, has_manual_clock: Bool, first_number: FirstNumber) -> Session {
  claim result.is_up_to_date()

  var session = Session { supervisor: Supervisor.new(config, first_number), has_manual_clock }
  session.tick()  // This asks each unit what state it's in.
  session
}

pub fn Session.is_finished(self) -> Bool {
  claim if result { @supervisor.is_all_off() }

  @supervisor.is_finished()
}

// The main loop calls this before each wait, so it can't leave the timers out of any round.
pub fn Session.take_unsent(edit self) -> Text {
  proved require @is_up_to_date()
  claim result == old @unsent and @unsent == ""

  replace(edit @unsent, "")
}

// Tells the session how long it has really been running. A manual clock ignores that.
//
// The messages that were sent during a hold-up have yet to be read. If all of it counted, the last
// reading would seem to have lasted, and an answer that's waiting would seem to be late.
pub fn Session.note_elapsed(edit self, elapsed: Duration) {
  if not @has_manual_clock { @now += min(elapsed - @elapsed, longest_step) }
  @elapsed = elapsed
}

// Each input may begin a rotation. So a tick only counts as one if time has passed, or a session on
// the manual clock would depend on how its lines happened to arrive.
pub fn Session.tick(edit self) {
  if @handled_at == @now { return }
  @handle(:tick) catch _ { panic("a tick names no unit") }
}

pub fn Session.quit(edit self) {
  @handle(:quit) catch _ { panic("quitting names no unit") }
}

// Handles each line that these bytes complete. A bad line is reported and skipped, since the plant
// still needs its supervisor.
pub fn Session.receive(edit self, take bytes: List<u8>, is_last: Bool) {
  claim @is_up_to_date()
  claim (old @unsent).bytes.is_prefix_of(@unsent.bytes)

  while not @is_finished() {
    {
      if not @lines.next_from_buffer(edit bytes, is_last) { break }
      @handle_line()
    } catch e {
      reason = match e {
        streams.LineTooLong(_) => "the line is too long"
        messages.Problem(problem) => problem.reason
        UnknownUnit(_) => "no unit has that name"
        ClockProblem(:not_manual) => "the time can only be set with --manual-clock"
        ClockProblem(:backward) => "the time can't go back"
      }

      @unsent.add("error line {@lines.number}: {reason}\n")
    }
  }

  // Time has passed even if the bytes held no message, and more of them may always be waiting.
  @tick()
}

fn Session.handle_line(edit self) {
  // A line that holds an input is passed on as it was read, and no other input is made up.
  claim Session.handle.calls.size <= 1
  claim if messages.parse((old @lines).line()) returns some(:input(input)) {
    Session.handle(_, input) called
  }

  claim before Session.handle(_, input) {
    input is :tick
      or (messages.parse((old @lines).line()) returns some(:input(parsed)) and parsed == input)
  }

  match messages.parse(@lines.line()) else return {
    :input(input) => @handle(input)
    :time(time) => {
      if not @has_manual_clock { fail ClockProblem.not_manual }
      if time < @now { fail ClockProblem.backward }
      @now = time
      @handle(:tick)
    }
  }
}

spec fn as_lines(outputs: [Output]) -> [u8] {
  outputs.flat_map(output => messages.format(output).bytes + ['\n'])
}

fn add_lines(edit text: Text, outputs: [Output]) {
  claim text.bytes == (old text).bytes + as_lines(outputs)

  for output in outputs { text.add("{messages.format(output)}\n") }
}

fn Session.handle(edit self, input: Input) {
  claim if succeeds { @is_up_to_date() }

  // The supervisor gets the input once, and all that it says is sent on, in order.
  claim Supervisor.handle.calls.size == if (old self).is_finished() { 0 } else { 1 }
  claim before Supervisor.handle(_, given, time) { given == input and time == old @now }
  claim every Supervisor.handle(_, _, _) returned outputs {
    @unsent.bytes == (old @unsent).bytes + as_lines(outputs)
  }

  if @is_finished() { return }
  add_lines(edit @unsent, @supervisor.handle(input, @now))
  @handled_at = @now
}
