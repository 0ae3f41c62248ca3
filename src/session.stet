// Joins the supervisor to the channel's bytes, and keeps the time. It uses no ports.
import streams
import ./config { Config }
import ./messages
import ./supervisor { Input, Output, QueueMode, Supervisor, UnknownUnit }
import ./unit { FirstNumber }

type ClockProblem = not_manual | backward

// This is far more than any message needs, and keeps a line that never ends from filling memory.
const max_line_bytes = 1 << 20

// The most that the real clock can move the session's clock at once. The main loop looks at its
// input far more often, unless it's paused or nobody is reading its output.
const longest_step = 1s

// How much input the queue is held for once a switch-on is due. A flood mustn't hold it for good.
const max_backlog_bytes = 1 << 20

pub unique type Session {
  supervisor: Supervisor,
  has_manual_clock: Bool,
  now: Duration = 0s,
  elapsed: Duration = 0s,        // by the real clock, when that was last read
  handled_at: Duration? = none,  // when the supervisor last accepted an input
  backlog_bytes: Int = 0,        // what has been read while a switch-on was due
  lines: streams.LineReader = streams.LineReader.new(max_line_bytes),
  unsent: Text = "",
}
  claim @supervisor.only_queues_with_gap()
  claim if @handled_at is some(time) {
    @supervisor.is_up_to_date(time)
      and @supervisor.has_reported_silence(time)
      and (@supervisor.has_no_needless_wait(time) or not @has_manual_clock)
  }

// Whether every retry, timeout, silence and switch-on that's due by the session's clock has been
// dealt with. On the real clock, a switch-on may be left for the input that's waiting, up to a MiB.
pub spec fn Session.is_up_to_date(self) -> Bool {
  @supervisor.is_up_to_date(@now)
    and @supervisor.has_reported_silence(@now)
    and (@supervisor.has_no_needless_wait(@now)
      or (not @has_manual_clock and @backlog_bytes < 1 << 20))
}

pub fn Session.new(config: Config, has_manual_clock: Bool, first_number: FirstNumber) -> Session {
  claim result.is_up_to_date()

  var session = Session { supervisor: Supervisor.new(config, first_number), has_manual_clock }
  session.catch_up()  // This asks each unit what state it's in.
  session
}

pub fn Session.is_finished(self) -> Bool {
  claim if result { @supervisor.is_all_off() }

  @supervisor.is_finished()
}

pub fn Session.is_switch_on_due(self) -> Bool { @supervisor.is_switch_on_due(@now) }

// The main loop calls this before each wait, so it can't leave the timers out of any round.
pub fn Session.take_unsent(edit self) -> Text {
  proved require @is_up_to_date()
  claim result == old @unsent and @unsent == ""

  replace(edit @unsent, "")
}

// Tells the session how long it has really been running. A manual clock ignores that.
//
// The messages that were sent during a hold-up have yet to be read. If all of it counted, the last
// reading would seem to have lasted, and an answer that's waiting would seem to be late.
pub fn Session.note_elapsed(edit self, elapsed: Duration) {
  if not @has_manual_clock { @now += min(elapsed - @elapsed, longest_step) }
  @elapsed = elapsed
}

// Looks at the timers with the queue free. The main loop calls this when no input is waiting.
pub fn Session.catch_up(edit self) {
  claim @is_up_to_date() and not @is_switch_on_due()

  @look_at_timers(:free)
  @backlog_bytes = 0
}

// Each input may begin a rotation. So a tick only counts as one if time has passed or it has a unit
// to switch on, or a session on the manual clock would depend on how its lines happened to arrive.
fn Session.look_at_timers(edit self, queue_mode: QueueMode) {
  proved require queue_mode is :free or not @has_manual_clock

  if @handled_at == @now and (queue_mode is :held or not @is_switch_on_due()) { return }
  @handle(:tick, queue_mode) catch _ { panic("a tick names no unit") }
}

pub fn Session.quit(edit self) {
  @handle(:quit, :free) catch _ { panic("quitting names no unit") }
}

// Handles each line that these bytes complete. A bad line is reported and skipped, since the plant
// still needs its supervisor.
pub fn Session.receive(edit self, take bytes: List<u8>, is_last: Bool = false) {
  claim @is_up_to_date()
  claim (old @unsent).bytes.is_prefix_of(@unsent.bytes)

  // On the real clock, only a whole MiB of input frees the queue.
  claim before Session.handle(session, _, queue_mode) {
    queue_mode is :held or session.has_manual_clock or session.backlog_bytes >= 1 << 20
  }

  size = bytes.size
  while not @is_finished() {
    {
      if not @lines.next_from_buffer(edit bytes, is_last) { break }
      @handle_line()
    } catch e {
      reason = match e {
        streams.LineTooLong(_) => "the line is too long"
        messages.Problem(problem) => problem.reason
        UnknownUnit(_) => "no unit has that name"
        ClockProblem(:not_manual) => "the time can only be set with --manual-clock"
        ClockProblem(:backward) => "the time can't go back"
      }

      @unsent.add("error line {@lines.number}: {reason}\n")
    }
  }

  // Time has passed even if the bytes held no message, and more of them may always be waiting.
  @backlog_bytes = if @is_switch_on_due() { @backlog_bytes + size } else { 0 }
  if @backlog_bytes < max_backlog_bytes {
    @look_at_timers(@mode_while_reading())
  } else {
    @catch_up()
  }
}

// More may be waiting behind any line, but a manual clock stands still while it waits.
fn Session.mode_while_reading(self) -> QueueMode {
  if @has_manual_clock { :free } else { :held }
}

fn Session.handle_line(edit self) {
  // A line that holds an input is passed on as it was read, and no other input is made up.
  claim Session.handle.calls.size <= 1
  claim if messages.parse((old @lines).line()) returns some(:input(input)) {
    Session.handle(_, input, _) called
  }

  claim before Session.handle(_, input, _) {
    input is :tick
      or (messages.parse((old @lines).line()) returns some(:input(parsed)) and parsed == input)
  }

  match messages.parse(@lines.line()) else return {
    :input(input) => @handle(input, @mode_while_reading())
    :time(time) => {
      if not @has_manual_clock { fail ClockProblem.not_manual }
      if time < @now { fail ClockProblem.backward }
      @now = time
      @handle(:tick, :free)
    }
  }
}

spec fn as_lines(outputs: [Output]) -> [u8] {
  outputs.flat_map(output => messages.format(output).bytes + ['\n'])
}

fn add_lines(edit text: Text, outputs: [Output]) {
  claim text.bytes == (old text).bytes + as_lines(outputs)

  for output in outputs { text.add("{messages.format(output)}\n") }
}

fn Session.handle(edit self, input: Input, queue_mode: QueueMode) {
  proved require queue_mode is :free or not @has_manual_clock
  claim if succeeds {
    @supervisor.is_up_to_date(@now)
      and @supervisor.has_reported_silence(@now)
      and (queue_mode is :held or @supervisor.has_no_needless_wait(@now))
  }

  // The supervisor gets the input once, and all that it says is sent on, in order.
  claim Supervisor.handle.calls.size == if (old self).is_finished() { 0 } else { 1 }
  claim before Supervisor.handle(_, given, time, mode) {
    given == input and time == old @now and mode == queue_mode
  }

  claim every Supervisor.handle(_, _, _, _) returned outputs {
    @unsent.bytes == (old @unsent).bytes + as_lines(outputs)
  }

  if @is_finished() { return }
  add_lines(edit @unsent, @supervisor.handle(input, @now, queue_mode))
  @handled_at = @now
}
