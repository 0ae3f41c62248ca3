// chillers CONFIG [--manual-clock]
//
// Reads demand and the equipment's reports on standard input, and writes commands and alarms on
// standard output.
import cli
import io
import sockets
import tasks
import ./config
import ./session { Session }
import ./supervisor
import ./unit { FirstNumber, max_first_number }

// The session sends on all that the supervisor says, so nothing else may talk to the supervisor.
claim never uses supervisor.Supervisor.handle except [Session.handle]

// Starts and stops chillers as cooling demand changes.
data Options {
  config: cli.File,    // the plant's settings, in JSON
  manual_clock: Bool,  // take the time from "time" messages, for tests
}

Options is cli.Cli { config as "CONFIG" }

// How often the timers are checked while nothing arrives.
const tick_interval = 100ms

// A signal is only a request to quit, however often it's sent. It mustn't cancel anything, because
// the shutdown needs the channel for as long as the chillers take to run down.
fn supervise(edit session: Session, signals: sockets.SignalQueue) -> u8 {
  proved require session.is_up_to_date()
  claim if result == 0 { session.is_finished() }
  claim after Session.take_unsent(_) returned text {
    text.is_empty() or io.write_stdout(text.bytes) called
  }

  started = Clock.monotonic()
  var is_input_open = true
  loop {
    unsent = session.take_unsent()
    if not unsent.is_empty() {
      io.write_stdout(unsent) catch e { return abandon("commands can't be sent ({e})") }
    }

    if session.is_finished() { return 0 }
    if not is_input_open { return abandon("the input has ended") }

    // A switch-on that's due only waits for input that has already arrived.
    wait = if session.is_switch_on_due() { 0s } else { tick_interval }
    (arrived, signal, _) = tasks.race(read_input, () => signals.next(), () => tasks.sleep(wait))
    session.note_elapsed(Clock.monotonic() - started)

    // A hold-up may have come between that wait and the clock's reading, so look again.
    input = if arrived is :timed_out | :canceled { read_waiting_input() } else { arrived }
    if (signal else signals.next(wait: 0s)) is not none { session.quit() }
    match take input {
      :ok(bytes) => session.receive(bytes)
      :timed_out | :canceled => session.catch_up()
      // The chillers can be told to stop, but with no reports their pumps have to stay on.
      :closed | :failed(_) | :malformed => {
        is_input_open = false
        session.receive([], is_last: true)
        session.quit()
      }
    }
  }
}

fn read_input() -> Stdin.read { Stdin.read(1 << 16) }

// It's canceled if there's nothing to read at once.
fn read_waiting_input() -> Stdin.read { tasks.race(read_input, () => tasks.sleep(0s)).0 }

fn abandon(reason: LogLine) -> u8 {
  io.report(1, "chillers: {reason}, so equipment may have been left on")
}

// Reports to an earlier run may still be on their way, so each run needs numbers of its own.
// They're random because nothing is saved, and the date may be lost in a power cut. A session on
// the manual clock counts from 1, so that it can be replayed.
fn first_number(options: Options) -> FirstNumber {
  if options.manual_clock { 1 } else { 1 + Random.below(max_first_number) }
}

fn main() -> u8 {
  options = cli.read<Options>("chillers") catch e { return cli.report(e) }
  source = io.read(options.config.path()) catch e { return io.report(2, "chillers: {e}") }
  plant = config.parse(source) catch e { return io.report(2, "chillers: {options.config}: {e}") }
  var session = Session.new(plant, options.manual_clock, first_number(options))
  sockets.receive_signals([:int, :term, :hup, :quit], signals => supervise(edit session, signals))
}
