// untangle --shapes FILE --out FOLDER LOG_FOLDER LOG_NAME
//
// Follows a log, rebuilds its messages, and writes them and the doubtful scraps to files in FOLDER.
import cli
import error
import io
import sockets { SignalQueue }
import unix { SignalKind }
import ./follower { Follower, State }
import ./journal { Journal, is_output_name }
import ./log_files { LogFolder }
import ./shapes { Shape }
import ./untangler { Untangler }
import ./waiting { Waiter }

// Rebuilds messages from a log in which several writers break into one another's lines.
data Options {
  shapes: cli.File,          // the shapes that messages may take, one on each line
  out: cli.File,             // the folder for messages.jsonl and scraps.jsonl
  window: Window = 1 << 20,  // how many bytes of log a message may be spread over
  grace: Duration = 2s,      // how long a rotation is given to settle
  once: Bool,                // stop at the end of the log, and keep what's open for the next run
  finish: Bool,              // stop at the end of the log, and give up on what's open
  folder: cli.File,          // the folder that has the log and its rotated files
  name: FileName,            // the log's name in that folder
}

Options is cli.Cli {
  shapes as "--shapes FILE"
  out as "--out FOLDER"
  window as "--window BYTES"
  grace as "--grace DURATION"
  folder as "LOG_FOLDER"
  name as "LOG_NAME"
}

type FileName = Text where it is not "" | "." | ".." and not it.has('/'), "has to be a file's name"
type Window = Int where 1 <= it <= 1 << 56

// Returns the signal that stopped it, if one did. All that it has read is saved by then.
fn run(options: Options, kinds: [Shape], signals: SignalQueue) -> SignalKind? {
  log = LogFolder { folder: options.folder.path(), name: options.name }
  var journal = Journal.open(options.out.path())
  if is_output_name(log.name) and io.is_same_file(log.folder, options.out.path()) {
    fail error.other("the log can't be one of the output files")
  }

  state = journal.recover() else State { untangler: Untangler(kinds, options.window) }
  stops_at_end = options.once or options.finish
  if not log.exists() {
    if not stops_at_end {
      Log.line("untangle: waiting for {log.name} to be created")
    } else if state.file_starts.is_empty() {
      fail io.error(log.path_of(log.name), :missing)
    } else {
      Log.line("untangle: there's no {log.name} to read")
    }
  }

  waiter: Waiter? = if stops_at_end { none } else { Waiter(log) }
  grace = if options.finish { 0s } else { options.grace }
  var follower = Follower(state, log, grace, gap_grace: options.grace)
  follower.reconfigure(kinds, options.window)
  loop {
    // The folder is away for a moment when a copy takes its place.
    outcome = follower.read_round() catch e {
      if stops_at_end or e.reason is not :missing { fail e }
      :caught_up
    }

    if outcome is :caught_up and options.finish { follower.finish() }
    if follower.take_news() is some(batch) { journal.commit(follower.state, batch) }

    signal = match outcome {
      :more => signals.next(wait: 0s)
      :rotating => waiting.for_pause(signals)
      :caught_up => (waiter else return none).for_change(signals)
    }

    if signal is not none { return signal }
  }
}

fn main() -> u8 {
  options = cli.read<Options>("untangle") catch e { return cli.report(e) }
  source = io.read_text(options.shapes.path()) catch e { return io.report(2, "untangle: {e}") }
  kinds = shapes.parse(source) catch e { return io.report(2, "untangle: {options.shapes}: {e}") }
  received = sockets.receive_signals(
    [:int, :term, :hup],
    signals => run(options, kinds, signals),
  ) catch e {
    return io.report(1, "untangle: {e}")
  }

  if received is some(signal) { Signals.exit_with_signal(signal) }
  0
}
