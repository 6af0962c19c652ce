// untangle --shapes FILE --out FOLDER LOG
//
// Rebuilds the messages in LOG, and writes them and the doubtful scraps to files in FOLDER.
import cli
import io
import ./follower { Follower, State }
import ./journal { Journal }
import ./marks { Mark }
import ./shapes { Shape }
import ./untangler { Untangler }

// Rebuilds messages from a log in which several writers break into one another's lines.
data Options {
  shapes: cli.File,          // the shapes that messages may take, one on each line
  out: cli.File,             // the folder for messages.jsonl and scraps.jsonl
  window: Window = 1 << 20,  // how many bytes of log a message may be spread over
  finish: Bool,              // the log is complete, so give up on what's still open at its end
  log: cli.File,
}

Options is cli.Cli {
  shapes as "--shapes FILE"
  out as "--out FOLDER"
  window as "--window BYTES"
  log as "LOG"
}

type Window = Size where it > 0, "has to be at least 1"

fn run(options: Options, kinds: [Shape]) {
  var journal = Journal.open(options.out.path())
  state = journal.recover()
    else State { untangler: Untangler(kinds, options.window), current: Mark { inode: 0 } }
  var follower = Follower(state, options.log.path())
  follower.reconfigure(kinds, options.window)
  loop {
    is_at_end = follower.read_round()
    if is_at_end and options.finish { follower.finish() }
    batch = follower.take_batch()
    journal.commit(follower.state, batch)
    if is_at_end { return }
  }
}

fn main() -> u8 {
  options = cli.read<Options>("untangle") catch e { return cli.report(e) }
  source = io.read_text(options.shapes.path()) catch e { return io.report(2, "untangle: {e}") }
  kinds = shapes.parse(source) catch e { return io.report(2, "untangle: {options.shapes}: {e}") }
  run(options, kinds) catch e { return io.report(1, "untangle: {e}") }
  0
}
