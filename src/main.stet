// untangle --shapes FILE --out FOLDER LOG
//
// Rebuilds the messages in LOG, and writes them and the doubtful scraps to files in FOLDER.
import cli
import io
import ./output { Batch }
import ./shapes { Shape }
import ./untangler { Record, Untangler }

// Rebuilds messages from a log in which several writers break into one another's lines.
data Options {
  shapes: cli.File,          // the shapes that messages may take, one on each line
  out: cli.File,             // the folder for messages.jsonl and scraps.jsonl
  window: Window = 1 << 20,  // how many bytes of log a message may be spread over
  log: cli.File,
}

Options is cli.Cli {
  shapes as "--shapes FILE"
  out as "--out FOLDER"
  window as "--window BYTES"
  log as "LOG"
}

type Window = Size where it > 0, "has to be at least 1"

fn run(options: Options, take kinds: List<Shape>) {
  var untangler = Untangler(kinds, options.window), records = List<Record>(), batch = Batch {}
  io.open(options.log.path()).read_with(chunk => untangler.feed(chunk, edit records))
  untangler.finish(edit records)
  for record in records { batch.add_record(record, untangler.shapes, [0]) }

  folder = io.Folder.open_or_create(options.out.path())
  folder.save("messages.jsonl", batch.messages)
  folder.save("scraps.jsonl", batch.scraps)
}

fn main() -> u8 {
  options = cli.read<Options>("untangle") catch e { return cli.report(e) }
  source = io.read_text(options.shapes.path()) catch e { return io.report(2, "untangle: {e}") }
  kinds = shapes.parse(source) catch e { return io.report(2, "untangle: {options.shapes}: {e}") }
  run(options, kinds) catch e { return io.report(1, "untangle: {e}") }
  0
}
