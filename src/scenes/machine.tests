// What the tests that run main on a simulated machine share: its files, and reading its output.
import file_details
import io
import json
import sim
import server/scenarios { CommandResult, main_host, read_file, run_command, write_file }

pub const follow = "--shapes shapes --out out logs log"
pub const command = "--once {follow}"

pub const example_shapes = """
  pay PAY \{writer} #\{seq} len=\{length} cents=\{digits} memo=\{body} end=\{writer}#\{seq}
  refund REFUND \{writer} #\{seq} order=\{hex:8} cents=\{digits}
  """

pub const left_open = "REFUND gw1 #1 order=0000cafe "
pub const rent = "PAY gw3 #1 len=4 cents=7 memo=rent end=gw3#1\n"
pub const taxi = "PAY gw3 #2 len=4 cents=8 memo=taxi end=gw3#2\n"
pub const refund_of_7 = "REFUND gw1 #3 order=0000f00d cents=7\n"

pub fn append(path: Path, text: Str) {
  main_host().run_function(() => file_details.append(path, text, 0o644) catch e { panic("{e}") })
}

// If the follower's sync of the log failed, the disk would lose these bytes for good.
pub fn add_to_log(text: Str) {
  append("logs/log", text)
  main_host().run_function(() => io.sync("logs/log") catch e { panic("{e}") })
}

pub fn rename(from: Path, to: Path) {
  main_host().run_function(() => io.rename(from, to) catch e { panic("{e}") })
}

pub fn unlink(path: Path) {
  main_host().run_function(() => io.remove(path) catch e { panic("{e}") })
}

// Empties a file and writes to it, without giving it a new inode.
pub fn overwrite(path: Path, text: Str) {
  main_host().run_function(() => {
    {
      file = io.open_to_write(path)
      file.resize(0)
      file.write_at(0, text)
    } catch e {
      panic("{e}")
    }
  })
}

// The scenarios' own helpers know a file by only one of its names.
pub fn read_by_name(path: Path) -> List<u8>? {
  main_host().run_function(() => {
    some(io.read(path)) catch e {
      if e.reason is :missing { none } else { panic("{e}") }
    }
  })
}

pub fn name_at(age: Size) -> Path {
  if age == 0 { "logs/log" } else { "logs/log.{age}" }
}

// Moves each of the log's `count` files up by one, and begins a new one.
pub fn rotate(count: Size, text: Str) {
  for age in reverse 0..count { rename(name_at(age), name_at(age + 1)) }
  write_file("logs/log", text)
}

pub data Source { file: Int, offset: Int, length: Int }

// A line of an output file. Its label is a message's shape or a scrap's reason.
pub data Entry { label: Text, text: Text, sources: List<Source> }

// `name` is "messages" or "scraps".
pub fn entries_in(name: Str) -> List<Entry> {
  (read_file("out/{name}.jsonl") else "").lines().map(line => {
    record = json.parse(line)
    sources = record.at("sources").items().map(source => {
      Source {
        file: source.at("file").int(),
        offset: source.at("offset").int(),
        length: source.at("length").int(),
      }
    })

    label = record.at(if name == "scraps" { "reason" } else { "shape" })
    Entry { label: label.text(), text: record.at("text").text(), sources }
  })
}

// Returns a line for each record in an output file, as in "1:0+4 1:14+6 PAY a n=1".
pub fn records_in(name: Str) -> List<Text> {
  entries_in(name).map(entry => {
    places = entry.sources.map(source => "{source.file}:{source.offset}+{source.length} ")
    places.join("") + entry.text.trim_suffix("\n")
  })
}

pub fn texts_in(name: Str) -> List<Text> { entries_in(name).map(entry => copy entry.text) }

// Returns each scrap's reason and text, as in "stray oops".
pub fn reasons() -> List<Text> {
  entries_in("scraps").map(entry => "{entry.label} {entry.text}")
}

pub fn count_gaps() -> Size { (read_file("out/files.jsonl") else "").count("gone_after") }

pub fn began(name: Str) -> CommandResult {
  CommandResult { stderr: "untangle: began a new {name}.jsonl\n" }
}

pub fn refused(name: Str) -> CommandResult {
  CommandResult { exit_code: 1, stderr: "untangle: something else has changed out/{name}.jsonl\n" }
}

// Runs the command, and does the deed just before one of its file operations. The test is repeated
// for each of the first `count`, and fails if there are more, unless `may_wait` says that it polls.
// Returns how the run ended and what the deed returned, or none if the run was over by then.
pub fn interrupt_each_step<T>(
  arguments: Str,
  count: Size,
  deed: concurrent fn() -> T,
  may_wait: Bool = false,
) -> (CommandResult, T)? {
  operation = each(1..=count)
  (outcome, done) =
    sim.pause_at_file_operation(operation, 1m, () => run_command(arguments), _ => deed())
  if operation == count and not may_wait { expect done is none }
  (outcome, try done)
}
