// These tests run the real main on a simulated machine.
import file_details
import io
import json
import sim
import server/scenarios {
  CommandResult, becomes_true, main_host, start_command, wait, power_loss, read_file,
  read_file_bytes, remove_file, run_command, write_file,
}
import ./traffic { Cuts, troubled_log }

const follow = "--shapes shapes --out out logs log"
const command = "--once {follow}"

fn with_log(contents: [u8], scene: fn()) {
  files: [(Str, [u8])] = [("shapes", `pay PAY {writer} n={digits}`.bytes), ("logs/log", contents)]
  scenarios.run(main, autostart: false, files: files, scene)
}

fn append(path: Path, text: Str) {
  main_host().run_function(() => file_details.append(path, text, 0o644) catch e { panic("{e}") })
}

fn rename(from: Path, to: Path) {
  main_host().run_function(() => io.rename(from, to) catch e { panic("{e}") })
}

// Moves each of the log's `count` files up by one, and begins a new one.
fn rotate(count: Size, text: Str) {
  for age in reverse 0..count { rename(name_at(age), name_at(age + 1)) }
  write_file("logs/log", text)
}

fn with_empty_folder(scene: fn()) {
  rename("logs", "away")
  main_host().run_function(() => io.make_folders("logs") catch e { panic("{e}") })
  scene()
  main_host().run_function(() => io.remove_tree("logs") catch e { panic("{e}") })
  rename("away", "logs")
}

// Empties a file and writes to it, without giving it a new inode.
fn overwrite(path: Path, text: Str) {
  main_host().run_function(() => {
    {
      file = io.open_to_write(path)
      file.resize(0)
      file.write_at(0, text)
    } catch e {
      panic("{e}")
    }
  })
}

data Source { file: Int, offset: Int, length: Int }

// A line of an output file. Its label is a message's shape or a scrap's reason.
data Entry { label: Text, text: Text, sources: List<Source> }

// `name` is "messages" or "scraps".
fn entries_in(name: Str) -> List<Entry> {
  (read_file("out/{name}.jsonl") else "").lines().map(line => {
    record = json.parse(line)
    sources = record.at("sources").items().map(source => {
      Source {
        file: source.at("file").int(),
        offset: source.at("offset").int(),
        length: source.at("length").int(),
      }
    })

    label = record.at(if name == "scraps" { "reason" } else { "shape" })
    Entry { label: label.text(), text: record.at("text").text(), sources }
  })
}

// Returns a line for each record in an output file, as in "1:0+4 1:14+6 PAY a n=1".
fn records_in(name: Str) -> List<Text> {
  entries_in(name).map(entry => {
    places = entry.sources.map(source => "{source.file}:{source.offset}+{source.length} ")
    places.join("") + entry.text.trim_suffix("\n")
  })
}

fn texts_in(name: Str) -> List<Text> { entries_in(name).map(entry => copy entry.text) }

// Returns each scrap's reason and text, as in "stray oops".
fn reasons() -> List<Text> {
  entries_in("scraps").map(entry => "{entry.label} {entry.text}")
}

// Runs the command, and does the deed just before one of its file operations. The test is repeated
// for each of the first `count`, and fails if there are more, unless `may_wait` says that it polls.
// Returns how the run ended and what the deed returned, or none if the run was over by then.
fn interrupt_each_step<T>(
  arguments: Str,
  count: Size,
  deed: concurrent fn() -> T,
  may_wait: Bool = false,
) -> (CommandResult, T)? {
  operation = each(1..=count)
  (outcome, done) =
    sim.pause_at_file_operation(operation, 1m, () => run_command(arguments), _ => deed())
  if operation == count and not may_wait { expect done is none }
  (outcome, try done)
}

test "messages and scraps go to their own files, with their offsets" with scenarios {
  with_log(concat(["PAY a n=1\n\"oops\"\n", [0xff], "PAY a n=2\n"]), () => {
    expect run_command(command) == CommandResult {}
    expect read_file("out/messages.jsonl")?.lines() == [
      `{"shape":"pay","text":"PAY a n=1\n","sources":[{"file":1,"offset":0,"length":10}]}`,
      `{"shape":"pay","text":"PAY a n=2\n","sources":[{"file":1,"offset":18,"length":10}]}`,
    ]
    expect read_file("out/scraps.jsonl")?.lines() == [
      `{"reason":"stray","text":"\"oops\"\n","sources":[{"file":1,"offset":10,"length":7}]}`,
      `{"reason":"stray","base64":"/w==","sources":[{"file":1,"offset":17,"length":1}]}`,
    ]
  })
}

test "bad shapes and bad options exit with 2" with scenarios {
  with_log("", () => {
    expect run_command("--window 0 {command}").exit_code == 2
    expect run_command("--shapes none --out out logs log").exit_code == 2
    write_file("shapes", "# kinds\npay")
    message = "untangle: shapes: line 2: expected a name, a space and a template\n"
    expect run_command(command) == CommandResult { exit_code: 2, stderr: message }
  })
}

test "a mark inside the header is refused" with scenarios {
  with_log("REFUND gw1 #1 order=0000cafe cents=5\n", () => {
    write_file("shapes", `refund REF{cut}UND {writer} #{seq} order={hex:8} cents={digits}`)
    message = "untangle: shapes: line 1: a mark can't come before the end of the header\n"
    expect run_command("--finish {follow}") == CommandResult { exit_code: 2, stderr: message }
  })
}

test "the next run goes on with the messages and the line that were open" with scenarios {
  with_log("PAY a n=1PAY b n=2\n0", () => {
    expect run_command(command) == CommandResult {}
    append("logs/log", "5\nPAY c")
    expect run_command(command) == CommandResult {}
    expect records_in("messages").sorted() == ["1:0+9 1:19+3 PAY a n=105", "1:9+10 PAY b n=2"]
    expect records_in("scraps").is_empty()

    for _ in 0..2 {
      expect run_command("--finish {command}") == CommandResult {}
      expect records_in("messages").size == 2 and records_in("scraps") == ["1:22+5 PAY c"]
    }
  })
}

test "new shapes apply from where the last run stopped" with scenarios {
  with_log("PAY a PAY b n=x\nPI", () => {
    expect run_command(command) == CommandResult {}
    write_file("shapes", "ping PING")
    append("logs/log", "NG\n")
    expect run_command(command) == CommandResult {}
    expect records_in("messages") == ["1:16+5 PING"]
    expect records_in("scraps").sorted() == ["1:0+6 PAY a ", "1:6+10 PAY b n=x"]
  })
}

test "output that something else has changed is left alone" with scenarios {
  with_log("PAY a n=1\n", () => {
    expect run_command(command) == CommandResult {}
    problem = each("changed", "no checkpoint", "damaged")
    match problem {
      "changed" => append("out/messages.jsonl", "mine\n")
      "no checkpoint" => remove_file("out/checkpoint")
      else => write_file("out/checkpoint", "x")
    }

    before = read_file("out/messages.jsonl")
    outcome = run_command(command)
    expect outcome.exit_code == 1 and outcome.stderr.contains(problem)
    expect read_file("out/messages.jsonl") == before
  })
}

test "a checkpoint with a damaged byte is refused" with scenarios {
  set_time_limit(120s)
  with_log("PAY a n=1PAY b n=2\n0", () => {
    expect run_command(command) == CommandResult {}
    saved = read_file_bytes("out/checkpoint") else panic("there's no checkpoint")
    for at in 0..saved.size by 5 {
      var damaged = copy saved
      damaged[at] ^= 1
      write_file("out/checkpoint", damaged)
      outcome = run_command("--finish {command}")
      expect outcome.exit_code == 1 and outcome.stderr.contains("damaged")
    }
  })
}

const unchecked_checkpoint: [u8] = embed "golden/unchecked_checkpoint"
const damaged_checkpoint: [u8] = embed "golden/damaged_checkpoint"

test "a checkpoint without a checksum still opens, unless it's plainly damaged" with scenarios {
  run_as_written()  // Damage to such a checkpoint can't always be noticed.
  with_log("PAY a n=1PAY b n=2\n05\n", () => {
    write_file("out/checkpoint", damaged_checkpoint)
    expect run_command(command).stderr.contains("damaged")

    write_file("out/checkpoint", unchecked_checkpoint)
    expect run_command(command) == CommandResult {}
    expect records_in("messages").sorted() == ["1:0+9 1:19+3 PAY a n=105", "1:9+10 PAY b n=2"]
  })
}

const checkpoint_without_quotes: [u8] = embed "golden/checkpoint_without_quotes"

test "a memo that an earlier release was still holding forges nothing" with scenarios {
  with_log("REFUND c REFUND d n=1\nPAY a #7 memo=x REFUND b n=999\n", () => {
    write_file(
      "shapes",
      "pay PAY \{writer} #\{seq} memo=\{text}\nrefund REFUND \{writer} n=\{digits}",
    )
    write_file("out/checkpoint", checkpoint_without_quotes)
    expect run_command("--finish {follow}") == CommandResult {}
    expect texts_in("messages") == ["REFUND d n=1\n"]
    expect texts_in("scraps").has("REFUND b n=999\n")
  })
}

const printed_refund = `refund REFUND {writer} #{seq} order={hex:8} cents={digits}{cut}`

test "printed messages get their newlines, across a rotation that isn't a cut" with scenarios {
  texts: [Str] = [
    "REFUND gw1 #1 order=0000cafe cents=5000",
    "REFUND gw2 #1 order=0000beef cents=99",
    "PAY gw3 #1 len=4 cents=7 memo=rent end=gw3#1",
  ]
  with_log("{texts.join("")}\nREFUND gw1 #2 order=0000f00d ce", () => {
    pay = `pay PAY {writer} #{seq} len={length} cents={digits} memo={body} end={writer}#{seq}{cut}`
    write_file("shapes", "{pay}\n{printed_refund}")
    rotate(1, "nts=12\n\n\n")
    expect run_command("--finish {follow}") == CommandResult {}
    expect records_in("scraps") == []
    expect records_in("messages") == [
      "1:76+45 {texts[2]}",
      "1:121+31 2:0+7 REFUND gw1 #2 order=0000f00d cents=12",
      "1:0+39 2:7+1 {texts[0]}",
      "1:39+37 2:8+1 {texts[1]}",
    ]
  })
}

test "forty writers that all print at once lose nothing" with scenarios {
  texts = List.filled_by(400, at => {
    (writer, seq) = (at % 40 + 1, at / 40 + 1)
    order = ((at + 1) * 0x9e37_79b1 + 0xb8ab_03a8) % (1 << 32)
    "REFUND gw{writer} #{seq} order={order.hex(8)} cents={seq * 100 + writer}"
  })

  with_log(texts.chunks(40).map(round => round.join("") + "\n".repeat(40)).join(""), () => {
    write_file("shapes", printed_refund)
    expect run_command("--finish {follow}") == CommandResult {}
    expect records_in("scraps") == []
    expect texts_in("messages").sorted() == texts.map(text => "{text}\n").sorted()
  })
}

test "a newline that never comes costs one message, which may be a later one" with scenarios {
  texts: [Str] = [
    "REFUND gw1 #1 order=0000cafe cents=5000",
    "REFUND gw2 #1 order=0000beef cents=99\n",
    "REFUND gw2 #2 order=0000f00d cents=12\n",
    "REFUND gw2 #3 order=00000003 cents=13",
    "REFUND gw3 #1 order=00000004 cents=14\n",
  ]
  with_log(texts[..3].join(""), () => {
    write_file("shapes", printed_refund)
    expect run_command(command) == CommandResult {}
    expect texts_in("messages") == [texts[1], texts[2]] and texts_in("scraps") == []

    append("logs/log", "{texts[3]}{texts[4]}\n")
    expect run_command("--finish {follow}") == CommandResult {}
    expect texts_in("messages")[2..] == [texts[4], "{texts[0]}\n"]
    expect reasons() == ["unfinished {texts[3]}"]
  })
}

const checkpoint_without_marks: [u8] = embed "golden/checkpoint_without_marks"

test "an output folder from before there were marks opens, and they can be added" with scenarios {
  with_log("PAY a PAY b n=2\n", () => {
    write_file("out/checkpoint", checkpoint_without_marks)
    is_marked = each(false, true)
    if is_marked { write_file("shapes", `pay PAY {writer} n={digits}{cut}`) }
    append("logs/log", "n=5\nPAY c n=7\n")
    expect run_command(command) == CommandResult {}

    // By the marks, b's line can't have been cut.
    expect texts_in("messages")
      == if is_marked { ["PAY b n=2\n", "PAY c n=7\n"] } else { ["PAY c n=7\n"] }
    expect texts_in("scraps").has("PAY a ") and texts_in("scraps").has("n=5\n")
  })
}

test "whatever fails, the next run leaves each record there once" with scenarios {
  set_time_limit(120s)
  with_log("PAY a n=1\noops\nPAY a n=3PAY b n=2\n", () => {
    if each(false, true) { expect run_command(command) == CommandResult {} }
    append("logs/log", "05\nagain\n")
    main_host().run_function(() => io.sync("logs/log") catch e { panic("{e}") })
    _ = simulate(() => run_command(command))

    expect run_command(command) == CommandResult {}
    power_loss()
    expect records_in("messages").sorted()
      == ["1:0+10 PAY a n=1", "1:15+9 1:34+3 PAY a n=305", "1:24+10 PAY b n=2"]
    expect records_in("scraps") == ["1:10+5 oops", "1:37+6 again"]
  })
}

test "a message is joined across rotations that happened while the follower was down"
    with scenarios {
  with_log("PAY a n=3PAY b n=2\n", () => {
    if each(false, true) { expect run_command(command) == CommandResult {} }
    append("logs/log", "0")
    rename("logs/log", "logs/log.2")
    write_file("logs/log.1", "1")
    write_file("logs/log.3.gz", "not a log")
    write_file("logs/log", "7\n")

    for _ in 0..2 { expect run_command(command) == CommandResult {} }
    expect records_in("messages").sorted()
      == ["1:0+9 1:19+1 2:0+1 3:0+2 PAY a n=3017", "1:9+10 PAY b n=2"]
    expect records_in("scraps").is_empty()
    expect read_file("out/files.jsonl")?.lines().size == 3
  })
}

test "a log that's copied and emptied is followed through the copy" with scenarios {
  with_log("PAY a n=1\nPAY a", () => {
    expect run_command(command) == CommandResult {}

    // The copy is left alone until the log has been emptied.
    append("logs/log", " n=")
    write_file("logs/log.1", "PAY a n=1\nPAY a n=")
    if each(false, true) { expect run_command(command) == CommandResult {} }
    overwrite("logs/log", "2\nPAY a n=3333333333333333\n")

    for _ in 0..2 { expect run_command(command) == CommandResult {} }
    expect records_in("messages")
      == ["1:0+10 PAY a n=1", "1:10+8 2:0+2 PAY a n=2", "2:2+25 PAY a n=3333333333333333"]
  })
}

test "a copy that's shorter than what was read isn't read again" with scenarios {
  with_log("PAY a n=1\nPAY a n=2\n", () => {
    expect run_command(command) == CommandResult {}
    write_file("logs/log.1", "PAY a n=1\n")
    overwrite("logs/log", "PAY a n=3\n")
    for _ in 0..2 { expect run_command(command) == CommandResult {} }
    expect records_in("messages") == ["1:0+10 PAY a n=1", "1:10+10 PAY a n=2", "2:0+10 PAY a n=3"]
  })
}

test "nothing is joined across a file that's gone" with scenarios {
  with_log("PAY a n=1", () => {
    expect run_command(command) == CommandResult {}
    if each(false, true) { remove_file("logs/log") }
    overwrite("logs/log", "5\n")
    outcome = run_command(command)
    expect outcome.exit_code == 0 and outcome.stderr.contains("file 1 is gone")
    expect records_in("messages").is_empty()
    expect records_in("scraps") == ["1:0+9 PAY a n=1", "2:0+2 5"]
    expect read_file("out/files.jsonl")?.lines().get(1) == `{"file":1,"gone_after":9}`
  })
}

test "what's added to a file after it has been left behind is a scrap" with scenarios {
  with_log("PAY a n=1\n", () => {
    expect run_command(command) == CommandResult {}

    // After a rename that's no rotation's, the same bytes again would be a copy.
    (name, line) = each(("old", "PAY a n=2"), ("log.1", "PAY a n=1"), ("old1", "PAY a n=1"))
    rename("logs/log", "logs/{name}")
    write_file("logs/log", "{line}\n")
    expect run_command(command) == CommandResult {}
    for text in ["PAY b", " n=9\nPA"] {
      append("logs/{name}", text)
      expect run_command(command) == CommandResult {}
    }

    remove_file("logs/{name}")
    expect run_command(command) == CommandResult {}
    expect records_in("messages") == ["1:0+10 PAY a n=1", "2:0+10 {line}"]
    expect records_in("scraps") == ["1:10+10 PAY b n=9", "1:20+2 PA"]
  })
}

test "what's added to a file that was rotated while it was empty is a scrap" with scenarios {
  with_log("PAY a n=1\nPAY a n=", () => {
    write_file("logs/log.1", "")
    expect run_command(command) == CommandResult {}
    append("logs/log.1", "PAY b n=7\n")
    expect run_command(command) == CommandResult {}
    expect records_in("scraps") == ["2:0+10 PAY b n=7"]

    rotate(2, "2\n")
    expect run_command("--finish {command}") == CommandResult {}
    expect records_in("messages") == ["1:0+10 PAY a n=1", "1:10+8 3:0+2 PAY a n=2"]
  })
}

test "an old file that's uncompressed again repeats no message" with scenarios {
  with_log("PAY a n=2\n", () => {
    write_file("logs/log.1", "PAY a n=1\n")
    expect run_command(command) == CommandResult {}
    remove_file("logs/log.1")
    expect run_command(command) == CommandResult {}
    write_file("logs/log.1", "PAY a n=1\n")
    rotate(2, "PAY a n=3\n")
    expect run_command(command) == CommandResult {}
    expect texts_in("messages") == ["PAY a n=1\n", "PAY a n=2\n", "PAY a n=3\n"]
  })
}

test "a run while the log's disk isn't mounted makes the next one repeat nothing" with scenarios {
  with_log("PAY a n=1\nPAY a n=", () => {
    expect run_command(command) == CommandResult {}
    with_empty_folder(() => {
      outcome = run_command(command)
      expect outcome.exit_code == 0 and outcome.stderr == "untangle: there's no log to read\n"
    })

    append("logs/log", "2\n")
    expect run_command(command) == CommandResult {}
    expect records_in("messages") == ["1:0+10 PAY a n=1", "1:10+10 PAY a n=2"]
  })
}

test "a file isn't taken for a removed one that had only the same first line" with scenarios {
  with_log("started\nPAY a n=1\n", () => {
    write_file("logs/log.1", "started\n")
    expect run_command(command) == CommandResult {}
    if each(false, true) {
      rotate(1, "started\nPAY a n=2\n")
    } else {
      // The new log has the removed file's inode.
      rename("logs/log.1", "logs/next")
      rename("logs/log", "logs/log.1")
      overwrite("logs/next", "started\nPAY a n=2\n")
      rename("logs/next", "logs/log")
    }

    expect run_command(command) == CommandResult {}
    expect texts_in("messages") == ["PAY a n=1\n", "PAY a n=2\n"]
    expect texts_in("scraps") == List.filled(3, "started\n")
  })
}

test "a newer rotated file isn't taken for such a removed one, though it has its inode"
    with scenarios {
  with_log("started\nPAY a n=1\n", () => {
    write_file("logs/log.1", "started\n")
    expect run_command(command) == CommandResult {}
    rename("logs/log", "logs/log.2")
    append("logs/log.1", "PAY a n=2\n")
    write_file("logs/log", "started\n")
    expect run_command(command) == CommandResult {}
    expect texts_in("messages") == ["PAY a n=1\n", "PAY a n=2\n"]
  })
}

test "files that were restored from a backup aren't read again" with scenarios {
  with_log("PAY a n=2\n", () => {
    write_file("logs/log.1", "PAY a n=1\n")
    expect run_command(command) == CommandResult {}
    for name in ["log", "log.1"] {
      write_file("logs/restored", (read_file("logs/{name}") else "").bytes)
      rename("logs/restored", "logs/{name}")
    }

    append("logs/log", "PAY a n=3\n")
    expect run_command(command) == CommandResult {}
    expect records_in("messages") == ["1:0+10 PAY a n=1", "2:0+10 PAY a n=2", "2:10+10 PAY a n=3"]
  })
}

test "the log can't be the follower's own output" with scenarios {
  with_log("", () => {
    outcome = run_command("--shapes shapes --out out out scraps.jsonl")
    expect outcome.exit_code == 1 and outcome.stderr.contains("one of the output files")
  })
}

test "a log that has the name of any file in the output is left alone" with scenarios {
  with_log("", () => {
    name =
      each("messages.jsonl", "files.jsonl", "checkpoint", "checkpoint.done", ".files.jsonl.writing")
    write_file("logs/{name}", "PAY a n=1\n")
    outcome = run_command("--once --shapes shapes --out logs logs {name}")
    expect read_file("logs/{name}") == "PAY a n=1\n"
    expect outcome.exit_code == 1
  })
}

test "a missing log is an error, unless it's being followed" with scenarios {
  with_log("", () => {
    remove_file("logs/log")
    outcome = run_command(command)
    expect outcome.exit_code == 1 and outcome.stderr.contains("no such file")

    process = start_command(follow)
    wait(5s)
    write_file("logs/log", "PAY a n=1\n")
    wait(2s)
    expect records_in("messages") == ["1:0+10 PAY a n=1"] and process.stderr().contains("waiting")
  })
}

test "however long the pauses, the results are those of one read" with scenarios {
  log = "PAY a n=1PAY b n=2\noops\n05\nPAY c PAY d n=4\nn=3\n"
  with_log(log, () => {
    expect run_command("--once --shapes shapes --out whole logs log") == CommandResult {}
    write_file("logs/slow", "")
    process = start_command("--shapes shapes --out out logs slow")
    for at in 0..log.size {
      append("logs/slow", log[at..at + 1])
      wait(if at % 10 == 0 { 2m } else { 1500ms })
    }

    process.signal(:term)
    expect process.wait_for_exit(1s) == 143
    expect records_in("messages").size == 2 and records_in("scraps").size == 4
    for name in ["messages", "scraps"] {
      expect read_file("out/{name}.jsonl") == read_file("whole/{name}.jsonl")
    }
  })
}

test "a rotated file is read until it falls quiet, even if it's removed" with scenarios {
  with_log("PAY a", () => {
    _ = start_command("--grace 10s {follow}")
    wait(2s)
    rename("logs/log", "logs/log.1")
    write_file("logs/log", "3\n")
    for text in [" n=", "1", "2"] {
      wait(8s)
      append("logs/log.1", text)
    }

    main_host().run_function(() => io.remove("logs/log.1") catch e { panic("{e}") })
    expect becomes_true(15s, () => records_in("messages") == ["1:0+10 2:0+2 PAY a n=123"])
  })
}

test "nothing is joined across a file that went away before its turn" with scenarios {
  with_log("PAY a n=1", () => {
    process = start_command("--grace 10s {follow}")
    wait(2s)
    rotate(1, "00\nPAY b n=")
    wait(2s)
    remove_file("logs/log")
    write_file("logs/log", "7\n")
    wait(30s)
    expect records_in("messages").is_empty() and process.stderr().contains("file 2 is gone")
    expect records_in("scraps") == ["1:0+9 PAY a n=1", "3:0+2 7"]
    expect read_file("out/files.jsonl")?.lines().get(2) == `{"file":2,"gone_after":0}`
  })
}

type Fate = kept | renamed | copied | restored | removed | emptied

test "a file that's waiting for its turn is either read or reported gone" with scenarios {
  with_log("PAY a n=1", () => {
    _ = start_command("--grace 10s {follow}")
    wait(2s)
    rotate(1, "2")
    wait(2s)
    fate = each(Fate.all)
    if fate is :renamed | :copied { rename("logs/log.1", "logs/log.2") }
    match fate {
      :kept => {}
      :renamed => rename("logs/log", "logs/log.1")
      :copied => write_file("logs/log.1", "2")
      :restored => write_file("logs/restored", "2")
      :removed => remove_file("logs/log")
      :emptied => {}
    }

    if fate is :copied | :emptied { overwrite("logs/log", "") }
    if fate is :restored { rename("logs/restored", "logs/log") }
    append("logs/log", "3\n")
    wait(30s)
    is_lost = fate is :removed | :emptied
    expect texts_in("messages") == if is_lost { [] } else { ["PAY a n=123\n"] }
    expect read_file("out/files.jsonl")?.contains("gone_after") == is_lost
  })
}

test "a log that's copied and emptied under a running follower loses nothing" with scenarios {
  with_log("PAY a n=1\n", () => {
    _ = start_command("--grace 0s {follow}")
    wait(2s)
    write_file("logs/log.1", "PAY a n=1\nPAY a n=2\n")
    overwrite("logs/log", "PAY a n=33333333333333\n")
    wait(5s)
    expect records_in("messages")
      == ["1:0+10 PAY a n=1", "1:10+10 PAY a n=2", "2:0+23 PAY a n=33333333333333"]
  })
}

test "a run that starts between copying the log and emptying it repeats nothing" with scenarios {
  with_log("PAY a n=1\n", () => {
    write_file("logs/log.1", "PAY a n=1\n")
    process = start_command("--finish {follow}")
    wait(3s)
    overwrite("logs/log", "PAY a n=2\n")
    expect process.wait_for_exit(1m) == 0 and run_command(command) == CommandResult {}
    expect records_in("messages") == ["1:0+10 PAY a n=1", "2:0+10 PAY a n=2"]
  })
}

test "a rotation in the middle of any step loses and repeats nothing" with scenarios {
  set_time_limit(120s)
  with_log("PAY a n=2\n", () => {
    write_file("logs/log.1", "PAY a n=1\n")
    (outcome, _) = interrupt_each_step(command, 650, () => rotate(2, "PAY a n=3\n")) else return
    expect outcome == CommandResult {} and run_command(command) == CommandResult {}
    expect records_in("messages") == ["1:0+10 PAY a n=1", "2:0+10 PAY a n=2", "3:0+10 PAY a n=3"]
  })
}

test "copying and emptying the log in the middle of any step loses and repeats nothing"
    with scenarios {
  set_time_limit(120s)
  with_log("PAY a n=1\n", () => {
    if each(false, true) { expect run_command(command) == CommandResult {} }
    append("logs/log", "PAY a n=2\n")
    copied = each("", "PAY a n=1\nPAY")
    if not copied.is_empty() { write_file("logs/log.1", copied) }

    // If the copy has been begun, the follower waits for it to be finished.
    (outcome, _) = interrupt_each_step("--grace 0s {command}", 200, () => {
      append("logs/log.1", "PAY a n=1\nPAY a n=2\n"[copied.size..])
      overwrite("logs/log", "PAY b n=3\n")
    }, may_wait: not copied.is_empty()) else return

    expect outcome == CommandResult {} and run_command(command) == CommandResult {}
    expect records_in("messages") == ["1:0+10 PAY a n=1", "1:10+10 PAY a n=2", "2:0+10 PAY b n=3"]
    expect records_in("scraps").is_empty()
  })
}

test "a second follower refuses to share the output" with scenarios {
  with_log("PAY a n=1\n", () => {
    _ = start_command(follow)
    wait(1s)
    outcome = run_command(command)
    expect outcome.exit_code == 1 and outcome.stderr.contains("another follower")
    expect records_in("messages").size == 1
  })
}

test "a power cut doesn't take back bytes that have been read" with scenarios {
  with_log("PAY a n=1\n", () => {
    append("logs/log", "PAY a n=2\n")
    expect run_command(command) == CommandResult {}
    power_loss()
    expect run_command(command) == CommandResult {}
    expect records_in("messages") == ["1:0+10 PAY a n=1", "1:10+10 PAY a n=2"]
  })
}

// Two writers die, and another is torn now and then. In a window of 200 bytes, the first death has
// been noticed by line 24, while the second one's message is still open.
fn log_with_deaths(from: Size, to: Size) -> Text {
  var log = ""
  for line in from..to {
    if line is 1 | 18 { log.add("PAY dead{line} ") }
    log.add(if line % 10 == 5 { "PAY b PAY a{line} n=1\nn=7\n" } else { "PAY a{line} n=1\n" })
  }

  log
}

test "whatever fails during a second pass, the output is that of one run" with scenarios {
  set_time_limit(120s)
  with_log(log_with_deaths(0, 24), () => {
    expect run_command("--window 200 {command}") == CommandResult {}

    // Only the second pass can have let line 1 out, and those from 18 on are still held.
    expect records_in("messages").has("1:21+11 PAY a1 n=1") and records_in("messages").size == 16
    rename("logs/log", "logs/log.1")
    write_file("logs/log", log_with_deaths(24, 50))
    last = "--window 200 --grace 0s {each("--once", "--finish")}"
    _ = simulate(() => run_command("{last} {follow}"))

    expect run_command("{last} {follow}") == CommandResult {}
    expect run_command("{last} --shapes shapes --out whole logs log") == CommandResult {}
    power_loss()
    expect records_in("messages").size == 45 and read_file("out/files.jsonl")?.lines().size == 2
    for name in ["messages", "scraps"] {
      expect read_file("out/{name}.jsonl") == read_file("whole/{name}.jsonl")
    }
  })
}

type Event = write(u8) | write_late(u8) | rotate | run | finish | change_window | cut_power
type Events = List<Event> where it.size <= 20

// Expects the output to have each byte of these files once, beside its own place.
fn expect_each_byte_once(files: [Text]) {
  var counts = files.map(text => List.filled(text.size, 0))
  for entry in entries_in("messages") + entries_in("scraps") {
    var text = ""
    for source in entry.sources {
      (file, from, to) = (source.file - 1, source.offset, source.offset + source.length)
      text.add(files[file][from..to])
      for at in from..to { counts[file][at] += 1 }
    }

    expect entry.text == text
  }

  expect counts == files.map(text => List.filled(text.size, 1))
}

test "through any rotations, late writes and restarts, each byte of each file comes out once" (
  cuts: Cuts,
  events: Events,
  seed: u32,
) with scenarios {
  set_time_limit(120s)
  (format, log) = troubled_log(:json, cuts, 150, seed)
  with_log(log[..30], () => {
    write_file("shapes", format.template())
    var files: List<Text> = [log[..30]], written = 30, window = 600
    for event in events + [:finish] {
      count = files.size
      match event {
        :write(size) | :write_late(size) => {
          text = log[written..].first_bytes(Int(size) + 1)
          age = Int(event is :write_late(_) and count > 1)
          append(name_at(age), text)
          files[count - 1 - age].add(text)
          written += text.size
        }
        :rotate => {
          files.push(log[written..written + 20])
          rotate(count, files[count])
          written += 20
        }
        :change_window => window = 700 - window
        :run | :finish | :cut_power => {
          mode = if event is :finish { "--finish" } else { "--once" }
          expect run_command("{mode} --window {window} {follow}") == CommandResult {}
          if event is :cut_power { power_loss() }
        }
      }
    }

    expect_each_byte_once(files)
    for age in 0..files.size {
      expect read_file(name_at(age).display()) == files[files.size - 1 - age]
    }
  })
}

fn name_at(age: Size) -> Path {
  if age == 0 { "logs/log" } else { "logs/log.{age}" }
}

// What can happen to a log's folder. Files are only compressed, or written to late, once the
// follower has left them behind.
type Chore =
  | write
  | write_late(u8)
  | rotate
  | compress
  | uncompress
  | run
  | run_unmounted(has_empty_log: Bool)

type Chores = List<Chore> where it.size <= 16

// The files are listed oldest first.
type Upkeep {
  banner: Text,  // each file's first line
  files: List<Text>,
  compressed: List<Text> = [],
  left_behind: Size = 0,  // how many of the files
  timely: List<Text> = [],
  late: List<Text> = [],
  may_repeat_scraps: Bool = false,
}

fn Upkeep.add_line(edit self, at: Size, line: Str) {
  append(name_at(@files.size - 1 - at), line)
  @files[at].add(line)
}

fn Upkeep.run(edit self) {
  expect run_command("--grace 0s {command}") == CommandResult {}
  @left_behind = @files.find_last_where(text => not text.is_empty()) else 0
}

fn Upkeep.apply(edit self, chore: Chore) {
  line = "PAY a n={100 + @timely.size + @late.size}\n"
  match chore {
    :write => {
      @add_line(@files.size - 1, line)
      @timely.push(line)
    }
    :write_late(choice) => if @left_behind > 0 {
      @add_line(Int(choice) % @left_behind, line)
      @late.push(line)
    }
    :rotate => {
      rotate(@files.size, @banner)
      @files.push(@banner)
    }
    :compress => if @left_behind > 0 {
      @run()
      remove_file(name_at(@files.size - 1).display())
      @compressed.push(@files.remove(0))
      @left_behind -= 1
    }
    :uncompress => if @compressed.pop() is some(text) {
      write_file(name_at(@files.size).display(), text)
      @files.insert(0, text)
      @left_behind += 1
      @may_repeat_scraps = true
    }
    :run => @run()
    :run_unmounted(has_empty_log) => with_empty_folder(() => {
      if has_empty_log { write_file("logs/log", "") }
      expect run_command(command).exit_code == 0
    })
  }
}

test "whatever is done to the folder, the messages are the lines written in time, once and in order" (
  chores: Chores,
  has_banner: Bool,
) with scenarios {
  set_time_limit(120s)
  banner = if has_banner { "started\n" } else { "" }
  with_log(banner, () => {
    var upkeep = Upkeep { banner, files: [banner] }
    for chore in [Chore.rotate, :write, :rotate, :write, :run] + chores + [:run] {
      upkeep.apply(chore)
    }

    expect texts_in("messages") == upkeep.timely
    if upkeep.may_repeat_scraps {
      expect upkeep.late.all(line => texts_in("scraps").has(line))
    } else {
      expect texts_in("scraps").filter(text => text != banner).sorted() == upkeep.late
    }
  })
}

const example_shapes = """
  pay PAY \{writer} #\{seq} len=\{length} cents=\{digits} memo=\{body} end=\{writer}#\{seq}
  refund REFUND \{writer} #\{seq} order=\{hex:8} cents=\{digits}
  """

const left_open = "REFUND gw1 #1 order=0000cafe "
const rent = "PAY gw3 #1 len=4 cents=7 memo=rent end=gw3#1\n"
const taxi = "PAY gw3 #2 len=4 cents=8 memo=taxi end=gw3#2\n"

test "an ending isn't guessed after a restart with other shapes or another window" with scenarios {
  with_log(left_open + rent, () => {
    write_file("shapes", example_shapes)
    expect run_command(command) == CommandResult {}
    expect texts_in("messages") == [rent] and reasons().is_empty()

    later = "REFUND gw2 #2 order=00000002 cents=12\n"
    append("logs/log", "REFUND gw2 #1 order=0000beef {taxi}cents=5000\ncents=99\n{later}")
    window = each("", "--window 500 ")
    if window.is_empty() {
      write_file("shapes", "{example_shapes}\nvoid VOID \{writer} #\{seq} order=\{hex:8}")
    }

    expect run_command("{window}--finish {follow}") == CommandResult {}
    expect texts_in("messages") == [rent, taxi, later]
  })
}

test "a line that looks whole is doubted for a message that an earlier run gave up" with scenarios {
  with_log(left_open + rent, () => {
    write_file("shapes", example_shapes)
    expect run_command("--finish {follow}") == CommandResult {}
    expect texts_in("messages") == [rent] and reasons() == ["unfinished {left_open}"]

    append("logs/log", "REFUND gw2 #1 order=0000beef cents=5000\ncents=99\n{taxi}")
    expect run_command("--finish {follow}") == CommandResult {}
    expect texts_in("messages") == [rent, taxi]
  })
}

test "an ending isn't guessed after a file has gone" with scenarios {
  with_log(left_open + rent, () => {
    write_file("shapes", example_shapes)
    expect run_command(command) == CommandResult {}
    overwrite("logs/log", "REFUND gw2 #1 order=0000beef {taxi}")
    expect run_command(command).stderr.contains("gone") and reasons() == ["unfinished {left_open}"]

    append("logs/log", "cents=5000\ncents=99\n")
    expect run_command("--finish {follow}") == CommandResult {}
    expect texts_in("messages") == [rent, taxi]
  })
}

fn count_gaps() -> Size { (read_file("out/files.jsonl") else "").count("gone_after") }

test "a compressed file in between is reported, and nothing is joined across it" with scenarios {
  with_log(taxi, () => {
    write_file("shapes", example_shapes)
    write_file("logs/log.3", left_open + rent)
    write_file("logs/log.2.gz", "compressed")
    write_file("logs/log.1", "cents=17\n")
    outcome = run_command("--finish {follow}")
    expect texts_in("messages") == [rent, taxi]
    expect reasons() == ["unfinished {left_open}", "stray cents=17\n"]
    expect outcome.exit_code == 0 and outcome.stderr.contains("gone") and count_gaps() == 1
  })
}

// What has become of a rotated file.
type Slot = kept | half_compressed | empty | absent | compressed | linked
type Slots = List<Slot> where it.size <= 6
type Naming = from_one | from_zero | dated

fn Naming.path(self, at: Size, count: Size) -> Path {
  match self {
    :from_one => "logs/log.{count - at}"
    :from_zero => "logs/log.{count - at - 1}"
    :dated => "logs/log-2027010{at + 1}"
  }
}

fn Slot.make(self, path: Path, text: Str) {
  if self is :kept | :half_compressed { write_file(path.display(), text) }
  if self is :half_compressed | :compressed { write_file("{path.display()}.gz", "compressed") }
  if self is :empty { write_file(path.display(), "") }
  if self is :linked {
    main_host()
      .run_function(() => file_details.make_symlink("elsewhere", path) catch e { panic("{e}") })
  }
}

test "whatever has become of the rotated files, each gap is reported once, and only gaps part messages" (
  slots: Slots,
  naming: Naming,
) with scenarios {
  set_time_limit(120s)
  with_log("{slots.size}\n", () => {
    // Each file ends the message that the one before it began.
    var joined = List<Text>(), gaps = 0, last_read: Size? = none, is_parted = false
    for at, slot in slots + [:kept] {
      if at < slots.size { slot.make(naming.path(at, slots.size), "{at}\nPAY w{at} n=") }
      if slot is :kept | :half_compressed {
        if last_read is some(writer) and not is_parted { joined.push("PAY w{writer} n={at}\n") }
        (last_read, is_parted) = (at, false)
      }

      // Numbers that are skipped one after another are one gap.
      is_optional = naming is :dated or (naming is :from_zero and at == slots.size - 1)
      is_skipped = slot is :absent and not is_optional and at > 0 and slots[at - 1] is not :absent
      if last_read is not none and (is_skipped or slot is :compressed | :linked) {
        (gaps, is_parted) = (gaps + 1, true)
      }
    }

    outcomes = [run_command(command), run_command("--finish {follow}")]
    expect texts_in("messages") == joined
    expect count_gaps() == gaps and outcomes[0].stderr.count("gone") == gaps
    expect outcomes[0].exit_code == 0 and outcomes[1] == CommandResult {}
  })
}

test "a gap is none if it closes within the grace period" with scenarios {
  with_log("3\n", () => {
    write_file("logs/log.3", "PAY a n=1")
    write_file("logs/log.2", "2")
    _ = start_command("--grace 10s {each("", "--once ", "--finish ")}{follow}")
    delay = each(8s, 12s)
    wait(delay)
    rename("logs/log", "logs/log.1")
    write_file("logs/log", "PAY b n=4\n")
    wait(30s)
    expect texts_in("messages").has("PAY a n=123\n") == (delay < 10s)
    expect count_gaps() == Int(delay > 10s)
  })
}

test "a file that was seen to be next, and is then compressed, is reported once" with scenarios {
  with_log("PAY a n=1", () => {
    _ = start_command("--grace 10s {follow}")
    wait(2s)
    rotate(1, "2")
    wait(2s)
    rename("logs/log.1", "logs/log.2")
    write_file("logs/log.1.gz", "compressed")
    remove_file("logs/log")
    write_file("logs/log", "3\n")
    wait(30s)
    expect texts_in("messages").is_empty() and count_gaps() == 1
  })
}

test "a gap is noticed after a file that was compressed while it was being read" with scenarios {
  with_log("", () => {
    write_file("logs/log-20270105", "PAY a n=1")
    _ = start_command(follow)
    wait(2s)
    write_file("logs/log-20270105.gz", "compressed")
    main_host().run_function(() => io.remove("logs/log-20270105") catch e { panic("{e}") })
    is_missing = each(false, true)
    if is_missing {
      write_file("logs/log-20270106.{each("gz", "zst", "tar.xz")}", "compressed")
    }

    write_file("logs/log-20270106.sha256", "no part of the log")
    append("logs/log", "2\n")
    wait(30s)
    expect texts_in("messages") == if is_missing { [] } else { ["PAY a n=12\n"] }
    expect count_gaps() == Int(is_missing)
  })
}

test "whatever fails, a missing file is in the output once" with scenarios {
  set_time_limit(120s)
  with_log("2\nPAY b n=3\n", () => {
    write_file("logs/log.2", "PAY a n=1")
    _ = simulate(() => run_command("--grace 0s {command}"))
    expect run_command(command).exit_code == 0
    expect texts_in("messages") == ["PAY b n=3\n"] and count_gaps() == 1
  })
}

fn began(name: Str) -> CommandResult {
  CommandResult { stderr: "untangle: began a new {name}.jsonl\n" }
}

fn refused(name: Str) -> CommandResult {
  CommandResult { exit_code: 1, stderr: "untangle: something else has changed out/{name}.jsonl\n" }
}

const refund_of_7 = "REFUND gw1 #3 order=0000f00d cents=7\n"

test "new output files go on with what was open, and with the same numbers and offsets"
    with scenarios {
  refunds: List<Text> = [
    "REFUND gw1 #1 order=0000cafe cents=5\n",
    "REFUND gw1 #2 order=0000beef cents=6\n",
  ]
  beginning = "PAY gw2 #1 len=8 cents=1250 memo=two "
  with_log("{refunds[0]}warning: pool exhausted\n{beginning}{refunds[1]}", () => {
    write_file("shapes", example_shapes)
    expect run_command(command) == CommandResult {}
    expect texts_in("messages") == refunds and reasons() == ["stray warning: pool exhausted\n"]

    payment = "1:61+37 1:135+15 {beginning}teas end=gw2#1"
    append("logs/log", "teas end=gw2#1\nwarning: slow disk\n")
    write_file("out/messages.jsonl", "")
    expect run_command(command) == began("messages")
    expect records_in("messages") == [payment]
    expect reasons() == ["stray warning: pool exhausted\n", "stray warning: slow disk\n"]

    write_file("out/scraps.jsonl", "")
    expect run_command(command) == began("scraps")
    expect records_in("messages") == [payment] and read_file("out/scraps.jsonl") == ""

    rotate(1, refund_of_7)
    for name in ["messages", "scraps"] { write_file("out/{name}.jsonl", "") }
    expect run_command("--finish {follow}") == began("messages")
    expect records_in("messages") == ["2:0+37 {refund_of_7.trim()}"] and reasons() == []

    whole = read_file("out/messages.jsonl") else ""
    for changed in [whole[..17], "{whole}checked\n"] {
      write_file("out/messages.jsonl", changed)
      expect run_command(command) == refused("messages")
      expect read_file("out/messages.jsonl") == changed
    }
  })
}

test "files.jsonl can't be taken, and all is well once it's put back" with scenarios {
  with_log(refund_of_7, () => {
    write_file("shapes", example_shapes)
    expect run_command(command) == CommandResult {} and texts_in("messages") == [refund_of_7]

    names: [Str] = if each(false, true) { ["files", "messages"] } else { ["files"] }
    for name in names { rename("out/{name}.jsonl", "logs/{name}") }
    if each(false, true) { write_file("out/files.jsonl", "") }
    for _ in 0..2 { expect run_command(command) == refused("files") }

    for name in names { rename("logs/{name}", "out/{name}.jsonl") }
    expect run_command(command) == CommandResult {} and texts_in("messages") == [refund_of_7]
  })
}

// A release from before archiving saved this when messages.jsonl was moved from under it. The
// record that it couldn't add is just as long as the old file was.
const stuck_checkpoint: [u8] = embed "golden/stuck_checkpoint"

test "whatever fails, a folder that an earlier release left stuck opens, and loses nothing"
    with scenarios {
  set_time_limit(120s)
  with_log("PAY a n=11\nPAY a n=2\noops\n", () => {
    write_file("out/checkpoint", stuck_checkpoint)
    write_file("out/checkpoint.done", "[84, 0, 40]\n")
    write_file("out/files.jsonl", `{"file":1,"name":"log","inode":9977870}` + "\n")
    for name in ["messages", "scraps"] { write_file("out/{name}.jsonl", "") }

    first = simulate(() => run_command(command))
    second = run_command(command)
    expect second == CommandResult {} or second == began("messages")
    if first.exit_code == 0 {
      expect first == began("messages") and second == CommandResult {}
    }

    expect records_in("messages") == ["1:11+10 PAY a n=2"]
    expect records_in("scraps") == ["1:21+5 oops"]
  })
}

// The scenarios' own helpers know a file by only one of its names.
fn read_by_name(path: Path) -> List<u8>? {
  main_host().run_function(() => {
    some(io.read(path)) catch e {
      if e.reason is :missing { none } else { panic("{e}") }
    }
  })
}

fn unlink(path: Path) {
  main_host().run_function(() => io.remove(path) catch e { panic("{e}") })
}

type Taking = renamed | replaced | removed | emptied

// Takes an output file, and adds what it has to the archive. One that's renamed is only read later.
type Archive { paths: List<(Text, Text)> = [] }

fn Archive.take_file(edit self, name: Str, how: Taking) {
  contents = read_by_name("out/{name}.jsonl") else return
  copy_name = "{name}.{@paths.size}"
  @paths.push((name, copy_name))
  if how is :renamed | :replaced {
    rename("out/{name}.jsonl", "./{copy_name}")
  } else {
    write_file(copy_name, contents)
  }

  match how {
    :renamed => {}
    :replaced => write_file("out/{name}.jsonl", "")
    :removed => unlink("out/{name}.jsonl")
    :emptied => overwrite("out/{name}.jsonl", "")
  }
}

// Returns the lines of all the files that have had this name, oldest first.
fn Archive.lines(self, name: Str) -> Text {
  taken = @paths.filter(((own, _)) => own == name).map(((_, path)) => read_file(path) else "")
  taken.join("") + (read_file("out/{name}.jsonl") else "")
}

fn Archive.expect_output_of_one_run(self) {
  expect run_command("--once --shapes shapes --out whole logs log") == CommandResult {}
  for name in ["messages", "scraps"] { expect @lines(name) == read_file("whole/{name}.jsonl") }
}

type Errand = write | take_messages(Taking) | take_scraps(Taking) | start | stop | cut_power
type Errands = List<Errand> where it.size <= 14

test "however the output is archived, it adds up to one run's, and each file is announced once" (
  errands: Errands,
) with scenarios {
  set_time_limit(120s)
  with_log("PAY a n=1\noops\n", () => {
    var archive = Archive {}, taken = List<Text>(), runs = [start_command(follow)].list()
    for step, errand in errands + [:start] {
      wait(2s)
      is_running = runs[runs.size - 1].exit_code() is none
      match errand {
        :write => append("logs/log", "PAY a n=5\noops\nPAY b{step} ".repeat(step % 2 + 1))
        :take_messages(how) | :take_scraps(how) => {
          name = if errand is :take_messages(_) { "messages" } else { "scraps" }
          if not texts_in(name).is_empty() { taken.push(began(name).stderr.trim()) }
          archive.take_file(name, how)
        }
        :start | :stop => {
          if is_running { runs[runs.size - 1].signal(:kill) }
          wait(1s)
          if errand is :start { runs.push(start_command(follow)) }
        }
        :cut_power => {
          main_host().run_function(() => io.sync_tree(".") catch e { panic("{e}") })
          power_loss()
        }
      }
    }

    wait(2s)
    said = runs.map(run => run.stderr()).join("")
    expect said.lines().map(line => copy line).sorted() == taken.sorted()
    archive.expect_output_of_one_run()
  })
}

test "a power cut doesn't make it forget what was in a file that's then taken" with scenarios {
  with_log("PAY a n=1\noops\n", () => {
    expect run_command(command) == CommandResult {}
    power_loss()
    var archive = Archive {}
    archive.take_file("messages", each(Taking.all))
    expect run_command(command) == began("messages")
    power_loss()
    expect run_command(command) == CommandResult {}
    archive.expect_output_of_one_run()
  })
}

// If the follower's sync of the log failed, the disk would lose these bytes for good.
fn add_to_log(text: Str) {
  append("logs/log", text)
  main_host().run_function(() => io.sync("logs/log") catch e { panic("{e}") })
}

// Its batch has records for both files, and they have lines already or else are new.
fn with_batch_to_write(scene: fn()) {
  with_log("PAY a n=1\noops\n", () => {
    if each(false, true) { expect run_command(command) == CommandResult {} }
    add_to_log("PAY a n=2\nagain\nPAY a n=3\n")
    scene()
  })
}

// A file that was taken after a crash may end in part of a record.
fn Archive.drop_torn_ends(self) {
  for (_, path) in @paths {
    contents = read_file_bytes(path) else []
    remove_file(path)
    write_file(path, contents[..contents.find_last('\n').map(at => at + 1) else 0])
  }
}

test "whatever stops a write, taking the files afterwards loses and repeats nothing"
    with scenarios {
  set_time_limit(120s)
  with_batch_to_write(() => {
    _ = simulate(() => run_command(command))
    var archive = Archive {}
    how = each(Taking.replaced, Taking.removed)
    for name in ["messages", "scraps"] { archive.take_file(name, how) }

    expect run_command(command).exit_code == 0
    expect run_command(command) == CommandResult {}
    archive.drop_torn_ends()
    archive.expect_output_of_one_run()
    expect output_names()
      == ["checkpoint", "checkpoint.done", "files.jsonl", "messages.jsonl", "scraps.jsonl"]
  })
}

// A save that was cut short may leave a draft, which isn't listed.
fn output_names() -> List<Text> {
  main_host()
    .run_function(() => io.list_names("out") catch e { panic("{e}") })
    .filter(name => not name.ends_with("~"))
}

test "whatever fails while a new file is begun, nothing is lost or repeated" with scenarios {
  set_time_limit(120s)
  with_log("PAY a n=11\n", () => {
    process = start_command(follow)
    wait(2s)
    var archive = Archive {}
    archive.take_file("messages", :renamed)
    add_to_log("PAY a n=2\n")  // Its record is as long as the old file.
    simulate(() => wait(2s))

    if process.exit_code() is none { process.signal(:kill) }
    wait(1s)
    if each(false, true) { archive.take_file("messages", :renamed) }
    expect run_command(command).exit_code == 0
    archive.drop_torn_ends()
    archive.expect_output_of_one_run()
  })
}

// Leaves the folder as a kill would, when it has written so many bytes of the records of 2 and 3.
fn with_write_cut_short(written: Size, scene: fn()) {
  with_log("PAY a n=1\n", () => {
    expect run_command(command) == CommandResult {}
    size = (read_file("out/messages.jsonl") else "").size
    receipt = read_file("out/checkpoint.done") else ""
    append("logs/log", "PAY a n=2\nPAY a n=3\n")
    expect run_command(command) == CommandResult {}

    write_file("out/checkpoint.done", receipt)
    overwrite("out/messages.jsonl", (read_file("out/messages.jsonl") else "")[..size + written])
    main_host().run_function(() => {
      file_details.make_hard_link("out/messages.jsonl", "out/.messages.jsonl.writing") catch e {
        panic("{e}")
      }
    })

    scene()
  })
}

test "a new file begins with the first record that the old one doesn't have whole" with scenarios {
  written = each(0, 1, 83, 84, 85, 167, 168)  // Each record has 84 bytes.
  with_write_cut_short(written, () => {
    before = read_file("out/messages.jsonl")
    rename("out/messages.jsonl", "archived")
    expect run_command(command) == began("messages")
    expect texts_in("messages").join("") == "PAY a n=2\nPAY a n=3\n"[written / 84 * 10..]
    expect read_file("archived") == before
  })
}

test "it's refused if it can't be known what the old file got, until the owner says"
    with scenarios {
  with_write_cut_short(84, () => {
    before = read_file("out/messages.jsonl") else ""
    overwrite("out/messages.jsonl", "")
    outcome = run_command(command)
    expect outcome.exit_code == 1 and outcome.stderr.contains("remove out/.messages.jsonl.writing")

    if each(false, true) {
      write_file("out/messages.jsonl", before)
      expect run_command(command) == CommandResult {}
      expect texts_in("messages") == ["PAY a n=1\n", "PAY a n=2\n", "PAY a n=3\n"]
    } else {
      unlink("out/.messages.jsonl.writing")
      expect run_command(command) == began("messages")
      expect texts_in("messages") == ["PAY a n=2\n", "PAY a n=3\n"]
    }
  })
}

test "without hard links, a file that's taken after a crash may be refused, but repeats nothing"
    with scenarios {
  set_time_limit(120s)
  with_log("PAY a n=1\n", () => {
    main_host().edit_disk((edit disk) => disk.supports_links = false)
    expect run_command(command) == CommandResult {}
    add_to_log("PAY a n=2\n")
    _ = simulate(() => run_command(command))
    was_writing = output_names().has(".messages.jsonl.writing")
    var archive = Archive {}
    archive.take_file("messages", :renamed)

    outcome = run_command(command)
    if outcome != began("messages") {
      expect was_writing and outcome.exit_code == 1 and outcome.stderr.contains("Put it back")
      rename("messages.0", "out/messages.jsonl")
      expect run_command(command) == CommandResult {}
    }

    archive.expect_output_of_one_run()
  })
}

// Takes out of the archive what the newest file has too.
fn Archive.drop_repeats(self, name: Str) {
  newest = read_file("out/{name}.jsonl") else ""
  for (_, path) in @paths.filter(((own, _)) => own == name) {
    contents = read_file(path) else ""
    write_file(path, contents.trim_suffix(newest))
  }
}

test "taking the files in the middle of any step loses nothing, and a rename repeats nothing"
    with scenarios {
  set_time_limit(120s)
  with_batch_to_write(() => {
    how = each(Taking.all)
    (outcome, (archive, being_written)) = interrupt_each_step(command, 400, () => {
      var taken = Archive {}, linked = List<Text>()
      for name in ["messages", "scraps"] {
        if read_by_name("out/.{name}.jsonl.writing") is not none { linked.push(name) }
        taken.take_file(name, how)
      }

      (taken, linked)
    }) else return

    next = run_command(command)
    expect outcome.exit_code == 0 and next.exit_code == 0

    // The follower can't tell a copy that was made just after its write from one just before.
    if how is :removed | :emptied {
      for name in being_written { archive.drop_repeats(name) }
    }

    archive.expect_output_of_one_run()
    for (name, path) in archive.paths {
      had_lines = read_file(path) != ""
      expect (outcome.stderr + next.stderr).count(began(name).stderr) == Int(had_lines)
    }
  })
}

test "a few bytes that something else adds in the middle of any step aren't written over"
    with scenarios {
  set_time_limit(120s)
  with_log("PAY a n=1\n", () => {
    expect run_command(command) == CommandResult {}
    add_to_log("PAY a n=2\n")
    (outcome, _) =
      interrupt_each_step(command, 300, () => append("out/messages.jsonl", "mine\n")) else return
    before = read_by_name("out/messages.jsonl") else []
    expect before.contains("mine\n")
    expect outcome == CommandResult {} or outcome == refused("messages")
    expect run_command(command) == refused("messages")
    expect read_by_name("out/messages.jsonl") == before
  })
}

test "a running follower refuses a file that has been added to or cut short" with scenarios {
  with_log("PAY a n=1\n", () => {
    process = start_command(follow)
    wait(2s)
    whole = read_file("out/messages.jsonl") else ""
    changed = each("{whole}mine\n", copy whole[..17])
    overwrite("out/messages.jsonl", changed)
    append("logs/log", "PAY a n=2\n")
    expect process.wait_for_exit(5s) == 1 and process.stderr() == refused("messages").stderr
    expect run_command(command) == refused("messages")
    expect read_file("out/messages.jsonl") == changed

    overwrite("out/messages.jsonl", whole)
    expect run_command(command) == CommandResult {}
    expect texts_in("messages") == ["PAY a n=1\n", "PAY a n=2\n"]
  })
}

test "a write that an earlier release left torn is made again" with scenarios {
  with_write_cut_short(20, () => {
    unlink("out/.messages.jsonl.writing")
    if each(false, true) { append("out/messages.jsonl", "\0\0\0") }  // as after a power cut
    expect run_command(command) == CommandResult {}
    expect texts_in("messages") == ["PAY a n=1\n", "PAY a n=2\n", "PAY a n=3\n"]
  })
}

test "whatever fails, what's left in a folder without a checkpoint stands for no write"
    with scenarios {
  set_time_limit(120s)
  with_write_cut_short(168, () => {
    write_file("out/checkpoint.done", "[251, 0, 33]\n")
    for name in ["checkpoint", "messages.jsonl", "files.jsonl"] { unlink("out/{name}") }
    main_host().run_function(() => io.sync_tree(".") catch e { panic("{e}") })
    _ = simulate(() => run_command(command))
    expect run_command(command) == CommandResult {}
    expect texts_in("messages") == ["PAY a n=1\n", "PAY a n=2\n", "PAY a n=3\n"]
  })
}

test "a power cut that undoes the emptying of a file doesn't leave it stuck" with scenarios {
  set_time_limit(120s)
  with_log("PAY a n=1\n", () => {
    expect run_command(command) == CommandResult {}
    overwrite("out/messages.jsonl", "")
    _ = simulate(() => run_command(command))
    expect run_command(command).exit_code == 0
  })
}

const hourly: [Str] = [
  "REFUND gw1 #1 order=0000aaaa ",
  "cents=100\nREFUND gw2 #1 order=0000bbbb cents=5\nREFUND gw2 #2 order=0000cccc ",
  "cents=999\n",
]

// The follower reads the first of those, and is down while it and the second get these names.
fn with_two_rotations(first: Str, second: Str, scene: fn()) {
  with_log(hourly[0], () => {
    write_file("shapes", example_shapes)
    expect run_command(command) == CommandResult {}
    rename("logs/log", "logs/{first}")
    write_file("logs/{second}", hourly[1])
    write_file("logs/log", hourly[2])
    scene()
  })
}

test "files whose dates have a time are read in order" with scenarios {
  with_two_rotations("log.2027-01-08T10", "log.2027-01-08T11", () => {
    if each(false, true) {
      main_host().run_function(() => io.remove_tree("out") catch _ {})
    }

    expect run_command("--finish {follow}") == CommandResult {}
    expect records_in("messages") == [
      "1:0+29 2:0+10 REFUND gw1 #1 order=0000aaaa cents=100",
      "2:10+37 REFUND gw2 #1 order=0000bbbb cents=5",
      "2:47+29 3:0+10 REFUND gw2 #2 order=0000cccc cents=999",
    ]
    expect reasons() == [] and count_gaps() == 0
  })
}

test "an unread file with a later month's name is missing" with scenarios {
  with_two_rotations("log.2026-11", "log.2026-12", () => {
    expect run_command(command).stderr.contains("file 2 is gone")
    expect run_command("--finish {follow}") == CommandResult {}
    expect reasons() == ["unfinished {hourly[0]}", "stray {hourly[2]}"]
    expect texts_in("messages") == [] and count_gaps() == 1
    expect read_file("out/files.jsonl")?.contains("log.2026-12") == true
  })
}

// Ways of naming the rotated files. Those that have no full date aren't a rotation's.
table Style | is_dated: Bool {
  hour      | true
  compact   | true
  utc       | true
  local     | true
  millis    | true
  mixed     | true
  month     | false
  week      | false
  infix     | false
  cycle     | false
}

// Returns the name of the file that has `at` older ones.
fn Style.file_name(self, at: Size) -> Text {
  (day, hour) = ((8 + (at + 21) / 24).zero_pad(2), ((at + 21) % 24).zero_pad(2))
  match self {
    :hour => "log.2027-01-{day}T{hour}"
    :compact => "log-202701{day}T{hour}0000"
    :utc => "log.2027-01-{day}T{hour}:00:00Z"
    :local => "log.2027-01-08T10:{59 - at}:00-{at.zero_pad(2)}:00"  // The clocks keep going back.
    :millis => "log.2027-01-{day}T{hour}-00-00.000"
    :mixed => [Style.hour, :compact, :utc][at % 3].file_name(at)
    :month => "log.{2026 + (at + 9) / 12}-{((at + 9) % 12 + 1).zero_pad(2)}"
    :week => "log-W{at + 8}"
    :infix => "old-{at + 8}.log"
    :cycle => "log.h{hour}"
  }
}

type Outages = List<Bool> where it.size <= 6  // for each rotation, whether the follower was down

test "whatever the rotated files are called, each is read in its turn or reported once" (
  style: Style,
  outages: Outages,
) with scenarios {
  set_time_limit(120s)
  with_log("0\nPAY w0 n=", () => {
    expect run_command(command) == CommandResult {}

    // Each file ends the message that the one before it began.
    var joined = List<Text>(), missing = List<Text>(), was_read = true
    for at, is_down in outages + [false] {
      rename("logs/log", "logs/{style.file_name(at)}")
      write_file("logs/log", "{at + 1}\nPAY w{at + 1} n=")
      if not is_down { expect run_command("--grace 0s {command}").exit_code == 0 }

      is_read = style.is_dated or not is_down
      if was_read and is_read { joined.push("PAY w{at} n={at + 1}\n") }
      if not is_read { missing.push(style.file_name(at + 1)) }
      was_read = is_read
    }

    expect run_command("--finish {follow}") == CommandResult {}
    listed = read_file("out/files.jsonl") else ""

    // Names that start again from 0 don't show every gap.
    if style is not :cycle {
      expect texts_in("messages") == joined and count_gaps() == missing.size
    }

    expect missing.all(name => listed.count(json.quote(name)) <= 1)
  })
}

test "such a file is missing even if it has a removed one's inode, but not if it's empty"
    with scenarios {
  with_log("PAY a n=1\n", () => {
    for (month, text) in [(10, "PAY a n=2"), (11, "3\n")] {
      expect run_command(command) == CommandResult {}
      rename("logs/log", "logs/log.2026-{month}")
      write_file("logs/log", text)
    }

    rename("logs/log.2026-10", "logs/log.2026-12")
    is_empty = each(false, true)
    overwrite("logs/log.2026-12", if is_empty { "" } else { "0\nPAY b n=4" })
    expect run_command(command).exit_code == 0 and count_gaps() == Int(not is_empty)
    expect texts_in("messages")[1..] == if is_empty { ["PAY a n=23\n"] } else { [] }
  })
}

// Does as rsync does.
fn replace_with_copy(name: Str, added: Str) {
  write_file("logs/.draft", ((read_file("logs/{name}") else "").bytes) + added)
  rename("logs/.draft", "logs/{name}")
}

test "a copy that's renamed over the log of a running follower repeats nothing" with scenarios {
  with_log("PAY a n=1\n", () => {
    process = start_command(follow)
    for line in ["PAY a n=2\n", "PAY a n=3\n"] {
      wait(2s)
      replace_with_copy("log", line)
      wait(30s)
    }

    expect records_in("messages") == ["1:0+10 PAY a n=1", "1:10+10 PAY a n=2", "1:20+10 PAY a n=3"]
    expect process.stderr() == ""
  })
}

// How a copy takes a file's place.
type Swap =
  | renamed_over
  | after_backup  // as with sed -i.bak
  | after_removal
  | in_place  // as with cp, which may be slow
  | whole_folder
  | lagging  // It lacks the last line at first, as one from a mirror may.

type Deed = write | rotate | swap(Swap, age: u8, adds_line: Bool) | start | stop
type Deeds = List<Deed> where it.size <= 8

// Puts a copy in the place of one of the `count` files, and pauses wherever it's half done.
fn Swap.apply(self, age: Size, count: Size, added: Str) {
  path = name_at(age)
  old_text = read_file(path.display()) else panic("there's no such file")
  text = old_text + added
  match self {
    :renamed_over => {}
    :after_backup => rename(path, "logs/backup")
    :after_removal => {
      unlink(path)
      wait(1s)
    }
    :whole_folder => {
      for at in 0..count {
        name = name_at(at).display()
        write_file(
          name.replace("logs", "fresh"),
          if at == age { text } else { read_file(name) else "" },
        )
      }

      rename("logs", "stale")
      wait(1s)
      rename("fresh", "logs")
      return main_host().run_function(() => io.remove_tree("stale") catch e { panic("{e}") })
    }
    :in_place => {
      overwrite(path, "")
      for part in [text[..5], text[5..]] {
        wait(1s)
        append(path, part)
      }

      return
    }
    :lagging => {
      write_file("logs/.draft", old_text[..old_text.size - 10])
      rename("logs/.draft", path)
      wait(30s)
    }
  }

  write_file("logs/.draft", text)
  rename("logs/.draft", path)
}

test "however copies take the files' places, each line comes out once, running or not" (
  deeds: Deeds,
) with scenarios {
  set_time_limit(120s)
  with_log("PAY a n=101\n", () => {
    var lines: List<Text> = ["PAY a n=100\n", "PAY a n=101\n"], count = 2
    write_file("logs/log.1", lines[0])
    var runs = [start_command(follow)].list()
    for deed in deeds + [:start] {
      wait(15s)
      line = "PAY a n={100 + lines.size}\n"
      match deed {
        :write => {
          append("logs/log", line)
          lines.push(line)
        }
        :rotate => {
          rotate(count, line)
          lines.push(line)
          count += 1
        }
        :swap(how, choice, adds_line) => {
          age = Int(choice) % count
          if adds_line and age == 0 { lines.push(line) }
          how.apply(age, count, if adds_line and age == 0 { line } else { "" })
        }
        :start | :stop => {
          if runs[runs.size - 1].exit_code() is none { runs[runs.size - 1].signal(:kill) }
          wait(1s)
          if deed is :start { runs.push(start_command(follow)) }
        }
      }
    }

    wait(30s)
    expect texts_in("messages") == lines and reasons() == []
    expect runs.all(run => run.stderr() == "")
  })
}

test "the files of a copied folder are still known while the log is being replaced" with scenarios {
  with_log("PAY a n=2\n", () => {
    write_file("logs/log.1", "PAY a n=1\n")
    _ = start_command(follow)
    for how in [Swap.whole_folder, :after_removal] {
      wait(15s)
      how.apply(0, 2, "")
    }

    wait(30s)
    expect texts_in("messages") == ["PAY a n=1\n", "PAY a n=2\n"] and reasons() == []
  })
}

test "a copy that takes the log's place in the middle of any step repeats nothing" with scenarios {
  set_time_limit(120s)
  with_log("PAY a n=1\n", () => {
    if each(false, true) { expect run_command(command) == CommandResult {} }
    append("logs/log", "PAY a n=2\n")
    (outcome, _) =
      interrupt_each_step(command, 300, () => replace_with_copy("log", "PAY a n=3\n")) else return
    expect outcome == CommandResult {} and run_command(command) == CommandResult {}
    expect records_in("messages") == ["1:0+10 PAY a n=1", "1:10+10 PAY a n=2", "1:20+10 PAY a n=3"]
  })
}

test "a long log that's copied over in place is waited for, but not for good" with scenarios {
  log = List.filled_by(300, at => "PAY a n={100 + at}\n").join("")
  with_log(log, () => {
    process = start_command(follow)
    wait(2s)
    overwrite("logs/log", log[..1200])
    delay = each(8s, 15s)
    wait(delay)
    append("logs/log", log[1200..])
    wait(30s)
    expect process.stderr().contains("file 1 is gone") == (delay > 10s)
    expect texts_in("messages").join("") == log.repeat(if delay > 10s { 2 } else { 1 })
  })
}

const timed_pay = `pay {digits:4} {writer} #{seq} {digits} {word}`

// The 0931 in gw1's amount could be the time that another message begins with.
const timed_lines: [Str] = ["0929 gw2 #1 75 EUR\n", "0930 gw1 #1 120931 EUR\n"]

// This was saved after those lines, when the untangler's parts were all fields of its own.
const checkpoint_with_hidden_header: [u8] = embed "golden/checkpoint_with_hidden_header"

test "a line that could hide a header waits, and a leftover in the next run makes it ambiguous"
    with scenarios {
  with_log(timed_lines.join(""), () => {
    write_file("shapes", timed_pay)
    if each(false, true) { write_file("out/checkpoint", checkpoint_with_hidden_header) }
    expect run_command(command) == CommandResult {}
    expect texts_in("messages") == [timed_lines[0]] and reasons() == []

    append("logs/log", " gw2 #2 80 USD\n")
    expect run_command("--finish {follow}") == CommandResult {}
    expect texts_in("messages") == [timed_lines[0]]
    expect reasons() == ["ambiguous  gw2 #2 80 USD\n", "ambiguous {timed_lines[1]}"]
  })
}

// This is from the same release, when b's line was in doubt and log.1 had been left behind.
const checkpoint_after_rotation: [u8] = embed "golden/checkpoint_after_rotation"

test "an earlier release's doubts, and its places in the files, carry over" with scenarios {
  with_log("PAY b n=2\n", () => {
    write_file("logs/log.1", "PAY a oops\n")
    write_file("out/checkpoint", checkpoint_after_rotation)
    write_file("out/files.jsonl", `{"file":1,"name":"log.1","inode":9978603}` + "\n")
    has_ending = each(false, true)
    if has_ending { append("logs/log", "n=1\n") }

    expect run_command("--finish {follow}") == CommandResult {}
    expect records_in("messages") == if has_ending { [] } else { ["2:0+10 PAY b n=2"] }
    doubted: List<Text> = ["ambiguous PAY a ", "ambiguous PAY b n=2\n", "ambiguous n=1\n"]
    expect reasons()
      == if has_ending { doubted + ["late oops\n"] } else { ["late oops\n", "unfinished PAY a "] }
  })
}

test "dates that are written in two ways are read in order, and an old file's new line is late"
    with scenarios {
  with_log("cents=200\n", () => {
    write_file("shapes", example_shapes)
    write_file("logs/log-20270107", "REFUND gw1 #1 order=0000aaaa ")
    write_file("logs/log-2027-01-08", "cents=100\nREFUND gw1 #2 order=0000bbbb ")
    refunds: List<Text> = [
      "1:0+29 2:0+10 REFUND gw1 #1 order=0000aaaa cents=100",
      "2:10+29 3:0+10 REFUND gw1 #2 order=0000bbbb cents=200",
    ]
    expect run_command("--finish {follow}") == CommandResult {}
    expect records_in("messages") == refunds and reasons() == []

    line = "REFUND gw2 #1 order=0000cccc cents=5"
    append("logs/log-20270107", "{line}\n")
    expect run_command("--finish {follow}") == CommandResult {}
    expect records_in("messages") == refunds
    expect records_in("scraps") == ["1:29+37 {line}"] and reasons() == ["late {line}\n"]
  })
}

test "a skipped number is reported, and nothing is joined across it" with scenarios {
  with_log(refund_of_7, () => {
    write_file("shapes", example_shapes)
    write_file("logs/log.3", left_open)
    write_file("logs/log.1", "cents=100\n")
    outcome = run_command("--finish {follow}")
    expect outcome.exit_code == 0 and outcome.stderr.contains("file 2 is gone")
    expect texts_in("messages") == [refund_of_7] and count_gaps() == 1
    expect reasons() == ["unfinished {left_open}", "stray cents=100\n"]
  })
}

test "a message that's spread over more than the window is given up" with scenarios {
  with_log("{left_open}{rent}cents=100\n", () => {
    write_file("shapes", example_shapes)
    expect run_command("--window 80 --finish {follow}") == CommandResult {}
    expect texts_in("messages") == [rent]
    expect reasons() == ["unfinished {left_open}", "stray cents=100\n"]
  })
}

test "nothing comes out if the checkpoint is none, or only another log is there" with scenarios {
  with_log("PAY a n=1\n", () => {
    has_log = each(false, true)
    if has_log {
      write_file("out/checkpoint", "not a checkpoint\n")
    } else {
      rename("logs/log", "logs/other.log")
    }

    outcome = run_command(command)
    expect outcome.exit_code == 1
    expect outcome.stderr.contains(if has_log { "damaged" } else { "logs/log" })
    expect texts_in("messages") == [] and reasons() == []
  })
}
