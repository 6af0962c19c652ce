// Checkpoints that are damaged, or that earlier releases saved.
import server/scenarios { CommandResult, read_file_bytes, run_command, write_file }
import /src/main { with_log }
import ./machine { append, began, command, follow, reasons, records_in, texts_in }

const unchecked_checkpoint: [u8] = embed "golden/unchecked_checkpoint"
const damaged_checkpoint: [u8] = embed "golden/damaged_checkpoint"
const checkpoint_without_quotes: [u8] = embed "golden/checkpoint_without_quotes"
const checkpoint_without_marks: [u8] = embed "golden/checkpoint_without_marks"

// A release from before archiving saved this when messages.jsonl was moved from under it. The
// record that it couldn't add is just as long as the old file was.
const stuck_checkpoint: [u8] = embed "golden/stuck_checkpoint"

const timed_pay = `pay {digits:4} {writer} #{seq} {digits} {word}`

// The 0931 in gw1's amount could be the time that another message begins with.
const timed_lines: [Str] = ["0929 gw2 #1 75 EUR\n", "0930 gw1 #1 120931 EUR\n"]

// This was saved after those lines, when the untangler's parts were all fields of its own.
const checkpoint_with_hidden_header: [u8] = embed "golden/checkpoint_with_hidden_header"

// This is from the same release, when b's line was in doubt and log.1 had been left behind.
const checkpoint_after_rotation: [u8] = embed "golden/checkpoint_after_rotation"

test "a checkpoint with a damaged byte is refused" with scenarios {
  set_time_limit(120s)
  with_log("PAY a n=1PAY b n=2\n0", () => {
    expect run_command(command) == CommandResult {}
    saved = read_file_bytes("out/checkpoint") else panic("there's no checkpoint")
    for at in 0..saved.size by 5 {
      var damaged = copy saved
      damaged[at] ^= 1
      write_file("out/checkpoint", damaged)
      outcome = run_command("--finish {command}")
      expect outcome.exit_code == 1 and outcome.stderr.contains("damaged")
    }
  })
}

test "a checkpoint without a checksum still opens, unless it's plainly damaged" with scenarios {
  run_as_written()  // Damage to such a checkpoint can't always be noticed.
  with_log("PAY a n=1PAY b n=2\n05\n", () => {
    write_file("out/checkpoint", damaged_checkpoint)
    expect run_command(command).stderr.contains("damaged")

    write_file("out/checkpoint", unchecked_checkpoint)
    expect run_command(command) == CommandResult {}
    expect records_in("messages").sorted() == ["1:0+9 1:19+3 PAY a n=105", "1:9+10 PAY b n=2"]
  })
}

test "a memo that an earlier release was still holding forges nothing" with scenarios {
  with_log("REFUND c REFUND d n=1\nPAY a #7 memo=x REFUND b n=999\n", () => {
    write_file(
      "shapes",
      "pay PAY \{writer} #\{seq} memo=\{text}\nrefund REFUND \{writer} n=\{digits}",
    )
    write_file("out/checkpoint", checkpoint_without_quotes)
    expect run_command("--finish {follow}") == CommandResult {}
    expect texts_in("messages") == ["REFUND d n=1\n"]
    expect texts_in("scraps").has("REFUND b n=999\n")
  })
}

test "an output folder from before there were marks opens, and they can be added" with scenarios {
  with_log("PAY a PAY b n=2\n", () => {
    write_file("out/checkpoint", checkpoint_without_marks)
    is_marked = each(false, true)
    if is_marked { write_file("shapes", `pay PAY {writer} n={digits}{cut}`) }
    append("logs/log", "n=5\nPAY c n=7\n")
    expect run_command(command) == CommandResult {}

    // By the marks, b's line can't have been cut.
    expect texts_in("messages")
      == if is_marked { ["PAY b n=2\n", "PAY c n=7\n"] } else { ["PAY c n=7\n"] }
    expect texts_in("scraps").has("PAY a ") and texts_in("scraps").has("n=5\n")
  })
}

test "whatever fails, a folder that an earlier release left stuck opens, and loses nothing"
    with scenarios {
  set_time_limit(120s)
  with_log("PAY a n=11\nPAY a n=2\noops\n", () => {
    write_file("out/checkpoint", stuck_checkpoint)
    write_file("out/checkpoint.done", "[84, 0, 40]\n")
    write_file("out/files.jsonl", `{"file":1,"name":"log","inode":9977870}` + "\n")
    for name in ["messages", "scraps"] { write_file("out/{name}.jsonl", "") }

    first = simulate(() => run_command(command))
    second = run_command(command)
    expect second == CommandResult {} or second == began("messages")
    if first.exit_code == 0 {
      expect first == began("messages") and second == CommandResult {}
    }

    expect records_in("messages") == ["1:11+10 PAY a n=2"]
    expect records_in("scraps") == ["1:21+5 oops"]
  })
}

test "a line that could hide a header waits, and a leftover in the next run makes it ambiguous"
    with scenarios {
  with_log(timed_lines.join(""), () => {
    write_file("shapes", timed_pay)
    if each(false, true) { write_file("out/checkpoint", checkpoint_with_hidden_header) }
    expect run_command(command) == CommandResult {}
    expect texts_in("messages") == [timed_lines[0]] and reasons() == []

    append("logs/log", " gw2 #2 80 USD\n")
    expect run_command("--finish {follow}") == CommandResult {}
    expect texts_in("messages") == [timed_lines[0]]
    expect reasons() == ["ambiguous  gw2 #2 80 USD\n", "ambiguous {timed_lines[1]}"]
  })
}

test "an earlier release's doubts, and its places in the files, carry over" with scenarios {
  with_log("PAY b n=2\n", () => {
    write_file("logs/log.1", "PAY a oops\n")
    write_file("out/checkpoint", checkpoint_after_rotation)
    write_file("out/files.jsonl", `{"file":1,"name":"log.1","inode":9978603}` + "\n")
    has_ending = each(false, true)
    if has_ending { append("logs/log", "n=1\n") }

    expect run_command("--finish {follow}") == CommandResult {}
    expect records_in("messages") == if has_ending { [] } else { ["2:0+10 PAY b n=2"] }
    doubted: List<Text> = ["ambiguous PAY a ", "ambiguous PAY b n=2\n", "ambiguous n=1\n"]
    expect reasons()
      == if has_ending { doubted + ["late oops\n"] } else { ["late oops\n", "unfinished PAY a "] }
  })
}
