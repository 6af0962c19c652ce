// Which names are a rotation's, and what order they put the files in.
import io
import json
import server/scenarios { CommandResult, main_host, read_file, run_command, write_file }
import /src/main { with_log }
import ./machine {
  append, command, count_gaps, example_shapes, follow, overwrite, reasons, records_in, rename,
  texts_in,
}

const hourly: [Str] = [
  "REFUND gw1 #1 order=0000aaaa ",
  "cents=100\nREFUND gw2 #1 order=0000bbbb cents=5\nREFUND gw2 #2 order=0000cccc ",
  "cents=999\n",
]

// The follower reads the first of those, and is down while it and the second get these names.
fn with_two_rotations(first: Str, second: Str, scene: fn()) {
  with_log(hourly[0], () => {
    write_file("shapes", example_shapes)
    expect run_command(command) == CommandResult {}
    rename("logs/log", "logs/{first}")
    write_file("logs/{second}", hourly[1])
    write_file("logs/log", hourly[2])
    scene()
  })
}

// Ways of naming the rotated files. Those that have no full date aren't a rotation's.
table Style | is_dated: Bool {
  hour      | true
  compact   | true
  utc       | true
  local     | true
  millis    | true
  mixed     | true
  month     | false
  week      | false
  infix     | false
  cycle     | false
}

// Returns the name of the file that has `at` older ones.
fn Style.file_name(self, at: Size) -> Text {
  (day, hour) = ((8 + (at + 21) / 24).zero_pad(2), ((at + 21) % 24).zero_pad(2))
  match self {
    :hour => "log.2027-01-{day}T{hour}"
    :compact => "log-202701{day}T{hour}0000"
    :utc => "log.2027-01-{day}T{hour}:00:00Z"
    :local => "log.2027-01-08T10:{59 - at}:00-{at.zero_pad(2)}:00"  // The clocks keep going back.
    :millis => "log.2027-01-{day}T{hour}-00-00.000"
    :mixed => [Style.hour, :compact, :utc][at % 3].file_name(at)
    :month => "log.{2026 + (at + 9) / 12}-{((at + 9) % 12 + 1).zero_pad(2)}"
    :week => "log-W{at + 8}"
    :infix => "old-{at + 8}.log"
    :cycle => "log.h{hour}"
  }
}

type Outages = List<Bool> where it.size <= 6  // for each rotation, whether the follower was down

test "files whose dates have a time are read in order" with scenarios {
  with_two_rotations("log.2027-01-08T10", "log.2027-01-08T11", () => {
    if each(false, true) {
      main_host().run_function(() => io.remove_tree("out") catch _ {})
    }

    expect run_command("--finish {follow}") == CommandResult {}
    expect records_in("messages") == [
      "1:0+29 2:0+10 REFUND gw1 #1 order=0000aaaa cents=100",
      "2:10+37 REFUND gw2 #1 order=0000bbbb cents=5",
      "2:47+29 3:0+10 REFUND gw2 #2 order=0000cccc cents=999",
    ]
    expect reasons() == [] and count_gaps() == 0
  })
}

test "dates that are written in two ways are read in order, and an old file's new line is late"
    with scenarios {
  with_log("cents=200\n", () => {
    write_file("shapes", example_shapes)
    write_file("logs/log-20270107", "REFUND gw1 #1 order=0000aaaa ")
    write_file("logs/log-2027-01-08", "cents=100\nREFUND gw1 #2 order=0000bbbb ")
    refunds: List<Text> = [
      "1:0+29 2:0+10 REFUND gw1 #1 order=0000aaaa cents=100",
      "2:10+29 3:0+10 REFUND gw1 #2 order=0000bbbb cents=200",
    ]
    expect run_command("--finish {follow}") == CommandResult {}
    expect records_in("messages") == refunds and reasons() == []

    line = "REFUND gw2 #1 order=0000cccc cents=5"
    append("logs/log-20270107", "{line}\n")
    expect run_command("--finish {follow}") == CommandResult {}
    expect records_in("messages") == refunds
    expect records_in("scraps") == ["1:29+37 {line}"] and reasons() == ["late {line}\n"]
  })
}

test "an unread file with a later month's name is missing" with scenarios {
  with_two_rotations("log.2026-11", "log.2026-12", () => {
    expect run_command(command).stderr.contains("file 2 is gone")
    expect run_command("--finish {follow}") == CommandResult {}
    expect reasons() == ["unfinished {hourly[0]}", "stray {hourly[2]}"]
    expect texts_in("messages") == [] and count_gaps() == 1
    expect read_file("out/files.jsonl")?.contains("log.2026-12") == true
  })
}

test "such a file is missing even if it has a removed one's inode, but not if it's empty"
    with scenarios {
  with_log("PAY a n=1\n", () => {
    for (month, text) in [(10, "PAY a n=2"), (11, "3\n")] {
      expect run_command(command) == CommandResult {}
      rename("logs/log", "logs/log.2026-{month}")
      write_file("logs/log", text)
    }

    rename("logs/log.2026-10", "logs/log.2026-12")
    is_empty = each(false, true)
    overwrite("logs/log.2026-12", if is_empty { "" } else { "0\nPAY b n=4" })
    expect run_command(command).exit_code == 0 and count_gaps() == Int(not is_empty)
    expect texts_in("messages")[1..] == if is_empty { ["PAY a n=23\n"] } else { [] }
  })
}

test "whatever the rotated files are called, each is read in its turn or reported once" (
  style: Style,
  outages: Outages,
) with scenarios {
  set_time_limit(120s)
  with_log("0\nPAY w0 n=", () => {
    expect run_command(command) == CommandResult {}

    // Each file ends the message that the one before it began.
    var joined = List<Text>(), missing = List<Text>(), was_read = true
    for at, is_down in outages + [false] {
      rename("logs/log", "logs/{style.file_name(at)}")
      write_file("logs/log", "{at + 1}\nPAY w{at + 1} n=")
      if not is_down { expect run_command("--grace 0s {command}").exit_code == 0 }

      is_read = style.is_dated or not is_down
      if was_read and is_read { joined.push("PAY w{at} n={at + 1}\n") }
      if not is_read { missing.push(style.file_name(at + 1)) }
      was_read = is_read
    }

    expect run_command("--finish {follow}") == CommandResult {}
    listed = read_file("out/files.jsonl") else ""

    // Names that start again from 0 don't show every gap.
    if style is not :cycle {
      expect texts_in("messages") == joined and count_gaps() == missing.size
    }

    expect missing.all(name => listed.count(json.quote(name)) <= 1)
  })
}
