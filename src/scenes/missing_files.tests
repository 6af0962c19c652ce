// Files of the log that go away, or can't be read.
import file_details
import io
import server/scenarios {
  CommandResult, main_host, read_file, remove_file, run_command, start_command, wait, write_file,
}
import /src/main { with_log }
import ./machine {
  append, command, count_gaps, example_shapes, follow, left_open, overwrite, reasons, records_in,
  refund_of_7, rename, rent, rotate, taxi, texts_in,
}

// What has become of a rotated file.
type Slot = kept | half_compressed | empty | absent | compressed | linked

type Slots = List<Slot> where it.size <= 6
type Naming = from_one | from_zero | dated

fn Naming.path(self, at: Size, count: Size) -> Path {
  match self {
    :from_one => "logs/log.{count - at}"
    :from_zero => "logs/log.{count - at - 1}"
    :dated => "logs/log-2027010{at + 1}"
  }
}

fn Slot.make(self, path: Path, text: Str) {
  if self is :kept | :half_compressed { write_file(path.display(), text) }
  if self is :half_compressed | :compressed { write_file("{path.display()}.gz", "compressed") }
  if self is :empty { write_file(path.display(), "") }
  if self is :linked {
    main_host()
      .run_function(() => file_details.make_symlink("elsewhere", path) catch e { panic("{e}") })
  }
}

type Fate = kept | renamed | copied | restored | removed | emptied

test "nothing is joined across a file that's gone" with scenarios {
  with_log("PAY a n=1", () => {
    expect run_command(command) == CommandResult {}
    if each(false, true) { remove_file("logs/log") }
    overwrite("logs/log", "5\n")
    outcome = run_command(command)
    expect outcome.exit_code == 0 and outcome.stderr.contains("file 1 is gone")
    expect records_in("messages").is_empty()
    expect records_in("scraps") == ["1:0+9 PAY a n=1", "2:0+2 5"]
    expect read_file("out/files.jsonl")?.lines().get(1) == `{"file":1,"gone_after":9}`
  })
}

test "an ending isn't guessed after a file has gone" with scenarios {
  with_log(left_open + rent, () => {
    write_file("shapes", example_shapes)
    expect run_command(command) == CommandResult {}
    overwrite("logs/log", "REFUND gw2 #1 order=0000beef {taxi}")
    expect run_command(command).stderr.contains("gone") and reasons() == ["unfinished {left_open}"]

    append("logs/log", "cents=5000\ncents=99\n")
    expect run_command("--finish {follow}") == CommandResult {}
    expect texts_in("messages") == [rent, taxi]
  })
}

test "a skipped number is reported, and nothing is joined across it" with scenarios {
  with_log(refund_of_7, () => {
    write_file("shapes", example_shapes)
    write_file("logs/log.3", left_open)
    write_file("logs/log.1", "cents=100\n")
    outcome = run_command("--finish {follow}")
    expect outcome.exit_code == 0 and outcome.stderr.contains("file 2 is gone")
    expect texts_in("messages") == [refund_of_7] and count_gaps() == 1
    expect reasons() == ["unfinished {left_open}", "stray cents=100\n"]
  })
}

test "a compressed file in between is reported, and nothing is joined across it" with scenarios {
  with_log(taxi, () => {
    write_file("shapes", example_shapes)
    write_file("logs/log.3", left_open + rent)
    write_file("logs/log.2.gz", "compressed")
    write_file("logs/log.1", "cents=17\n")
    outcome = run_command("--finish {follow}")
    expect texts_in("messages") == [rent, taxi]
    expect reasons() == ["unfinished {left_open}", "stray cents=17\n"]
    expect outcome.exit_code == 0 and outcome.stderr.contains("gone") and count_gaps() == 1
  })
}

test "whatever has become of the rotated files, each gap is reported once, and only gaps part messages" (
  slots: Slots,
  naming: Naming,
) with scenarios {
  set_time_limit(120s)
  with_log("{slots.size}\n", () => {
    // Each file ends the message that the one before it began.
    var joined = List<Text>(), gaps = 0, last_read: Size? = none, is_parted = false
    for at, slot in slots + [:kept] {
      if at < slots.size { slot.make(naming.path(at, slots.size), "{at}\nPAY w{at} n=") }
      if slot is :kept | :half_compressed {
        if last_read is some(writer) and not is_parted { joined.push("PAY w{writer} n={at}\n") }
        (last_read, is_parted) = (at, false)
      }

      // Numbers that are skipped one after another are one gap.
      is_optional = naming is :dated or (naming is :from_zero and at == slots.size - 1)
      is_skipped = slot is :absent and not is_optional and at > 0 and slots[at - 1] is not :absent
      if last_read is not none and (is_skipped or slot is :compressed | :linked) {
        (gaps, is_parted) = (gaps + 1, true)
      }
    }

    outcomes = [run_command(command), run_command("--finish {follow}")]
    expect texts_in("messages") == joined
    expect count_gaps() == gaps and outcomes[0].stderr.count("gone") == gaps
    expect outcomes[0].exit_code == 0 and outcomes[1] == CommandResult {}
  })
}

test "a gap is none if it closes within the grace period" with scenarios {
  with_log("3\n", () => {
    write_file("logs/log.3", "PAY a n=1")
    write_file("logs/log.2", "2")
    _ = start_command("--grace 10s {each("", "--once ", "--finish ")}{follow}")
    delay = each(8s, 12s)
    wait(delay)
    rename("logs/log", "logs/log.1")
    write_file("logs/log", "PAY b n=4\n")
    wait(30s)
    expect texts_in("messages").has("PAY a n=123\n") == (delay < 10s)
    expect count_gaps() == Int(delay > 10s)
  })
}

test "nothing is joined across a file that went away before its turn" with scenarios {
  with_log("PAY a n=1", () => {
    process = start_command("--grace 10s {follow}")
    wait(2s)
    rotate(1, "00\nPAY b n=")
    wait(2s)
    remove_file("logs/log")
    write_file("logs/log", "7\n")
    wait(30s)
    expect records_in("messages").is_empty() and process.stderr().contains("file 2 is gone")
    expect records_in("scraps") == ["1:0+9 PAY a n=1", "3:0+2 7"]
    expect read_file("out/files.jsonl")?.lines().get(2) == `{"file":2,"gone_after":0}`
  })
}

test "a file that's waiting for its turn is either read or reported gone" with scenarios {
  with_log("PAY a n=1", () => {
    _ = start_command("--grace 10s {follow}")
    wait(2s)
    rotate(1, "2")
    wait(2s)
    fate = each(Fate.all)
    if fate is :renamed | :copied { rename("logs/log.1", "logs/log.2") }
    match fate {
      :kept => {}
      :renamed => rename("logs/log", "logs/log.1")
      :copied => write_file("logs/log.1", "2")
      :restored => write_file("logs/restored", "2")
      :removed => remove_file("logs/log")
      :emptied => {}
    }

    if fate is :copied | :emptied { overwrite("logs/log", "") }
    if fate is :restored { rename("logs/restored", "logs/log") }
    append("logs/log", "3\n")
    wait(30s)
    is_lost = fate is :removed | :emptied
    expect texts_in("messages") == if is_lost { [] } else { ["PAY a n=123\n"] }
    expect read_file("out/files.jsonl")?.contains("gone_after") == is_lost
  })
}

test "a file that was seen to be next, and is then compressed, is reported once" with scenarios {
  with_log("PAY a n=1", () => {
    _ = start_command("--grace 10s {follow}")
    wait(2s)
    rotate(1, "2")
    wait(2s)
    rename("logs/log.1", "logs/log.2")
    write_file("logs/log.1.gz", "compressed")
    remove_file("logs/log")
    write_file("logs/log", "3\n")
    wait(30s)
    expect texts_in("messages").is_empty() and count_gaps() == 1
  })
}

test "a gap is noticed after a file that was compressed while it was being read" with scenarios {
  with_log("", () => {
    write_file("logs/log-20270105", "PAY a n=1")
    _ = start_command(follow)
    wait(2s)
    write_file("logs/log-20270105.gz", "compressed")
    main_host().run_function(() => io.remove("logs/log-20270105") catch e { panic("{e}") })
    is_missing = each(false, true)
    if is_missing {
      write_file("logs/log-20270106.{each("gz", "zst", "tar.xz")}", "compressed")
    }

    write_file("logs/log-20270106.sha256", "no part of the log")
    append("logs/log", "2\n")
    wait(30s)
    expect texts_in("messages") == if is_missing { [] } else { ["PAY a n=12\n"] }
    expect count_gaps() == Int(is_missing)
  })
}

test "whatever fails, a missing file is in the output once" with scenarios {
  set_time_limit(120s)
  with_log("2\nPAY b n=3\n", () => {
    write_file("logs/log.2", "PAY a n=1")
    _ = simulate(() => run_command("--grace 0s {command}"))
    expect run_command(command).exit_code == 0
    expect texts_in("messages") == ["PAY b n=3\n"] and count_gaps() == 1
  })
}
