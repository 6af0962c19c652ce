// Logs that are rotated by copying and emptying them, and copies that take a file's place.
import io
import server/scenarios {
  CommandResult, main_host, read_file, run_command, start_command, wait, write_file,
}
import /src/main { with_log }
import ./machine {
  append, command, follow, interrupt_each_step, name_at, overwrite, reasons, records_in, rename,
  rotate, texts_in, unlink,
}

// Does as rsync does.
fn replace_with_copy(name: Str, added: Str) {
  write_file("logs/.draft", ((read_file("logs/{name}") else "").bytes) + added)
  rename("logs/.draft", "logs/{name}")
}

// How a copy takes a file's place.
type Swap =
  | renamed_over
  | after_backup  // as with sed -i.bak
  | after_removal
  | in_place  // as with cp, which may be slow
  | whole_folder
  | lagging  // It lacks the last line at first, as one from a mirror may.

type Deed = write | rotate | swap(Swap, age: u8, adds_line: Bool) | start | stop
type Deeds = List<Deed> where it.size <= 8

// Puts a copy in the place of one of the `count` files, and pauses wherever it's half done.
fn Swap.apply(self, age: Size, count: Size, added: Str) {
  path = name_at(age)
  old_text = read_file(path.display()) else panic("there's no such file")
  text = old_text + added
  match self {
    :renamed_over => {}
    :after_backup => rename(path, "logs/backup")
    :after_removal => {
      unlink(path)
      wait(1s)
    }
    :whole_folder => {
      for at in 0..count {
        name = name_at(at).display()
        write_file(
          name.replace("logs", "fresh"),
          if at == age { text } else { read_file(name) else "" },
        )
      }

      rename("logs", "stale")
      wait(1s)
      rename("fresh", "logs")
      return main_host().run_function(() => io.remove_tree("stale") catch e { panic("{e}") })
    }
    :in_place => {
      overwrite(path, "")
      for part in [text[..5], text[5..]] {
        wait(1s)
        append(path, part)
      }

      return
    }
    :lagging => {
      write_file("logs/.draft", old_text[..old_text.size - 10])
      rename("logs/.draft", path)
      wait(30s)
    }
  }

  write_file("logs/.draft", text)
  rename("logs/.draft", path)
}

test "a log that's copied and emptied is followed through the copy" with scenarios {
  with_log("PAY a n=1\nPAY a", () => {
    expect run_command(command) == CommandResult {}

    // The copy is left alone until the log has been emptied.
    append("logs/log", " n=")
    write_file("logs/log.1", "PAY a n=1\nPAY a n=")
    if each(false, true) { expect run_command(command) == CommandResult {} }
    overwrite("logs/log", "2\nPAY a n=3333333333333333\n")

    for _ in 0..2 { expect run_command(command) == CommandResult {} }
    expect records_in("messages")
      == ["1:0+10 PAY a n=1", "1:10+8 2:0+2 PAY a n=2", "2:2+25 PAY a n=3333333333333333"]
  })
}

test "a copy that's shorter than what was read isn't read again" with scenarios {
  with_log("PAY a n=1\nPAY a n=2\n", () => {
    expect run_command(command) == CommandResult {}
    write_file("logs/log.1", "PAY a n=1\n")
    overwrite("logs/log", "PAY a n=3\n")
    for _ in 0..2 { expect run_command(command) == CommandResult {} }
    expect records_in("messages") == ["1:0+10 PAY a n=1", "1:10+10 PAY a n=2", "2:0+10 PAY a n=3"]
  })
}

test "a log that's copied and emptied under a running follower loses nothing" with scenarios {
  with_log("PAY a n=1\n", () => {
    _ = start_command("--grace 0s {follow}")
    wait(2s)
    write_file("logs/log.1", "PAY a n=1\nPAY a n=2\n")
    overwrite("logs/log", "PAY a n=33333333333333\n")
    wait(5s)
    expect records_in("messages")
      == ["1:0+10 PAY a n=1", "1:10+10 PAY a n=2", "2:0+23 PAY a n=33333333333333"]
  })
}

test "a run that starts between copying the log and emptying it repeats nothing" with scenarios {
  with_log("PAY a n=1\n", () => {
    write_file("logs/log.1", "PAY a n=1\n")
    process = start_command("--finish {follow}")
    wait(3s)
    overwrite("logs/log", "PAY a n=2\n")
    expect process.wait_for_exit(1m) == 0 and run_command(command) == CommandResult {}
    expect records_in("messages") == ["1:0+10 PAY a n=1", "2:0+10 PAY a n=2"]
  })
}

test "copying and emptying the log in the middle of any step loses and repeats nothing"
    with scenarios {
  set_time_limit(120s)
  with_log("PAY a n=1\n", () => {
    if each(false, true) { expect run_command(command) == CommandResult {} }
    append("logs/log", "PAY a n=2\n")
    copied = each("", "PAY a n=1\nPAY")
    if not copied.is_empty() { write_file("logs/log.1", copied) }

    // If the copy has been begun, the follower waits for it to be finished.
    (outcome, _) = interrupt_each_step("--grace 0s {command}", 200, () => {
      append("logs/log.1", "PAY a n=1\nPAY a n=2\n"[copied.size..])
      overwrite("logs/log", "PAY b n=3\n")
    }, may_wait: not copied.is_empty()) else return

    expect outcome == CommandResult {} and run_command(command) == CommandResult {}
    expect records_in("messages") == ["1:0+10 PAY a n=1", "1:10+10 PAY a n=2", "2:0+10 PAY b n=3"]
    expect records_in("scraps").is_empty()
  })
}

test "files that were restored from a backup aren't read again" with scenarios {
  with_log("PAY a n=2\n", () => {
    write_file("logs/log.1", "PAY a n=1\n")
    expect run_command(command) == CommandResult {}
    for name in ["log", "log.1"] {
      write_file("logs/restored", (read_file("logs/{name}") else "").bytes)
      rename("logs/restored", "logs/{name}")
    }

    append("logs/log", "PAY a n=3\n")
    expect run_command(command) == CommandResult {}
    expect records_in("messages") == ["1:0+10 PAY a n=1", "2:0+10 PAY a n=2", "2:10+10 PAY a n=3"]
  })
}

test "a copy that's renamed over the log of a running follower repeats nothing" with scenarios {
  with_log("PAY a n=1\n", () => {
    process = start_command(follow)
    for line in ["PAY a n=2\n", "PAY a n=3\n"] {
      wait(2s)
      replace_with_copy("log", line)
      wait(30s)
    }

    expect records_in("messages") == ["1:0+10 PAY a n=1", "1:10+10 PAY a n=2", "1:20+10 PAY a n=3"]
    expect process.stderr() == ""
  })
}

test "however copies take the files' places, each line comes out once, running or not" (
  deeds: Deeds,
) with scenarios {
  set_time_limit(120s)
  with_log("PAY a n=101\n", () => {
    var lines: List<Text> = ["PAY a n=100\n", "PAY a n=101\n"], count = 2
    write_file("logs/log.1", lines[0])
    var runs = [start_command(follow)].list()
    for deed in deeds + [:start] {
      wait(15s)
      line = "PAY a n={100 + lines.size}\n"
      match deed {
        :write => {
          append("logs/log", line)
          lines.push(line)
        }
        :rotate => {
          rotate(count, line)
          lines.push(line)
          count += 1
        }
        :swap(how, choice, adds_line) => {
          age = Int(choice) % count
          if adds_line and age == 0 { lines.push(line) }
          how.apply(age, count, if adds_line and age == 0 { line } else { "" })
        }
        :start | :stop => {
          if runs[runs.size - 1].exit_code() is none { runs[runs.size - 1].signal(:kill) }
          wait(1s)
          if deed is :start { runs.push(start_command(follow)) }
        }
      }
    }

    wait(30s)
    expect texts_in("messages") == lines and reasons() == []
    expect runs.all(run => run.stderr() == "")
  })
}

test "the files of a copied folder are still known while the log is being replaced" with scenarios {
  with_log("PAY a n=2\n", () => {
    write_file("logs/log.1", "PAY a n=1\n")
    _ = start_command(follow)
    for how in [Swap.whole_folder, :after_removal] {
      wait(15s)
      how.apply(0, 2, "")
    }

    wait(30s)
    expect texts_in("messages") == ["PAY a n=1\n", "PAY a n=2\n"] and reasons() == []
  })
}

test "a copy that takes the log's place in the middle of any step repeats nothing" with scenarios {
  set_time_limit(120s)
  with_log("PAY a n=1\n", () => {
    if each(false, true) { expect run_command(command) == CommandResult {} }
    append("logs/log", "PAY a n=2\n")
    (outcome, _) =
      interrupt_each_step(command, 300, () => replace_with_copy("log", "PAY a n=3\n")) else return
    expect outcome == CommandResult {} and run_command(command) == CommandResult {}
    expect records_in("messages") == ["1:0+10 PAY a n=1", "1:10+10 PAY a n=2", "1:20+10 PAY a n=3"]
  })
}

test "a long log that's copied over in place is waited for, but not for good" with scenarios {
  log = List.filled_by(300, at => "PAY a n={100 + at}\n").join("")
  with_log(log, () => {
    process = start_command(follow)
    wait(2s)
    overwrite("logs/log", log[..1200])
    delay = each(8s, 15s)
    wait(delay)
    append("logs/log", log[1200..])
    wait(30s)
    expect process.stderr().contains("file 1 is gone") == (delay > 10s)
    expect texts_in("messages").join("") == log.repeat(if delay > 10s { 2 } else { 1 })
  })
}
