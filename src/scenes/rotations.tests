// Following the log from file to file, and what turns up late in those that were left behind.
import io
import server/scenarios {
  CommandResult, becomes_true, main_host, power_loss, read_file, remove_file, run_command,
  start_command, wait, write_file,
}
import /src/main { with_log }
import /src/traffic { Cuts, troubled_log }
import ./machine {
  append, command, entries_in, follow, interrupt_each_step, name_at, overwrite, records_in, rename,
  rotate, texts_in,
}

fn with_empty_folder(scene: fn()) {
  rename("logs", "away")
  main_host().run_function(() => io.make_folders("logs") catch e { panic("{e}") })
  scene()
  main_host().run_function(() => io.remove_tree("logs") catch e { panic("{e}") })
  rename("away", "logs")
}

type Event = write(u8) | write_late(u8) | rotate | run | finish | change_window | cut_power
type Events = List<Event> where it.size <= 20

// Expects the output to have each byte of these files once, beside its own place.
fn expect_each_byte_once(files: [Text]) {
  var counts = files.map(text => List.filled(text.size, 0))
  for entry in entries_in("messages") + entries_in("scraps") {
    var text = ""
    for source in entry.sources {
      (file, from, to) = (source.file - 1, source.offset, source.offset + source.length)
      text.add(files[file][from..to])
      for at in from..to { counts[file][at] += 1 }
    }

    expect entry.text == text
  }

  expect counts == files.map(text => List.filled(text.size, 1))
}

// What can happen to a log's folder. Files are only compressed, or written to late, once the
// follower has left them behind.
type Chore =
  | write
  | write_late(u8)
  | rotate
  | compress
  | uncompress
  | run
  | run_unmounted(has_empty_log: Bool)

type Chores = List<Chore> where it.size <= 16

// The files are listed oldest first.
type Upkeep {
  banner: Text,  // each file's first line
  files: List<Text>,
  compressed: List<Text> = [],
  left_behind: Size = 0,  // how many of the files
  timely: List<Text> = [],
  late: List<Text> = [],
  may_repeat_scraps: Bool = false,
}

fn Upkeep.add_line(edit self, at: Size, line: Str) {
  append(name_at(@files.size - 1 - at), line)
  @files[at].add(line)
}

fn Upkeep.run(edit self) {
  expect run_command("--grace 0s {command}") == CommandResult {}
  @left_behind = @files.find_last_where(text => not text.is_empty()) else 0
}

fn Upkeep.apply(edit self, chore: Chore) {
  line = "PAY a n={100 + @timely.size + @late.size}\n"
  match chore {
    :write => {
      @add_line(@files.size - 1, line)
      @timely.push(line)
    }
    :write_late(choice) => if @left_behind > 0 {
      @add_line(Int(choice) % @left_behind, line)
      @late.push(line)
    }
    :rotate => {
      rotate(@files.size, @banner)
      @files.push(@banner)
    }
    :compress => if @left_behind > 0 {
      @run()
      remove_file(name_at(@files.size - 1).display())
      @compressed.push(@files.remove(0))
      @left_behind -= 1
    }
    :uncompress => if @compressed.pop() is some(text) {
      write_file(name_at(@files.size).display(), text)
      @files.insert(0, text)
      @left_behind += 1
      @may_repeat_scraps = true
    }
    :run => @run()
    :run_unmounted(has_empty_log) => with_empty_folder(() => {
      if has_empty_log { write_file("logs/log", "") }
      expect run_command(command).exit_code == 0
    })
  }
}

test "a message is joined across rotations that happened while the follower was down"
    with scenarios {
  with_log("PAY a n=3PAY b n=2\n", () => {
    if each(false, true) { expect run_command(command) == CommandResult {} }
    append("logs/log", "0")
    rename("logs/log", "logs/log.2")
    write_file("logs/log.1", "1")
    write_file("logs/log.3.gz", "not a log")
    write_file("logs/log", "7\n")

    for _ in 0..2 { expect run_command(command) == CommandResult {} }
    expect records_in("messages").sorted()
      == ["1:0+9 1:19+1 2:0+1 3:0+2 PAY a n=3017", "1:9+10 PAY b n=2"]
    expect records_in("scraps").is_empty()
    expect read_file("out/files.jsonl")?.lines().size == 3
  })
}

test "a rotated file is read until it falls quiet, even if it's removed" with scenarios {
  with_log("PAY a", () => {
    _ = start_command("--grace 10s {follow}")
    wait(2s)
    rename("logs/log", "logs/log.1")
    write_file("logs/log", "3\n")
    for text in [" n=", "1", "2"] {
      wait(8s)
      append("logs/log.1", text)
    }

    main_host().run_function(() => io.remove("logs/log.1") catch e { panic("{e}") })
    expect becomes_true(15s, () => records_in("messages") == ["1:0+10 2:0+2 PAY a n=123"])
  })
}

test "a rotation in the middle of any step loses and repeats nothing" with scenarios {
  set_time_limit(120s)
  with_log("PAY a n=2\n", () => {
    write_file("logs/log.1", "PAY a n=1\n")
    (outcome, _) = interrupt_each_step(command, 650, () => rotate(2, "PAY a n=3\n")) else return
    expect outcome == CommandResult {} and run_command(command) == CommandResult {}
    expect records_in("messages") == ["1:0+10 PAY a n=1", "2:0+10 PAY a n=2", "3:0+10 PAY a n=3"]
  })
}

test "what's added to a file after it has been left behind is a scrap" with scenarios {
  with_log("PAY a n=1\n", () => {
    expect run_command(command) == CommandResult {}

    // After a rename that's no rotation's, the same bytes again would be a copy.
    (name, line) = each(("old", "PAY a n=2"), ("log.1", "PAY a n=1"), ("old1", "PAY a n=1"))
    rename("logs/log", "logs/{name}")
    write_file("logs/log", "{line}\n")
    expect run_command(command) == CommandResult {}
    for text in ["PAY b", " n=9\nPA"] {
      append("logs/{name}", text)
      expect run_command(command) == CommandResult {}
    }

    remove_file("logs/{name}")
    expect run_command(command) == CommandResult {}
    expect records_in("messages") == ["1:0+10 PAY a n=1", "2:0+10 {line}"]
    expect records_in("scraps") == ["1:10+10 PAY b n=9", "1:20+2 PA"]
  })
}

test "what's added to a file that was rotated while it was empty is a scrap" with scenarios {
  with_log("PAY a n=1\nPAY a n=", () => {
    write_file("logs/log.1", "")
    expect run_command(command) == CommandResult {}
    append("logs/log.1", "PAY b n=7\n")
    expect run_command(command) == CommandResult {}
    expect records_in("scraps") == ["2:0+10 PAY b n=7"]

    rotate(2, "2\n")
    expect run_command("--finish {command}") == CommandResult {}
    expect records_in("messages") == ["1:0+10 PAY a n=1", "1:10+8 3:0+2 PAY a n=2"]
  })
}

test "an old file that's uncompressed again repeats no message" with scenarios {
  with_log("PAY a n=2\n", () => {
    write_file("logs/log.1", "PAY a n=1\n")
    expect run_command(command) == CommandResult {}
    remove_file("logs/log.1")
    expect run_command(command) == CommandResult {}
    write_file("logs/log.1", "PAY a n=1\n")
    rotate(2, "PAY a n=3\n")
    expect run_command(command) == CommandResult {}
    expect texts_in("messages") == ["PAY a n=1\n", "PAY a n=2\n", "PAY a n=3\n"]
  })
}

test "a run while the log's disk isn't mounted makes the next one repeat nothing" with scenarios {
  with_log("PAY a n=1\nPAY a n=", () => {
    expect run_command(command) == CommandResult {}
    with_empty_folder(() => {
      outcome = run_command(command)
      expect outcome.exit_code == 0 and outcome.stderr == "untangle: there's no log to read\n"
    })

    append("logs/log", "2\n")
    expect run_command(command) == CommandResult {}
    expect records_in("messages") == ["1:0+10 PAY a n=1", "1:10+10 PAY a n=2"]
  })
}

test "a file isn't taken for a removed one that had only the same first line" with scenarios {
  with_log("started\nPAY a n=1\n", () => {
    write_file("logs/log.1", "started\n")
    expect run_command(command) == CommandResult {}
    if each(false, true) {
      rotate(1, "started\nPAY a n=2\n")
    } else {
      // The new log has the removed file's inode.
      rename("logs/log.1", "logs/next")
      rename("logs/log", "logs/log.1")
      overwrite("logs/next", "started\nPAY a n=2\n")
      rename("logs/next", "logs/log")
    }

    expect run_command(command) == CommandResult {}
    expect texts_in("messages") == ["PAY a n=1\n", "PAY a n=2\n"]
    expect texts_in("scraps") == List.filled(3, "started\n")
  })
}

test "a newer rotated file isn't taken for such a removed one, though it has its inode"
    with scenarios {
  with_log("started\nPAY a n=1\n", () => {
    write_file("logs/log.1", "started\n")
    expect run_command(command) == CommandResult {}
    rename("logs/log", "logs/log.2")
    append("logs/log.1", "PAY a n=2\n")
    write_file("logs/log", "started\n")
    expect run_command(command) == CommandResult {}
    expect texts_in("messages") == ["PAY a n=1\n", "PAY a n=2\n"]
  })
}

test "through any rotations, late writes and restarts, each byte of each file comes out once" (
  cuts: Cuts,
  events: Events,
  seed: u32,
) with scenarios {
  set_time_limit(120s)
  (format, log) = troubled_log(:json, cuts, 150, seed)
  with_log(log[..30], () => {
    write_file("shapes", format.template())
    var files: List<Text> = [log[..30]], written = 30, window = 600
    for event in events + [:finish] {
      count = files.size
      match event {
        :write(size) | :write_late(size) => {
          text = log[written..].first_bytes(Int(size) + 1)
          age = Int(event is :write_late(_) and count > 1)
          append(name_at(age), text)
          files[count - 1 - age].add(text)
          written += text.size
        }
        :rotate => {
          files.push(log[written..written + 20])
          rotate(count, files[count])
          written += 20
        }
        :change_window => window = 700 - window
        :run | :finish | :cut_power => {
          mode = if event is :finish { "--finish" } else { "--once" }
          expect run_command("{mode} --window {window} {follow}") == CommandResult {}
          if event is :cut_power { power_loss() }
        }
      }
    }

    expect_each_byte_once(files)
    for age in 0..files.size {
      expect read_file(name_at(age).display()) == files[files.size - 1 - age]
    }
  })
}

test "whatever is done to the folder, the messages are the lines written in time, once and in order" (
  chores: Chores,
  has_banner: Bool,
) with scenarios {
  set_time_limit(120s)
  banner = if has_banner { "started\n" } else { "" }
  with_log(banner, () => {
    var upkeep = Upkeep { banner, files: [banner] }
    for chore in [Chore.rotate, :write, :rotate, :write, :run] + chores + [:run] {
      upkeep.apply(chore)
    }

    expect texts_in("messages") == upkeep.timely
    if upkeep.may_repeat_scraps {
      expect upkeep.late.all(line => texts_in("scraps").has(line))
    } else {
      expect texts_in("scraps").filter(text => text != banner).sorted() == upkeep.late
    }
  })
}
