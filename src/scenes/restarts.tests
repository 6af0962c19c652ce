// Stopping and starting again, by choice or not, and with other settings.
import io
import server/scenarios {
  CommandResult, main_host, power_loss, read_file, run_command, start_command, wait, write_file,
}
import /src/main { with_log }
import ./machine {
  append, command, example_shapes, follow, left_open, reasons, records_in, rename, rent, taxi,
  texts_in,
}

// Two writers die, and another is torn now and then. In a window of 200 bytes, the first death has
// been noticed by line 24, while the second one's message is still open.
fn log_with_deaths(from: Size, to: Size) -> Text {
  var log = ""
  for line in from..to {
    if line is 1 | 18 { log.add("PAY dead{line} ") }
    log.add(if line % 10 == 5 { "PAY b PAY a{line} n=1\nn=7\n" } else { "PAY a{line} n=1\n" })
  }

  log
}

test "the next run goes on with the messages and the line that were open" with scenarios {
  with_log("PAY a n=1PAY b n=2\n0", () => {
    expect run_command(command) == CommandResult {}
    append("logs/log", "5\nPAY c")
    expect run_command(command) == CommandResult {}
    expect records_in("messages").sorted() == ["1:0+9 1:19+3 PAY a n=105", "1:9+10 PAY b n=2"]
    expect records_in("scraps").is_empty()

    for _ in 0..2 {
      expect run_command("--finish {command}") == CommandResult {}
      expect records_in("messages").size == 2 and records_in("scraps") == ["1:22+5 PAY c"]
    }
  })
}

test "however long the pauses, the results are those of one read" with scenarios {
  log = "PAY a n=1PAY b n=2\noops\n05\nPAY c PAY d n=4\nn=3\n"
  with_log(log, () => {
    expect run_command("--once --shapes shapes --out whole logs log") == CommandResult {}
    write_file("logs/slow", "")
    process = start_command("--shapes shapes --out out logs slow")
    for at in 0..log.size {
      append("logs/slow", log[at..at + 1])
      wait(if at % 10 == 0 { 2m } else { 1500ms })
    }

    process.signal(:term)
    expect process.wait_for_exit(1s) == 143
    expect records_in("messages").size == 2 and records_in("scraps").size == 4
    for name in ["messages", "scraps"] {
      expect read_file("out/{name}.jsonl") == read_file("whole/{name}.jsonl")
    }
  })
}

test "new shapes apply from where the last run stopped" with scenarios {
  with_log("PAY a PAY b n=x\nPI", () => {
    expect run_command(command) == CommandResult {}
    write_file("shapes", "ping PING")
    append("logs/log", "NG\n")
    expect run_command(command) == CommandResult {}
    expect records_in("messages") == ["1:16+5 PING"]
    expect records_in("scraps").sorted() == ["1:0+6 PAY a ", "1:6+10 PAY b n=x"]
  })
}

test "an ending isn't guessed after a restart with other shapes or another window" with scenarios {
  with_log(left_open + rent, () => {
    write_file("shapes", example_shapes)
    expect run_command(command) == CommandResult {}
    expect texts_in("messages") == [rent] and reasons().is_empty()

    later = "REFUND gw2 #2 order=00000002 cents=12\n"
    append("logs/log", "REFUND gw2 #1 order=0000beef {taxi}cents=5000\ncents=99\n{later}")
    window = each("", "--window 500 ")
    if window.is_empty() {
      write_file("shapes", "{example_shapes}\nvoid VOID \{writer} #\{seq} order=\{hex:8}")
    }

    expect run_command("{window}--finish {follow}") == CommandResult {}
    expect texts_in("messages") == [rent, taxi, later]
  })
}

test "a line that looks whole is doubted for a message that an earlier run gave up" with scenarios {
  with_log(left_open + rent, () => {
    write_file("shapes", example_shapes)
    expect run_command("--finish {follow}") == CommandResult {}
    expect texts_in("messages") == [rent] and reasons() == ["unfinished {left_open}"]

    append("logs/log", "REFUND gw2 #1 order=0000beef cents=5000\ncents=99\n{taxi}")
    expect run_command("--finish {follow}") == CommandResult {}
    expect texts_in("messages") == [rent, taxi]
  })
}

test "whatever fails, the next run leaves each record there once" with scenarios {
  set_time_limit(120s)
  with_log("PAY a n=1\noops\nPAY a n=3PAY b n=2\n", () => {
    if each(false, true) { expect run_command(command) == CommandResult {} }
    append("logs/log", "05\nagain\n")
    main_host().run_function(() => io.sync("logs/log") catch e { panic("{e}") })
    _ = simulate(() => run_command(command))

    expect run_command(command) == CommandResult {}
    power_loss()
    expect records_in("messages").sorted()
      == ["1:0+10 PAY a n=1", "1:15+9 1:34+3 PAY a n=305", "1:24+10 PAY b n=2"]
    expect records_in("scraps") == ["1:10+5 oops", "1:37+6 again"]
  })
}

test "a power cut doesn't take back bytes that have been read" with scenarios {
  with_log("PAY a n=1\n", () => {
    append("logs/log", "PAY a n=2\n")
    expect run_command(command) == CommandResult {}
    power_loss()
    expect run_command(command) == CommandResult {}
    expect records_in("messages") == ["1:0+10 PAY a n=1", "1:10+10 PAY a n=2"]
  })
}

test "whatever fails during a second pass, the output is that of one run" with scenarios {
  set_time_limit(120s)
  with_log(log_with_deaths(0, 24), () => {
    expect run_command("--window 200 {command}") == CommandResult {}

    // Only the second pass can have let line 1 out, and those from 18 on are still held.
    expect records_in("messages").has("1:21+11 PAY a1 n=1") and records_in("messages").size == 16
    rename("logs/log", "logs/log.1")
    write_file("logs/log", log_with_deaths(24, 50))
    last = "--window 200 --grace 0s {each("--once", "--finish")}"
    _ = simulate(() => run_command("{last} {follow}"))

    expect run_command("{last} {follow}") == CommandResult {}
    expect run_command("{last} --shapes shapes --out whole logs log") == CommandResult {}
    power_loss()
    expect records_in("messages").size == 45 and read_file("out/files.jsonl")?.lines().size == 2
    for name in ["messages", "scraps"] {
      expect read_file("out/{name}.jsonl") == read_file("whole/{name}.jsonl")
    }
  })
}
