// The command line, and what comes out. The other tests that run main are in scenes/.
import server/scenarios {
  CommandResult, read_file, remove_file, run_command, start_command, wait, write_file,
}
import ./scenes/machine {
  append, command, example_shapes, follow, left_open, reasons, records_in, rename, rent, rotate,
  texts_in,
}

// Runs the scene on a simulated machine that has the real main, a shapes file and this log.
pub fn with_log(contents: [u8], scene: fn()) {
  files: [(Str, [u8])] = [("shapes", `pay PAY {writer} n={digits}`.bytes), ("logs/log", contents)]
  scenarios.run(main, autostart: false, files: files, scene)
}

const printed_refund = `refund REFUND {writer} #{seq} order={hex:8} cents={digits}{cut}`

test "messages and scraps go to their own files, with their offsets" with scenarios {
  with_log(concat(["PAY a n=1\n\"oops\"\n", [0xff], "PAY a n=2\n"]), () => {
    expect run_command(command) == CommandResult {}
    expect read_file("out/messages.jsonl")?.lines() == [
      `{"shape":"pay","text":"PAY a n=1\n","sources":[{"file":1,"offset":0,"length":10}]}`,
      `{"shape":"pay","text":"PAY a n=2\n","sources":[{"file":1,"offset":18,"length":10}]}`,
    ]
    expect read_file("out/scraps.jsonl")?.lines() == [
      `{"reason":"stray","text":"\"oops\"\n","sources":[{"file":1,"offset":10,"length":7}]}`,
      `{"reason":"stray","base64":"/w==","sources":[{"file":1,"offset":17,"length":1}]}`,
    ]
  })
}

test "a message that's spread over more than the window is given up" with scenarios {
  with_log("{left_open}{rent}cents=100\n", () => {
    write_file("shapes", example_shapes)
    expect run_command("--window 80 --finish {follow}") == CommandResult {}
    expect texts_in("messages") == [rent]
    expect reasons() == ["unfinished {left_open}", "stray cents=100\n"]
  })
}

test "printed messages get their newlines, across a rotation that isn't a cut" with scenarios {
  texts: [Str] = [
    "REFUND gw1 #1 order=0000cafe cents=5000",
    "REFUND gw2 #1 order=0000beef cents=99",
    "PAY gw3 #1 len=4 cents=7 memo=rent end=gw3#1",
  ]
  with_log("{texts.join("")}\nREFUND gw1 #2 order=0000f00d ce", () => {
    pay = `pay PAY {writer} #{seq} len={length} cents={digits} memo={body} end={writer}#{seq}{cut}`
    write_file("shapes", "{pay}\n{printed_refund}")
    rotate(1, "nts=12\n\n\n")
    expect run_command("--finish {follow}") == CommandResult {}
    expect records_in("scraps") == []
    expect records_in("messages") == [
      "1:76+45 {texts[2]}",
      "1:121+31 2:0+7 REFUND gw1 #2 order=0000f00d cents=12",
      "1:0+39 2:7+1 {texts[0]}",
      "1:39+37 2:8+1 {texts[1]}",
    ]
  })
}

test "forty writers that all print at once lose nothing" with scenarios {
  texts = List.filled_by(400, at => {
    (writer, seq) = (at % 40 + 1, at / 40 + 1)
    order = ((at + 1) * 0x9e37_79b1 + 0xb8ab_03a8) % (1 << 32)
    "REFUND gw{writer} #{seq} order={order.hex(8)} cents={seq * 100 + writer}"
  })

  with_log(texts.chunks(40).map(round => round.join("") + "\n".repeat(40)).join(""), () => {
    write_file("shapes", printed_refund)
    expect run_command("--finish {follow}") == CommandResult {}
    expect records_in("scraps") == []
    expect texts_in("messages").sorted() == texts.map(text => "{text}\n").sorted()
  })
}

test "a newline that never comes costs one message, which may be a later one" with scenarios {
  texts: [Str] = [
    "REFUND gw1 #1 order=0000cafe cents=5000",
    "REFUND gw2 #1 order=0000beef cents=99\n",
    "REFUND gw2 #2 order=0000f00d cents=12\n",
    "REFUND gw2 #3 order=00000003 cents=13",
    "REFUND gw3 #1 order=00000004 cents=14\n",
  ]
  with_log(texts[..3].join(""), () => {
    write_file("shapes", printed_refund)
    expect run_command(command) == CommandResult {}
    expect texts_in("messages") == [texts[1], texts[2]] and texts_in("scraps") == []

    append("logs/log", "{texts[3]}{texts[4]}\n")
    expect run_command("--finish {follow}") == CommandResult {}
    expect texts_in("messages")[2..] == [texts[4], "{texts[0]}\n"]
    expect reasons() == ["unfinished {texts[3]}"]
  })
}

test "bad shapes and bad options exit with 2" with scenarios {
  with_log("", () => {
    expect run_command("--window 0 {command}").exit_code == 2
    expect run_command("--shapes none --out out logs log").exit_code == 2
    write_file("shapes", "# kinds\npay")
    message = "untangle: shapes: line 2: expected a name, a space and a template\n"
    expect run_command(command) == CommandResult { exit_code: 2, stderr: message }
  })
}

test "a mark inside the header is refused" with scenarios {
  with_log("REFUND gw1 #1 order=0000cafe cents=5\n", () => {
    write_file("shapes", `refund REF{cut}UND {writer} #{seq} order={hex:8} cents={digits}`)
    message = "untangle: shapes: line 1: a mark can't come before the end of the header\n"
    expect run_command("--finish {follow}") == CommandResult { exit_code: 2, stderr: message }
  })
}

test "a missing log is an error, unless it's being followed" with scenarios {
  with_log("", () => {
    remove_file("logs/log")
    outcome = run_command(command)
    expect outcome.exit_code == 1 and outcome.stderr.contains("no such file")

    process = start_command(follow)
    wait(5s)
    write_file("logs/log", "PAY a n=1\n")
    wait(2s)
    expect records_in("messages") == ["1:0+10 PAY a n=1"] and process.stderr().contains("waiting")
  })
}

test "nothing comes out if the checkpoint is none, or only another log is there" with scenarios {
  with_log("PAY a n=1\n", () => {
    has_log = each(false, true)
    if has_log {
      write_file("out/checkpoint", "not a checkpoint\n")
    } else {
      rename("logs/log", "logs/other.log")
    }

    outcome = run_command(command)
    expect outcome.exit_code == 1
    expect outcome.stderr.contains(if has_log { "damaged" } else { "logs/log" })
    expect texts_in("messages") == [] and reasons() == []
  })
}
