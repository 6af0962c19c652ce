// These tests run the real main on a simulated machine.
import server/scenarios { CommandResult, read_file, run_command, write_file }

const command = "--shapes shapes --out out logs/log"

fn with_log(contents: [u8], scene: fn()) {
  files: [(Str, [u8])] = [("shapes", `pay PAY {writer} n={digits}`.bytes), ("logs/log", contents)]
  scenarios.run(main, autostart: false, files: files, scene)
}

test "messages and scraps go to their own files, with their offsets" with scenarios {
  with_log(concat(["PAY a n=1\n\"oops\"\n", [0xff], "PAY a n=2\n"]), () => {
    expect run_command(command) == CommandResult {}
    expect read_file("out/messages.jsonl")?.lines() == [
      `{"shape":"pay","text":"PAY a n=1\n","sources":[{"file":1,"offset":0,"length":10}]}`,
      `{"shape":"pay","text":"PAY a n=2\n","sources":[{"file":1,"offset":18,"length":10}]}`,
    ]
    expect read_file("out/scraps.jsonl")?.lines() == [
      `{"reason":"stray","text":"\"oops\"\n","sources":[{"file":1,"offset":10,"length":7}]}`,
      `{"reason":"stray","base64":"/w==","sources":[{"file":1,"offset":17,"length":1}]}`,
    ]
  })
}

test "bad shapes and bad options exit with 2" with scenarios {
  with_log("", () => {
    expect run_command("--window 0 {command}").exit_code == 2
    expect run_command("--shapes none --out out logs/log").exit_code == 2
    write_file("shapes", "# kinds\npay")
    message = "untangle: shapes: line 2: expected a name, a space and a template\n"
    expect run_command(command) == CommandResult { exit_code: 2, stderr: message }
  })
}
