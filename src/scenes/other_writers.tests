// Output folders that something else writes to as well.
import server/scenarios {
  CommandResult, read_file, remove_file, run_command, start_command, wait, write_file,
}
import /src/main { with_log }
import ./machine {
  add_to_log, append, command, follow, interrupt_each_step, overwrite, read_by_name, records_in,
  refused, texts_in,
}

test "output that something else has changed is left alone" with scenarios {
  with_log("PAY a n=1\n", () => {
    expect run_command(command) == CommandResult {}
    problem = each("changed", "no checkpoint", "damaged")
    match problem {
      "changed" => append("out/messages.jsonl", "mine\n")
      "no checkpoint" => remove_file("out/checkpoint")
      else => write_file("out/checkpoint", "x")
    }

    before = read_file("out/messages.jsonl")
    outcome = run_command(command)
    expect outcome.exit_code == 1 and outcome.stderr.contains(problem)
    expect read_file("out/messages.jsonl") == before
  })
}

test "a few bytes that something else adds in the middle of any step aren't written over"
    with scenarios {
  set_time_limit(120s)
  with_log("PAY a n=1\n", () => {
    expect run_command(command) == CommandResult {}
    add_to_log("PAY a n=2\n")
    (outcome, _) =
      interrupt_each_step(command, 300, () => append("out/messages.jsonl", "mine\n")) else return
    before = read_by_name("out/messages.jsonl") else []
    expect before.contains("mine\n")
    expect outcome == CommandResult {} or outcome == refused("messages")
    expect run_command(command) == refused("messages")
    expect read_by_name("out/messages.jsonl") == before
  })
}

test "a running follower refuses a file that has been added to or cut short" with scenarios {
  with_log("PAY a n=1\n", () => {
    process = start_command(follow)
    wait(2s)
    whole = read_file("out/messages.jsonl") else ""
    changed = each("{whole}mine\n", copy whole[..17])
    overwrite("out/messages.jsonl", changed)
    append("logs/log", "PAY a n=2\n")
    expect process.wait_for_exit(5s) == 1 and process.stderr() == refused("messages").stderr
    expect run_command(command) == refused("messages")
    expect read_file("out/messages.jsonl") == changed

    overwrite("out/messages.jsonl", whole)
    expect run_command(command) == CommandResult {}
    expect texts_in("messages") == ["PAY a n=1\n", "PAY a n=2\n"]
  })
}

test "a second follower refuses to share the output" with scenarios {
  with_log("PAY a n=1\n", () => {
    _ = start_command(follow)
    wait(1s)
    outcome = run_command(command)
    expect outcome.exit_code == 1 and outcome.stderr.contains("another follower")
    expect records_in("messages").size == 1
  })
}

test "the log can't be the follower's own output" with scenarios {
  with_log("", () => {
    outcome = run_command("--shapes shapes --out out out scraps.jsonl")
    expect outcome.exit_code == 1 and outcome.stderr.contains("one of the output files")
  })
}

test "a log that has the name of any file in the output is left alone" with scenarios {
  with_log("", () => {
    name =
      each("messages.jsonl", "files.jsonl", "checkpoint", "checkpoint.done", ".files.jsonl.writing")
    write_file("logs/{name}", "PAY a n=1\n")
    outcome = run_command("--once --shapes shapes --out logs logs {name}")
    expect read_file("logs/{name}") == "PAY a n=1\n"
    expect outcome.exit_code == 1
  })
}
