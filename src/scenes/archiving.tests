// Output files that are taken away, and writes that were cut short before that.
import file_details
import io
import server/scenarios {
  CommandResult, main_host, power_loss, read_file, read_file_bytes, remove_file, run_command,
  start_command, wait, write_file,
}
import /src/main { with_log }
import ./machine {
  add_to_log, append, began, command, example_shapes, follow, interrupt_each_step, overwrite,
  read_by_name, reasons, records_in, refund_of_7, refused, rename, rotate, texts_in, unlink,
}

type Taking = renamed | replaced | removed | emptied

// Takes an output file, and adds what it has to the archive. One that's renamed is only read later.
type Archive { paths: List<(Text, Text)> = [] }

fn Archive.take_file(edit self, name: Str, how: Taking) {
  contents = read_by_name("out/{name}.jsonl") else return
  copy_name = "{name}.{@paths.size}"
  @paths.push((name, copy_name))
  if how is :renamed | :replaced {
    rename("out/{name}.jsonl", "./{copy_name}")
  } else {
    write_file(copy_name, contents)
  }

  match how {
    :renamed => {}
    :replaced => write_file("out/{name}.jsonl", "")
    :removed => unlink("out/{name}.jsonl")
    :emptied => overwrite("out/{name}.jsonl", "")
  }
}

// Returns the lines of all the files that have had this name, oldest first.
fn Archive.lines(self, name: Str) -> Text {
  taken = @paths.filter(((own, _)) => own == name).map(((_, path)) => read_file(path) else "")
  taken.join("") + (read_file("out/{name}.jsonl") else "")
}

fn Archive.expect_output_of_one_run(self) {
  expect run_command("--once --shapes shapes --out whole logs log") == CommandResult {}
  for name in ["messages", "scraps"] { expect @lines(name) == read_file("whole/{name}.jsonl") }
}

type Errand = write | take_messages(Taking) | take_scraps(Taking) | start | stop | cut_power
type Errands = List<Errand> where it.size <= 14

// Its batch has records for both files, and they have lines already or else are new.
fn with_batch_to_write(scene: fn()) {
  with_log("PAY a n=1\noops\n", () => {
    if each(false, true) { expect run_command(command) == CommandResult {} }
    add_to_log("PAY a n=2\nagain\nPAY a n=3\n")
    scene()
  })
}

// A file that was taken after a crash may end in part of a record.
fn Archive.drop_torn_ends(self) {
  for (_, path) in @paths {
    contents = read_file_bytes(path) else []
    remove_file(path)
    write_file(path, contents[..contents.find_last('\n').map(at => at + 1) else 0])
  }
}

// A save that was cut short may leave a draft, which isn't listed.
fn output_names() -> List<Text> {
  main_host()
    .run_function(() => io.list_names("out") catch e { panic("{e}") })
    .filter(name => not name.ends_with("~"))
}

// Leaves the folder as a kill would, when it has written so many bytes of the records of 2 and 3.
fn with_write_cut_short(written: Size, scene: fn()) {
  with_log("PAY a n=1\n", () => {
    expect run_command(command) == CommandResult {}
    size = (read_file("out/messages.jsonl") else "").size
    receipt = read_file("out/checkpoint.done") else ""
    append("logs/log", "PAY a n=2\nPAY a n=3\n")
    expect run_command(command) == CommandResult {}

    write_file("out/checkpoint.done", receipt)
    overwrite("out/messages.jsonl", (read_file("out/messages.jsonl") else "")[..size + written])
    main_host().run_function(() => {
      file_details.make_hard_link("out/messages.jsonl", "out/.messages.jsonl.writing") catch e {
        panic("{e}")
      }
    })

    scene()
  })
}

// Takes out of the archive what the newest file has too.
fn Archive.drop_repeats(self, name: Str) {
  newest = read_file("out/{name}.jsonl") else ""
  for (_, path) in @paths.filter(((own, _)) => own == name) {
    contents = read_file(path) else ""
    write_file(path, contents.trim_suffix(newest))
  }
}

test "new output files go on with what was open, and with the same numbers and offsets"
    with scenarios {
  refunds: List<Text> = [
    "REFUND gw1 #1 order=0000cafe cents=5\n",
    "REFUND gw1 #2 order=0000beef cents=6\n",
  ]
  beginning = "PAY gw2 #1 len=8 cents=1250 memo=two "
  with_log("{refunds[0]}warning: pool exhausted\n{beginning}{refunds[1]}", () => {
    write_file("shapes", example_shapes)
    expect run_command(command) == CommandResult {}
    expect texts_in("messages") == refunds and reasons() == ["stray warning: pool exhausted\n"]

    payment = "1:61+37 1:135+15 {beginning}teas end=gw2#1"
    append("logs/log", "teas end=gw2#1\nwarning: slow disk\n")
    write_file("out/messages.jsonl", "")
    expect run_command(command) == began("messages")
    expect records_in("messages") == [payment]
    expect reasons() == ["stray warning: pool exhausted\n", "stray warning: slow disk\n"]

    write_file("out/scraps.jsonl", "")
    expect run_command(command) == began("scraps")
    expect records_in("messages") == [payment] and read_file("out/scraps.jsonl") == ""

    rotate(1, refund_of_7)
    for name in ["messages", "scraps"] { write_file("out/{name}.jsonl", "") }
    expect run_command("--finish {follow}") == began("messages")
    expect records_in("messages") == ["2:0+37 {refund_of_7.trim()}"] and reasons() == []

    whole = read_file("out/messages.jsonl") else ""
    for changed in [whole[..17], "{whole}checked\n"] {
      write_file("out/messages.jsonl", changed)
      expect run_command(command) == refused("messages")
      expect read_file("out/messages.jsonl") == changed
    }
  })
}

test "files.jsonl can't be taken, and all is well once it's put back" with scenarios {
  with_log(refund_of_7, () => {
    write_file("shapes", example_shapes)
    expect run_command(command) == CommandResult {} and texts_in("messages") == [refund_of_7]

    names: [Str] = if each(false, true) { ["files", "messages"] } else { ["files"] }
    for name in names { rename("out/{name}.jsonl", "logs/{name}") }
    if each(false, true) { write_file("out/files.jsonl", "") }
    for _ in 0..2 { expect run_command(command) == refused("files") }

    for name in names { rename("logs/{name}", "out/{name}.jsonl") }
    expect run_command(command) == CommandResult {} and texts_in("messages") == [refund_of_7]
  })
}

test "however the output is archived, it adds up to one run's, and each file is announced once" (
  errands: Errands,
) with scenarios {
  set_time_limit(120s)
  with_log("PAY a n=1\noops\n", () => {
    var archive = Archive {}, taken = List<Text>(), runs = [start_command(follow)].list()
    for step, errand in errands + [:start] {
      wait(2s)
      is_running = runs[runs.size - 1].exit_code() is none
      match errand {
        :write => append("logs/log", "PAY a n=5\noops\nPAY b{step} ".repeat(step % 2 + 1))
        :take_messages(how) | :take_scraps(how) => {
          name = if errand is :take_messages(_) { "messages" } else { "scraps" }
          if not texts_in(name).is_empty() { taken.push(began(name).stderr.trim()) }
          archive.take_file(name, how)
        }
        :start | :stop => {
          if is_running { runs[runs.size - 1].signal(:kill) }
          wait(1s)
          if errand is :start { runs.push(start_command(follow)) }
        }
        :cut_power => {
          main_host().run_function(() => io.sync_tree(".") catch e { panic("{e}") })
          power_loss()
        }
      }
    }

    wait(2s)
    said = runs.map(run => run.stderr()).join("")
    expect said.lines().map(line => copy line).sorted() == taken.sorted()
    archive.expect_output_of_one_run()
  })
}

test "a power cut doesn't make it forget what was in a file that's then taken" with scenarios {
  with_log("PAY a n=1\noops\n", () => {
    expect run_command(command) == CommandResult {}
    power_loss()
    var archive = Archive {}
    archive.take_file("messages", each(Taking.all))
    expect run_command(command) == began("messages")
    power_loss()
    expect run_command(command) == CommandResult {}
    archive.expect_output_of_one_run()
  })
}

test "whatever stops a write, taking the files afterwards loses and repeats nothing"
    with scenarios {
  set_time_limit(120s)
  with_batch_to_write(() => {
    _ = simulate(() => run_command(command))
    var archive = Archive {}
    how = each(Taking.replaced, Taking.removed)
    for name in ["messages", "scraps"] { archive.take_file(name, how) }

    expect run_command(command).exit_code == 0
    expect run_command(command) == CommandResult {}
    archive.drop_torn_ends()
    archive.expect_output_of_one_run()
    expect output_names()
      == ["checkpoint", "checkpoint.done", "files.jsonl", "messages.jsonl", "scraps.jsonl"]
  })
}

test "whatever fails while a new file is begun, nothing is lost or repeated" with scenarios {
  set_time_limit(120s)
  with_log("PAY a n=11\n", () => {
    process = start_command(follow)
    wait(2s)
    var archive = Archive {}
    archive.take_file("messages", :renamed)
    add_to_log("PAY a n=2\n")  // Its record is as long as the old file.
    simulate(() => wait(2s))

    if process.exit_code() is none { process.signal(:kill) }
    wait(1s)
    if each(false, true) { archive.take_file("messages", :renamed) }
    expect run_command(command).exit_code == 0
    archive.drop_torn_ends()
    archive.expect_output_of_one_run()
  })
}

test "a new file begins with the first record that the old one doesn't have whole" with scenarios {
  written = each(0, 1, 83, 84, 85, 167, 168)  // Each record has 84 bytes.
  with_write_cut_short(written, () => {
    before = read_file("out/messages.jsonl")
    rename("out/messages.jsonl", "archived")
    expect run_command(command) == began("messages")
    expect texts_in("messages").join("") == "PAY a n=2\nPAY a n=3\n"[written / 84 * 10..]
    expect read_file("archived") == before
  })
}

test "it's refused if it can't be known what the old file got, until the owner says"
    with scenarios {
  with_write_cut_short(84, () => {
    before = read_file("out/messages.jsonl") else ""
    overwrite("out/messages.jsonl", "")
    outcome = run_command(command)
    expect outcome.exit_code == 1 and outcome.stderr.contains("remove out/.messages.jsonl.writing")

    if each(false, true) {
      write_file("out/messages.jsonl", before)
      expect run_command(command) == CommandResult {}
      expect texts_in("messages") == ["PAY a n=1\n", "PAY a n=2\n", "PAY a n=3\n"]
    } else {
      unlink("out/.messages.jsonl.writing")
      expect run_command(command) == began("messages")
      expect texts_in("messages") == ["PAY a n=2\n", "PAY a n=3\n"]
    }
  })
}

test "without hard links, a file that's taken after a crash may be refused, but repeats nothing"
    with scenarios {
  set_time_limit(120s)
  with_log("PAY a n=1\n", () => {
    main_host().edit_disk((edit disk) => disk.supports_links = false)
    expect run_command(command) == CommandResult {}
    add_to_log("PAY a n=2\n")
    _ = simulate(() => run_command(command))
    was_writing = output_names().has(".messages.jsonl.writing")
    var archive = Archive {}
    archive.take_file("messages", :renamed)

    outcome = run_command(command)
    if outcome != began("messages") {
      expect was_writing and outcome.exit_code == 1 and outcome.stderr.contains("Put it back")
      rename("messages.0", "out/messages.jsonl")
      expect run_command(command) == CommandResult {}
    }

    archive.expect_output_of_one_run()
  })
}

test "taking the files in the middle of any step loses nothing, and a rename repeats nothing"
    with scenarios {
  set_time_limit(120s)
  with_batch_to_write(() => {
    how = each(Taking.all)
    (outcome, (archive, being_written)) = interrupt_each_step(command, 400, () => {
      var taken = Archive {}, linked = List<Text>()
      for name in ["messages", "scraps"] {
        if read_by_name("out/.{name}.jsonl.writing") is not none { linked.push(name) }
        taken.take_file(name, how)
      }

      (taken, linked)
    }) else return

    next = run_command(command)
    expect outcome.exit_code == 0 and next.exit_code == 0

    // The follower can't tell a copy that was made just after its write from one just before.
    if how is :removed | :emptied {
      for name in being_written { archive.drop_repeats(name) }
    }

    archive.expect_output_of_one_run()
    for (name, path) in archive.paths {
      had_lines = read_file(path) != ""
      expect (outcome.stderr + next.stderr).count(began(name).stderr) == Int(had_lines)
    }
  })
}

test "a write that an earlier release left torn is made again" with scenarios {
  with_write_cut_short(20, () => {
    unlink("out/.messages.jsonl.writing")
    if each(false, true) { append("out/messages.jsonl", "\0\0\0") }  // as after a power cut
    expect run_command(command) == CommandResult {}
    expect texts_in("messages") == ["PAY a n=1\n", "PAY a n=2\n", "PAY a n=3\n"]
  })
}

test "whatever fails, what's left in a folder without a checkpoint stands for no write"
    with scenarios {
  set_time_limit(120s)
  with_write_cut_short(168, () => {
    write_file("out/checkpoint.done", "[251, 0, 33]\n")
    for name in ["checkpoint", "messages.jsonl", "files.jsonl"] { unlink("out/{name}") }
    main_host().run_function(() => io.sync_tree(".") catch e { panic("{e}") })
    _ = simulate(() => run_command(command))
    expect run_command(command) == CommandResult {}
    expect texts_in("messages") == ["PAY a n=1\n", "PAY a n=2\n", "PAY a n=3\n"]
  })
}

test "a power cut that undoes the emptying of a file doesn't leave it stuck" with scenarios {
  set_time_limit(120s)
  with_log("PAY a n=1\n", () => {
    expect run_command(command) == CommandResult {}
    overwrite("out/messages.jsonl", "")
    _ = simulate(() => run_command(command))
    expect run_command(command).exit_code == 0
  })
}
