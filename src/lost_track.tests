// Logs that are too tangled to follow, and what's believed afterwards.
import ./samples { messages, timed, untangle, untangle_so_far }

test "with too many readings it loses track, until every open message has ended" {
  beginnings = List.filled_by(12, index => "BARE w{index} ").join("")
  ends = List.filled_by(11, index => "n={index}\n").join("")

  // The last end lands in a new line, which then looks whole.
  records = untangle([beginnings, ends, "BARE x ", "n=11\n", "n=12\n", "BARE y n=13\n"])
  expect records.filter(record => not record.starts_with("(")) == ["bare BARE y n=13"]
  expect records.has("(too_tangled) BARE x n=11")
}

test "after losing track, it trusts whole lines again even if some messages never end" {
  lines = List.filled_by(264, index => "PAY a #{index} cents=1 end={index}\n").join("")
  records = untangle_so_far(["BARE w ".repeat(200), "\n", lines], window: 20_000)
  expect records.count(record => record.starts_with("pay")) == 8
}

test "after losing track, it recovers within a window even if the log never calms down" {
  torn = List.filled_by(100, index => "PAY a #{index} ceBARE b n=1\nnts=5 end={index}\n").join("")
  records = untangle(["BARE w ".repeat(200), "\n", torn], window: 1500)
  expect records.count(record => record.starts_with("pay")) >= 10
  expect records.last() == "pay PAY a #99 ce|nts=5 end=99"
}

test "after losing track, it also waits for a writer that stopped after its time" {
  beginnings = List.filled_by(12, index => "23:59:58 [w{index}] #1 ").join("")
  ends = List.filled_by(12, index => "cents={index}\n")
  tangle = "00:00:00 [a] #1 cents=1\n[b] #1 cents=2\n"
  calm = "00:00:01 [a] #2 cents=3\n"
  records = untangle(
    [beginnings, ends[..11].join(""), "23:59:59 ", ends[11], tangle, calm],
    templates: timed,
  )
  expect records.filter(record => not record.starts_with("(")) == ["t {calm.trim()}"]
}

test "after losing track, it doesn't wait long for what only looked like a beginning" {
  lines = List.filled_by(40, index => "BARE b n={index}\n").join("")
  records =
    untangle_so_far(["BARE w ".repeat(200), "BARE\n", "n=1\n".repeat(199), lines], window: 20_000)
  expect records.count(record => record.starts_with("bare")) == 8
}

test "an ending that begins with a number doesn't pass for a time that was cut" {
  beginnings = List.filled_by(12, index => "23:59:58 [w{index}] #").join("")
  ends = List.filled_by(11, index => "{5060 + index} cents=1\n").join("")
  lines = List.filled_by(20, index => "00:00:01 [a] #{index} cents=3\n").join("")
  writes: [Str] = ["00:00:00", beginnings, ends, "5065", " [b] #7 cents=2\n", lines, " cents=4\n"]
  expect messages(untangle(writes, 10_000, timed)).is_empty()
}

test "after losing track, it doesn't count a line of junk as an ending" {
  beginnings = List.filled_by(12, index => "BARE w{index} ").join("")
  ends = List.filled_by(11, index => "n={index}\n").join("")
  writes: [Str] = [beginnings, ends, "oops!\n", "BARE x ", "n=11\n", "n=12\n", "BARE y n=13\n"]
  expect messages(untangle(writes, templates: `bare BARE {word} n={digits}`))
    == ["bare BARE y n=13"]
}
