// Where marked messages are joined, and which of them gets a newline.
import ./runs { Run }
import ./samples {
  describe, is_all_ambiguous, messages, printed_refund, split_refund, untangle, untangle_so_far,
}

const printed_tip = `tip TIP {writer} #{seq} cents={digits}{cut}`

const prints = """
  a A \{writer} n=\{digits}\{cut}
  b B \{writer} \{cut}n=\{digits}\{cut}
  u U \{writer} n=\{digits}
  """

test "a marked message is joined at its mark, and an ending that fits two goes into neither" {
  lines: [Str] = [
    "REFUND gw1 #1 order=0000cafe TIP gw3 #1 cents=3\n",
    "cents=5000\n",
    "REFUND gw1 #2 order=0000f00d REFUND gw2 #1 order=0000beef cents=17\n",
    "cents=99\n",
  ]
  expect untangle(lines, templates: "{split_refund}\n{printed_tip}") == [
    "tip TIP gw3 #1 cents=3",
    "refund REFUND gw1 #1 order=0000cafe |cents=5000",
    "(ambiguous) REFUND gw1 #2 order=0000f00d ",
    "(ambiguous) REFUND gw2 #1 order=0000beef cents=17",
    "(ambiguous) cents=99",
  ]
}

test "a message that's broken into where it has no mark is a scrap at once, and casts no doubt" {
  line = "REFUND gw2 #1 order=0000beef cents=99"
  text = "REFUND gw1 #1 order=0000cafe cents=5000"
  stop = each(1..=text.size - 4)
  expect untangle_so_far([text[..stop], line, "\n", text[stop..], "\n"], 1000, printed_refund)
    == ["(off_mark) {text[..stop]}", "refund {line}", "(stray) {text[stop..]}"]
}

test "a wrong mark isn't blamed on an open message that could have written the last bytes" {
  writes: [Str] = [
    "REFUND gw1 #1 order=0000cafe ",
    "REFUND gw2 #1 order=0000beef ce",
    "TIP gw3 #1 cents=3\n",
    "cents=5000\n",
  ]
  expect untangle_so_far(writes, 1000, "{split_refund}\n{printed_tip}")
    == ["(off_mark) {writes[1]}", "tip TIP gw3 #1 cents=3", "refund {writes[0]}|cents=5000"]
}

test "a whole line doesn't wait for an open message unless it could be cut to suit" {
  writes: [Str] = ["REFUND gw1 #1 order=0000cafe ", "TIP gw3 #1 cents=3\n"]
  expect untangle_so_far(writes, 1000, "{split_refund}\n{printed_tip}")
    == ["tip TIP gw3 #1 cents=3"]
  expect untangle_so_far(writes, 1000, "{split_refund}\ntip TIP \{writer} #\{seq} cents=\{digits}")
    == []
}

test "the field before a mark doesn't grow after it" {
  templates = "a A \{digits}\{cut} end\nping PING"
  expect untangle(["A 1", "PING\n", "2 end\n", " end\n"], templates: templates)
    == ["ping PING", "(stray) 2 end", "a A 1| end"]
}

test "a mark may be inside a word, and on either side of empty text" {
  (template, first, rest) = each(
    (`{digits} ce{cut}nts`, "1 ce", "nts"),
    (`{digits} {cut}<{text}{cut}>`, "1 <", ">"),
    (`{digits} <{cut}{text}>`, "1 <", ">"),
    (`{length} <{body}{cut}>`, "0 <", ">"),
  )
  expect untangle(["A {first}", "B 1\n", "{rest}\n"], templates: "a A {template}\nb B \{digits}")
    == ["b B 1", "a A {first}|{rest}"]
}

test "a beginning that fits an unmarked shape too stays open, but only for that shape" {
  templates = "a A \{digits} x=\{digits}\{cut}\nb A \{digits} y=\{digits}\nping PING"
  expect untangle(["A 1 ", "PING\n", "y=2\n"], templates: templates) == ["ping PING", "b A 1 |y=2"]
  expect untangle(["A 1 ", "PING\n", "x=2\n"], templates: templates)
    == ["ping PING", "(stray) x=2", "(unfinished) A 1 "]
}

test "a marked line that's cut short by a finish is unfinished, and still casts doubt" {
  var run = Run("{split_refund}\nping PING", 1000)
  run.feed("REFUND gw1 #1 ord")
  run.finish()
  expect run.out.map(describe) == ["(unfinished) REFUND gw1 #1 ord"]

  run.feed("er=0000cafe REFUND gw2 #1 order=0000beef PING\ncents=1\ncents=2\n")
  run.finish()
  expect messages(run.out.map(describe)) == ["ping PING"]
}

test "a newline goes to the text before it, or else to the one that has waited longest" {
  expect untangle_so_far(["A a n=1", "A b n=2", "A c n=3\n", "\n"], 1000, prints)
    == ["a A c n=3", "a A a n=1|"]

  // That's the one whose text ended first.
  expect untangle_so_far(["B a ", "A b n=2", "A c n=3\n", "n=1", "A d n=4\n", "\n"], 1000, prints)
    == ["a A c n=3", "a A d n=4", "a A b n=2|"]
}

test "a newline that lands at another message's mark goes to the one that's waiting" {
  expect untangle_so_far(["A a n=1", "B b ", "\n", "n=2\n"], 1000, prints)
    == ["a A a n=1|", "b B b |n=2"]
  expect untangle_so_far(["B a ", "B b n=1\n"], 1000, prints) == []
}

test "a message goes on waiting for its newline when its writer begins another" {
  expect untangle(["A a n=1", "A a n=2\n", "A a n=3\n", "\n"], templates: prints)
    == ["a A a n=2", "a A a n=3", "a A a n=1|"]
}

test "a message waits for its newline for just a window" {
  writes: [Str] = ["A a n=1", "A b n=2\n", "\n"]
  expect untangle_so_far(writes, 16, prints) == ["a A b n=2", "a A a n=1|"]
  expect untangle_so_far(writes, 15, prints) == ["a A b n=2", "(unfinished) A a n=1", "(stray) "]
}

test "a newline that could end an unmarked message too goes into neither" {
  expect is_all_ambiguous(["A a n=1", "U b n=2\n", "\n"], prints)
  expect is_all_ambiguous(["U b n=2", "A a n=1\n", "\n"], prints)
}

test "so does one that could end a marked message that may lack more" {
  templates = "a A \{digits}\{cut}\nm M \{digits} \{cut}\{text}\{cut}"
  expect is_all_ambiguous(["A 1", "M 2 ", "\n", "\n"], templates)
  expect untangle(["A 1", "M 2 x", "\n", "\n"], templates: templates) == ["m M 2 x", "a A 1|"]
}

test "an unmarked message's fragment is told from the marked text that it lands after" {
  expect untangle(["U b ", "A a n=1", "n=", "\n", "2\n"], templates: prints)
    == ["a A a n=1|", "u U b |n=|2"]
}

test "a marked writer that dies before its newline costs no whole line of an unmarked shape" {
  lines = List.filled_by(100, index => "U u n={index}\n").join("")
  tear = each("", "A b n=2A c n=3\n\n")
  records = untangle(["A a n=1", lines, tear, lines], each(300, 10_000), prints)
  expect records.count(record => record.starts_with("u U")) == 200
  expect records.count(record => record.starts_with("a A")) >= Int(not tear.is_empty())
}

test "a message that was given up takes no newline from one that's waiting" {
  var run = Run(prints, 1000)
  run.feed("A a n=1A b n=2\n")
  if each(false, true) { run.finish() } else { run.reconfigure(prints, 999) }

  run.feed("A c n=3A d n=4\n\n\n")
  expect run.out.map(describe)
    == ["a A b n=2", "(unfinished) A a n=1", "a A d n=4", "a A c n=3|", "(stray) "]
}

test "a name that ends in a header, or a text that runs into one, is told apart if it can be" {
  templates = "a A \{word}\{cut}\npay PAY \{digits}\{cut}\nrepay REPAY \{word}\{cut}\nb B \{word} \{word}\{cut}"
  expect untangle(["B gwPAY 1", "A x", "\n\n"], templates: templates) == ["a A x", "b B gwPAY 1|"]
  expect untangle(["A x", "REPAY y", "\n\n"], templates: templates) == ["repay REPAY y", "a A x|"]
  expect is_all_ambiguous(["A xRE", "PAY 1", "\n\n"], templates)
}

test "in a line that's longer than the window, each text that gets a newline in time comes out" {
  texts = List.filled_by(9, at => "A w{at} n={at}")
  window = each(20..=27)
  records = untangle([texts.join(""), "\n\n"], window, prints)
  expect records.filter(record => not record.starts_with("(unfinished)"))
    == ["a {texts[8]}", "a {texts[if window < 26 { 7 } else { 6 }]}|"]
}
