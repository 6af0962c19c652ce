const kinds = """
  pay   PAY \{writer} #\{seq} cents=\{digits} end=\{seq}
  note  NOTE \{writer} len=\{length} \{body}
  bare  BARE \{word} n=\{digits}
  """

// Describes a record with a bar between its fragments, as in "pay PAY a #1 |cents=5 end=1".
fn describe(untangler: Untangler, record: Record) -> Text {
  label = match record.verdict {
    :message(shape) => copy untangler.shapes[shape].name
    :scrap(reason) => "({reason.name})"
  }

  text = record.fragments.map(fragment => fragment.bytes.utf8_lossy()).join("|")
  "{label} {text.trim_suffix("\n")}"
}

// Returns the records of a log that's made of these writes.
fn untangle(writes: [Str], window: Size = 1000) -> List<Text> {
  var untangler = Untangler(shapes.parse(kinds), window), out = List<Record>()
  for write in writes { untangler.feed(write, edit out) }
  untangler.finish(edit out)
  out.map(record => describe(untangler, record))
}

test "whole lines are messages, and other lines are scraps" {
  expect untangle(["BARE a n=1\n", "oops\n", "\n", "BARE a n=x\n"])
    == ["bare BARE a n=1", "(stray) oops", "(stray) ", "(stray) BARE a n=x"]
}

test "a header is spotted in midline" {
  expect untangle(["oo", "BARE a n=1\n"]) == ["(stray) oo", "bare BARE a n=1"]
}

test "an empty log has no records" { expect untangle([]).is_empty() }

test "an interrupted beginning stays open until its end comes" {
  expect untangle(["PAY a #1 ce", "BARE b n=1\n", "oops\n", "nts=5 end=1\n"])
    == ["bare BARE b n=1", "(stray) oops", "pay PAY a #1 ce|nts=5 end=1"]
}

test "a message can be interrupted several times" {
  expect untangle(["PAY a #1 ce", "BARE b n=1\n", "nts=5 e", "BARE b n=2\n", "nd=1\n"]).last()
    == "pay PAY a #1 ce|nts=5 e|nd=1"
}

test "field order chooses between two open messages" {
  expect untangle(["PAY a #1 ", "BARE b ", "NOTE c len=0 \n", "cents=5 end=1\n", "n=1\n"])[1..]
    == ["pay PAY a #1 |cents=5 end=1", "bare BARE b |n=1"]
}

test "a declared length chooses between two open messages" {
  writes: [Str] = ["NOTE a len=5 he", "NOTE b len=5 wor", "BARE c n=1\n", "llo\n", "ld\n"]
  expect untangle(writes).sorted()
    == ["bare BARE c n=1", "note NOTE a len=5 he|llo", "note NOTE b len=5 wor|ld"]
}

test "a repeated sequence number chooses between two open messages" {
  expect untangle(["PAY a #1 ", "PAY b #7 ", "BARE c n=1\n", "cents=5 end=1\n", "cents=6 end=7\n"])
    == ["bare BARE c n=1", "pay PAY a #1 |cents=5 end=1", "pay PAY b #7 |cents=6 end=7"]
}

test "a fragment that fits two open messages goes into neither" {
  expect untangle(["BARE a ", "BARE b ", "NOTE c len=0 \n", "n=1\n", "n=2\n"]) == [
    "note NOTE c len=0 ",
    "(ambiguous) BARE a ",
    "(ambiguous) BARE b ",
    "(ambiguous) n=1",
    "(ambiguous) n=2",
  ]
  expect untangle(["BARE a ", "BARE b ", "NOTE c len=0 \n", "n=1\n"])[1..]
    == ["(ambiguous) BARE a ", "(ambiguous) BARE b ", "(ambiguous) n=1"]
}

test "a later fragment can settle an earlier doubt" {
  // The "1" fits both. Only the last piece shows whether the first message needed it.
  between = "PAY c #1 cents=1 end=1\n"
  writes: [Str] = ["BARE a n=", "BARE b", between, "1", between, " n=2\n", "3\n"]
  expect untangle(writes).count(record => record.starts_with("bare")) == 0
  expect untangle(["BARE a n=", "BARE b", between, "1", between, " n=2\n", "\n"])[2..]
    == ["bare BARE b| n=2", "bare BARE a n=|1|"]
}

test "a beginning is given up when the window has passed" {
  writes: [Str] = ["PAY a #1 ", "BARE b n=1\n", "cents=5 end=1\n"]
  expect untangle(writes, window: 34) == ["bare BARE b n=1", "pay PAY a #1 |cents=5 end=1"]
  expect untangle(writes, window: 33)
    == ["bare BARE b n=1", "(unfinished) PAY a #1 ", "(stray) cents=5 end=1"]
}

test "a last line without its newline is unfinished" {
  expect untangle(["BARE a n=1"]) == ["(unfinished) BARE a n=1"]
}
