const kinds = """
  pay   PAY \{writer} #\{seq} cents=\{digits} end=\{seq}
  note  NOTE \{writer} len=\{length} \{body}
  bare  BARE \{word} n=\{digits}
  """

// Describes a record with a bar between its fragments, as in "pay PAY a #1 |cents=5 end=1".
fn describe(untangler: Untangler, record: Record) -> Text {
  label = match record.verdict {
    :message(shape) => copy untangler.shapes[shape].name
    :scrap(reason) => "({reason.name})"
  }

  text = record.fragments.map(fragment => fragment.bytes.utf8_lossy()).join("|")
  "{label} {text.trim_suffix("\n")}"
}

// Returns the records of a log that's made of these writes.
fn untangle(writes: [Str], window: Size = 1000) -> List<Text> {
  var untangler = Untangler(shapes.parse(kinds), window), out = List<Record>()
  for write in writes { untangler.feed(write, edit out) }
  untangler.finish(edit out)
  out.map(record => describe(untangler, record))
}

test "whole lines are messages, and other lines are scraps" {
  expect untangle(["BARE a n=1\n", "oops\n", "\n", "BARE a n=x\n"])
    == ["bare BARE a n=1", "(stray) oops", "(stray) ", "(stray) BARE a n=x"]
}

test "a header is spotted in midline" {
  expect untangle(["oo", "BARE a n=1\n"]) == ["(stray) oo", "bare BARE a n=1"]
}

test "an empty log has no records" { expect untangle([]).is_empty() }
