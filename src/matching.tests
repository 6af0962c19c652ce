fn fits(template: Str, line: Str) -> Bool {
  whole_match(shapes.parse("name {template}"), "{line}\n") is not none
}

test "fields come in order, and hold only their own kind of byte" {
  template = `PAY {digits} {hex} {word}`
  expect fits(template, "PAY 12 aF0 gw-1.a_b")
  for line in ["PAY 1a a w", "PAY 1 g w", "PAY 1 a w!", "PAY  a w", "PAY 1 a", "PAY 1 a w "] {
    expect not fits(template, line)
  }
}

test "a width is exact" {
  expect ["T 1", "T 12", "T 123"].map(line => fits(`T {digits:2}`, line)) == [false, true, false]
}

test "free text may be empty, or contain what comes after it" {
  for memo in ["", "a end", "a end=1", "é"] {
    expect fits(`M {text} end={digits}`, "M {memo} end=2")
  }

  expect fits(`M {text}`, "M ")
  expect not fits(`M {text}`, "M a\nb")
}

test "a length counts the line without its newline" {
  lines = ["M 6 a", "M 6 ab", "M 6 abc"]
  expect lines.map(line => fits(`M {length} {text}`, line)) == [false, true, false]
  expect fits(`M {word} {length}`, "M ab 6") and not fits(`M {word} {length}`, "M ab 5")
}

test "a length counts the body, if there is one" {
  template = `M {length} {body};`
  expect ["M 2 a;", "M 2 a;;", "M 2 abc;"].map(line => fits(template, line)) == [false, true, false]
  expect fits(template, "M 0 ;")
}

test "a field that comes twice has to agree with itself" {
  template = `M {writer}#{seq} {text} /{writer}#{seq}`
  expect fits(template, "M a#7 hi /a#7")
  expect not fits(template, "M a#7 hi /a#8") and not fits(template, "M a#7 hi /b#7")
}

test "a number that's too large doesn't fit" {
  expect fits(`M {seq}`, "M 18446744073709551615")
  expect not fits(`M {seq}`, "M 18446744073709551616")
}

test "a blurred match goes on in every way that it could have" {
  kinds = shapes.parse(`m M {writer}#{seq} {length} {body} /{writer}#{seq}`)
  line = "M ab#12 3 xyz /ab#12\n"
  at = each(0..line.size)
  var progress = Progress(kinds)
  expect progress.extend(kinds, line[..at])
  progress.blur()
  expect progress.extend(kinds, line[at..]) and progress.finished(kinds)?.sender == Sender {}
}

test "the first shape that fits is the one" {
  kinds = shapes.parse("number M \{digits}\nother M \{word}")
  expect whole_match(kinds, "M 1\n")?.shape == "number"
    and whole_match(kinds, "M 1a\n")?.shape == "other"
}

test "many shapes that begin alike don't make it forget who wrote a message" {
  kinds = shapes.parse(List.filled_by(100, at => "m{at} M \{writer} \{text} k{at}").join("\n"))
  expect whole_match(kinds, "M a hello k7\n")?.sender.writer is not none
}

test "a name can be found among more words than it keeps apart" {
  words = List.filled_by(200, at => "w{at}").join(" ")
  expect fits(`M {text} {writer} {text} /{writer}`, "M {words} /w150")
}

type Word = name | number | space | semicolon | newline
type Words = List<Word> where it.size <= 12

test "one pass finds an ending that fits just when trying each start does" (words: Words) {
  kinds = shapes.parse("a M \{writer} \{length} \{body};\nb M \{text} \{seq};\{seq}")
  text = words.map(word => ["ab", "2", " ", ";", "\n"][Int(word)]).join("")
  var progress = Progress(kinds)
  expect progress.extend(kinds, each("M ", "M ab", "M ab 2 ", "M ab 2;"))
  starts = List.filled_by(text.size, at => at).filter(at => at > 0)
  expect progress.could_take_end(kinds, text, at => at > 0)
    == starts.any(at => progress.could_take(kinds, text[at..]))
}
