import random
import ./matching
import ./shapes
import ./templates

// With so few different bytes, a field can often swallow the text after it.
const fields: List<Text> = [
  "digits", "hex", "word", "text", "writer", "seq", "length", "body", "hex:2", "text:1", "writer:1",
  "seq:2", "length:1", "body:2",
]

const gaps: List<Text> = ["", " ", ".", "1", "a", ";a"]
const values: List<Text> = ["", "1", "2", "01", "9", "11", "a", "b", "a.", "F", "_", " ", ";", "é"]

// Returns the verdicts of the model, the matcher and the check.
fn verdicts(source: Str, text: [u8]) -> List<Bool> {
  kinds = shapes.parse(source)
  [
    templates.shape_of(source, text) is not none,
    matching.whole_match(kinds, text) is not none,
    check(kinds, "m", text),
  ]
}

test "the matcher and the check both agree with the model, on lines that nearly fit" (seed: u32) {
  set_time_limit(120s)
  var rng = random.new(seed), source = "m M", between = List<Text>()
  var usual = List<Text>()
  for _ in 0..=rng.below(4) {
    between.push(gaps[rng.below(gaps.size)])
    source.add("\{{fields[rng.below(fields.size)]}}{between[between.size - 1]}")
  }

  _ = shapes.parse(source) catch _ { return }
  for _ in 0..300 {
    // A change is often kept if the line fits, so that most of the lines are close to one that
    // does.
    var chosen = if usual.is_empty() {
      between.map(_ => copy values[rng.below(7)])
    } else {
      copy usual
    }

    chosen[rng.below(chosen.size)] = copy values[rng.below(values.size)]
    line = "M{List.filled_by(chosen.size, at => chosen[at] + between[at]).join("")}\n"
    found = verdicts(source, line)
    expect found == [found[0], found[0], found[0]]
    if found[0] { usual = chosen }
  }
}

test "all three know which bytes each field may hold" {
  for (field, count) in [("digits", 10), ("hex", 22), ("word", 65), ("writer", 65), ("text", 255)] {
    all = List.filled_by(256, byte => verdicts("m M\{{field}}", ['M', u8(byte), '\n']))
    expect all.count(found => found == [true, true, true]) == count
    expect all.count(found => found == [false, false, false]) == 256 - count
  }
}

test "all three refuse a wrong length, seal or ending" {
  source = `m M {writer}#{seq} {length} {body} /{writer}#{seq}`
  expect verdicts(source, "M a#7 2 hi /a#07\n") == [true, true, true]
  for text in [
    "M a#7 3 hi /a#7\n",
    "M a#7 1 hi /a#7\n",
    "M a#7 2 hi /b#7\n",
    "M a#7 2 hi /a#8\n",
    "M a#7 2 hi /a#7",
    "M a#7 2 hi /a#7\n\n",
    "M a#7 2 h\n /a#7\n",
    "",
    "M a#18446744073709551616 0  /a#18446744073709551616\n",
  ] {
    expect verdicts(source, text) == [false, false, false]
  }
}

test "a message is checked against the shape that it names" {
  kinds = shapes.parse("a A \{digits}\nb B \{digits}")
  expect ["a", "b", "c"].map(name => check(kinds, name, "B 1\n")) == [false, true, false]
}

test "fields that could end anywhere don't make the check slow" {
  kinds = shapes.parse(`m M {text}.{word}.{word}.{word}.{word};`)
  run = "a.".repeat(20_000)
  expect check(kinds, "m", "M {run}!.a.a.a.a;\n") and not check(kinds, "m", "M {run}!\n")
}

test "a field that led nowhere for one writer's name is tried again for another" {
  expect verdicts(`m M {text} {writer} {text} /{writer}`, "M x a b c /b\n") == [true, true, true]
}

test "the check and the matcher both let a message be cut at its marks, and nowhere else" {
  // A sample has a bar at each mark.
  (template, sample) = each(
    (`M {cut}{writer} #{seq}{cut} ce{cut}nts={digits}{cut}`, "M |gw #12| ce|nts=50|"),
    (`M {length} {cut}{body}{cut};{hex:2}{cut}{text}`, "M 3 |a;b|;0f|hi"),
    (`M {length} {body}{cut} <{text}{cut}>`, "M 0 | <|>"),
    (`M {length} {word}{cut}`, "M 7 abc|"),
    (`M {text} {writer} {cut}/{writer}`, "M a b c |/c"),
  )
  kinds = shapes.parse("m {template}")
  text = sample.replace("|", "") + "\n"
  writes = "{sample}\n".split('|').map(write => { Fragment { start: 0, bytes: write.bytes } })
  expect check_joins(kinds, "m", writes)

  marks = List.filled_by(writes.size, count => writes[..count].sum(write => write.bytes.size))
  for at in 1..text.size {
    is_mark = marks.has(at)
    fragments = [
      Fragment { start: 0, bytes: text[..at].bytes },
      Fragment { start: 99, bytes: text[at..].bytes },
    ]
    expect check_joins(kinds, "m", fragments) == is_mark

    var progress = matching.Progress(kinds)
    _ = progress.extend(kinds, text[..at])
    expect progress.stopped(kinds).could_take(kinds, text[at..]) == is_mark
  }
}
