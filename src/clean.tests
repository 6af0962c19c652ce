// Logs in which no line is torn, though its fields hold what looks like a header or its start.
import random
import ./runs { Run, messages_in, messages_of, records_with_restarts, texts_of }

// A field is in angle brackets. Each kind is listed beside a refund, which some lines are.
table Kind | pattern: Str {
  timed    | `<digits:4> <writer> #<seq> <digits> <word>`
  numbered | `<seq:4>|<writer>|<digits>|<hex:8>`
  by_id    | `<hex:8> FEE <writer> cents=<digits>`
  via      | `PAY <writer> #<seq> via=<word> cents=<digits>`
  dashed   | `PAY-<writer>-#<seq>-<word>-cents=<digits>`
  marked   | `<digits:4> <writer> <cut>#<seq> <cut><digits> <cut><word>`
  printed  | `PAY <writer> via=<word> cents=<digits><cut>`
  loose    | `PAY <word> cents=<digits> memo=<text>`
  early    | `<digits:4> FEE <writer> memo=<text> cents=<digits>`
}

const refund = `REFUND <writer> #<seq> order=<hex:8> cents=<digits>`
const words: List<Text> = ["EUR", "APPLEPAY", "PAY", "PAY-PAL", "NOREFUND", "RE", "120931"]
const plain_memos: List<Text> = ["", "rent", "PAY", "REFUNDED", "room 1204", "1002 FE"]

const header_memos: List<Text> = [
  "do not PAY #4411",
  "PAY ASAP",
  "PAY gw1 cents=5 memo=x",
  "1002 FEE ",
  "REFUND gw1 #1 ",
]

fn Kind.source(self) -> Text {
  "kind {@pattern}\nrefund {refund}\n".replace("<", "\{").replace(">", "}")
}

fn compose(pattern: Str, writer: Size, seq: Size, memos: [Text], edit rng: random.Rng) -> Text {
  var line = "", rest = pattern
  while rest.cut('<') is (fixed, some(after)) and after.cut('>') is (field, some(more)) {
    line.add(fixed)
    line.add(match field {
      "writer" => ["gw1", "gw2", "PAY3", "gw1004"][writer]
      "seq" => "{seq}"
      "seq:4" => seq.zero_pad(4)
      "digits:4" => rng.below(10_000).zero_pad(4)
      "digits" => "{rng.below([100, 10_000, 100_000_000][rng.below(3)])}"
      "hex:8" => rng.below(1 << 32).hex(8)
      "word" => copy words[rng.below(words.size)]
      "text" => copy memos[rng.below(memos.size)]
      else => ""
    })

    rest = more
  }

  "{line}{rest}\n"
}

// The writers' numbers jump now and then.
fn Kind.lines(self, count: Size, memos: [Text], edit rng: random.Rng) -> List<Text> {
  var lines = List<Text>(), seqs = List.filled_by(4, _ => rng.below(2000))
  for _ in 0..count {
    writer = rng.below(4)
    seqs[writer] += if rng.below(10) == 0 { rng.below(100) } else { 1 }
    pattern = if rng.below(5) == 0 { refund } else { @pattern }
    lines.push(compose(pattern, writer, seqs[writer], memos, edit rng))
  }

  lines
}

test "each line is believed as it stands, unless its memo has a header" (seed: u32) {
  set_time_limit(120s)
  var rng = random.new(seed)
  for kind in Kind.all {
    lines = kind.lines(12, plain_memos, edit rng)
    window = [100, 300, 1 << 20][rng.below(3)]
    expect messages_in(lines.join(""), kind.source(), window).sorted() == lines.sorted()
  }
}

test "whatever its memos say, and whenever it's stopped, every message is one of the lines" (
  seed: u32,
) {
  set_time_limit(120s)
  var rng = random.new(seed)
  for kind in Kind.all {
    log = kind.lines(6, plain_memos + header_memos, edit rng).join("")

    // A line may be longer than the shortest window.
    for message in messages_of(
      records_with_restarts(log, kind.source(), [40, 150, 1000], edit rng)
    ) {
      start = message.fragments[0].start
      expect start == 0 or log[start - 1] == '\n'
      expect message.bytes().utf8_lossy() == log[start..][..log[start..].find_or_end('\n') + 1]
    }
  }
}

test "a line waits for no more than two windows" {
  kind = each(Kind.all)
  var rng = random.new(1), run = Run(kind.source(), 500)
  lines = kind.lines(200, plain_memos, edit rng)
  for count, line in lines {
    run.feed(line)
    expect run.bytes_read() - run.out.map(record => record.bytes().size).sum() <= 1000
  }

  expect Set.of(lines).has_all(Set.of(texts_of(messages_of(run.out))))
}
