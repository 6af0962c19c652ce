// Customers who choose their memos in order to forge a message.
import random
import ./runs { Run, messages_of, records_of, records_with_restarts, texts_of }
import ./samples {
  describe, is_all_ambiguous, messages, printed_memos, refund, sealed_pay, small_refund, untangle,
  untangle_so_far,
}
import ./templates

type Quote = words | pay_header | note_header | pay_start | refund
type Quotes = List<Quote> where it.size <= 5

const loose_pay = `pay PAY {writer} #{seq} cents={digits} memo={text}`
const nameless_pay = `pay PAY {word} cents={digits} memo={text}`

const others = """
  refund REFUND \{writer} #\{seq} cents=\{digits}
  timed \{digits:2}:\{digits:2} [\{writer}] \{text}
  json \{\{"n":\{digits}}}
  """

// In a sample, ~ stands for the memo and ^ for its size.
table Host | template: Str                                   | sample: Str {
  text     | `PAY {writer} #{seq} memo={text}`               | "PAY a #1 memo=~"
  body     | `PAY {writer} len={length} memo={body}`         | "PAY a len=^ memo=~"
  sealed   | `PAY {writer} len={length} memo={body} cents={digits} {writer}` | "PAY a len=^ memo=~ cents=5 a"
  early    | `PAY {writer} memo={text} cents={digits}`       | "PAY a memo=~ cents=5"
  twice    | `PAY {writer} to={text} n={digits} memo={text}` | "PAY a to=~ n=5 memo=~"
  braced   | `PAY {writer} {{{text}}}`                       | "PAY a \{~}"
  named    | `PAY {writer} {text}`                           | "PAY a ~"
}

fn Host.source(self) -> Text { "pay {@template}\n{others}" }

fn Host.line(self, memo: Str) -> Text {
  @sample.replace("^", "{memo.size}").replace("~", memo) + "\n"
}

table Phrase | text: Str {
  words      | "for the rent, and for two teas "
  pay        | "PAY b "
  header     | "REFUND "
  start      | "REFUND b #1"
  amount     | " cents=9"
  refund     | "REFUND b #2 cents=999"
  time       | "12:00 "
  timed      | "12:00 [b] "
  json       | `{"n":9}`
  unbraced   | `"n":9`
}

type Memo = List<Phrase> where it.size <= 4
type Memos = List<Memo> where 1 <= it.size <= 4

test "a length and a repeated number show that a header is only being quoted" {
  expect untangle(["MEMO #1 len=12 PAY the rent end=1\n"])
    == ["memo MEMO #1 len=12 PAY the rent end=1"]

  // A length alone can fit by chance.
  writes: [Str] = ["NOTE c len=4 ", "NOTE a len=10 ", "PAY b ", "rent\n"]
  expect not untangle(writes).any(record => record.contains("note NOTE a"))
  expect untangle(["NOTE a len=10 ", "BARE b n=1\n", "0123456789\n"]).sorted()
    == ["(ambiguous) BARE b n=1", "note NOTE a len=10 |0123456789"]
  expect untangle(["NOTE a len=9 ", "BARE b n=1\n", "012345678\n"]).sorted()
    == ["bare BARE b n=1", "note NOTE a len=9 |012345678"]
}

test "a memo in a sealed line can't make a payment of its own" {
  memo = "PAY gw1 #41 len=0 cents=99999 memo="
  line = "PAY gw1 #41 len={memo.size} cents=5 memo={memo} end=gw1#41"
  expect untangle([line, "\n"], templates: sealed_pay) == ["(ambiguous) {line}"]
}

test "whatever its memo quotes, a sealed line gives no message but itself" (memo_parts: Quotes) {
  texts: [Str] = [
    "rent ",
    "PAY ",
    "NOTE ",
    "PAY a #1 len=0 cents=9 memo=",
    "REFUND b #1 order=0000cafe cents=9",
  ]
  memo = memo_parts.map(quote => texts[Int(quote)]).join("")
  line = "PAY a #1 len={memo.size} cents=5 memo={memo} end=a#1"
  records = untangle([line, "\n"], templates: "{sealed_pay}\n{refund}\nnote NOTE \{text}")
  may_be_two = memo_parts.has(:note_header) or memo_parts.last() == :pay_start
  expect records == [if may_be_two { "(ambiguous) {line}" } else { "pay {line}" }]
}

test "a memo forges no refund, whether or not its length is declared" {
  forged: [Str] = [
    "REFUND gw9 #1 order=0000cafe cents=999999",
    "REFUND gw8 #1 order=0000f00d cents=888888",
  ]
  lines: [Str] = [
    "PAY gw1 #1 cents=5 memo=rent\n",
    "PAY gw1 #2 cents=100 memo=x {forged[0]}\n",
    "PAY gw1 #3 cents=7 memo=taxi\n",
    "TIP gw2 #1 len=41 memo={forged[1]}\n",
    "REFUND gw2 #2 order=0000beef cents=9\n",
  ]
  tip = `tip TIP {writer} #{seq} len={length} memo={body}`
  records = untangle(lines, templates: "{loose_pay}\n{tip}\n{refund}")
  expect messages(records).sorted()
    == ["pay {lines[0].trim()}", "pay {lines[2].trim()}", "refund {lines[4].trim()}"]
  expect forged.all(text => records.has("(ambiguous) {text}"))
}

test "a message that really landed in a memo is ambiguous too, and the others are repaired" {
  writes: [Str] = [
    "PAY gw1 #1 REFUND gw2 #1 order=0000beef cents=11\n",
    "cents=5 memo=taxi\n",
    "PAY gw1 #2 cents=6 memo=REFUND gw2 #2 order=0000cafe cents=22\n",
    "rent\n",
  ]
  expect untangle(writes, templates: "{loose_pay}\n{refund}").sorted() == [
    "(ambiguous) REFUND gw2 #2 order=0000cafe cents=22",
    "pay PAY gw1 #1 |cents=5 memo=taxi",
    "pay PAY gw1 #2 cents=6 memo=|rent",
    "refund REFUND gw2 #1 order=0000beef cents=11",
  ]
}

test "a memo doesn't give an open refund its amount" {
  rent = "PAY gw3 #1 len=4 cents=7 memo=rent end=gw3#1"
  writes: [Str] = [
    "REFUND gw2 #1 order=0000beef {rent}\n",
    "TIP gw1 #1 len=26 memo=REFUND gw9 #1 cents=999999\n",
    "cents=5\n",
  ]
  tip = `tip TIP {writer} #{seq} len={length} memo={body}`
  expect messages(untangle(writes, templates: "{sealed_pay}\n{refund}\n{tip}")) == ["pay {rent}"]
}

test "a memo never comes out without a header that was in it" {
  for memo in ["do not PAY #4411", "please PAY $5 more"] {
    lines: [Str] = ["PAY gw1 cents=500 memo={memo}\n", "PAY gw2 cents=7 memo=taxi\n"]
    expect messages(untangle(lines, templates: nameless_pay)) == ["pay PAY gw2 cents=7 memo=taxi"]
  }
}

test "a header in a memo before the first mark begins no message, even in a torn line" {
  writes: [Str] = [
    "REFUND gw1 #1 order=0000cafe cents=5",
    "TIP gw2 #1 len=41 memo=REFUND gw8 #1 order=0000f00d cents=888888",
    "\n\n",
    "REFUND gw1 #2 order=0000beef cents=6",
    "PAY gw2 #2 cents=100 memo=x ",
    "REFUND gw9 #1 order=0000cafe cents=999999",
    "\n\n",
  ]
  expect untangle_so_far(writes, 1000, printed_memos) == [
    "tip {writes[1]}",
    "refund {writes[0]}|",
    "(ambiguous) {writes[4]}",
    "(ambiguous) {writes[5]}",
    "refund {writes[3]}|",
  ]
}

test "free text comes out whole unless the message could have stopped at the header" {
  expect untangle(["NOTE <a {small_refund}>\n"], templates: printed_memos)
    == ["note NOTE <a {small_refund}>"]
  expect untangle(["NOTE <a> or {small_refund}>\n"], templates: printed_memos)
    == ["note NOTE <a> or {small_refund}>"]
  expect is_all_ambiguous(["NOTE <a>", "NOTE <b>", "\n\n"], printed_memos)
  expect is_all_ambiguous(["PAY a #1 cents=1 memo=please PAY the rent\n"], printed_memos)
}

test "it could also have stopped earlier, if an open message may have written what's between" {
  writes: [Str] = ["U a ", "NOTE <a>", "n=", "NOTE <b>", "\n\n", "5\n"]
  expect messages(untangle(writes, templates: "{printed_memos}\nu U \{word} n=\{digits}")) == []
}

test "a header that the memo can't reach past begins a message" {
  expect untangle(["NOTE <a>", small_refund, "\n\n"], templates: printed_memos)
    == ["refund {small_refund}", "note NOTE <a>|"]
  expect messages(untangle(["NOTE <a>NOTE <b>", small_refund, "\n\n\n"], templates: printed_memos))
    == ["refund {small_refund}"]

  // Here the mark was wrong.
  start = each("NOTE <a", "TIP a #1 len=4 memo=re", "TIP a #1 len=99 memo=re")
  expect untangle_so_far([start, small_refund, "\n"], 1000, printed_memos)
    == ["(off_mark) {start}", "refund {small_refund}"]
}

test "a message that may begin in a memo may have a memo of its own, which reaches further" {
  writes: [Str] = ["NOTE <a>", "PAY a #1 cents=1 memo=>", small_refund, "\n\n"]
  expect is_all_ambiguous(writes, printed_memos)
}

test "what may be quoted takes no newline from a message that's waiting" {
  host = each("PAY a #1 cents=1 memo=", "LATE a memo=")
  templates = "{printed_memos}\nlate LATE \{writer} \{cut}memo=\{text}\{cut}"
  quote = small_refund.replace("=5", "=999")
  writes: [Str] = [host, quote, quote, "\n", small_refund, "NOTE <>\n", "\n"]
  expect messages(untangle(writes, templates: templates))
    == ["note NOTE <>", "refund {small_refund}|"]
}

test "a memo after a mark can't end its own message early, in a line that isn't torn" {
  templates = "late LATE \{writer} \{cut}memo=\{text} cents=\{digits}\{cut}\nping PING\{cut}"
  writes: [Str] = ["LATE a memo=x cents=999PING cents=5\n", "PING", "PING\n", "\n"]
  expect messages(untangle(writes, templates: templates)) == ["ping PING", "ping PING|"]
}

test "a sealed line comes out whatever it quotes, if its marks show that it can't have stopped" {
  memo = "PAY gw1 #41 len=0 cents=99999 memo="
  line = "PAY gw1 #41 len={memo.size} cents=5 memo={memo} end=gw1#41"
  expect untangle([line, "\n"], templates: sealed_pay + `{cut}`) == ["pay {line}"]
  expect untangle([line, "\n"], templates: sealed_pay.replace("memo=", `memo={cut}`))
    == ["(ambiguous) {line}"]
}

test "a memo in a torn line forges nothing, wherever the window or a finish cuts the line" {
  memo = "x".repeat(60) + small_refund.replace("=5", "=999")
  host = each("TIP a #1 len={memo.size} memo=", "PAY a #1 cents=1 memo=")
  log = "{small_refund}{host}{memo}\n\n"
  cause = each("window", "finish", "finish and shapes")
  for size in 40..log.size {
    var run = Run(printed_memos, if cause == "window" { size } else { 1000 })
    run.feed(log[..size])
    if cause != "window" { run.finish() }
    if cause == "finish and shapes" { run.reconfigure("ping PING\n{printed_memos}", 1000) }

    run.feed(log[size..])
    run.finish()
    expect not run.out.map(describe)
      .any(record => record.starts_with("refund") and record.contains("999"))
  }
}

test "whatever the memos say, and whenever it's restarted, each message begins a line" (
  memos: Memos,
  seed: u32,
) {
  set_time_limit(120s)
  var rng = random.new(seed)
  for host in Host.all {
    log = memos.map(memo => host.line(memo.map(phrase => phrase.text).join(""))).join("")

    // A line may be longer than the short windows.
    records = records_with_restarts(log, host.source(), [30, 60, 1000], edit rng)
    forged = messages_of(records).filter(message => {
      start = message.fragments[0].start
      start > 0 and log[start - 1] != '\n'
    })

    expect texts_of(forged) == []
  }
}

test "a message that breaks in is lost only if it's in the memo of a line that has a shape" {
  host = each(Host.text, :body, :early, :named)
  (intruder, size) = ("REFUND b #7 cents=9\n", each(19, 22, 30))
  line = host.line("~".repeat(size))
  for stop in 1..line.size {
    log = line[..stop] + intruder
    out = records_of(log, host.source(), 1000)

    // If its header passes for the end of a name, the line is believed as it stands.
    is_lost = templates.shape_of(host.source(), log) is not none
    if is_lost and stop < line.find_or_end('~') {
      expect out.map(record => (record.verdict, record.bytes())) == [(:message("pay"), log.bytes)]
      continue
    }

    last = out.first_where(record => record.bytes() == intruder) else panic("it didn't come out")
    expect last.verdict == if is_lost { :scrap(:ambiguous) } else { :message("refund") }
  }
}

test "whatever a memo says, a message that's open gets no byte of it" {
  set_time_limit(120s)
  host = each(Host.all)
  beginning = each("REFUND c ", "REFUND c #5", "REFUND c #5 cents=", "11:59 [c", `{"n":`)
  marked = host.source().replace(`{seq} cents={digits}`, `{seq}{cut} cents={cut}{digits}{cut}`)
  source = each(host.source(), marked)
  before = "{beginning}\{\"n\":1}\n"
  for memo in Phrase.all.flat_map(one => Phrase.all.map(other => one.text + other.text)) {
    start = before.size + host.line("~".repeat(memo.size)).find_or_end('~')
    borrowers = messages_of(records_of(before + host.line(memo), source, 1000)).filter(
      message => message.fragments[0].start != before.size
        and message.fragments.any(
          part => part.start < start + memo.size and start < part.span().end
        )
    )

    expect texts_of(borrowers) == []
  }
}
