// Customers who choose their memos in order to forge a message.
import random
import ./runs { messages_of, records_of, records_with_restarts, texts_of }
import ./templates

const others = """
  refund REFUND \{writer} #\{seq} cents=\{digits}
  timed \{digits:2}:\{digits:2} [\{writer}] \{text}
  json \{\{"n":\{digits}}}
  """

// In a sample, ~ stands for the memo and ^ for its size.
table Host | template: Str                                   | sample: Str {
  text     | `PAY {writer} #{seq} memo={text}`               | "PAY a #1 memo=~"
  body     | `PAY {writer} len={length} memo={body}`         | "PAY a len=^ memo=~"
  sealed   | `PAY {writer} len={length} memo={body} cents={digits} {writer}` | "PAY a len=^ memo=~ cents=5 a"
  early    | `PAY {writer} memo={text} cents={digits}`       | "PAY a memo=~ cents=5"
  twice    | `PAY {writer} to={text} n={digits} memo={text}` | "PAY a to=~ n=5 memo=~"
  braced   | `PAY {writer} {{{text}}}`                       | "PAY a \{~}"
  named    | `PAY {writer} {text}`                           | "PAY a ~"
}

fn Host.source(self) -> Text { "pay {@template}\n{others}" }

fn Host.line(self, memo: Str) -> Text {
  @sample.replace("^", "{memo.size}").replace("~", memo) + "\n"
}

table Phrase | text: Str {
  words      | "for the rent, and for two teas "
  pay        | "PAY b "
  header     | "REFUND "
  start      | "REFUND b #1"
  amount     | " cents=9"
  refund     | "REFUND b #2 cents=999"
  time       | "12:00 "
  timed      | "12:00 [b] "
  json       | `{"n":9}`
  unbraced   | `"n":9`
}

type Memo = List<Phrase> where it.size <= 4
type Memos = List<Memo> where 1 <= it.size <= 4

test "whatever the memos say, and whenever it's restarted, each message begins a line" (
  memos: Memos,
  seed: u32,
) {
  set_time_limit(120s)
  var rng = random.new(seed)
  for host in Host.all {
    log = memos.map(memo => host.line(memo.map(phrase => phrase.text).join(""))).join("")

    // A line may be longer than the short windows.
    records = records_with_restarts(log, host.source(), [30, 60, 1000], edit rng)
    forged = messages_of(records).filter(message => {
      start = message.fragments[0].start
      start > 0 and log[start - 1] != '\n'
    })

    expect texts_of(forged) == []
  }
}

test "a message that breaks in is lost only if it's in the memo of a line that has a shape" {
  host = each(Host.text, :body, :early, :named)
  (intruder, size) = ("REFUND b #7 cents=9\n", each(19, 22, 30))
  line = host.line("~".repeat(size))
  for stop in 1..line.size {
    log = line[..stop] + intruder
    out = records_of(log, host.source(), 1000)

    // If its header passes for the end of a name, the line is believed as it stands.
    is_lost = templates.shape_of(host.source(), log) is not none
    if is_lost and stop < line.find_or_end('~') {
      expect out.map(record => (record.verdict, record.bytes())) == [(:message("pay"), log.bytes)]
      continue
    }

    last = out.first_where(record => record.bytes() == intruder) else panic("it didn't come out")
    expect last.verdict == if is_lost { :scrap(:ambiguous) } else { :message("refund") }
  }
}

test "whatever a memo says, a message that's open gets no byte of it" {
  set_time_limit(120s)
  host = each(Host.all)
  beginning = each("REFUND c ", "REFUND c #5", "REFUND c #5 cents=", "11:59 [c", `{"n":`)
  marked = host.source().replace(`{seq} cents={digits}`, `{seq}{cut} cents={cut}{digits}{cut}`)
  source = each(host.source(), marked)
  before = "{beginning}\{\"n\":1}\n"
  for memo in Phrase.all.flat_map(one => Phrase.all.map(other => one.text + other.text)) {
    start = before.size + host.line("~".repeat(memo.size)).find_or_end('~')
    borrowers = messages_of(records_of(before + host.line(memo), source, 1000)).filter(
      message => message.fragments[0].start != before.size
        and message.fragments.any(
          part => part.start < start + memo.size and start < part.span().end
        )
    )

    expect texts_of(borrowers) == []
  }
}
