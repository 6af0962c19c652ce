import ./runs { Run }

const kinds = """
  pay   PAY \{writer} #\{seq} cents=\{digits} end=\{seq}
  note  NOTE \{writer} len=\{length} \{body}
  bare  BARE \{word} n=\{digits}
  memo  MEMO #\{seq} len=\{length} \{body} end=\{seq}
  tick  TICK \{writer} #\{seq} n=\{digits}
  """

const refund = `refund REFUND {writer} #{seq} order={hex:8} cents={digits}`

const sealed_pay =
  `pay PAY {writer} #{seq} len={length} cents={digits} memo={body} end={writer}#{seq}`

const json_refund = `refund {{"gw":"{writer}","seq":{seq},"order":"{hex:8}","cents":{digits}}}`
const json_memo = `j {{"gw":"{writer}","seq":{seq},"cents":{digits},"memo":"{text}"}}`
const timed = `t {digits:2}:{digits:2}:{digits:2} [{writer}] #{seq} cents={digits}`

// Describes a record with a bar between its fragments, as in "pay PAY a #1 |cents=5 end=1".
fn describe(record: Record) -> Text {
  label = match record.verdict {
    :message(shape) => copy shape
    :scrap(reason) => "({reason.name})"
  }

  text = record.fragments.map(fragment => fragment.bytes.utf8_lossy()).join("|")
  "{label} {text.trim_suffix("\n")}"
}

// Returns the records of a log that's made of these writes.
fn untangle(writes: [Str], window: Size = 1000, templates: Str = kinds) -> List<Text> {
  var run = Run(templates, window)
  for write in writes { run.feed(write) }
  run.finish()
  run.out.map(describe)
}

// Returns the records that have come out while the log may still grow.
fn untangle_so_far(writes: [Str], window: Size, templates: Str = kinds) -> List<Text> {
  var run = Run(templates, window)
  for write in writes { run.feed(write) }
  run.out.map(describe)
}

fn is_all_ambiguous(writes: [Str], templates: Str) -> Bool {
  records = untangle(writes, templates: templates)
  not records.is_empty() and records.all(record => record.starts_with("(ambiguous)"))
}

test "whole lines are messages, and other lines are scraps" {
  expect untangle(["BARE a n=1\n", "oops\n", "\n", "BARE a n=x\n"])
    == ["bare BARE a n=1", "(stray) oops", "(stray) ", "(stray) BARE a n=x"]
}

test "a header is spotted in midline" {
  expect untangle(["oo", "BARE a n=1\n"]) == ["(stray) oo", "bare BARE a n=1"]
}

test "an empty log has no records" { expect untangle([]).is_empty() }

test "an interrupted beginning stays open until its end comes" {
  expect untangle(["PAY a #1 ce", "BARE b n=1\n", "oops\n", "nts=5 end=1\n"])
    == ["bare BARE b n=1", "(stray) oops", "pay PAY a #1 ce|nts=5 end=1"]
}

test "a message can be interrupted several times" {
  expect untangle(["PAY a #1 ce", "BARE b n=1\n", "nts=5 e", "BARE b n=2\n", "nd=1\n"]).last()
    == "pay PAY a #1 ce|nts=5 e|nd=1"
}

test "field order chooses between two open messages" {
  expect untangle(["PAY a #1 ", "BARE b ", "NOTE c len=0 \n", "cents=5 end=1\n", "n=1\n"])[1..]
    == ["pay PAY a #1 |cents=5 end=1", "bare BARE b |n=1"]
}

test "a declared length chooses between two open messages" {
  writes: [Str] = ["NOTE a len=5 he", "NOTE b len=5 wor", "BARE c n=1\n", "llo\n", "ld\n"]
  expect untangle(writes).sorted()
    == ["bare BARE c n=1", "note NOTE a len=5 he|llo", "note NOTE b len=5 wor|ld"]
}

test "a repeated sequence number chooses between two open messages" {
  expect untangle(["PAY a #1 ", "PAY b #7 ", "BARE c n=1\n", "cents=5 end=1\n", "cents=6 end=7\n"])
    == ["bare BARE c n=1", "pay PAY a #1 |cents=5 end=1", "pay PAY b #7 |cents=6 end=7"]
}

test "a fragment that fits two open messages goes into neither" {
  expect untangle(["BARE a ", "BARE b ", "NOTE c len=0 \n", "n=1\n", "n=2\n"]) == [
    "note NOTE c len=0 ",
    "(ambiguous) BARE a ",
    "(ambiguous) BARE b ",
    "(ambiguous) n=1",
    "(ambiguous) n=2",
  ]
  expect untangle(["BARE a ", "BARE b ", "NOTE c len=0 \n", "n=1\n"])[1..]
    == ["(ambiguous) BARE a ", "(ambiguous) BARE b ", "(ambiguous) n=1"]
}

test "a later fragment can settle an earlier doubt" {
  // The "x" fits both. Only the lengths of the last two pieces show which one took it.
  between = "PAY c #1 cents=1 end=1\n"
  start = "NOTE a len=3 aNOTE b len=4 b{between}x{between}"
  expect untangle([start, "y\n", "zzz\n"]).sorted()[..2]
    == ["note NOTE a len=3 a|x|y", "note NOTE b len=4 b|zzz"]
  expect untangle([start, "yy\n", "zz\n"])[2..].all(record => record.starts_with("(ambiguous)"))
}

test "a beginning is given up when the window has passed" {
  writes: [Str] = ["PAY a #1 ", "BARE b n=1\n", "cents=5 end=1\n"]
  expect untangle(writes, window: 34) == ["bare BARE b n=1", "pay PAY a #1 |cents=5 end=1"]
  expect untangle(writes, window: 33)
    == ["bare BARE b n=1", "(unfinished) PAY a #1 ", "(stray) cents=5 end=1"]
}

test "a last line without its newline is unfinished" {
  expect untangle(["BARE a n=1"]) == ["(unfinished) BARE a n=1"]
}

test "a seam that nothing shows is found by field order or by length" {
  expect untangle(["PAY a #1 ce", "BARE b ", "nts=5 end=1\n", "n=2\n"])
    == ["pay PAY a #1 ce|nts=5 end=1", "bare BARE b |n=2"]
  expect untangle(["NOTE a len=9 pay", "NOTE b len=6 ref", "ments!\n", "und\n"])
    == ["note NOTE a len=9 pay|ments!", "note NOTE b len=6 ref|und"]
}

test "a header that was cut in two is put together" {
  expect untangle(["PA", "BARE b n=1\n", "Y a #1 cents=5 end=1\n"])
    == ["bare BARE b n=1", "pay PA|Y a #1 cents=5 end=1"]
}

test "a line that looks whole is doubted if its last fields could be another message's" {
  expect untangle(["BARE a ", "BARE b ", "n=1\n", "n=2\n"])
    == ["(ambiguous) BARE a ", "(ambiguous) BARE b n=1", "(ambiguous) n=2"]
}

test "a line that looks whole is believed if it would have to be cut inside a field" {
  expect untangle(["BARE a n=12", "BARE b n=7\n", "34\n"]).sorted()
    == ["bare BARE a n=12|34", "bare BARE b n=7"]
}

test "amounts aren't guessed when two writers take turns, field by field" {
  writes: [Str] = ["PAY a #1 ", "PAY b #7 ", "cents=5 ", "cents=6 ", "end=1\n", "end=7\n"]
  expect untangle(writes).all(record => record.starts_with("(ambiguous)"))
}

test "digits aren't guessed when they fit on either side of a seam" {
  writes: [Str] = ["PAY a #1 cents=12", "PAY b #7 cents=7", "34 end=1\n", " end=7\n"]
  expect untangle(writes).all(record => record.starts_with("(ambiguous)"))
}

test "a writer that dies costs only its own message" {
  window = each(100, 10_000)
  lines = List.filled_by(40, index => "BARE b{index} n={index}\n")
  records = untangle(["BARE a ", lines.join("")], window)
  expect records.count(record => record.starts_with("bare")) == 40
  expect records.has("(unfinished) BARE a ") and records.size == 41
}

test "a writer that dies just before a number isn't given the digits of whole lines" {
  expect untangle(["BARE a n=", "BARE b n=12\n"]) == ["(unfinished) BARE a n=", "bare BARE b n=12"]
}

test "a writer that dies costs only its own message, however many lines follow" {
  lines = List.filled_by(600, index => "BARE b n={index}\n")
  records = untangle(["BARE a ", lines.join("")], window: 100_000)
  expect records.count(record => record.starts_with("bare")) == 600
}

test "however long a writer pauses, no line that it could have traded ends with is believed" {
  lines = List.filled_by(600, index => "BARE b n={index}\n")
  records = untangle(["BARE a ", lines.join(""), "n=7\n", "BARE b n=8\n"], window: 100_000)
  expect records.filter(record => not record.starts_with("(ambiguous)")) == ["bare BARE b n=8"]
}

test "a fragment goes to the writer whose next sequence number it has" {
  start = "TICK a #40 n=1\nTICK b #76 n=2\nTICK a #TICK b #NOTE c len=0 \n"
  expect untangle([start, "41 n=3\n", "77 n=4\n"]).sorted().filter(record => record.has('|'))
    == ["tick TICK a #|41 n=3", "tick TICK b #|77 n=4"]
  expect not untangle([start, "50 n=3\n", "80 n=4\n"]).any(record => record.has('|'))
}

test "a writer's next message shows that its last one had ended" {
  // The first line looks like a whole message of b's, until a goes on before the leftover comes.
  writes: [Str] = ["NOTE a len=4 ab", "NOTE b len=4 cd", "ef\n", "NOTE a len=1 !\n", "gh\n"]
  expect untangle(writes).filter(record => record.starts_with("note")) == ["note NOTE a len=1 !"]
}

test "a writer that restarts has abandoned its open message" {
  expect untangle(["TICK a #9 ", "TICK b #1 n=1\n", "TICK a #1 n=2\n", "TICK b #2 n=3\n"]).sorted()
    == ["(unfinished) TICK a #9 ", "tick TICK a #1 n=2", "tick TICK b #1 n=1", "tick TICK b #2 n=3"]
}

test "a gap in the sequence numbers loses nothing" {
  start = "TICK a #1 n=1\nTICK a #{each(2, 5)} n"
  expect untangle([start, "NOTE b len=0 \n", "=2\n"]).last() == "tick {start.lines()[1]}|=2"

  // Nor does it settle who wrote which amount.
  expect untangle([start, "BARE b n=1\n", "=2\n"])[1..]
    .all(record => record.starts_with("(ambiguous)"))
}

test "with too many readings it loses track, until every open message has ended" {
  beginnings = List.filled_by(12, index => "BARE w{index} ").join("")
  ends = List.filled_by(11, index => "n={index}\n").join("")

  // The last end lands in a new line, which then looks whole.
  records = untangle([beginnings, ends, "BARE x ", "n=11\n", "n=12\n", "BARE y n=13\n"])
  expect records.filter(record => not record.starts_with("(")) == ["bare BARE y n=13"]
  expect records.has("(too_tangled) BARE x n=11")
}

test "after losing track, it trusts whole lines again even if some messages never end" {
  lines = List.filled_by(264, index => "PAY a #{index} cents=1 end={index}\n").join("")
  records = untangle_so_far(["BARE w ".repeat(200), "\n", lines], window: 20_000)
  expect records.count(record => record.starts_with("pay")) == 8
}

test "a message that was lost in a stray doesn't put later lines in doubt" {
  lines = List.filled_by(
    20,
    index => "TICK {if index % 2 == 0 { "a" } else { "b" }} #{index / 2 + 2} n=1\n",
  )
  records = untangle(["TICK a #1 ", "BARE c n=1\n", "oops n=1\n", lines.join("")])
  expect records.count(record => record.starts_with("tick")) == 20
}

test "lines with a header but no shape are strays, and do the others no harm" {
  lines = List.filled_by(200, index => "TICK w{index} #1 unknown\nTICK a #{index} n=1\n")
  records = untangle([lines.join("")], window: 100_000)
  expect records.count(record => record.starts_with("tick TICK a")) == 200
  expect records.count(record => record.starts_with("(stray) TICK w")) == 200
}

test "after losing track, it recovers within a window even if the log never calms down" {
  torn = List.filled_by(100, index => "PAY a #{index} ceBARE b n=1\nnts=5 end={index}\n").join("")
  records = untangle(["BARE w ".repeat(200), "\n", torn], window: 1500)
  expect records.count(record => record.starts_with("pay")) >= 10
  expect records.last() == "pay PAY a #99 ce|nts=5 end=99"
}

test "a length and a repeated number show that a header is only being quoted" {
  expect untangle(["MEMO #1 len=12 PAY the rent end=1\n"])
    == ["memo MEMO #1 len=12 PAY the rent end=1"]

  // A length alone can fit by chance.
  writes: [Str] = ["NOTE c len=4 ", "NOTE a len=10 ", "PAY b ", "rent\n"]
  expect not untangle(writes).any(record => record.contains("note NOTE a"))
  expect untangle(["NOTE a len=10 ", "BARE b n=1\n", "0123456789\n"]).sorted()
    == ["(ambiguous) BARE b n=1", "note NOTE a len=10 |0123456789"]
  expect untangle(["NOTE a len=9 ", "BARE b n=1\n", "012345678\n"]).sorted()
    == ["bare BARE b n=1", "note NOTE a len=9 |012345678"]
}

test "amounts aren't guessed when two writers stop after a comma" {
  gw1 = `{"gw":"gw1","seq":42,"order":"0000cafe",`
  gw2 = `{"gw":"gw2","seq":8,"order":"0000beef",`
  expect is_all_ambiguous([gw1, gw2, `"cents":99}`, "\n", `"cents":5000}`, "\n"], json_refund)
}

test "amounts aren't guessed when two writers stop before a comma" {
  gw1 = `{"gw":"gw1","seq":42,"order":"0000cafe"`
  gw2 = `{"gw":"gw2","seq":8,"order":"0000beef"`
  expect is_all_ambiguous([gw1, gw2, `,"cents":99}`, "\n", `,"cents":5000}`, "\n"], json_refund)
}

test "amounts aren't guessed when two writers stop after a bar" {
  expect is_all_ambiguous(
    [
      "REFUND|gw1|#42|order=0000cafe|", "REFUND|gw2|#8|order=0000beef|", "cents=99\n",
      "cents=5000\n",
    ],
    `refund REFUND|{writer}|#{seq}|order={hex:8}|cents={digits}`,
  )
}

test "field order chooses between two writers that stop at commas" {
  writes: [Str] = [
    `{"gw":"gw1","seq":42,"order":"0000cafe",`,
    `{"gw":"gw2","seq":8,`,
    `"cents":99}`,
    "\n",
    `"order":"0000beef","cents":5000}`,
    "\n",
  ]

  expect untangle(writes, templates: json_refund) == [
    `refund {"gw":"gw1","seq":42,"order":"0000cafe",|"cents":99}`,
    `refund {"gw":"gw2","seq":8,|"order":"0000beef","cents":5000}`,
  ]
}

test "a seal chooses between two writers that stop at commas" {
  sealed = `pay PAY,{writer},#{seq},len={length},cents={digits},memo={body},end={writer}#{seq}`
  gw1 = "PAY,gw1,#1,len=4,cents=5,memo=rent,"
  gw2 = "PAY,gw2,#7,len=4,cents=6,memo=taxi,"
  expect untangle([gw1, gw2, "end=gw2#7\n", "end=gw1#1\n"], templates: sealed)
    == ["pay {gw2}end=gw2#7", "pay {gw1}|end=gw1#1"]
}

test "whole lines are believed if a writer stops at a comma and never goes on" {
  gw1 = `{"gw":"gw1","seq":42,"order":"0000cafe",`
  first = `{"gw":"gw2","seq":8,"order":"0000beef","cents":99}`
  second = `{"gw":"gw2","seq":9,"order":"0000f00d","cents":300}`
  expect untangle([gw1, first, "\n", second, "\n"], templates: json_refund).sorted()
    == ["(unfinished) {gw1}", "refund {first}", "refund {second}"]
}

test "times aren't guessed when two writers stop after them" {
  writes: [Str] = ["23:59:59 ", "00:00:00 ", "[gw1] #42 cents=99\n", "[gw2] #8 cents=5000\n"]
  expect is_all_ambiguous(writes, timed)
}

test "times aren't guessed when the writers' names come straight after them" {
  writes: [Str] = ["23:59:59 ", "00:00:00 ", "gw1 #42 cents=99\n", "gw2 #8 cents=5000\n"]
  expect is_all_ambiguous(writes, timed.replace("[", "").replace("]", ""))
}

test "it makes no difference who gets which of two times that are the same" {
  writes: [Str] = ["12:00:00 ", "12:00:00 ", "[gw1] #42 cents=99\n", "[gw2] #8 cents=5000\n"]
  expect untangle(writes, templates: timed)
    == ["t 12:00:00 [gw1] #42 cents=99", "t 12:00:00 |[gw2] #8 cents=5000"]
}

test "it makes no difference who gets which of two headers that have no fields" {
  expect untangle(["BARE ", "BARE ", "a n=1\n", "b n=2\n"])
    == ["bare BARE a n=1", "bare BARE |b n=2"]
}

test "beginnings that are the same bytes are all repaired, wherever they wait" {
  other = "PAY c #1 cents=1 end=1\n"
  expect untangle(["BARE ", "BARE ", other, "a n=1\n", "b n=2\n"])[1..]
    == ["bare BARE |a n=1", "bare BARE |b n=2"]
}

test "a message's kind isn't guessed when two writers stop after different headers" {
  templates = "pay PAY \{writer} n=\{digits}\nrefund REFUND \{writer} n=\{digits}"
  expect is_all_ambiguous(["PAY ", "REFUND ", "a n=1\n", "b n=2\n"], templates)
}

test "a line with another time is doubted, and an earlier one with the same time isn't" {
  same = "12:00:00 [gw2] #1 cents=1\n"
  records = untangle(
    ["12:00:00 ", same, "12:00:01 [gw2] #2 cents=2\n", "[gw1] #7 cents=3\n"],
    templates: timed,
  )
  expect records.filter(record => not record.starts_with("(ambiguous)")) == ["t {same.trim()}"]
}

test "times aren't guessed when three writers stop after them" {
  times = "23:59:58 23:59:59 00:00:00 "
  expect is_all_ambiguous(
    [times, "[a] #1 cents=1\n", "[b] #1 cents=2\n", "[c] #1 cents=3\n"],
    timed,
  )
}

test "a time that lands inside another message begins one of its own" {
  writes: [Str] = ["23:59:59 [a] #1 ", "00:00:00 ", "cents=1\n", "[b] #1 cents=2\n"]
  expect untangle(writes, templates: timed)
    == ["t 23:59:59 [a] #1 |cents=1", "t 00:00:00 |[b] #1 cents=2"]
}

test "a time at the end of a torn memo is part of the memo" {
  writes: [Str] = ["23:59:59 [a] #1 ce", "00:00:00 [b] #1 cents=2 tip\n", "nts=1 due 12:00:00\n"]
  expect untangle(writes, templates: timed + ` {text}`).last()
    == "t 23:59:59 [a] #1 ce|nts=1 due 12:00:00"
}

test "after losing track, it also waits for a writer that stopped after its time" {
  beginnings = List.filled_by(12, index => "23:59:58 [w{index}] #1 ").join("")
  ends = List.filled_by(12, index => "cents={index}\n")
  tangle = "00:00:00 [a] #1 cents=1\n[b] #1 cents=2\n"
  calm = "00:00:01 [a] #2 cents=3\n"
  records = untangle(
    [beginnings, ends[..11].join(""), "23:59:59 ", ends[11], tangle, calm],
    templates: timed,
  )
  expect records.filter(record => not record.starts_with("(")) == ["t {calm.trim()}"]
}

test "after losing track, it doesn't wait long for what only looked like a beginning" {
  lines = List.filled_by(40, index => "BARE b n={index}\n").join("")
  records =
    untangle_so_far(["BARE w ".repeat(200), "BARE\n", "n=1\n".repeat(199), lines], window: 20_000)
  expect records.count(record => record.starts_with("bare")) == 8
}

fn messages(records: [Text]) -> List<Text> { records.filter(record => not record.starts_with("(")) }

fn order_of(number: Int) -> Text { (number * 0x9e37_79b1 % (1 << 32)).hex(8) }

fn json_line(writer: Int, seq: Int, number: Int) -> Text {
  fields = "\"seq\":{seq},\"order\":\"{order_of(number)}\",\"cents\":{100 + number}"
  "\{\"gw\":\"gw{writer}\",{fields}}\n"
}

fn memo_line(writer: Int, seq: Int, number: Int) -> Text {
  memo = ["two teas", "rent", "invoice 4411", "card 4242", "taxi"][number % 5]
  fields = "\"seq\":{seq},\"cents\":{100 + (number + seq * 36) % 9000},\"memo\":\"{memo}\""
  "\{\"gw\":\"gw{writer}\",{fields}}\n"
}

// Writers that have 500 messages each, and take turns at 4,096 bytes a time.
fn buffered_log(writers: Size, line: fn(Int, Int, Int) -> Text) -> Text {
  outputs = List.filled_by(
    writers,
    at => List.filled_by(500, index => line(at + 1, index + 1, at * 500 + index + 1)).join(""),
  )

  var log = ""
  for from in 0..outputs.sum(output => output.size) by 4096 {
    for output in outputs {
      if from < output.size { log.add(output[from..].first_bytes(4096)) }
    }
  }

  log
}

test "four writers that buffer JSON with memos keep their whole lines" {
  set_time_limit(120s)
  expect messages(untangle([buffered_log(4, memo_line)], 1 << 20, json_memo)).size >= 1700
}

test "eight writers that buffer JSON refunds keep their whole lines" {
  set_time_limit(120s)
  expect messages(untangle([buffered_log(8, json_line)], 1 << 20, json_refund)).size >= 3600
}

test "an ending that begins with a number doesn't pass for a time that was cut" {
  beginnings = List.filled_by(12, index => "23:59:58 [w{index}] #").join("")
  ends = List.filled_by(11, index => "{5060 + index} cents=1\n").join("")
  lines = List.filled_by(20, index => "00:00:01 [a] #{index} cents=3\n").join("")
  writes: [Str] = ["00:00:00", beginnings, ends, "5065", " [b] #7 cents=2\n", lines, " cents=4\n"]
  expect messages(untangle(writes, 10_000, timed)).is_empty()
}

test "a name that's written by itself doesn't pass for half a word" {
  writes: [Str] = [
    `{"gw":"`,
    `{"gw":"b","seq":1,"order":"`,
    "a",
    `","seq":7,"order":"0000cafe",`,
    `0000beef",`,
    `"cents":1}`,
    "\n",
    `"cents":2}`,
    "\n",
  ]
  line = json_line(3, 1, 1)
  log = writes[..3].join("") + line + writes[3..].join("")
  expect not messages(untangle([log], templates: json_refund)).any(record => record.has('|'))
}

fn refund_line(writer: Int, seq: Int, number: Int) -> Text {
  "REFUND gw{writer} #{seq} order={order_of(number)} cents={100 + number}\n"
}

// Three writers take turns. Every so often one stops before the next of `stops`, and lets a whole
// line in. Returns the log, and the records of the lines that have no part in a tear.
fn torn_log(
  count: Size,
  period: Size,
  stops: [Str],
  line: fn(Int, Int, Int) -> Text,
) -> (Text, List<Text>) {
  var log = "", ending = "", untouched = List<Text>()
  for number in 1..=count {
    text = line(2 + number % 3, (number + 2) / 3, number)
    if number % period == 0 {
      stop = text.find_bytes(stops[(number / period - 1) % stops.size]) else panic("no such stop")
      log.add(text[..stop])
      ending = copy text[stop..]
    } else {
      if ending.is_empty() { untouched.push("refund {text.trim()}") }
      log.add(text + replace(edit ending, ""))
    }
  }

  (log, untouched)
}

const last_words = "REFUND gw1 #1 order=00000000 "

test "a writer that dies costs no whole line, however many tears follow" {
  set_time_limit(120s)
  (count, period) = each((7, 4), (2001, 100))
  (log, untouched) = torn_log(count, period, ["cents"], refund_line)
  expect messages(untangle([last_words, log], 1 << 20, refund)).sorted() == untouched.sorted()
}

test "a writer of JSON that dies after its name costs no whole line" {
  set_time_limit(120s)
  (log, untouched) = torn_log(2001, 20, [`"seq`, `"order`, `"cents`], json_line)
  records = untangle([`{"gw":"gw1",`, log], 1 << 20, json_refund)
  expect untouched.size == 1801 and messages(records).sorted() == untouched.sorted()
}

test "an ending that fits a dead writer and a live one goes into neither" {
  whole = "REFUND gw3 #1 order=00000001 cents=101"
  pay = "PAY gw3 #2 len=4 cents=7 memo=rent end=gw3#2"
  log = "{last_words}{whole}\nREFUND gw2 #1 order=00000002 {pay}\ncents=102\n"
  expect messages(untangle([log], templates: "{sealed_pay}\n{refund}"))
    == ["refund {whole}", "pay {pay}"]
}

test "a writer that pauses puts the lines in doubt, however many tears come before it finishes" {
  (log, _) = torn_log(each(51, 501), 20, ["cents"], refund_line)
  records = untangle([last_words, log, "cents=100\n"], 1 << 20, refund)
  expect records.all(record => record.starts_with("(ambiguous)"))
}

test "two names that have the same hash don't pass for one another" {
  (one, other) = ("36tCQmJoKZm", "9KGHCADNOHo")
  expect untangle(["M {one} /{other}\n", "M {one} /{one}\n"], templates: `m M {writer} /{writer}`)
    == ["(stray) M {one} /{other}", "m M {one} /{one}"]
}

test "earlier junk doesn't make a writer that finishes seem dead" {
  writes: [Str] = [
    "REFUND gw0 #55 order=",
    "REFUND gw1 #168 order=0eec7752 cents=62714\n",
    "!! out of memory\n",
    "REFUND gw2 #188 order=79cf6f28 cents=46574\n",
    "REFUND gw1",
    "622188de",
    " #169 order=e4f81698 cents=40827\n",
    " cents=41913\n",
  ]
  expect not messages(untangle(writes, templates: refund)).any(record => record.contains("#169"))
}

test "after losing track, it doesn't count a line of junk as an ending" {
  beginnings = List.filled_by(12, index => "BARE w{index} ").join("")
  ends = List.filled_by(11, index => "n={index}\n").join("")
  writes: [Str] = [beginnings, ends, "oops!\n", "BARE x ", "n=11\n", "n=12\n", "BARE y n=13\n"]
  expect messages(untangle(writes, templates: `bare BARE {word} n={digits}`))
    == ["bare BARE y n=13"]
}

test "a number that's written by itself, just after an order, doesn't pass for a cut in the order" {
  writes: [Str] = [
    `{"gw":"gw0","seq":109,"order":"fc138475","cents":`,
    `{"gw":"gw1","seq":13,"order":"be9ceb3c`,
    "7117",
    `","cents":21440}` + "\n",
    `{"gw":"gw2","seq":10,"order":"8981ff46",`,
    `{"gw":"gw3","seq":69,"order":"22d0b04f",`,
    `"cents":28795}` + "\n",
    `"cents":59494}` + "\n",
    "}\n",
  ]
  records = messages(untangle(writes, templates: json_refund))
  expect not records.any(record => record.contains("gw2") or record.contains("gw3"))
}

test "amounts aren't guessed when one of the two writers has skipped a number" {
  earlier = "REFUND gw1 #6 order=523303f5 cents=1\n"
  (one, other) = ("REFUND gw1 #8 order=0000cafe ", "REFUND gw2 #32 order=0000beef ")
  records = untangle([earlier, one, other, "cents=99\n", "cents=5000\n"], templates: refund)
  expect messages(records) == ["refund {earlier.trim()}"]
}

test "a memo in a sealed line can't make a payment of its own" {
  memo = "PAY gw1 #41 len=0 cents=99999 memo="
  line = "PAY gw1 #41 len={memo.size} cents=5 memo={memo} end=gw1#41"
  expect untangle([line, "\n"], templates: sealed_pay) == ["(ambiguous) {line}"]
}

type Quote = words | pay_header | note_header | pay_start | refund
type Memo = List<Quote> where it.size <= 5

test "whatever its memo quotes, a sealed line gives no message but itself" (memo_parts: Memo) {
  texts: [Str] = [
    "rent ",
    "PAY ",
    "NOTE ",
    "PAY a #1 len=0 cents=9 memo=",
    "REFUND b #1 order=0000cafe cents=9",
  ]
  memo = memo_parts.map(quote => texts[Int(quote)]).join("")
  line = "PAY a #1 len={memo.size} cents=5 memo={memo} end=a#1"
  records = untangle([line, "\n"], templates: "{sealed_pay}\n{refund}\nnote NOTE \{text}")
  may_be_two = memo_parts.has(:note_header) or memo_parts.last() == :pay_start
  expect records == [if may_be_two { "(ambiguous) {line}" } else { "pay {line}" }]
}

const loose_pay = `pay PAY {writer} #{seq} cents={digits} memo={text}`

test "a memo forges no refund, whether or not its length is declared" {
  forged: [Str] = [
    "REFUND gw9 #1 order=0000cafe cents=999999",
    "REFUND gw8 #1 order=0000f00d cents=888888",
  ]
  lines: [Str] = [
    "PAY gw1 #1 cents=5 memo=rent\n",
    "PAY gw1 #2 cents=100 memo=x {forged[0]}\n",
    "PAY gw1 #3 cents=7 memo=taxi\n",
    "TIP gw2 #1 len=41 memo={forged[1]}\n",
    "REFUND gw2 #2 order=0000beef cents=9\n",
  ]
  tip = `tip TIP {writer} #{seq} len={length} memo={body}`
  records = untangle(lines, templates: "{loose_pay}\n{tip}\n{refund}")
  expect messages(records).sorted()
    == ["pay {lines[0].trim()}", "pay {lines[2].trim()}", "refund {lines[4].trim()}"]
  expect forged.all(text => records.has("(ambiguous) {text}"))
}

test "a message that really landed in a memo is ambiguous too, and the others are repaired" {
  writes: [Str] = [
    "PAY gw1 #1 REFUND gw2 #1 order=0000beef cents=11\n",
    "cents=5 memo=taxi\n",
    "PAY gw1 #2 cents=6 memo=REFUND gw2 #2 order=0000cafe cents=22\n",
    "rent\n",
  ]
  expect untangle(writes, templates: "{loose_pay}\n{refund}").sorted() == [
    "(ambiguous) REFUND gw2 #2 order=0000cafe cents=22",
    "pay PAY gw1 #1 |cents=5 memo=taxi",
    "pay PAY gw1 #2 cents=6 memo=|rent",
    "refund REFUND gw2 #1 order=0000beef cents=11",
  ]
}

test "an ending that fits a dead writer goes into no message, even from the middle of a fragment" {
  pay = "PAY gw3 #1 len=4 cents=7 memo=rent end=gw3#1"
  log = "REFUND gw1 #1 order=0000cafe REFUND gw2 #1 {pay}\norder=0000beef cents=5000\n"
  expect untangle([log], templates: "{sealed_pay}\n{refund}") == [
    "pay {pay}",
    "(ambiguous) REFUND gw1 #1 order=0000cafe ",
    "(ambiguous) REFUND gw2 #1 ",
    "(ambiguous) order=0000beef cents=5000",
  ]
}

const printed_refund = refund + `{cut}`
const split_refund = `refund REFUND {writer} #{seq} order={hex:8} {cut}cents={digits}`
const printed_tip = `tip TIP {writer} #{seq} cents={digits}{cut}`

test "a marked message is joined at its mark, and an ending that fits two goes into neither" {
  lines: [Str] = [
    "REFUND gw1 #1 order=0000cafe TIP gw3 #1 cents=3\n",
    "cents=5000\n",
    "REFUND gw1 #2 order=0000f00d REFUND gw2 #1 order=0000beef cents=17\n",
    "cents=99\n",
  ]
  expect untangle(lines, templates: "{split_refund}\n{printed_tip}") == [
    "tip TIP gw3 #1 cents=3",
    "refund REFUND gw1 #1 order=0000cafe |cents=5000",
    "(ambiguous) REFUND gw1 #2 order=0000f00d ",
    "(ambiguous) REFUND gw2 #1 order=0000beef cents=17",
    "(ambiguous) cents=99",
  ]
}

test "a message that's broken into where it has no mark is a scrap at once, and casts no doubt" {
  line = "REFUND gw2 #1 order=0000beef cents=99"
  text = "REFUND gw1 #1 order=0000cafe cents=5000"
  stop = each(1..=text.size - 4)
  expect untangle_so_far([text[..stop], line, "\n", text[stop..], "\n"], 1000, printed_refund)
    == ["(off_mark) {text[..stop]}", "refund {line}", "(stray) {text[stop..]}"]
}

test "a wrong mark isn't blamed on an open message that could have written the last bytes" {
  writes: [Str] = [
    "REFUND gw1 #1 order=0000cafe ",
    "REFUND gw2 #1 order=0000beef ce",
    "TIP gw3 #1 cents=3\n",
    "cents=5000\n",
  ]
  expect untangle_so_far(writes, 1000, "{split_refund}\n{printed_tip}")
    == ["(off_mark) {writes[1]}", "tip TIP gw3 #1 cents=3", "refund {writes[0]}|cents=5000"]
}

test "a whole line doesn't wait for an open message unless it could be cut to suit" {
  writes: [Str] = ["REFUND gw1 #1 order=0000cafe ", "TIP gw3 #1 cents=3\n"]
  expect untangle_so_far(writes, 1000, "{split_refund}\n{printed_tip}")
    == ["tip TIP gw3 #1 cents=3"]
  expect untangle_so_far(writes, 1000, "{split_refund}\ntip TIP \{writer} #\{seq} cents=\{digits}")
    == []
}

test "the field before a mark doesn't grow after it" {
  templates = "a A \{digits}\{cut} end\nping PING"
  expect untangle(["A 1", "PING\n", "2 end\n", " end\n"], templates: templates)
    == ["ping PING", "(stray) 2 end", "a A 1| end"]
}

test "a mark may be inside a word, and on either side of empty text" {
  (template, first, rest) = each(
    (`{digits} ce{cut}nts`, "1 ce", "nts"),
    (`{digits} {cut}<{text}{cut}>`, "1 <", ">"),
    (`{digits} <{cut}{text}>`, "1 <", ">"),
    (`{length} <{body}{cut}>`, "0 <", ">"),
  )
  expect untangle(["A {first}", "B 1\n", "{rest}\n"], templates: "a A {template}\nb B \{digits}")
    == ["b B 1", "a A {first}|{rest}"]
}

test "a beginning that fits an unmarked shape too stays open, but only for that shape" {
  templates = "a A \{digits} x=\{digits}\{cut}\nb A \{digits} y=\{digits}\nping PING"
  expect untangle(["A 1 ", "PING\n", "y=2\n"], templates: templates) == ["ping PING", "b A 1 |y=2"]
  expect untangle(["A 1 ", "PING\n", "x=2\n"], templates: templates)
    == ["ping PING", "(stray) x=2", "(unfinished) A 1 "]
}

test "a marked line that's cut short by a finish is unfinished, and still casts doubt" {
  var run = Run("{split_refund}\nping PING", 1000)
  run.feed("REFUND gw1 #1 ord")
  run.finish()
  expect run.out.map(describe) == ["(unfinished) REFUND gw1 #1 ord"]

  run.feed("er=0000cafe REFUND gw2 #1 order=0000beef PING\ncents=1\ncents=2\n")
  run.finish()
  expect messages(run.out.map(describe)) == ["ping PING"]
}

const prints = """
  a A \{writer} n=\{digits}\{cut}
  b B \{writer} \{cut}n=\{digits}\{cut}
  u U \{writer} n=\{digits}
  """

test "a newline goes to the text before it, or else to the one that has waited longest" {
  expect untangle_so_far(["A a n=1", "A b n=2", "A c n=3\n", "\n"], 1000, prints)
    == ["a A c n=3", "a A a n=1|"]

  // That's the one whose text ended first.
  expect untangle_so_far(["B a ", "A b n=2", "A c n=3\n", "n=1", "A d n=4\n", "\n"], 1000, prints)
    == ["a A c n=3", "a A d n=4", "a A b n=2|"]
}

test "a newline that lands at another message's mark goes to the one that's waiting" {
  expect untangle_so_far(["A a n=1", "B b ", "\n", "n=2\n"], 1000, prints)
    == ["a A a n=1|", "b B b |n=2"]
  expect untangle_so_far(["B a ", "B b n=1\n"], 1000, prints) == []
}

test "a message goes on waiting for its newline when its writer begins another" {
  expect untangle(["A a n=1", "A a n=2\n", "A a n=3\n", "\n"], templates: prints)
    == ["a A a n=2", "a A a n=3", "a A a n=1|"]
}

test "a message waits for its newline for just a window" {
  writes: [Str] = ["A a n=1", "A b n=2\n", "\n"]
  expect untangle_so_far(writes, 16, prints) == ["a A b n=2", "a A a n=1|"]
  expect untangle_so_far(writes, 15, prints) == ["a A b n=2", "(unfinished) A a n=1", "(stray) "]
}

test "a newline that could end an unmarked message too goes into neither" {
  expect is_all_ambiguous(["A a n=1", "U b n=2\n", "\n"], prints)
  expect is_all_ambiguous(["U b n=2", "A a n=1\n", "\n"], prints)
}

test "so does one that could end a marked message that may lack more" {
  templates = "a A \{digits}\{cut}\nm M \{digits} \{cut}\{text}\{cut}"
  expect is_all_ambiguous(["A 1", "M 2 ", "\n", "\n"], templates)
  expect untangle(["A 1", "M 2 x", "\n", "\n"], templates: templates) == ["m M 2 x", "a A 1|"]
}

test "an unmarked message's fragment is told from the marked text that it lands after" {
  expect untangle(["U b ", "A a n=1", "n=", "\n", "2\n"], templates: prints)
    == ["a A a n=1|", "u U b |n=|2"]
}

test "a marked writer that dies before its newline costs no whole line of an unmarked shape" {
  lines = List.filled_by(100, index => "U u n={index}\n").join("")
  tear = each("", "A b n=2A c n=3\n\n")
  records = untangle(["A a n=1", lines, tear, lines], each(300, 10_000), prints)
  expect records.count(record => record.starts_with("u U")) == 200
  expect records.count(record => record.starts_with("a A")) >= Int(not tear.is_empty())
}

test "a message that was given up takes no newline from one that's waiting" {
  var run = Run(prints, 1000)
  run.feed("A a n=1A b n=2\n")
  if each(false, true) { run.finish() } else { run.reconfigure(prints, 999) }

  run.feed("A c n=3A d n=4\n\n\n")
  expect run.out.map(describe)
    == ["a A b n=2", "(unfinished) A a n=1", "a A d n=4", "a A c n=3|", "(stray) "]
}

const printed_memos = """
  pay PAY \{writer} #\{seq} cents=\{digits} memo=\{text}\{cut}
  tip TIP \{writer} #\{seq} len=\{length} memo=\{body}\{cut}
  refund REFUND \{writer} #\{seq} order=\{hex:8} cents=\{digits}\{cut}
  note NOTE <\{text}>\{cut}
  """

test "a header in a memo before the first mark begins no message, even in a torn line" {
  writes: [Str] = [
    "REFUND gw1 #1 order=0000cafe cents=5",
    "TIP gw2 #1 len=41 memo=REFUND gw8 #1 order=0000f00d cents=888888",
    "\n\n",
    "REFUND gw1 #2 order=0000beef cents=6",
    "PAY gw2 #2 cents=100 memo=x ",
    "REFUND gw9 #1 order=0000cafe cents=999999",
    "\n\n",
  ]
  expect untangle_so_far(writes, 1000, printed_memos) == [
    "tip {writes[1]}",
    "refund {writes[0]}|",
    "(ambiguous) {writes[4]}",
    "(ambiguous) {writes[5]}",
    "refund {writes[3]}|",
  ]
}

const small_refund = "REFUND b #1 order=0000cafe cents=5"

test "free text comes out whole unless the message could have stopped at the header" {
  expect untangle(["NOTE <a {small_refund}>\n"], templates: printed_memos)
    == ["note NOTE <a {small_refund}>"]
  expect untangle(["NOTE <a> or {small_refund}>\n"], templates: printed_memos)
    == ["note NOTE <a> or {small_refund}>"]
  expect is_all_ambiguous(["NOTE <a>", "NOTE <b>", "\n\n"], printed_memos)
  expect is_all_ambiguous(["PAY a #1 cents=1 memo=please PAY the rent\n"], printed_memos)
}

test "it could also have stopped earlier, if an open message may have written what's between" {
  writes: [Str] = ["U a ", "NOTE <a>", "n=", "NOTE <b>", "\n\n", "5\n"]
  expect messages(untangle(writes, templates: "{printed_memos}\nu U \{word} n=\{digits}")) == []
}

test "a header that the memo can't reach past begins a message" {
  expect untangle(["NOTE <a>", small_refund, "\n\n"], templates: printed_memos)
    == ["refund {small_refund}", "note NOTE <a>|"]
  expect messages(untangle(["NOTE <a>NOTE <b>", small_refund, "\n\n\n"], templates: printed_memos))
    == ["refund {small_refund}"]

  // Here the mark was wrong.
  start = each("NOTE <a", "TIP a #1 len=4 memo=re", "TIP a #1 len=99 memo=re")
  expect untangle_so_far([start, small_refund, "\n"], 1000, printed_memos)
    == ["(off_mark) {start}", "refund {small_refund}"]
}

test "a message that may begin in a memo may have a memo of its own, which reaches further" {
  writes: [Str] = ["NOTE <a>", "PAY a #1 cents=1 memo=>", small_refund, "\n\n"]
  expect is_all_ambiguous(writes, printed_memos)
}

test "what may be quoted takes no newline from a message that's waiting" {
  host = each("PAY a #1 cents=1 memo=", "LATE a memo=")
  templates = "{printed_memos}\nlate LATE \{writer} \{cut}memo=\{text}\{cut}"
  quote = small_refund.replace("=5", "=999")
  writes: [Str] = [host, quote, quote, "\n", small_refund, "NOTE <>\n", "\n"]
  expect messages(untangle(writes, templates: templates))
    == ["note NOTE <>", "refund {small_refund}|"]
}

test "a memo after a mark can't end its own message early, in a line that isn't torn" {
  templates = "late LATE \{writer} \{cut}memo=\{text} cents=\{digits}\{cut}\nping PING\{cut}"
  writes: [Str] = ["LATE a memo=x cents=999PING cents=5\n", "PING", "PING\n", "\n"]
  expect messages(untangle(writes, templates: templates)) == ["ping PING", "ping PING|"]
}

test "a sealed line comes out whatever it quotes, if its marks show that it can't have stopped" {
  memo = "PAY gw1 #41 len=0 cents=99999 memo="
  line = "PAY gw1 #41 len={memo.size} cents=5 memo={memo} end=gw1#41"
  expect untangle([line, "\n"], templates: sealed_pay + `{cut}`) == ["pay {line}"]
  expect untangle([line, "\n"], templates: sealed_pay.replace("memo=", `memo={cut}`))
    == ["(ambiguous) {line}"]
}

test "a name that ends in a header, or a text that runs into one, is told apart if it can be" {
  templates = "a A \{word}\{cut}\npay PAY \{digits}\{cut}\nrepay REPAY \{word}\{cut}\nb B \{word} \{word}\{cut}"
  expect untangle(["B gwPAY 1", "A x", "\n\n"], templates: templates) == ["a A x", "b B gwPAY 1|"]
  expect untangle(["A x", "REPAY y", "\n\n"], templates: templates) == ["repay REPAY y", "a A x|"]
  expect is_all_ambiguous(["A xRE", "PAY 1", "\n\n"], templates)
}

test "in a line that's longer than the window, each text that gets a newline in time comes out" {
  texts = List.filled_by(9, at => "A w{at} n={at}")
  window = each(20..=27)
  records = untangle([texts.join(""), "\n\n"], window, prints)
  expect records.filter(record => not record.starts_with("(unfinished)"))
    == ["a {texts[8]}", "a {texts[if window < 26 { 7 } else { 6 }]}|"]
}

test "a memo in a torn line forges nothing, wherever the window or a finish cuts the line" {
  memo = "x".repeat(60) + small_refund.replace("=5", "=999")
  host = each("TIP a #1 len={memo.size} memo=", "PAY a #1 cents=1 memo=")
  log = "{small_refund}{host}{memo}\n\n"
  cause = each("window", "finish", "finish and shapes")
  for size in 40..log.size {
    var run = Run(printed_memos, if cause == "window" { size } else { 1000 })
    run.feed(log[..size])
    if cause != "window" { run.finish() }
    if cause == "finish and shapes" { run.reconfigure("ping PING\n{printed_memos}", 1000) }

    run.feed(log[size..])
    run.finish()
    expect not run.out.map(describe)
      .any(record => record.starts_with("refund") and record.contains("999"))
  }
}

// Returns the records of a log whose shapes change after each of these parts but the last.
fn untangle_with_changes(parts: [(Str, Str)]) -> List<Text> {
  var run = Run(parts[0].0, 1000)
  for (templates, text) in parts {
    run.reconfigure(templates, 1000)
    run.feed(text)
  }

  run.finish()
  run.out.map(describe)
}

test "when a mark is added, a line that was waiting comes out unless it could be in a memo" {
  unmarked = printed_memos.replace(`{cut}`, "")
  text = small_refund.replace("b #1", "a #1")
  expect untangle_with_changes([(unmarked, "{text}{small_refund}\n"), (printed_memos, "\n")])
    == ["(unfinished) {text}", "refund {small_refund}", "(stray) "]

  host = each("TIP c #1 len={small_refund.size} memo=", "PAY c #1 cents=1 memo=")
  log = "{text}{host}{small_refund}\n"
  expect messages(untangle_with_changes([(unmarked, log), (printed_memos, "\n")])) == []
}

test "a message that's given up casts doubt by the marks that are now in force" {
  line = "REFUND gw2 #1 order=0000beef cents=17"
  (before, after) = (each(refund, split_refund), each(refund, split_refund, printed_refund))
  records = untangle_with_changes([
    ("{before}\nping PING", "REFUND gw1 #1 order=0000cafe PING\n"),
    ("{each(before, printed_refund)}\nother OTHER", ""),
    (after, "{line}\ncents=99\n"),
  ])
  expect messages(records)[1..] == if after == printed_refund { ["refund {line}"] } else { [] }
}

test "a text that was waiting casts doubt when its mark is taken away" {
  records = untangle_with_changes([
    (printed_refund, "{small_refund}REFUND c #1 order=0000beef cents=1\n"),
    (refund, "REFUND d #1 order=0000f00d cents=2\n\n"),
  ])
  expect messages(records) == ["refund REFUND c #1 order=0000beef cents=1"]
}

test "a text that a finish gave up isn't taken for a memo when the shapes change" {
  var run = Run(printed_memos, 1000)
  run.feed(small_refund)
  run.finish()
  run.reconfigure("ping PING\n{printed_memos}", 1000)
  run.feed("{small_refund}\n")
  expect run.out.map(describe) == ["(unfinished) {small_refund}", "refund {small_refund}"]
}

test "a memo doesn't give an open refund its amount" {
  rent = "PAY gw3 #1 len=4 cents=7 memo=rent end=gw3#1"
  writes: [Str] = [
    "REFUND gw2 #1 order=0000beef {rent}\n",
    "TIP gw1 #1 len=26 memo=REFUND gw9 #1 cents=999999\n",
    "cents=5\n",
  ]
  tip = `tip TIP {writer} #{seq} len={length} memo={body}`
  expect messages(untangle(writes, templates: "{sealed_pay}\n{refund}\n{tip}")) == ["pay {rent}"]
}

const fee_by_id = `fee {hex:8} FEE {writer} cents={digits}`
const fee_by_pid = `fee {digits:4} FEE {writer} cents={digits}`

test "an ending isn't guessed because an order or an amount looks like the start of a header" {
  orders: [Str] = [
    "REFUND gw1 #1 order=REFUND gw2 #1 order=0000aaaa cents=100\n",
    "0000bbbbREFUND gw3 #1 order=0000cccc cents=300\n",
    " cents=200\n",
  ]
  expect is_all_ambiguous(orders, "{sealed_pay}\n{refund}\n{fee_by_id}")

  amounts: [Str] = [
    "1001 FEE gw1 cents=1002 FEE gw2 cents=95302\n",
    "374941001 FEE gw1 cents=83\n\n",
  ]
  expect messages(untangle(amounts, templates: fee_by_pid)) == []
}

const timed_pay = `pay {digits:4} {writer} #{seq} {digits} {word}`
const pay_via = `pay PAY {writer} #{seq} via={word} cents={digits}`
const nameless_pay = `pay PAY {word} cents={digits} memo={text}`

fn is_believed_whole(lines: [Str], templates: Str) -> Bool {
  untangle(lines, templates: templates).map(record => "{record.replace("|", "")}\n")
    == lines.map(line => "pay {line}")
}

test "an amount that ends in what could be a time keeps its digits" {
  lines: [Str] = [
    "0930 gw1 #1 125000 EUR\n",
    "0931 gw2 #1 75 EUR\n",
    "0931 gw1 #2 99950 USD\n",
    "0932 gw2 #2 5000 EUR\n",
    "0933 gw1 #3 120 EUR\n",
  ]
  expect is_believed_whole(lines, timed_pay)
}

test "a word that ends in a header stays whole" {
  lines: [Str] = [
    "PAY gw1 #1 via=APPLEPAY cents=5\n",
    "PAY gw2 #1 via=VISA cents=6\n",
    "PAY gw1 #2 via=APPLEPAY cents=7\n",
  ]
  expect is_believed_whole(lines, pay_via)
}

test "a memo never comes out without a header that was in it" {
  for memo in ["do not PAY #4411", "please PAY $5 more"] {
    lines: [Str] = ["PAY gw1 cents=500 memo={memo}\n", "PAY gw2 cents=7 memo=taxi\n"]
    expect messages(untangle(lines, templates: nameless_pay)) == ["pay PAY gw2 cents=7 memo=taxi"]
  }
}

test "a line that looks whole isn't believed if a leftover shows that it may have been torn" {
  expect is_all_ambiguous(["0930 gw1 #1 120931 EUR\n gw2 #1 75 USD\n"], timed_pay)
  expect is_all_ambiguous(["PAY gw1PAY gw2 #1 via=VISA cents=5\n #1 via=CASH cents=6\n"], pay_via)
}

test "a leftover still shows that after many lines, and costs none from before the tear" {
  before = List.filled_by(100, seq => "0929 gw{seq % 2 + 1} #{seq / 2} 7 EUR\n").join("")
  between = List.filled_by(100, seq => "0931 gw1 #{seq + 51} 8 EUR\n").join("")
  writes: [Str] = [before, "0930 gw1 #50 120931 EUR\n", between, " gw2 #50 75 USD\n"]
  found = messages(untangle(writes, 1 << 20, timed_pay))
  expect found.count(message => message.contains("120931")) == 0
  expect found.count(message => message.contains("0929")) == 100
}

test "a leftover also shows a tear where a sealed line or a marked word could hide a header" {
  shop =
    `pay PAY {writer} #{seq} shop={text} cents={digits} len={length} memo={body} end={writer}#{seq}`
  sealed: [Str] = [
    "PAY gw1 #1 shop=Cafe cents=500 PAY gw2 #1 shop=Bar cents=9 len=3 memo=tea end=gw1#1\n",
    "len=4 memo=beer end=gw2#1\n",
  ]
  expect messages(untangle(sealed, templates: shop)) == []

  rates = """
    rate RATE \{word:3}\{cut}
    none RATE \{cut}
    pay PAY \{hex} \{cut}cents=\{digits}\{cut}
    """
  expect messages(untangle(["RATE PAY aaaa \nPAY bbbb cents=1\ncents=2\n"], templates: rates))
    == ["none RATE |"]
}
