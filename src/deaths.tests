// Writers that die or pause in mid-message.
import ./samples { json_line, json_refund, messages, order_of, refund, sealed_pay, untangle }

fn refund_line(writer: Int, seq: Int, number: Int) -> Text {
  "REFUND gw{writer} #{seq} order={order_of(number)} cents={100 + number}\n"
}

// Three writers take turns. Every so often one stops before the next of `stops`, and lets a whole
// line in. Returns the log, and the records of the lines that have no part in a tear.
fn torn_log(
  count: Size,
  period: Size,
  stops: [Str],
  line: fn(Int, Int, Int) -> Text,
) -> (Text, List<Text>) {
  var log = "", ending = "", untouched = List<Text>()
  for number in 1..=count {
    text = line(2 + number % 3, (number + 2) / 3, number)
    if number % period == 0 {
      stop = text.find_bytes(stops[(number / period - 1) % stops.size]) else panic("no such stop")
      log.add(text[..stop])
      ending = copy text[stop..]
    } else {
      if ending.is_empty() { untouched.push("refund {text.trim()}") }
      log.add(text + replace(edit ending, ""))
    }
  }

  (log, untouched)
}

const last_words = "REFUND gw1 #1 order=00000000 "

test "a writer that dies costs only its own message" {
  window = each(100, 10_000)
  lines = List.filled_by(40, index => "BARE b{index} n={index}\n")
  records = untangle(["BARE a ", lines.join("")], window)
  expect records.count(record => record.starts_with("bare")) == 40
  expect records.has("(unfinished) BARE a ") and records.size == 41
}

test "a writer that dies just before a number isn't given the digits of whole lines" {
  expect untangle(["BARE a n=", "BARE b n=12\n"]) == ["(unfinished) BARE a n=", "bare BARE b n=12"]
}

test "a writer that dies costs only its own message, however many lines follow" {
  lines = List.filled_by(600, index => "BARE b n={index}\n")
  records = untangle(["BARE a ", lines.join("")], window: 100_000)
  expect records.count(record => record.starts_with("bare")) == 600
}

test "whole lines are believed if a writer stops at a comma and never goes on" {
  gw1 = `{"gw":"gw1","seq":42,"order":"0000cafe",`
  first = `{"gw":"gw2","seq":8,"order":"0000beef","cents":99}`
  second = `{"gw":"gw2","seq":9,"order":"0000f00d","cents":300}`
  expect untangle([gw1, first, "\n", second, "\n"], templates: json_refund).sorted()
    == ["(unfinished) {gw1}", "refund {first}", "refund {second}"]
}

test "a writer that restarts has abandoned its open message" {
  expect untangle(["TICK a #9 ", "TICK b #1 n=1\n", "TICK a #1 n=2\n", "TICK b #2 n=3\n"]).sorted()
    == ["(unfinished) TICK a #9 ", "tick TICK a #1 n=2", "tick TICK b #1 n=1", "tick TICK b #2 n=3"]
}

test "a writer that dies costs no whole line, however many tears follow" {
  set_time_limit(120s)
  (count, period) = each((7, 4), (2001, 100))
  (log, untouched) = torn_log(count, period, ["cents"], refund_line)
  expect messages(untangle([last_words, log], 1 << 20, refund)).sorted() == untouched.sorted()
}

test "a writer of JSON that dies after its name costs no whole line" {
  set_time_limit(120s)
  (log, untouched) = torn_log(2001, 20, [`"seq`, `"order`, `"cents`], json_line)
  records = untangle([`{"gw":"gw1",`, log], 1 << 20, json_refund)
  expect untouched.size == 1801 and messages(records).sorted() == untouched.sorted()
}

test "an ending that fits a dead writer and a live one goes into neither" {
  whole = "REFUND gw3 #1 order=00000001 cents=101"
  pay = "PAY gw3 #2 len=4 cents=7 memo=rent end=gw3#2"
  log = "{last_words}{whole}\nREFUND gw2 #1 order=00000002 {pay}\ncents=102\n"
  expect messages(untangle([log], templates: "{sealed_pay}\n{refund}"))
    == ["refund {whole}", "pay {pay}"]
}

test "an ending that fits a dead writer goes into no message, even from the middle of a fragment" {
  pay = "PAY gw3 #1 len=4 cents=7 memo=rent end=gw3#1"
  log = "REFUND gw1 #1 order=0000cafe REFUND gw2 #1 {pay}\norder=0000beef cents=5000\n"
  expect untangle([log], templates: "{sealed_pay}\n{refund}") == [
    "pay {pay}",
    "(ambiguous) REFUND gw1 #1 order=0000cafe ",
    "(ambiguous) REFUND gw2 #1 ",
    "(ambiguous) order=0000beef cents=5000",
  ]
}

test "however long a writer pauses, no line that it could have traded ends with is believed" {
  lines = List.filled_by(600, index => "BARE b n={index}\n")
  records = untangle(["BARE a ", lines.join(""), "n=7\n", "BARE b n=8\n"], window: 100_000)
  expect records.filter(record => not record.starts_with("(ambiguous)")) == ["bare BARE b n=8"]
}

test "a writer that pauses puts the lines in doubt, however many tears come before it finishes" {
  (log, _) = torn_log(each(51, 501), 20, ["cents"], refund_line)
  records = untangle([last_words, log, "cents=100\n"], 1 << 20, refund)
  expect records.all(record => record.starts_with("(ambiguous)"))
}

test "earlier junk doesn't make a writer that finishes seem dead" {
  writes: [Str] = [
    "REFUND gw0 #55 order=",
    "REFUND gw1 #168 order=0eec7752 cents=62714\n",
    "!! out of memory\n",
    "REFUND gw2 #188 order=79cf6f28 cents=46574\n",
    "REFUND gw1",
    "622188de",
    " #169 order=e4f81698 cents=40827\n",
    " cents=41913\n",
  ]
  expect not messages(untangle(writes, templates: refund)).any(record => record.contains("#169"))
}
