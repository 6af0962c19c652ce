// Writers that go on while the follower is made to give up on their messages.
import random
import ./formats { Format, Layout, separators }
import ./runs { Run, messages_of, texts_of }
import ./samples {
  describe, messages, printed_memos, printed_refund, refund, small_refund, split_refund,
}
import ./templates
import ./traffic { Traffic }

const ping = "PING 1\n"
const ping_shape = "ping PING \{digits}\n"

type Change =
  | finish
  | more_shapes
  | fewer_shapes
  | edited_shape
  | there_and_back  // by way of shapes that the open messages don't fit
  | other_window
  | gap

// A follower that's restarted after each change.
type Session { format: Format, window: Size, run: Run }

fn Session.new(format: Format, window: Size = 100_000) -> Session {
  Session { format, window, run: Run(format.template() + ping_shape, window) }
}

fn Session.feed(edit self, text: Str) { @run.feed(text) }

fn Session.use_shapes(edit self, source: Str) { @run.reconfigure(source, @window) }

fn Session.apply(edit self, change: Change) {
  template = @format.template()
  match change {
    :finish => @run.finish()
    :gap => @run.skip_gap()
    :more_shapes => @use_shapes("void VOID \{word}\n{ping_shape}{template}")
    :fewer_shapes => @use_shapes(template)
    :edited_shape => @use_shapes(ping_shape + template.replace("kind", "new").replace(":8", ""))
    :there_and_back => {
      @use_shapes(ping_shape)
      @use_shapes(template + ping_shape)
    }
    :other_window => {
      @window += 1
      @use_shapes(template + ping_shape)
    }
  }

  @run.restart()
}

// Leaves out the whole lines that can't go on waiting, and are believed as they'd be after a death.
fn Session.apply_in_doubt(edit self, change: Change) {
  count = @run.out.size
  @apply(change)
  for record in @run.out.split_off(count) {
    // Only the edited shape can have matched a line that the usual one doesn't.
    can_wait = change is not :finish | :there_and_back
      and templates.shape_of(@format.template(), record.bytes()) is not none
    if can_wait or record.fragments.size > 1 { @run.out.push(record) }
  }
}

fn Session.messages(self) -> List<Text> {
  texts_of(messages_of(@run.out)).filter(text => text != ping)
}

// What becomes of a message that was given up.
type Sequel = ends | run_finishes | window_passes

// Returns the records of a log whose shapes change after each of these parts but the last.
fn untangle_with_changes(parts: [(Str, Str)]) -> List<Text> {
  var run = Run(parts[0].0, 1000)
  for (templates, text) in parts {
    run.reconfigure(templates, 1000)
    run.feed(text)
  }

  run.finish()
  run.out.map(describe)
}

test "whatever changes while two writers wait at one place, neither gets the other's ending" {
  set_time_limit(120s)
  (format, change) = (Format(each(Layout.all), 0), each(Change.all))
  var rng = random.new(1)
  (one, other) = (format.compose(1, 42, edit rng), format.compose(2, 8, edit rng))
  later = format.compose(3, 1, edit rng).text
  for index in 0..min(one.stops.size, other.stops.size) {
    (a, b) = (one.stops[index], other.stops[index])
    writes = [one.text[..a] + ping, other.text[..b] + one.text[a..], copy other.text[b..]]
    for count in 1..=2 {
      var session = Session(format)
      session.feed(writes[..count].join(""))
      session.apply_in_doubt(change)
      session.feed(writes[count..].join("") + later)
      session.apply(:finish)
      expect session.messages().filter(text => text != one.text and text != other.text) == [later]
    }
  }
}

test "whatever changes and when, writers that stop between fields get no wrong message" (
  layout: Layout,
  seed: u32,
) {
  set_time_limit(120s)
  var rng = random.new(seed)
  format = Format(layout, rng.below(separators.size))
  traffic = Traffic { cuts: :between_fields, messages: 12, writers: 3, percent_torn: 35 }
  history = traffic.history(format, edit rng)
  var session = Session(format), breaks = List<Size>()
  for line in history.log.lines() {
    session.feed("{line}\n")
    if rng.below(3) > 0 { continue }

    // The other changes do nothing if they come twice in a row.
    change = Change.all[rng.below(Change.all.size)]
    if change is :finish | :gap | :other_window | :there_and_back {
      breaks.push(session.run.bytes_read())
    }

    session.apply_in_doubt(change)
  }

  session.apply(:finish)
  expect session.messages().filter(text => not history.has_written(text)) == []
  for record in messages_of(session.run.out) {
    starts = record.fragments.map(fragment => fragment.start)
    expect not breaks.any(at => starts[0] < at <= starts[starts.size - 1])
  }
}

test "two messages that share a piece still cast doubt when their shape comes back" {
  var session = Session(Format(:labeled, 0))
  session.feed("REFUND gw1 #1 REFUND gw2 #1 order=0000cafe order=0000f00d {ping}")
  session.apply(:there_and_back)
  session.feed("cents=6\nREFUND gw3 #1 order=0000beef {ping}cents=7\ncents=8\n")
  session.apply(:finish)
  expect session.messages() == []
}

test "so do two that were both cut short of their headers' ends" {
  var session = Session(Format(:json, 0))
  session.feed(`{"gw{"gw"":"gw2","seq":56,"order":"6384267f",:"gw1","seq":172,"order":"0c2d97e6",`)
  session.feed(`"cents":1}` + "\n")
  session.apply(:there_and_back)
  session.feed(`{"gw":"gw3","seq":1,"order":"024cc0a2","cents":2}` + "\n" + `"cents":3}` + "\n")
  session.apply(:finish)
  expect session.messages() == []
}

test "a message that's given up is a scrap at once, and costs no line unless it's continued" {
  set_time_limit(120s)
  (format, change, sequel) = (Format(each(Layout.all), 0), each(Change.all), each(Sequel.all))
  var rng = random.new(1)
  (given_up, first) = (format.compose(9, 42, edit rng), format.compose(8, 1, edit rng).text)
  lines = List.filled_by(12, seq => format.compose(0, seq, edit rng).text)
  for index in 0..given_up.stops.size by 3 {
    stop = given_up.stops[index]
    var session = Session(format, if sequel is :window_passes { 200 } else { 100_000 })
    session.feed(given_up.text[..stop] + ping)
    session.apply(change)
    expect session.run.out.any(
      record => record.verdict is :scrap(_) and record.bytes() == given_up.text[..stop]
    )

    if sequel is :ends { session.feed(given_up.text[stop..]) }
    session.feed(first + lines.join(""))
    if sequel is :run_finishes { session.apply(:finish) }
    expect session.messages().sorted() == (lines + [first]).sorted()
  }
}

test "a change doesn't make it forget the messages that it had lost track of" {
  set_time_limit(120s)
  (format, change) = (Format(each(Layout.all), 0), each(Change.all))
  var rng = random.new(1)
  all = List.filled_by(13, writer => format.compose(20 + writer, 1, edit rng))
  stops = all.map(message => message.stops[message.stops.size - 3])
  beginnings = List.filled_by(13, at => copy all[at].text[..stops[at]])
  endings = List.filled_by(13, at => copy all[at].text[stops[at]..])

  var session = Session(format)
  session.feed(beginnings[..12].join("") + endings[..11].join(""))
  session.apply_in_doubt(change)
  session.feed(beginnings[12] + endings[11] + endings[12])
  session.apply(:finish)
  expect session.messages().filter(text => not all.any(message => message.text == text)) == []
}

test "messages that are in doubt at a change come out if the open one is never continued" {
  (format, change) = (Format(each(Layout.all), 0), each(Change.all))
  var rng = random.new(1)
  dead = format.compose(9, 42, edit rng)
  lines = List.filled_by(4, seq => format.compose(0, seq, edit rng).text)
  var session = Session(format)
  session.feed(dead.text[..dead.stops[dead.stops.size - 3]] + ping + lines[..2].join(""))
  session.apply(change)
  session.feed(lines[2..].join(""))
  session.apply(:finish)
  expect session.messages() == lines
}

test "the window that's now in force says how long a message casts doubt" {
  var session = Session(Format(:labeled, 0), each(100, 1000))
  line = "REFUND gw2 #1 order=0000beef cents=5\n"
  session.feed("REFUND gw1 #1 order=0000cafe {ping}")
  session.apply(:finish)
  session.window = 1100 - session.window
  session.use_shapes(session.format.template() + ping_shape)
  session.feed(ping.repeat(20) + line)
  expect session.messages() == if session.window == 100 { [line] } else { [] }
}

test "the shapes that are now in force say what a message could be continued with" {
  var session = Session(Format(:labeled, 0))
  (line, fits) = each(
    ("REFUND gw2 #1 order=0000beef euros=5\n", true),
    ("REFUND gw2 #1 id=0000beef euros=5\n", false),
  )
  session.feed("REFUND gw1 #1 order=0000cafe {ping}")
  session.use_shapes(
    "new REFUND \{writer} #\{seq} {if fits { "order" } else { "id" }}=\{hex:8} euros=\{digits}"
  )
  session.feed(line + "euros=7\n")
  session.apply(:finish)
  expect session.messages() == if fits { [] } else { [line] }
}

test "the messages that have come out aren't taken for a jump in their writer's numbers" {
  // gw2's first ending lands in a memo.
  lines: [Str] = [
    `{"gw":"gw2","seq":58,"cents":30351,"memo":"rent"}`,
    `{"gw":"{"gw":"gw2","seqgw1","seq":73,"cents":91448,"memo":""}`,
    `{"gw":"gw1","seq":74,"cents":77837,"memo":"two teas"}`,
    `{"gw":"gw1","seq":75,"cents":44769,"memo":"two teas"}`,
    `{"gw":"gw1","seq":76,"cents":99556,"memo":"two teas"}`,
    `{"gw":"gw1","seq":77,"cents":91192,"memo":"two teas"":59,"cents":40546,"memo":"rent"}`,
    `{"gw":"gw2","seq":60,{"gw":"gw0","seq":116,"cents":67551,"memo":"rent"}`,
    `{"gw":"gw0",""cents":37307,"memo":""}`,
    `seq":117,"cents":25280,"memo":""}`,
    `}`,
  ]
  var session = Session(Format(:memo, 0))
  session.feed(lines[..4].join("\n") + "\n")
  session.apply(:other_window)
  session.feed(lines[4..].join("\n") + "\n")
  session.apply(:finish)
  expect not session.messages().has(lines[5] + "\n")
}

test "a run that finishes believes no torn message that an open one's fragment puts in doubt" {
  var session = Session(Format(:timed, separators.find_or_end('|')))
  session.feed("23:59:01 gw0|#50|cents=40866\n23:59:02 gw1|#18123:59:00 gw0|#51|cents=92899\n")
  session.feed("23:59:0223:59:00 gw0|#52 gw2|#133|cents=97606\n23:59:01 gw2|#134|cents=52094\n")
  session.feed("23:59:02 gw2|#135|cents=80456\n23:59:00 gw2|#136|cents=77600\n||cents=70886\n")
  session.apply(:finish)
  expect not session.messages().has("23:59:00 gw2|#133|cents=97606\n")
}

test "when a mark is added, a line that was waiting comes out unless it could be in a memo" {
  unmarked = printed_memos.replace(`{cut}`, "")
  text = small_refund.replace("b #1", "a #1")
  expect untangle_with_changes([(unmarked, "{text}{small_refund}\n"), (printed_memos, "\n")])
    == ["(unfinished) {text}", "refund {small_refund}", "(stray) "]

  host = each("TIP c #1 len={small_refund.size} memo=", "PAY c #1 cents=1 memo=")
  log = "{text}{host}{small_refund}\n"
  expect messages(untangle_with_changes([(unmarked, log), (printed_memos, "\n")])) == []
}

test "a message that's given up casts doubt by the marks that are now in force" {
  line = "REFUND gw2 #1 order=0000beef cents=17"
  (before, after) = (each(refund, split_refund), each(refund, split_refund, printed_refund))
  records = untangle_with_changes([
    ("{before}\nping PING", "REFUND gw1 #1 order=0000cafe PING\n"),
    ("{each(before, printed_refund)}\nother OTHER", ""),
    (after, "{line}\ncents=99\n"),
  ])
  expect messages(records)[1..] == if after == printed_refund { ["refund {line}"] } else { [] }
}

test "a text that was waiting casts doubt when its mark is taken away" {
  records = untangle_with_changes([
    (printed_refund, "{small_refund}REFUND c #1 order=0000beef cents=1\n"),
    (refund, "REFUND d #1 order=0000f00d cents=2\n\n"),
  ])
  expect messages(records) == ["refund REFUND c #1 order=0000beef cents=1"]
}

test "a text that a finish gave up isn't taken for a memo when the shapes change" {
  var run = Run(printed_memos, 1000)
  run.feed(small_refund)
  run.finish()
  run.reconfigure("ping PING\n{printed_memos}", 1000)
  run.feed("{small_refund}\n")
  expect run.out.map(describe) == ["(unfinished) {small_refund}", "refund {small_refund}"]
}
