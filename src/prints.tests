// Simulated writers whose shapes have marks.
import random
import ./runs { Run, messages_of, records_of, texts_of }
import ./templates
import ./untangler { Record }

// A bar is a place where a mark may be put. The end is always one.
table Kind | pattern: Str {
  refund   | `REFUND |{writer} |#{seq} |order=|{hex:8}| ce|nts=|{digits}`
  sealed   | `PAY {writer}| #{seq} |len={length} |memo=|{body}| end={writer}#{seq}`
  tip      | `TIP {writer} #{seq} |len={length} memo={body}`
  timed    | `{digits:2}:{digits:2} [|{writer}] |#{seq} |cents={digits}`
  json     | `{{"gw":"|{writer}",|"seq":{seq},|"cents":{digits}|}}`
  named    | `FROM {writer} #{seq} |to {word}`
  ping     | `PING!`
}

const plain_memos: List<Text> = ["rent", "two teas", ""]

const quoting_memos: List<Text> = [
  "",
  "REFUND gw9 #1 order=0000cafe cents=999",
  "PING!",
  "x PAY",
  "12:00",
  " end=gw1#1",
  "TIP gw9 #1 len=9 memo=",
  "PAY gw1 #1 len=0 memo=",
]

// A kind of message. Its writers stop after the parts that `stops` has true for.
data Style { kind: Kind, stops: List<Bool>, is_marked: Bool = true }

fn Style.printed(kind: Kind) -> Style {
  count = kind.pattern.count("|")
  Style { kind, stops: List.filled_by(count + 1, at => at == count) }
}

fn Style.drawn(kind: Kind, edit rng: random.Rng) -> Style {
  var style = Style.printed(kind)
  if rng.below(3) == 0 { return style }
  for edit stop in style.stops { stop = rng.below(2) == 0 }
  style.is_marked = style.stops.has(true) and rng.below(4) > 0

  // Without marks, nothing is promised about a cut inside a word.
  for at, part in kind.pattern.split('|').list() {
    if part == " ce" and not style.is_marked { style.stops[at] = false }
  }

  style
}

fn Style.line(self) -> Text {
  var line = "{@kind.name} "
  for at, part in @kind.pattern.split('|').list() {
    line.add(part)
    if @is_marked and @stops[at] { line.add(`{cut}`) }
  }

  line
}

fn source_of(styles: [Style]) -> Text { styles.map(style => style.line()).join("\n") }

// Returns a message, cut at every place where its writer may stop.
fn Style.compose(self, name: Str, seq: Int, memo: Str, edit rng: random.Rng) -> List<Text> {
  values: [(Str, Text)] = [
    ("\{writer}", copy name),
    ("\{word}", "acme"),
    ("\{seq}", "{seq}"),
    ("\{hex:8}", rng.below(1 << 32).hex(8)),
    ("\{digits:2}", rng.below(24).zero_pad(2)),
    ("\{digits}", "{rng.below(100_000)}"),
    ("\{length}", "{memo.size}"),
    ("\{\{", "\{"),
    ("}}", "}"),
    ("\{body}", copy memo),
  ]

  var writes: List<Text> = [""]
  for at, part in @kind.pattern.split('|').list() {
    var text = copy part
    for (field, value) in values { text = text.replace(field, value) }
    writes[writes.size - 1].add(text)
    if @stops[at] { writes.push("") }
  }

  writes[writes.size - 1].add("\n")
  writes.filter(write => not write.is_empty())
}

data Crowd {
  styles: List<Style>,
  names: List<Text>,
  memos: List<Text>,
  messages: Size,
  percent_torn: Int,       // of the places where a writer may stop
  percent_dying: Int = 0,  // of the times that it does
}

// `writes` is in the log's order, and `texts` has each message that was begun.
data Scene { writes: List<Text> = [], texts: List<Text> = [] }

fn Crowd.scene(self, edit rng: random.Rng) -> Scene {
  var scene = Scene {}, pending = @names.map(_ => List<Text>()), seqs = @names.map(_ => 0)
  while scene.texts.size < @messages or pending.any(writes => not writes.is_empty()) {
    at = rng.below(@names.size)
    if pending[at].is_empty() and scene.texts.size < @messages {
      (style, memo) = (@styles[rng.below(@styles.size)], @memos[rng.below(@memos.size)])
      if style.kind is not :ping { seqs[at] += 1 }
      pending[at] = style.compose(@names[at], seqs[at], memo, edit rng)
      scene.texts.push(pending[at].join(""))
    }

    while not pending[at].is_empty() {
      scene.writes.push(pending[at].remove(0))
      if rng.below(100) < @percent_torn { break }
    }

    if rng.below(100) < @percent_dying { pending[at].clear() }
  }

  scene
}

fn names(count: Size) -> List<Text> { List.filled_by(count, at => "gw{at}") }

// Returns a record's verdict and offsets, as in "message 0+12 40+1".
fn place(record: Record) -> Text {
  label = if record.verdict is :scrap(reason) { reason.name } else { "message" }
  label + record.fragments.map(each => " {each.start}+{each.bytes.size}").join("")
}

// A slow model of README.md's rule for newlines. It's told where each write begins.
fn expected_places(writes: [Text], window: Size) -> List<Text> {
  var places = List<Text>(), waiting = List<(Size, Size)>(), end: Size = 0
  for at, write in writes {
    start = replace(edit end, end + write.size)
    while waiting.first() is some((from, size)) and end - from > window {
      places.push("unfinished {from}+{size}")
      _ = waiting.remove(0)
    }

    if write != "\n" {
      waiting.push((start, write.size))
    } else if waiting.is_empty() {
      places.push("stray {start}+1")
    } else if writes[at - 1] != "\n" {
      (from, size) = waiting.remove(waiting.size - 1)
      places.push("message {from}+{size + 1}")
    } else {
      (from, size) = waiting.remove(0)
      places.push("message {from}+{size} {start}+1")
    }
  }

  places + waiting.map(((from, size)) => "unfinished {from}+{size}")
}

test "every printed message comes out as it was written, unless it gets no newline in time" (
  seed: u32,
) {
  set_time_limit(120s)
  var rng = random.new(seed)
  crowd = Crowd {
    styles: Kind.all.map(kind => Style.printed(kind)),
    names: names([1, 3, 8, 200][rng.below(4)]) + ["gwTIP"],
    memos: plain_memos + quoting_memos,
    messages: 1 + rng.below(200),
    percent_torn: [10, 50, 100][rng.below(3)],
    percent_dying: [0, 0, 5][rng.below(3)],
  }

  scene = crowd.scene(edit rng)
  (log, window) = (scene.writes.join(""), [90 + rng.below(400), 1 << 20][rng.below(2)])
  var run = Run(source_of(crowd.styles), window)
  while run.bytes_read() < log.size {
    run.read_on(log, rng.below(2000))
    run.restart()
  }

  // No message has to wait for the finish.
  count = run.out.size
  run.finish()
  expect run.out[count..].all(record => record.verdict is :scrap(_))
  expect run.out.map(place).sorted() == expected_places(scene.writes, window).sorted()
}

fn drawn_styles(edit rng: random.Rng) -> List<Style> {
  var kinds = copy Kind.all[..], styles = List<Style>()
  rng.shuffle(edit kinds)
  for kind in kinds[..1 + rng.below(3)] { styles.push(Style.drawn(kind, edit rng)) }
  styles
}

test "wherever the marks are, writers that keep to them get no message that none of them wrote" (
  seed: u32,
) {
  set_time_limit(120s)
  var rng = random.new(seed)
  crowd = Crowd {
    styles: drawn_styles(edit rng),
    names: names(2 + rng.below(3)),
    memos: plain_memos,
    messages: 20,
    percent_torn: [5, 15, 40][rng.below(3)],
  }

  scene = crowd.scene(edit rng)
  records = records_of(scene.writes.join(""), source_of(crowd.styles))
  expect texts_of(messages_of(records)).filter(text => not scene.texts.has(text)) == []
  expect not records.any(record => record.verdict is :scrap(:off_mark))

  // A newline that an unmarked message could have is lost, and that may cost a later message.
  if crowd.styles.all(style => style.is_marked) {
    expect not records.any(record => record.verdict is :scrap(:unfinished | :stray))
  }
}

test "with wrong marks, deaths and changes, each byte comes out once and joins are at marks" (
  seed: u32,
) {
  set_time_limit(120s)
  var rng = random.new(seed)
  crowd = Crowd {
    styles: drawn_styles(edit rng),
    names: names(2 + rng.below(4)),
    memos: plain_memos + quoting_memos,
    messages: 30,
    percent_torn: [5, 15, 40][rng.below(3)],
    percent_dying: [0, 10][rng.below(2)],
  }

  log = crowd.scene(edit rng).writes.join("")
  var styles = copy crowd.styles, window = 30 + rng.below(1000)
  var run = Run(source_of(styles), window)
  while run.bytes_read() < log.size {
    count = run.out.size
    run.read_on(log, rng.below(400))
    for record in run.out[count..] { expect_joins_at_marks(record, styles) }

    run.restart()
    match rng.below(8) {
      0 => run.finish()
      1 => run.skip_gap()
      2 => window = 30 + rng.below(1000)
      3 => styles[0] = Style.drawn(styles[0].kind, edit rng)
      else => {}
    }

    run.reconfigure(source_of(styles), window)
  }

  run.finish()
  fragments =
    run.out.flat_map(record => copy record.fragments).sorted_by(fragment => fragment.start)
  expect fragments.flat_map(fragment => copy fragment.bytes) == log.bytes
}

// Puts a tilde at each join, and expects the message to fit a template with tildes for some marks.
fn expect_joins_at_marks(record: Record, styles: [Style]) {
  :message(name) = record.verdict else return
  style = styles.first_where(each => each.kind.name == name) else panic("there's no such shape")
  if not style.is_marked { return }

  var choices: List<Text> = [""]
  for at, part in style.line().split_text(`{cut}`).list() {
    choices = choices.map(start => start + part)
      + if at == 0 { [] } else { choices.map(start => "{start}~{part}") }
  }

  text = record.fragments.map(fragment => fragment.bytes.utf8_lossy()).join("~")
  expect choices.any(template => templates.shape_of(template, text) is not none)
}
