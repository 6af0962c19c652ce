// Writers that go on while the follower is made to give up on their messages.
import bytes
import random
import ./formats { Format, Layout, separators }
import ./shapes
import ./traffic { Traffic }
import ./untangler { Record, Untangler }

const ping = "PING 1\n"
const ping_shape = "ping PING \{digits}\n"

type Change =
  | finish
  | more_shapes
  | fewer_shapes
  | edited_shape
  | there_and_back  // by way of shapes that the open messages don't fit
  | other_window

// A follower that's restarted after each change.
type Run { format: Format, window: Size, subject: Untangler, out: List<Record> = [] }

fn Run.new(format: Format, window: Size = 100_000) -> Run {
  Run { format, window, subject: Untangler(shapes.parse(format.template() + ping_shape), window) }
}

fn Run.feed(edit self, text: Str) { @subject.feed(text, edit @out) }

fn Run.use_shapes(edit self, source: Str) {
  @subject.reconfigure(shapes.parse(source), @window, edit @out)
}

fn Run.apply(edit self, change: Change) {
  template = @format.template()
  match change {
    :finish => @subject.finish(edit @out)
    :more_shapes => @use_shapes("void VOID \{word}\n{ping_shape}{template}")
    :fewer_shapes => @use_shapes(template)
    :edited_shape => @use_shapes(ping_shape + template.replace("kind", "new").replace(":8", ""))
    :there_and_back => {
      @use_shapes(ping_shape)
      @use_shapes(template + ping_shape)
    }
    :other_window => {
      @window += 1
      @use_shapes(template + ping_shape)
    }
  }

  @subject = bytes.try_decode<Untangler>(bytes.encode(@subject)) else panic("it can't be loaded")
}

// Leaves out the whole lines that the change has to believe, as it would after a death.
fn Run.apply_in_doubt(edit self, change: Change) {
  count = @out.size
  @apply(change)
  if change is :finish | :there_and_back {
    @out += @out.split_off(count).filter(record => record.fragments.size > 1)
  }
}

fn Run.messages(self) -> List<Text> {
  @out
    .filter(record => record.verdict is :message(_))
    .map(record => record.bytes().utf8_lossy())
    .filter(text => text != ping)
}

test "whatever changes while two writers wait at one place, neither gets the other's ending" {
  set_time_limit(120s)
  (format, change) = (Format(each(Layout.all), 0), each(Change.all))
  var rng = random.new(1)
  (one, other) = (format.compose(1, 42, edit rng), format.compose(2, 8, edit rng))
  later = format.compose(3, 1, edit rng).text
  for index in 0..min(one.stops.size, other.stops.size) {
    (a, b) = (one.stops[index], other.stops[index])
    writes = [one.text[..a] + ping, other.text[..b] + one.text[a..], copy other.text[b..]]
    for count in 1..=2 {
      var run = Run(format)
      run.feed(writes[..count].join(""))
      run.apply_in_doubt(change)
      run.feed(writes[count..].join("") + later)
      run.apply(:finish)
      expect run.messages().filter(text => text != one.text and text != other.text) == [later]
    }
  }
}

test "whatever changes and when, writers that stop between fields get no wrong message" (
  layout: Layout,
  seed: u32,
) {
  set_time_limit(120s)
  var rng = random.new(seed)
  format = Format(layout, rng.below(separators.size))
  traffic = Traffic { cuts: :between_fields, messages: 12, writers: 3, percent_torn: 35 }
  history = traffic.history(format, edit rng)
  var run = Run(format)
  for line in history.log.lines() {
    run.feed("{line}\n")
    if rng.below(3) == 0 { run.apply_in_doubt(Change.all[rng.below(Change.all.size)]) }
  }

  run.apply(:finish)
  expect run.messages().filter(text => not history.has_written(text)) == []
}

// What becomes of a message that was given up.
type Sequel = ends | run_finishes | window_passes

test "a message that's given up is a scrap at once, and costs no line unless it's continued" {
  set_time_limit(120s)
  (format, change, sequel) = (Format(each(Layout.all), 0), each(Change.all), each(Sequel.all))
  var rng = random.new(1)
  (given_up, first) = (format.compose(9, 42, edit rng), format.compose(8, 1, edit rng).text)
  lines = List.filled_by(12, seq => format.compose(0, seq, edit rng).text)
  for index in 0..given_up.stops.size by 3 {
    stop = given_up.stops[index]
    var run = Run(format, if sequel is :window_passes { 200 } else { 100_000 })
    run.feed(given_up.text[..stop] + ping)
    run.apply(change)
    expect run.out.any(
      record => record.verdict is :scrap(_) and record.bytes() == given_up.text[..stop]
    )

    if sequel is :ends { run.feed(given_up.text[stop..]) }
    run.feed(first + lines.join(""))
    if sequel is :run_finishes { run.apply(:finish) }
    expect run.messages().sorted() == (lines + [first]).sorted()
  }
}
