// Tries the rules in NOTES.md on long logs that have tears, junk, pauses and deaths all at once.
import bytes
import random
import ./formats { Format, Layout, separators }
import ./shapes
import ./templates
import ./traffic { Cuts, troubled_log }
import ./untangler { Record, Untangler }

// With the two short windows, the second reading runs beside the first.
table Window | size: Size {
  short      | 600
  medium     | 2500
  long       | 1 << 20
}

fn records_of(log: Str, format: Format, window: Window) -> List<Record> {
  var subject = Untangler(shapes.parse(format.template()), window.size), out = List<Record>()
  subject.feed(log, edit out)
  subject.finish(edit out)
  out
}

fn expect_each_byte_once(log: [u8], records: [Record]) {
  fragments = records.flat_map(record => record.fragments).sorted_by(fragment => fragment.start)
  var end = 0
  for fragment in fragments {
    expect fragment.start == end and not fragment.bytes.is_empty()
    expect log[end..].starts_with(fragment.bytes)
    end += fragment.bytes.size
  }

  expect end == log.size
  expect records.all(record => record.fragments.map(fragment => fragment.start).is_sorted())
}

test "whatever the writers do, every byte comes out once, and every message has its shape" (
  layout: Layout,
  cuts: Cuts,
  window: Window,
  seed: u32,
) {
  set_time_limit(120s)
  (format, log) = troubled_log(layout, cuts, 120, seed)
  records = records_of(log, format, window)
  expect_each_byte_once(log, records)
  for record in records {
    shape = templates.shape_of(format.template(), record.bytes())
    if record.verdict is :message(name) { expect shape == name }

    // So the last check has refused nothing that the matcher put together, or that has a shape.
    if record.verdict is :scrap(:stray) { expect record.fragments.size == 1 and shape is none }
  }
}

test "wherever the reads are split and the state is saved and loaded, the records are the same" (
  layout: Layout,
  cuts: Cuts,
  window: Window,
  seed: u32,
) {
  set_time_limit(120s)
  (format, log) = troubled_log(layout, cuts, 80, seed)
  kinds = shapes.parse(format.template())
  var subject = Untangler(kinds, window.size), out = List<Record>(), rng = random.new(seed)
  while subject.bytes_read() < log.size {
    subject.feed(log[subject.bytes_read()..].first_bytes(rng.below(400)), edit out)
    subject = bytes.try_decode<Untangler>(bytes.encode(subject)) else panic("it can't be loaded")
    subject.reconfigure(kinds, window.size, edit out)
  }

  subject.finish(edit out)
  expect out == records_of(log, format, window)
}

test "every byte comes out once, even if the settings change or a run finishes in mid-log" (
  layout: Layout,
  cuts: Cuts,
  seed: u32,
) {
  set_time_limit(120s)
  (format, log) = troubled_log(layout, cuts, 80, seed)
  choices = [shapes.parse(format.template()), shapes.parse("{format.template()}\nping PING")]
  var subject = Untangler(choices[0], 600), out = List<Record>(), rng = random.new(seed)
  while subject.bytes_read() < log.size {
    subject.feed(log[subject.bytes_read()..].first_bytes(rng.below(2000)), edit out)
    if rng.below(3) == 0 { subject.finish(edit out) }
    subject.reconfigure(choices[rng.below(2)], [30, 600, 2500][rng.below(3)], edit out)
  }

  subject.finish(edit out)
  expect_each_byte_once(log, out)
}
