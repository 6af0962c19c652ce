// Tries the rules in NOTES.md on long logs that have tears, junk, pauses and deaths all at once.
import random
import ./formats { Format, Layout, separators }
import ./runs { Run, messages_of, records_of, texts_of }
import ./templates
import ./traffic { Cuts, History, Traffic, troubled_log }
import ./untangler { Record }

// With the two short windows, the second pass runs beside the first.
table Window | size: Size {
  short      | 600
  medium     | 2500
  long       | 1 << 20
}

fn expect_each_byte_once(log: [u8], records: [Record]) {
  fragments = records.flat_map(record => record.fragments).sorted_by(fragment => fragment.start)
  var end = 0
  for fragment in fragments {
    expect fragment.start == end and not fragment.bytes.is_empty()
    expect log[end..].starts_with(fragment.bytes)
    end += fragment.bytes.size
  }

  expect end == log.size
  expect records.all(record => record.fragments.map(fragment => fragment.start).is_sorted())
}

test "whatever the writers do, every byte comes out once, and every message has its shape" (
  layout: Layout,
  cuts: Cuts,
  window: Window,
  seed: u32,
) {
  set_time_limit(120s)
  (format, log) = troubled_log(layout, cuts, 120, seed)
  records = records_of(log, format.template(), window.size)
  expect_each_byte_once(log, records)
  for record in records {
    shape = templates.shape_of(format.template(), record.bytes())
    if record.verdict is :message(name) { expect shape == name }

    // So the last check has refused nothing that the matcher put together, or that has a shape.
    if record.verdict is :scrap(:stray) { expect record.fragments.size == 1 and shape is none }
  }
}

test "wherever the reads are split and the state is saved and loaded, the records are the same" (
  layout: Layout,
  cuts: Cuts,
  window: Window,
  seed: u32,
) {
  set_time_limit(120s)
  (format, log) = troubled_log(layout, cuts, 80, seed)
  var run = Run(format.template(), window.size), rng = random.new(seed)
  while run.bytes_read() < log.size {
    run.read_on(log, rng.below(400))
    run.restart()
    run.reconfigure(format.template(), window.size)
  }

  run.finish()
  expect run.out == records_of(log, format.template(), window.size)
}

test "every byte comes out once, even if the settings change or a run finishes in mid-log" (
  layout: Layout,
  cuts: Cuts,
  seed: u32,
) {
  set_time_limit(120s)
  (format, log) = troubled_log(layout, cuts, 80, seed)
  choices = [format.template(), "{format.template()}\nping PING", "ping PING"]
  var run = Run(choices[0], 600), rng = random.new(seed)
  while run.bytes_read() < log.size {
    run.read_on(log, rng.below(2000))
    if rng.below(3) == 0 { run.finish() }
    if rng.below(3) == 0 { run.skip_gap() }
    run.reconfigure(choices[rng.below(3)], [30, 600, 2500][rng.below(3)])
  }

  run.finish()
  expect_each_byte_once(log, run.out)
}

// Free text would take the junk for its own, so those layouts are left out.
test "lines of junk among writers that stop between fields never lead to a wrong message" (
  seed: u32,
) {
  set_time_limit(120s)
  var rng = random.new(seed)
  for layout in [Layout.labeled, :json, :timed, :bracketed, :sealed] {
    format = Format(layout, rng.below(separators.size))
    traffic = Traffic {
      cuts: :between_fields,
      messages: 12,
      writers: 3,
      percent_torn: 35,
      percent_junk: 20,
      has_junk_in_midline: false,
    }

    history = traffic.history(format, edit rng)
    expect format.messages_in(history.log).all(found => history.has_written(found))
  }
}

// Returns the messages that nobody wrote, among those that have a byte from `offset` on.
fn wrong_messages(history: History, format: Format, offset: Size) -> List<Text> {
  messages = messages_of(records_of(history.log, format.template(), Window.short.size))
  texts_of(messages.filter(each => each.fragments.any(part => part.start >= offset)))
    .filter(text => not history.has_written(text))
}

const disturbed = Traffic {
  cuts: :between_fields,
  messages: 40,
  writers: 3,
  percent_torn: 20,
  percent_junk: 8,
  percent_pausing: 15,
  pause: Window.short.size,
}

// They can give a wrong message while they last, and test/figures.py limits how often.
test "junk in midline, and pauses beyond the window, do no harm after two windows of whole lines" (
  layout: Layout,
  seed: u32,
) {
  set_time_limit(120s)
  var rng = random.new(seed)
  format = Format(layout, rng.below(separators.size))
  var log = disturbed.history(format, edit rng).log
  calm_at = log.size + 2 * Window.short.size
  while log.size < calm_at { log.add(format.compose(98, log.size, edit rng).text) }

  // These are new writers, since a jump in an old one's numbers would be a trouble of its own.
  later = Traffic {
    cuts: :between_fields,
    messages: 10,
    writers: 3,
    percent_torn: 35,
    first_name: 4,
  }.history(format, edit rng)

  expect wrong_messages(History { ..later, log: log + later.log }, format, log.size).is_empty()
}
