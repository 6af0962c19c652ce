// Tries the rules in NOTES.md on logs from simulated writers, and on damaged ones.
import random
import ./matching
import ./runs { Run, messages_of, records_of }
import ./shapes
import ./templates
import ./untangler { Record }
import ./writers { Dialect, Load, Tearing }

type WriterCount = Size where 1 <= it <= 4
type Window = Size where 1 <= it <= 2000

fn offsets_of(record: Record) -> List<Int> {
  record.fragments.flat_map(part => List.filled_by(part.bytes.size, at => part.start + at))
}

// Returns the offsets of each message's bytes.
fn message_offsets(log: [u8], template: Str) -> List<List<Int>> {
  messages_of(records_of(log, template)).map(offsets_of)
}

fn count_torn(messages: [List<Int>]) -> Int {
  messages.count(offsets => offsets[offsets.size - 1] - offsets[0] >= offsets.size)
}

// Changes, adds or removes a few bytes.
fn damaged_log(dialect: Dialect, tearing: Tearing, seed: Int) -> List<u8> {
  var log = writers.write_log(Load { dialect, tearing, messages: 12 }, seed).bytes
  var rng = random.new(seed)
  for _ in 0..rng.below(4) {
    at = rng.below(log.size - 20)
    match rng.below(3) {
      0 => log[at] = u8(rng.below(256))
      1 => log.insert(at, '\n')
      else => log.remove_range(at, at + rng.below(20))
    }
  }

  log
}

test "every byte comes out once, at its own offset, and every message has a shape" (
  dialect: Dialect,
  tearing: Tearing,
  seed: u32,
  window: Window,
) {
  set_time_limit(120s)
  log = damaged_log(dialect, tearing, seed)
  records = records_of(log, dialect.template, window)
  expect records.flat_map(offsets_of).sorted() == List.filled_by(log.size, at => at)
  for record in records {
    offsets = offsets_of(record)
    expect not offsets.is_empty() and offsets.is_sorted()
    expect record.bytes() == offsets.map(at => log[at])
    if record.verdict is :message(_) {
      expect matching.whole_match(shapes.parse(dialect.template), record.bytes()) is not none
      expect templates.shape_of(dialect.template, record.bytes()) == "pay"
      expect offsets[offsets.size - 1] - offsets[0] < window
    }
  }
}

test "the records don't depend on the size of the reads" (
  dialect: Dialect,
  tearing: Tearing,
  seed: u32,
  window: Window,
  size: u8,
) {
  set_time_limit(120s)
  log = damaged_log(dialect, tearing, seed)
  var run = Run(dialect.template, window)
  for chunk in log.chunks(Int(size) + 1) { run.feed(chunk) }
  run.finish()
  expect run.out == records_of(log, dialect.template, window)
}

test "writers that tear between fields never get a message that none of them wrote" (
  dialect: Dialect,
  count: WriterCount,
  seed: u32,
) {
  set_time_limit(120s)
  load = Load { dialect, tearing: :between_fields, writers: count, messages: 10, percent_torn: 40 }
  written = writers.write_log(load, seed)
  expect message_offsets(written.bytes, dialect.template).all(found => written.messages.has(found))
}

test "wherever a writer dies, the whole lines after it are all believed" {
  set_time_limit(120s)
  dialect = each(Dialect.all)
  load = Load { dialect, tearing: :between_fields, messages: each(3, 80), percent_torn: 0 }
  written = writers.write_log(load, 1)
  last_words = writers.write_log(Load { ..load, messages: 1 }, 2).bytes.replace("gw", "ex")
  for size in 1..last_words.size {
    log = last_words[..size] + written.bytes

    // The first of them is lost if it passes for the dead writer's memo.
    is_memo = templates.shape_of(dialect.template, log[..log.find_or_end('\n') + 1]) is not none
    expect message_offsets(log, dialect.template).sorted()
      == written.messages.map(message => message.map(at => at + size)).sorted()[Int(is_memo)..]
  }
}

// Calls `check` with each way of interleaving the messages, which are given as their writes.
fn each_interleaving(messages: [List<Text>], check: fn(writers.Written)) {
  var orders: List<List<Size>> = [[]]
  for _ in 0..messages.sum(writes => writes.size) {
    orders = orders.flat_map(order => {
      all = List.filled_by(messages.size, index => index)
      all
        .filter(next => order.count(index => index == next) < messages[next].size)
        .map(next => order + [next])
    })
  }

  for order in orders {
    var written = writers.Written { messages: messages.map(_ => List<Int>()) }
    for at, index in order {
      for byte in messages[index][order[..at].count(earlier => earlier == index)].bytes {
        written.messages[index].push(written.bytes.size)
        written.bytes.push(byte)
      }
    }

    check(written)
  }
}

test "however three alike messages are interleaved, nothing is guessed" {
  set_time_limit(120s)
  messages: List<List<Text>> = [["M a ", "1 ", "x\n"], ["M b ", "2 ", "y\n"], ["M c ", "3 z\n"]]
  each_interleaving(messages, written => {
    found = message_offsets(written.bytes, `m M {word} {digits} {word}`)
    expect found.all(message => written.messages.has(message))
  })
}

test "however three messages with their own endings are interleaved, all are repaired" {
  messages: List<List<Text>> = [["M 1 ", "x /1\n"], ["M 2 ", "y /2\n"], ["M 3 ", "z /3\n"]]
  each_interleaving(messages, written => {
    expect message_offsets(written.bytes, `m M {seq} {word} /{seq}`).sorted()
      == written.messages.sorted()
  })
}

// Calling everything a scrap would satisfy the other rules.
test "most torn messages are repaired, if their shape has a length and a sequence number" {
  set_time_limit(120s)
  (tearing, least_percent) = each((Tearing.between_fields, 50), (:anywhere, 85), (:in_blocks, 85))
  load = Load { dialect: :sealed, tearing, messages: 600, percent_torn: 8 }
  written = writers.write_log(load, 1)
  found = message_offsets(written.bytes, load.dialect.template)
  expect found.all(message => written.messages.has(message))
  expect found.size >= 570
  expect count_torn(written.messages) >= 20
  expect count_torn(found) * 100 >= count_torn(written.messages) * least_percent
}

test "a log of buffered writers can be picked up in the middle" {
  set_time_limit(120s)
  load = Load { dialect: :sealed, tearing: :in_blocks, messages: 700 }
  written = writers.write_log(load, 1)
  skipped = 8 * 1024
  found = message_offsets(written.bytes[skipped..], load.dialect.template)
    .map(message => message.map(at => at + skipped))
  expect found.all(message => written.messages.has(message))
  expect count_torn(found) * 100
    >= count_torn(written.messages.filter(each => each[0] >= skipped)) * 70
}

test "under heavy load, losing track of one stretch doesn't lose the rest" {
  set_time_limit(120s)
  load = Load {
    dialect: :sealed,
    tearing: :between_fields,
    writers: 4,
    messages: 200,
    percent_torn: 60,
  }

  written = writers.write_log(load, each(1..=4))
  found = message_offsets(written.bytes, load.dialect.template)
  expect found.size >= 40 and found.all(message => written.messages.has(message))
}
