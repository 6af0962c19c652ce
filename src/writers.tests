// Simulated writers, which know what they wrote and where each byte of it landed.
import random

// The shapes give less and less evidence about which fragments belong together.
pub table Dialect | template: Str {
  sealed          | `pay PAY {writer} #{seq} len={length} cents={digits} memo={body} end={writer}#{seq}`
  measured        | `pay PAY {writer} #{seq} len={length} cents={digits} memo={body}`
  plain           | `pay PAY {writer} #{seq} cents={digits} memo={text}`
  nameless        | `pay PAY {word} #{digits} cents={digits} memo={text}`
}

// Where a writer's writes end.
pub type Tearing =
  | between_fields
  | anywhere
  | in_blocks  // as when its output is buffered, so that it's nearly always in midline

pub data Load {
  dialect: Dialect,
  tearing: Tearing,
  writers: Size = 3,
  messages: Size = 30,
  percent_torn: Int = 20,
}

// `messages` has the offsets in `bytes` of each message's bytes.
pub data Written { bytes: List<u8> = [], messages: List<List<Int>> = [] }

// A byte that a writer has yet to write.
data Pending { byte: u8, message: Size, ends_write: Bool }

const block_size = 1024
const words: List<Text> = ["rent", "two teas", "refund of order 17", "", "tip", "gift for Zoë"]

pub fn write_log(load: Load, seed: Int) -> Written {
  var rng = random.new(seed), written = Written {}
  var queues = List.filled_by(load.writers, _ => Deque<Pending>())
  var seqs = List.filled_by(load.writers, _ => rng.below(200))
  for message in 0..load.messages {
    writer = rng.below(load.writers)
    seqs[writer] += 1
    fields = compose(load.dialect, "gw{writer}", seqs[writer], edit rng)
    enqueue(edit queues[writer], fields, message, load, edit rng)
    written.messages.push([])
  }

  while not queues.is_empty() {
    writer = rng.below(queues.size)
    while queues[writer].pop_front() is some(pending) {
      written.messages[pending.message].push(written.bytes.size)
      written.bytes.push(pending.byte)
      if pending.ends_write { break }
    }

    if queues[writer].is_empty() { _ = queues.remove(writer) }
  }

  written
}

fn compose(dialect: Dialect, name: Str, seq: Int, edit rng: random.Rng) -> List<Text> {
  memo = words[rng.below(words.size)]
  var fields: List<Text> = ["PAY {name} ", "#{seq} "]
  if dialect is :sealed | :measured { fields.push("len={memo.size} ") }
  fields += ["cents=", "{rng.below(100_000)}", " memo={memo}"]
  if dialect is :sealed { fields.push(" end={name}#{seq}") }
  fields.push("\n")
  fields
}

fn enqueue(
  edit queue: Deque<Pending>,
  fields: [Text],
  message: Size,
  load: Load,
  edit rng: random.Rng,
) {
  is_torn = rng.below(100) < load.percent_torn
  for field in fields {
    for at, byte in field.bytes {
      ends_write = match load.tearing {
        :between_fields => byte == '\n' or (is_torn and at == field.size - 1 and rng.below(3) == 0)
        :anywhere => byte == '\n' or (is_torn and rng.below(40) == 0)
        :in_blocks => (queue.size + 1) % block_size == 0
      }

      queue.push_back(Pending { byte, message, ends_write })
    }
  }
}
