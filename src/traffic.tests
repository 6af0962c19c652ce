// Simulated writers with all the troubles that a log can have: tears, junk, pauses and deaths.
import random
import ./formats { Format, Layout, Message, separators }

// Where a writer's writes end.
pub type Cuts = between_fields | anywhere | in_blocks

pub data Traffic {
  cuts: Cuts,
  messages: Size,
  writers: Size = 4,
  first_name: Size = 0,
  percent_torn: Int = 10,
  percent_junk: Int = 0,  // of the writes, which are then followed by a line of junk
  has_junk_in_midline: Bool = true,
  percent_dying: Int = 0,    // of the writes that stop in midline
  percent_pausing: Int = 0,  // of those too
  pause: Size = 0,           // how many bytes the others write meanwhile
}

// `whole` and `torn` have the messages that were finished.
pub data History { log: Text = "", whole: Set<Text> = Set(), torn: Set<Text> = Set() }

pub fn History.has_written(self, text: Str) -> Bool { @whole.has(text) or @torn.has(text) }

type Writer {
  name: Size,
  seq: Size = 0,
  message: Text = "",
  done: Size = 0,               // how much of the message is in the log
  ends: Deque<Size> = Deque(),  // where in it the writes that are still to come will end
  total: Size = 0,
  wakes_at: Size = 0,
}

const block_size = 1024
const junk_lines: List<Text> = ["!! out of memory\n", "  at handle (gateway.js:12)\n"]

pub fn Traffic.history(self, format: Format, edit rng: random.Rng) -> History {
  var history = History {}, begun = 0, next_name = @writers
  var writers =
    List.filled_by(@writers, at => Writer { name: @first_name + at, seq: rng.below(200) })
  while begun < @messages or writers.any(each => each.is_in_midline()) {
    edit writer = writers[rng.below(@writers)]
    if begun < @messages and history.log.size < writer.wakes_at {
      // Writer 99 never stops, so that the log grows even if all the others have paused.
      line = format.compose(99, history.log.size, edit rng).text
      history.log.add(line)
      history.whole.add(line)
      continue
    }

    while writer.is_in_midline() or begun < @messages {
      if not writer.is_in_midline() {
        writer.seq += 1
        writer.begin(format.compose(writer.name, writer.seq, edit rng), self, edit rng)
        begun += 1
      }

      writer.write(edit history)
      if @cuts is not :in_blocks or writer.total % block_size == 0 { break }
    }

    if rng.below(100) < @percent_junk and (@has_junk_in_midline or history.log.ends_with("\n")) {
      history.log.add(junk_lines[rng.below(junk_lines.size)])
    }

    if not writer.is_in_midline() { continue }

    if rng.below(100) < @percent_pausing { writer.wakes_at = history.log.size + @pause }
    if rng.below(100) < @percent_dying {
      writer = Writer { name: if rng.below(2) == 0 { writer.name } else { 100 + next_name } }
      next_name += 1
    }
  }

  history
}

fn Writer.is_in_midline(self) -> Bool { not @ends.is_empty() }

fn Writer.begin(edit self, message: Message, traffic: Traffic, edit rng: random.Rng) {
  size = message.text.size
  count = if rng.below(100) < traffic.percent_torn { [1, 1, 1, 2, 3][rng.below(5)] } else { 0 }
  var ends: List<Size> = [size]
  match traffic.cuts {
    :between_fields => for _ in 0..count {
      ends.push_unique(message.stops[rng.below(message.stops.size)])
    }
    :anywhere => for _ in 0..count { ends.push_unique(1 + rng.below(size - 1)) }
    :in_blocks => ends.push_unique(min(block_size - @total % block_size, size))
  }

  (@message, @done) = (message.text, 0)
  for end in ends.sorted() { @ends.push_back(end) }
}

fn Writer.write(edit self, edit history: History) {
  end = @ends.pop_front() else panic("there's something to write")
  history.log.add(@message[@done..end])
  @total += end - @done
  @done = end
  if @is_in_midline() { return }
  if history.log.ends_with(@message) {
    history.whole.add(@message)
  } else {
    history.torn.add(@message)
  }
}

// Returns a format, and a log in it that may have every kind of trouble.
pub fn troubled_log(layout: Layout, cuts: Cuts, messages: Size, seed: Int) -> (Format, Text) {
  var rng = random.new(seed)
  format = Format(layout, rng.below(separators.size))
  traffic = Traffic {
    cuts,
    messages,
    writers: 2 + rng.below(5),
    percent_torn: [5, 15, 40][rng.below(3)],
    percent_junk: [0, 3][rng.below(2)],
    percent_dying: [0, 10, 30][rng.below(3)],
    percent_pausing: [0, 10][rng.below(2)],
    pause: rng.below(3000),
  }

  (format, traffic.history(format, edit rng).log)
}
