// Reads the log from where it last left off, and turns what's new into lines of output.
import io
import ./marks { Mark }
import ./output { Batch }
import ./shapes { Shape }
import ./untangler { Record, Untangler }

// This bounds the memory that a round takes, and the time until a signal is noticed.
const round_size = 4 << 20

// All that has to outlast a restart.
pub data State { untangler: Untangler, current: Mark }

pub type Follower { pub readonly state: State, file: io.File, batch: Batch = Batch {} }

pub fn Follower.new(take state: State, log: Path) -> Follower {
  Follower { state, file: io.open(log) }
}

pub fn Follower.reconfigure(edit self, shapes: [Shape], window: Size) {
  var records = List<Record>()
  @state.untangler.reconfigure(shapes, window, edit records)
  @add_records(records)
}

// Reads some more, and returns whether it has reached the end.
pub fn Follower.read_round(edit self) -> Bool {
  var size = 0
  while size < round_size {
    chunk = @state.current.read_on(@file) catch marks.Rewritten {} { fail @file.error(:changed) }
    if chunk.is_empty() { return true }

    var records = List<Record>()
    @state.untangler.feed(chunk, edit records)
    @add_records(records)
    size += chunk.size
  }

  false
}

// Gives up on all that's open.
pub fn Follower.finish(edit self) {
  var records = List<Record>()
  @state.untangler.finish(edit records)
  @add_records(records)
}

pub fn Follower.take_batch(edit self) -> Batch { replace(edit @batch, Batch {}) }

fn Follower.add_records(edit self, records: [Record]) {
  for record in records { @batch.add_record(record, [0]) }
}
