// The sequence number of each writer's latest message.
import bytes { Bytes }

// Writers come and go, so old ones are forgotten. That only loses one hint about a writer's next
// message.
const max_writers = 4096

pub data Latest { writer: u64, seq: u64 }

// What all readings agree on. A reading lists only what it has seen since.
pub type Sequences { by_writer: Map<u64, u64> = Map() }

pub Sequences is Bytes

pub fn Sequences.new() -> Sequences { Sequences {} }

pub fn Sequences.get(self, recent: [Latest], writer: u64) -> u64? {
  recent.first_where(latest => latest.writer == writer)?.seq else @by_writer.get(writer)
}

pub fn Sequences.put(edit self, latest: Latest) {
  if @by_writer.size == max_writers and not @by_writer.has(latest.writer) {
    newer = Set.of(@by_writer.keys()[max_writers / 2..])
    @by_writer.retain((writer, _) => newer.has(writer))
  }

  @by_writer[latest.writer] = latest.seq
}

// Keeps the list in order, so that two readings with the same numbers have equal lists.
pub fn note(edit recent: List<Latest>, latest: Latest) {
  recent.retain(other => other.writer != latest.writer)
  recent.insert(recent.partition_point(other => other.writer < latest.writer), latest)
}

pub fn is_next(earlier: u64, later: u64) -> Bool { later > 0 and later - 1 == earlier }

test "the writers that were first seen longest ago are forgotten" {
  var sequences = Sequences()
  for writer in 0..=max_writers { sequences.put(Latest { writer: u64(writer), seq: 7 }) }
  expect sequences.get([], 0) is none and sequences.get([], max_writers) == 7
  expect sequences.get([Latest { writer: max_writers, seq: 8 }], max_writers) == 8
}
