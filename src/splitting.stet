// Proves that the records don't depend on how the reads were split.
part of untangler

// The pipeline between two lines, and the records so far.
pub data Stage { pipeline: Pipeline, out: List<Record> }

pub spec fn Untangler.stage(self, out: List<Record>) -> Stage { Stage { pipeline: @pipeline, out } }

// To a proof, this is none if the call doesn't return.
pub fn after_line(stage: Stage, line: [u8]) -> Stage? {
  var next = copy stage
  next.pipeline.add_line(line, edit next.out)
  next
}

pub spec fn after_lines(stage: Stage, all: [List<u8>]) -> Stage? {
  last = all.last() else return stage
  if last.size > Size.max_items() { return none }
  after_line(try after_lines(stage, all[..all.size - 1]), last)
}

proof fn lines_add_up(start: Stage, middle: Stage, first: [List<u8>], second: [List<u8>]) {
  claim if identical(after_lines(start, first), some(middle)) {
    identical(after_lines(start, first + second), after_lines(middle, second))
  }

  if second.size > 0 {
    lines_add_up(start, middle, first, second[..second.size - 1])
  }
}

// From any state, two reads give the same records and leave the same state as one read of both.
pub fn splitting_changes_nothing(subject: Untangler, first: [u8], second: [u8]) -> ProofOnly<Bool> {
  claim result

  var split = copy subject, split_out = List<Record>()
  split.feed(first, edit split_out)
  spec middle = split.stage(split_out)
  split.feed(second, edit split_out)

  var whole = copy subject, whole_out = List<Record>()
  whole.feed(concat([first, second]), edit whole_out)

  spec kinds = subject.pipeline.shapes
  spec early = lines.cut(kinds, subject.cutter.limit, subject.cutter.partial, first)
  spec late = lines.cut(kinds, subject.cutter.limit, early.partial, second)
  proof lines.splitting_changes_nothing(
    kinds, subject.cutter.limit, subject.cutter.partial, first, second,
  )
  proof lines_add_up(subject.stage([]), middle, early.lines, late.lines)
  proof_only(identical(split, whole) and split_out == whole_out)
}
