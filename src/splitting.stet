// Proves that the records don't depend on how the reads were split.
part of untangler

// All that a line can change.
pub data Stage {
  ledger: Ledger,
  tangle: Tangle,
  hindsight: Hindsight,
  quotes: Quotes,
  shadow: Shadow,
  newlines: Newlines,
  suspects: Suspects,
  out: List<Record>,
}

pub spec fn Untangler.stage(self, out: List<Record>) -> Stage {
  Stage {
    ledger: @ledger,
    tangle: @tangle,
    hindsight: @hindsight,
    quotes: @quotes,
    shadow: @shadow,
    newlines: @newlines,
    suspects: @suspects,
    out,
  }
}

// To a proof, this is none if the call doesn't return.
pub fn after_line(shapes: [Shape], stage: Stage, line: [u8]) -> Stage? {
  var next = copy stage
  add_line(
    shapes,
    edit next.ledger,
    edit next.tangle,
    edit next.hindsight,
    edit next.quotes,
    edit next.shadow,
    edit next.newlines,
    edit next.suspects,
    line,
    edit next.out,
  )
  next
}

pub spec fn after_lines(shapes: [Shape], stage: Stage, all: [List<u8>]) -> Stage? {
  last = all.last() else return stage
  if last.size > Size.max_items() { return none }
  after_line(shapes, try after_lines(shapes, stage, all[..all.size - 1]), last)
}

proof fn lines_add_up(
  shapes: [Shape],
  start: Stage,
  middle: Stage,
  first: [List<u8>],
  second: [List<u8>],
) {
  claim if identical(after_lines(shapes, start, first), some(middle)) {
    identical(after_lines(shapes, start, first + second), after_lines(shapes, middle, second))
  }

  if second.size > 0 {
    lines_add_up(shapes, start, middle, first, second[..second.size - 1])
  }
}

// From any state, two reads give the same records and leave the same state as one read of both.
pub fn splitting_changes_nothing(subject: Untangler, first: [u8], second: [u8]) -> ProofOnly<Bool> {
  claim result

  var split = copy subject, split_out = List<Record>()
  split.feed(first, edit split_out)
  spec middle = split.stage(split_out)
  split.feed(second, edit split_out)

  var whole = copy subject, whole_out = List<Record>()
  whole.feed(concat([first, second]), edit whole_out)

  spec early = lines.cut(subject.shapes, subject.cutter.limit, subject.cutter.partial, first)
  spec late = lines.cut(subject.shapes, subject.cutter.limit, early.partial, second)
  proof lines.splitting_changes_nothing(
    subject.shapes, subject.cutter.limit, subject.cutter.partial, first, second,
  )
  proof lines_add_up(subject.shapes, subject.stage([]), middle, early.lines, late.lines)
  proof_only(identical(split, whole) and split_out == whole_out)
}
