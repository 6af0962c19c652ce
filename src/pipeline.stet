// Takes the log a line at a time, and lets out each record once nothing holds it back.
part of untangler

// All that a line can change. It has no line cutter, so it can't depend on where a read ended.
pub type Pipeline {
  shapes: List<Shape>,
  ledger: Ledger = Ledger(),
  tangle: Tangle,
  hindsight: Hindsight = Hindsight(),
  quotes: Quotes = Quotes(),
  shadow: Shadow = Shadow(),
  newlines: Newlines = Newlines(),
  suspects: Suspects = Suspects(),
}

pub Pipeline is Bytes

fn Pipeline.new(take shapes: List<Shape>, window: Size) -> Pipeline {
  Pipeline { shapes, tangle: Tangle(window) }
}

fn Pipeline.add_line(edit self, line: [u8], edit out: List<Record>) {
  // Each byte of the line is accounted for once, at its own offset, and nothing else changes.
  claim @ledger.end == old @ledger.end + line.size
  claim every offset: Size, byte: u8 {
    accounted(@ledger, out, offset, byte)
      == accounted(old @ledger, old out, offset, byte)
        + Int(has_byte(old @ledger.end, line, offset, byte))
  }

  claim only_adds_sound(old out, out, @shapes) and @shapes == old @shapes

  var at = 0
  while at < line.size {
    invariant 0 <= at <= line.size and @ledger.end == old @ledger.end + at

    size = @quotes.openings.first_size(@shapes, @ledger.end, line[at..], @tangle.is_quiet(@shapes))
    bytes = line[at..at + size]
    @add_piece(bytes, line[at + size..], edit out)
    at += bytes.size
  }
}

// `rest` is what follows the piece in its line.
fn Pipeline.add_piece(edit self, bytes: [u8], rest: [u8], edit out: List<Record>) {
  piece = Piece(@shapes, @ledger.end, bytes, rest)
  @ledger.add(bytes)
  @shadow.add(bytes)
  @quotes.add(@shapes, piece.start, bytes, @tangle.window)
  fit = @hindsight.add(@shapes, @tangle, piece)
  (found, clues) = @tangle.add(@shapes, @shadow.undecided(@ledger), piece)
  @hindsight.correct(@tangle)
  @tell_suspects(piece, clues, fit)
  @let_out(found, edit out)

  deadline = Deadline {
    window: @tangle.window,
    owed_from: @tangle.owed_from(),
    decided_to: @tangle.horizon(),
  }

  @release_waiting(deadline, edit out)
  horizon = @suspects.hold_back(@newlines.hold_back(@hindsight.horizon(@tangle)))
  @release_scraps(horizon, edit out)
  @quotes.forget_before(horizon)
  @suspects.forget_before(horizon)
  @shadow.forget_before(horizon, @tangle.window)
}

fn Pipeline.tell_suspects(edit self, piece: Piece, clues: Clues, fit: Fit) {
  @suspects.note_writer(piece)
  @suspects.clear_before(piece.end() - @tangle.window)
  if clues.open_at_stray is some(open) {
    @suspects.add_leftover(@shapes, piece, open)
  } else if fit is :misfit and @tangle.has_lost_track() {
    // While the tangle has lost track, only the count can tell that a piece is left over.
    @suspects.add_leftover(@shapes, piece, @hindsight.open_progress())
  }

  for hidden in clues.hidden { @suspects.add(@shapes, hidden) }
}

// Hands out what the tangle has found, and then what hindsight adds, unless it has to wait.
fn Pipeline.let_out(edit self, take found: List<Frozen<Finding>>, edit out: List<Record>) {
  claim @ledger.end == old @ledger.end
  claim every offset: Size, byte: u8 {
    accounted(@ledger, out, offset, byte) == accounted(old @ledger, old out, offset, byte)
  }

  claim only_adds_sound(old out, out, @shapes) and @shapes == old @shapes

  screened = @hindsight.screen(@shapes, @shadow.undecided(@ledger), @tangle, found)
  @hold_or_release(screened, edit out)
  added = @hindsight.catch_up(@shapes, @shadow.undecided(@ledger), edit @tangle)
  @hold_or_release(added, edit out)
}

// Holds the findings that have to wait for a newline or a hidden message, and hands out the others.
fn Pipeline.hold_or_release(edit self, take found: List<Frozen<Finding>>, edit out: List<Record>) {
  if found.is_empty() { return }
  if @shapes.any(shape => shape.is_marked) { found = @newlines.keep(@ledger, @quotes, found) }
  @settle(@suspects.keep(@shapes, @shadow.undecided(@ledger), found), edit out)
}

// Hands out the findings whose wait is over, and the newlines that are left over.
fn Pipeline.release_waiting(edit self, deadline: Deadline, edit out: List<Record>) {
  claim @ledger.end == old @ledger.end
  claim every offset: Size, byte: u8 {
    accounted(@ledger, out, offset, byte) == accounted(old @ledger, old out, offset, byte)
  }

  claim only_adds_sound(old out, out, @shapes) and @shapes == old @shapes

  loop {
    finding = @newlines.next_text(@shapes, @ledger, @quotes, deadline)
      else @newlines.next_stray(@ledger, @shadow.is_holding())
      else break
    @settle(@suspects.keep(@shapes, @ledger, [finding]), edit out)
  }

  while @suspects.next(@shapes, @shadow.undecided(@ledger)) is some(finding) {
    @settle([finding], edit out)
  }
}

// Hands out the findings, apart from any bytes that came out when their message was given up.
fn Pipeline.settle(edit self, take found: List<Frozen<Finding>>, edit out: List<Record>) {
  @release(@shadow.settle(@ledger, found), edit out)
}

// Hands out the bytes of each finding.
fn Pipeline.release(edit self, found: [Frozen<Finding>], edit out: List<Record>) {
  claim @ledger.end == old @ledger.end
  claim every offset: Size, byte: u8 {
    accounted(@ledger, out, offset, byte) == accounted(old @ledger, old out, offset, byte)
  }

  claim only_adds_sound(old out, out, @shapes) and @shapes == old @shapes

  for finding in found {
    out.push(checked(@shapes, @quotes, Record {
      verdict: finding.verdict,
      fragments: @ledger.release_all(finding.spans),
    }))
  }
}

// A log can fool the matcher, with two names that have the same hash, so this is no reason to stop.
fn checked(shapes: [Shape], quotes: Quotes, take record: Record) -> Record {
  claim result.is_sound(shapes) and result.fragments == old record.fragments

  if record.verdict is :message(name)
      and not (conformance.check(shapes, name, record.bytes())
        and conformance.check_joins(shapes, name, record.fragments)) {
    record.verdict = :scrap(:stray)
  }

  if record.verdict is :message(_)
      and quotes.rules_out(shapes, record.fragments.map(fragment => fragment.span())) {
    record.verdict = :scrap(:ambiguous)
  }

  if record.fragments.any(fragment => quotes.openings.doubts_any(fragment.span())) {
    record.verdict = :scrap(:ambiguous)
  }

  // A sealed line that quotes a whole message could also be a dead writer's start, and that
  // message.
  if record.verdict is :message(name)
      and shapes.any(shape => shape.is_sealed and shape.name == name)
      and record.fragments is [line]
      and pieces.ends_in_message(shapes, line.bytes) {
    record.verdict = :scrap(:ambiguous)
  }

  record
}

// What's left before the horizon is part of no finding, and never will be, so it's a scrap.
fn Pipeline.release_scraps(edit self, horizon: Size, edit out: List<Record>) {
  claim @ledger.end == old @ledger.end
  claim if horizon >= @ledger.end { @ledger.held.is_empty() }
  claim (old out).is_prefix_of(out)
    and every at in old out.size..out.size { out[at].verdict is :scrap(_) }
  claim every offset: Size, byte: u8 {
    accounted(@ledger, out, offset, byte) == accounted(old @ledger, old out, offset, byte)
  }

  spec earlier = out
  leftovers = @ledger.release_before(horizon)
  for index, fragment in leftovers {
    invariant earlier.is_prefix_of(out)
      and every at in earlier.size..out.size { out[at].verdict is :scrap(_) }
    invariant every offset: Size, byte: u8 {
      emitted(out, offset, byte)
        == emitted(earlier, offset, byte) + copies(leftovers[..index], offset, byte)
    }

    out.push(Record {
      verdict: :scrap(@hindsight.reason_at(fragment.start)),
      fragments: [fragment],
    })
  }
}

// A checkpoint from before there were quotes may be holding a message that's in a memo.
fn Pipeline.recover_quotes(edit self) {
  if @quotes.end() >= @ledger.end { return }

  var quotes = Quotes()
  kept = @hindsight.kept_pieces()
  kept_from = kept.first()?.start else @ledger.end
  for piece in @ledger.held.filter(each => each.start < kept_from).into_list() + kept {
    quotes.add(@shapes, piece.start, piece.bytes, @tangle.window)
  }

  if quotes.end() < @ledger.end { quotes.begin_line(@ledger.end) }
  @quotes = quotes
}
