// Gives up on the open messages, for --finish, other settings or a gap in the log.
//
// Their bytes come out at once, but the tangles aren't told. So those messages go on casting doubt,
// until they end or are taken for dead like any other.
part of untangler

// Adds to `out` all that's left, as if nothing that's open could be continued.
pub fn Untangler.finish(edit self, edit out: List<Record>) {
  // Each byte that was held, or in the unfinished line, has come out once.
  claim @pipeline.ledger.held.is_empty() and @cutter.partial.is_empty()
  claim @pipeline.ledger.end == old @pipeline.ledger.end + old @cutter.partial.size
  claim every offset: Size, byte: u8 {
    emitted(out, offset, byte)
      == accounted(old @pipeline.ledger, old out, offset, byte)
        + Int(has_byte(old @pipeline.ledger.end, old @cutter.partial, offset, byte))
  }

  claim only_adds_sound(old out, out, @pipeline.shapes) and @pipeline.shapes == old @pipeline.shapes

  @pipeline.add_line(@cutter.take_partial(), edit out)
  @pipeline.give_up(waiting_shapes: [], edit out)
  @pipeline.release_scraps(@pipeline.ledger.end, edit out)
}

// Says that bytes of the log are missing here, so that nothing is joined across this place.
pub fn Untangler.skip_gap(edit self, edit out: List<Record>) {
  // Each byte that was held, or in the unfinished line, is still accounted for once.
  claim @pipeline.ledger.end == old @pipeline.ledger.end + old @cutter.partial.size
    and @cutter.partial.is_empty()
  claim every offset: Size, byte: u8 {
    accounted(@pipeline.ledger, out, offset, byte)
      == accounted(old @pipeline.ledger, old out, offset, byte)
        + Int(has_byte(old @pipeline.ledger.end, old @cutter.partial, offset, byte))
  }

  claim only_adds_sound(old out, out, @pipeline.shapes) and @pipeline.shapes == old @pipeline.shapes

  @pipeline.add_line(@cutter.take_partial(), edit out)
  @pipeline.give_up(waiting_shapes: @pipeline.shapes, edit out)
  @pipeline.quotes.begin_line(@pipeline.ledger.end)
  @pipeline.quotes.openings.skip_gap()
}

// Changes the settings. What's open was matched under the old ones, so it's given up first.
pub fn Untangler.reconfigure(edit self, shapes: [Shape], window: Size, edit out: List<Record>) {
  // Each byte is still accounted for once, at its own offset, or is in the unfinished line.
  claim @pipeline.ledger.end + @cutter.partial.size
    == old @pipeline.ledger.end + old @cutter.partial.size
  claim every offset: Size, byte: u8 {
    accounted(@pipeline.ledger, out, offset, byte)
        + Int(has_byte(@pipeline.ledger.end, @cutter.partial, offset, byte))
      == accounted(old @pipeline.ledger, old out, offset, byte)
        + Int(has_byte(old @pipeline.ledger.end, old @cutter.partial, offset, byte))
  }

  claim @pipeline.shapes == shapes and (old out).is_prefix_of(out)
  claim every at in old out.size..out.size {
    out[at].is_sound(old @pipeline.shapes) or out[at].is_sound(shapes)
  }

  @pipeline.recover_quotes()
  if shapes == @pipeline.shapes and window == @cutter.limit { return }

  partial = @cutter.take_partial()
  @pipeline.give_up(waiting_shapes: shapes, edit out)
  @pipeline.take_settings(shapes, window, edit out)
  @cutter = LineCutter(window)
  @feed(partial, edit out)
}

// A message that's in doubt goes on waiting if it has one of `waiting_shapes`, since it may have an
// open one's ending in it.
fn Pipeline.give_up(edit self, waiting_shapes: [Shape], edit out: List<Record>) {
  if @ledger.held.is_empty() { return }

  var records = @last_records()
  records.retain(
    record => record.verdict is :scrap(_)
      or matching.whole_match(waiting_shapes, record.bytes()) is none
  )
  @shadow.hold(@shadow.undecided(@ledger))
  @hand_out(records, edit out)
}

// Returns what would come out if nothing that's open were continued.
fn Pipeline.last_records(self) -> List<Record> {
  var last = copy self, records = List<Record>()
  last.hindsight.give_up_before(@ledger.end)
  last.suspects.clear_before(@ledger.end)
  found = last.tangle.finish()
  agreed = Set.of(found.map(finding => finding.start()) + @newlines.starts() + @suspects.starts())
  last.let_out(found, edit records)

  deadline = Deadline {
    window: @tangle.window,
    owed_from: @tangle.owed_from(),
    decided_to: @ledger.end,
    is_final: true,
  }

  last.release_waiting(deadline, edit records)
  last.release_scraps(@ledger.end, edit records)
  if @hindsight.has_lost_track(@tangle) { return records }

  // The open messages' writers may well be alive, and only the first pass allows for that.
  for edit record in records {
    if record.verdict is :message(_)
        and record.fragments is [first, _, ..]
        and not agreed.has(first.start) {
      record.verdict = :scrap(:ambiguous)
    }
  }

  records
}

// Takes on new settings, and finds out what's open by those. The messages that were certain are
// left out of that, since they may have a shape that's gone.
fn Pipeline.take_settings(edit self, shapes: [Shape], window: Size, edit out: List<Record>) {
  var next = Pipeline(shapes, window), records = List<Record>()
  undecided = @shadow.pieces_for(@ledger, @shapes, shapes)
  for at, piece in undecided {
    next.ledger.skip_to(piece.start)
    next.add_piece(piece.bytes, undecided.get(at + 1)?.bytes else [], edit records)
  }

  for record in records {
    if record.verdict is :scrap(:stray | :off_mark) {
      for piece in record.fragments { @shadow.put_aside(piece) }
    }
  }

  next.ledger.skip_to(@ledger.end)
  @shadow.hold(next.ledger)
  @quotes.change_shapes(shapes)
  @quotes.openings.review(shapes, undecided)
  self = Pipeline { ..next, ledger: @ledger, quotes: @quotes, shadow: @shadow }
  @hand_out(records, edit out)
}

// Hands out what's left of the records that were made from a copy of the bytes.
fn Pipeline.hand_out(edit self, records: [Record], edit out: List<Record>) {
  found = records.map(
    record => findings.single(record.verdict, record.fragments.map(each => each.span()))
  )
  @release(@shadow.what_is_left(@ledger, found), edit out)
}
