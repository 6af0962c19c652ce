// Reads a stretch of the log again, once it's known which beginnings were never continued.
//
// On the first reading, a dead writer can't be told from one that has paused. It puts whole lines
// in doubt, each later ending could be its own, and a few such writers make the tangle give up. So
// the pieces are kept for as long as a beginning is open. If the window passes and one still is, a
// second tangle reads them without it, and finds the messages that the first one couldn't.
import bytes { Bytes }
import ./census { Beginning, Census }
import ./findings { Finding, Reason }
import ./ledger { Ledger, Span }
import ./matching
import ./pieces { Piece }
import ./sequences { Sequences }
import ./shapes { Shape }
import ./tangle { Tangle }

// A piece that may have to be read again, and how many beginnings were open or dead after it.
data Kept { bytes: List<u8>, unended: Size }

// The log since no beginning was open.
data Stretch {
  tangle: Tangle,
  ledger: Ledger,  // the second tangle's own copy of the bytes, since some have already come out
  unread: Deque<Kept> = Deque(),
  dead_ahead: Deque<Beginning> = Deque(),   // in the unread pieces
  dead_behind: Deque<Beginning> = Deque(),  // in the last window that was read
  sequences: Sequences = Sequences(),       // of its whole lines, read or not
  dead_count: Size = 0,                     // in all that was read
}

pub type Hindsight {
  census: Census = Census(),
  stretch: Stretch? = none,
  tangled: List<Span> = [],  // what the first tangle gave up on, in order
}

pub Hindsight is Bytes

pub fn Hindsight.new() -> Hindsight { Hindsight {} }

// Call it before the first tangle is given the piece.
pub fn Hindsight.add(edit self, shapes: [Shape], first: Tangle, piece: Piece) {
  @give_up_before(piece.end() - first.window)
  @census.add(shapes, piece)
  if @stretch is none and not @census.open.is_empty() {
    @stretch = Stretch { tangle: first.with_nothing_open(), ledger: Ledger(piece.start) }
  }

  edit stretch = @stretch else return
  if piece.whole?.sender.latest() is some(latest) { stretch.sequences.put(latest) }
  unended = @census.open.size + stretch.dead_ahead.size + stretch.dead_count
  stretch.unread.push_back(Kept { bytes: piece.bytes, unended })
}

// Takes the open beginnings from before `cutoff` to be dead.
pub fn Hindsight.give_up_before(edit self, cutoff: Int) {
  overdue = @census.take_overdue(cutoff)
  edit stretch = @stretch else return
  for dead in take overdue { stretch.dead_ahead.push_back(dead) }
}

// Returns those of the first tangle's findings that can come out now.
pub fn Hindsight.screen(
  edit self,
  shapes: [Shape],
  ledger: Ledger,
  first: Tangle,
  take found: List<Frozen<Finding>>,
) -> List<Frozen<Finding>> {
  if found is [only] and only.verdict is :scrap(:too_tangled) and @stretch is not none {
    @note_tangled(only.spans[0], ledger)
    return []
  }

  // It has forgotten what was open when it last gave up.
  forgot_at = if first.is_rough() { 0 } else { @tangled.last()?.end else 0 }
  found.retain(finding => {
    fragments = ledger.peek(finding.spans) else return false
    fragments.size == 1
      or not @census.open.any(
        each => each.start < forgot_at
          and fragments[1..].any(fragment => each.could_take(shapes, fragment))
      )
  })

  found
}

fn Hindsight.note_tangled(edit self, span: Span, ledger: Ledger) {
  if @tangled.last()?.end == span.start {
    @tangled[@tangled.size - 1].end = span.end
  } else {
    @tangled.retain(earlier => earlier.end > ledger.held[0].start)
    @tangled.push(span)
  }
}

// Says why bytes that are part of no finding are a scrap.
pub fn Hindsight.reason_at(self, offset: Size) -> Reason {
  if @tangled.any(span => span.start <= offset < span.end) { :too_tangled } else { :ambiguous }
}

// Returns the messages that a second reading finds. If that reaches the end of the log with nothing
// open, it takes the first tangle's place.
pub fn Hindsight.catch_up(
  edit self,
  shapes: [Shape],
  ledger: Ledger,
  edit first: Tangle,
) -> List<Frozen<Finding>> {
  edit stretch = @stretch else return []
  has_dead = stretch.dead_count + stretch.dead_ahead.size > 0
  var found = List<Frozen<Finding>>()
  if @census.open.first() is some(oldest) {
    if ledger.end - stretch.ledger.end > first.window {
      found = stretch.read_to(shapes, oldest.start)
    }
  } else {
    if has_dead {
      found = stretch.read_to(shapes, ledger.end)
      first = copy stretch.tangle
    }

    @stretch = none
  }

  found.retain(finding => ledger.peek(finding.spans) is not none)
  found
}

// No later finding of either tangle will have a byte from before this offset.
pub fn Hindsight.horizon(self, first: Tangle) -> Size {
  if @stretch is some(stretch) {
    min(stretch.tangle.horizon(), first.horizon())
  } else {
    first.horizon()
  }
}

// Reads the pieces that end by `offset`.
fn Stretch.read_to(edit self, shapes: [Shape], offset: Size) -> List<Frozen<Finding>> {
  var messages = List<Frozen<Finding>>()
  while @unread.first() is some(next) and @ledger.end + next.bytes.size <= offset {
    kept = @unread.pop_front() else panic("there's a next piece")
    piece = Piece(shapes, @ledger.end, kept.bytes)
    @ledger.add(kept.bytes)
    var found = @tangle.add(shapes, @ledger, piece)
    @bury_dead()

    // The count is the better judge of this, since a dead writer may have left later fragments.
    if kept.unended == @dead_count and not @tangle.is_calm() { found.append(@tangle.finish()) }

    messages.append(found.filter(finding => @is_believed(shapes, finding)))
    horizon = @tangle.horizon()
    _ = @ledger.release_before(horizon)
    while @dead_behind.first() is some(dead) and horizon - dead.start > @tangle.window {
      _ = @dead_behind.pop_front()
    }
  }

  messages
}

fn Stretch.bury_dead(edit self) {
  while @dead_ahead.first() is some(dead) and dead.start < @ledger.end {
    @tangle.forget(dead.start)
    @dead_behind.push_back(dead)
    @dead_count += 1
    _ = @dead_ahead.pop_front()
  }
}

// Who died is only assumed as far as whole lines go.
fn Stretch.is_believed(self, shapes: [Shape], finding: Frozen<Finding>) -> Bool {
  if finding.verdict is :scrap(_) { return false }
  if finding.spans.size == 1 { return true }

  fragments = @ledger.peek(finding.spans) else panic("nothing after the horizon is released")
  if fragments[1..].any(fragment => @fits_dead(shapes, fragment)) { return false }

  // Its own writer could be the one that died, just where the other went on.
  bytes = fragments.flat_map(fragment => fragment)
  @has_gone_on(shapes, bytes)
    or not List.filled_by(bytes.size - 1, at => at + 1).any(at => @fits_dead(shapes, bytes[at..]))
}

fn Stretch.fits_dead(self, shapes: [Shape], bytes: [u8]) -> Bool {
  @dead_behind.any(dead => dead.could_take(shapes, bytes))
}

// Says whether a message's writer is known to have written a later one.
fn Stretch.has_gone_on(self, shapes: [Shape], message: [u8]) -> Bool {
  matching.whole_match(shapes, message)?.sender.latest() is some(latest)
    and @sequences.get([], latest.writer) is some(reached)
    and reached > latest.seq
}
