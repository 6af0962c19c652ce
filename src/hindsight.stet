// Makes a second pass over a stretch of the log, once it's known which beginnings were never
// continued.
//
// In the first pass, a dead writer can't be told from one that has paused. It puts whole lines
// in doubt, each later ending could be its own, and a few such writers make the tangle lose track.
// So the pieces are kept for as long as a beginning is open. If the window passes and one still is,
// a second tangle reads them without it, and finds the messages that the first one couldn't.
import bytes { Bytes }
import ./census { Beginning, Census, Fit }
import ./findings { Finding, Reason }
import ./ledger { Fragment, Ledger, Span }
import ./matching { Progress }
import ./pieces { Piece }
import ./sequences { Sequences }
import ./shapes { Shape }
import ./tangle { Tangle }

// A piece that may have to be read again, and how many beginnings were open or dead after it.
data Kept {
  bytes: List<u8>,
  unended: Size,
  start: Size = 0,  // if that's before the last piece's end, it follows that piece
}

// The log since no beginning was open.
data Stretch {
  tangle: Tangle,
  ledger: Ledger,  // the second tangle's own copy of the bytes, since some have already come out
  unread: Deque<Kept> = Deque(),
  dead_ahead: Deque<Beginning> = Deque(),   // in the unread pieces
  dead_behind: Deque<Beginning> = Deque(),  // in the last window that was read
  sequences: Sequences = Sequences(),       // of its whole lines, read or not
  dead_count: Size = 0,                     // in all that was read
}

pub type Hindsight {
  census: Census = Census(),
  stretch: Stretch? = none,
  tangled: List<Span> = [],  // what the first tangle lost track of, in order
}

pub Hindsight is Bytes

pub fn Hindsight.new() -> Hindsight { Hindsight {} }

// Call it before the first tangle is given the piece. Returns how that fitted the count.
pub fn Hindsight.add(edit self, shapes: [Shape], first: Tangle, piece: Piece) -> Fit {
  @give_up_before(piece.end() - first.window)
  fit = @census.add(shapes, piece)
  if @stretch is none and not @census.open.is_empty() {
    @stretch = Stretch { tangle: first.with_nothing_open(), ledger: Ledger(piece.start) }
  }

  edit stretch = @stretch else return fit
  if piece.whole?.sender.latest() is some(latest) { stretch.sequences.put(latest) }
  unended = @census.open.size + stretch.dead_ahead.size + stretch.dead_count
  stretch.unread.push_back(Kept { bytes: piece.bytes, unended, start: piece.start })
  fit
}

// Call it after that. The count may have taken a field for a header, and if the first tangle has
// found an ending for every beginning, nobody has died.
pub fn Hindsight.correct(edit self, first: Tangle) {
  if @stretch is some(stretch)
      and not @census.open.is_empty()
      and first.has_ended_all_from(stretch.ledger.end) {
    _ = @census.take_overdue(first.end)
  }
}

// Returns how far the open messages have got, by the count.
pub fn Hindsight.open_progress(self) -> List<Progress> { @census.open.map(each => each.progress()) }

// Returns the pieces that are kept for a second pass, whether or not they've come out.
pub fn Hindsight.kept_pieces(self) -> List<Fragment> {
  stretch = @stretch else return []
  var all = copy stretch.ledger
  for kept in stretch.unread {
    all.skip_to(kept.start)
    all.add(kept.bytes)
  }

  all.held.into_list()
}

// Takes the open beginnings from before `cutoff` to be dead.
pub fn Hindsight.give_up_before(edit self, cutoff: Int) {
  overdue = @census.take_overdue(cutoff)
  edit stretch = @stretch else return
  for dead in take overdue { stretch.dead_ahead.push_back(dead) }
}

// Returns those of the first tangle's findings that can come out now.
pub fn Hindsight.screen(
  edit self,
  shapes: [Shape],
  ledger: Ledger,
  first: Tangle,
  take found: List<Frozen<Finding>>,
) -> List<Frozen<Finding>> {
  // It adds nothing, and lets no fragment through that a forgotten beginning could have had.
  claim every finding in result {
    (old found).has(finding)
      and ledger.peek(finding.spans) is some(fragments)
      and not (old self).may_have_forgotten(shapes, first, fragments)
  }

  // It has no other reason to hold back a message whose bytes haven't come out.
  claim every finding in old found {
    if finding.verdict is :message(_) and ledger.peek(finding.spans) is some(fragments) {
      result.has(finding) or (old self).may_have_forgotten(shapes, first, fragments)
    }
  }

  if found is [only] and only.verdict is :scrap(:too_tangled) and @stretch is not none {
    @note_tangled(only.spans[0], ledger)
    return []
  }

  found.retain(
    finding => ledger.peek(finding.spans) is some(fragments)
      and not @fits_forgotten(shapes, first, fragments)
  )
  found
}

// The first tangle has forgotten what was open when it last lost track.
fn Hindsight.fits_forgotten(self, shapes: [Shape], first: Tangle, fragments: [List<u8>]) -> Bool {
  claim result == @may_have_forgotten(shapes, first, fragments)

  lost = @tangled.last() else return false
  if fragments.size == 1 or first.is_rough() { return false }
  @census.open.any(each => each.start < lost.end and could_take_later(each, shapes, fragments))
}

fn could_take_later(beginning: Beginning, shapes: [Shape], fragments: [List<u8>]) -> Bool {
  claim result == fits_later_fragment(beginning, shapes, fragments)

  for at in 1..fragments.size {
    if beginning.could_take(shapes, fragments[at]) { return true }
  }

  false
}

// Says whether a message has a fragment that fits a beginning which is still open from before the
// tangle last lost track. That isn't asked of a log that's being cut inside fields.
pub spec fn Hindsight.may_have_forgotten(
  self,
  shapes: [Shape],
  first: Tangle,
  fragments: [List<u8>],
) -> Bool {
  lost = @tangled.last() else return false
  not first.is_rough() and any each in @census.open.items() {
    each.start < lost.end and fits_later_fragment(each, shapes, fragments)
  }
}

pub spec fn fits(beginning: Beginning, shapes: [Shape], bytes: [u8]) -> Bool {
  beginning.could_take(shapes, bytes) returns _ and beginning.could_take(shapes, bytes)
}

pub spec fn fits_later_fragment(
  beginning: Beginning,
  shapes: [Shape],
  fragments: [List<u8>],
) -> Bool {
  any at in 1..fragments.size { fits(beginning, shapes, fragments[at]) }
}

fn Hindsight.note_tangled(edit self, span: Span, ledger: Ledger) {
  if @tangled.last()?.end == span.start {
    @tangled[@tangled.size - 1].end = span.end
  } else {
    @tangled.retain(earlier => earlier.end > ledger.held[0].start)
    @tangled.push(span)
  }
}

// Says whether the first tangle lost track of bytes that are still undecided.
pub fn Hindsight.has_lost_track(self, first: Tangle) -> Bool {
  @tangled.last() is some(span) and span.end > @horizon(first)
}

// Says why bytes that are part of no finding are a scrap.
pub fn Hindsight.reason_at(self, offset: Size) -> Reason {
  if @tangled.any(span => span.start <= offset < span.end) { :too_tangled } else { :ambiguous }
}

// Returns the messages that a second pass finds. If that reaches the end of the log with nothing
// open, it takes the first tangle's place.
pub fn Hindsight.catch_up(
  edit self,
  shapes: [Shape],
  ledger: Ledger,
  edit first: Tangle,
) -> List<Frozen<Finding>> {
  claim every finding in result {
    old @stretch is some(stretch) and stretch.may_let_out(shapes, ledger, finding)
  }

  edit stretch = @stretch else return []
  has_dead = stretch.dead_count + stretch.dead_ahead.size > 0
  var found = List<Frozen<Finding>>()
  if @census.open.first() is some(oldest) {
    if ledger.end - stretch.ledger.end > first.window {
      found = stretch.read_to(shapes, ledger, oldest.start)
    }
  } else {
    if has_dead {
      found = stretch.read_to(shapes, ledger, ledger.end)
      first = copy stretch.tangle
    }

    @stretch = none
  }

  found
}

// No later finding of either tangle will have a byte from before this offset.
pub fn Hindsight.horizon(self, first: Tangle) -> Size {
  if @stretch is some(stretch) {
    min(stretch.tangle.horizon(), first.horizon())
  } else {
    first.horizon()
  }
}

spec fn Stretch.dead(self) -> [Beginning] { @dead_behind.items() + @dead_ahead.items() }

// The second pass only lets out a message, and none that a dead writer within the window of it
// could have had a part in.
spec fn Stretch.may_let_out(self, shapes: [Shape], ledger: Ledger, finding: Finding) -> Bool {
  finding.verdict is :message(_)
    and ledger.peek(finding.spans) is some(fragments)
    and every dead in @dead() {
      if is_in_reach(dead, finding, @tangle.window) {
        not could_have_part(dead, shapes, @sequences, fragments)
      }
    }
}

spec fn is_in_reach(dead: Beginning, finding: Finding, window: Int) -> Bool {
  any span in finding.spans { dead.start < span.end and span.start <= dead.start + window }
}

// A whole line is always believed. Of a torn message, a dead beginning could have had any later
// fragment, or any ending at all unless the message's writer is known to have gone on.
spec fn could_have_part(
  dead: Beginning,
  shapes: [Shape],
  sequences: Sequences,
  fragments: [List<u8>],
) -> Bool {
  fits_later_fragment(dead, shapes, fragments)
    or (fragments.size > 1
      and unless_writer_went_on(shapes, sequences, fragments) is some(text)
      and dead.could_take_end(shapes, text) returns _
      and dead.could_take_end(shapes, text))
}

// Reads the pieces that end by `offset`. `waiting` has the bytes that haven't come out.
fn Stretch.read_to(
  edit self,
  shapes: [Shape],
  waiting: Ledger,
  offset: Size,
) -> List<Frozen<Finding>> {
  claim every finding in result { (old self).may_let_out(shapes, waiting, finding) }
  claim every dead in (old self).dead() { @remembers(dead, @tangle.spent.horizon) }

  if not is_in_order(@dead_ahead) { panic("the census lists its beginnings oldest first") }

  var messages = List<Frozen<Finding>>()
  while @unread.first() is some(next) and max(@ledger.end, next.start) + next.bytes.size <= offset {
    invariant every dead in (old self).dead() { @remembers(dead, @tangle.spent.horizon) }
    invariant every finding in messages { (old self).may_let_out(shapes, waiting, finding) }

    spec earlier = @tangle.spent.horizon
    kept = @unread.pop_front() else panic("there's a next piece")
    @ledger.skip_to(kept.start)
    following = @unread.first()?.bytes else []
    piece = Piece(shapes, @ledger.end, kept.bytes, following)
    @ledger.add(kept.bytes)
    var found = @tangle.add(shapes, @ledger, piece).0
    @bury_dead()

    // The count is the better judge of this, since a dead writer may have left later fragments.
    if kept.unended == @dead_count and not @tangle.is_calm() { found.append(@tangle.finish()) }

    prove every finding in found {
      every span in finding.spans { earlier <= span.start and span.end <= @ledger.end }
    }

    prove every dead in (old self).dead() { @remembers(dead, earlier) }

    // So each dead beginning that's near a finding has been buried, and hasn't been dropped yet.
    prove every finding in found {
      every dead in (old self).dead() {
        if is_in_reach(dead, finding, @tangle.window) { @dead_behind.items().has(dead) }
      }
    }

    messages.append(found.filter(finding => @is_believed(shapes, waiting, finding)))
    _ = @ledger.release_before(@tangle.horizon())
    drop_before(edit @dead_behind, @tangle.horizon() - @tangle.window)
  }

  messages
}

// A dead beginning is kept until the horizon is more than a window past it.
spec fn Stretch.remembers(self, dead: Beginning, horizon: Int) -> Bool {
  @dead().has(dead) or dead.start + @tangle.window < horizon
}

spec fn is_sorted_by_start(beginnings: [Beginning]) -> Bool {
  every j in 0..beginnings.size {
    every i in 0..j { beginnings[i].start <= beginnings[j].start }
  }
}

fn is_in_order(beginnings: Deque<Beginning>) -> Bool {
  claim if result { is_sorted_by_start(beginnings.items()) }

  for at in 1..beginnings.size {
    if beginnings[at - 1].start > beginnings[at].start { return false }
  }

  true
}

fn drop_before(edit beginnings: Deque<Beginning>, cutoff: Int) {
  claim every each in (old beginnings).items() {
    beginnings.items().has(each) or each.start < cutoff
  }

  while beginnings.first() is some(oldest) and oldest.start < cutoff { _ = beginnings.pop_front() }
}

fn Stretch.bury_dead(edit self) {
  proved require is_sorted_by_start(@dead_ahead.items())
  claim is_sorted_by_start(@dead_ahead.items()) and @dead() == (old self).dead()
  claim every dead in @dead_ahead.items() { dead.start >= @ledger.end }
  claim @tangle.window == old @tangle.window and @tangle.end == old @tangle.end
  claim @tangle.spent.horizon >= old @tangle.spent.horizon

  while @dead_ahead.first() is some(dead) and dead.start < @ledger.end {
    @tangle.forget(dead.start)
    @dead_behind.push_back(dead)
    @dead_count += 1
    _ = @dead_ahead.pop_front()
  }
}

// Who died is only assumed as far as whole lines go.
fn Stretch.is_believed(self, shapes: [Shape], waiting: Ledger, finding: Frozen<Finding>) -> Bool {
  claim if result {
    finding.verdict is :message(_)
      and waiting.peek(finding.spans) is some(fragments)
      and every dead in @dead_behind.items() {
        not could_have_part(dead, shapes, @sequences, fragments)
      }
  }

  if finding.verdict is :scrap(_) { return false }
  fragments = waiting.peek(finding.spans) else return false
  if fragments is [line] and line.ends_with("\n") { return true }
  if fragments[1..].any(fragment => @fits_dead(shapes, fragment)) { return false }

  whole = fragments.flat_map(fragment => fragment)
  if @dead_behind.any(dead => dead.could_be_in_text(shapes, whole)) { return false }

  // Its own writer could be the one that died, just where the other went on.
  text = unless_writer_went_on(shapes, @sequences, fragments) else return true
  not @dead_behind.any(dead => dead.could_take_end(shapes, text))
}

fn Stretch.fits_dead(self, shapes: [Shape], bytes: [u8]) -> Bool {
  @dead_behind.any(dead => dead.could_take(shapes, bytes))
}

// Returns a message's text, or none if its writer is known to have written a later one.
fn unless_writer_went_on(shapes: [Shape], written: Sequences, fragments: [List<u8>]) -> List<u8>? {
  text = fragments.flat_map(fragment => fragment)
  line = if text.ends_with("\n") { copy text } else { concat([text, "\n"]) }
  has_gone_on = matching.whole_match(shapes, line)?.sender.latest() is some(latest)
    and written.get([], latest.writer) is some(reached)
    and reached > latest.seq
  if has_gone_on { none } else { text }
}
