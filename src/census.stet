// Counts the beginnings that have had no ending, and says which they're taken to be.
//
// It follows just one reading, in which each fragment goes to the newest beginning that it fits, so
// it never loses track. That reading can be wrong, and no message is made from it. So an ending
// that fits nothing is still counted, or a writer that finished would be taken for dead.
import bytes { Bytes }
import ./matching { Progress, Sender }
import ./pieces { Piece }
import ./shapes { Shape }
import ./sharing

const max_reach = 32        // how many of the newest beginnings are tried
const recent_bytes = 16384  // few messages stay open for longer than this, unless they're dead
const gap_bytes = 2048      // beginnings that are closer than this may be parts of one tear

pub data Beginning {
  start: Size,
  stops: List<Progress>,         // how far it had got after each of its fragments
  has_restarted: Bool = false,   // its writer has, so it's the last to be given a fragment
  may_have_ended: Bool = false,  // in a line that looks whole, which is then the one that's open
  is_junk: Bool = false,         // so it's only a beginning if its ending comes soon
}

pub fn Beginning.progress(self) -> Progress { @stops[@stops.size - 1] }

pub fn Beginning.could_take(self, shapes: [Shape], fragment: [u8]) -> Bool {
  @stops.any(stop => stop.could_take(shapes, fragment))
}

// Says whether it could take some ending of the text, short of all of it.
pub fn Beginning.could_take_end(self, shapes: [Shape], text: [u8]) -> Bool {
  @stops.any(stop => stop.could_take_end(shapes, text, at => at > 0))
}

// Says whether a fragment of it could have passed for some of the message's free text.
pub fn Beginning.could_be_in_text(self, shapes: [Shape], message: [u8]) -> Bool {
  @stops.any(stop => stop.could_be_in_text(shapes, message))
}

// A piece is a misfit unless it fitted the beginnings just as they had been counted and followed.
pub type Fit = exact | misfit

pub type Census {
  pub readonly open: Deque<Beginning> = Deque(),  // oldest first
  guessed_at: Size = 0,  // the end of the last piece that wasn't just a beginning or an ending
  junk_at: Size? = none,  // the last line of plain junk, if it's in the window
  hidden: Beginning? = none,  // the latest that may be in a line that looks whole
}

pub Census is Bytes { removed = ["misfit_at"] }

pub fn Census.new() -> Census { Census {} }

// Removes and returns the beginnings from before `cutoff`.
pub fn Census.take_overdue(edit self, cutoff: Int) -> List<Beginning> {
  if @junk_at is some(at) and at < cutoff { @junk_at = none }

  var overdue = List<Beginning>()
  while @open.first() is some(oldest) and oldest.start < cutoff {
    overdue.push(oldest)
    _ = @open.pop_front()
  }

  overdue
}

pub fn Census.add(edit self, shapes: [Shape], piece: Piece) -> Fit {
  while @open.last() is some(newest) and newest.is_junk and piece.start - newest.start > gap_bytes {
    _ = @open.pop_back()
  }

  if piece.whole is some(message) {
    @note_restart(shapes, message.sender)
    @note_hidden_beginning(shapes, piece)
    @note_hidden_endings(shapes, piece)
    return :exact
  }

  was_hidden = @reveal_beginning(shapes, piece)
  fit = @give_out(shapes, piece)
  if was_hidden { :misfit } else { fit }
}

fn Census.give_out(edit self, shapes: [Shape], piece: Piece) -> Fit {
  if @give_without_beginning(shapes, piece) { return :exact }
  if @give_to_newest(shapes, piece) is some(fit) { return fit }
  if not @give_to_any(shapes, piece) { @count_misfit(shapes, piece) }
  :misfit
}

fn Census.reach(self) -> Size { min(@open.size, max_reach) }

// The position in `open` of the beginning that has `rank` newer ones.
fn Census.position(self, rank: Size) -> Size { @open.size - 1 - rank }

fn Census.is_recent(self, rank: Size, piece: Piece) -> Bool {
  rank < @open.size and piece.start - @open[@position(rank)].start <= recent_bytes
}

fn Census.note_restart(edit self, shapes: [Shape], sender: Sender) {
  latest = sender.latest() else return
  for rank in 0..@reach() {
    edit each = @open[@position(rank)]

    // A later fragment may have been another writer's. Without marks, that's still taken on trust.
    known = if each.stops[0].is_marked(shapes) { each.stops[0] } else { each.progress() }
    reached = known.sender().latest() else continue
    if reached.writer == latest.writer and latest.seq <= reached.seq { each.has_restarted = true }
  }
}

// A line that looks whole may hold a beginning's ending, if that would fit it in several places.
fn Census.note_hidden_endings(edit self, shapes: [Shape], line: Piece) {
  for rank in 0..@reach() {
    edit each = @open[@position(rank)]
    if line.end() - each.start > gap_bytes { return }
    if each.may_have_ended { continue }

    starts = List.filled_by(line.bytes.size, at => at)
    each.may_have_ended = starts.count(at => each.could_take(shapes, line.bytes[at..])) > 1
  }
}

// A line that has a header in a field may be a beginning, and then another writer's message.
fn Census.note_hidden_beginning(edit self, shapes: [Shape], line: Piece) {
  if @open.is_empty() { return }
  at = pieces.find_header(shapes, line.bytes, max(line.header_size, 1)) else return
  progress = Progress.of_longest_prefix(shapes, line.bytes[..at]).stopped(shapes)
  @hidden = Beginning { start: line.start, stops: [progress] }
}

// Counts that beginning once a piece fits it alone, or the piece would be given to a dead writer.
// Returns whether it was counted.
fn Census.reveal_beginning(edit self, shapes: [Shape], piece: Piece) -> Bool {
  hidden = @hidden else return false
  if piece.start - hidden.start > recent_bytes {
    @hidden = none
  } else if piece.header_size == 0
      and hidden.could_take(shapes, piece.bytes)
      and not @open.any(each => each.progress().could_take(shapes, piece.bytes)) {
    @open.push_back(Beginning { ..hidden, start: piece.start })
    @hidden = none
    return true
  }

  false
}

// What looks like a header or its id may be the next field of an open message, so that's tried
// first. Returns whether the piece could be shared out.
fn Census.give_without_beginning(edit self, shapes: [Shape], piece: Piece) -> Bool {
  if @open.is_empty() { return false }
  exact = List.filled_by(@reach(), rank => copy @open[@position(rank)].progress())
  if piece.header_size > 0
      and exact.any(each => piece.could_go_on(shapes, each))
      and @share_out(shapes, piece, exact, :nowhere) {
    return true
  }

  piece.may_have_id(shapes) and @share_out(shapes, piece, exact, :at_header)
}

// Tries ever older beginnings, and returns none if the piece couldn't be shared out.
fn Census.give_to_newest(edit self, shapes: [Shape], piece: Piece) -> Fit? {
  var exact = List<Progress>()
  if @share_out(shapes, piece, exact) { return :exact }

  for rank in 0..@reach() {
    at = @position(rank)
    exact.push(if @open[at].has_restarted { Progress.impossible() } else { @open[at].progress() })
    if @share_out(shapes, piece, exact) { return :exact }

    // A mistake about a recent beginning is likelier than the end of a long pause.
    is_before_gap = at == 0 or @open[at].start - @open[at - 1].start > gap_bytes
    if (is_before_gap or @open[at].may_have_ended) and @is_recent(rank, piece) {
      loose = List.filled_by(rank + 1, newer => @loose_progress(shapes, newer))
      if @share_out(shapes, piece, loose) {
        @guessed_at = piece.end()
        return :misfit
      }
    }
  }

  none
}

// Returns where a beginning may really be, if it has been followed wrongly.
fn Census.loose_progress(self, shapes: [Shape], rank: Size) -> Progress {
  each = @open[@position(rank)]
  if each.has_restarted { return Progress.impossible() }
  if each.start < @guessed_at {
    Progress.anywhere(shapes)
  } else {
    each.progress().loosened(shapes)
  }
}

fn Census.give_to_any(edit self, shapes: [Shape], piece: Piece) -> Bool {
  all = List.filled_by(@reach(), rank => @open[@position(rank)].progress().loosened(shapes))
  @share_out(shapes, piece, all)
}

// `candidates` has a progress for each of the newest beginnings, by rank.
fn Census.share_out(
  edit self,
  shapes: [Shape],
  piece: Piece,
  candidates: [Progress],
  beginnings: sharing.Beginnings = :anywhere,
) -> Bool {
  shares = sharing.find(shapes, piece, candidates, beginnings) else return false

  // An ending that has no letters may well have fitted others too.
  is_plain_ending = piece.bytes.ends_with("\n") and piece.bytes.any(byte => byte.is_letter())
  if shares.size > 1 or (shares[0].owner < candidates.size and not is_plain_ending) {
    @guessed_at = piece.end()
  }

  count = @open.size
  for share in shares {
    at = if share.owner < candidates.size {
      count - 1 - share.owner
    } else {
      count + share.owner - candidates.size
    }

    if at == @open.size { @open.push_back(Beginning { start: share.start, stops: [] }) }
    @open[at].stops.push(share.progress.stopped(shapes))
    if share.progress.finished(shapes) is not none { _ = @open.remove(at) }
  }

  true
}

// Counts a piece that fits no open beginning.
fn Census.count_misfit(edit self, shapes: [Shape], piece: Piece) {
  (has_header, has_newline) = (piece.header_size > 0, piece.bytes.ends_with("\n"))
  is_alone = not @is_recent(0, piece)
  if has_newline and not has_header {
    // A beginning that stopped short of its header's end may never have been counted.
    in_header = Progress.at_each(shapes, (shape, at) => at < shape.header_size)
    if is_alone and in_header.could_take(shapes, piece.bytes) { return }

    // With several messages open, what looks like junk could be fragments of them.
    is_quiet = @guessed_at <= max(piece.start - gap_bytes, 0)
    if is_quiet
        and (is_alone or @open.size == 1)
        and not Progress.anywhere(shapes).could_take(shapes, piece.bytes) {
      @junk_at = piece.start
    }
  }

  // Other junk doesn't make junk of what ends as a message does, or a writer that had finished
  // would be taken for dead.
  is_junk = has_newline
    and (@junk_at == piece.start or (@junk_at is not none and piece.ends_in_junk(shapes)))
  if has_header or not is_junk { @guessed_at = piece.end() }
  if has_header and (not has_newline or (is_junk and not @open.is_empty())) {
    stops: List<Progress> = [Progress.of_longest_prefix(shapes, piece.bytes).stopped(shapes)]
    @open.push_back(Beginning { start: piece.start, stops, is_junk })
  } else if has_newline and not (has_header or is_junk) {
    _ = @open.pop_back()
  }
}
