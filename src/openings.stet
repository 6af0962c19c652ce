// Decides what to make of a header inside a marked message's opening, which is all that comes
// before its first mark.
//
// An opening is written in one go, so nobody can have broken into it. If the message can't have
// stopped at the header, that's only some of its bytes. If it can, nothing says which is so.
import bytes { Bytes }
import ./ledger { Fragment, Span }
import ./matching { Progress }
import ./pieces
import ./shapes { Shape }

// The openings that were under way at `end`, where a line was ended early. The first is at `start`.
data Unfinished { start: Size, end: Size, progress: Progress }

pub type Openings {
  doubts: List<Span> = [],  // what may be one opening or several messages, in order
  unfinished: Unfinished? = none,
}

pub Openings is Bytes

pub fn Openings.new() -> Openings { Openings {} }

// Returns the size of the first piece in the rest of a line, which begins at `start`. The log is
// quiet if no open message could have a fragment in it, other than a newline.
pub fn Openings.first_size(
  edit self,
  shapes: [Shape],
  start: Size,
  line: [u8],
  is_quiet: Bool,
) -> Size {
  require line.size > 0
  claim 0 < result <= line.size

  var at = pieces.first_size(shapes, line)
  if not shapes.any(shape => shape.is_marked) { return at }

  @go_on(shapes, start, line)
  if at == line.size and line.ends_with("\n") { return at }
  if @doubts_any(Span { start, end: start + 1 }) { return at }

  reach = Reach(shapes, line, Progress(shapes))
  @carry(start, start + line.size, reach.rest)
  var progress = Progress(shapes), done: Size = 0, has_passed_stop = false
  while at < reach.end() {
    for byte in line[done..at] {
      has_passed_stop =
        has_passed_stop or (progress.is_marked(shapes) and progress.can_stop(shapes))
      _ = progress.push(shapes, byte)
    }

    // If it stopped earlier, the bytes since then would have to be other messages' fragments.
    may_have_stopped = progress.can_stop(shapes) or (has_passed_stop and not is_quiet)

    // A header that only begins in the memo has to be explained by what could come after that.
    header = line[at..at + pieces.header_size(shapes, line[at..])]
    is_in_memo = at < reach.memo_end
      and (at + header.size <= reach.end()
        or (not may_have_stopped and (not is_quiet or progress.could_take(shapes, header))))

    end = if is_in_memo { reach.end() } else { reach.clear_end(shapes, line, is_quiet) }
    if end <= at { break }
    if may_have_stopped and (is_in_memo or could_begin(shapes, line[at..], is_quiet)) {
      @doubt(shapes, start, start + at, line[at..], end - at)
      break
    }

    (done, at) = (at, pieces.find_header(shapes, line, at + 1) else line.size)
  }

  at
}

// Follows the openings that were under way when the start of this line was taken for all of it.
fn Openings.go_on(edit self, shapes: [Shape], start: Size, line: [u8]) {
  if not (@unfinished is some(last) and last.end <= start) { return }
  earlier = @unfinished.take() else panic("there's one")
  if earlier.end < start { return }

  reach = Reach(shapes, line, earlier.progress)
  @carry(earlier.start, start + line.size, reach.rest)
  end = reach.likely_end(shapes, line)
  if pieces.find_header(shapes, line, 0) is some(at) and at < end {
    @doubt(shapes, earlier.start, start + at, line[at..], end - at)
  }
}

fn Openings.carry(edit self, start: Size, end: Size, progress: Progress) {
  if not progress.is_possible() { return }
  if edit @unfinished is some(all) {
    all.progress.include(progress)
  } else {
    @unfinished = Unfinished { start, end, progress }
  }
}

// Doubts the opening at `start`, which may take in `size` bytes of the rest of a line. That begins
// with a header, at `offset`. The messages that may begin in those bytes have openings too.
fn Openings.doubt(edit self, shapes: [Shape], start: Size, offset: Size, rest: [u8], size: Size) {
  var from: Size = 0, to = size
  while from < to and rest.get(to) != '\n' {
    reach = Reach(shapes, rest[from..], Progress.impossible(), until: to - from)
    @carry(start, offset + rest.size, reach.rest)
    (from, to) = (to, max(to, from + reach.likely_end(shapes, rest[from..])))
  }

  @add_doubt(Span { start, end: offset + to })
}

fn Openings.add_doubt(edit self, take span: Span) {
  at = @doubts.partition_point(each => each.end <= span.start)
  while @doubts.get(at) is some(other) and other.start < span.end {
    span = Span { start: min(span.start, other.start), end: max(span.end, other.end) }
    _ = @doubts.remove(at)
  }

  @doubts.insert(at, span)
}

// Looks again at pieces that were split by other shapes. By these, an opening may run through some.
pub fn Openings.review(edit self, shapes: [Shape], held: [Fragment]) {
  if not shapes.any(shape => shape.is_marked) { return }

  var fresh = Openings()
  for line in joined(held) {
    var at: Size = 0
    while at < line.bytes.size {
      start = line.start + at
      at += fresh.first_size(shapes, start, line.bytes[at..], is_quiet: false)
      next = held.get(held.partition_point(piece => piece.start <= start))
      if next is some(piece)
          and piece.start < line.start + at
          and pieces.header_size(shapes, piece.bytes) > 0 {
        @add_doubt(Span { start, end: line.start + at })
      }
    }
  }

  for span in fresh.doubts { @add_doubt(span) }

  // If the start of the last line's opening is still here, it has now been matched again.
  if @unfinished is some(last) and not held.any(piece => piece.start == last.start) { return }
  @unfinished = take fresh.unfinished
}

// Puts together the pieces that were next to each other in a line.
fn joined(held: [Fragment]) -> List<Fragment> {
  var lines = List<Fragment>()
  for piece in held {
    if lines.last() is some(last)
        and last.span().end == piece.start
        and not last.bytes.ends_with("\n") {
      lines[lines.size - 1].bytes.extend(piece.bytes)
    } else {
      lines.push(piece)
    }
  }

  lines
}

// Says that the next bytes aren't the rest of a line.
pub fn Openings.skip_gap(edit self) { @unfinished = none }

// What was under way can't be matched again, so it may have led anywhere.
pub fn Openings.change_shapes(edit self, shapes: [Shape]) {
  edit unfinished = @unfinished else return
  unfinished.progress =
    Progress.at_each(shapes, (shape, at) => not shape.steps[..at].any(step => step.follows_mark))
}

pub fn Openings.doubts_any(self, span: Span) -> Bool {
  @doubts.get(@doubts.partition_point(each => each.end <= span.start)) is some(doubt)
    and doubt.start < span.end
}

pub fn Openings.forget_before(edit self, offset: Size) {
  if @doubts.is_empty() { return }
  @doubts.remove_range(0, @doubts.partition_point(each => each.end <= offset))
}

// How far some openings could go in a line.
data Reach {
  ends: List<Size> = [],                   // in order
  memo_end: Size = 0,                      // of the last byte that could be their free text
  rest: Progress = Progress.impossible(),  // those that are still under way, if it has no newline
}

// Follows the openings that have got as far as `progress`, and those at the headers before `until`.
fn Reach.new(shapes: [Shape], line: [u8], take progress: Progress, until: Size = 0) -> Reach {
  var reach = Reach {}
  for at, byte in line {
    if at < until and pieces.header_size(shapes, line[at..]) > 0 {
      progress.include(Progress(shapes))
    }

    if not progress.push_in_opening(shapes, byte) and at >= until { break }
    if progress.is_in_free_text(shapes) { reach.memo_end = at + 1 }
    if progress.can_stop(shapes) { reach.ends.push(at + 1) }
  }

  // The line was ended early, so they could go further.
  if progress.is_possible() { reach.ends.push(line.size) }
  reach.rest = progress
  reach
}

fn Reach.end(self) -> Size { @ends.last() else 0 }

// The last end that has a newline or another message after it.
fn Reach.clear_end(self, shapes: [Shape], line: [u8], is_quiet: Bool) -> Size {
  @ends.last_where(end => line.get(end) == '\n' or could_begin(shapes, line[end..], is_quiet))
    else 0
}

// A word could take in the start of any header, so only a memo is given the benefit of the doubt.
fn Reach.likely_end(self, shapes: [Shape], line: [u8]) -> Size {
  if @memo_end > 0 { @end() } else { @clear_end(shapes, line, is_quiet: false) }
}

// Says whether the bytes could begin with a message's first write.
fn could_begin(shapes: [Shape], bytes: [u8], is_quiet: Bool) -> Bool {
  header_size = pieces.header_size(shapes, bytes)
  var progress = Progress(shapes)
  for at, byte in bytes {
    if 0 < header_size <= at
        and progress.can_stop(shapes)
        and (not is_quiet or pieces.header_size(shapes, bytes[at..]) > 0) {
      return true
    }

    if not progress.push(shapes, byte) { return false }
  }

  true
}

// Returns how much to take of a line that has filled the window. Marked messages can follow each
// other for as long as they like, so the last one is left for the next line, as is a header's
// start.
pub fn best_break(shapes: [Shape], line: [u8]) -> Size {
  require line.size > 0
  claim 0 < result <= line.size

  if not shapes.any(shape => shape.is_marked) { return line.size }

  var openings = Openings(), last: Size = 0
  loop {
    size = openings.first_size(shapes, last, line[last..], is_quiet: true)
    if last + size == line.size { break }
    last += size
  }

  if last > 0 { last } else { pieces.find_cut_header(shapes, line) else line.size }
}
