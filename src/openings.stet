// Decides what to make of a header inside a marked message's opening, which is all that comes
// before its first mark.
//
// An opening is written in one go, so nobody can have broken into it. If the message can't have
// stopped at the header, that's only some of its bytes. If it can, nothing says which is so.
import bytes { Bytes }
import ./ledger { Span }
import ./matching { Progress }
import ./pieces
import ./shapes { Shape }

pub type Openings {
  doubts: List<Span> = [],  // what may be one opening or several messages, in order
}

pub Openings is Bytes

pub fn Openings.new() -> Openings { Openings {} }

// Returns the size of the first piece in the rest of a line, which begins at `start`. The log is
// quiet if no open message could have a fragment in it, other than a newline.
pub fn Openings.first_size(
  edit self,
  shapes: [Shape],
  start: Size,
  line: [u8],
  is_quiet: Bool,
) -> Size {
  require line.size > 0
  claim 0 < result <= line.size

  var at = pieces.first_size(shapes, line)
  if not shapes.any(shape => shape.is_marked) { return at }
  if at == line.size or @doubts_any(Span { start, end: start + 1 }) { return at }

  reach = Reach(shapes, line, Progress(shapes))
  var progress = Progress(shapes), done: Size = 0, has_passed_stop = false
  while at < reach.end() {
    invariant 0 < at <= line.size

    for byte in line[done..at] {
      has_passed_stop =
        has_passed_stop or (progress.is_marked(shapes) and progress.can_stop(shapes))
      _ = progress.push(shapes, byte)
    }

    // If it stopped earlier, the bytes since then would have to be other messages' fragments.
    may_have_stopped = progress.can_stop(shapes) or (has_passed_stop and not is_quiet)

    // A header that only begins in the memo has to be explained by what could come after that.
    header = line[at..at + pieces.header_size(shapes, line[at..])]
    is_in_memo = at < reach.memo_end
      and (at + header.size <= reach.end()
        or (not may_have_stopped and (not is_quiet or progress.could_take(shapes, header))))

    end = if is_in_memo { reach.end() } else { reach.clear_end(shapes, line, is_quiet) }
    if end <= at { break }
    if may_have_stopped and (is_in_memo or could_begin(shapes, line[at..], is_quiet)) {
      @doubts.push(Span { start, end: start + widened(shapes, line, at, end) })
      break
    }

    (done, at) = (at, pieces.find_header(shapes, line, at + 1) else line.size)
  }

  at
}

pub fn Openings.doubts_any(self, span: Span) -> Bool {
  @doubts.get(@doubts.partition_point(each => each.end <= span.start)) is some(doubt)
    and doubt.start < span.end
}

pub fn Openings.has_doubts(self) -> Bool { not @doubts.is_empty() }

pub fn Openings.forget_before(edit self, offset: Size) {
  if @doubts.is_empty() { return }
  @doubts.remove_range(0, @doubts.partition_point(each => each.end <= offset))
}

// How far some openings could go in a line.
data Reach {
  ends: List<Size> = [],  // in order
  memo_end: Size = 0,     // of the last byte that could be their free text
}

// Follows the openings that have got as far as `progress`, and those at the headers before `until`.
fn Reach.new(shapes: [Shape], line: [u8], take progress: Progress, until: Size = 0) -> Reach {
  var reach = Reach {}
  for at, byte in line {
    if at < until and pieces.header_size(shapes, line[at..]) > 0 {
      progress.include(Progress(shapes))
    }

    if not progress.push_in_opening(shapes, byte) and at >= until { break }
    if progress.is_in_free_text(shapes) { reach.memo_end = at + 1 }
    if progress.can_stop(shapes) { reach.ends.push(at + 1) }
  }

  // The line was ended early, so they could go further.
  if progress.is_possible() { reach.ends.push(line.size) }
  reach
}

fn Reach.end(self) -> Size { @ends.last() else 0 }

// The last end that has a newline or another message after it.
fn Reach.clear_end(self, shapes: [Shape], line: [u8], is_quiet: Bool) -> Size {
  @ends.last_where(end => line.get(end) == '\n' or could_begin(shapes, line[end..], is_quiet))
    else 0
}

// A word could take in the start of any header, so only a memo is given the benefit of the doubt.
fn Reach.likely_end(self, shapes: [Shape], line: [u8]) -> Size {
  if @memo_end > 0 { @end() } else { @clear_end(shapes, line, is_quiet: false) }
}

// Says whether the bytes could begin with a message's first write.
fn could_begin(shapes: [Shape], bytes: [u8], is_quiet: Bool) -> Bool {
  header_size = pieces.header_size(shapes, bytes)
  var progress = Progress(shapes)
  for at, byte in bytes {
    if 0 < header_size <= at
        and progress.can_stop(shapes)
        and (not is_quiet or pieces.header_size(shapes, bytes[at..]) > 0) {
      return true
    }

    if not progress.push(shapes, byte) { return false }
  }

  true
}

// Returns where a doubt ends, given that the messages which may begin in it have openings too.
fn widened(shapes: [Shape], line: [u8], take from: Size, take to: Size) -> Size {
  while from < to and line.get(to) != '\n' {
    reach = Reach(shapes, line[from..], Progress.impossible(), until: to - from)
    (from, to) = (to, max(to, from + reach.likely_end(shapes, line[from..])))
  }

  to
}
