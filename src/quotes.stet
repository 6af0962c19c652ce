// Remembers the lines whose free text may be quoting a message.
//
// A header in a memo looks just like another writer breaking in, and the tangle takes it for that.
// So if a line has a shape when it's taken whole, no other message may have any of its free text,
// and its own message may not come out with some of that missing.
import bytes { Bytes }
import ./ledger { Span }
import ./matching { Progress }
import ./openings { Openings }
import ./shapes { Shape }

// A line, or the end of a long one.
data Line {
  start: Size,
  bytes: List<u8> = [],
  skipped: Progress? = none,  // how far the line had got by `start`, if it began earlier
}

fn Line.end(self) -> Size { @start + @bytes.size }

fn Line.progress_at_start(self, shapes: [Shape]) -> Progress { @skipped else Progress(shapes) }

fn Line.keep_last(edit self, shapes: [Shape], size: Size) {
  var progress = @progress_at_start(shapes)
  count = @bytes.size - size
  _ = progress.extend(shapes, @bytes[..count])
  @bytes.remove_range(0, count)
  (@start, @skipped) = (@start + count, progress)
}

pub type Quotes {
  lines: List<Line> = [],  // those that have a shape and came in several pieces, in order
  latest: Line = Line { start: 0 },  // which has had no newline yet
  pub openings: Openings = Openings(),  // which show such memos even in a torn line
}

pub Quotes is Bytes

pub fn Quotes.new() -> Quotes { Quotes {} }

// The offset of the end of the last piece.
pub fn Quotes.end(self) -> Size { @latest.end() }

// Takes a piece. If it doesn't follow the last one, it's taken to begin a line.
pub fn Quotes.add(edit self, shapes: [Shape], start: Size, bytes: [u8], window: Size) {
  if start != @end() { @begin_line(start) }

  if not bytes.ends_with("\n") {
    @latest.bytes.extend(bytes)

    // No message can still begin more than a window back.
    if @latest.bytes.size > 2 * window { @latest.keep_last(shapes, window) }
    return
  }

  if not @latest.bytes.is_empty() {
    @latest.bytes.extend(bytes)
    if @latest.progress_at_start(shapes).could_take(shapes, @latest.bytes) { @lines.push(@latest) }
  }

  @begin_line(start + bytes.size)
}

pub fn Quotes.begin_line(edit self, start: Size) { @latest = Line { start } }

pub fn Quotes.forget_before(edit self, offset: Size) {
  @openings.forget_before(offset)
  if @lines.is_empty() { return }
  @lines.remove_range(0, @lines.partition_point(line => line.end() <= offset))
}

// The start of a long line can't be matched again, so it may have led anywhere.
pub fn Quotes.change_shapes(edit self, shapes: [Shape]) {
  for edit line in @lines {
    line.skipped = line.skipped.map(_ => Progress.anywhere(shapes))
  }

  @latest.skipped = @latest.skipped.map(_ => Progress.anywhere(shapes))
  @openings.change_shapes(shapes)
}

// Says whether a message can't come out because of what it takes from a line that has a shape.
pub fn Quotes.rules_out(self, shapes: [Shape], message: [Span]) -> Bool {
  if @line_at(message[0].start) is some(line) {
    return not (line.begins_at(message[0].start) and @may_be_torn(shapes, line, message))
  }

  message.any(span => @line_at(span.start) is some(line) and line.has_free_text_in(shapes, span))
}

// A line's own message may only be cut short by a whole one that landed in it, and then has to go
// on in lines that have no shape.
fn Quotes.may_be_torn(self, shapes: [Shape], line: Line, message: [Span]) -> Bool {
  matching.whole_match(shapes, line.bytes[message[0].end - line.start..]) is not none
    and message[1..].all(span => @line_at(span.start) is none)
}

pub fn Quotes.is_free_text(self, shapes: [Shape], offset: Size) -> Bool {
  @line_at(offset) is some(line)
    and line.has_free_text_in(shapes, Span { start: offset, end: offset + 1 })
}

fn Quotes.line_at(self, offset: Size) -> read Line? {
  line = try @lines.get(@lines.partition_point(each => each.end() <= offset))
  if line.start <= offset { line } else { none }
}

fn Line.begins_at(self, offset: Size) -> Bool { @start == offset and @skipped is none }

// That's by any shape that the line has.
fn Line.has_free_text_in(self, shapes: [Shape], span: Span) -> Bool {
  (from, to) = (span.start - @start, span.end - @start)
  var all = @progress_at_start(shapes), quoting = Progress.impossible()
  for at, byte in @bytes {
    _ = quoting.push(shapes, byte)
    if at < to and all.push(shapes, byte) and at >= from {
      quoting.include(all.in_free_text(shapes))
    }
  }

  quoting.is_possible()
}
