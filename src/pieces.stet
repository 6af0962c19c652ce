// Splits a line where a header shows that another writer broke in.
part lookalikes

import ./matching { Match, Progress }
import ./shapes { Shape }

// The bytes between two seams that can be seen: the end of a line, or the start of a header.
pub data Piece {
  start: Size,  // its offset in the log
  bytes: [u8],
  header_size: Size,  // 0 if it doesn't begin with a header
  whole: Match?,      // if it has a shape all by itself
  next_header: [u8],  // the one that it ends at, if any
}

pub fn Piece.new(shapes: [Shape], start: Size, bytes: [u8], rest: [u8] = []) -> Piece {
  from bytes, rest

  whole = matching.whole_match(shapes, bytes)
  next_header = if bytes.ends_with("\n") { rest[..0] } else { rest[..header_size(shapes, rest)] }
  Piece { start, bytes, header_size: header_size(shapes, bytes), whole, next_header }
}

pub fn Piece.end(self) -> Size { @start + @bytes.size }

// Says whether it ends with a newline, after a byte that no message can have there.
pub fn Piece.ends_in_junk(self, shapes: [Shape]) -> Bool {
  [.., last, '\n'] = @bytes else return false
  not shapes.any(shape => shape.steps[shape.steps.size - 2].class.has(last))
}

// Returns the size of the line's first piece.
pub fn first_size(shapes: [Shape], line: [u8]) -> Size {
  require line.size > 0
  claim 0 < result <= line.size

  at = next_header(shapes, line) else return line.size
  if is_sealed(shapes, line) or has_shape_around_headers(shapes, line) { line.size } else { at }
}

fn next_header(shapes: [Shape], line: [u8]) -> Size? {
  claim if result is some(at) { 0 < at < line.size }

  // One header may contain another, as REPAY does PAY, so the search begins after it.
  find_header(shapes, line, max(header_size(shapes, line), 1))
}

pub fn find_header(shapes: [Shape], line: [u8], from: Size) -> Size? {
  claim if result is some(at) { from <= at < line.size }

  for at in from..line.size {
    if header_size(shapes, line[at..]) > 0 { return at }
  }

  none
}

// Returns the first place, after the line's own header, from which it could be the start of
// another.
pub fn find_cut_header(shapes: [Shape], line: [u8]) -> Size? {
  claim if result is some(at) { 0 < at < line.size }

  for at in max(header_size(shapes, line), 1)..line.size {
    rest = line[at..]
    if shapes.any(shape => rest.size < shape.header_size and fits_header(shape, rest)) { return at }
  }

  none
}

// A memo may say "PAY the rent". That's no interruption if the line is sealed, so that it has room
// for nobody else's bytes.
fn is_sealed(shapes: [Shape], line: [u8]) -> Bool {
  // This is asked at each header, and free text would take all the rest of the line each time.
  Progress.of_sealed(shapes).could_take(shapes, line)
    and matching.whole_match(shapes, line)?.is_sealed == true
}

// Says whether the line has a shape, by which none of its headers is in free text. They're then
// only the ends of fields, as `PAY ` is in `via=APPLEPAY cents=5`.
fn has_shape_around_headers(shapes: [Shape], line: [u8]) -> Bool {
  own_size = header_size(shapes, line)
  var progress = Progress(shapes), header_end: Size = 0
  for at, byte in line {
    if at >= own_size {
      header_end = max(header_end, at + header_size(shapes, line[at..]))
    }

    fits = if at < header_end {
      progress.push_outside_text(shapes, byte)
    } else {
      progress.push(shapes, byte)
    }

    if not fits { return false }
  }

  progress.finished(shapes) is not none
}

// Says whether an open message could go on with the piece's header. One of fixed text could be the
// end of any name, so where a name may be, the rest of the piece has to fit too, and have no shape.
pub fn Piece.could_go_on(self, shapes: [Shape], open: Progress) -> Bool {
  after = holding(shapes, open, @bytes[..@header_size]) else return false
  id_size(shapes, @bytes) > 0
    or after.is_in_header(shapes)
    or open.sender().writer is not none
    or (@whole is none and @bytes.size > @header_size and open.could_take(shapes, @bytes))
}

// Says whether the message that has its last byte could go on with the header that comes next.
pub fn Piece.could_run_on(self, shapes: [Shape], progress: Progress) -> Bool {
  holding(shapes, progress, @next_header) is not none
}

// Returns the progress of a message that has taken a header. If that begins with an id, the rest
// may be from a writer that stopped after its own. Free text could hold anything, so it doesn't
// count.
fn holding(shapes: [Shape], open: Progress, header: [u8]) -> Progress? {
  if header.is_empty() { return none }

  size = id_size(shapes, header)
  var progress = copy open
  for at, byte in header {
    was_in_header = progress.is_in_header(shapes)
    if not progress.push_outside_text(shapes, byte) { return none }
    if at + 1 == size or (at < size and was_in_header and progress.is_between_fields(shapes)) {
      break
    }
  }

  progress
}

fn id_size(shapes: [Shape], bytes: [u8]) -> Size {
  shapes.first_where(shape => begins_with_header(shape, bytes))?.id_size() else 0
}

// Says whether another whole message begins at a header inside the line, where its own could stop.
pub fn ends_in_message(shapes: [Shape], line: [u8]) -> Bool {
  var headers = Set<Size>(), at: Size = 0, progress = Progress(shapes)
  while next_header(shapes, line[at..]) is some(size) {
    for byte in line[at..at + size] { _ = progress.push(shapes, byte) }
    at += size
    if progress.can_stop(shapes) { headers.add(at) }
  }

  at > 0 and Progress(shapes).could_take_end(shapes, line, start => headers.has(start))
}

// Returns the size of the longest header that the bytes begin with, or 0.
pub fn header_size(shapes: [Shape], bytes: [u8]) -> Size {
  var longest: Size = 0
  for shape in shapes {
    if begins_with_header(shape, bytes) { longest = max(longest, shape.header_size) }
  }

  longest
}

fn begins_with_header(shape: Shape, bytes: [u8]) -> Bool {
  bytes.size >= shape.header_size and fits_header(shape, bytes[..shape.header_size])
}

inline fn fits_header(shape: Shape, bytes: [u8]) -> Bool {
  for at, byte in bytes {
    if not shape.steps[at].class.has(byte) { return false }
  }

  true
}

test "a piece ends at the next whole header" {
  kinds = shapes.parse("a PAY \{text}\nb REPAY \{text}\nc \{digits:2}:\{digits:2} \{text}")
  expect first_size(kinds, "PAY 1PAY 2\n") == 5
  expect first_size(kinds, "xREPAY 2\n") == 1
  expect first_size(kinds, "REPAY 2 PAY\n") == 12
  expect first_size(kinds, "PAY 12312:30 x\n") == 7
}
