// Splits a line where a header shows that another writer broke in.
import ./matching { Match, Progress }
import ./shapes { Shape }

// The bytes between two seams that can be seen: the end of a line, or the start of a header.
pub data Piece {
  start: Size,  // its offset in the log
  bytes: [u8],
  header_size: Size,  // 0 if it doesn't begin with a header
  whole: Match?,      // if it has a shape all by itself
}

pub fn Piece.new(shapes: [Shape], start: Size, bytes: [u8]) -> Piece {
  whole = matching.whole_match(shapes, bytes)
  Piece { start, bytes, header_size: header_size(shapes, bytes), whole }
}

pub fn Piece.end(self) -> Size { @start + @bytes.size }

// Says whether it ends with a newline, after a byte that no message can have there.
pub fn Piece.ends_in_junk(self, shapes: [Shape]) -> Bool {
  [.., last, '\n'] = @bytes else return false
  not shapes.any(shape => shape.steps[shape.steps.size - 2].class.has(last))
}

// Returns the size of the line's first piece.
pub fn first_size(shapes: [Shape], line: [u8]) -> Size {
  require line.size > 0
  claim 0 < result <= line.size

  at = next_header(shapes, line) else return line.size
  if is_sealed(shapes, line) { line.size } else { at }
}

fn next_header(shapes: [Shape], line: [u8]) -> Size? {
  claim if result is some(at) { 0 < at < line.size }

  // One header may contain another, as REPAY does PAY, so the search begins after it.
  find_header(shapes, line, max(header_size(shapes, line), 1))
}

pub fn find_header(shapes: [Shape], line: [u8], from: Size) -> Size? {
  claim if result is some(at) { from <= at < line.size }

  for at in from..line.size {
    if header_size(shapes, line[at..]) > 0 { return at }
  }

  none
}

// Returns the first place, after the line's own header, from which it could be the start of
// another.
pub fn find_cut_header(shapes: [Shape], line: [u8]) -> Size? {
  claim if result is some(at) { 0 < at < line.size }

  for at in max(header_size(shapes, line), 1)..line.size {
    rest = line[at..]
    if shapes.any(shape => rest.size < shape.header_size and fits_header(shape, rest)) { return at }
  }

  none
}

// A memo may say "PAY the rent". That's no interruption if the line is sealed, so that it has room
// for nobody else's bytes.
fn is_sealed(shapes: [Shape], line: [u8]) -> Bool {
  // This is asked at each header, and free text would take all the rest of the line each time.
  Progress.of_sealed(shapes).could_take(shapes, line)
    and matching.whole_match(shapes, line)?.is_sealed == true
}

// Says whether another whole message begins at a header inside the line, where its own could stop.
pub fn ends_in_message(shapes: [Shape], line: [u8]) -> Bool {
  var headers = Set<Size>(), at: Size = 0, progress = Progress(shapes)
  while next_header(shapes, line[at..]) is some(size) {
    for byte in line[at..at + size] { _ = progress.push(shapes, byte) }
    at += size
    if progress.can_stop(shapes) { headers.add(at) }
  }

  at > 0 and Progress(shapes).could_take_end(shapes, line, start => headers.has(start))
}

// Returns the size of the longest header that the bytes begin with, or 0.
pub fn header_size(shapes: [Shape], bytes: [u8]) -> Size {
  var longest: Size = 0
  for shape in shapes {
    if begins_with_header(shape, bytes) { longest = max(longest, shape.header_size) }
  }

  longest
}

fn begins_with_header(shape: Shape, bytes: [u8]) -> Bool {
  bytes.size >= shape.header_size and fits_header(shape, bytes[..shape.header_size])
}

inline fn fits_header(shape: Shape, bytes: [u8]) -> Bool {
  for at, byte in bytes {
    if not shape.steps[at].class.has(byte) { return false }
  }

  true
}

// Says whether the bytes begin with enough of a header that a writer could have stopped between
// fields, as one does after the time in `12:00:00 [`. A marked shape's header is never cut.
pub fn may_begin_message(shapes: [Shape], bytes: [u8]) -> Bool {
  shapes.any(shape => {
    if shape.is_marked { return false }
    for at, byte in bytes.first_items(shape.header_size) {
      if not shape.steps[at].class.has(byte) { return false }
      if shape.is_between_fields(at + 1) { return true }
    }

    false
  })
}

// Counts the places where a message may begin without a whole header to mark it.
pub fn Piece.count_unmarked(self, shapes: [Shape]) -> Size {
  if @whole is not none { return 0 }

  var count: Size = 0
  for at in @header_size..@bytes.size {
    if may_begin_message(shapes, @bytes[at..]) { count += 1 }
  }

  count
}

test "a piece ends at the next whole header" {
  kinds = shapes.parse("a PAY \{text}\nb REPAY \{text}\nc \{digits:2}:\{digits:2} \{text}")
  expect first_size(kinds, "PAY 1PAY 2\n") == 5
  expect first_size(kinds, "xREPAY 2\n") == 1
  expect first_size(kinds, "REPAY 2 PAY\n") == 12
  expect first_size(kinds, "PAY 12312:30 x\n") == 7
}
