// Turns reads into lines. Everything else sees only these lines, which is why nothing depends on
// how the reads were split.
import bytes { Bytes }
import ./openings
import ./shapes { Shape }

// A line is cut at `limit` bytes, so that a log with no newlines can't fill the memory. If the
// shapes have marks, it may be cut sooner, between two messages.
pub type LineCutter { pub readonly limit: Size, pub readonly partial: List<u8> }

pub LineCutter is Bytes

pub fn LineCutter.new(limit: Size) -> LineCutter { LineCutter { limit, partial: [] } }

// Returns the lines that this read completes, with their newlines.
pub inline fn LineCutter.feed(edit self, shapes: [Shape], chunk: [u8]) -> List<List<u8>> {
  spec expected = cut(shapes, old @limit, old @partial, chunk)
  claim result == expected.lines and @partial == expected.partial and @limit == old @limit

  var lines = List<List<u8>>()
  for at, byte in chunk {
    spec so_far = cut(shapes, @limit, old @partial, chunk[..at])

    invariant lines == so_far.lines and @partial == so_far.partial

    @partial.push(byte)
    if byte == '\n' {
      lines.push(replace(edit @partial, []))
    } else if @partial.size >= @limit {
      rest = @partial.split_off(break_in(shapes, @partial) else @partial.size)
      lines.push(replace(edit @partial, rest))
    }
  }

  lines
}

// To a proof, this is none if the call doesn't return.
pub fn break_in(shapes: [Shape], line: [u8]) -> Size? {
  claim if result is some(size) { size <= line.size }

  if line.is_empty() { none } else { openings.best_break(shapes, line) }
}

// Returns what has come since the last line.
pub fn LineCutter.take_partial(edit self) -> List<u8> {
  claim result == old @partial and @partial.is_empty()

  replace(edit @partial, [])
}

pub spec data Cut { lines: List<List<u8>>, partial: List<u8> }

pub spec fn cut(shapes: [Shape], limit: Int, partial: [u8], bytes: [u8]) -> Cut {
  last = bytes.last() else return Cut { lines: [], partial }
  before = cut(shapes, limit, partial, bytes[..bytes.size - 1])
  line = before.partial + [last]
  if last == '\n' {
    Cut { lines: before.lines + [line], partial: [] }
  } else if limit <= line.size <= Size.max_items() {
    size = min(break_in(shapes, line) else line.size, line.size)
    Cut { lines: before.lines + [line[..size]], partial: line[size..] }
  } else {
    Cut { lines: before.lines, partial: line }
  }
}

// Two reads give the same lines, and leave the same remainder, as one read of both.
pub proof fn splitting_changes_nothing(
  shapes: [Shape],
  limit: Int,
  partial: [u8],
  first: [u8],
  second: [u8],
) {
  spec early = cut(shapes, limit, partial, first)
  spec late = cut(shapes, limit, early.partial, second)
  spec whole = cut(shapes, limit, partial, first + second)
  claim whole.lines == early.lines + late.lines and whole.partial == late.partial

  if second.size > 0 {
    splitting_changes_nothing(shapes, limit, partial, first, second[..second.size - 1])
  }
}

// The lines and the remainder are the bytes that were read, in order.
pub proof fn cutting_loses_nothing(shapes: [Shape], limit: Int, partial: [u8], bytes: [u8]) {
  spec after = cut(shapes, limit, partial, bytes)
  claim after.lines.flat_map(line => line) + after.partial == partial + bytes

  if bytes.size > 0 {
    cutting_loses_nothing(shapes, limit, partial, bytes[..bytes.size - 1])
  }
}

test "a line waits for its newline, or for the limit" {
  var cutter = LineCutter(4)
  expect cutter.feed([], "a\nb") == ["a\n".bytes]
  expect cutter.feed([], "c\n\ndefgh") == ["bc\n".bytes, "\n".bytes, "defg".bytes]
  expect cutter.take_partial() == "h"
}

test "a long line of marked messages is cut between two of them, and never in a header" {
  kinds = shapes.parse(`a ABC {digits}{cut}`)
  var cutter = LineCutter(12)
  expect cutter.feed(kinds, "ABC 1ABC 234") == ["ABC 1".bytes]
  expect cutter.feed(kinds, "567AB") == ["ABC 234567".bytes]
  expect cutter.feed(kinds, "C 12345678") == ["ABC 12345678".bytes]
}
