// Holds each byte of the log from when it's read until it's handed out. Messages and scraps are
// made only of what it hands out, so a mistake in matching can't lose, repeat or alter a byte.
import bytes { Bytes }

// Offsets count from the start of the first log file, and go on across rotations.
pub data Span { start: Size, end: Size }

pub data Fragment { start: Size, bytes: List<u8> }

pub fn Fragment.span(self) -> Span { Span { start: @start, end: @start + @bytes.size } }

// The fragments are in order of their offsets. A window of them may be waiting, and leave oldest
// first.
pub type Ledger { pub readonly held: Deque<Fragment> = Deque(), pub readonly end: Size = 0 }
  claim @held.all(fragment => fragment.bytes.size <= @end - fragment.start)

pub Ledger is Bytes

// Says whether these bytes, which begin at offset `start`, have `byte` at `offset`.
pub spec fn has_byte(start: Int, bytes: [u8], offset: Int, byte: u8) -> Bool {
  start <= offset < start + bytes.size and bytes[offset - start] == byte
}

// How many of the fragments have `byte` at `offset`.
pub spec fn copies(fragments: [Fragment], offset: Int, byte: u8) -> Int {
  fragments.count(fragment => has_byte(fragment.start, fragment.bytes, offset, byte))
}

pub fn Ledger.new(start: Size = 0) -> Ledger { Ledger { end: start } }

// Adds the next bytes of the log.
pub fn Ledger.add(edit self, bytes: [u8]) {
  claim @end == old @end + bytes.size
  claim every offset: Size, byte: u8 {
    copies(@held.items(), offset, byte)
      == copies((old @held).items(), offset, byte) + Int(has_byte(old @end, bytes, offset, byte))
  }

  @held.push_back(Fragment { start: @end, bytes })
  @end += bytes.size
}

// Leaves out the log's bytes before `offset`, unless it has had them.
pub fn Ledger.skip_to(edit self, offset: Size) { @end = max(@end, offset) }

// Returns how many of the fragments begin before `offset`.
pub fn Ledger.count_before(self, offset: Int) -> Size {
  claim result <= @held.size

  var low: Size = 0, high = @held.size
  while low < high {
    middle = low + (high - low) / 2
    if @held[middle].start < offset { low = middle + 1 } else { high = middle }
  }

  low
}

// Returns a copy of each span's bytes, or none if some of them have been handed out.
pub fn Ledger.peek(self, spans: [Span]) -> List<List<u8>>? {
  var copied = List<List<u8>>()
  for span in spans {
    next = @count_before(span.start + 1)
    whole = try @held.get(next - 1)
    end = whole.start + whole.bytes.size
    if end < span.end and @held.get(next)?.start == end { panic("a span is in two pieces") }
    copied.push(try whole.bytes.slice(span.start - whole.start, span.end - whole.start))
  }

  copied
}

// Hands out a span, which has to lie inside one held fragment.
pub fn Ledger.release(edit self, span: Span) -> Fragment {
  claim result.start == span.start and result.bytes.size == span.end - span.start
  claim @end == old @end
  claim every offset: Size, byte: u8 {
    copies(@held.items(), offset, byte) + Int(has_byte(result.start, result.bytes, offset, byte))
      == copies((old @held).items(), offset, byte)
  }

  index = @count_before(span.start + 1) - 1
  if index < 0 or @held[index].start > span.start { panic("a span was released twice") }
  whole = @held.remove(index)
  (from, to) = (span.start - whole.start, span.end - whole.start)
  if to < from or to > whole.bytes.size { panic("a span was released twice") }

  if to < whole.bytes.size {
    @held.insert(index, Fragment { start: span.end, bytes: whole.bytes[to..] })
  }

  if from > 0 {
    @held.insert(index, Fragment { start: whole.start, bytes: whole.bytes[..from] })
  }

  Fragment { start: span.start, bytes: whole.bytes[from..to] }
}

pub fn Ledger.release_all(edit self, spans: [Span]) -> List<Fragment> {
  claim @end == old @end
  claim every offset: Size, byte: u8 {
    copies(@held.items(), offset, byte) + copies(result, offset, byte)
      == copies((old @held).items(), offset, byte)
  }

  var fragments = List<Fragment>()
  for span in spans { fragments.push(@release(span)) }

  fragments
}

// Hands out the fragments that end by `offset`.
pub fn Ledger.release_before(edit self, offset: Int) -> List<Fragment> {
  claim result + @held.items() == (old @held).items() and @end == old @end
  claim if offset >= @end { @held.is_empty() }

  var released = List<Fragment>()
  while @held.first() is some(oldest) and oldest.start + oldest.bytes.size <= offset {
    invariant released + @held.items() == (old @held).items()

    released.push(@held.pop_front() else panic("there's one"))
  }

  released
}

test "what's around a released span stays held" {
  var ledger = Ledger()
  ledger.add("ab")
  ledger.add("cdef")
  expect ledger.release(Span { start: 3, end: 5 }) == Fragment { start: 3, bytes: "de".bytes }
  expect ledger.release_before(5).map(fragment => fragment.bytes.utf8_lossy()) == ["ab", "c"]
  expect ledger.held.into_list() == [Fragment { start: 5, bytes: "f".bytes }]
}
