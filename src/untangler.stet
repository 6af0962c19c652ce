// Turns the bytes of a log into messages and scraps. It uses no ports, and has no clock.
import bytes { Bytes }
import ./findings { Finding, Verdict }
import ./hindsight { Hindsight }
import ./ledger { Fragment, Ledger, copies, has_byte }
import ./lines { LineCutter }
import ./pieces { Piece }
import ./shapes { Shape }
import ./tangle { Tangle }

// A message or a scrap.
pub data Record { verdict: Verdict, fragments: List<Fragment> }

pub fn Record.bytes(self) -> List<u8> {
  var bytes = List<u8>()
  for fragment in @fragments { bytes.extend(fragment.bytes) }
  bytes
}

pub type Untangler {
  shapes: List<Shape>,
  cutter: LineCutter,
  ledger: Ledger = Ledger(),
  tangle: Tangle,
  hindsight: Hindsight = Hindsight(),
}

pub Untangler is Bytes

pub fn Untangler.new(take shapes: List<Shape>, window: Size) -> Untangler {
  Untangler { shapes, cutter: LineCutter(window), tangle: Tangle(window) }
}

pub fn Untangler.bytes_read(self) -> Size { @ledger.end + @cutter.partial.size }

pub fn Untangler.is_consistent(self) -> Bool { @tangle.is_consistent() }

// Takes the next read, and adds to `out` what has become certain.
pub fn Untangler.feed(edit self, chunk: [u8], edit out: List<Record>) {
  // Each byte is accounted for once, at its own offset, unless it's still in the unfinished line.
  spec input = old @cutter.partial + chunk
  claim every offset: Size, byte: u8 {
    accounted(@ledger, out, offset, byte)
        + Int(has_byte(@ledger.end, @cutter.partial, offset, byte))
      == accounted(old @ledger, old out, offset, byte)
        + Int(has_byte(old @ledger.end, input, offset, byte))
  }

  claim @ledger.end + @cutter.partial.size == old @ledger.end + input.size

  proof lines.cutting_loses_nothing(@cutter.limit, @cutter.partial, chunk)
  complete = @cutter.feed(chunk)
  spec rest = @cutter.partial
  for index, line in complete {
    spec done = complete[..index].flat_map(each => each)

    invariant @ledger.end == old @ledger.end + done.size and @cutter.partial == rest
    invariant every offset: Size, byte: u8 {
      accounted(@ledger, out, offset, byte)
        == accounted(old @ledger, old out, offset, byte)
          + Int(has_byte(old @ledger.end, done, offset, byte))
    }

    @add_line(line, edit out)
  }
}

// Changes the settings. What's open was matched under the old ones, so it's decided first.
pub fn Untangler.reconfigure(edit self, shapes: [Shape], window: Size, edit out: List<Record>) {
  if shapes == @shapes and window == @cutter.limit { return }

  partial = @cutter.take_partial()
  @finish(edit out)
  self = Untangler { ..Untangler(shapes, window), ledger: @ledger }
  @feed(partial, edit out)
}

// Adds to `out` all that's left, for when nothing that's open can be continued.
pub fn Untangler.finish(edit self, edit out: List<Record>) {
  // Each byte that was held, or in the unfinished line, has come out once.
  claim @ledger.held.is_empty() and @cutter.partial.is_empty()
  claim every offset: Size, byte: u8 {
    emitted(out, offset, byte)
      == accounted(old @ledger, old out, offset, byte)
        + Int(has_byte(old @ledger.end, old @cutter.partial, offset, byte))
  }

  @add_line(@cutter.take_partial(), edit out)
  @hindsight.give_up_before(@ledger.end)
  @let_out(@tangle.finish(), edit out)
  release_scraps(edit @ledger, @hindsight, @ledger.end, edit out)
}

// How many times the records have `byte` at `offset`.
pub spec fn emitted(records: [Record], offset: Int, byte: u8) -> Int {
  records.sum(record => copies(record.fragments, offset, byte))
}

// How many times `byte` at `offset` has either come out or is waiting to.
spec fn accounted(ledger: Ledger, records: [Record], offset: Int, byte: u8) -> Int {
  copies(ledger.held, offset, byte) + emitted(records, offset, byte)
}

fn Untangler.add_line(edit self, line: [u8], edit out: List<Record>) {
  // Each byte of the line is accounted for once, at its own offset, and nothing else changes.
  claim @ledger.end == old @ledger.end + line.size and @cutter == old @cutter
  claim every offset: Size, byte: u8 {
    accounted(@ledger, out, offset, byte)
      == accounted(old @ledger, old out, offset, byte)
        + Int(has_byte(old @ledger.end, line, offset, byte))
  }

  var at = 0
  while at < line.size {
    invariant 0 <= at <= line.size and @ledger.end == old @ledger.end + at

    bytes = line[at..at + pieces.first_size(@shapes, line[at..])]
    piece = Piece(@shapes, @ledger.end, bytes)
    @ledger.add(bytes)
    @hindsight.add(@shapes, @tangle, piece)
    @let_out(@tangle.add(@shapes, @ledger, piece), edit out)
    at += bytes.size
  }
}

// Hands out what the tangle has found, what hindsight adds, and what neither has a use for.
fn Untangler.let_out(edit self, take found: List<Frozen<Finding>>, edit out: List<Record>) {
  claim @ledger.end == old @ledger.end and @cutter == old @cutter
  claim every offset: Size, byte: u8 {
    accounted(@ledger, out, offset, byte) == accounted(old @ledger, old out, offset, byte)
  }

  screened = @hindsight.screen(@shapes, @ledger, @tangle, found)
  release(edit @ledger, screened, edit out)
  added = @hindsight.catch_up(@shapes, @ledger, edit @tangle)
  release(edit @ledger, added, edit out)
  release_scraps(edit @ledger, @hindsight, @hindsight.horizon(@tangle), edit out)
}

// Hands out the bytes of each finding.
fn release(edit ledger: Ledger, found: [Frozen<Finding>], edit out: List<Record>) {
  claim ledger.end == old ledger.end
  claim every offset: Size, byte: u8 {
    accounted(ledger, out, offset, byte) == accounted(old ledger, old out, offset, byte)
  }

  for finding in found {
    invariant every offset: Size, byte: u8 {
      accounted(ledger, out, offset, byte) == accounted(old ledger, old out, offset, byte)
    }

    out.push(Record { verdict: finding.verdict, fragments: ledger.release_all(finding.spans) })
  }
}

// What's left before the horizon is part of no finding, and never will be, so it's a scrap.
fn release_scraps(
  edit ledger: Ledger,
  hindsight: Hindsight,
  horizon: Size,
  edit out: List<Record>,
) {
  claim ledger.end == old ledger.end
  claim if horizon >= ledger.end { ledger.held.is_empty() }
  claim every offset: Size, byte: u8 {
    accounted(ledger, out, offset, byte) == accounted(old ledger, old out, offset, byte)
  }

  spec earlier = out
  leftovers = ledger.release_before(horizon)
  for index, fragment in leftovers {
    invariant every offset: Size, byte: u8 {
      emitted(out, offset, byte)
        == emitted(earlier, offset, byte) + copies(leftovers[..index], offset, byte)
    }

    out.push(Record { verdict: :scrap(hindsight.reason_at(fragment.start)), fragments: [fragment] })
  }
}
