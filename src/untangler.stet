// Turns the bytes of a log into messages and scraps. It uses no ports, and has no clock.
part pipeline, giving_up, splitting

import bytes { Bytes }
import ./census { Fit }
import ./conformance
import ./findings { Finding, Verdict }
import ./hindsight { Hindsight }
import ./ledger { Fragment, Ledger, copies, has_byte }
import ./lines { LineCutter }
import ./matching
import ./newlines { Deadline, Newlines }
import ./pieces { Piece }
import ./quotes { Quotes }
import ./shadow { Shadow }
import ./shapes { Shape }
import ./suspects { Clues, Suspects }
import ./tangle { Tangle }

// A message or a scrap.
pub data Record { verdict: Verdict, fragments: List<Fragment> }

pub fn Record.bytes(self) -> List<u8> {
  claim result == text_of(@fragments)

  var bytes = List<u8>()
  for fragment in @fragments { bytes.extend(fragment.bytes) }
  bytes
}

pub spec fn text_of(fragments: [Fragment]) -> [u8] {
  fragments.flat_map(fragment => fragment.bytes)
}

// Says whether the record is a scrap, or a message that has the shape that it names and was joined
// only at that shape's marks.
pub spec fn Record.is_sound(self, shapes: [Shape]) -> Bool {
  if @verdict is :message(name) {
    conformance.is_message(shapes, name, text_of(@fragments))
      and conformance.is_joined_at_marks(shapes, name, @fragments)
  } else {
    true
  }
}

// Says whether the later list is the earlier one and then some sound records.
pub spec fn only_adds_sound(earlier: [Record], later: [Record], shapes: [Shape]) -> Bool {
  earlier.is_prefix_of(later)
    and every at in earlier.size..later.size { later[at].is_sound(shapes) }
}

pub type Untangler { cutter: LineCutter, pipeline: Pipeline }

pub Untangler is Bytes {
  is_saved = true
  version = 2

  fn upgrade(take old: UntanglerV1) -> Untangler {
    pipeline = Pipeline {
      shapes: old.shapes,
      ledger: old.ledger,
      tangle: old.tangle,
      hindsight: old.hindsight,
      quotes: old.quotes,
      shadow: old.shadow,
      newlines: old.newlines,
      suspects: old.suspects,
    }

    Untangler { cutter: old.cutter, pipeline }
  }
}

// Older checkpoints have the pipeline's parts beside the cutter.
type UntanglerV1 {
  shapes: List<Shape>,
  cutter: LineCutter,
  ledger: Ledger = Ledger(),
  tangle: Tangle,
  hindsight: Hindsight = Hindsight(),
  quotes: Quotes = Quotes(),
  shadow: Shadow = Shadow(),
  newlines: Newlines = Newlines(),
  suspects: Suspects = Suspects(),
}

pub UntanglerV1 is Bytes

pub fn Untangler.new(take shapes: List<Shape>, window: Size) -> Untangler {
  Untangler { cutter: LineCutter(window), pipeline: Pipeline(shapes, window) }
}

pub fn Untangler.bytes_read(self) -> Size { @pipeline.ledger.end + @cutter.partial.size }

pub fn Untangler.is_consistent(self) -> Bool { @pipeline.tangle.is_consistent() }

// Takes the next read, and adds to `out` what has become certain.
pub fn Untangler.feed(edit self, chunk: [u8], edit out: List<Record>) {
  // Each byte is accounted for once, at its own offset, unless it's still in the unfinished line.
  spec input = old @cutter.partial + chunk
  claim every offset: Size, byte: u8 {
    accounted(@pipeline.ledger, out, offset, byte)
        + Int(has_byte(@pipeline.ledger.end, @cutter.partial, offset, byte))
      == accounted(old @pipeline.ledger, old out, offset, byte)
        + Int(has_byte(old @pipeline.ledger.end, input, offset, byte))
  }

  claim @pipeline.ledger.end + @cutter.partial.size == old @pipeline.ledger.end + input.size
  claim only_adds_sound(old out, out, @pipeline.shapes) and @pipeline.shapes == old @pipeline.shapes

  // All that it does follows from the lines.
  spec cut = lines.cut(old @pipeline.shapes, old @cutter.limit, old @cutter.partial, chunk)
  spec start = (old self).stage(old out)
  claim identical(after_lines(start, cut.lines), some(@stage(out)))
  claim @cutter.partial == cut.partial and @cutter.limit == old @cutter.limit

  proof lines.cutting_loses_nothing(@pipeline.shapes, @cutter.limit, @cutter.partial, chunk)
  complete = @cutter.feed(@pipeline.shapes, chunk)
  spec rest = @cutter.partial
  for index, line in complete {
    spec done = complete[..index].flat_map(each => each)

    invariant @pipeline.ledger.end == old @pipeline.ledger.end + done.size
      and @cutter.partial == rest
    invariant identical(after_lines(start, complete[..index]), some(@stage(out)))
    invariant every offset: Size, byte: u8 {
      accounted(@pipeline.ledger, out, offset, byte)
        == accounted(old @pipeline.ledger, old out, offset, byte)
          + Int(has_byte(old @pipeline.ledger.end, done, offset, byte))
    }

    @pipeline.add_line(line, edit out)
  }
}

// How many times the records have `byte` at `offset`.
pub spec fn emitted(records: [Record], offset: Int, byte: u8) -> Int {
  records.sum(record => copies(record.fragments, offset, byte))
}

// How many times `byte` at `offset` has either come out or is waiting to.
spec fn accounted(ledger: Ledger, records: [Record], offset: Int, byte: u8) -> Int {
  copies(ledger.held.items(), offset, byte) + emitted(records, offset, byte)
}
