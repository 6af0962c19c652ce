// Decides what each piece of the log is.
import ./findings { Finding }
import ./ledger { Span }
import ./matching
import ./pieces { Piece }
import ./shapes { Shape }

pub type Tangle { end: Size = 0 }

pub fn Tangle.new() -> Tangle { Tangle {} }

// Returns what has become certain.
pub fn Tangle.add(edit self, shapes: [Shape], piece: Piece) -> List<Finding> {
  @end = piece.start + piece.bytes.size
  spans: List<Span> = [Span { start: piece.start, end: @end }]
  found = matching.whole_match(shapes, piece.bytes)
    else return [Finding { verdict: :scrap(:stray), spans }]

  [Finding { verdict: :message(found.shape), spans }]
}

// No later finding will have a byte from before this offset.
pub fn Tangle.horizon(self) -> Size { @end }
