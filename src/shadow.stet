// What the ledger would hold if no open message had been given up.
//
// A message that's given up comes out as a scrap at once, but its writer may still be at work. So
// the tangles go on as if it were open, and they look here for its bytes.
import bytes { Bytes }
import ./findings { Finding }
import ./ledger { Fragment, Ledger, Span }
import ./matching { Progress }
import ./pieces
import ./shapes { Shape }

pub type Shadow {
  ledger: Ledger? = none,          // unless it would be the same as the real one
  breaks: List<Size> = [],         // the offsets at which messages were given up, in order
  set_aside: List<Fragment> = [],  // what only fitted earlier shapes, which may come back
}

pub Shadow is Bytes

pub fn Shadow.new() -> Shadow { Shadow {} }

// Returns the bytes that the tangles haven't finished with.
pub fn Shadow.undecided(self, real: Ledger) -> read Ledger {
  if @ledger is some(own) { own } else { real }
}

// Goes on holding these bytes whatever the real ledger does, and joins none of them to later ones.
pub fn Shadow.hold(edit self, take undecided: Ledger) {
  @breaks.push_unique(undecided.end)
  @ledger = undecided
}

// Says whether a message that was given up may still be open in the tangles.
pub fn Shadow.is_holding(self) -> Bool { @ledger is not none }

pub fn Shadow.add(edit self, bytes: [u8]) {
  if edit @ledger is some(own) { own.add(bytes) }
}

// Takes the findings' bytes off its own ledger, and returns what's to come out of the real one.
pub fn Shadow.settle(
  edit self,
  real: Ledger,
  take found: List<Frozen<Finding>>,
) -> List<Frozen<Finding>> {
  edit own = @ledger else return found
  for finding in found { _ = own.release_all(finding.spans) }
  @what_is_left(real, found)
}

// If a message was given up, its other fragments have nothing to go into.
pub fn Shadow.what_is_left(self, real: Ledger, found: [Frozen<Finding>]) -> List<Frozen<Finding>> {
  var left = List<Frozen<Finding>>()
  for finding in found {
    held = finding.spans.filter(span => real.peek([span]) is not none)
    if held == finding.spans and not @breaks.any(at => finding.start() < at < finding.end()) {
      left.push(finding)
    } else {
      left.append(held.map(span => findings.single(:scrap(:stray), [span])))
    }
  }

  left
}

pub fn Shadow.forget_before(edit self, horizon: Size, window: Size) {
  if @set_aside.first() is some(oldest) and oldest.start < horizon - window {
    @set_aside.retain(piece => piece.start >= horizon - window)
  }

  edit own = @ledger else return
  _ = own.release_before(horizon)
  @breaks.retain(at => at > horizon)
  if @breaks.is_empty() { @ledger = none }
}

// Returns the undecided pieces, to be read again by new shapes. A beginning that only fits the
// earlier ones is left out, since it could now pass for another message's ending.
pub fn Shadow.pieces_for(
  edit self,
  real: Ledger,
  earlier: [Shape],
  shapes: [Shape],
) -> List<Fragment> {
  are_back = @set_aside.any(piece => signs_of_beginning(shapes, piece) > 0)
  var chosen = if are_back { replace(edit @set_aside, []) } else { [] }
  for piece in copy @undecided(real).held {
    if signs_of_beginning(shapes, piece) < signs_of_beginning(earlier, piece) {
      @put_aside(piece)
    } else {
      chosen.push(piece)
    }
  }

  chosen.sorted_by(piece => piece.start)
}

pub fn Shadow.put_aside(edit self, piece: Fragment) {
  @set_aside.insert(@set_aside.partition_point(each => each.start < piece.start), piece)
}

fn signs_of_beginning(shapes: [Shape], piece: Fragment) -> Int {
  has_header = pieces.header_size(shapes, piece.bytes) > 0
  Int(has_header or pieces.begins_with_partial_header(shapes, piece.bytes))
    + Int(has_header)
    + Int(Progress(shapes).could_take(shapes, piece.bytes))
}

test "bytes that are still held aren't joined across a break" {
  var real = Ledger(), shadow = Shadow()
  real.add("ab")
  shadow.hold(real)
  real.add("cd")
  shadow.add("cd")
  spans: List<Span> = [Span { start: 0, end: 2 }, Span { start: 2, end: 4 }]
  expect shadow.settle(real, [findings.single(:message("m"), spans)])
    == spans.map(span => findings.single(:scrap(:stray), [span]))
}
