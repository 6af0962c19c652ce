// Finds every way in which a reading can go on with the next piece.
import ./ledger { Span }
import ./matching { Progress }
import ./pieces { Piece }
import ./reading { Draft, DraftState, Reading, stray_cost }
import ./shapes { Shape }

type Search { shapes: [Shape], piece: Piece, results: List<Reading> = [] }

// Returns what the readings can become. One that has no place for the piece calls it a stray.
pub fn successors(take readings: List<Reading>, shapes: [Shape], piece: Piece) -> List<Reading> {
  var search = Search { shapes, piece }
  for before in take readings {
    count = search.results.size
    search.explain(before)
    if search.results.size == count { search.add_stray(before) }
  }

  take search.results
}

fn Search.explain(edit self, before: Reading) {
  if @piece.header_size > 0 {
    var after = copy before
    state = DraftState { start: @piece.start, progress: Progress(@shapes) }
    after.drafts.push(Draft { state })
    return @follow(after, before.drafts.size)
  }

  for index in 0..before.drafts.size { @follow(before, index) }
}

// Gives the piece to the draft at `index`, if it fits.
fn Search.follow(edit self, before: Reading, index: Size) {
  var progress = copy before.drafts[index].state.progress
  if not progress.extend(@shapes, @piece.bytes) { return }

  var after = copy before
  finished = progress.finished(@shapes)
  after.drafts[index].state.progress = progress
  after.drafts[index].spans.push(@span(0, @piece.bytes.size))
  if finished is some(message) { after.close_draft(index, :message(message.shape)) }
  @results.push(after)
}

fn Search.add_stray(edit self, take after: Reading) {
  after.conclude(:scrap(:stray), [@span(0, @piece.bytes.size)])
  after.cost += stray_cost
  @results.push(after)
}

fn Search.span(self, from: Size, to: Size) -> Span {
  Span { start: @piece.start + from, end: @piece.start + to }
}
