// Finds one way to share out a piece, for the census. It's search.stet that finds them all.
import ./matching { Progress, Resumption }
import ./pieces { Piece }
import ./shapes { Shape }

// It stops looking after about this many bytes' worth of matching.
const base_effort = 5000
const effort_per_byte = 10
const max_shares = 16  // which bounds the recursion

// A fragment, by its offset in the log, and how far it brings its message. `owner` is a position
// among the candidates, and new beginnings are numbered on from there.
pub data Share { owner: Size, start: Size, progress: Progress }

// Where in the piece a new message may be supposed to begin.
pub type Beginnings = nowhere | at_header | anywhere

type Sharing {
  shapes: [Shape],
  piece: read Piece,
  owners: List<Progress>,
  beginnings: Beginnings,
  allows_rough_cuts: Bool,
  effort_left: Int,
  shares: List<Share> = [],
}

// It prefers cuts between fields, then long fragments, and then the earlier candidates.
pub fn find(
  shapes: [Shape],
  piece: Piece,
  candidates: [Progress],
  beginnings: Beginnings = :anywhere,
) -> List<Share>? {
  effort_left = base_effort + effort_per_byte * piece.bytes.size
  for allows_rough_cuts in [false, true] {
    var sharing = Sharing {
      shapes,
      piece,
      owners: candidates,
      beginnings,
      allows_rough_cuts,
      effort_left,
    }

    if sharing.share_from(0) { return take sharing.shares }
  }

  none
}

// Returns whether the bytes from `at` on could all be given out. If not, nothing is given.
fn Sharing.share_from(edit self, at: Size) -> Bool {
  if at == @piece.bytes.size { return true }
  if @effort_left < 0 or @shares.size == max_shares { return false }

  is_header = at == 0 and @piece.header_size > 0 and @beginnings is not :nowhere
  if is_header
      or (@beginnings is :anywhere
        and pieces.begins_with_partial_header(@shapes, @piece.bytes[at..])) {
    var progress = Progress(@shapes)
    @owners.push(progress)
    if progress.push(@shapes, @piece.bytes[at]) and @follow(@owners.size - 1, at, progress) {
      return true
    }

    _ = @owners.pop()
    if is_header { return false }
  }

  @effort_left -= @owners.size
  for owner in 0..@owners.size {
    if @shares.last()?.owner == owner { continue }
    for how in Resumption.all {
      if how is :inside_field and not @allows_rough_cuts { continue }
      progress = @owners[owner].resumed(@shapes, @piece.bytes[at], how) else continue
      if @follow(owner, at, progress) { return true }
    }
  }

  false
}

// Goes on with a fragment whose first byte, at `from`, has brought its message to `progress`.
fn Sharing.follow(edit self, owner: Size, from: Size, take progress: Progress) -> Bool {
  var stops = List<(Size, Progress)>()
  for to in from + 1..=@piece.bytes.size {
    @effort_left -= 1
    is_last = to == @piece.bytes.size
    if progress.is_between_fields(@shapes)
        or progress.finished(@shapes) is not none
        or (@allows_rough_cuts and (from == 0 or is_last)) {
      stops.push((to, progress))
    }

    if is_last or not progress.push(@shapes, @piece.bytes[to]) { break }
  }

  for (to, stop) in reverse stops {
    @shares.push(Share { owner, start: @piece.start + from, progress: stop })
    before = replace(edit @owners[owner], stop)
    if @share_from(to) { return true }
    @owners[owner] = before
    _ = @shares.pop()
  }

  false
}
