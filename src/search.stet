// Finds every way in which a reading can go on with the next piece.
//
// A piece may hold fragments of several messages. It can have any number of smooth seams, or one
// rough one. A seam is smooth if no open message has been torn inside a field, or if it has a mark
// on both sides.
//
// What looks like a header may be an open message's next field, and what looks like a field may be
// the start of another writer's header. Both ways are found. See spares.stet for the second.
import ./cost { Cost, slack }
import ./ledger { Ledger, Span }
import ./matching { Match, Progress, Resumption }
import ./pieces { Piece }
import ./reading { Draft, DraftState, Reading }
import ./sequences { Sequences }
import ./shapes { Shape }
import ./spares

// The search can take exponential time, so it's stopped after about this many bytes' worth of
// matching. It's counted and not timed, so that every run stops at the same place.
const base_effort = 1_000_000
const effort_per_byte = 100
const effort_per_seam = 100
const max_seams = 200  // in one piece, which bounds the recursion

const max_places = 256  // at which a salvaged message may have stopped

pub data TooTangled {}

// Where a cut counts as smooth. The rougher a log is, the likelier it is to fall there by chance.
pub type SmoothPlaces = between_fields | between_parts | nowhere

// Which more messages a way of reading the piece may suppose to begin in the middle of it.
type Allowance =
  | no_beginning
  | any_beginning  // since nothing else explains the piece
  | one_spare      // and it has to, since the ways without one have all been found
  | spare_used

type Search {
  shapes: [Shape],
  sequences: read Sequences,
  ledger: read Ledger,
  piece: read Piece,
  smooth_places: SmoothPlaces,
  has_marks: Bool,
  effort_left: Int,
  allows_seams: Bool = false,
  least: Cost? = none,    // the least cost of any result so far
  smooth_seams: Int = 0,  // in this piece, on the way to the current turn
  results: List<Reading> = [],
}

// A draft's turn at the piece. It has taken the bytes in `from..to`, which brought it to
// `progress`.
data Turn { draft: Size, from: Size, to: Size, progress: Progress, allowance: Allowance }

fn Turn.can_end(self, shapes: [Shape]) -> Bool { @to > @from and @progress.can_stop(shapes) }

// Returns what the readings can become. One that has no place for the piece calls it a stray.
pub fn successors(
  take readings: List<Reading>,
  shapes: [Shape],
  sequences: Sequences,
  ledger: Ledger,
  piece: Piece,
  smooth_places: SmoothPlaces,
) -> List<Reading> {
  effort_left = base_effort + effort_per_byte * piece.bytes.size
  has_marks = shapes.any(shape => shape.is_marked)
  var search = Search { shapes, sequences, ledger, piece, smooth_places, has_marks, effort_left }

  // The ways with no hidden seam are quick to find, and their cost rules out most of the others.
  if readings.size > 1 {
    for before in readings { search.explain(before, :no_beginning) }
  }

  search.results.clear()
  search.allows_seams = true

  may_have_spare = search.allows_smooth_seams() and piece.may_hide_spare(shapes)
  may_need_beginning = piece.whole is none
    and (may_have_spare
      or (search.allows_smooth_seams() and piece.count_partial_headers(shapes) > 0))
  var explained = List<Reading>()
  for before in take readings {
    count = search.results.size
    search.explain(before, :no_beginning)
    if search.results.size > count {
      if may_have_spare { explained.push(before) }
      continue
    }

    if may_need_beginning { search.explain(before, :any_beginning) }
    if search.results.size == count { search.add_stray(before) }
  }

  // A whole line isn't lost for having too many places that a beginning could hide in.
  for before in explained {
    search.explain(before, :one_spare) catch e {
      if piece.whole is none { fail e }
      break
    }
  }

  take search.results
}

fn Search.explain(edit self, before: Reading, allowance: Allowance) {
  if @piece.whole is some(message)
      and allowance is :no_beginning
      and (before.is_calm() or not @can_afford_any_seam(before.cost)) {
    return @add_whole(before, message)
  }

  has_header = @piece.header_size > 0
  if has_header and not before.could_go_on(@shapes, @piece) { return @begin(before, 0, allowance) }

  count = @results.size
  is_newline = @piece.bytes == "\n"
  if is_newline and @owes_newline(before, none) { @pay_newline(before, allowance) }

  for index, draft in before.drafts {
    if is_newline and draft.lacks_only_newline(@shapes) { continue }
    if not has_header or draft.could_go_on(@shapes, @piece) { @go_on(before, index, allowance) }
  }

  // Without a header, the piece may begin a message that was cut off inside its own.
  var other = copy before
  if has_header { other.end_writes(@shapes, @sequences) }
  is_spare = @results.size > count and (has_header or @piece.may_have_id_at(@shapes, 0))
  @begin(other, 0, allowance, is_spare)
}

// Gives the start of the piece to the draft at `index`.
fn Search.go_on(edit self, take before: Reading, index: Size, allowance: Allowance) {
  if @piece.whole is not none { before.drafts[index].is_disputed = true }

  // A line that was ended early, as by --finish, wasn't cut by its writer. Nor was a field that
  // holds a header.
  draft = before.drafts[index]
  if draft.spans.last()?.end == @piece.start {
    var turn = Turn { draft: index, from: 0, to: 0, progress: draft.state.progress, allowance }
    if @piece.header_size > 0 and turn.progress.push(@shapes, @piece.bytes[0]) { turn.to = 1 }
    if turn.to > 0 or turn.progress.is_marked(@shapes) { return @follow(before, turn) }
  }

  if @yields_to_twin(before, index, none) { return }
  for how in Resumption.all {
    progress = draft.state.progress.resumed(@shapes, @piece.bytes[0], how) else continue
    var after = copy before
    after.resume(index, how)
    @follow(after, Turn { draft: index, from: 0, to: 1, progress, allowance })
  }
}

fn Search.add_whole(edit self, take after: Reading, message: Match) {
  after.conclude(:message(message.shape), [@span(0, @piece.bytes.size)])
  after.weigh(message, @piece.start, @sequences)
  @add_result(after, :no_beginning)
}

// Starts a new draft with the byte at `at`.
fn Search.begin(
  edit self,
  before: Reading,
  at: Size,
  allowance: Allowance,
  is_spare: Bool = false,
) {
  var progress = Progress(@shapes)
  if not progress.push(@shapes, @piece.bytes[at]) { return }

  var after = copy before
  start = @piece.start + at
  state = DraftState { start, waiting_since: start, progress, is_tentative: is_spare }
  after.drafts.push(Draft { state, is_disputed: at > 0 and @piece.whole is not none })
  if is_spare { spares.note(edit after, @piece) }
  @follow(after, Turn { draft: before.drafts.size, from: at, to: at + 1, progress, allowance })
}

// Takes a turn as far as it goes, and at each byte also tries handing over to another draft.
fn Search.follow(edit self, take before: Reading, take turn: Turn) {
  while turn.to < @piece.bytes.size {
    @spend(before.drafts.size)
    if @can_afford_any_seam(before.cost) and (not @has_marks or turn.can_end(@shapes)) {
      for index in 0..before.drafts.size {
        if index != turn.draft { @hand_over(before, turn, index) }
      }

      if @piece.bytes[turn.to] == '\n' { @hand_over_newline(before, turn) }
      if turn.allowance is :any_beginning | :one_spare { @hand_over_to_new(before, turn) }
    }

    if not turn.progress.push(@shapes, @piece.bytes[turn.to]) { return }
    turn.to += 1
  }

  @end_piece(before, turn)
}

fn Search.hand_over(edit self, before: Reading, turn: Turn, index: Size) {
  draft = before.drafts[index]
  if @piece.whole is not none and draft.state.is_salvaged { return }

  for how in Resumption.all {
    progress = draft.state.progress.resumed(@shapes, @piece.bytes[turn.to], how) else continue
    if @yields_to_twin(before, index, turn) { return }
    if @has_marks and draft.lacks_only_newline(@shapes) { return }

    var next = Turn {
      draft: index,
      from: turn.to,
      to: turn.to + 1,
      progress,
      allowance: turn.allowance,
    }

    is_smooth = how is :between_fields
      and not draft.state.is_salvaged
      and @is_smooth_seam(before, turn, next.progress.is_marked(@shapes))
    if is_smooth {
      @spend(effort_per_seam)
      @smooth_seams += 1
      @follow(@with_seam(before, turn, index, how, is_smooth), next)
      @smooth_seams -= 1
    } else if @allows_rough_seam(before, turn) and @take_rest(edit next) {
      @spend(effort_per_seam)
      @end_piece(@with_seam(before, turn, index, how, is_smooth), next)
    }
  }
}

// Supposes a seam before the newline, which goes to one of the messages that lack nothing else. If
// the turn's own message is one of those, it keeps it.
fn Search.hand_over_newline(edit self, before: Reading, turn: Turn) {
  if not @owes_newline(before, turn.draft) { return }
  if turn.progress.lacking_only_newline(@shapes) is not none { return }

  is_smooth = @is_smooth_seam(before, turn, is_next_marked: true)
  if not (is_smooth or @allows_rough_seam(before, turn)) { return }

  @spend(effort_per_seam)
  var after = @cut_at(before, turn, is_smooth)
  if @piece.whole is not none { after.doubt_newest(in_favor_of: none) }
  @pay_newline(after, turn.allowance)
}

fn Search.owes_newline(self, before: Reading, except: Size?) -> Bool {
  for index, draft in before.drafts {
    if index != except and draft.lacks_only_newline(@shapes) { return true }
  }

  not before.owed.is_empty()
}

// Gives the piece's last byte to one of the messages that lack nothing else. Which one is left
// open.
fn Search.pay_newline(edit self, take after: Reading, allowance: Allowance) {
  after.end_writes(@shapes, @sequences)
  after.pay_newline()

  // A line that looks whole is never cut up to make other messages.
  size = @piece.bytes.size
  if @piece.whole is none { after.conclude(:scrap(:ambiguous), [@span(size - 1, size)]) }
  @add_result(after, allowance)
}

// Supposes a smooth seam, and then a writer that stopped before the end of its header.
fn Search.hand_over_to_new(edit self, before: Reading, turn: Turn) {
  is_spare = turn.allowance is :one_spare
  may_begin = @piece.may_hide_spare_at(@shapes, turn.to)
    or (not is_spare and pieces.begins_with_partial_header(@shapes, @piece.bytes[turn.to..]))
  if not may_begin or turn.to == turn.from { return }
  if not @is_all_smooth(before, turn) { return }

  var after = copy before
  @record(edit after, turn)
  after.cost.seams += 1
  after.drafts[turn.draft].state.tears = :untested
  if @piece.whole is not none { after.drafts[turn.draft].is_disputed = true }

  @spend(effort_per_seam)
  @smooth_seams += 1
  @begin(after, turn.to, if is_spare { :spare_used } else { turn.allowance }, is_spare)
  @smooth_seams -= 1
}

// Twins are drafts that have no more than a header, and the same bytes. It makes no difference
// which of them goes on, so only one may: the one whose turn it is, or else the newest.
fn Search.yields_to_twin(self, before: Reading, index: Size, turn: Turn?) -> Bool {
  draft = before.drafts[index]
  if not draft.is_bare(@shapes) { return false }

  var now = copy before
  if turn is some(current) { @record(edit now, current) }
  for at, other in now.drafts {
    if (at > index or at == turn?.draft)
        and other.is_bare(@shapes)
        and other.state.progress == draft.state.progress
        and @ledger.peek(other.spans) is some(bytes)
        and @ledger.peek(draft.spans) == bytes {
      return true
    }
  }

  false
}

fn Search.allows_smooth_seams(self) -> Bool { @smooth_places is not :nowhere }

fn Search.is_smooth_seam(self, before: Reading, turn: Turn, is_next_marked: Bool) -> Bool {
  (is_next_marked and turn.progress.is_marked(@shapes))
    or (@allows_smooth_seams() and @is_all_smooth(before, turn))
}

fn Search.can_afford_any_seam(self, cost: Cost) -> Bool {
  @can_afford_seam(cost, is_smooth: @allows_smooth_seams() or @has_marks)
}

fn Search.can_afford_seam(self, cost: Cost, is_smooth: Bool) -> Bool {
  if not @allows_seams { return false }
  least = @least else return true
  after = Cost { ..cost, seams: cost.seams + 1, rough_seams: cost.rough_seams + Int(not is_smooth) }
  after.is_within(slack, least)
}

fn Search.is_all_smooth(self, before: Reading, turn: Turn) -> Bool {
  for index, draft in before.drafts {
    progress = if index == turn.draft { turn.progress } else { draft.state.progress }
    if draft.is_rough(@shapes, progress) { return false }
    if @smooth_places is :between_parts
        and not (draft.state.is_salvaged or progress.is_between_parts(@shapes)) {
      return false
    }
  }

  true
}

// Only its writer's next message could show that a line that looks whole has a rough seam in it.
// None is supposed in a header.
fn Search.allows_rough_seam(self, before: Reading, turn: Turn) -> Bool {
  @smooth_seams == 0
    and turn.to >= @piece.header_size
    and @can_afford_seam(before.cost, is_smooth: false)
    and (@piece.whole is none or turn.progress.sender().writer is not none)
}

// Extends a turn to the end of the piece, and returns whether that fits.
fn Search.take_rest(edit self, edit turn: Turn) -> Bool {
  while turn.to < @piece.bytes.size {
    @spend(1)
    turn.to += turn.progress.skip_body(@shapes, @piece.bytes.size - 1 - turn.to)
    if not turn.progress.push(@shapes, @piece.bytes[turn.to]) { return false }
    turn.to += 1
  }

  true
}

// Returns the reading in which `turn` ends at a hidden seam, and the draft at `index` goes on.
fn Search.with_seam(
  self,
  before: Reading,
  turn: Turn,
  index: Size,
  how: Resumption,
  is_smooth: Bool,
) -> Reading {
  var after = @cut_at(before, turn, is_smooth)
  after.resume(index, how)
  if @piece.whole is not none { after.doubt_newest(in_favor_of: index) }
  after
}

fn Search.cut_at(self, before: Reading, turn: Turn, is_smooth: Bool) -> Reading {
  var after = copy before
  @record(edit after, turn)
  after.cost.seams += 1
  if is_smooth {
    after.drafts[turn.draft].state.tears = :untested
  } else {
    after.cost.rough_seams += 1
  }

  after
}

fn Search.end_piece(edit self, take after: Reading, turn: Turn) {
  @record(edit after, turn)
  if turn.progress.finished(@shapes) is some(message) {
    after.complete(turn.draft, message, @sequences)
    after.end_writes(@shapes, @sequences)
  } else if turn.from > 0 and not turn.progress.can_stop(@shapes) and not @runs_on(turn) {
    // A seam that only moves a wrong mark to another message is a last resort.
    after.cost.charge(:off_mark)
  }

  @add_result(after, turn.allowance)
}

fn Search.add_result(edit self, take after: Reading, allowance: Allowance) {
  if allowance is :one_spare { return }  // It has been found already.

  @least = if @least is some(least) { least.least(after.cost) } else { after.cost }
  @results.push(after)
}

fn Search.record(self, edit after: Reading, turn: Turn) {
  if turn.progress.is_inside_field(@shapes)
      and @piece.bytes[turn.to - 1] != '\n'
      and not @runs_on(turn) {
    after.has_rough_cut = true
  }

  edit draft = after.drafts[turn.draft]
  draft.state.progress = turn.progress
  draft.spans.push(@span(turn.from, turn.to))
}

// Says whether the turn may only seem to have been cut, by a header that's its own next bytes.
fn Search.runs_on(self, turn: Turn) -> Bool {
  turn.to == @piece.bytes.size and @piece.could_run_on(@shapes, turn.progress)
}

fn Search.add_stray(edit self, take after: Reading) {
  after.conclude(:scrap(:stray), [@span(0, @piece.bytes.size)])
  after.cost.charge(:stray)
  after.note_loss(@piece.start)
  after.note_stray()
  if Progress.of_any_prefix(@shapes, @piece.bytes, max_places) is some(progress) {
    after.salvage(@piece.start, progress)
  }

  @results.push(after)
}

fn Search.spend(edit self, effort: Size) {
  @effort_left -= effort
  if @effort_left < 0 or @smooth_seams > max_seams { fail TooTangled {} }
}

fn Search.span(self, from: Size, to: Size) -> Span {
  Span { start: @piece.start + from, end: @piece.start + to }
}
