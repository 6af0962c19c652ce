// Keeps the readings of the log that are still in the running, and lets out what they agree on.
//
// For each piece, search.stet finds the ways to go on and weeding.stet thins them out. tearing.stet
// learns how the writers are being cut off, and lost_track.stet takes over if it's all too much.
part lost_track, tearing

import bytes { Bytes }
import ./findings { Finding }
import ./ledger { Ledger, Span }
import ./pieces { Piece }
import ./reading { Reading }
import ./search { SmoothPlaces, TooTangled }
import ./sequences { Sequences }
import ./shapes { Shape }
import ./signs
import ./spent { Spent }
import ./suspects { Clues, Hidden }
import ./weeding {
  bundle_findings, consensus, contenders, keep_best, least_cost, many_readings, merged, take_agreed,
}

const many_doubts = 64
const many_findings = 32
const max_readings = 512
const max_drafts = 128

pub type Tangle {
  pub readonly window: Size,  // how many bytes of log may pass before something has to be decided
  readings: List<Reading> = [Reading {}],  // never empty
  sequences: Sequences = Sequences(),
  lost_track: LostTrack? = none,
  forgotten: LostTrack? = none,    // what's still open, if it started again because of a rough cut
  tears_since_sign: Size? = none,  // if a piece has shown a rough cut since no message was open
  // fragments of messages that it no longer follows may come until this offset
  unsure_until: Int = 0,
  recent_tears: u16 = 0,  // a bit for each of the last torn beginnings, set if it was plainly rough
  ignores_smooth_seams: Bool = false,
  pub readonly end: Size = 0,
  pub readonly spent: Spent = Spent(),
}

pub Tangle is Bytes { removed = ["hidden", "open_at_stray"] }

pub fn Tangle.new(window: Size) -> Tangle { Tangle { window } }

// Returns what has become certain, and what the piece says about hidden messages.
pub fn Tangle.add(
  edit self,
  shapes: [Shape],
  ledger: Ledger,
  piece: Piece,
) -> (List<Frozen<Finding>>, Clues) {
  claim @end == piece.end() and @follows(old self, result.0)

  if piece.start > @end { @forget_numbers() }
  @end = piece.end()
  if piece.header_size > 0 {
    for edit each in @readings {
      if not each.could_go_on(shapes, piece) { each.end_writes(shapes, @sequences) }
    }
  }

  @watch_for_rough_cuts(shapes, piece)
  var clues = Clues {}
  if @lost_track is none {
    @decide_overdue(@end - @window)
    open_count = @open_count() + @owed_count()
    {
      clues = @advance(shapes, ledger, piece)
      @regroup(shapes, piece)
    } catch TooTangled {} {
      @lose_track(open_count)
    }
  }

  if @lost_track is none {
    return (@let_out(findings.unbundled(take_agreed(edit @readings))), clues)
  }

  clues.hidden = @hidden_in_line(shapes, ledger, piece)
  @wait_for_calm(shapes, piece)
  @unsure_until = @end + @window
  spans: List<Span> = [Span { start: piece.start, end: @end }]
  (@let_out([findings.single(:scrap(:too_tangled), spans)]), clues)
}

// A line may yet be believed in a second pass, so what it could hide is noted in any case.
fn Tangle.hidden_in_line(self, shapes: [Shape], ledger: Ledger, piece: Piece) -> List<Hidden> {
  if piece.whole is none or not piece.may_hide_spare(shapes) { return [] }

  var alone = @with_nothing_open()
  clues = alone.advance(shapes, ledger, piece) catch TooTangled {} { return [] }
  alone.regroup(shapes, piece) catch TooTangled {} { return [] }
  take clues.hidden
}

// Decides everything, for when nothing that's open can be continued.
pub fn Tangle.finish(edit self) -> List<Frozen<Finding>> {
  claim @end == old @end and @follows(old self, result)

  @collapse(@end)
  @lost_track = none
  @forgotten = none
  @let_out(findings.unbundled(take_agreed(edit @readings)))
}

// No byte that's let out has been let out before, or was given up as being before the horizon.
pub spec fn Tangle.follows(self, earlier: Tangle, found: [Frozen<Finding>]) -> Bool {
  @window == earlier.window
    and @spent.horizon >= earlier.spent.horizon
    and (every finding in found { earlier.spent.allows(finding, @end) })
    and every offset: Size {
      if earlier.spent.has(offset) or any finding in found { finding.has_offset(offset) } {
        @spent.has(offset)
      }
    }
}

fn Tangle.let_out(edit self, take found: List<Frozen<Finding>>) -> List<Frozen<Finding>> {
  claim result == old found and @end == old @end and @follows(old self, result)

  @spent.add_all(found, @end)
  @spent.add_before(@oldest())
  found
}

// Returns a tangle that knows as much about the writers, and goes on from here.
pub fn Tangle.with_nothing_open(self) -> Tangle {
  Tangle { ..self, readings: [Reading {}], lost_track: none, forgotten: none, spent: Spent(@end) }
}

pub fn Tangle.is_calm(self) -> Bool {
  @lost_track is none and @forgotten is none and @readings.all(each => each.is_calm())
}

pub fn Tangle.has_lost_track(self) -> Bool { @lost_track is not none }

// Says whether one of the best readings has found an ending for all that began from `offset` on.
pub fn Tangle.has_ended_all_from(self, offset: Size) -> Bool {
  if @lost_track is not none or @forgotten is not none or @unsure_until > offset + @window {
    return false
  }

  least = least_cost(@readings)
  @readings.any(
    each => each.is_calm() and each.cost.is_within(0, least) and each.lost_before <= offset
  )
}

// Says whether no open message can lack more than a newline.
pub fn Tangle.is_quiet(self, shapes: [Shape]) -> Bool {
  @lost_track is none
    and @forgotten is none
    and @readings.all(
      each => each.drafts.all(
        draft => not draft.state.progress.can_stop(shapes) or draft.lacks_only_newline(shapes)
      )
    )
}

// Stops following the message that began at `start`.
pub fn Tangle.forget(edit self, start: Size) {
  claim @end == old @end and @follows(old self, [])

  for edit each in @readings {
    each.drafts.retain(draft => draft.state.start != start)
    each.owed.retain(owed => owed.waiting_since != start)
  }

  @spent.add_before(@oldest())
}

// No later finding will have a byte from before this offset.
pub fn Tangle.horizon(self) -> Size { @spent.horizon }

// No reading owes a newline to a message that began before this offset.
pub fn Tangle.owed_from(self) -> Size {
  var oldest = @end
  for each in @readings { oldest = each.owed_from(oldest) }
  oldest
}

// Only damage to a checkpoint can make this false.
pub fn Tangle.is_consistent(self) -> Bool { @horizon() <= @oldest() }

// The offset of the oldest byte that a reading still has a use for.
fn Tangle.oldest(self) -> Size {
  var oldest = @end
  for each in @readings { oldest = each.oldest(oldest) }
  oldest
}

// How many messages are open. By the other measure, a best reading may have called a piece with
// many seams a stray, and so have missed a message's end.
fn Tangle.open_count(self) -> Size {
  least = least_cost(@readings)
  var most: Size = 0
  for each in @readings {
    count = each.drafts.size - Int(each.spare_until is not none)
    if each.cost.rough_seams == least.rough_seams { most = max(most, count) }
  }

  most
}

fn Tangle.owed_count(self) -> Size {
  var most: Size = 0
  for each in @readings { most = max(most, each.owed.size) }
  most
}

// Finds the ways in which the readings can go on with the piece, and weeds them.
fn Tangle.advance(edit self, shapes: [Shape], ledger: Ledger, piece: Piece) -> Clues {
  before = replace(edit @readings, [])
  @readings = search.successors(before, shapes, @sequences, ledger, piece, @smooth_places())
  weeding.weed(edit @readings, shapes, @end)
}

// Gets ready for the next piece, and fails if there's too much to follow.
fn Tangle.regroup(edit self, shapes: [Shape], piece: Piece) {
  @notice_rough_cut()
  @learn_tearing(shapes, piece)
  @lighten(piece)
  if @is_overloaded() { fail TooTangled {} }
  @share_sequences()
}

// Makes the readings cheaper to follow, if they've grown many or long.
fn Tangle.lighten(edit self, piece: Piece) {
  // In a rough log, the readings that cut whole lines are behind, and can simply be dropped.
  if (@readings.size > many_doubts or @is_long_wait())
      and not @ignores_smooth_seams
      and piece.whole is not none {
    @blur_doubts()
  }

  if @readings.any(each => each.found.size > many_findings) { bundle_findings(edit @readings) }
  if @readings.size > max_readings { keep_best(edit @readings) }
}

fn Tangle.is_overloaded(self) -> Bool {
  @readings.size > max_readings or @readings.any(each => each.drafts.size > max_drafts)
}

fn Tangle.is_long_wait(self) -> Bool {
  @readings.any(
    each => each.found.size > many_findings or each.found.any(finding => finding.is_bundle())
  )
}

// While a message stays open, each whole line adds readings in which it's cut. This merges them.
fn Tangle.blur_doubts(edit self) {
  // A blurred message's number goes unnoticed, which mustn't be held against its writer's next one.
  @sequences = Sequences()
  for edit each in @readings { each.blur_doubts() }
  @readings = merged(replace(edit @readings, []))
}

// Messages that were left out mustn't look like a jump in their writers' numbers.
fn Tangle.forget_numbers(edit self) {
  @sequences = Sequences()
  for edit each in @readings { each.recent.clear() }
}

fn Tangle.decide_overdue(edit self, cutoff: Int) {
  if @oldest() >= cutoff { return }

  // A newline that never came is no reason to hurry any other decision.
  for edit each in @readings { each.expire_owed(cutoff) }

  // A reading that's behind has had its chance, and mustn't force a decision on the others.
  least = least_cost(@readings)
  @readings.retain(each => each.cost.is_within(0, least) or each.oldest(@end) >= cutoff)
  if @oldest() < cutoff {
    @collapse(cutoff)
    @unsure_until = @end + @window
  }
}

// Gives up on what began before `cutoff`, and leaves one reading that stands for all the best.
fn Tangle.collapse(edit self, cutoff: Int) {
  for edit each in @readings { each.expire(cutoff) }
  @readings = [consensus(replace(edit @readings, []))]
}

fn Tangle.share_sequences(edit self) {
  agreed = @readings[0].recent.filter(latest => @readings.all(each => each.recent.has(latest)))
  for latest in agreed { @sequences.put(latest) }
  for edit each in @readings { each.recent.retain(latest => not agreed.has(latest)) }
}
