// Keeps the readings of the log that are still in the running, and lets out what they agree on.
import bytes { Bytes }
import ./cost { Cost, slack }
import ./findings { Companion, Finding, includes }
import ./ledger { Ledger, Span }
import ./pieces { Piece }
import ./reading { Outlook, Reading }
import ./search { SmoothPlaces, TooTangled }
import ./sequences { Sequences }
import ./shapes { Shape }
import ./signs
import ./spares
import ./spent { Spent }
import ./suspects { Clues, Hidden }

const many_readings = 16
const enough_rough_tears = 3
const few_tears = 8
const many_open = 3
const many_doubts = 64
const many_findings = 32
const max_readings = 512
const max_drafts = 128

// After it has lost track, this many whole lines in a row show that the log is calm again. Writers
// that are cut off inside fields may never all be between lines, so they aren't waited for as long.
const calm_lines = 256
const calm_lines_if_rough = 8

// What looks like the start of a header may be none, so it isn't waited for as long either.
const calm_lines_if_unmarked = 32

// Junk ends no message, but it also makes strays, which leave more messages seeming open than are.
const calm_lines_if_junk = 8

// Fragments of the messages that were open when it lost track are still to come, and could be taken
// for parts of new ones. So until each header has had its newline, it only counts those.
data LostTrack {
  open_count: Int,
  fewest_open: Int,  // since `counted_from`
  counted_from: Size,
  whole_lines: Size = 0,
  unmarked_count: Int = 0,  // more that may have begun since then, without a whole header
  junk_count: Int = 0,      // newlines since then that were counted, but ended only junk
}

fn LostTrack.count(edit self, shapes: [Shape], piece: Piece, unmarked_count: Size, window: Size) {
  @unmarked_count += unmarked_count
  @whole_lines = if piece.whole is none { 0 } else { @whole_lines + 1 }
  if piece.header_size > 0 {
    if signs.may_be_fields(shapes, piece) { @unmarked_count += 1 } else { @open_count += 1 }
  }

  if piece.bytes.ends_with("\n") { @open_count -= 1 }
  if signs.is_junk(shapes, piece) { @junk_count += 1 }

  // Messages that have stayed open for a whole window will never end.
  @fewest_open = min(@fewest_open, @open_count)
  if piece.end() - @counted_from > window {
    @open_count -= @fewest_open
    (@fewest_open, @unmarked_count, @junk_count, @counted_from) = (@open_count, 0, 0, piece.end())
  }
}

fn LostTrack.have_all_ended(self) -> Bool { @open_count + @unmarked_count + @junk_count <= 0 }

pub type Tangle {
  pub readonly window: Size,  // how many bytes of log may pass before something has to be decided
  readings: List<Reading> = [Reading {}],  // never empty
  sequences: Sequences = Sequences(),
  lost_track: LostTrack? = none,
  forgotten: LostTrack? = none,  // what's still open, if it started again because of a rough cut
  tears_since_sign: Size? = none,  // if a piece has shown a rough cut since no message was open
  unsure_until: Int = 0,  // fragments of messages that it gave up on may come until this offset
  recent_tears: u16 = 0,  // a bit for each of the last torn beginnings, set if it was plainly rough
  ignores_smooth_seams: Bool = false,
  pub readonly end: Size = 0,
  pub readonly spent: Spent = Spent(),
}

pub Tangle is Bytes { removed = ["hidden", "open_at_stray"] }

pub fn Tangle.new(window: Size) -> Tangle { Tangle { window } }

// Returns what has become certain, and what the piece says about hidden messages.
pub fn Tangle.add(
  edit self,
  shapes: [Shape],
  ledger: Ledger,
  piece: Piece,
) -> (List<Frozen<Finding>>, Clues) {
  claim @end == piece.end() and @follows(old self, result.0)

  if piece.start > @end { @forget_numbers() }
  @end = piece.end()
  if piece.header_size > 0 {
    for edit each in @readings {
      if not each.could_go_on(shapes, piece) { each.end_writes(shapes, @sequences) }
    }
  }

  @watch_for_rough_cuts(shapes, piece)
  var clues = Clues {}
  if @lost_track is none {
    @decide_overdue(@end - @window)
    open_count = @open_count() + @owed_count()
    {
      clues = @advance(shapes, ledger, piece)
      @regroup(shapes, piece)
    } catch TooTangled {} {
      @lose_track(open_count)
    }
  }

  if @lost_track is none {
    return (@let_out(findings.unbundled(take_agreed(edit @readings))), clues)
  }

  clues.hidden = @hidden_in_line(shapes, ledger, piece)
  @wait_for_calm(shapes, piece)
  @unsure_until = @end + @window
  spans: List<Span> = [Span { start: piece.start, end: @end }]
  (@let_out([findings.single(:scrap(:too_tangled), spans)]), clues)
}

// A line may yet be believed on a second reading, so what it could hide is noted in any case.
fn Tangle.hidden_in_line(self, shapes: [Shape], ledger: Ledger, piece: Piece) -> List<Hidden> {
  if piece.whole is none or not piece.may_hide_any_beginning(shapes) { return [] }

  var alone = @with_nothing_open()
  clues = alone.advance(shapes, ledger, piece) catch TooTangled {} { return [] }
  alone.regroup(shapes, piece) catch TooTangled {} { return [] }
  take clues.hidden
}

// Decides everything, for when nothing that's open can be continued.
pub fn Tangle.finish(edit self) -> List<Frozen<Finding>> {
  claim @end == old @end and @follows(old self, result)

  @collapse(@end)
  @lost_track = none
  @forgotten = none
  @let_out(findings.unbundled(take_agreed(edit @readings)))
}

// No byte that's let out has been let out before, or was given up as being before the horizon.
pub spec fn Tangle.follows(self, earlier: Tangle, found: [Frozen<Finding>]) -> Bool {
  @window == earlier.window
    and @spent.horizon >= earlier.spent.horizon
    and (every finding in found { earlier.spent.allows(finding, @end) })
    and every offset: Size {
      if earlier.spent.has(offset) or any finding in found { finding.has_offset(offset) } {
        @spent.has(offset)
      }
    }
}

fn Tangle.let_out(edit self, take found: List<Frozen<Finding>>) -> List<Frozen<Finding>> {
  claim result == old found and @end == old @end and @follows(old self, result)

  @spent.add_all(found, @end)
  @spent.add_before(@oldest())
  found
}

// Returns a tangle that knows as much about the writers, and goes on from here.
pub fn Tangle.with_nothing_open(self) -> Tangle {
  Tangle { ..self, readings: [Reading {}], lost_track: none, forgotten: none, spent: Spent(@end) }
}

pub fn Tangle.is_calm(self) -> Bool {
  @lost_track is none and @forgotten is none and @readings.all(each => each.is_calm())
}

pub fn Tangle.has_lost_track(self) -> Bool { @lost_track is not none }

// Says whether one of the best readings has found an ending for all that began from `offset` on.
pub fn Tangle.has_ended_all_from(self, offset: Size) -> Bool {
  if @lost_track is not none or @forgotten is not none or @unsure_until > offset + @window {
    return false
  }

  least = least_cost(@readings)
  @readings.any(
    each => each.is_calm() and each.cost.is_within(0, least) and each.lost_before <= offset
  )
}

// Says whether no open message can lack more than a newline.
pub fn Tangle.is_quiet(self, shapes: [Shape]) -> Bool {
  @lost_track is none
    and @forgotten is none
    and @readings.all(
      each => each.drafts.all(
        draft => not draft.state.progress.can_stop(shapes) or draft.lacks_only_newline(shapes)
      )
    )
}

pub fn Tangle.is_rough(self) -> Bool { @is_rough_log() or @tears_since_sign is not none }

// Stops following the message that began at `start`.
pub fn Tangle.forget(edit self, start: Size) {
  claim @end == old @end and @follows(old self, [])

  for edit each in @readings {
    each.drafts.retain(draft => draft.state.start != start)
    each.owed.retain(owed => owed.waiting_since != start)
  }

  @spent.add_before(@oldest())
}

// No later finding will have a byte from before this offset.
pub fn Tangle.horizon(self) -> Size { @spent.horizon }

// No reading owes a newline to a message that began before this offset.
pub fn Tangle.owed_from(self) -> Size {
  var oldest = @end
  for each in @readings { oldest = each.owed_from(oldest) }
  oldest
}

// Only damage to a checkpoint can make this false.
pub fn Tangle.is_consistent(self) -> Bool { @horizon() <= @oldest() }

// The offset of the oldest byte that a reading still has a use for.
fn Tangle.oldest(self) -> Size {
  var oldest = @end
  for each in @readings { oldest = each.oldest(oldest) }
  oldest
}

// How many messages are open. By the other measure, a best reading may have called a piece with
// many seams a stray, and so have missed a message's end.
fn Tangle.open_count(self) -> Size {
  least = least_cost(@readings)
  var most: Size = 0
  for each in @readings {
    count = each.drafts.size - Int(each.spare_until is not none)
    if each.cost.rough_seams == least.rough_seams { most = max(most, count) }
  }

  most
}

fn Tangle.owed_count(self) -> Size {
  var most: Size = 0
  for each in @readings { most = max(most, each.owed.size) }
  most
}

// Finds the ways in which the readings can go on with the piece, and keeps the contenders.
fn Tangle.advance(edit self, shapes: [Shape], ledger: Ledger, piece: Piece) -> Clues {
  candidates = search.successors(
    replace(edit @readings, []),
    shapes,
    @sequences,
    ledger,
    piece,
    @smooth_places(),
  )
  open_at_stray = candidates
    .filter(each => each.has_stray_ending_at(@end))
    .min_by(each => each.cost.seams)
    .map(each => each.drafts.map(draft => copy draft.state.progress))
  left = contenders(candidates)

  // If it takes a spare beginning to explain the piece, one that was dropped could do so too.
  may_be_stray = left.any(each => each.has_stray_ending_at(@end))
    or left.all(each => each.spare_until is not none)
  @readings = merged(left)
  cutoff = if @readings.size > many_readings { Size.max_items() } else { @end }
  hidden = spares.drop(edit @readings, shapes, least_cost(@readings), @end, cutoff)
  Clues { hidden, open_at_stray: if may_be_stray { open_at_stray } else { none } }
}

// Gets ready for the next piece, and fails if there's too much to follow.
fn Tangle.regroup(edit self, shapes: [Shape], piece: Piece) {
  @notice_rough_cut()
  @learn_tearing(shapes, piece)

  // In a rough log, the readings that cut whole lines are behind, and can simply be dropped.
  if (@readings.size > many_doubts or @is_long_wait())
      and not @ignores_smooth_seams
      and piece.whole is not none {
    @blur_doubts()
  }

  if @readings.any(each => each.found.size > many_findings) { bundle_findings(edit @readings) }
  if @readings.size > max_readings { keep_best(edit @readings) }
  if @readings.size > max_readings or @readings.any(each => each.drafts.size > max_drafts) {
    fail TooTangled {}
  }

  @share_sequences()
}

// A sign of a rough cut counts until no message is open.
fn Tangle.watch_for_rough_cuts(edit self, shapes: [Shape], piece: Piece) {
  if @lost_track is none and @forgotten is none and @open_count() == 0 { @tears_since_sign = none }

  // What looks like half a word could be all of another writer's name.
  if signs.shows_rough_cut(shapes, piece) and not @readings.any(each => each.awaits_word(shapes)) {
    @tears_since_sign = 0
  } else if piece.whole is none
      and piece.header_size > 0
      and edit @tears_since_sign is some(tears) {
    tears += 1
  }

  edit forgotten = @forgotten else return
  forgotten.count(shapes, piece, piece.count_unmarked(shapes), @window)
  if forgotten.have_all_ended() { @forgotten = none }
}

// It's a sign too if all the best readings needed a rough cut for this piece, unless that could be
// due to a message that they no longer know of.
fn Tangle.notice_rough_cut(edit self) {
  least = least_cost(@readings)
  if @end > @unsure_until
      and @readings.all(each => each.has_rough_cut or not each.cost.is_within(0, least)) {
    @tears_since_sign = 0
  }

  for edit each in @readings { each.has_rough_cut = false }
}

fn Tangle.smooth_places(self) -> SmoothPlaces {
  if @ignores_smooth_seams { return :nowhere }
  if @tears_since_sign is none { :between_fields } else { :between_parts }
}

// A log with rough tears doesn't come from writers that only stop between fields. If the readings
// that suppose so become a burden, they're dropped, for as long as such tears keep coming.
fn Tangle.learn_tearing(edit self, shapes: [Shape], piece: Piece) {
  least = least_cost(@readings)
  if @readings.all(each => each.drafts.last()?.state.start == piece.start) {
    is_rough =
      @readings.all(each => each.is_newest_rough(shapes) or not each.cost.is_within(0, least))
    @recent_tears = (@recent_tears <<% 1) | u16(Int(is_rough))
  }

  if @recent_tears.count_ones() < enough_rough_tears and not @looks_buffered() {
    @ignores_smooth_seams = false
  } else if (@readings.size > many_readings or @is_long_wait()) and not @ignores_smooth_seams {
    @ignores_smooth_seams = true
    for edit each in @readings { each.forget_smoothness() }
    @readings = merged(contenders(replace(edit @readings, [])))
  }
}

// Writers that buffer their output are all in midline at once, and most of their tears may look
// smooth. One rough cut isn't enough by itself, since a dead writer can make it count for a window.
fn Tangle.looks_buffered(self) -> Bool {
  @tears_since_sign is some(tears)
    and (tears < few_tears or @open_count() >= many_open or @forgotten is not none)
}

fn Tangle.is_rough_log(self) -> Bool {
  @ignores_smooth_seams or @recent_tears.count_ones() >= enough_rough_tears
}

fn Tangle.is_long_wait(self) -> Bool {
  @readings.any(
    each => each.found.size > many_findings or each.found.any(finding => finding.is_bundle())
  )
}

// While a message stays open, each whole line adds readings in which it's cut. This merges them.
fn Tangle.blur_doubts(edit self) {
  // A blurred message's number goes unnoticed, which mustn't be held against its writer's next one.
  @sequences = Sequences()
  for edit each in @readings { each.blur_doubts() }
  @readings = merged(replace(edit @readings, []))
}

// Messages that were left out mustn't look like a jump in their writers' numbers.
fn Tangle.forget_numbers(edit self) {
  @sequences = Sequences()
  for edit each in @readings { each.recent.clear() }
}

// Forgets every reading, so that all that's undecided becomes scraps.
fn Tangle.lose_track(edit self, open_count: Size) {
  @readings = [Reading {}]
  @sequences = Sequences()
  @ignores_smooth_seams = @is_rough_log()
  @lost_track = LostTrack { open_count, fewest_open: open_count, counted_from: @end }
}

fn Tangle.wait_for_calm(edit self, shapes: [Shape], piece: Piece) {
  (is_rough_log, has_sign) = (@is_rough_log(), @tears_since_sign is not none)
  edit lost = @lost_track else return
  lost.count(shapes, piece, if is_rough_log { 0 } else { piece.count_unmarked(shapes) }, @window)

  needed = if is_rough_log or has_sign {
    calm_lines_if_rough
  } else if lost.open_count + lost.unmarked_count <= 0 {
    calm_lines_if_junk
  } else if lost.open_count <= 0 {
    calm_lines_if_unmarked
  } else {
    calm_lines
  }

  if lost.have_all_ended() {
    @lost_track = none
  } else if lost.whole_lines >= needed {
    if has_sign and @forgotten is none { @forgotten = lost }
    @lost_track = none
  }
}

fn Tangle.decide_overdue(edit self, cutoff: Int) {
  if @oldest() >= cutoff { return }

  // A newline that never came is no reason to hurry any other decision.
  for edit each in @readings { each.expire_owed(cutoff) }

  // A reading that's behind has had its chance, and mustn't force a decision on the others.
  least = least_cost(@readings)
  @readings.retain(each => each.cost.is_within(0, least) or each.oldest(@end) >= cutoff)
  if @oldest() < cutoff {
    @collapse(cutoff)
    @unsure_until = @end + @window
  }
}

// Gives up on what began before `cutoff`, and leaves one reading that stands for all the best.
fn Tangle.collapse(edit self, cutoff: Int) {
  for edit each in @readings { each.expire(cutoff) }
  @readings = [consensus(replace(edit @readings, []))]
}

fn consensus(take readings: List<Reading>) -> Reading {
  claim every each in old readings {
    if is_best(each, old readings) { finds_no_more(result, each) }
  }

  keep_best(edit readings)
  simplest = readings.find_min_by(each => each.drafts.size) else panic("there's always a reading")
  var survivor = readings.remove(simplest)
  spec chosen = survivor
  for at, rival in readings {
    invariant finds_no_more(survivor, chosen)
      and every done in readings[..at] { finds_no_more(survivor, done) }

    survivor.absorb(rival)
  }

  survivor
}

fn Tangle.share_sequences(edit self) {
  agreed = @readings[0].recent.filter(latest => @readings.all(each => each.recent.has(latest)))
  for latest in agreed { @sequences.put(latest) }
  for edit each in @readings { each.recent.retain(latest => not agreed.has(latest)) }
}

spec fn is_worse(one: Reading, other: Reading) -> Bool {
  one.cost.seams > other.cost.seams and one.cost.rough_seams > other.cost.rough_seams
}

spec fn is_best(one: Reading, readings: [Reading]) -> Bool {
  (every other in readings { one.cost.seams <= other.cost.seams })
    or (every other in readings { one.cost.rough_seams <= other.cost.rough_seams })
}

spec fn finds_no_more(one: Reading, other: Reading) -> Bool {
  every finding in one.found { other.found.has(finding) }
}

fn least_cost(readings: [Reading]) -> Cost {
  claim any each in readings { each.cost.seams == result.seams }
  claim any each in readings { each.cost.rough_seams == result.rough_seams }

  var least = readings[0].cost
  for each in readings { least = least.least(each.cost) }
  least
}

fn keep_best(edit readings: List<Reading>) {
  claim every each in old readings {
    if is_best(each, old readings) { readings.has(each) }
  }

  least = least_cost(readings)
  readings.retain(each => each.cost.is_within(0, least))
}

// Drops the readings that are too far behind. Once a best one has nothing open, nothing is waited
// for, and that's all the others.
fn contenders(take readings: List<Reading>) -> List<Reading> {
  claim every each in old readings {
    if is_best(each, old readings) { result.has(each) }
  }

  least = least_cost(readings)
  is_calm = readings.any(each => each.cost.is_within(0, least) and each.is_calm())
  readings.retain(each => each.cost.is_within(if is_calm { 0 } else { slack }, least))
  readings
}

// Leaves one reading for each outlook, since nothing that comes later could choose among them.
fn merged(take readings: List<Reading>) -> List<Reading> {
  // For each of the best, one is left that finds no more than it does.
  claim every each in old readings {
    if is_best(each, old readings) {
      any kept in result { finds_no_more(kept, each) }
    }
  }

  if readings.size == 1 { return readings }

  var kept = List<Reading>(), positions = Map<Outlook, Size>()
  for index, each in take readings {
    invariant every one in kept {
      (any other in old readings { other.cost.seams <= one.cost.seams })
        and (any other in old readings { other.cost.rough_seams <= one.cost.rough_seams })
    }

    invariant every done in (old readings)[..index] {
      if is_best(done, old readings) {
        any one in kept { covers(one, done) }
      }
    }

    at = positions.get_or_insert(each.outlook(), kept.size)
    if at == kept.size { kept.push(each) } else { merge(edit kept[at], each) }
  }

  kept
}

// Says whether one reading can stand for the other, which mustn't then be beaten by both measures.
spec fn covers(one: Reading, other: Reading) -> Bool {
  one.cost.seams <= other.cost.seams
    and one.cost.rough_seams <= other.cost.rough_seams
    and finds_no_more(one, other)
}

fn merge(edit kept: Reading, take rival: Reading) {
  spec least = (old kept).cost.least((old rival).cost)
  claim kept.cost.seams == least.seams and kept.cost.rough_seams == least.rough_seams
  claim covers(kept, old rival) or is_worse(old rival, old kept)
  claim covers(kept, old kept) or is_worse(old kept, old rival)

  // A finding survives only if each reading that isn't worse by both measures has it.
  claim every finding in kept.found {
    ((old kept).found.has(finding) or is_worse(old kept, old rival))
      and ((old rival).found.has(finding) or is_worse(old rival, old kept))
  }

  if not kept.cost.is_within(0, rival.cost) {
    kept = rival
  } else if rival.cost.is_within(0, kept.cost) {
    kept.absorb(rival)
  }
}

// A reading is copied for each way of going on, so it can't keep a whole window's findings apart.
// Those that the same readings have will all come out, or none will, so they can travel as one.
fn bundle_findings(edit readings: List<Reading>) {
  // No reading gains a finding that it didn't have.
  claim gain_nothing(readings, old readings)

  longest = readings.max_by(each => each.found.size) else panic("there's always a reading")
  groups = longest.found.group_by(finding => readings.map(each => each.has_found(finding)))
  for is_holder, group in groups {
    if group.size == 1 { continue }

    bundle = findings.bundle(group)
    ends = Set.of(group.map(finding => finding.end()))
    for at in 0..readings.size {
      if not is_holder[at] { continue }
      prove every finding in group { (old readings)[at].found.has(finding) }

      put_bundle(edit readings[at], bundle, ends)
    }
  }
}

// Replaces the findings that have these ends.
fn put_bundle(edit holder: Reading, bundle: Frozen<Finding>, ends: Set<Size>) {
  claim every each in holder.found { each == bundle or (old holder).found.has(each) }

  holder.found.retain(finding => not ends.has(finding.end()))
  holder.add_finding(bundle)
}

spec fn gain_nothing(later: [Reading], earlier: [Reading]) -> Bool {
  later.size == earlier.size and every at in 0..later.size {
    every one: Companion {
      if includes(later[at].found, one) { includes(earlier[at].found, one) }
    }
  }
}

// Removes and returns the findings that every reading has.
fn take_agreed(edit readings: List<Reading>) -> List<Frozen<Finding>> {
  claim every finding in result {
    every each in old readings { each.found.has(finding) }
  }

  shortest = readings.min_by(each => each.found.size) else panic("there's always a reading")
  agreed = shortest.found.filter(finding => readings.all(each => each.has_found(finding)))
  if agreed.is_empty() { return [] }

  ends = Set.of(agreed.map(finding => finding.end()))
  for edit each in readings { each.found.retain(finding => not ends.has(finding.end())) }
  agreed
}
