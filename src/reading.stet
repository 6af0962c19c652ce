// A reading is one way of sharing out the log's recent bytes among messages.
import bytes { Bytes }
import ./cost { Cost }
import ./findings { Finding, Verdict }
import ./ledger { Span }
import ./matching { Match, Progress, Resumption }
import ./pieces { Piece }
import ./sequences { Latest, Sequences }
import ./shapes { Shape }

// A message that has begun and not ended.
pub data Draft {
  state: DraftState,
  spans: List<Span> = [],
  // Equally good readings gave it different bytes. It's still followed, so that its later
  // fragments aren't taken for another message's, but it will never come out.
  is_disputed: Bool = false,
}

// All about a draft that decides what can follow.
pub data DraftState {
  start: Size,
  waiting_since: Size,  // its start, or earlier if it was cut from a line that looked whole
  progress: Progress,
  tears: Tears = :smooth,
  is_salvaged: Bool = false,   // see `Reading.salvage`
  may_be_lost: Bool = false,   // a stray has come since it began, and may have held the rest of it
  is_tentative: Bool = false,  // it supposes a cut that was needless, unless it comes to an end
}

pub DraftState is Bytes { is_tentative as "is_suspect" }

// Salvaged drafts are only a help, so the oldest makes way for a new one.
const max_salvaged = 16

// Where a draft has been torn so far.
pub type Tears =
  | smooth    // only between fields
  | untested  // last at a hidden seam, which only counts as smooth if it goes on between fields
  | rough     // inside a field

// A newline that's owed to a marked message, whose text is no longer a draft. See newlines.stet.
pub data Owed { waiting_since: Size, is_tentative: Bool }

pub Owed is Bytes { is_tentative as "is_suspect" }

pub data Reading {
  drafts: List<Draft> = [],  // oldest first
  owed: List<Owed> = [],     // oldest first
  // What it has concluded that hasn't come out yet, in order of where each finding ends.
  found: List<Frozen<Finding>> = [],
  recent: List<Latest> = [],  // the sequence numbers that it doesn't yet share with the others
  cost: Cost = Cost {},
  has_rough_cut: Bool = false,  // it needs a cut inside a field for the latest piece
  lost_before: Size = 0,        // it has given up on nothing that began from this offset on
  // It supposes a beginning that another reading does without, and has until this offset to show
  // that it's right. See spares.stet.
  spare_until: Size? = none,
}

// Two readings with the same outlook can go on in just the same ways.
pub data Outlook { drafts: List<DraftState>, owed: List<Owed>, recent: List<Latest> }

pub fn Reading.outlook(self) -> Outlook {
  Outlook { drafts: @drafts.map(draft => copy draft.state), owed: @owed, recent: @recent }
}

pub fn Reading.is_calm(self) -> Bool { @drafts.is_empty() and @owed.is_empty() }

pub fn Reading.has_found(self, finding: Frozen<Finding>) -> Bool {
  claim if result { @found.has(finding) }

  at = @found.partition_point(each => each.end() < finding.end())
  at < @found.size and @found[at] == finding
}

pub fn Reading.has_stray_ending_at(self, end: Size) -> Bool {
  @found.last() is some(last) and last.verdict is :scrap(:stray) and last.end() == end
}

pub fn Reading.conclude(edit self, verdict: Verdict, take spans: List<Span>) {
  @add_finding(findings.single(verdict, spans))
}

pub fn Reading.add_finding(edit self, finding: Frozen<Finding>) {
  @found.insert(@found.partition_point(each => each.end() < finding.end()), finding)
}

fn Reading.close_draft(edit self, index: Size, verdict: Verdict) {
  draft = @drafts.remove(index)
  if verdict is :scrap(_) { @note_loss(draft.state.start) }
  if not draft.is_disputed { @conclude(verdict, take draft.spans) }
}

pub fn Reading.note_loss(edit self, start: Size) { @lost_before = max(@lost_before, start + 1) }

// Closes a draft that has become a whole message.
pub fn Reading.complete(edit self, index: Size, message: Match, agreed: Sequences) {
  start = @drafts[index].state.start
  @close_draft(index, :message(message.shape))
  @weigh(message, start, agreed)
}

// Weighs a message that began at `start`, and has just ended, against its writer's others.
pub fn Reading.weigh(edit self, message: Match, start: Size, agreed: Sequences) {
  writer = message.sender.writer else return
  previous = agreed.get(@recent, writer)
  if message.sender.seq is some(seq) {
    if previous is some(last) and not sequences.is_next(last, seq) { @cost.charge(:sequence_gap) }
    sequences.note(edit @recent, Latest { writer, seq })
  }

  // A writer writes one message at a time, so one that it began earlier will never be finished.
  for at in reverse 0..@drafts.size {
    other = @drafts[at].state.progress.sender()
    if other.writer != writer { continue }

    has_restarted = message.sender.seq is some(seq)
      and (other.seq else previous) is some(reached)
      and seq <= reached
    is_older = @drafts[at].state.start < start
    is_explained = is_older and (has_restarted or @drafts[at].state.may_be_lost)
    if not is_explained { @cost.charge(:out_of_turn) }
    if is_older { @abandon(at) }
  }
}

fn Reading.abandon(edit self, index: Size) {
  state = @drafts[index].state

  // In a checkpoint from before `is_tentative`, only the earlier deadline shows that a line was
  // cut.
  if state.is_tentative or state.waiting_since < state.start { @cost.charge(:needless_cut) }
  @close_draft(index, :scrap(:unfinished))
}

// Closes the drafts that the marks say can take no more text, once their writes have surely ended.
pub fn Reading.end_writes(edit self, shapes: [Shape], agreed: Sequences) {
  while @drafts.find_where(draft => not draft.state.progress.can_stop(shapes)) is some(index) {
    @cost.charge(:off_mark)
    @close_draft(index, :scrap(:off_mark))
  }

  while @drafts.find_where(draft => draft.lacks_only_newline(shapes)) is some(index) {
    DraftState { waiting_since, is_tentative, progress, .. } = copy @drafts[index].state
    message = progress.lacking_only_newline(shapes) else panic("it lacks only that")
    at = @owed.partition_point(each => each.waiting_since <= waiting_since)
    @owed.insert(at, Owed { waiting_since, is_tentative })
    @complete(index, message, agreed)
  }
}

// Counts a newline as paid. The newest debt goes, whichever message gets it, or one that's never
// paid would be passed on and cast doubt for good.
pub fn Reading.pay_newline(edit self) { _ = @owed.pop() }

pub fn Draft.lacks_only_newline(self, shapes: [Shape]) -> Bool {
  @state.progress.lacking_only_newline(shapes) is not none
}

// Says whether the piece's header could be part of an open message.
pub fn Reading.could_go_on(self, shapes: [Shape], piece: Piece) -> Bool {
  @drafts.any(draft => draft.could_go_on(shapes, piece))
}

pub fn Draft.could_go_on(self, shapes: [Shape], piece: Piece) -> Bool {
  not @state.is_salvaged and piece.could_go_on(shapes, @state.progress)
}

pub fn Reading.resume(edit self, index: Size, how: Resumption) {
  if @drafts[index].state.is_salvaged {
    @note_stray()
  } else if how is :inside_field {
    @has_rough_cut = true
  }

  edit tears = @drafts[index].state.tears
  if tears is :untested and how is :inside_field { @cost.rough_seams += 1 }
  tears = if tears is :rough or how is :inside_field { :rough } else { :smooth }
}

// Says whether the draft has been torn inside a field, given how far it has got.
pub fn Draft.is_rough(self, shapes: [Shape], progress: Progress) -> Bool {
  not @state.is_salvaged and (@state.tears is :rough or progress.is_inside_field(shapes))
}

// Says whether the draft has no more than a header, and it's certain which bytes those are.
pub fn Draft.is_bare(self, shapes: [Shape]) -> Bool {
  not @is_disputed and @state.progress.is_in_header(shapes)
}

pub fn Reading.is_newest_rough(self, shapes: [Shape]) -> Bool {
  @drafts.last() is some(draft) and draft.is_rough(shapes, draft.state.progress)
}

// Says whether a message is open that could go on with a name or another word.
pub fn Reading.awaits_word(self, shapes: [Shape]) -> Bool {
  @drafts.any(draft => not draft.state.is_tentative and draft.state.progress.awaits_word(shapes))
}

// Counts every seam so far as a rough one.
pub fn Reading.forget_smoothness(edit self) {
  @cost.rough_seams = @cost.seams
  for edit draft in @drafts {
    if draft.state.tears is :untested { draft.state.tears = :smooth }
  }
}

pub fn Reading.note_stray(edit self) {
  for edit draft in @drafts { draft.state.may_be_lost = true }
}

// Opens a draft for a message that began in a stray, and will never come out. Otherwise its end
// would turn the line that it lands in into another stray, and so on for good: writers that buffer
// their output are always in midline, so there's never a fresh start.
pub fn Reading.salvage(edit self, start: Size, take progress: Progress) {
  writer = progress.sender().writer
  @drafts.retain(
    draft => not (draft.state.is_salvaged and draft.state.progress.sender().writer == writer)
  )
  if @drafts.count(draft => draft.state.is_salvaged) == max_salvaged
      and @drafts.find_where(draft => draft.state.is_salvaged) is some(oldest) {
    _ = @drafts.remove(oldest)
  }

  state = DraftState { start, waiting_since: start, progress, is_salvaged: true, may_be_lost: true }
  @drafts.push(Draft { state, is_disputed: true })
}

// Notes that the newest draft, whose line looks whole, is being cut so that another can have part.
// If that's no draft, it's a message that's owed the newline.
pub fn Reading.doubt_newest(edit self, in_favor_of: Size?) {
  // That's enough to doubt the line, but never to make other messages of it.
  newest = @drafts.size - 1
  for index in [newest, in_favor_of else newest] {
    @drafts[index].is_disputed = true
    @drafts[index].state.is_tentative = true
  }

  // This opens one draft in place of another, and the next line could do the same. Without the
  // older one's deadline, a writer that died would leave every later line in doubt.
  deadline = in_favor_of.map(index => @drafts[index].state.waiting_since)
    else @owed.last()?.waiting_since
    else return
  @drafts[newest].state.waiting_since = min(@drafts[newest].state.waiting_since, deadline)
}

// Forgets which whole lines were cut and what they said, so that readings that differ only in that
// have the same outlook. The drafts that were left open by it would never have come out anyway.
pub fn Reading.blur_doubts(edit self) {
  @recent.clear()
  for edit draft in @drafts {
    if draft.state.is_tentative and draft.is_disputed {
      draft.state.progress.blur()
      draft.state.start = draft.state.waiting_since
    }
  }

  @drafts.sort_by(draft => draft.state.start)
}

// Gives up on the newlines that have been owed since before `cutoff`.
pub fn Reading.expire_owed(edit self, cutoff: Int) {
  count = @owed.partition_point(each => each.waiting_since < cutoff)
  for each in copy @owed[..count] {
    if each.is_tentative { @cost.charge(:needless_cut) }
    @note_loss(each.waiting_since)
  }

  @owed.remove_range(0, count)
}

// Gives up on all that has waited since before `cutoff`.
pub fn Reading.expire(edit self, cutoff: Int) {
  @expire_owed(cutoff)
  while @drafts.find_where(draft => draft.state.waiting_since < cutoff) is some(index) {
    @abandon(index)
  }
}

pub fn Reading.owed_from(self, end: Size) -> Size {
  min(end, @owed.first()?.waiting_since else end)
}

// The offset of the oldest byte that this reading still has a use for.
pub fn Reading.oldest(self, end: Size) -> Size {
  var oldest = @owed_from(end)
  for draft in @drafts { oldest = min(oldest, draft.state.waiting_since) }
  for finding in @found { oldest = min(oldest, finding.start()) }
  oldest
}

// Makes this reading stand for an equally good one too, by withdrawing all that they differ on.
pub fn Reading.absorb(edit self, rival: Reading) {
  claim every finding in @found { (old @found).has(finding) and rival.found.has(finding) }
  claim every draft in @drafts { draft.is_disputed or rival.drafts.has(draft) }

  @found.retain(finding => rival.has_found(finding))
  for edit draft in @drafts {
    if not rival.drafts.has(draft) { draft.is_disputed = true }
  }

  @cost = @cost.least(rival.cost)
  @lost_before = max(@lost_before, rival.lost_before)
  if rival.spare_until is none { @spare_until = none }
  @has_rough_cut = @has_rough_cut and rival.has_rough_cut
}
