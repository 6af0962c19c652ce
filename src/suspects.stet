// Holds back messages while a beginning may be hidden in what passes for a field.
//
// The 5000 of an amount could be another writer's time or pid, and nothing shows that until the
// rest of that writer's message is left over. There may be such a place in every line, so the
// readings go on without them. What a hidden message could have a part in waits here for a window,
// and is ambiguous if a leftover fragment fits. Its bytes stay in the ledger.
import bytes { Bytes }
import ./findings { Finding }
import ./ledger { Ledger, Span }
import ./matching { Progress }
import ./pieces { Piece }
import ./shapes { Shape }
import ./sharing

// A leftover casts doubt at least this far back, since writers may have traded ends meanwhile.
const recent_bytes = 1024

const max_writers = 4096  // Forgetting them only makes a doubt reach further.

// A message that's open only if some bytes in `span` aren't what they seem. `place` is its
// progress, blurred.
pub data Hidden { progress: Progress, place: Progress, span: Span }

pub fn Hidden.new(take progress: Progress, span: Span) -> Hidden {
  var place = copy progress
  place.blur()
  Hidden { progress, place, span }
}

pub fn Hidden.is_like(self, other: Hidden) -> Bool { @span == other.span and @place == other.place }

// What a tangle saw in one piece.
pub data Clues {
  // the messages that it stopped following, since it can do without them
  hidden: List<Hidden> = [],
  open_at_stray: List<Progress>? = none,  // how far the open messages had got, if it may be a stray
}

// The hidden messages that have got as far as `first`. Their spans are in order, and don't overlap.
data Group { first: Hidden, spans: Deque<Span> = Deque() }

// A leftover fitted a message that's at `place`, and may be hidden anywhere in `span`. As with dead
// writers, it's taken to be the newest as far as plain whole lines go, which is at `likeliest`.
data Doubt { place: Progress, span: Span, likeliest: Size }

// Where a writer's latest whole line began. A name that came only once may have a hidden id in it.
data Writer { seen_at: Size, has_come_back: Bool }

// No message that's waiting from this one on begins before `oldest`.
data Waiting { message: Frozen<Finding>, oldest: Size }

pub type Suspects {
  groups: List<Group> = [],
  doubts: List<Doubt> = [],
  writers: Map<u64, Writer> = Map(),  // by the hashes of their names
  waiting: Deque<Waiting> = Deque(),
}

pub Suspects is Bytes

pub fn Suspects.new() -> Suspects { Suspects {} }

pub fn Suspects.add(edit self, shapes: [Shape], take hidden: Hidden) {
  // Such a name may have taken in any fields of several writers, so nothing says where they
  // stopped.
  if shapes.any(shape => shape.has_greedy_name()) {
    hidden = Hidden(Progress.anywhere(shapes), hidden.span)
  }

  at = @groups.find_where(group => group.first.place == hidden.place) else @groups.size
  if at == @groups.size { @groups.push(Group { first: hidden }) }
  add_span(edit @groups[at].spans, hidden.span)
}

fn add_span(edit spans: Deque<Span>, take span: Span) {
  while spans.last() is some(last) and last.end > span.start {
    span.start = min(span.start, last.start)
    _ = spans.pop_back()
  }

  spans.push_back(span)
}

pub fn Suspects.note_writer(edit self, piece: Piece) {
  name = piece.whole?.sender.writer else return
  if edit @writers.get(name) is some(writer) {
    writer = Writer { seen_at: piece.start, has_come_back: true }
    return
  }

  if @writers.size == max_writers { @writers.clear() }
  @writers[name] = Writer { seen_at: piece.start, has_come_back: false }
}

// Takes a piece that the open messages, which have got as far as `open`, can't share out.
pub fn Suspects.add_leftover(edit self, shapes: [Shape], piece: Piece, open: [Progress]) {
  var is_still_open = false, found = List<Doubt>(), likeliest: Size = 0
  owners = @groups.map(group => copy group.first.place) + open
  for group in @groups {
    shares = sharing.find(shapes, piece, [group.first.place] + copy owners) else continue
    own = shares.last_where(share => share.owner == 0) else continue
    since = min(@silent_since(shapes, group.first.progress, piece), piece.start - recent_bytes)
    oldest = group.spans.get(group.first_after(since)) else continue
    span = Span { start: oldest.start, end: piece.end() }
    found.push(Doubt { place: group.first.place, span, likeliest: 0 })
    likeliest = max(likeliest, @newest_unexplained(group))
    is_still_open = is_still_open or own.progress.finished(shapes) is none
  }

  for doubt in take found { @doubts.push(Doubt { ..doubt, likeliest }) }

  // The readings still don't know of it, so they may take any of its fragments for another's.
  if is_still_open {
    @add(shapes, Hidden(Progress.anywhere(shapes), Span { start: piece.start, end: piece.end() }))
  }
}

// Returns where the newest of the group is that no earlier leftover was put down to, or else 0.
fn Suspects.newest_unexplained(self, group: Group) -> Size {
  for at in reverse 0..group.spans.size {
    start = group.spans[at].start
    if not @doubts.any(doubt => doubt.likeliest == start) { return start }
  }

  0
}

// A writer writes one message at a time, so it can only have begun one since its last line. If the
// piece doesn't say whose it is, it's taken to be the one that has been silent longest.
fn Suspects.silent_since(self, shapes: [Shape], take hidden: Progress, piece: Piece) -> Size {
  is_ending = hidden.sender().writer is none
    and not hidden.is_in_free_text(shapes)
    and hidden.extend(shapes, piece.bytes)
  if is_ending and hidden.sender().writer is some(name) {
    return @writers.get(name)?.seen_at else 0
  }

  @writers.filter_map((_, writer) => if writer.has_come_back { writer.seen_at } else { none }).min()
    else if is_ending { 0 } else { piece.start }
}

// Takes the messages that were hidden before `cutoff` to have been none.
pub fn Suspects.clear_before(edit self, cutoff: Int) {
  if @groups.is_empty() { return }
  for edit group in @groups {
    while group.spans.first() is some(span) and span.end <= cutoff { _ = group.spans.pop_front() }
  }

  @groups.retain(group => not group.spans.is_empty())
}

pub fn Suspects.forget_before(edit self, horizon: Size) {
  @doubts.retain(doubt => doubt.span.end > horizon)
}

// Keeps the messages that have to wait, and returns the other findings.
pub fn Suspects.keep(
  edit self,
  shapes: [Shape],
  ledger: Ledger,
  take found: List<Frozen<Finding>>,
) -> List<Frozen<Finding>> {
  if @groups.is_empty() and @doubts.is_empty() { return found }

  var others = List<Frozen<Finding>>()
  for finding in take found {
    if @decide(shapes, ledger, finding) is some(decided) {
      others.push(decided)
    } else {
      @enqueue(finding)
    }
  }

  others
}

fn Suspects.enqueue(edit self, message: Frozen<Finding>) {
  for at in reverse 0..@waiting.size {
    if @waiting[at].oldest <= message.start() { break }
    @waiting[at].oldest = message.start()
  }

  @waiting.push_back(Waiting { message, oldest: message.start() })
}

// Returns the next message whose wait is over, which has to leave the ledger before the next call.
// One that has left it in another way is forgotten, as when it's found twice.
pub fn Suspects.next(edit self, shapes: [Shape], ledger: Ledger) -> Frozen<Finding>? {
  while @waiting.first() is some(first) and ledger.peek(first.message.spans) is none {
    _ = @waiting.pop_front()
  }

  decided = try @decide(shapes, ledger, (try @waiting.first()).message)
  _ = @waiting.pop_front()
  decided
}

// Returns none if the finding has to wait.
fn Suspects.decide(
  self,
  shapes: [Shape],
  ledger: Ledger,
  finding: Frozen<Finding>,
) -> Frozen<Finding>? {
  if finding.verdict is :scrap(reason) {
    is_leftover = reason is :stray and @doubts.any(doubt => doubt.span.end == finding.end())
    return if is_leftover { findings.single(:scrap(:ambiguous), finding.spans) } else { finding }
  }

  text = (ledger.peek(finding.spans) else panic("it's held")).flat_map(fragment => fragment)
  if @doubts.any(doubt => doubt.casts_doubt_on(shapes, finding, text)) {
    return findings.single(:scrap(:ambiguous), finding.spans)
  }

  if @groups.any(group => group.could_have_part(shapes, finding, text)) { none } else { finding }
}

fn Doubt.casts_doubt_on(self, shapes: [Shape], message: Finding, text: [u8]) -> Bool {
  if message.end() <= @span.start or @span.end <= message.start() { return false }

  is_exempt = message.spans.size == 1 and message.end() <= @likeliest
  (not is_exempt and @place.could_take_end(shapes, text, at => at > 0))
    or Piece(shapes, 0, text).may_hide_spare(shapes)
}

// Says whether one of them is hidden in the message, or began earlier and could have its ending.
fn Group.could_have_part(self, shapes: [Shape], message: Finding, text: [u8]) -> Bool {
  at = @first_after(message.start())
  (@spans.get(at) is some(span) and span.start < message.end())
    or (at > 0 and @first.place.could_take_end(shapes, text, from => from > 0))
}

// Returns the position of the first span that ends after the offset.
fn Group.first_after(self, offset: Int) -> Size {
  var low: Size = 0, high = @spans.size
  while low < high {
    middle = (low + high) / 2
    if @spans[middle].end <= offset { low = middle + 1 } else { high = middle }
  }

  low
}

// The offsets at which the waiting messages begin.
pub fn Suspects.starts(self) -> List<Size> { @waiting.map(each => each.message.start()) }

// Returns an offset that's no later than this one, or than any message that's waiting.
pub fn Suspects.hold_back(self, horizon: Size) -> Size {
  min(horizon, @waiting.first()?.oldest else horizon)
}
