// Hands out newlines to the marked messages that lack nothing else.
//
// It makes no difference which of them gets which, so the readings only count them. A tangle finds
// such a message's text without a newline, and finds each lone newline, which no one text
// comes straight before, as a scrap. They wait here for each other, and their bytes stay in the
// ledger.
import bytes { Bytes }
import ./findings { Finding }
import ./ledger { Ledger }
import ./quotes { Quotes }
import ./shapes { Shape }

pub type Newlines {
  texts: List<Frozen<Finding>> = [],  // in order of where they start
  lone: List<Frozen<Finding>> = [],   // the newlines, in order too
}

pub Newlines is Bytes { lone as "spare" }

// What says when a text has waited long enough.
pub data Deadline {
  window: Size,
  owed_from: Size,   // by every reading, the texts that began before this offset have had newlines
  decided_to: Size,  // a newline that's still held before this offset will never be given to one
  is_final: Bool = false,
}

pub fn Newlines.new() -> Newlines { Newlines {} }

// Keeps the texts and the lone newlines, and returns the other findings. A text that's in doubt
// mustn't take a newline from one that isn't.
pub fn Newlines.keep(
  edit self,
  ledger: Ledger,
  quotes: Quotes,
  take found: List<Frozen<Finding>>,
) -> List<Frozen<Finding>> {
  var others = List<Frozen<Finding>>()
  for finding in take found {
    match (finding.verdict, ledger.peek(finding.spans)) {
      (:message(_), some([.., last])) if not last.ends_with("\n") => {
        if finding.spans.any(span => quotes.openings.doubts_any(span)) {
          others.push(findings.single(:scrap(:ambiguous), finding.spans))
        } else {
          insert(edit @texts, finding)
        }
      }
      (:scrap(:stray | :ambiguous), some([only])) if only == "\n" => insert(edit @lone, finding)
      else => others.push(finding)
    }
  }

  others
}

fn insert(edit sorted: List<Frozen<Finding>>, finding: Frozen<Finding>) {
  sorted.insert(sorted.partition_point(each => each.start() <= finding.start()), finding)
}

// The offsets at which the waiting texts begin.
pub fn Newlines.starts(self) -> List<Size> { @texts.map(text => text.start()) }

// Returns an offset that's no later than this one, or than any text that's waiting.
pub fn Newlines.hold_back(self, horizon: Size) -> Size {
  min(horizon, @texts.first()?.start() else horizon)
}

// Returns the next text that can come out, which has to leave the ledger before the next call.
// Whatever has left it in another way is forgotten, as when a message is given up or found twice.
pub fn Newlines.next_text(
  edit self,
  shapes: [Shape],
  ledger: Ledger,
  quotes: Quotes,
  deadline: Deadline,
) -> Frozen<Finding>? {
  @next_message(shapes, ledger, quotes, deadline.window) else @next_loss(ledger, deadline)
}

fn Newlines.next_message(
  edit self,
  shapes: [Shape],
  ledger: Ledger,
  quotes: Quotes,
  window: Size,
) -> Frozen<Finding>? {
  // A message gains nothing here but a lone newline that came after its text, within the window.
  claim if result is some(message) and message.verdict is :message(_) {
    any text in old @texts {
      any newline in old @lone {
        message.verdict == text.verdict
          and message.spans == text.spans + newline.spans
          and text.end() <= newline.start()
          and newline.end() - text.start() <= window
      }
    }
  }

  while not @lone.is_empty() and @longest_waiting() is some(index) {
    invariant (every each in @texts { (old @texts).has(each) })
      and every each in @lone { (old @lone).has(each) }

    text = @texts[index]
    at = @lone.partition_point(each => each.start() < text.end())
    newline = try @lone.get(at)
    if not is_held(ledger, text) {
      _ = @texts.remove(index)
    } else if not is_held(ledger, newline) {
      _ = @lone.remove(at)
    } else if newline.end() - text.start() > window {
      return @give_up(index, :unfinished)
    } else if is_quoted(shapes, quotes, text) {
      return @give_up(index, :ambiguous)
    } else {
      return findings.single(text.verdict, @texts.remove(index).spans + @lone.remove(at).spans)
    }
  }

  none
}

// Says whether the text has part of a memo, or ends in one, in a line that has a shape. That isn't
// known until the line has ended.
fn is_quoted(shapes: [Shape], quotes: Quotes, text: Finding) -> Bool {
  quotes.rules_out(shapes, text.spans) or quotes.is_free_text(shapes, text.end())
}

// Returns the position of the text that ended first.
fn Newlines.longest_waiting(self) -> Size? {
  var end = (try @texts.first()).end(), longest: Size = 0
  for at, text in @texts {
    if text.start() >= end { break }
    if text.end() < end { (end, longest) = (text.end(), at) }
  }

  longest
}

fn Newlines.next_loss(edit self, ledger: Ledger, deadline: Deadline) -> Frozen<Finding>? {
  while @texts.first() is some(text) and not is_held(ledger, text) { _ = @texts.remove(0) }

  text = try @texts.first()
  if text.start() < ledger.end - deadline.window { return @give_up(0, :unfinished) }
  if text.start() < deadline.owed_from and holds_newline(ledger, text.end(), deadline.decided_to) {
    return @give_up(0, :ambiguous)
  }

  if deadline.is_final { @give_up(0, :unfinished) } else { none }
}

fn Newlines.give_up(edit self, index: Size, reason: findings.Reason) -> Frozen<Finding> {
  findings.single(:scrap(reason), @texts.remove(index).spans)
}

// Returns the next newline that's no message's, or can only be one's that was given up. The others
// stay while there are earlier bytes in doubt, which may yet be their texts, and are then
// ambiguous.
pub fn Newlines.next_stray(edit self, ledger: Ledger, has_given_up: Bool) -> Frozen<Finding>? {
  if @lone.is_empty() { return none }
  oldest = ledger.held.first()?.start else ledger.end
  @lone.remove_range(0, @lone.partition_point(each => each.start() < oldest))

  while @lone.find_where(
    each => each.verdict is :scrap(:stray) or (has_given_up and each.start() == oldest)
  ) is some(at) {
    newline = @lone.remove(at)
    if is_held(ledger, newline) { return findings.single(:scrap(:stray), newline.spans) }
  }

  none
}

fn is_held(ledger: Ledger, finding: Finding) -> Bool { ledger.peek(finding.spans) is not none }

fn holds_newline(ledger: Ledger, from: Size, to: Size) -> Bool {
  for at in ledger.count_before(from)..ledger.held.size {
    fragment = ledger.held[at]
    if fragment.span().end > to { break }
    if fragment.bytes.ends_with("\n") { return true }
  }

  false
}
