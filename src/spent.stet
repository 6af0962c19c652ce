// The bytes that one tangle has finished with.
//
// Two tangles may find the same bytes, and then the later finding is dropped. That mustn't hide a
// tangle that contradicts itself, so each one's findings are checked here first.
import bytes { Bytes }
import ./findings { Finding }
import ./ledger { Span }

// It has finished with all the bytes before `horizon`, and with those in `spans`.
pub type Spent { pub readonly horizon: Size = 0, spans: List<Span> = [] }

pub Spent is Bytes

pub fn Spent.new(horizon: Size = 0) -> Spent { Spent { horizon } }

pub spec fn Spent.has(self, offset: Int) -> Bool {
  offset < @horizon or any span in @spans { span.start <= offset < span.end }
}

// Says whether the finding is made of bytes before `end` that hadn't been finished with.
pub spec fn Spent.allows(self, finding: Finding, end: Int) -> Bool {
  every span in finding.spans { @allows_span(span, end) }
}

pub spec fn Spent.allows_span(self, span: Span, end: Int) -> Bool {
  @horizon <= span.start < span.end <= end
    and every offset in span.start..span.end { not @has(offset) }
}

// Panics if a finding has a byte that's spent, or that isn't before `end`.
pub fn Spent.add_all(edit self, found: [Frozen<Finding>], end: Size) {
  claim @horizon == old @horizon
  claim every finding in found { (old self).allows(finding, end) }
  claim every offset: Size {
    @has(offset) == ((old self).has(offset) or any finding in found { finding.has_offset(offset) })
  }

  for finding in found { @add_finding(finding, end) }
}

fn Spent.add_finding(edit self, finding: Finding, end: Size) {
  claim @horizon == old @horizon and (old self).allows(finding, end)
  claim every offset: Size {
    @has(offset) == ((old self).has(offset) or finding.has_offset(offset))
  }

  for at, span in finding.spans {
    invariant every offset: Size {
      @has(offset)
        == ((old self).has(offset)
          or any done in finding.spans[..at] { done.start <= offset < done.end })
    }

    if span.end > end { panic("a finding has bytes that haven't been read") }
    @add(span)
  }
}

fn Spent.add(edit self, span: Span) {
  claim @horizon == old @horizon and @horizon <= span.start < span.end
  claim every offset in span.start..span.end { not (old self).has(offset) }
  claim every offset: Size {
    @has(offset) == ((old self).has(offset) or span.start <= offset < span.end)
  }

  if not (@horizon <= span.start < span.end)
      or @spans.any(other => other.start < span.end and span.start < other.end) {
    panic("a tangle found the same bytes twice")
  }

  if @spans.last() is some(last) and last.start < last.end == span.start {
    @spans[@spans.size - 1].end = span.end
  } else {
    @spans.push(span)
  }
}

pub fn Spent.add_before(edit self, horizon: Size) {
  claim @horizon == max(old @horizon, horizon)
  claim every offset: Size { @has(offset) == ((old self).has(offset) or offset < horizon) }

  if horizon <= @horizon { return }
  @horizon = horizon
  @spans.retain(span => span.end > horizon)
}

test "the bytes between those that are spent can still be found" {
  var spent = Spent(2)
  for (start, end) in [(4, 6), (6, 7), (8, 9), (7, 8), (2, 4)] { spent.add(Span { start, end }) }
  spent.add_before(8)
  expect spent.spans == [Span { start: 8, end: 9 }]
}
