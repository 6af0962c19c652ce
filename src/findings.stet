// What can be concluded about some of the log's bytes.
import ./ledger { Span }

// Why some bytes are a scrap.
pub type Reason =
  | stray        // they fit no shape and no open message
  | unfinished   // they begin a message whose end never came
  | ambiguous    // they could be read in more than one way
  | too_tangled  // they came while there were too many readings to follow
  | late         // they were added to a rotated file after the next one had been started on

pub type Verdict = message(shape: Text) | scrap(Reason)

pub data Finding {
  verdict: Verdict,
  spans: List<Span>,
  companions: List<Frozen<Companion>> = [],  // later findings that stand or fall with this one
}

pub data Companion { verdict: Verdict, spans: List<Span> }

pub fn Finding.start(self) -> Size { @spans[0].start }
pub fn Finding.end(self) -> Size { @spans[@spans.size - 1].end }

pub spec fn Finding.has_offset(self, offset: Int) -> Bool {
  any span in @spans { span.start <= offset < span.end }
}

pub fn Finding.is_bundle(self) -> Bool { not @companions.is_empty() }

// Returns the earliest of the findings, with all the others as its companions.
pub fn bundle(group: [Frozen<Finding>]) -> Frozen<Finding> {
  first = group.min_by(each => each.start()) else panic("there's nothing to bundle")
  var companions = List<Frozen<Companion>>()
  for each in group {
    if each.start() != first.start() {
      companions.push(Frozen.of(Companion { verdict: each.verdict, spans: each.spans }))
    }

    companions.extend(each.companions)
  }

  Frozen.of(Finding { verdict: first.verdict, spans: first.spans, companions })
}

// Makes each companion a finding again.
pub fn unbundled(take found: List<Frozen<Finding>>) -> List<Frozen<Finding>> {
  if not found.any(each => each.is_bundle()) { return found }

  var all = List<Frozen<Finding>>()
  for each in found {
    all.push(single(each.verdict, each.spans))
    for companion in each.companions { all.push(single(companion.verdict, companion.spans)) }
  }

  all.sort_by(each => each.end())
  all
}

pub fn single(verdict: Verdict, take spans: List<Span>) -> Frozen<Finding> {
  Frozen.of(Finding { verdict, spans })
}

test "bundling findings, and bundles, loses none of them" {
  found = List.filled_by(5, at => single(:message("m{at}"), [Span { start: at, end: at + 1 }]))
  all = bundle([bundle([found[3], found[1]]), bundle([found[4], found[0]])])
  expect all.start() == 0 and unbundled([all, found[2]]) == found
}
