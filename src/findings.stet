// What can be concluded about some of the log's bytes.
import ./ledger { Span }

// Why some bytes are a scrap.
pub type Reason =
  | stray        // they fit no shape and no open message
  | unfinished   // they begin a message whose end never came
  | ambiguous    // they could be read in more than one way
  | too_tangled  // they came while there were too many readings to follow
  | late         // they were added to a rotated file after the next one had been started on
  | off_mark     // they begin a marked message, and a header broke in where it has no mark

pub type Verdict = message(shape: Text) | scrap(Reason)

pub data Finding {
  verdict: Verdict,
  spans: List<Span>,
  companions: List<Frozen<Companion>> = [],  // later findings that stand or fall with this one
}

pub data Companion { verdict: Verdict, spans: List<Span> }

pub fn Finding.start(self) -> Size { @spans[0].start }
pub fn Finding.end(self) -> Size { @spans[@spans.size - 1].end }

pub spec fn Finding.has_offset(self, offset: Int) -> Bool {
  any span in @spans { span.start <= offset < span.end }
}

pub fn Finding.is_bundle(self) -> Bool { not @companions.is_empty() }

// Says whether the finding is this one, or has it as a companion.
pub spec fn Finding.stands_for(self, one: Companion) -> Bool {
  (@verdict == one.verdict and @spans == one.spans) or any companion in @companions {
    companion.verdict == one.verdict and companion.spans == one.spans
  }
}

pub spec fn includes(found: [Frozen<Finding>], one: Companion) -> Bool {
  any each in found { each.stands_for(one) }
}

pub spec fn start_apart(found: [Frozen<Finding>]) -> Bool {
  every a in found {
    every b in found { a == b or a.spans.first()?.start != b.spans.first()?.start }
  }
}

// Returns the earliest of the findings, with all the others as its companions.
pub fn bundle(group: [Frozen<Finding>]) -> Frozen<Finding> {
  // It makes up nothing, and it loses nothing unless two findings begin with the same byte.
  claim every one: Companion {
    if result.stands_for(one) { includes(group, one) }
  }

  claim every one: Companion {
    if start_apart(group) and includes(group, one) { result.stands_for(one) }
  }

  first = group.min_by(each => each.start()) else panic("there's nothing to bundle")
  var companions = List<Frozen<Companion>>()
  for at, each in group {
    spec so_far = Finding { verdict: first.verdict, spans: first.spans, companions }

    invariant every one: Companion {
      if start_apart(group) and includes(group[..at], one) { so_far.stands_for(one) }
    }

    if each.start() != first.start() {
      companions.push(Frozen.of(Companion { verdict: each.verdict, spans: each.spans }))
    }

    companions.extend(each.companions)
  }

  Frozen.of(Finding { verdict: first.verdict, spans: first.spans, companions })
}

// Makes each companion a finding again.
pub fn unbundled(take found: List<Frozen<Finding>>) -> List<Frozen<Finding>> {
  claim every each in result { each.companions.is_empty() }
  claim every one: Companion { includes(result, one) == includes(old found, one) }

  if not found.any(each => each.is_bundle()) { return found }

  var all = List<Frozen<Finding>>()
  for at, each in found {
    invariant every one: Companion { includes(all, one) == includes(found[..at], one) }

    all.append(each.singles())
  }

  all.sort_by(each => each.end())
  all
}

fn Finding.singles(self) -> List<Frozen<Finding>> {
  claim every each in result { each.companions.is_empty() }
  claim every one: Companion { includes(result, one) == @stands_for(one) }

  var all: List<Frozen<Finding>> = [single(@verdict, @spans)]
  for companion in @companions { all.push(single(companion.verdict, companion.spans)) }
  all
}

pub fn single(verdict: Verdict, take spans: List<Span>) -> Frozen<Finding> {
  Frozen.of(Finding { verdict, spans })
}

test "bundling findings, and bundles, loses none of them" {
  found = List.filled_by(5, at => single(:message("m{at}"), [Span { start: at, end: at + 1 }]))
  all = bundle([bundle([found[3], found[1]]), bundle([found[4], found[0]])])
  expect all.start() == 0 and unbundled([all, found[2]]) == found
}
