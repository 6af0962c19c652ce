// Thins out a tangle's readings, by dropping some and letting one stand for others.
import ./cost { Cost, slack }
import ./findings { Companion, Finding, includes }
import ./reading { Outlook, Reading }
import ./shapes { Shape }
import ./spares
import ./suspects { Clues }

pub const many_readings = 16

// Weeds the readings that were found for the piece that ends at `end`.
//
// `contenders` and `merged` are proved to lose no best reading. `spares.drop` has no such claim,
// since it can drop one that's as good as any. What only that one had open is among the clues.
pub fn weed(edit readings: List<Reading>, shapes: [Shape], end: Size) -> Clues {
  open_at_stray = readings
    .filter(each => each.has_stray_ending_at(end))
    .min_by(each => each.cost.seams)
    .map(each => each.drafts.map(draft => copy draft.state.progress))
  left = contenders(replace(edit readings, []))

  // If it takes a spare beginning to explain the piece, one that was dropped could do so too.
  may_be_stray = left.any(each => each.has_stray_ending_at(end))
    or left.all(each => each.spare_until is not none)
  readings = merged(left)
  cutoff = if readings.size > many_readings { Size.max_items() } else { end }
  hidden = spares.drop(edit readings, shapes, least_cost(readings), end, cutoff)
  Clues { hidden, open_at_stray: if may_be_stray { open_at_stray } else { none } }
}

spec fn is_worse(one: Reading, other: Reading) -> Bool {
  one.cost.seams > other.cost.seams and one.cost.rough_seams > other.cost.rough_seams
}

pub spec fn is_best(one: Reading, readings: [Reading]) -> Bool {
  (every other in readings { one.cost.seams <= other.cost.seams })
    or (every other in readings { one.cost.rough_seams <= other.cost.rough_seams })
}

pub spec fn finds_no_more(one: Reading, other: Reading) -> Bool {
  every finding in one.found { other.found.has(finding) }
}

pub fn least_cost(readings: [Reading]) -> Cost {
  claim any each in readings { each.cost.seams == result.seams }
  claim any each in readings { each.cost.rough_seams == result.rough_seams }

  var least = readings[0].cost
  for each in readings { least = least.least(each.cost) }
  least
}

pub fn keep_best(edit readings: List<Reading>) {
  claim every each in old readings {
    if is_best(each, old readings) { readings.has(each) }
  }

  least = least_cost(readings)
  readings.retain(each => each.cost.is_within(0, least))
}

// Drops the readings that are too far behind. Once a best one has nothing open, nothing is waited
// for, and that's all the others.
pub fn contenders(take readings: List<Reading>) -> List<Reading> {
  claim every each in old readings {
    if is_best(each, old readings) { result.has(each) }
  }

  least = least_cost(readings)
  is_calm = readings.any(each => each.cost.is_within(0, least) and each.is_calm())
  readings.retain(each => each.cost.is_within(if is_calm { 0 } else { slack }, least))
  readings
}

// Leaves one reading for each outlook, since nothing that comes later could choose among them.
pub fn merged(take readings: List<Reading>) -> List<Reading> {
  // For each of the best, one is left that finds no more than it does.
  claim every each in old readings {
    if is_best(each, old readings) {
      any kept in result { finds_no_more(kept, each) }
    }
  }

  if readings.size == 1 { return readings }

  var kept = List<Reading>(), positions = Map<Outlook, Size>()
  for index, each in take readings {
    invariant every one in kept {
      (any other in old readings { other.cost.seams <= one.cost.seams })
        and (any other in old readings { other.cost.rough_seams <= one.cost.rough_seams })
    }

    invariant every done in (old readings)[..index] {
      if is_best(done, old readings) {
        any one in kept { covers(one, done) }
      }
    }

    at = positions.get_or_insert(each.outlook(), kept.size)
    if at == kept.size { kept.push(each) } else { merge(edit kept[at], each) }
  }

  kept
}

// Says whether one reading can stand for the other, which mustn't then be beaten by both measures.
spec fn covers(one: Reading, other: Reading) -> Bool {
  one.cost.seams <= other.cost.seams
    and one.cost.rough_seams <= other.cost.rough_seams
    and finds_no_more(one, other)
}

fn merge(edit kept: Reading, take rival: Reading) {
  spec least = (old kept).cost.least((old rival).cost)
  claim kept.cost.seams == least.seams and kept.cost.rough_seams == least.rough_seams
  claim covers(kept, old rival) or is_worse(old rival, old kept)
  claim covers(kept, old kept) or is_worse(old kept, old rival)

  // A finding survives only if each reading that isn't worse by both measures has it.
  claim every finding in kept.found {
    ((old kept).found.has(finding) or is_worse(old kept, old rival))
      and ((old rival).found.has(finding) or is_worse(old rival, old kept))
  }

  if not kept.cost.is_within(0, rival.cost) {
    kept = rival
  } else if rival.cost.is_within(0, kept.cost) {
    kept.absorb(rival)
  }
}

// Returns one reading that stands for all the best.
pub fn consensus(take readings: List<Reading>) -> Reading {
  claim every each in old readings {
    if is_best(each, old readings) { finds_no_more(result, each) }
  }

  keep_best(edit readings)
  simplest = readings.find_min_by(each => each.drafts.size) else panic("there's always a reading")
  var survivor = readings.remove(simplest)
  spec chosen = survivor
  for at, rival in readings {
    invariant finds_no_more(survivor, chosen)
      and every done in readings[..at] { finds_no_more(survivor, done) }

    survivor.absorb(rival)
  }

  survivor
}

// A reading is copied for each way of going on, so it can't keep a whole window's findings apart.
// Those that the same readings have will all come out, or none will, so they can travel as one.
pub fn bundle_findings(edit readings: List<Reading>) {
  // No reading gains a finding that it didn't have.
  claim gain_nothing(readings, old readings)

  longest = readings.max_by(each => each.found.size) else panic("there's always a reading")
  groups = longest.found.group_by(finding => readings.map(each => each.has_found(finding)))
  for is_holder, group in groups {
    if group.size == 1 { continue }

    bundle = findings.bundle(group)
    ends = Set.of(group.map(finding => finding.end()))
    for at in 0..readings.size {
      if not is_holder[at] { continue }
      prove every finding in group { (old readings)[at].found.has(finding) }

      put_bundle(edit readings[at], bundle, ends)
    }
  }
}

// Replaces the findings that have these ends.
fn put_bundle(edit holder: Reading, bundle: Frozen<Finding>, ends: Set<Size>) {
  claim every each in holder.found { each == bundle or (old holder).found.has(each) }

  holder.found.retain(finding => not ends.has(finding.end()))
  holder.add_finding(bundle)
}

pub spec fn gain_nothing(later: [Reading], earlier: [Reading]) -> Bool {
  later.size == earlier.size and every at in 0..later.size {
    every one: Companion {
      if includes(later[at].found, one) { includes(earlier[at].found, one) }
    }
  }
}

// Removes and returns the findings that every reading has.
pub fn take_agreed(edit readings: List<Reading>) -> List<Frozen<Finding>> {
  claim every finding in result {
    every each in old readings { each.found.has(finding) }
  }

  shortest = readings.min_by(each => each.found.size) else panic("there's always a reading")
  agreed = shortest.found.filter(finding => readings.all(each => each.has_found(finding)))
  if agreed.is_empty() { return [] }

  ends = Set.of(agreed.map(finding => finding.end()))
  for edit each in readings { each.found.retain(finding => not ends.has(finding.end())) }
  agreed
}
