// Drops the readings that have a beginning to spare.
//
// Wherever a field could hold a header or its start, one reading has a message more than another.
// Nothing shows it to be wrong but that the message never ends, and meanwhile each such field would
// double the readings. So it only gets a short time, and is then left to suspects.stet.
import ./cost { Cost }
import ./ledger { Span }
import ./matching { Progress }
import ./pieces { Piece }
import ./reading { Reading }
import ./shapes { Shape }
import ./suspects { Hidden }

// How many bytes of log such a reading is followed for, unless it cuts a line that looks whole.
const trial_size = 256

// Notes that the reading supposes a beginning in this piece that another does without.
pub fn note(edit reading: Reading, piece: Piece) {
  due = piece.end() + if piece.whole is none { trial_size } else { 0 }
  reading.spare_until = min(due, reading.spare_until else due)
}

// Drops those whose time is up by `cutoff`, and returns the messages that only they had open.
pub fn drop(
  edit readings: List<Reading>,
  shapes: [Shape],
  least: Cost,
  end: Size,
  cutoff: Size,
) -> List<Hidden> {
  if readings.all(each => each.spare_until is none) { return [] }

  var open = readings.map(each => open_in(each, shapes, end)), hidden = List<Hidden>()
  fewest = open.map(all => all.size).min() else panic("there's always a reading")
  for at in reverse 0..readings.size {
    if open[at].size == fewest { readings[at].spare_until = none }
    if not (readings[at].spare_until is some(due) and due <= cutoff) { continue }

    for other, plain in readings {
      if not (open[other].size < open[at].size
          and plain.lost_before <= readings[at].lost_before
          and is_as_good(plain, readings[at], least)
          and open[other].all(one => open[at].any(each => each.is_like(one)))) {
        continue
      }

      if readings[at].cost.is_within(0, plain.cost) {
        hidden.append(open[at].filter(one => not open[other].any(each => each.is_like(one))))
      }

      _ = readings.remove(at)
      _ = open.remove(at)
      break
    }
  }

  hidden
}

// A log that's read with nothing left open has to be believed, even if its numbers jump.
fn is_as_good(plain: Reading, spare: Reading, least: Cost) -> Bool {
  if plain.is_calm() { return plain.cost.is_within(0, least) }
  plain.cost.seams <= spare.cost.seams and plain.cost.rough_seams <= spare.cost.rough_seams
}

fn open_in(reading: Reading, shapes: [Shape], end: Size) -> List<Hidden> {
  var all = List<Hidden>()
  for draft in reading.drafts {
    if draft.state.is_salvaged { continue }
    all.push(Hidden(draft.state.progress.stopped(shapes), Span { start: draft.state.start, end }))
  }

  for owed in reading.owed {
    text = Progress.at_each(shapes, (shape, at) => shape.is_marked and at == shape.steps.size - 1)
    all.push(Hidden(text, Span { start: owed.waiting_since, end }))
  }

  all
}
