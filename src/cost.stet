// How much a reading has to suppose that the log doesn't show.
//
// A seam is hidden if one writer's bytes follow another's with no header or newline to show the
// place. Some writers make a write for each field, so that hidden seams between fields are
// everywhere. Others are cut off at any byte, but seldom. The log doesn't say which kind it has, so
// there's a measure for each, and a reading is among the best if it's best by either.
pub data Cost {
  seams: Int = 0,        // all hidden seams
  rough_seams: Int = 0,  // only those that aren't between fields, in both messages
  gaps: Int = 0,         // in sequence numbers, which are also charged to both of those
}

// What else a reading may have to suppose, and how many seams that's worth by both measures.
pub table Oddity | weight: Int {
  needless_cut   | 1  // a line that looked whole was cut, for a message that never ended
  sequence_gap   | 1  // a writer's sequence number didn't go up by one
  out_of_turn    | 1  // a writer began a message before it had finished the last
  stray          | 3
  off_mark       | 3  // a writer stopped where its shape has no mark
}

// A reading that's this many seams behind is kept, since later pieces may prove it right.
pub const slack = 1

pub fn Cost.charge(edit self, oddity: Oddity) {
  @seams += oddity.weight
  @rough_seams += oddity.weight
  if oddity is :sequence_gap { @gaps += 1 }
}

// The lower of the two by each measure.
pub fn Cost.least(self, other: Cost) -> Cost {
  Cost {
    seams: min(@seams, other.seams),
    rough_seams: min(@rough_seams, other.rough_seams),
    gaps: min(@gaps, other.gaps),
  }
}

// With no margin, this says that `other` isn't better by both measures. The second measure only
// gets one for a gap, which is charged when its message ends: a rival that still has the message
// open may have the same gap to pay for.
pub fn Cost.is_within(self, margin: Int, other: Cost) -> Bool {
  rough_margin = if @gaps > other.gaps { margin } else { 0 }
  @seams <= other.seams + margin or @rough_seams <= other.rough_seams + rough_margin
}
