// Learns whether the writers are being cut off inside fields, and so which seams count as smooth.
part of tangle

const enough_rough_tears = 3
const few_tears = 8
const many_open = 3

pub fn Tangle.is_rough(self) -> Bool { @is_rough_log() or @tears_since_sign is not none }

// A sign of a rough cut counts until no message is open.
fn Tangle.watch_for_rough_cuts(edit self, shapes: [Shape], piece: Piece) {
  if @lost_track is none and @forgotten is none and @open_count() == 0 { @tears_since_sign = none }

  // What looks like half a word could be all of another writer's name.
  if signs.shows_rough_cut(shapes, piece) and not @readings.any(each => each.awaits_word(shapes)) {
    @tears_since_sign = 0
  } else if piece.whole is none
      and piece.header_size > 0
      and edit @tears_since_sign is some(tears) {
    tears += 1
  }

  edit forgotten = @forgotten else return
  forgotten.count(shapes, piece, piece.count_partial_headers(shapes), @window)
  if forgotten.have_all_ended() { @forgotten = none }
}

// It's a sign too if all the best readings needed a rough cut for this piece, unless that could be
// due to a message that they no longer know of.
fn Tangle.notice_rough_cut(edit self) {
  least = least_cost(@readings)
  if @end > @unsure_until
      and @readings.all(each => each.has_rough_cut or not each.cost.is_within(0, least)) {
    @tears_since_sign = 0
  }

  for edit each in @readings { each.has_rough_cut = false }
}

fn Tangle.smooth_places(self) -> SmoothPlaces {
  if @ignores_smooth_seams { return :nowhere }
  if @tears_since_sign is none { :between_fields } else { :between_parts }
}

// A log with rough tears doesn't come from writers that only stop between fields. If the readings
// that suppose so become a burden, they're dropped, for as long as such tears keep coming.
fn Tangle.learn_tearing(edit self, shapes: [Shape], piece: Piece) {
  least = least_cost(@readings)
  if @readings.all(each => each.drafts.last()?.state.start == piece.start) {
    is_rough =
      @readings.all(each => each.is_newest_rough(shapes) or not each.cost.is_within(0, least))
    @recent_tears = (@recent_tears <<% 1) | u16(Int(is_rough))
  }

  if @recent_tears.count_ones() < enough_rough_tears and not @looks_buffered() {
    @ignores_smooth_seams = false
  } else if (@readings.size > many_readings or @is_long_wait()) and not @ignores_smooth_seams {
    @ignores_smooth_seams = true
    for edit each in @readings { each.forget_smoothness() }
    @readings = merged(contenders(replace(edit @readings, [])))
  }
}

// Writers that buffer their output are all in midline at once, and most of their tears may look
// smooth. One rough cut isn't enough by itself, since a dead writer can make it count for a window.
fn Tangle.looks_buffered(self) -> Bool {
  @tears_since_sign is some(tears)
    and (tears < few_tears or @open_count() >= many_open or @forgotten is not none)
}

fn Tangle.is_rough_log(self) -> Bool {
  @ignores_smooth_seams or @recent_tears.count_ones() >= enough_rough_tears
}
