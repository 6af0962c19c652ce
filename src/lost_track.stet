// What a tangle does when it has too much to follow, and how it knows when to start again.
part of tangle

// After it has lost track, this many whole lines in a row show that the log is calm again. Writers
// that are cut off inside fields may never all be between lines, so they aren't waited for as long.
const calm_lines = 256
const calm_lines_if_rough = 8

// What looks like a partial header may be none, so it isn't waited for as long either.
const calm_lines_if_partial = 32

// Junk ends no message, but it also makes strays, which leave more messages seeming open than are.
const calm_lines_if_junk = 8

// Fragments of the messages that were open when it lost track are still to come, and could be taken
// for parts of new ones. So until each header has had its newline, it only counts those.
data LostTrack {
  open_count: Int,
  fewest_open: Int,  // since `counted_from`
  counted_from: Size,
  whole_lines: Size = 0,
  partial_count: Int = 0,  // more that may have begun since then, with only a partial header
  junk_count: Int = 0,     // newlines since then that were counted, but ended only junk
}

pub LostTrack is Bytes { partial_count as "unmarked_count" }

fn LostTrack.count(edit self, shapes: [Shape], piece: Piece, partial_count: Size, window: Size) {
  @partial_count += partial_count
  @whole_lines = if piece.whole is none { 0 } else { @whole_lines + 1 }
  if piece.header_size > 0 {
    if signs.may_be_fields(shapes, piece) { @partial_count += 1 } else { @open_count += 1 }
  }

  if piece.bytes.ends_with("\n") { @open_count -= 1 }
  if signs.is_junk(shapes, piece) { @junk_count += 1 }

  // Messages that have stayed open for a whole window will never end.
  @fewest_open = min(@fewest_open, @open_count)
  if piece.end() - @counted_from > window {
    @open_count -= @fewest_open
    (@fewest_open, @partial_count, @junk_count, @counted_from) = (@open_count, 0, 0, piece.end())
  }
}

fn LostTrack.have_all_ended(self) -> Bool { @open_count + @partial_count + @junk_count <= 0 }

// Forgets every reading, so that all that's undecided becomes scraps.
fn Tangle.lose_track(edit self, open_count: Size) {
  @readings = [Reading {}]
  @sequences = Sequences()
  @ignores_smooth_seams = @is_rough_log()
  @lost_track = LostTrack { open_count, fewest_open: open_count, counted_from: @end }
}

fn Tangle.wait_for_calm(edit self, shapes: [Shape], piece: Piece) {
  (is_rough_log, has_sign) = (@is_rough_log(), @tears_since_sign is not none)
  edit lost = @lost_track else return
  lost.count(
    shapes,
    piece,
    if is_rough_log { 0 } else { piece.count_partial_headers(shapes) },
    @window,
  )

  needed = if is_rough_log or has_sign {
    calm_lines_if_rough
  } else if lost.open_count + lost.partial_count <= 0 {
    calm_lines_if_junk
  } else if lost.open_count <= 0 {
    calm_lines_if_partial
  } else {
    calm_lines
  }

  if lost.have_all_ended() {
    @lost_track = none
  } else if lost.whole_lines >= needed {
    if has_sign and @forgotten is none { @forgotten = lost }
    @lost_track = none
  }
}
