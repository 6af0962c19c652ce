// Finds the places where a message may begin, though its header passes for part of a field.
//
// There are three questions, and each can be asked of one place or of a whole piece. Which to ask
// depends on what's known of the piece.
//
// - Is there a partial header? Ask this when the piece has to be accounted for, and no beginning
//   should be missed: nothing else explains it, or open messages are only being counted. Nearly any
//   digit can pass, so it's too weak a reason to doubt a torn piece that's explained.
// - Is there an id? Ask this of a torn piece, to know whether a header may have taken in an open
//   message's field, or the other way round.
// - Could it hide a spare beginning? Ask this when the piece is explained without one, to know
//   whether it's worth reading in a second way. It picks one of the other two, as suits the piece.
part of pieces

// Says whether the bytes begin with enough of a header that a writer could have stopped between
// fields, as one does after the time in `12:00:00 [`. A marked shape's header is never cut.
pub fn begins_with_partial_header(shapes: [Shape], bytes: [u8]) -> Bool {
  shapes.any(shape => {
    if shape.is_marked { return false }
    for at, byte in bytes.first_items(shape.header_size) {
      if not shape.steps[at].class.has(byte) { return false }
      if shape.is_between_fields(at + 1) { return true }
    }

    false
  })
}

// Counts those that come after its own header. A whole line is accounted for, so it has none.
pub fn Piece.count_partial_headers(self, shapes: [Shape]) -> Size {
  if @whole is not none { return 0 }

  var count: Size = 0
  for at in @header_size..@bytes.size {
    if begins_with_partial_header(shapes, @bytes[at..]) { count += 1 }
  }

  count
}

// Says whether a header's id may begin at this place. Its end may have passed for the next header.
pub fn Piece.may_have_id_at(self, shapes: [Shape], at: Size) -> Bool {
  shapes.any(shape => {
    if shape.is_marked or not shape.steps[0].class.has(@bytes[at]) { return false }
    size = shape.id_size()
    if size == 0 { return false }
    id = concat([@bytes[at..].first_items(size), @next_header])
    size <= id.size and fits_header(shape, id[..size])
  })
}

pub fn Piece.may_have_id(self, shapes: [Shape]) -> Bool {
  any at in @header_size..@bytes.size { @may_have_id_at(shapes, at) }
}

// Says whether a message may begin at this place, even if the piece can be read without it. A torn
// piece has many readings already, so a partial header only counts there if it's an id.
pub fn Piece.may_hide_spare_at(self, shapes: [Shape], at: Size) -> Bool {
  rest = @bytes[at..]
  if @whole is not none {
    return begins_with_partial_header(shapes, rest) or header_size(shapes, rest) > 0
  }

  @may_have_id_at(shapes, at) or (at < @header_size and header_size(shapes, rest) > 0)
}

pub fn Piece.may_hide_spare(self, shapes: [Shape]) -> Bool {
  // This is asked of every line, and few bytes could be a header's first.
  for shape in shapes {
    first = shape.steps[0].class
    var at: Size = 1
    while at < @bytes.size {
      if first is :exactly(byte) { at += @bytes[at..].find(byte) else break }
      if first.has(@bytes[at]) and @may_hide_spare_at(shapes, at) { return true }
      at += 1
    }
  }

  false
}
