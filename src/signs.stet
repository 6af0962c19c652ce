// What a piece shows all by itself, for when it isn't known which messages are open.
import ./matching { Progress, Resumption }
import ./pieces { Piece }
import ./shapes { Shape }
import ./sharing

const junk_owners = 4  // how many unknown messages are offered a line before it's called junk

// Says whether the piece is a line that has no header, and that no messages could share out.
pub fn is_junk(shapes: [Shape], piece: Piece) -> Bool {
  if piece.header_size > 0 or not piece.ends_in_junk(shapes) { return false }

  sharing.find(shapes, piece, List.filled(junk_owners, Progress.anywhere(shapes))) is none
}

// Says whether the piece could be some other message's fields, although it begins with a header.
pub fn may_be_fields(shapes: [Shape], piece: Piece) -> Bool {
  if piece.whole is not none { return false }

  var progress = Progress.anywhere(shapes)
  piece.bytes.all(byte => progress.push_outside_text(shapes, byte))
}

// Says whether the piece breaks off or goes on in the middle of a word, as `"cen` does. It has to
// be a beginning, an ending or one of each, and no cut between fields may explain it too. Digits
// show nothing, since they could be all of another writer's number, even between the two.
pub fn shows_rough_cut(shapes: [Shape], piece: Piece) -> Bool {
  if piece.whole is not none or shapes.all(shape => shape.is_marked) { return false }

  anywhere = Progress.at_each(shapes, is_telling_start)
  var beginning = Progress(shapes), has_broken_word = false
  var may_be_after_number = false  // since the beginning was between fields
  var smooth_ending = Progress.impossible(), rough_ending = Progress.impossible()
  for byte in piece.bytes {
    _ = smooth_ending.push(shapes, byte)
    _ = rough_ending.push(shapes, byte)
    if may_be_after_number and anywhere.resumed(shapes, byte, :between_fields) is some(start) {
      smooth_ending.include(start)
    }

    may_be_after_number =
      byte.is_digit() and (may_be_after_number or beginning.is_between_fields(shapes))
    if not beginning.is_possible() { continue }

    for how in Resumption.all {
      is_rough = has_broken_word or (how is :inside_field and byte.is_letter())
      edit ending = if is_rough { rough_ending } else { smooth_ending }
      if anywhere.resumed(shapes, byte, how) is some(start) { ending.include(start) }
    }

    _ = beginning.push(shapes, byte)
    has_broken_word = beginning.is_in_fixed_part(shapes) and (has_broken_word or byte.is_letter())
  }

  if beginning.is_possible() {
    return has_broken_word and not piece.could_run_on(shapes, beginning)
  }

  rough_ending.finished(shapes) is not none and smooth_ending.finished(shapes) is none
}

// Says whether an ending that starts with this step can be recognized. Anything would pass for one
// that runs into free text before it has had a letter of fixed text.
fn is_telling_start(shape: Shape, at: Size) -> Bool {
  not shape.steps[at - 1].is_free_text()
    and shape.steps[at..]
        .first_where(step => step.is_letter() or step.is_free_text())
        ?.is_free_text()
      != true
}

test "a broken word shows a rough cut, unless a cut between fields could have made it" {
  kinds = shapes.parse(`j {{"gw":"{writer}","order":"{hex:4}","cents":{digits},"memo":"{text}"}}`)
  (rest, is_shown) = each(
    (`"or`, true),
    (`"order":"0a1`, true),
    (`"order":"012`, false),
    (`"order"`, false),
    (`"or5,"memo":"rent"}` + "\n", true),
    (`"order"nts":5,"memo":"rent"}` + "\n", true),
    (`"order":"cents":5,"memo":"rent"}` + "\n", false),
    (`"order":"card"}` + "\n", false),
    (`"oops` + "\n", false),
  )
  expect shows_rough_cut(kinds, Piece(kinds, 0, `{"gw":"gw1",` + rest)) == is_shown
}
