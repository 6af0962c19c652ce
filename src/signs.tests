import random
import ./formats { Format, Layout, separators }

// Returns a beginning or a later fragment, then some single fields or separators, and perhaps an
// ending. Each is from a message of its own, and is cut between fields.
fn smooth_piece(format: Format, edit rng: random.Rng) -> Text {
  var piece = ""
  count = 1 + rng.below(4)
  for at in 0..count {
    message = format.compose(at, rng.below(200), edit rng)
    index = rng.below(message.stops.size)
    (stop, next) = (message.stops[index], message.stops.get(index + 1) else message.stops[index])
    piece.add(match rng.below(4) {
      0..=2 if at == 0 => message.text[..stop]
      0..=2 if at == count - 1 => message.text[stop..]
      else => message.text[stop..next]
    })
  }

  piece
}

// A false sign stops cuts beside punctuation from casting doubt, so that fragments are guessed. A
// memo can pass for a broken word, as README.md says, so the layouts with {text} are left out.
test "what's only cut between fields never shows a rough cut" (seed: u32) {
  set_time_limit(120s)
  var rng = random.new(seed)
  for layout in [Layout.labeled, :json, :timed, :bracketed, :sealed] {
    format = Format(layout, rng.below(separators.size))
    kinds = shapes.parse(format.template())
    texts = List.filled_by(100, _ => smooth_piece(format, edit rng))
    expect texts.filter(text => shows_rough_cut(kinds, Piece(kinds, 0, text))) == []
  }
}
