// What the claims about dead and forgotten writers take on trust, tried from the outside.
import random
import ./formats { Format, Layout }
import ./runs

test "a live writer isn't given an ending that a dead one could have written" {
  set_time_limit(120s)

  // A seal would show whose ending it is.
  format = Format(each(Layout.all.filter(layout => layout is not :sealed)), 0)
  var rng = random.new(1)
  (dead, live) = (format.compose(1, 42, edit rng), format.compose(2, 8, edit rng))
  (earlier, between) = (format.compose(2, 7, edit rng).text, format.compose(3, 1, edit rng).text)
  for far in 1..min(dead.stops.size, live.stops.size) {
    for near in 1..far {
      // The live writer could be the one that died, just as it drew level with the other.
      beginnings = dead.text[..dead.stops[far]] + earlier + live.text[..live.stops[near]]
      found = format.messages_in(beginnings + between + live.text[live.stops[near]..])
      expect found.filter(text => text != earlier and text != between) == []
    }
  }
}

test "only a later number shows that a torn message's writer went on" {
  kinds = shapes.parse(`m M {writer} #{seq} n={digits}`)
  (line, has_gone_on) = each(
    ("M a #6 n=1\n", false),
    ("M a #7 n=1\n", false),
    ("M a #8 n=1\n", true),
    ("M b #8 n=1\n", false),
  )

  var hindsight = Hindsight()
  _ = hindsight.add(kinds, Tangle(1000), Piece(kinds, 0, "M c #1 "))
  _ = hindsight.add(kinds, Tangle(1000), Piece(kinds, 7, line))
  written = hindsight.stretch?.sequences else panic("a beginning is open")
  text = unless_writer_went_on(kinds, written, ["M a #7 ".bytes, "n=5\n".bytes])
  expect text == if has_gone_on { none } else { "M a #7 n=5\n".bytes }
}

test "a forgotten writer's ending goes into no other message, unless cuts are inside fields" {
  set_time_limit(120s)
  is_rough = each(false, true)

  // It loses track, and starts again while one of these writers has yet to finish.
  knot = List.filled_by(13, writer => "M w{writer} ").join("") + "cents=1\n".repeat(12)
  sign = if is_rough { "M r cePING\nnts=2\n" } else { "" }
  log = "{knot}{sign}{"PING\n".repeat(300)}M late PING\ncents=3\ncents=4\n"
  messages = runs.messages_in(log, "m M \{writer} cents=\{digits}\nping PING")
  expect messages.has("PING\n") and messages.has("M late cents=3\n") == is_rough
}

test "a torn message isn't believed if its memo could hold a fragment of a dead writer's" {
  (format, dead) = (Format(:memo, 0), `{"gw":"gw1"`)
  line = `{"gw":"gw2","seq":25,"cents":337,"memo":""}` + "\n"
  next = `{"gw":"gw0","seq":178,"cents":6942,"memo":"two teas"}` + "\n"
  log = dead
    + line
    + `{"gw":"gw2","seq":26,"cents":94433,"memo":"two teas"`
    + `{"gw":"gw0","seq":177,"cents":1371,"memo":"rent`
    + `,"seq":24,"cents":91132,"memo`
    + "}\n\"}\n"
    + next
  expect format.messages_in(log).filter(text => text != line and text != next) == []
}

test "only free text of no declared length could hold such a fragment" {
  kinds =
    shapes.parse("a A \{writer} \{text}\nb B \{length} \{body}\nc C \{length} \{text}\nd D \{word}")
  dead = Beginning { start: 0, stops: [matching.Progress.of_longest_prefix(kinds, "A ")] }
  texts = ["A w rent\n", "A w !!\n", "B 4 rent\n", "C 8 rent\n", "D rent\n"]
  expect texts.filter(text => dead.could_be_in_text(kinds, text)) == ["A w rent\n"]
}
