// Small logs that show how fragments are joined, and when they aren't.
import ./samples { is_all_ambiguous, json_refund, messages, refund, untangle }

test "an empty log has no records" { expect untangle([]).is_empty() }

test "whole lines are messages, and other lines are scraps" {
  expect untangle(["BARE a n=1\n", "oops\n", "\n", "BARE a n=x\n"])
    == ["bare BARE a n=1", "(stray) oops", "(stray) ", "(stray) BARE a n=x"]
}

test "a header is spotted in midline" {
  expect untangle(["oo", "BARE a n=1\n"]) == ["(stray) oo", "bare BARE a n=1"]
}

test "a last line without its newline is unfinished" {
  expect untangle(["BARE a n=1"]) == ["(unfinished) BARE a n=1"]
}

test "two names that have the same hash don't pass for one another" {
  (one, other) = ("36tCQmJoKZm", "9KGHCADNOHo")
  expect untangle(["M {one} /{other}\n", "M {one} /{one}\n"], templates: `m M {writer} /{writer}`)
    == ["(stray) M {one} /{other}", "m M {one} /{one}"]
}

test "a message that was lost in a stray doesn't put later lines in doubt" {
  lines = List.filled_by(
    20,
    index => "TICK {if index % 2 == 0 { "a" } else { "b" }} #{index / 2 + 2} n=1\n",
  )
  records = untangle(["TICK a #1 ", "BARE c n=1\n", "oops n=1\n", lines.join("")])
  expect records.count(record => record.starts_with("tick")) == 20
}

test "lines with a header but no shape are strays, and do the others no harm" {
  lines = List.filled_by(200, index => "TICK w{index} #1 unknown\nTICK a #{index} n=1\n")
  records = untangle([lines.join("")], window: 100_000)
  expect records.count(record => record.starts_with("tick TICK a")) == 200
  expect records.count(record => record.starts_with("(stray) TICK w")) == 200
}

test "an interrupted beginning stays open until its end comes" {
  expect untangle(["PAY a #1 ce", "BARE b n=1\n", "oops\n", "nts=5 end=1\n"])
    == ["bare BARE b n=1", "(stray) oops", "pay PAY a #1 ce|nts=5 end=1"]
}

test "a message can be interrupted several times" {
  expect untangle(["PAY a #1 ce", "BARE b n=1\n", "nts=5 e", "BARE b n=2\n", "nd=1\n"]).last()
    == "pay PAY a #1 ce|nts=5 e|nd=1"
}

test "a header that was cut in two is put together" {
  expect untangle(["PA", "BARE b n=1\n", "Y a #1 cents=5 end=1\n"])
    == ["bare BARE b n=1", "pay PA|Y a #1 cents=5 end=1"]
}

test "a beginning is given up when the window has passed" {
  writes: [Str] = ["PAY a #1 ", "BARE b n=1\n", "cents=5 end=1\n"]
  expect untangle(writes, window: 34) == ["bare BARE b n=1", "pay PAY a #1 |cents=5 end=1"]
  expect untangle(writes, window: 33)
    == ["bare BARE b n=1", "(unfinished) PAY a #1 ", "(stray) cents=5 end=1"]
}

test "field order chooses between two open messages" {
  expect untangle(["PAY a #1 ", "BARE b ", "NOTE c len=0 \n", "cents=5 end=1\n", "n=1\n"])[1..]
    == ["pay PAY a #1 |cents=5 end=1", "bare BARE b |n=1"]
}

test "a declared length chooses between two open messages" {
  writes: [Str] = ["NOTE a len=5 he", "NOTE b len=5 wor", "BARE c n=1\n", "llo\n", "ld\n"]
  expect untangle(writes).sorted()
    == ["bare BARE c n=1", "note NOTE a len=5 he|llo", "note NOTE b len=5 wor|ld"]
}

test "a repeated sequence number chooses between two open messages" {
  expect untangle(["PAY a #1 ", "PAY b #7 ", "BARE c n=1\n", "cents=5 end=1\n", "cents=6 end=7\n"])
    == ["bare BARE c n=1", "pay PAY a #1 |cents=5 end=1", "pay PAY b #7 |cents=6 end=7"]
}

test "a seam that nothing shows is found by field order or by length" {
  expect untangle(["PAY a #1 ce", "BARE b ", "nts=5 end=1\n", "n=2\n"])
    == ["pay PAY a #1 ce|nts=5 end=1", "bare BARE b |n=2"]
  expect untangle(["NOTE a len=9 pay", "NOTE b len=6 ref", "ments!\n", "und\n"])
    == ["note NOTE a len=9 pay|ments!", "note NOTE b len=6 ref|und"]
}

test "a later fragment can settle an earlier doubt" {
  // The "x" fits both. Only the lengths of the last two pieces show which one took it.
  between = "PAY c #1 cents=1 end=1\n"
  start = "NOTE a len=3 aNOTE b len=4 b{between}x{between}"
  expect untangle([start, "y\n", "zzz\n"]).sorted()[..2]
    == ["note NOTE a len=3 a|x|y", "note NOTE b len=4 b|zzz"]
  expect untangle([start, "yy\n", "zz\n"])[2..].all(record => record.starts_with("(ambiguous)"))
}

test "field order chooses between two writers that stop at commas" {
  writes: [Str] = [
    `{"gw":"gw1","seq":42,"order":"0000cafe",`,
    `{"gw":"gw2","seq":8,`,
    `"cents":99}`,
    "\n",
    `"order":"0000beef","cents":5000}`,
    "\n",
  ]

  expect untangle(writes, templates: json_refund) == [
    `refund {"gw":"gw1","seq":42,"order":"0000cafe",|"cents":99}`,
    `refund {"gw":"gw2","seq":8,|"order":"0000beef","cents":5000}`,
  ]
}

test "a seal chooses between two writers that stop at commas" {
  sealed = `pay PAY,{writer},#{seq},len={length},cents={digits},memo={body},end={writer}#{seq}`
  gw1 = "PAY,gw1,#1,len=4,cents=5,memo=rent,"
  gw2 = "PAY,gw2,#7,len=4,cents=6,memo=taxi,"
  expect untangle([gw1, gw2, "end=gw2#7\n", "end=gw1#1\n"], templates: sealed)
    == ["pay {gw2}end=gw2#7", "pay {gw1}|end=gw1#1"]
}

test "a fragment that fits two open messages goes into neither" {
  expect untangle(["BARE a ", "BARE b ", "NOTE c len=0 \n", "n=1\n", "n=2\n"]) == [
    "note NOTE c len=0 ",
    "(ambiguous) BARE a ",
    "(ambiguous) BARE b ",
    "(ambiguous) n=1",
    "(ambiguous) n=2",
  ]
  expect untangle(["BARE a ", "BARE b ", "NOTE c len=0 \n", "n=1\n"])[1..]
    == ["(ambiguous) BARE a ", "(ambiguous) BARE b ", "(ambiguous) n=1"]
}

test "a line that looks whole is doubted if its last fields could be another message's" {
  expect untangle(["BARE a ", "BARE b ", "n=1\n", "n=2\n"])
    == ["(ambiguous) BARE a ", "(ambiguous) BARE b n=1", "(ambiguous) n=2"]
}

test "a line that looks whole is believed if it would have to be cut inside a field" {
  expect untangle(["BARE a n=12", "BARE b n=7\n", "34\n"]).sorted()
    == ["bare BARE a n=12|34", "bare BARE b n=7"]
}

test "amounts aren't guessed when two writers take turns, field by field" {
  writes: [Str] = ["PAY a #1 ", "PAY b #7 ", "cents=5 ", "cents=6 ", "end=1\n", "end=7\n"]
  expect untangle(writes).all(record => record.starts_with("(ambiguous)"))
}

test "digits aren't guessed when they fit on either side of a seam" {
  writes: [Str] = ["PAY a #1 cents=12", "PAY b #7 cents=7", "34 end=1\n", " end=7\n"]
  expect untangle(writes).all(record => record.starts_with("(ambiguous)"))
}

test "amounts aren't guessed when two writers stop after a comma" {
  gw1 = `{"gw":"gw1","seq":42,"order":"0000cafe",`
  gw2 = `{"gw":"gw2","seq":8,"order":"0000beef",`
  expect is_all_ambiguous([gw1, gw2, `"cents":99}`, "\n", `"cents":5000}`, "\n"], json_refund)
}

test "amounts aren't guessed when two writers stop before a comma" {
  gw1 = `{"gw":"gw1","seq":42,"order":"0000cafe"`
  gw2 = `{"gw":"gw2","seq":8,"order":"0000beef"`
  expect is_all_ambiguous([gw1, gw2, `,"cents":99}`, "\n", `,"cents":5000}`, "\n"], json_refund)
}

test "amounts aren't guessed when two writers stop after a bar" {
  expect is_all_ambiguous(
    [
      "REFUND|gw1|#42|order=0000cafe|", "REFUND|gw2|#8|order=0000beef|", "cents=99\n",
      "cents=5000\n",
    ],
    `refund REFUND|{writer}|#{seq}|order={hex:8}|cents={digits}`,
  )
}

test "a fragment goes to the writer whose next sequence number it has" {
  start = "TICK a #40 n=1\nTICK b #76 n=2\nTICK a #TICK b #NOTE c len=0 \n"
  expect untangle([start, "41 n=3\n", "77 n=4\n"]).sorted().filter(record => record.has('|'))
    == ["tick TICK a #|41 n=3", "tick TICK b #|77 n=4"]
  expect not untangle([start, "50 n=3\n", "80 n=4\n"]).any(record => record.has('|'))
}

test "a writer's next message shows that its last one had ended" {
  // The first line looks like a whole message of b's, until a goes on before the leftover comes.
  writes: [Str] = ["NOTE a len=4 ab", "NOTE b len=4 cd", "ef\n", "NOTE a len=1 !\n", "gh\n"]
  expect untangle(writes).filter(record => record.starts_with("note")) == ["note NOTE a len=1 !"]
}

test "a gap in the sequence numbers loses nothing" {
  start = "TICK a #1 n=1\nTICK a #{each(2, 5)} n"
  expect untangle([start, "NOTE b len=0 \n", "=2\n"]).last() == "tick {start.lines()[1]}|=2"

  // Nor does it settle who wrote which amount.
  expect untangle([start, "BARE b n=1\n", "=2\n"])[1..]
    .all(record => record.starts_with("(ambiguous)"))
}

test "amounts aren't guessed when one of the two writers has skipped a number" {
  earlier = "REFUND gw1 #6 order=523303f5 cents=1\n"
  (one, other) = ("REFUND gw1 #8 order=0000cafe ", "REFUND gw2 #32 order=0000beef ")
  records = untangle([earlier, one, other, "cents=99\n", "cents=5000\n"], templates: refund)
  expect messages(records) == ["refund {earlier.trim()}"]
}
