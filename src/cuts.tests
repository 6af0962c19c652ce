// Writers that stop wherever README.md calls "between fields", whatever separates those.
import random
import ./formats { Format, Layout, Message, separators }
import ./templates
import ./trials { Trial, draw_seqs }

type WriterCount = Size where 1 <= it <= 4

test "two writers that stop at the same place are never given each other's endings" {
  set_time_limit(120s)
  layout = each(Layout.all)
  for separator_at in 0..if layout.pattern.has('~') { separators.size } else { 1 } {
    format = Format(layout, separator_at)
    var rng = random.new(1)
    (one, other) = (format.compose(1, 42, edit rng), format.compose(2, 8, edit rng))
    for index in 0..min(one.stops.size, other.stops.size) {
      (a, b) = (one.stops[index], other.stops[index])
      log = "{one.text[..a]}{other.text[..b]}{one.text[a..]}{other.text[b..]}"
      expect format.messages_in(log).all(found => found == one.text or found == other.text)
    }
  }
}

// What a writer's number is, after its last message's.
table Numbering | previous: Size? | seq: Size {
  first         | none            | 70
  next          | 40              | 41
  skipping      | 40              | 45
  restarting    | 150             | 1
}

test "two writers are never given each other's endings because their numbers skip or restart" {
  set_time_limit(120s)
  (format, numberings) = (Format(each(Layout.all), 0), [each(Numbering.all), each(Numbering.all)])
  var rng = random.new(1), earlier = List<Text>(), torn = List<Message>()
  for writer, numbering in numberings {
    // The second writer's numbers are far from the first's, so that neither can pass for the other.
    base = writer * 7000
    if numbering.previous is some(seq) {
      earlier.push(format.compose(writer, base + seq, edit rng).text)
    }

    torn.push(format.compose(writer, base + numbering.seq, edit rng))
  }

  (one, other) = (torn[0], torn[1])
  for index in 0..min(one.stops.size, other.stops.size) {
    (a, b) = (one.stops[index], other.stops[index])
    tangle = "{one.text[..a]}{other.text[..b]}{one.text[a..]}{other.text[b..]}"
    found = format.messages_in(earlier.join("") + tangle)
    expect found.filter(text => not (earlier + [one.text, other.text]).has(text)) == []
  }
}

// Returns the wrong messages from a trial of ten.
fn Format.guesses(self, writers: Size, edit rng: random.Rng) -> List<Text> {
  seqs = draw_seqs(writers, edit rng)
  trial =
    Trial.draw(seqs, 10, edit rng, (writer, seq, edit dice) => @compose(writer, seq, edit dice))
  trial.guesses(@messages_in(trial.log))
}

// README.md admits a wrong message in about 1 torn log in 1,000 if a name is followed by one of
// these.
fn has_greedy_name(layout: Layout, separator_at: Size) -> Bool {
  "-._".has(separators[separator_at])
    and (layout.pattern.contains("<writer>~") or layout.pattern.contains("<word>~"))
}

test "writers that stop between fields never get a message that none of them wrote" (
  layout: Layout,
  count: WriterCount,
  seed: u32,
) {
  set_time_limit(120s)
  var rng = random.new(seed), separator_at = rng.below(separators.size)

  // The next test has those.
  while has_greedy_name(layout, separator_at) { separator_at = rng.below(separators.size) }
  expect Format(layout, separator_at).guesses(count, edit rng) == []
}

test "nor do they in fixed trials where a name could take in the separator after it" {
  set_time_limit(120s)
  (layout, separator) = (each(Layout.all), each("-._".bytes))
  separator_at = separators.find_or_end(separator)
  if not has_greedy_name(layout, separator_at) { return }

  var rng = random.new(1)
  for trial in 0..40 {
    expect Format(layout, separator_at).guesses(trial % 4 + 1, edit rng) == []
  }
}

fn expect_no_guess(layout: Layout, count: Size, seed: Int) {
  var rng = random.new(seed)
  format = Format(layout, rng.below(separators.size))
  expect format.guesses(count, edit rng) == []
}

test "four writers never get such a message when one's amount lands after another's order" {
  expect_no_guess(:labeled, 4, 327679)
}

test "two writers never get such a message when one's beginning and its ending both pass for names" {
  expect_no_guess(:nameless, 2, 4087178967)
}

test "wherever a writer dies between fields, the whole lines after it are all believed" {
  set_time_limit(120s)
  (format, count) = (Format(each(Layout.all), 0), each(3, 80))
  var rng = random.new(1)
  last_words = format.compose(9, 42, edit rng)
  var lines = List<Text>()
  for index in 0..count {
    lines.push(format.compose(index % 2, index / 2, edit rng).text)
  }

  for stop in last_words.stops {
    // The first of them is lost if it passes for the dead writer's memo.
    is_memo = templates.shape_of(format.template(), last_words.text[..stop] + lines[0]) is not none
    expect format.messages_in(last_words.text[..stop] + lines.join("")).sorted()
      == lines[Int(is_memo)..].sorted()
  }
}

test "endings aren't guessed when one of them only comes after many whole lines" {
  set_time_limit(120s)
  format = Format(each(Layout.all), 0)
  var rng = random.new(1), lines = List<Text>()
  (one, other) = (format.compose(1, 42, edit rng), format.compose(2, 8, edit rng))
  for seq in 0..80 { lines.push(format.compose(3, seq, edit rng).text) }
  (before, after) = (format.compose(2, 7, edit rng).text, format.compose(2, 9, edit rng).text)
  written = lines + [one.text, other.text, before, after]
  for index in 0..min(one.stops.size, other.stops.size) {
    (a, b) = (one.stops[index], other.stops[index])
    tangle = "{one.text[..a]}{other.text[..b]}{one.text[a..]}"
    found = format.messages_in("{before}{tangle}{lines.join("")}{other.text[b..]}{after}")
    expect found.has(after) and found.all(message => written.has(message))
  }
}

// About half of the cuts in JSON are between fields by chance, which mustn't hide how it's torn.
test "nearly all of the JSON from writers that buffer their output is repaired" {
  set_time_limit(120s)
  var rng = random.new(each(0..8))
  format = Format(:json, 0)
  var buffers = List.filled_by(each(3, 6), _ => Text())
  var log = "", written = Set<Text>()
  var seqs = List.filled(buffers.size, 0)
  for _ in 0..3000 {
    writer = rng.below(buffers.size)
    seqs[writer] += 1
    text = format.compose(writer, seqs[writer], edit rng).text
    buffers[writer].add(text)
    written.add(text)
    if buffers[writer].size >= 1024 {
      log.add(buffers[writer][..1024])
      buffers[writer] = copy buffers[writer][1024..]
    }
  }

  expect format.messages_in(log + buffers.join("")).count(found => written.has(found)) >= 2850
}

// Returns whole lines from writers 0 and 1.
fn Format.lines(self, count: Size, edit rng: random.Rng) -> List<Text> {
  var lines = List<Text>()
  for index in 0..count { lines.push(@compose(index % 2, index / 2, edit rng).text) }
  lines
}

// Returns twelve messages that all stop at one place, which is enough to make it lose track.
fn Format.knot(self, edit rng: random.Rng) -> (Text, Text) {
  var beginnings = "", endings = ""
  for writer in 20..32 {
    message = @compose(writer, 1, edit rng)
    stop = message.stops[message.stops.size - 3]
    beginnings.add(message.text[..stop])
    endings.add(message.text[stop..])
  }

  (beginnings, endings)
}

fn Message.inside_cents(self) -> Size { (@text.find_bytes("cents") else panic("no cents")) + 2 }

test "after a cut inside a field, whole lines are believed until no message is open" {
  set_time_limit(120s)
  (format, loses_track) = (Format(each(Layout.json, :memo), 0), each(false, true))
  var rng = random.new(1)
  (rough, paused) = (format.compose(8, 1, edit rng), format.compose(9, 1, edit rng))
  (one, other) = (format.compose(6, 1, edit rng), format.compose(7, 1, edit rng))
  (before, after) = if loses_track { format.knot(edit rng) } else { ("", "") }
  (lines, cut) = (format.lines(12, edit rng), rough.inside_cents())
  for at, stop in paused.stops {
    if not paused.text[..stop].ends_with(",") { continue }

    // The message that's cut inside a field has ended by the time the lines come.
    opening = "{before}{rough.text[..cut]}{paused.text[..stop]}{lines[0]}{rough.text[cut..]}"
    log = "{opening}{lines[1..].join("")}{paused.text[stop..]}{after}"
    (a, b) = (one.stops[at], other.stops[at])
    found =
      format.messages_in("{log}{one.text[..a]}{other.text[..b]}{one.text[a..]}{other.text[b..]}")
    expect lines[if loses_track { 9 } else { 0 }..].all(line => found.has(line))
    expect not found.has(other.text[..b] + one.text[a..])
  }
}

test "writers that buffer their output keep their whole lines, once one has shown a rough cut" {
  set_time_limit(120s)
  format = Format(each(Layout.json, :memo, :bracketed), 0)
  (count, block_size) = each((3, 4096), (4, 2048), (8, 1024))
  var rng = random.new(count), outputs = List<Text>(), written = Set<Text>()
  for writer in 0..count {
    messages = List.filled_by(1000 / count, seq => format.compose(writer, seq, edit rng).text)
    written.extend(messages)
    outputs.push(messages.join(""))
  }

  rough = format.compose(9, 1, edit rng)
  var log = copy rough.text[..rough.inside_cents()]
  for round in 0..10 {
    for at, output in outputs {
      log.add(output[min(round * block_size, output.size)..].first_bytes(block_size))
      if (round, at) == (0, 0) { log.add(rough.text[rough.inside_cents()..]) }
    }
  }

  found = Set.of(format.messages_in(log))
  whole = log.lines().map(line => "{line}\n").filter(line => written.has(line))
  expect whole.count(line => not found.has(line)) * 100 <= whole.size * 3
}

// What becomes of a dead writer's name.
type Afterlife = gone | restarts | goes_on

// `clear` has the lines that were written whole while no live writer was in midline.
data History { log: Text = "", written: Set<Text> = Set(), clear: List<Text> = [] }

// Four writers are cut now and then, and some of the cut messages are never finished.
fn Format.history(self, deaths: Size, afterlife: Afterlife, edit rng: random.Rng) -> History {
  var history = History {}, endings = List.filled_by(4, _ => Text())
  var names = List.filled_by(4, at => at), seqs = List.filled_by(4, _ => rng.below(200))
  var died = 0
  for turn in 0..300 {
    writer = rng.below(4)
    if not endings[writer].is_empty() {
      history.log.add(replace(edit endings[writer], ""))
      continue
    }

    seqs[writer] += 1
    message = @compose(names[writer], seqs[writer], edit rng)
    stop = message.stops[rng.below(message.stops.size)]
    if died < deaths and turn > died * 20 {
      // A line follows at once, since another's ending could make a whole line of the last words.
      died += 1
      line = @compose(9, died, edit rng).text
      history.log.add(message.text[..stop] + line)
      history.written.add(line)
      if afterlife is :gone { names[writer] = 10 + died }
      if afterlife is not :goes_on { seqs[writer] = 0 }
      continue
    }

    history.written.add(message.text)
    if rng.below(100) < 8 {
      history.log.add(message.text[..stop])
      endings[writer] = copy message.text[stop..]
    } else {
      history.log.add(message.text)
      if endings.all(ending => ending.is_empty()) { history.clear.push(message.text) }
    }
  }

  history.log.add(endings.join(""))
  history
}

test "however many writers die, the lines that no live one could have a part in are believed" {
  set_time_limit(120s)
  (layout, afterlife) = (each(Layout.all), each(Afterlife.all))
  (deaths, window) = each((1, 1 << 20), (3, 5000), (8, 1 << 20))
  var rng = random.new(Int(layout) * 100 + Int(afterlife) * 10 + deaths)
  format = Format(layout, rng.below(separators.size))
  history = format.history(deaths, afterlife, edit rng)
  found = Set.of(format.messages_in(history.log, window))

  // Here any beginning passes for the start of a name, so it makes a whole line with the next one.
  // That's believed as it stands, and its ending can pass for a dead writer's.
  if layout is :nameless and "-._".has(format.template()["kind REFUND".size]) {
    lines = Set.of(history.log.lines().map(line => "{line}\n"))
    expect found.all(message => history.written.has(message) or lines.has(message))
    expect history.clear.count(line => found.has(line)) * 2 > history.clear.size
    return
  }

  expect history.clear.count(line => not found.has(line)) == 0
  expect history.written.has_all(found)
}

test "if it loses track and one of the writers is dead, it starts again once the others have ended" {
  set_time_limit(120s)
  (format, window) = (Format(each(Layout.all), 0), each(5000, 1 << 20))
  var rng = random.new(1)
  (beginnings, endings) = format.knot(edit rng)
  all_but_one = endings[endings.find_or_end('\n') + 1..]
  history = format.history(0, :gone, edit rng)
  found = Set.of(format.messages_in("{beginnings}{all_but_one}{history.log}", window))
  expect history.clear.count(line => not found.has(line)) == 0
  expect history.written.has_all(found)
}
