// Turns the bytes of a log into messages and scraps. It uses no ports, and has no clock.
part giving_up, splitting

import bytes { Bytes }
import ./conformance
import ./findings { Finding, Verdict }
import ./hindsight { Hindsight }
import ./ledger { Fragment, Ledger, copies, has_byte }
import ./lines { LineCutter }
import ./matching
import ./newlines { Deadline, Newlines }
import ./pieces { Piece }
import ./quotes { Quotes }
import ./shadow { Shadow }
import ./shapes { Shape }
import ./suspects { Suspects }
import ./tangle { Tangle }

// A message or a scrap.
pub data Record { verdict: Verdict, fragments: List<Fragment> }

pub fn Record.bytes(self) -> List<u8> {
  claim result == text_of(@fragments)

  var bytes = List<u8>()
  for fragment in @fragments { bytes.extend(fragment.bytes) }
  bytes
}

pub spec fn text_of(fragments: [Fragment]) -> [u8] {
  fragments.flat_map(fragment => fragment.bytes)
}

// Says whether the record is a scrap, or a message that has the shape that it names and was joined
// only at that shape's marks.
pub spec fn Record.is_sound(self, shapes: [Shape]) -> Bool {
  if @verdict is :message(name) {
    conformance.is_message(shapes, name, text_of(@fragments))
      and conformance.is_joined_at_marks(shapes, name, @fragments)
  } else {
    true
  }
}

// Says whether the later list is the earlier one and then some sound records.
pub spec fn only_adds_sound(earlier: [Record], later: [Record], shapes: [Shape]) -> Bool {
  earlier.is_prefix_of(later)
    and every at in earlier.size..later.size { later[at].is_sound(shapes) }
}

pub type Untangler {
  shapes: List<Shape>,
  cutter: LineCutter,
  ledger: Ledger = Ledger(),
  tangle: Tangle,
  hindsight: Hindsight = Hindsight(),
  quotes: Quotes = Quotes(),
  shadow: Shadow = Shadow(),
  newlines: Newlines = Newlines(),
  suspects: Suspects = Suspects(),
}

pub Untangler is Bytes

pub fn Untangler.new(take shapes: List<Shape>, window: Size) -> Untangler {
  Untangler { shapes, cutter: LineCutter(window), tangle: Tangle(window) }
}

pub fn Untangler.bytes_read(self) -> Size { @ledger.end + @cutter.partial.size }

pub fn Untangler.is_consistent(self) -> Bool { @tangle.is_consistent() }

// Takes the next read, and adds to `out` what has become certain.
pub fn Untangler.feed(edit self, chunk: [u8], edit out: List<Record>) {
  // Each byte is accounted for once, at its own offset, unless it's still in the unfinished line.
  spec input = old @cutter.partial + chunk
  claim every offset: Size, byte: u8 {
    accounted(@ledger, out, offset, byte)
        + Int(has_byte(@ledger.end, @cutter.partial, offset, byte))
      == accounted(old @ledger, old out, offset, byte)
        + Int(has_byte(old @ledger.end, input, offset, byte))
  }

  claim @ledger.end + @cutter.partial.size == old @ledger.end + input.size
  claim only_adds_sound(old out, out, @shapes) and @shapes == old @shapes

  // All that it does follows from the lines.
  spec cut = lines.cut(old @shapes, old @cutter.limit, old @cutter.partial, chunk)
  spec start = (old self).stage(old out)
  claim identical(after_lines(@shapes, start, cut.lines), some(@stage(out)))
  claim @cutter.partial == cut.partial and @cutter.limit == old @cutter.limit

  proof lines.cutting_loses_nothing(@shapes, @cutter.limit, @cutter.partial, chunk)
  complete = @cutter.feed(@shapes, chunk)
  spec rest = @cutter.partial
  for index, line in complete {
    spec done = complete[..index].flat_map(each => each)

    invariant @ledger.end == old @ledger.end + done.size and @cutter.partial == rest
    invariant identical(after_lines(@shapes, start, complete[..index]), some(@stage(out)))
    invariant every offset: Size, byte: u8 {
      accounted(@ledger, out, offset, byte)
        == accounted(old @ledger, old out, offset, byte)
          + Int(has_byte(old @ledger.end, done, offset, byte))
    }

    add_line(
      @shapes,
      edit @ledger,
      edit @tangle,
      edit @hindsight,
      edit @quotes,
      edit @shadow,
      edit @newlines,
      edit @suspects,
      line,
      edit out,
    )
  }
}

// A checkpoint from before there were quotes may be holding a message that's in a memo.
fn Untangler.recover_quotes(self) -> Quotes {
  var quotes = Quotes()
  kept = @hindsight.kept_pieces()
  kept_from = kept.first()?.start else @ledger.end
  for piece in @ledger.held.filter(each => each.start < kept_from).into_list() + kept {
    quotes.add(@shapes, piece.start, piece.bytes, @tangle.window)
  }

  if quotes.end() < @ledger.end { quotes.begin_line(@ledger.end) }
  quotes
}

// How many times the records have `byte` at `offset`.
pub spec fn emitted(records: [Record], offset: Int, byte: u8) -> Int {
  records.sum(record => copies(record.fragments, offset, byte))
}

// How many times `byte` at `offset` has either come out or is waiting to.
spec fn accounted(ledger: Ledger, records: [Record], offset: Int, byte: u8) -> Int {
  copies(ledger.held.items(), offset, byte) + emitted(records, offset, byte)
}

// It isn't given the line cutter, so it can't depend on where a read ended.
fn add_line(
  shapes: [Shape],
  edit ledger: Ledger,
  edit tangle: Tangle,
  edit hindsight: Hindsight,
  edit quotes: Quotes,
  edit shadow: Shadow,
  edit newlines: Newlines,
  edit suspects: Suspects,
  line: [u8],
  edit out: List<Record>,
) {
  // Each byte of the line is accounted for once, at its own offset, and nothing else changes.
  claim ledger.end == old ledger.end + line.size
  claim every offset: Size, byte: u8 {
    accounted(ledger, out, offset, byte)
      == accounted(old ledger, old out, offset, byte)
        + Int(has_byte(old ledger.end, line, offset, byte))
  }

  claim only_adds_sound(old out, out, shapes)

  var at = 0
  while at < line.size {
    invariant 0 <= at <= line.size and ledger.end == old ledger.end + at

    size = quotes.openings.first_size(shapes, ledger.end, line[at..], tangle.is_quiet(shapes))
    bytes = line[at..at + size]
    add_piece(
      shapes,
      edit ledger,
      edit tangle,
      edit hindsight,
      edit quotes,
      edit shadow,
      edit newlines,
      edit suspects,
      bytes,
      line[at + size..],
      edit out,
    )
    at += bytes.size
  }
}

fn add_piece(
  shapes: [Shape],
  edit ledger: Ledger,
  edit tangle: Tangle,
  edit hindsight: Hindsight,
  edit quotes: Quotes,
  edit shadow: Shadow,
  edit newlines: Newlines,
  edit suspects: Suspects,
  bytes: [u8],
  rest: [u8],
  edit out: List<Record>,
) {
  piece = Piece(shapes, ledger.end, bytes, rest)
  ledger.add(bytes)
  shadow.add(bytes)
  quotes.add(shapes, piece.start, bytes, tangle.window)
  hindsight.add(shapes, tangle, piece)
  found = tangle.add(shapes, shadow.undecided(ledger), piece)
  hindsight.correct(tangle)
  suspects.note_writer(piece)
  suspects.clear_before(piece.end() - tangle.window)
  if (tangle.open_at_stray else hindsight.open_at_misfit(tangle)) is some(open) {
    suspects.add_leftover(shapes, piece, open)
  }

  for hidden in tangle.hidden { suspects.add(shapes, hidden) }
  let_out(
    shapes,
    edit ledger,
    edit tangle,
    edit hindsight,
    quotes,
    edit shadow,
    edit newlines,
    edit suspects,
    found,
    edit out,
  )

  deadline = Deadline {
    window: tangle.window,
    owed_from: tangle.owed_from(),
    decided_to: tangle.horizon(),
  }

  release_waiting(
    shapes,
    edit ledger,
    quotes,
    edit shadow,
    edit newlines,
    edit suspects,
    deadline,
    edit out,
  )

  horizon = suspects.hold_back(newlines.hold_back(hindsight.horizon(tangle)))
  release_scraps(edit ledger, hindsight, horizon, edit out)
  quotes.forget_before(horizon)
  suspects.forget_before(horizon)
  shadow.forget_before(horizon, tangle.window)
}

// Hands out what the tangle has found and what hindsight adds, unless it has to wait for a newline.
fn let_out(
  shapes: [Shape],
  edit ledger: Ledger,
  edit tangle: Tangle,
  edit hindsight: Hindsight,
  quotes: Quotes,
  edit shadow: Shadow,
  edit newlines: Newlines,
  edit suspects: Suspects,
  take found: List<Frozen<Finding>>,
  edit out: List<Record>,
) {
  claim ledger.end == old ledger.end
  claim every offset: Size, byte: u8 {
    accounted(ledger, out, offset, byte) == accounted(old ledger, old out, offset, byte)
  }

  claim only_adds_sound(old out, out, shapes)

  has_marks = shapes.any(shape => shape.is_marked)
  var screened = hindsight.screen(shapes, shadow.undecided(ledger), tangle, found)
  if has_marks { screened = newlines.keep(ledger, quotes, screened) }
  screened = suspects.keep(shapes, shadow.undecided(ledger), screened)
  release(edit ledger, shapes, quotes, shadow.settle(ledger, screened), edit out)

  var added = hindsight.catch_up(shapes, shadow.undecided(ledger), edit tangle)
  if has_marks { added = newlines.keep(ledger, quotes, added) }
  added = suspects.keep(shapes, shadow.undecided(ledger), added)
  release(edit ledger, shapes, quotes, shadow.settle(ledger, added), edit out)
}

// Hands out the marked messages that have had a newline or have waited too long for one, and the
// newlines that are left over.
fn release_waiting(
  shapes: [Shape],
  edit ledger: Ledger,
  quotes: Quotes,
  edit shadow: Shadow,
  edit newlines: Newlines,
  edit suspects: Suspects,
  deadline: Deadline,
  edit out: List<Record>,
) {
  claim ledger.end == old ledger.end
  claim every offset: Size, byte: u8 {
    accounted(ledger, out, offset, byte) == accounted(old ledger, old out, offset, byte)
  }

  claim only_adds_sound(old out, out, shapes)

  loop {
    finding = newlines.next_text(shapes, ledger, quotes, deadline)
      else newlines.next_stray(ledger, shadow.is_holding())
      else break
    found = suspects.keep(shapes, ledger, [finding])
    release(edit ledger, shapes, quotes, shadow.settle(ledger, found), edit out)
  }

  while suspects.next(shapes, shadow.undecided(ledger)) is some(finding) {
    release(edit ledger, shapes, quotes, shadow.settle(ledger, [finding]), edit out)
  }
}

// Hands out the bytes of each finding.
fn release(
  edit ledger: Ledger,
  shapes: [Shape],
  quotes: Quotes,
  found: [Frozen<Finding>],
  edit out: List<Record>,
) {
  claim only_adds_sound(old out, out, shapes)
  claim ledger.end == old ledger.end
  claim every offset: Size, byte: u8 {
    accounted(ledger, out, offset, byte) == accounted(old ledger, old out, offset, byte)
  }

  for finding in found {
    out.push(checked(shapes, quotes, Record {
      verdict: finding.verdict,
      fragments: ledger.release_all(finding.spans),
    }))
  }
}

// A log can fool the matcher, with two names that have the same hash, so this is no reason to stop.
fn checked(shapes: [Shape], quotes: Quotes, take record: Record) -> Record {
  claim result.is_sound(shapes) and result.fragments == old record.fragments

  if record.verdict is :message(name)
      and not (conformance.check(shapes, name, record.bytes())
        and conformance.check_joins(shapes, name, record.fragments)) {
    record.verdict = :scrap(:stray)
  }

  if record.verdict is :message(_)
      and quotes.rules_out(shapes, record.fragments.map(fragment => fragment.span())) {
    record.verdict = :scrap(:ambiguous)
  }

  if record.fragments.any(fragment => quotes.openings.doubts_any(fragment.span())) {
    record.verdict = :scrap(:ambiguous)
  }

  // A sealed line that quotes a whole message could also be a dead writer's start, and that
  // message.
  if record.verdict is :message(name)
      and shapes.any(shape => shape.is_sealed and shape.name == name)
      and record.fragments is [line]
      and pieces.ends_in_message(shapes, line.bytes) {
    record.verdict = :scrap(:ambiguous)
  }

  record
}

// What's left before the horizon is part of no finding, and never will be, so it's a scrap.
fn release_scraps(
  edit ledger: Ledger,
  hindsight: Hindsight,
  horizon: Size,
  edit out: List<Record>,
) {
  claim ledger.end == old ledger.end
  claim if horizon >= ledger.end { ledger.held.is_empty() }
  claim (old out).is_prefix_of(out)
    and every at in old out.size..out.size { out[at].verdict is :scrap(_) }
  claim every offset: Size, byte: u8 {
    accounted(ledger, out, offset, byte) == accounted(old ledger, old out, offset, byte)
  }

  spec earlier = out
  leftovers = ledger.release_before(horizon)
  for index, fragment in leftovers {
    invariant earlier.is_prefix_of(out)
      and every at in earlier.size..out.size { out[at].verdict is :scrap(_) }
    invariant every offset: Size, byte: u8 {
      emitted(out, offset, byte)
        == emitted(earlier, offset, byte) + copies(leftovers[..index], offset, byte)
    }

    out.push(Record { verdict: :scrap(hindsight.reason_at(fragment.start)), fragments: [fragment] })
  }
}
