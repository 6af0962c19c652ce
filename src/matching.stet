// Matches bytes against shapes one at a time, so that a match can be put down and taken up again.
import bytes { Bytes }
import ./sequences { Latest }
import ./shapes { Shape, Step }

// Free text before a name or a number leaves a cursor for each value that it could have. If a
// shape has more than this many, the values are forgotten, and left to the last check of a message.
const max_cursors = 64

// One way in which the bytes so far are the start of a shape.
data Cursor {
  shape: Size,
  entered: Size = 0,  // how many of the shape's steps have been reached
  counted: Size = 0,  // how many bytes count toward the declared length
  value: u64 = 0,     // the field that's being read: a number, or a hash of a writer's name
  length: u64? = none,
  sender: Sender = Sender {},
  is_blurred: Bool = false,  // it neither records nor checks names, numbers and lengths
  is_stopped: Bool = false,  // at a mark after a field, which then can't grow
}

// What a message has said so far about where it came from. The writer is a hash of its name.
pub data Sender { writer: u64? = none, seq: u64? = none }

pub fn Sender.latest(self) -> Latest? { Latest { writer: try @writer, seq: try @seq } }

// The name of a whole message's shape, and its sender.
pub data Match { shape: Text, sender: Sender, is_sealed: Bool }

// Every way in which the bytes so far are the start of a shape. There can be several, since shapes
// may begin alike, and free text may contain what comes after it.
pub type Progress { cursors: List<Cursor> }

pub Progress is Bytes

pub fn Progress.new(shapes: [Shape]) -> Progress {
  Progress { cursors: List.filled_by(shapes.size, shape => Cursor { shape }) }
}

// Only tries the shapes that are sealed.
pub fn Progress.of_sealed(shapes: [Shape]) -> Progress {
  Progress { cursors: Progress(shapes).cursors.filter(cursor => shapes[cursor.shape].is_sealed) }
}

pub fn Progress.impossible() -> Progress { Progress { cursors: [] } }

// Returns the progress of an unknown message, which stopped just before one of the chosen steps.
// Those inside a field with a width are left out, since there may be thousands.
pub fn Progress.at_each(shapes: [Shape], is_chosen: fn(Shape, Size) -> Bool) -> Progress {
  var cursors = List<Cursor>()
  for index, shape in shapes {
    for entered in 1..shape.steps.size {
      step = shape.steps[entered]
      if (step.is_literal() or step.starts_part) and is_chosen(shape, entered) {
        cursors.push(Cursor { shape: index, entered, is_blurred: true })
      }
    }
  }

  Progress { cursors }
}

pub fn Progress.anywhere(shapes: [Shape]) -> Progress { Progress.at_each(shapes, (_, _) => true) }

// Keeps only the ways in which the last byte was free text.
pub fn Progress.in_free_text(self, shapes: [Shape]) -> Progress {
  Progress {
    cursors: @cursors.filter(
      cursor => shapes[cursor.shape].steps[cursor.entered - 1].is_free_text()
    ),
  }
}

pub fn Progress.is_in_free_text(self, shapes: [Shape]) -> Bool {
  @cursors.any(cursor => shapes[cursor.shape].steps[cursor.entered - 1].is_free_text())
}

pub fn Progress.include(edit self, other: Progress) {
  for cursor in other.cursors { @cursors.push_unique(cursor) }
}

pub fn Progress.is_possible(self) -> Bool { not @cursors.is_empty() }

// Takes more bytes, and returns whether some shape still fits.
pub fn Progress.extend(edit self, shapes: [Shape], bytes: [u8]) -> Bool {
  line_size = bytes.find_or_end('\n')
  var at = 0
  while at < bytes.size {
    if not @push(shapes, bytes[at]) { return false }
    at += 1 + @skip_body(shapes, line_size - at - 1)
  }

  @is_possible()
}

pub fn Progress.could_take(self, shapes: [Shape], bytes: [u8]) -> Bool {
  var after = copy self
  after.extend(shapes, bytes)
}

// Says whether it could take the bytes from one of the chosen positions on. They're read only once.
pub fn Progress.could_take_end(
  self,
  shapes: [Shape],
  bytes: [u8],
  is_start: fn(Size) -> Bool,
) -> Bool {
  var all = Progress.impossible()
  for at, byte in bytes {
    if is_start(at) { all.include(self) }
    _ = all.push(shapes, byte)
  }

  all.is_possible()
}

// Says whether a message's free text could have swallowed a fragment that goes on from here, and
// that's cut between fields at both ends. A declared length would have shown that.
pub fn Progress.could_be_in_text(self, shapes: [Shape], message: [u8]) -> Bool {
  var host = Progress(shapes), guest = Progress.impossible()
  var after_guest = Progress.impossible()  // the ways of reading the message that have had one
  for byte in message {
    _ = host.push(shapes, byte)
    _ = after_guest.push(shapes, byte)
    var in_text = host.in_free_text(shapes)
    in_text.cursors.retain(cursor => not cursor.is_counted(shapes[cursor.shape]))
    if not in_text.is_possible() {
      guest = Progress.impossible()
      continue
    }

    _ = guest.push(shapes, byte)
    if @resumed(shapes, byte, :between_fields) is some(start) { guest.include(start) }
    if guest.is_between_fields(shapes) { after_guest.include(in_text) }
  }

  after_guest.is_possible()
}

// Takes one more byte, and returns whether some shape still fits.
pub fn Progress.push(edit self, shapes: [Shape], byte: u8) -> Bool {
  count = @cursors.size
  if count == 1 {  // This is by far the commonest case, and has no duplicates to look for.
    cursor = @cursors[0]
    if cursor.only_steps_over(shapes[cursor.shape], byte) {
      @cursors[0].entered += 1
      return true
    }

    @cursors.clear()
    cursor.each_successor(shapes[cursor.shape], byte, next => @cursors.push(next))
    return @is_possible()
  }

  for index in 0..count {
    cursor = @cursors[index]
    cursor.each_successor(shapes[cursor.shape], byte, next => {
      if not @cursors[count..].has(next) { @cursors.push(next) }
    })
  }

  @cursors.remove_range(0, count)
  if @cursors.size > max_cursors and @has_too_many_values() { @blur() }
  @is_possible()
}

// Takes one more byte, but not as free text.
pub fn Progress.push_outside_text(edit self, shapes: [Shape], byte: u8) -> Bool {
  _ = @push(shapes, byte)
  @cursors.retain(cursor => not shapes[cursor.shape].steps[cursor.entered - 1].is_free_text())
  @is_possible()
}

// Takes one more byte, but only by the marked shapes, and never past a mark.
pub fn Progress.push_in_opening(edit self, shapes: [Shape], byte: u8) -> Bool {
  _ = @push(shapes, byte)

  // A byte enters two steps if the first is empty text.
  @cursors.retain(cursor => {
    shape = shapes[cursor.shape]
    shape.is_marked
      and not shape.steps[..cursor.entered].last_items(2).any(step => step.follows_mark)
  })

  @is_possible()
}

fn Progress.has_too_many_values(self) -> Bool {
  exact = @cursors.filter(cursor => not cursor.is_blurred)
  exact.group_by(cursor => cursor.shape).any((_, group) => group.size > max_cursors)
}

// If it's in a body, takes as many of the next `size` bytes as belong there without looking at
// them, and returns how many. None of them may be a newline.
pub fn Progress.skip_body(edit self, shapes: [Shape], size: Int) -> Int {
  if @cursors.size != 1 or size <= 0 { return 0 }
  edit cursor = @cursors[0]
  step = shapes[cursor.shape].steps.get(cursor.entered - 1) else return 0
  if not (step.role is :body and step.repeats) or cursor.is_blurred { return 0 }

  length = cursor.length else panic("a body comes after its length")
  count = Int(min(length - u64(cursor.counted), u64(size)))
  cursor.counted += count
  count
}

// Where a message that was interrupted goes on. See `Shape.is_between_fields`.
pub type Resumption = between_fields | inside_field

// Returns the progress after one more byte, if that can be taken in this way. A marked shape only
// goes on from a mark, which counts as between fields.
pub fn Progress.resumed(self, shapes: [Shape], byte: u8, how: Resumption) -> Progress? {
  var cursors = List<Cursor>()
  for cursor in @cursors {
    shape = shapes[cursor.shape]
    cursor.each_stop(shape, stop => stop.each_successor(shape, byte, next => {
      is_between = next.entered > stop.entered and stop.is_between_fields(shape)
      if is_between == (how is :between_fields) { cursors.push_unique(next) }
    }))
  }

  if cursors.is_empty() { none } else { Progress { cursors } }
}

// Returns the progress of a message whose writer has stopped here.
pub fn Progress.stopped(self, shapes: [Shape]) -> Progress {
  var cursors = List<Cursor>()
  for cursor in @cursors {
    cursor.each_stop(shapes[cursor.shape], stop => cursors.push(stop))
  }

  Progress { cursors }
}

pub fn Progress.can_stop(self, shapes: [Shape]) -> Bool {
  @cursors.any(
    cursor => not shapes[cursor.shape].is_marked or cursor.can_stop(shapes[cursor.shape])
  )
}

// Returns the message that a newline would make, if it's marked and can lack nothing else.
pub fn Progress.lacking_only_newline(self, shapes: [Shape]) -> Match? {
  if not @is_marked(shapes) { return none }
  var text = @stopped(shapes)
  if text.cursors.any(cursor => cursor.entered < shapes[cursor.shape].steps.size - 1) {
    return none
  }

  _ = text.push(shapes, '\n')
  text.finished(shapes)
}

// Says whether every shape that it fits has marks.
pub fn Progress.is_marked(self, shapes: [Shape]) -> Bool {
  @cursors.all(cursor => shapes[cursor.shape].is_marked)
}

// A cut that's off a mark shows that the mark is wrong, and not how the other writers are cut.
pub inline fn Progress.is_inside_field(self, shapes: [Shape]) -> Bool {
  not (@is_between_fields(shapes) or @is_marked(shapes))
}

pub fn Progress.is_between_fields(self, shapes: [Shape]) -> Bool {
  @cursors.any(cursor => cursor.is_between_fields(shapes[cursor.shape]))
}

// Says whether the last byte counted toward a declared length.
fn Cursor.is_counted(self, shape: Shape) -> Bool {
  shape.measures is :line or shape.steps[@entered - 1].role is :body
}

fn Cursor.is_between_fields(self, shape: Shape) -> Bool {
  if shape.is_marked { return @can_stop(shape) }
  shape.is_between_fields(@entered) and @after_field(shape.steps[@entered - 1]) is not none
}

pub fn Progress.is_between_parts(self, shapes: [Shape]) -> Bool {
  @cursors.any(cursor => {
    shape = shapes[cursor.shape]
    if shape.is_marked { cursor.can_stop(shape) } else { shape.is_between_parts(cursor.entered) }
  })
}

// Says whether it's partway through a word of fixed text, or a field that has a width and isn't
// free text, however it's read. A marked shape doesn't count.
pub fn Progress.is_in_fixed_part(self, shapes: [Shape]) -> Bool {
  @cursors.all(cursor => {
    shape = shapes[cursor.shape]
    not shape.is_marked
      and not shape.is_between_fields(cursor.entered)
      and not shape.steps[cursor.entered - 1].is_free_text()
  })
}

pub fn Progress.awaits_word(self, shapes: [Shape]) -> Bool {
  @cursors.any(cursor => shapes[cursor.shape].steps[cursor.entered].class is :word)
}

pub fn Progress.is_in_header(self, shapes: [Shape]) -> Bool {
  @cursors.any(cursor => cursor.entered <= shapes[cursor.shape].header_size)
}

// Returns the first shape that's complete. Every shape ends with its only newline.
pub fn Progress.finished(self, shapes: [Shape]) -> Match? {
  cursor = try @cursors.first_where(each => each.entered == shapes[each.shape].steps.size)
  shape = shapes[cursor.shape]
  Match { shape: shape.name, sender: cursor.sender, is_sealed: shape.is_sealed }
}

// Returns what the bytes so far say about their sender, however they're read.
pub fn Progress.sender(self) -> Sender {
  var sender = @cursors.first()?.sender else Sender {}
  for cursor in @cursors {
    if cursor.sender.writer != sender.writer { sender.writer = none }
    if cursor.sender.seq != sender.seq { sender.seq = none }
  }

  sender
}

// Forgets all but how far it has got. Whatever could have followed still can.
pub fn Progress.blur(edit self) {
  for old_cursor in replace(edit @cursors, []) {
    Cursor { shape, entered, .. } = old_cursor
    @cursors.push_unique(Cursor { shape, entered, is_blurred: true })
  }
}

// Returns where a message could be left open, if this one's ending made its line look whole. A
// field without a width can swallow the start of that ending, and free text can swallow more.
pub fn Progress.loosened(self, shapes: [Shape]) -> Progress {
  var cursors = copy @cursors
  for cursor in @cursors {
    shape = shapes[cursor.shape]
    for at in max(cursor.entered - 1, 0)..shape.steps.size {
      step = shape.steps[at]
      if shape.is_sealed or not step.repeats { continue }
      if at > cursor.entered and not step.is_free_text() { continue }

      for entered in at..if step.is_free_text() { shape.steps.size } else { at + 2 } {
        cursors.push_unique(Cursor { shape: cursor.shape, entered, is_blurred: true })
      }
    }
  }

  Progress { cursors }
}

// Returns the progress of a message that stopped at an unknown place in these bytes, but after its
// writer's name. Returns none if there's no such place, or more than `max_places`.
pub fn Progress.of_any_prefix(shapes: [Shape], bytes: [u8], max_places: Size) -> Progress? {
  var prefix = Progress.new(shapes), cursors = List<Cursor>()
  for byte in bytes {
    if not prefix.push(shapes, byte) { break }
    for cursor in prefix.cursors {
      // A marked message that lacks only its newline would cast doubt, and catch nothing else.
      shape = shapes[cursor.shape]
      if cursor.sender.writer is not none
          and cursor.can_stop(shape)
          and not (shape.is_marked and cursor.entered == shape.steps.size - 1) {
        cursors.push_unique(cursor)
      }
    }

    if cursors.size > max_places { return none }
  }

  if cursors.is_empty() { none } else { Progress { cursors } }
}

pub fn Progress.of_longest_prefix(shapes: [Shape], bytes: [u8]) -> Progress {
  var longest = Progress.new(shapes)
  for byte in bytes {
    var next = copy longest
    if not next.push(shapes, byte) or byte == '\n' { break }
    longest = next
  }

  longest
}

// Returns the first shape that these bytes are a whole message of.
pub fn whole_match(shapes: [Shape], bytes: [u8]) -> Match? {
  var progress = Progress.new(shapes)
  if not progress.extend(shapes, bytes) { return none }
  progress.finished(shapes)
}

// Says whether the byte goes on with fixed text or a plain field that has a width, and isn't
// counted.
inline fn Cursor.only_steps_over(self, shape: Shape, byte: u8) -> Bool {
  step = shape.steps.get(@entered) else return false
  not step.starts_part
    and step.role is :plain
    and shape.measures is not :line
    and step.class.has(byte)
}

fn Cursor.can_stop(self, shape: Shape) -> Bool {
  var can_stop = false
  @each_stop(shape, _ => { can_stop = true })
  can_stop
}

// Finds each way in which a write can end here. Without marks, one can end anywhere.
inline fn Cursor.each_stop(self, shape: Shape, found: fn(Cursor)) {
  if not shape.is_marked { return found(self) }
  if @at_mark(shape) is some(stop) { found(stop) }

  // The next mark is here too, if the free text before it is empty.
  if shape.steps.get(@entered)?.may_be_empty() == true
      and @after_field(shape.steps[@entered - 1]) is some(next)
      and (Cursor { ..next, entered: @entered + 1 }).at_mark(shape) is some(stop) {
    found(stop)
  }
}

// Returns none unless the next step follows a mark, and no declared length rules that out.
fn Cursor.at_mark(self, shape: Shape) -> Cursor? {
  if not (try shape.steps.get(@entered)).follows_mark { return none }
  next = try @after_field(shape.steps[@entered - 1])
  is_last = @entered == shape.steps.size - 1
  if is_last and next.length is some(length) and next.counted != length { return none }
  Cursor { ..self, is_stopped: shape.steps[@entered - 1].repeats }
}

inline fn Cursor.each_successor(self, shape: Shape, byte: u8, found: fn(Cursor)) {
  if @entered > 0 and not @is_stopped and shape.steps[@entered - 1].repeats {
    if @taking(shape, @entered - 1, byte) is some(next) { found(next) }
  }

  if @entered == shape.steps.size { return }
  if @taking(shape, @entered, byte) is some(next) { found(next) }
  if shape.steps[@entered].may_be_empty() and @taking(shape, @entered + 1, byte) is some(next) {
    found(next)
  }
}

// Returns where this cursor would be if the step at `index` took the byte.
inline fn Cursor.taking(self, shape: Shape, index: Size, byte: u8) -> Cursor? {
  step = shape.steps[index]
  if not step.class.has(byte) { return none }
  if @is_blurred {
    return Cursor { ..self, entered: index + 1, is_stopped: false }
  }

  var next = self
  if index >= @entered and step.starts_part and @entered > 0 {
    next = try @after_field(shape.steps[@entered - 1])
  }

  next.entered = index + 1
  next.is_stopped = false
  next.value = try value_with(step, next.value, byte)
  is_counted = match shape.measures {
    :nothing => false
    :line => byte != '\n'
    :body => step.role is :body
  }

  if is_counted { next.counted += 1 }
  if next.length is some(length) {
    if next.counted > length or (byte == '\n' and next.counted < length) { return none }
  }

  next
}

// Records the field that has just ended. One that comes twice has to say the same both times, and
// a body has to have its declared length.
fn Cursor.after_field(self, last_step: Step) -> Cursor? {
  if @is_blurred { return self }

  var next = Cursor { ..self, value: 0 }
  earlier = match last_step.role {
    :writer => replace(edit next.sender.writer, @value)
    :seq => replace(edit next.sender.seq, @value)
    :length => replace(edit next.length, @value)
    :body => return if @length == u64(@counted) { next } else { none }
    :plain => none
  }

  if earlier is some(value) and value != @value { none } else { next }
}

// Returns none for a number that doesn't fit in 64 bits.
inline fn value_with(step: Step, value: u64, byte: u8) -> u64? {
  match step.role {
    :seq | :length => (try value.checked_mul(10)).checked_add(byte - '0')
    :writer => (value ^ u64(byte)) *% 0x100_0000_01b3
    :plain | :body => value
  }
}
