// Checks that a finished message has its shape, and was joined only where its marks allow, just
// before it comes out.
//
// It shares only the shapes with matching.stet, whose matches may be blurred, are put together from
// several readings, and know a writer's name only by its hash. This reads the text a part at a
// time.
import ./ledger { Fragment }
import ./shapes { Role, Shape, Step }

// Says whether the text is a message of a shape with this name.
pub spec fn is_message(shapes: [Shape], name: Str, text: [u8]) -> Bool {
  any shape in shapes { shape.name == name and has_shape(shape, text) }
}

// Says whether these fragments meet only at the marks of a shape with this name, if it has any.
pub spec fn is_joined_at_marks(shapes: [Shape], name: Str, fragments: [Fragment]) -> Bool {
  any shape in shapes {
    shape.name == name
      and (not shape.is_marked
        or fragments.size == 1
        or any values: Values { is_written_as(shape.steps, fragments, values) })
  }
}

// Says whether the steps can be cut at marks, so that each run of them makes one fragment.
pub spec fn is_written_as(steps: [Step], fragments: [Fragment], values: Values) -> Bool {
  decreases fragments.size

  if fragments.size == 0 { return steps.size == 0 }
  any count in 1..=steps.size {
    (count == steps.size or steps[count].follows_mark)
      and is_made_of(steps[..count], fragments[0].bytes, values)
      and is_written_as(steps[count..], fragments[1..], values)
  }
}

// What a message's fields say. Each holds for all the fields that have that role.
pub data Values { writer: [u8]? = none, seq: u64? = none, length: u64? = none }

pub spec fn has_shape(shape: Shape, text: [u8]) -> Bool {
  any values: Values {
    is_made_of(shape.steps, text, values)
      and (shape.measures is not :line or (values.length is some(size) and size == text.size - 1))
  }
}

// Says whether the text can be cut into the parts that these steps make.
pub spec fn is_made_of(steps: [Step], text: [u8], values: Values) -> Bool {
  decreases steps.size

  if steps.size == 0 { return text.size == 0 }
  count = 1 + (steps[1..].find_where(step => step.starts_part) else steps.size - 1)
  any size in 0..=text.size {
    is_part(steps[..count], text[..size])
      and says(steps[0].role, text[..size], values)
      and is_made_of(steps[count..], text[size..], values)
  }
}

pub spec fn is_part(steps: [Step], part: [u8]) -> Bool {
  first = steps.first() else return false
  if first.repeats {
    (part.size > 0 or first.class is :any_byte) and every byte in part { first.class.has(byte) }
  } else {
    part.size == steps.size and every at in 0..part.size { steps[at].class.has(part[at]) }
  }
}

pub spec fn says(role: Role, field: [u8], values: Values) -> Bool {
  match role {
    :plain => true
    :writer => values.writer is some(name) and name == field
    :seq => values.seq is some(seq) and seq == value_of_digits(field, 10)
    :length => values.length is some(length) and length == value_of_digits(field, 10)
    :body => values.length is some(length) and length == field.size
  }
}

pub fn check(shapes: [Shape], name: Str, text: [u8]) -> Bool {
  claim if result { is_message(shapes, name, text) }

  shape = shapes.first_where(each => each.name == name) else return false
  if text.is_empty() { return false }
  known = Values { length: if shape.measures is :line { u64(text.size - 1) } else { none } }
  var dead_ends = List<DeadEnd>()
  values = read_parts(shape.steps, text, known, edit dead_ends) else return false
  prove is_made_of(shape.steps, text, values)
  true
}

pub fn check_joins(shapes: [Shape], name: Str, fragments: [Fragment]) -> Bool {
  claim if result { is_joined_at_marks(shapes, name, fragments) }

  shape = shapes.first_where(each => each.name == name) else return false
  if not shape.is_marked or fragments.size == 1 { return true }

  // A fragment may not show by itself which of its words is the writer's name.
  text = fragments.flat_map(fragment => fragment.bytes)
  var dead_ends = List<DeadEnd>()
  values = read_parts(shape.steps, text, Values {}, edit dead_ends) else return false
  fits_fragments(shape.steps, fragments, values)
}

// Tries each mark as the end of the first fragment, nearest first.
fn fits_fragments(steps: [Step], fragments: [Fragment], values: Values) -> Bool {
  claim if result { is_written_as(steps, fragments, values) }

  if fragments.is_empty() { return steps.is_empty() }
  for count in 1..=steps.size {
    var dead_ends = List<DeadEnd>()
    if (count == steps.size or steps[count].follows_mark)
        and read_parts(steps[..count], fragments[0].bytes, values, edit dead_ends) == values
        and fits_fragments(steps[count..], fragments[1..], values) {
      return true
    }
  }

  false
}

// With this many steps to go, a plain field led nowhere from any of these places. They're counted
// from the text's end. Without these, a few such fields in a row would take exponential time.
data DeadEnd { steps_left: Size, known: Values, from: Size, to: Size }

spec fn Values.includes(self, known: Values) -> Bool {
  (known.writer is none or @writer == known.writer)
    and (known.seq is none or @seq == known.seq)
    and (known.length is none or @length == known.length)
}

// Returns all that the fields say, or none if the text doesn't fit or contradicts what's known.
fn read_parts(
  steps: [Step],
  take text: [u8],
  take known: Values,
  edit dead_ends: List<DeadEnd>,
) -> Values? {
  claim if result is some(values) { values.includes(known) and is_made_of(steps, text, values) }

  if steps.is_empty() {
    return if text.is_empty() { known } else { none }
  }

  count = 1 + (steps[1..].find_where(step => step.starts_part) else steps.size - 1)
  if steps[0].repeats { return read_field(steps, count, text, known, edit dead_ends) }

  if text.size < count { return none }
  for at in 0..count {
    if not steps[at].class.has(text[at]) { return none }
  }

  if steps[0].role is :plain {
    return read_parts(steps[count..], text[count..], known, edit dead_ends)
  }

  read_parts(
    steps[count..],
    text[count..],
    try known.with_field(steps[0].role, text[..count]),
    edit dead_ends,
  )
}

// Tries each size for a field without a width, shortest first.
fn read_field(
  steps: [Step],
  count: Size,
  take text: [u8],
  take known: Values,
  edit dead_ends: List<DeadEnd>,
) -> Values? {
  proved require steps.size > 0 and steps[0].repeats
  proved require count == 1 + (steps[1..].find_where(step => step.starts_part) else steps.size - 1)
  claim if result is some(values) { values.includes(known) and is_made_of(steps, text, values) }

  (step, rest) = (steps[0], steps[count..])
  if dead_ends.any(
    each => each.steps_left == steps.size
      and each.known == known
      and each.to <= text.size <= each.from
  ) {
    return none
  }

  var size: Size = 0
  loop {
    if (size > 0 or step.class is :any_byte)
        and (size == text.size or rest.first()?.class.has(text[size]) == true)
        and known.with_field(step.role, text[..size]) is some(next)
        and read_parts(rest, text[size..], next, edit dead_ends) is some(values) {
      return values
    }

    if size == text.size or not step.class.has(text[size]) { break }
    size += 1
  }

  if step.role is :plain {
    dead_ends.retain(each => each.steps_left != steps.size)
    dead_ends.push(DeadEnd { steps_left: steps.size, known, from: text.size, to: text.size - size })
  }

  none
}

fn Values.with_field(self, role: Role, field: [u8]) -> Values? {
  claim if result is some(next) { next.includes(self) and says(role, field, next) }

  var next = self
  match role {
    :plain => {}
    :writer => next.writer = field
    :seq => next.seq = try field.parse_digits_u64(10)
    :length => next.length = try field.parse_digits_u64(10)
    :body => next.length = u64(field.size)
  }

  is_same = (@writer is none or @writer == next.writer)
    and (@seq is none or @seq == next.seq)
    and (@length is none or @length == next.length)
  if is_same { next } else { none }
}
