// The shapes that messages may take, compiled from templates such as
// `refund REFUND {writer} #{seq} cents={digits}` into one step for each byte.
import system

pub type ByteClass = exactly(u8) | digit | hex | word | any_byte

// What a field's value says about its message.
pub type Role = plain | writer | seq | length | body

// Matches one byte, or a run of them if it repeats.
pub data Step {
  class: ByteClass,
  role: Role = :plain,
  repeats: Bool = false,
  // A part is a field, a space, the text between those, or the final newline.
  starts_part: Bool = true,
  follows_mark: Bool = false,  // one write may end, and the next begin, just before it
}

// A shape's header is its first `header_size` steps: all that comes before a field of varying
// width.
pub data Shape {
  name: Text,
  steps: List<Step>,
  header_size: Size,
  measures: Measured,
  is_sealed: Bool,  // it declares its length, and its last field repeats its writer or its number
  is_marked: Bool = false,  // so its writers stop only at its marks
}

const mark = `{cut}`

// What a shape's {length} counts.
pub type Measured = nothing | line | body

pub table Problem | message: Str {
  no_template     | "expected a name, a space and a template"
  repeated_name   | "an earlier shape has this name"
  unclosed_brace  | "a brace isn't closed (write two for a literal one)"
  unknown_field   | "a field is one of digits, hex, word, text, writer, seq, length and body"
  bad_width       | "a width is a number from 1 to 65535"
  no_separator    | "a field without a width needs some text between it and the next field"
  no_header       | "a template needs some text before its first field without a width"
  bad_body        | "a template can have one body, and needs a length before it"
  holds_header    | "its fixed text contains a header, which would be taken for another message"
  mark_in_header  | "a mark can't come before the end of the header"
  no_shapes       | "there are no shapes"
}

pub data BadShapes { line_number: Int?, problem: Problem }

pub BadShapes is Shown {
  fn text(self) -> LogLine {
    message = system.unquoted_line(@problem.message)
    if @line_number is some(number) { "line {number}: {message}" } else { message }
  }
}

table Field | class: ByteClass | role: Role {
  digits    | :digit           | :plain
  hex       | :hex             | :plain
  word      | :word            | :plain
  text      | :any_byte        | :plain
  writer    | :word            | :writer
  seq       | :digit           | :seq
  length    | :digit           | :length
  body      | :any_byte        | :body
}

pub fn ByteClass.has(self, byte: u8) -> Bool {
  match self {
    :exactly(expected) => byte == expected
    :digit => byte.is_digit()
    :hex => byte is '0'..='9' | 'a'..='f' | 'A'..='F'
    :word => byte.is_digit() or byte.is_letter() or byte is '_' | '-' | '.'
    :any_byte => byte != '\n'
  }
}

pub fn Step.is_literal(self) -> Bool { @class is :exactly(_) }

pub fn Step.is_letter(self) -> Bool { @class is :exactly(byte) and byte.is_letter() }

pub fn Step.is_free_text(self) -> Bool { @class is :any_byte }

// A space, a tab or ASCII punctuation in a template's fixed text.
fn Step.is_separator(self) -> Bool {
  @class is :exactly('\t' | ' '..='/' | ':'..='@' | '['..='`' | '{'..='~')
}

// Says whether a message that's cut just before the step at `at` is cut between fields. If the
// header has fields, that's never so before the end of the last one.
pub fn Shape.is_between_fields(self, at: Size) -> Bool {
  0 < at < @steps.size
    and (@steps[at].starts_part or @steps[at].is_separator() or @steps[at - 1].is_separator())
    and (at >= @header_size or @steps[at..@header_size].all(step => step.is_literal()))
}

// A narrower rule, which leaves out the header and the cuts beside punctuation inside a part.
pub fn Shape.is_between_parts(self, at: Size) -> Bool {
  @header_size < at < @steps.size and @steps[at].starts_part
}

// Returns the size of the id that the header begins with, or 0. That's all of it up to the end of
// its last field, if that could pass for a word, as a pid can and 12:00:00 can't.
pub fn Shape.id_size(self) -> Size {
  last = @steps[..@header_size].find_last_where(step => not step.is_literal()) else return 0
  is_word =
    @steps[..last].all(step => not step.is_separator() or step.class is :exactly('_' | '-' | '.'))
  if is_word { last + 1 } else { 0 }
}

// Says whether a name could take in the fixed text after it, as in `{writer}-{seq}`.
pub fn Shape.has_greedy_name(self) -> Bool {
  any at in 1..@steps.size {
    @steps[at - 1].repeats
      and not @steps[at - 1].is_free_text()
      and @steps[at].class is :exactly(byte)
      and @steps[at - 1].class.has(byte)
  }
}

// Only free text can be empty.
pub fn Step.may_be_empty(self) -> Bool { @repeats and @class is :any_byte }

// Reads a shapes file: a name and a template on each line, apart from blank lines and comments.
pub fn parse(source: Str) -> List<Shape> {
  var shapes = List<Shape>(), line_numbers = List<Int>()
  for index, line in source.lines() {
    if line.is_blank() or line.starts_with("#") { continue }
    shape = parse_shape(line, shapes) catch problem {
      fail BadShapes { line_number: index + 1, problem }
    }

    shapes.push(shape)
    line_numbers.push(index + 1)
  }

  if shapes.is_empty() { fail BadShapes { line_number: none, problem: :no_shapes } }
  if shapes.find_where(shape => shapes.any(other => holds_header(shape, other))) is some(at) {
    fail BadShapes { line_number: line_numbers[at], problem: :holds_header }
  }

  shapes
}

// Says whether every message of this shape has the other's header somewhere after its own.
fn holds_header(shape: Shape, other: Shape) -> Bool {
  header = other.steps[..other.header_size]
  for start in shape.header_size..shape.steps.size - header.size {
    var size = 0
    while size < header.size
        and shape.steps[start + size].class is :exactly(byte)
        and header[size].class.has(byte) {
      size += 1
    }

    if size == header.size { return true }
  }

  false
}

fn parse_shape(line: Str, earlier: [Shape]) -> Shape {
  (name, some(template)) = line.trim_start().cut(' ') else fail Problem.no_template
  if template.is_blank() { fail Problem.no_template }
  if earlier.any(shape => shape.name == name) { fail Problem.repeated_name }

  var marks = List<Size>(), steps = parse_template(template.trim_start(), edit marks)
  header_size = steps.find_where(step => step.repeats) else steps.size
  if not steps[..header_size].any(step => step.is_literal()) { fail Problem.no_header }
  if marks.any(at => at < header_size) { fail Problem.mark_in_header }

  steps.push(Step { class: :exactly('\n') })
  for at in marks { steps[at].follows_mark = true }
  measures = what_is_measured(steps)
  fields = steps.filter(step => step.starts_part and not step.is_literal()).map(step => step.role)
  is_sealed = measures is not :nothing
    and fields.last() is some(last)
    and last is :writer | :seq
    and fields.count(role => role == last) > 1
  Shape { name, steps, header_size, measures, is_sealed, is_marked: not marks.is_empty() }
}

// Adds to `marks` the number of steps that come before each one.
fn parse_template(template: [u8], edit marks: List<Size>) -> List<Step> {
  var steps = List<Step>(), at = 0
  while at < template.size {
    byte = template[at]
    is_brace = byte is '{' | '}'
    if not is_brace or template.get(at + 1) == byte {
      add_literal(edit steps, byte)
      at += if is_brace { 2 } else { 1 }
    } else if template[at..].starts_with(mark) {
      marks.push(steps.size)
      at += mark.size
    } else {
      if byte == '}' { fail Problem.unclosed_brace }
      size = template[at + 1..].find('}') else fail Problem.unclosed_brace
      add_field(edit steps, template[at + 1..at + 1 + size].utf8_lossy())
      at += size + 2
    }
  }

  steps
}

fn add_literal(edit steps: List<Step>, byte: u8) {
  follows_text = steps.last() is some(last) and last.is_literal() and last.class != :exactly(' ')
  steps.push(Step { class: :exactly(byte), starts_part: byte == ' ' or not follows_text })
}

// `declaration` is what's between the braces, as in `digits` or `digits:4`.
fn add_field(edit steps: List<Step>, declaration: Str) {
  (name, width_text) = declaration.cut(':')
  field = Field.from_name(name) else fail Problem.unknown_field
  if steps.last() is some(last) and last.repeats { fail Problem.no_separator }

  step = Step { class: field.class, role: field.role }
  digits = width_text else return steps.push(Step { ..step, repeats: true })
  width = digits.parse_digits(10) else fail Problem.bad_width
  if not (1 <= width <= 65535) { fail Problem.bad_width }
  for index in 0..width { steps.push(Step { ..step, starts_part: index == 0 }) }
}

fn what_is_measured(steps: [Step]) -> Measured {
  length_at = steps.find_where(step => step.role is :length)
  body_at = steps.find_where(step => step.role is :body) else {
    return if length_at is none { :nothing } else { :line }
  }

  body_count = steps.count(step => step.role is :body and step.starts_part)
  if length_at is some(at) and at < body_at and body_count == 1 { return :body }
  fail Problem.bad_body
}
