fn shape_of(template: Str) -> Shape { parse("name {template}")[0] }

fn problem_with(template: Str) -> Problem? {
  _ = parse("name {template}") catch e { return e.problem }
  none
}

test "comments and blank lines are skipped" {
  expect parse("# kinds\n\nup  UP\r\ndown DOWN\n").map(shape => copy shape.name) == ["up", "down"]
}

test "a header ends at the first field without a width" {
  expect shape_of(`PAY {digits} ok`).header_size == 4
  expect shape_of(`{digits:2}:{digits:2} gw{writer}`).header_size == 8
  expect shape_of("PING").header_size == 4
}

test "parts are fields, spaces, the text between them and the newline" {
  starts =
    shape_of(`ab cd={hex:2}{text}`).steps.map(step => if step.starts_part { "^" } else { "." })
  expect starts.join("") == "^.^^..^.^^"
}

// Returns a message of this shape, with a ^ wherever a cut is between fields. A field's bytes
// are 0.
fn cuts_in(template: Str) -> Text {
  shape = shape_of(template)
  var text = ""
  for at, step in shape.steps {
    if shape.is_between_fields(at) { text.add("^") }
    text.push_char(if step.class is :exactly(byte) { Char(byte) } else { '0' })
  }

  text.trim_suffix("\n")
}

test "a cut is between fields beside a field, a space, a tab or punctuation" {
  expect cuts_in("A\{word},ab_c1\tde f\{hex:2}\{hex:2}gh") == "A^0^,^ab^_^c1^\t^de^ ^f^00^00^gh^"
}

test "in a header, a cut is only between fields from the end of its last field" {
  expect cuts_in(`<{digits:2}:{digits:2} [gw{writer}]`) == "<00:00^ ^[^gw^0^]^"
  expect cuts_in(`PAY: {word}`) == "PAY^:^ ^0^"
}

fn marks_in(template: Str) -> List<Int> {
  steps = shape_of(template).steps
  List.filled_by(steps.size, at => at).filter(at => steps[at].follows_mark)
}

test "a mark matches no bytes, and changes nothing else about a shape" {
  template = `A {cut}{word} n{cut}o={hex:2}{cut}{cut}{text}{cut}`
  expect marks_in(template) == [2, 5, 9, 10]

  var shape = shape_of(template)
  expect replace(edit shape.is_marked, false)
  for edit step in shape.steps { step.follows_mark = false }
  expect shape == shape_of(template.replace(`{cut}`, ""))
}

test "a mark may be at the header's end, and not before it" {
  expect marks_in(`PING{cut}`) == [4] and marks_in(`{digits:2} {cut}{word}`) == [3]
  template = each(`{cut}A {word}`, `A{cut} {word}`, `{digits:2}{cut} {word}`, `A {cut}{hex:2}`)
  expect problem_with(template) == :mark_in_header
}

test "a mark is no text between two fields, has no width, and can be written as text" {
  expect problem_with(`A {word}{cut}{digits}`) == :no_separator
  expect problem_with(`A {word}{cut:1}`) == :unknown_field
  expect not shape_of(`A {{cut}}`).is_marked
}

test "doubled braces are literal" {
  classes = shape_of(`{{{digits}}}`).steps.map(step => step.class)
  expect classes == [:exactly('{'), :digit, :exactly('}'), :exactly('\n')]
}

test "a length counts the body if there is one, and otherwise the line" {
  expect shape_of(`A {text}`).measures == :nothing
  expect shape_of(`A {length} {text}`).measures == :line
  expect shape_of(`A {length} {body}`).measures == :body
}

test "each mistake is refused" {
  expect problem_with("") == :no_template
  expect problem_with(`A {digits`) == :unclosed_brace
  expect problem_with(`A digits}`) == :unclosed_brace
  expect problem_with(`A {number}`) == :unknown_field
  expect problem_with(`A {hex:0}`) == :bad_width
  expect problem_with(`A {hex:65536}`) == :bad_width
  expect problem_with(`A {word}{hex:2}`) == :no_separator
  expect problem_with(`{hex:2}{word} A`) == :no_header
  expect problem_with(`A {body} {length}`) == :bad_body
  expect problem_with(`A {length} {body} {body}`) == :bad_body
  expect problem_with(`@{word} @{seq}`) == :holds_header
  expect parse("a A \{word} of PAY\nb PAY") fails BadShapes {
    line_number: 1,
    problem: :holds_header,
  }

  expect parse("a A\n\na B") fails BadShapes { line_number: 3, problem: :repeated_name }
  expect parse("# nothing") fails BadShapes { problem: :no_shapes, .. }
}

test "no text makes the parser panic" (template: Text) { _ = problem_with(template) }
