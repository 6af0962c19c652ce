// A slow model of README.md's "Shapes". It reads the template's own text, and uses none of the
// code.

const digits = "0123456789"
const word_bytes = "0123456789abcdefghijklmnopqrstuvwxyzABCDEFGHIJKLMNOPQRSTUVWXYZ_-."

// Returns the name of the first shape in a shapes file that the text is a whole message of.
pub fn shape_of(source: Str, text: [u8]) -> Text? {
  line = try text.strip_suffix("\n")
  if line.has('\n') { return none }
  for entry in source.lines() {
    (name, some(template)) = entry.cut(' ') else continue
    var said = Map<Text, Text>()
    if not template.contains("\{body") { said["length"] = "{line.size}" }
    if fits(template.trim_start(), line, said) { return name }
  }

  none
}

fn fits(template: Str, line: [u8], said: Map<Text, Text>) -> Bool {
  if template.is_empty() { return line.is_empty() }
  is_doubled = template.starts_with("\{\{") or template.starts_with("}}")
  if is_doubled or template[0] != '{' {
    return line.first() == template[0] and fits(template[1 + Int(is_doubled)..], line[1..], said)
  }

  (field, some(rest)) = template[1..].cut('}') else panic("a brace isn't closed")
  (kind, width) = field.cut(':')
  for size in 0..=line.size {
    value = line[..size]
    if size > 0 and not allows(kind, value[size - 1]) { break }
    if width is some(text) and text.to_int() != size { continue }
    if size == 0 and kind is not "text" | "body" { continue }

    var next = copy said
    (key, meaning) = match kind {
      "writer" => ("writer", value.utf8_lossy())
      "seq" | "length" => (kind, "{value.to_u64() else continue}")
      "body" => ("length", "{size}")
      else => ("", "")
    }

    if next.get_or_insert(key, meaning) == meaning and fits(rest, line[size..], next) {
      return true
    }
  }

  false
}

fn allows(kind: Str, byte: u8) -> Bool {
  match kind {
    "digits" | "seq" | "length" => digits.bytes.has(byte)
    "hex" => digits.bytes.has(byte) or "abcdefABCDEF".bytes.has(byte)
    "word" | "writer" => word_bytes.bytes.has(byte)
    else => true
  }
}
