// The second pass's claims take a beginning's word for what it could take. So that's compared
// here with README.md's "Shapes", by way of templates.tests.
import ./templates

const source = "a M \{word} n=\{digits}\nb M \{word} \{text};"

// Whatever begins a message is finished by one of these.
const completions: List<Text> = ["", "\n", ";\n", " ;\n", "a ;\n", " a ;\n"]

fn is_start_of_message(text: Str) -> Bool {
  completions.any(rest => templates.shape_of(source, text + rest) is not none)
}

type Token = name | number | space | label | semicolon | newline
type Tokens = List<Token> where it.size <= 5
type Stop = in_header | in_name | after_name | in_number | in_text
type Stops = List<Stop> where 1 <= it.size <= 3

test "a beginning could take what goes on from any place where it stopped, and nothing else" (
  stops: Stops,
  tokens: Tokens,
) {
  kinds = shapes.parse(source)
  starts: List<Str> = stops.map(stop => ["M", "M a", "M a ", "M a n=1", "M a ;x"][Int(stop)])
  beginning = Beginning {
    start: 0,
    stops: starts.map(start => Progress.of_longest_prefix(kinds, start)),
  }

  text = tokens.map(token => ["b", "2", " ", "n=", ";", "\n"][Int(token)]).join("") + each("", "\n")

  // For each place in the text, this says whether the rest of it fits.
  fits =
    List.filled_by(text.size, at => starts.any(start => is_start_of_message(start + text[at..])))
  if text.is_empty() { return }
  expect beginning.could_take(kinds, text) == fits[0]
  expect beginning.could_take_end(kinds, text) == fits[1..].has(true)
}
