// Messages in several layouts, and the places in them that README.md calls "between fields". Those
// are worked out here from its words, and not by the code that's being tested.
import random
import ./runs

pub const separators = " \t!\"#$%&'()*+,-./:;<=>?@[\\]^_`\{|}~"
const memos: List<Text> = ["rent", "two teas", ""]

// A field is in angle brackets, and ~ stands for any separator. Writers don't stop before they've
// written `first_stop` bytes. That's the end of the header's last field, or all of a header whose
// start could pass for part of a name or a memo.
pub table Layout | pattern: Str                                        | first_stop: Size {
  labeled        | `REFUND~<writer>~#<seq>~order=<hex:8>~cents=<digits>` | 7
  nameless       | `REFUND~<word>~order~<hex:8>~memo~<text>`           | 7
  json           | `{"gw":"<writer>","seq":<seq>,"order":"<hex:8>","cents":<digits>}` | 1
  memo           | `{"gw":"<writer>","seq":<seq>,"cents":<digits>,"memo":"<text>"}` | 7
  timed          | `23:59:<digits:2> <writer>~#<seq>~cents=<digits>`   | 8
  bracketed      | `23:59:<digits:2> [<writer>]~#<seq>~cents=<digits>` | 8
  sealed         | `PAY~<writer>~#<seq>~len=<length>~cents=<digits>~memo=<body>~end=<writer>#<seq>` | 4
}

pub type Part = fixed(Text) | field(Text)

pub data Format { parts: List<Part>, first_stop: Size }

// `stops` has the sizes of the beginnings that end between fields.
pub data Message { text: Text, stops: List<Size> }

pub fn Format.new(layout: Layout, separator_at: Size) -> Format {
  Format.of_pattern(layout.pattern, layout.first_stop, separator_at)
}

pub fn Format.of_pattern(pattern: Str, first_stop: Size, separator_at: Size = 0) -> Format {
  var parts = List<Part>(), rest = pattern
  while not rest.is_empty() {
    if rest.starts_with("<") and rest[1..].cut('>') is (name, some(after)) {
      parts.push(:field(name))
      rest = after
    } else {
      separator = separators[separator_at..separator_at + 1]
      parts.push(:fixed(if rest.starts_with("~") { separator } else { rest[..1] }))
      rest = rest[1..]
    }
  }

  Format { parts: parts + [:fixed("\n")], first_stop }
}

pub fn Format.template(self) -> Text {
  var template = "kind "
  for part in @parts {
    template.add(match part {
      :fixed(text) => text.repeat(if text is "\{" | "}" { 2 } else { 1 })
      :field(name) => "\{{name}}"
    })
  }

  template
}

fn Part.is_letter_or_digit(self) -> Bool {
  self is :fixed(text) and (text[0].is_letter() or text[0].is_digit())
}

pub fn Format.compose(self, writer: Size, seq: Size, edit rng: random.Rng) -> Message {
  var text = "", stops = List<Size>()
  for at, part in @parts {
    if text.size >= @first_stop
        and not (@parts[at - 1].is_letter_or_digit() and part.is_letter_or_digit()) {
      stops.push_unique(text.size)
    }

    text.add(match part {
      :fixed(fixed) => copy fixed
      :field("writer" | "word") => "gw{writer}"
      :field("seq") => "{seq}"
      :field("digits:2") => rng.below(3).zero_pad(2)  // so that times are often the same
      :field("digits:4") => rng.below(10_000).zero_pad(4)
      :field("hex:8") => rng.below(1 << 32).hex(8)
      :field("text") => copy memos[rng.below(3)]
      :field("body") => copy memos[seq % 3]
      :field("length") => "{memos[seq % 3].size}"
      :field(_) => "{rng.below(100_000)}"
    })
  }

  Message { text, stops }
}

// Returns the messages that come out of a log.
pub fn Format.messages_in(self, log: Str, window: Size = 1 << 20) -> List<Text> {
  runs.messages_in(log, @template(), window)
}
