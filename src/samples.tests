// Shapes and helpers for the tests that write out a small log, and describe its records.
import ./runs { Run }
import ./untangler { Record }

pub const kinds = """
  pay   PAY \{writer} #\{seq} cents=\{digits} end=\{seq}
  note  NOTE \{writer} len=\{length} \{body}
  bare  BARE \{word} n=\{digits}
  memo  MEMO #\{seq} len=\{length} \{body} end=\{seq}
  tick  TICK \{writer} #\{seq} n=\{digits}
  """

pub const refund = `refund REFUND {writer} #{seq} order={hex:8} cents={digits}`

pub const sealed_pay =
  `pay PAY {writer} #{seq} len={length} cents={digits} memo={body} end={writer}#{seq}`

pub const json_refund = `refund {{"gw":"{writer}","seq":{seq},"order":"{hex:8}","cents":{digits}}}`
pub const json_memo = `j {{"gw":"{writer}","seq":{seq},"cents":{digits},"memo":"{text}"}}`
pub const timed = `t {digits:2}:{digits:2}:{digits:2} [{writer}] #{seq} cents={digits}`
pub const printed_refund = refund + `{cut}`
pub const split_refund = `refund REFUND {writer} #{seq} order={hex:8} {cut}cents={digits}`

pub const printed_memos = """
  pay PAY \{writer} #\{seq} cents=\{digits} memo=\{text}\{cut}
  tip TIP \{writer} #\{seq} len=\{length} memo=\{body}\{cut}
  refund REFUND \{writer} #\{seq} order=\{hex:8} cents=\{digits}\{cut}
  note NOTE <\{text}>\{cut}
  """

pub const small_refund = "REFUND b #1 order=0000cafe cents=5"

// Describes a record with a bar between its fragments, as in "pay PAY a #1 |cents=5 end=1".
pub fn describe(record: Record) -> Text {
  label = match record.verdict {
    :message(shape) => copy shape
    :scrap(reason) => "({reason.name})"
  }

  text = record.fragments.map(fragment => fragment.bytes.utf8_lossy()).join("|")
  "{label} {text.trim_suffix("\n")}"
}

// Returns the records of a log that's made of these writes.
pub fn untangle(writes: [Str], window: Size = 1000, templates: Str = kinds) -> List<Text> {
  var run = Run(templates, window)
  for write in writes { run.feed(write) }
  run.finish()
  run.out.map(describe)
}

// Returns the records that have come out while the log may still grow.
pub fn untangle_so_far(writes: [Str], window: Size, templates: Str = kinds) -> List<Text> {
  var run = Run(templates, window)
  for write in writes { run.feed(write) }
  run.out.map(describe)
}

pub fn is_all_ambiguous(writes: [Str], templates: Str) -> Bool {
  records = untangle(writes, templates: templates)
  not records.is_empty() and records.all(record => record.starts_with("(ambiguous)"))
}

// Leaves out the scraps.
pub fn messages(records: [Text]) -> List<Text> {
  records.filter(record => not record.starts_with("("))
}

pub fn order_of(number: Int) -> Text { (number * 0x9e37_79b1 % (1 << 32)).hex(8) }

pub fn json_line(writer: Int, seq: Int, number: Int) -> Text {
  fields = "\"seq\":{seq},\"order\":\"{order_of(number)}\",\"cents\":{100 + number}"
  "\{\"gw\":\"gw{writer}\",{fields}}\n"
}
