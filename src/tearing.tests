// Writers that buffer their output, and cuts that only seem to be inside fields.
import ./samples { json_line, json_memo, json_refund, messages, untangle }

fn memo_line(writer: Int, seq: Int, number: Int) -> Text {
  memo = ["two teas", "rent", "invoice 4411", "card 4242", "taxi"][number % 5]
  fields = "\"seq\":{seq},\"cents\":{100 + (number + seq * 36) % 9000},\"memo\":\"{memo}\""
  "\{\"gw\":\"gw{writer}\",{fields}}\n"
}

// Writers that have 500 messages each, and take turns at 4,096 bytes a time.
fn buffered_log(writers: Size, line: fn(Int, Int, Int) -> Text) -> Text {
  outputs = List.filled_by(
    writers,
    at => List.filled_by(500, index => line(at + 1, index + 1, at * 500 + index + 1)).join(""),
  )

  var log = ""
  for from in 0..outputs.sum(output => output.size) by 4096 {
    for output in outputs {
      if from < output.size { log.add(output[from..].first_bytes(4096)) }
    }
  }

  log
}

test "four writers that buffer JSON with memos keep their whole lines" {
  set_time_limit(120s)
  expect messages(untangle([buffered_log(4, memo_line)], 1 << 20, json_memo)).size >= 1700
}

test "eight writers that buffer JSON refunds keep their whole lines" {
  set_time_limit(120s)
  expect messages(untangle([buffered_log(8, json_line)], 1 << 20, json_refund)).size >= 3600
}

test "a name that's written by itself doesn't pass for half a word" {
  writes: [Str] = [
    `{"gw":"`,
    `{"gw":"b","seq":1,"order":"`,
    "a",
    `","seq":7,"order":"0000cafe",`,
    `0000beef",`,
    `"cents":1}`,
    "\n",
    `"cents":2}`,
    "\n",
  ]
  line = json_line(3, 1, 1)
  log = writes[..3].join("") + line + writes[3..].join("")
  expect not messages(untangle([log], templates: json_refund)).any(record => record.has('|'))
}

test "a number that's written by itself, just after an order, doesn't pass for a cut in the order" {
  writes: [Str] = [
    `{"gw":"gw0","seq":109,"order":"fc138475","cents":`,
    `{"gw":"gw1","seq":13,"order":"be9ceb3c`,
    "7117",
    `","cents":21440}` + "\n",
    `{"gw":"gw2","seq":10,"order":"8981ff46",`,
    `{"gw":"gw3","seq":69,"order":"22d0b04f",`,
    `"cents":28795}` + "\n",
    `"cents":59494}` + "\n",
    "}\n",
  ]
  records = messages(untangle(writes, templates: json_refund))
  expect not records.any(record => record.contains("gw2") or record.contains("gw3"))
}
