// Fields that look like headers, in small logs. clean.tests and ids.tests have generated ones.
import ./samples { is_all_ambiguous, messages, refund, sealed_pay, untangle }

const fee_by_id = `fee {hex:8} FEE {writer} cents={digits}`
const fee_by_pid = `fee {digits:4} FEE {writer} cents={digits}`
const timed_pay = `pay {digits:4} {writer} #{seq} {digits} {word}`
const pay_via = `pay PAY {writer} #{seq} via={word} cents={digits}`

fn is_believed_whole(lines: [Str], templates: Str) -> Bool {
  untangle(lines, templates: templates).map(record => "{record.replace("|", "")}\n")
    == lines.map(line => "pay {line}")
}

test "an ending isn't guessed because an order or an amount looks like the start of a header" {
  orders: [Str] = [
    "REFUND gw1 #1 order=REFUND gw2 #1 order=0000aaaa cents=100\n",
    "0000bbbbREFUND gw3 #1 order=0000cccc cents=300\n",
    " cents=200\n",
  ]
  expect is_all_ambiguous(orders, "{sealed_pay}\n{refund}\n{fee_by_id}")

  amounts: [Str] = [
    "1001 FEE gw1 cents=1002 FEE gw2 cents=95302\n",
    "374941001 FEE gw1 cents=83\n\n",
  ]
  expect messages(untangle(amounts, templates: fee_by_pid)) == []
}

test "an amount that ends in what could be a time keeps its digits" {
  lines: [Str] = [
    "0930 gw1 #1 125000 EUR\n",
    "0931 gw2 #1 75 EUR\n",
    "0931 gw1 #2 99950 USD\n",
    "0932 gw2 #2 5000 EUR\n",
    "0933 gw1 #3 120 EUR\n",
  ]
  expect is_believed_whole(lines, timed_pay)
}

test "a word that ends in a header stays whole" {
  lines: [Str] = [
    "PAY gw1 #1 via=APPLEPAY cents=5\n",
    "PAY gw2 #1 via=VISA cents=6\n",
    "PAY gw1 #2 via=APPLEPAY cents=7\n",
  ]
  expect is_believed_whole(lines, pay_via)
}

test "a line that looks whole isn't believed if a leftover shows that it may have been torn" {
  expect is_all_ambiguous(["0930 gw1 #1 120931 EUR\n gw2 #1 75 USD\n"], timed_pay)
  expect is_all_ambiguous(["PAY gw1PAY gw2 #1 via=VISA cents=5\n #1 via=CASH cents=6\n"], pay_via)
}

test "a leftover still shows that after many lines, and costs none from before the tear" {
  before = List.filled_by(100, seq => "0929 gw{seq % 2 + 1} #{seq / 2} 7 EUR\n").join("")
  between = List.filled_by(100, seq => "0931 gw1 #{seq + 51} 8 EUR\n").join("")
  writes: [Str] = [before, "0930 gw1 #50 120931 EUR\n", between, " gw2 #50 75 USD\n"]
  found = messages(untangle(writes, 1 << 20, timed_pay))
  expect found.count(message => message.contains("120931")) == 0
  expect found.count(message => message.contains("0929")) == 100
}

test "a leftover also shows a tear where a sealed line or a marked word could hide a header" {
  shop =
    `pay PAY {writer} #{seq} shop={text} cents={digits} len={length} memo={body} end={writer}#{seq}`
  sealed: [Str] = [
    "PAY gw1 #1 shop=Cafe cents=500 PAY gw2 #1 shop=Bar cents=9 len=3 memo=tea end=gw1#1\n",
    "len=4 memo=beer end=gw2#1\n",
  ]
  expect messages(untangle(sealed, templates: shop)) == []

  rates = """
    rate RATE \{word:3}\{cut}
    none RATE \{cut}
    pay PAY \{hex} \{cut}cents=\{digits}\{cut}
    """
  expect messages(untangle(["RATE PAY aaaa \nPAY bbbb cents=1\ncents=2\n"], templates: rates))
    == ["none RATE |"]
}
