// Writers that stop in or just after their headers.
import ./samples { is_all_ambiguous, timed, untangle }

test "times aren't guessed when two writers stop after them" {
  writes: [Str] = ["23:59:59 ", "00:00:00 ", "[gw1] #42 cents=99\n", "[gw2] #8 cents=5000\n"]
  expect is_all_ambiguous(writes, timed)
}

test "times aren't guessed when the writers' names come straight after them" {
  writes: [Str] = ["23:59:59 ", "00:00:00 ", "gw1 #42 cents=99\n", "gw2 #8 cents=5000\n"]
  expect is_all_ambiguous(writes, timed.replace("[", "").replace("]", ""))
}

test "it makes no difference who gets which of two times that are the same" {
  writes: [Str] = ["12:00:00 ", "12:00:00 ", "[gw1] #42 cents=99\n", "[gw2] #8 cents=5000\n"]
  expect untangle(writes, templates: timed)
    == ["t 12:00:00 [gw1] #42 cents=99", "t 12:00:00 |[gw2] #8 cents=5000"]
}

test "it makes no difference who gets which of two headers that have no fields" {
  expect untangle(["BARE ", "BARE ", "a n=1\n", "b n=2\n"])
    == ["bare BARE a n=1", "bare BARE |b n=2"]
}

test "beginnings that are the same bytes are all repaired, wherever they wait" {
  other = "PAY c #1 cents=1 end=1\n"
  expect untangle(["BARE ", "BARE ", other, "a n=1\n", "b n=2\n"])[1..]
    == ["bare BARE |a n=1", "bare BARE |b n=2"]
}

test "a message's kind isn't guessed when two writers stop after different headers" {
  templates = "pay PAY \{writer} n=\{digits}\nrefund REFUND \{writer} n=\{digits}"
  expect is_all_ambiguous(["PAY ", "REFUND ", "a n=1\n", "b n=2\n"], templates)
}

test "a line with another time is doubted, and an earlier one with the same time isn't" {
  same = "12:00:00 [gw2] #1 cents=1\n"
  records = untangle(
    ["12:00:00 ", same, "12:00:01 [gw2] #2 cents=2\n", "[gw1] #7 cents=3\n"],
    templates: timed,
  )
  expect records.filter(record => not record.starts_with("(ambiguous)")) == ["t {same.trim()}"]
}

test "times aren't guessed when three writers stop after them" {
  times = "23:59:58 23:59:59 00:00:00 "
  expect is_all_ambiguous(
    [times, "[a] #1 cents=1\n", "[b] #1 cents=2\n", "[c] #1 cents=3\n"],
    timed,
  )
}

test "a time that lands inside another message begins one of its own" {
  writes: [Str] = ["23:59:59 [a] #1 ", "00:00:00 ", "cents=1\n", "[b] #1 cents=2\n"]
  expect untangle(writes, templates: timed)
    == ["t 23:59:59 [a] #1 |cents=1", "t 00:00:00 |[b] #1 cents=2"]
}

test "a time at the end of a torn memo is part of the memo" {
  writes: [Str] = ["23:59:59 [a] #1 ce", "00:00:00 [b] #1 cents=2 tip\n", "nts=1 due 12:00:00\n"]
  expect untangle(writes, templates: timed + ` {text}`).last()
    == "t 23:59:59 [a] #1 ce|nts=1 due 12:00:00"
}
