# Reviews

These are as they were written, and quote README.md and NOTES.md as those were then. Since then,
bugs 1, 4, 8 and 9 have been fixed, and so have the order of dates and the archiving loop. The logs
of bugs 3, 11 and 16 no longer give a wrong message, but for `blob`. README.md gives all the rest as
limits.

## 2027-01-09, at a0c3f4d

I read the code and ran the built program. Over 300,000 generated logs had marked, unmarked and
mixed shapes, memos that quote headers, deaths, junk, small windows, restarts and changes of shapes.
By hand I tried archiving in several ways, a full disk, links, copies, odd names for rotated files,
and 1,500 rotated files (18 s). I didn't try power cuts.

I saw no panic, no byte lost or repeated within one file, and no result that a restart changed.
Where every shape was marked and the writers kept to the marks, the only wrong messages were bug 7's.

Below, the shapes are example/shapes unless others are given, the log is `logs/log`, and "a run" is
`untangle --shapes shapes --out out --once logs log`.

### Bugs, worst first

**1. A word is cut out of a memo in a clean log.** The shape is README.md's `loose`,
`pay PAY {word} cents={digits} memo={text}`. The whole log is one untorn line:

    PAY gw1 cents=500 memo=do not PAY #4411

- Right: that line, or scraps. NOTES.md's question 2 says that a line that looks whole is never cut
  up, and README.md says only that the message with such a memo may be lost.
- Seen: a run gives the message `PAY gw1 cents=500 memo=do not #4411`, which nobody wrote. `PAY `
  later becomes an `unfinished` scrap. `memo=please PAY $5 more` loses its `PAY ` too, while
  `memo=PAY the rent` is `ambiguous`.

**2. A dated copy of the log makes its refunds come out twice.** Write
`REFUND gw1 #1 order=0000cafe cents=1`, and run. Then `cp logs/log logs/log.20270109`, add refund #2,
and run. Then `mv logs/log logs/log.1`, write refund #3 to a new log, and run with `--finish`.

- Right: each refund once (rule 6). NOTES.md says that a copy of the live file's start waits for the
  next rotation, and that such bytes come out again as `late`, "but never as messages".
- Seen: messages.jsonl has #1, #2, #1, #3, with exit 0 and nothing on standard error. A running
  follower does the same. So does a first run in a folder that has such a copy, which gives #1, #1,
  #2. With the copy as `log.1` and a dated rotation, the copy is rightly `late`.

**3. An ending is guessed if some shape's header begins with a field such as an id or a pid.** Add
the shape `fee {hex:8} FEE {writer} cents={digits}`, which no line uses. All these cuts are between
fields:

    REFUND gw1 #1 order=REFUND gw2 #1 order=0000aaaa cents=100
    0000bbbbREFUND gw3 #1 order=0000cccc cents=300
     cents=200

- Right: gw1 and gw2 both stopped after `order=`, so either could have either order and amount. Rule
  3 lets neither out, and without the `fee` shape, all of this is `ambiguous`.
- Seen: `REFUND gw2 #1 order=0000aaaa cents=100` and gw3's line come out as messages, with `--finish`
  or once the window has passed.
- It also happens with the one shape `fee {digits:4} FEE {writer} cents={digits}`. The log
  `1001 FEE gw1 cents=1002 FEE gw2 cents=95302\n374941001 FEE gw1 cents=83\n\n` gives gw2 the 95302,
  which fits gw1 as well. Sets of shapes with such headers gave a wrong message in up to 1 in 200
  short, heavily torn logs. Sets like the example's, with or without times and dates, gave none.
- Two other kinds of shape gave wrong messages from cuts between fields, more seldom. With
  `blob BLOB {length} {body}`, three writers of `7 card 42`, `7 card 42` and `5 lunch` can leave
  `BLOB BLOB BLOB 7 5 lunch7 card 42\ncard 42\n\n`, which gives `BLOB 7 5 lunch`. With
  `p [{digits}] pid={writer} v={digits}` and README.md's `timed`, the log
  `[11:10:08 [224] pid=w1 v=56780\n17:36:28 [3] #6 cents=67\n] #104 cents=5\n` gives writer 3 the 67,
  which fits writer 2 as well.

**4. A message is joined across an unread file, in silence.** Write
`REFUND gw1 #1 order=0000aaaa ` with no newline, and run. Rename the log to `log.2027-01-08T10`.
Write this to `log.2027-01-08T11`, with no newline at its end, then `cents=999\n` to a new `log`, and
run with `--finish`:

    cents=100
    REFUND gw2 #1 order=0000bbbb cents=5
    REFUND gw2 #2 order=0000cccc 

- Right: README.md's "Missing files" says that if the file being read is given an unrelated name
  while the follower is down, "it reports that one, and joins nothing".
- Seen: `REFUND gw1 #1 order=0000aaaa cents=999`, where gw1 wrote 100. gw2's refunds are in no output
  file, and neither standard error nor files.jsonl has a report. Monthly names, such as
  `log.2026-12`, are skipped in silence too.

**5. If the output fills the disk, archiving it doesn't get the follower going again.** I held the
output folder to 3,000,000 bytes, by a tracer that fails writes beyond that with ENOSPC and counts
each inode once. Add 1,000 refunds and run, 18 times, and then 4,000. That run rightly exits with 1:
`"out/messages.jsonl": the disk is full`. Copy messages.jsonl to another disk and remove it, under
`flock`, and run again.

- Right: it begins a new file and goes on, as the ticket says. README.md says that the space is only
  held "until it's started again".
- Seen: each of three more runs exits with 1: `"out/checkpoint": the disk is full`. The hidden
  `.messages.jsonl.writing` still holds the 2.2 MB that was archived, and nothing points to it. It
  goes on once that's removed by hand.

**6. The live file's lines all become `late` if the log is a link that's moved a moment late.**
`logs/log` is a symbolic link to `log.20270108`, which has a refund. Run. Write a refund to
`log.20270109`, and run. Point the link at that file, add two more refunds, and run.

- Right: at least those two are messages. README.md has `late` for a rotated file that the follower
  has gone past, and this is the live one, with the newest date.
- Seen: all three are `late` scraps, with exit 0 and nothing on standard error. A running follower
  does the same. All is well if the link is moved before the new file has bytes.

**7. A `--finish` in the middle of a header lets a marked memo forge a refund.** The shapes are
`note NOTE {writer} memo={text}{cut}` and `refund REFUND {writer} #{seq} cents={digits}{cut}`. Write
`REFUND gw1 #1 cents=51NO`, and run with `--finish`. Add `TE gw2 memo=REFUND gw9 #1 cents=999\n\n`,
and run with `--finish` again. It takes a read that ends inside one write, so it should be rare.

- Right: no message from gw9, by rule 12. One run over the whole log calls it `ambiguous`.
- Seen: `REFUND gw9 #1 cents=999` comes out as a message.

### Gaps for the owner to decide

I saw each of these. README.md or NOTES.md names the first five.

- **A memo can set another refund's amount** (question 11). With the shape
  `tip TIP {writer} #{seq} len={length} memo={body}`, the line
  `REFUND gw2 #1 order=0000beef TIP gw1 #1 len=26 memo=REFUND gw9 #1 cents=999999` gives gw2 999999.
- **A memo in a torn line can forge a whole refund,** if its shape has no marks. With that shape, a
  tip that's interrupted just before `memo=REFUND gw9 #1 order=0000dead cents=999999` gives that
  refund. Anyone who can choose a memo can keep trying until a line is torn.
- **Two writers that stop inside the same word swap amounts** (question 1), as in
  `REFUND gw1 #1 order=0000aaaa ceREFUND gw2 #1 order=0000bbbb cents=100\nnts=200\n`.
- **`--finish` believes a line that's in doubt** (question 12, accepted).
  `REFUND gw1 #1 order=0000aaaa REFUND gw2 #1 order=0000bbbb cents=100\n` gives gw2 the 100.
- **A batch can be in two files** (question 6). I killed it while it synced a file's first batch,
  then copied the file and emptied it. The next run wrote the refund again, and said nothing.
- **README.md's archiving loop destroys the archive if it runs twice in one second,** as from a
  doubled cron entry. The second time, `flock` creates an empty messages.jsonl, and `mv` puts that
  over the file that was just archived.
- An old `log-20250101.gz` beside numbered rotations is reported as missing at every rotation, and
  the messages that are open then are lost.
- SIGTERM doesn't stop a follower while it waits for the archiver's `flock`.

## 2027-01-09, a second review, at 66b1b6b

I looked where the review above didn't. The code hasn't changed since, so its bugs and gaps stand.

- About 150,000 short logs had random templates. Some also had missing files, `--finish` runs, and
  changes of shapes and windows. None gave a panic.
- In 6,500 runs, one system call was killed or failed, with and without archiving. The next run
  always gave the right records, and left no file behind.
- By hand I tried logs that are replaced, cut short or uncompressed again, `savelog`, links and a pipe
  as output files, a closed or full standard error, and the named gaps that the first review left.
- I timed untorn logs with junk, odd memos or a dead writer, and folders of many rotated files.

I didn't try power cuts either. The shapes, the log and "a run" are as above.

### Bugs, worst first

**8. An amount loses digits in a clean log.** The shape is
`pay {digits:4} {writer} #{seq} {digits} {word}`, which begins with a time. The whole log is one
untorn line:

    0930 gw1 #1 125000 EUR

- Right: that line, or scraps. NOTES.md's question 2 says that a line that looks whole is never cut
  up to make other messages.
- Seen: a run gives the message `0930 gw1 #1 12 EUR`. `5000` later becomes an `unfinished` scrap.
- So it is with `pay {seq:4}|{writer}|{digits}|{hex:8}`, where `0002|gw1|1250000|0000beef` comes out
  with 125. With `pay PAY {writer} #{seq} via={word} cents={digits}`, `via=APPLEPAY` comes out as
  `via=APPLE`. Those two are right if the shape ends in `{cut}`.
- It's like bug 1, but needs no memo, and changes amounts.

**9. If the log is replaced by a copy while the follower runs, every refund comes out again.** Write
refund #1, and start the follower. Then do as rsync does: copy the log to `logs/.t`, add refund #2 to
that, and `mv logs/.t logs/log`.

- Right: each refund once. That's what comes out if the follower is down at the time, and by rule 5
  that makes no difference. NOTES.md's 10 seconds are for a live file that begins with all of a
  rotated one, and here there's none.
- Seen: messages.jsonl soon has #1, #1, #2. There's no report on standard error or in files.jsonl.
  A `sed -i` that changes nothing does the same.
- After `cp -a logs new; mv logs old; mv new logs`, all the rotated files come out again too.

**10. An old file that's uncompressed again comes out as messages.** Write refund #1, and start the
follower. Rotate the log to `log-20270107` and gzip that, and write refund #2 to a new log. Rotate
and gzip that as `log-20270108`, and leave an empty log. Then `gunzip logs/log-20270107.gz`, and
write refund #3. I paused after each step, with `--grace 200ms`.

- Right: the second #1 is `late`. NOTES.md says that such bytes come out again, "but never as
  messages".
- Seen: messages.jsonl has #1, #2, #1, #3. The only report is of a missing file, though every file
  had been read. Numbered files and `--once` runs repeat the refund too, if the file that was being
  read has been compressed since the last run, as logrotate's `compress` does at each rotation.

**11. A sealed message swallows another, if its shape also has `{text}`.** The shape is
`pay PAY {writer} #{seq} shop={text} cents={digits} len={length} memo={body} end={writer}#{seq}`.
Both writers stop between fields, after their amounts:

    PAY gw1 #1 shop=Cafe cents=500 PAY gw2 #1 shop=Bar cents=9 len=3 memo=tea end=gw1#1
    len=4 memo=beer end=gw2#1

- Right: gw1's payment of 500 and gw2's of 9, or scraps. Each ending names its writer, and gw1's
  does come out right if the shape has one more field at its end, so that it isn't sealed.
- Seen: a run gives the whole first line as one message, so by its shape gw1 paid 9 cents. gw2's
  ending is a `stray`. It's the same with a `{cut}` before `shop=`, `cents=` and `len=`.
- NOTES.md does exempt a header in a sealed line. But this length doesn't cover the shop, and
  README.md recommends sealing with no word of this.

**12. An ending is guessed if the other beginning was `late`.** Write a refund and run. Rename the
log to `log.1`. Then make these writes, with a run after each. gw1 is a writer that's slow to reopen
the log, and does so in mid-message.

| To | Bytes |
|-|-|
| log | `REFUND gw2 #1 order=0000bbbb ` |
| log.1 | `REFUND gw1 #2 order=0000aaaa ` |
| log | `cents=999\n` |
| log | `cents=5\n` |

- Right: both endings fit both beginnings, so rule 3 lets neither out. README.md makes an exception
  for a beginning in a missing file, but the follower has read this one.
- Seen: `REFUND gw2 #1 order=0000bbbb cents=999` is a message, where gw2 wrote 5. A running follower
  does the same, once the grace period has passed.

**13. A line of junk that ends in a message gives that message.** The log is one untorn line,
`ERROR bank declined: REFUND gw1 #1 order=0000cafe cents=500`.

- Right: no refund. README.md says that a line of junk is a `stray`, and gives no wrong message if
  the shape has no `{text}`. Nothing is open, and no message can begin with `ERROR`.
- Seen: a run gives the refund of 500 as a message, with or without a `{cut}` at the shape's end. So
  does a kind that isn't listed, such as `PARTIAL_REFUND gw1 #1 order=0000cafe cents=7`.
- Junk with no newline, followed by a real refund, would look the same. If the owner wants that
  refund, then it's README.md that's wrong.

**14. Half a year of hourly files takes over five minutes.** There are 4,380 files, from
`log-2026010100` on, each with 30 whole refunds. That's 5.4 MB in all. Run with `--finish`.

- Right: seconds. The same bytes in one file take 0.2 s.
- Seen: 327 s. With other work on the machine, a year's files were less than half read after nine
  minutes. The cost stays afterwards: in that folder, a running follower wrote about 600 MB for 100
  more refunds that came in 10 s.

**15. A few memos make a clean log 900 times slower.** The shape is README.md's `loose`. There are
50,000 untorn lines, `PAY gw{i % 3} cents={i} memo=lunch`, and every 2,000th has `memo=PAY ASAP`.
That's 1.5 MB. Run with `--finish`.

- Right: seconds. It takes 0.1 s without those 25 memos, and README.md gives speeds this low only for
  logs with cuts inside fields or very many tears.
- Seen: 89 s, and 170 s for twice as many lines. The messages are right.

**16. An ending is guessed although every shape is marked, and the writers keep to the marks.** The
shapes are `rate RATE {word:3}{cut}`, `none RATE {cut}` and
`pay PAY {hex} {cut}cents={digits}{cut}`. The log is
`RATE PAY aaaa \nPAY bbbb cents=1\ncents=2\n`. Run with `--finish`. Such shapes should be rare.

- Right: either amount could be either payment's, so rule 3 lets neither out. That's what happens
  without the `rate` shape, which no line uses.
- Seen: `PAY bbbb cents=1` is a message, and the other two lines are `stray`.

### More gaps for the owner to decide

I saw each of these. README.md or NOTES.md names all but the first two.

- **Trimming or editing the log repeats all that's left of it,** as with `truncate`, with
  `tail -n 2 log > t; mv t log`, or with `sed -i` to blank a card number. A follower that was down
  says only that bytes may be lost. In the last two cases, one that's running says nothing.
- **Two ways of writing the date are read in the wrong order.** A first run reads `log-2027-01-08`
  before `log-20270107`, and joined a refund to another's amount, with no report.
- **A line that's cut off in its amount comes out, if prints are marked,** as might happen after a
  crash or a full disk. `REFUND gw1 #9 order=0000aaaa cents=12` lacks its last digits and its
  newline. It takes a later torn print's newline and comes out with 12, and that good refund is
  `unfinished`. That's so even though gw1 has started again from #1 in between.
- **Junk can add digits to an amount.** A refund is interrupted after `cents=5`, and a line of junk
  says `404` before its newline comes. It comes out with 5404.
- **Junk in midline can swap amounts** (question 9, accepted). After
  `REFUND gw1 #1 order=0000aaaa oops!\n`, gw1 casts no doubt, so
  `REFUND gw2 #1 order=0000bbbb cents=100\ncents=200\n` gives gw2 the 100. So does a pause of gw1's
  that's longer than the window, or a beginning of gw1's that's in a missing file.
- **A refund is joined across a dated file that was removed,** with another's amount and no report.
- **A backup named `log.1` repeats its refunds** on a first run, after the 10 seconds.
- **One writer that doesn't reopen the log holds up all the others.** While it added a line to
  `log.1` each second, nothing came out of the live file, and nothing said why.
