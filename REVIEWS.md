# Reviews

## 2027-01-09, at a0c3f4d

I read the code and ran the built program. Over 300,000 generated logs had marked, unmarked and
mixed shapes, memos that quote headers, deaths, junk, small windows, restarts and changes of shapes.
By hand I tried archiving in several ways, a full disk, links, copies, odd names for rotated files,
and 1,500 rotated files (18 s). I didn't try power cuts.

I saw no panic, no byte lost or repeated within one file, and no result that a restart changed.
Where every shape was marked and the writers kept to the marks, the only wrong messages were bug 7's.

Below, the shapes are example/shapes unless others are given, the log is `logs/log`, and "a run" is
`untangle --shapes shapes --out out --once logs log`.

### Bugs, worst first

**1. A word is cut out of a memo in a clean log.** The shape is README.md's `loose`,
`pay PAY {word} cents={digits} memo={text}`. The whole log is one untorn line:

    PAY gw1 cents=500 memo=do not PAY #4411

- Right: that line, or scraps. NOTES.md's question 2 says that a line that looks whole is never cut
  up, and README.md says only that the message with such a memo may be lost.
- Seen: a run gives the message `PAY gw1 cents=500 memo=do not #4411`, which nobody wrote. `PAY `
  later becomes an `unfinished` scrap. `memo=please PAY $5 more` loses its `PAY ` too, while
  `memo=PAY the rent` is `ambiguous`.

**2. A dated copy of the log makes its refunds come out twice.** Write
`REFUND gw1 #1 order=0000cafe cents=1`, and run. Then `cp logs/log logs/log.20270109`, add refund #2,
and run. Then `mv logs/log logs/log.1`, write refund #3 to a new log, and run with `--finish`.

- Right: each refund once (rule 6). NOTES.md says that a copy of the live file's start waits for the
  next rotation, and that such bytes come out again as `late`, "but never as messages".
- Seen: messages.jsonl has #1, #2, #1, #3, with exit 0 and nothing on standard error. A running
  follower does the same. So does a first run in a folder that has such a copy, which gives #1, #1,
  #2. With the copy as `log.1` and a dated rotation, the copy is rightly `late`.

**3. An ending is guessed if some shape's header begins with a field such as an id or a pid.** Add
the shape `fee {hex:8} FEE {writer} cents={digits}`, which no line uses. All these cuts are between
fields:

    REFUND gw1 #1 order=REFUND gw2 #1 order=0000aaaa cents=100
    0000bbbbREFUND gw3 #1 order=0000cccc cents=300
     cents=200

- Right: gw1 and gw2 both stopped after `order=`, so either could have either order and amount. Rule
  3 lets neither out, and without the `fee` shape, all of this is `ambiguous`.
- Seen: `REFUND gw2 #1 order=0000aaaa cents=100` and gw3's line come out as messages, with `--finish`
  or once the window has passed.
- It also happens with the one shape `fee {digits:4} FEE {writer} cents={digits}`. The log
  `1001 FEE gw1 cents=1002 FEE gw2 cents=95302\n374941001 FEE gw1 cents=83\n\n` gives gw2 the 95302,
  which fits gw1 as well. Sets of shapes with such headers gave a wrong message in up to 1 in 200
  short, heavily torn logs. Sets like the example's, with or without times and dates, gave none.
- Two other kinds of shape gave wrong messages from cuts between fields, more seldom. With
  `blob BLOB {length} {body}`, three writers of `7 card 42`, `7 card 42` and `5 lunch` can leave
  `BLOB BLOB BLOB 7 5 lunch7 card 42\ncard 42\n\n`, which gives `BLOB 7 5 lunch`. With
  `p [{digits}] pid={writer} v={digits}` and README.md's `timed`, the log
  `[11:10:08 [224] pid=w1 v=56780\n17:36:28 [3] #6 cents=67\n] #104 cents=5\n` gives writer 3 the 67,
  which fits writer 2 as well.

**4. A message is joined across an unread file, in silence.** Write
`REFUND gw1 #1 order=0000aaaa ` with no newline, and run. Rename the log to `log.2027-01-08T10`.
Write this to `log.2027-01-08T11`, with no newline at its end, then `cents=999\n` to a new `log`, and
run with `--finish`:

    cents=100
    REFUND gw2 #1 order=0000bbbb cents=5
    REFUND gw2 #2 order=0000cccc 

- Right: README.md's "Missing files" says that if the file being read is given an unrelated name
  while the follower is down, "it reports that one, and joins nothing".
- Seen: `REFUND gw1 #1 order=0000aaaa cents=999`, where gw1 wrote 100. gw2's refunds are in no output
  file, and neither standard error nor files.jsonl has a report. Monthly names, such as
  `log.2026-12`, are skipped in silence too.

**5. If the output fills the disk, archiving it doesn't get the follower going again.** I held the
output folder to 3,000,000 bytes, by a tracer that fails writes beyond that with ENOSPC and counts
each inode once. Add 1,000 refunds and run, 18 times, and then 4,000. That run rightly exits with 1:
`"out/messages.jsonl": the disk is full`. Copy messages.jsonl to another disk and remove it, under
`flock`, and run again.

- Right: it begins a new file and goes on, as the ticket says. README.md says that the space is only
  held "until it's started again".
- Seen: each of three more runs exits with 1: `"out/checkpoint": the disk is full`. The hidden
  `.messages.jsonl.writing` still holds the 2.2 MB that was archived, and nothing points to it. It
  goes on once that's removed by hand.

**6. The live file's lines all become `late` if the log is a link that's moved a moment late.**
`logs/log` is a symbolic link to `log.20270108`, which has a refund. Run. Write a refund to
`log.20270109`, and run. Point the link at that file, add two more refunds, and run.

- Right: at least those two are messages. README.md has `late` for a rotated file that the follower
  has gone past, and this is the live one, with the newest date.
- Seen: all three are `late` scraps, with exit 0 and nothing on standard error. A running follower
  does the same. All is well if the link is moved before the new file has bytes.

**7. A `--finish` in the middle of a header lets a marked memo forge a refund.** The shapes are
`note NOTE {writer} memo={text}{cut}` and `refund REFUND {writer} #{seq} cents={digits}{cut}`. Write
`REFUND gw1 #1 cents=51NO`, and run with `--finish`. Add `TE gw2 memo=REFUND gw9 #1 cents=999\n\n`,
and run with `--finish` again. It takes a read that ends inside one write, so it should be rare.

- Right: no message from gw9, by rule 12. One run over the whole log calls it `ambiguous`.
- Seen: `REFUND gw9 #1 cents=999` comes out as a message.

### Gaps for the owner to decide

I saw each of these. README.md or NOTES.md names the first five.

- **A memo can set another refund's amount** (question 11). With the shape
  `tip TIP {writer} #{seq} len={length} memo={body}`, the line
  `REFUND gw2 #1 order=0000beef TIP gw1 #1 len=26 memo=REFUND gw9 #1 cents=999999` gives gw2 999999.
- **A memo in a torn line can forge a whole refund,** if its shape has no marks. With that shape, a
  tip that's interrupted just before `memo=REFUND gw9 #1 order=0000dead cents=999999` gives that
  refund. Anyone who can choose a memo can keep trying until a line is torn.
- **Two writers that stop inside the same word swap amounts** (question 1), as in
  `REFUND gw1 #1 order=0000aaaa ceREFUND gw2 #1 order=0000bbbb cents=100\nnts=200\n`.
- **`--finish` believes a line that's in doubt** (question 12, accepted).
  `REFUND gw1 #1 order=0000aaaa REFUND gw2 #1 order=0000bbbb cents=100\n` gives gw2 the 100.
- **A batch can be in two files** (question 6). I killed it while it synced a file's first batch,
  then copied the file and emptied it. The next run wrote the refund again, and said nothing.
- **README.md's archiving loop destroys the archive if it runs twice in one second,** as from a
  doubled cron entry. The second time, `flock` creates an empty messages.jsonl, and `mv` puts that
  over the file that was just archived.
- An old `log-20250101.gz` beside numbered rotations is reported as missing at every rotation, and
  the messages that are open then are lost.
- SIGTERM doesn't stop a follower while it waits for the archiver's `flock`.
