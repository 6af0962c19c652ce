# Notes

## Open questions
SPEC.md is a brief, so these are my decisions. The owner has accepted 6 to 10 and 12 to 16.

1. **What does "equally well" mean?** With enough unseen interruptions, any byte could belong to any
   open message, and nothing could be repaired. I compare whole readings of the log, by all their
   unmarked seams and by only those inside fields. A reading that's best by either can cast doubt.
   So a true reading that needs more seams inside fields can lose, and README.md says how often.
   **Two writers that both stop after `ce` get each other's `nts=`,** if the first one's ending
   makes the second's line look whole. Doubting that would cost writers that buffer their whole
   lines.
2. **Is a line that looks whole believed?** It's doubted if it could trade its last fields with an
   open message, and a leftover fragment or that message's writer shows that it may have. If the
   open message is never continued, the line is believed. Otherwise one crash would spoil every
   line after it. A line that looks whole is never cut up to make other messages, but see 17.
3. **Is a cut in a header that has no fields between fields?** I apply the same rule there, so two
   different headers put each other's endings in doubt, and one that stands alone makes later lines
   wait. Two that are the same both come out, unless the rest could be shared out in another way
   too, as with `LOG {writer} {text}`. Rule 3 wins there.
4. **How far does a leftover cast doubt on lines whose fields look like headers?** Each line in the
   window may hide a beginning, and doubting them all would let one tear cost the whole window. So
   it reaches back to where the hidden writer can have begun, as README.md says. If the leftover
   names no writer, that's a guess, so **a torn line from further back can be believed.**
5. **What does a shape look like?** One template for each kind of message, in a file. A message is
   one line, and begins with a header of fixed width. Each writer has its own sequence numbers.
6. **What if it can't be known how much of a batch went with a file that was taken?** That's so if
   the follower was stopped in the middle of a write, and the file was then emptied in place, or
   taken on a disk that has no hard links. Going on would lose or repeat records, so rule 6 wins,
   and it's refused until the file is put back or the owner asks for the batch again. If it was the
   file's first batch, or an earlier release was writing it, nothing shows that the write had begun.
   So it goes on, and **that batch can be in both files.** Nor can it know what a copy has, so
   **a file that's copied from under a running follower needs `flock`,** as README.md shows.
7. **How soon should it start again if it gave up and a writer is dead?** A dead writer can't be
   told from a paused one until the window has passed, and starting sooner would break rule 3. So it
   starts again in hindsight, from where the live writers had finished. Those lines come out late.
8. **Is a dead writer's message open?** Yes, for a window. So one cut inside a field in that time
   makes cuts beside punctuation unsafe for the rest of it.
9. **Should a line with a header and no shape count as an open message?** It may be a beginning that
   junk landed on. Today it doesn't put whole lines in doubt, or each message of an unlisted kind
   would hold up the log for a window. So **rule 3 can break when junk lands in midline.** README.md
   says how often.
10. **May a writer's numbers jump?** The spec has them as evidence, so a reading with a jump isn't
    as good as one without. If the message that jumps is torn, and can be read without the jump, **a
    wrong one can come out.** Ignoring the numbers would stop that, and would also lose the repairs
    that they make. A message whose shape has no `{seq}` isn't expected to use up a number.
11. Settled by the owner: a memo is kept out of other messages too. See rule 9.
12. **What should `--finish` do with a line that's already in doubt?** It has to let every byte out,
    and can't tell a paused writer from a dead one, so rules 3 and 8 clash. It believes the line, as
    it always has, or one crash would cost a window of whole lines. So **rule 3 can break if an open
    message's ending landed in another before the `--finish`.** The same goes for a waiting message
    whose shape is taken away. For other changes and for gaps, such messages go on waiting. After a
    `too_tangled` stretch, a torn message can also be wrong in this way, though very seldom.
13. **What if marked texts can be told apart in two ways?** With headers `PAY ` and `REPAY `, and a
    shape that ends in a word, `A xREPAY 1` may be `A x` and `REPAY 1`, or `A xRE` and `PAY 1`.
    Rules 3 and 11 clash there, and rule 3 wins: both are `ambiguous`.
14. **When could a header be in a memo?** Only if the message can go on from there to its first
    mark. If the line ends first, the mark was wrong, so the beginning is `off_mark` and the header
    begins a message. So **with a wrong mark, a memo can still forge one.**
15. **May a memo that comes after a mark end at a header?** Not if the line has a shape when it's
    taken whole. The message is `ambiguous` then, though it seems to lack only its newline.
    Otherwise a memo in an untorn line could supply the fields after it, against rule 9.
16. **Should a newline that an unmarked message could have go to a marked one?** The owner's rule
    leaves that out, so it goes to neither. A print that's interrupted by an unmarked whole line
    therefore costs both, unless that shape is marked too. If other prints are waiting, the one
    that's lost may be a later one, and be `unfinished`.
17. **May a line be cut short at a header in its memo?** The owner says never, but an earlier case
    repairs `PAY gw1 #2 cents=6 memo=` and `rent` around a whole message, and that line has a shape
    too. So it's only done if all from the header on is a whole message, and the ending is in a line
    that has no shape. That can't happen in a clean log.
18. **Is rule 3 kept if the true reading needs more seams?** Not always, by question 1. With headers
    that look like fields, two coincidences can cancel out, and **a wrong message can come out.**
    README.md says how often. Nor can it be kept where a tear leaves only lines that have a shape,
    as `PAY a` before `REFUND b #7 cents=9` does with `PAY {writer} {text}`. Rule 16 wins there.

## Rules that must always hold
README.md lists the known exceptions under "Limits", as the owner has asked. They are to rules 3, 5,
6 and 12.

1. Every byte of the log comes out exactly once, in a message or in a scrap.
2. The offsets beside a message or a scrap lead to exactly its bytes in the log.
3. Where writers are cut off between fields, a fragment that fits two open messages equally well is
   never guessed into either, whatever separates the fields, and even if a header begins with an id
   or a pid. That holds even if the shapes or the window were changed in between, a file went missing
   or a run had `--finish`, but for questions 12 and 18. A newline is the exception, if all that it
   could end are marked and can lack nothing else.
4. Every message that comes out has one of the given shapes.
5. The results don't depend on how the reads were split, or on when the follower was restarted.
6. A rotation, a kill or a power cut loses nothing and repeats nothing.
7. The log is never changed.
8. A beginning that's never continued costs its own message and the torn ones that could be mistaken
   for it, and not the whole lines after it. README.md says when a death can go unnoticed. A line
   that passes for the dead writer's memo is lost too, by rule 9.
9. Nothing that's written in the free text of an untorn line comes out as a message of its own, or
   as part of another.
10. No message of a marked shape is ever joined anywhere but at its marks.
11. If every shape is marked only at its end and has no `{text}`, and the writers keep to that,
    every message comes out as it was written, however many writers and tears there are, unless it
    gets no newline within the window. Question 13 has the one exception.
12. Where no mark comes before a marked shape's memo, a header that could be in that memo begins no
    message, even in a torn line.
13. If messages.jsonl or scraps.jsonl has had lines and is missing or empty, a new one begins with
    the next record, and that's a whole one. Rules 1 and 6 hold for the old and new files together.
    Question 6 has the exceptions.
14. An output file that something else has added to, or has cut short but not emptied, is refused
    and left as it is. So is a files.jsonl that has had lines and is missing or empty.
15. Putting a copy in a log file's place loses nothing and repeats nothing, whether the follower is
    running or not. README.md says what counts as a copy.
16. If no line of the log is torn, and each has a shape, every message is one of those lines. Each
    is believed, unless its free text has a header.

## Other rules
- Records come out when they become certain, which isn't always in the log's order. A whole line
  waits while an open message could have a claim on it. In a quiet log that lasts until more is
  written, or until a run with `--finish`.
- A dead writer's own bytes are `unfinished`, or `ambiguous` or `too_tangled` if tears followed.
- If a writer restarts its numbers, its open message is taken for dead before an older one is.
- After it has given up and started again, a fragment that fits a beginning from before goes into no
  message, unless the log is being cut inside fields.
- A header in midline is an interruption, unless it's in a line that's whole and sealed, or has a
  shape by which it isn't in free text, or an open message's next field could be it, or a
  marked message runs through it to its first mark. So text that quotes a header usually makes
  scraps. A sealed line that ends in another whole message is `ambiguous`, unless its marks show
  that it can't have stopped there.
- A marked message has waited for its newline since its text ended. One that's in doubt, or was
  given up, takes no newline from the others. A newline that's left over is `ambiguous` if it may be
  a doubtful message's, and otherwise a `stray`.
- If a memo before the first mark may or may not have ended at a header, all that it could reach to
  is `ambiguous`, and so is any message with a fragment there. While another message is open, that's
  also so if it may have ended earlier.
- A marked message that's cut short by `--finish`, a gap or the window is `unfinished`, and not
  `off_mark`. Junk that lands straight after its text makes a `stray` of both.
- A shapes file is refused if a mark has a width. Two marks in one place are one mark.
- A fragment is from a line's free text if any byte of it is there, by any shape that the line
  has. That holds even if the line is longer than the window, or `--finish` came in the middle.
- If open beginnings have no more than a header, and are the same bytes, the newest goes on first.
  So a message may be given the offsets of another writer's copy of its header.
- A message that fails the last check of its shape is a `stray`.
- If free text could be followed by more than 64 different names or numbers, none of them helps to
  choose, and the message is a `stray` if it only seemed to have its shape.
- A line that fits several shapes has the first. A length or a number has to fit in 64 bits.
- Junk that happens to fit the only open message is taken as part of it.
- A header's id is all of it up to the end of its last field, if that could pass for a word.
- A gap in a writer's numbers, or a restart of them, loses no message by itself.
- While dozens of whole lines are in doubt at once, sequence numbers don't help to choose.
- After it gives up, all is `too_tangled` until every header has had its newline, or 256 lines in a
  row are whole. That's 8 lines if the writers are being cut off inside fields, and 32 if all that
  may still be open stopped short of a header's end. It's also 8 if only the newlines of junk would
  make up the count.
- While a busy log keeps being torn inside fields, a seam between fields counts like any other. That
  lasts until such tears have stopped.
- A line that's longer than the window is cut into scraps of that size. If a shape has marks, it's
  cut between messages where it can be, and those are decided as usual.
- A message that was given up casts no doubt while it fits none of the shapes. It does again if its
  shape comes back within its window, even if its ending came in the meantime.
- After a change of shapes, a message that was waiting comes out under the name that it has by the
  new ones. If it has none, it's decided at once, by the old ones.
- A line that has no newline yet is carried over to other shapes or another window. `--finish` and a
  gap give it up.
- A file that has been read from is found under any name in the folder. Compressed files aren't read.
- A file is known by its inode, and by the first and last 1,024 bytes that were read from it. If the
  current file is gone too, a new one that begins with all of a removed one can pass for it.
- A higher number is an older file, and a date has at least 8 digits, with the year first. A count
  after a date goes up with each new file. Dates are compared as numbers, with or without their
  separators, and in UTC if they end in a zone such as +01:00.
- Names that differ only by numbers are compared from the left. Numbers from the log's own name, as
  in gw1.log, have to be the same. Such a file is missing even if it has been compressed.
- If an unknown file has bytes and is older than the one being read, they're all `late`. So it is
  with a file that was rotated while empty. One that's uncompressed again is still known until the
  next rotation, and after that its bytes come out a second time, as `late`. If it's the start of
  the live file, it may be a copy that's about to take its place, so that waits for the next
  rotation. README.md says when such files repeat messages.
- A log may also be rotated by copying and emptying it. Writes between the two are lost unnoticed,
  unless the follower had read them. If the live file begins with all of the newest rotated one,
  it's given 10 seconds to be emptied, even with `--finish`. After that its bytes count as new.
- If a file goes away before it's known to have ended, nothing is joined across the gap. That's
  reported on standard error, and in files.jsonl as `gone_after`. While the folder has no bytes of
  the log at all, as when its disk isn't mounted, no file is taken to be gone. If the folder itself
  goes away, a follower without `--once` or `--finish` waits for it.
- While the live file may be a copy and has nothing new, `late` bytes wait too.
- A missing file gets a number in files.jsonl, and is `gone_after` 0 bytes. Numbers that are skipped
  one after another are one report, under the oldest one's name and with inode 0. If the file that
  was seen to be next has gone too, it's taken to be one of the missing ones.
- A compressed file's name ends in .gz, .bz2, .xz, .zst or the like. It isn't missing if the file
  that it's being made from is read. A dated file may follow number 1 or 0, as the live one may.
- Each gap is given the whole grace period, even with `--finish`.
- A rotated file is left behind after the grace period, or at once if it isn't the newest or the run
  has `--finish`. Whether later writes to it are `late` is the one thing that depends on timing.
- The log is synced as it's read, so that a power cut can't take back bytes that are in the output.
- After a stop in the middle of a write, the last batch of output is cut off and written again, the
  same as before. Bytes that something else added since can pass for part of it, if they don't reach
  past its end.
- A file that has been taken isn't mended, so one that was taken after such a stop may end in part of
  a batch.
- A new file is announced once the checkpoint has it, so a stop just then can leave that unsaid.
- A checkpoint from before they had checksums still opens, and damage to it may go unnoticed.
- The log can't have the name of a file that the follower writes, if it's in the output folder.
- Only one follower can use an output folder. If it makes the folder, only its user can read it.
