# Notes

## Rules that must always hold
README.md lists the known exceptions under "Limits", as the owner has asked. They are to rules 2, 4,
5 and 8.

1. Every byte of the log comes out exactly once, in a message or in a scrap, and the offsets beside
   each lead to exactly its bytes in the log.
2. Where writers are cut off between fields, a fragment that fits two open messages equally well is
   never guessed into either, whatever separates the fields, and even if a header begins with an id
   or a pid. That holds even if the shapes or the window were changed in between, a file went
   missing or a run had `--finish`. A newline is the exception, if all that it could end are marked
   and can lack nothing else.
3. Every message that comes out has one of the given shapes. If that's marked, the message is never
   joined anywhere but at its marks.
4. The results don't depend on how the reads were split, or on when the follower was restarted.
5. Nothing is lost or repeated by a rotation, a kill or a power cut, or by putting a copy in a log
   file's place, whether the follower is running or not. README.md says what counts as a copy.
6. The log is never changed.
7. A beginning that's never continued costs its own message and the torn ones that could be mistaken
   for it, and not the whole lines after it. README.md says when a death can go unnoticed. A line
   that passes for the dead writer's memo is lost too, by rule 8.
8. Nothing that's written in the free text of an untorn line comes out as a message of its own, or
   as part of another. Where no mark comes before a marked shape's memo, a header that could be in
   that memo begins no message, even in a torn line.
9. If no line of the log is torn, and each has a shape, every message is one of those lines. Each
   is believed, unless its free text has a header. This outranks rule 2 where a tear leaves only
   such lines.
10. If every shape is marked only at its end and has no `{text}`, and the writers keep to that,
    every message comes out as it was written, however many writers and tears there are, unless it
    gets no newline within the window. Rule 2 outranks this where two texts can be split in two
    ways.
11. If messages.jsonl or scraps.jsonl has had lines and is missing or empty, a new one begins with
    the next record, and that's a whole one. Rules 1 and 5 hold for the old and new files together.
    README.md says what happens if it can't be known how much of a batch the old one got.
12. An output file that something else has added to, or has cut short but not emptied, is refused
    and left as it is. So is a files.jsonl that has had lines and is missing or empty.

## Other rules

### Shapes
- A line that fits several shapes has the first. A length or a number has to fit in 64 bits.
- A shapes file is refused if a mark has a width. Two marks in one place are one mark.
- A header's id is all of it up to the end of its last field, if that could pass for a word.
- If free text could be followed by more than 64 different names or numbers, none of them helps to
  choose, and the message is a `stray` if it only seemed to have its shape.

### Tears
- Readings are compared by all their hidden seams, and by only those inside fields. One that's best
  by either count can cast doubt. While a busy log keeps being torn inside fields, a seam between
  fields counts like any other.
- A header in midline is an interruption, unless it's in a line that's whole and sealed, or has a
  shape by which it isn't in free text, or an open message's next field could be it, or a marked
  message runs through it to its first mark. A sealed line that ends in another whole message is
  `ambiguous`, unless its marks show that it can't have stopped there.
- A line that looks whole is doubted if it could trade its last fields with an open message, and a
  leftover fragment or that message's writer shows that it may have. It's never cut up to make other
  messages, except at a header in its memo, as README.md says.
- A cut in a header that has no fields can be between fields. So two different headers put each
  other's endings in doubt, and one that stands alone makes later lines wait.
- Of open beginnings that have no more than a header and are the same bytes, the newest goes on
  first, so a message may be given the offsets of another writer's header. Neither comes out if the
  rest could be shared out in another way too, as with `LOG {writer} {text}`.
- A line that has a header and no shape isn't an open message, so it puts no whole line in doubt.
- A jump or a restart in a writer's numbers loses no message by itself, and a message whose shape
  has no `{seq}` isn't expected to use up a number. Numbers don't help to choose while dozens of
  whole lines are in doubt at once.
- A line that's longer than the window is cut into scraps of that size. If a shape has marks, it's
  cut between messages where it can be, and those are decided as usual.

### Losing track, and dead writers
- After the follower loses track, all is `too_tangled` until every header has had its newline, or
  256 lines in a row are whole. That's 32 lines if all that may still be open stopped short of a
  header's end. It's 8 if the writers are being cut off inside fields, or if only the newlines of
  junk would make up the count.
- If one of those writers turns out to be dead, the second pass starts again from where the live
  ones had finished. The lines from there on come out late.
- A dead writer's own bytes are `unfinished`, or `ambiguous` or `too_tangled` if tears followed.
- If a writer restarts its numbers, its open message is taken for dead before an older one is.

### Marks and memos
- A marked message has waited for its newline since its text ended. One that's in doubt, or was
  given up, takes no newline from the others. A newline that's left over is `ambiguous` if it may be
  a doubtful message's, and otherwise a `stray`.
- A print that's interrupted by an unmarked whole line costs both. If other prints are waiting, the
  one that's lost may be a later one, and be `unfinished`.
- A marked message that's cut short by `--finish`, a gap or the window is `unfinished`, and not
  `off_mark`.
- A header could be in a memo before the first mark only if the message can go on from there to that
  mark. If the line ends first, the beginning is `off_mark` and the header begins a message.
- If such a memo may or may not have ended at a header, all that it could reach to is `ambiguous`,
  and so is any message with a fragment there. While another message is open, that's also so if it
  may have ended earlier.
- A memo after a mark can't end at a header if the line has a shape when it's taken whole. Its
  message is then `ambiguous`, though it seems to lack only its newline.
- A fragment is from a line's free text if any byte of it is there, by any shape that the line
  has. That holds even if the line is longer than the window, or `--finish` came in the middle.

### Other settings
- A message that was given up casts no doubt while it fits none of the shapes. It does again if its
  shape comes back within its window, even if its ending came in the meantime.
- After a change of shapes, a message that was waiting comes out under the name that it has by the
  new ones. If it has none, it's decided at once, by the old ones.
- A line that has no newline yet is carried over to other shapes or another window. `--finish` and a
  gap give it up.

### The log's files
- A file is known by its inode, and by the first and last 1,024 bytes that were read from it, under
  any name in the folder. If the current file is gone too, a new one that begins with all of a
  removed one can pass for it.
- A higher number is an older file, and a date has at least 8 digits. A count after a date goes up
  with each new file. Dates are compared as numbers, with or without their separators, and in UTC if
  they end in a zone such as +01:00. A dated file may follow number 1 or 0, as the live one may.
- Names that differ only by numbers are compared from the left. Numbers from the log's own name, as
  in gw1.log, have to be the same. Such a file is missing even if it has been compressed.
- A compressed file's name ends in .gz, .bz2, .xz, .zst or the like. It's never read, and isn't
  missing if the file that it's being made from is read.
- A rotated file is left behind after the grace period, or at once if it isn't the newest or the run
  has `--finish`. Whether later writes to it are `late` is the one thing that depends on timing.
  Each gap is given the whole grace period, even with `--finish`.
- If an unknown file has bytes and is older than the one being read, they're all `late`. So it is
  with a file that was rotated while empty. One that's uncompressed again is still known until the
  next rotation, and after that its bytes come out a second time, as `late`.
- Such a file waits for the next rotation if it's the start of the live one, since it may be a copy
  that's about to take its place. While the live file may be a copy and has nothing new, all `late`
  bytes wait.
- A log may also be rotated by copying and emptying it. If the live file begins with all of the
  newest rotated one, it's given 10 seconds to be emptied, even with `--finish`. After that its
  bytes count as new.
- A missing file gets a number in files.jsonl, and is `gone_after` 0 bytes. Numbers that are skipped
  one after another are one report, under the oldest one's name and with inode 0. If the file that
  was seen to be next has gone too, it's taken to be one of the missing ones.
- While the folder has no bytes of the log at all, as when its disk isn't mounted, no file is taken
  to be gone. If the folder itself goes away, a follower without `--once` or `--finish` waits for
  it.
- The log is synced as it's read, so that a power cut can't take back bytes that are in the output.

### The output folder
- Only one follower can use an output folder. If it makes the folder, only its user can read it.
- The log can't have the name of a file that the follower writes, if it's in the output folder.
- After a stop in the middle of a write, the last batch of output is cut off and written again, the
  same as before. Bytes that something else added since can pass for part of it, if they don't reach
  past its end.
- A new file is announced once the checkpoint has it, so a stop just then can leave that unsaid.
- Damage to a checkpoint from before they had checksums may go unnoticed.
