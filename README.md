# untangle

When several processes write to one log, their half-finished lines can land inside each other.
untangle follows such a log and puts the messages back together. You tell it which *shapes* the
messages may take. It writes the messages that it's sure of to one file, and all the other bytes to
a file of *scraps*. It runs on Linux.

It's proved that no byte is lost or repeated while messages are put together, and every message is
checked against its shape. Following the log's files is only tested. **So is the rule that a message
is one that a writer really wrote,** and some logs do give a wrong one. Before you rely on it, read
[what's proved and what's tested](#whats-proved-and-whats-tested), and its [limits](#limits).

## Try it

Run these commands in this folder:

    stet build -o tmp/untangle
    tmp/untangle --shapes example/shapes --out tmp/untangled --finish example gateway.log

The second one reads example/gateway.log.1 and then example/gateway.log, which have these lines:

    PAY gw1 #41 len=8 cents=1250 memo=two REFUND gw2 #7 order=00c0ffee cents=300
    teas end=gw1#41
    REFUND gw1 #42 REFUND gw2 #8 order=0000beef cents=99
    order=0000cafe cents=5000

The payment is put together across the rotation, in tmp/untangled/messages.jsonl:

    {"shape":"refund","text":"REFUND gw2 #7 order=00c0ffee cents=300\n","sources":[{"file":1,"offset":38,"length":39}]}
    {"shape":"pay","text":"PAY gw1 #41 len=8 cents=1250 memo=two teas end=gw1#41\n","sources":[{"file":1,"offset":0,"length":38},{"file":2,"offset":0,"length":16}]}

Nothing says which gateway refunded the 99 cents, so the last two lines go to scraps.jsonl.

## Run it on your log

Write a [shapes file](#shapes), and give it that, an output folder, the log's folder and the log's
name. Without `--finish`, it reads the rotated files, oldest first, and then follows the live one
until a signal such as Ctrl-C stops it:

    tmp/untangle --shapes example/shapes --out tmp/followed example gateway.log

However it's stopped, the next run with the same `--out` goes on from there. The shapes and the
window can be changed while the writers go on, at the cost of the messages that are *open*, which
are those that have begun and not ended.

| Option | What it does |
|-|-|
| `--once` | It stops at the end of the log, and keeps what's open for the next run. |
| `--finish` | It stops at the end of the log, and gives up on what's open. |
| `--window BYTES` | One message may be spread over this much of the log. The default is 1048576. |
| `--grace DURATION` | A rotated file has to be quiet for this long before the live one is read, and a gap between files has this long to close. The default is 2s. |

It exits with 2 for a bad option or shapes file, and with 1 if it can't read or write. Scraps aren't
a failure.

**A quiet log can hold lines back.** A record comes out when it becomes certain, which isn't always
in the log's order. Even a whole line waits while an open message could have a claim on it, or if
one of its [fields looks like a header](#fields-that-look-like-headers). The wait is measured in
bytes and not in time, so it lasts until more is written, or until a run has `--finish`. Only use
`--finish` once the writers have stopped, since it
[can let a wrong message out](#after---finish-other-settings-or-a-file-thats-gone) while they're at
work.

## Shapes

A message is one line of text. Each line of the shapes file gives a name and a template for one kind
of message, as in [example/shapes](example/shapes).

| Field | What it matches |
|-|-|
| `{digits}`, `{hex}` | One or more of those |
| `{word}` | Letters, digits, `_`, `-` and `.` |
| `{text}` | Anything but a newline, or nothing |
| `{writer}` | A word that names the process, which writes one message at a time |
| `{seq}` | A number that goes up by one with each of that writer's messages |
| `{length}` | The size in bytes of `{body}`, or if there's none, of the line without its newline |
| `{body}` | Text of the declared length |

`{hex:8}` has a fixed width, and `{{` and `}}` are braces. A writer, a number or a length that comes
twice has to be the same both times. The *header* is all that comes before the first field without
a width, so it can include a timestamp such as `{digits:2}:{digits:2}`.

### When to seal or mark a shape

The more that a shape says, the more torn messages can be repaired.

- **Seal it if you can change what the writers write.** A *sealed* shape declares its length, and
  ends with its writer and number again, as the example's `pay` does. Give it no `{text}` that the
  length doesn't cover, or it can swallow another's beginning, which only a leftover would show.
  With writers that are cut off between fields, [one trial](#how-much-is-repaired) repaired 83% of
  the torn sealed messages, and 32% of those in plain JSON.
- **Mark it if you know where the writers' writes end.** Busy writers that print a line's text and
  then its newline lose most of their messages without a mark. With one they lose none, unless the
  shape has `{text}`. Mark every shape in such a log. Don't mark a shape whose writers can be cut
  off anywhere, as when a buffer fills, since [wrong marks](#with-marks) can give a wrong message.
- **Encode any memo that an outsider can choose,** or it can
  [forge a message](#memos-that-quote-messages) when its line is torn.

### Marks

The log can't show where writers stop, but a shape can say so. `{cut}` matches no bytes, and marks a
place where one write may end and the next begin. A plain print writes the text and then the
newline, so it has one mark, at the end:

    refund REFUND {writer} #{seq} order={hex:8} cents={digits}{cut}

A writer that writes field by field has one after each write:

    refund REFUND {writer} {cut}#{seq} {cut}order={hex:8} {cut}cents={digits}{cut}

Leave out the last if the newline is written with the last field. A shape that has marks is never
joined anywhere else, so mark every place. A mark can't come before the header's end, and doesn't
count as text between two fields. Marked and unmarked shapes may share a log, and adding or moving a
mark is a change of shapes like any other. [With marks](#with-marks) says what they do.

## Output

The output folder has three files, with a line of JSON for each entry.

| File | What each line has |
|-|-|
| messages.jsonl | It has a message's `shape`, its `text` and the `sources` of its bytes. |
| scraps.jsonl | It has the same for a scrap, with a `reason` in place of the shape. |
| files.jsonl | It has a log file's number, which sources use, and the name and inode that it had. |

Bytes that aren't UTF-8 come as `base64` in place of `text`. The folder also has the checkpoint,
which is refused if it's damaged.

| Reason | What it means |
|-|-|
| `ambiguous` | The bytes could be read in more than one way, or could be part of a memo. |
| `unfinished` | They begin a message whose end never came. |
| `stray` | They fit no shape and no open message. |
| `too_tangled` | They came while the follower had *lost track*, with too many possibilities to follow. |
| `late` | They turned up in a file that the follower had gone past, or [took to be older](#limits). |
| `off_mark` | They begin a marked message, and a header broke in where it has no mark. |

### Archiving the output

You can take messages.jsonl or scraps.jsonl away whenever you like, whether the follower is running
or not. This archives the output of the first example:

    mkdir -p tmp/archive
    for name in messages scraps; do
      file=tmp/untangled/$name.jsonl
      flock $file mv -n $file tmp/archive/$name-$(date +%Y%m%dT%H%M%S).jsonl
    done

If either has had lines and is now missing or empty, the follower begins a new one with the next
record, and says `untangle: began a new messages.jsonl` on standard error. It notices at its next
start, or at its next record for that file. Open messages go on, and sources keep their numbers and
offsets. Leave files.jsonl and the checkpoint where they are. It exits with 1 if files.jsonl has
lost its lines, or if an output file has been added to, or cut short but not emptied.

- **Keep the `-n`.** `flock` creates the file if it's missing, so a second run in the same second
  would put an empty one over the archive.
- **`flock` waits for the batch that's being written,** and holds back the next. A rename on the
  same disk loses and repeats nothing without it, though that batch may still land in the renamed
  file just afterwards. **Use it if the file is copied,** as it is by a move to another disk.
  Otherwise records that come between the copy and the removal are lost, and a batch can be in both.
  SIGTERM doesn't stop a follower while it waits for the lock.
- **After a kill or a power cut in the middle of a write,** the file that's taken may end in part of
  a batch. The new one begins with the first record that's missing or torn there. To know which,
  the follower has a hard link to the file, such as `.messages.jsonl.writing`, until that write is
  finished. Until then, gzip refuses the file, and removing it frees no space. So **if the output
  has filled the disk, archiving doesn't get it going again.** Free some other space, or remove the
  link, which can repeat that batch.
- If that file is emptied in place, or the disk has no hard links, it can't know. It then exits with
  1 until you put the file back, or remove the link to have the whole batch written again. If that
  was the file's first batch, or an earlier release was writing it, it's written again unasked, so
  **that batch can be in both files.**

## What's proved, and what's tested

The proofs are mostly about the *untangler*, the part that's given the log's bytes and returns
messages and scraps. **It isn't proved that a message is one that a writer wrote,** or that all that
was logged is given to the untangler just once. [Limits](#limits) has cases where each fails.

Below, a *reading* is one way of sharing out the bytes among messages. The *second pass* goes over a
stretch of the log again, without the beginnings that are [taken for dead](#when-a-writer-dies).

### Proved

These hold for every input, unless the program stops or hangs.

- **Each byte once.** Each byte that's given to the untangler is either still held or in exactly one
  record, unchanged and at its own offset, even across a change of shapes or a gap. `--finish`
  leaves none held. Late bytes are cut into lines in the same way.
- **Offsets.** The sources beside a record lead to its bytes in order, and none runs into the next
  file, given the offsets at which the files begin. For `late` scraps, that's only tested.
- **Split reads.** Two reads give the same records, and leave the same state, as one read of both.
  A saved state reads back equal to what it was.
- **Caution.** When the readings that are too far behind are dropped, all the best are kept. When
  readings are merged, the one that stands for a best one has no message which that one lacked. A
  pass only offers a message that all its remaining readings have. These steps are proved one by
  one. **Another step is only tested:** it drops the readings that take a
  [field for a header](#fields-that-look-like-headers), and can drop one that's as good as the best.
  The steps' order, how readings are scored, and which are dropped when a window runs out are only
  tested too.
- **Dead writers.** The second pass lets out only messages. It lets out no torn one if a fragment
  after its first also fits a dead beginning within a window of it.
- **After a `too_tangled` stretch,** the first pass lets out no torn message if a fragment after its
  first also fits a beginning that's still counted as open from before. That doesn't apply while the
  log is being cut inside fields. This check holds back no other message that has yet to come out.
- **Waiting for a newline.** A marked text that waits gains nothing but one lone newline, which came
  after it and within the window. The two rules above don't cover that newline. Which newlines are
  lone, and who gets each, is only tested.
- **Checkpoint first.** No batch of output is written until a checkpoint has been saved to the disk.
  That the next run can finish the batch from it is only tested.
- **A batch that's split by archiving.** Given the bytes that were found in the old file, the place
  to split the batch is just before the first record that isn't whole there. Finding those bytes,
  and writing the rest to the new file, is only tested.

### Checked on every call

- **Shapes.** Each message is checked against the shape that it names, and is a `stray` if it fails.
  It's proved that no message skips the check, and that one which passes has the shape's fields in
  order, the declared length, and the same writer and number throughout.
- **Marks.** A message of a marked shape is checked for where its fragments meet, and is a `stray`
  if it fails. It's proved that none skips the check, and that the fragments of one which passes
  meet only at marks.
- **No byte is used twice.** The program stops if one pass uses a byte twice, or uses one that it
  had given up, or if a byte is about to come out twice. A message is dropped if some of its bytes
  have already come out. That should only happen if the other pass let them out, which isn't proved.

### Only tested

Tests show each of these for the logs that they try, and no more.

- **Nothing is guessed from start to finish.** That also depends on which readings the search finds.
  Writers that are only cut off between fields got no wrong message in generated trials with every
  separator, JSON and times, or in any interleaving of three messages. Those trials leave out the
  starts of headers that could pass for part of a field. Numbers only skip or restart in the trials
  of two writers that stop at the same place. Headers that begin with an id or a pid have fixed
  trials of their own, and so do names that are followed by `-`, `.` or `_`. Both
  [can still go wrong](#fields-that-look-like-headers).
- **Something is repaired or believed at all.** The proofs would allow nothing but scraps. The
  [table of figures](#how-much-is-repaired) has floors, and other tests expect the whole lines after
  a writer dies.
- **Every message of a clean log is one of its lines,** and each line is believed unless its memo
  has a header. The generated fields hold headers and their starts. A few examples show that a
  leftover puts such lines in doubt.
- **Every printed message comes out as it was written,** with the newline that the rule gives it.
  That's compared with a separate model, with up to 200 writers, deaths, short windows, restarts and
  memos that quote headers.
- **Writers that keep to their marks get no wrong message,** in generated trials that mix marked and
  unmarked shapes. Those have no `{text}`, deaths or junk. Examples try where a template's marks
  are, what's `off_mark`, and that no message begins in a memo before the first mark.
- **No message begins in the free text of a line that has a shape,** and no open message gets a byte
  of it. The memos are generated, with restarts, other shapes and lines that are longer than the
  window.
- **Lines of junk give no wrong message** if they have no header and fit no field, and the shape has
  no `{text}`. Junk in midline, and pauses beyond the window, can give one, and are tested to do no
  harm after two windows of whole lines. The table of figures limits the wrong texts from those, and
  from deaths, jumps and other cuts.
- **A message still casts doubt after `--finish`, other settings or a gap.** Nothing is joined
  across those, and it costs no whole line if it's never continued. Those trials leave out the whole
  lines that couldn't wait, and were believed at once.
- **The proofs about dead writers and `too_tangled` stretches take some things on trust.** Whether a
  fragment, or the end of a message, fits a beginning is compared with a separate model. Other tests
  try which beginnings are open or taken for dead, where such a stretch ends, whether a writer is
  known to have gone on, what counts as a sign of a cut inside a field, and what's dropped after
  `--finish`, other settings or a gap.
- **Templates are understood and matched rightly.** A separate model is compared with that, with
  which bytes a field may hold, and with the check, which has to accept every message that has a
  shape.
- **The files are read rightly,** where each begins is noted, and records are written as JSON. Tests
  try which file is which when files are compressed, come back, begin alike or can't be seen for a
  run. In generated folders, each missing file is reported once.
- **A restart changes nothing,** in generated logs whose state is saved and loaded as they're read.
  A damaged checkpoint is refused, and samples of those that earlier releases saved still open.
- **Rotations, kills, power cuts and failing disks lose and repeat nothing,** on a simulated
  machine, even while a second pass is under way. [test/live.py](test/live.py) tries rotations and
  kills with real writers, and compares the output with that of a single run.
- **A copy in a file's place loses and repeats nothing,** on a simulated machine, and with a real
  follower in [test/copies.py](test/copies.py).
- **The archived files and the new ones add up to the output of a single run,** and each is
  announced once. Files are taken before each file operation of a run, and after kills, power cuts
  and failing disks, on a simulated machine. [test/archive.py](test/archive.py) takes them from a
  real follower. An output file that something else has added to or cut short is refused, and left
  as it is.
- **A long line doesn't hold it up,** in the cases of [test/long_lines.py](test/long_lines.py).

The runtime keeps it from writing anywhere but the output folder.

## Limits

**A wrong message can come out** in these cases.
- [A memo in a torn line](#memos-that-quote-messages) can forge a message or set an amount.
- [Junk](#junk-and-jumps-in-numbers) can give one, above all if it ends in a message.
- Writers may be [cut off inside fields](#between-fields), [marks may be wrong](#with-marks), or a
  crash may cut a marked print short.
- A log that's torn may have [fields that look like headers](#fields-that-look-like-headers).
- [A writer may die](#when-a-writer-dies), or a run may have `--finish` while the writers are at
  work.
- [A file may go missing unnoticed](#missing-files).
- A writer may reopen the log in mid-message after the grace period. Its beginning is then `late`,
  so its ending can go into another's message.

**Messages come out twice,** with no report of that, in these cases.
- The log is [trimmed or edited](#copies).
- A copy of the log is kept beside it under a rotation's name. That's so for LOG.20270109 beside
  numbered rotations, and for LOG.1 on a first run.
- An old file is uncompressed again, after the file that was being read has been compressed.
- A batch is [archived](#archiving-the-output) without `flock`, or emptied in place after a kill.

**Messages are lost or held up** in these cases.
- The log is a symbolic link, and is only pointed at a new dated file after that has bytes. All that
  file's lines are then `late`, with nothing on standard error. So move the link first.
- An old compressed file with a date lies beside numbered rotations. It's reported as missing at
  each rotation, and the messages that are open then are lost.
- One writer doesn't reopen the log. While it keeps writing to the rotated file, nothing comes out
  of the live one, and nothing says why.

Some logs also make it [slow](#speed). The rest of this page has the details of all these limits.

## Copies

A copy may take the place of the log, of a rotated file or of the whole folder, as with rsync, `cp`
or a `sed -i` that changes nothing. The follower goes on in the copy from where it was, under the
same file number, whether it's running or not. That also holds if the old log is kept under a name
that has no number, such as LOG.bak.

- **The copy has to have all that has been read.** One of the log that's only shorter is waited for,
  though for just 10 seconds if it has over 1,024 bytes and the old file can't be read any more.
  Once it has other bytes, it's a new file, and all of it comes out again. So **trimming or editing
  the log repeats all that's left of it,** and a follower that's running may not say so.
- Writers that still have the old file open are followed until the copy grows. What they write to
  the old one after that is lost unnoticed.
- If the log is removed first, a follower that starts before the copy is there can take it for gone,
  and then repeat it. A folder that's filled a file at a time can repeat a file too. So make the
  copy under another name, and rename it.

## Missing files

A rotated file has a number, as in LOG.1, or a full date with the year first, as in LOG-20270108.
The date may have a time, as in LOG.2027-01-08T10 or LOG.2027-01-08T10:00:00Z. Files with other
names, such as LOG.2026-11, aren't read. If the file that's being read is given such a name, an
unread one that has bytes, and whose name differs only by higher numbers, is missing.

A file is also missing if a number is skipped between one file that's read and the next, or if a
compressed file or a symbolic link lies between them by number or date. The live file may follow
number 1 or 0. Unless the gap closes within the grace period, the file is reported once, on standard
error and in files.jsonl with `gone_after`. Nothing is joined across it, and the follower goes on.
The same happens if the file that it was reading, or had seen to be next, goes away.

**These losses still can't be noticed,** and a message can be joined across them:
- A dated file that was removed, or moved to another folder, since dates may rightly be skipped. So
  may a count after a date, which could be an hour.
- A numbered file that was removed if the older ones were then renumbered, or LOG.0 just before the
  live file.
- A file that came and went unseen after the one being read was removed or compressed, since that
  one's place may no longer be known. If the follower was down at the time, it reports that one, and
  joins nothing, but doesn't name the others.
- A file whose name isn't a rotation's, unless it differs by higher numbers as above. So LOG.dec is
  skipped in silence after LOG.nov, and so is LOG.h00 after LOG.h23.
- Lines that were cut from the end of a file before they were read, as are those written between
  copying the log and emptying it.

Files older than the first one read aren't missing. A gap is only reported once a later file has
bytes. And a message that began in a missing file is unknown, so its ending can go into another.

## How it decides

It keeps several *readings* of the log, which are ways of sharing out the bytes among messages. The
best ones suppose the fewest *hidden seams*, where one writer's bytes follow another's with no
header or newline to show it. A message comes out only if the best readings all have it, at the same
offsets. No clock is involved.

### With marks

A marked message is put together only at its marks, and a fragment or a whole line is in doubt only
if the marks allow another reading. A rotation or the end of a read isn't a cut. A fragment that
still fits two messages equally well goes into neither.

**Newlines** are the exception. If every message that one could end is marked, and can lack nothing
else, it makes no difference who gets it. Straight after such a message's text, it's that message's.
Otherwise it goes to the one that has waited longest, which comes out at once. A newline that never
comes costs one message, which is `unfinished` and may not be the dead writer's. So **a line that a
crash cut off in its amount can come out,** with too few digits and a later print's newline.

A newline that an unmarked message could have too goes to neither, even if that's in a line that
looks whole. The doubt lasts until no print is waiting, so **mark every shape in a busy log.** In
one trial, an unmarked line in every fifty cost four writers that printed flat out 17% of their
messages, and forty writers all of them.

So if every shape is marked only at its end and has no `{text}`, and the writers keep to that, every
message comes out as it was written, unless it gets no newline within the window. The one exception
is two texts that can be split in two ways, as `A xREPAY 1` can if both `PAY ` and `REPAY ` are
headers. Those are `ambiguous`.

**Memos.** Where no mark comes before a shape's `{text}` or `{body}`, a header that could be in that
memo begins no message, even in a torn line. If the message can't have stopped there, as in a
`{body}`, it comes out with its whole memo. If it can, both are `ambiguous`. So a print that ends in
`{text}` is lost whenever another message lands before its newline, and so is the rest of that line.
Declare the memo's length to avoid that. If a `--finish` run ends in the middle of that message's
own header, its memo can still forge one.

**A memo after a mark can still forge a message** if its line is torn, as any memo can
[without marks](#memos-that-quote-messages). Its own message can then come out too, cut short at the
header, and with the fields that come after the memo taken from inside it.

**Wrong marks.** If a header breaks into a marked message where it has no mark, the beginning is
`off_mark` at once, and an ending that fits nothing else is a `stray`. A beginning that fits an
unmarked shape too stays open for that one. **Wrong marks can still give a wrong message,** so look
into any `off_mark` scrap:

- The beginning casts no doubt. If its ending lands in another line and makes that look whole, or
  fits another open message, that one comes out with the wrong fields.
- A writer that's cut inside a field, just where a mark could be, seems to have finished it. So
  `cents=50` and then `00` can come out as 50 cents, with no `off_mark` scrap.
- A memo that's cut before it reaches its mark can forge a message.

Junk that lands straight after a text, before its newline, makes a `stray` of both, or is taken as
part of the text if it fits.

### Between fields

For a shape without marks, one rule says where its writers are expected to stop. A cut is
*between fields* if it's at either end of a field, just before the newline, or on either side of a
space, a tab or ASCII punctuation in the template's fixed text. If the header has fields,
such as a time, that applies from the end of the last one. Any other cut is *inside a field*: in a
field's value, between two letters or digits of fixed text, or earlier in such a header.

Where writers are cut off between fields, a fragment that fits two open messages equally well goes
into neither. If two beginnings have no more than a header and are the same bytes, it makes no
difference who gets which, and both messages come out. Whole lines wait while an open beginning
could have traded ends with them, and are believed if it's never continued.

There are exceptions, even between fields. One is [fields that look like
headers](#fields-that-look-like-headers), and another is a beginning that was `late`, which casts no
doubt. A third is a `{body}` that can hold another writer's fields, as with `BLOB {length} {body}`:
`BLOB BLOB BLOB 7 5 lunch7 card 42` and its endings give `BLOB 7 5 lunch`.

**Other cuts can still give a wrong message,** since the simplest reading isn't then always the true
one. Two writers that both stop after `ce` get each other's `nts=`, if the first one's ending makes
the second's line look whole. If there are cuts of both kinds, those between fields aren't safe
either from a cut inside a field until no message is open, or while many such cuts are coming.

### Fields that look like headers

If a header begins with a time, an id or a pid, the `5000` of an amount could be another writer's.
So could the `PAY ` of `via=APPLEPAY cents=5`. **A line that has a shape is believed as it stands**
all the same, unless the header is in its [free text](#memos-that-quote-messages). So if no line is
torn and each has a shape, every message is one of those lines.

Such a line **waits for a window,** and so do later ones that it could have traded ends with. In a
quiet log that lasts until more is written, or a run has `--finish`. If a fragment is left over in
that time, and could be the rest of a message that's hidden there, they're all `ambiguous`. That
reaches back to the last whole line of the writer that the fragment names, or else of the one that
has been silent longest, and at least 1,024 bytes. Lines that could hide nothing themselves are only
doubted from the newest one that could.

In a torn line, an order or an amount that could be a header's id is read in both ways, and a
fragment that then fits two messages goes into neither.

- **Such shapes repair much less.** Where nearly every line could hide a time, three writers that
  cut 5% of their messages kept under a third of them all. [Mark](#marks) the shapes if you can.
- A wrong line is believed if nothing is left over, as when the hidden writer has died, or its
  ending passes for another's. The same goes for a leftover that comes after the window, and for a
  tear that leaves only lines that have a shape, as `PAY a` does before `REFUND b #7 cents=9` with
  `PAY {writer} {text}`.
- If the leftover names no writer, how far back it reaches is a guess, so **a torn line from further
  back can be believed.**
- **Two coincidences that cancel out can still give a wrong message,** since the wrong reading is
  then the simpler one. In short logs with most messages cut between fields, that was about 1 log in
  10,000 with `{hex:8} FEE …`, 1 in 3,000 with `{digits:4} FEE …`, and up to 1 in 300 with shapes
  such as `{digits:4} {writer} #{seq} {digits} {word}`, even with a mark after each field.
- If a name is followed by `-`, `.` or `_`, as in `PAY-{writer}-#{seq}`, whole beginnings can pass
  for part of it. Any leftover then counts, and still about 1 such log in 1,000 went wrong.
- In a torn line, the start of a header that's no id can still be taken for part of the field that
  it lands in, as `REFUND` without its space is in a writer's name, or 12:00:00 in a `{text}`.

### When a writer dies

If there are more torn beginnings than endings by the end of the window or of a `--finish` run, and
it isn't clear which was never continued, it's taken to be the oldest as far as whole lines go. A
*second pass* then goes over the log without it, even where the follower had lost track. That holds
for several deaths, and whether or not the name comes back. An ending that fits both the dead
beginning and a live one goes into neither, and nor does a torn message come out if free text of no
declared length could hold a fragment of the dead one. A writer that pauses and then finishes still
puts lines in doubt.

- The lines in doubt, and the `ambiguous` and `too_tangled` scraps, wait for up to a window.
- If another writer's ending lands straight after the dead one's last bytes and makes a whole line
  of them, that wrong line is believed. A wrong line can also be believed if the oldest beginning
  wasn't the dead one, or if a writer pauses for longer than the window.
- A death goes unnoticed if something else passes for its ending, and the lines up to there can
  still be lost. Junk can do that, and so can a header that's swallowed by free text, or a fragment
  of a message with free text that was cut several times. Without marks, so can an ending whose
  message was taken for another writer's, if two writers both stopped before their numbers.

### After `--finish`, other settings or a file that's gone

Each of those makes scraps of the open messages at once. But until such a message's ending comes or
its window passes, it puts later fragments and whole lines in doubt as if it were open, in later
runs too. That's judged by the shapes and the window that are in force then. An ending that only
fits such a message is a `stray`. If it's never continued, it costs what a dead writer does.

Messages that were already waiting for an open one go on waiting. **`--finish` can't wait,** so it
decides them as if the open ones' writers had died, and so does a change of shapes that leaves a
waiting message with none. If such a writer was alive, and its ending had already landed in a line
that looks whole, that wrong line comes out. A torn message has to be certain even with those
writers alive, unless its stretch of the log was `too_tangled`. So use `--once` while the writers
are at work.

### When writers buffer

Once the log has shown a cut inside a field, whole lines are believed more readily, until no message
is open. A cut in a header, or beside punctuation in fixed text, then casts no doubt unless it's
also at a field's edge or a space after the header. If doubts pile up all the same, soon after such
a cut or with three messages open, they're all dropped. If the follower has lost track, it starts
again after 8 whole lines.

- While it has lost track, and for a window after that, a cut only shows if it breaks a word of
  fixed text, or a field with a width after a letter. Digits could be another writer's number.
- A name that's written by itself, or a fragment that begins with a memo, can pass for such a broken
  word if it happens to fit.
- A dead writer's message stays open for a window. So one cut inside a field in that time makes cuts
  beside punctuation unsafe for the rest of it.
- What was lost before the first sign stays lost, and cuts inside fields can give wrong messages.

### Memos that quote messages

A header in free text looks just like another writer breaking in. So if a line of the log, taken
whole, has one of the shapes, no other message comes out with a fragment from its `{text}` or
`{body}`. Such a message is `ambiguous`, even if it really broke in there, or the first writer died.
The message with the memo is usually lost too, unless it's sealed. [Marks](#with-marks) can do more.
It never comes out with some of its memo missing, unless all from the header on is a whole message,
and its own ending follows in a line that has no shape. It's then taken to have been torn.

**A memo in a torn line can still forge a message.** That's so if its own message was interrupted,
or landed in the middle of another, since the line then has no shape, or another's. Such a memo can
also supply an open message's ending, and so its amount.

Writers can prevent all that by encoding each memo so that it can hold no header and no newline, as
hex or percent-encoding does for the example's shapes. Or they can prevent tears, if every one of
them writes each line with a single `write` to a file that's opened with `O_APPEND`. A memo then
only has to have no newline.

### Junk, and jumps in numbers

A line of junk is a `stray`, but **one that ends in a message gives that message,** since it looks
like junk that a writer broke into. So `ERROR bank declined: REFUND gw1 #1 order=0000cafe cents=500`
is a refund, and so is a line of an unlisted kind such as `PARTIAL_REFUND`.

Junk can also lead to a wrong message if it fits an open one, as it does any free text. A line that
says `404` turns an amount of 5 that's waiting for its newline into 5404. Junk that lands in midline
can give a wrong message too, since the fragments before it are lost with it, and a later one may
then seem to fit only one message. A jump or a restart in a writer's numbers counts against the true
reading. So if that message is torn, a wrong reading can win if it does without the jump, as by
moving a digit from one writer's name to another's number. One can also win if two jumps come before
it has shown one. All these are rare, but a seal doesn't rule them out.

### How much is repaired

That depends on the shapes. Below, `sealed` is the example's `pay`, `refund` is the example's too,
and the others are these:

    json   {{"gw":"{writer}","seq":{seq},"order":"{hex:8}","cents":{digits}}}
    timed  {digits:2}:{digits:2}:{digits:2} [{writer}] #{seq} cents={digits}
    memo   {{"gw":"{writer}","seq":{seq},"cents":{digits},"memo":"{text}"}}
    loose  PAY {word} cents={digits} memo={text}

Each row is a single run of 10,000 messages from three simulated writers. They cut 8% of them up to
three times, or else write 4,096 bytes at a time. Only `refund` is cut between fields where the
start of its header could pass for part of a name, and that goes wrong too seldom to show here.
[test/figures.py](test/figures.py) prints this table, and fails if a row gets worse.

| Shape | The writers are cut off | With | Torn ones repaired | Whole ones kept | Wrong texts |
|-|-|-|-:|-:|-:|
| sealed | between fields | | 83% | 99.2% | 0 |
| sealed | at any byte | | 93% | 99.9% | 0 |
| sealed | when a buffer fills | | 93% | 100.0% | 0 |
| json | between fields | | 32% | 91.4% | 0 |
| json | at any byte | | 89% | 99.7% | 8 |
| json | when a buffer fills | | 91% | 100.0% | 6 |
| timed | between fields | | 39% | 92.2% | 0 |
| timed | at any byte | | 82% | 99.8% | 11 |
| timed | when a buffer fills | | 47% | 82.0% | 5 |
| memo | between fields | | 21% | 89.5% | 0 |
| memo | at any byte | | 82% | 98.8% | 13 |
| memo | when a buffer fills | | 43% | 97.5% | 7 |
| loose | between fields | | 8% | 80.0% | 0 |
| loose | at any byte | | 69% | 97.5% | 26 |
| loose | when a buffer fills | | 24% | 100.0% | 26 |
| refund | between fields | 20% cut | 22% | 78.9% | 0 |
| json | between fields | 8 writers | 10% | 57.0% | 0 |
| json | when a buffer fills | 8 writers | 94% | 100.0% | 0 |
| sealed | between fields | 40% cut | 67% | 95.4% | 0 |
| sealed | at any byte | 40% cut | 61% | 82.4% | 4 |
| json | between fields | 5 deaths | 25% | 91.1% | 0 |
| json | between fields | 50 deaths | 11% | 90.5% | 1 |
| memo | between fields | 5 deaths | 18% | 89.1% | 0 |
| json | between fields | 5 deaths, 100 lines of junk | 23% | 91.1% | 0 |
| sealed | between fields | 500 lines of junk | 77% | 98.8% | 0 |
| json | between fields | 500 lines of junk | 25% | 89.0% | 0 |
| memo | between fields | 500 lines of junk | 19% | 85.4% | 0 |
| json | between fields | 2000 lines of junk, 20% cut | 16% | 72.8% | 4 |
| json | between fields | 50 pauses beyond the window | 29% | 92.4% | 0 |
| json | between fields | 500 jumps in numbers | 29% | 91.0% | 0 |
| json | between fields | 2000 jumps in numbers, 20% cut | 22% | 81.1% | 0 |
| memo | between fields | 2000 jumps in numbers, 20% cut | 16% | 75.4% | 0 |

The same script measures marks. A print is cut only before its newline, and the other writers only
after a field. In the last two rows the marks are wrong.

| Shape | The writers are cut off | With | Torn ones repaired | Whole ones kept | Wrong texts |
|-|-|-|-:|-:|-:|
| refund | before the newline | 4 writers, 100% cut | 0% | 12.0% | 0 |
| refund | before the newline | marks, 4 writers, 100% cut | 100% | 100.0% | 0 |
| refund | before the newline | marks, 200 writers, 100% cut | 100% | 100.0% | 0 |
| refund | before the newline | marks, 50 deaths, 4 writers, 100% cut | 99% | 100.0% | 0 |
| sealed | before the newline | marks, 4 writers, 100% cut | 100% | 100.0% | 0 |
| loose | before the newline | marks | 0% | 94.8% | 0 |
| refund | after each field | | 21% | 90.6% | 0 |
| refund | after each field | marks | 39% | 93.6% | 0 |
| refund | after each field | marks, 40% cut | 33% | 81.0% | 0 |
| refund | after each field | marks, 5 deaths | 8% | 88.3% | 0 |
| sealed | after each field | | 75% | 97.7% | 0 |
| sealed | after each field | marks | 97% | 100.0% | 0 |
| sealed | after each field | marks, 40% cut | 88% | 100.0% | 0 |
| loose | after each field | marks | 2% | 84.1% | 0 |
| refund | after each field | marks only before the newline | 15% | 100.0% | 13 |
| refund | at any byte | marks only before the newline | 1% | 100.0% | 16 |

Four real processes that print flat out get all of their 20,000 refunds with the mark, in
[test/prints.py](test/prints.py). In one run without it, they got 391.

### Speed

It reads over 10 MB/s of whole lines, and about 1 MB/s if some are torn between fields. While lines
wait for a writer that died, that can fall to 100 KB/s, and with cuts inside fields or very many
tears, to 30 KB/s. A stretch with a dead writer, or with some message open for a whole window, needs
a second pass, which can halve those speeds. Marked prints are read at about 5 MB/s if nearly all
are torn, and at about 1 MB/s if a whole window of them is waiting. So are whole lines whose fields
look like headers.

Memos that have a header make even a clean log slow. With `loose`, 50,000 lines of which
25 said `memo=PAY ASAP` took 90 s, and 0.1 s without those. Thousands of rotated files are slow too:
4,380 small ones took over five minutes, and a follower then writes megabytes for each batch.

Time can still grow with the square of a line's length, to many seconds for 100 KB, if a shape has
`{text}` before a name that comes twice, or if the line has thousands of headers of a sealed shape
that has `{text}` or shares its start with another. So it can if a line has thousands of beginnings
of a marked shape whose `{text}` never reaches its first mark.
