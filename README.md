# untangle

Follows a log in which several processes break into one another's half-finished lines, and rebuilds
their messages. What it can't be sure of goes to a file of scraps. It runs on Linux.

    stet build -o tmp/untangle
    tmp/untangle --shapes example/shapes --out tmp/untangled --finish example gateway.log

That reads example/gateway.log.1 and then example/gateway.log:

    PAY gw1 #41 len=8 cents=1250 memo=two REFUND gw2 #7 order=00c0ffee cents=300
    teas end=gw1#41
    REFUND gw1 #42 REFUND gw2 #8 order=0000beef cents=99
    order=0000cafe cents=5000

The payment is put together across the rotation, in tmp/untangled/messages.jsonl:

    {"shape":"refund","text":"REFUND gw2 #7 order=00c0ffee cents=300\n","sources":[{"file":1,"offset":38,"length":39}]}
    {"shape":"pay","text":"PAY gw1 #41 len=8 cents=1250 memo=two teas end=gw1#41\n","sources":[{"file":1,"offset":0,"length":38},{"file":2,"offset":0,"length":16}]}

Nothing says which gateway refunded the 99 cents, so the last two lines go to scraps.jsonl.

## Running it

    untangle --shapes FILE --out FOLDER [options] LOG_FOLDER LOG_NAME

It reads the rotated files, oldest first, and then follows the live one until a signal stops it.
However it's stopped, the next run with the same `--out` goes on from there.

| Option | |
|-|-|
| `--once` | Stop at the end of the log, and keep what's open for the next run |
| `--finish` | Stop at the end of the log, and give up on what's open |
| `--window BYTES` | How much of the log one message may be spread over (1048576) |
| `--grace DURATION` | How long a rotated file has to be quiet before the live one is read (2s) |

It exits with 2 for a bad option or shapes file, and with 1 if it can't read or write. Scraps aren't
a failure.

## Shapes

Each line of the shapes file has a name and a template, as in [example/shapes](example/shapes).

| Field | Matches |
|-|-|
| `{digits}`, `{hex}` | One or more of those |
| `{word}` | Letters, digits, `_`, `-` and `.` |
| `{text}` | Anything but a newline, or nothing |
| `{writer}` | A word that names the process, which writes one message at a time |
| `{seq}` | A number that goes up by one with each of that writer's messages |
| `{length}` | The size in bytes of `{body}`, or if there's none, of the line without its newline |
| `{body}` | Text of the declared length |

`{hex:8}` has a fixed width, and `{{` and `}}` are braces. A writer, a number or a length that comes
twice has to be the same both times. The *header* is all that comes before the first field without
a width, so it can include a timestamp such as `{digits:2}:{digits:2}`.

## Output

| File | A line for each |
|-|-|
| messages.jsonl | message, with its `shape`, its `text` and the `sources` of its bytes |
| scraps.jsonl | scrap, with a `reason` in place of the shape |
| files.jsonl | log file, with the number that sources use, and the name and inode that it had |

Bytes that aren't UTF-8 come as `base64` in place of `text`. The folder also has the checkpoint.

| Reason | The bytes |
|-|-|
| `ambiguous` | could be read in more than one way |
| `unfinished` | begin a message whose end never came |
| `stray` | fit no shape and no open message |
| `too_tangled` | came while there were too many possibilities to follow |
| `late` | were added to a rotated file after it had been left behind |

## How it decides

It keeps several *readings* of the log, which are ways of sharing out the bytes among messages. The
best ones suppose the fewest seams that no header or newline marks. A message comes out only if the
best readings all have it, at the same offsets. No clock is involved.

### Between fields

The log can't show where its writers stop, so one rule says where they're expected to. A cut is
*between fields* if it's at either end of a field, just before the newline, or on either side of a
space, a tab or an ASCII punctuation mark in the template's fixed text. If the header has fields,
such as a time, that applies from the end of the last one. Any other cut is *inside a field*: in a
field's value, between two letters or digits of fixed text, or earlier in such a header.

Where writers are cut off between fields, a fragment that fits two open messages equally well goes
into neither. If two beginnings have no more than a header and are the same bytes, it makes no
difference who gets which, and both messages come out. Whole lines wait while an open beginning
could have traded ends with them, and are believed if it's never continued.

**Other cuts can still give a wrong message,** since the simplest reading isn't then always the true
one. So can the start of a header that happens to fit the field that it lands in, as `REFUND`
without its space does in a writer's name, or a time in a `{text}`. If there are cuts of both kinds,
those between fields aren't safe either from a cut inside a field until no message is open, or while
many such cuts are coming.

### When a writer dies

If there are more torn beginnings than endings by the end of the window or of a `--finish` run, and
it isn't clear which was never continued, it's taken to be the oldest as far as whole lines go. The
log is then read again without it, even where the follower had given up. That holds for several
deaths, and whether or not the name comes back. An ending that fits both the dead beginning and a
live one goes into neither, and a writer that pauses and then finishes still puts lines in doubt.

- The lines in doubt, and the `ambiguous` and `too_tangled` scraps, wait for up to a window.
- If another writer's ending lands straight after the dead one's last bytes and makes a whole line
  of them, that wrong line is believed. A wrong line can also be believed if the oldest beginning
  wasn't the dead one, or if a writer pauses for longer than the window.
- A death goes unnoticed if something else passes for its ending, and the lines up to there can
  still be lost. Junk can do that, and so can a header that's swallowed by free text, or a fragment
  of a message with free text that was cut several times.

Each row is one run of 50,000 messages from four simulated writers, with 5% cut between fields.
`json` is given below, and `memo` has a `{text}` in place of its order, and no header cut short.

| Shape | Each is cut | Deaths | Torn ones repaired | Whole ones kept | Wrong texts |
|-|-|-:|-:|-:|-:|
| json | once | 0 | 39% | 94.1% | 0 |
| json | once | 5 | 36% | 94.3% | 0 |
| json | once | 100 | 19% | 94.0% | 0 |
| json | up to 3 times | 5 | 19% | 88.0% | 0 |
| memo | once | 0 | 28% | 91.9% | 0 |
| memo | once | 5 | 15% | 92.2% | 0 |
| memo | up to 3 times | 0 | 15% | 85.6% | 0 |
| memo | up to 3 times | 5 | 12% | 84.9% | 0 |

### When writers buffer

Once the log has shown a cut inside a field, whole lines are believed more readily, until no message
is open. A cut in a header, or beside punctuation in fixed text, then casts no doubt unless it's also
at a field's edge or a space after the header. If doubts pile up all the same, soon after such a cut
or with three messages open, they're all dropped. If the follower has given up, it starts again
after 8 whole lines.

- While it has given up, and for a window after that, a cut only shows if it breaks a word of fixed
  text, or a field with a width after a letter. Digits could be another writer's number.
- A name or a memo that's written by itself can pass for such a broken word, if it happens to fit.
- What was lost before the first sign stays lost, and cuts inside fields can give wrong messages.

Each row is one run of 30,000 messages, written 4,096 bytes at a time.

| Shape | Writers | Torn ones repaired | Whole ones kept | Wrong texts |
|-|-:|-:|-:|-:|
| json | 8 | 97% | 100.0% | 2 |
| memo | 4 | 44% | 99.9% | 29 |

### How much is repaired

That depends on the shapes. It helps most to *seal* a message, as the example's `pay` does: declare
its length, and end it with its writer and number again. The other two shapes here are

    json   {{"gw":"{writer}","seq":{seq},"order":"{hex:8}","cents":{digits}}}
    timed  {digits:2}:{digits:2}:{digits:2} [{writer}] #{seq} cents={digits}

Each row is a single run of 20,000 messages from three simulated writers, with 8% of them torn, or
2 to 4% by buffers. The figures in this section for cuts inside fields were measured without the
rule for buffered writers, which keeps more, and can give more wrong texts.

| Shape | The writers are cut off | Torn ones repaired | Whole ones kept | Wrong texts |
|-|-|-:|-:|-:|
| sealed | between fields | 85% | 99% | 0 |
| | at any byte | 92% | over 99% | 0 |
| | when a buffer fills | 96% | over 99% | 0 |
| json | between fields | 31% | 90% | 0 |
| | at any byte | 85% | 99% | 3 |
| | when a buffer fills | 87% | 98% | 14 |
| timed | between fields | 29% | 88% | 0 |
| | at any byte | 80% | 98% | 54 |
| | when a buffer fills | 71% | 98% | 35 |

- Of 100,000 messages from four writers, with 5% of them cut once between fields, none came out
  wrong as json or timed. With the example's `refund`, 3 did, and none if no header was cut short.
- With eight writers, one sealed message was wrong, and the other shapes were much as above. But
  about half of the json and timed ones became scraps if they were cut between fields.
- With cuts inside fields, and free text that has no length or ending, up to 4 in 1,000 were wrong,
  and with no writer or number either, 7 in 1,000.
- With 43% of the sealed messages torn at any byte, 19 were wrong, and 25% became scraps. Between
  fields, none were wrong, and 86% became scraps.

It reads over 10 MB/s of whole lines, and about 1 MB/s if some are torn between fields. While lines
wait for a writer that died, that can fall to 100 KB/s, and with cuts inside fields or very many
tears, to 30 KB/s. A stretch with a dead writer, or with some message open for a whole window, is
read twice, which can halve those speeds.

## What's proved, and what's tested

Proved, for the calls that return:
- Each byte that's fed to the matcher is either still held or in exactly one record, unchanged and
  at its own offset, and finishing leaves none held. That the matcher never asks for a byte twice
  is checked on every call.
- However the reads are split, they're cut into the same lines.
- Each step that compares readings is cautious: dropping those that are behind keeps all the best,
  merging two equally good ones keeps only what both found, and what's let out is in every one.
- A commit adds no output until its checkpoint has been saved.

Only tested:
- That nothing is guessed from start to finish, since that also depends on which readings the search
  finds. Writers that are only cut off between fields never got a wrong message, in generated trials
  with every separator, JSON and times, and in every interleaving of three messages. Those trials
  leave out the starts of headers that could pass for part of a field.
- That whole lines are believed after a writer dies, and that the lines which wait for one message
  are bundled and let out together correctly.
- Which beginnings are taken for dead, and what counts as a sign of a cut inside a field.
- That messages have their shapes, and that the same lines give the same records.
- Turning records into JSON and offsets into places in files, late bytes, and a change of shapes.
- Rotation, restarts, kills, power cuts and failing disks, on a simulated machine. test/live.py
  tries rotations and kills with real writers, and compares the output with that of a single run.

The runtime keeps it from writing anywhere but the output folder.
