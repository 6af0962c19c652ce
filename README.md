# untangle

Follows a log in which several processes break into one another's half-finished lines, and rebuilds
their messages. What it can't be sure of goes to a file of scraps. It runs on Linux.

    stet build -o tmp/untangle
    tmp/untangle --shapes example/shapes --out tmp/untangled --finish example gateway.log

That reads example/gateway.log.1 and then example/gateway.log:

    PAY gw1 #41 len=8 cents=1250 memo=two REFUND gw2 #7 order=00c0ffee cents=300
    teas end=gw1#41
    REFUND gw1 #42 REFUND gw2 #8 order=0000beef cents=99
    order=0000cafe cents=5000

The payment is put together across the rotation, in tmp/untangled/messages.jsonl:

    {"shape":"refund","text":"REFUND gw2 #7 order=00c0ffee cents=300\n","sources":[{"file":1,"offset":38,"length":39}]}
    {"shape":"pay","text":"PAY gw1 #41 len=8 cents=1250 memo=two teas end=gw1#41\n","sources":[{"file":1,"offset":0,"length":38},{"file":2,"offset":0,"length":16}]}

Nothing says which gateway refunded the 99 cents, so the last two lines go to scraps.jsonl.

## Running it

    untangle --shapes FILE --out FOLDER [options] LOG_FOLDER LOG_NAME

It reads the rotated files, oldest first, and then follows the live one until a signal stops it.
However it's stopped, the next run with the same `--out` goes on from there.

| Option | |
|-|-|
| `--once` | Stop at the end of the log, and keep what's open for the next run |
| `--finish` | Stop at the end of the log, and give up on what's open |
| `--window BYTES` | How much of the log one message may be spread over (1048576) |
| `--grace DURATION` | How long a rotated file has to be quiet before the live one is read (2s) |

It exits with 2 for a bad option or shapes file, and with 1 if it can't read or write. Scraps aren't
a failure.

## Shapes

Each line of the shapes file has a name and a template, as in [example/shapes](example/shapes).

| Field | Matches |
|-|-|
| `{digits}`, `{hex}` | One or more of those |
| `{word}` | Letters, digits, `_`, `-` and `.` |
| `{text}` | Anything but a newline, or nothing |
| `{writer}` | A word that names the process, which writes one message at a time |
| `{seq}` | A number that goes up by one with each of that writer's messages |
| `{length}` | The size in bytes of `{body}`, or if there's none, of the line without its newline |
| `{body}` | Text of the declared length |

`{hex:8}` has a fixed width, and `{{` and `}}` are braces. A writer, a number or a length that comes
twice has to be the same both times. The *header* is all that comes before the first field without
a width, so it can include a timestamp such as `{digits:2}:{digits:2}`.

## Output

| File | A line for each |
|-|-|
| messages.jsonl | message, with its `shape`, its `text` and the `sources` of its bytes |
| scraps.jsonl | scrap, with a `reason` in place of the shape |
| files.jsonl | log file, with the number that sources use, and the name and inode that it had |

Bytes that aren't UTF-8 come as `base64` in place of `text`. The folder also has the checkpoint.

| Reason | The bytes |
|-|-|
| `ambiguous` | could be read in more than one way |
| `unfinished` | begin a message whose end never came |
| `stray` | fit no shape and no open message |
| `too_tangled` | came while there were too many possibilities to follow |
| `late` | were added to a rotated file after it had been left behind |

## How it decides

It keeps several *readings* of the log, which are ways of sharing out the bytes among messages. The
best ones suppose the fewest seams that no header or newline marks. A message comes out only if the
best readings all have it, at the same offsets. No clock is involved.

A cut is *between fields* if it's at either end of a field, just before the newline, or on either
side of a space, a tab or an ASCII punctuation mark in the template's fixed text. Any other cut is
*inside a field*, as in a field's value or between two letters or digits of fixed text. If a header
has fields, such as a time, so is every cut before the end of its last one.

How much can be repaired depends on the shapes. It helps most to *seal* a message, as the example's
`pay` does: declare its length, and end it with its writer and number again. These are single runs
of 20,000 sealed messages from three simulated writers, with 6 to 8% of them torn:

| The writers are cut off | Torn ones repaired | Whole ones kept |
|-|-:|-:|
| between fields | 58% | 97% |
| at any byte | 90% | over 99% |
| when a buffer fills | 96% | over 99% |

**Where writers are cut off inside fields, the simplest reading isn't always the true one.** In those
trials, and the same with eight writers, 2 of 80,000 sealed messages came out with the wrong text,
and 20 with the right text from the wrong offsets. With no length and no ending, up to 6 in 1,000
were wrong, and with no writer or number either, 2 in 100. It's worse under very heavy load: with
40% of the lines torn, 31 of 20,000 sealed messages were wrong, and 40% became scraps.

It reads about 10 MB/s of whole lines, and 1 to 5 MB/s if a few are torn. Where many are, or a shape
gives little to go on, that can fall to 25 KB/s.

## What's proved, and what's tested

Proved, for the calls that return:
- Each byte that's fed to the matcher is either still held or in exactly one record, unchanged and
  at its own offset, and finishing leaves none held. That the matcher never asks for a byte twice
  is checked on every call.
- However the reads are split, they're cut into the same lines.
- Each step that compares readings is cautious: dropping those that are behind keeps all the best,
  merging two equally good ones keeps only what both found, and what's let out is in every one.
- A commit adds no output until its checkpoint has been saved.

Only tested:
- That nothing is guessed from start to finish, since that also depends on which readings the search
  finds. Writers that are only cut off between fields never got a wrong message, in generated trials
  and in every interleaving of three messages.
- That messages have their shapes, and that the same lines give the same records.
- Turning records into JSON and offsets into places in files, late bytes, and a change of shapes.
- Rotation, restarts, kills, power cuts and failing disks, on a simulated machine. test/live.py
  tries rotations and kills with real writers, and compares the output with that of a single run.

The runtime keeps it from writing anywhere but the output folder.
