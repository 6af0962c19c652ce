# Notes

## Open questions
SPEC.md is a brief, so these are my decisions. The owner may want others.

1. **What does "equally well" mean?** With enough unseen interruptions, any byte could belong to any
   open message. I compare whole readings of the log, keep those that need the fewest, and emit a
   message only if they all have it, at the same offsets.
2. **What does a shape look like?** One template for each kind of message, in a file. A message is
   one line, and begins with a header of fixed width.

## Rules that must always hold
1. Every byte of the log comes out exactly once, in a message or in a scrap.
2. The offsets beside a message or a scrap lead to exactly its bytes in the log.
3. A fragment that fits two open messages equally well is never guessed into either.
4. Every message that comes out has one of the given shapes.
5. The results don't depend on how the reads were split, or on when the follower was restarted.
6. A rotation, a kill or a power cut loses nothing and repeats nothing.
7. The log is only ever read.
