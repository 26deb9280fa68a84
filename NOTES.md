# Notes

## Open questions
- **Can a power cut hurt flushed bytes that share a sector with unflushed ones?** SPEC.md says that whatever was flushed is preserved, so the log takes that byte by byte, and a flush carries on in the block where the last one ended. A disk that tears whole sectors would need each flush padded to the end of its block.
- **What if flushed bytes go bad, as when a disk rots?** Recovery can't tell that from a torn tail. It does as SPEC.md says, and truncates at the first bad record, even if good ones follow.

## Rules that must always hold
1. A roll that I was told is safe comes back after any power cut.
2. Rolls come back once each, in the order they were logged, with none missing in between.
3. I never get back a roll that's damaged, unfinished or that nobody logged.
4. Rolls logged after a recovery are just as safe, and nothing that a recovery cut off ever returns.
5. A recovery that's interrupted, or can't read the disk, loses nothing.
6. No lane waits forever: it's told that its roll is safe, or that the log has stopped.
7. Busy lanes share flushes, so there are far fewer flushes than rolls.

## Other rules
- A record may be empty, and has no limit on its size.
- The padding before a record counts as part of it, so damage there ends the log too.
- A disk that holds something other than a log is truncated to nothing when it's opened.
- If `replay` fails, `open` fails in the same way and truncates nothing.
- One failed call of the disk fails every append that's waiting, and all later ones, until the log is opened again. So does a panic or a limit that stops an append in the middle of its flush.
- An append that's already canceled adds nothing. One that's canceled while it waits fails with `:canceled`, and its record goes out with the next flush.
- If the first append of a batch is canceled while the others gather, the batch is flushed at once, and that append may succeed. If a panic or a limit stops it then, one of the others flushes the batch.
- An append that's flushing for the others carries on for up to 5 s past its own cancel or deadline. If the disk takes longer still, the log stops.
- There's no other time limit, so a disk that never answers holds up the lanes until their own deadlines.
- A `gather_time` under 1 ms lasts about 1 ms when it runs out, since the runtime's timed waits count whole milliseconds.
- The log only grows. There are no checkpoints.
