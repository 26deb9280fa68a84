# Notes

## Open questions
- **Can a power cut hurt flushed bytes that share a sector with unflushed ones?** SPEC.md says that whatever was flushed is preserved, so the log takes that byte by byte, and a flush carries on in the block where the last one ended. A disk that tears whole sectors would need each flush padded to the end of its block.
- **What if flushed bytes go bad, as when a disk rots?** Recovery can't tell that from a torn tail. It does as SPEC.md says, and truncates at the first bad record, even if good ones follow.
- **Should `open` refuse a disk that was never a log?** It can't tell one from a log whose first write was torn, so it truncates it to nothing, and only `recovery.dropped_bytes` shows that. Refusing would take a header, flushed before the first record.
- **Should a log be tied to its disk?** It only checks the disk's size before each write. So an append inside another `Storage` of the same size, as when both disks are empty, is acknowledged and goes to the wrong disk, and two logs that write to one file at the same moment can overwrite each other. Ruling those out would take a token that `open` gets from `Storage` and each write passes back, which every provider would have to support.
- **Can a record's bytes come from an attacker?** The checksum has no secret, so a crafted record can come back damaged after a power cut. A check on each header would catch a flipped bit in a size, and other damage would need a cryptographic hash. Both change the format.
- **Should one lane's panic or limit stop the log for all forty?** It does if that lane has been told to lead, even before it has written anything. Nothing that was acknowledged is lost, but the log has to be opened again. Another lane could take over a batch that hasn't been taken yet, at the cost of more states in the queue.

## Rules that must always hold
1. A roll that I was told is safe comes back after any power cut.
2. Rolls come back once each, in the order they were logged, with none missing in between.
3. I never get back a roll that's damaged, unfinished or that nobody logged.
4. Rolls logged after a recovery are just as safe, and nothing that a recovery cut off ever returns.
5. A recovery that's interrupted, or can't read the disk, loses nothing.
6. No lane waits forever: it's told that its roll is safe, or that the log has stopped.
7. Busy lanes share flushes, so there are far fewer flushes than rolls.

## Other rules
- A record may be empty, and has no limit on its size.
- The padding before a record counts as part of it, so damage there ends the log too.
- If `replay` fails, `open` fails in the same way and truncates nothing.
- One failed call of the disk fails every append that's waiting, and all later ones, until the log is opened again. So does a disk that doesn't end where the log does, and a panic or a limit that stops an append once it's been told to lead a flush.
- An append that's already canceled adds nothing. One that's canceled while it waits fails with `:canceled`, and its record goes out with the next flush.
- If the first append of a batch is canceled while the others gather, the batch is flushed at once, and that append may succeed. If a panic or a limit stops it then, one of the others flushes the batch.
- An append that's flushing for the others carries on for up to 5 s past its own cancel or deadline. If the disk takes longer still, the log stops.
- There's no other time limit, so a disk that never answers holds up the lanes until their own deadlines.
- A `gather_time` under 1 ms lasts about 1 ms when it runs out, since the runtime's timed waits count whole milliseconds.
- The log only grows. There are no checkpoints.
