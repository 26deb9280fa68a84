# Notes

## Rules that must always hold
1. If I do as README.md says, a roll that I was told is safe comes back after any power cut, however often the log has been opened again and whatever stopped it before. It's either covered by the checkpoint or replayed after it: never both, and never neither.
2. Rolls come back once each, in the order they were logged, with none missing in between.
3. I never get back a roll that's damaged or unfinished, that nobody logged, or that a recovery has cut off.
4. A recovery that's interrupted, or can't read the disk, loses nothing.
5. No lane waits forever: it's told that its roll is safe, or that the log has stopped. A checkpoint or a reading doesn't change that, however long the program takes over its summary or what it's handed.
6. Busy lanes share flushes, so there are far fewer flushes than rolls.
7. Wherever the power fails, I get back one whole checkpoint or none, never older than the last that I was told is safe.
8. A summary covers exactly the records that its count says, and none that a cut could still have lost.
9. Numbering never starts again, and the number of an undamaged, acknowledged roll is never given out again.
10. If a byte of a safe summary has changed, opening fails and changes nothing. So does `open` on any log with a checkpoint.
11. A reading hands me, in order, every roll from the number that I ask for on that was acknowledged before the call. Each roll that it hands me is safe, and has the number that its append returns. I only get a summary in place of some if it already stands for the one that I ask for, and then it comes first.
12. Reading changes nothing on the disk.
13. Nobody is told that the disk has failed while one of that log's writes has yet to return.
14. A screen that gives up never stops the lanes on a working disk.

## Other rules
### Records and opening
- A record or a summary may be empty, and has no limit on its size. An empty summary differs from none.
- The padding before a record counts as part of it, so damage there ends the log too.
- If `restore` or `replay` fails, opening fails in the same way, and truncates and removes nothing.
- A refused copy is one whose creation, write or flush fails. Any other failed call fails the opening with `:disk_failed`, as does finding damage in what it has just replayed when it copies that.
- A read that comes up short counts as a failed call.

### Appends
- When the log stops, every append that's waiting fails, and so does every later append, checkpoint and reading, with `:disk_failed`.
- If a batch's flush fails, the log tries to cut that batch off the file before anyone is told. Its unsaved bytes stay there if the program is killed just then, the disk refuses the cut too, or the flushing lane is stopped or is 5 s past a cancel or its deadline. They also stay if the flush was an opening's own.
- An append that's already canceled adds nothing. One that's canceled while it waits fails with `:canceled`, and its record goes out with the next flush.
- If the first append of a batch is canceled while the others gather, the batch is flushed at once, and that append may succeed. If a panic or a limit stops it then, one of the others flushes the batch.
- An append that's flushing for the others carries on for up to 5 s past its own cancel or deadline. If the disk takes longer still, the log stops once that call has returned. A panic or a limit that comes after its batch is safe doesn't stop the log.
- There's no other time limit, so a disk that never answers holds up the other lanes until their own deadlines.
- A `gather_time` under 1 ms lasts about 1 ms when it runs out, since the runtime's timed waits count whole milliseconds.

### Checkpoints
- Once the program has answered, a checkpoint waits for the readings that are copying from the disk, while the lanes go on, and then for any flush to end. If it's stopped during either wait, nothing changes. Readings that come meanwhile wait for that one checkpoint, and may be handed its summary.
- Once a checkpoint is rearranging the disk, it's like an append that's flushing: it carries on for up to 5 s past a cancel, and a panic, a limit or a longer wait stops the log.
- A checkpoint that finds the disk bad removes nothing.
- A checkpoint flushes the records that waited for it before it returns, and that counts in `Wal.flushes()`.
- When a checkpoint returns, the disk holds at most 64 KB more than a fresh log of the summary and the later records would, and in practice about 5 KB. What an interrupted one leaves is freed by the next recovery that succeeds.

### Readings
- A reading from the number just after the last safe record doesn't use the disk. Any other that isn't refused checks the summary and every safe record, even those before the number asked for.
- A reading that finds the disk bad hands over nothing. One that has already copied its records goes on handing them over, even if the log stops.
- A canceled reading is handed nothing more, and fails with `:canceled`, even if it has had its last record.

### A bad disk during a reading or a checkpoint
- If a read or a request for the size fails once a reading is canceled or past its deadline, the reading fails with `:canceled`, and the log carries on. So does a checkpoint that hasn't been answered yet. Damage stops the log whenever it's found.
- A cancel only counts once it has reached its task, at a wait. So one that's sent while a read blocks the thread doesn't excuse that read's failure. A deadline counts at once.
- If either finds the disk bad while a batch is under way, that batch goes on, and the log stops as it ends. The caller waits for that. If its cancel or deadline comes first, it fails with `:canceled`, and the log still stops.
