# Notes

## Rules that must always hold
1. If I do as README.md says, a roll that I was told is safe comes back after any power cut, however often the log has been opened again and whatever stopped it before. It's either covered by the checkpoint or replayed after it: never both, and never neither.
2. Rolls come back once each, in the order they were logged, with none missing in between.
3. I never get back a roll that's damaged or unfinished, that nobody logged, or that a recovery has cut off.
4. A recovery that's interrupted, or can't read the disk, loses nothing.
5. No lane waits forever: it's told that its roll is safe, or that the log has stopped. A checkpoint or a reading doesn't change that, however long the program takes over its summary or what it's handed.
6. Busy lanes share flushes, so there are far fewer flushes than rolls.
7. Wherever the power fails, I get back one whole checkpoint or none, never older than the last that I was told is safe.
8. A summary covers exactly the records that its count says, and none that a cut could still have lost.
9. Numbering never starts again, and the number of an undamaged, acknowledged roll is never given out again.
10. If a byte of a safe summary has changed, opening fails and changes nothing. So does `open` on any log with a checkpoint.
11. A reading hands me, in order, every roll from the number that I ask for on that was acknowledged before the call. Each roll that it hands me is safe, and has the number that its append returns. I only get a summary in place of some if it already stands for the one that I ask for, and then it comes first.
12. Reading changes nothing on the disk.
13. Nobody is told that the disk has failed while one of that log's writes has yet to return.
14. A screen that gives up never stops the lanes on a working disk.

## Other rules
- A record or a summary may be empty, and has no limit on its size. An empty summary differs from none.
- The padding before a record counts as part of it, so damage there ends the log too.
- If `restore` or `replay` fails, opening fails in the same way, and truncates and removes nothing.
- Opening goes on in the old file if creating, writing or flushing its copy fails. Any other failed call fails it with `:disk_failed`, as does finding damage in what it has just replayed when it copies that.
- A read that comes up short counts as a failed call.
- A cancel only counts once it has reached its task, at a wait. So one that's sent while a read blocks the thread doesn't excuse that read's failure. A deadline counts at once.
- Unless README.md has it count as a cancel, one failed call of the disk fails every append that's waiting, and all later ones, until the log is opened again. So does a disk that doesn't end where the log does, and a panic or a limit that stops an append after it's been told to lead a flush, and before its batch is safe.
- If a batch's flush fails, the log tries to cut that batch off the file before anyone is told.
- An append that's already canceled adds nothing. One that's canceled while it waits fails with `:canceled`, and its record goes out with the next flush.
- If the first append of a batch is canceled while the others gather, the batch is flushed at once, and that append may succeed. If a panic or a limit stops it then, one of the others flushes the batch.
- An append that's flushing for the others carries on for up to 5 s past its own cancel or deadline. If the disk takes longer still, the log stops once that call has returned.
- There's no other time limit, so a disk that never answers holds up the other lanes until their own deadlines.
- A `gather_time` under 1 ms lasts about 1 ms when it runs out, since the runtime's timed waits count whole milliseconds.
- A checkpoint covers the records that were safe when it was called. While it's under way, another is refused as busy. A stopped log refuses them all with `:disk_failed`.
- If the program fails, panics or is canceled before it answers, nothing changes. The same goes for a checkpoint that's stopped while it waits for a flush to end, just after the answer.
- Once a checkpoint is rearranging the disk, it's like an append that's flushing: it carries on for up to 5 s past a cancel, and a panic, a limit or a longer wait stops the log.
- A checkpoint stops the log if a call of the disk fails before it's canceled or after it's answered, or if it finds a safe record or summary damaged. It removes nothing then.
- A checkpoint flushes the records that waited for it before it returns, and that counts in `Wal.flushes()`.
- When a checkpoint returns, the disk holds at most 64 KB more than a fresh log of the summary and the later records would. What an interrupted one leaves is freed by the next recovery that succeeds.
- A reading from the number just after the last safe record doesn't use the disk. Any other that isn't refused checks the summary and every safe record, even those before the number asked for.
- A reading stops the log if a call of the disk fails before it's canceled, or if it finds a safe record or summary damaged. It hands over nothing then. A stopped log refuses all readings with `:disk_failed`, but one that has already copied its records goes on handing them over.
- If a reading or a checkpoint finds the disk bad while a batch is under way, that batch goes on, and the log stops as it ends. The caller waits for that, and fails with `:canceled` if its cancel or deadline comes first.
- If the program fails, is canceled, or panics inside `tasks.isolated`, only its own reading ends. A canceled one is handed nothing more, and fails with `:canceled`, even if it has had its last record.
- Once the program has answered, a checkpoint waits for the readings that are copying from the disk, while the lanes go on. If it's stopped then, nothing changes. Readings that come meanwhile wait for that one checkpoint, and may be handed its summary.
