# Reviews

## 2027-01-06, of af63c90

### Bugs, worst first
**1. Acknowledged rolls are lost if the log is opened again after a reading or a checkpoint has failed during a slow write.**
- Input: a real file, written by `pwrite` and `fsync` as README.md's table says, holds "7" and "2". A lane appends "a", and the disk stalls for 8 s before it does that write. After 0.1 s, another thread calls `read_from(0, …)` inside `tasks.limit_waits(1s, …)`, and its read answers `:failed("EIO")`. At 6 s the reading fails with `:disk_failed`. That thread opens the log again, and appends "b" and "c". Once both threads have ended, the log is opened a last time.
- Right answer: each acknowledged roll has its own number, and comes back (SPEC.md, and rules 1 and 4 in NOTES.md). The caller did as README.md says: the old log had stopped, and its readings and checkpoints had returned. Without the deadline, the same program is told 2, 3 and 4, and gets all five rolls back.
- What it did: "b" was acknowledged as 2, "c" as 3, and then "a" as 2 too. The recovery gave "7", "2" and "a", and dropped 12 bytes. So "b" and "c" were lost, with no power cut. A checkpoint in place of the reading did the same.

**2. A screen's panic ends every lane, unless the caller has wrapped the reading in `tasks.isolated`.**
- Input: the log holds an empty record. Under `cores.each`, one thread appends, and another reads from 0 and adds up `roll[0]`, as README.md's screen does.
- Right answer: only that reading ends, as README.md, NOTES.md and the ticket say. None of them mentions `tasks.isolated`, and the example doesn't use it.
- What it did: the whole program ended, with code 101. That's usual for a panic in Stet, but it isn't what a caller is promised.

**3. A busy screen that shares a thread with one lane can hold up all the lanes.**
- Input: three lanes append, each on its own thread. The first thread also runs a reading, by `tasks.all`, whose `replay` computes for 2 s without waiting.
- Right answer: at least the other two lanes go on. README.md says, "However long your code then takes, no lane, checkpoint or other reading waits for it".
- What it did: in one run of four, all three lanes waited 1.98 s for an append. In the others only the first did, and the rest waited under 2 ms.

### For the owner to decide
Each of these was seen, and follows from a gap or a limit that README.md or NOTES.md names.
1. **May a screen for each lane make the night twelve times slower?** Forty lanes logged 600,000 rolls with no checkpoints, on four cores. That took 6 s with no screen or with one that read every 10 ms, 8.5 s with four, and 75 s with forty. The ticket lets a reading be as slow as a recovery, but also says that appends stay as fast.
2. **May readings take this much memory?** Forty slow screens that caught up on those 600,000 rolls at once took 1 GB, for a log of 12 MB. This is the open question in NOTES.md.
3. **Should a screen be told when rolls that it has shown are gone?** A screen had shown "7", "2" and "X", and then a bit of "2" flipped. "9" was still acknowledged as 3, and the next reading stopped the log. Opening it again dropped all but "7", which is a settled limit. But "a", "b" and "c" then got the numbers 1 to 3, and the screen's reading from 3 was handed just "c". So it keeps two rolls that are gone and misses two, with no error.
4. The settled limit on wiping still stands. Opening emptied a file of text, and also a checkpointed log whose first 8 KB were zeroed.

### Tried, with nothing found
- README.md's three examples, from a project that adds the package.
- 12,755 simulated power cuts on real threads, with 4.4 million rolls of up to 70 KB. Up to forty lanes, four screens and two threads that took checkpoints ran at once, and three calls in ten had a deadline under 1 ms.
- A real file, with forty lanes, three screens and checkpoints, killed 150 times over about a million rolls. Fourteen kills left a spare file.
- Records and summaries of every size under 1,100 bytes, the log's own file as a summary and twice as a record, a summary of no records, and readings from either side of a summary's count and from 2^56.
- A CPU limit that stopped a reading, a checkpoint and an append, 400 times each, and a memory limit that stopped a reading. Nothing hung. The log carried on after each reading, and stopped after each of the others, as NOTES.md allows.

### What's called proved
Each of these slips was planted in a copy, and the claims of the changed function still proved. README.md now calls those parts only tested.
- A reading starts from the wrong number, or hands over nothing and still returns the next number.
- Every reading is refused, or every checkpoint that has a record to cover.
- A checkpoint that flushes the rolls that waited goes on to finish a second batch, without writing it.
- `open` passes only the first byte of each record to `replay`.
- A reading or a checkpoint stops the log without waiting for a write that's under way.

## 2027-01-06, of 074b23d
The code is the same as in the review above, so its bugs still stand. This one looked mostly at a disk of one's own. All three bugs use a provider that follows README.md's table with Stet's `io`, opens the file for each call, and answers `:failed` when a call fails, unless it says otherwise. None of them was seen on the simulated disk that comes with the package.

### Bugs, worst first
**1. After one failed `fsync`, opening the log again can lose every roll that's acknowledged from then on.**
- Input: the provider runs on std's `FakeDisk`, which treats a failed sync as Linux does: the bytes still read back, but no later sync saves them. Append 212 rolls of 8 bytes, and set `Disk.failing_syncs = 1`. The next append, which reaches a new 4 KB block, fails with `:disk_failed`. Open the log again, append 1,000 rolls, call `Disk.restart(0)`, and open it once more.
- Right answer: the 1,000 rolls come back, or aren't acknowledged (SPEC.md, and rules 1 and 4 in NOTES.md). The caller did as README.md says, with `fsync` for `flush`, and "After `:disk_failed`, open the log again". storage.stet does ask that a flush save what an earlier one failed to, but `fsync` doesn't.
- What it did: the first reopening replayed 213 rolls, and the 1,000 were acknowledged as 213 to 1,212. The last one found 212 rolls, and cut off 19,342 bytes, with no error. `Disk.drop_cache()` in place of the power cut also left 212. Nothing was lost without the failed sync, or when the failed batch stayed in its block. I didn't make a real disk's `fsync` fail.

**2. A lane's deadline during a slow write loses later rolls, even if every append has returned before the log is opened again.**
- Input: a real file holds "7" and "2". The provider writes inside `cores.without_blocking`, which Stet's guide gives for files that may be slow, and answers `:canceled` if that's interrupted. A lane appends "a" inside `tasks.limit_waits(1s, …)`, and its `pwrite` is held up for 8 s (by `strace -e inject=pwrite64:delay_enter=8000000:when=3`). At 6 s the append fails with `:canceled`, and the next fails with `:disk_failed`. Open the log again, append "b" and "c", wait 4 s, and recover.
- Right answer: "b" and "c" come back, or aren't acknowledged (rules 1 and 4). Unlike bug 1 of the first review, this has no reading, checkpoint or disk error, and it heeds README.md's warning to "let every append return before you open the log again". Neither README.md nor storage.stet says that a provider mustn't give up on a write.
- What it did: "b" was acknowledged as 2 and "c" as 3. The recovery gave "7", "2" and "a", and dropped 12 bytes. With a deadline of 100 s, nothing was lost.

**3. A screen that's canceled in the middle of a read can stop the log for all the lanes.**
- Input: a working real file holds 200,000 rolls, and the provider reads inside `cores.without_blocking`. A screen calls `read_from(0, …)` inside `tasks.limit_waits(2ms, …)`, and then a lane appends.
- Right answer: the reading fails with `:canceled`, and the append returns 200,000. The ticket, README.md and NOTES.md all say that a cancel ends only that reading. They also say that a failed call of the disk stops the log, but this call was only interrupted, and storage.stet, which "says just what each call promises", gives a read no answers but `ok` and `failed`.
- What it did: the first reading failed with "the log's disk failed: gave up waiting for the disk", and so did the append. A checkpoint with that deadline did the same. The log carried on through 200 cancels of each when the provider answered `:canceled`, which neither page mentions. It also carried on when the provider's reads blocked the thread.

### For the owner to decide
1. **Should a checkpoint that has no room stop the lanes?** On a `FakeDisk` with 100 KB free, the log filled it after 5,175 rolls. Three times I opened it again and took a checkpoint, and each failed on the spare file with `:disk_failed`. No roll was lost, but the log can't free its own space once the disk is full.
2. **May the log's file be a symbolic link?** With README.md's `rename`, a checkpoint replaced the link and left its target behind. "X" was then acknowledged as 2, but opening the target gave just "7" and "2", with no error. README.md asks for two files in one folder, and doesn't mention links.
3. **Should one lane's memory limit stop the log?** A lane with a limit of 8 MB appended a record of 30 MB, and the next lane's append failed with "a flush was abandoned". That's the limit that README.md names, and it takes only one oversized record.

### Tried, with nothing found
- 7,700 readings that a CPU limit stopped, on up to forty threads at once, and 600 rounds of eight lanes, or lanes and checkpoints, under the same limit. No later call hung or was refused as busy.
- Appends of 1 KB to 30 MB under memory limits from 1 byte up. Each record came back whole or not at all.
- A record and a summary of 256 MB and of 1 GB. They came back whole, and the time grew with the size, to about 1 s a call.
- Batching on one core, with 256 threads, with 10,000 tasks, with lanes of different speeds, and with a `gather_time` of zero or less. With the default, and flushes of 0.1 ms, forty busy lanes took one flush a round.
- Readings whose closures append and take checkpoints, and checkpoints whose closures append and read, on a real file. A recovery whose deadline passes in `replay`.
- Simulated flushes of 1 µs to 2.5 ms, none of which ended early. The demo, the benchmark (4.8 s and 45 MB), and `stet prove deps` from a project that adds the package.
