# Reviews

## 2027-01-06, of af63c90

### Bugs, worst first
**1. Acknowledged rolls are lost if the log is opened again after a reading or a checkpoint has failed during a slow write.**
- Input: a real file, written by `pwrite` and `fsync` as README.md's table says, holds "7" and "2". A lane appends "a", and the disk stalls for 8 s before it does that write. After 0.1 s, another thread calls `read_from(0, …)` inside `tasks.limit_waits(1s, …)`, and its read answers `:failed("EIO")`. At 6 s the reading fails with `:disk_failed`. That thread opens the log again, and appends "b" and "c". Once both threads have ended, the log is opened a last time.
- Right answer: each acknowledged roll has its own number, and comes back (SPEC.md, and rules 1 and 4 in NOTES.md). The caller did as README.md says: the old log had stopped, and its readings and checkpoints had returned. Without the deadline, the same program is told 2, 3 and 4, and gets all five rolls back.
- What it did: "b" was acknowledged as 2, "c" as 3, and then "a" as 2 too. The recovery gave "7", "2" and "a", and dropped 12 bytes. So "b" and "c" were lost, with no power cut. A checkpoint in place of the reading did the same.

**2. A screen's panic ends every lane, unless the caller has wrapped the reading in `tasks.isolated`.**
- Input: the log holds an empty record. Under `cores.each`, one thread appends, and another reads from 0 and adds up `roll[0]`, as README.md's screen does.
- Right answer: only that reading ends, as README.md, NOTES.md and the ticket say. None of them mentions `tasks.isolated`, and the example doesn't use it.
- What it did: the whole program ended, with code 101. That's usual for a panic in Stet, but it isn't what a caller is promised.

**3. A busy screen that shares a thread with one lane can hold up all the lanes.**
- Input: three lanes append, each on its own thread. The first thread also runs a reading, by `tasks.all`, whose `replay` computes for 2 s without waiting.
- Right answer: at least the other two lanes go on. README.md says, "However long your code then takes, no lane, checkpoint or other reading waits for it".
- What it did: in one run of four, all three lanes waited 1.98 s for an append. In the others only the first did, and the rest waited under 2 ms.

### For the owner to decide
Each of these was seen, and follows from a gap or a limit that README.md or NOTES.md names.
1. **May a screen for each lane make the night twelve times slower?** Forty lanes logged 600,000 rolls with no checkpoints, on four cores. That took 6 s with no screen or with one that read every 10 ms, 8.5 s with four, and 75 s with forty. The ticket lets a reading be as slow as a recovery, but also says that appends stay as fast.
2. **May readings take this much memory?** Forty slow screens that caught up on those 600,000 rolls at once took 1 GB, for a log of 12 MB. This is the open question in NOTES.md.
3. **Should a screen be told when rolls that it has shown are gone?** A screen had shown "7", "2" and "X", and then a bit of "2" flipped. "9" was still acknowledged as 3, and the next reading stopped the log. Opening it again dropped all but "7", which is a settled limit. But "a", "b" and "c" then got the numbers 1 to 3, and the screen's reading from 3 was handed just "c". So it keeps two rolls that are gone and misses two, with no error.
4. The settled limit on wiping still stands. Opening emptied a file of text, and also a checkpointed log whose first 8 KB were zeroed.

### Tried, with nothing found
- README.md's three examples, from a project that adds the package.
- 12,755 simulated power cuts on real threads, with 4.4 million rolls of up to 70 KB. Up to forty lanes, four screens and two threads that took checkpoints ran at once, and three calls in ten had a deadline under 1 ms.
- A real file, with forty lanes, three screens and checkpoints, killed 150 times over about a million rolls. Fourteen kills left a spare file.
- Records and summaries of every size under 1,100 bytes, the log's own file as a summary and twice as a record, a summary of no records, and readings from either side of a summary's count and from 2^56.
- A CPU limit that stopped a reading, a checkpoint and an append, 400 times each, and a memory limit that stopped a reading. Nothing hung. The log carried on after each reading, and stopped after each of the others, as NOTES.md allows.

### What's called proved
Each of these slips was planted in a copy, and the claims of the changed function still proved. README.md now calls those parts only tested.
- A reading starts from the wrong number, or hands over nothing and still returns the next number.
- Every reading is refused, or every checkpoint that has a record to cover.
- A checkpoint that flushes the rolls that waited goes on to finish a second batch, without writing it.
- `open` passes only the first byte of each record to `replay`.
- A reading or a checkpoint stops the log without waiting for a write that's under way.
