# lanelog
A write-ahead log that lets forty bowling lanes recover every acknowledged roll after a power cut. Each thread appends a record, which is any bytes, and waits until it's safe. Those that wait together share one flush. Recovery replays the records in order, and truncates the log at the first bad or unfinished one. A checkpoint replaces the old records with a summary of your own, while the lanes bowl on, and a score screen can catch up from the open log. A simulated disk comes with it.

## Using it
Add the package with `stet add PATH/TO/THIS/FOLDER alley/lanelog`, and put the line `  may use tasks` under its entry in your package.stet.

```stet
import alley/lanelog { Wal }
import alley/lanelog/simulated_disk { Drive, Platter, SimulatedDisk }
import alley/lanelog/storage { Storage }
import cores

const drive = Drive { flush_time: 1ms }

fn main() {
  surviving = with Platter = SimulatedDisk.new([]), Storage = drive {
    with Wal = lanelog.open(_ => {}) {
      cores.each(40, lane => {
        _ = lanelog.append("lane {lane} bowled a strike")  // It's safe once this returns.
      })
    }

    Platter.cut_power(seed: 7)
  }

  with Platter = SimulatedDisk.new(surviving), Storage = drive {
    log = lanelog.open(record => Console.print(record.utf8_lossy()))
    Console.print("{log.recovery.records} rolls came back")
  }
}
```

| Call | What it does |
|-|-|
| `open(replay, gather_time = 500us)` | Calls `replay` with each record, cuts off any torn tail, and returns the log to provide as `Wal`. Its `recovery` says how many records it found and how many bytes it dropped. A flush is put off for up to `gather_time` if more lanes are expected. On a log with a checkpoint, it fails with `:has_checkpoint` and changes nothing. |
| `recover(edit state, restore, replay, gather_time = 500us)` | Opens any log. If there's a summary, it first calls `restore` with that and its count, which is also the log's `summarized`. If the summary has changed, it fails with `:damaged_summary` and changes nothing. |
| `append(record)` | Waits until the record is safe, and returns how many records were ever logged before it. |
| `checkpoint(state, restore, replay, summarize)` | Calls `restore` and `replay` as a recovery would, and puts what `summarize` returns in place of all that. Returns the summary's count once it's safe. It fails with `:busy` if another is under way. |
| `read_from(first, edit state, restore, replay)` | Calls `replay` with each safe record from number `first` on, and its number. If a summary already stands for that record, it calls `restore` with the summary and its count, and carries on from there. Returns the number to ask for next time. If `first` is beyond the number just after the last safe record, it fails with `TooFarAhead`. |
| `Wal.flushes()` | Counts the flushes that appends have shared. |
| `Platter.cut_power_after(calls)` | Has the simulated power fail in the middle of a later call of the disk. |
| `Platter.cut_power(seed)` | Cuts it now, and returns the bytes of the log's file that survive. What wasn't flushed may be kept, lost, torn or garbled. |
| `Platter.cut_power_to_files(seed)` | Also returns any spare file that a checkpoint left, for `SimulatedDisk.from_files`. |

**If `append` fails, the record may still come back,** so don't append it again until a recovery has shown that it's missing. After `:disk_failed`, open the log again, as the next section says.

**Keep only one log open on a disk, and call `append`, `checkpoint` and `read_from` inside the `Storage` that it was opened in.**

The format is described at the top of fragments.stet and head.stet, the batching at the top of commit_queue.stet, checkpoints at the top of checkpoints.stet, and readings at the top of readings.stet and turns.stet.

In the demo, a checkpoint is taken and the fuses blow mid-game, and the lanes recover their scores and play on:

    stet build demo/main.stet -o tmp/demo && tmp/demo

## Opening it again
Open the log again once its checkpoints and readings have returned, and either its appends have too, or any of its calls has failed with `:disk_failed`. Nobody is told that while one of the log's writes has yet to return. A caller whose deadline passes first is told `:canceled`, and the log still stops.

After a failed flush, a file may have bytes that read back but that no later flush will save, and a power cut would lose every roll after them. So the log cuts off a batch whose flush fails. In case it couldn't, or the program was killed first, **each opening copies the log to a new file,** which takes the old one's place.

If the disk is full, or won't take the copy for any other reason, the log still opens in its old file, and its `is_in_new_file` is false. See Limits for what to do then.

## Checkpoints
Give the log a state to start from, and say how to restore it from a summary, replay a record into it and summarize it. Any thread may do that while the others append.

```stet
import alley/lanelog { Wal }
import alley/lanelog/simulated_disk { Drive, Platter, SimulatedDisk }
import alley/lanelog/storage { Storage }
import tasks

type Score { pins: u64 = 0 }

fn Score.restore(edit self, summary: [u8], _count: Size) { @pins = summary.load_le64(0) }

fn Score.replay(edit self, roll: [u8]) { @pins += roll[0] }

fn Score.summary(self) -> List<u8> { concat([@pins.le_bytes()]) }

fn take_checkpoint() {
  count = tasks.isolated(() => {
    lanelog.checkpoint(Score {}, Score.restore, Score.replay, Score.summary)
  }) catch tasks.StopReport(report) {
    Log.line("the checkpoint was stopped: {report}")
    return
  }

  Console.print("the summary stands for {count} rolls")
}

fn main() {
  with Platter = SimulatedDisk.new([]), Storage = Drive { flush_time: 1ms } {
    with Wal = lanelog.open(_ => {}) {
      _ = lanelog.append([7])
      _ = lanelog.append([2])
      take_checkpoint()  // the summary stands for 2 rolls
      _ = lanelog.append([9])
    }

    var score = Score {}
    log = lanelog.recover(edit score, Score.restore, Score.replay)
    Console.print("{score.pins} pins, from {log.summarized} + {log.recovery.records} rolls")
  }
}
```

**Start a checkpoint from an empty state, as a recovery does, and not from the live one.** The log hands it just the records that the summary will cover.

Appends only wait after `summarize` has returned, while the summary and the later records go to a new file, which takes two flushes. That file is at most about 5 KB larger than a fresh log of them would be. If your code fails, panics or is canceled, nothing changes. But **a panic ends the whole program unless the checkpoint is inside `tasks.isolated`,** as it is above. If the disk fails, or the checkpoint finds a safe record or summary damaged, it fails with `:disk_failed` and the log stops. **A checkpoint that fails after your answer may still come back.**

## Catching up
A screen asks for the records from the first one that it missed. Any number of threads may do that while the others append.

```stet
import alley/lanelog { Wal }
import alley/lanelog/simulated_disk { Drive, Platter, SimulatedDisk }
import alley/lanelog/storage { Storage }
import tasks

type Screen { pins: u64 = 0, next: Size = 0 }

// A summary takes the place of all that the screen has shown so far.
fn Screen.restore(edit self, summary: [u8], count: Size) {
  @pins = summary.load_le64(0)
  @next = count
}

fn Screen.show(edit self, roll: [u8], number: Size) {
  @pins += roll[0]
  @next = number + 1
}

// An isolated call can't change what it captures, so it reads into a copy of the screen. If it ends
// early, the screen stays as it was, and never counts a roll twice.
fn Screen.catch_up(edit self) {
  self = tasks.isolated(() => {
    var screen = self
    _ = lanelog.read_from(@next, edit screen, Screen.restore, Screen.show)
    screen
  }) catch tasks.StopReport(report) {
    Log.line("the screen was stopped: {report}")
    return
  }

  Console.print("{@pins} pins from {@next} rolls")
}

fn main() {
  with Platter = SimulatedDisk.new([]), Storage = Drive { flush_time: 1ms } {
    with Wal = lanelog.open(_ => {}) {
      var screen = Screen {}
      _ = lanelog.append([7])
      screen.catch_up()  // 7 pins from 1 rolls

      // The screen is switched off for these.
      _ = lanelog.append([2])
      _ = lanelog.append([9])
      screen.catch_up()  // 18 pins from 3 rolls
    }
  }
}
```

A reading copies all that it will hand over before it calls your code, so **it needs memory for the records that it has missed.** However long your code then takes on its own thread, no lane, checkpoint or other reading waits for it, and it may use the log itself. A checkpoint and a reading only wait for each other's work on the disk.

If your code fails or is canceled, only that reading ends. **The same goes for a panic only if the reading is inside `tasks.isolated`,** and you catch its `StopReport` as above. Otherwise it ends the whole program. If the disk fails, or the reading finds a safe record or summary damaged, it hands over nothing, fails with `:disk_failed` and stops the log. A stopped log refuses every reading.

If a read or a request for the size fails once the reading is canceled or past its deadline, it fails with `:canceled` instead, and the log carries on. So does a checkpoint that you haven't yet answered.

## A disk of your own
Provide the port in storage.stet, which says just what each call promises. It takes two files in one folder: the log's, which has to exist even if it's empty, and a spare that replaces it at each opening and checkpoint. A provider from before there were checkpoints needs the calls after the first row.

| Call | On a file system |
|-|-|
| `size`, `read`, `write`, `truncate`, `flush` | `fstat`, `pread`, `pwrite`, `ftruncate` and `fsync`, on the log's file |
| `create_spare` | Create the spare file, with the permissions that the log should have, or empty it |
| `write_spare`, `flush_spare` | `pwrite` and `fsync`, on the spare file |
| `promote_spare` | `rename` it over the log's file, and use it as the log's from then on. A cut has to leave one or the other under that name |
| `remove_spare` | `unlink` it, or answer `:missing` |
| `flush_folder` | `fsync` the folder |

**Once a call has ended, it must change nothing more,** or a late write could land on rolls that were logged after you opened the log again. Calls that block their own thread keep this rule, as Stet's `io` does. If a helper thread makes the change, wait for it past any cancel or deadline, as in `tasks.uncanceled(forever, () => cores.without_blocking(…))`. A panic or a limit in another task of the same `tasks.isolated` would still end that wait, so on such a disk, give each caller of the log its own.

**A checkpoint and any number of readings may call `size` and `read` at once, and while an append is writing or flushing,** so the calls mustn't share a position in the file, or a buffer. Otherwise the log makes one at a time.

## Limits
- **Opening wipes a disk that was never a log.** It can't tell one from a log whose first write was torn, so it truncates it to nothing, and only `recovery.dropped_bytes` shows that. Check the path before you open it.
- **Flushed records that go bad are taken for a torn tail.** Recovery truncates at the first bad record, even if good ones follow.
- **A checkpoint is known by two marks,** at bytes 0 and 4,096 of the file. If damage destroys both, the disk looks as if it was never a log, and is wiped. A version of this package from before there were checkpoints wipes such a log too.
- **A power cut mustn't hurt flushed bytes,** even those that share a sector with unflushed ones, since a flush carries on in the block where the last one ended.
- **With no room for a copy, opening can't make up for every failed flush.** Unsaved bytes stay in the file if the program was killed just as its flush failed, the disk refused the cut too, the flushing lane was stopped or 5 s past a cancel or its deadline, or the flush was an opening's own. Later rolls could then be lost in a power cut. So if `is_in_new_file` is false, and a flush may have failed since the machine started, make room and open the log again before you append.
- **A log isn't tied to its disk.** It writes to whichever `Storage` is nearest, and stops if that doesn't end where the log does. It can't tell apart two disks of the same size, such as two empty ones, or notice a second log that writes at the same moment.
- **The checksum is no defense against an attacker.** It has 64 bits, so random damage has about one chance in 2^64 of passing. But a record can be crafted so that it passes after some chosen damage, even one flipped bit in its size.
- **One lane's panic or limit can stop the log for all.** It does if that lane has been told to lead a flush and hasn't finished it, even before it has written anything. Nothing that was acknowledged is lost, but the log has to be opened again.
- **Once a recovery has cut off damaged records, their numbers are given out again,** so screens have to start afresh.
- **A reading may hold all that it hands over in memory.**
- **Many screens slow the lanes,** unless checkpoints keep the log short.
- **A screen that computes on a lane's thread can hold up every lane.**
- **A checkpoint needs free room,** so it can't rescue a full disk.
- **The log's file mustn't be a symbolic link.** An opening or a checkpoint would replace the link, and leave its target stale.

## Speed
In bench/busy_night.stet, forty threads log 600,000 rolls with flushes of 0.1 ms, and recover the whole log after each of three power cuts and again at the end:

    stet build bench/busy_night.stet -o tmp/busy_night && tmp/busy_night

On four quiet cores that takes about 4 s and 15,000 flushes, which is one for each round of forty rolls. A round spends 0.11 ms on its flush, and most of the other 0.15 ms on having the operating system wake the lanes, so a crowded virtual machine can be several times slower. Recovering all 600,000 takes about 70 ms, half of it for the copy. On a real file, opening a log of 1 GB took 2 s and 13 MB.

The peak is 46 MB. Of that, 34 MB is the log's 17 MB twice over, on the simulated disk and in what `cut_power` returns or an opening copies. The log itself holds only the records that are waiting for a flush.

In test/checkpointed_night.stet, the same lanes log as many rolls with a checkpoint every 100 ms. That takes about as long, and leaves 4,867 bytes on the disk. A summary is held whole in memory, twice over while it's being saved.

A reading goes through the whole file, as a recovery does, unless there's nothing new. So checkpoints keep readings quick too. In test/watched_night.stet, a new screen catches up on 600,000 rolls in about 45 ms, and one that reads every 10 ms slows the lanes by about a tenth on four cores.

## What's proved
format.stet defines the bytes that records and summaries become, and what a recovery finds in any bytes. The code is proved against that definition, and the rules are proved of the definition.

Below, a record is *safe* once the log counts it as flushed. A *batch* is the records that share a flush, and its *leader* is the caller that writes and flushes it. A *head* is the start of a checkpointed file, which holds the summary and its count.

**Appending** (lanelog.stet, commit_queue.stet)
- `append` only succeeds if its record is safe, or it has led a batch itself. It leads at most one, whose records only become safe once the disk has confirmed a write of just those records, and then a flush.
- It only writes where the disk has just said that it ends. If its flush fails, it asks the disk to cut off that batch before it stops the log, and it truncates nothing else.
- A batch holds every record that was added since the last one, in order, including its leader's own. A record only becomes safe when its own batch ends.
- There's one leader at a time. None starts while a checkpoint has paused the lanes, and nothing more becomes safe once the log has stopped.
- By the time a leader returns, it has finished its batch or stopped the log, and has signaled the other lanes to wake. A lane that puts off a flush for others to join doesn't return while it's still put off.
- `append` only stops the log if one of its calls of the disk has gone wrong, the disk doesn't end where the log does, or a reading or a checkpoint gave up on the disk during its batch. It only fails with `:disk_failed` in the first two cases, or if the log has stopped. It only fails with `:canceled` if its task is canceled, or one of its waits was cut short.

**Recovering** (lanelog.stet, fragments.stet, head.stet)
- If `recover` succeeds, it has found just the summary, the count and the records that the format defines. It keeps the bytes up to the last of them and no others, and the log writes and numbers on from there. Passing them to your `restore` and `replay` is only tested.
- It fails on a damaged summary, and truncates, creates and removes nothing then.
- `open` fails on any checkpoint, and also truncates, creates and removes nothing. That it otherwise does what `recover` does is only tested.
- `recover` flushes the file before it reads, and the folder before it hands over a summary. If it succeeds, it has flushed any truncation or rename, and left no spare file.
- It puts those bytes in a new file, which is flushed before it's renamed. It only keeps the old file if the disk has refused the new one, and `is_in_new_file` says which. That it does go on to open then is only tested.
- It never writes to the old file, never reads past the end, and doesn't truncate or replace it after a read that failed or came up short.
- Whatever the disk holds, it only fails if a call of the disk goes wrong, the summary is damaged, or `restore` or `replay` fails.

**Taking a checkpoint** (checkpoints.stet)
- It's refused if the log has stopped or another is under way, and that doesn't disturb the lanes. Once it has returned or failed, it no longer counts as under way.
- The count that it saves and returns is the number of records that were safe when it began. Before it replaces the file, it has accounted for all of them, just as a recovery would. Passing them to your code, and your summary to the new head, is only tested.
- The new file is that head, and then all of the old file after those records. It's flushed before it's renamed, and the folder is flushed before the lanes go on or the call succeeds. Once it starts on the new file, it either lets the lanes go on or stops the log.
- If it leads the records that waited for it, it writes and flushes their batch before they become safe. That it makes no later batch safe as well is only tested.

**Reading** (readings.stet, turns.stet)
- A reading changes nothing on the disk, since its only calls there are `size` and `read`.
- While it copies, it only reads safe bytes, and no checkpoint replaces the file. A checkpoint waits for that copying before it pauses the lanes, and a reading that's waiting goes before the next checkpoint.
- Before it hands anything over, it has found any summary and every safe record after it, just as a recovery would.
- If it succeeds, it has handed over all of its copy, once each and in order, with any summary first. **That the copy holds just what you asked for, under the right numbers, is only tested.** So is the number that it returns.
- It hands over nothing for a number beyond the last safe record. It only succeeds then for the very next number, and returns that.
- If its copying fails with `:disk_failed`, the log has stopped. Copying never pauses the lanes, and doesn't stop the log if it succeeds.
- If it gives up on the disk while a batch has a leader, the log stops as that batch ends, and not before. The same goes for a checkpoint that's reading the records. That they do give up on a bad disk is only tested.

**The format** (proofs/round_trip.stet, proofs/damage.stet, proofs/heads.stet)
- A recovery finds the records that were written. Those that are written after any recovery come back after just those that it found, and its truncation loses none.
- No bytes that a cut leaves after the flushed ones can lose, change or move a flushed record or summary.
- A record that's cut short at any byte isn't returned. Nor is one with a single changed byte, or anything after it, unless that byte is part of a fragment's size. That case and wider damage are only tested.
- A checkpoint's new file gives back its summary, its count and just the later records. Its head adds less than 4,667 bytes to the summary. If any one byte of the head changes, the disk is refused. Wider damage is only tested.

**All together, in a model** (proofs/night.stet)

The model follows one log from a recovery to the next power cut, with its calls in any order. It runs the real code for batches and checksums, and takes a rename as one step. Nothing proves that `recover`, `append`, `checkpoint` and `read_from` behave as it does.
- From any disk that can be opened, every acknowledged record is either covered by the summary or comes back intact under its own number, whatever a cut leaves after the flushed bytes. The summary's count never goes down, and only covers safe records.
- Unless the log has stopped, the bytes that a reading would copy from hold every safe record that the summary doesn't cover, under its own number, and no cut can lose one. Only replacing the file changes those bytes.

**What these proofs leave out**
- They don't say that a call ever returns. That each wait ends is only tested.
- They don't say that a checkpoint or a reading succeeds when it should, or which error it fails with. That's only tested.
- They say nothing of how a call ends if a panic or a limit stops it. Only the parser of a fragment is proved never to panic.
- They assume that the disk keeps the promises in storage.stet, that the runtime's lock works, and that your closures don't use the log or its disk. A reading's closures that do use the log are only tested. The proofs about `open`, `recover`, `checkpoint` and `read_from` are checked for the closures that this project passes.
- They assume that only one log changes the disk. What happens from one opening to the next, with no power cut between, is only tested.

## What's only tested
That real threads keep the rules in NOTES.md from end to end is tested. So is that no lane waits forever, how long a timekeeper waits, that busy lanes share flushes, what a cancel, a panic or a limit does, which failures of a checkpoint or a reading stop the log, how its whole file compares in size with a fresh log, and the simulated disk.
- The format is compared with a plain version, and a sample log is cut short and damaged at every byte. Whole blocks are also lost, repeated, swapped and blanked.
- A head is damaged at every byte and every sector.
- The simulated disk is compared with a plain version, its renames are checked by examples, and its flushes are timed on the real clock.
- On a disk that writes wherever it's told to, a log meets a second log, the wrong disk and a disk that's been cut short.
- On files that lose what a failed `fsync` should have saved, flushes and other changes fail at drawn moments. The log is opened again, also on a full disk, and the power is then cut.
- On a disk that waits for its helpers as described above, each write, truncation and rename is held up past its caller's deadline, and the log is opened again as soon as that caller returns.
- The power is cut at each call of the disk, with and without checkpoints and readings, and again during the next recovery or the appends after it.
- Lanes and checkpoints run in simulated orders with disk faults, deadlines and panics, and on real threads at full size. A timekeeper is stopped at each of its steps.
- Readings join them in simulated orders with disk faults, and on real threads. They're tried from every number of generated logs, and are canceled or panic at chosen moments.
- Drawn callers with deadlines and panics meet failed reads during a slow write. Each call of a reading or an unanswered checkpoint is interrupted, however the disk reports that.
- The checkpoint and the screen in this README are run as they're written, and made to panic.

## What's checked at run time
Sums of sizes, the positions that sealing uses, that a lane only asks about a record that was added, that a batch is only taken while there's a leader or the log has stopped, that a checkpoint only takes the disk while the queue is paused and has no leader, that it leaves the log's end at the same place in a block, that the bytes to be copied lie in order within the file, and that a reading meets a summary before any record.
