# lanelog
This package is a write-ahead log, which lets forty bowling lanes get back every acknowledged roll after a power cut. Each lane appends a record from its own thread, and waits to be told that it's safe. A record can be any bytes. Lanes that wait together share one flush, since flushes are the slow part.

You can also replace the old records with a summary, and let a score screen catch up, while the lanes bowl on. A simulated disk comes with the package, and you can provide a real one.

## Appending and recovering
Add the package with `stet add PATH/TO/THIS/FOLDER alley/lanelog`, and put the line `  may use tasks` under its entry in your package.stet. In this program, forty lanes each log a roll, the power fails, and the rolls come back.

```stet
import alley/lanelog { Wal }
import alley/lanelog/simulated_disk { Drive, Platter, SimulatedDisk }
import alley/lanelog/storage { Storage }
import cores

const drive = Drive { flush_time: 1ms }

fn main() {
  surviving = with Platter = SimulatedDisk.new([]), Storage = drive {
    with Wal = lanelog.open(_ => {}) {
      cores.each(40, lane => {
        _ = lanelog.append("lane {lane} bowled a strike")  // It's safe once this returns.
      })
    }

    Platter.cut_power(seed: 7)
  }

  with Platter = SimulatedDisk.new(surviving), Storage = drive {
    var rolls = List<Text>()
    with Wal = lanelog.open(record => rolls.push(record.utf8_lossy())) {
      Console.print("{rolls.size} rolls came back")  // 40 rolls came back

      number = lanelog.append("lane 0 bowled a spare")
      Console.print("the next is number {number}")  // the next is number 40
    }
  }
}
```

`open` hands you each record in order, and cuts the log off at the first one that's bad or unfinished. It returns the log, which you provide as `Wal`, and whose `recovery` says how many records were found and how many bytes were dropped. `append` returns the record's number, which is how many were ever logged before it.

The simulated disk's `cut_power` keeps what was flushed, and may keep, lose or garble the rest. `Platter.cut_power_after(calls)` has the power fail in the middle of a later call. `stet doc lanelog.stet -v` and `stet doc simulated_disk.stet -v` describe every call, and `stet run demo/main.stet` plays a game in which the fuses blow.

## Keeping rolls safe
### What a caller has to do
- **Check the path before you open it.** A disk that was never a log looks like one whose first write was torn, so opening wipes it. Only `recovery.dropped_bytes` shows that.
- **Keep only one log open on a disk, and use it inside the `Storage` that it was opened in.** The log stops if the nearest disk doesn't end where it does. But it can't tell apart two disks of the same size, or notice a second log that writes at the same moment.
- **Don't repeat a failed append until a recovery has shown that it's missing,** since its record may still come back. So may a checkpoint that fails after you've given it the summary.
- **After `:disk_failed`, open the log again,** since it has stopped. It stops when a call of the disk fails, or when a checkpoint or a reading finds damage.
- **Before you open it again, let its checkpoints and readings return.** Let its appends return too, unless one of its calls has failed with `:disk_failed`. Being told `:canceled` isn't enough.
- **If the opened log's `is_in_new_file` is false, and a flush may have failed since the machine started, make room and open it again before you append.** A failed flush can leave bytes that read back but are never saved, and a power cut would then lose every roll after them. So each opening copies the log to a new file. If the disk won't take that copy, the log opens in its old file, and this flag tells you.
- **Start a checkpoint from an empty state, and not from the live one.** The log hands it all that the summary has to cover.
- **Run checkpoints and readings inside `tasks.isolated`,** as the examples below do, or a panic in your code ends the whole program.
- **Start every screen afresh once a recovery has cut off damaged records,** since their numbers are given out again.
- **Give a screen its own thread.** One that computes on a lane's thread can hold up every lane.

### What a disk has to do
To use a disk of your own, provide the port in storage.stet, which says just what each call promises. It takes two files in one folder: the log's, and a spare that replaces it at each opening and checkpoint.

| Call | On a file system |
|-|-|
| `size`, `read`, `write`, `truncate`, `flush` | Use `fstat`, `pread`, `pwrite`, `ftruncate` and `fsync` on the log's file. |
| `create_spare` | Create the spare file, with the permissions that the log should have, or empty it. |
| `write_spare`, `flush_spare` | Use `pwrite` and `fsync` on the spare file. |
| `promote_spare` | `rename` it over the log's file, and use it as the log's from then on. A cut has to leave one or the other under that name. |
| `remove_spare` | `unlink` it, or answer `:missing`. |
| `flush_folder` | `fsync` the folder. |

- **The log's file has to exist, even if it's empty, and mustn't be a symbolic link.** The rename would replace the link, and leave its target stale.
- **A power cut mustn't hurt flushed bytes,** even those that share a sector with unflushed ones.
- **Once a call has ended, it must change nothing more,** or a late write could land on rolls that were logged after you opened the log again. Calls that block their own thread keep this rule, as Stet's `io` does. If a helper thread makes the change, wait for it past any cancel or deadline, as in `tasks.uncanceled(forever, () => cores.without_blocking(…))`. A panic or a limit in another task of the same `tasks.isolated` would still end that wait, so on such a disk, give each caller of the log its own.
- **Calls mustn't share a buffer, or a position in the file.** A checkpoint and any number of readings may call `size` and `read` at once, even while an append is writing or flushing. Otherwise the log makes one call at a time.

## Checkpoints
A checkpoint replaces the records so far with a summary of your own. You say how to restore a state from a summary, how to replay a record into it, and how to summarize it. From then on, open the log with `recover`, since `open` fails with `:has_checkpoint`.

```stet
import alley/lanelog { Wal }
import alley/lanelog/simulated_disk { Drive, Platter, SimulatedDisk }
import alley/lanelog/storage { Storage }
import tasks

type Score { pins: u64 = 0 }

fn Score.restore(edit self, summary: [u8], _count: Size) { @pins = summary.load_le64(0) }

fn Score.replay(edit self, roll: [u8]) { @pins += roll[0] }

fn Score.summary(self) -> List<u8> { concat([@pins.le_bytes()]) }

fn take_checkpoint() {
  count = tasks.isolated(() => {
    lanelog.checkpoint(Score {}, Score.restore, Score.replay, Score.summary)
  }) catch tasks.StopReport(report) {
    Log.line("the checkpoint was stopped: {report}")
    return
  }

  Console.print("the summary stands for {count} rolls")
}

fn main() {
  with Platter = SimulatedDisk.new([]), Storage = Drive { flush_time: 1ms } {
    with Wal = lanelog.open(_ => {}) {
      _ = lanelog.append([7])
      _ = lanelog.append([2])
      take_checkpoint()  // the summary stands for 2 rolls
      _ = lanelog.append([9])
    }

    var score = Score {}
    log = lanelog.recover(edit score, Score.restore, Score.replay)
    Console.print("{score.pins} pins, from {log.summarized} + {log.recovery.records} rolls")
  }
}
```

Any thread may take a checkpoint, but it fails with `:busy` while another is under way. Appends go on until you've returned the summary, and then wait for two flushes while the file is replaced. If your code fails, panics or is canceled, nothing changes. If a summary is later damaged, opening fails with `:damaged_summary`.

## Catching up
A screen calls `read_from` with the number of the first record that it missed, and is handed each safe record from there on. If a summary already stands for that record, it's handed the summary first. The call returns the number to ask for next time, and fails with `TooFarAhead` for any number above that.

```stet
import alley/lanelog { Wal }
import alley/lanelog/simulated_disk { Drive, Platter, SimulatedDisk }
import alley/lanelog/storage { Storage }
import tasks

type Screen { pins: u64 = 0, next: Size = 0 }

// A summary takes the place of all that the screen has shown so far.
fn Screen.restore(edit self, summary: [u8], count: Size) {
  @pins = summary.load_le64(0)
  @next = count
}

fn Screen.show(edit self, roll: [u8], number: Size) {
  @pins += roll[0]
  @next = number + 1
}

// An isolated call can't change what it captures, so it reads into a copy of the screen. If it ends
// early, the screen stays as it was, and never counts a roll twice.
fn Screen.catch_up(edit self) {
  self = tasks.isolated(() => {
    var screen = self
    _ = lanelog.read_from(@next, edit screen, Screen.restore, Screen.show)
    screen
  }) catch tasks.StopReport(report) {
    Log.line("the screen was stopped: {report}")
    return
  }

  Console.print("{@pins} pins from {@next} rolls")
}

fn main() {
  with Platter = SimulatedDisk.new([]), Storage = Drive { flush_time: 1ms } {
    with Wal = lanelog.open(_ => {}) {
      var screen = Screen {}
      _ = lanelog.append([7])
      screen.catch_up()  // 7 pins from 1 rolls

      // The screen is switched off for these.
      _ = lanelog.append([2])
      _ = lanelog.append([9])
      screen.catch_up()  // 18 pins from 3 rolls
    }
  }
}
```

Any number of threads may read at once. However long your code takes over the records, nobody waits for it, and it may use the log itself. If it fails, panics or is canceled, only that reading ends.

## Limits
- **Flushed records that go bad are taken for a torn tail.** A recovery cuts the log off at the first bad record, even if good ones follow.
- **A checkpoint is known by two marks,** at bytes 0 and 4,096 of the file. If damage destroys both, the disk looks as if it was never a log. It also looks that way to a version of this package from before there were checkpoints.
- **The checksum is no defense against an attacker.** Random damage has about one chance in 2^64 of passing, but a record can be crafted so that it passes after some chosen damage, even one flipped bit in its size.
- **One lane's panic or limit can stop the log for all,** if it comes once that lane has been chosen to flush for the others. Nothing that was acknowledged is lost.
- **A checkpoint needs free room,** so it can't rescue a full disk. Its summary is held in memory, twice over while it's being saved.
- **A reading holds all that it will hand over in memory.**
- **Many screens slow the lanes,** unless checkpoints keep the log short, since a reading of anything new goes through the whole file.

## Speed
On four quiet cores, with flushes of 0.1 ms, forty threads log 600,000 rolls in about 4 s and 15,000 flushes. A crowded virtual machine can be several times slower. Recovering those rolls takes about 70 ms, and opening a log of 1 GB on a real file took 2 s and 13 MB. To time it on your machine, run this:

    stet build bench/busy_night.stet -o tmp/busy_night && tmp/busy_night

A flush is put off for up to 0.5 ms if more lanes are expected. You can change that by passing `gather_time` to `open` or `recover`.

## What's proved
format.stet defines the bytes that records and summaries become, and what a recovery finds in any bytes. These promises are proved of that definition:
- **What was written comes back.** That includes a checkpoint's summary and count, and the records that are written after any recovery.
- **A torn tail does no harm.** Nothing that a power cut leaves after the flushed bytes can lose, change or move a flushed record or summary.
- **A record that's cut short is never returned.** Nor is one with a single changed byte, unless that byte is part of a fragment's size. A summary with a single changed byte is refused. Other damage is only tested.

These are proved of the code, for one call at a time:
- **An append counts rolls as safe only once the disk has confirmed writing and then flushing them.** It writes them in order, where the disk says that the file ends, and cuts off only what it has just failed to flush. A checkpoint also writes and flushes the rolls that waited for it, but that it counts no others as safe is only tested.
- **An append doesn't fail without cause.** It only does if the disk has gone wrong or doesn't end where the log does, the log has stopped, or its caller is canceled or has a wait cut short.
- **`recover` finds just what the format defines, and keeps just that.** It cuts nothing off after a failed read, and only fails if the disk does, your code does or the summary is damaged. Passing what it found to your code is only tested.
- **A log that's refused is left alone.** `recover` refuses a damaged summary, and `open` refuses any checkpoint, without truncating, creating or removing anything. That `open` otherwise does what `recover` does is only tested.
- **A new file is flushed before it takes the log's place,** and the rename is flushed before the call succeeds.
- **A checkpoint drops only the records that were safe when it began,** once it has found them all, and it saves and returns their count. Passing them to your code, and your summary to the new file, is only tested.
- **A reading changes nothing on the disk, and reads only safe bytes.** If it succeeds, it has handed over all that it copied, once each and in order. That the copy holds just what you asked for, under the right numbers, is only tested, and so is the number that it returns.
- **A reading that finds the disk bad doesn't stop the log during a lane's write,** and nor does a checkpoint that's replaying the records. That they do stop it for a bad disk is only tested.

The main promise is that **every acknowledged roll survives a power cut,** either in the summary or intact under its own number. That's proved of a model, in proofs/night.stet, which runs the real batching and checksums in any order, from one recovery to the next cut. That the real calls behave as the model does is only tested.

The proofs assume that the disk keeps the promises in storage.stet, that only one log changes it, that the runtime's lock works, and that your closures don't use the log or its disk. Those about calls that take closures are checked for the ones that this project passes.

## What's only tested
- **Real threads keep the rules in NOTES.md from end to end.** The tests cut the power at each call of the disk, and again during the next recovery. They run lanes, checkpoints and readings in simulated orders with disk faults, and at full size on real threads.
- **No lane waits forever, and busy lanes share flushes.**
- **A cancel, a panic or a limit does no more harm than this page and NOTES.md say.** Only the parser of a fragment is proved never to panic, and sizes, positions and the order of the log's own steps are checked as it runs.
- **Checkpoints and readings succeed when they should,** and otherwise fail with the right error. A checkpoint frees the room that it should.
- **Opening the log again after disk trouble loses nothing.** That's tried on fake files whose flushes fail, whose writes are slow or that have no room, but not on a real failing disk.
- **The simulated disk and the three examples on this page do as they say.**

## Finding your way in the code
Start at lanelog.stet, which lists its parts. Each file begins by saying how it works. The bytes on disk are described in fragments.stet and head.stet, the batching in commit_queue.stet, and who may stop the log in stopping.stet. format.stet, plain.tests and proofs/night.stet look like copies of the code, but they check it, so keep them apart from it.
