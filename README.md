# lanelog
A write-ahead log that lets forty bowling lanes recover every acknowledged roll after a power cut. Each thread appends a record, which is any bytes, and waits until it's safe. Those that wait together share one flush. Recovery replays the records in order, and truncates the log at the first bad or unfinished one. A simulated disk comes with it.

## Using it
Add the package with `stet add PATH/TO/THIS/FOLDER alley/lanelog`, and put the line `  may use tasks` under its entry in your package.stet.

```stet
import alley/lanelog { Wal }
import alley/lanelog/simulated_disk { Drive, Platter, SimulatedDisk }
import alley/lanelog/storage { Storage }
import cores

const drive = Drive { flush_time: 1ms }

fn main() {
  surviving = with Platter = SimulatedDisk.new([]), Storage = drive {
    with Wal = lanelog.open(_ => {}) {
      cores.each(40, lane => {
        _ = lanelog.append("lane {lane} bowled a strike")  // It's safe once this returns.
      })
    }

    Platter.cut_power(seed: 7)
  }

  with Platter = SimulatedDisk.new(surviving), Storage = drive {
    log = lanelog.open(record => Console.print(record.utf8_lossy()))
    Console.print("{log.recovery.records} rolls came back")
  }
}
```

| Call | What it does |
|-|-|
| `open(replay, gather_time = 500us)` | Calls `replay` with each record, cuts off any torn tail, and returns the log to provide as `Wal`. Its `recovery` says how many records it found and how many bytes it dropped. A flush is put off for up to `gather_time` if more lanes are expected. |
| `append(record)` | Waits until the record is safe, and returns its position in the log, from 0. |
| `Wal.flushes()` | Counts the flushes that appends have shared. |
| `Platter.cut_power_after(calls)` | Has the simulated power fail in the middle of a later call of the disk. |
| `Platter.cut_power(seed)` | Cuts it now, and returns the bytes that survive. What wasn't flushed may be kept, lost, torn or garbled. |

**If `append` fails, the record may still come back,** so don't append it again until a recovery has shown that it's missing. After `:disk_failed`, open the log again. Keep only one log open on a disk.

For another disk, provide the port in storage.stet. The format is described at the top of fragments.stet, and the batching at the top of commit_queue.stet.

In the demo, the fuses blow mid-game, and the lanes recover their scores and play on:

    stet build demo/main.stet -o tmp/demo && tmp/demo

## Speed
In bench/busy_night.stet, forty threads log 600,000 rolls with flushes of 0.1 ms, and recover the whole log after each of three power cuts and again at the end:

    stet build bench/busy_night.stet -o tmp/busy_night && tmp/busy_night

On four quiet cores that takes about 4 s and 15,000 flushes, which is one for each round of forty rolls. A round spends 0.11 ms on its flush, and most of the other 0.15 ms on having the operating system wake the lanes, so a crowded virtual machine can be several times slower. Recovering all 600,000 takes about 25 ms.

The peak is 46 MB. Of that, 34 MB is the log's 17 MB twice over, on the simulated disk and in what `cut_power` returns. The log itself holds only the records that are waiting for a flush.

## What's proved
- `append` only returns if the queue has said that its record is safe, or it has finished a batch itself. It only finishes a batch once the disk has confirmed the write of the very bytes that sealing the batch returned, and then a flush. Sealing, which fills in the checksums, doesn't change their number. That it changes nothing else is only tested.
- In the queue, only the end of a batch makes records safe, and not those that were added after the batch was taken. Each batch starts where the last one ended, and is given the last checksum that was flushed. There's one leader at a time, and once the log has stopped, nothing more becomes safe.
- A caller that's told to lead finishes its batch or stops the log before it returns.
- Recovery flushes before it reads, and never writes. It doesn't truncate after a read that failed or came up short, and doesn't succeed with a truncation unflushed.
- The parser of a fragment can't panic, and only accepts one that's all there and matches its checksum.

## What's only tested
Those are proofs about the parts. That they add up to the rules in NOTES.md is tested, and so are the encoding, the joining of fragments, where recovery truncates, the waking of lanes, the batching and its timekeeping, and the simulated disk.
- The format is compared with a plain version, and a sample log is cut short and damaged at every byte.
- The simulated disk is compared with a plain version, and its flushes are timed on the real clock.
- The power is cut at each call of the disk, and again during the next recovery or the appends after it.
- Lanes run in simulated orders with disk faults, deadlines and panics, and on real threads at full size.

Sums of sizes, the positions that sealing uses, and that a batch is only taken while there's a leader or the log has stopped, are checked at run time. The checksum has 64 bits, so random damage has about one chance in 2^64 of passing. It's no defense against forgery.
