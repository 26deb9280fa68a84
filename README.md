# lanelog
A write-ahead log that lets forty bowling lanes recover every acknowledged roll after a power cut. Each thread appends a record, which is any bytes, and waits until it's safe. Those that wait together share one flush. Recovery replays the records in order, and truncates the log at the first bad or unfinished one. A simulated disk comes with it.

## Using it
Add the package with `stet add PATH/TO/THIS/FOLDER alley/lanelog`, and put the line `  may use tasks` under its entry in your package.stet.

```stet
import alley/lanelog { Wal }
import alley/lanelog/simulated_disk { Drive, Platter, SimulatedDisk }
import alley/lanelog/storage { Storage }
import cores

const drive = Drive { flush_time: 1ms }

fn main() {
  surviving = with Platter = SimulatedDisk.new([]), Storage = drive {
    with Wal = lanelog.open(_ => {}) {
      cores.each(40, lane => {
        _ = lanelog.append("lane {lane} bowled a strike")  // It's safe once this returns.
      })
    }

    Platter.cut_power(seed: 7)
  }

  with Platter = SimulatedDisk.new(surviving), Storage = drive {
    log = lanelog.open(record => Console.print(record.utf8_lossy()))
    Console.print("{log.recovery.records} rolls came back")
  }
}
```

| Call | What it does |
|-|-|
| `open(replay, gather_time = 500us)` | Calls `replay` with each record, cuts off any torn tail, and returns the log to provide as `Wal`. Its `recovery` says how many records it found and how many bytes it dropped. A flush is put off for up to `gather_time` if more lanes are expected. |
| `append(record)` | Waits until the record is safe, and returns its position in the log, from 0. |
| `Wal.flushes()` | Counts the flushes that appends have shared. |
| `Platter.cut_power_after(calls)` | Has the simulated power fail in the middle of a later call of the disk. |
| `Platter.cut_power(seed)` | Cuts it now, and returns the bytes that survive. What wasn't flushed may be kept, lost, torn or garbled. |

**If `append` fails, the record may still come back,** so don't append it again until a recovery has shown that it's missing. After `:disk_failed`, open the log again. Keep only one log open on a disk.

For another disk, provide the port in storage.stet. The format is described at the top of fragments.stet, and the batching at the top of commit_queue.stet.

In the demo, the fuses blow mid-game, and the lanes recover their scores and play on:

    stet build demo/main.stet -o tmp/demo && tmp/demo

## Speed
test/long_night.stet logs 400,000 rolls from forty threads, through three power cuts. On four cores, with flushes of 0.1 ms, that takes about 3 s and 10,000 flushes. Recovering them all takes about 10 ms.

## What's proved
- `append` only returns if the queue has said that its record is safe, or it has finished a batch itself. It only finishes a batch once the disk has confirmed the write of those very bytes, and then a flush.
- In the queue, only the end of a batch makes records safe, and not those that were added after the batch was taken. Each batch starts where the last one ended. There's one leader at a time, and once the log has stopped, nothing more becomes safe.
- A caller that's told to lead finishes its batch or stops the log before it returns.
- Recovery flushes before it reads, and never writes. It doesn't truncate after a read that failed or came up short, and doesn't succeed with a truncation unflushed.
- The parser of a fragment can't panic, and only accepts one that's all there and matches its checksum.

## What's only tested
Those are proofs about the parts. That they add up to the rules in NOTES.md is tested, and so are the encoding, the joining of fragments, where recovery truncates, the waking of lanes, the batching and the simulated disk.
- The format is compared with a plain version, and a sample log is cut short and damaged at every byte.
- The power is cut at each call of the disk, and again during the next recovery or the appends after it.
- Lanes run in simulated orders with disk faults, deadlines and a panic, and on real threads at full size.

Sums of sizes, and that only a leader takes a batch, are checked at run time. The checksum has 64 bits, so random damage has about one chance in 2^64 of passing. It's no defense against forgery.
