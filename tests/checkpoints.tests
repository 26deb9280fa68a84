// What a checkpoint hands over, returns and leaves on the disk.

import codec
import cores
import lanelog { Wal }
import tasks
import ../plain { RecordSize, RecordSizes, checkpointed, image_of, records_of }
import ../simulated_disk { Drive, Files, Platter, SimulatedDisk }
import ../storage { Storage }
import ./helpers/handed {
  Handed, append_all, checkpoint, checkpoint_by, open, recover, recovered_from, rolls, summary_and,
}

const drive = Drive { flush_time: 1ms }

with Platter = SimulatedDisk.new([]), Storage = drive

// Returns the disk on which "A" stands for three rolls, and "9" and "5" come after.
fn after_first_checkpoint() -> Files {
  with Wal = open() {
    expect append_all(["7", "2", "X"]) == [0, 1, 2]
    expect checkpoint("A") == (3, Handed { records: rolls(["7", "2", "X"]) })
    expect lanelog.append("9") == 3
  }

  with Platter = SimulatedDisk.from_files(Platter.cut_power_to_files(0)), Storage = drive {
    (log, handed) = recover()
    expect handed == summary_and("A", 3, ["9"])
    with Wal = log { expect lanelog.append("5") == 4 }
    Platter.cut_power_to_files(0)
  }
}

test "a summary may be empty, and is replaced even if there are no new records" {
  disk = with Platter = SimulatedDisk.from_files(after_first_checkpoint()), Storage = drive {
    with Wal = open() {
      expect checkpoint("") == (5, summary_and("A", 3, ["9", "5"]))
    }

    Platter.cut_power_to_files(0)
  }

  with Platter = SimulatedDisk.from_files(disk), Storage = drive {
    (log, handed) = recover()
    expect handed == summary_and("", 5, [])
    with Wal = log {
      expect checkpoint("B") == (5, summary_and("", 5, []))
      expect lanelog.append("1") == 5
    }

    expect recovered_from(Platter.cut_power_to_files(0)) == summary_and("B", 5, ["1"])
  }
}

// Has the power fail after so many calls of a checkpoint. Returns what survives, and the count if
// the checkpoint returned one first.
fn cut_checkpoint(disk: Files, calls: Size, seed: Int) -> (Files, Size?) {
  with Platter = SimulatedDisk.from_files(disk), Storage = drive, Wal = open() {
    Platter.cut_power_after(calls)
    count: Size? = checkpoint_by(_ => []) catch :disk_failed(_) { none }
    (Platter.cut_power_to_files(seed), count)
  }
}

// The same for a recovery, with whether it finished.
fn cut_recovery(disk: Files, calls: Size, seed: Int) -> (Files, Bool) {
  with Platter = SimulatedDisk.from_files(disk), Storage = drive {
    Platter.cut_power_after(calls)
    _ = open() catch :disk_failed(_) { return (Platter.cut_power_to_files(seed), false) }
    (Platter.cut_power_to_files(seed), true)
  }
}

test "wherever the power fails in a checkpoint, and then in the recovery, it's whole or absent" {
  start = after_first_checkpoint()
  calls = each(0..=10)
  for seed in 0..30 {
    (torn, count) = cut_checkpoint(start, calls, seed)
    expect count == if calls == 10 { 5 } else { none }

    for recovery_calls in 0..=15 {
      (disk, has_finished) = cut_recovery(torn, recovery_calls, seed)
      expect has_finished or recovery_calls < 15
      with Platter = SimulatedDisk.from_files(disk), Storage = drive {
        (log, handed) = recover()
        expect handed == summary_and("", 5, [])
          or (handed == summary_and("A", 3, ["9", "5"]) and count is none)
        with Wal = log { expect lanelog.append("1") == 5 }

        surviving = Platter.cut_power_to_files(seed)
        expect surviving.spare is none
        expect recovered_from(surviving)
          == Handed { ..handed, records: handed.records + rolls(["1"]) }
      }
    }
  }
}

test "while the program is about to answer, a lane appends and another checkpoint is refused" {
  with Wal = open() {
    _ = append_all(["7", "2"])
    cores.each(3, thread => match thread {
      0 => {
        count = checkpoint_by(handed => {
          expect handed == Handed { records: rolls(["7", "2"]) }
          _ = tasks.sleep(1h)
          copy "S".bytes
        })

        expect count == 2
      }
      1 => {
        _ = tasks.sleep(1m)
        expect tasks.limit_waits(1s, () => lanelog.append("late")) == 2
      }
      else => {
        _ = tasks.sleep(2m)
        for _ in 0..2 { expect checkpoint("T") fails :busy }
      }
    })
  }

  expect recovered_from(Platter.cut_power_to_files(0)) == summary_and("S", 2, ["late"])
}

test "a log from before there were checkpoints can have one, and then open refuses it" {
  // The last version wrote these for "7", "2", "X" and the start of "9".
  old_bytes = codec.from_hex(
    "51d7ab226aa54ffa01000237d2354f583e19060901000232ad74277204c71dc001000258a49e05edd0"
  ) else panic("it's hex")
  disk = with Platter = SimulatedDisk.new(old_bytes), Storage = drive {
    (log, handed) = recover()
    expect handed == Handed { records: rolls(["7", "2", "X"]) } and log.recovery.dropped_bytes == 5
    with Wal = log { expect checkpoint("A").0 == 3 }
    Platter.cut_power_to_files(0)
  }

  with Platter = SimulatedDisk.from_files(disk), Storage = drive {
    expect lanelog.open(_ => panic("nothing is replayed")) fails :has_checkpoint
    expect Platter.cut_power_to_files(0) == disk
  }
}

test "a large summary comes back, unless a bit of it has flipped" {
  summary = List.filled_by(100_000, i => u8(i % 251))
  with Wal = open() {
    expect lanelog.append("7") == 0 and checkpoint(summary).0 == 1 and lanelog.append("9") == 1
  }

  var disk = Platter.cut_power_to_files(0)
  expect recovered_from(disk) == summary_and(summary, 1, ["9"])

  disk.log[disk.log.size / 2] ^= 16
  with Platter = SimulatedDisk.from_files(disk), Storage = drive {
    var handed = Handed {}
    expect lanelog.recover(edit handed, Handed.restore, Handed.replay) fails :damaged_summary
    expect handed == Handed {} and Platter.cut_power_to_files(0) == disk
  }
}

// The records that come before a checkpoint and during it, and the size of its summary.
data Round { before: RecordSizes, during: RecordSizes, summary_size: RecordSize }
type Rounds = List<Round> where it.size <= 3

test "checkpoints leave just what the plain version does, which is little" (rounds: Rounds) {
  var records = List<List<u8>>(), expected = Handed {}, bytes = List<u8>()
  with Wal = open() {
    for round in rounds {
      for record in records_of(round.before) {
        expect lanelog.append(record) == records.size
        records.push(record)
        expected.records.push(record)
      }

      summary = List.filled(round.summary_size, u8(5))
      later = records_of(round.during)
      count = checkpoint_by(handed => {
        expect handed == expected
        for record in later { _ = lanelog.append(record) }
        summary
      })

      expect count == records.size
      records.extend(later)
      expected = Handed { summary, count, records: later }
      bytes = checkpointed(records, count, summary)
      expect bytes.size <= image_of([summary] + later).bytes.size + 6000
    }
  }

  expect Platter.cut_power_to_files(0) == Files { log: bytes }
}

test "the records before and during a checkpoint may each take several reads" {
  records = records_of(List.filled(260, 1200))
  with Wal = open() {
    for record in records[..130] { _ = lanelog.append(record) }
    _ = checkpoint_by(handed => {
      expect handed.records == records[..130]
      for record in records[130..] { _ = lanelog.append(record) }
      [5]
    })
  }

  expect Platter.cut_power_to_files(0) == Files { log: checkpointed(records, 130, [5]) }
}
