// Recovers logs that have a checkpoint, whose bytes come from the plain version of the format.

import lanelog { Wal }
import ../plain { RecordSize, RecordSizes, checkpointed, image_of, records_of }
import ../simulated_disk { Drive, Files, Platter, SimulatedDisk }
import ../storage { Storage }
import ./helpers/handed { Handed, Unreadable, recover }
import ./helpers/rot { rot }

const drive = Drive { flush_time: 1ms }

test "recovery hands over the summary, replays the later records, and numbers on from them" (
  covered: RecordSizes,
  later: RecordSizes,
  summary_size: RecordSize,
) {
  records = records_of(covered + later)
  summary = List.filled(summary_size, u8(5))
  bytes = checkpointed(records, covered.size, summary)
  with Platter = SimulatedDisk.new(bytes + [1, 2, 3]), Storage = drive {
    (log, handed) = recover()
    expect handed == Handed { summary, count: covered.size, records: copy records[covered.size..] }
    expect log.recovery.dropped_bytes == 3
    with Wal = log { expect lanelog.append([9]) == records.size }
    expect Platter.cut_power(0) == checkpointed(records + [[9]], covered.size, summary)
  }
}

test "the records after a summary are read across several reads, wherever in a block they start" {
  records = records_of([each(0, 200, 490, 501)] + List.filled(130, 1200))
  with Platter = SimulatedDisk.new(checkpointed(records, 1, "A")), Storage = drive {
    expect recover().1.records == records[1..]
  }
}

// This has a torn tail and a spare file, which a recovery that went on would remove.
fn untidy(log: [u8]) -> Files { Files { log: concat([log, [1]]), spare: [2] } }

fn expect_unchanged(files: Files) {
  for seed in 0..4 { expect Platter.cut_power_to_files(seed) == files }
}

test "open refuses a log with a checkpoint, even an empty one, and changes nothing" {
  files = untidy(checkpointed([[1], [2]], each(0, 1, 2), each("", "A")))
  with Platter = SimulatedDisk.from_files(files), Storage = drive {
    expect lanelog.open(_ => panic("nothing is replayed")) fails :has_checkpoint
    expect_unchanged(files)
  }
}

fn expect_damaged(files: Files) {
  with Platter = SimulatedDisk.from_files(files), Storage = drive {
    var handed = Handed {}
    expect lanelog.recover(edit handed, Handed.restore, Handed.replay) fails :damaged_summary
    expect lanelog.open(record => handed.replay(record)) fails :damaged_summary
    expect handed == Handed {}
    expect_unchanged(files)
  }
}

test "a change to any one byte of a head fails the recovery, which changes nothing" {
  bytes = checkpointed([[1], [2]], 1, "summary")
  for at in 0..bytes.size - 12 {
    var files = untidy(bytes)
    files.log[at] ^= u8(1) << (at % 8)
    expect_damaged(files)
  }
}

test "a head that has lost any one sector, or its end, fails the recovery, which changes nothing" {
  bytes = checkpointed([[1]], 1, List.filled(9000, u8(5)))
  sector = each(512, 4096)
  for at in 0..bytes.size by sector {
    var files = untidy(bytes)
    files.log[at..min(at + sector, bytes.size)].fill(255)
    expect_damaged(files)
  }

  for size in [11, 4096, 4154, 4155, bytes.size - 1] {
    expect_damaged(Files { log: copy bytes[..size] })
  }
}

test "a record that holds a head isn't taken for one, even if it's torn" {
  inner = checkpointed([], 0, "A")
  var bytes = image_of([inner]).bytes
  with Platter = SimulatedDisk.new(bytes), Storage = drive {
    expect recover().1 == Handed { records: [inner] }
  }

  bytes[0] ^= 1
  with Platter = SimulatedDisk.new(bytes), Storage = drive { expect recover().1 == Handed {} }
}

test "a torn tail that has the bytes of an old head isn't taken for one" {
  var bytes = checkpointed([], 0, "A")
  bytes[..12].copy_from(image_of([[1]]).bytes)
  with Platter = SimulatedDisk.new(bytes), Storage = drive {
    expect recover().1 == Handed { records: [[1]] }
  }
}

test "a restore that fails leaves the disk as it was" {
  files = untidy(checkpointed([[1], [2]], 1, "A"))
  with Platter = SimulatedDisk.from_files(files), Storage = drive {
    var handed = Handed {}
    expect lanelog.recover(
      edit handed,
      (_, _, _) => fail Unreadable {},
      Handed.replay,
    ) fails Unreadable {}
    expect_unchanged(files)
  }
}

test "a recovery doesn't replace the file if bytes that it has replayed read back differently" {
  bytes = checkpointed([[1], [2]], 1, "A")
  from_end = each(1, bytes.size - 4155, bytes.size)
  with Platter = SimulatedDisk.new(bytes), Storage = drive {
    var handed = Handed {}
    expect lanelog.recover(edit handed, Handed.restore, (_, _) => rot(from_end)) fails :disk_failed(
      _
    )
    expect Storage.promote_spare never called
  }
}

test "either way of opening frees a spare file for good" {
  log = image_of([[1]]).bytes
  with Platter = SimulatedDisk.from_files(untidy(log)), Storage = drive {
    _ = if each(false, true) {
      recover().0
    } else {
      lanelog.open(_ => {})
    }

    expect_unchanged(Files { log })
  }
}

test "a rename that was never flushed is safe once its summary has been handed over" {
  with Platter = SimulatedDisk.new(image_of([[1]]).bytes), Storage = drive {
    log = checkpointed([[1]], 1, "A")
    expect Storage.create_spare() is :done and Storage.write_spare(0, log) is :done
    expect Storage.flush_spare() is :done and Storage.promote_spare() is :done
    expect recover().1.count == 1
    for seed in 0..20 { expect Platter.cut_power_to_files(seed) == Files { log } }
  }
}
