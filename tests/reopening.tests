// Opens the log again after disk trouble, with the power still on, and only then cuts it.

import lanelog { Recovery, Wal }
import ./files { OwnFiles, disk_with }
import ./handed { checkpoint, open, recover, rolls, summary_and }
import ../storage { Storage }

with Fs, Disk, FileInfo, FileControl = disk_with([]), Storage = OwnFiles {}

fn roll(number: Size) -> List<u8> { concat([u64(number).le_bytes()]) }

test "a failed flush in a new block loses none of the rolls that come after the next opening" {
  with Wal = open() {
    for number in 0..212 { expect lanelog.append(roll(number)) == number }
    Disk.failing_syncs = 1
    expect lanelog.append(roll(212)) fails :disk_failed(_)
  }

  log = open()
  found = log.recovery.records
  expect found is 212 | 213
  with Wal = log {
    for number in found..found + 1000 { expect lanelog.append(roll(number)) == number }
  }

  Disk.restart(0)
  (last, handed) = recover()
  expect last.recovery == Recovery { records: found + 1000, dropped_bytes: 0 }
  expect handed.records == List.filled_by(found + 1000, number => roll(number))
}

test "nor does one after a checkpoint" {
  large = List.filled(10_000, u8(5))
  with Wal = open() {
    expect lanelog.append("7") == 0 and lanelog.append("2") == 1
    expect checkpoint("A").0 == 2 and lanelog.append("X") == 2
    Disk.failing_syncs = 1
    expect lanelog.append(large) fails :disk_failed(_)
  }

  var expected = summary_and("A", 2, ["X"])
  (log, found) = recover()
  if found.records.size > 1 { expected.replay(large) }
  expect found == expected
  with Wal = log { expect lanelog.append("9") == 2 + found.records.size }
  expected.replay("9")

  Disk.restart(0)
  expect recover().1 == expected
}
