// Opens the log again after disk trouble, with the power still on, and only then cuts it.

import lanelog { Recovery, Wal }
import ../plain { RecordSize, image_of }
import ../storage { Storage }
import ./helpers/acknowledged { Acknowledged, append_and_note, expect_all_come_back }
import ./helpers/handed { checkpoint, open, recover, summary_and }
import ./helpers/history { History }
import ./helpers/own_files { OwnFiles, disk_with }

with Fs, Disk, FileInfo, FileControl = disk_with([]), Storage = OwnFiles {}

fn roll(number: Size) -> List<u8> { concat([u64(number).le_bytes()]) }

test "a failed flush in a new block loses none of the rolls that come after the next opening" {
  with Wal = open() {
    for number in 0..212 { expect lanelog.append(roll(number)) == number }
    Disk.failing_syncs = 1
    expect lanelog.append(roll(212)) fails :disk_failed(_)
  }

  log = open()
  found = log.recovery.records
  expect found is 212 | 213
  with Wal = log {
    for number in found..found + 1000 { expect lanelog.append(roll(number)) == number }
  }

  Disk.restart(0)
  (last, handed) = recover()
  expect last.recovery == Recovery { records: found + 1000, dropped_bytes: 0 }
  expect handed.records == List.filled_by(found + 1000, number => roll(number))
}

test "a failed flush after a checkpoint loses none of the rolls that come after the next opening" {
  large = List.filled(10_000, u8(5))
  with Wal = open() {
    expect lanelog.append("7") == 0 and lanelog.append("2") == 1
    expect checkpoint("A").0 == 2 and lanelog.append("X") == 2
    Disk.failing_syncs = 1
    expect lanelog.append(large) fails :disk_failed(_)
  }

  var expected = summary_and("A", 2, ["X"])
  (log, found) = recover()
  if found.records.size > 1 { expected.replay(large) }
  expect found == expected
  with Wal = log { expect lanelog.append("9") == 2 + found.records.size }
  expected.replay("9")

  Disk.restart(0)
  expect recover().1 == expected
}

type Few = Int where 0 <= it <= 12
type Gaps = List<Few> where it.size <= 4

// A stretch of play in which every flush fails after so many, and so do some other changes.
data Trouble { record_size: RecordSize, good_flushes: Few, good_changes: Gaps }

type Troubles = List<Trouble> where it.size <= 3

fn play_through(edit acknowledged: Acknowledged, trouble: Trouble) {
  Disk.syncs_before_failure = trouble.good_flushes
  Disk.failing_changes = trouble.good_changes.map(count => Int(count))
  {
    with Wal = open() {
      append_and_note(edit acknowledged, trouble.record_size)
      append_and_note(edit acknowledged, 5000)
      _ = lanelog.checkpoint(History {}, History.restore, History.replay, History.summary)
      append_and_note(edit acknowledged, 5000)
    }
  } catch :disk_failed(_) {}

  Disk.syncs_before_failure = none
  Disk.failing_changes = []
}

// Logs one more record, cuts the power, and expects all that were acknowledged to come back.
fn expect_safe_from_here(edit acknowledged: Acknowledged, take log: lanelog.Log, seed: Int) {
  with Wal = log { append_and_note(edit acknowledged, 0) }
  Disk.restart(seed)
  expect_all_come_back(acknowledged)
}

test "whatever failed before the log was opened again, every acknowledged roll comes back" (
  troubles: Troubles,
  seed: u8,
) {
  var acknowledged = Acknowledged()
  for trouble in troubles { play_through(edit acknowledged, trouble) }
  expect_safe_from_here(edit acknowledged, open(), seed)
}

test "every acknowledged roll comes back, though the disk refused every change from some moment on" {
  var acknowledged = Acknowledged()
  good_changes: Gaps = [each(0..=12), 0, 0, 0]
  play_through(edit acknowledged, Trouble { record_size: 0, good_flushes: 12, good_changes })
  expect_safe_from_here(edit acknowledged, open(), 0)
}

test "later rolls come back, though a program was killed before its flush and the next one failed" {
  expect Storage.write(0, image_of([List.filled(5000, 5)]).bytes) is :done
  Disk.failing_syncs = 1
  expect open() fails :disk_failed(_)

  var acknowledged = Acknowledged()
  expect_safe_from_here(edit acknowledged, open(), 0)
}

test "every acknowledged roll comes back, though a flush failed and the log opened on a full disk" {
  var acknowledged = Acknowledged()
  play_through(edit acknowledged, Trouble {
    record_size: 0,
    good_flushes: each(0..=12),
    good_changes: [],
  })

  Disk.fullness = :full
  log = open()
  Disk.fullness = :not_full
  expect_safe_from_here(edit acknowledged, log, 0)
}

test "an old log opens on a disk with no room for a copy, which is left with no less room" {
  bytes = image_of([List.filled(100_000, 5)]).bytes
  expect Storage.write(0, bytes + [1]) is :done and Storage.flush() is :done
  room = each(0, 70_000)
  Disk.free_bytes = room

  expect open().recovery == Recovery { records: 1, dropped_bytes: 1 }
  expect Disk.files.get("log") == bytes and Disk.free_bytes >= room
}
