// What a reading hands over and returns.

import cores
import lanelog { TooFarAhead, Wal }
import tasks
import ../plain { RecordSizes, checkpointed, image_of, records_of }
import ../simulated_disk { Drive, Files, Platter, SimulatedDisk }
import ../storage { Storage }
import ./helpers/handed { Screen, append_all, checkpoint, open, read_from, read_while, shown }

const drive = Drive { flush_time: 1s }

with Platter = SimulatedDisk.new([]), Storage = drive

test "a reading is handed the records from its number on, unless that's too high"
    with Wal = open() {
  expect read_from(0) == (0, Screen {})
  _ = append_all(["7", "2", "X"])
  expect read_from(0) == (3, shown([("7", 0), ("2", 1), ("X", 2)]))
  expect read_from(2) == (3, shown([("X", 2)]))
  expect read_from(3) == (3, Screen {})
  expect read_from(4) fails TooFarAhead { next: 3 }
  expect lanelog.append("9") == 3
}

fn expect_summary_only_below_three() {
  later = shown([("9", 3), ("5", 4)])
  expect read_from(1) == (5, later.after("A", 3))
  expect read_from(3) == (5, later)
  expect read_from(4) == (5, shown([("5", 4)]))
}

test "a reading is only handed a summary that stands for its number, before a cut or after" {
  with Wal = open() {
    _ = append_all(["7", "2", "X"])
    expect checkpoint("A").0 == 3
    _ = append_all(["9", "5"])
    expect_summary_only_below_three()
  }

  with Platter = SimulatedDisk.from_files(Platter.cut_power_to_files(0)), Storage = drive {
    with Wal = open() { expect_summary_only_below_three() }
  }
}

test "a reading may be handed an empty summary, with no records after it" with Wal = open() {
  _ = append_all(["7"])
  _ = checkpoint("")
  expect read_from(0) == (1, Screen {}.after("", 1))
  expect read_from(1) == (1, Screen {})
}

test "empty and large records are handed over whole, and nothing is written or flushed" {
  large = List.filled_by(100_000, i => u8(i % 251))
  with Wal = open() {
    for record in [[], large, copy "9".bytes] { _ = lanelog.append(record) }
    changes = (Storage.write.calls.size, Storage.flush.calls.size)

    expect read_from(1) == (3, Screen { records: [(large, 1), (['9'], 2)] })
    expect read_from(0) == (3, Screen { records: [([], 0), (large, 1), (['9'], 2)] })
    expect (Storage.write.calls.size, Storage.flush.calls.size) == changes
  }
}

test "while the program is busy, a lane appends and another reading is served" with Wal = open() {
  _ = append_all(["7", "2"])
  cores.each(3, thread => match thread {
    0 => {
      answer = read_while(0, number => if number == 0 { _ = tasks.sleep(1h) })
      expect answer == (2, shown([("7", 0), ("2", 1)]))
    }
    1 => {
      _ = tasks.sleep(1m)
      expect tasks.limit_waits(2s, () => lanelog.append("late")) == 2
    }
    else => {
      _ = tasks.sleep(2m)
      expect tasks.limit_waits(1s, () => read_from(2)) == (3, shown([("late", 2)]))
    }
  })
}

test "a record that's written but not yet flushed isn't handed over or counted" with Wal = open() {
  _ = append_all(["7"])
  _ = tasks.all(
    () => lanelog.append("2"),
    () => {
      _ = tasks.sleep(500ms)
      expect Storage.size() == :ok(24)
      expect read_from(0) == (1, shown([("7", 0)]))
      expect read_from(1) == (1, Screen {})
      expect read_from(2) fails TooFarAhead { next: 1 }
    },
  )
}

test "a reading from any number gets the summary or records that it missed, and changes nothing" (
  covered: RecordSizes?,
  later: RecordSizes,
) {
  records = records_of((covered else []) + later)
  count = covered?.size else 0
  log = if covered is none { image_of(records).bytes } else { checkpointed(records, count, "A") }
  with Platter = SimulatedDisk.new(log), Storage = drive, Wal = open() {
    for first in 0..=records.size {
      var expected = Screen {}
      if first < count { expected.restore("A", count) }
      for number, record in records {
        if number >= first and number >= count { expected.replay(record, number) }
      }

      expect read_from(first) == (records.size, expected)
    }

    expect read_from(records.size + 1) fails TooFarAhead { .. }
    expect Platter.cut_power_to_files(0) == Files { log }
  }
}
