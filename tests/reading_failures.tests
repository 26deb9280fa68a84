// What happens to the log and its lanes when a reading goes wrong.

import lanelog { Wal }
import sim
import tasks
import ../plain { checkpointed, image_of }
import ../simulated_disk { Drive, Platter, SimulatedDisk }
import ../storage { Storage }
import ./helpers/faulty_disk { FaultyDisk, slow_reads }
import ./helpers/handed {
  Screen, Unreadable, checkpoint, checkpoint_by, open, read_from, read_while, rolls, shown,
}
import ./helpers/outcomes { expect_log_carries_on, expect_reading_fails, expect_stopped }
import ./helpers/rot { rot }
import ./helpers/timing { nap, stop_by_panic }

const drive = Drive { flush_time: 1s }

with Platter = SimulatedDisk.new(image_of(rolls(["7", "2"])).bytes), Storage = drive

test "a program that fails ends only its reading, even if it fails as the log would" {
  with Wal = open() {
    expect read_while(0, number => if number == 1 { fail Unreadable {} }) fails Unreadable {}
    expect read_while(0, _ => fail lanelog.Error.disk_failed("mine")) fails :disk_failed("mine")
    expect_log_carries_on()

    var none_yet = ()
    expect lanelog.read_from(
      0,
      edit none_yet,
      (_, _, _) => fail Unreadable {},
      (_, _, _) => {},
    ) fails Unreadable {}
    expect lanelog.append("9") == 3
  }
}

test "a program that panics ends only its reading" with Wal = open() {
  sim.allow_panics(1)
  expect tasks.isolated(() => read_while(0, _ => panic("a bug"))) fails tasks.StopReport { .. }
  expect_log_carries_on()
}

test "a cancel ends only its reading, which is handed nothing more" with Wal = open() {
  handed = each(0..=2)
  tasks.limit_waits(1s, () => {
    if handed == 0 { nap() }
    var count = 0
    expect read_while(0, _ => {
      count += 1
      if count == handed { nap() }
    }) fails :canceled

    expect count == handed
  })

  expect_log_carries_on()
}

test "a cancel or a panic in the middle of a read ends only that reading" with Wal = open() {
  sim.allow_panics(1)
  with Storage = slow_reads {
    expect tasks.limit_waits(each(500ms, 1500ms), () => read_from(0)) fails :canceled
  }

  with Storage = FaultyDisk { on_read: :bug } {
    expect tasks.isolated(() => read_from(0)) fails tasks.StopReport { .. }
  }

  expect_log_carries_on()
}

test "a reading that finds a flipped bit stops the log, and changes nothing" with Wal = open() {
  var flipped = image_of(rolls(["7", "2"])).bytes
  flipped[23] ^= 1
  rot(1)
  expect Storage.flush() is :done

  expect_reading_fails(0, "a safe record is damaged")
  expect_stopped("a safe record is damaged")
  expect Platter.cut_power(0) == flipped
}

test "damage to the summary or any record stops the log, whichever number a reading asks for" {
  bytes = checkpointed(rolls(["7", "2", "X"]), 1, "A")
  (from_end, reason) = each(
    (1, "a safe record is damaged"),
    (24, "a safe record is damaged"),
    (bytes.size - 4155, "the summary is damaged"),
    (bytes.size, "the summary is damaged"),
  )

  with Platter = SimulatedDisk.new(bytes), Storage = drive, Wal = open() {
    rot(from_end)
    expect_reading_fails(each(0..3), reason)
    expect_stopped(reason)
  }
}

test "a reading stops the log if the disk fails, or the file is cut short" with Wal = open() {
  reason = each("no size", "no bytes", "it doesn't end where the log does")
  match reason {
    "no size" => Storage.size.answer_next(:failed(reason))
    "no bytes" => Storage.read.answer_next(:failed(reason))
    else => expect Storage.truncate(12) is :done
  }

  expect_reading_fails(0, reason)
  expect_stopped(reason)
}

test "a log that an append stopped isn't read" with Wal = open() {
  Storage.flush.answer_next(:failed("worn out"))
  reads = Storage.read.calls.size
  expect_stopped("worn out")
  expect Storage.read.calls.size == reads
}

// One lane's flush is under way when a reading meets a failed read, and a second lane comes after.
// The steps are far enough apart that a simulation's delays don't reorder them.
fn fail_a_read_during_a_flush<E>(read: fn() fails E) {
  _ = tasks.all(
    () => {
      _ = tasks.sleep(10s)
      Storage.read.answer_next(:failed("worn out"))
      read()
    },
    () => with Storage = Drive { flush_time: 1m } { _ = lanelog.append("a") },
    () => {
      _ = tasks.sleep(20s)
      expect lanelog.append("b") fails :disk_failed("worn out")
    },
  )
}

test "a failed read stops the log once its leader is done, even if a checkpoint ends meanwhile" {
  has_checkpoint = each(false, true)
  with Wal = open() {
    simulate(only: [], () => {
      _ = tasks.all(
        () => fail_a_read_during_a_flush(() => {
          expect_reading_fails(0, "worn out")
          expect Wal.flushes() == 1
        }),
        () => if has_checkpoint {
          expect checkpoint_by(_ => {
            _ = tasks.sleep(30s)
            fail Unreadable {}
          }) fails Unreadable {}
        },
      )
    })
  }
}

test "a failed reading that's stopped while it waits for the leader strands no lane"
    with Wal = open() {
  sim.allow_panics(1)
  fail_a_read_during_a_flush(() => stop_by_panic(30s, () => read_from(0)))
}
