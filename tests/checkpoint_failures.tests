// What happens to the log and its lanes when a checkpoint goes wrong.

import cores
import lanelog { Wal }
import sim
import tasks
import ../plain { checkpointed, image_of }
import ../simulated_disk { Drive, Files, Platter, SimulatedDisk }
import ../storage { Storage }
import ./helpers/faulty_disk { FaultyDisk, slow_reads }
import ./helpers/handed { Handed, Unreadable, checkpoint, checkpoint_by, open, recover, rolls }
import ./helpers/outcomes { expect_log_carries_on, expect_no_new_spare, expect_stopped }
import ./helpers/rot { rot }
import ./helpers/timing { after, nap, stop_by_panic }

with Platter = SimulatedDisk.new(image_of(rolls(["7", "2"])).bytes),
  Storage = Drive { flush_time: 1s }

fn fail_at_two<E: Copy>(error: E) -> Size fails E | lanelog.Error | lanelog.CheckpointError {
  lanelog.checkpoint(
    Handed {},
    Handed.restore,
    (_, record) => if record == "2".bytes { fail error },
    _ => panic("it isn't asked for a summary"),
  )
}

test "a checkpoint whose program fails changes nothing, even if it fails as the log would"
    with Wal = open() {
  expect fail_at_two(Unreadable {}) fails Unreadable {}
  expect fail_at_two(lanelog.Error.disk_failed("another")) fails :disk_failed("another")
  expect checkpoint_by(_ => fail Unreadable {}) fails Unreadable {}
  expect_log_carries_on()
}

test "a checkpoint whose program panics changes nothing" with Wal = open() {
  sim.allow_panics(1)
  expect tasks.isolated(() => checkpoint_by(_ => panic("a bug"))) fails tasks.StopReport { .. }
  expect_log_carries_on()
}

test "a canceled checkpoint changes nothing, even if its program goes on to answer"
    with Wal = open() {
  step = each("start", "replay", "summary")
  tasks.limit_waits(1s, () => {
    if step == "start" { nap() }
    expect lanelog.checkpoint(
      Handed {},
      Handed.restore,
      (_, _) => if step == "replay" { nap() },
      _ => {
        nap()
        [1]
      },
    ) fails :canceled
  })

  expect_log_carries_on()
}

test "a checkpoint that's canceled in the middle of a read changes nothing" with Wal = open() {
  limit = each(500ms, 1500ms)
  with Storage = slow_reads {
    expect tasks.limit_waits(limit, () => checkpoint("A")) fails :canceled
  }

  expect_log_carries_on()
}

test "a checkpoint that gives up waiting for a flush lets the lanes go on" with Wal = open() {
  sim.allow_panics(1)
  is_panic = each(false, true)
  _ = tasks.all(
    () => { expect lanelog.append("a") == 2 },
    () => { expect after(200ms, () => lanelog.append("b")) == 3 },
    () => {
      _ = tasks.sleep(100ms)
      if is_panic {
        stop_by_panic(500ms, () => checkpoint("A"))
      } else {
        expect tasks.limit_waits(500ms, () => checkpoint("A")) fails :canceled
      }
    },
  )

  expect_no_new_spare()
  expect checkpoint("A").0 == 4
}

test "a checkpoint that's canceled while it rearranges the disk finishes" with Wal = open() {
  answers = tasks.all(
    () => tasks.limit_waits(500ms, () => checkpoint("A").0),
    () => after(100ms, () => lanelog.append("X")),
  )

  expect answers == (2, 2)
  expect Platter.cut_power(0) == checkpointed(rolls(["7", "2", "X"]), 2, "A")
}

test "a checkpoint that's still rearranging 5 s after a cancel stops the log" with Wal = open() {
  with Storage = Drive { flush_time: 1m } {
    expect tasks.limit_waits(1s, () => checkpoint("A")) fails :canceled
  }

  expect_stopped("a checkpoint was canceled")
}

test "a checkpoint that panics while it rearranges leaves no lane waiting" with Wal = open() {
  sim.allow_panics(1)
  with Storage = FaultyDisk { ..slow_reads, on_rename: :bug } {
    _ = tasks.all(
      () => {
        expect tasks.isolated(() => checkpoint("A")) fails tasks.StopReport { .. }
      },
      () => {
        expect after(2500ms, () => lanelog.append("X")) fails :disk_failed(
          "a checkpoint was abandoned"
        )
      },
    )
  }
}

test "a checkpoint's failed call of the disk stops the log, and loses nothing" {
  with Wal = open() {
    match each(0..7) {
      0 => Storage.size.answer_next(:failed("worn out"))
      1 => Storage.read.answer_next(:failed("worn out"))
      2 => Storage.create_spare.answer_next(:failed("worn out"))
      3 => Storage.write_spare.answer_next(:failed("worn out"))
      4 => Storage.flush_spare.answer_next(:failed("worn out"))
      5 => Storage.promote_spare.answer_next(:failed("worn out"))
      else => Storage.flush_folder.answer_next(:failed("worn out"))
    }

    expect checkpoint("A") fails :disk_failed("worn out")
    expect_stopped("worn out")
  }

  // The power stayed on, so this may find a rename that isn't safe yet.
  (log, handed) = recover()
  with Wal = log { expect lanelog.append("X") == 2 }
  records = rolls(["7", "2", "X"])
  bytes = if handed.count == 0 { image_of(records).bytes } else { checkpointed(records, 2, "A") }
  for seed in 0..20 {
    expect Platter.cut_power_to_files(seed) == Files { log: bytes }
  }
}

test "a checkpoint's failed read only stops the log once the leader is done" with Wal = open() {
  _ = tasks.all(
    () => { expect lanelog.append("a") == 2 },
    () => {
      expect after(200ms, () => lanelog.append("b")) fails :disk_failed("worn out")
    },
    () => {
      _ = tasks.sleep(100ms)
      Storage.read.answer_next(:failed("worn out"))
      expect checkpoint("A") fails :disk_failed("worn out")
      expect Wal.flushes() == 1
    },
  )
}

test "a log that stops while the program thinks isn't rearranged" with Wal = open() {
  expect checkpoint_by(_ => {
    Storage.flush.answer_next(:failed("worn out"))
    expect lanelog.append("X") fails :disk_failed("worn out")
    [1]
  }) fails :disk_failed("worn out")

  expect_no_new_spare()
}

test "a checkpoint that finds a safe record or summary damaged stops the log, and removes nothing" {
  bytes = checkpointed(rolls(["7", "2", "X"]), 1, "A")
  (from_end, reason) = each(
    (1, "a safe record is damaged"),
    (24, "a safe record is damaged"),
    (bytes.size - 4155, "the summary is damaged"),
    (bytes.size, "the summary is damaged"),
  )

  with Platter = SimulatedDisk.new(bytes), Storage = Drive { flush_time: 1s }, Wal = open() {
    rot(from_end)
    expect checkpoint_by(_ => panic("it isn't asked for a summary")) fails :disk_failed(reason)
    expect_stopped(reason)
    expect_no_new_spare()
  }
}

test "a checkpoint that finds damage in a record that it copies stops the log" with Wal = open() {
  expect checkpoint_by(_ => {
    _ = lanelog.append("X")
    rot(1)
    [1]
  }) fails :disk_failed("a safe record is damaged")

  expect_stopped("a safe record is damaged")
  expect Storage.promote_spare.calls.size == 1  // That's the opening's.
}

test "a checkpoint doesn't replace a file that ends somewhere else" with Wal = open() {
  expect if each(false, true) {
    Storage.truncate(12) is :done
  } else {
    Storage.write(24, [1]) is :done
  }

  expect checkpoint("A") fails :disk_failed("it doesn't end where the log does")
  expect_no_new_spare()
}

test "checkpoints that follow each other with no gap don't starve a lane" with Wal = open() {
  _ = tasks.all(
    () => {
      for _ in 0..20 { _ = checkpoint("A") }
    },
    () => {
      for number in 2..7 {
        expect tasks.limit_waits(4s, () => lanelog.append("X")) == number
      }
    },
  )
}

test "lanes and checkpoints that give up at any moment strand nobody, in any order of threads" {
  with Storage = Drive { flush_time: 400ms }, Wal = lanelog.open(_ => {}, gather_time: 300ms) {
    tasks.each_index(3, _ => { _ = lanelog.append([9]) })
    simulate(only: [], () => cores.each(4, thread => {
      for _ in 0..2 {
        _ = tasks.sleep(200ms * Sim.below(5))
        limit = 100ms * (1 + Sim.below(6))
        match thread {
          0 => _ = tasks.limit_waits(limit, () => checkpoint("A").0) catch :canceled { 0 }
          1 => _ = tasks.limit_waits(limit, () => lanelog.append("X")) catch :canceled { 0 }
          else => _ = lanelog.append("X")
        }
      }
    }))

    number = lanelog.append("X")
    expect checkpoint("A").0 == number + 1
  }
}
