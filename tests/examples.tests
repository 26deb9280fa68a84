// Short stories that each cross several parts of the log, with the exact answers that callers get.

import lanelog { CheckpointError, Error, Recovery, Wal }
import sim
import tasks
import ../plain { checkpointed, image_of }
import ../simulated_disk { Drive, Files, Platter, SimulatedDisk }
import ../storage { Storage }
import ./helpers/handed {
  Handed, checkpoint, open, read_from, read_while, recover, recovered_from, rolls, shown,
  summary_and,
}

const drive = Drive { flush_time: 1s }

with Platter = SimulatedDisk.new(image_of(rolls(["7", "2"])).bytes), Storage = drive

test "a summary of no records isn't shown to a screen, but is a checkpoint all the same" {
  with Platter = SimulatedDisk.new([]), Storage = drive {
    with Wal = open() {
      expect checkpoint("A").0 == 0 and lanelog.append("7") == 0
      expect read_from(0) == (1, shown([("7", 0)]))
    }

    expect lanelog.open(_ => {}) fails :has_checkpoint
    expect recovered_from(Platter.cut_power_to_files(0)) == summary_and("A", 0, ["7"])
  }
}

test "a log with a summary and a torn tail carries on in its old file if it can't have a spare" {
  bytes = checkpointed(rolls(["7", "2", "X"]), 2, "A")
  with Platter = SimulatedDisk.new(bytes + [1, 2, 3]), Storage = drive {
    Storage.create_spare.answer_next(:failed("no room"))
    (log, handed) = recover()
    expect handed == summary_and("A", 2, ["X"])
    expect log.recovery.dropped_bytes == 3 and not log.is_in_new_file
    with Wal = log { expect lanelog.append("9") == 3 }
    expect recovered_from(Platter.cut_power_to_files(0)) == summary_and("A", 2, ["X", "9"])
  }
}

test "an opening whose rename fails loses nothing, and the next one leaves no spare file" {
  Storage.promote_spare.answer_next(:failed("worn out"))
  expect open() fails :disk_failed("worn out")

  (log, handed) = recover()
  expect handed == Handed { records: rolls(["7", "2"]) }
  expect log.recovery == Recovery { records: 2, dropped_bytes: 0 } and log.is_in_new_file
  expect Platter.cut_power_to_files(0) == Files { log: image_of(rolls(["7", "2"])).bytes }
}

test "a checkpoint fails with the roll that it flushes for a lane, but its summary comes back" {
  sim.set_max_delay(0ms)
  with Wal = open() {
    Storage.flush.answer_next(:failed("worn out"))
    _ = tasks.all(
      () => { expect checkpoint("A") fails :disk_failed("worn out") },
      () => {
        _ = tasks.sleep(500ms)
        expect lanelog.append("X") fails :disk_failed("worn out")
      },
    )
  }

  (log, handed) = recover()
  expect handed == summary_and("A", 2, [])
  with Wal = log { expect lanelog.append("9") == 2 }
}

test "a reading that has its copy hands over the rest, though the log has stopped" {
  with Wal = open() {
    answer = read_while(0, number => if number == 0 {
      Storage.flush.answer_next(:failed("worn out"))
      expect lanelog.append("X") fails :disk_failed("worn out")
    })

    expect answer == (2, shown([("7", 0), ("2", 1)]))
    expect read_from(2) fails :disk_failed("worn out")
  }
}

test "a write that gets no answer stops the log, if its lane hasn't given up" {
  with Wal = open() {
    Storage.write.answer_next(each(:timed_out, :canceled, :malformed))
    for _ in 0..2 { expect lanelog.append("X") fails :disk_failed("no answer") }
  }

  expect recover().1 == Handed { records: rolls(["7", "2"]) }
}

test "each error is shown as a sentence" with Wal = open() {
  too_far = "{read_from(3).0}" catch lanelog.TooFarAhead(e) { "{e}" }
  expect too_far == "the log can't be read from beyond number 2 yet"
  expect "{Error.canceled}" == "the wait for the log's disk was canceled"
  expect "{CheckpointError.busy}" == "another checkpoint is under way"
  expect "{CheckpointError.damaged_summary}" == "the log's summary is damaged"
  expect "{CheckpointError.has_checkpoint}"
    == "the log has a checkpoint, so it has to be opened with `recover`"
}
