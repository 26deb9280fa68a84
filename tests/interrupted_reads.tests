// A reading or a checkpoint gives up in the middle of a call, on a disk that works.

import lanelog { Wal }
import tasks
import ../plain { checkpointed, image_of, records_of }
import ../simulated_disk { Drive, Platter, SimulatedDisk }
import ../storage { Storage }
import ./helpers/faulty_disk { FaultyDisk }
import ./helpers/handed { checkpoint, open, read_from, rolls, shown }
import ./helpers/outcomes { expect_no_new_spare }

const drive = Drive { flush_time: 1ms }

with Platter = SimulatedDisk.new(image_of(rolls(["7", "2"])).bytes), Storage = drive

fn go_through_log(is_checkpoint: Bool) -> Size {
  if is_checkpoint { checkpoint("B").0 } else { read_from(0).0 }
}

test "a deadline during a read ends only that reading or checkpoint" with Wal = open() {
  is_checkpoint = each(false, true)
  with Storage = FaultyDisk { on_read: :stall(1s) } {
    expect tasks.limit_waits(500ms, () => go_through_log(is_checkpoint)) fails :canceled
    expect_no_new_spare()
    expect Storage.write never called and Storage.truncate never called
    expect lanelog.append("X") == 2
    expect read_from(0) == (3, shown([("7", 0), ("2", 1), ("X", 2)]))
  }
}

test "an interrupted call ends only its reading or checkpoint, however the disk reports it" {
  // Each asks for the size, and then reads the head in two parts and the records in two more.
  patience = 500ms + 1s * each(0..5)
  failed_read: Storage.read = each(:failed("interrupted"), :ok([]), :timed_out, :malformed)
  (is_checkpoint, is_cancel) = (each(false, true), each(false, true))
  bytes = checkpointed(records_of(List.filled(60, 1200)), 1, "A")
  with Platter = SimulatedDisk.new(bytes), Storage = drive, Wal = open() {
    with Storage = FaultyDisk { on_size: :stall(1s), on_read: :stall(1s), failed_read } {
      if is_cancel {
        expect tasks.cancel_when(
          () => go_through_log(is_checkpoint),
          () => { _ = tasks.sleep(patience) },
        ) fails :canceled
      } else {
        expect tasks.limit_waits(patience, () => go_through_log(is_checkpoint)) fails :canceled
      }
    }

    expect_no_new_spare()
    expect lanelog.append("X") == 60
  }
}

test "a call that fails once a checkpoint has been answered still stops the log" with Wal = open() {
  with Storage = FaultyDisk { on_size: :stall(10s) } {
    expect tasks.limit_waits(11s, () => checkpoint("B")) fails :disk_failed("interrupted")
  }

  expect lanelog.append("X") fails :disk_failed("interrupted")
}

test "damage that a reading finds after its deadline still stops the log" {
  bytes = checkpointed(rolls(["7", "2"]), 1, "A")
  var header = copy bytes[..4155]
  header[1] ^= 1
  with Platter = SimulatedDisk.new(bytes), Storage = drive, Wal = open() {
    with Storage = FaultyDisk { on_read: :stall(1s), failed_read: :ok(header) } {
      expect tasks.limit_waits(500ms, () => read_from(0)) fails :disk_failed(
        "the summary is damaged"
      )
    }

    expect lanelog.append("X") fails :disk_failed("the summary is damaged")
  }
}
