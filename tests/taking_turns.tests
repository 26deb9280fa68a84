// What happens when readings meet checkpoints.

import lanelog { Wal }
import sim
import tasks
import ../plain { image_of, records_of }
import ../simulated_disk { Drive, Platter, SimulatedDisk }
import ../storage { Storage }
import ./helpers/faulty_disk { slow_reads }
import ./helpers/handed {
  Screen, checkpoint, checkpoint_by, open, read_from, read_while, rolls, shown,
}
import ./helpers/outcomes { expect_no_new_spare }
import ./helpers/timing { after, stop_by_panic }

const drive = Drive { flush_time: 100ms }

with Platter = SimulatedDisk.new(image_of(rolls(["7", "2"])).bytes), Storage = drive

// This uses the file for 2 s.
fn read_slowly(first: Size) -> (Size, Screen) {
  with Storage = slow_reads { read_from(first) }
}

test "a checkpoint doesn't wait for a slow program, which still gets every record it frees" {
  records = records_of(List.filled(260, 1200))
  with Platter = SimulatedDisk.new(image_of(records).bytes), Storage = drive, Wal = open() {
    ((next, screen), count) = tasks.all(
      () => read_while(0, _ => { _ = tasks.sleep(1h) }),
      () => after(1m, () => tasks.limit_waits(1s, () => checkpoint("A").0)),
    )

    expect next == 260 and count == 260
    expect screen == Screen { records: List.filled_by(260, number => (records[number], number)) }
  }
}

test "a reading's closures may use the log, and a checkpoint's may read it" with Wal = open() {
  expect read_while(1, _ => {
    expect lanelog.append("X") == 2
    expect checkpoint_by(_ => {
      expect read_from(2) == (3, shown([("X", 2)]))
      ['A']
    }) == 3

    expect read_from(2) == (3, Screen {}.after("A", 3))
  }) == (2, shown([("2", 1)]))
}

test "a checkpoint waits for a reading's copy, and a later reading for it, but no lane waits" {
  with Wal = open() {
    _ = tasks.all(
      () => { expect read_slowly(0) == (2, shown([("7", 0), ("2", 1)])) },
      () => { expect after(200ms, () => checkpoint("A").0) == 2 },
      () => after(400ms, () => {
        expect tasks.limit_waits(200ms, () => lanelog.append("X")) == 2
        expect_no_new_spare()
      }),
      () => {
        expect after(800ms, () => read_from(0)) == (3, shown([("X", 2)]).after("A", 2))
      },
    )
  }
}

test "a checkpoint that's stopped while it waits lets the later reading go on" with Wal = open() {
  sim.allow_panics(1)
  is_panic = each(false, true)
  _ = tasks.all(
    () => read_slowly(0),
    () => after(200ms, () => if is_panic {
      stop_by_panic(500ms, () => checkpoint("A"))
    } else {
      expect tasks.limit_waits(500ms, () => checkpoint("A")) fails :canceled
    }),
    () => after(400ms, () => {
      expect tasks.limit_waits(1s, () => read_from(1)) == (2, shown([("2", 1)]))
    }),
  )

  expect_no_new_spare()
}

test "a reading that's canceled while it waits holds up no later checkpoint" with Wal = open() {
  _ = tasks.all(
    () => checkpoint("A"),
    () => after(50ms, () => {
      expect tasks.limit_waits(50ms, () => read_from(0)) fails :canceled
    }),
  )

  expect checkpoint("B").0 == 2
}

test "a reading that waits for a checkpoint is refused if that stops the log" with Wal = open() {
  Storage.flush_folder.answer_next(:failed("worn out"))
  _ = tasks.all(
    () => { expect checkpoint("A") fails :disk_failed("worn out") },
    () => {
      expect after(50ms, () => read_from(0)) fails :disk_failed("worn out")
    },
  )
}

test "a checkpoint that waits for a reading changes nothing if that stops the log" {
  with Wal = open() {
    _ = tasks.all(
      () => { expect read_slowly(0) fails :disk_failed("worn out") },
      () => {
        expect after(200ms, () => checkpoint("A")) fails :disk_failed("worn out")
      },
      () => after(500ms, () => Storage.read.answer_next(:failed("worn out"))),
    )

    expect_no_new_spare()
  }
}

test "overlapping readings and checkpoints with no gap don't starve each other" with Wal = open() {
  tasks.each_index(4, task => after(700ms * task, () => {
    for _ in 0..10 {
      expect tasks.limit_waits(6s, () => if task == 3 {
        checkpoint("A").0
      } else {
        read_slowly(0).0
      }) == 2
    }
  }))
}
