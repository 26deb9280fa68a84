// Opens the log again as soon as README.md allows, when a change to the disk has been held up.

import lanelog { Wal }
import sim
import tasks
import ../plain { image_of }
import ../storage { Storage }
import ./helpers/acknowledged { Acknowledged, append_and_note, expect_all_come_back }
import ./helpers/faulty_disk { FaultyDisk }
import ./helpers/handed { checkpoint, open, read_from, recover, rolls }
import ./helpers/helped_disk { HelpedDisk, Helper, Jobs, with_helpers }
import ./helpers/history { History }
import ./helpers/own_files { OwnFiles, disk_with }

with Fs, Disk, FileInfo, FileControl = disk_with(image_of(rolls(["7", "2"])).bytes),
  Helper = Jobs {},
  Storage = OwnFiles {}

test "a write that outlasts its lane's deadline loses no later roll" with Storage = HelpedDisk {} {
  with_helpers(() => {
    with Wal = open() {
      Helper.hold_up(0, 8s)
      expect tasks.limit_waits(1s, () => lanelog.append("a")) fails :canceled
    }

    numbers = with Wal = open() { [lanelog.append("b"), lanelog.append("c")] }
    _ = tasks.sleep(4s)
    records = recover().1.records
    expect records[..2] == rolls(["7", "2"])[..]
    expect records.get(numbers[0]) == "b".bytes and records.get(numbers[1]) == "c".bytes
  })
}

test "a change that's held up in an opening, an append or a checkpoint loses no later roll" {
  (held_up, delay, is_full) = (each(0..7), each(3s, 8s), each(false, true))
  expect Storage.write(24, "a torn tail") is :done
  with Storage = HelpedDisk {} {
    with_helpers(() => {
      var acknowledged = Acknowledged()
      Helper.hold_up(held_up, delay)
      tasks.limit_waits(1s, () => with Wal = open_when(is_full) {
        append_and_note(edit acknowledged, 1)
        _ = lanelog.checkpoint(History {}, History.restore, History.replay, History.summary)
        append_and_note(edit acknowledged, 2)
      }) catch :canceled {}

      with Wal = open_when(is_full) {
        for size in [3, 4] { append_and_note(edit acknowledged, size) }
      }

      _ = tasks.sleep(10s)
      expect_all_come_back(acknowledged)
    })
  }
}

fn open_when(is_full: Bool) -> lanelog.Log {
  if is_full { Storage.create_spare.answer_next(:failed("no room")) }
  open()
}

type Call = append | read | checkpoint

fn make(call: Call) {
  match call {
    :append => _ = lanelog.append("X")
    :read => _ = read_from(0)
    :checkpoint => _ = checkpoint("A")
  }
}

fn hurry_then_wait(call: Call) {
  tasks.limit_waits(1s, () => make(call)) catch :canceled { make(call) }
}

test "a read that fails during a slow write loses no roll" with Storage = HelpedDisk {} {
  call = each(Call.read, Call.checkpoint)
  with_helpers(() => with Wal = open() {
    Helper.hold_up(0, 8s)
    numbers = tasks.all(
      () => lanelog.append("a"),
      () => {
        _ = tasks.sleep(100ms)
        with Storage = FaultyDisk { on_read: :wear_out } {
          expect hurry_then_wait(call) fails :disk_failed("worn out")
        }

        with Wal = open() { (lanelog.append("b"), lanelog.append("c")) }
      },
    )

    expect numbers == (2, (3, 4))
    expect recover().1.records == rolls(["7", "2", "a", "b", "c"])
  })
}

test "with no write under way, a failed read stops the log at once, whatever its deadline" {
  with Wal = open(), Storage = FaultyDisk { on_read: :wear_out } {
    start = Clock.monotonic()
    expect tasks.limit_waits(100s, () => read_from(0)) fails :disk_failed("worn out")
    expect lanelog.append("X") fails :disk_failed("worn out")
    expect Clock.monotonic() - start < 1s
  }

  expect recover().1.records == rolls(["7", "2"])
}

type Seconds = Int where 0 <= it <= 10

// Its reads all fail. After `patience` its deadline passes, or else a panic stops it.
data Caller { call: Call, start: Seconds, patience: Seconds, panics: Bool }

type Callers = List<Caller> where it.size <= 4

fn Caller.run(self) {
  _ = tasks.sleep(100ms + 1s * @start)
  patience = 500ms + 1s * @patience
  if not @panics { return tasks.limit_waits(patience, () => make(@call)) }

  tasks.isolated(
    () => tasks.cancel_when(
      () => make(@call),
      () => {
        if tasks.sleep(patience) is :woke { panic("a bug") }
      },
    )
  )
}

test "nobody is told that the disk has failed while a write is under way" (callers: Callers) {
  sim.allow_panics(callers.count(caller => caller.panics))
  with Storage = HelpedDisk {} {
    with_helpers(() => with Wal = open() {
      Helper.hold_up(0, 12s)
      (number, _) = tasks.all(
        () => lanelog.append("a"),
        () => with Storage = FaultyDisk { on_read: :wear_out } {
          tasks.each_index(callers.size, i => {
            callers[i].run() catch e {
              if e is lanelog.Error(:disk_failed(_)) { expect Helper.is_idle() }
            }
          })
        },
      )

      // The log stops for a failed read, even if its caller has gone by then.
      expect number == 2
      if callers.any(caller => caller.call is not :append) {
        expect lanelog.append("b") fails :disk_failed("worn out")
      }
    })
  }
}
