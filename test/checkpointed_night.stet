// The full-size run with checkpoints, on real threads: forty lanes append 600,000 rolls, while
// another thread takes a checkpoint every 100 ms. Then a summary of 200 MB makes the round trip.

import cores
import lanelog { Wal }
import tasks
import ../nights/checks { check, check_flushes_are_shared }
import ../simulated_disk { Drive, Files, Platter, SimulatedDisk }
import ../storage { Storage }

const lanes = 40
const rolls_per_lane = 15_000
const all_rolls = lanes * rolls_per_lane
const drive = Drive { flush_time: 100us }

// Each lane's number of rolls.
type Tally { rolls: List<Int> = List.filled(lanes, 0) }

fn Tally.restore(edit self, summary: [u8], count: Size) {
  check(summary.size == 8 * lanes, "a summary has the wrong size")
  @rolls = List.filled_by(lanes, lane => Int(summary.load_le64(8 * lane)))
  check(@rolls.sum() == count, "a summary doesn't cover what its count says")
}

fn Tally.replay(edit self, roll: [u8]) {
  edit rolls = @rolls[Int(roll.load_le32(0))]
  check(roll.load_le32(4) == rolls, "a roll was missed or repeated")
  rolls += 1
}

fn Tally.summary(self) -> List<u8> {
  var bytes = List<u8>()
  for rolls in @rolls { bytes.put_le64(u64(rolls)) }
  bytes
}

fn checkpoint() -> Size {
  lanelog.checkpoint(Tally {}, Tally.restore, Tally.replay, Tally.summary)
}

fn bowl(lane: Int) {
  for roll in 0..rolls_per_lane {
    _ = lanelog.append(concat([u32(lane).le_bytes(), u32(roll).le_bytes()]))
  }
}

fn play() -> Files {
  with Platter = SimulatedDisk.new([]), Storage = drive, Wal = lanelog.open(_ => {}) {
    start = Clock.monotonic()
    cores.each(lanes + 1, thread => {
      if thread < lanes { return bowl(thread) }
      while tasks.sleep(100ms) is :woke and checkpoint() < all_rolls {}
    })

    check(checkpoint() == all_rolls, "the last checkpoint missed some rolls")
    time = Clock.monotonic() - start
    Console.print("wrote {all_rolls} rolls with {Wal.flushes()} flushes in {time}")
    check_flushes_are_shared(all_rolls, Wal.flushes())
    Platter.cut_power_to_files(seed: 0)
  }
}

fn check_large_summary() {
  summary = List.filled_by(200_000_000, i => u8(i % 251))
  start = Clock.monotonic()
  with Platter = SimulatedDisk.new([]), Storage = drive {
    with Wal = lanelog.open(_ => {}) {
      _ = lanelog.checkpoint((), (_, _, _) => {}, (_, _) => {}, _ => summary)
    }

    var is_same = false
    _ = lanelog.recover(edit is_same, (same, found, _) => same = found == summary[..], (_, _) => {})
    check(is_same, "a large summary didn't come back")
  }

  Console.print("saved and recovered {summary.size} bytes in {Clock.monotonic() - start}")
}

fn main() {
  disk = play()
  Console.print("the disk holds {disk.size()} bytes")
  check(disk.size() < 66_000, "the disk wasn't freed")

  with Platter = SimulatedDisk.from_files(disk), Storage = drive {
    var tally = Tally {}
    log = lanelog.recover(edit tally, Tally.restore, Tally.replay)
    check(log.summarized == all_rolls and log.recovery.records == 0, "rolls were replayed")
    check(tally.rolls.all(rolls => rolls == rolls_per_lane), "a lane has the wrong number of rolls")
  }

  check_large_summary()
}
