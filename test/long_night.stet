// The full-size run, on forty real threads: 400,000 rolls, with the power cut three times on the
// way. It checks every recovery against what the lanes were told, and prints how long things took.

import cores
import lanelog { Wal }
import ../simulated_disk { Drive, Platter, SimulatedDisk }
import ../storage { Storage }

const lanes = 40
const rolls_per_lane = 10_000
const flush_time = 100us

// How many calls of the disk each session gets before the power fails.
const sessions: List<Size?> = [4502, 6001, 7504, none]

data Broken { rule: Text }

Broken is Shown {
  fn text(self) -> Text { @rule }
}

// One roll in a thousand has a photo finish, which takes several fragments.
fn roll_bytes(lane: Int, roll: Int) -> List<u8> {
  var bytes: List<u8> = [u8(lane), u8((lane + roll) % 11)]
  bytes.put_le32(u32(roll))
  if roll % 1000 == lane { bytes.grow_by(2000, u8(lane)) }
  bytes
}

// Returns the log, and for each lane, the numbers that its rolls have in it.
fn recover() -> (lanelog.Log, List<List<Size>>) {
  var found = List.filled(lanes, List<Size>()), number: Size = 0
  log = lanelog.open(record => {
    lane = Int(record[0])
    if record != roll_bytes(lane, found[lane].size) {
      fail Broken { rule: "record {number} isn't lane {lane}'s next roll" }
    }

    found[lane].push(number)
    number += 1
  })

  (log, found)
}

// Carries on from the lane's recovered rolls, until it has finished or the power fails. Returns the
// numbers of all its rolls that are promised to be safe.
fn bowl(lane: Int, recovered: [Size]) -> List<Size> {
  var numbers = copy recovered
  while numbers.size < rolls_per_lane {
    number = lanelog.append(roll_bytes(lane, numbers.size)) catch :disk_failed(_) { break }
    numbers.push(number)
  }

  numbers
}

// `cores.map` would use only as many threads as there are processors, so each lane hands its
// numbers in here.
locked port Desk = Promises { hand_in, all }

type Promises { by_lane: List<List<Size>> = List.filled(lanes, []) }

fn Promises.hand_in(edit self, lane: Int, take numbers: List<Size>) { @by_lane[lane] = numbers }

fn Promises.all(self) -> List<List<Size>> { @by_lane }

fn play(take log: lanelog.Log, found: [List<Size>]) -> List<List<Size>> {
  with Wal = log, Desk = Promises {} {
    start = Clock.monotonic()
    cores.each(lanes, lane => Desk.hand_in(lane, bowl(lane, found[lane])))
    promised = Desk.all()
    rolls = promised.sum(numbers => numbers.size) - found.sum(numbers => numbers.size)
    Console.print("wrote {rolls} rolls with {Wal.flushes()} flushes in {Clock.monotonic() - start}")
    if Wal.flushes() * 5 > rolls {
      fail Broken { rule: "the lanes hardly shared their flushes" }
    }

    promised
  }
}

fn recover_and_check(promised: [List<Size>]) -> (lanelog.Log, List<List<Size>>) {
  start = Clock.monotonic()
  (log, found) = recover()
  lanelog.Recovery { records, dropped_bytes } = log.recovery
  Console.print(
    "recovered {records} rolls and dropped {dropped_bytes} bytes in {Clock.monotonic() - start}"
  )
  for lane, numbers in promised {
    if found[lane].first_items(numbers.size) != numbers[..] {
      fail Broken { rule: "lane {lane} lost a roll that was acknowledged" }
    }
  }

  (log, found)
}

fn main() {
  var disk = List<u8>(), promised = List.filled(lanes, List<Size>())
  for seed, calls_before_cut in sessions {
    with Platter = SimulatedDisk.new(disk), Storage = Drive { flush_time } {
      (log, found) = recover_and_check(promised)
      if calls_before_cut is some(calls) { Platter.cut_power_after(calls) }
      promised = play(log, found)
      disk = Platter.cut_power(seed)
    }
  }

  with Platter = SimulatedDisk.new(disk), Storage = Drive { flush_time } {
    _ = recover_and_check(promised)
  }

  if promised.any(numbers => numbers.size != rolls_per_lane) {
    fail Broken { rule: "a lane didn't finish, though the power stayed on" }
  }
}
