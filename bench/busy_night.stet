// Times a busy night: forty lanes append 15,000 rolls each, the power is cut three times on the
// way, and the whole log is recovered and checked after each cut and again at the end.
//
//     stet build bench/busy_night.stet -o tmp/busy_night && tmp/busy_night
//
// For another kind of night, pass the lanes, the rolls for each, and a flush's microseconds.

import cores
import lanelog { Wal }
import ../simulated_disk { Drive, Platter, SimulatedDisk }
import ../storage { Storage }

const cuts = 3

data Night { lanes: Size = 40, rolls_per_lane: Size = 15_000, flush_time: Duration = 100us }

data Broken { rule: Text }

Broken is Shown {
  fn text(self) -> Text { @rule }
}

// Most rolls have 6 to 24 bytes, and one in a thousand has about 2,000.
fn make_roll(edit bytes: List<u8>, lane: Int, roll: Int) {
  bytes.clear()
  bytes.push(u8(lane))
  bytes.put_le32(u32(roll))
  spread = (lane * 7 + roll * 13) % 19
  bytes.grow_to(if (lane * 25 + roll) % 1000 == 999 { 1990 + spread } else { 6 + spread }, 10)
}

// How many of each lane's rolls are known to be safe.
locked port Desk = Promises { hand_in, all }

type Promises { by_lane: List<Int> }

fn Promises.hand_in(edit self, lane: Int, rolls: Int) { @by_lane[lane] = rolls }

fn Promises.all(self) -> List<Int> { @by_lane }

// Returns the log, and how many rolls each lane has in it.
fn recover(promised: [Int]) -> (lanelog.Log, List<Int>) {
  start = Clock.monotonic()
  var found = List.filled(promised.size, 0), expected = List<u8>()
  log = lanelog.open(record => {
    lane = Int(record[0])
    make_roll(edit expected, lane, found[lane])
    if record != expected[..] { fail Broken { rule: "lane {lane} got back the wrong roll" } }
    found[lane] += 1
  })

  Console.print("recovered {log.recovery.records} rolls in {Clock.monotonic() - start}")
  for lane, rolls in promised {
    if found[lane] < rolls {
      fail Broken { rule: "lane {lane} lost an acknowledged roll" }
    }
  }

  (log, found)
}

// Bowls until the lane has finished or the power fails, which it does soon after record number
// `last` is acknowledged. Returns how many of the lane's rolls are safe.
fn bowl(night: Night, lane: Int, recovered: Int, last: Int) -> Int {
  var bytes = List<u8>()
  for roll in recovered..night.rolls_per_lane {
    make_roll(edit bytes, lane, roll)
    number = lanelog.append(bytes) catch :disk_failed(_) { return roll }
    if number == last { Platter.cut_power_after(2) }
  }

  night.rolls_per_lane
}

fn play(night: Night, take log: lanelog.Log, found: [Int], last: Int) -> List<Int> {
  with Wal = log, Desk = Promises { by_lane: copy found } {
    start = Clock.monotonic()
    cores.each(night.lanes, lane => Desk.hand_in(lane, bowl(night, lane, found[lane], last)))
    promised = Desk.all()
    rolls = promised.sum() - found.sum()
    Console.print("wrote {rolls} rolls with {Wal.flushes()} flushes in {Clock.monotonic() - start}")
    promised
  }
}

fn night_from_args() -> Night {
  match Env.args().map(arg => Size.of(arg.to_int() else -1)) {
    [] => Night {}
    [some(lanes), some(rolls_per_lane), some(micros)] if lanes <= 256 => {
      Night { lanes, rolls_per_lane, flush_time: 1us * micros }
    }
    else => fail Broken { rule: "usage: busy_night [LANES ROLLS FLUSH_MICROSECONDS]" }
  }
}

fn main() {
  night = night_from_args()
  drive = Drive { flush_time: night.flush_time }
  total = night.lanes * night.rolls_per_lane
  var disk = List<u8>(), promised = List.filled(night.lanes, 0)
  for session in 0..=cuts {
    with Platter = SimulatedDisk.new(disk), Storage = drive {
      (log, found) = recover(promised)
      promised = play(night, log, found, total * (session + 1) / (cuts + 1))
      disk = Platter.cut_power(seed: session)
    }
  }

  with Platter = SimulatedDisk.new(disk), Storage = drive { _ = recover(promised) }

  if promised.sum() != total { fail Broken { rule: "a lane didn't finish" } }
}
