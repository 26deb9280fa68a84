// A night on real threads, in which the power is cut now and then. The whole log is recovered after
// each cut and again at the end, and is checked against what the lanes were told. It prints how
// long things took.

import cores
import lanelog { Wal }
import ../simulated_disk { Drive, Platter, SimulatedDisk }
import ../storage { Storage }
import ./checks { Broken, check }

pub data Night { lanes: Size, rolls_per_lane: Size, flush_time: Duration, cuts: List<Cut> }

// When the power fails in a session, which runs from one recovery to the next.
pub type Cut =
  // In this call of the disk, in the session's batch that has this many before it.
  | in_batch(Size, BatchCall)
  // Soon after the record with this number is acknowledged.
  | after_record(Size)

// A batch's calls of the disk, in order.
pub type BatchCall = size | write | flush

// How many rolls were acknowledged in a session, and how many flushes that took.
pub data Session { rolls: Int, flushes: Size }

// The numbers that one lane's safe rolls have in the log. They're u32s so that this program's own
// memory doesn't hide the log's.
type Numbers = List<u32>

// Most rolls have 6 to 24 bytes, and one in a thousand has about 2,000, in several fragments.
fn make_roll(edit bytes: List<u8>, lane: Int, roll: Int) {
  bytes.clear()
  bytes.push(u8(lane))
  bytes.put_le32(u32(roll))
  spread = (lane * 7 + roll * 13) % 19
  bytes.grow_to(if (lane * 25 + roll) % 1000 == 999 { 1990 + spread } else { 6 + spread }, 10)
}

// Checks that each safe roll comes back under its number. Any later one that does is safe now too.
fn recover(edit safe: [Numbers]) -> lanelog.Log {
  start = Clock.monotonic()
  var found = List.filled(safe.size, 0), expected = List<u8>(), number = u32(0)
  log = lanelog.open(record => {
    lane = Int(record[0])
    roll = found[lane]
    make_roll(edit expected, lane, roll)
    if roll == safe[lane].size { safe[lane].push(number) }
    if record != expected[..] or safe[lane][roll] != number {
      fail Broken { rule: "record {number} isn't lane {lane}'s next roll" }
    }

    found[lane] += 1
    number += 1
  })

  time = Clock.monotonic() - start
  lanelog.Recovery { records, dropped_bytes } = log.recovery
  Console.print("recovered {records} rolls in {time}, and dropped {dropped_bytes} bytes")
  for lane, numbers in safe {
    check(found[lane] == numbers.size, "lane {lane} lost a roll that was acknowledged")
  }

  log
}

// `cores.map` would use only as many threads as there are processors, so each lane fetches its
// numbers from here, and hands them back.
locked port Desk = Promises { fetch, hand_in }

type Promises { by_lane: List<Numbers> }

fn Promises.fetch(edit self, lane: Int) -> Numbers { @by_lane[lane].take() }

fn Promises.hand_in(edit self, lane: Int, take numbers: Numbers) { @by_lane[lane] = numbers }

// Carries on from the lane's safe rolls, until it has finished or the power fails.
fn bowl(night: Night, lane: Int, cut: Cut?) {
  var numbers = Desk.fetch(lane), bytes = List<u8>()
  while numbers.size < night.rolls_per_lane {
    make_roll(edit bytes, lane, numbers.size)
    number = lanelog.append(bytes) catch :disk_failed(_) { break }
    numbers.push(u32(number))
    if cut == :after_record(number) { Platter.cut_power_after(2) }
  }

  Desk.hand_in(lane, numbers)
}

fn play_session(night: Night, edit safe: List<Numbers>, cut: Cut?) -> Session {
  log = recover(edit safe)
  if cut is some(:in_batch(batches, call)) {
    Platter.cut_power_after(batches * BatchCall.all.size + Int(call))
  }

  recovered = log.recovery.records
  with Wal = log, Desk = Promises { by_lane: safe.take() } {
    start = Clock.monotonic()
    cores.each(night.lanes, lane => bowl(night, lane, cut))
    time = Clock.monotonic() - start

    safe = List.filled_by(night.lanes, lane => Desk.fetch(lane))
    rolls = safe.sum(numbers => numbers.size) - recovered
    Console.print("wrote {rolls} rolls with {Wal.flushes()} flushes in {time}")
    Session { rolls, flushes: Wal.flushes() }
  }
}

// Plays a session for each cut, and then one in which the power stays on until the lanes finish.
pub fn Night.play(self) -> List<Session> {
  drive = Drive { flush_time: @flush_time }
  var disk = List<u8>(), safe = List.filled(@lanes, Numbers()), sessions = List<Session>()
  for session in 0..=@cuts.size {
    with Platter = SimulatedDisk.new(disk), Storage = drive {
      sessions.push(play_session(self, edit safe, @cuts.get(session)))
      disk = Platter.cut_power(seed: session)
    }
  }

  check(safe.all(numbers => numbers.size == @rolls_per_lane), "a lane didn't finish")
  with Platter = SimulatedDisk.new(disk), Storage = drive { _ = recover(edit safe) }
  sessions
}
