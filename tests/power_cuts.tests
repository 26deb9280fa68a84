// Runs lanes, cuts the power and recovers, several times over, and checks the rules in NOTES.md
// against what the lanes were told. Nothing here knows the log's format.

import cores
import lanelog { Wal }
import ../simulated_disk { Drive, Platter, SimulatedDisk }
import ../storage { Storage }

// One stretch of play, from a recovery to the next cut.
data Session { number: u8, lanes: Size, rolls: Size, calls_before_cut: Size?, seed: Int }

// No two rolls are alike, and every third one has several fragments.
fn roll_bytes(session: Session, lane: Int, roll: Int) -> List<u8> {
  var bytes: List<u8> = [session.number, u8(lane), u8(roll)]
  bytes.grow_by(if (lane + roll) % 3 == 0 { 530 + 97 * roll } else { lane }, u8(lane + roll))
  bytes
}

// Rolls until the log fails, and returns the numbers of the rolls that were acknowledged.
fn bowl(session: Session, lane: Int) -> List<Size> {
  var numbers = List<Size>()
  for roll in 0..session.rolls {
    number = lanelog.append(roll_bytes(session, lane, roll)) catch _ { break }
    numbers.push(number)
  }

  numbers
}

// Returns each lane's acknowledgments. There are none if the recovery itself was cut short.
fn play(session: Session) -> List<List<Size>> {
  log = lanelog.open(_ => {}) catch _ { return List.filled(session.lanes, []) }
  with Wal = log {
    cores.map(List.filled_by(session.lanes, i => i), lane => bowl(session, lane))
  }
}

// Recovers from a copy of the disk, so that the next session still meets the torn tail.
fn recovered_from(disk: [u8]) -> List<List<u8>> {
  var records = List<List<u8>>()
  with Platter = SimulatedDisk.new(copy disk), Storage = Drive { flush_time: 1ms } {
    _ = lanelog.open(record => records.push(record))
  }

  records
}

fn expect_rules_hold(session: Session, told: [List<Size>], before: [u8], after: [u8]) {
  earlier = recovered_from(before)
  records = recovered_from(after)

  // What an earlier recovery returned is still there.
  expect records.first_items(earlier.size) == earlier[..]

  var accounted_for = earlier.size
  for lane, numbers in told {
    // Each acknowledged roll is just where its lane was told that it is.
    for roll, number in numbers {
      expect records.get(number) == roll_bytes(session, lane, roll)
    }

    // The lane's rolls are whole and in order, and only the one in flight may be there unpromised.
    own = records.filter(record => record.starts_with([session.number, u8(lane)]))
    expect own == List.filled_by(own.size, roll => roll_bytes(session, lane, roll))
    expect numbers.size <= own.size <= numbers.size + 1
    accounted_for += own.size
  }

  // Nothing else has appeared, such as a roll that an earlier recovery cut off.
  expect records.size == accounted_for
}

// Plays a session on this disk, and leaves on it what survives the cut. Returns how many rolls were
// acknowledged.
fn play_until_cut(edit disk: List<u8>, session: Session) -> Int {
  with Platter = SimulatedDisk.new(disk), Storage = Drive { flush_time: 1ms } {
    if session.calls_before_cut is some(calls) { Platter.cut_power_after(calls) }
    told = play(session)
    surviving = Platter.cut_power(session.seed)
    expect_rules_hold(session, told, disk, surviving)
    disk = surviving
    told.sum(numbers => numbers.size)
  }
}

test "wherever the power fails twice running, every acknowledged roll comes back" {
  first_cut = each(0..30)
  for second_cut in 0..18 {
    var disk = List<u8>()
    session = Session {
      number: 0,
      lanes: 3,
      rolls: 4,
      calls_before_cut: first_cut,
      seed: second_cut,
    }

    _ = play_until_cut(edit disk, session)
    _ = play_until_cut(edit disk, Session {
      ..session,
      number: 1,
      calls_before_cut: second_cut,
      seed: first_cut,
    })

    // With the power steady, the log takes every roll again.
    expect play_until_cut(edit disk, Session { ..session, number: 2, calls_before_cut: none }) == 12
  }
}

type Calls = Int where 0 <= it <= 24
type Cuts = List<(Calls, Int)> where it.size <= 5

test "forty lanes keep their rolls through one cut after another" (cuts: Cuts) {
  var disk = List<u8>()
  for number, (calls, seed) in cuts {
    session = Session { number: u8(number), lanes: 40, rolls: 4, calls_before_cut: calls, seed }
    _ = play_until_cut(edit disk, session)
  }
}

test "the rules hold in any order of threads, and whichever call of the disk goes wrong" {
  session = Session { number: 0, lanes: 3, rolls: 2, calls_before_cut: none, seed: 0 }
  var torn = List<u8>()
  _ = play_until_cut(edit torn, session)
  _ = torn.pop()

  with Platter = SimulatedDisk.new(torn), Storage = Drive { flush_time: 1ms } {
    next = Session { ..session, number: 1 }
    told = simulate(() => play(next))
    for seed in 0..4 { expect_rules_hold(next, told, torn, Platter.cut_power(seed)) }
  }
}

test "with a working disk, every lane is acknowledged in any order of threads" {
  session = Session { number: 0, lanes: 4, rolls: 3, calls_before_cut: none, seed: 0 }
  with Platter = SimulatedDisk.new([]), Storage = Drive { flush_time: 1ms } {
    told = simulate(only: [], () => play(session))
    expect told.all(numbers => numbers.size == 3)
    expect_rules_hold(session, told, [], Platter.cut_power(0))
  }
}
