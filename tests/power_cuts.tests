// Runs lanes, cuts the power and recovers, several times over, and checks the rules in NOTES.md
// against what the lanes were told. Nothing here knows the log's format.

import cores
import lanelog { Wal }
import tasks
import ../simulated_disk { Drive, Files, Platter, SimulatedDisk }
import ../storage { Storage }
import ./helpers/handed { recovered_from }
import ./helpers/history { History }

// One stretch of play, from a recovery to the next cut.
data Session {
  number: u8,
  lanes: Size,
  rolls: Size,
  // How many each of two more threads asks for.
  checkpoints: Size = 0,
  // How many each of two screens asks for.
  readings: Size = 0,
  calls_before_cut: Size?,
  seed: Int,
}

// No two rolls are alike, and every third one has several fragments.
fn roll_bytes(session: Session, lane: Int, roll: Int) -> List<u8> {
  var bytes: List<u8> = [session.number, u8(lane), u8(roll)]
  bytes.grow_by(if (lane + roll) % 3 == 0 { 530 + 97 * roll } else { lane }, u8(lane + roll))
  bytes
}

// Rolls until the log fails, and returns the numbers of the rolls that were acknowledged.
fn bowl(session: Session, lane: Int) -> List<Size> {
  var numbers = List<Size>()
  for roll in 0..session.rolls {
    number = lanelog.append(roll_bytes(session, lane, roll)) catch _ { break }
    numbers.push(number)
  }

  numbers
}

// Returns the counts of the checkpoints that were said to be safe.
fn take_checkpoints(session: Session) -> List<Size> {
  var counts = List<Size>()
  for _ in 0..session.checkpoints {
    _ = tasks.sleep(2ms)
    count = lanelog.checkpoint(History {}, History.restore, History.replay, history => {
      _ = tasks.sleep(2ms)
      history.summary()
    }) catch _ {
      continue
    }

    counts.push(count)
  }

  counts
}

// Returns every record that a screen has been handed, or that a summary has stood for.
fn watch(session: Session) -> List<List<u8>> {
  var screen = History {}
  for _ in 0..session.readings {
    _ = tasks.sleep(3ms)
    next = lanelog.read_from(
      screen.records.size,
      edit screen,
      History.skip_to,
      History.show,
    ) catch _ {
      continue
    }

    expect next == screen.records.size
  }

  screen.records
}

// The numbers that each lane was given, the counts that checkpoints returned, and the records that
// each screen shows.
data Told {
  lanes: List<List<Size>> = [],
  counts: List<Size> = [],
  screens: List<List<List<u8>>> = [],
}

// Nobody is told anything if the recovery itself was cut short.
fn play(session: Session) -> Told {
  var history = History {}
  log = lanelog.recover(edit history, History.restore, History.replay) catch _ {
    return Told { lanes: List.filled(session.lanes, []) }
  }

  with Wal = log {
    writers = session.lanes + if session.checkpoints > 0 { 2 } else { 0 }
    threads = writers + if session.readings > 0 { 2 } else { 0 }
    answers = cores.map(List.filled_by(threads, i => i), thread => {
      if thread < session.lanes { return Told { lanes: [bowl(session, thread)] } }
      if thread < writers { return Told { counts: take_checkpoints(session) } }
      Told { screens: [watch(session)] }
    })

    Told {
      lanes: answers.flat_map(answer => answer.lanes),
      counts: answers.flat_map(answer => answer.counts),
      screens: answers.flat_map(answer => answer.screens),
    }
  }
}

fn expect_rules_hold(session: Session, told: Told, before: Files, after: Files) {
  History { records: earlier, summarized: summarized_earlier } = History.of(recovered_from(before))
  History { records, summarized } = History.of(recovered_from(after))

  // The checkpoint is no older than any that was recovered or said to be safe.
  expect summarized >= summarized_earlier and told.counts.all(count => count <= summarized)

  // What an earlier recovery returned is still there.
  expect records.first_items(earlier.size) == earlier[..]

  // So is all that a screen was handed, under the same numbers.
  for shown in told.screens { expect records.first_items(shown.size) == shown[..] }

  var accounted_for = earlier.size
  for lane, numbers in told.lanes {
    // Each acknowledged roll is just where its lane was told that it is.
    for roll, number in numbers {
      expect records.get(number) == roll_bytes(session, lane, roll)
    }

    // The lane's rolls are whole and in order, and only the one in flight may be there unpromised.
    own = records.filter(record => record.starts_with([session.number, u8(lane)]))
    expect own == List.filled_by(own.size, roll => roll_bytes(session, lane, roll))
    expect numbers.size <= own.size <= numbers.size + 1
    accounted_for += own.size
  }

  // Nothing else has appeared, such as a roll that an earlier recovery cut off.
  expect records.size == accounted_for
}

// Plays a session on this disk, and leaves on it what survives the cut. Returns how many rolls were
// acknowledged.
fn play_until_cut(edit disk: Files, session: Session) -> Int {
  with Platter = SimulatedDisk.from_files(disk), Storage = Drive { flush_time: 1ms } {
    if session.calls_before_cut is some(calls) { Platter.cut_power_after(calls) }
    told = play(session)
    surviving = Platter.cut_power_to_files(session.seed)
    expect_rules_hold(session, told, disk, surviving)
    disk = surviving
    told.lanes.sum(numbers => numbers.size)
  }
}

// A sweep cuts the power at every call of the disk that a session makes. An opening makes 10 to 15,
// a batch 3, a checkpoint 8 or more, and a reading of anything new 3 or more. How many of each
// there are depends on the order of the threads, so a sweep goes on some way past what its session
// usually makes.
data Sweep { session: Session, calls: Size }

const lanes_alone = Session { number: 0, lanes: 3, rolls: 4, calls_before_cut: none, seed: 0 }

// These sessions make about 25, 52 and 75 calls.
const plain_sweep = Sweep { session: lanes_alone, calls: 40 }

const checkpoint_sweep = Sweep {
  session: Session { ..lanes_alone, rolls: 6, checkpoints: 2 },
  calls: 58,
}

const screen_sweep = Sweep {
  session: Session { ..lanes_alone, rolls: 8, checkpoints: 2, readings: 6 },
  calls: 108,
}

test "each sweep of power cuts goes past its session's last call, on a new log or a used one" {
  sweep = each(plain_sweep, checkpoint_sweep, screen_sweep)
  var disk = Files { log: [] }
  for number in 0..2 {
    with Platter = SimulatedDisk.from_files(disk), Storage = Drive { flush_time: 1ms } {
      Platter.cut_power_after(sweep.calls)
      _ = play(Session { ..sweep.session, number: u8(number) })
      expect Storage.size() is :ok(_)
      disk = Platter.cut_power_to_files(0)
    }
  }
}

test "wherever the power fails twice running, every acknowledged roll comes back" {
  first_cut = each(0..plain_sweep.calls)
  for second_cut in 0..plain_sweep.calls {
    var disk = Files { log: [] }
    session = Session { ..plain_sweep.session, calls_before_cut: first_cut, seed: second_cut }
    _ = play_until_cut(edit disk, session)
    _ = play_until_cut(edit disk, Session {
      ..session,
      number: 1,
      calls_before_cut: second_cut,
      seed: first_cut,
    })

    // With the power steady, the log takes every roll again.
    expect play_until_cut(edit disk, Session { ..session, number: 2, calls_before_cut: none }) == 12
  }
}

// This reaches through an opening and its first few batches, so that most sessions are cut short.
type Calls = Int where 0 <= it <= 34
type Cuts = List<(Calls, Int)> where it.size <= 5

test "forty lanes keep their rolls through one cut after another" (cuts: Cuts) {
  var disk = Files { log: [] }
  for number, (calls, seed) in cuts {
    session = Session { number: u8(number), lanes: 40, rolls: 4, calls_before_cut: calls, seed }
    _ = play_until_cut(edit disk, session)
  }
}

test "the rules hold in any order of threads, and whichever call of the disk goes wrong" {
  session = Session { number: 0, lanes: 3, rolls: 2, calls_before_cut: none, seed: 0 }
  var torn = Files { log: [] }
  _ = play_until_cut(edit torn, session)
  _ = torn.log.pop()

  with Platter = SimulatedDisk.from_files(torn), Storage = Drive { flush_time: 1ms } {
    next = Session { ..session, number: 1 }
    told = simulate(() => play(next))
    for seed in 0..4 {
      expect_rules_hold(next, told, torn, Platter.cut_power_to_files(seed))
    }
  }
}

test "with a working disk, every lane is acknowledged in any order of threads" {
  session = Session { number: 0, lanes: 4, rolls: 3, calls_before_cut: none, seed: 0 }
  with Platter = SimulatedDisk.new([]), Storage = Drive { flush_time: 1ms } {
    told = simulate(only: [], () => play(session))
    expect told.lanes.all(numbers => numbers.size == 3)
    expect_rules_hold(session, told, Files { log: [] }, Platter.cut_power_to_files(0))
  }
}

test "wherever the power fails twice among lanes and checkpoints, every roll comes back once" {
  calls = checkpoint_sweep.calls
  first_cut = each(0..calls)

  // To save time, each first cut meets every third second one.
  for second_cut in first_cut % 3..calls by 3 {
    var disk = Files { log: [] }
    for number, calls_before_cut in [some(first_cut), some(second_cut), none] {
      session = Session {
        ..checkpoint_sweep.session,
        number: u8(number),
        calls_before_cut,
        seed: first_cut + calls * second_cut,
      }

      expect play_until_cut(edit disk, session) == 18 or calls_before_cut is not none
    }

    expect recovered_from(disk).count > 0
  }
}

const short_session = Session {
  number: 0,
  lanes: 2,
  rolls: 3,
  checkpoints: 1,
  calls_before_cut: none,
  seed: 0,
}

test "with checkpoints, the rules hold in any order of threads, whichever call goes wrong" {
  var start = Files { log: [] }
  _ = play_until_cut(edit start, short_session)
  start.spare = [1]

  with Platter = SimulatedDisk.from_files(start), Storage = Drive { flush_time: 1ms } {
    next = Session { ..short_session, number: 1 }
    told = simulate(() => play(next))
    for seed in 0..4 {
      expect_rules_hold(next, told, start, Platter.cut_power_to_files(seed))
    }
  }
}

test "with a working disk, checkpoints fail no lane in any order of threads" {
  session = Session { ..short_session, lanes: 3, checkpoints: 2 }
  with Platter = SimulatedDisk.new([]), Storage = Drive { flush_time: 1ms } {
    told = simulate(only: [], () => play(session))
    expect told.lanes.all(numbers => numbers.size == 3) and told.counts.size >= 1
    expect_rules_hold(session, told, Files { log: [] }, Platter.cut_power_to_files(0))
  }
}

test "wherever the power fails, every roll that a screen was handed comes back" {
  calls_before_cut = each(0..screen_sweep.calls)
  for seed in 0..3 {
    var disk = Files { log: [] }
    session = Session { ..screen_sweep.session, seed }
    _ = play_until_cut(edit disk, Session { ..session, calls_before_cut })
    expect play_until_cut(edit disk, Session { ..session, number: 1 }) == 24
  }
}

test "with screens, the rules hold in any order of threads, whichever call goes wrong" {
  session = Session { ..short_session, readings: 3 }
  with Platter = SimulatedDisk.new([]), Storage = Drive { flush_time: 1ms } {
    told = simulate(() => play(session))
    for seed in 0..4 {
      expect_rules_hold(session, told, Files { log: [] }, Platter.cut_power_to_files(seed))
    }
  }
}

test "with a working disk, a lane can read its roll at once, in any order of threads" {
  session = Session { ..short_session, checkpoints: 3 }
  with Platter = SimulatedDisk.new([]), Storage = Drive { flush_time: 1ms } {
    with Wal = lanelog.open(_ => {}) {
      simulate(only: [], () => cores.each(4, thread => {
        if thread == 3 { return expect_every_checkpoint(session) }

        var screen = History {}
        for roll in 0..session.rolls {
          number = lanelog.append(roll_bytes(session, thread, roll))
          next = lanelog.read_from(screen.records.size, edit screen, History.skip_to, History.show)
          expect next == screen.records.size
          expect screen.records.get(number) == roll_bytes(session, thread, roll)
        }
      }))
    }
  }
}

fn expect_every_checkpoint(session: Session) {
  expect take_checkpoints(session).size == session.checkpoints
}
