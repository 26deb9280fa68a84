// The full-size runs with readings, on real threads. Forty lanes append, while screens catch up
// every 10 ms, and once more at the end. Each has to show every roll, under the number that its
// append returned.

import cores
import lanelog { Wal }
import tasks
import ../nights/checks { check, check_flushes_are_shared }
import ../simulated_disk { Drive, Platter, SimulatedDisk }
import ../storage { Storage }

const lanes = 40

data Night { rolls_per_lane: Size, screens: Size, has_checkpoints: Bool }

// The roll that each number was returned for, and how many lanes have finished.
locked port Desk = Ledger { hand_in, is_complete, all }

type Ledger { rolls: List<u64>, finished: Size = 0 }

fn Ledger.hand_in(edit self, lane: Int, numbers: [Size]) {
  for roll, number in numbers { @rolls[number] = roll_id(lane, roll) }
  @finished += 1
}

fn Ledger.is_complete(self) -> Bool { @finished == lanes }

fn Ledger.all(self) -> List<u64> { @rolls }

fn roll_id(lane: Int, roll: Int) -> u64 { u64(1 + roll * lanes + lane) }

// Every roll since the log began. Its summary leaves none out.
type Screen { rolls: List<u64> = [] }

fn Screen.restore(edit self, summary: [u8], count: Size) {
  check(count >= @rolls.size and summary.size == 8 * count, "the wrong summary was handed over")
  for number in @rolls.size..count { @rolls.push(summary.load_le64(8 * number)) }
}

fn Screen.replay(edit self, roll: [u8]) { @rolls.push(roll.load_le64(0)) }

fn Screen.summary(self) -> List<u8> { @rolls.flat_map(roll => roll.le_bytes()) }

fn Screen.catch_up(edit self) {
  next = lanelog.read_from(@rolls.size, edit self, Screen.restore, (screen, roll, number) => {
    check(number == screen.rolls.size and roll.size == 8, "a roll was missed or repeated")
    screen.replay(roll)
  })

  check(next == @rolls.size, "a reading returned the wrong number")
}

fn bowl(night: Night, lane: Int) {
  numbers =
    List.filled_by(night.rolls_per_lane, roll => lanelog.append(roll_id(lane, roll).le_bytes()))
  Desk.hand_in(lane, numbers)
}

fn watch() {
  var screen = Screen {}
  while tasks.sleep(10ms) is :woke and not Desk.is_complete() { screen.catch_up() }
  screen.catch_up()
  check(screen.rolls == Desk.all(), "a screen doesn't show what the lanes were told")
}

fn take_checkpoints() {
  while tasks.sleep(100ms) is :woke and not Desk.is_complete() {
    _ = lanelog.checkpoint(Screen {}, Screen.restore, Screen.replay, Screen.summary)
  }
}

fn play(night: Night) {
  rolls = lanes * night.rolls_per_lane
  with Platter = SimulatedDisk.new([]), Storage = Drive { flush_time: 100us } {
    with Wal = lanelog.open(_ => {}), Desk = Ledger { rolls: List.filled(rolls, 0) } {
      start = Clock.monotonic()
      cores.each(lanes + night.screens + 1, thread => {
        if thread < lanes { return bowl(night, thread) }
        if thread < lanes + night.screens { return watch() }
        if night.has_checkpoints { take_checkpoints() }
      })

      finish = Clock.monotonic()
      Console.print("wrote {rolls} rolls with {Wal.flushes()} flushes in {finish - start}")
      check_flushes_are_shared(rolls, Wal.flushes())

      var late = Screen {}
      late.catch_up()
      Console.print("a new screen caught up in {Clock.monotonic() - finish}")
      check(late.rolls == Desk.all(), "a new screen doesn't show what the lanes were told")
    }
  }
}

fn main() {
  play(Night { rolls_per_lane: 1000, screens: 1, has_checkpoints: false })
  play(Night { rolls_per_lane: 15_000, screens: 1, has_checkpoints: false })
  play(Night { rolls_per_lane: 5000, screens: 3, has_checkpoints: true })
}
