// Forty lanes bowl, each on its own thread, until the fuses blow. Then they get their scores back
// from the log, and finish their games.

import cores
import lanelog { Wal }
import ../simulated_disk { Drive, Platter, SimulatedDisk }
import ../storage { Storage }

const lanes = 40
const rolls_per_game = 20
const drive = Drive { flush_time: 2ms }

data Score { rolls: Int = 0, pins: Int = 0 }
data NotARoll {}

// A roll is logged as two bytes: its lane, and the pins that fell.
fn recover() -> (lanelog.Log, List<Score>) {
  var scores = List.filled(lanes, Score {})
  log = lanelog.open(record => {
    [lane, pins] = record else fail NotARoll {}
    edit score = scores.get(lane) else fail NotARoll {}
    score.rolls += 1
    score.pins += pins
  })

  (log, scores)
}

fn finish_games(take log: lanelog.Log, scores: [Score]) {
  with Wal = log {
    cores.each(lanes, lane => {
      for roll in scores[lane].rolls..rolls_per_game {
        // This returns once the roll is safe. If it fails, only a recovery can say whether the roll
        // counted, so the lane stops and doesn't try again.
        _ = lanelog.append([u8(lane), pins_for(lane, roll)]) catch e {
          if lane == 0 {
            Console.print("Lane 1 stops at roll {roll + 1}, because {e}.")
          }

          return
        }
      }
    })

    Console.print("The lanes shared {Wal.flushes()} flushes.")
  }
}

// Stands in for a bowler.
fn pins_for(lane: Int, roll: Int) -> u8 {
  first = (lane * 3 + roll / 2 * 7) % 10
  u8(if roll % 2 == 0 { first } else { (lane + roll) % (11 - first) })
}

fn print_scores(log: lanelog.Log, scores: [Score]) {
  Console.print(
    "Recovered {log.recovery.records} rolls, and cut off {log.recovery.dropped_bytes} torn bytes."
  )
  for lane in [0, 1, lanes - 1] {
    Console.print("  Lane {lane + 1} has {scores[lane].pins} pins from {scores[lane].rolls} rolls.")
  }
}

fn main() {
  surviving = with Platter = SimulatedDisk.new([]), Storage = drive {
    (log, scores) = recover()
    Platter.cut_power_after(38)  // That's in the middle of the thirteenth flush.
    finish_games(log, scores)
    Platter.cut_power(seed: 1)
  }

  Console.print("The lights come back on.")
  with Platter = SimulatedDisk.new(surviving), Storage = drive {
    (log, scores) = recover()
    print_scores(log, scores)
    finish_games(log, scores)

    (final_log, final_scores) = recover()
    print_scores(final_log, final_scores)
  }
}
