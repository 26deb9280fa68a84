// Forty lanes bowl, each on its own thread, until the fuses blow. Then they get their scores back
// from the log, and finish their games. A checkpoint in each half keeps the log short.

import cores
import lanelog { Wal }
import tasks
import ../simulated_disk { Drive, Platter, SimulatedDisk }
import ../storage { Storage }

const lanes = 40
const rolls_per_game = 20
const drive = Drive { flush_time: 2ms }

data Score { rolls: Int = 0, pins: Int = 0 }
data Standings { scores: List<Score> = List.filled(lanes, Score {}) }
data Unreadable {}

// A roll is logged as two bytes: its lane, and the pins that fell.
fn Standings.replay(edit self, record: [u8]) {
  [lane, pins] = record else fail Unreadable {}
  edit score = @scores.get(lane) else fail Unreadable {}
  score.rolls += 1
  score.pins += pins
}

// A summary has two bytes for each lane: its rolls, and its pins.
fn Standings.summary(self) -> List<u8> {
  @scores.flat_map(score => [u8(score.rolls), u8(score.pins)])
}

fn Standings.restore(edit self, summary: [u8], _count: Size) {
  if summary.size != 2 * lanes { fail Unreadable {} }
  @scores = summary.chunks(2).map(pair => Score { rolls: pair[0], pins: pair[1] })
}

fn recover() -> (lanelog.Log, List<Score>) {
  var standings = Standings {}
  log = lanelog.recover(edit standings, Standings.restore, Standings.replay)
  (log, standings.scores)
}

// The standings are worked out afresh from the log, so the lanes needn't stop.
fn take_checkpoint() {
  _ = tasks.sleep(10ms)
  count = lanelog.checkpoint(
    Standings {},
    Standings.restore,
    Standings.replay,
    Standings.summary,
  ) catch e {
    Console.print("The checkpoint failed, because {e}.")
    return
  }

  Console.print("A checkpoint now stands for the first {count} rolls.")
}

fn finish_game(lane: Int, score: Score) {
  for roll in score.rolls..rolls_per_game {
    // This returns once the roll is safe. If it fails, only a recovery can say whether the roll
    // counted, so the lane stops and doesn't try again.
    _ = lanelog.append([u8(lane), pins_for(lane, roll)]) catch e {
      if lane == 0 {
        Console.print("Lane 1 stops at roll {roll + 1}, because {e}.")
      }

      return
    }
  }
}

fn finish_games(take log: lanelog.Log, scores: [Score]) {
  with Wal = log {
    cores.each(lanes + 1, thread => {
      if thread < lanes { finish_game(thread, scores[thread]) } else { take_checkpoint() }
    })

    Console.print("The lanes shared {Wal.flushes()} flushes.")
  }
}

// Stands in for a bowler.
fn pins_for(lane: Int, roll: Int) -> u8 {
  first = (lane * 3 + roll / 2 * 7) % 10
  u8(if roll % 2 == 0 { first } else { (lane + roll) % (11 - first) })
}

fn print_scores(log: lanelog.Log, scores: [Score]) {
  lanelog.Recovery { records, dropped_bytes } = log.recovery
  Console.print(
    "Recovered {log.summarized + records} rolls, and cut off {dropped_bytes} torn bytes."
  )
  Console.print("  The summary stood for {log.summarized}, and {records} were replayed.")
  for lane in [0, 1, lanes - 1] {
    Console.print("  Lane {lane + 1} has {scores[lane].pins} pins from {scores[lane].rolls} rolls.")
  }
}

fn main() {
  surviving = with Platter = SimulatedDisk.new([]), Storage = drive {
    (log, scores) = recover()
    Platter.cut_power_after(48)  // That's about halfway through the games.
    finish_games(log, scores)
    Platter.cut_power_to_files(seed: 1)
  }

  Console.print("The lights come back on.")
  with Platter = SimulatedDisk.from_files(surviving), Storage = drive {
    (log, scores) = recover()
    print_scores(log, scores)
    finish_games(log, scores)

    (final_log, final_scores) = recover()
    print_scores(final_log, final_scores)
  }
}
