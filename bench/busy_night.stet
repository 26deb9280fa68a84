// Times a busy night: forty lanes append 15,000 rolls each, the power is cut three times on the
// way, and the whole log is recovered and checked after each cut and again at the end.
//
//     stet build bench/busy_night.stet -o tmp/busy_night && tmp/busy_night
//
// For another kind of night, pass the lanes, the rolls for each, and a flush's microseconds.

import ../nights/checks { Broken }
import ../nights/cut_night { Cut, Night }

// The power fails as each of the first three quarters of the rolls ends.
fn busy_night(lanes: Size, rolls_per_lane: Size, flush_time: Duration) -> Night {
  cuts = [1, 2, 3].map(quarter => Cut.after_record(lanes * rolls_per_lane * quarter / 4))
  Night { lanes, rolls_per_lane, flush_time, cuts }
}

fn main() {
  night = match Env.args().map(arg => Size.of(arg.to_int() else -1)) {
    [] => busy_night(40, 15_000, 100us)
    [some(lanes), some(rolls_per_lane), some(micros)] if lanes <= 256 => {
      busy_night(lanes, rolls_per_lane, 1us * micros)
    }
    else => fail Broken { rule: "usage: busy_night [LANES ROLLS FLUSH_MICROSECONDS]" }
  }

  _ = night.play()
}
