// The full-size run, on forty real threads: 400,000 rolls, with the power cut three times on the
// way.

import ../nights/checks { check_flushes_are_shared }
import ../nights/cut_night { Night }

// The rolls take at least 10,000 batches, so these cuts all come before the lanes finish, and leave
// the last session some 4,000. Each is in a write or a flush, since those leave a torn tail.
const night = Night {
  lanes: 40,
  rolls_per_lane: 10_000,
  flush_time: 100us,
  cuts: [:in_batch(1500, :flush), :in_batch(2000, :write), :in_batch(2500, :write)],
}

fn main() {
  for session in night.play() { check_flushes_are_shared(session.rolls, session.flushes) }
}
