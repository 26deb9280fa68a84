// Checks on the real clock that a simulated flush never takes less than it was told to. A test
// can't, since its sleeps are rounded up to whole milliseconds.

import ../simulated_disk { Drive, Platter, SimulatedDisk }
import ../storage { Storage }

fn main() -> u8 {
  for flush_time in [10us, 51us, 100us, 400us] {
    with Platter = SimulatedDisk.new([]), Storage = Drive { flush_time } {
      var times = List<Duration>()
      for _ in 0..500 {
        start = Clock.monotonic()
        if Storage.flush() is not :done { return 1 }
        times.push(Clock.monotonic() - start)
      }

      times.sort()
      Console.print("flushes of {flush_time} took at least {times[0]}, and mostly {times[250]}")
      if times[0] < flush_time { return 1 }
    }
  }

  0
}
