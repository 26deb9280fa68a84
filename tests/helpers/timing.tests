// Puts the steps of a test at chosen moments.

import tasks

pub fn after<R: Owned, E>(delay: Duration, work: fn() -> R fails E) -> R {
  _ = tasks.sleep(delay)
  work()
}

// Sleeps past the deadline of any test that calls it.
pub fn nap() { _ = tasks.sleep(1m) }

// Runs `work` in isolation, and expects it to be stopped by a panic that comes after `delay`.
pub fn stop_by_panic<R: Owned, E: Copy>(delay: Duration, work: fn() -> R fails E) {
  expect tasks.isolated(() => {
    _ = tasks.all(work, () => if tasks.sleep(delay) is :woke { panic("a bug") })
  }) fails tasks.StopReport { .. }
}
