// Stops a lane between two of its steps, as a limit on its processor time can. That takes a wrapper
// around the log's own operations, which the tests in tests/ can't see.

import sim
import ./simulated_disk { Drive, Platter, SimulatedDisk }

with Platter = SimulatedDisk.new([]), Storage = Drive { flush_time: 1s }

shared port Fuse = Countdown { burn, has_blown }

type Countdown { steps_left: Int }

fn Countdown.burn(edit self) { @steps_left -= 1 }

fn Countdown.has_blown(self) -> Bool { @steps_left < 0 }

fn count_step() {
  Fuse.burn()
  if Fuse.has_blown() { panic("the lane ran out of time") }
}

// Passes calls on to the log, until the fuse blows. The ones that cleanups make always get through.
type StoppedLane {}

StoppedLane is Wal {
  forward add, flushes, abandon_gathering, stop
  forward begin_checkpoint, pause, has_leader, paused_tail, resume, end_checkpoint
  forward raise_barrier, may_replace
  forward safe_records, begin_reading, may_read, end_reading

  fn is_gathering(self, number: Size) -> Bool {
    count_step()
    Wal.is_gathering(number)
  }

  fn end_gathering(self, number: Size) {
    count_step()
    Wal.end_gathering(number)
  }

  fn next_step(self, number: Size) -> Step? {
    count_step()
    Wal.next_step(number)
  }

  fn take_batch(self) -> Batch {
    count_step()
    Wal.take_batch()
  }

  fn finish_batch(self, checksum: u64) {
    count_step()
    Wal.finish_batch(checksum)
  }
}

// The lane asks for its step, looks at the gathering twice, ends it and asks again. Only then does
// it lead, and take and finish the batch.
const steps_to_lead = 5
const all_steps = 7

test "at whichever step a timekeeper is stopped, the lane that waits on it gets an answer" {
  sim.allow_panics(1)
  steps = each(0..=all_steps)
  with Wal = open(_ => {}, gather_time: 10s), Fuse = Countdown { steps_left: steps } {
    tasks.each_index(5, _ => { _ = append([1]) })
    _ = tasks.all(
      () => with Wal = StoppedLane {} {
        _ = tasks.isolated(() => append([2])) catch tasks.StopReport(_) { 0 }
      },
      () => {
        _ = tasks.sleep(1s)
        if steps_to_lead <= steps < all_steps {
          expect append([3]) fails :disk_failed("a flush was abandoned")
        } else {
          expect append([3]) == 6
        }
      },
    )

    expect Fuse.has_blown() == (steps < all_steps)
  }
}

// Passes calls on to the log, and is stopped as soon as it has finished a batch.
type StoppedLeader {}

StoppedLeader is Wal {
  forward add, flushes, abandon_gathering, stop
  forward is_gathering, end_gathering, next_step, take_batch
  forward begin_checkpoint, pause, has_leader, paused_tail, resume, end_checkpoint
  forward raise_barrier, may_replace
  forward safe_records, begin_reading, may_read, end_reading

  fn finish_batch(self, checksum: u64) {
    Wal.finish_batch(checksum)
    panic("the lane ran out of time")
  }
}

test "a leader that's stopped after its batch doesn't stop the log, which another may be writing" {
  sim.allow_panics(1)
  with Wal = open(_ => {}) {
    _ = tasks.all(
      () => with Wal = StoppedLeader {} {
        expect tasks.isolated(() => append([1])) fails tasks.StopReport { .. }
      },
      () => {
        _ = tasks.sleep(500ms)
        expect append([2]) == 1
      },
    )
  }
}
