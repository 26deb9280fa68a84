// A disk in memory whose power can be cut. It has two parts, since a value that threads share can't
// wait: a Platter holds the bytes, and a Drive makes flushes take time.
//
//     with Platter = SimulatedDisk.new([]), Storage = Drive { flush_time: 1ms } {
//       …
//       surviving = Platter.cut_power(seed)
//     }
//
// The power never comes back to the same disk, so nothing from before a cut can carry on by
// mistake. Make a new disk from the bytes that survived.

pub module

import random
import tasks
import ./storage { Storage }

pub locked port Platter = SimulatedDisk

// A change that hasn't been flushed, with what it takes to undo it. A write is always at the end,
// so it's undone by cutting its bytes off again.
type Change = write(Size) | truncate(Size, List<u8>)

pub port type SimulatedDisk {
  // What reads see. Undoing the `unflushed` changes gives what was flushed, so that needs no copy.
  current: List<u8>,
  unflushed: Deque<Change> = Deque(),
  flushed_changes: Size = 0,
  is_on: Bool = true,
  calls_left: Size? = none,
}

// Returns a disk that holds these bytes, all of them flushed.
pub fn SimulatedDisk.new(take bytes: List<u8>) -> SimulatedDisk { SimulatedDisk { current: bytes } }

// Lets this many more calls of Storage finish. The power fails in the middle of the next one.
pub fn SimulatedDisk.cut_power_after(edit self, calls: Size) { @calls_left = calls }

// Cuts the power if it's still on, and returns what's left on the disk. The seed decides what
// happens to the changes that weren't flushed, so call it again to see another way it could have
// gone.
pub fn SimulatedDisk.cut_power(edit self, seed: Int) -> List<u8> {
  @is_on = false

  // Goes back to what was flushed, and sets aside the bytes of each write, the latest first.
  var surviving = grown_copy(@current), written = List<List<u8>>()
  for i in reverse 0..@unflushed.size {
    match @unflushed[i] {
      :truncate(_, removed) => surviving.extend(removed)
      :write(at) => written.push(surviving.split_off(at))
    }
  }

  var rng = random.new(seed)
  for change in @unflushed {
    match change {
      :truncate(size, _) => if rng.chance(0.5) { surviving.truncate(size) }
      :write(at) => {
        bytes = written.pop() else panic("each write was undone")
        write_unreliably(edit surviving, at, bytes, edit rng)
      }
    }
  }

  surviving
}

// A plain copy of a large disk takes new memory, since the disks before it were smaller. A list
// that grows takes over what one of them has freed, so a night of power cuts needs room for just
// two.
fn grown_copy(bytes: [u8]) -> List<u8> {
  var grown = List<u8>()
  for piece in bytes.chunks(64 * 1024) { grown.extend(piece) }
  grown
}

// Breaks a write into pieces, each of which has its own fate. So a later piece may survive where an
// earlier one left a hole, which has zeros or whatever was there before.
fn write_unreliably(edit disk: List<u8>, at: Size, bytes: [u8], edit rng: random.Rng) {
  var done = 0
  while done < bytes.size {
    left = bytes.size - done
    size = if rng.chance(0.3) { left } else { 1 + rng.below(left) }
    piece = bytes[done..done + size]
    match rng.below(6) {
      0 => {}
      1 => overwrite(edit disk, at + done, rng.bytes(size))
      2 => {
        overwrite(edit disk, at + done, piece)
        disk[at + done + rng.below(size)] ^= u8(1) << rng.below(8)
      }
      else => overwrite(edit disk, at + done, piece)
    }

    done += size
  }
}

fn overwrite(edit disk: List<u8>, at: Size, bytes: [u8]) {
  disk.grow_to(at + bytes.size, 0)
  disk[at..at + bytes.size].copy_from(bytes)
}

const no_power = "the power is off"

// Counts a call that's about to finish, and returns false if the power doesn't last that long.
fn SimulatedDisk.finish_call(edit self) -> Bool {
  if @calls_left is some(left) {
    if left == 0 { @is_on = false } else { @calls_left = left - 1 }
  }

  @is_on
}

// A change that the power cut interrupts fails, but may still leave its mark.
fn SimulatedDisk.finish_change(edit self, take change: Change) -> Bool {
  @unflushed.push_back(change)
  @finish_call()
}

internal fn SimulatedDisk.size(edit self) -> Storage.size {
  if @finish_call() { :ok(@current.size) } else { :failed(no_power) }
}

internal fn SimulatedDisk.read(edit self, at: Size, count: Size) -> Storage.read {
  if not @finish_call() { return :failed(no_power) }
  bytes = @current.slice(at, at + count) else return :failed("a read went past the end")
  :ok(copy bytes)
}

internal fn SimulatedDisk.write(edit self, at: Size, bytes: [u8]) -> Storage.write {
  if not @is_on { return :failed(no_power) }

  // This catches a second log on the same disk, before it overwrites the first one's records.
  if at != @current.size { return :failed("a write wasn't at the end") }
  @current.extend(bytes)
  if @finish_change(:write(at)) { :done } else { :failed(no_power) }
}

internal fn SimulatedDisk.truncate(edit self, size: Size) -> Storage.truncate {
  if not @is_on { return :failed(no_power) }
  removed = @current.split_off(min(size, @current.size))
  if @finish_change(:truncate(size, removed)) { :done } else { :failed(no_power) }
}

internal fn SimulatedDisk.change_count(self) -> Int { @flushed_changes + @unflushed.size }

// Saves the first `changes` changes that the disk was ever given.
internal fn SimulatedDisk.flush(edit self, changes: Int) -> Storage.flush {
  if not @finish_call() { return :failed(no_power) }
  while @flushed_changes < changes and @unflushed.pop_front() is not none { @flushed_changes += 1 }

  :done
}

// Provides Storage from the Platter around it.
pub data Drive { flush_time: Duration }

pub Drive is Storage {
  fn size(self) -> Storage.size uses Platter { Platter.size() }

  fn read(self, at: Size, count: Size) -> Storage.read uses Platter { Platter.read(at, count) }

  fn write(self, at: Size, bytes: [u8]) -> Storage.write uses Platter { Platter.write(at, bytes) }

  fn truncate(self, size: Size) -> Storage.truncate uses Platter { Platter.truncate(size) }

  // A flush saves nothing until it ends, and then only the changes from before it began.
  fn flush(self) -> Storage.flush uses Platter, tasks {
    changes = Platter.change_count()
    if sleep_exactly(@flush_time) is not :woke { return :canceled }
    Platter.flush(changes)
  }
}

// Linux lets a timer go off this late, and on an idle processor it does.
const timer_slack = 50us

// Sleeps for `time` and never less, but without the slack, which would turn 0.1 ms into 0.15 ms. A
// second sleep that's shorter by the slack wakes the thread just as the real one is due. Sleeps of
// 1 ms or more are only kept to the millisecond anyway.
fn sleep_exactly(time: Duration) -> tasks.WaitEnd {
  if time <= timer_slack or time >= 1ms { return tasks.sleep(time) }
  (end, _) = tasks.all(() => tasks.sleep(time), () => tasks.sleep(time - timer_slack))
  end
}
