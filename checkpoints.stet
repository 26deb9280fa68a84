// Replaces a log's old records with a summary, while the lanes go on appending.
//
// A checkpoint first reads the records that are safe, which needs no lock, since appends only add
// to the file. Once the program has answered, it pauses the queue, and fills a spare file with the
// new head and the records that have come since. That's flushed and then renamed over the log's
// file, so a power cut leaves one or the other, and each has every safe record or its summary.

part of lanelog

// Calls `restore` and `replay` as a recovery would, for all that has been acknowledged so far, and
// then puts what `summarize` returns in their place. So `state` should start as it would for a
// recovery, and not as the program's live state. Once the summary is safe, this returns how many
// records it stands for, since the log began.
//
// Appends carry on until `summarize` has returned, and then wait while the disk is rearranged.
//
// If this fails before then, the disk is unchanged, and otherwise the checkpoint may or may not
// come back. If the log itself fails with `:disk_failed`, it has stopped. That includes finding
// damage.
pub fn checkpoint<State, E>(
  take state: State,
  restore: fn(edit State, [u8], Size) fails E,
  replay: fn(edit State, [u8]) fails E,
  summarize: fn(State) -> List<u8> fails E,
) -> Size fails Error | CheckpointError | E uses Wal, storage.Storage, tasks {
  if is_lane_canceled() { fail Error.canceled }

  (covered, waits) = Wal.begin_checkpoint()
  checkpointing = Checkpointing {}

  var folded = state
  replay_covered(edit folded, restore, replay, covered, waits)
  summary = summarize(folded)

  // A program whose waits were cut short may have answered with only part of its summary.
  if is_lane_canceled() { fail Error.canceled }

  rearrange(head.encode(covered.count, summary, covered.tail), covered.tail, waits)
  _ = take checkpointing
  covered.count
}

// However a checkpoint ends, this lets the lanes carry on, and another checkpoint begin.
unique type Checkpointing {} cleanup Wal.end_checkpoint()

// The records that a checkpoint covers: how many there have ever been, and where they end.
pub data Covered { count: Size, tail: Tail }

// Only the log's own failures stop it, even if the program fails with the same type.
fn replay_covered<State, E>(
  edit state: State,
  restore: fn(edit State, [u8], Size) fails E,
  replay: fn(edit State, [u8]) fails E,
  covered: Covered,
  waits: Waits,
) fails Error | E {
  end = covered.tail.size
  var summarized: Size = 0, start = Tail {}
  if (read_last_checkpoint(end) catch e { fail give_up(e, waits) }) is some(found) {
    hand_over_summary(edit state, restore, found)
    summarized = found.count
    start = found.start
  }

  var reader = fragments.Reader.new(start), at = start.size
  while at < end {
    if is_lane_canceled() { fail Error.canceled }
    blocks = read_blocks(at, end) catch e { fail give_up(e, waits) }
    if not reader.read(blocks, record => replay(edit state, record)) { break }
    at += blocks.size
  }

  // A recovery would take this for a torn tail, but here it's known that there's more.
  if reader.tail != covered.tail or summarized + reader.records != covered.count {
    fail give_up(:disk_failed(damaged_record), waits)
  }
}

const damaged_record = "a safe record is damaged"

fn read_last_checkpoint(end: Size) -> Checkpoint? fails Error {
  if disk_size() < end { fail :disk_failed(ends_elsewhere) }
  read_checkpoint(end) catch CheckpointError(_) { fail :disk_failed("the summary is damaged") }
}

// Stops the log if the disk has failed, and returns the error. A lane that's told so may open the
// log again at once, so any leader has to be done with the disk first.
fn give_up(error: Error, waits: Waits) -> Error {
  if error is :disk_failed(reason) {
    _ = as_cleanup(() => pause_lanes(waits))
    Wal.stop(reason)
  }

  error
}

// Lets no new batch start, and waits for any that's under way. Returns false if it's canceled.
fn pause_lanes(waits: Waits) -> Bool {
  Wal.pause()
  waits.batch_ended.wait_until(forever, () => not Wal.has_leader())
}

// If a panic or a limit stops a checkpoint here, nobody knows which file the log is in.
unique type Rearranging {} cleanup Wal.stop("a checkpoint was abandoned")

// Puts this head in place of all that comes before `covered`, or else stops the log.
fn rearrange(new_head: [u8], covered: Tail, waits: Waits) fails Error {
  if not pause_lanes(waits) { fail :canceled }
  end = Wal.paused_tail()
  rearranging = Rearranging {}

  // As a leader does, it carries on even if its caller is canceled.
  size = as_cleanup(() => replace_file(new_head, covered, end)) catch e {
    Wal.stop(if e is :disk_failed(reason) { reason } else { "a checkpoint was canceled" })
    rearranging.cancel_cleanup()
    fail e
  }

  has_batch = Wal.resume(size)
  rearranging.cancel_cleanup()
  if has_batch { lead(waits) }
}

// Returns the size of the new file, which has the head and then the records up to `end`.
fn replace_file(new_head: [u8], covered: Tail, end: Tail) -> Size fails Error {
  if disk_size() != end.size { fail :disk_failed(ends_elsewhere) }

  create_spare()
  write_spare(0, new_head)

  // The old file is about to go, so this checks the very bytes that it copies.
  var reader = fragments.Reader.new(covered), at = covered.size
  while at < end.size {
    blocks = read_blocks(at, end.size)
    if not reader.read(blocks, _ => {}) { break }
    write_spare(new_head.size + at - covered.size, blocks)
    at += blocks.size
  }

  if reader.tail != end { fail :disk_failed(damaged_record) }

  flush_spare()
  promote_spare()
  flush_folder()
  new_head.size + end.size - covered.size
}

// These are a checkpoint's steps that hold the log's lock.

internal fn Log.begin_checkpoint(edit self) -> (Covered, Waits) fails Error | CheckpointError {
  if @queue.phase is :stopped(reason) { fail Error.disk_failed(reason) }
  if @is_checkpointing { fail CheckpointError.busy }
  @is_checkpointing = true
  (Covered { count: @queue.safe, tail: @queue.safe_tail() }, @waits)
}

internal fn Log.pause(edit self) { @queue.pause() }

internal fn Log.has_leader(self) -> Bool { @queue.phase is :led }

// Returns where the log ends, once it's paused and has no leader.
internal fn Log.paused_tail(self) -> Tail fails Error {
  if @queue.phase is :stopped(reason) { fail :disk_failed(reason) }
  @queue.safe_tail()
}

internal fn Log.resume(edit self, size: Size) -> Bool { @queue.resume(size) }

internal fn Log.end_checkpoint(edit self) uses tasks {
  @is_checkpointing = false
  if @queue.is_paused {
    @queue.unpause()
    @waits.wake_lanes()
  }
}
