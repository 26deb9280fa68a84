// Replaces a log's old records with a summary, while the lanes go on appending.
//
// A checkpoint first reads the records that are safe, which needs no lock, since appends only add
// to the file. Once the program has answered and no reading is using the file, it pauses the queue,
// and fills a spare file with the new head and the records that have come since. That's flushed and
// then renamed over the log's file, so a power cut leaves one or the other, and each has every safe
// record or its summary.

part of lanelog

// Calls `restore` and `replay` as a recovery would, for all that has been acknowledged so far, and
// then puts what `summarize` returns in their place. So `state` should start as it would for a
// recovery, and not as the program's live state. Once the summary is safe, this returns how many
// records it stands for, since the log began.
//
// Appends carry on until `summarize` has returned, and then wait while the disk is rearranged.
//
// If this fails before then, the disk is unchanged, and otherwise the checkpoint may or may not
// come back. If the log itself fails with `:disk_failed`, it has stopped. That includes finding
// damage. To keep a panic in the closures from ending the program, call this in `tasks.isolated`.
pub fn checkpoint<State, E>(
  take state: State,
  restore: fn(edit State, [u8], Size) fails E,
  replay: fn(edit State, [u8]) fails E,
  summarize: fn(State) -> List<u8> fails E,
) -> Size fails Error | CheckpointError | E uses Wal, storage.Storage, tasks {
  // The records that it hands over, the count that it saves and the one that it returns are all
  // those that were safe when it began.
  claim before replay_covered(_, _, _, covered, _) {
    last Wal.begin_checkpoint returned begun and begun.0 == covered
  }

  claim before head.encode(count, _, tail) {
    last Wal.begin_checkpoint returned begun and begun.0 == Covered { count, tail }
  }

  claim before rearrange(new_head, covered, _) {
    replay_covered returned _
      and last head.encode(_, _, covered) returned encoded
      and new_head == encoded
  }

  claim if succeeds {
    rearrange returned _ and last Wal.begin_checkpoint returned begun and result == begun.0.count
  }

  // It ends its own checkpoint, and never another's.
  claim after Wal.begin_checkpoint() returned _ { Wal.end_checkpoint called }
  claim if succeeds { Wal.end_checkpoint.calls.size == 1 }
  claim if fails {
    Wal.end_checkpoint.calls.size == if Wal.begin_checkpoint returned _ { 1 } else { 0 }
  }

  if is_lane_canceled() { fail Error.canceled }

  (covered, waits) = Wal.begin_checkpoint()
  checkpointing = Checkpointing {}

  var folded = state
  _ = replay_covered(edit folded, restore, replay, covered, waits)
  summary = summarize(folded)

  // A program whose waits were cut short may have answered with only part of its summary.
  if is_lane_canceled() { fail Error.canceled }

  rearrange(head.encode(covered.count, summary, covered.tail), covered.tail, waits)
  _ = take checkpointing
  covered.count
}

// However a checkpoint ends, this lets lanes and readings carry on, and another checkpoint begin.
unique type Checkpointing {} cleanup Wal.end_checkpoint()

// The records that a checkpoint or a reading covers: how many there have ever been, and where they
// end.
pub data Covered { count: Size, tail: Tail }

// Returns the records that it handed to `replay`. Only the log's own failures stop it, even if the
// program fails with the same type.
fn replay_covered<State, E>(
  edit state: State,
  restore: fn(edit State, [u8], Size) fails E,
  replay: fn(edit State, [u8]) fails E,
  covered: Covered,
  waits: Waits,
) -> ProofOnly<List<List<u8>>> fails Error | E {
  // It hands over just what a recovery would find in the safe bytes, and that's all of the records.
  claim before hand_over_summary(_, _, found) {
    every disk: List<u8> {
      if disk.size == covered.tail.size and reads_came_from(disk) { found.is_on(disk) }
    }
  }

  claim every disk: List<u8> {
    if succeeds and disk.size == covered.tail.size and reads_came_from(disk) {
      not format.is_damaged(disk)
        and (hand_over_summary called or not format.has_checkpoint(disk))
        and result == format.replayed(disk).records
        and format.summarized(disk) + result.size == covered.count
    }
  }

  // It never stops the log under a leader.
  claim Wal.stop never called

  claim Storage.truncate never called and Storage.create_spare never called
  claim Storage.promote_spare never called and Storage.remove_spare never called

  end = covered.tail.size
  var summarized: Size = 0, start = Tail {}
  if (read_last_checkpoint(end) catch e { fail give_up(e, waits) }) is some(found) {
    hand_over_summary(edit state, restore, found)
    summarized = found.count
    start = found.start
  }

  var reader = fragments.Reader.new(start), at = start.size
  while at < end {
    invariant reader.scan().at == at and at <= end
    invariant every disk: List<u8> {
      if disk.size == end and reads_came_from(disk) {
        reader.scan().over(disk[at..]).found == format.replayed(disk)
      }
    }

    if is_lane_canceled() { fail Error.canceled }
    blocks = read_blocks(at, end) catch e { fail give_up(unless_canceled(e), waits) }
    prove every disk: List<u8> {
      if disk.size == end and reads_came_from(disk) {
        next = reader.scan().over(blocks)
        rest = disk[at + blocks.size..]
        format.replayed(disk)
          == if next.at == at + blocks.size { next.over(rest).found } else { next.found }
      }
    } by {
      if disk.size == end and reads_came_from(disk) {
        reads_in_parts(reader.scan(), blocks, disk[at + blocks.size..])
      }
    }

    if not reader.read(blocks, record => replay(edit state, record)) { break }
    at += blocks.size
  }

  // A recovery would take this for a torn tail, but here it's known that there's more.
  if reader.tail != covered.tail or summarized + reader.records != covered.count {
    fail give_up(:disk_failed(damaged_record), waits)
  }

  reader.visited
}

fn read_last_checkpoint(end: Size) -> Checkpoint? fails Error {
  size = disk_size() catch e { fail unless_canceled(e) }
  if size < end { fail :disk_failed(ends_elsewhere) }
  read_checkpoint(end) catch e {
    match e {
      Error(failed_read) => fail unless_canceled(failed_read)
      CheckpointError(_) => fail :disk_failed(damaged_head)
    }
  }
}

// A working disk may report a call as failed when it was only interrupted.
fn unless_canceled(error: Error) -> Error {
  if is_lane_canceled() { :canceled } else { error }
}

// Has the log stop if the disk has failed, and returns the error to fail with. A caller that's told
// so may open the log again at once, so it's only told once any leader is done with the disk.
fn give_up(error: Error, waits: Waits) -> Error {
  claim if result is :disk_failed(_) {
    Wal.begin_stopping called
      and after Wal.begin_stopping(_) returned _ { last Wal.has_leader returned false }
  }

  :disk_failed(reason) = error else return error
  Wal.begin_stopping(reason)
  if wait_for_leader(waits) { error } else { :canceled }
}

// Waits for any batch that's under way. Returns false if it's canceled.
fn wait_for_leader(waits: Waits) -> Bool {
  waits.batch_ended.wait_until(forever, () => not Wal.has_leader())
}

// The same, but first lets no new batch start.
fn pause_lanes(waits: Waits) -> Bool {
  Wal.pause()
  wait_for_leader(waits)
}

// Lets no new reading use the file, and waits for any that are. Returns false if it's canceled.
fn bar_readings(waits: Waits) -> Bool {
  Wal.raise_barrier()
  waits.turn_ended.wait_until(forever, () => Wal.may_replace())
}

// If a panic or a limit stops a checkpoint here, nobody knows which file the log is in.
unique type Rearranging {} cleanup Wal.stop("a checkpoint was abandoned")

// Puts this head in place of all that comes before `covered`, or else stops the log.
fn rearrange(new_head: [u8], covered: Tail, waits: Waits) fails Error {
  // The file is only replaced while nobody else is writing to it, and all that's safe is copied.
  claim before replace_file(written_head, from, end) {
    written_head == new_head
      and from == covered
      and last Wal.paused_tail returned tail
      and end == tail
  }

  // Nor is any reading using it, and the lanes aren't paused until that's so.
  claim before Wal.may_replace { Wal.raise_barrier called }
  claim before Wal.pause { last Wal.may_replace returned true }
  claim before replace_file { last Wal.may_replace returned true }

  // The lanes only go on in the new file once that's safe, and otherwise the log stops.
  claim before Wal.resume(size) { last replace_file returned new_size and size == new_size }
  claim after Wal.paused_tail() returned _ { Wal.resume called or Wal.stop called }
  claim if succeeds { Wal.resume called }

  // If it's told to lead those who waited, it does so as `append` does.
  claim before Wal.take_batch { last Wal.resume returned some(_) }
  claim after Wal.resume(_) returned some(_) { Wal.finish_batch called or Wal.stop called }
  claim before Storage.write(at, bytes) {
    last Wal.take_batch returned batch and at == batch.at and bytes == batch.written().bytes
  }

  claim before Storage.flush { last Storage.write returned :done }
  claim before Wal.finish_batch(checksum) {
    last Storage.flush returned :done
      and last Wal.take_batch returned batch
      and checksum == batch.written().checksum
  }

  claim after Storage.flush() returned answer { answer is :done or Storage.truncate called }
  claim before Storage.truncate { not Wal.stop called }
  claim before Storage.truncate(size) {
    flush_has_failed() and last Wal.take_batch returned batch and size == batch.at
  }

  // The lanes are paused last, so that they never wait for a reading.
  if not bar_readings(waits) or not pause_lanes(waits) { fail :canceled }
  end = Wal.paused_tail()
  rearranging = Rearranging {}

  // As a leader does, it carries on even if its caller is canceled.
  size = as_cleanup(() => replace_file(new_head, covered, end)) catch e {
    Wal.stop(if e is :disk_failed(reason) { reason } else { "a checkpoint was canceled" })
    rearranging.cancel_cleanup()
    fail e
  }

  first_waiting = Wal.resume(size)
  rearranging.cancel_cleanup()
  if first_waiting is some(number) { lead(number, waits) }
}

spec fn spare_bytes() -> [u8] { Storage.write_spare.calls.flat_map(call => call.args.bytes) }

// Returns the size of the new file, which has the head and then the records up to `end`.
fn replace_file(new_head: [u8], covered: Tail, end: Tail) -> Size fails Error {
  require covered.size <= end.size

  // The new file is written in order, and has the head and then all the rest of the old one.
  claim before Storage.create_spare { not Storage.write_spare called }
  claim before Storage.write_spare(at, _) {
    Storage.create_spare returned :done and at == spare_bytes().size
  }

  claim before Storage.promote_spare {
    every disk: List<u8> {
      if disk_holds(disk) {
        covered.size <= disk.size and spare_bytes() == new_head + disk[covered.size..]
      }
    }
  }

  claim if succeeds { result == spare_bytes().size }

  // It's flushed before it takes the old one's place, and that's flushed before this returns.
  claim before Storage.write_spare { not Storage.flush_spare called }
  claim before Storage.promote_spare { Storage.flush_spare returned :done and disk_has_worked() }
  claim before Storage.flush_folder { Storage.promote_spare returned :done }
  claim if succeeds { Storage.flush_folder returned :done }
  claim Storage.write never called and Storage.truncate never called

  if disk_size() != end.size { fail :disk_failed(ends_elsewhere) }

  fill_spare(new_head, covered, end) catch SpareFailed(e) { fail Error.disk_failed(e.reason) }
  promote_spare()
  flush_folder()
  new_head.size + end.size - covered.size
}

// The disk wouldn't take the spare file, perhaps only because it's full.
type SpareFailed { reason: Text }

spec fn found_between(disk: [u8], start: Tail, end: Tail) -> format.Found {
  start.as_start().scan().over(disk[start.size..end.size]).found
}

// Makes a flushed spare file of this head, and the records from `start` up to `end`.
fn fill_spare(new_head: [u8], start: Tail, end: Tail) fails Error | SpareFailed {
  require start.size <= end.size

  // It only fails if a call of the disk does, or those records are damaged.
  claim every disk: List<u8> {
    if fails and end.size <= disk.size and reads_came_from(disk) {
      found = found_between(disk, start, end)
      not disk_has_worked() or found.size != end.size or found.checksum != end.checksum
    }
  }

  create_spare()
  write_spare(0, new_head)

  // The old file is about to go, so this checks the very bytes that it copies.
  var reader = fragments.Reader.new(start), at = start.size
  while at < end.size {
    invariant reader.scan().at == at and start.size <= at <= end.size and reader.tail.size <= at
    invariant spare_bytes().size == new_head.size + at - start.size
    invariant every disk: List<u8> {
      if end.size <= disk.size and reads_came_from(disk) {
        spare_bytes() == new_head + disk[start.size..at]
          and reader.scan().over(disk[at..end.size]).found == found_between(disk, start, end)
      }
    }

    blocks = read_blocks(at, end.size)
    prove every disk: List<u8> {
      if end.size <= disk.size and reads_came_from(disk) {
        next = reader.scan().over(blocks)
        rest = disk[at + blocks.size..end.size]
        found_between(disk, start, end)
          == if next.at == at + blocks.size { next.over(rest).found } else { next.found }
      }
    } by {
      if end.size <= disk.size and reads_came_from(disk) {
        reads_in_parts(reader.scan(), blocks, disk[at + blocks.size..end.size])
      }
    }

    if not reader.read(blocks, _ => {}) { break }
    write_spare(new_head.size + at - start.size, blocks)
    at += blocks.size
  }

  if reader.tail != end { fail Error.disk_failed(damaged_record) }
  flush_spare()
}

// These are a checkpoint's steps that hold the log's lock.

internal fn Log.begin_checkpoint(edit self) -> (Covered, Waits) fails Error | CheckpointError {
  claim fails == (@queue.phase is :stopped(_) or old @is_checkpointing)
  claim @is_checkpointing == (succeeds or old @is_checkpointing) and identical(@queue, old @queue)
  claim if succeeds {
    result.0.count == @queue.safe
      and result.0.tail == @queue.safe_tail()
      and identical(result.1, @waits)
  }

  if @queue.phase is :stopped(reason) { fail Error.disk_failed(reason) }
  if @is_checkpointing { fail CheckpointError.busy }
  @is_checkpointing = true
  (Covered { count: @queue.safe, tail: @queue.safe_tail() }, @waits)
}

// Stops the log now, or if it has a leader, as soon as that has finished its batch.
internal fn Log.begin_stopping(edit self, reason: Str) uses tasks {
  claim @reason_to_stop is not none
  claim if old @queue.phase is :led {
    identical(@queue, old @queue)
  } else {
    identical(@queue, after_stop(old @queue, reason)) and Waits.wake_lanes(@waits) called
  }

  if @reason_to_stop is none { @reason_to_stop = reason }
  if @queue.phase is :led { return }
  @queue.stop(reason)
  @waits.wake_lanes()
}

internal fn Log.raise_barrier(edit self) {
  claim identical((@turns, @queue), (after_raise_barrier(old @turns), old @queue))

  @turns.raise_barrier()
}

internal fn Log.may_replace(self) -> Bool {
  claim result == @turns.may_replace()

  @turns.may_replace()
}

internal fn Log.pause(edit self) {
  claim identical(@queue, after_pause(old @queue))

  @queue.pause()
}

internal fn Log.has_leader(self) -> Bool { @queue.phase is :led }

// Returns where the log ends, once it's paused and has no leader.
internal fn Log.paused_tail(self) -> Tail fails Error {
  require @queue.is_paused and @queue.phase is not :led

  claim fails == (@queue.phase is :stopped(_))
  claim if succeeds {
    result == @queue.safe_tail() and result.size == @queue.next_write_at
  }

  if @queue.phase is :stopped(reason) { fail :disk_failed(reason) }
  @queue.safe_tail()
}

// If records are waiting, this returns the first one's number, and the caller has to lead them.
internal fn Log.resume(edit self, size: Size) -> Size? {
  claim identical((@queue, result is not none), after_resume(old @queue, size))
  claim if result is some(number) { @queue.in_charge == number }

  if @queue.resume(size) { @queue.safe } else { none }
}

internal fn Log.end_checkpoint(edit self) uses tasks {
  claim not @is_checkpointing
  claim identical(@turns, after_lower_barrier(old @turns)) and Waits.wake_next_turn(@waits) called
  claim identical(@queue, after_unpause(old @queue))
  claim if old @queue.is_paused { Waits.wake_lanes(@waits) called }

  @is_checkpointing = false
  @turns.lower_barrier()
  @waits.wake_next_turn()
  if @queue.is_paused {
    @queue.unpause()
    @waits.wake_lanes()
  }
}
