// Replaces a log's old records with a summary, while the lanes go on appending.
//
// A checkpoint first reads the records that are safe, which needs no lock, since appends only add
// to the file. Once the program has answered and no reading is using the file, it pauses the queue,
// and replaces the file with one of the new head and the records that have come since. Whichever of
// the two a power cut leaves, it has every safe record or its summary.

part of lanelog

// Calls `restore` and `replay` as a recovery would, for all that has been acknowledged so far, and
// then puts what `summarize` returns in their place. So `state` should start as it would for a
// recovery, and not as the program's live state. Once the summary is safe, this returns how many
// records it stands for, since the log began.
//
// Appends carry on until `summarize` has returned, and then wait while the disk is rearranged.
//
// If this fails before then, the disk is unchanged, and otherwise the checkpoint may or may not
// come back. If the log itself fails with `:disk_failed`, it has stopped. That includes finding
// damage. To keep a panic in the closures from ending the program, call this in `tasks.isolated`.
pub fn checkpoint<State, E>(
  take state: State,
  restore: fn(edit State, [u8], Size) fails E,
  replay: fn(edit State, [u8]) fails E,
  summarize: fn(State) -> List<u8> fails E,
) -> Size fails Error | CheckpointError | E uses Wal, storage.Storage, tasks {
  // The records that it hands over, the count that it saves and the one that it returns are all
  // those that were safe when it began.
  claim before replay_covered(_, _, _, covered, _) {
    last Wal.begin_checkpoint returned begun and begun.0 == covered
  }

  claim before head.encode(count, _, tail) {
    last Wal.begin_checkpoint returned begun and begun.0 == Covered { count, tail }
  }

  claim before rearrange(new_head, covered, _) {
    replay_covered returned _
      and last head.encode(_, _, covered) returned encoded
      and new_head == encoded
  }

  claim if succeeds {
    rearrange returned _ and last Wal.begin_checkpoint returned begun and result == begun.0.count
  }

  // It ends its own checkpoint, and never another's.
  claim after Wal.begin_checkpoint() returned _ { Wal.end_checkpoint called }
  claim if succeeds { Wal.end_checkpoint.calls.size == 1 }
  claim if fails {
    Wal.end_checkpoint.calls.size == if Wal.begin_checkpoint returned _ { 1 } else { 0 }
  }

  if is_caller_canceled() { fail Error.canceled }

  (covered, waits) = Wal.begin_checkpoint()
  checkpointing = Checkpointing {}

  var folded = state
  _ = replay_covered(edit folded, restore, replay, covered, waits)
  summary = summarize(folded)

  // A program whose waits were cut short may have answered with only part of its summary.
  if is_caller_canceled() { fail Error.canceled }

  rearrange(head.encode(covered.count, summary, covered.tail), covered.tail, waits)
  _ = take checkpointing
  covered.count
}

// However a checkpoint ends, this lets lanes and readings carry on, and another checkpoint begin.
unique type Checkpointing {} cleanup Wal.end_checkpoint()

// Lets no new batch start, and waits for any that's under way. Returns false if it's canceled.
fn pause_lanes(waits: Waits) -> Bool {
  Wal.pause()
  wait_for_leader(waits)
}

// Lets no new reading use the file, and waits for any that are. Returns false if it's canceled.
fn bar_readings(waits: Waits) -> Bool {
  Wal.raise_barrier()
  waits.turn_ended.wait_until(forever, () => Wal.may_replace())
}

// Puts this head in place of all that comes before `covered`, or else stops the log.
fn rearrange(new_head: [u8], covered: Tail, waits: Waits) fails Error {
  // The file is only replaced while nobody else is writing to it, and all that's safe is copied.
  claim before replace_covered(written_head, from, end) {
    written_head == new_head
      and from == covered
      and last Wal.paused_tail returned tail
      and end == tail
  }

  // Nor is any reading using it, and the lanes aren't paused until that's so.
  claim before Wal.may_replace { Wal.raise_barrier called }
  claim before Wal.pause { last Wal.may_replace returned true }
  claim before replace_covered { last Wal.may_replace returned true }

  // The lanes only go on in the new file once that's safe, and otherwise the log stops.
  claim before Wal.resume(size) { last replace_covered returned new_size and size == new_size }
  claim after Wal.paused_tail() returned _ { Wal.resume called or Wal.stop(:rearranger) called }
  claim if succeeds { Wal.resume called }

  // If it's told to lead those who waited, it does so as `append` does.
  claim before Wal.take_batch { last Wal.resume returned some(_) }
  claim after Wal.resume(_) returned some(number) {
    Wal.finish_batch called or Wal.stop(:leader(number)) called
  }

  claim before Storage.write(at, bytes) {
    last Wal.take_batch returned batch and at == batch.at and bytes == batch.written().bytes
  }

  claim before Storage.flush { last Storage.write returned :done }
  claim before Wal.finish_batch(checksum) {
    last Storage.flush returned :done
      and last Wal.take_batch returned batch
      and checksum == batch.written().checksum
  }

  claim after Storage.flush() returned answer { answer is :done or Storage.truncate called }
  claim before Storage.truncate { not Wal.stop called }
  claim before Storage.truncate(size) {
    flush_has_failed() and last Wal.take_batch returned batch and size == batch.at
  }

  // The lanes are paused last, so that they never wait for a reading.
  if not bar_readings(waits) or not pause_lanes(waits) { fail :canceled }
  end = Wal.paused_tail()
  hold = Hold { holder: :rearranger }
  size = hold.finish_or_stop(() => replace_covered(new_head, covered, end))
  first_waiting = Wal.resume(size)
  hold.cancel_cleanup()
  if first_waiting is some(number) { lead(number, waits) }
}

// Returns the size of the new file, which has the head and then the records up to `end`.
fn replace_covered(new_head: [u8], covered: Tail, end: Tail) -> Size fails Error {
  require covered.size <= end.size

  // The new file has the head, and then all the rest of the old one.
  claim before Storage.promote_spare {
    every disk: List<u8> {
      if disk_holds(disk) {
        covered.size <= disk.size and spare_bytes() == new_head + disk[covered.size..]
      }
    }
  }

  claim if succeeds { replace_file returned _ and result == spare_bytes().size }

  // It changes the disk in no other way.
  claim before replace_file { disk_has_worked() and not replace_file called }
  claim never uses Storage except [Storage.size, replace_file]

  if disk_size() != end.size { fail :disk_failed(ends_elsewhere) }

  replace_file(new_head, covered, end) catch SpareFailed(e) { fail Error.disk_failed(e.reason) }
  new_head.size + end.size - covered.size
}

// These are a checkpoint's steps that hold the log's lock.

internal fn Log.begin_checkpoint(edit self) -> (Covered, Waits) fails Error | CheckpointError {
  claim fails == (@queue.phase is :stopped(_) or old @is_checkpointing)
  claim @is_checkpointing == (succeeds or old @is_checkpointing) and identical(@queue, old @queue)
  claim if succeeds {
    result.0.count == @queue.safe
      and result.0.tail == @queue.safe_tail()
      and identical(result.1, @waits)
  }

  if @queue.phase is :stopped(reason) { fail Error.disk_failed(reason) }
  if @is_checkpointing { fail CheckpointError.busy }
  @is_checkpointing = true
  (Covered { count: @queue.safe, tail: @queue.safe_tail() }, @waits)
}

internal fn Log.raise_barrier(edit self) {
  claim identical((@turns, @queue), (after_raise_barrier(old @turns), old @queue))

  @turns.raise_barrier()
}

internal fn Log.may_replace(self) -> Bool {
  claim result == @turns.may_replace()

  @turns.may_replace()
}

internal fn Log.pause(edit self) {
  claim identical(@queue, after_pause(old @queue))

  @queue.pause()
}

// Returns where the log ends, once it's paused and has no leader.
internal fn Log.paused_tail(self) -> Tail fails Error {
  require @queue.is_paused and not @queue.phase.has_leader()

  claim fails == (@queue.phase is :stopped(_))
  claim if succeeds {
    result == @queue.safe_tail() and result.size == @queue.next_write_at
  }

  if @queue.phase is :stopped(reason) { fail :disk_failed(reason) }
  @queue.safe_tail()
}

// If records are waiting, this returns the first one's number, and the caller has to lead them.
internal fn Log.resume(edit self, size: Size) -> Size? {
  claim identical((@queue, result is not none), after_resume(old @queue, size))
  claim if result is some(number) { @queue.in_charge == number }

  if @queue.resume(size) { @queue.safe } else { none }
}

internal fn Log.end_checkpoint(edit self) uses tasks {
  claim not @is_checkpointing
  claim identical(@turns, after_lower_barrier(old @turns)) and Waits.wake_next_turn(@waits) called
  claim identical(@queue, after_unpause(old @queue))
  claim if old @queue.is_paused { Waits.wake_lanes(@waits) called }

  @is_checkpointing = false
  @turns.lower_barrier()
  @waits.wake_next_turn()
  if @queue.is_paused {
    @queue.unpause()
    @waits.wake_lanes()
  }
}
