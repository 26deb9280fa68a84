// Replays the safe records of a log that's open, for a checkpoint or a reading. That needs no lock,
// since appends only add to the file. Unlike a recovery, it knows what it should find.

part of lanelog

// The records that a checkpoint or a reading covers: how many there have ever been, and where they
// end.
pub data Covered { count: Size, tail: Tail }

// Returns the records that it handed to `replay`. Only the log's own failures stop it, even if the
// program fails with the same type.
fn replay_covered<State, E>(
  edit state: State,
  restore: fn(edit State, [u8], Size) fails E,
  replay: fn(edit State, [u8]) fails E,
  covered: Covered,
  waits: Waits,
) -> ProofOnly<List<List<u8>>> fails Error | E {
  // It hands over just what a recovery would find in the safe bytes, and that's all of the records.
  claim before hand_over_summary(_, _, found) {
    every disk: List<u8> {
      if disk.size == covered.tail.size and reads_came_from(disk) { found.is_on(disk) }
    }
  }

  claim every disk: List<u8> {
    if succeeds and disk.size == covered.tail.size and reads_came_from(disk) {
      not format.is_damaged(disk)
        and (hand_over_summary called or not format.has_checkpoint(disk))
        and result == format.replayed(disk).records
        and format.summarized(disk) + result.size == covered.count
    }
  }

  // It never stops the log under a leader.
  claim before Wal.stop(by, _) { by is :reader }

  claim Storage.truncate never called and Storage.create_spare never called
  claim Storage.promote_spare never called and Storage.remove_spare never called

  end = covered.tail.size
  checkpoint = read_checkpoint_of_open_log(end) catch e { fail stop_if_disk_failed(e, waits) }
  Replayed { summarized, reader, .. } = replay_file(
    edit state,
    restore,
    replay,
    checkpoint,
    end,
    heeds_cancel: true,
  ) catch ReadFailed(failed) {
    fail stop_if_disk_failed(unless_canceled(failed.error), waits)
  }

  // A recovery would take this for a torn tail, but here it's known that there's more.
  if reader.tail != covered.tail or summarized + reader.records != covered.count {
    fail stop_if_disk_failed(:disk_failed(damaged_record), waits)
  }

  reader.visited
}

fn read_checkpoint_of_open_log(end: Size) -> Checkpoint? fails Error {
  size = disk_size() catch e { fail unless_canceled(e) }
  if size < end { fail :disk_failed(ends_elsewhere) }
  read_checkpoint(end) catch e {
    match e {
      Error(failed_read) => fail unless_canceled(failed_read)
      CheckpointError(_) => fail :disk_failed(damaged_head)
    }
  }
}

// A working disk may report a call as failed when it was only interrupted.
fn unless_canceled(error: Error) -> Error {
  if is_caller_canceled() { :canceled } else { error }
}
