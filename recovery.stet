// Opens a log: replays what the disk holds, and leaves just that on it.

part of lanelog

// What a recovery found: how many records it replayed, and how many bytes after them it cut off.
pub data Recovery { records: Size, dropped_bytes: Size }

// Recovers a log that has no checkpoint, as `recover` does. If it has one, this fails and changes
// nothing, since `replay` would miss the records that it covers.
pub fn open<E>(replay: fn([u8]) fails E, gather_time: Duration = 500us) -> Log
    fails Error | CheckpointError | E uses storage.Storage, tasks {
  claim every disk: List<u8> {
    if disk_holds(disk) and format.has_checkpoint(disk) {
      fails
        and not fragments.Reader.read called
        and not Storage.truncate called
        and not Storage.remove_spare called
        and not Storage.create_spare called
    }
  }

  var no_state = ()
  recover(
    edit no_state,
    (_, _, _) => fail CheckpointError.has_checkpoint,
    (_, record) => replay(record),
    gather_time,
  )
}

// Recovers the log that's on the disk, which may be empty. If it has a checkpoint, this calls
// `restore` with the summary, and the count of records that it stands for. Then it calls `replay`
// with each later record in order, and stops at the first bad or unfinished one. Both are passed
// `state`, since two closures can't share a variable that they change. Last, it moves all that it
// found to a new file, or truncates the old one there if the disk has no room for that.
//
// If this fails, no record has been lost, but `replay` may have seen only the first few.
//
// `gather_time` is the longest that a flush is put off for the callers who were waiting at the end
// of the last one, so that they can share this one too. Keep it shorter than a flush.
pub fn recover<State, E>(
  edit state: State,
  restore: fn(edit State, [u8], Size) fails E,
  replay: fn(edit State, [u8]) fails E,
  gather_time: Duration = 500us,
) -> Log fails Error | CheckpointError | E uses storage.Storage, tasks {
  // It replays just the records that the format finds on the disk, and carries on after them.
  claim every disk: List<u8> {
    found = format.replayed(disk)
    if succeeds and disk_holds(disk) {
      result.summarized == format.summarized(disk)
        and result.replayed == found.records
        and result.recovery.records == found.records.size
        and result.recovery.dropped_bytes == disk.size - found.size
        and result.queue.safe == result.summarized + found.records.size
        and result.queue.added == result.queue.safe
        and result.queue.next_write_at == found.size
        and result.queue.checksum == found.checksum
    }
  }

  claim if succeeds {
    result.queue.phase is :idle and result.waits.gather_time == gather_time
  }

  claim if succeeds { not result.queue.is_paused and not result.is_checkpointing }

  // It refuses a damaged summary, and changes nothing unless it has got past any summary.
  claim every disk: List<u8> {
    if disk_holds(disk) and format.is_damaged(disk) {
      fails
        and not Storage.truncate called
        and not Storage.remove_spare called
        and not Storage.create_spare called
    }
  }

  // It hands over the disk's summary and count, once, if it has a checkpoint.
  claim before hand_over_summary(_, _, found) {
    every disk: List<u8> {
      if disk_holds(disk) { found.is_on(disk) }
    }
  }

  claim hand_over_summary.calls.size <= 1
  claim every disk: List<u8> {
    if succeeds and disk_holds(disk) and format.has_checkpoint(disk) { hand_over_summary called }
  }

  // A checkpoint is only used once its rename is safe.
  claim before hand_over_summary { Storage.flush_folder returned :done }

  // It keeps just those records, and changes the disk in no other way.
  claim before replace_or_truncate(start, end, file_size) {
    every disk: List<u8> {
      if disk_holds(disk) {
        has_records_between(disk, start, end) and file_size == disk.size
      }
    }
  }

  claim if succeeds {
    last replace_or_truncate returned kept and result.is_in_new_file == (kept is :new_file)
  }

  claim never uses Storage except [
    Storage.size,
    Storage.read,
    Storage.flush,
    Storage.flush_folder,
    replace_or_truncate,
    restore,
    replay,
  ]

  // The disk doesn't change while it's being read, which would leave those claims about nothing.
  claim before Storage.size {
    not Storage.truncate called and not Storage.promote_spare called
  }

  claim before Storage.read {
    not Storage.truncate called and not Storage.promote_spare called
  }

  // Whatever is replayed has been flushed.
  claim before Storage.read { Storage.flush returned :done }

  // It never reads past the end, which a working disk may refuse.
  claim before Storage.read(at, count) {
    last Storage.size() returned :ok(size) and at + count <= size
  }

  // Nothing is cut off unless every read was answered in full.
  claim before replace_or_truncate { reads_have_worked() }

  // Whatever is on a working disk, it only fails if the program does or the summary is damaged.
  claim every disk: List<u8> {
    if fails and disk_holds(disk) and not format.is_damaged(disk) {
      not disk_has_worked() or hand_over_summary failed _ or fragments.Reader.read failed _
    }
  }

  // A program that stopped without a power cut may have left records that were never flushed.
  // Those mustn't be replayed now and then be lost.
  flush()

  size = disk_size()
  checkpoint = read_checkpoint(size)

  // Nor may its checkpoint's rename have been. If a cut undid that, it would take every record
  // that's appended from now on with it.
  if checkpoint is not none { flush_folder() }

  Replayed { summarized, start, reader } = replay_file(
    edit state,
    restore,
    replay,
    checkpoint,
    size,
    heeds_cancel: false,
  ) catch ReadFailed(failed) {
    fail failed.error
  }

  kept = replace_or_truncate(start, reader.tail, size)
  recovery = Recovery { records: reader.records, dropped_bytes: size - reader.tail.size }
  Log {
    queue: CommitQueue.new(summarized + reader.records, reader.tail),
    waits: Waits { gather_time, batch_ended: tasks.Notify.new(), turn_ended: tasks.Notify.new() },
    recovery,
    summarized,
    is_in_new_file: kept is :new_file,
    replayed: reader.visited,
  }
}

// Whether the records that a recovery replays begin and end just here.
spec fn has_records_between(disk: [u8], start: Tail, end: Tail) -> Bool {
  found = format.replayed(disk)
  start.as_start() == format.start_of(disk)
    and end.size == found.size
    and end.checksum == found.checksum
}

// The file that a recovery leaves the log in.
type Kept = new_file | old_file

// Leaves the disk with just the head, which ends at `start`, and the records from there to `end`.
//
// Some of the old file's bytes may be left from a flush that failed. They look like any others, and
// only writing them afresh saves them. So that file is only kept if the disk won't take a copy.
fn replace_or_truncate(start: Tail, end: Tail, file_size: Size) -> Kept fails Error {
  require start.size <= end.size <= file_size

  // The new file has just those bytes, and only `replace_file` makes it.
  claim before Storage.promote_spare {
    every disk: List<u8> {
      if disk.size == file_size and reads_came_from(disk) { spare_bytes() == disk[..end.size] }
    }
  }

  claim before replace_file { disk_has_worked() and not replace_file called }
  claim never uses Storage except [
    Storage.read,
    Storage.truncate,
    Storage.flush,
    Storage.remove_spare,
    Storage.flush_folder,
    replace_file,
  ]

  // The old file is only kept if the disk has refused the new one, and no spare file is left.
  claim if succeeds {
    match result {
      :new_file => Storage.promote_spare returned :done
      :old_file => not spare_and_folder_have_worked()
        and after Storage.create_spare() returned _ { Storage.remove_spare called }
    }
  }

  claim if succeeds {
    every Storage.remove_spare() returned answer { answer is :done | :missing }
  }

  // It's then truncated after the records, if there's anything there, and never anywhere else.
  claim before Storage.truncate(size) { size == end.size and reads_have_worked() }
  claim if succeeds and result is :old_file and end.size < file_size {
    Storage.truncate returned :done
  }

  // All of that is flushed.
  claim after Storage.truncate(_) returned :done { Storage.flush called }
  claim if succeeds {
    (every Storage.truncate(_) returned answer { answer is :done })
      and (every Storage.flush() returned answer { answer is :done })
      and (after Storage.promote_spare() returned _ { Storage.flush_folder returned :done })
      and after Storage.remove_spare() returned _ { Storage.flush_folder returned :done }
  }

  // On a working disk, it can always keep what a recovery has found.
  claim every disk: List<u8> {
    if fails and reads_came_from(disk) and has_records_between(disk, start, end) {
      not disk_has_worked()
    }
  }

  prove every disk: List<u8> {
    if has_records_between(disk, start, end) {
      found_between(disk, start, end.size) == format.replayed(disk)
    }
  } by {
    truncating_loses_nothing(disk, format.start_of(disk))
  }

  // An interrupted checkpoint or recovery may have left this.
  remove_spare()

  replace_file(read_head(start), start, end) catch SpareFailed(_) {
    truncate_old_file(end, file_size)
    return :old_file
  }

  :new_file
}

// Reads the head again, for the new file. It ends at `start`, and is empty if there's no
// checkpoint.
fn read_head(start: Tail) -> List<u8> fails Error {
  bytes = read(0, start.size)
  if start.size > 0 and not head.is_intact(bytes) { fail :disk_failed(damaged_head) }
  bytes
}

// Keeps the old file, with nothing after `end` and no spare beside it.
fn truncate_old_file(end: Tail, file_size: Size) fails Error {
  remove_spare()

  // Unless the truncation is flushed first, the next cut could mix the old tail with new records.
  if end.size < file_size {
    truncate(end.size)
    flush()
  }

  // Even with no copy, an earlier recovery's rename may not be safe yet.
  flush_folder()
}
