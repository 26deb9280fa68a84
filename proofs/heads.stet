// What a recovery makes of a checkpoint's head, and of the records that come after it.

import ../format {
  Found, Scan, checkpoint, has_checkpoint, is_damaged, replayed, start_of, written,
}
import ./round_trip { appended_records_come_back, truncating_loses_nothing }
import ./scanning { step_ignores_what_follows }

// Whether a recovery would accept every byte of the disk.
pub spec fn is_whole(disk: [u8]) -> Bool {
  not is_damaged(disk) and replayed(disk).size == disk.size
}

// Nothing that comes after a whole log can change its checkpoint, or make it seem to have one.
pub proof fn no_tail_hurts_the_checkpoint(flushed: [u8], tail: [u8]) {
  require is_whole(flushed), flushed.size > 0

  claim checkpoint(flushed + tail) == checkpoint(flushed) and not is_damaged(flushed + tail)

  if has_checkpoint(flushed) {
    only_the_head_counts(flushed, flushed + tail)
  } else {
    step_ignores_what_follows(Scan {}, flushed, tail)
  }
}

// Nor can a recovery's truncation.
pub proof fn truncating_keeps_the_checkpoint(disk: [u8]) {
  require not is_damaged(disk)

  spec kept = disk[..replayed(disk).size]
  claim checkpoint(kept) == checkpoint(disk) and is_whole(kept) and replayed(kept) == replayed(disk)

  truncating_loses_nothing(disk, start_of(disk))
  if has_checkpoint(disk) { only_the_head_counts(disk, kept) }
}

// Records that are written to a whole log come back after its own, under the same checkpoint.
pub proof fn appending_keeps_the_log_whole(disk: [u8], records: [List<u8>]) {
  require is_whole(disk)

  spec batch = written(disk.size, replayed(disk).checksum, records)
  spec longer = disk + batch.bytes
  claim checkpoint(longer) == checkpoint(disk) and is_whole(longer)
  claim replayed(longer) == Found {
    records: replayed(disk).records + records,
    size: longer.size,
    checksum: batch.checksum,
  }

  appended_records_come_back(disk, start_of(disk), records)
  if disk.size > 0 { no_tail_hurts_the_checkpoint(disk, batch.bytes) }
}

proof fn only_the_head_counts(disk: [u8], other: [u8]) {
  spec size = start_of(disk).size

  require checkpoint(disk) is not none, other.size >= size, other[..size] == disk[..size]

  claim checkpoint(other) == checkpoint(disk)

  prove other[..4147] == disk[..4147] and other[4155..size] == disk[4155..size]
  prove has_checkpoint(other)
}
