// What a recovery makes of a checkpoint's head, and of the records that come after it.

import crc
import ../format {
  Checkpoint, Found, Scan, Start, checkpoint, has_checkpoint, head, is_damaged, mark, recovered,
  replayed, start_of, written,
}
import ./round_trip { appended_records_come_back, truncating_loses_nothing }
import ./scanning { reads_when_moved, step_ignores_what_follows }

// Whether a recovery would accept every byte of the disk.
pub spec fn is_whole(disk: [u8]) -> Bool {
  not is_damaged(disk) and replayed(disk).size == disk.size
}

// Nothing that comes after a whole log can change its checkpoint, or make it seem to have one.
pub proof fn no_tail_hurts_the_checkpoint(flushed: [u8], tail: [u8]) {
  require is_whole(flushed), flushed.size > 0

  claim checkpoint(flushed + tail) == checkpoint(flushed) and not is_damaged(flushed + tail)

  // It begins either with a head, which the tail doesn't touch, or with a good fragment.
  if has_checkpoint(flushed) {
    only_the_head_counts(flushed, flushed + tail)
  } else {
    step_ignores_what_follows(Scan {}, flushed, tail)
  }
}

// Nor can a recovery's truncation.
pub proof fn truncating_keeps_the_checkpoint(disk: [u8]) {
  require not is_damaged(disk)

  spec kept = disk[..replayed(disk).size]
  claim checkpoint(kept) == checkpoint(disk) and is_whole(kept) and replayed(kept) == replayed(disk)

  truncating_loses_nothing(disk, start_of(disk))
  if has_checkpoint(disk) { only_the_head_counts(disk, kept) }
}

// Records that are written to a whole log come back after its own, under the same checkpoint.
pub proof fn appending_keeps_the_log_whole(disk: [u8], records: [List<u8>]) {
  require is_whole(disk)

  spec batch = written(disk.size, replayed(disk).checksum, records)
  spec longer = disk + batch.bytes
  claim checkpoint(longer) == checkpoint(disk) and is_whole(longer)
  claim replayed(longer) == Found {
    records: replayed(disk).records + records,
    size: longer.size,
    checksum: batch.checksum,
  }

  appended_records_come_back(disk, start_of(disk), records)
  if disk.size > 0 { no_tail_hurts_the_checkpoint(disk, batch.bytes) }
}

// Reading undoes writing a head.
pub proof fn head_comes_back(count: u64, summary: [u8], covered: Start, rest: [u8]) {
  require count <= 1 << 56, summary.size <= 1 << 56, covered.size >= 0

  spec bytes = head(count, summary, covered)
  claim checkpoint(bytes + rest)
    == Checkpoint { summary, count, start: Start { size: bytes.size, checksum: covered.checksum } }
  claim bytes.size % 512 == covered.size % 512 and bytes.size < summary.size + 4155 + 512
}

// A checkpoint's new file has its summary, and just the records that came after those it covers.
pub proof fn later_records_come_back(disk: [u8], count: u64, summary: [u8], covered: Start) {
  require count <= 1 << 56, summary.size <= 1 << 56, 0 <= covered.size <= disk.size
  require recovered(disk, covered).size == disk.size

  spec file = head(count, summary, covered) + disk[covered.size..]
  claim checkpoint(file) is some(found) and found.summary == summary and found.count == count
  claim replayed(file) == Found { ..recovered(disk, covered), size: file.size }
  claim file.size % 512 == disk.size % 512

  head_comes_back(count, summary, covered, disk[covered.size..])
  reads_when_moved(covered.scan(), file.size - disk.size, disk[covered.size..])
}

// A recovery refuses a disk if any one byte of its head has changed.
pub proof fn damaged_head_is_refused(
  count: u64,
  summary: [u8],
  covered: Start,
  at: Int,
  byte: u8,
  rest: [u8],
) {
  require count <= 1 << 56, summary.size <= 1 << 56, covered.size >= 0

  spec bytes = head(count, summary, covered)

  require 0 <= at < bytes.size, byte != bytes[at]

  spec damaged = bytes.with_item_at(at, byte) + rest
  claim is_damaged(damaged)

  head_comes_back(count, summary, covered, [])
  prove has_checkpoint(damaged)
  if at < 4147 {
    prove damaged[..4147] == bytes[..4147].with_item_at(at, byte)
    crc.crc64_shows_change(0, bytes[..4147], at, byte)
  } else if at >= 4155 {
    prove damaged[4155..bytes.size] == bytes[4155..].with_item_at(at - 4155, byte)
    crc.crc64_shows_change(0, bytes[4155..], at - 4155, byte)
  } else {
    prove damaged[..4147] == bytes[..4147]
  }
}

proof fn only_the_head_counts(disk: [u8], other: [u8]) {
  spec size = start_of(disk).size

  require checkpoint(disk) is not none, other.size >= size, other[..size] == disk[..size]

  claim checkpoint(other) == checkpoint(disk)

  prove other[..4147] == disk[..4147] and other[4155..size] == disk[4155..size]
}
