// The format that fragments.stet and head.stet describe, as a definition for claims. None of it is
// built, so it can be slow and obvious. It shares no code or constant with them, only std's
// checksum.

import crc

// The zeros that come before a fragment, in a log that has this many bytes so far.
pub spec fn padding(log_size: Int) -> Int {
  if log_size % 512 > 500 { 512 - log_size % 512 } else { 0 }
}

// The most that the next fragment can hold.
pub spec fn capacity(log_size: Int) -> Int {
  claim result >= 1

  512 - (log_size + padding(log_size)) % 512 - 11
}

// The part of a record's next fragment that its checksum covers: a size, a kind and a payload.
pub spec fn body(log_size: Int, record: [u8]) -> [u8] {
  size = min(record.size, capacity(log_size))
  [u8(size % 256), u8(size / 256), if size == record.size { 2 } else { 1 }] + record[..size]
}

// A record's next fragment, with its padding.
pub spec fn fragment(log_size: Int, checksum: u64, record: [u8]) -> [u8] {
  repeated_byte(0, padding(log_size)) + checksum.le_bytes() + body(log_size, record)
}

// Bytes to add to a log, and the log's last checksum once they're there.
pub spec data Written { bytes: List<u8>, checksum: u64 }

pub spec fn Written.after(self, earlier: [u8]) -> Written {
  Written { bytes: earlier + @bytes, checksum: @checksum }
}

// What one record adds to a log of this size, whose last checksum is `previous`.
pub spec fn written_record(log_size: Int, previous: u64, record: [u8]) -> Written {
  decreases record.size

  checksum = crc.crc64_of(previous, body(log_size, record))
  first = fragment(log_size, checksum, record)
  if record.size <= capacity(log_size) { return Written { bytes: first, checksum } }
  written_record(log_size + first.size, checksum, record[capacity(log_size)..]).after(first)
}

// What these records add, one after another.
pub spec fn written(log_size: Int, previous: u64, records: [List<u8>]) -> Written {
  record = records.last() else return Written { bytes: [], checksum: previous }
  earlier = written(log_size, previous, records[..records.size - 1])
  written_record(log_size + earlier.bytes.size, earlier.checksum, record).after(earlier.bytes)
}

// The records that a recovery finds, and the size and last checksum of the log that holds just
// them.
pub spec data Found { records: List<List<u8>> = [], size: Int = 0, checksum: u64 = 0 }

// A recovery that has accepted `at` bytes, and these payloads of a record that hasn't ended yet.
pub spec data Scan {
  found: Found = Found {},
  at: Int = 0,
  checksum: u64 = 0,
  unfinished: List<u8> = [],
}

// Accepts the next byte of padding or the next fragment, or returns none if that's missing or bad.
pub spec fn Scan.step(self, rest: [u8]) -> Scan? {
  claim if result is some(next) { @at < next.at <= @at + rest.size }

  if padding(@at) > 0 {
    return if rest.first() == 0 { Scan { ..self, at: @at + 1 } } else { none }
  }

  if rest.size < 11 { return none }

  end = 11 + rest[8] + 256 * rest[9]
  if end > rest.size or end > 11 + capacity(@at) { return none }

  checksum = crc.crc64_of(@checksum, rest[8..end])
  if rest.load_le64(0) != checksum { return none }

  at = @at + end
  joined = @unfinished + rest[11..end]
  match rest[10] {
    1 => Scan { found: @found, at, checksum, unfinished: joined }
    2 => Found { records: @found.records + [joined], size: at, checksum }.at_end()
    else => none
  }
}

// A recovery that has just reached the end of the last of these records.
pub spec fn Found.at_end(self) -> Scan { Scan { found: self, at: @size, checksum: @checksum } }

// Goes forward through the bytes that come next, and stops at the first thing that it can't accept.
pub spec fn Scan.over(self, rest: [u8]) -> Scan {
  decreases rest.size
  claim @at <= result.at <= @at + rest.size
  claim result.found == @found or @at < result.found.size <= result.at

  next = @step(rest) else return self
  next.over(rest[next.at - @at..])
}

// Where a disk's records start, and the checksum that the first one carries on from. The default is
// for a log with no checkpoint.
pub spec data Start { size: Int = 0, checksum: u64 = 0 }

pub spec fn Start.scan(self) -> Scan { Found { size: @size, checksum: @checksum }.at_end() }

pub spec fn recovered(disk: [u8], start: Start) -> Found {
  require 0 <= start.size <= disk.size

  claim start.size <= result.size <= disk.size

  start.scan().over(disk[start.size..]).found
}

pub spec fn mark() -> [u8] { [0x89, 'l', 'a', 'n', 'e', 'l', 'o', 'g', 0xc7, 0x9e, 3] }

// What comes before the later records, once a summary stands for the first `count`, which ended at
// `covered`.
pub spec fn head(count: u64, summary: [u8], covered: Start) -> [u8] {
  opaque

  require summary.size <= 1 << 56, covered.size >= 0

  body = summary + repeated_byte(0, (covered.size % 512 + 512 - (4155 + summary.size) % 512) % 512)
  fields = mark()
    + repeated_byte(0, 4085)
    + mark()
    + count.le_bytes()
    + u64(4155 + body.size).le_bytes()
    + covered.checksum.le_bytes()
    + u64(summary.size).le_bytes()
    + crc.crc64_of(0, body).le_bytes()
  fields + crc.crc64_of(0, fields).le_bytes() + body
}

// Whether a recovery takes the disk for one with a checkpoint, whole or damaged.
pub spec fn has_checkpoint(disk: [u8]) -> Bool {
  (appears_at(disk, mark(), 0) or appears_at(disk, mark(), 4096)) and Scan {}.step(disk) is none
}

pub spec data Checkpoint { summary: List<u8>, count: Int, start: Start }

// The disk's checkpoint, unless it has none or that's damaged.
pub spec fn checkpoint(disk: [u8]) -> Checkpoint? {
  opaque

  claim if result is some(found) { 4155 <= found.start.size <= disk.size and found.count >= 0 }

  if not has_checkpoint(disk) or disk.size < 4155 { return none }
  if disk.load_le64(4147) != crc.crc64_of(0, disk[..4147]) { return none }

  count = Int(disk.load_le64(4107))
  size = Int(disk.load_le64(4115))
  summary_end = 4155 + disk.load_le64(4131)
  if count > 1 << 56 or size > disk.size or summary_end > size { return none }
  if disk.load_le64(4139) != crc.crc64_of(0, disk[4155..size]) { return none }

  start = Start { size, checksum: disk.load_le64(4123) }
  Checkpoint { summary: disk[4155..summary_end], count, start }
}

// A recovery refuses such a disk.
pub spec fn is_damaged(disk: [u8]) -> Bool { has_checkpoint(disk) and checkpoint(disk) is none }

pub spec fn start_of(disk: [u8]) -> Start { checkpoint(disk)?.start else Start {} }

// How many records the disk's summary stands for.
pub spec fn summarized(disk: [u8]) -> Int { checkpoint(disk)?.count else 0 }

// The records that a recovery replays, after any summary.
pub spec fn replayed(disk: [u8]) -> Found { recovered(disk, start_of(disk)) }
