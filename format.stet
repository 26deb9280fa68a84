// The format that fragments.stet describes, as a definition for claims. None of it is built, so it
// can be slow and obvious. It shares no code or constant with fragments.stet, only std's checksum.

import crc

// The zeros that come before a fragment, in a log that has this many bytes so far.
pub spec fn padding(log_size: Int) -> Int {
  if log_size % 512 > 500 { 512 - log_size % 512 } else { 0 }
}

// The most that the next fragment can hold.
pub spec fn capacity(log_size: Int) -> Int {
  claim result >= 1

  512 - (log_size + padding(log_size)) % 512 - 11
}

// The part of a record's next fragment that its checksum covers: a size, a kind and a payload.
pub spec fn body(log_size: Int, record: [u8]) -> [u8] {
  size = min(record.size, capacity(log_size))
  [u8(size % 256), u8(size / 256), if size == record.size { 2 } else { 1 }] + record[..size]
}

// A record's next fragment, with its padding.
pub spec fn fragment(log_size: Int, checksum: u64, record: [u8]) -> [u8] {
  repeated_byte(0, padding(log_size)) + checksum.le_bytes() + body(log_size, record)
}

// Bytes to add to a log, and the log's last checksum once they're there.
pub spec data Written { bytes: List<u8>, checksum: u64 }

pub spec fn Written.after(self, earlier: [u8]) -> Written {
  Written { bytes: earlier + @bytes, checksum: @checksum }
}

// What one record adds to a log of this size, whose last checksum is `previous`.
pub spec fn written_record(log_size: Int, previous: u64, record: [u8]) -> Written {
  decreases record.size

  checksum = crc.crc64_of(previous, body(log_size, record))
  first = fragment(log_size, checksum, record)
  if record.size <= capacity(log_size) { return Written { bytes: first, checksum } }
  written_record(log_size + first.size, checksum, record[capacity(log_size)..]).after(first)
}

// What these records add, one after another.
pub spec fn written(log_size: Int, previous: u64, records: [List<u8>]) -> Written {
  record = records.last() else return Written { bytes: [], checksum: previous }
  earlier = written(log_size, previous, records[..records.size - 1])
  written_record(log_size + earlier.bytes.size, earlier.checksum, record).after(earlier.bytes)
}

// The records that a recovery finds, and the size and last checksum of the log that holds just
// them.
pub spec data Found { records: List<List<u8>> = [], size: Int = 0, checksum: u64 = 0 }

// A recovery that has accepted `at` bytes, and these payloads of a record that hasn't ended yet.
pub spec data Scan {
  found: Found = Found {},
  at: Int = 0,
  checksum: u64 = 0,
  unfinished: List<u8> = [],
}

// Accepts the next byte of padding or the next fragment, or returns none if that's missing or bad.
pub spec fn Scan.step(self, rest: [u8]) -> Scan? {
  claim if result is some(next) { @at < next.at <= @at + rest.size }

  if padding(@at) > 0 {
    return if rest.first() == 0 { Scan { ..self, at: @at + 1 } } else { none }
  }

  if rest.size < 11 { return none }

  end = 11 + rest[8] + 256 * rest[9]
  if end > rest.size or end > 11 + capacity(@at) { return none }

  checksum = crc.crc64_of(@checksum, rest[8..end])
  if rest.load_le64(0) != checksum { return none }

  at = @at + end
  joined = @unfinished + rest[11..end]
  match rest[10] {
    1 => Scan { found: @found, at, checksum, unfinished: joined }
    2 => Found { records: @found.records + [joined], size: at, checksum }.at_end()
    else => none
  }
}

// A recovery that has just reached the end of the last of these records.
pub spec fn Found.at_end(self) -> Scan { Scan { found: self, at: @size, checksum: @checksum } }

// Goes forward through the bytes that come next, and stops at the first thing that it can't accept.
pub spec fn Scan.over(self, rest: [u8]) -> Scan {
  decreases rest.size
  claim @at <= result.at <= @at + rest.size
  claim result.found == @found or @at < result.found.size <= result.at

  next = @step(rest) else return self
  next.over(rest[next.at - @at..])
}

pub spec fn recovered(disk: [u8]) -> Found {
  claim 0 <= result.size <= disk.size

  Scan {}.over(disk).found
}
