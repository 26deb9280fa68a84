// The format that fragments.stet describes, as a definition for claims. None of it is built, so it
// can be slow and obvious. It shares no code or constant with fragments.stet, only std's checksum.

import crc

// The zeros that come before a fragment, in a log that has this many bytes so far.
pub spec fn padding(log_size: Int) -> Int {
  if log_size % 512 > 500 { 512 - log_size % 512 } else { 0 }
}

// The most that the next fragment can hold.
pub spec fn capacity(log_size: Int) -> Int {
  claim result >= 1

  512 - (log_size + padding(log_size)) % 512 - 11
}

// The part of a record's next fragment that its checksum covers: a size, a kind and a payload.
pub spec fn body(log_size: Int, record: [u8]) -> [u8] {
  size = min(record.size, capacity(log_size))
  [u8(size % 256), u8(size / 256), if size == record.size { 2 } else { 1 }] + record[..size]
}

// A record's next fragment, with its padding.
pub spec fn fragment(log_size: Int, checksum: u64, record: [u8]) -> [u8] {
  repeated_byte(0, padding(log_size)) + checksum.le_bytes() + body(log_size, record)
}

// Bytes to add to a log, and the log's last checksum once they're there.
pub spec data Written { bytes: List<u8>, checksum: u64 }

pub spec fn Written.after(self, earlier: [u8]) -> Written {
  Written { bytes: earlier + @bytes, checksum: @checksum }
}

// What one record adds to a log of this size, whose last checksum is `previous`.
pub spec fn written_record(log_size: Int, previous: u64, record: [u8]) -> Written {
  decreases record.size

  checksum = crc.crc64_of(previous, body(log_size, record))
  first = fragment(log_size, checksum, record)
  if record.size <= capacity(log_size) { return Written { bytes: first, checksum } }
  written_record(log_size + first.size, checksum, record[capacity(log_size)..]).after(first)
}

// What these records add, one after another.
pub spec fn written(log_size: Int, previous: u64, records: [List<u8>]) -> Written {
  record = records.last() else return Written { bytes: [], checksum: previous }
  earlier = written(log_size, previous, records[..records.size - 1])
  written_record(log_size + earlier.bytes.size, earlier.checksum, record).after(earlier.bytes)
}
