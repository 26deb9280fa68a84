// The two steps of writing, and the proof that together they give what format.stet defines.

import crc
import ../format { Written, body, capacity, fragment, padding, written, written_record }

// A record's fragments, with their checksums left blank.
pub spec fn blank_record(log_size: Int, record: [u8]) -> [u8] {
  decreases record.size

  first = fragment(log_size, 0, record)
  if record.size <= capacity(log_size) { return first }
  first + blank_record(log_size + first.size, record[capacity(log_size)..])
}

pub spec fn blank(log_size: Int, records: [List<u8>]) -> [u8] {
  record = records.last() else return []
  earlier = blank(log_size, records[..records.size - 1])
  earlier + blank_record(log_size + earlier.size, record)
}

// Records are laid out in the same way at the same place in any block.
pub proof fn blank_is_movable(log_size: Int, moved_size: Int, records: [List<u8>]) {
  require log_size >= 0, moved_size >= 0, log_size % 512 == moved_size % 512
  decreases records.size

  claim blank(moved_size, records) == blank(log_size, records)

  if records.last() is some(record) {
    others = records[..records.size - 1]
    blank_is_movable(log_size, moved_size, others)
    size = blank(log_size, others).size
    blank_record_is_movable(log_size + size, moved_size + size, record)
  }
}

proof fn blank_record_is_movable(log_size: Int, moved_size: Int, record: [u8]) {
  require log_size >= 0, moved_size >= 0, log_size % 512 == moved_size % 512
  decreases record.size

  claim blank_record(moved_size, record) == blank_record(log_size, record)

  if record.size > capacity(log_size) {
    size = fragment(log_size, 0, record).size
    blank_record_is_movable(log_size + size, moved_size + size, record[capacity(log_size)..])
  }
}

// The same bytes, with each fragment's checksum filled in.
pub spec fn sealed(log_size: Int, previous: u64, bytes: [u8]) -> Written {
  decreases bytes.size

  start = padding(log_size)
  if bytes.size < start + 11 { return Written { bytes, checksum: previous } }
  end = start + 11 + bytes[start + 8] + 256 * bytes[start + 9]
  if bytes.size < end { return Written { bytes, checksum: previous } }

  checksum = crc.crc64_of(previous, bytes[start + 8..end])
  first = bytes[..start] + checksum.le_bytes() + bytes[start + 8..end]
  sealed(log_size + end, checksum, bytes[end..]).after(first)
}

// Sealing a batch gives its records as the format defines them.
pub proof fn sealing_writes_the_records(log_size: Int, previous: u64, records: [List<u8>]) {
  claim sealed(log_size, previous, blank(log_size, records)) == written(log_size, previous, records)
  claim blank(log_size, records).size == written(log_size, previous, records).bytes.size

  seals_records(log_size, previous, records, [])
}

// Whether sealing `start + rest` turns `start` into `done`, and carries on from there.
spec fn seals_to(log_size: Int, previous: u64, start: [u8], done: Written, rest: [u8]) -> Bool {
  done.bytes.size == start.size
    and sealed(log_size, previous, start + rest)
      == sealed(log_size + start.size, done.checksum, rest).after(done.bytes)
}

proof fn seals_records(log_size: Int, previous: u64, records: [List<u8>], rest: [u8]) {
  decreases records.size
  claim seals_to(
    log_size,
    previous,
    blank(log_size, records),
    written(log_size, previous, records),
    rest,
  )

  if records.last() is some(record) {
    others = records[..records.size - 1]
    earlier = written(log_size, previous, others)
    at = log_size + blank(log_size, others).size
    seals_records(log_size, previous, others, blank_record(at, record) + rest)
    seals_record(at, earlier.checksum, record, rest)
  }
}

proof fn seals_record(log_size: Int, previous: u64, record: [u8], rest: [u8]) {
  decreases record.size
  claim seals_to(
    log_size,
    previous,
    blank_record(log_size, record),
    written_record(log_size, previous, record),
    rest,
  )

  if record.size <= capacity(log_size) {
    seals_fragment(log_size, previous, record, rest)
  } else {
    at = log_size + fragment(log_size, 0, record).size
    remainder = record[capacity(log_size)..]
    seals_fragment(log_size, previous, record, blank_record(at, remainder) + rest)
    seals_record(at, crc.crc64_of(previous, body(log_size, record)), remainder, rest)
  }
}

proof fn seals_fragment(log_size: Int, previous: u64, record: [u8], rest: [u8]) {
  spec checksum = crc.crc64_of(previous, body(log_size, record))
  spec done = Written { bytes: fragment(log_size, checksum, record), checksum }
  claim seals_to(log_size, previous, fragment(log_size, 0, record), done, rest)
}
