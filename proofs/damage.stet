// Damage that a recovery is certain to catch. Other damage is caught unless it happens to leave a
// matching checksum, which no proof can rule out.

import crc
import ../format { Scan, Start, body, capacity, fragment, padding, recovered, written_record }
import ./round_trip { reads_fragment, truncating_loses_nothing }
import ./scanning { reads_in_parts, reads_padding }

// A record isn't returned if one byte of its padding, checksums, kinds or payloads has changed, and
// nor is anything after it.
pub proof fn damaged_record_is_dropped(
  disk: [u8],
  start: Start,
  record: [u8],
  at: Int,
  byte: u8,
  rest: [u8],
) {
  require 0 <= start.size <= disk.size

  spec found = recovered(disk, start)
  spec bytes = written_record(found.size, found.checksum, record).bytes

  require 0 <= at < bytes.size, byte != bytes[at], not holds_a_size(found.size, at)

  claim recovered(disk[..found.size] + bytes.with_item_at(at, byte) + rest, start) == found

  truncating_loses_nothing(disk, start)
  reads_in_parts(start.scan(), disk[start.size..found.size], bytes.with_item_at(at, byte) + rest)
  refuses_record(found.at_end(), record, at, byte, rest)
}

// Whether this byte of a written record is part of a fragment's size. A change there has the
// checksum cover more bytes or fewer, and a CRC promises nothing about that.
pub spec fn holds_a_size(log_size: Int, at: Int) -> Bool {
  8 <= min(at, (log_size + at) % 512) <= 9 and at >= padding(log_size)
}

proof fn refuses_record(scan: Scan, record: [u8], at: Int, byte: u8, rest: [u8]) {
  spec bytes = written_record(scan.at, scan.checksum, record).bytes

  require scan.at >= 0, 0 <= at < bytes.size, byte != bytes[at], not holds_a_size(scan.at, at)
  decreases record.size

  claim scan.over(bytes.with_item_at(at, byte) + rest).found == scan.found

  first = fragment(scan.at, crc.crc64_of(scan.checksum, body(scan.at, record)), record)
  if at < first.size {
    refuses_fragment(scan, record, at, byte, bytes[first.size..] + rest)
  } else {
    reads_fragment(scan, record)
    refuses_record(scan.over(first), record[capacity(scan.at)..], at - first.size, byte, rest)
    damaged = bytes[first.size..].with_item_at(at - first.size, byte)
    reads_in_parts(scan, first, damaged + rest)
  }
}

proof fn refuses_fragment(scan: Scan, record: [u8], at: Int, byte: u8, rest: [u8]) {
  spec bytes = fragment(scan.at, crc.crc64_of(scan.checksum, body(scan.at, record)), record)

  require scan.at >= 0, 0 <= at < bytes.size, byte != bytes[at], not holds_a_size(scan.at, at)

  spec damaged = bytes.with_item_at(at, byte) + rest
  claim scan.over(damaged).found == scan.found

  start = padding(scan.at)
  reads_padding(scan, damaged[..start])
  reads_in_parts(scan, damaged[..start], damaged[start..])
  if at >= start {
    refuses_step(
      Scan { ..scan, at: scan.at + start },
      body(scan.at, record),
      at - start,
      byte,
      rest,
    )
  }
}

proof fn refuses_step(scan: Scan, checked: [u8], at: Int, byte: u8, rest: [u8]) {
  spec bytes = crc.crc64_of(scan.checksum, checked).le_bytes() + checked

  require padding(scan.at) == 0,
    checked.size >= 3,
    checked.size == 3 + checked[0] + 256 * checked[1]
  require 0 <= at < bytes.size, byte != bytes[at], at != 8, at != 9

  spec damaged = bytes.with_item_at(at, byte) + rest
  claim scan.step(damaged) is none

  // Either the stored checksum has changed, or one byte that it covers, which a CRC always shows.
  if at >= 8 {
    prove damaged[8..bytes.size] == checked.with_item_at(at - 8, byte)
    crc.crc64_shows_change(scan.checksum, checked, at - 8, byte)
  }
}
