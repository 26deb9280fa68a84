// What a recovery finds in bytes that were written. `append` is proved to write what format.stet
// defines, and `recover` to find what it does, so these are rules about the two of them.

import crc
import ../format {
  Found, Scan, Start, body, capacity, fragment, padding, recovered, written, written_record,
}
import ./scanning { finds_no_less, reads_in_parts, reads_padding, stops_at_last_record }

// Reading undoes writing.
pub proof fn round_trip(records: [List<u8>]) {
  spec log = written(0, 0, records)
  claim recovered(log.bytes, Start {})
    == Found { records, size: log.bytes.size, checksum: log.checksum }

  reads_records(Found {}, records)
}

// A recovery's truncation loses no record, whatever was on the disk.
pub proof fn truncating_loses_nothing(disk: [u8], start: Start) {
  require 0 <= start.size <= disk.size

  spec found = recovered(disk, start)
  claim start.scan().over(disk[start.size..found.size]) == found.at_end()

  stops_at_last_record(start.scan(), disk[start.size..])
}

// Records that are written after any recovery come back, after just those that it found.
pub proof fn appended_records_come_back(disk: [u8], start: Start, records: [List<u8>]) {
  require 0 <= start.size <= disk.size

  spec found = recovered(disk, start)
  spec batch = written(found.size, found.checksum, records)
  claim recovered(disk[..found.size] + batch.bytes, start) == Found {
    records: found.records + records,
    size: found.size + batch.bytes.size,
    checksum: batch.checksum,
  }

  truncating_loses_nothing(disk, start)
  reads_records(found, records)
  reads_in_parts(start.scan(), disk[start.size..found.size], batch.bytes)
}

// Nothing that a power cut leaves after the flushed bytes can lose, change or move their records.
pub proof fn no_tail_hurts_flushed_records(flushed: [u8], start: Start, tail: [u8]) {
  require 0 <= start.size <= flushed.size

  claim recovered(flushed, start).records.is_prefix_of(recovered(flushed + tail, start).records)

  finds_no_less(start.scan(), flushed[start.size..], tail)
}

// A record that's cut short at any byte isn't returned, and all of it is truncated.
pub proof fn unfinished_record_is_dropped(disk: [u8], start: Start, record: [u8], kept: Int) {
  require 0 <= start.size <= disk.size

  spec found = recovered(disk, start)
  spec bytes = written_record(found.size, found.checksum, record).bytes

  require 0 <= kept < bytes.size

  claim recovered(disk[..found.size] + bytes[..kept], start) == found

  truncating_loses_nothing(disk, start)
  reads_in_parts(start.scan(), disk[start.size..found.size], bytes[..kept])
  reads_record(found.at_end(), record)
  finds_no_less(found.at_end(), [], bytes[..kept])
  finds_no_less(found.at_end(), bytes[..kept], bytes[kept..])
}

proof fn reads_records(found: Found, records: [List<u8>]) {
  require found.size >= 0
  decreases records.size

  spec batch = written(found.size, found.checksum, records)
  claim found.at_end().over(batch.bytes)
    == Found {
      records: found.records + records,
      size: found.size + batch.bytes.size,
      checksum: batch.checksum,
    }.at_end()

  if records.last() is some(record) {
    others = records[..records.size - 1]
    earlier = written(found.size, found.checksum, others)
    reads_records(found, others)
    middle = found.at_end().over(earlier.bytes)
    reads_record(middle, record)
    reads_in_parts(
      found.at_end(),
      earlier.bytes,
      written_record(middle.at, middle.checksum, record).bytes,
    )
  }
}

proof fn reads_record(scan: Scan, record: [u8]) {
  require scan.at >= 0
  decreases record.size

  spec added = written_record(scan.at, scan.checksum, record)
  claim scan.over(added.bytes)
    == Found {
      records: scan.found.records + [scan.unfinished + record],
      size: scan.at + added.bytes.size,
      checksum: added.checksum,
    }.at_end()

  reads_fragment(scan, record)
  if record.size > capacity(scan.at) {
    first = fragment(scan.at, crc.crc64_of(scan.checksum, body(scan.at, record)), record)
    next = scan.over(first)
    remainder = record[capacity(scan.at)..]
    reads_record(next, remainder)
    reads_in_parts(scan, first, written_record(next.at, next.checksum, remainder).bytes)
  }
}

pub proof fn reads_fragment(scan: Scan, record: [u8]) {
  require scan.at >= 0

  spec checksum = crc.crc64_of(scan.checksum, body(scan.at, record))
  spec bytes = fragment(scan.at, checksum, record)
  spec at = scan.at + bytes.size
  claim scan.over(bytes)
    == if record.size <= capacity(scan.at) {
      Found {
        records: scan.found.records + [scan.unfinished + record],
        size: at,
        checksum,
      }.at_end()
    } else {
      Scan {
        found: scan.found,
        at,
        checksum,
        unfinished: scan.unfinished + record[..capacity(scan.at)],
      }
    }

  zeros = repeated_byte(0, padding(scan.at))
  reads_padding(scan, zeros)
  reads_in_parts(scan, zeros, checksum.le_bytes() + body(scan.at, record))
}
