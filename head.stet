// The head of a log that has a checkpoint, which stands in for the records that it covers:
//
//   11 bytes     the mark
//   4,085 bytes  zeros
//   11 bytes     the mark again
//   8 bytes      the count of records that the summary covers
//   8 bytes      the size of the whole head
//   8 bytes      the checksum of the last fragment that it covers
//   8 bytes      the size of the summary
//   8 bytes      the CRC-64 of the body
//   8 bytes      the CRC-64 of the header, which is all of the above
//   the body     the summary, and then fewer than 512 zeros
//
// Numbers are little-endian. The later records follow, as fragments.stet describes. The zeros put
// them at the same place in a block as before, so they're copied with not a byte changed, and those
// that are waiting for a flush needn't be laid out again.
//
// A head is flushed before it becomes the log's, so it's never torn, and any damage is an error. A
// disk with no mark is wiped if it has no records, so there are two marks, in different sectors.
// Each is where a log with no checkpoint has a fragment's header, so no record can imitate one.

import crc
import ./format
import ./fragments { Tail, block_size }

// As a fragment's header, this has both an impossible size and an impossible kind.
const mark: [u8; 11] = [0x89, 'l', 'a', 'n', 'e', 'l', 'o', 'g', 0xc7, 0x9e, 3]
const second_mark_at = 8 * block_size

const count_at = second_mark_at + 11
const size_at = count_at + 8
const last_checksum_at = size_at + 8
const summary_size_at = last_checksum_at + 8
const body_checksum_at = summary_size_at + 8
const header_checksum_at = body_checksum_at + 8
pub const header_size = header_checksum_at + 8

// Returns the head for a summary of the first `count` records, which end at `covered`.
pub fn encode(count: Size, summary: [u8], covered: Tail) -> List<u8> {
  claim result == format.head(u64(count), summary, covered.as_start())

  padding = (covered.size - header_size - summary.size).floor_mod(block_size)
  size = header_size + summary.size + padding

  var bytes = List<u8>()
  bytes.reserve(size)
  bytes.extend(mark)
  bytes.grow_to(second_mark_at, 0)
  bytes.extend(mark)
  bytes.put_le64(u64(count))
  bytes.put_le64(u64(size))
  bytes.put_le64(covered.checksum)
  bytes.put_le64(u64(summary.size))
  bytes.grow_to(header_size, 0)
  bytes.extend(summary)
  bytes.grow_by(padding, 0)

  bytes.store_le64(body_checksum_at, crc.crc64(0, bytes[header_size..]))
  bytes.store_le64(header_checksum_at, crc.crc64(0, bytes[..header_checksum_at]))
  bytes
}

// Whether a disk that begins with these bytes has a checkpoint, whole or damaged. One that begins
// with a good fragment hasn't, whatever a power cut has left where the second mark would be.
pub fn is_marked(first: [u8]) -> Bool {
  claim every disk: List<u8> {
    if first == disk.first_items(header_size) { result == format.has_checkpoint(disk) }
  }

  has_mark = first.starts_with(mark) or first.slice(second_mark_at, count_at) == mark[..]
  has_mark and not fragments.begins_log(first)
}

// `start` is where the head ends, and the later records begin.
pub data Header { count: Size, start: Tail, summary_size: Size, body_checksum: u64 }

// Returns none if the header is damaged, or the disk is too short for its body.
pub fn parse_header(first: [u8], disk_size: Size) -> Header? {
  if first.size < header_size { return none }
  if first.load_le64(header_checksum_at) != crc.crc64(0, first[..header_checksum_at]) {
    return none
  }

  count = try Size.of(first.load_le64(count_at))
  size = try Size.of(first.load_le64(size_at))
  summary_size = try Size.of(first.load_le64(summary_size_at))
  if size > disk_size or summary_size > size - header_size { return none }

  Header {
    count,
    start: Tail { size, checksum: first.load_le64(last_checksum_at) },
    summary_size,
    body_checksum: first.load_le64(body_checksum_at),
  }
}

// Whether these bytes are a whole head, with no damage.
pub fn is_intact(bytes: [u8]) -> Bool {
  claim every disk: List<u8> {
    if format.checkpoint(disk) is some(found) and bytes == disk[..found.start.size] { result }
  }

  header = parse_header(bytes, bytes.size) else return false
  crc.crc64(0, bytes[header_size..]) == header.body_checksum
}

// Returns the summary that's in the bytes between the header and `start`, unless they're damaged.
pub fn Header.summary_in(self, take body: List<u8>) -> List<u8>? {
  if crc.crc64(0, body) != @body_checksum { return none }

  var summary = body
  summary.truncate(@summary_size)
  summary
}
