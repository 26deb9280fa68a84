// The log's format on disk.
//
// A log is a series of blocks of 512 bytes, of which the last may be short. A record is split into
// one or more fragments, so that no fragment crosses from one block into the next:
//
//   8 bytes   the checksum
//   2 bytes   the size of the payload
//   1 byte    1 if the record goes on in the next block, or 2 if it ends here
//   the rest  the payload
//
// Numbers are little-endian. If a block has no room left for a header and a byte, the next record
// begins by filling it with zeros.
//
// The checksum is the CRC-64 of this fragment and every one before it, leaving out their checksums.
// So a fragment is only valid straight after the fragments that it was written after, and one
// that's lost, repeated or out of place is caught just as a garbled one is.

import crc

pub const block_size = 512

const checksum_size = 8
const size_offset = 8
const kind_offset = 10
const header_size = 11

// Neither is 0 or 255, which is what blank space on a disk tends to hold.
const continues_record: u8 = 1
const ends_record: u8 = 2

// Where a log ends, which is all that's needed to add to it. The default is an empty log's.
pub data Tail { size: Size = 0, checksum: u64 = 0 }

// Adds to `out` the bytes that put a record after `tail`, and moves `tail` past them.
pub fn write(edit out: List<u8>, edit tail: Tail, record: [u8]) {
  var room = block_size - tail.size % block_size
  if room <= header_size {
    out.grow_by(room, 0)
    tail.size += room
    room = block_size
  }

  var rest = record
  while rest.size > room - header_size {
    write_fragment(edit out, edit tail, continues_record, rest[..room - header_size])
    rest = rest[room - header_size..]
    room = block_size
  }

  write_fragment(edit out, edit tail, ends_record, rest)
}

fn write_fragment(edit out: List<u8>, edit tail: Tail, kind: u8, payload: [u8]) {
  require payload.size <= block_size - header_size

  start = out.size
  var header = [u8(0); header_size]
  header.store_le16(size_offset, u16(payload.size))
  header[kind_offset] = kind
  out.extend(header)
  out.extend(payload)

  tail.checksum = crc.crc64(tail.checksum, out[start + checksum_size..])
  tail.size += header_size + payload.size
  out.store_le64(start, tail.checksum)
}
