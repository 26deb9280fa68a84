// The log's format on disk.
//
// A log is a series of blocks of 512 bytes, of which the last may be short. A record is split into
// one or more fragments, so that no fragment crosses from one block into the next:
//
//   8 bytes   the checksum
//   2 bytes   the size of the payload
//   1 byte    1 if the record goes on in the next block, or 2 if it ends here
//   the rest  the payload
//
// Numbers are little-endian. If a block has no room left for a header and a byte, the next record
// begins by filling it with zeros.
//
// The checksum is the CRC-64 of this fragment and every one before it, leaving out their checksums.
// So a fragment is only valid straight after the fragments that it was written after, and one
// that's lost, repeated or out of place is caught just as a garbled one is.

import crc
import ./format
import ./proofs/scanning { reads_in_parts, reads_padding }
import ./proofs/sealing { blank_record, sealed }

pub const block_size = 512

const checksum_size = 8
const size_offset = 8
const kind_offset = 10
const header_size = 11

// Neither is 0 or 255, which is what blank space on a disk tends to hold.
const continues_record: u8 = 1
const ends_record: u8 = 2

// Where a log ends, which is all that's needed to add to it. The default is an empty log's.
pub data Tail { size: Size = 0, checksum: u64 = 0 }

internal spec fn Tail.as_start(self) -> format.Start {
  format.Start { size: @size, checksum: @checksum }
}

// Writing takes two steps, so that only the quick one has to hold the log's lock.

// Adds to `out` the fragments of a record, for a log that has this many bytes before it. Their
// checksums are left blank, for `seal` to fill in.
pub fn lay_out(edit out: List<u8>, log_size: Size, record: [u8]) {
  claim out == old out + blank_record(log_size, record)

  var room = block_size - log_size % block_size
  if room <= header_size {
    out.grow_by(room, 0)
    room = block_size
  }

  var rest = record
  spec var size: Int = log_size
  spec var done = old out
  while rest.size > room - header_size {
    invariant room - header_size == format.capacity(size) and size >= 0
    invariant out == done + repeated_byte(0, format.padding(size))
    invariant done + blank_record(size, rest) == old out + blank_record(log_size, record)

    spec done += format.fragment(size, 0, rest)
    spec size += format.fragment(size, 0, rest).size
    add_fragment(edit out, continues_record, rest[..room - header_size])
    rest = rest[room - header_size..]
    room = block_size
  }

  add_fragment(edit out, ends_record, rest)
}

fn add_fragment(edit out: List<u8>, kind: u8, payload: [u8]) {
  require payload.size <= block_size - header_size

  claim out
    == old out
      + u64(0).le_bytes()
      + [u8(payload.size % 256), u8(payload.size / 256), kind]
      + payload

  var header = [u8(0); header_size]
  header.store_le16(size_offset, u16(payload.size))
  header[kind_offset] = kind
  out.extend(header)
  out.extend(payload)
}

// Bytes that are ready for the disk, and the checksum of their last fragment.
pub data Sealed { bytes: List<u8>, checksum: u64 }

// Fills in the checksums of records that were laid out for a log of this size, whose last checksum
// is `previous`.
pub fn seal(take laid_out: List<u8>, log_size: Size, previous: u64) -> Sealed {
  spec whole = sealed(log_size, previous, old laid_out)
  claim result.bytes.size == laid_out.size
  claim result.bytes == whole.bytes and result.checksum == whole.checksum

  var bytes = laid_out, checksum = previous, at = 0
  while at < bytes.size {
    invariant whole == sealed(log_size + at, checksum, bytes[at..]).after(bytes[..at])

    room = block_size - (log_size + at) % block_size
    if room <= header_size { at += room }

    end = at + header_size + Int(bytes.load_le16(at + size_offset))
    checksum = crc.crc64(checksum, bytes[at + checksum_size..end])
    bytes.store_le64(at, checksum)
    at = end
  }

  Sealed { bytes, checksum }
}

// Reads a log's records, a block at a time.
pub type Reader {
  // The end of the last whole record, and how many records it has read up to there.
  pub readonly tail: Tail,
  pub readonly records: Size = 0,
  // The end of the last good fragment, and the payloads that lie between `tail` and there.
  position: Tail,
  unfinished: List<u8> = [],
  // Every record that has been handed to a `visit`.
  pub readonly visited: ProofOnly<List<List<u8>>> = proof_only([]),
}
  claim @visited.size == @records

// How far it has got, in the terms of format.stet.
pub spec fn Reader.scan(self) -> format.Scan {
  format.Scan {
    found: format.Found { records: @visited, size: @tail.size, checksum: @tail.checksum },
    at: @position.size,
    checksum: @position.checksum,
    unfinished: @unfinished,
  }
}

// Whether it has found just what the format does in these bytes, which came after `start`, and has
// said truly whether they were all good.
spec fn Reader.has_read(self, start: format.Scan, bytes: [u8], is_good: Bool) -> Bool {
  end = start.over(bytes)
  is_good == (end.at == start.at + bytes.size)
    and @scan().found == end.found
    and if is_good { @scan() == end }
}

// Returns a reader for the records that come after `start`, which may be in the middle of a block.
pub fn Reader.new(start: Tail = Tail {}) -> Reader {
  claim result.scan() == start.as_start().scan()

  Reader { tail: start, position: start }
}

// How many bytes of its block come after those that have been read.
fn Reader.room(self) -> Int { block_size - @position.size % block_size }

// Calls `visit` with each record that ends in these bytes. They have to be the log's next, and run
// to the end of a block or of the log. Returns false if it met something bad, which ends the log.
pub fn Reader.read<E>(edit self, blocks: [u8], visit: fn([u8]) fails E) -> Bool fails E {
  spec start = (old self).scan()
  claim if succeeds { @has_read(start, blocks, result) }

  var at = 0
  while at < blocks.size {
    invariant 0 <= at <= blocks.size and @has_read(start, blocks[..at], true)

    block = blocks[at..min(at + @room(), blocks.size)]
    proof reads_in_parts(start, blocks[..at], block)
    proof reads_in_parts(start, blocks[..at + block.size], blocks[at + block.size..])
    if not @read_block(block, visit) { return false }
    at += block.size
  }

  true
}

fn Reader.read_block<E>(edit self, block: [u8], visit: fn([u8]) fails E) -> Bool fails E {
  require block.size <= @room()

  spec start = (old self).scan()
  claim if succeeds { @has_read(start, block, result) }

  room = @room()
  var at = 0
  while at < block.size {
    invariant 0 <= at <= block.size and @position.size == start.at + at
    invariant @scan().over(block[at..]) == start.over(block)

    rest = block[at..]
    if room - at <= header_size {
      proof reads_padding(@scan(), rest)
      @position.size += rest.size
      return rest.all(byte => byte == 0)
    }

    fragment = parse_fragment(rest, @position.checksum) else return false
    at += header_size + fragment.payload.size
    @position.size += header_size + fragment.payload.size
    @position.checksum = fragment.checksum

    if not fragment.is_last {
      @unfinished.extend(fragment.payload)
      continue
    }

    // Most records have one fragment, and those needn't be copied.
    if @unfinished.is_empty() {
      hand_over(fragment.payload, visit, edit @visited)
    } else {
      @unfinished.extend(fragment.payload)
      hand_over(@unfinished, visit, edit @visited)
      @unfinished.clear()
    }

    @tail = @position
    @records += 1
  }

  true
}

// A claim can't see the calls of a closure, so every call of `visit` has to go through here.
fn hand_over<E>(record: [u8], visit: fn([u8]) fails E, edit visited: ProofOnly<List<List<u8>>>)
    fails E {
  visit(record)
  visited = proof_only(visited + [record])
}

// Whether these bytes begin with a good first fragment.
pub fn begins_log(bytes: [u8]) -> Bool {
  claim result == (format.Scan {}.step(bytes) is not none)

  parse_fragment(bytes.first_items(block_size), 0) is not none
}

type Fragment { checksum: u64, is_last: Bool, payload: [u8] }

// Returns the fragment that the bytes start with, unless it's cut short, it's damaged or it wasn't
// written after the fragment whose checksum is `previous`.
fn parse_fragment(bytes: [u8], previous: u64) -> Fragment? {
  claim never panics

  // What it returns is all there, and is what the stored checksum vouches for.
  claim if result is some(found) {
    end = header_size + found.payload.size
    end <= bytes.size
      and found.payload == bytes[header_size..end]
      and bytes.le16(size_offset) == u16.of(found.payload.size)
      and found.is_last == (bytes[kind_offset] == ends_record)
      and bytes.le64(0) == found.checksum
      and found.checksum == crc.crc64(previous, bytes[checksum_size..end])
  }

  if bytes.size < header_size { return none }
  end = header_size + Int(bytes.load_le16(size_offset))
  kind = bytes[kind_offset]
  if end > bytes.size or (kind != continues_record and kind != ends_record) { return none }

  checksum = bytes.load_le64(0)
  if checksum != crc.crc64(previous, bytes[checksum_size..end]) { return none }
  Fragment { checksum, is_last: kind == ends_record, payload: bytes[header_size..end] }
}
