import ./plain { Image, RecordSize, RecordSizes, image_of, records_of }

// Writes the records as one batch, after `tail`.
fn written(records: [List<u8>], tail: Tail = Tail {}) -> List<u8> {
  var bytes = List<u8>()
  for record in records { lay_out(edit bytes, tail.size + bytes.size, record) }
  seal(bytes, tail.size, tail.checksum).bytes
}

test "a small record is a checksum, a size, a kind and its bytes" {
  bytes = written([[7, 3]])
  expect bytes[8..] == [2, 0, 2, 7, 3]
  expect bytes.le64(0) == crc.crc64(0, [2, 0, 2, 7, 3])
}

test "a large record has a fragment in each block" {
  bytes = written(records_of([1100]))
  expect bytes.size == 1100 + 3 * 11
  expect bytes.le16(8) == 501 and bytes[10] == 1
  expect bytes.le16(512 + 8) == 501 and bytes[512 + 10] == 1
  expect bytes.le16(1024 + 8) == 98 and bytes[1024 + 10] == 2
}

test "the end of a block is padded if only a header would fit" {
  bytes = written(records_of([490, 1]))
  expect bytes[501..512].all(byte => byte == 0)
  expect bytes.size == 512 + 12
}

test "writing agrees with the plain version" (sizes: RecordSizes) {
  records = records_of(sizes)
  expect written(records) == image_of(records).bytes
}

test "it makes no difference where one batch ends and the next begins" (sizes: RecordSizes) {
  records = records_of(sizes)
  for split in 0..=records.size {
    var laid_out = List<u8>()
    for record in records[..split] { lay_out(edit laid_out, laid_out.size, record) }
    first = seal(laid_out, 0, 0)
    second = written(records[split..], Tail { size: first.bytes.size, checksum: first.checksum })
    expect first.bytes + second == image_of(records).bytes
  }
}

test "writing agrees with the plain version around the end of a block" {
  for first in 485..=505 {
    for second in [0, 1, 2, 500, 501, 502] {
      records = records_of([first, second, 3])
      expect written(records) == image_of(records).bytes
    }
  }
}

fn read_all(bytes: [u8]) -> (List<List<u8>>, Tail) {
  var reader = Reader.new(), records = List<List<u8>>()
  _ = reader.read(bytes, record => records.push(record))
  expect reader.records == records.size
  (records, reader.tail)
}

// Expects that reading `found` gives just the records that come before its first difference from
// the log that was written, and a tail from which the rest can be written again.
fn expect_intact_part(records: [List<u8>], image: Image, found: [u8]) {
  count = image.intact_count(found)
  (recovered, tail) = read_all(found)
  expect recovered == records[..count]
  expect tail.size == image.size_with(count)

  expect concat([found[..tail.size], written(records[count..], tail)]) == image.bytes
}

// These have padding, an empty record, one of three fragments and one that just fills a block.
const sample_sizes: List<RecordSize> = [5, 478, 0, 1100, 381, 9]

test "reading undoes writing" (sizes: RecordSizes) {
  records = records_of(sizes)
  expect read_all(written(records)).0 == records
}

test "a record is read back wherever in a block it starts" {
  for first in 0..=501 {
    records = records_of([first, 600, 0, 1])
    expect read_all(written(records)).0 == records
  }
}

test "a reader can start after any record, and at the same place in any other block" {
  for first in 0..=501 {
    records = records_of([first, 600, 0, 1])
    (_, start) = read_all(written(records[..1]))
    rest = copy written(records)[start.size..]
    for size in [start.size, start.size + 3 * block_size] {
      var reader = Reader.new(Tail { ..start, size }), found = List<List<u8>>()
      expect reader.read(rest, record => found.push(record))
      expect found == records[1..] and reader.tail.size == size + rest.size
    }
  }
}

test "a log that's cut short at any byte gives its whole records" {
  records = records_of(sample_sizes)
  image = image_of(records)
  expect image.ends == [16, 505, 523, 1656, 2048, 2068]
  for size in 0..=image.bytes.size { expect_intact_part(records, image, image.bytes[..size]) }
}

test "a change to any one byte ends the log before that record" {
  records = records_of(sample_sizes)
  image = image_of(records)
  for at in 0..image.bytes.size {
    var found = copy image.bytes
    found[at] ^= u8(1) << (at % 8)
    expect_intact_part(records, image, found)
  }
}

test "a block that's missing, repeated, swapped or blank ends the log" {
  // The middle fragments look alike, and each would be valid if it were checked by itself.
  records = records_of([501, 1200, 1200, 501])
  image = image_of(records)
  blocks = image.bytes.chunks(block_size).map(block => copy block)
  for i in 0..blocks.size - 1 {
    var missing = copy blocks, repeated = copy blocks, swapped = copy blocks
    var zeros = copy blocks, ones = copy blocks
    _ = missing.remove(i)
    repeated.insert(i, blocks[i])
    swapped.swap(i, i + 1)
    zeros[i].fill(0)
    ones[i].fill(255)
    for found in [missing, repeated, swapped, zeros, ones] {
      expect_intact_part(records, image, found.flatten())
    }
  }
}

test "a record that holds a log isn't read as more records" {
  inner = written(records_of([4, 4, 4]))
  records: List<List<u8>> = [[1], inner]
  image = image_of(records)

  // Losing the outer record's header leaves the inner log just where a fragment should be.
  expect_intact_part(records, image, concat([image.bytes[..12], inner]))
}

test "bytes that were never a log hold no records" (bytes: List<u8>) {
  expect read_all(bytes) == ([], Tail {})
}
