import ./plain { RecordSizes, image_of, records_of }

fn written(records: [List<u8>]) -> List<u8> {
  var bytes = List<u8>(), tail = Tail {}
  for record in records { write(edit bytes, edit tail, record) }
  expect tail.size == bytes.size
  bytes
}

test "a small record is a checksum, a size, a kind and its bytes" {
  bytes = written([[7, 3]])
  expect bytes[8..] == [2, 0, 2, 7, 3]
  expect bytes.le64(0) == crc.crc64(0, [2, 0, 2, 7, 3])
}

test "a large record has a fragment in each block" {
  bytes = written(records_of([1100]))
  expect bytes.size == 1100 + 3 * 11
  expect bytes.le16(8) == 501 and bytes[10] == 1
  expect bytes.le16(512 + 8) == 501 and bytes[512 + 10] == 1
  expect bytes.le16(1024 + 8) == 98 and bytes[1024 + 10] == 2
}

test "the end of a block is padded if only a header would fit" {
  bytes = written(records_of([490, 1]))
  expect bytes[501..512].all(byte => byte == 0)
  expect bytes.size == 512 + 12
}

test "writing agrees with the plain version" (sizes: RecordSizes) {
  records = records_of(sizes)
  expect written(records) == image_of(records).bytes
}

test "writing agrees with the plain version around the end of a block" {
  for first in 485..=505 {
    for second in [0, 1, 2, 500, 501, 502] {
      records = records_of([first, second, 3])
      expect written(records) == image_of(records).bytes
    }
  }
}
