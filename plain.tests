// A slow and obvious version of the format, for tests to compare the real one with. It shares no
// code with fragments.stet or head.stet, not even the checksum.

// The bytes of a log, its last checksum, and for each record, the size of the log once that record
// was in it.
pub data Image { bytes: List<u8>, checksum: u64, ends: List<Int> }

pub fn image_of(records: [List<u8>]) -> Image {
  var bytes = List<u8>(), ends = List<Int>(), checksum = u64(0)
  for record in records {
    while bytes.size % 512 > 500 { bytes.push(0) }

    var written = 0
    loop {
      size = min(record.size - written, 512 - bytes.size % 512 - 11)
      is_last = written + size == record.size
      var checked: List<u8> = [u8(size % 256), u8(size / 256), if is_last { 2 } else { 1 }]
      checked.extend(record[written..written + size])
      checksum = crc64_by_bits(checksum, checked)
      bytes.put_le64(checksum)
      bytes.extend(checked)
      written += size
      if is_last { break }
    }

    ends.push(bytes.size)
  }

  Image { bytes, checksum, ends }
}

// The bytes of a log of these records, once a checkpoint has put a summary in place of the first
// `count`.
pub fn checkpointed(records: [List<u8>], count: Size, summary: [u8]) -> List<u8> {
  whole = image_of(records)
  covered = whole.size_with(count)
  var body = copy summary
  while (4155 + body.size) % 512 != covered % 512 { body.push(0) }

  mark = concat([[0x89], "lanelog", [0xc7, 0x9e, 3]])
  var header = concat([mark, List.filled(4085, u8(0)), mark])
  header.put_le64(u64(count))
  header.put_le64(u64(4155 + body.size))
  header.put_le64(image_of(records[..count]).checksum)
  header.put_le64(u64(summary.size))
  header.put_le64(crc64_by_bits(0, body))
  header.put_le64(crc64_by_bits(0, header))
  concat([header, body, whole.bytes[covered..]])
}

fn crc64_by_bits(earlier: u64, bytes: [u8]) -> u64 {
  var register = ~earlier
  for byte in bytes {
    register ^= u64(byte)
    for _ in 0..8 {
      register = if register & 1 == 1 {
        (register >> 1) ^ 0xc96c_5795_d787_0f42
      } else {
        register >> 1
      }
    }
  }

  ~register
}

// This is the published check value of CRC-64/XZ.
expect crc64_by_bits(0, "123456789") == 0x995d_c9bb_df19_39fa

// Generated lists of bytes are too short to cross blocks, so tests generate sizes instead.
pub type RecordSize = Int where 0 <= it <= 1200
pub type RecordSizes = List<RecordSize> where it.size <= 12

// Records of these sizes, which differ from each other, and from one fragment to the next.
pub fn records_of(sizes: [RecordSize]) -> List<List<u8>> {
  List.filled_by(sizes.size, n => List.filled_by(sizes[n], i => u8((n * 37 + i) % 251)))
}

// How many records a recovery should find, if this log was written and the disk now holds `found`.
// They're the ones that end before the first byte that's missing or different.
pub fn Image.intact_count(self, found: [u8]) -> Size {
  same = @bytes.common_prefix(found).size
  @ends.count(end => end <= same)
}

// The size of the log that has just the first `count` records.
pub fn Image.size_with(self, count: Size) -> Int {
  if count == 0 { 0 } else { @ends[count - 1] }
}
