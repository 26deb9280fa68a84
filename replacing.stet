// Puts a new file in place of the log's, for a recovery or a checkpoint.

part of lanelog

// The disk wouldn't take the spare file, perhaps only because it's full.
type SpareFailed { reason: Text }

spec fn spare_bytes() -> [u8] { Storage.write_spare.calls.flat_map(call => call.args.bytes) }

// Makes a flushed spare file of this head, and the records from `start` up to `end`.
fn fill_spare(new_head: [u8], start: Tail, end: Tail) fails Error | SpareFailed {
  require start.size <= end.size

  // It only fails if a call of the disk does, or those records are damaged.
  claim every disk: List<u8> {
    if fails and end.size <= disk.size and reads_came_from(disk) {
      found = found_between(disk, start, end)
      not disk_has_worked() or found.size != end.size or found.checksum != end.checksum
    }
  }

  create_spare()
  write_spare(0, new_head)

  // The old file is about to go, so this checks the very bytes that it copies.
  var reader = fragments.Reader.new(start), at = start.size
  while at < end.size {
    invariant reader.scan().at == at and start.size <= at <= end.size and reader.tail.size <= at
    invariant spare_bytes().size == new_head.size + at - start.size
    invariant every disk: List<u8> {
      if end.size <= disk.size and reads_came_from(disk) {
        spare_bytes() == new_head + disk[start.size..at]
          and reader.scan().over(disk[at..end.size]).found == found_between(disk, start, end)
      }
    }

    blocks = read_blocks(at, end.size)
    prove every disk: List<u8> {
      if end.size <= disk.size and reads_came_from(disk) {
        next = reader.scan().over(blocks)
        rest = disk[at + blocks.size..end.size]
        found_between(disk, start, end)
          == if next.at == at + blocks.size { next.over(rest).found } else { next.found }
      }
    } by {
      if end.size <= disk.size and reads_came_from(disk) {
        reads_in_parts(reader.scan(), blocks, disk[at + blocks.size..end.size])
      }
    }

    if not reader.read(blocks, _ => {}) { break }
    write_spare(new_head.size + at - start.size, blocks)
    at += blocks.size
  }

  if reader.tail != end { fail Error.disk_failed(damaged_record) }
  flush_spare()
}
