// Puts a new file in place of the log's, for a recovery or a checkpoint.
//
// The new file starts as a spare, which is filled, flushed and then renamed over the old one. So a
// power cut leaves one or the other, and each is whole.

part of lanelog

// The disk wouldn't take the spare file, perhaps only because it's full.
type SpareFailed { reason: Text }

spec fn spare_bytes() -> [u8] { Storage.write_spare.calls.flat_map(call => call.args.bytes) }

// Leaves the log in a new file, which has this head and then the old one's records from `start` up
// to `end`. If this fails with SpareFailed, the old file is still the log's.
fn replace_file(new_head: [u8], start: Tail, end: Tail) fails Error | SpareFailed {
  require start.size <= end.size

  // The new file is written in order, and has just those bytes.
  claim before Storage.create_spare { not Storage.write_spare called }
  claim before Storage.write_spare(at, _) {
    Storage.create_spare returned :done and at == spare_bytes().size
  }

  claim before Storage.promote_spare {
    every disk: List<u8> {
      if end.size <= disk.size and reads_came_from(disk) {
        spare_bytes() == new_head + disk[start.size..end.size]
      }
    }
  }

  claim if succeeds { spare_bytes().size == new_head.size + end.size - start.size }

  // It's flushed before it takes the old one's place, and that's flushed before this returns.
  claim before Storage.write_spare { not Storage.flush_spare called }
  claim before Storage.promote_spare { Storage.flush_spare returned :done and disk_has_worked() }
  claim before Storage.flush_folder { Storage.promote_spare returned :done }
  claim if succeeds { Storage.flush_folder returned :done }

  // The old file is only read.
  claim Storage.write never called and Storage.truncate never called
  claim if fails SpareFailed { .. } { Storage.promote_spare never called }

  fill_spare(new_head, start, end)
  promote_spare()
  flush_folder()
}

// Makes a flushed spare file of this head, and the records from `start` up to `end`.
fn fill_spare(new_head: [u8], start: Tail, end: Tail) fails Error | SpareFailed {
  require start.size <= end.size

  // It only fails if a call of the disk does, or those records are damaged.
  claim every disk: List<u8> {
    if fails and end.size <= disk.size and reads_came_from(disk) {
      found = found_between(disk, start, end.size)
      not disk_has_worked() or found.size != end.size or found.checksum != end.checksum
    }
  }

  create_spare()
  write_spare(0, new_head)

  // The old file is about to go, so this checks the very bytes that it copies.
  var walk = Walk.new(start, end.size)
  while not walk.is_over() {
    invariant walk.start == start and walk.end == end.size and walk.follows_reads()
    invariant spare_bytes().size == new_head.size + walk.at - start.size
    invariant every disk: List<u8> {
      if end.size <= disk.size and reads_came_from(disk) {
        spare_bytes() == new_head + disk[start.size..walk.at]
      }
    }

    invariant not walk.has_met_bad_bytes

    at = walk.at
    blocks = read(at, walk.next_size())
    if not walk.pass(blocks, _ => {}) { break }
    write_spare(new_head.size + at - start.size, blocks)
  }

  if walk.reader.tail != end { fail Error.disk_failed(damaged_record) }
  flush_spare()
}
