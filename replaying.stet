// Goes through the log's file, for a recovery, a checkpoint or a reading.

part of lanelog

// Recovery reads this much at a time, so a long log needs no more memory than a short one.
const read_size = 128 * fragments.block_size

// A summary of the first `count` records, and where the later ones start.
type Checkpoint { summary: List<u8>, count: Size, start: Tail }

spec fn Checkpoint.is_on(self, disk: [u8]) -> Bool {
  format.checkpoint(disk)
    == format.Checkpoint { summary: @summary, count: @count, start: @start.as_start() }
}

// Returns the checkpoint of the log that's in the disk's first `size` bytes, if it has one.
fn read_checkpoint(size: Size) -> Checkpoint? fails Error | CheckpointError {
  claim every disk: List<u8> {
    if disk.size == size and disk_holds(disk) {
      if succeeds {
        if result is some(found) { found.is_on(disk) } else { not format.has_checkpoint(disk) }
      } else {
        format.is_damaged(disk) or not disk_has_worked()
      }
    }
  }

  claim if succeeds and result is some(found) { found.start.size <= size }
  claim if succeeds { disk_has_worked() }
  claim before Storage.read(at, count) { at + count <= size }

  first = read(0, min(head.header_size, size))
  if not head.is_marked(first) { return none }

  header = head.parse_header(first, size) else fail CheckpointError.damaged_summary
  body = read(head.header_size, header.start.size - head.header_size)
  summary = header.summary_in(body) else fail CheckpointError.damaged_summary
  Checkpoint { summary, count: header.count, start: header.start }
}

// A claim can't see the calls of a closure, so every call of `restore` has to go through here.
fn hand_over_summary<State, E>(
  edit state: State,
  restore: fn(edit State, [u8], Size) fails E,
  found: Checkpoint,
) fails E {
  restore(edit state, found.summary, found.count)
}

spec fn found_between(disk: [u8], start: Tail, end: Tail) -> format.Found {
  start.as_start().scan().over(disk[start.size..end.size]).found
}

// Returns the next bytes for a Reader, which run to the end of a block, or else to `end`.
fn read_blocks(at: Size, end: Size) -> List<u8> fails Error {
  read(at, min(read_size - at % fragments.block_size, end - at))
}
