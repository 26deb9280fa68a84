// Hands what's in the log's file to the program, for a recovery, a checkpoint or a reading.

part of lanelog

// A summary of the first `count` records, and where the later ones start.
type Checkpoint { summary: List<u8>, count: Size, start: Tail }

spec fn Checkpoint.is_on(self, disk: [u8]) -> Bool {
  format.checkpoint(disk)
    == format.Checkpoint { summary: @summary, count: @count, start: @start.as_start() }
}

// Returns the checkpoint of the log that's in the disk's first `size` bytes, if it has one.
fn read_checkpoint(size: Size) -> Checkpoint? fails Error | CheckpointError {
  claim every disk: List<u8> {
    if disk.size == size and disk_holds(disk) {
      if succeeds {
        if result is some(found) { found.is_on(disk) } else { not format.has_checkpoint(disk) }
      } else {
        format.is_damaged(disk) or not disk_has_worked()
      }
    }
  }

  claim if succeeds and result is some(found) { found.start.size <= size }
  claim if succeeds { disk_has_worked() }
  claim before Storage.read(at, count) { at + count <= size }

  first = read(0, min(head.header_size, size))
  if not head.is_marked(first) { return none }

  header = head.parse_header(first, size) else fail CheckpointError.damaged_summary
  body = read(head.header_size, header.start.size - head.header_size)
  summary = header.summary_in(body) else fail CheckpointError.damaged_summary
  Checkpoint { summary, count: header.count, start: header.start }
}

// A claim can't see the calls of a closure, so every call of `restore` has to go through here.
fn hand_over_summary<State, E>(
  edit state: State,
  restore: fn(edit State, [u8], Size) fails E,
  found: Checkpoint,
) fails E {
  restore(edit state, found.summary, found.count)
}

// How many records the summary stood for, where the later ones start, and what was found there.
type Replayed { summarized: Size, start: Tail, reader: fragments.Reader }

// One of `replay_file`'s own reads failed. The program's closures may fail with an Error too.
type ReadFailed { error: Error }

// Hands over any checkpoint, and then each record after it, up to `end` or the first that's bad or
// unfinished. With `heeds_cancel`, it makes no more reads once its caller has given up.
fn replay_file<State, E>(
  edit state: State,
  restore: fn(edit State, [u8], Size) fails E,
  replay: fn(edit State, [u8]) fails E,
  take checkpoint: Checkpoint?,
  end: Size,
  heeds_cancel: Bool,
) -> Replayed fails ReadFailed | E {
  var summarized: Size = 0, start = Tail {}
  if take checkpoint is some(found) {
    hand_over_summary(edit state, restore, found)
    summarized = found.count
    start = found.start
  }

  var walk = Walk.new(start, end)
  while not walk.is_over() {
    invariant walk.start == start and walk.end == end and walk.follows_reads()

    if heeds_cancel and is_caller_canceled() { fail ReadFailed { error: :canceled } }
    blocks = read(walk.at, walk.next_size()) catch error { fail ReadFailed { error } }
    _ = walk.pass(blocks, record => replay(edit state, record))
  }

  Replayed { summarized, start, reader: take walk.reader }
}
