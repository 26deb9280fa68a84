// Goes through the records in the log's file, one read at a time. replaying.stet does that to hand
// them to the program, and replacing.stet to check what it copies.

part of lanelog

// A walk reads this much at a time, so a long log needs no more memory than a short one.
const read_size = 128 * fragments.block_size

// It starts at `start`, and is over at `end`, or once it has met something bad.
type Walk {
  start: Tail,
  end: Size,
  reader: fragments.Reader,
  // Where the bytes end that it has read and found good.
  at: Size,
  has_met_bad_bytes: Bool = false,
}
  claim @start.size <= @at <= @end

fn Walk.new(start: Tail, end: Size) -> Walk {
  require start.size <= end

  Walk { start, end, reader: fragments.Reader.new(start), at: start.size }
}

fn Walk.is_over(self) -> Bool { @has_met_bad_bytes or @at == @end }

// A reader's bytes have to run to the end of a block, or else to `end`.
fn Walk.next_size(self) -> Size { min(read_size - @at % fragments.block_size, @end - @at) }

// Calls `visit` with each record that ends in the next bytes. Returns false if any of them is bad.
fn Walk.pass<E>(edit self, blocks: [u8], visit: fn([u8]) fails E) -> Bool fails E {
  require not @is_over() and blocks.size == @next_size()
  proved require @is_in_step()

  claim if succeeds { @is_in_step() }
  claim every disk: List<u8> {
    if succeeds and (old self).is_on(disk) and appears_at(disk, blocks, old @at) { @is_on(disk) }
  }

  prove every disk: List<u8> {
    if @is_on(disk) and appears_at(disk, blocks, @at) {
      next = @reader.scan().over(blocks)
      rest = disk[@at + blocks.size..@end]
      found_between(disk, @start, @end)
        == if next.at == @at + blocks.size { next.over(rest).found } else { next.found }
    }
  } by {
    if @is_on(disk) and appears_at(disk, blocks, @at) {
      reads_in_parts(@reader.scan(), blocks, disk[@at + blocks.size..@end])
    }
  }

  is_good = @reader.read(blocks, visit)
  if is_good { @at += blocks.size } else { @has_met_bad_bytes = true }
  is_good
}

spec fn found_between(disk: [u8], start: Tail, end: Size) -> format.Found {
  start.as_start().scan().over(disk[start.size..end]).found
}

// Whether its reader is where the walk is, which it needn't be once a `visit` has failed.
spec fn Walk.is_in_step(self) -> Bool {
  @start.size <= @reader.tail.size <= @end
    and if not @has_met_bad_bytes { @reader.scan().at == @at and @reader.tail.size <= @at }
}

// Whether it will have found just what the format does, if the rest of its bytes come from this
// disk.
spec fn Walk.is_on(self, disk: [u8]) -> Bool {
  scan = @reader.scan()
  @end <= disk.size
    and found_between(disk, @start, @end)
      == if @has_met_bad_bytes { scan.found } else { scan.over(disk[@at..@end]).found }
}

// What a walk's loop keeps true, for any disk that could have answered the reads so far.
spec fn Walk.follows_reads(self) -> Bool {
  @is_in_step() and every disk: List<u8> {
    if @end <= disk.size and reads_came_from(disk) { @is_on(disk) }
  }
}
