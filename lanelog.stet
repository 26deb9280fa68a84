// A write-ahead log that many threads append to, and that survives power cuts.

pub module

import tasks
import ./fragments
import ./storage { Storage }

// Recovery reads this much at a time, so a long log needs no more memory than a short one.
const read_size = 128 * fragments.block_size

pub type Error = disk_failed(Text) | canceled

Error is Shown {
  fn text(self) -> Text {
    match self {
      :disk_failed(reason) => "the log's disk failed: {reason}"
      :canceled => "the wait for the log's disk was canceled"
    }
  }
}

pub type Log { tail: fragments.Tail, pub readonly recovery: Recovery }

// What `open` found: how many records, and how many bytes after them that it cut off.
pub data Recovery { records: Size, dropped_bytes: Size }

// Recovers the log that's on the disk, which may be empty. It calls `replay` with each record in
// order, stops at the first bad or unfinished one, and truncates the disk there.
//
// If this fails, no record has been lost, but `replay` may have seen only the first few.
pub fn open<E>(replay: fn([u8]) fails E) -> Log fails Error | E uses storage.Storage, tasks {
  // A program that stopped without a power cut may have left records that were never flushed.
  // Those mustn't be replayed now and then be lost.
  flush()

  size = disk_size()
  var reader = fragments.Reader.new()
  for at in 0..size by read_size {
    blocks = read(at, min(read_size, size - at))
    if not reader.read(blocks, replay) { break }
  }

  // Unless the truncation is flushed first, the next cut could mix the old tail with new records.
  if reader.tail.size < size {
    truncate(reader.tail.size)
    flush()
  }

  recovery = Recovery { records: reader.records, dropped_bytes: size - reader.tail.size }
  Log { tail: reader.tail, recovery }
}

// These turn each of Storage's answers, other than success, into a failure.

fn disk_size() -> Size fails Error {
  match Storage.size() {
    :ok(size) => size
    :failed(reason) => fail :disk_failed(reason)
    :timed_out | :canceled | :malformed => fail unanswered()
  }
}

fn read(at: Size, count: Size) -> List<u8> fails Error {
  match Storage.read(at, count) {
    :ok(bytes) if bytes.size == count => bytes
    // A short read would look like a torn tail, and good records would be truncated.
    :ok(_) => fail :disk_failed("a read returned the wrong number of bytes")
    :failed(reason) => fail :disk_failed(reason)
    :timed_out | :canceled | :malformed => fail unanswered()
  }
}

fn truncate(size: Size) fails Error {
  match Storage.truncate(size) {
    :done => {}
    :failed(reason) => fail :disk_failed(reason)
    :timed_out | :canceled | :malformed => fail unanswered()
  }
}

fn flush() fails Error {
  match Storage.flush() {
    :done => {}
    :failed(reason) => fail :disk_failed(reason)
    :timed_out | :canceled | :malformed => fail unanswered()
  }
}

fn unanswered() -> Error {
  if tasks.is_canceled() { :canceled } else { :disk_failed("no answer") }
}
