// What the log needs from a disk. simulated_disk.stet has one, and a program may provide its own.

pub module

// One file's worth of bytes. Reads and `size` see every write and truncation at once, but a power
// cut may lose or garble any of those until a flush has finished. The log makes one call at a time,
// from any of its callers' threads. A failure holds its reason.
pub port Storage {
  size() within forever -> ok(Size) | failed(Text)

  // Returns exactly `count` bytes. The log never reads past the end.
  read(at: Size, count: Size) within forever -> ok(List<u8>) | failed(Text)

  // The log only ever writes at the end, as `size` has just given it. If anything else could write
  // in between, refuse any other `at`.
  write(at: Size, bytes: [u8]) keeps within forever -> done | failed(Text)

  truncate(size: Size) keeps within forever -> done | failed(Text)

  // `:done` promises that every change made before the call will survive a power cut, including any
  // that an earlier flush failed to save.
  flush() keeps within forever -> done | failed(Text)
}
