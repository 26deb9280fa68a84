// Damages a log while it's open.

import ../../storage { Storage }

// Flips a bit of the log's file, this many bytes from its end.
pub fn rot(from_end: Size) {
  :ok(size) = Storage.size() else panic("the disk works")
  :ok(end) = Storage.read(size - from_end, from_end) else panic("the disk works")
  expect Storage.truncate(size - from_end) is :done
  expect Storage.write(size - from_end, concat([[end[0] ^ 1], end[1..]])) is :done
}
