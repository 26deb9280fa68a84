import ./plain { image_of }

// Takes a batch, and does what a leader does before it writes. Returns where the bytes go.
fn CommitQueue.take_sealed(edit self) -> (Size, fragments.Sealed) {
  batch = @take_batch()
  (batch.at, batch.seal())
}

test "records that arrive during a flush share the next one" {
  image = image_of([[1], [2], [3]])
  var queue = CommitQueue.new(0, Tail {})
  expect queue.add([1]) == 0
  expect queue.next_step(0) == :lead
  (first_at, first) = queue.take_sealed()
  expect first_at == 0 and first.bytes == image.bytes[..12]

  expect queue.add([2]) == 1 and queue.add([3]) == 2
  expect queue.next_step(1) is none and queue.next_step(2) is none
  queue.finish_batch(first.checksum)
  expect queue.next_step(0) == :acknowledge

  // Three callers were waiting, so the first gets a moment to come back.
  expect queue.next_step(2) == :keep_time and queue.next_step(1) is none
  queue.end_gathering(2)
  expect queue.next_step(2) == :lead and queue.next_step(1) is none
  (second_at, second) = queue.take_sealed()
  expect second_at == 12 and second.bytes == image.bytes[12..]
  queue.finish_batch(second.checksum)
  expect queue.next_step(1) == :acknowledge and queue.next_step(2) == :acknowledge
  expect queue.flushes == 2
}

test "the caller that completes a batch leads it" {
  var queue = CommitQueue.new(0, Tail {})
  expect queue.add([0]) == 0 and queue.add([1]) == 1 and queue.next_step(0) == :lead
  _ = queue.take_batch()
  queue.finish_batch(checksum: 0)

  expect queue.add([2]) == 2 and queue.next_step(2) == :keep_time
  expect queue.add([3]) == 3 and queue.next_step(3) == :lead
  expect not queue.is_gathering(2) and queue.next_step(2) is none
  _ = queue.take_batch()
  queue.finish_batch(checksum: 0)

  // A timekeeper that wakes late doesn't cut the next batch short.
  expect queue.add([4]) == 4 and queue.next_step(4) == :keep_time
  queue.end_gathering(2)
  expect queue.next_step(2) == :acknowledge and queue.next_step(4) is none
}

test "a stop refuses what wasn't flushed, but not what was" {
  var queue = CommitQueue.new(5, Tail {})
  expect queue.add([1]) == 5 and queue.next_step(5) == :lead
  _ = queue.take_batch()
  queue.stop("first")
  queue.stop("second")
  queue.finish_batch(checksum: 0)
  expect queue.next_step(4) == :acknowledge and queue.next_step(5) == :give_up("first")
}

test "a stop that waits for a batch lets it become safe, and refuses what came after" {
  var queue = CommitQueue.new(0, Tail {})
  expect queue.add([1]) == 0 and queue.next_step(0) == :lead
  queue.stop_after_batch("first")
  queue.stop_after_batch("second")
  _ = queue.take_batch()
  expect queue.add([2]) == 1 and queue.next_step(1) is none
  queue.finish_batch(checksum: 0)
  expect queue.next_step(0) == :acknowledge and queue.next_step(1) == :give_up("first")
}

test "if the batch that a stop waits for fails, the log stops for the leader's reason" {
  var queue = CommitQueue.new(0, Tail {})
  expect queue.add([1]) == 0 and queue.next_step(0) == :lead
  queue.stop_after_batch("a bad read")
  queue.stop("a bad write")
  expect queue.next_step(0) == :give_up("a bad write")
}

test "a pause lets the leader finish, and then leads the records that waited, in their new place" {
  image = image_of([[1], [2], [3]])
  var queue = CommitQueue.new(0, Tail {})
  expect queue.add([1]) == 0 and queue.next_step(0) == :lead
  queue.pause()
  (_, first) = queue.take_sealed()
  expect queue.safe_tail() == Tail {} and queue.add([2]) == 1
  queue.finish_batch(first.checksum)
  expect queue.safe_tail() == Tail { size: 12, checksum: first.checksum }

  expect queue.next_step(0) == :acknowledge and queue.next_step(1) is none
  expect queue.add([3]) == 2 and queue.next_step(2) is none
  expect queue.resume(1024 + 12) and queue.next_step(1) is none
  (at, second) = queue.take_sealed()
  expect at == 1024 + 12 and second.bytes == image.bytes[12..]
}

test "a pause has nothing to lead if no record waited, or the log has stopped" {
  var queue = CommitQueue.new(0, Tail {})
  queue.pause()
  expect not queue.resume(512) and queue.add([1]) == 0
  queue.pause()
  queue.stop("worn out")
  expect queue.next_step(0) == :give_up("worn out") and not queue.resume(1024)
}

test "a gathering whose time ran out during a pause gets a leader as soon as that's called off" {
  var queue = CommitQueue.new(0, Tail {})
  expect queue.add([0]) == 0 and queue.add([1]) == 1 and queue.next_step(0) == :lead
  _ = queue.take_batch()
  queue.finish_batch(checksum: 0)

  expect queue.add([2]) == 2 and queue.next_step(2) == :keep_time
  queue.pause()
  queue.end_gathering(2)
  expect queue.next_step(2) is none
  queue.unpause()
  expect queue.next_step(2) == :lead
}
