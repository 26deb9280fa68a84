// What each method of the queue leaves and returns. A claim can't make a call that
// edits its argument, so the claims on Log's methods call these.

part of lanelog

spec fn after_add(queue: CommitQueue, record: [u8]) -> (CommitQueue, Size) {
  var next = queue
  number = next.add(record)
  (next, number)
}

spec fn after_end_gathering(queue: CommitQueue, number: Size) -> CommitQueue {
  var next = queue
  next.end_gathering(number)
  next
}

spec fn after_next_step(queue: CommitQueue, number: Size) -> (CommitQueue, Step?) {
  var next = queue
  step = next.next_step(number)
  (next, step)
}

spec fn after_take_batch(queue: CommitQueue) -> (CommitQueue, Batch) {
  var next = queue
  batch = next.take_batch()
  (next, batch)
}

spec fn after_finish_batch(queue: CommitQueue, checksum: u64) -> CommitQueue {
  var next = queue
  next.finish_batch(checksum)
  next
}

spec fn after_pause(queue: CommitQueue) -> CommitQueue {
  var next = queue
  next.pause()
  next
}

spec fn after_unpause(queue: CommitQueue) -> CommitQueue {
  var next = queue
  next.unpause()
  next
}

spec fn after_resume(queue: CommitQueue, size: Size) -> (CommitQueue, Bool) {
  var next = queue
  has_batch = next.resume(size)
  (next, has_batch)
}

spec fn after_stop(queue: CommitQueue, reason: Str) -> CommitQueue {
  var next = queue
  next.stop(reason)
  next
}

spec fn after_stop_after_batch(queue: CommitQueue, reason: Str) -> CommitQueue {
  var next = queue
  next.stop_after_batch(reason)
  next
}
