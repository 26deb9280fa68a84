// Stops the log.

part of lanelog

const abandoned = "a flush was abandoned"

internal fn Log.stop(edit self, reason: Str) uses tasks {
  claim identical(@queue, after_stop(old @queue, reason))
  claim Waits.wake_lanes(@waits) called

  @queue.stop(reason)
  @waits.wake_lanes()
}

// Stops the log, unless this record's batch has finished. The next leader may be writing then.
internal fn Log.abandon_batch(edit self, number: Size) uses tasks {
  claim identical(
    @queue,
    if number < @queue.safe { old @queue } else { after_stop(old @queue, abandoned) },
  )
  claim Waits.wake_lanes(@waits) called

  if number >= @queue.safe { @queue.stop(abandoned) }
  @waits.wake_lanes()
}

// Stops the log now, or if it has a leader, as soon as that has finished its batch.
internal fn Log.begin_stopping(edit self, reason: Str) uses tasks {
  claim @reason_to_stop is not none
  claim if old @queue.phase is :led {
    identical(@queue, old @queue)
  } else {
    identical(@queue, after_stop(old @queue, reason)) and Waits.wake_lanes(@waits) called
  }

  if @reason_to_stop is none { @reason_to_stop = reason }
  if @queue.phase is :led { return }
  @queue.stop(reason)
  @waits.wake_lanes()
}

// Has the log stop if the disk has failed, and returns the error to fail with. A caller that's told
// so may open the log again at once, so it's only told once any leader is done with the disk.
fn stop_if_disk_failed(error: Error, waits: Waits) -> Error {
  claim if result is :disk_failed(_) {
    Wal.begin_stopping called
      and after Wal.begin_stopping(_) returned _ { last Wal.has_leader returned false }
  }

  :disk_failed(reason) = error else return error
  Wal.begin_stopping(reason)
  if wait_for_leader(waits) { error } else { :canceled }
}

// Waits for any batch that's under way. Returns false if it's canceled.
fn wait_for_leader(waits: Waits) -> Bool {
  waits.batch_ended.wait_until(forever, () => not Wal.has_leader())
}

internal fn Log.has_leader(self) -> Bool { @queue.phase is :led }
