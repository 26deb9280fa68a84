// Adds records to the log. Each caller does as the queue in commit_queue.stet tells it to, so it
// may wait, keep time for a batch, or lead one.

part of lanelog

// Adds a record of any size to the log, and waits until it's safe from a power cut. Returns its
// number, which is how many records were ever logged before it. The Storage around the call has to
// be the one that the log was opened on.
//
// If this fails, the record may or may not come back. Once it has failed with `:disk_failed` it
// always will, until the log is opened again.
pub fn append(record: [u8]) -> Size fails Error uses Wal, storage.Storage, tasks {
  claim if succeeds { last Wal.add(record) returned added and added.0 == result }
  claim Wal.add.calls.size <= 1

  // It's only acknowledged if the queue says so, or if this call saw a batch through itself.
  claim if succeeds {
    last Wal.next_step(result) returned :acknowledge or Wal.finish_batch called
  }

  // A batch only counts as finished once its records have been written, in the log's format, and
  // then flushed.
  claim before Storage.write(at, bytes) {
    last Wal.take_batch returned batch and at == batch.at and bytes == batch.written().bytes
  }

  claim before Storage.flush { last Storage.write returned :done }
  claim before Wal.finish_batch { last Storage.flush returned :done }
  claim before Wal.finish_batch(checksum) {
    last Wal.take_batch returned batch and checksum == batch.written().checksum
  }

  claim Wal.take_batch.calls.size <= 1 and Storage.write.calls.size <= 1
  claim before Wal.take_batch { last Wal.next_step returned :lead }

  // A second finish could land on the next leader's batch, before that's been flushed.
  claim Wal.finish_batch.calls.size <= 1

  // It only asks about its own record, so that's the one that the queue puts in its batch.
  claim before Wal.next_step(number) { last Wal.add(record) returned added and added.0 == number }

  // A leader always hands over.
  claim after Wal.next_step(number) returned :lead {
    Wal.finish_batch called or Wal.stop(:leader(number)) called
  }

  // So does a timekeeper. It ends its gathering, or sees that it has ended, and then asks again.
  claim after Wal.next_step(_) returned :keep_time { Wal.next_step called }
  claim before Wal.next_step {
    after Wal.next_step(_) returned :keep_time {
      Wal.end_gathering called or Wal.is_gathering returned false
    }
  }

  claim before Wal.end_gathering(number) { last Wal.next_step(number) returned :keep_time }
  claim before Wal.is_gathering(number) { last Wal.next_step(number) returned :keep_time }

  // Nobody sleeps unless the queue has just said to, and the end of a batch wakes those who did.
  claim before Waits.wait_for_batch { last Wal.next_step returned none }
  claim after Wal.finish_batch(_) returned _ { Waits.wake_lanes called }

  // It writes where the disk says that it ends, so it overwrites nothing and leaves no gap.
  claim before Storage.write(at, _) { last Storage.size() returned answer and answer == :ok(at) }

  // It tries to cut off a batch whose flush has failed, before it stops the log, and nothing else.
  claim after Storage.flush() returned answer { answer is :done or Storage.truncate called }
  claim before Storage.truncate { not Wal.stop called }
  claim before Storage.truncate(size) {
    flush_has_failed() and last Wal.take_batch returned batch and size == batch.at
  }

  // It only blames the disk, or stops the log, if the disk has let down this call or another.
  claim if fails :disk_failed(_) {
    Wal.add failed _
      or Wal.next_step returned :give_up(_)
      or not disk_has_worked()
      or disk_ends_elsewhere()
  }

  claim not Wal.stop called or not disk_has_worked() or disk_ends_elsewhere()

  // Nor does it give up on a record for no reason. `Log.add` only fails if the log has stopped.
  claim if fails :canceled {
    Wal.add failed _
      or is_caller_canceled returned true
      or (last Waits.wait_for_batch returned end and end is not :woke)
  }

  if is_caller_canceled() { fail :canceled }

  (number, waits) = Wal.add(record)
  var step = Wal.next_step(number)
  loop {
    invariant last Wal.next_step(number) returned answer and answer == step
    invariant step == :lead or not Wal.next_step returned :lead
    invariant every Wal.next_step(asked) returned _ { asked == number }

    step = match step {
      some(:acknowledge) => return number
      some(:lead) => {
        lead(number, waits)
        return number
      }
      some(:keep_time) => keep_time(number, waits)
      some(:give_up(reason)) => fail :disk_failed(reason)
      none => {
        if waits.wait_for_batch() is not :woke { fail :canceled }
        Wal.next_step(number)
      }
    }
  }
}

// If a panic or a limit stops the timekeeper, this has one of the others lead.
unique type Timekeeping { number: Size } cleanup Wal.abandon_gathering(number)

// Gives the other callers time to gather, and returns this one's next step. Usually the last of
// them leads, and this returns when the batch has ended. If time runs out first, or this caller is
// canceled, the gathering ends.
fn keep_time(number: Size, waits: Waits) -> Step? {
  timekeeping = Timekeeping { number }
  is_led = waits.batch_ended.wait_until(waits.gather_time, () => not Wal.is_gathering(number))
  if not is_led { Wal.end_gathering(number) }

  // Ending the gathering wakes nobody, so the others depend on this caller until it has asked.
  step = Wal.next_step(number)
  timekeeping.cancel_cleanup()
  step
}

// Flushes every record that's been added so far, of which `number` is one, or else stops the log.
fn lead(number: Size, waits: Waits) fails Error {
  hold = Hold { holder: :leader(number) }

  // Any other tasks on this thread that are about to append can still join the batch.
  _ = tasks.sleep(0s)
  hold.finish_or_stop(commit_batch)

  // The wake has to come after the lock is released. Otherwise the threads that it wakes take the
  // leader's processor, and spin on the lock that it still holds.
  waits.wake_lanes()
  hold.cancel_cleanup()
}

fn commit_batch() fails Error {
  batch = Wal.take_batch()
  at = batch.at
  sealed = batch.seal()

  // Something else has changed the disk, or it's another log's. A write would destroy records, or
  // leave a gap that no recovery gets past.
  if disk_size() != at { fail :disk_failed(ends_elsewhere) }

  write(at, sealed.bytes)
  flush() catch e {
    // These bytes may read back though no flush will ever save them, so a recovery mustn't build on
    // them. The log stops for the flush's failure, whether or not they can be cut off.
    truncate(at) catch _ {}
    fail e
  }

  Wal.finish_batch(sealed.checksum)
}

// Whether the disk has said that it ends somewhere other than where the leader's batch goes.
spec fn disk_ends_elsewhere() -> Bool {
  last Wal.take_batch returned batch and last Storage.size() returned :ok(size) and size != batch.at
}

// These are an append's steps that hold the log's lock.

internal fn Log.add(edit self, record: [u8]) -> (Size, Waits) fails Error {
  claim if old @queue.phase is :stopped(_) {
    fails :disk_failed(_) and identical(@queue, old @queue)
  } else {
    succeeds and identical((@queue, result.0), after_add(old @queue, record))
  }

  claim if succeeds { identical(result.1, @waits) }

  if @queue.phase is :stopped(reason) { fail :disk_failed(reason) }
  (@queue.add(record), @waits)
}

internal fn Log.is_gathering(self, number: Size) -> Bool {
  claim result == @queue.is_gathering(number)

  @queue.is_gathering(number)
}

internal fn Log.end_gathering(edit self, number: Size) {
  claim identical(@queue, after_end_gathering(old @queue, number))

  @queue.end_gathering(number)
}

internal fn Log.abandon_gathering(edit self, number: Size) uses tasks {
  claim identical(@queue, after_end_gathering(old @queue, number))
  claim Waits.wake_lanes(@waits) called

  @queue.end_gathering(number)
  @waits.wake_lanes()
}

internal fn Log.next_step(edit self, number: Size) -> Step? {
  claim identical((@queue, result), after_next_step(old @queue, number))

  @queue.next_step(number)
}

internal fn Log.take_batch(edit self) -> Batch {
  claim identical((@queue, result), after_take_batch(old @queue))

  @queue.take_batch()
}

internal fn Log.finish_batch(edit self, checksum: u64) {
  claim identical(@queue, after_finish_batch(old @queue, checksum))

  @queue.finish_batch(checksum)
}
