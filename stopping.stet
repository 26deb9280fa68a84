// Says who may stop the log, and when. Once it has stopped, every later call is refused, and told
// the reason.
//
// A caller that's told that the disk has failed may open the log again at once. So nobody may be
// told that while a write is under way, which could land on the new log's records. That's why only
// the one caller that holds the disk stops the log at once, and only between its own calls of the
// disk. Anyone else leaves the stop to the end of the batch, and waits for that.

part of lanelog

// A program has no use for this, but every type in a port's operations has to be public.
pub type Stopper =
  // The caller of this record holds the disk from when it's told to lead until its batch is safe.
  | leader(Size)
  // A checkpoint holds it while the queue is paused and has no leader.
  | rearranger
  // A reading never holds it, and nor does a checkpoint that's still replaying the records.
  | reader

internal fn Log.stop(edit self, by: Stopper, reason: Str) uses tasks {
  claim identical(@queue, match by {
    :leader(number) if number < @queue.safe => old @queue
    :leader(_) | :rearranger => after_stop(old @queue, reason)
    :reader => after_stop_after_batch(old @queue, reason)
  })

  claim Waits.wake_lanes(@waits) called

  // The batch's own leader always stops the log, and a reader never does while there's a leader.
  claim if by is :leader(number) and old @queue.in_charge == number { @queue.phase is :stopped(_) }
  claim if by is :reader and (old @queue.phase).has_leader() { @queue.phase is :stopping(_) }

  match by {
    // Once its batch is safe, the next leader may be writing.
    :leader(number) => if number >= @queue.safe { @queue.stop(reason) }
    :rearranger => @queue.stop(reason)
    :reader => @queue.stop_after_batch(reason)
  }

  @waits.wake_lanes()
}

// A leader or a rearranger keeps one of these for as long as it holds the disk. If a panic or a
// limit stops it meanwhile, nobody knows what the disk holds, and the others would wait for it
// forever.
unique type Hold { holder: Stopper } cleanup stop_unfinished(holder, "abandoned")

// Does the holder's work on the disk, or else stops the log. The others are counting on that work,
// so it carries on even if its own caller is canceled. The first reason to stop is the one that's
// kept, so after a failure the cleanup changes nothing.
fn Hold.finish_or_stop<R: Any>(self, work: fn() -> R fails Error) -> R fails Error {
  as_cleanup(work) catch e {
    match e {
      :disk_failed(reason) => Wal.stop(@holder, reason)
      :canceled => stop_unfinished(@holder, "canceled")
    }

    fail e
  }
}

fn stop_unfinished(holder: Stopper, fate: Str) {
  work = if holder is :leader(_) { "a flush" } else { "a checkpoint" }
  Wal.stop(holder, "{work} was {fate}")
}

// Stops the log for a reader if the disk has failed, and returns the error to fail with.
fn stop_if_disk_failed(error: Error, waits: Waits) -> Error {
  claim if result is :disk_failed(_) {
    Wal.stop(:reader) called
      and after Wal.stop(_, _) returned _ { last Wal.has_leader returned false }
  }

  :disk_failed(reason) = error else return error
  Wal.stop(:reader, reason)
  if wait_for_leader(waits) { error } else { :canceled }
}

// Waits for any batch that's under way. Returns false if it's canceled.
fn wait_for_leader(waits: Waits) -> Bool {
  waits.batch_ended.wait_until(forever, () => not Wal.has_leader())
}

internal fn Log.has_leader(self) -> Bool { @queue.phase.has_leader() }
