// A write-ahead log that many threads append to, and that survives power cuts.

pub module

// What a program calls, and how those calls fail.
part recovery, appending, checkpoints, readings, errors

// What those have in common.
part walking, replaying, safe_records, replacing, stopping, disk_calls

part proofs/queue_steps, proofs/turns_steps

import tasks
import ./commit_queue { CommitQueue }
import ./format
import ./fragments
import ./head
import ./proofs/round_trip { truncating_loses_nothing }
import ./proofs/scanning { reads_in_parts }
import ./storage { Storage }
import ./turns { Turns }

// The log that `append` adds to. Provide it with what `open` or `recover` returns, around all of
// the threads.
pub locked port Wal = Log

// It's unique because two copies would write over each other's records.
//
// Its methods are the steps that hold the log's lock, and each is in the part that takes it. Keep
// them short, since a thread that loses its processor in one leaves the others spinning. Each
// claims to do just what the queue's method does, so that the queue's claims hold of the log.
pub unique port type Log {
  queue: CommitQueue,
  turns: Turns = Turns.new(),
  waits: Waits,
  is_checkpointing: Bool = false,
  pub readonly recovery: Recovery,
  // How many records the recovered summary stood for, or 0 if there was none.
  pub readonly summarized: Size,
  // False if the disk wouldn't take a copy of the log, so that the recovery kept the old file.
  pub readonly is_in_new_file: Bool,
  // The records that the recovery handed to `replay`, in order.
  replayed: ProofOnly<List<List<u8>>>,
}
  // Whatever methods are added, only the end of a batch makes a record safe.
  claim every method except [finish_batch] { @queue.safe == old @queue.safe }

  // Nothing else starts or ends a checkpoint, so there's one at a time.
  claim every method except [begin_checkpoint, end_checkpoint] {
    @is_checkpointing == old @is_checkpointing
  }

  // Only a reading's or a checkpoint's own steps take or end a turn.
  claim every method except [begin_reading, end_reading, raise_barrier, end_checkpoint] {
    identical(@turns, old @turns)
  }

  // Only `stop` decides that the log will stop, and nothing takes that back.
  claim every method except [stop] {
    (@queue.phase is :stopping(_) | :stopped(_)) == (old @queue.phase is :stopping(_) | :stopped(_))
  }

  // Nothing else ends a batch, so `stop` alone says who may stop the log while a leader is writing.
  claim every method except [finish_batch, stop] {
    if (old @queue.phase).has_leader() { @queue.phase.has_leader() }
  }

  // Lanes are woken on the key that they wait on.
  claim every method { identical(@waits, old @waits) }

// Every lane waits on `batch_ended`, and a timekeeper does so for up to `gather_time`. Readings and
// a checkpoint wait for each other on `turn_ended`.
//
// One key for all lanes is the fastest. A tree of keys, in which lanes wake each other, shortens
// some of their sleeps, and the runtime then has them spin while others are waiting for a
// processor.
pub type Waits { gather_time: Duration, batch_ended: tasks.Notify, turn_ended: tasks.Notify }

// A claim can't name the calls of `tasks`, so claims name these.
fn Waits.wait_for_batch(self) -> tasks.WaitEnd { @batch_ended.wait() }

fn Waits.wake_lanes(self) { @batch_ended.wake_all() }

fn Waits.wake_next_turn(self) { @turn_ended.wake_all() }

fn is_caller_canceled() -> Bool { tasks.is_canceled() }

// Returns how many batches of records have been flushed since the log was opened.
pub fn Log.flushes(self) -> Size { @queue.flushes }

// A program has no use for these, but every type in a port's operations has to be public.
pub type Batch = commit_queue.Batch
pub type Step = commit_queue.Step
pub type Tail = fragments.Tail
