// Decides which records share a flush, and when each is safe. It does no I/O and never waits.
//
// Records are numbered from 0, in the order that they're in the log. There's no thread for
// flushing. Instead one of the callers that are waiting becomes the leader, and flushes everyone's
// records as one batch. Records that are added meanwhile wait for the next batch.
//
// That alone would split busy callers into two groups that take turns, since one group is always
// just too late for the other's flush. So the queue remembers how many callers were waiting when
// the last batch ended, and gives that many a moment to gather. The first of them keeps the time,
// but the last one leads, since it's awake already. The timekeeper only leads if time runs out.
//
// A checkpoint pauses the queue to get the disk to itself. Records are still added, but no batch
// starts. When it's done, it leads the batch that has built up, since otherwise a string of
// checkpoints could each pause the queue before any caller had woken.

import ./format
import ./fragments { Sealed, Tail }
import ./proofs/sealing { blank, blank_is_movable, sealing_writes_the_records }

// Each batch starts with this much room, so that adding a record seldom has to allocate.
const batch_capacity = 4096

// A queue that's `stopping` still has its leader, and stops as that one's batch ends.
pub type Phase = idle | gathering | led | stopping(Text) | stopped(Text)

pub fn Phase.has_leader(self) -> Bool { self is :led | :stopping(_) }

// The records numbered below `safe` have been flushed. Those from there up to `taken` are in the
// leader's batch, and the bytes of the rest, up to `added`, are in `waiting`, without their
// checksums. Those bytes go at `next_write_at`. The safe records end at `safe_size`, and `checksum`
// is their last.
pub type CommitQueue {
  pub readonly safe: Size,
  pub readonly taken: Size,
  pub readonly added: Size,
  pub readonly phase: Phase = :idle,
  pub readonly is_paused: Bool = false,
  pub readonly flushes: Size = 0,
  expected: Size = 0,
  waiting: List<u8> = [],
  pub readonly next_write_at: Size,
  pub readonly safe_size: Size,
  pub readonly checksum: u64,
  // The records whose bytes are in `waiting`.
  pub readonly queued: ProofOnly<List<List<u8>>> = proof_only([]),
  // The record whose caller was last told to keep time or to lead, until that batch ends.
  pub readonly in_charge: ProofOnly<Size?> = proof_only(none),
}
  claim @safe <= @taken <= @added
  claim if @phase is :idle | :gathering { @safe == @taken and @safe_size == @next_write_at }

  // The next batch has every record that's been added since the last one, and nothing else.
  claim @queued.size == @added - @taken and @waiting == blank(@next_write_at, @queued)
  claim every method except [add, take_batch] { @queued == old @queued }

  // Whoever is in charge is still waiting for its own record, so its batch will hold that.
  claim if @phase is :gathering or @phase.has_leader() { @in_charge is not none }
  claim if @in_charge is some(number) { @safe <= number < @added }
  claim every method except [next_step, resume, finish_batch] { @in_charge == old @in_charge }

  // Only the end of a flush makes a record safe, and nothing does once the log has stopped.
  claim every method except [finish_batch] { @safe == old @safe }
  claim every method {
    if old @phase is :stopped(_) { @phase == old @phase and @safe == old @safe }
  }

  // The queue never stops by itself, and once it's stopping, it never goes on to another batch.
  claim every method except [stop, stop_after_batch, finish_batch] {
    if @phase is :stopping(_) | :stopped(_) { @phase == old @phase }
  }

  claim every method except [stop, finish_batch] {
    if old @phase is :stopping(_) { @phase == old @phase }
  }

  // A batch doesn't grow once it's been taken, and no new leader starts until it has finished.
  claim every method except [take_batch] { @taken == old @taken }
  claim every method except [finish_batch, stop] {
    if (old @phase).has_leader() { @phase.has_leader() }
  }

  // Nor is a batch forgotten while it gathers, or once it's been taken.
  claim every method except [finish_batch] {
    if @phase is :idle { old @phase is :idle }
  }

  // Once a gathering has been ended, nothing starts it again before its batch is done.
  claim every method except [finish_batch] { @expected <= old @expected }

  // Each batch's checksums carry on from the last one that was flushed.
  claim every method except [finish_batch] { @checksum == old @checksum }

  // No bytes are dropped from the queue, and no gap is left on the disk.
  claim every method except [take_batch] { (old @waiting).is_prefix_of(@waiting) }
  claim every method except [take_batch, resume] { @next_write_at == old @next_write_at }
  claim every method except [finish_batch, resume] { @safe_size == old @safe_size }

  // No leader starts during a pause, which lasts until a checkpoint ends it.
  claim every method except [resume] {
    if old @is_paused and @phase.has_leader() { (old @phase).has_leader() }
  }

  claim every method except [pause, unpause, resume] { @is_paused == old @is_paused }

// What a caller that has added a record should do next.
pub type Step = acknowledge | keep_time | lead | give_up(Text)

// Bytes for the leader to seal, write and flush.
pub type Batch {
  pub readonly at: Size,
  pub readonly previous_checksum: u64,
  pub readonly records: ProofOnly<List<List<u8>>>,
  bytes: List<u8>,
}
  claim @bytes == blank(@at, @records)

// The bytes that put a batch's records in the log, as the format defines them.
internal spec fn Batch.written(self) -> format.Written {
  format.written(@at, @previous_checksum, @records)
}

internal fn Batch.seal(take self) -> Sealed {
  claim result.bytes == @written().bytes and result.checksum == @written().checksum

  proof sealing_writes_the_records(@at, @previous_checksum, @records)
  fragments.seal(@bytes, @at, @previous_checksum)
}

// Returns the queue for a log that has this many records, all flushed, and ends at `tail`.
pub fn CommitQueue.new(records: Size, tail: Tail) -> CommitQueue {
  claim result.safe == records and result.added == records and result.next_write_at == tail.size
  claim result.checksum == tail.checksum and result.phase is :idle and not result.is_paused

  CommitQueue {
    safe: records,
    taken: records,
    added: records,
    next_write_at: tail.size,
    safe_size: tail.size,
    checksum: tail.checksum,
  }
}

// Adds a record to the next batch, and returns its number.
pub fn CommitQueue.add(edit self, record: [u8]) -> Size {
  // The number is new, and isn't part of a flush that's already under way.
  claim result == old @added and @added == result + 1 and result >= @taken
  claim @queued == old @queued + [record]

  fragments.lay_out(edit @waiting, @next_write_at + @waiting.size, record)
  @queued = proof_only(@queued + [record])
  @added += 1
  @added - 1
}

// Returns none if the record's caller has to wait for a batch to end. One that's told to keep time
// has to call `end_gathering` if the batch hasn't ended when its time is up. One that's told to
// lead has to call `take_batch`, and then `finish_batch` or `stop`.
pub fn CommitQueue.next_step(edit self, number: Size) -> Step? {
  require number < @added

  claim (result == :acknowledge) == (number < @safe)
  claim @in_charge == if result is some(:lead | :keep_time) { number } else { old @in_charge }

  // There's one leader at a time, and nobody waits unless there's a leader, a timekeeper or a
  // pause.
  claim match result {
    some(:lead) => old @phase is :idle | :gathering and @phase is :led
    some(:keep_time) => old @phase is :idle and @phase is :gathering
    else => @phase == old @phase
  }

  // A batch gets a leader as soon as the expected callers are there, and not before.
  claim if number >= @safe and old @phase is :idle | :gathering and not @is_paused {
    (result == :lead) == (@added - @safe >= @expected)
  }

  claim if result is none { @phase is :gathering or @phase.has_leader() or @is_paused }
  claim if result is some(:give_up(_)) { @phase is :stopped(_) }

  if number < @safe { return :acknowledge }
  match @phase {
    :stopped(reason) => :give_up(reason)
    :idle | :gathering if @is_paused => none
    :idle | :gathering if @added - @taken >= @expected => {
      @phase = :led
      @in_charge = proof_only(number)
      :lead
    }
    :idle => {
      @phase = :gathering
      @in_charge = proof_only(number)
      :keep_time
    }
    :gathering | :led | :stopping(_) => none
  }
}

// Whether this record's batch is still waiting for other callers.
pub fn CommitQueue.is_gathering(self, number: Size) -> Bool {
  // A timekeeper is never told that its gathering is over while it isn't.
  claim if @in_charge == number { result == (@phase is :gathering) }

  @phase is :gathering and number >= @taken
}

// Gives up on the callers that haven't come, so that the next one to ask is told to lead.
pub fn CommitQueue.end_gathering(edit self, number: Size) {
  claim if @in_charge == number and @phase is :gathering { @expected == 0 }

  if @is_gathering(number) { @expected = 0 }
}

pub fn CommitQueue.take_batch(edit self) -> Batch {
  require @phase.has_leader() or @phase is :stopped(_)

  claim @taken == @added and result.bytes == old @waiting and result.records == old @queued
  claim result.at == old @next_write_at and result.previous_checksum == @checksum
  claim @next_write_at == result.at + result.bytes.size
  claim result.bytes.size == result.written().bytes.size

  // A leader's batch holds its own record. Only a second batch, which no leader takes, wouldn't.
  claim if old @taken == @safe and @in_charge is some(leader) { old @taken <= leader < @taken }

  proof sealing_writes_the_records(@next_write_at, @checksum, @queued)
  batch = Batch {
    at: @next_write_at,
    previous_checksum: @checksum,
    records: @queued,
    bytes: @waiting.take(),
  }

  @queued = proof_only([])
  @taken = @added
  @next_write_at += batch.bytes.size
  @waiting.reserve(batch_capacity)
  batch
}

// Records that the leader's batch has been flushed, and that this was its last checksum.
pub fn CommitQueue.finish_batch(edit self, checksum: u64) {
  claim if (old @phase).has_leader() {
    @safe == old @taken and @checksum == checksum
  } else {
    @safe == old @safe
  }

  claim match old @phase {
    :led => @phase is :idle
    :stopping(reason) => @phase == :stopped(reason)
    else => @phase == old @phase
  }

  if not @phase.has_leader() { return }
  @expected = @added - @safe
  @safe = @taken
  @safe_size = @next_write_at
  @checksum = checksum
  @flushes += 1
  @phase = if @phase is :stopping(reason) { :stopped(reason) } else { :idle }
  @in_charge = proof_only(none)
}

// Where the safe records end.
pub fn CommitQueue.safe_tail(self) -> Tail { Tail { size: @safe_size, checksum: @checksum } }

// Lets no new leader start. Once there's none, the caller has the disk to itself.
pub fn CommitQueue.pause(edit self) {
  claim @is_paused and @phase == old @phase

  @is_paused = true
}

// Ends a pause in which the disk wasn't changed. The caller has to wake those who waited.
pub fn CommitQueue.unpause(edit self) {
  claim not @is_paused and @phase == old @phase

  @is_paused = false
}

// Ends a pause in which the safe records were moved, so that they now end at `size`. Returns true
// if records are waiting, and then the caller has to lead their batch.
pub fn CommitQueue.resume(edit self, size: Size) -> Bool {
  require @is_paused and not @phase.has_leader()

  // The waiting records have been laid out for this place in a block.
  require size % fragments.block_size == @next_write_at % fragments.block_size

  claim @next_write_at == size and @safe_size == size and not @is_paused
  claim result == (old @phase is not :stopped(_) and @added > @safe)
  claim if result {
    @phase is :led and @in_charge == @safe
  } else {
    @phase == old @phase and @in_charge == old @in_charge
  }

  proof blank_is_movable(@next_write_at, size, @queued)
  @is_paused = false
  @safe_size = size
  @next_write_at = size
  if @phase is :stopped(_) or @added == @safe { return false }
  @phase = :led
  @in_charge = proof_only(@safe)
  true
}

// Stops the log for good. After a write or a flush has failed, nobody knows what the disk holds,
// and a recovery would never reach records that were written after a damaged one.
pub fn CommitQueue.stop(edit self, reason: Str) {
  claim @phase is :stopped(_)

  if @phase is not :stopped(_) { @phase = :stopped(reason) }
}

// The same, but if there's a leader, its batch goes on, and the log stops as that ends.
pub fn CommitQueue.stop_after_batch(edit self, reason: Str) {
  claim if (old @phase).has_leader() { @phase is :stopping(_) } else { @phase is :stopped(_) }

  match @phase {
    :idle | :gathering => @phase = :stopped(reason)
    :led => @phase = :stopping(reason)
    :stopping(_) | :stopped(_) => {}
  }
}
