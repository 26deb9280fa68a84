// Joins the queue to the format, from one recovery to the next power cut. A Night holds the real
// queue, and lanes may call its methods in any order. It's a model of how `append` uses the queue:
// a leader takes one batch, and finishes it only once it has been written and flushed.

import ../commit_queue { Batch, CommitQueue, Step }
import ../format { Found, recovered }
import ../fragments { Tail }
import ./round_trip {
  appended_records_come_back, no_tail_hurts_flushed_records, truncating_loses_nothing,
}

pub type Night {
  queue: CommitQueue,
  // The record whose caller has been told to lead, and its batch once it has taken that.
  leader: Size? = none,
  batch: Batch? = none,
  // The records that were recovered, and then those that have been added.
  logged: ProofOnly<List<List<u8>>>,
  // The bytes that a power cut would preserve, and how many records are in them.
  flushed: ProofOnly<List<u8>>,
  flushed_records: Size,
}
  claim @logged.size == @queue.added and @queue.queued == @logged[@queue.taken..]

  // The flushed bytes hold every record that the queue calls safe, once each and in order.
  claim @queue.safe <= @flushed_records <= @queue.taken
  claim recovered(@flushed)
    == Found { ..recovered(@flushed), records: @logged[..@flushed_records], size: @flushed.size }

  claim if @leader is none {
    @batch is none
  } else {
    @leader == @queue.in_charge and @queue.phase is :led | :stopped(_)
  }

  // A batch goes just after them, so it never writes over them or leaves a gap.
  claim if @batch is some(batch) {
    batch.at == @flushed.size
      and batch.previous_checksum == recovered(@flushed).checksum
      and batch.records == @logged[@flushed_records..@queue.taken]
      and @queue.next_write_at == batch.at + batch.written().bytes.size
      and @leader is some(leader)
      and leader < @queue.taken
  } else if @leader is not none or @queue.phase is not :stopped(_) {
    @flushed_records == @queue.taken
      and @queue.next_write_at == @flushed.size
      and @queue.checksum == recovered(@flushed).checksum
  }

// Starts from any disk, with what `open` is proved to find on it.
pub fn Night.new(disk: [u8], records: Size, tail: Tail) -> Night {
  spec found = recovered(disk)
  proved require records == found.records.size
  proved require tail.size == found.size and tail.checksum == found.checksum

  proof truncating_loses_nothing(disk)
  Night {
    queue: CommitQueue.new(records, tail),
    logged: proof_only(found.records),
    flushed: proof_only(disk[..found.size]),
    flushed_records: records,
  }
}

pub fn Night.add(edit self, record: [u8]) -> Size {
  claim @logged[result] == record

  @logged = proof_only(@logged + [record])
  @queue.add(record)
}

pub fn Night.next_step(edit self, number: Size) -> Step? {
  claim if result == :acknowledge { @comes_back(number) }
  claim if result == :lead { old @leader is none }

  step = @queue.next_step(number)
  if step == :lead { @leader = number }
  proof safe_records_come_back(self)
  step
}

pub fn Night.end_gathering(edit self, number: Size) { @queue.end_gathering(number) }

pub fn Night.take_batch(edit self) {
  require @leader is not none and @batch is none

  @batch = @queue.take_batch()
}

// The leader's write and flush have both succeeded.
pub fn Night.finish_batch(edit self) {
  require @batch is not none

  // A leader doesn't ask the queue again, so this is its acknowledgment, even if the log has
  // stopped.
  claim old @leader is some(leader) and @comes_back(leader)

  batch = @batch.take() else never
  proof appended_records_come_back(@flushed, batch.records)
  sealed = batch.seal()
  @flushed = proof_only(@flushed + sealed.bytes)
  @flushed_records = @queue.taken
  @leader = none
  @queue.finish_batch(sealed.checksum)
  proof safe_records_come_back(self)
}

pub fn Night.stop(edit self, reason: Str) { @queue.stop(reason) }

// Whether a recovery finds this record, intact and in its place, whatever a power cut leaves after
// the flushed bytes.
spec fn Night.comes_back(self, number: Int) -> Bool {
  0 <= number < @logged.size and every torn: List<u8> {
    recovered(@flushed + torn).records.get(number) == @logged[number]
  }
}

pub proof fn safe_records_come_back(night: Night) {
  claim every number in 0..night.queue.safe { night.comes_back(number) }

  prove every torn: List<u8> {
    recovered(night.flushed).records.is_prefix_of(recovered(night.flushed + torn).records)
  } by {
    no_tail_hurts_flushed_records(night.flushed, torn)
  }
}
