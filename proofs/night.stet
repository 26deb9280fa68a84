// Joins the queue to the format, from one recovery to the next power cut. A Night holds the real
// queue, and lanes may call its methods in any order. It's a model of how `append` uses the queue:
// a leader takes one batch, and finishes it only once it has been written and flushed. A checkpoint
// covers what's safe when it begins, and replaces the file while the queue is paused.

import ../commit_queue { Batch, CommitQueue, Step }
import ../format { Found, checkpoint, is_damaged, recovered, replayed, start_of, summarized }
import ../fragments { Tail }
import ../head
import ./heads {
  appending_keeps_the_log_whole, is_whole, later_records_come_back, no_tail_hurts_the_checkpoint,
  truncating_keeps_the_checkpoint,
}
import ./round_trip { appended_records_come_back, no_tail_hurts_flushed_records }

pub type Night {
  queue: CommitQueue,
  // The record whose caller has been told to lead, and its batch once it has taken that.
  leader: Size? = none,
  batch: Batch? = none,
  // Every record since the log began.
  logged: ProofOnly<List<List<u8>>>,
  // The bytes that a power cut would preserve, and how many records they hold or summarize.
  flushed: ProofOnly<List<u8>>,
  flushed_records: Size,
  // How many records a checkpoint that's under way covers, and where they end.
  covered: (Size, Tail)? = none,
}
  claim @logged.size == @queue.added and @queue.queued == @logged[@queue.taken..]

  // The flushed bytes hold every record that the queue calls safe, once each and in order.
  claim @queue.safe <= @flushed_records <= @queue.taken
  claim is_whole(@flushed) and summarized(@flushed) <= @queue.safe
  claim replayed(@flushed).records == @logged[summarized(@flushed)..@flushed_records]

  // A checkpoint only covers safe records, and all the rest come after where it says they end.
  claim if @covered is some((count, tail)) {
    summarized(@flushed) <= count <= @queue.safe
      and tail.size <= @flushed.size
      and recovered(@flushed, tail.as_start())
        == Found { ..replayed(@flushed), records: @logged[count..@flushed_records] }
  }

  claim if @queue.phase is not :stopped(_) {
    @flushed_records == @queue.safe
      and @queue.safe_size == @flushed.size
      and @queue.checksum == replayed(@flushed).checksum
  }

  // The checkpoint that a cut would leave is never replaced by an older one.
  claim every method { summarized(@flushed) >= summarized(old @flushed) }
  claim every method except [replace_file] { checkpoint(@flushed) == checkpoint(old @flushed) }

  // The safe bytes stay put for a reading, whose turn keeps the file from being replaced.
  claim every method except [replace_file] { (old @flushed).is_prefix_of(@flushed) }

  claim if @leader is none {
    @batch is none
  } else {
    @leader == @queue.in_charge and @queue.phase is :led | :stopping(_) | :stopped(_)
  }

  // A batch goes just after them, so it never writes over them or leaves a gap.
  claim if @batch is some(batch) {
    batch.at == @flushed.size
      and batch.previous_checksum == replayed(@flushed).checksum
      and batch.records == @logged[@flushed_records..@queue.taken]
      and @queue.next_write_at == batch.at + batch.written().bytes.size
      and @leader is some(leader)
      and leader < @queue.taken
  } else if @leader is not none or @queue.phase is not :stopped(_) {
    @flushed_records == @queue.taken
      and @queue.next_write_at == @flushed.size
      and @queue.checksum == replayed(@flushed).checksum
  }

// Starts from any disk that `recover` accepts, with what it's proved to find there. `earlier` is
// the records that the disk's summary stands for.
pub fn Night.new(disk: [u8], earlier: [List<u8>], records: Size, tail: Tail) -> Night {
  spec found = replayed(disk)
  proved require not is_damaged(disk) and earlier.size == summarized(disk)
  proved require records == earlier.size + found.records.size
  proved require tail.size == found.size and tail.checksum == found.checksum

  proof truncating_keeps_the_checkpoint(disk)
  Night {
    queue: CommitQueue.new(records, tail),
    logged: proof_only(earlier + found.records),
    flushed: proof_only(disk[..found.size]),
    flushed_records: records,
  }
}

pub fn Night.add(edit self, record: [u8]) -> Size {
  claim @logged[result] == record

  @logged = proof_only(@logged + [record])
  @queue.add(record)
}

pub fn Night.next_step(edit self, number: Size) -> Step? {
  claim if result == :acknowledge { @comes_back(number) }
  claim if result == :lead { old @leader is none }

  step = @queue.next_step(number)
  if step == :lead { @leader = number }
  proof safe_records_come_back(self)
  step
}

pub fn Night.end_gathering(edit self, number: Size) { @queue.end_gathering(number) }

pub fn Night.take_batch(edit self) {
  require @leader is not none and @batch is none

  @batch = @queue.take_batch()
}

// The leader's write and flush have both succeeded.
pub fn Night.finish_batch(edit self) {
  require @batch is not none

  // A leader doesn't ask the queue again, so this is its acknowledgment, even if the log has
  // stopped.
  claim old @leader is some(leader) and @comes_back(leader)

  batch = @batch.take() else never
  proof appending_keeps_the_log_whole(@flushed, batch.records)
  proof if @covered is some((_, tail)) {
    appended_records_come_back(@flushed, tail.as_start(), batch.records)
  }

  sealed = batch.seal()
  @flushed = proof_only(@flushed + sealed.bytes)
  @flushed_records = @queue.taken
  @leader = none
  @queue.finish_batch(sealed.checksum)
  proof safe_records_come_back(self)
}

pub fn Night.stop(edit self, reason: Str) { @queue.stop(reason) }

pub fn Night.stop_after_batch(edit self, reason: Str) { @queue.stop_after_batch(reason) }

pub fn Night.begin_checkpoint(edit self) {
  require @covered is none and @queue.phase is not :stopped(_)

  @covered = (@queue.safe, @queue.safe_tail())
}

pub fn Night.pause(edit self) { @queue.pause() }

// The new file has been flushed and renamed. Until the folder is flushed too, a cut may leave
// either this Night or the one before, and every safe record comes back from both.
pub fn Night.replace_file(edit self, summary: [u8]) {
  require @covered is not none and @queue.is_paused and @queue.phase is :idle | :gathering

  claim old @covered is some((count, _))
    and checkpoint(@flushed) is some(found)
    and found.summary == summary
    and found.count == count

  (count, tail) = @covered.take() else never
  size = head.encode(count, summary, tail).size + @queue.safe_size - tail.size
  proof later_records_come_back(@flushed, u64(count), summary, tail.as_start())
  @flushed = proof_only(format.head(u64(count), summary, tail.as_start()) + @flushed[tail.size..])
  if @queue.resume(size) { @leader = @queue.safe }
}

pub fn Night.end_checkpoint(edit self) {
  @covered = none
  @queue.unpause()
}

// Returns what a reading covers, as `Log.safe_records` does. The reading is proved to find there
// just what a recovery would, and it numbers those records on from the summary's count.
pub fn Night.safe_records(self) -> (Size, Tail) {
  require @queue.phase is not :stopped(_)

  // They're all the safe ones that the summary doesn't cover, under the numbers that `add` gave.
  spec bytes = @flushed[..@queue.safe_size]
  claim result.0 == @queue.safe and result.1.size == bytes.size and not is_damaged(bytes)
  claim replayed(bytes).records == @logged[summarized(bytes)..result.0]

  // No cut can take back a roll that a screen has shown.
  claim every number in 0..result.0 { @comes_back(number) }

  proof safe_records_come_back(self)
  (@queue.safe, @queue.safe_tail())
}

// Whether a recovery accepts the disk, and either its summary covers this record or it finds the
// record intact and in its place, whatever a power cut leaves after the flushed bytes.
spec fn Night.comes_back(self, number: Int) -> Bool {
  0 <= number < @logged.size and every torn: List<u8> {
    disk = @flushed + torn
    not is_damaged(disk)
      and checkpoint(disk) == checkpoint(@flushed)
      and if number >= summarized(disk) {
        replayed(disk).records.get(number - summarized(disk)) == @logged[number]
      }
  }
}

pub proof fn safe_records_come_back(night: Night) {
  claim every number in 0..night.flushed_records { night.comes_back(number) }

  if night.flushed.size > 0 {
    prove every torn: List<u8> {
      disk = night.flushed + torn
      not is_damaged(disk)
        and checkpoint(disk) == checkpoint(night.flushed)
        and replayed(night.flushed).records.is_prefix_of(replayed(disk).records)
    } by {
      no_tail_hurts_the_checkpoint(night.flushed, torn)
      no_tail_hurts_flushed_records(night.flushed, start_of(night.flushed), torn)
    }
  }
}
