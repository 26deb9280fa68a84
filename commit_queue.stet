// Decides which records share a flush, and when each is safe. It does no I/O and never waits.
//
// Records are numbered from 0, in the order that they're in the log. There's no thread for
// flushing. Instead one of the callers that are waiting becomes the leader, and flushes everyone's
// records as one batch. Records that are added meanwhile wait for the next batch.
//
// That alone would split busy callers into two groups that take turns, since one group is always
// just too late for the other's flush. So the queue remembers how many callers were waiting when
// the last batch ended, and the next leader gives that many a moment to gather.

import ./fragments { Tail }

pub type Phase = idle | led | stopped(Text)

// The records numbered below `safe` have been flushed. Those from there up to `taken` are in the
// leader's batch, and the bytes of the rest, up to `added`, are in `waiting`.
pub type CommitQueue {
  pub readonly safe: Size,
  pub readonly taken: Size,
  pub readonly added: Size,
  pub readonly phase: Phase = :idle,
  pub readonly flushes: Size = 0,
  expected: Size = 0,
  waiting: List<u8> = [],
  tail: Tail,
}

// What a caller that has added a record should do next.
pub type Step = acknowledge | lead | give_up(Text)

// Bytes for the leader to write and flush.
pub data Batch { at: Size, bytes: List<u8> }

// Returns the queue for a log that has this many records, all flushed, and ends at `tail`.
pub fn CommitQueue.new(records: Size, tail: Tail) -> CommitQueue {
  CommitQueue { safe: records, taken: records, added: records, tail }
}

// Adds a record to the next batch, and returns its number.
pub fn CommitQueue.add(edit self, record: [u8]) -> Size {
  fragments.write(edit @waiting, edit @tail, record)
  @added += 1
  @added - 1
}

// Returns none if the record's caller has to wait for a leader. One that's told to lead has to call
// `take_batch`, and then `finish_batch` or `stop`.
pub fn CommitQueue.next_step(edit self, number: Size) -> Step? {
  if number < @safe { return :acknowledge }
  match @phase {
    :stopped(reason) => :give_up(reason)
    :led => none
    :idle => {
      @phase = :led
      :lead
    }
  }
}

// How many more records the next batch is expected to get. It's negative if it has more already.
pub fn CommitQueue.missing(self) -> Int { @expected - (@added - @taken) }

pub fn CommitQueue.take_batch(edit self) -> Batch {
  @taken = @added
  bytes = replace(edit @waiting, [])
  Batch { at: @tail.size - bytes.size, bytes }
}

// Records that the leader's batch has been flushed.
pub fn CommitQueue.finish_batch(edit self) {
  if @phase is not :led { return }
  @expected = @added - @safe
  @safe = @taken
  @flushes += 1
  @phase = :idle
}

// Stops the log for good. After a write or a flush has failed, nobody knows what the disk holds,
// and a recovery would never reach records that were written after a damaged one.
pub fn CommitQueue.stop(edit self, reason: Str) {
  if @phase is not :stopped(_) { @phase = :stopped(reason) }
}
