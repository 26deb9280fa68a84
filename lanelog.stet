// A write-ahead log that many threads append to, and that survives power cuts.

pub module

part checkpoints, readings, proofs/queue_steps

import tasks
import ./commit_queue { CommitQueue }
import ./format
import ./fragments
import ./head
import ./proofs/round_trip { truncating_loses_nothing }
import ./proofs/scanning { reads_in_parts }
import ./storage { Storage }
import ./turns { Turns }

// Recovery reads this much at a time, so a long log needs no more memory than a short one.
const read_size = 128 * fragments.block_size

pub type Error = disk_failed(Text) | canceled

Error is Shown {
  fn text(self) -> Text {
    match self {
      :disk_failed(reason) => "the log's disk failed: {reason}"
      :canceled => "the wait for the log's disk was canceled"
    }
  }
}

// The ways to fail that only come with checkpoints, so `append` has none of them.
pub type CheckpointError = busy | has_checkpoint | damaged_summary

CheckpointError is Shown {
  fn text(self) -> Text {
    match self {
      :busy => "another checkpoint is under way"
      :has_checkpoint => "the log has a checkpoint, so it has to be opened with `recover`"
      :damaged_summary => "the log's summary is damaged"
    }
  }
}

// The log that `append` adds to. Provide it with what `open` or `recover` returns, around all of
// the threads.
pub locked port Wal = Log

// It's unique because two copies would write over each other's records.
pub unique port type Log {
  queue: CommitQueue,
  turns: Turns = Turns.new(),
  waits: Waits,
  is_checkpointing: Bool = false,
  // What a reading or a checkpoint has found wrong with the disk.
  reason_to_stop: Text? = none,
  pub readonly recovery: Recovery,
  // How many records the recovered summary stood for, or 0 if there was none.
  pub readonly summarized: Size,
  // False if the disk wouldn't take a copy of the log, so that the recovery kept the old file.
  pub readonly is_in_new_file: Bool,
  // The records that the recovery handed to `replay`, in order.
  replayed: ProofOnly<List<List<u8>>>,
}
  // Whatever methods are added, only the end of a batch makes a record safe.
  claim every method except [finish_batch] { @queue.safe == old @queue.safe }

  // Nothing else starts or ends a checkpoint, so there's one at a time.
  claim every method except [begin_checkpoint, end_checkpoint] {
    @is_checkpointing == old @is_checkpointing
  }

  // Only a reading's or a checkpoint's own steps take or end a turn.
  claim every method except [begin_reading, end_reading, raise_barrier, end_checkpoint] {
    identical(@turns, old @turns)
  }

  // A log with a reason to stop only goes on for as long as it has a leader.
  claim if @reason_to_stop is not none { @queue.phase is :led | :stopped(_) }
  claim every method except [begin_stopping] { @reason_to_stop == old @reason_to_stop }

  // Only a leader's own steps end its batch, so nobody else can stop the log while it's writing.
  claim every method except [finish_batch, abandon_batch, stop] {
    if old @queue.phase is :led { @queue.phase is :led }
  }

  // Lanes are woken on the key that they wait on.
  claim every method { identical(@waits, old @waits) }

// Every lane waits on `batch_ended`, and a timekeeper does so for up to `gather_time`. Readings and
// a checkpoint wait for each other on `turn_ended`.
//
// One key for all lanes is the fastest. A tree of keys, in which lanes wake each other, shortens
// some of their sleeps, and the runtime then has them spin while others are waiting for a
// processor.
pub type Waits { gather_time: Duration, batch_ended: tasks.Notify, turn_ended: tasks.Notify }

// A claim can't name the calls of `tasks`, so claims name these.
fn Waits.wait_for_batch(self) -> tasks.WaitEnd { @batch_ended.wait() }

fn Waits.wake_lanes(self) { @batch_ended.wake_all() }

fn Waits.wake_next_turn(self) { @turn_ended.wake_all() }

fn is_lane_canceled() -> Bool { tasks.is_canceled() }

// What a recovery found: how many records it replayed, and how many bytes after them it cut off.
pub data Recovery { records: Size, dropped_bytes: Size }

// Whether everything that the disk has said so far agrees with its holding these bytes.
spec fn disk_holds(disk: [u8]) -> Bool {
  reads_came_from(disk)
    and every Storage.size() returned answer {
      if answer is :ok(size) { size == disk.size }
    }
}

spec fn reads_came_from(disk: [u8]) -> Bool {
  every Storage.read(at, _) returned answer {
    if answer is :ok(bytes) { appears_at(disk, bytes, at) }
  }
}

// Whether every call of the disk so far has done all that it was asked to.
spec fn disk_has_worked() -> Bool {
  (every Storage.size() returned answer { answer is :ok(_) })
    and reads_have_worked()
    and (every Storage.write(_, _) returned answer { answer is :done })
    and (every Storage.truncate(_) returned answer { answer is :done })
    and (every Storage.flush() returned answer { answer is :done })
    and folder_has_worked()
}

spec fn reads_have_worked() -> Bool {
  every Storage.read(_, count) returned answer { answer is :ok(bytes) and bytes.size == count }
}

spec fn folder_has_worked() -> Bool {
  (every Storage.create_spare() returned answer { answer is :done })
    and (every Storage.write_spare(_, _) returned answer { answer is :done })
    and (every Storage.flush_spare() returned answer { answer is :done })
    and (every Storage.promote_spare() returned answer { answer is :done })
    and (every Storage.remove_spare() returned answer { answer is :done | :missing })
    and every Storage.flush_folder() returned answer { answer is :done }
}

spec fn flush_has_failed() -> Bool { last Storage.flush() returned answer and answer is not :done }

// Whether the disk has said that it ends somewhere other than where the leader's batch goes.
spec fn disk_ends_elsewhere() -> Bool {
  last Wal.take_batch returned batch and last Storage.size() returned :ok(size) and size != batch.at
}

// Recovers a log that has no checkpoint, as `recover` does. If it has one, this fails and changes
// nothing, since `replay` would miss the records that it covers.
pub fn open<E>(replay: fn([u8]) fails E, gather_time: Duration = 500us) -> Log
    fails Error | CheckpointError | E uses storage.Storage, tasks {
  claim every disk: List<u8> {
    if disk_holds(disk) and format.has_checkpoint(disk) {
      fails
        and not fragments.Reader.read called
        and not Storage.truncate called
        and not Storage.remove_spare called
        and not Storage.create_spare called
    }
  }

  var no_state = ()
  recover(
    edit no_state,
    (_, _, _) => fail CheckpointError.has_checkpoint,
    (_, record) => replay(record),
    gather_time,
  )
}

// Recovers the log that's on the disk, which may be empty. If it has a checkpoint, this calls
// `restore` with the summary, and the count of records that it stands for. Then it calls `replay`
// with each later record in order, and stops at the first bad or unfinished one. Both are passed
// `state`, since two closures can't share a variable that they change. Last, it moves all that it
// found to a new file, or truncates the old one there if the disk has no room for that.
//
// If this fails, no record has been lost, but `replay` may have seen only the first few.
//
// `gather_time` is the longest that a flush is put off for the callers who were waiting at the end
// of the last one, so that they can share this one too. Keep it shorter than a flush.
pub fn recover<State, E>(
  edit state: State,
  restore: fn(edit State, [u8], Size) fails E,
  replay: fn(edit State, [u8]) fails E,
  gather_time: Duration = 500us,
) -> Log fails Error | CheckpointError | E uses storage.Storage, tasks {
  // It replays just the records that the format finds on the disk, and carries on after them.
  claim every disk: List<u8> {
    found = format.replayed(disk)
    if succeeds and disk_holds(disk) {
      result.summarized == format.summarized(disk)
        and result.replayed == found.records
        and result.recovery.records == found.records.size
        and result.recovery.dropped_bytes == disk.size - found.size
        and result.queue.safe == result.summarized + found.records.size
        and result.queue.added == result.queue.safe
        and result.queue.next_write_at == found.size
        and result.queue.checksum == found.checksum
    }
  }

  claim if succeeds {
    result.queue.phase is :idle and result.waits.gather_time == gather_time
  }

  claim if succeeds { not result.queue.is_paused and not result.is_checkpointing }

  // It refuses a damaged summary, and changes nothing unless it has got past any summary.
  claim every disk: List<u8> {
    if disk_holds(disk) and format.is_damaged(disk) {
      fails
        and not Storage.truncate called
        and not Storage.remove_spare called
        and not Storage.create_spare called
    }
  }

  // It hands over the disk's summary and count, once, if it has a checkpoint.
  claim before hand_over_summary(_, _, found) {
    every disk: List<u8> {
      if disk_holds(disk) { found.is_on(disk) }
    }
  }

  claim hand_over_summary.calls.size <= 1
  claim every disk: List<u8> {
    if succeeds and disk_holds(disk) and format.has_checkpoint(disk) { hand_over_summary called }
  }

  // A checkpoint is only used once its rename is safe.
  claim before hand_over_summary { Storage.flush_folder returned :done }

  // It keeps just those records, and changes the disk in no other way.
  claim before keep_only(start, end, file_size) {
    every disk: List<u8> {
      if disk_holds(disk) {
        has_records_between(disk, start, end) and file_size == disk.size
      }
    }
  }

  claim if succeeds {
    last keep_only returned is_copied and result.is_in_new_file == is_copied
  }

  claim never uses Storage except [
    Storage.size,
    Storage.read,
    Storage.flush,
    Storage.flush_folder,
    keep_only,
    restore,
    replay,
  ]

  // The disk doesn't change while it's being read, which would leave those claims about nothing.
  claim before Storage.size {
    not Storage.truncate called and not Storage.promote_spare called
  }

  claim before Storage.read {
    not Storage.truncate called and not Storage.promote_spare called
  }

  // Whatever is replayed has been flushed.
  claim before Storage.read { Storage.flush returned :done }

  // It never reads past the end, which a working disk may refuse.
  claim before Storage.read(at, count) {
    last Storage.size() returned :ok(size) and at + count <= size
  }

  // Nothing is cut off unless every read was answered in full.
  claim before keep_only { reads_have_worked() }

  // Whatever is on a working disk, it only fails if the program does or the summary is damaged.
  claim every disk: List<u8> {
    if fails and disk_holds(disk) and not format.is_damaged(disk) {
      not disk_has_worked() or hand_over_summary failed _ or fragments.Reader.read failed _
    }
  }

  // A program that stopped without a power cut may have left records that were never flushed.
  // Those mustn't be replayed now and then be lost.
  flush()

  size = disk_size()
  var summarized: Size = 0, start = Tail {}
  if read_checkpoint(size) is some(found) {
    // Nor may its checkpoint's rename have been. If a cut undid that, it would take every record
    // that's appended from now on with it.
    flush_folder()
    hand_over_summary(edit state, restore, found)
    summarized = found.count
    start = found.start
  }

  var reader = fragments.Reader.new(start), at = start.size
  while at < size {
    invariant reader.scan().at == at and at <= size
    invariant every disk: List<u8> {
      if disk_holds(disk) {
        disk.size == size and reader.scan().over(disk[at..]).found == format.replayed(disk)
      }
    }

    blocks = read_blocks(at, size)
    prove every disk: List<u8> {
      if disk_holds(disk) {
        next = reader.scan().over(blocks)
        end = at + blocks.size
        format.replayed(disk)
          == if next.at == end { next.over(disk[end..]).found } else { next.found }
      }
    } by {
      if disk_holds(disk) {
        reads_in_parts(reader.scan(), blocks, disk[at + blocks.size..])
      }
    }

    if not reader.read(blocks, record => replay(edit state, record)) { break }
    at += blocks.size
  }

  is_in_new_file = keep_only(start, reader.tail, size)
  recovery = Recovery { records: reader.records, dropped_bytes: size - reader.tail.size }
  Log {
    queue: CommitQueue.new(summarized + reader.records, reader.tail),
    waits: Waits { gather_time, batch_ended: tasks.Notify.new(), turn_ended: tasks.Notify.new() },
    recovery,
    summarized,
    is_in_new_file,
    replayed: reader.visited,
  }
}

// Whether the records that a recovery replays begin and end just here.
spec fn has_records_between(disk: [u8], start: Tail, end: Tail) -> Bool {
  found = format.replayed(disk)
  start.as_start() == format.start_of(disk)
    and end.size == found.size
    and end.checksum == found.checksum
}

// Leaves the disk with just the head, which ends at `start`, and the records from there to `end`.
// Returns whether they're in a new file.
//
// Some of the old file's bytes may be left from a flush that failed. They look like any others, and
// only writing them afresh saves them. So that file is only kept if the disk won't take a copy.
fn keep_only(start: Tail, end: Tail, file_size: Size) -> Bool fails Error {
  require start.size <= end.size <= file_size

  // The new file is written in order, has just those bytes, and is flushed before it's renamed.
  claim before Storage.create_spare { not Storage.write_spare called }
  claim before Storage.write_spare(at, _) {
    Storage.create_spare returned :done
      and at == spare_bytes().size
      and not Storage.flush_spare called
  }

  claim before Storage.promote_spare { Storage.flush_spare returned :done and disk_has_worked() }
  claim before Storage.promote_spare {
    every disk: List<u8> {
      if disk.size == file_size and reads_came_from(disk) { spare_bytes() == disk[..end.size] }
    }
  }

  // The old file is only kept if the disk has refused the new one, and no spare file is left.
  claim if succeeds {
    if result {
      Storage.promote_spare returned :done
    } else {
      not folder_has_worked()
        and after Storage.create_spare() returned _ { Storage.remove_spare called }
    }
  }

  claim if succeeds {
    every Storage.remove_spare() returned answer { answer is :done | :missing }
  }

  // It's then truncated after the records, if there's anything there, and never anywhere else.
  claim before Storage.truncate(size) { size == end.size and reads_have_worked() }
  claim if succeeds and not result and end.size < file_size { Storage.truncate returned :done }
  claim Storage.write never called

  // All of that is flushed.
  claim after Storage.truncate(_) returned :done { Storage.flush called }
  claim if succeeds {
    (every Storage.truncate(_) returned answer { answer is :done })
      and (every Storage.flush() returned answer { answer is :done })
      and (after Storage.promote_spare() returned _ { Storage.flush_folder returned :done })
      and after Storage.remove_spare() returned _ { Storage.flush_folder returned :done }
  }

  // On a working disk, it can always keep what a recovery has found.
  claim every disk: List<u8> {
    if fails and reads_came_from(disk) and has_records_between(disk, start, end) {
      not disk_has_worked()
    }
  }

  prove every disk: List<u8> {
    if has_records_between(disk, start, end) {
      found_between(disk, start, end) == format.replayed(disk)
    }
  } by {
    truncating_loses_nothing(disk, format.start_of(disk))
  }

  // An interrupted checkpoint or recovery may have left this.
  remove_spare()

  is_copied = copy_to_spare(start, end)
  if is_copied {
    promote_spare()
  } else {
    remove_spare()

    // Unless the truncation is flushed first, the next cut could mix the old tail with new records.
    if end.size < file_size {
      truncate(end.size)
      flush()
    }
  }

  // Even with no copy, an earlier recovery's rename may not be safe yet.
  flush_folder()
  is_copied
}

// Returns false if the disk won't take the copy.
fn copy_to_spare(start: Tail, end: Tail) -> Bool fails Error {
  same_head = read(0, start.size)
  if start.size > 0 and not head.is_intact(same_head) { fail :disk_failed(damaged_head) }

  fill_spare(same_head, start, end) catch SpareFailed(_) { return false }
  true
}

// A summary of the first `count` records, and where the later ones start.
type Checkpoint { summary: List<u8>, count: Size, start: Tail }

spec fn Checkpoint.is_on(self, disk: [u8]) -> Bool {
  format.checkpoint(disk)
    == format.Checkpoint { summary: @summary, count: @count, start: @start.as_start() }
}

// A claim can't see the calls of a closure, so every call of `restore` has to go through here.
fn hand_over_summary<State, E>(
  edit state: State,
  restore: fn(edit State, [u8], Size) fails E,
  found: Checkpoint,
) fails E {
  restore(edit state, found.summary, found.count)
}

// Returns the checkpoint of the log that's in the disk's first `size` bytes, if it has one.
fn read_checkpoint(size: Size) -> Checkpoint? fails Error | CheckpointError {
  claim every disk: List<u8> {
    if disk.size == size and disk_holds(disk) {
      if succeeds {
        if result is some(found) { found.is_on(disk) } else { not format.has_checkpoint(disk) }
      } else {
        format.is_damaged(disk) or not disk_has_worked()
      }
    }
  }

  claim if succeeds and result is some(found) { found.start.size <= size }
  claim if succeeds { disk_has_worked() }
  claim before Storage.read(at, count) { at + count <= size }

  first = read(0, min(head.header_size, size))
  if not head.is_marked(first) { return none }

  header = head.parse_header(first, size) else fail CheckpointError.damaged_summary
  body = read(head.header_size, header.start.size - head.header_size)
  summary = header.summary_in(body) else fail CheckpointError.damaged_summary
  Checkpoint { summary, count: header.count, start: header.start }
}

// Returns the next bytes for a Reader, which run to the end of a block, or else to `end`.
fn read_blocks(at: Size, end: Size) -> List<u8> fails Error {
  read(at, min(read_size - at % fragments.block_size, end - at))
}

// Adds a record of any size to the log, and waits until it's safe from a power cut. Returns its
// number, which is how many records were ever logged before it. The Storage around the call has to
// be the one that the log was opened on.
//
// If this fails, the record may or may not come back. Once it has failed with `:disk_failed` it
// always will, until the log is opened again.
pub fn append(record: [u8]) -> Size fails Error uses Wal, storage.Storage, tasks {
  claim if succeeds { last Wal.add(record) returned added and added.0 == result }
  claim Wal.add.calls.size <= 1

  // It's only acknowledged if the queue says so, or if this call saw a batch through itself.
  claim if succeeds {
    last Wal.next_step(result) returned :acknowledge or Wal.finish_batch called
  }

  // A batch only counts as finished once its records have been written, in the log's format, and
  // then flushed.
  claim before Storage.write(at, bytes) {
    last Wal.take_batch returned batch and at == batch.at and bytes == batch.written().bytes
  }

  claim before Storage.flush { last Storage.write returned :done }
  claim before Wal.finish_batch { last Storage.flush returned :done }
  claim before Wal.finish_batch(checksum) {
    last Wal.take_batch returned batch and checksum == batch.written().checksum
  }

  claim Wal.take_batch.calls.size <= 1 and Storage.write.calls.size <= 1
  claim before Wal.take_batch { last Wal.next_step returned :lead }

  // A second finish could land on the next leader's batch, before that's been flushed.
  claim Wal.finish_batch.calls.size <= 1

  // It only asks about its own record, so that's the one that the queue puts in its batch.
  claim before Wal.next_step(number) { last Wal.add(record) returned added and added.0 == number }

  // A leader always hands over.
  claim after Wal.next_step(_) returned :lead { Wal.finish_batch called or Wal.stop called }

  // So does a timekeeper. It ends its gathering, or sees that it has ended, and then asks again.
  claim after Wal.next_step(_) returned :keep_time { Wal.next_step called }
  claim before Wal.next_step {
    after Wal.next_step(_) returned :keep_time {
      Wal.end_gathering called or Wal.is_gathering returned false
    }
  }

  claim before Wal.end_gathering(number) { last Wal.next_step(number) returned :keep_time }
  claim before Wal.is_gathering(number) { last Wal.next_step(number) returned :keep_time }

  // Nobody sleeps unless the queue has just said to, and the end of a batch wakes those who did.
  claim before Waits.wait_for_batch { last Wal.next_step returned none }
  claim after Wal.finish_batch(_) returned _ { Waits.wake_lanes called }

  // It writes where the disk says that it ends, so it overwrites nothing and leaves no gap.
  claim before Storage.write(at, _) { last Storage.size() returned answer and answer == :ok(at) }

  // It tries to cut off a batch whose flush has failed, before it stops the log, and nothing else.
  claim after Storage.flush() returned answer { answer is :done or Storage.truncate called }
  claim before Storage.truncate { not Wal.stop called }
  claim before Storage.truncate(size) {
    flush_has_failed() and last Wal.take_batch returned batch and size == batch.at
  }

  // It only blames the disk, or stops the log, if the disk has let down this call or another.
  claim if fails :disk_failed(_) {
    Wal.add failed _
      or Wal.next_step returned :give_up(_)
      or not disk_has_worked()
      or disk_ends_elsewhere()
  }

  claim (not Wal.stop called and not Wal.abandon_batch called)
    or not disk_has_worked()
    or disk_ends_elsewhere()

  // Nor does it give up on a record for no reason. `Log.add` only fails if the log has stopped.
  claim if fails :canceled {
    Wal.add failed _
      or is_lane_canceled returned true
      or (last Waits.wait_for_batch returned end and end is not :woke)
  }

  if is_lane_canceled() { fail :canceled }

  (number, waits) = Wal.add(record)
  var step = Wal.next_step(number)
  loop {
    invariant last Wal.next_step(number) returned answer and answer == step
    invariant step == :lead or not Wal.next_step returned :lead

    step = match step {
      some(:acknowledge) => return number
      some(:lead) => {
        lead(number, waits)
        return number
      }
      some(:keep_time) => keep_time(number, waits)
      some(:give_up(reason)) => fail :disk_failed(reason)
      none => {
        if waits.wait_for_batch() is not :woke { fail :canceled }
        Wal.next_step(number)
      }
    }
  }
}

// Returns how many batches of records have been flushed since the log was opened.
pub fn Log.flushes(self) -> Size { @queue.flushes }

// If a panic or a limit stops the timekeeper, this has one of the others lead.
unique type Timekeeping { number: Size } cleanup Wal.abandon_gathering(number)

// Gives the other callers time to gather, and returns this one's next step. Usually the last of
// them leads, and this returns when the batch has ended. If time runs out first, or this caller is
// canceled, the gathering ends.
fn keep_time(number: Size, waits: Waits) -> Step? {
  timekeeping = Timekeeping { number }
  is_led = waits.batch_ended.wait_until(waits.gather_time, () => not Wal.is_gathering(number))
  if not is_led { Wal.end_gathering(number) }

  // Ending the gathering wakes nobody, so the others depend on this caller until it has asked.
  step = Wal.next_step(number)
  timekeeping.cancel_cleanup()
  step
}

// If a panic or a limit stops the leader, this keeps the others from waiting for it forever.
unique type Leadership { number: Size } cleanup Wal.abandon_batch(number)

// Flushes every record that's been added so far, of which `number` is one, or else stops the log.
fn lead(number: Size, waits: Waits) fails Error {
  leadership = Leadership { number }

  // Any other tasks on this thread that are about to append can still join the batch.
  _ = tasks.sleep(0s)

  // The others are counting on the leader, so it carries on even if its own caller is canceled.
  as_cleanup(commit_batch) catch e {
    Wal.stop(if e is :disk_failed(reason) { reason } else { "a flush was canceled" })
    leadership.cancel_cleanup()
    fail e
  }

  // The wake has to come after the lock is released. Otherwise the threads that it wakes take the
  // leader's processor, and spin on the lock that it still holds.
  waits.wake_lanes()
  leadership.cancel_cleanup()
}

const abandoned = "a flush was abandoned"
const ends_elsewhere = "it doesn't end where the log does"

fn commit_batch() fails Error {
  batch = Wal.take_batch()
  at = batch.at
  sealed = batch.seal()

  // Something else has changed the disk, or it's another log's. A write would destroy records, or
  // leave a gap that no recovery gets past.
  if disk_size() != at { fail :disk_failed(ends_elsewhere) }

  write(at, sealed.bytes)
  flush() catch e {
    // These bytes may read back though no flush will ever save them, so a recovery mustn't build on
    // them. The log stops for the flush's failure, whether or not they can be cut off.
    truncate(at) catch _ {}
    fail e
  }

  Wal.finish_batch(sealed.checksum)
}

// These are the steps that hold the log's lock. Keep them short, since a thread that loses its
// processor in one leaves the others spinning. A program has no use for their types, but every type
// in a port's operations has to be public.
//
// Each claims to do just what the queue's method does, so that the queue's claims hold of the log.

pub type Batch = commit_queue.Batch
pub type Step = commit_queue.Step
pub type Tail = fragments.Tail

internal fn Log.add(edit self, record: [u8]) -> (Size, Waits) fails Error {
  claim if old @queue.phase is :stopped(_) {
    fails :disk_failed(_) and identical(@queue, old @queue)
  } else {
    succeeds and identical((@queue, result.0), after_add(old @queue, record))
  }

  claim if succeeds { identical(result.1, @waits) }

  if @queue.phase is :stopped(reason) { fail :disk_failed(reason) }
  (@queue.add(record), @waits)
}

internal fn Log.is_gathering(self, number: Size) -> Bool {
  claim result == @queue.is_gathering(number)

  @queue.is_gathering(number)
}

internal fn Log.end_gathering(edit self, number: Size) {
  claim identical(@queue, after_end_gathering(old @queue, number))

  @queue.end_gathering(number)
}

internal fn Log.abandon_gathering(edit self, number: Size) uses tasks {
  claim identical(@queue, after_end_gathering(old @queue, number))
  claim Waits.wake_lanes(@waits) called

  @queue.end_gathering(number)
  @waits.wake_lanes()
}

internal fn Log.next_step(edit self, number: Size) -> Step? {
  claim identical((@queue, result), after_next_step(old @queue, number))

  @queue.next_step(number)
}

internal fn Log.take_batch(edit self) -> Batch {
  claim identical((@queue, result), after_take_batch(old @queue))

  @queue.take_batch()
}

internal fn Log.finish_batch(edit self, checksum: u64) {
  spec finished = after_finish_batch(old @queue, checksum)
  claim identical(
    @queue,
    if @reason_to_stop is some(reason) { after_stop(finished, reason) } else { finished },
  )

  @queue.finish_batch(checksum)
  if @reason_to_stop is some(reason) { @queue.stop(reason) }
}

// Stops the log, unless this record's batch has finished. The next leader may be writing then.
internal fn Log.abandon_batch(edit self, number: Size) uses tasks {
  claim identical(
    @queue,
    if number < @queue.safe { old @queue } else { after_stop(old @queue, abandoned) },
  )
  claim Waits.wake_lanes(@waits) called

  if number >= @queue.safe { @queue.stop(abandoned) }
  @waits.wake_lanes()
}

internal fn Log.stop(edit self, reason: Str) uses tasks {
  claim identical(@queue, after_stop(old @queue, reason))
  claim Waits.wake_lanes(@waits) called

  @queue.stop(reason)
  @waits.wake_lanes()
}

// These turn each of Storage's answers, other than success, into a failure.

fn disk_size() -> Size fails Error {
  match Storage.size() {
    :ok(size) => size
    :failed(reason) => fail :disk_failed(reason)
    :timed_out | :canceled | :malformed => fail unanswered()
  }
}

fn read(at: Size, count: Size) -> List<u8> fails Error {
  match Storage.read(at, count) {
    :ok(bytes) if bytes.size == count => bytes
    // A short read would look like a torn tail, and good records would be truncated.
    :ok(_) => fail :disk_failed("a read returned the wrong number of bytes")
    :failed(reason) => fail :disk_failed(reason)
    :timed_out | :canceled | :malformed => fail unanswered()
  }
}

fn write(at: Size, bytes: [u8]) fails Error {
  match Storage.write(at, bytes) {
    :done => {}
    :failed(reason) => fail :disk_failed(reason)
    :timed_out | :canceled | :malformed => fail unanswered()
  }
}

fn truncate(size: Size) fails Error {
  match Storage.truncate(size) {
    :done => {}
    :failed(reason) => fail :disk_failed(reason)
    :timed_out | :canceled | :malformed => fail unanswered()
  }
}

fn flush() fails Error {
  match Storage.flush() {
    :done => {}
    :failed(reason) => fail :disk_failed(reason)
    :timed_out | :canceled | :malformed => fail unanswered()
  }
}

fn create_spare() fails Error | SpareFailed {
  match Storage.create_spare() {
    :done => {}
    :failed(reason) => fail SpareFailed { reason }
    :timed_out | :canceled | :malformed => fail unanswered()
  }
}

fn write_spare(at: Size, bytes: [u8]) fails Error | SpareFailed {
  match Storage.write_spare(at, bytes) {
    :done => {}
    :failed(reason) => fail SpareFailed { reason }
    :timed_out | :canceled | :malformed => fail unanswered()
  }
}

fn flush_spare() fails Error | SpareFailed {
  match Storage.flush_spare() {
    :done => {}
    :failed(reason) => fail SpareFailed { reason }
    :timed_out | :canceled | :malformed => fail unanswered()
  }
}

fn promote_spare() fails Error {
  match Storage.promote_spare() {
    :done => {}
    :failed(reason) => fail :disk_failed(reason)
    :timed_out | :canceled | :malformed => fail unanswered()
  }
}

fn remove_spare() fails Error {
  match Storage.remove_spare() {
    :done | :missing => {}
    :failed(reason) => fail :disk_failed(reason)
    :timed_out | :canceled | :malformed => fail unanswered()
  }
}

fn flush_folder() fails Error {
  match Storage.flush_folder() {
    :done => {}
    :failed(reason) => fail :disk_failed(reason)
    :timed_out | :canceled | :malformed => fail unanswered()
  }
}

fn unanswered() -> Error {
  if is_lane_canceled() { :canceled } else { :disk_failed("no answer") }
}
