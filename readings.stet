// Hands a program the records that it has missed, while the lanes go on appending.
//
// A reading first copies what it will hand over, from the records that are safe. Appends only add
// to the file, so they needn't wait for that, but a checkpoint replaces it, so the two take turns.
// The program is only called once the turn is over, so however slow it is, it holds up nobody.

part of lanelog

// A reading asked for a number above `next`, which is the one just after the last safe record.
pub data TooFarAhead { next: Size }

TooFarAhead is Shown {
  fn text(self) -> Text { "the log can't be read from beyond number {@next} yet" }
}

// Calls `replay` with each safe record and its number, in order, from number `first` on. If a
// summary already stands for that record, it calls `restore` with the summary and its count, and
// then `replay` with the records after those. Returns the number to ask for next time.
//
// Any number of threads may read at once, and the closures may take as long as they like. All that
// they're to be handed is held in memory meanwhile.
//
// If the closures fail or are canceled, only this reading ends. For that to be so of a panic, call
// this inside `tasks.isolated`. If the log itself fails with `:disk_failed`, it has stopped, and
// nothing was handed over. That includes finding damage.
pub fn read_from<State, E>(
  first: Size,
  edit state: State,
  restore: fn(edit State, [u8], Size) fails E,
  replay: fn(edit State, [u8], Size) fails E,
) -> Size fails Error | TooFarAhead | E uses Wal, storage.Storage, tasks {
  // It changes nothing on the disk, though the program's closures may.
  claim never uses Storage except [Storage.size, Storage.read, restore, replay]

  // It hands over all that it copied, once each: any summary, and then the records by number.
  claim before show_summary(_, _, summary, count) {
    last copy_missed(first) returned missed
      and missed.summary == summary
      and count == missed.first
      and not show_summary called
      and not show_record called
  } except [restore, replay]

  claim before show_record(_, _, record, number) {
    last copy_missed(first) returned missed
      and number == missed.first + show_record.calls.size
      and missed.records.get(number - missed.first) == record
  } except [restore, replay]

  claim if succeeds {
    (last copy_missed(first) returned missed
        and result == missed.next
        and show_record.calls.size == missed.records.size
        and (show_summary called or missed.summary is none))
      or (last Wal.safe_records returned safe and first == safe.count and result == first)
  } except [restore, replay]

  // It only goes on for the number of a safe record.
  claim before copy_missed { last Wal.safe_records returned safe and first < safe.count } except [
    restore,
    replay,
  ]

  if is_caller_canceled() { fail Error.canceled }

  next = Wal.safe_records().count
  if first > next { fail TooFarAhead { next } }
  if first == next { return next }

  missed = copy_missed(first)
  if missed.summary is some(summary) { show_summary(edit state, restore, summary, missed.first) }
  for i, record in missed.records {
    if is_caller_canceled() { fail Error.canceled }
    show_record(edit state, replay, record, missed.first + i)
  }

  // A program whose waits were cut short may not have finished with the last thing it was handed.
  if is_caller_canceled() { fail Error.canceled }
  missed.next
}

// A claim can't see the calls of a closure, so a reading's have to go through these two.
fn show_summary<State, E>(
  edit state: State,
  restore: fn(edit State, [u8], Size) fails E,
  summary: [u8],
  count: Size,
) fails E {
  restore(edit state, summary, count)
}

fn show_record<State, E>(
  edit state: State,
  replay: fn(edit State, [u8], Size) fails E,
  record: [u8],
  number: Size,
) fails E {
  replay(edit state, record, number)
}

// What a reading hands over: the records from number `first` up to `next`, after any summary of
// those before. It's filled in as a recovery's state is, from the start of the log.
type Missed { first: Size, next: Size = 0, summary: List<u8>? = none, records: List<List<u8>> = [] }
  claim @records.size == max(@next - @first, 0)

fn Missed.restore(edit self, summary: [u8], count: Size) {
  require @next == 0 and @summary is none

  claim (@summary is not none) == (old @first < count) and @next == count
  claim if @summary is some(kept) {
    kept == summary and @first == count
  } else {
    @first == old @first
  }

  @next = count
  if @first < count {
    @first = count
    @summary = copy summary
  }
}

fn Missed.replay(edit self, record: [u8]) {
  // A record that was asked for is kept under its own number, and no other changes its number.
  claim if old @next >= @first { @records.get(old @next - @first) == record }
  claim (old @records).is_prefix_of(@records) and @next == old @next + 1
  claim @first == old @first and @summary == old @summary

  if @next >= @first { @records.push(record) }
  @next += 1
}

// However a reading's turn ends, this lets a checkpoint have the file.
unique type Reading { ticket: Size } cleanup Wal.end_reading(ticket)

fn copy_missed(first: Size) -> Missed fails Error {
  // It changes nothing on the disk.
  claim never uses Storage except [Storage.size, Storage.read]

  // It only uses the file during its own turn, and only for what was safe once that had begun.
  claim before Wal.safe_records {
    last Wal.begin_reading returned begun and last Wal.may_read(begun.0) returned true
  }

  claim before replay_covered(_, _, _, covered, _) {
    last Wal.safe_records returned safe and covered == safe
  }

  claim before Storage.size { Wal.safe_records returned _ and not Wal.end_reading called }
  claim before Storage.read(at, count) {
    not Wal.end_reading called
      and last Wal.safe_records returned safe
      and at + count <= safe.tail.size
  }

  claim if succeeds { replay_covered returned _ }

  // It ends its turn.
  claim after Wal.begin_reading() returned _ { Wal.end_reading called }
  claim if succeeds {
    last Wal.begin_reading returned begun
      and every Wal.end_reading(ticket) returned _ { ticket == begun.0 }
  }

  // If it blames the disk, the log has stopped. If it succeeds, it hasn't held up the lanes.
  claim if fails :disk_failed(_) {
    Wal.safe_records failed _
      or (Wal.stop called
        and after Wal.stop(_, _) returned _ { last Wal.has_leader returned false })
  }

  claim if succeeds { Wal.stop never called }
  claim before Wal.stop(by, _) { by is :reader }
  claim Wal.pause never called

  (ticket, waits) = Wal.begin_reading()
  reading = Reading { ticket }
  if not waits.turn_ended.wait_until(forever, () => Wal.may_read(ticket)) { fail :canceled }

  // Until it was this reading's turn, a checkpoint could have moved them.
  covered = Wal.safe_records()
  var missed = Missed { first }
  _ = replay_covered(edit missed, Missed.restore, Missed.replay, covered, waits)
  _ = take reading
  missed
}

// These are a reading's steps that hold the log's lock.

internal fn Log.safe_records(self) -> Covered fails Error {
  claim fails == (@queue.phase is :stopped(_))
  claim if succeeds {
    result.count == @queue.safe and result.tail == @queue.safe_tail()
  }

  if @queue.phase is :stopped(reason) { fail :disk_failed(reason) }
  Covered { count: @queue.safe, tail: @queue.safe_tail() }
}

internal fn Log.begin_reading(edit self) -> (Size, Waits) {
  claim identical((@turns, result.0), after_join(old @turns))
  claim identical((@queue, result.1), (old @queue, @waits))

  (@turns.join(), @waits)
}

internal fn Log.may_read(self, ticket: Size) -> Bool {
  claim result == @turns.may_read(ticket)

  @turns.may_read(ticket)
}

internal fn Log.end_reading(edit self, ticket: Size) uses tasks {
  claim identical((@turns, @queue), (after_leave(old @turns, ticket), old @queue))
  claim if @turns.may_replace() { Waits.wake_next_turn(@waits) called }

  @turns.leave(ticket)
  if @turns.may_replace() { @waits.wake_next_turn() }
}
