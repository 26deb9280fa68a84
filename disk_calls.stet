// The log's calls of the disk, and the terms in which claims speak of them.
//
// Each function turns one operation's answers, other than success, into a failure. Every operation
// has its own type of answer, so they can't share one `match`.

part of lanelog

fn disk_size() -> Size fails Error {
  match Storage.size() {
    :ok(size) => size
    :failed(reason) => fail :disk_failed(reason)
    :timed_out | :canceled | :malformed => fail unanswered()
  }
}

fn read(at: Size, count: Size) -> List<u8> fails Error {
  match Storage.read(at, count) {
    :ok(bytes) if bytes.size == count => bytes
    // A short read would look like a torn tail, and good records would be truncated.
    :ok(_) => fail :disk_failed("a read returned the wrong number of bytes")
    :failed(reason) => fail :disk_failed(reason)
    :timed_out | :canceled | :malformed => fail unanswered()
  }
}

fn write(at: Size, bytes: [u8]) fails Error {
  match Storage.write(at, bytes) {
    :done => {}
    :failed(reason) => fail :disk_failed(reason)
    :timed_out | :canceled | :malformed => fail unanswered()
  }
}

fn truncate(size: Size) fails Error {
  match Storage.truncate(size) {
    :done => {}
    :failed(reason) => fail :disk_failed(reason)
    :timed_out | :canceled | :malformed => fail unanswered()
  }
}

fn flush() fails Error {
  match Storage.flush() {
    :done => {}
    :failed(reason) => fail :disk_failed(reason)
    :timed_out | :canceled | :malformed => fail unanswered()
  }
}

fn create_spare() fails Error | SpareFailed {
  match Storage.create_spare() {
    :done => {}
    :failed(reason) => fail SpareFailed { reason }
    :timed_out | :canceled | :malformed => fail unanswered()
  }
}

fn write_spare(at: Size, bytes: [u8]) fails Error | SpareFailed {
  match Storage.write_spare(at, bytes) {
    :done => {}
    :failed(reason) => fail SpareFailed { reason }
    :timed_out | :canceled | :malformed => fail unanswered()
  }
}

fn flush_spare() fails Error | SpareFailed {
  match Storage.flush_spare() {
    :done => {}
    :failed(reason) => fail SpareFailed { reason }
    :timed_out | :canceled | :malformed => fail unanswered()
  }
}

fn promote_spare() fails Error {
  match Storage.promote_spare() {
    :done => {}
    :failed(reason) => fail :disk_failed(reason)
    :timed_out | :canceled | :malformed => fail unanswered()
  }
}

fn remove_spare() fails Error {
  match Storage.remove_spare() {
    :done | :missing => {}
    :failed(reason) => fail :disk_failed(reason)
    :timed_out | :canceled | :malformed => fail unanswered()
  }
}

fn flush_folder() fails Error {
  match Storage.flush_folder() {
    :done => {}
    :failed(reason) => fail :disk_failed(reason)
    :timed_out | :canceled | :malformed => fail unanswered()
  }
}

fn unanswered() -> Error {
  if is_caller_canceled() { :canceled } else { :disk_failed("no answer") }
}

// Whether everything that the disk has said so far agrees with its holding these bytes.
spec fn disk_holds(disk: [u8]) -> Bool {
  reads_came_from(disk)
    and every Storage.size() returned answer {
      if answer is :ok(size) { size == disk.size }
    }
}

spec fn reads_came_from(disk: [u8]) -> Bool {
  every Storage.read(at, _) returned answer {
    if answer is :ok(bytes) { appears_at(disk, bytes, at) }
  }
}

// Whether every call of the disk so far has done all that it was asked to.
spec fn disk_has_worked() -> Bool {
  (every Storage.size() returned answer { answer is :ok(_) })
    and reads_have_worked()
    and (every Storage.write(_, _) returned answer { answer is :done })
    and (every Storage.truncate(_) returned answer { answer is :done })
    and (every Storage.flush() returned answer { answer is :done })
    and spare_and_folder_have_worked()
}

spec fn reads_have_worked() -> Bool {
  every Storage.read(_, count) returned answer { answer is :ok(bytes) and bytes.size == count }
}

spec fn spare_and_folder_have_worked() -> Bool {
  (every Storage.create_spare() returned answer { answer is :done })
    and (every Storage.write_spare(_, _) returned answer { answer is :done })
    and (every Storage.flush_spare() returned answer { answer is :done })
    and (every Storage.promote_spare() returned answer { answer is :done })
    and (every Storage.remove_spare() returned answer { answer is :done | :missing })
    and every Storage.flush_folder() returned answer { answer is :done }
}

spec fn flush_has_failed() -> Bool { last Storage.flush() returned answer and answer is not :done }
