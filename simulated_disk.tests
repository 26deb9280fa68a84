with Platter = SimulatedDisk.new([1, 2, 3]), Storage = Drive { flush_time: 1s }

// What a cut could leave on the disk now.
fn outcomes() -> List<List<u8>> { List.filled_by(300, seed => Platter.cut_power(seed)) }

test "reads see changes at once" {
  expect Storage.truncate(2) is :done
  expect Storage.write(2, [8, 9]) is :done
  expect Storage.size() is :ok(4)
  expect Storage.read(1, 3) == :ok([2, 8, 9])
  expect Storage.read(1, 4) is :failed(_)
  expect Storage.write(3, [0]) is :failed(_)
}

test "a cut preserves what was flushed" (flushed: List<u8>, unflushed: List<u8>, seed: Int) {
  expect Storage.write(3, flushed) is :done
  expect Storage.flush() is :done
  expect Storage.write(3 + flushed.size, unflushed) is :done
  expect Platter.cut_power(seed).starts_with(concat([[1, 2, 3], flushed]))
}

test "a cut preserves a disk that's larger than the pieces that it's copied in" {
  bytes = List.filled_by(150_000, i => u8(i % 251))
  var disk = SimulatedDisk.new(bytes)
  expect disk.cut_power(0) == bytes
}

test "a write that wasn't flushed may be kept, lost, torn, holed or garbled" {
  expect Storage.write(3, [7, 7]) is :done
  tails = outcomes().map(bytes => copy bytes[3..])
  expect tails.has([7, 7]) and tails.has([]) and tails.has([7]) and tails.has([0, 7])
  expect tails.any(tail => tail is [a, 7] and (a ^ 7).count_ones() == 1)
  expect tails.any(tail => tail is [a, b] and a > 7 and b > 7)
}

test "a truncation that wasn't flushed may be undone, even under a later write" {
  expect Storage.truncate(1) is :done
  expect Storage.write(1, [9]) is :done
  seen = outcomes()
  expect seen.has([1]) and seen.has([1, 2, 3]) and seen.has([1, 9]) and seen.has([1, 9, 3])
}

test "a flush doesn't cover a write that's made while it runs" {
  _ = tasks.all(
    () => Storage.flush(),
    () => {
      _ = tasks.sleep(500ms)
      Storage.write(3, [7])
    },
  )

  expect outcomes().has([1, 2, 3])
}

test "a short flush that's canceled saves nothing" with Storage = Drive { flush_time: 100us } {
  expect Storage.write(3, [7]) is :done
  expect tasks.race(() => Storage.flush(), () => {}).0 is :canceled
  expect outcomes().has([1, 2, 3])
}

test "the power can fail during a chosen call, and stays off" {
  Platter.cut_power_after(1)
  expect Storage.write(3, [7]) is :done
  expect Storage.flush() is :failed(_)
  expect Storage.size() is :failed(_) and Storage.read(0, 1) is :failed(_)
  expect Storage.truncate(0) is :failed(_) and Storage.write(4, [7]) is :failed(_)
  expect outcomes().has([1, 2, 3]) and outcomes().all(bytes => 3 <= bytes.size <= 4)
}

fn file_outcomes() -> List<Files> {
  List.filled_by(300, seed => Platter.cut_power_to_files(seed))
}

fn make_spare() {
  expect Storage.create_spare() is :done
  expect Storage.write_spare(0, [7, 7]) is :done
}

test "a spare file replaces the log's at once" {
  make_spare()
  expect Storage.size() is :ok(3)
  expect Storage.promote_spare() is :done
  expect Storage.write(2, [8]) is :done
  expect Storage.read(0, 3) == :ok([7, 7, 8])

  expect Storage.remove_spare() is :missing and Storage.promote_spare() is :failed(_)
  expect Storage.write_spare(0, [1]) is :failed(_) and Storage.flush_spare() is :failed(_)
}

test "a flushed spare file may vanish until the folder is flushed" {
  make_spare()
  expect Storage.flush_spare() is :done and Storage.flush() is :done
  expect Set.of(file_outcomes().map(files => files.spare)) == Set.of<List<u8>?>([none, [7, 7]])
}

test "a rename may be undone until the folder is flushed, with all that was written since" {
  make_spare()
  expect Storage.flush_spare() is :done and Storage.promote_spare() is :done
  expect Storage.write(2, [8]) is :done and Storage.flush() is :done
  seen = file_outcomes()
  expect seen.all(files => files.log is [1, 2, 3] | [7, 7, 8])
  expect seen.has(Files { log: [1, 2, 3] }) and seen.has(Files { log: [7, 7, 8] })
  expect seen.has(Files { log: [1, 2, 3], spare: [7, 7, 8] })
}

test "flushing the folder saves a rename, but not the file's bytes" {
  make_spare()
  expect Storage.flush() is :done
  expect Storage.promote_spare() is :done and Storage.flush_folder() is :done
  seen = file_outcomes()
  expect seen.all(files => files.log.size <= 2 and files.spare is none)
  expect seen.has(Files { log: [] }) and seen.has(Files { log: [0, 7] })
}

test "a removal may be undone until the folder is flushed" {
  start = Files { log: [1], spare: [2, 3] }
  is_flushed = each(false, true)
  with Platter = SimulatedDisk.from_files(start), Storage = Drive { flush_time: 1s } {
    expect Storage.remove_spare() is :done
    if is_flushed { expect Storage.flush_folder() is :done }
    expect file_outcomes().has(Files { log: [1] }) and file_outcomes().has(start) != is_flushed
  }
}

test "a flush of the folder doesn't cover a rename that's made while it runs" {
  make_spare()
  _ = tasks.all(
    () => Storage.flush_folder(),
    () => {
      _ = tasks.sleep(500ms)
      Storage.promote_spare()
    },
  )

  expect outcomes().has([1, 2, 3])
}

test "a file is freed once no cut can bring it back" {
  var disk = SimulatedDisk.new([1])
  expect disk.create_spare() is :done and disk.promote_spare() is :done and disk.files.size == 2
  expect disk.flush(disk.folder_changes()) and disk.files.size == 1
}

// The plain version of the log's file, which keeps what was flushed as a second copy. It shares
// only the tearing of a write with the real one.
type PlainChange = write(Size, List<u8>) | truncate(Size)

type PlainDisk { flushed: List<u8>, unflushed: List<PlainChange> = [] }

fn PlainDisk.after(self, changes: Size) -> List<u8> {
  var bytes = copy @flushed
  for change in @unflushed[..changes] {
    match change {
      :write(_, written) => bytes.extend(written)
      :truncate(size) => bytes.truncate(size)
    }
  }

  bytes
}

fn PlainDisk.cut_power(self, seed: Int) -> List<u8> {
  var rng = random.new(seed), surviving = copy @flushed
  for change in @unflushed {
    match change {
      :truncate(size) => if rng.chance(0.5) { surviving.truncate(size) }
      :write(at, bytes) => write_unreliably(edit surviving, at, bytes, edit rng)
    }
  }

  surviving
}

// A flush leaves out this many of the latest changes, as if they were made while it ran.
type DiskStep = write(List<u8>) | truncate(u8) | flush(LateChanges)
type LateChanges = Int where 0 <= it <= 3

test "the disk agrees with the plain version" (start: List<u8>, steps: List<DiskStep>, seed: Int) {
  var disk = SimulatedDisk.new(start), plain = PlainDisk { flushed: start }
  for step in steps {
    match step {
      :write(bytes) => {
        at = plain.after(plain.unflushed.size).size
        expect disk.write(at, bytes) is :done
        plain.unflushed.push(:write(at, bytes))
      }
      :truncate(size) => {
        expect disk.truncate(size) is :done
        plain.unflushed.push(:truncate(size))
      }
      :flush(late) => {
        :file(id, changes) = disk.log_changes() else panic("the log is a file")
        expect disk.flush(:file(id, changes - late))
        saved = max(plain.unflushed.size - late, 0)
        plain.flushed = plain.after(saved)
        plain.unflushed.remove_range(0, saved)
      }
    }

    seen = plain.after(plain.unflushed.size)
    expect disk.size() == :ok(seen.size) and disk.read(0, seen.size) == :ok(seen)

    var unlucky = copy disk
    expect unlucky.cut_power(seed) == plain.cut_power(seed)
  }
}
