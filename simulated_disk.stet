// A disk in memory whose power can be cut. It has two parts, since a value that threads share can't
// wait: a Platter holds the bytes, and a Drive makes flushes take time.
//
//     with Platter = SimulatedDisk.new([]), Storage = Drive { flush_time: 1ms } {
//       …
//       surviving = Platter.cut_power(seed)
//     }
//
// The power never comes back to the same disk, so nothing from before a cut can carry on by
// mistake. Make a new disk from the bytes that survived.

pub module

import random
import tasks
import ./storage { Storage }

pub locked port Platter = SimulatedDisk

// A change that hasn't been flushed, with what it takes to undo it. A write is always at the end,
// so it's undone by cutting its bytes off again.
type Change = write(Size) | truncate(Size, List<u8>)

type File {
  // What reads see. Undoing the `unflushed` changes gives what was flushed, so that needs no copy.
  current: List<u8> = [],
  unflushed: Deque<Change> = Deque(),
  flushed_changes: Size = 0,
}

// Which files have the folder's two names.
type Folder { log: FileId, spare: FileId? }
type FileId = Size

pub port type SimulatedDisk {
  files: Map<FileId, File>,
  next_file: FileId,
  folder: Folder,
  // What the folder was before each change that hasn't been flushed. A cut can bring back a file
  // that's named here, so it isn't freed yet.
  earlier_folders: Deque<Folder> = Deque(),
  flushed_folder_changes: Size = 0,
  is_on: Bool = true,
  calls_left: Size? = none,
}

// All that a disk holds. There's only a spare file if a checkpoint or a recovery was interrupted.
pub data Files { log: List<u8>, spare: List<u8>? = none }

pub fn Files.size(self) -> Int { @log.size + (@spare?.size else 0) }

// Returns a disk whose log's file holds these bytes, all of them flushed.
pub fn SimulatedDisk.new(take bytes: List<u8>) -> SimulatedDisk {
  SimulatedDisk.from_files(Files { log: bytes })
}

// Returns a disk that holds these files, all of them flushed.
pub fn SimulatedDisk.from_files(take start: Files) -> SimulatedDisk {
  Files { log, spare } = take start
  var files = Map<FileId, File>(), folder = Folder { log: 0, spare: none }
  files[0] = File { current: log }
  if take spare is some(bytes) {
    files[1] = File { current: bytes }
    folder.spare = 1
  }

  SimulatedDisk { files, next_file: 2, folder }
}

// Lets this many more calls of Storage finish. The power fails in the middle of the next one.
pub fn SimulatedDisk.cut_power_after(edit self, calls: Size) { @calls_left = calls }

// Cuts the power if it's still on, and returns what's left on the disk. The seed decides what
// happens to the changes that weren't flushed, so call it again to see another way it could have
// gone.
pub fn SimulatedDisk.cut_power_to_files(edit self, seed: Int) -> Files {
  @is_on = false

  // Each name has its own fate, and so do the bytes of each file.
  var rng = random.new(seed)
  log = @file(@surviving_folder(edit rng).log).surviving(edit rng)
  spare = @surviving_folder(edit rng).spare.map(id => @file(id).surviving(edit rng))
  Files { log, spare }
}

// The same, but returns just the log's file, which is all that a recovery reads.
pub fn SimulatedDisk.cut_power(edit self, seed: Int) -> List<u8> { @cut_power_to_files(seed).log }

fn SimulatedDisk.file(self, id: FileId) -> edit File {
  @files.get(id) else panic("a file is kept for as long as a folder names it")
}

fn SimulatedDisk.surviving_folder(self, edit rng: random.Rng) -> Folder {
  if @earlier_folders.is_empty() or rng.chance(0.5) { return @folder }
  @earlier_folders[rng.below(@earlier_folders.size)]
}

fn File.surviving(self, edit rng: random.Rng) -> List<u8> {
  // Goes back to what was flushed, and sets aside the bytes of each write, the latest first.
  var surviving = grown_copy(@current), written = List<List<u8>>()
  for i in reverse 0..@unflushed.size {
    match @unflushed[i] {
      :truncate(_, removed) => surviving.extend(removed)
      :write(at) => written.push(surviving.split_off(at))
    }
  }

  for change in @unflushed {
    match change {
      :truncate(size, _) => if rng.chance(0.5) { surviving.truncate(size) }
      :write(at) => {
        bytes = written.pop() else panic("each write was undone")
        write_unreliably(edit surviving, at, bytes, edit rng)
      }
    }
  }

  surviving
}

// A plain copy of a large disk takes new memory, since the disks before it were smaller. A list
// that grows takes over what one of them has freed, so a night of power cuts needs room for just
// two.
fn grown_copy(bytes: [u8]) -> List<u8> {
  var grown = List<u8>()
  for piece in bytes.chunks(64 * 1024) { grown.extend(piece) }
  grown
}

// Breaks a write into pieces, each of which has its own fate. So a later piece may survive where an
// earlier one left a hole, which has zeros or whatever was there before.
fn write_unreliably(edit disk: List<u8>, at: Size, bytes: [u8], edit rng: random.Rng) {
  var done = 0
  while done < bytes.size {
    left = bytes.size - done
    size = if rng.chance(0.3) { left } else { 1 + rng.below(left) }
    piece = bytes[done..done + size]
    match rng.below(6) {
      0 => {}
      1 => overwrite(edit disk, at + done, rng.bytes(size))
      2 => {
        overwrite(edit disk, at + done, piece)
        disk[at + done + rng.below(size)] ^= u8(1) << rng.below(8)
      }
      else => overwrite(edit disk, at + done, piece)
    }

    done += size
  }
}

fn overwrite(edit disk: List<u8>, at: Size, bytes: [u8]) {
  disk.grow_to(at + bytes.size, 0)
  disk[at..at + bytes.size].copy_from(bytes)
}

const no_power = "the power is off"
const no_spare = "there's no spare file"

// Counts a call that's about to finish, and returns false if the power doesn't last that long.
fn SimulatedDisk.finish_call(edit self) -> Bool {
  if @calls_left is some(left) {
    if left == 0 { @is_on = false } else { @calls_left = left - 1 }
  }

  @is_on
}

// A change that the power cut interrupts fails, but may still leave its mark.
fn SimulatedDisk.finish_change(edit self, id: FileId, take change: Change) -> Bool {
  @file(id).unflushed.push_back(change)
  @finish_call()
}

fn SimulatedDisk.change_folder(edit self, folder: Folder) -> Bool {
  @earlier_folders.push_back(replace(edit @folder, folder))
  @finish_call()
}

internal fn SimulatedDisk.size(edit self) -> Storage.size {
  if @finish_call() { :ok(@file(@folder.log).current.size) } else { :failed(no_power) }
}

internal fn SimulatedDisk.read(edit self, at: Size, count: Size) -> Storage.read {
  if not @finish_call() { return :failed(no_power) }
  current = @file(@folder.log).current
  bytes = current.slice(at, at + count) else return :failed("a read went past the end")
  :ok(copy bytes)
}

internal fn SimulatedDisk.write(edit self, at: Size, bytes: [u8]) -> Storage.write {
  @write_to(@folder.log, at, bytes)
}

internal fn SimulatedDisk.write_spare(edit self, at: Size, bytes: [u8]) -> Storage.write_spare {
  id = @folder.spare else return :failed(no_spare)
  if @write_to(id, at, bytes) is :failed(reason) { :failed(reason) } else { :done }
}

fn SimulatedDisk.write_to(edit self, id: FileId, at: Size, bytes: [u8]) -> Storage.write {
  if not @is_on { return :failed(no_power) }

  // This catches a second log on the same disk, before it overwrites the first one's records.
  edit current = @file(id).current
  if at != current.size { return :failed("a write wasn't at the end") }
  current.extend(bytes)
  if @finish_change(id, :write(at)) { :done } else { :failed(no_power) }
}

internal fn SimulatedDisk.truncate(edit self, size: Size) -> Storage.truncate {
  if not @is_on { return :failed(no_power) }
  id = @folder.log
  edit current = @file(id).current
  removed = current.split_off(min(size, current.size))
  if @finish_change(id, :truncate(size, removed)) { :done } else { :failed(no_power) }
}

internal fn SimulatedDisk.create_spare(edit self) -> Storage.create_spare {
  if not @is_on { return :failed(no_power) }
  spare = @next_file
  @next_file += 1
  @files[spare] = File {}
  if @change_folder(Folder { ..@folder, spare }) { :done } else { :failed(no_power) }
}

internal fn SimulatedDisk.promote_spare(edit self) -> Storage.promote_spare {
  if not @is_on { return :failed(no_power) }
  log = @folder.spare else return :failed(no_spare)
  if @change_folder(Folder { log, spare: none }) { :done } else { :failed(no_power) }
}

internal fn SimulatedDisk.remove_spare(edit self) -> Storage.remove_spare {
  if not @is_on { return :failed(no_power) }
  if @folder.spare is none {
    return if @finish_call() { :missing } else { :failed(no_power) }
  }

  if @change_folder(Folder { ..@folder, spare: none }) { :done } else { :failed(no_power) }
}

// What a flush is to save: the first so many changes that a file or the folder was ever given.
pub type Changes = file(Size, Int) | folder(Int)

internal fn SimulatedDisk.log_changes(self) -> Changes { @changes_to(@folder.log) }

internal fn SimulatedDisk.spare_changes(self) -> Changes? { @changes_to(try @folder.spare) }

fn SimulatedDisk.changes_to(self, id: FileId) -> Changes {
  :file(id, @file(id).flushed_changes + @file(id).unflushed.size)
}

internal fn SimulatedDisk.folder_changes(self) -> Changes {
  :folder(@flushed_folder_changes + @earlier_folders.size)
}

// Returns false if the power fails first.
internal fn SimulatedDisk.flush(edit self, changes: Changes) -> Bool {
  if not @finish_call() { return false }
  match changes {
    :file(id, count) => if edit @files.get(id) is some(file) { file.flush(count) }
    :folder(count) => @flush_folder(count)
  }

  true
}

fn File.flush(edit self, changes: Int) {
  while @flushed_changes < changes and @unflushed.pop_front() is not none { @flushed_changes += 1 }
}

fn SimulatedDisk.flush_folder(edit self, changes: Int) {
  while @flushed_folder_changes < changes and @earlier_folders.pop_front() is not none {
    @flushed_folder_changes += 1
  }

  @files.retain((id, _) => @folder.names(id) or @earlier_folders.any(folder => folder.names(id)))
}

fn Folder.names(self, id: FileId) -> Bool { @log == id or @spare == id }

// Provides Storage from the Platter around it.
pub data Drive { flush_time: Duration }

pub Drive is Storage {
  fn size(self) -> Storage.size uses Platter { Platter.size() }

  fn read(self, at: Size, count: Size) -> Storage.read uses Platter { Platter.read(at, count) }

  fn write(self, at: Size, bytes: [u8]) -> Storage.write uses Platter { Platter.write(at, bytes) }

  fn truncate(self, size: Size) -> Storage.truncate uses Platter { Platter.truncate(size) }

  // A flush saves nothing until it ends, and then only the changes from before it began.
  fn flush(self) -> Storage.flush uses Platter, tasks {
    changes = Platter.log_changes()
    if sleep_exactly(@flush_time) is not :woke { return :canceled }
    if Platter.flush(changes) { :done } else { :failed(no_power) }
  }

  fn create_spare(self) -> Storage.create_spare uses Platter { Platter.create_spare() }

  fn write_spare(self, at: Size, bytes: [u8]) -> Storage.write_spare uses Platter {
    Platter.write_spare(at, bytes)
  }

  fn flush_spare(self) -> Storage.flush_spare uses Platter, tasks {
    changes = Platter.spare_changes() else return :failed(no_spare)
    if sleep_exactly(@flush_time) is not :woke { return :canceled }
    if Platter.flush(changes) { :done } else { :failed(no_power) }
  }

  fn promote_spare(self) -> Storage.promote_spare uses Platter { Platter.promote_spare() }

  fn remove_spare(self) -> Storage.remove_spare uses Platter { Platter.remove_spare() }

  fn flush_folder(self) -> Storage.flush_folder uses Platter, tasks {
    changes = Platter.folder_changes()
    if sleep_exactly(@flush_time) is not :woke { return :canceled }
    if Platter.flush(changes) { :done } else { :failed(no_power) }
  }
}

// Linux lets a timer go off this late, and on an idle processor it does.
const timer_slack = 50us

// Sleeps for `time` and never less, but without the slack, which would turn 0.1 ms into 0.15 ms. A
// second sleep that's shorter by the slack wakes the thread just as the real one is due. Sleeps of
// 1 ms or more are only kept to the millisecond anyway.
fn sleep_exactly(time: Duration) -> tasks.WaitEnd {
  if time <= timer_slack or time >= 1ms { return tasks.sleep(time) }
  (end, _) = tasks.all(() => tasks.sleep(time), () => tasks.sleep(time - timer_slack))
  end
}
