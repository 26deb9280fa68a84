import tasks
import ../../storage { Storage }

// Passes calls on to the disk, except that a read takes a second, and may then panic.
pub data SlowReads { panics: Bool = false }

pub SlowReads is Storage {
  forward size, write, truncate, flush
  forward create_spare, write_spare, flush_spare, promote_spare, remove_spare, flush_folder

  fn read(self, at: Size, count: Size) -> Storage.read {
    if tasks.sleep(1s) is not :woke { return :canceled }
    if @panics { panic("a bug in the driver") }
    Storage.read(at, count)
  }
}
