// A disk that passes calls on to the one around it, except for those that it's given a fault for.

import tasks
import ../../storage { Storage }

pub type Fault =
  | no_fault
  // The call takes this long, and fails with "interrupted" if its caller gives up meanwhile.
  | stall(Duration)
  // It fails at once, with "worn out".
  | wear_out
  // It panics after a second.
  | bug

pub data FaultyDisk {
  on_size: Fault = :no_fault,
  on_read: Fault = :no_fault,
  on_write: Fault = :no_fault,
  on_rename: Fault = :no_fault,
  // What a read answers in place of failing.
  failed_read: Storage.read? = none,
}

pub const slow_reads = FaultyDisk { on_read: :stall(1s), failed_read: :canceled }

// Returns the reason if the call has to fail.
fn Fault.strike(self) -> Text? {
  match self {
    :no_fault => none
    :stall(time) => if tasks.sleep(time) is :woke { none } else { "interrupted" }
    :wear_out => "worn out"
    :bug => {
      _ = tasks.sleep(1s)
      panic("a bug in the driver")
    }
  }
}

pub FaultyDisk is Storage {
  forward truncate, flush, create_spare, write_spare, flush_spare, remove_spare, flush_folder

  fn size(self) -> Storage.size {
    reason = @on_size.strike() else return Storage.size()
    :failed(reason)
  }

  fn read(self, at: Size, count: Size) -> Storage.read {
    reason = @on_read.strike() else return Storage.read(at, count)
    @failed_read else :failed(reason)
  }

  fn write(self, at: Size, bytes: [u8]) -> Storage.write {
    reason = @on_write.strike() else return Storage.write(at, bytes)
    :failed(reason)
  }

  fn promote_spare(self) -> Storage.promote_spare {
    reason = @on_rename.strike() else return Storage.promote_spare()
    :failed(reason)
  }
}
