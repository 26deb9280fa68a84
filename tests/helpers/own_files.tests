// A disk of one's own, as README.md's table gives it. Tests run it on std's FakeDisk, which treats
// a failed `fsync` as Linux does: what it should have saved reads back, but no later one saves it.

import io
import system { FakeDisk }
import ../../storage { Storage }

pub fn disk_with(log: [u8]) -> FakeDisk {
  var disk = FakeDisk.new()
  disk.files["log"] = copy log
  disk
}

pub data OwnFiles {}

pub OwnFiles is Storage {
  fn size(self) -> Storage.size {
    size = io.open("log").size() catch e { return :failed("{e}") }
    :ok(size)
  }

  fn read(self, at: Size, count: Size) -> Storage.read {
    found = io.open("log").read_exact(at, count) catch e { return :failed("{e}") }
    if found is some(bytes) { :ok(bytes) } else { :failed("a read went past the end") }
  }

  fn write(self, at: Size, bytes: [u8]) -> Storage.write {
    existing("log").write_at(at, bytes) catch e { return :failed("{e}") }
    :done
  }

  fn truncate(self, size: Size) -> Storage.truncate {
    existing("log").resize(size) catch e { return :failed("{e}") }
    :done
  }

  fn flush(self) -> Storage.flush {
    existing("log").sync() catch e { return :failed("{e}") }
    :done
  }

  fn create_spare(self) -> Storage.create_spare {
    io.open_to_write("spare", durable: false).resize(0) catch e { return :failed("{e}") }
    :done
  }

  fn write_spare(self, at: Size, bytes: [u8]) -> Storage.write_spare {
    existing("spare").write_at(at, bytes) catch e { return :failed("{e}") }
    :done
  }

  fn flush_spare(self) -> Storage.flush_spare {
    existing("spare").sync() catch e { return :failed("{e}") }
    :done
  }

  fn promote_spare(self) -> Storage.promote_spare {
    io.rename("spare", "log", durable: false) catch e { return :failed("{e}") }
    :done
  }

  fn remove_spare(self) -> Storage.remove_spare {
    is_there = io.exists("spare") catch e { return :failed("{e}") }
    if not is_there { return :missing }
    io.remove("spare", durable: false) catch e { return :failed("{e}") }
    :done
  }

  fn flush_folder(self) -> Storage.flush_folder {
    io.sync_parent("log") catch e { return :failed("{e}") }
    :done
  }
}

fn existing(path: Path) -> io.File { io.open_to_write(path, create: false) }
