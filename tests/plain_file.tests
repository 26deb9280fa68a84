// The simulated disk refuses a write that isn't at its end, but storage.stet doesn't ask that of a
// disk. These tests use one that writes wherever it's told to, as a file does.

import lanelog { Wal }
import ../plain { image_of }
import ../storage { Storage }
import ./helpers/handed { open }

shared type PlainFile { bytes: List<u8> = [], spare: List<u8>? = none }

PlainFile is Storage {
  fn size(self) -> Storage.size { :ok(@bytes.size) }

  fn read(self, at: Size, count: Size) -> Storage.read { :ok(copy @bytes[at..at + count]) }

  fn write(edit self, at: Size, bytes: [u8]) -> Storage.write {
    write_at(edit @bytes, at, bytes)
    :done
  }

  fn truncate(edit self, size: Size) -> Storage.truncate {
    @bytes.truncate(size)
    :done
  }

  fn flush(self) -> Storage.flush { :done }

  fn create_spare(edit self) -> Storage.create_spare {
    @spare = List<u8>()
    :done
  }

  fn write_spare(edit self, at: Size, bytes: [u8]) -> Storage.write_spare {
    edit spare = @spare else return :failed("no spare")
    write_at(edit spare, at, bytes)
    :done
  }

  fn flush_spare(self) -> Storage.flush_spare { :done }

  fn promote_spare(edit self) -> Storage.promote_spare {
    @bytes = @spare.take() else return :failed("no spare")
    :done
  }

  fn remove_spare(edit self) -> Storage.remove_spare {
    if @spare.take() is none { :missing } else { :done }
  }

  fn flush_folder(self) -> Storage.flush_folder { :done }
}

fn write_at(edit file: List<u8>, at: Size, bytes: [u8]) {
  file.grow_to(at + bytes.size, 0)
  file[at..at + bytes.size].copy_from(bytes)
}

with Storage = PlainFile {}

test "a second log on a file doesn't write over the first one's rolls" {
  second = open()
  with Wal = open() { expect lanelog.append([1]) == 0 }
  with Wal = second { expect lanelog.append([2]) fails :disk_failed(_) }
  expect Storage.bytes == image_of([[1]]).bytes
}

test "a roll isn't written over another log, whose file is the nearer Storage" {
  other = image_of([[1], [2]]).bytes
  with Wal = open(), Storage = PlainFile { bytes: other } {
    expect lanelog.append([3]) fails :disk_failed(_)
    expect Storage.bytes == other
  }
}

test "a roll isn't acknowledged after a gap, if the file is cut short while it's in use" {
  with Wal = open() {
    expect lanelog.append([1]) == 0
    expect Storage.truncate(0) is :done
    expect lanelog.append([2]) fails :disk_failed(_)
    expect Storage.bytes.is_empty()
  }
}
