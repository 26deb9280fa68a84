// The simulated disk refuses a write that isn't at its end, but storage.stet doesn't ask that of a
// disk. These tests use one that writes wherever it's told to, as a file does.

import lanelog { Wal }
import ../plain { image_of }
import ../storage { Storage }

shared type PlainFile { bytes: List<u8> = [] }

PlainFile is Storage {
  fn size(self) -> Storage.size { :ok(@bytes.size) }

  fn read(self, at: Size, count: Size) -> Storage.read { :ok(copy @bytes[at..at + count]) }

  fn write(edit self, at: Size, bytes: [u8]) -> Storage.write {
    @bytes.grow_to(at + bytes.size, 0)
    @bytes[at..at + bytes.size].copy_from(bytes)
    :done
  }

  fn truncate(edit self, size: Size) -> Storage.truncate {
    @bytes.truncate(size)
    :done
  }

  fn flush(self) -> Storage.flush { :done }
}

with Storage = PlainFile {}

fn open() -> lanelog.Log {
  lanelog.open(_ => {})
}

test "a second log on a file doesn't write over the first one's rolls" {
  second = open()
  with Wal = open() { expect lanelog.append([1]) == 0 }
  with Wal = second { expect lanelog.append([2]) fails :disk_failed(_) }
  expect Storage.bytes == image_of([[1]]).bytes
}

test "a roll isn't written over another log, whose file is the nearer Storage" {
  other = image_of([[1], [2]]).bytes
  with Wal = open(), Storage = PlainFile { bytes: other } {
    expect lanelog.append([3]) fails :disk_failed(_)
    expect Storage.bytes == other
  }
}

test "a roll isn't acknowledged after a gap, if the file is cut short while it's in use" {
  with Wal = open() {
    expect lanelog.append([1]) == 0
    expect Storage.truncate(0) is :done
    expect lanelog.append([2]) fails :disk_failed(_)
    expect Storage.bytes.is_empty()
  }
}
