// Opens the log again as soon as README.md allows, when a change to the disk has been held up.

import lanelog { Wal }
import tasks
import ../plain { image_of }
import ../storage { Storage }
import ./files { OwnFiles, disk_with }
import ./handed { open, recover, rolls }
import ./helper { HelpedDisk, Helper, Jobs, with_helpers }

with Fs, Disk, FileInfo, FileControl = disk_with(image_of(rolls(["7", "2"])).bytes),
  Helper = Jobs {},
  Storage = OwnFiles {}

test "a write that outlasts its lane's deadline loses no later roll" with Storage = HelpedDisk {} {
  with_helpers(() => {
    with Wal = open() {
      Helper.hold_up(0, 8s)
      expect tasks.limit_waits(1s, () => lanelog.append("a")) fails :canceled
    }

    numbers = with Wal = open() { [lanelog.append("b"), lanelog.append("c")] }
    _ = tasks.sleep(4s)
    records = recover().1.records
    expect records[..2] == rolls(["7", "2"])[..]
    expect records.get(numbers[0]) == "b".bytes and records.get(numbers[1]) == "c".bytes
  })
}
