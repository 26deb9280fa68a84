// What the log needs from a disk. simulated_disk.stet has one, and a program may provide its own.

pub module

// A folder with the log's file in it, and during a checkpoint or a recovery, a spare file that will
// replace that. Every call sees the changes before it at once, but a power cut may lose or garble
// any of those until they've been flushed. A failure holds its reason.
//
// Once a call has ended, in whatever way, it must change nothing more. The log may be opened again
// at once, and a late change would land on the new one's records. So a call that has handed its
// change to another thread has to wait for that, even past a cancel or a deadline.
//
// Calls come from any of the log's callers' threads. It makes one at a time, except that a
// checkpoint and any number of readings may call `size` and `read` at once, even while an append
// uses the disk. Those reads are only of bytes that have been flushed, and none is made while
// there's a call about the spare file or the folder.
pub port Storage {
  // These five are about the log's file.
  size() within forever -> ok(Size) | failed(Text)

  // Returns exactly `count` bytes. The log never reads past the end.
  read(at: Size, count: Size) within forever -> ok(List<u8>) | failed(Text)

  // The log only ever writes at the end, as `size` has just given it. If anything else could write
  // in between, refuse any other `at`.
  write(at: Size, bytes: [u8]) keeps within forever -> done | failed(Text)

  truncate(size: Size) keeps within forever -> done | failed(Text)

  // `:done` promises that every change made to the file before the call will survive a power cut,
  // apart from any that an earlier flush failed to save. Those may read back and yet be lost, along
  // with whatever is written near them, until the file is truncated to before them.
  flush() keeps within forever -> done | failed(Text)

  // Makes an empty spare file, in place of any that's there.
  create_spare() keeps within forever -> done | failed(Text)

  // These are `write` and `flush` for the spare file.
  write_spare(at: Size, bytes: [u8]) keeps within forever -> done | failed(Text)
  flush_spare() keeps within forever -> done | failed(Text)

  // Renames the spare file over the log's, so that it's the log's file from now on. A power cut may
  // undo that, but has to leave one file or the other under the log's name.
  promote_spare() keeps within forever -> done | failed(Text)

  remove_spare() keeps within forever -> done | missing | failed(Text)

  // `:done` promises that no power cut will undo any creation, renaming or removal from before the
  // call, even by an earlier run of the program. It needn't save the files' bytes.
  flush_folder() keeps within forever -> done | failed(Text)
}
