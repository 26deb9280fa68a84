// A disk whose changes are made by helpers, any one of which can be held up. They're tasks here,
// where a program would have threads.

import tasks
import ../../storage { Storage }
import ./own_files { OwnFiles }

pub shared port Helper = Jobs { hold_up, is_idle, post, next, finish, is_done }

pub type Change = write(Size, List<u8>) | truncate(Size) | write_spare(Size, List<u8>) | promote
pub data Job { id: Size, delay: Duration, change: Change }

pub data Jobs {
  posted: Size = 0,
  delays: Map<Size, Duration> = Map(),
  waiting: Deque<Job> = Deque(),
  done: Set<Size> = Set(),
}

const changed = tasks.Notify.new()

// Lets so many more changes through, and holds up the next.
fn Jobs.hold_up(edit self, after: Size, delay: Duration) { @delays[@posted + after] = delay }

fn Jobs.is_idle(self) -> Bool { @done.size == @posted }

fn Jobs.post(edit self, take change: Change) -> Size {
  id = @posted
  @posted += 1
  @waiting.push_back(Job { id, delay: @delays.get(id) else 0s, change })
  changed.wake_all()
  id
}

fn Jobs.next(edit self) -> Job? { @waiting.pop_front() }

fn Jobs.finish(edit self, id: Size) {
  @done.add(id)
  changed.wake_all()
}

fn Jobs.is_done(self, id: Size) -> Bool { @done.has(id) }

// Runs the helpers for as long as `play` takes.
pub fn with_helpers<E>(play: fn() fails E) {
  tasks.cancel_when(
    play,
    () => tasks.workers(() => changed.wait_for_item(() => Helper.next()), job => carry_out(job)),
  )
}

fn carry_out(job: Job) {
  if tasks.sleep(job.delay) is not :woke { return }
  with Storage = OwnFiles {} {
    // Only a change that nobody is waiting for can fail here, by finding its file gone.
    match job.change {
      :write(at, bytes) => _ = Storage.write(at, bytes)
      :truncate(size) => _ = Storage.truncate(size)
      :write_spare(at, bytes) => _ = Storage.write_spare(at, bytes)
      :promote => _ = Storage.promote_spare()
    }
  }

  Helper.finish(job.id)
}

// Returns false if the wait for the helper is cut short. As README.md asks, no cancel does that.
fn have_made(take change: Change) -> Bool {
  id = Helper.post(change)
  tasks.uncanceled(forever, () => changed.wait_until(forever, () => Helper.is_done(id)))
}

pub data HelpedDisk {}

pub HelpedDisk is Storage {
  forward size, read, flush, create_spare, flush_spare, remove_spare, flush_folder

  fn write(self, at: Size, bytes: [u8]) -> Storage.write {
    if have_made(:write(at, copy bytes)) { :done } else { :canceled }
  }

  fn truncate(self, size: Size) -> Storage.truncate {
    if have_made(:truncate(size)) { :done } else { :canceled }
  }

  fn write_spare(self, at: Size, bytes: [u8]) -> Storage.write_spare {
    if have_made(:write_spare(at, copy bytes)) { :done } else { :canceled }
  }

  fn promote_spare(self) -> Storage.promote_spare {
    if have_made(:promote) { :done } else { :canceled }
  }
}
