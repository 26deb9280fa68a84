// A program that just remembers what the log hands it.

import lanelog
import ../../simulated_disk { Drive, Files, Platter, SimulatedDisk }
import ../../storage { Storage }

pub data Handed { summary: List<u8>? = none, count: Size = 0, records: List<List<u8>> = [] }

pub fn Handed.restore(edit self, summary: [u8], count: Size) {
  expect self == Handed {}
  @summary = copy summary
  @count = count
}

pub fn Handed.replay(edit self, record: [u8]) { @records.push(record) }

// Recovers the log, and checks that it reports just what it handed over.
pub fn recover() -> (lanelog.Log, Handed) {
  var handed = Handed {}
  log = lanelog.recover(edit handed, Handed.restore, Handed.replay)
  expect log.summarized == handed.count and log.recovery.records == handed.records.size
  (log, handed)
}

pub fn open() -> lanelog.Log { recover().0 }

// Recovers from a copy of this disk, and checks that no spare file is left there.
pub fn recovered_from(disk: Files) -> Handed {
  with Platter = SimulatedDisk.from_files(disk), Storage = Drive { flush_time: 1ms } {
    (_, handed) = recover()
    expect Platter.cut_power_to_files(0).spare is none
    handed
  }
}

pub fn append_all(texts: [Str]) -> List<Size> { texts.map(text => lanelog.append(text)) }

// A failure of the program's own.
pub data Unreadable {}

// Takes a checkpoint that answers with `summary`. Returns its count, and what it was handed.
pub fn checkpoint(summary: [u8]) -> (Size, Handed) {
  var seen = Handed {}
  count = checkpoint_by(handed => {
    seen = handed
    copy summary
  })

  (count, seen)
}

pub fn checkpoint_by<E>(summarize: fn(Handed) -> List<u8> fails E) -> Size {
  lanelog.checkpoint(Handed {}, Handed.restore, Handed.replay, summarize)
}

pub fn rolls(texts: [Str]) -> List<List<u8>> { texts.map(text => copy text.bytes) }

// What a log hands over if it has this checkpoint, and then these records.
pub fn summary_and(summary: [u8], count: Size, later: [Str]) -> Handed {
  Handed { summary: copy summary, count, records: rolls(later) }
}

// What a reading has handed over: any summary with its count, and each record with its number.
pub data Screen { summary: (List<u8>, Size)? = none, records: List<(List<u8>, Size)> = [] }

pub fn Screen.restore(edit self, summary: [u8], count: Size) {
  expect self == Screen {}
  @summary = (copy summary, count)
}

pub fn Screen.replay(edit self, record: [u8], number: Size) { @records.push((copy record, number)) }

// Returns what the reading returned, and what it handed over.
pub fn read_from(first: Size) -> (Size, Screen) {
  read_while(first, _ => {})
}

// The same, but calls `dwell` with each record's number once it's been handed that.
pub fn read_while<E>(first: Size, dwell: fn(Size) fails E) -> (Size, Screen) {
  var screen = Screen {}
  next = lanelog.read_from(first, edit screen, Screen.restore, (seen, record, number) => {
    seen.replay(record, number)
    dwell(number)
  })

  (next, screen)
}

pub fn shown(records: [(Str, Size)]) -> Screen {
  Screen { records: records.map(((text, number)) => (copy text.bytes, number)) }
}

pub fn Screen.after(self, summary: [u8], count: Size) -> Screen {
  Screen { ..self, summary: (copy summary, count) }
}
