// A program that just remembers what the log hands it, for the tests of checkpoints.

import lanelog

pub data Handed { summary: List<u8>? = none, count: Size = 0, records: List<List<u8>> = [] }

pub fn Handed.restore(edit self, summary: [u8], count: Size) {
  expect self == Handed {}
  @summary = copy summary
  @count = count
}

pub fn Handed.replay(edit self, record: [u8]) { @records.push(record) }

// Recovers the log, and checks that it reports just what it handed over.
pub fn recover() -> (lanelog.Log, Handed) {
  var handed = Handed {}
  log = lanelog.recover(edit handed, Handed.restore, Handed.replay)
  expect log.summarized == handed.count and log.recovery.records == handed.records.size
  (log, handed)
}
