// Keeps what the lanes were told across several openings, and checks it against a recovery.

import lanelog
import ./history { History }

// Each acknowledged record, by its number.
pub type Acknowledged = Map<Size, List<u8>>

pub fn append_and_note(edit acknowledged: Acknowledged, size: Size) {
  record = concat([u64(acknowledged.size).le_bytes(), List.filled(size, u8(5))])
  number = lanelog.append(record)
  expect not acknowledged.has(number)
  acknowledged[number] = record
}

pub fn expect_all_come_back(acknowledged: Acknowledged) {
  var history = History {}
  _ = lanelog.recover(edit history, History.restore, History.replay)
  for number, record in acknowledged { expect history.records.get(number) == record }
}
