// What tests expect of an open log once something has gone wrong.

import lanelog
import ../../storage { Storage }
import ./handed { Handed, Screen, checkpoint, checkpoint_by, read_from, rolls, shown }

// Expects that the only spare file so far was the one that opening the log made.
pub fn expect_no_new_spare() { expect Storage.create_spare.calls.size == 1 }

// Expects that a log of "7" and "2" is as it was, and serves every kind of call.
pub fn expect_log_carries_on() {
  expect_no_new_spare()
  expect lanelog.append("X") == 2
  expect read_from(1) == (3, shown([("2", 1), ("X", 2)]))
  expect checkpoint("A") == (3, Handed { records: rolls(["7", "2", "X"]) })
}

// Expects that the log refuses every kind of call, and hands the program nothing.
pub fn expect_stopped(reason: Str) {
  expect lanelog.append("X") fails :disk_failed(reason)
  expect checkpoint_by(_ => panic("it's refused")) fails :disk_failed(reason)
  for first in 0..5 { expect_reading_fails(first, reason) }
}

pub fn expect_reading_fails(first: Size, reason: Str) {
  var screen = Screen {}
  expect lanelog.read_from(first, edit screen, Screen.restore, Screen.replay) fails :disk_failed(
    reason
  )
  expect screen == Screen {}
}
