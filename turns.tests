test "readings share the file, and a checkpoint waits for just those that came before it" {
  var turns = Turns.new()
  first = turns.join()
  second = turns.join()
  turns.raise_barrier()
  late = turns.join()
  expect turns.may_read(first) and turns.may_read(second) and not turns.may_read(late)

  for _ in 0..2 { turns.leave(second) }
  expect not turns.may_replace()

  turns.leave(first)
  expect turns.may_replace() and not turns.may_read(late)
}

test "a reading that waited for one checkpoint goes before the next, even if it hasn't woken" {
  var turns = Turns.new()
  turns.raise_barrier()
  ticket = turns.join()
  turns.lower_barrier()
  turns.raise_barrier()
  expect turns.may_read(ticket) and not turns.may_replace()
}
