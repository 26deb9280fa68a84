// What each method of Turns leaves and returns, as queue_steps.stet has for the queue.

part of lanelog

spec fn after_join(turns: Turns) -> (Turns, Size) {
  var next = turns
  ticket = next.join()
  (next, ticket)
}

spec fn after_leave(turns: Turns, ticket: Size) -> Turns {
  var next = turns
  next.leave(ticket)
  next
}

spec fn after_raise_barrier(turns: Turns) -> Turns {
  var next = turns
  next.raise_barrier()
  next
}

spec fn after_lower_barrier(turns: Turns) -> Turns {
  var next = turns
  next.lower_barrier()
  next
}
