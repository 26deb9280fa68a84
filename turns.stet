// Decides when readings may use the log's file, and when a checkpoint may replace it. It does no
// I/O and never waits.
//
// Each reading takes a numbered ticket. A checkpoint that wants the file puts up a barrier after
// the tickets so far. It waits for the readings before the barrier, and those after it wait for the
// checkpoint. So neither a stream of readings nor a string of checkpoints can starve the other.

pub type Turns {
  // The tickets of the readings that are using the file, or waiting to.
  pub readonly tickets: Set<Size> = Set(),
  pub readonly issued: Size = 0,
  // The first ticket that has to wait.
  pub readonly barrier: Size? = none,
}

pub fn Turns.new() -> Turns { Turns {} }

// Returns a new reading's ticket.
pub fn Turns.join(edit self) -> Size {
  ticket = @issued
  @tickets.add(ticket)
  @issued += 1
  ticket
}

// It's safe to call this twice, as a cleanup may.
pub fn Turns.leave(edit self, ticket: Size) { @tickets.swap_remove(ticket) }

pub fn Turns.may_read(self, ticket: Size) -> Bool {
  if @barrier is some(barrier) { ticket < barrier } else { true }
}

pub fn Turns.raise_barrier(edit self) { @barrier = @issued }

pub fn Turns.may_replace(self) -> Bool {
  @barrier is some(barrier) and @tickets.all(ticket => ticket >= barrier)
}

pub fn Turns.lower_barrier(edit self) { @barrier = none }
