// Decides when readings may use the log's file, and when a checkpoint may replace it. It does no
// I/O and never waits.
//
// Each reading takes a numbered ticket. A checkpoint that wants the file puts up a barrier after
// the tickets so far. It waits for the readings before the barrier, and those after it wait for the
// checkpoint. So neither a stream of readings nor a string of checkpoints can starve the other.

pub type Turns {
  // The tickets of the readings that are using the file, or waiting to.
  pub readonly tickets: Set<Size> = Set(),
  pub readonly issued: Size = 0,
  // The first ticket that has to wait.
  pub readonly barrier: Size? = none,
}
  claim every ticket in @tickets { ticket < @issued }
  claim if @barrier is some(barrier) { barrier <= @issued }

  // A reading keeps its ticket, and once it's been let in, its turn, until it leaves.
  claim every method except [leave] {
    every ticket in old @tickets {
      @tickets.has(ticket) and if (old self).may_read(ticket) { @may_read(ticket) }
    }
  }

  // Nor does a checkpoint lose its turn, whichever readings come and go.
  claim every method except [raise_barrier, lower_barrier] {
    @barrier == old @barrier and if (old self).may_replace() { @may_replace() }
  }

pub fn Turns.new() -> Turns { Turns {} }

// Returns a new reading's ticket.
pub fn Turns.join(edit self) -> Size {
  claim @tickets.has(result) and not (old @tickets).has(result)

  ticket = @issued
  @tickets.add(ticket)
  @issued += 1
  ticket
}

// It's safe to call this twice, as a cleanup may.
pub fn Turns.leave(edit self, ticket: Size) {
  claim every other: Size {
    @tickets.has(other) == (other != ticket and (old @tickets).has(other))
  }

  @tickets.swap_remove(ticket)
}

pub fn Turns.may_read(self, ticket: Size) -> Bool {
  if @barrier is some(barrier) { ticket < barrier } else { true }
}

pub fn Turns.raise_barrier(edit self) {
  // A reading that's already waiting is let in, so it waits for one checkpoint at most.
  claim @barrier is not none and every ticket in @tickets { @may_read(ticket) }

  @barrier = @issued
}

pub fn Turns.may_replace(self) -> Bool {
  // The file is never replaced under a reading, and a checkpoint waits for nothing else.
  claim result == (@barrier is not none and every ticket in @tickets { not @may_read(ticket) })

  @barrier is some(barrier) and @tickets.all(ticket => ticket >= barrier)
}

pub fn Turns.lower_barrier(edit self) {
  claim every ticket: Size { @may_read(ticket) }

  @barrier = none
}
