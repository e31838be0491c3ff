// The terms that the claims in board.stet use, and their lemmas.

part of board

pub spec fn Board.is_free(self, worker: Int) -> Bool {
  @idle.contains(worker) and worker < @parts.size and @parts[worker].ticket == 0
}

pub spec fn Board.is_taken(self, worker: Int) -> Bool {
  @idle.contains(worker) and worker < @parts.size and @parts[worker].ticket != 0
}

pub spec fn Board.fits(self, worker: Int, needs: Needs) -> Bool { @roster.fits(worker, needs) }

// Says that nothing has changed but the parts of idle workers.
pub spec fn Board.is_reshuffle_of(self, other: Board) -> Bool {
  @roster.has_same_staff(other.roster)
    and @idle == other.idle
    and @parts.size == other.parts.size
    and every worker, part in @parts { @idle.contains(worker) or part == other.parts[worker] }
}

pub spec fn Board.is_same_as(self, other: Board) -> Bool {
  @roster.has_same_staff(other.roster) and @idle == other.idle and @parts == other.parts
}

pub spec fn Board.has_enrolled(self, before: Board, worker: Size, features: Features) -> Bool {
  (@parts.size == max(before.parts.size, worker + 1) and before.parts.is_prefix_of(@parts))
    and (every other, has in @roster.features {
      has == if other == worker { features } else { before.roster.features.get(other) }
    })
    and (every other: Int { @idle.contains(other) == before.idle.contains(other) })
    and (every other: Int {
      @roster.members.contains(other) == (before.roster.members.contains(other) or other == worker)
    })
    and (every other: Int {
      every needs: Needs {
        other == worker or @fits(other, needs) == before.fits(other, needs)
      }
    })
}

pub spec fn Board.has_retired(self, before: Board, worker: Size) -> Bool {
  (@parts.size == before.parts.size)
    and (every other, has in @roster.features {
      other == worker or has == before.roster.features.get(other)
    })
    and (every other: Int {
      @idle.contains(other) == (before.idle.contains(other) and other != worker)
    })
    and (every other: Int {
      @roster.members.contains(other) == (before.roster.members.contains(other) and other != worker)
    })
    and (every other: Int {
      every needs: Needs {
        other == worker or @fits(other, needs) == before.fits(other, needs)
      }
    })
    and (every needs: Needs {
      if @fits(worker, needs) { before.fits(worker, needs) }
    })
}

pub spec fn Board.has_set_idle(self, before: Board, worker: Size) -> Bool {
  (@parts.size == before.parts.size)
    and (@roster.has_same_staff(before.roster) and @is_free(worker))
    and (every other, part in @parts { other == worker or part == before.parts[other] })
    and (every other: Int {
      @idle.contains(other) == (before.idle.contains(other) or other == worker)
    })
}

pub spec fn Board.has_none_free_for(self, needs: Needs) -> Bool {
  every worker: Int { not (@is_free(worker) and @fits(worker, needs)) }
}

spec data Tally { free: Int, taken: Int, sum: Int }

// Counts the idle workers below `end`.
spec fn tally(idle: Bits, parts: [Part], end: Int) -> Tally {
  claim result.free >= 0 and result.taken >= 0 and (result.free > 0 or result.sum == 0)

  if end <= 0 { return Tally { free: 0, taken: 0, sum: 0 } }
  tally(idle, parts, end - 1).plus(idle, parts, end - 1)
}

spec fn Tally.plus(self, idle: Bits, parts: [Part], worker: Int) -> Tally {
  if not idle.contains(worker) or worker >= parts.size { return self }
  if parts[worker].ticket != 0 { return Tally { ..self, taken: @taken + 1 } }
  Tally { ..self, free: @free + 1, sum: @sum + worker }
}

proof fn retally(was_idle: Bits, had: [Part], idle: Bits, parts: [Part], changed: Size, end: Int) {
  require 0 <= end <= min(had.size, parts.size)
  require every worker in 0..end {
    worker == changed
      or (idle.contains(worker) == was_idle.contains(worker) and parts[worker] == had[worker])
  }

  claim if changed < end {
    tally(idle, parts, end).plus(was_idle, had, changed)
      == tally(was_idle, had, end).plus(idle, parts, changed)
  } else {
    tally(idle, parts, end) == tally(was_idle, had, end)
  }

  if end > 0 { retally(was_idle, had, idle, parts, changed, end - 1) }
}

proof fn small_tallies(idle: Bits, parts: [Part], end: Int) {
  require 0 <= end <= parts.size

  spec counted = tally(idle, parts, end)
  claim every worker in 0..end {
    if idle.contains(worker) {
      if parts[worker].ticket != 0 {
        counted.taken > 0
      } else {
        counted.free > 1 or (counted.free == 1 and worker == counted.sum)
      }
    }
  }

  claim if counted.free == 1 {
    idle.contains(counted.sum) and counted.sum < end and parts[counted.sum].ticket == 0
  }

  if end > 0 { small_tallies(idle, parts, end - 1) }
}

pub proof fn counts_are_true(board: Board) {
  claim every worker: Int {
    if board.is_free(worker) { board.free_count > 0 }
  }

  claim every worker: Int {
    if board.is_taken(worker) { board.taken_count > 0 }
  }

  small_tallies(board.idle, board.parts, board.parts.size)
}
