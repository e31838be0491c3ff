// The workers, and the part of a job that each one has.

import ../features { Features }
import ./bits { Bits }
import ./holders { Needs, no_needs }
import ./jobs { Part }
import ./roster { Roster }

// Each idle worker is either free, or taken by a part of a job that hasn't started.
pub type Board {
  pub readonly roster: Roster = Roster.new(),
  pub readonly idle: Bits = Bits {},

  // By worker. A free one's has ticket 0, and a busy one keeps its part.
  pub readonly parts: List<Part> = [],
  pub readonly free_count: Int = 0,
  pub readonly taken_count: Int = 0,
  free_sum: Int = 0,  // Of the free workers' slots, which names the worker if there's only one.
}
  claim @parts.size == @roster.features.size and @idle.words.size == @roster.holders.width
  claim every worker: Int {
    if @idle.contains(worker) { worker < @parts.size }
  }
  claim every worker: Int {
    @roster.ranking.is_free(worker) == @is_free(worker)
      and @roster.ranking.is_taken(worker) == @is_taken(worker)
  }
  claim tally(@idle, @parts, @parts.size)
    == Tally { free: @free_count, taken: @taken_count, sum: @free_sum }

pub spec fn Board.is_free(self, worker: Int) -> Bool {
  @idle.contains(worker) and worker < @parts.size and @parts[worker].ticket == 0
}

pub spec fn Board.is_taken(self, worker: Int) -> Bool {
  @idle.contains(worker) and worker < @parts.size and @parts[worker].ticket != 0
}

pub spec fn Board.fits(self, worker: Int, needs: Needs) -> Bool { @roster.fits(worker, needs) }

// Says that nothing has changed but the parts of idle workers.
pub spec fn Board.is_reshuffle_of(self, other: Board) -> Bool {
  @roster.has_same_staff(other.roster)
    and @idle == other.idle
    and @parts.size == other.parts.size
    and every worker, part in @parts { @idle.contains(worker) or part == other.parts[worker] }
}

pub spec fn Board.is_same_as(self, other: Board) -> Bool {
  @roster.has_same_staff(other.roster) and @idle == other.idle and @parts == other.parts
}

pub const no_part = Part { needs: no_needs, ticket: 0, slot: 0, mate: 0 }

pub fn Board.new() -> Board {
  claim result.parts.is_empty()

  Board {}
}

// Adds a worker to the roster. It isn't idle until `set_idle` is called.
pub fn Board.enroll(edit self, worker: Size, take features: Features) {
  claim @has_enrolled(old self, worker, features)

  @roster.add(worker, features)
  @parts.grow_to(worker + 1, no_part)
  @idle.widen(@roster.holders.width)
}

pub spec fn Board.has_enrolled(self, before: Board, worker: Size, features: Features) -> Bool {
  (@parts.size == max(before.parts.size, worker + 1) and before.parts.is_prefix_of(@parts))
    and (every other, has in @roster.features {
      has == if other == worker { features } else { before.roster.features.get(other) }
    })
    and (every other: Int { @idle.contains(other) == before.idle.contains(other) })
    and (every other: Int {
      @roster.members.contains(other) == (before.roster.members.contains(other) or other == worker)
    })
    and (every other: Int {
      every needs: Needs {
        other == worker or @fits(other, needs) == before.fits(other, needs)
      }
    })
}

// Takes a worker that's free or busy off the roster.
pub fn Board.retire(edit self, worker: Size) {
  require not @has_part_for(worker)
  claim @has_retired(old self, worker)

  if @idle.has(worker) { @set_busy(worker) }
  @roster.remove(worker)
}

pub spec fn Board.has_retired(self, before: Board, worker: Size) -> Bool {
  (@parts.size == before.parts.size)
    and (every other, has in @roster.features {
      other == worker or has == before.roster.features.get(other)
    })
    and (every other: Int {
      @idle.contains(other) == (before.idle.contains(other) and other != worker)
    })
    and (every other: Int {
      @roster.members.contains(other) == (before.roster.members.contains(other) and other != worker)
    })
    and (every other: Int {
      every needs: Needs {
        other == worker or @fits(other, needs) == before.fits(other, needs)
      }
    })
    and (every needs: Needs {
      if @fits(worker, needs) { before.fits(worker, needs) }
    })
}

pub inline fn Board.set_idle(edit self, worker: Size) {
  require not @idle.has(worker)
  claim @has_set_idle(old self, worker)

  @parts[worker].ticket = 0
  @idle.add(worker)
  @free_count += 1
  @free_sum += worker
  @roster.flip_free(worker)
  proof retally(old @idle, old @parts, @idle, @parts, worker, @parts.size)
}

pub spec fn Board.has_set_idle(self, before: Board, worker: Size) -> Bool {
  (@parts.size == before.parts.size)
    and (@roster.has_same_staff(before.roster) and @is_free(worker))
    and (every other, part in @parts { other == worker or part == before.parts[other] })
    and (every other: Int {
      @idle.contains(other) == (before.idle.contains(other) or other == worker)
    })
}

// The worker keeps its part, if it has one.
pub inline fn Board.set_busy(edit self, worker: Size) {
  require @idle.has(worker)
  claim @roster.has_same_staff(old @roster)
  claim every other: Int {
    @idle.contains(other) == ((old @idle).contains(other) and other != worker)
  }

  @idle.remove(worker)
  if @parts[worker].ticket == 0 {
    @free_count -= 1
    @free_sum -= worker
    @roster.flip_free(worker)
  } else {
    @taken_count -= 1
    @roster.flip_taken(worker)
  }

  proof retally(old @idle, old @parts, @idle, @parts, worker, @parts.size)
}

// Swaps an idle worker's part with the one in hand.
pub inline fn Board.exchange(edit self, worker: Size, edit in_hand: Part) {
  require @idle.has(worker)
  claim @roster.has_same_staff(old @roster)
  claim in_hand == (old @parts)[worker] and @parts == (old @parts).with_item_at(worker, old in_hand)

  swap(edit @parts[worker], edit in_hand)
  change = Int(in_hand.ticket == 0) - Int(@parts[worker].ticket == 0)
  if change != 0 {
    @free_count -= change
    @free_sum -= change * worker
    @taken_count += change
    @roster.flip_free(worker)
    @roster.flip_taken(worker)
  }

  proof retally(old @idle, old @parts, @idle, @parts, worker, @parts.size)
}

pub inline fn Board.has_part_for(self, worker: Size) -> Bool {
  claim result == @is_taken(worker)

  @idle.has(worker) and @parts[worker].ticket != 0
}

pub inline fn Board.pack(edit self, take features: Features, slot: Size) -> Needs {
  claim result.stands_for(@roster.holders.spilled, slot, features)
  claim holders.keeps_other_slots(@roster.holders.spilled, old @roster.holders.spilled, slot)

  @roster.pack(features, slot)
}

pub inline fn Board.can_run(self, worker: Size, needs: Needs) -> Bool {
  claim if worker < @parts.size { result == @fits(worker, needs) }

  @roster.holders.can_run(worker, needs)
}

// Returns the free worker, if there's just one.
pub inline fn Board.only_free(self) -> Size? {
  claim if result is some(only) {
    every worker: Int { @is_free(worker) == (worker == only) }
  }

  proof small_tallies(@idle, @parts, @parts.size)
  if @free_count == 1 { @free_sum } else { none }
}

pub inline fn Board.least_rare_free(edit self, needs: Needs) -> Size? {
  claim @is_same_as(old self)
  claim if result is some(worker) {
    @is_free(worker) and @fits(worker, needs)
  } else {
    @has_none_free_for(needs)
  }

  if @only_free() is some(only) {
    return if @can_run(only, needs) { only } else { none }
  }

  @roster.least_rare_free(@idle, needs)
}

pub spec fn Board.has_none_free_for(self, needs: Needs) -> Bool {
  every worker: Int { not (@is_free(worker) and @fits(worker, needs)) }
}

pub inline fn Board.bring_up_to_date(edit self) {
  claim @is_same_as(old self)

  @roster.bring_up_to_date()
}

// Returns the rarest taken worker whose part `worker` could do, if that's rarer than `worker`.
pub inline fn Board.rarest_replaced_by(edit self, worker: Size) -> Size? {
  claim @is_same_as(old self)
  claim if result is some(rare) { @is_taken(rare) }

  @roster.rarest_replaced_by(worker, @parts)
}

spec data Tally { free: Int, taken: Int, sum: Int }

// Counts the idle workers below `end`.
spec fn tally(idle: Bits, parts: [Part], end: Int) -> Tally {
  claim result.free >= 0 and result.taken >= 0 and (result.free > 0 or result.sum == 0)

  if end <= 0 { return Tally { free: 0, taken: 0, sum: 0 } }
  tally(idle, parts, end - 1).plus(idle, parts, end - 1)
}

spec fn Tally.plus(self, idle: Bits, parts: [Part], worker: Int) -> Tally {
  if not idle.contains(worker) or worker >= parts.size { return self }
  if parts[worker].ticket != 0 { return Tally { ..self, taken: @taken + 1 } }
  Tally { ..self, free: @free + 1, sum: @sum + worker }
}

proof fn retally(was_idle: Bits, had: [Part], idle: Bits, parts: [Part], changed: Size, end: Int) {
  require 0 <= end <= min(had.size, parts.size)
  require every worker in 0..end {
    worker == changed
      or (idle.contains(worker) == was_idle.contains(worker) and parts[worker] == had[worker])
  }

  claim if changed < end {
    tally(idle, parts, end).plus(was_idle, had, changed)
      == tally(was_idle, had, end).plus(idle, parts, changed)
  } else {
    tally(idle, parts, end) == tally(was_idle, had, end)
  }

  if end > 0 { retally(was_idle, had, idle, parts, changed, end - 1) }
}

proof fn small_tallies(idle: Bits, parts: [Part], end: Int) {
  require 0 <= end <= parts.size

  spec counted = tally(idle, parts, end)
  claim every worker in 0..end {
    if idle.contains(worker) {
      if parts[worker].ticket != 0 {
        counted.taken > 0
      } else {
        counted.free > 1 or (counted.free == 1 and worker == counted.sum)
      }
    }
  }

  claim if counted.free == 1 {
    idle.contains(counted.sum) and counted.sum < end and parts[counted.sum].ticket == 0
  }

  if end > 0 { small_tallies(idle, parts, end - 1) }
}

pub proof fn counts_are_true(board: Board) {
  claim every worker: Int {
    if board.is_free(worker) { board.free_count > 0 }
  }

  claim every worker: Int {
    if board.is_taken(worker) { board.taken_count > 0 }
  }

  small_tallies(board.idle, board.parts, board.parts.size)
}
