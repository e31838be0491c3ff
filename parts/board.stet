// The workers, and the part of a job that each one has.

part proofs/board

import ../features { Features }
import ./bits { Bits }
import ./holders { Needs, no_needs }
import ./jobs { Job, Part, Places, Role }
import ./roster { Roster }

// Each idle worker is either free, or taken by a part of a job that hasn't started.
pub type Board {
  pub readonly roster: Roster = Roster.new(),
  pub readonly idle: Bits = Bits {},

  // By worker. A free one's has ticket 0, and a busy one keeps its part.
  pub readonly parts: List<Part> = [],
  pub readonly free_count: Int = 0,
  pub readonly taken_count: Int = 0,
  free_sum: Int = 0,  // Of the free workers' slots, which names the worker if there's only one.
}
  claim @parts.size == @roster.features.size and @idle.words.size == @roster.holders.width
  claim every worker: Int {
    if @idle.contains(worker) { worker < @parts.size }
  }
  claim every worker: Int {
    @roster.ranking.is_free(worker) == @is_free(worker)
      and @roster.ranking.is_taken(worker) == @is_taken(worker)
  }
  claim tally(@idle, @parts, @parts.size)
    == Tally { free: @free_count, taken: @taken_count, sum: @free_sum }

pub const no_part = Part { needs: no_needs, ticket: 0, slot: 0, mate: 0 }

pub fn Board.new() -> Board {
  claim result.parts.is_empty()

  Board {}
}

// Adds a worker to the roster. It isn't idle until `set_idle` is called.
pub fn Board.enroll(edit self, worker: Size, take features: Features) {
  claim @has_enrolled(old self, worker, features)

  @roster.add(worker, features)
  @parts.grow_to(worker + 1, no_part)
  @idle.widen(@roster.holders.width)
}

// Takes a worker that's free or busy off the roster.
pub fn Board.retire(edit self, worker: Size) {
  require not @has_part_for(worker)
  claim @has_retired(old self, worker)

  if @idle.has(worker) { @set_busy(worker) }
  @roster.remove(worker)
}

pub inline fn Board.set_idle(edit self, worker: Size) {
  require not @idle.has(worker)
  claim @has_set_idle(old self, worker)

  @parts[worker].ticket = 0
  @idle.add(worker)
  @free_count += 1
  @free_sum += worker
  @roster.flip_free(worker)
  proof retally(old @idle, old @parts, @idle, @parts, worker, @parts.size)
}

// The worker keeps its part, if it has one.
pub inline fn Board.set_busy(edit self, worker: Size) {
  require @idle.has(worker)
  claim @roster.has_same_staff(old @roster)
  claim every other: Int {
    @idle.contains(other) == ((old @idle).contains(other) and other != worker)
  }

  @idle.remove(worker)
  if @parts[worker].ticket == 0 {
    @free_count -= 1
    @free_sum -= worker
    @roster.flip_free(worker)
  } else {
    @taken_count -= 1
    @roster.flip_taken(worker)
  }

  proof retally(old @idle, old @parts, @idle, @parts, worker, @parts.size)
}

// Swaps an idle worker's part with the one in hand.
pub inline fn Board.exchange(edit self, worker: Size, edit in_hand: Part) {
  require @idle.has(worker)
  claim @roster.has_same_staff(old @roster)
  claim in_hand == (old @parts)[worker] and @parts == (old @parts).with_item_at(worker, old in_hand)

  swap(edit @parts[worker], edit in_hand)
  change = Int(in_hand.ticket == 0) - Int(@parts[worker].ticket == 0)
  if change != 0 {
    @free_count -= change
    @free_sum -= change * worker
    @taken_count += change
    @roster.flip_free(worker)
    @roster.flip_taken(worker)
  }

  proof retally(old @idle, old @parts, @idle, @parts, worker, @parts.size)
}

pub inline fn Board.has_part_for(self, worker: Size) -> Bool {
  claim result == @is_taken(worker)

  @idle.has(worker) and @parts[worker].ticket != 0
}

pub inline fn Board.pack(edit self, take features: Features, slot: Size) -> Needs {
  claim result.stands_for(@roster.holders.spilled, slot, features)
  claim holders.keeps_other_slots(@roster.holders.spilled, old @roster.holders.spilled, slot)

  @roster.pack(features, slot)
}

pub inline fn Board.can_run(self, worker: Size, needs: Needs) -> Bool {
  claim if worker < @parts.size { result == @fits(worker, needs) }

  @roster.holders.can_run(worker, needs)
}

// Returns the free worker, if there's just one.
pub inline fn Board.only_free(self) -> Size? {
  claim if result is some(only) {
    every worker: Int { @is_free(worker) == (worker == only) }
  }

  proof small_tallies(@idle, @parts, @parts.size)
  if @free_count == 1 { @free_sum } else { none }
}

pub inline fn Board.least_rare_free(edit self, needs: Needs) -> Size? {
  claim @is_same_as(old self)
  claim if result is some(worker) {
    @is_free(worker) and @fits(worker, needs)
  } else {
    @has_none_free_for(needs)
  }

  if @only_free() is some(only) {
    return if @can_run(only, needs) { only } else { none }
  }

  @roster.least_rare_free(@idle, needs)
}

// Returns the least rare two free workers that will do for a pair, by role. If no two will, it
// returns one for the role that's to have it, if any. It doesn't matter which role is written
// first.
pub fn Board.choose_free(edit self, pair: Job) -> [Size?; 2] {
  claim @is_same_as(old self)

  best = @least_rare_free_by_role(pair)
  wanted = best[0] else return best
  if best[1] != wanted { return best }

  // Both roles want the same worker, so it goes to the one whose next choice is worse.
  var next: [Size?; 2] = [none, none]
  if @free_count > 1 {
    var in_hand = pair.part(:first)
    @exchange(wanted, edit in_hand)
    next = @least_rare_free_by_role(pair)
    @exchange(wanted, edit in_hand)
  }

  is_for_second = match next {
    [some(first), some(second)] => @roster.is_rarer(second, first)
    [none, none] => @tie_winner(pair) is :second
    else => next[1] is none
  }

  if is_for_second { [next[0], wanted] } else { [wanted, next[1]] }
}

inline fn Board.least_rare_free_by_role(edit self, pair: Job) -> [Size?; 2] {
  claim @is_same_as(old self) and if result[0] is some(worker) { @is_free(worker) }

  first = @least_rare_free(pair.needs[0])
  second = if pair.needs[1] == pair.needs[0] { first } else { @least_rare_free(pair.needs[1]) }
  [first, second]
}

// Picks one of a pair's roles by their needs alone, for when there's nothing else to go by.
pub inline fn Board.tie_winner(self, pair: Job) -> Role {
  if @roster.holders.comes_before(pair.needs[1], pair.needs[0]) { :second } else { :first }
}

pub inline fn Board.bring_up_to_date(edit self) {
  claim @is_same_as(old self)

  @roster.bring_up_to_date()
}

// Returns the rarest taken worker that `worker` could replace, if that's rarer than `worker`.
pub inline fn Board.rarest_replaced_by(edit self, worker: Size, places: Places) -> Size? {
  proved require worker < @parts.size
  claim @is_same_as(old self)
  claim if result is some(rare) { @is_taken(rare) }

  @roster.rarest_replaced_by(worker, @parts, places)
}
