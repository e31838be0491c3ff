// Jobs, and the table that says where each one is.
//
// A job is a small value that's moved to wherever it's needed, so only a call that starts from a
// job's id has to read the table.

import ./bits { Worklist }
import ./holders { Needs }

// Which of a paired job's two workers is meant. A single-worker job has only a first.
pub type Role = first | second

internal fn Role.other(self) -> Role {
  if self is :first { :second } else { :first }
}

// Jobs are numbered from 1 as they arrive, so a lower ticket is an older job.
pub type Ticket = Int

pub inline fn older_of(a: Ticket?, b: Ticket?) -> Ticket? { min(a else return b, b else return a) }

// Each role has a slot in the table, and the first role has the lower one. A single-worker job has
// the same slot and needs twice.
pub data Job { ticket: Ticket, slots: [Size; 2], needs: [Needs; 2] }

// The part of a job that one worker does. `mate` is the other role's slot.
pub data Part { needs: Needs, ticket: Ticket, slot: Size, mate: Size }

pub inline fn Job.is_pair(self) -> Bool { @slots[0] != @slots[1] }

pub spec fn Job.has_slot(self, slot: Int) -> Bool { slot == @slots[0] or slot == @slots[1] }

// Says that a job has this many roles, each with needs that were packed for its slot.
pub spec fn Job.has_span(self, span: Int) -> Bool {
  @needs[0].is_for(@slots[0])
    and @needs[1].is_for(@slots[1])
    and if @is_pair() { span == 2 } else { span == 1 and @needs[0] == @needs[1] }
}

pub spec fn are_apart(jobs: [Job]) -> Bool {
  every j, job in jobs {
    every i in 0..j { jobs[i].slots[0] != job.slots[0] }
  }
}

pub inline fn Job.needs_of(self, role: Role) -> Needs { @needs[Int(role)] }

pub inline fn Job.part(self, role: Role) -> Part {
  index = Int(role)
  Part { needs: @needs[index], ticket: @ticket, slot: @slots[index], mate: @slots[1 - index] }
}

pub inline fn Part.is_paired(self) -> Bool { @slot != @mate }

pub spec fn Part.is_mate_of(self, other: Part) -> Bool {
  @ticket == other.ticket and @slot == other.mate and @mate == other.slot
}

pub spec fn Part.uses(self, slot: Int) -> Bool { slot == @slot or slot == @mate }

pub inline fn Part.role(self) -> Role {
  if @slot <= @mate { :first } else { :second }
}

// Puts a job together again. A part that isn't paired is its own mate.
pub fn Part.join(self, mate: Part) -> Job {
  (first, second) = if @role() is :first { (self, mate) } else { (mate, self) }
  Job { ticket: @ticket, slots: [first.slot, second.slot], needs: [first.needs, second.needs] }
}

pub type Area = on_worker | among_singles | among_pairs | in_line | stranded | entitled

// Each code is an area and an index within it. A job gets the lowest vacant slot, so that the jobs
// of a burst have theirs in order, and don't each miss the cache.
pub type Places { codes: List<Int> = [], vacant: Worklist = Worklist.new() }
  claim every slot: Int {
    if @vacant.contains(slot) { slot < @codes.size }
  }

const no_spot = -1  // The code of a slot whose job hasn't been put anywhere.

pub spec fn Places.is_claimed(self, slot: Int) -> Bool {
  0 <= slot < @codes.size and not @vacant.contains(slot)
}

pub spec fn Places.has_same_slots(self, other: Places) -> Bool {
  @codes.size == other.codes.size and @vacant == other.vacant
}

pub spec data Spot { area: Area, index: Int }

// Where a slot's job was last put.
pub spec fn Places.spot(self, slot: Int) -> Spot? { spot_of(@codes.get(slot) else no_spot) }

spec fn spot_of(code: Int) -> Spot? {
  opaque
  if code >= 0 and Area.all.get(code % 8) is some(area) {
    Spot { area, index: code / 8 }
  } else {
    none
  }
}

pub spec fn Places.is_at(self, slot: Int, area: Area, index: Int) -> Bool {
  @spot(slot) == Spot { area, index }
}

pub spec fn Places.is_in(self, slot: Int, area: Area) -> Bool {
  @spot(slot) is some(spot) and spot.area == area
}

pub fn Places.new() -> Places {
  claim every slot: Int { not result.is_claimed(slot) }

  Places {}
}

pub inline fn Places.claim_slot(edit self) -> Size {
  claim not (old self).is_claimed(result)
  claim every slot: Int {
    @is_claimed(slot) == ((old self).is_claimed(slot) or slot == result)
  }

  claim every slot: Int { slot == result or @spot(slot) == (old self).spot(slot) }

  @vacant.pop_lowest() else @add_slot()
}

fn Places.add_slot(edit self) -> Size {
  @codes.push(0)
  @vacant.widen(@codes.size.ceil_div(64))
  @codes.size - 1
}

pub inline fn Places.vacate(edit self, slot: Size) {
  proved require @is_claimed(slot)
  claim every other: Int {
    @is_claimed(other) == ((old self).is_claimed(other) and other != slot)
  }

  @vacant.add(slot)
}

pub inline fn Places.vacate_job(edit self, part: Part) {
  proved require @is_claimed(part.slot) and @is_claimed(part.mate)
  claim every slot: Int {
    @is_claimed(slot) == ((old self).is_claimed(slot) and not part.uses(slot))
  }

  @vacate(part.slot)
  if part.is_paired() { @vacate(part.mate) }
}

// A pair's second slot usually has no place while it waits, and an old id mustn't find a stale one.
pub inline fn Places.unset(edit self, slot: Size) {
  claim @spot(slot) is none
  claim every other: Int { other == slot or @spot(other) == (old self).spot(other) }

  @codes[slot] = no_spot
}

pub inline fn Places.set(edit self, slot: Size, area: Area, index: Size) {
  claim @is_at(slot, area, index)
  claim every other: Int { other == slot or @spot(other) == (old self).spot(other) }

  @codes[slot] = index * 8 + Int(area)
}

pub inline fn Places.has(self, slot: Size) -> Bool {
  claim if result { @is_claimed(slot) } else { not @is_claimed(slot) or @spot(slot) is none }

  slot < @codes.size and not @vacant.has(slot) and @codes[slot] >= 0
}

pub inline fn Places.get(self, slot: Size) -> (Area, Size) {
  claim @is_at(slot, result.0, result.1)

  code: Size = @codes[slot]
  (Area.all[code % 8], code / 8)
}
