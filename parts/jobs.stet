// Jobs, and the table that says where each one is.
//
// A job is a small value that's moved to wherever it's needed, so only a call that starts from a
// job's id has to read the table.

import ./bits { Worklist }
import ./holders { Needs }

// Which of a paired job's two workers is meant. A single-worker job has only a first.
pub type Role = first | second

// Jobs are numbered from 1 as they arrive, so a lower ticket is an older job.
pub type Ticket = Int

// Each role has a slot in the table, and the first role has the lower one. A single-worker job has
// the same slot and needs twice.
pub data Job { ticket: Ticket, slots: [Size; 2], needs: [Needs; 2] }

// The part of a job that one worker does. `mate` is the other role's slot.
pub data Part { needs: Needs, ticket: Ticket, slot: Size, mate: Size }

pub inline fn Job.is_pair(self) -> Bool { @slots[0] != @slots[1] }

pub inline fn Job.part(self, role: Role) -> Part {
  index = Int(role)
  Part { needs: @needs[index], ticket: @ticket, slot: @slots[index], mate: @slots[1 - index] }
}

pub inline fn Part.is_paired(self) -> Bool { @slot != @mate }

pub inline fn Part.role(self) -> Role {
  if @slot <= @mate { :first } else { :second }
}

// Puts a job together again. A part that isn't paired is its own mate.
pub fn Part.join(self, mate: Part) -> Job {
  (first, second) = if @role() is :first { (self, mate) } else { (mate, self) }
  Job { ticket: @ticket, slots: [first.slot, second.slot], needs: [first.needs, second.needs] }
}

pub type Area = on_worker | among_singles | among_pairs | in_line | stranded

// Each code is an area and an index within it. A job gets the lowest vacant slot, so that the jobs
// of a burst have theirs in order, and don't each miss the cache.
pub type Places { codes: List<Int> = [], vacant: Worklist = Worklist.new() }

pub fn Places.new() -> Places { Places {} }

pub inline fn Places.claim_slot(edit self) -> Size { @vacant.pop_lowest() else @add_slot() }

fn Places.add_slot(edit self) -> Size {
  @codes.push(0)
  @vacant.widen(@codes.size.ceil_div(64))
  @codes.size - 1
}

pub inline fn Places.vacate(edit self, slot: Size) { @vacant.add(slot) }

// A pair's second slot has no place until it's assigned, and an old id mustn't find one there.
pub inline fn Places.unset(edit self, slot: Size) { @codes[slot] = -1 }

pub inline fn Places.set(edit self, slot: Size, area: Area, index: Size) {
  @codes[slot] = index * 8 + Int(area)
}

pub inline fn Places.has(self, slot: Size) -> Bool {
  slot < @codes.size and not @vacant.has(slot) and @codes[slot] >= 0
}

pub inline fn Places.get(self, slot: Size) -> (Area, Size) {
  code: Size = @codes[slot]
  (Area.all[code % 8], code / 8)
}
