// Waiting pairs that stand in line behind an older one with the same needs. If that one doesn't fit
// then none behind it does, so they're kept out of the queue, and come back to it one at a time.

import sorted { SortedMap }
import ../features { Features }
import ./holders { Holders }
import ./jobs { Job, Places, Ticket }

pub type Kind = (Features, Features)

pub fn kind_of(holders: Holders, pair: Job) -> Kind {
  (holders.unpack(pair.needs[0]), holders.unpack(pair.needs[1]))
}

// `slots` has the first slot of each of a line's pairs, and is never empty. They stand behind the
// pair whose ticket is `front`, which is older, and is in the queue or stranded.
type Line { front: Ticket, slots: SortedMap<Ticket, Size> = SortedMap.new() }

pub type Lines { by_kind: Map<Kind, Line> = Map(), by_slot: Map<Size, Job> = Map() }

pub spec fn Lines.job_at(self, slot: Size) -> Job? { @by_slot.get(slot) }

pub spec fn Lines.has(self, job: Job) -> Bool { @job_at(job.slots[0]) == job }

pub spec fn Lines.is_filed(self, places: Places) -> Bool {
  every slot: Size {
    if @job_at(slot) is some(job) { job.slots[0] == slot and places.is_at(slot, :in_line, slot) }
  }
}

pub fn Lines.new() -> Lines {
  claim every slot: Size { result.job_at(slot) is none }

  Lines {}
}

pub fn Lines.is_empty(self) -> Bool { @by_slot.is_empty() }

pub fn Lines.job(self, slot: Size) -> Job { @by_slot[slot] }

pub fn Lines.add(edit self, edit places: Places, kind: Kind, front: Ticket, pair: Job) {
  claim every other: Size {
    @job_at(other) == if other == pair.slots[0] { pair } else { (old self).job_at(other) }
  }

  claim places.is_at(pair.slots[0], :in_line, pair.slots[0])
  claim every other: Size {
    other == pair.slots[0] or places.spot(other) == (old places).spot(other)
  }

  slot = pair.slots[0]
  edit line = @by_kind.get_or_insert(kind, Line { front })
  line.front = min(line.front, front)
  _ = line.slots.put(pair.ticket, slot)
  @by_slot[slot] = pair
  places.set(slot, :in_line, slot)
}

pub fn Lines.remove(edit self, kind: Kind, slot: Size) -> Job {
  claim result == (old self).job_at(slot)
  claim every other: Size {
    @job_at(other) == if other == slot { none } else { (old self).job_at(other) }
  }

  pair = @by_slot.swap_remove(slot) else panic("the pair is in a line")
  _ = @by_kind[kind].slots.remove(pair.ticket)
  if @by_kind[kind].slots.is_empty() { _ = @by_kind.swap_remove(kind) }
  pair
}

// Removes the next pair in line, if the one that has left was at the front. Otherwise a pair that
// keeps coming back to the queue and leaving again would bring another with it each time.
pub fn Lines.pop_next(edit self, kind: Kind, left: Ticket) -> Job? {
  edit line = @by_kind.get(kind) else return none
  if line.front != left { return none }
  next = try line.slots.first()
  (ticket, slot) = (next.key, next.value)
  line.front = ticket
  @remove(kind, slot)
}
