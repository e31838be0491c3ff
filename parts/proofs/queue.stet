// The terms that the claims in queue.stet use, and their lemmas.

part of queue

pub spec fn Queue.job_at(self, index: Int) -> Job? { job_in(@blocks, index, span) }

spec fn job_in(blocks: [Block], index: Int, span: Size) -> Job? {
  opaque
  if 0 <= index < 64 * blocks.size { blocks[index / 64].job_at(index % 64, span) } else { none }
}

pub spec fn Queue.has(self, job: Job) -> Bool { is_in(@blocks, job, span) }

spec fn is_in(blocks: [Block], job: Job, span: Size) -> Bool {
  any index: Size { job_in(blocks, index, span) == job }
}

pub spec fn Queue.has_slot(self, slot: Int) -> Bool {
  any job: Job { @has(job) and job.slots[0] == slot }
}

pub spec fn Queue.has_same_jobs(self, other: Queue<span>) -> Bool {
  every index: Size { @job_at(index) == other.job_at(index) }
}

// Says that `places` has the index of each job.
pub spec fn Queue.is_filed(self, places: Places) -> Bool {
  every index: Size {
    if @job_at(index) is some(job) {
      job.has_span(span) and places.is_at(job.slots[0], @area(), index)
    }
  }
}

// Says the same of all but one job, which may already have been put somewhere else.
pub spec fn Queue.is_filed_but(self, places: Places, leaving: Int) -> Bool {
  @job_at(leaving) is some(left) and every index: Size {
    if index != leaving and @job_at(index) is some(job) {
      job.has_span(span)
        and places.is_at(job.slots[0], @area(), index)
        and job.slots[0] != left.slots[0]
    }
  }
}

// Says that `places` has the index of each job, and is otherwise as it was.
pub spec fn Queue.has_filed(self, places: Places, before: Places) -> Bool {
  @is_filed(places)
    and places.has_same_slots(before)
    and every slot: Size { places.spot(slot) == before.spot(slot) or @has_slot(slot) }
}

spec fn Queue.can_take(self, entries: [Entry]) -> Bool {
  every j, entry in entries {
    entry.job.has_span(span)
      and not @has_slot(entry.job.slots[0])
      and every i in 0..j { entries[i].job.slots[0] != entry.job.slots[0] }
  }
}

spec fn has_entry(entries: [Entry], job: Job) -> Bool { entries.any(entry => entry.job == job) }

pub spec fn Queue.has_jobs_in(self, position: Size, lanes: u64) -> Bool {
  every lane in 0..64 {
    if has_bit(lanes, lane) { @job_in_lane(position, lane) is not none }
  }
}

pub spec fn Queue.job_in_lane(self, position: Size, lane: Int) -> Job? {
  if position < @order.size and 0 <= lane < 64 {
    @job_at(@order[position] * 64 + lane)
  } else {
    none
  }
}

proof fn in_block(blocks: [Block], id: Int, lane: Int, span: Size) {
  require 0 <= id < blocks.size and 0 <= lane < 64
  claim job_in(blocks, id * 64 + lane, span) == blocks[id].job_at(lane, span)
}
