// A run of waiting jobs, oldest first. Each role has one of 64 *lanes*, so a set of them is a word.
// A pair has an even lane and the next, and `span` is the number of lanes that each job has.

import ./bits { Bits, Lane, bit }
import ./holders { Holders, Lanes }
import ./jobs { Job, Role, Ticket }

pub data Block {
  // The lanes that have been written. A job that leaves stays in its lanes, in case it comes back.
  filled: Size = 0,
  waiting: u64 = 0,

  // One lane of each job: that of its *choosy* role, which is likely to suit fewer workers.
  choosy_lanes: u64 = 0,

  // A job that was tried in vain *watches* the lane that found no room. `wanted` has at least the
  // workers that could do a watched lane, so those jobs are skipped while none of them is idle.
  // A pair may watch both of its lanes.
  watched: u64 = 0,
  wanted: Bits = Bits { words: [] },

  last_ticket: Ticket = 0,
  tickets: [Ticket; 64] = [0; 64],
  lanes: Lanes = Lanes.new(),
}

pub spec fn Block.is_sound(self, span: Size) -> Bool {
  (span == 1 or span == 2) and (span == 1 or @filled % 2 == 0) and every lane in 0..64 {
    if has_bit(@waiting, lane) {
      lane < @filled and has_bit(@waiting, if span == 1 { lane } else { lane - lane % 2 })
    }
  }
}

pub spec fn is_first_lane(lane: Int, span: Int) -> Bool {
  0 <= lane < 64 and (span == 1 or (span == 2 and lane % 2 == 0))
}

// The waiting job whose first lane this is.
pub spec fn Block.job_at(self, lane: Int, span: Size) -> Job? {
  if is_first_lane(lane, span) and has_bit(@waiting, lane) { @job(lane, span) } else { none }
}

const even_lanes: u64 = 0x5555_5555_5555_5555

pub inline fn lanes_of_job(lane: Size, span: Size) -> u64 {
  proved require is_first_lane(lane, span)
  claim every k in 0..64 { has_bit(result, k) == (lane <= k < lane + span) }

  bit(lane) | bit(lane + span - 1)
}

// Returns the first lane of each job that has one of these.
pub inline fn first_lanes(lanes: u64, span: Size) -> u64 {
  proved require span == 1 or span == 2
  claim every k in 0..64 {
    has_bit(result, k)
      == (is_first_lane(k, span) and (has_bit(lanes, k) or has_bit(lanes, k + span - 1)))
  }

  if span == 1 { lanes } else { (lanes | (lanes >> 1)) & even_lanes }
}

// Returns the other lane of each pair.
pub inline fn mates_of(lanes: u64) -> u64 {
  ((lanes >> 1) & even_lanes) | ((lanes & even_lanes) << 1)
}

pub inline fn Block.job(self, lane: Lane, span: Size) -> Job {
  last = lane + span - 1
  Job {
    ticket: @tickets[lane],
    slots: [@lanes.slots[lane], @lanes.slots[last]],
    needs: [@lanes.get(lane), @lanes.get(last)],
  }
}

// Returns the lane of one role of a job, given the job's first lane.
pub inline fn lane_of(role: Role, first_lane: Size) -> Size { first_lane + Int(role) }

pub inline fn Block.choosy_role(self, first_lane: Size) -> Role {
  if (@choosy_lanes & bit(first_lane)) != 0 { :first } else { :second }
}

// Adds a job at the end, and returns its first lane.
pub inline fn Block.push(edit self, holders: Holders, job: Job, span: Size, choosy: Role) -> Lane {
  proved require @is_sound(span) and job.has_span(span)
  claim @is_sound(span) and (old self).job_at(result, span) is none
  claim every k in 0..64 {
    @job_at(k, span) == if k == result { job } else { (old self).job_at(k, span) }
  }

  lane: Lane = @filled
  for role in 0..span {
    invariant every k in 0..64 {
      if lane <= k < lane + role {
        @tickets[k] == job.ticket
          and @lanes.slots[k] == job.slots[k - lane]
          and @lanes.get(k) == job.needs[k - lane]
      } else {
        @tickets[k] == (old @tickets)[k] and @lanes.is_same_as(old @lanes, k)
      }
    }

    @tickets[lane + role] = job.ticket
    @lanes.set(holders, lane + role, job.slots[role], job.needs[role])
  }

  @waiting |= lanes_of_job(lane, span)
  @choosy_lanes |= bit(lane_of(choosy, lane))
  @last_ticket = job.ticket
  @filled += span
  prove @job_at(lane, span) == job
  lane
}

pub fn Block.prefetch(self) {
  for lane in 0..64 by 8 {
    @tickets.prefetch(lane)
    @lanes.slots.prefetch(lane)
  }
}

pub fn Block.clear(edit self) { (@filled, @waiting, @choosy_lanes, @watched) = (0, 0, 0, 0) }

// Returns the waiting lanes that a worker could do.
pub inline fn Block.lanes_for(self, holders: Holders, worker: Size) -> u64 {
  holders.met_by(worker, @lanes, @waiting)
}

pub inline fn Block.choosy_lanes_for(self, holders: Holders, worker: Size) -> u64 {
  holders.met_by(worker, @lanes, @waiting & @choosy_lanes)
}

pub inline fn Block.watch(edit self, holders: Holders, lane: Lane, drops_mate: Bool) {
  if (@watched & bit(lane)) != 0 { return }
  if @watched == 0 {
    @wanted.widen(holders.width)
    @wanted.clear()
  }

  if drops_mate { @watched &= ~mates_of(bit(lane)) }
  @watched |= bit(lane)
  holders.add_able(@lanes.get(lane), edit @wanted)
}

// Returns the watched lanes that a worker could do. If there are none, it's no longer wanted.
pub inline fn Block.watched_by(edit self, holders: Holders, worker: Size) -> u64 {
  claim self == Block { ..old self, wanted: @wanted }

  lanes = holders.met_by(worker, @lanes, @watched)
  if lanes == 0 { @wanted.remove(worker) }
  lanes
}

// Call this when a worker joins, since it may be able to do a watched lane.
pub fn Block.welcome(edit self, holders: Holders, worker: Size) {
  if @wanted.words.size != holders.width { @watched = 0 }
  if @watched != 0 { @wanted.add(worker) }
}
