// The waiting jobs. This file has the calls that add or remove a job or a worker, and its parts
// have the rest. README.md in this folder compares the shortcuts that keep the searches short.

part entitlement, filing, pair_scans, settling, single_scans, strain, proofs/backlog

import ./bits { take_lowest }
import ./block { first_lanes, lane_of }
import ./holders { Holders }
import ./jobs { Area, Job, Places, Role, Ticket, older_of }
import ./lines { Kind, Lines, kind_of }
import ./matching { Matching, holds_whole_jobs, spots_stay_the_same, stays_sound }
import ./pass { Pass }
import ./prospects { Prospects }
import ./queue { Queue }
import ./roster { Roster, rows_agree }
import ./search { has_no_room }
import ./stranded { Stranded }

pub type Backlog {
  singles: Queue<1> = Queue<1>.new(),

  // Pairs are kept apart because they tend to be the oldest, and can all be skipped while fewer
  // than two workers are idle.
  pairs: Queue<2> = Queue<2>.new(),
  stranded: Stranded = Stranded.new(),

  // Most pairs are unlike each other, so they're only lined up once passes over them have proved
  // slow. `strain` measures that.
  lines: Lines = Lines.new(),
  strain: Int = 0,

  // No pair in the queue that's older than this is possible. They stay there until they've proved
  // slow too, since the worker that they need may be back in a moment.
  possible_from: Ticket = 0,

  // These are kept for `line_up_pairs`. In a pool, locals would leave memory behind on each thread.
  oldest_by_kind: Map<Kind, Ticket> = Map(),
  repeats: List<Size> = [],

  prospects: Prospects = Prospects.new(),  // This means nothing between passes.
}

pub fn Backlog.new() -> Backlog {
  claim every places: Places { result.is_filed(places) }
  claim every job: Job { not result.has(job) }

  Backlog {}
}

// Assigns a new job if it fits, and otherwise keeps it.
pub inline fn Backlog.admit(edit self, edit matching: Matching, job: Job) {
  proved require @is_sound(matching)
    and matching.bumped.is_empty()
    and matching.ledger.can_take(job)
  claim @is_sound(matching) and matching.bumped.is_empty()
  claim matching.board.is_reshuffle_of(old matching.board) and matching.has_same_spots(old matching)
  claim identical(matching.ledger, (old matching.ledger).with_job(job))
  claim job.is_pair()
    or matching.is_seated(job.slots[0])
    or has_no_room(matching.board, job.needs[0])
  claim matching.entitled == old matching.entitled

  proof holds_whole_jobs(matching)
  matching.ledger = proof_only(matching.ledger.with_job(job))
  prove matching.is_sound() and matching.lacks(job)
  prove @is_sound_but(matching, job.slots[0])
  spec before = matching
  if matching.place_arrival(job) {
    proof after_placing(self, before, matching, job.slots[0], job.slots[1])
  } else {
    @add(edit matching, job)
  }
}

// Removes a job that's waiting or assigned.
pub inline fn Backlog.discard(edit self, edit matching: Matching, area: Area, index: Size) -> Job {
  proved require @is_sound(matching) and matching.bumped.is_empty()
  proved require if area is :on_worker {
    matching.board.is_taken(index)
  } else if area is :entitled {
    index < matching.entitled.size
  } else {
    @job_at(area, index) is not none
  }

  claim @is_sound(matching) and matching.board.is_reshuffle_of(old matching.board)
  claim matching.bumped.is_empty() and matching.places.has_same_slots(old matching.places)
  claim (old matching.ledger).has(result)
    and identical(matching.ledger, (old matching.ledger).without(result.part(:first)))
  claim if area is :on_worker {
    result.ticket == (old matching.board.parts)[index].ticket
  } else if area is :entitled {
    result == (old matching.entitled)[index]
  } else {
    result == (old self).job_at(area, index)
  }

  claim every slot: Size {
    result.has_slot(slot)
      or matching.places.spot(slot) == (old matching.places).spot(slot)
      or matching.ledger.allows(slot, matching.places.spot(slot))
  }

  claim matching.entitles_no_more(old matching)

  proof waiting_is_not_held(self, matching)
  job = if area is :on_worker {
    matching.release(index)
  } else if area is :entitled {
    matching.release_entitled(index)
  } else {
    @remove(edit matching, area, index)
  }

  prove @is_sound_but(matching, job.slots[0])
    and matching.lacks(job)
    and matching.has_same_spots(old matching)
  matching.ledger = proof_only(matching.ledger.without(job.part(:first)))
  prove matching.is_sound()
  job
}

// Starts the job that's assigned to two workers, which are the same unless it's paired.
pub inline fn Backlog.start(self, edit matching: Matching, worker: Size, partner: Size) {
  proved require @is_sound(matching) and matching.are_mates(worker, partner)
  claim @is_sound(matching) and matching.board.roster.has_same_staff(old matching.board.roster)
  claim identical(matching.ledger, (old matching.ledger).without(matching.board.parts[worker]))
  claim every other: Int {
    matching.board.idle.contains(other)
      == ((old matching.board.idle).contains(other) and other != worker and other != partner)
  }

  proof waiting_is_not_held(self, matching)
  matching.start(worker, partner)
}

// Takes a worker off the roster. A job that was assigned to it or had reserved it comes back here,
// and its ticket is returned.
pub fn Backlog.retire(edit self, edit matching: Matching, worker: Size) -> Ticket? {
  proved require @is_sound(matching)
  spec was = old matching.board
  claim @is_sound(matching) and matching.has_same_spots(old matching)
  claim every other: Int {
    matching.board.idle.contains(other) == (was.idle.contains(other) and other != worker)
  }

  claim every other: Int {
    matching.board.roster.members.contains(other)
      == (was.roster.members.contains(other) and other != worker)
  }

  claim every other, part in matching.board.parts {
    was.idle.contains(other) or part == was.parts[other]
  }

  claim every other: Size {
    other == worker or matching.board.roster.features.get(other) == was.roster.features.get(other)
  }

  claim matching.entitled.size <= old matching.entitled.size

  @singles.bequeath_bookmark(worker, matching.board.roster.features[worker])
  @pairs.bequeath_bookmark(worker, matching.board.roster.features[worker])
  proof waiting_is_not_held(self, matching)
  unassigned = if matching.board.has_part_for(worker) { matching.release(worker) } else { none }
  matching.retire(worker)
  job = try unassigned
  @add(edit matching, job)
  job.ticket
}

// Call this when a worker has joined, before it's offered. One whose features change counts as
// leaving and joining again, here and in all that this calls.
pub fn Backlog.welcome(edit self, edit matching: Matching, worker: Size) {
  proved require @is_sound(matching)
  claim @is_sound(matching) and matching.has_same_spots(old matching)

  proof waiting_is_not_held(self, matching)
  @prospects.welcome(matching.board.roster.holders, worker)
  @possible_from = 0
  @singles.welcome(matching.board.roster.holders, worker)
  @pairs.welcome(matching.board.roster.holders, worker)
  @singles.inherit_bookmark(worker, matching.board.roster.features[worker])
  @pairs.inherit_bookmark(worker, matching.board.roster.features[worker])
  proof same_jobs(old self, matching, self, matching)
  @rescue(edit matching.places, matching.board.roster, worker)
  proof stays_sound(old matching, matching)
}
