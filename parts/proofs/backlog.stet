// The terms that the claims in backlog.stet use, and their lemmas.

part of backlog

pub spec fn Backlog.has(self, job: Job) -> Bool {
  @singles.has(job) or @pairs.has(job) or @stranded.has(job) or @lines.has(job)
}

pub spec fn Backlog.has_slot(self, slot: Int) -> Bool {
  any job: Job { @has(job) and job.slots[0] == slot }
}

pub spec fn Backlog.job_at(self, area: Area, index: Size) -> Job? {
  match area {
    :among_singles => @singles.job_at(index)
    :among_pairs => @pairs.job_at(index)
    :in_line => @lines.job_at(index)
    :stranded => @stranded.job_at(index)
    :on_worker | :entitled => none
  }
}

// Says that `places` says where each waiting job is.
pub spec fn Backlog.is_filed(self, places: Places) -> Bool {
  @pairs.is_filed(places) and @are_others_filed(places)
}

spec fn Backlog.are_others_filed(self, places: Places) -> Bool {
  @singles.is_filed(places)
    and @stranded.is_filed(places)
    and @lines.is_filed(places)
    and @singles.dropped.is_empty()
    and @pairs.dropped.is_empty()
    and every job: Job {
      if @has(job) { job.has_span(1) or job.has_span(2) }
    }
}

// Says the same, and that `places` has only changed for jobs that are waiting, or were.
spec fn Backlog.has_filed(self, places: Places, before: Backlog, were: Places) -> Bool {
  @is_filed(places) and places.has_same_slots(were) and every slot: Size {
    places.spot(slot) == were.spot(slot) or @has_slot(slot) or before.has_slot(slot)
  }
}

// Says that each unstarted job is either here or in the matching, just as it was submitted.
pub spec fn Backlog.is_sound(self, matching: Matching) -> Bool { @is_sound_but(matching, none) }

// Says the same, except that the job in one slot may be in the caller's hands.
pub spec fn Backlog.is_sound_but(self, matching: Matching, slot: Int?) -> Bool {
  matching.is_sound()
    and @is_filed(matching.places)
    and (every job: Job {
      if @has(job) { matching.ledger.has(job) and job.slots[0] != slot }
    })
    and every job: Job {
      if matching.ledger.has(job) {
        @has(job) or matching.holds(job.slots[0]) or job.slots[0] == slot
      }
    }
}

spec fn Backlog.has_removed(
  self,
  job: Job?,
  places: Places,
  before: Backlog,
  were: Places,
) -> Bool {
  @has_filed(places, before, were)
    and every other: Job { @has(other) == (before.has(other) and other != job) }
}

// Says that a slot's job is in a queue, and isn't the one that's leaving.
spec fn stays<span>(from: Queue<span>, leaving: Size, slot: Size) -> Bool {
  any job: Job {
    from.has(job) and job != from.job_at(leaving) and job.slots[0] == slot
  }
}

// Says that a pass over the jobs has changed only what it remembers of them.
spec fn Backlog.has_only_looked(self, matching: Matching, before: Backlog, was: Matching) -> Bool {
  @has_same_jobs(before) and matching.is_sound() and matching.is_same_as(was)
}

spec fn Backlog.has_same_jobs(self, other: Backlog) -> Bool {
  @singles.has_same_jobs(other.singles)
    and @pairs.has_same_jobs(other.pairs)
    and @singles.dropped == other.singles.dropped
    and @pairs.dropped == other.pairs.dropped
    and @stranded == other.stranded
    and identical(@lines, other.lines)
}

spec fn Backlog.is_planned(self, matching: Matching, found: Pick) -> Bool {
  @singles.job_at(found.index) is some(job) and matching.has_planned(job.needs[0])
}

// Says that the pair at an index has been given workers, though it's still in the queue.
spec fn Backlog.has_placed(
  self,
  matching: Matching,
  index: Size,
  before: Backlog,
  was: Matching,
) -> Bool {
  @has_same_jobs(before)
    and matching.is_sound()
    and @pairs.job_at(index) is some(pair)
    and matching.entitled == was.entitled
    and matching.has_gained(was, pair.slots[0], pair.slots[1])
}

// Each waiting job is where `places` says, and so isn't in any other area.
pub proof fn places_are_true(backlog: Backlog, places: Places) {
  require backlog.is_filed(places)
  claim every job: Job {
    if backlog.has(job) {
      places.spot(job.slots[0]) is some(spot)
        and spot.area is not :on_worker | :entitled
        and every index: Size {
          if index == spot.index { backlog.job_at(spot.area, index) == job }
        }
    }
  }
}

pub proof fn stays_filed(backlog: Backlog, were: Places, places: Places) {
  require backlog.is_filed(were)
  require every job: Job {
    if backlog.has(job) { places.spot(job.slots[0]) == were.spot(job.slots[0]) }
  }

  claim backlog.is_filed(places)
}

pub proof fn waiting_is_not_held(backlog: Backlog, matching: Matching) {
  require backlog.is_sound(matching)
  claim every job: Job {
    if backlog.has(job) { matching.lacks(job) }
  }

  others_are_not_held(backlog, matching, none)
}

// The same holds while the job in one slot is in the caller's hands.
proof fn others_are_not_held(backlog: Backlog, matching: Matching, in_hand: Int?) {
  require backlog.is_sound_but(matching, in_hand)
  claim every job: Job {
    if backlog.has(job) { matching.lacks(job) }
  }

  places_are_true(backlog, matching.places)
  holds_whole_jobs(matching)
}

pub proof fn ignores_other_slots(backlog: Backlog, before: Matching, matching: Matching) {
  require backlog.is_sound(before)
    and matching.board == before.board
    and matching.search == before.search
  require identical(matching.ledger, before.ledger) and matching.bumped == before.bumped
  require matching.entitled == before.entitled
  require every slot: Size {
    if before.ledger.parts.has(slot) { matching.places.spot(slot) == before.places.spot(slot) }
  }

  claim backlog.is_sound(matching)

  holds_whole_jobs(before)
  stays_sound(before, matching)
  stays_filed(backlog, before.places, matching.places)
}

// An unstarted job that isn't in the matching can be found from its first slot.
pub proof fn finds(backlog: Backlog, matching: Matching, slot: Size) {
  require backlog.is_sound(matching) and matching.bumped.is_empty()
  claim if matching.ledger.parts.get(slot) is some(part)
      and slot <= part.mate
      and not matching.holds(slot) {
    matching.places.spot(slot) is some(spot)
      and spot.area is not :on_worker | :entitled
      and every index: Size {
        if index == spot.index {
          backlog.job_at(spot.area, index) is some(job) and job.ticket == part.ticket
        }
      }
  }

  places_are_true(backlog, matching.places)
  if matching.ledger.parts.get(slot) is some(part)
      and matching.ledger.parts.get(part.mate) is some(mate) {
    prove matching.ledger.has(part.join(mate))
  }
}

proof fn same_jobs(before: Backlog, was: Matching, backlog: Backlog, matching: Matching) {
  require before.is_sound(was)
    and backlog.has_only_looked(matching, before, was)
    and identical(matching.ledger, was.ledger)
  claim backlog.is_sound(matching) and every job: Job { backlog.has(job) == before.has(job) }
}

// The matching has moved or bumped its own jobs, and taken in no other.
pub proof fn after_moving(backlog: Backlog, before: Matching, matching: Matching) {
  require backlog.is_sound(before) and matching.is_sound() and matching.holds_same_jobs(before)
  claim backlog.is_sound(matching) and matching.leaves_started_alone(before)

  waiting_is_not_held(backlog, before)
  holds_whole_jobs(matching)
  stays_filed(backlog, before.places, matching.places)
}

// The matching has also taken in the job that was in the caller's hands, which has these slots.
pub proof fn after_placing(
  backlog: Backlog,
  before: Matching,
  matching: Matching,
  slot: Int,
  mate: Int,
) {
  require backlog.is_sound_but(before, slot) and matching.is_sound()
  require matching.has_gained(before, slot, mate) and identical(matching.ledger, before.ledger)
  require mate == slot or (mate > slot and matching.ledger.parts.get(slot)?.mate == mate)
  claim backlog.is_sound(matching) and matching.leaves_started_alone(before)

  others_are_not_held(backlog, before, slot)
  holds_whole_jobs(matching)
  stays_filed(backlog, before.places, matching.places)
}

proof fn others_stay_filed(backlog: Backlog, were: Places, places: Places, index: Size) {
  require backlog.is_filed(were) and backlog.pairs.job_at(index) is not none
  require every job: Job {
    if backlog.has(job) and job != backlog.pairs.job_at(index) {
      places.spot(job.slots[0]) == were.spot(job.slots[0])
    }
  }

  claim backlog.pairs.is_filed_but(places, index) and backlog.are_others_filed(places)

  // The one pair that may have moved is in no other area.
  if backlog.pairs.job_at(index) is some(pair) {
    prove not backlog.singles.has(pair)
      and not backlog.stranded.has(pair)
      and not backlog.lines.has(pair)
  }
}
