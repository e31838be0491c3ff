// The terms that the claims in matching.stet use, and their lemmas.

part of matching

pub spec fn Matching.is_sound(self) -> Bool { @is_sound_but(no_part, no_part) }

// Says the same, except that these two parts, if they're real, have been pushed off their workers.
spec fn Matching.is_sound_but(self, a: Part, b: Part) -> Bool {
  @search.is_sound(@board)
    and all_fit(@board)
    and @ledger.is_sound()
    and @are_bumped_sound()
    and @are_entitled_sound(a, b)
    and @is_pushed_off(a, b)
    and @is_pushed_off(b, a)
    and every worker, part in @board.parts {
      if @board.is_taken(worker) {
        @ledger.has_part(part)
          and @places.is_at(part.slot, :on_worker, worker)
          and (@is_seated(part.mate)
            or is_in(a, part.mate)
            or is_in(b, part.mate)
            or @is_entitled(part.slot))
      }
    }
}

spec fn is_in(part: Part, slot: Int) -> Bool { part.ticket != 0 and part.slot == slot }

spec fn Matching.is_pushed_off(self, part: Part, other: Part) -> Bool {
  part.ticket == 0
    or (@ledger.has_part(part)
      and not @is_seated(part.slot)
      and not @is_bumped(part.slot)
      and not is_in(other, part.slot)
      and @places.is_in(part.slot, :on_worker)
      and (not part.is_paired()
        or @is_seated(part.mate)
        or is_in(other, part.mate)
        or @is_entitled(part.slot)))
}

spec fn Matching.are_bumped_sound(self) -> Bool {
  every at, job in @bumped {
    @ledger.has(job)
      and (every earlier in 0..at { @bumped[earlier] != job })
      and @places.is_in(job.slots[0], :on_worker)
      and @places.is_in(job.slots[1], :on_worker)
      and not @is_seated(job.slots[0])
      and not @is_seated(job.slots[1])
  }
}

// The entitled pairs are in order, and each has at most one part on a worker.
spec fn Matching.are_entitled_sound(self, a: Part, b: Part) -> Bool {
  are_oldest_first(@entitled) and every pair in @entitled {
    @ledger.has(pair)
      and pair.is_pair()
      and ((@is_unreserved(pair.slots[0]) and @is_accounted_for(pair.slots[1], a, b))
        or (@is_unreserved(pair.slots[1]) and @is_accounted_for(pair.slots[0], a, b)))
  }
}

// Says that no more pairs are entitled than the limit, and that they're all possible.
pub spec fn Matching.keeps_limit(self, limit: Int) -> Bool {
  @entitled.size <= limit and @are_entitled_possible()
}

pub spec fn Matching.entitles_no_more(self, before: Matching) -> Bool {
  @entitled.size <= before.entitled.size and every pair in @entitled { before.entitled.has(pair) }
}

pub spec fn Matching.are_entitled_possible(self) -> Bool {
  every pair in @entitled { @board.roster.is_possible(pair) }
}

spec fn are_oldest_first(pairs: [Job]) -> Bool {
  every at, pair in pairs {
    every earlier in 0..at { pairs[earlier].ticket < pair.ticket }
  }
}

spec fn Matching.is_unreserved(self, slot: Int) -> Bool { @places.is_in(slot, :entitled) }

spec fn Matching.is_accounted_for(self, slot: Int, a: Part, b: Part) -> Bool {
  @is_unreserved(slot) or @is_seated(slot) or is_in(a, slot) or is_in(b, slot)
}

// Says that a part is a whole job that isn't here, or half of an entitled pair that has no worker.
pub spec fn Matching.can_seat_alone(self, part: Part) -> Bool {
  @ledger.has_part(part)
    and if part.is_paired() {
      @is_entitled(part.slot) and @is_unreserved(part.slot) and @is_unreserved(part.mate)
    } else {
      not @holds(part.slot)
    }
}

spec fn all_fit(on: Board) -> Bool {
  every worker, part in on.parts {
    if on.is_taken(worker) { on.fits(worker, part.needs) }
  }
}

// Says that the part in a slot is on the worker that `places` names.
pub spec fn Matching.is_seated(self, slot: Int) -> Bool {
  @places.spot(slot) is some(spot)
    and spot.area is :on_worker
    and @board.is_taken(spot.index)
    and @board.parts[spot.index].slot == slot
}

pub spec fn Matching.holds(self, slot: Int) -> Bool {
  @is_seated(slot) or @is_bumped(slot) or @is_entitled(slot)
}

spec fn Matching.is_bumped(self, slot: Int) -> Bool { @bumped.any(job => job.has_slot(slot)) }

pub spec fn Matching.is_entitled(self, slot: Int) -> Bool { has_slot(@entitled, slot) }

spec fn has_slot(pairs: [Job], slot: Int) -> Bool {
  opaque
  any pair in pairs { pair.has_slot(slot) }
}

// Says that a job hasn't started, and isn't here.
pub spec fn Matching.lacks(self, job: Job) -> Bool {
  @ledger.has(job) and not @holds(job.slots[0]) and not @holds(job.slots[1])
}

// Says that the jobs here have at most been moved. None has been bumped, or has changed
// entitlement.
pub spec fn Matching.is_reshuffle_of(self, before: Matching) -> Bool {
  @holds_same_jobs(before) and @bumped == before.bumped and @entitled == before.entitled
}

// Says that the jobs here are the same as before, and that only they and idle workers are changed.
pub spec fn Matching.holds_same_jobs(self, before: Matching) -> Bool {
  @has_gained(before, none, none)
}

// Says the same, except that the parts in up to two slots have been added.
pub spec fn Matching.has_gained(self, before: Matching, a: Int?, b: Int?) -> Bool {
  identical(@ledger, before.ledger)
    and @places.has_same_slots(before.places)
    and @board.is_reshuffle_of(before.board)
    and (every slot: Size {
      @holds(slot) == (before.holds(slot) or slot == a or slot == b)
    })
    and every slot: Size {
      @holds(slot) or @places.spot(slot) == before.places.spot(slot)
    }
}

pub spec fn Matching.is_same_as(self, before: Matching) -> Bool {
  identical(@ledger, before.ledger)
    and @board.is_same_as(before.board)
    and @places == before.places
    and @entitled == before.entitled
    and @bumped == before.bumped
}

pub spec fn Matching.has_planned(self, needs: Needs) -> Bool {
  is_path(@board, needs, @paths.planned)
}

pub spec fn Matching.has_planned_no_bump(self) -> Bool {
  @paths.planned.last() is some(last) and @board.is_free(last)
}

// Says that nothing has changed that has to do with a job that has started.
pub spec fn Matching.leaves_started_alone(self, before: Matching) -> Bool {
  identical(@ledger, before.ledger)
    and @board.is_reshuffle_of(before.board)
    and @has_same_spots(before)
}

// Says that only unstarted jobs have new places, and that no second slot has one in the backlog.
pub spec fn Matching.has_same_spots(self, before: Matching) -> Bool {
  @places.has_same_slots(before.places) and every slot: Size {
    @places.spot(slot) == before.places.spot(slot) or @ledger.allows(slot, @places.spot(slot))
  }
}

// Says that two workers have been assigned all of one job. They're the same unless it's paired.
pub spec fn Matching.are_mates(self, worker: Int, partner: Int) -> Bool {
  @board.is_taken(worker)
    and @board.is_taken(partner)
    and @board.parts[worker].is_mate_of(@board.parts[partner])
    and (worker != partner) == @board.parts[worker].is_paired()
}

spec fn is_on(on: Board, part: Part) -> Bool {
  any worker, each in on.parts { on.is_taken(worker) and each == part }
}

// Says that no two workers have been assigned the same slot's part.
spec fn has_no_repeats(on: Board) -> Bool {
  every worker, part in on.parts {
    every other, its in on.parts {
      if on.is_taken(worker) and on.is_taken(other) and part.slot == its.slot { worker == other }
    }
  }
}

spec fn is_new_to(on: Board, part: Part) -> Bool {
  every worker, each in on.parts { not on.is_taken(worker) or each.slot != part.slot }
}

// Says that the parts along the first `end` workers of a path have each moved one step forward.
spec fn is_shifted(parts: [Part], before: [Part], path: [Size], given: Part, end: Int) -> Bool {
  parts.size == before.size
    and 0 <= end <= path.size
    and (every worker in path { worker < parts.size })
    and (every at, worker in path {
      parts[worker]
        == if at >= end { before[worker] } else if at == 0 { given } else { before[path[at - 1]] }
    })
    and every worker, part in parts { path.has(worker) or part == before[worker] }
}

spec fn has_shifted(on: Board, before: Board, path: [Size], given: Part, taken: Part) -> Bool {
  all_fit(on)
    and has_no_repeats(on)
    and (taken.ticket == 0 or (is_new_to(on, taken) and is_on(before, taken)))
    and (every worker in path { on.is_taken(worker) })
    and every part: Part {
      is_on(on, part) == (part == given or (is_on(before, part) and part != taken))
    }
}

spec fn Matching.is_recorded(self, worker: Int) -> Bool {
  not @board.is_taken(worker) or @places.is_at(@board.parts[worker].slot, :on_worker, worker)
}

spec fn Matching.has_recorded(self, before: Matching, workers: [Size]) -> Bool {
  (every worker in workers { @is_recorded(worker) })
    and (every worker: Int {
      if before.is_recorded(worker) { @is_recorded(worker) }
    })
    and every slot: Size {
      @is_seated(slot) or @places.spot(slot) == before.places.spot(slot)
    }
}

// Jobs that aren't here can be put anywhere.
pub proof fn stays_sound(before: Matching, now: Matching) {
  require before.is_sound() and now.board == before.board and now.search == before.search
  require identical(now.ledger, before.ledger) and now.bumped == before.bumped
  require now.entitled == before.entitled
  require every slot: Size {
    not before.holds(slot) or now.places.spot(slot) == before.places.spot(slot)
  }

  claim now.is_sound() and every slot: Size { now.holds(slot) == before.holds(slot) }
}

pub proof fn holds_whole_jobs(matching: Matching) {
  require matching.is_sound()
  claim every slot: Size {
    if matching.holds(slot) {
      (matching.places.is_in(slot, :on_worker) or matching.places.is_in(slot, :entitled))
        and matching.ledger.parts.has(slot)
    }
  }

  claim every job: Job {
    if matching.ledger.has(job) { matching.holds(job.slots[0]) == matching.holds(job.slots[1]) }
  }
}

pub proof fn spots_stay_the_same(first: Matching, second: Matching, third: Matching) {
  require second.has_same_spots(first)
    and third.has_same_spots(second)
    and identical(third.ledger, second.ledger)
  claim third.has_same_spots(first)
}

proof fn no_free_no_room(on: Board, needs: Needs) {
  claim if on.free_count <= 0 or (on.taken_count == 0 and on.has_none_free_for(needs)) {
    has_no_room(on, needs)
  }

  board.counts_are_true(on)
  if on.free_count <= 0 { search.crowd_has_no_room(on, needs, nobody(), nobody()) }

  // With no worker taken, the crowd is empty, and so has no worker for the new part.
  if on.taken_count == 0 and on.has_none_free_for(needs) {
    search.crowd_has_no_room(on, needs, on.idle, nobody())
  }
}

proof fn after_shift(on: Board, before: Board, path: [Size], given: Part) {
  require all_fit(before)
    and has_no_repeats(before)
    and is_new_to(before, given)
    and given.ticket != 0
  require is_path(before, given.needs, path)
    and is_shifted(on.parts, before.parts, path, given, path.size)
  require on.roster.has_same_staff(before.roster) and on.idle == before.idle

  spec taken = before.parts[path[path.size - 1]]
  claim has_shifted(on, before, path, given, taken)

  prove every worker in path { on.is_taken(worker) }
  prove all_fit(on)
  prove has_no_repeats(on)
  prove taken.ticket == 0 or is_new_to(on, taken)
  prove every at in 0..path.size - 1 {
    on.parts[path[at + 1]] == before.parts[path[at]] and is_on(on, before.parts[path[at]])
  }

  prove every worker, part in on.parts {
    if on.is_taken(worker) and part != given { is_on(before, part) }
  }
}

// What's been done once the parts `x` and `y` have been shifted on, and `a` and `b` off.
proof fn after_moves(before: Matching, now: Matching, x: Part, y: Part, a: Part, b: Part) {
  require before.is_sound() and now.search.is_sound(now.board) and all_fit(now.board)
  require identical(now.ledger, before.ledger) and now.bumped == before.bumped
  require now.entitled == before.entitled
  require if y.ticket == 0 {
    before.can_seat_alone(x)
  } else {
    before.ledger.has_part(x)
      and before.ledger.has_part(y)
      and x.is_paired()
      and y.slot == x.mate
      and not before.holds(x.slot)
      and not before.holds(x.mate)
  }

  require a.ticket == 0 or is_on(before.board, a),
    b.ticket == 0 or (is_on(before.board, b) and b != a)
  require every part: Part {
    is_on(now.board, part)
      == (part.ticket != 0
        and (part == x or part == y or (is_on(before.board, part) and part != a and part != b)))
  }

  require every worker in 0..now.board.parts.size { now.is_recorded(worker) }
  require every slot: Size {
    now.is_seated(slot) or now.places.spot(slot) == before.places.spot(slot)
  }

  claim now.is_sound_but(a, b)
  claim every slot: Size {
    (now.holds(slot) or is_in(a, slot) or is_in(b, slot))
      == (before.holds(slot) or slot == x.slot or slot == x.mate)
  }

  prove every part: Part {
    is_on(before.board, part) == (before.ledger.has_part(part) and before.is_seated(part.slot))
  }

  prove every worker, part in now.board.parts {
    if now.board.is_taken(worker) { is_on(now.board, part) and now.ledger.has_part(part) }
  }

  prove every part: Part {
    is_on(now.board, part) == (now.ledger.has_part(part) and now.is_seated(part.slot))
  }

  prove every slot: Size {
    now.is_seated(slot)
      == (slot == x.slot
        or is_in(y, slot)
        or (before.is_seated(slot) and not is_in(a, slot) and not is_in(b, slot)))
  } by {
    if before.ledger.parts.get(slot) is some(part) {
      prove is_on(now.board, part) == now.is_seated(slot)
      prove is_on(before.board, part) == before.is_seated(slot)
    }
  }
}
