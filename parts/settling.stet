// Decides which waiting jobs get workers after a change, by taking the two queues in order of age.

part of backlog

// A job that fits, and its index in its queue.
type Pick { ticket: Ticket, index: Size }

inline fn pick<span>(from: Queue<span>, position: Size, lane: Size) -> Pick {
  Pick { ticket: from.block(position).tickets[lane], index: from.index_of(position, lane) }
}

// Assigns whatever fits now that a worker has become idle.
//
// No waiting job fitted before, so a single-worker job fits only by a path that ends at this
// worker. And one more worker makes room for at most one more job, so the first to fit is also the
// last, unless it bumps a pair and so frees that pair's other worker, or it's an entitled pair
// and so lets another become entitled. A reservation counts as a job here.
pub fn Backlog.offer(edit self, edit matching: Matching, worker: Size, limit: ReservationLimit) {
  proved require @is_sound(matching) and matching.bumped.is_empty()
  proved require matching.board.is_free(worker)
  claim @is_sound(matching)
    and matching.bumped.is_empty()
    and matching.leaves_started_alone(old matching)
  claim if (old matching).keeps_limit(limit) { matching.keeps_limit(limit) }

  is_direct = matching.board.taken_count == 0
  single = if is_direct {
    @oldest_single_for(matching.board.roster, worker)
  } else {
    @oldest_single_reaching(edit matching, worker)
  }

  // Searching has only made notes: the same jobs wait, and the same jobs are held.
  proof same_jobs(old self, old matching, self, matching)
  if @advance_oldest_pair(edit matching, 0, single) is not none {
    bumped = @take_back_bumped(edit matching)
    if bumped is some(pair) { @settle(edit matching, pair, limit) }
    if @update_entitled(edit matching, limit) is some(next) {
      @settle(edit matching, next - 1, limit)
    }
  } else if single is some(Pick { index, .. }) {
    @place_single(edit matching, index, if is_direct { worker } else { none })
  }

  spec before = matching
  matching.end_offer(worker)
  proof after_moving(self, before, matching)
}

// Gives a waiting job to a free worker, or if none is named, moves it along the planned path.
inline fn Backlog.place_single(edit self, edit matching: Matching, index: Size, worker: Size?) {
  proved require @is_sound(matching)
  proved require @singles.job_at(index) is some(job)
    and if worker is some(free) {
      matching.board.is_free(free) and matching.board.fits(free, job.needs[0])
    } else {
      matching.has_planned(job.needs[0])
    }

  claim @is_sound(matching) and matching.leaves_started_alone(old matching)
  claim if worker is not none or (old matching).has_planned_no_bump() {
    matching.bumped == old matching.bumped
  }

  claim matching.entitled == old matching.entitled

  part = @remove(edit matching, :among_singles, index).part(:first)
  spec before = matching
  if worker is some(free) { matching.seat(free, part) } else { matching.carry_out(part) }
  proof after_placing(self, before, matching, part.slot, part.slot)
}

// Assigns a pair, or reserves a worker for it, and returns its ticket. It's the oldest that has
// room, of those between `after` and `rival`.
inline fn Backlog.advance_oldest_pair(
  edit self,
  edit matching: Matching,
  after: Ticket,
  rival: Pick?,
) -> Ticket? {
  proved require @is_sound(matching)
  claim @is_sound(matching) and matching.leaves_started_alone(old matching)
  claim if result is none {
    identical(@singles, old @singles)
      and matching.board.is_same_as(old matching.board)
      and matching.paths.planned == old matching.paths.planned
      and matching.bumped == old matching.bumped
  }

  claim matching.entitles_no_more(old matching)

  if not matching.entitled.is_empty()
      and @advance_oldest_entitled(edit matching, after, rival) is some(pair) {
    return pair
  }

  if matching.board.free_count + matching.board.taken_count < 2 { return none }
  @place_oldest_pair(edit matching, after, rival)
}

// Goes through the waiting jobs that are younger than `after`, and assigns each one that fits.
// An entitled pair that doesn't fit reserves a worker if it can.
pub fn Backlog.settle(edit self, edit matching: Matching, after: Ticket, limit: ReservationLimit) {
  proved require @is_sound(matching) and matching.bumped.is_empty()
  claim @is_sound(matching)
    and matching.bumped.is_empty()
    and matching.leaves_started_alone(old matching)
  claim if (old matching).are_entitled_possible() { matching.keeps_limit(limit) }

  var done = after
  loop {
    invariant @is_sound(matching)
      and matching.bumped.is_empty()
      and matching.leaves_started_alone(old matching)
    invariant if (old matching).are_entitled_possible() { matching.are_entitled_possible() }

    _ = @update_entitled(edit matching, limit)  // This only affects pairs that are still to come.
    spec before = self
    spec was = matching
    single = @oldest_single(edit matching, done)
    proof same_jobs(before, was, self, matching)
    if @advance_oldest_pair(edit matching, done, single) is some(pair) {
      done = pair
    } else {
      Pick { ticket, index } = single else return
      @place_single(edit matching, index, none)
      done = ticket
    }

    _ = @take_back_bumped(edit matching)
  }
}

// Returns the ticket of the oldest pair among the bumped jobs.
fn Backlog.take_back_bumped(edit self, edit matching: Matching) -> Ticket? {
  proved require @is_sound(matching)
  claim @is_sound(matching)
    and matching.bumped.is_empty()
    and matching.leaves_started_alone(old matching)
  claim matching.entitled == old matching.entitled

  var oldest: Ticket? = none
  loop {
    proof waiting_is_not_held(self, matching)
    job = matching.next_bumped() else return oldest
    @add(edit matching, job)
    if job.is_pair() { oldest = older_of(oldest, job.ticket) }
  }
}
