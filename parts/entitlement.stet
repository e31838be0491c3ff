// Decides which waiting pairs are entitled to reserve a worker, and when to try them again.
//
// The matching holds those pairs, so they're older than any pair here that the roster could run.

part of backlog

pub type ReservationLimit = Int where it >= 0

// Entitles the oldest possible pairs, up to the limit, and takes back any others. Returns the
// oldest ticket that this changes anything for, and the jobs have to be settled from that one on.
pub inline fn Backlog.update_entitled(
  edit self,
  edit matching: Matching,
  limit: ReservationLimit,
) -> Ticket? {
  proved require @is_sound(matching)
  claim @is_sound(matching)
    and matching.leaves_started_alone(old matching)
    and matching.bumped == old matching.bumped
  claim if (old matching).are_entitled_possible() { matching.keeps_limit(limit) }

  if limit == 0 and matching.entitled.is_empty() { return none }
  @exchange_entitled(edit matching, limit)
}

fn Backlog.exchange_entitled(
  edit self,
  edit matching: Matching,
  limit: ReservationLimit,
) -> Ticket? {
  proved require @is_sound(matching)
  claim @is_sound(matching)
    and matching.leaves_started_alone(old matching)
    and matching.bumped == old matching.bumped
  claim if (old matching).are_entitled_possible() { matching.keeps_limit(limit) }

  var oldest: Ticket? = none
  loop {
    changed = if matching.entitled.size > limit {
      @take_back_entitled(edit matching, matching.entitled.size - 1)
    } else {
      @entitle_next(edit matching, limit) else return oldest
    }

    oldest = older_of(oldest, changed)
  }
}

// Entitles the oldest possible pair that's here, unless the limit is used up by older ones.
fn Backlog.entitle_next(edit self, edit matching: Matching, limit: ReservationLimit) -> Ticket? {
  proved require @is_sound(matching)
  claim @is_sound(matching)
    and matching.leaves_started_alone(old matching)
    and matching.bumped == old matching.bumped
  claim if (old matching).are_entitled_possible() { matching.are_entitled_possible() }
  claim if result is none { matching.entitled == old matching.entitled }

  is_full = matching.entitled.size == limit
  end = if is_full { (try matching.entitled.last()).ticket } else { Int.max_value() }
  if @possible_from >= end { return none }
  @ease_strain(edit matching)
  index = try @oldest_possible(matching.board.roster, end)
  pair = @remove(edit matching, :among_pairs, index)
  spec before = matching
  matching.entitle(pair)
  proof after_placing(self, before, matching, pair.slots[0], pair.slots[1])
  pair.ticket
}

// Returns the index of the oldest possible pair in the queue, if that's older than `end`. It's
// usually the first. A pair that isn't possible is watched, so that it's quick to pass next time.
fn Backlog.oldest_possible(edit self, roster: Roster, end: Ticket) -> Size? {
  claim @has_same_jobs(old self)
  claim if result is some(index) {
    @pairs.job_at(index) is some(pair) and (roster.is_possible(pair) or not pair.is_pair())
  }

  @prospects.begin_pairs(roster.members)
  var pass = @pass_over_pairs(@possible_from, end)
  front = pass.blocks.position
  loop {
    lane = @next_pair(edit pass, roster.holders, (edit prospects, edit pairs, position) => {
      if position == front { return first_lanes(pairs.block(front).waiting, 2) }
      prospects.hopeful_pairs(edit pairs, roster.holders, position)
    }) else break

    index = @pairs.index_of(pass.blocks.position, lane)
    pair = @pairs.job(index)
    if roster.can_run(pair) {
      @possible_from = pair.ticket
      return index
    }

    @watch_impossible(roster, pair, pass.blocks.position, lane)
  }

  @possible_from = end
  none
}

// Watches the first role that no worker could do. If each has a worker then it's the same one, and
// both are watched.
inline fn Backlog.watch_impossible(
  edit self,
  roster: Roster,
  pair: Job,
  position: Size,
  lane: Size,
) {
  unmet = Role.all.first_where(role => not roster.can_meet(pair.needs_of(role)))
  for role in Role.all {
    if unmet is none or unmet == role {
      @pairs.watch(roster.holders, position, lane_of(role, lane), drops_mate: unmet == role)
    }
  }
}

fn Backlog.take_back_entitled(edit self, edit matching: Matching, index: Size) -> Ticket {
  proved require @is_sound(matching) and index < matching.entitled.size
  claim @is_sound(matching)
    and matching.leaves_started_alone(old matching)
    and matching.bumped == old matching.bumped
  claim matching.entitled == (old matching.entitled)[..index] + (old matching.entitled)[index + 1..]

  proof waiting_is_not_held(self, matching)
  pair = matching.release_entitled(index)
  @add(edit matching, pair)
  pair.ticket
}

// Call this when a worker has left. Returns the oldest entitled pair that can't do without it.
pub fn Backlog.take_back_impossible(edit self, edit matching: Matching) -> Ticket? {
  proved require @is_sound(matching)
  claim @is_sound(matching)
    and matching.leaves_started_alone(old matching)
    and matching.bumped == old matching.bumped
  claim matching.are_entitled_possible() and matching.entitled.size <= old matching.entitled.size

  var oldest: Ticket? = none
  for index in reverse 0..matching.entitled.size {
    invariant every at in index..matching.entitled.size {
      matching.board.roster.is_possible(matching.entitled[at])
    }

    invariant @is_sound(matching)
      and matching.leaves_started_alone(old matching)
      and matching.bumped == old matching.bumped

    if not matching.board.roster.can_run(matching.entitled[index]) {
      oldest = @take_back_entitled(edit matching, index)
    }
  }

  oldest
}

// Tries the oldest entitled pair that would gain by it, of those between `after` and `rival`, and
// returns its ticket.
fn Backlog.advance_oldest_entitled(
  edit self,
  edit matching: Matching,
  after: Ticket,
  rival: Pick?,
) -> Ticket? {
  proved require @is_sound(matching)
  claim @is_sound(matching) and matching.leaves_started_alone(old matching)
  claim if result is none { identical(matching, old matching) }
  claim matching.entitles_no_more(old matching)

  Pick { ticket, index } = try @oldest_entitled_with_room(matching, after, rival)
  matching.try_entitled(index)
  proof after_moving(self, old matching, matching)
  ticket
}

inline fn Backlog.oldest_entitled_with_room(
  edit self,
  matching: Matching,
  after: Ticket,
  rival: Pick?,
) -> Pick? {
  proved require matching.is_sound()
  claim if result is some(found) { found.index < matching.entitled.size }

  (board, entitled) = (matching.board, matching.entitled)
  var last = rival?.ticket else Int.max_value()
  if board.free_count == 0 { last = min(last, matching.youngest) }
  @prospects.begin(board.idle)
  for index in entitled.partition_point(pair => pair.ticket <= after)..entitled.size {
    Job { ticket, needs, .. } = entitled[index]
    if ticket > last { return none }
    has_room = match matching.reservation(index) {
      none => @prospects.has_room(matching, needs[0], ticket)
        or @prospects.has_room(matching, needs[1], ticket)
      some((_, :first)) => @prospects.has_room(matching, needs[1], ticket)

      // The first role is preferred, so it counts as older than the pair's own reservation.
      some((_, :second)) => @prospects.has_room(matching, needs[0], ticket - 1)
    }

    if has_room { return Pick { ticket, index } }
  }

  none
}
