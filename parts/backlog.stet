// The waiting jobs, and the search among them for the oldest that fits.

part entitlement, proofs/backlog

import ./bits { take_lowest }
import ./block { first_lanes, lane_of }
import ./holders { Holders }
import ./jobs { Area, Job, Places, Role, Ticket, older_of }
import ./lines { Kind, Lines, kind_of }
import ./matching { Matching, holds_whole_jobs, spots_stay_the_same, stays_sound }
import ./pass { Pass }
import ./prospects { Prospects }
import ./queue { Queue }
import ./roster { Roster, rows_agree }
import ./search { has_no_room }
import ./stranded { Stranded }

pub type Backlog {
  singles: Queue<1> = Queue<1>.new(),

  // Pairs are kept apart because they tend to be the oldest, and can all be skipped while fewer
  // than two workers are idle.
  pairs: Queue<2> = Queue<2>.new(),
  stranded: Stranded = Stranded.new(),

  // Most pairs are unlike each other, so they're only lined up once passes over them have proved
  // slow. `strain` measures that, in about the time that it takes to skip a block.
  lines: Lines = Lines.new(),
  strain: Int = 0,

  // No pair in the queue that's older than this is possible. They stay there until they've proved
  // slow too, since the worker that they need may be back in a moment.
  possible_from: Ticket = 0,

  // These are kept for `line_up_pairs`. In a pool, locals would leave memory behind on each thread.
  oldest_by_kind: Map<Kind, Ticket> = Map(),
  repeats: List<Size> = [],

  prospects: Prospects = Prospects.new(),  // This means nothing between passes.
}

const strain_of_a_try = 8
const strain_of_a_leap = 32
const strain_of_a_usual_pass = 16
const strain_of_lining_up_a_block = 512

// A job that fits, and its index in its queue.
type Pick { ticket: Ticket, index: Size }

pub fn Backlog.new() -> Backlog {
  claim every places: Places { result.is_filed(places) }
  claim every job: Job { not result.has(job) }

  Backlog {}
}

// Assigns a new job if it fits, and otherwise keeps it.
pub inline fn Backlog.admit(edit self, edit matching: Matching, job: Job) {
  proved require @is_sound(matching)
    and matching.bumped.is_empty()
    and matching.ledger.can_take(job)
  claim @is_sound(matching) and matching.bumped.is_empty()
  claim matching.board.is_reshuffle_of(old matching.board) and matching.has_same_spots(old matching)
  claim identical(matching.ledger, (old matching.ledger).with_job(job))
  claim job.is_pair()
    or matching.is_seated(job.slots[0])
    or has_no_room(matching.board, job.needs[0])
  claim matching.entitled == old matching.entitled

  proof holds_whole_jobs(matching)
  matching.ledger = proof_only(matching.ledger.with_job(job))
  prove matching.is_sound() and matching.lacks(job)
  prove @is_sound_but(matching, job.slots[0])
  spec before = matching
  if matching.place_arrival(job) {
    proof after_placing(self, before, matching, job.slots[0], job.slots[1])
  } else {
    @add(edit matching, job)
  }
}

pub inline fn Backlog.add(edit self, edit matching: Matching, job: Job) {
  proved require @is_sound_but(matching, job.slots[0]) and matching.lacks(job)
  claim @is_sound(matching) and matching.has_same_spots(old matching) and @has(job)

  proof others_are_not_held(self, matching, job.slots[0])
  @file(edit matching.places, matching.board.roster, job)
  proof stays_sound(old matching, matching)
}

inline fn Backlog.file(edit self, edit places: Places, roster: Roster, job: Job) {
  proved require @is_filed(places)
    and not @has_slot(job.slots[0])
    and (job.has_span(1) or job.has_span(2))
  claim @has_filed(places, old self, old places)
  claim every other: Job { @has(other) == ((old self).has(other) or other == job) }

  if not roster.can_run(job) {
    @stranded.add(edit places, roster, job)
  } else if job.is_pair() {
    @possible_from = min(@possible_from, job.ticket)
    @pairs.add(edit places, roster.holders, job, roster.choosy_role(job))
    prove every slot: Size {
      places.spot(slot) == (old places).spot(slot)
        or slot == job.slots[0]
        or (old places).is_in(slot, :among_pairs)
    }
  } else {
    @singles.add(edit places, roster.holders, job, choosy: :first)
    prove every slot: Size {
      places.spot(slot) == (old places).spot(slot)
        or slot == job.slots[0]
        or (old places).is_in(slot, :among_singles)
    }
  }

  prove @stranded.is_filed(places) and @lines.is_filed(places)
}

pub inline fn Backlog.job(self, area: Area, index: Size) -> Job {
  claim if @job_at(area, index) is some(job) { result == job }

  match area {
    :among_singles => @singles.job(index)
    :among_pairs => @pairs.job(index)
    :in_line => @lines.job(index)
    :stranded => @stranded.job(index)
    :on_worker | :entitled => panic("the job is in the backlog")
  }
}

pub inline fn Backlog.remove(edit self, edit matching: Matching, area: Area, index: Size) -> Job {
  proved require @is_sound(matching) and @job_at(area, index) is not none
  claim result == (old self).job_at(area, index) and matching.lacks(result)
  claim @is_sound_but(matching, result.slots[0]) and matching.has_same_spots(old matching)

  proof waiting_is_not_held(self, matching)
  job = @job(area, index)
  if area is :among_singles {
    @remove_single(edit matching.places, matching.board.roster, index)
  } else {
    @remove_other(edit matching.places, matching.board.roster, area, index)
  }

  proof stays_sound(old matching, matching)
  job
}

inline fn Backlog.remove_single(edit self, edit places: Places, roster: Roster, index: Size) {
  proved require @is_filed(places) and @singles.job_at(index) is not none
  claim @has_removed((old @singles).job_at(index), places, old self, old places)

  dequeue(edit @singles, edit @stranded, edit places, roster, index)
}

// The pair may already have been given workers.
fn Backlog.remove_pair(edit self, edit places: Places, roster: Roster, index: Size) {
  proved require @pairs.is_filed_but(places, index) and @are_others_filed(places)
  proved require @pairs.job_at(index) is some(job)
    and (places.is_in(job.slots[0], :among_pairs) or places.is_in(job.slots[0], :on_worker))
  claim @has_removed((old @pairs).job_at(index), places, old self, old places)
  claim every slot: Size {
    places.spot(slot) == (old places).spot(slot) or @has_slot(slot)
  }

  claim (old @pairs).job_at(index) is some(job) and not @has_slot(job.slots[0])

  dequeue(edit @pairs, edit @stranded, edit places, roster, index)

  // Only pairs have moved, so the other areas are as they were.
  prove every slot: Size {
    places.spot(slot) == (old places).spot(slot) or (old places).is_in(slot, :among_pairs)
  }
}

fn Backlog.remove_other(edit self, edit places: Places, roster: Roster, area: Area, index: Size) {
  proved require @is_filed(places) and @job_at(area, index) is not none
  claim @has_removed((old self).job_at(area, index), places, old self, old places)

  job = @job(area, index)
  match area {
    :among_pairs => @remove_pair(edit places, roster, index)
    :stranded => _ = @stranded.remove(edit places, index)
    :in_line => _ = @lines.remove(kind_of(roster.holders, job), index)
    :among_singles | :on_worker | :entitled => panic("the job is waiting elsewhere")
  }

  prove @has_removed(job, places, old self, old places)
  if area is not :in_line { @call_next_in_line(edit places, roster, job) }
}

// Call this when a job that may have had others in line behind it has left.
inline fn Backlog.call_next_in_line(edit self, edit places: Places, roster: Roster, left: Job) {
  proved require @is_filed(places)
  claim @has_removed(none, places, old self, old places)

  if @lines.is_empty() or not left.is_pair() { return }
  next = @lines.pop_next(kind_of(roster.holders, left), left.ticket) else return
  prove (old @lines).has(next) and @has_removed(next, places, old self, places)
  @file(edit places, roster, next)
}

inline fn dequeue<span>(
  edit from: Queue<span>,
  edit aside: Stranded,
  edit places: Places,
  roster: Roster,
  index: Size,
) {
  proved require from.is_filed_but(places, index)
    and from.dropped.is_empty()
    and aside.is_filed(places)
  claim from.is_filed(places) and from.dropped.is_empty() and aside.is_filed(places)
  claim every job: Job {
    (from.has(job) or aside.has(job))
      == (((old from).has(job) and job != (old from).job_at(index)) or (old aside).has(job))
  }

  claim every slot: Size {
    places.spot(slot) == (old places).spot(slot) or stays(old from, index, slot)
  }

  from.remove(edit places, roster.holders, index, job => roster.can_run(job))
  while from.dropped.pop() is some(job) {
    invariant from.is_filed(places) and aside.is_filed(places) and jobs.are_apart(from.dropped)
    invariant every each in from.dropped {
      not from.has_slot(each.slots[0])
        and not aside.has_slot(each.slots[0])
        and stays(old from, index, each.slots[0])
    }

    invariant every each: Job {
      (from.has(each) or aside.has(each) or from.dropped.has(each))
        == (((old from).has(each) and each != (old from).job_at(index)) or (old aside).has(each))
    }

    aside.add(edit places, roster, job)
  }
}

// Takes the pairs that needn't be looked at out of the queue, if passes over them have been slow.
inline fn Backlog.ease_strain(edit self, edit matching: Matching) {
  proved require @is_sound(matching)
  claim @is_sound(matching) and matching.has_same_spots(old matching)
  claim identical(@singles, old @singles)

  if @strain <= strain_of_lining_up_a_block * (@pairs.end() - @pairs.start) { return }
  proof waiting_is_not_held(self, matching)
  @line_up_pairs(edit matching.places, matching.board.roster)
  @strand_impossible(edit matching.places, matching.board.roster)
  proof stays_sound(old matching, matching)
}

fn Backlog.strand_impossible(edit self, edit places: Places, roster: Roster) {
  proved require @is_filed(places)
  claim @has_removed(none, places, old self, old places) and identical(@singles, old @singles)

  while @pairs.oldest() is some(index) and @pairs.job(index).ticket < @possible_from {
    invariant @has_removed(none, places, old self, old places)

    pair = @pairs.job(index)
    @remove_pair(edit places, roster, index)
    @stranded.add(edit places, roster, pair)
  }
}

// Leaves only the oldest pair of each kind in the queue.
fn Backlog.line_up_pairs(edit self, edit places: Places, roster: Roster) {
  proved require @is_filed(places)
  claim @has_removed(none, places, old self, old places) and identical(@singles, old @singles)

  @strain = 0
  @oldest_by_kind.clear()
  @repeats.clear()
  @pairs.each(pair => {
    invariant every slot in @repeats { @pairs.has_slot(slot) }

    oldest = @oldest_by_kind.get_or_insert(kind_of(roster.holders, pair), pair.ticket)
    if oldest != pair.ticket { @repeats.push(pair.slots[0]) }
  })

  while @repeats.pop() is some(slot) {
    invariant @has_removed(none, places, old self, old places)
    invariant every each in @repeats { (old @pairs).has_slot(each) }

    @line_up(edit places, roster, slot)
  }
}

fn Backlog.line_up(edit self, edit places: Places, roster: Roster, slot: Size) {
  proved require @is_filed(places) and @has_slot(slot)
  claim @has_removed(none, places, old self, old places) and identical(@singles, old @singles)

  (:among_pairs, index) = places.get(slot) else return  // It has just been stranded.
  pair = @pairs.job(index)
  @remove_pair(edit places, roster, index)
  @put_in_line(edit places, kind_of(roster.holders, pair), pair)
}

inline fn Backlog.put_in_line(edit self, edit places: Places, kind: Kind, pair: Job) {
  proved require @is_filed(places) and not @has_slot(pair.slots[0]) and pair.has_span(2)
  claim @has_filed(places, old self, old places)
  claim every other: Job { @has(other) == ((old self).has(other) or other == pair) }

  @lines.add(edit places, kind, @oldest_by_kind[kind], pair)
  prove @has(pair) and @singles.is_filed(places) and @pairs.is_filed(places)
}

// Removes a job that's waiting or assigned.
pub inline fn Backlog.discard(edit self, edit matching: Matching, area: Area, index: Size) -> Job {
  proved require @is_sound(matching) and matching.bumped.is_empty()
  proved require if area is :on_worker {
    matching.board.is_taken(index)
  } else if area is :entitled {
    index < matching.entitled.size
  } else {
    @job_at(area, index) is not none
  }

  claim @is_sound(matching) and matching.board.is_reshuffle_of(old matching.board)
  claim matching.bumped.is_empty() and matching.places.has_same_slots(old matching.places)
  claim (old matching.ledger).has(result)
    and identical(matching.ledger, (old matching.ledger).without(result.part(:first)))
  claim if area is :on_worker {
    result.ticket == (old matching.board.parts)[index].ticket
  } else if area is :entitled {
    result == (old matching.entitled)[index]
  } else {
    result == (old self).job_at(area, index)
  }

  claim every slot: Size {
    result.has_slot(slot)
      or matching.places.spot(slot) == (old matching.places).spot(slot)
      or matching.ledger.allows(slot, matching.places.spot(slot))
  }

  claim matching.entitles_no_more(old matching)

  proof waiting_is_not_held(self, matching)
  job = if area is :on_worker {
    matching.release(index)
  } else if area is :entitled {
    matching.release_entitled(index)
  } else {
    @remove(edit matching, area, index)
  }

  prove @is_sound_but(matching, job.slots[0])
    and matching.lacks(job)
    and matching.has_same_spots(old matching)
  matching.ledger = proof_only(matching.ledger.without(job.part(:first)))
  prove matching.is_sound()
  job
}

// Starts the job that's assigned to two workers, which are the same unless it's paired.
pub inline fn Backlog.start(self, edit matching: Matching, worker: Size, partner: Size) {
  proved require @is_sound(matching) and matching.are_mates(worker, partner)
  claim @is_sound(matching) and matching.board.roster.has_same_staff(old matching.board.roster)
  claim identical(matching.ledger, (old matching.ledger).without(matching.board.parts[worker]))
  claim every other: Int {
    matching.board.idle.contains(other)
      == ((old matching.board.idle).contains(other) and other != worker and other != partner)
  }

  proof waiting_is_not_held(self, matching)
  matching.start(worker, partner)
}

// Takes a worker off the roster. A job that was assigned to it or had reserved it comes back here,
// and its ticket is returned.
pub fn Backlog.retire(edit self, edit matching: Matching, worker: Size) -> Ticket? {
  proved require @is_sound(matching)
  spec was = old matching.board
  claim @is_sound(matching) and matching.has_same_spots(old matching)
  claim every other: Int {
    matching.board.idle.contains(other) == (was.idle.contains(other) and other != worker)
  }

  claim every other: Int {
    matching.board.roster.members.contains(other)
      == (was.roster.members.contains(other) and other != worker)
  }

  claim every other, part in matching.board.parts {
    was.idle.contains(other) or part == was.parts[other]
  }

  claim every other: Size {
    other == worker or matching.board.roster.features.get(other) == was.roster.features.get(other)
  }

  claim matching.entitled.size <= old matching.entitled.size

  @singles.bequeath_bookmark(worker, matching.board.roster.features[worker])
  @pairs.bequeath_bookmark(worker, matching.board.roster.features[worker])
  proof waiting_is_not_held(self, matching)
  unassigned = if matching.board.has_part_for(worker) { matching.release(worker) } else { none }
  matching.retire(worker)
  job = try unassigned
  @add(edit matching, job)
  job.ticket
}

// Call this when a worker has joined, before it's offered. One whose features change counts as
// leaving and joining again, here and in all that this calls.
pub fn Backlog.welcome(edit self, edit matching: Matching, worker: Size) {
  proved require @is_sound(matching)
  claim @is_sound(matching) and matching.has_same_spots(old matching)

  proof waiting_is_not_held(self, matching)
  @prospects.welcome(matching.board.roster.holders, worker)
  @possible_from = 0
  @singles.welcome(matching.board.roster.holders, worker)
  @pairs.welcome(matching.board.roster.holders, worker)
  @singles.inherit_bookmark(worker, matching.board.roster.features[worker])
  @pairs.inherit_bookmark(worker, matching.board.roster.features[worker])
  proof same_jobs(old self, matching, self, matching)
  @rescue(edit matching.places, matching.board.roster, worker)
  proof stays_sound(old matching, matching)
}

fn Backlog.rescue(edit self, edit places: Places, roster: Roster, worker: Size) {
  proved require @is_filed(places)
  claim @has_removed(none, places, old self, old places)

  rescued = @stranded.rescue(edit places, roster, worker)
  for at, job in rescued {
    invariant @has_filed(places, old self, old places)
    invariant every each: Job {
      (old self).has(each) == (@has(each) or rescued[at..].has(each))
    }

    invariant every later in at..rescued.size { not @has_slot(rescued[later].slots[0]) }

    @file(edit places, roster, job)
  }
}

// Assigns whatever fits now that a worker has become idle.
//
// No waiting job fitted before, so a single-worker job fits only by a path that ends at this
// worker. And one more worker makes room for at most one more job, so the first to fit is also the
// last, unless it bumps a pair and so frees that pair's other worker, or it's an entitled pair
// and so lets another become entitled. A reservation counts as a job here.
pub fn Backlog.offer(edit self, edit matching: Matching, worker: Size, limit: ReservationLimit) {
  proved require @is_sound(matching) and matching.bumped.is_empty()
  proved require matching.board.is_free(worker)
  claim @is_sound(matching)
    and matching.bumped.is_empty()
    and matching.leaves_started_alone(old matching)
  claim if (old matching).keeps_limit(limit) { matching.keeps_limit(limit) }

  is_direct = matching.board.taken_count == 0
  single = if is_direct {
    @oldest_single_for(matching.board.roster, worker)
  } else {
    @oldest_single_reaching(edit matching, worker)
  }

  // Searching has only made notes: the same jobs wait, and the same jobs are held.
  proof same_jobs(old self, old matching, self, matching)
  if @advance_oldest_pair(edit matching, 0, single) is not none {
    bumped = @take_back_bumped(edit matching)
    if bumped is some(pair) { @settle(edit matching, pair, limit) }
    if @update_entitled(edit matching, limit) is some(next) {
      @settle(edit matching, next - 1, limit)
    }
  } else if single is some(Pick { index, .. }) {
    @place_single(edit matching, index, if is_direct { worker } else { none })
  }

  spec before = matching
  matching.end_offer(worker)
  proof after_moving(self, before, matching)
}

// Gives a waiting job to a free worker, or if none is named, moves it along the planned path.
inline fn Backlog.place_single(edit self, edit matching: Matching, index: Size, worker: Size?) {
  proved require @is_sound(matching)
  proved require @singles.job_at(index) is some(job)
    and if worker is some(free) {
      matching.board.is_free(free) and matching.board.fits(free, job.needs[0])
    } else {
      matching.has_planned(job.needs[0])
    }

  claim @is_sound(matching) and matching.leaves_started_alone(old matching)
  claim if worker is not none or (old matching).has_planned_no_bump() {
    matching.bumped == old matching.bumped
  }

  claim matching.entitled == old matching.entitled

  part = @remove(edit matching, :among_singles, index).part(:first)
  spec before = matching
  if worker is some(free) { matching.seat(free, part) } else { matching.carry_out(part) }
  proof after_placing(self, before, matching, part.slot, part.slot)
}

// Assigns a pair, or reserves a worker for it, and returns its ticket. It's the oldest that has
// room, of those between `after` and `rival`.
inline fn Backlog.advance_oldest_pair(
  edit self,
  edit matching: Matching,
  after: Ticket,
  rival: Pick?,
) -> Ticket? {
  proved require @is_sound(matching)
  claim @is_sound(matching) and matching.leaves_started_alone(old matching)
  claim if result is none {
    identical(@singles, old @singles)
      and matching.board.is_same_as(old matching.board)
      and matching.paths.planned == old matching.paths.planned
      and matching.bumped == old matching.bumped
  }

  claim matching.entitles_no_more(old matching)

  if not matching.entitled.is_empty()
      and @advance_oldest_entitled(edit matching, after, rival) is some(pair) {
    return pair
  }

  if matching.board.free_count + matching.board.taken_count < 2 { return none }
  @place_oldest_pair(edit matching, after, rival)
}

// Goes through the waiting jobs that are younger than `after`, and assigns each one that fits.
// An entitled pair that doesn't fit reserves a worker if it can.
pub fn Backlog.settle(edit self, edit matching: Matching, after: Ticket, limit: ReservationLimit) {
  proved require @is_sound(matching) and matching.bumped.is_empty()
  claim @is_sound(matching)
    and matching.bumped.is_empty()
    and matching.leaves_started_alone(old matching)
  claim if (old matching).are_entitled_possible() { matching.keeps_limit(limit) }

  var done = after
  loop {
    invariant @is_sound(matching)
      and matching.bumped.is_empty()
      and matching.leaves_started_alone(old matching)
    invariant if (old matching).are_entitled_possible() { matching.are_entitled_possible() }

    _ = @update_entitled(edit matching, limit)  // This only affects pairs that are still to come.
    spec before = self
    spec was = matching
    single = @oldest_single(edit matching, done)
    proof same_jobs(before, was, self, matching)
    if @advance_oldest_pair(edit matching, done, single) is some(pair) {
      done = pair
    } else {
      Pick { ticket, index } = single else return
      @place_single(edit matching, index, none)
      done = ticket
    }

    _ = @take_back_bumped(edit matching)
  }
}

// Returns the ticket of the oldest pair among the bumped jobs.
fn Backlog.take_back_bumped(edit self, edit matching: Matching) -> Ticket? {
  proved require @is_sound(matching)
  claim @is_sound(matching)
    and matching.bumped.is_empty()
    and matching.leaves_started_alone(old matching)
  claim matching.entitled == old matching.entitled

  var oldest: Ticket? = none
  loop {
    proof waiting_is_not_held(self, matching)
    job = matching.next_bumped() else return oldest
    @add(edit matching, job)
    if job.is_pair() { oldest = older_of(oldest, job.ticket) }
  }
}

// Returns the oldest single-worker job that a worker can run itself.
inline fn Backlog.oldest_single_for(edit self, roster: Roster, worker: Size) -> Pick? {
  proved require worker < roster.features.size
  claim if result is some(found) {
    @singles.job_at(found.index) is some(job) and roster.fits(worker, job.needs[0])
  }

  holders = roster.holders
  var pass = Pass.new(@singles.start_for(worker))
  while pass.position < @singles.end() {
    lanes = @singles.block(pass.position).lanes_for(holders, worker)
    if lanes != 0 {
      lane = lanes.trailing_zeros()
      proof if @singles.job_in_lane(pass.position, lane) is some(job) {
        rows_agree(roster, job.needs[0])
      }

      return pick(@singles, pass.position, lane)
    }

    if pass.step() {
      @prospects.begin_with_one(worker)
      pass.leap(edit @singles, holders, @prospects.open)
    }
  }

  none
}

// Returns the oldest single-worker job that has a path to a worker, and leaves that path planned.
fn Backlog.oldest_single_reaching(edit self, edit matching: Matching, worker: Size) -> Pick? {
  proved require matching.is_sound() and matching.board.is_free(worker)
  claim @has_only_looked(matching, old self, old matching)
  claim if result is some(found) {
    @is_planned(matching, found) and matching.has_planned_no_bump()
  }

  var pass = Pass.new(@singles.start)
  while pass.position < @singles.end() {
    var lanes =
      @singles.hopeful(matching.board.roster.holders, pass.position, matching.search.usable)
    while lanes != 0 {
      invariant @singles.has_jobs_in(pass.position, lanes)

      lane = take_lowest(edit lanes)
      if matching.plan_toward(@singles.block(pass.position).lanes.get(lane), worker) {
        return pick(@singles, pass.position, lane)
      }

      @singles.watch(matching.board.roster.holders, pass.position, lane)
    }

    if pass.step() {
      pass.leap(edit @singles, matching.board.roster.holders, matching.search.usable)
    }
  }

  none
}

// Returns the oldest single-worker job that fits, of those that are younger than `after`, and
// leaves its path planned.
fn Backlog.oldest_single(edit self, edit matching: Matching, after: Ticket) -> Pick? {
  require after >= 0
  proved require matching.is_sound()
  claim @has_only_looked(matching, old self, old matching)
  claim if result is some(found) { @is_planned(matching, found) }

  @prospects.begin(matching.board.idle)
  var pass = Pass.new(@singles.position_of(after + 1))
  while pass.position < @singles.end() {
    var lanes = @singles.hopeful(matching.board.roster.holders, pass.position, @prospects.open)
    while lanes != 0 {
      invariant @singles.has_jobs_in(pass.position, lanes)

      lane = take_lowest(edit lanes)
      job = @singles.block(pass.position).job(lane, 1)
      if job.ticket <= after { continue }
      if matching.board.free_count == 0 and job.ticket > matching.youngest { return none }
      @prospects.skip_dead_ends(matching.dead_ends, job.ticket)
      if matching.board.roster.holders.is_any_able(job.needs[0], @prospects.open) {
        if matching.plan(job.needs[0], job.ticket) { return pick(@singles, pass.position, lane) }
        @prospects.rule_out(matching.board.roster.holders, job.needs[0])
      }

      @singles.watch(matching.board.roster.holders, pass.position, lane)
    }

    if pass.step() {
      pass.leap(edit @singles, matching.board.roster.holders, @prospects.open)
    }
  }

  none
}

inline fn pick<span>(from: Queue<span>, position: Size, lane: Size) -> Pick {
  Pick { ticket: from.block(position).tickets[lane], index: from.index_of(position, lane) }
}

// A pass over the pairs whose tickets are in `start..end`. `lanes` has those of the present block
// that are still to come.
type PairPass { start: Ticket, end: Ticket, blocks: Pass, lanes: u64 = 0, has_begun: Bool = false }

inline fn Backlog.pass_over_pairs(self, start: Ticket, end: Ticket) -> PairPass {
  PairPass { start, end, blocks: Pass.new(@pairs.position_of(start)) }
}

// Moves on to the next pair that's worth a look, and returns its first lane. `hopeful` picks those
// out of each block. The work is added to the strain.
inline fn Backlog.next_pair(
  edit self,
  edit pass: PairPass,
  holders: Holders,
  hopeful: fn(edit Prospects, edit Queue<2>, Size) -> u64,
) -> Size? {
  proved require @pairs.has_jobs_in(pass.blocks.position, pass.lanes)
  claim @has_same_jobs(old self) and @pairs.has_jobs_in(pass.blocks.position, pass.lanes)
  claim if result is some(lane) { @pairs.job_in_lane(pass.blocks.position, lane) is not none }

  loop {
    invariant @has_same_jobs(old self) and @pairs.has_jobs_in(pass.blocks.position, pass.lanes)

    if pass.lanes != 0 {
      lane = take_lowest(edit pass.lanes)
      ticket = @pairs.block(pass.blocks.position).tickets[lane]
      if ticket >= pass.end { return none }
      if ticket >= pass.start { return lane }
      continue
    }

    if pass.has_begun and pass.blocks.step() {
      @prospects.note_long_pass()
      pass.blocks.leap(edit @pairs, holders, @prospects.open)
      @strain += strain_of_a_leap + @pairs.scanned
    }

    if not @pairs.begins_before(pass.blocks.position, pass.end) { return none }
    pass.has_begun = true
    @strain += 1
    pass.lanes = hopeful(edit @prospects, edit @pairs, pass.blocks.position)
  }
}

// Assigns the oldest pair that fits, of those between `after` and `rival`, and returns its ticket.
fn Backlog.place_oldest_pair(
  edit self,
  edit matching: Matching,
  after: Ticket,
  rival: Pick?,
) -> Ticket? {
  proved require @is_sound(matching)
  claim @is_sound(matching) and matching.leaves_started_alone(old matching)
  claim if result is none {
    identical(@singles, old @singles)
      and matching.board.is_same_as(old matching.board)
      and matching.paths.planned == old matching.paths.planned
      and matching.bumped == old matching.bumped
  }

  claim matching.entitled == old matching.entitled

  @ease_strain(edit matching)
  spec before = self
  spec was = matching
  placed = @seat_oldest_pair(edit matching, after, rival) else {
    proof same_jobs(before, was, self, matching)
    return none
  }

  @remove_placed(edit matching, placed.index, proof_only(before), proof_only(was))
  placed.ticket
}

inline fn Backlog.remove_placed(
  edit self,
  edit matching: Matching,
  index: Size,
  before: ProofOnly<Backlog>,
  was: ProofOnly<Matching>,
) {
  proved require before.is_sound(was)
    and @has_placed(matching, index, before, was)
    and identical(matching.ledger, was.ledger)
  claim @is_sound(matching) and matching.leaves_started_alone(was)

  pair = @pairs.job(index)
  proof same_jobs(before, was, self, was)
  proof waiting_is_not_held(self, was)
  proof holds_whole_jobs(matching)
  prove @has(pair) and matching.has_same_spots(was)
  prove every job: Job {
    if @has(job) and job != pair {
      not matching.holds(job.slots[0])
        and matching.places.spot(job.slots[0]) == was.places.spot(job.slots[0])
    }
  }

  proof others_stay_filed(self, was.places, matching.places, index)
  @remove_pair(edit matching.places, matching.board.roster, index)
  @call_next_in_line(edit matching.places, matching.board.roster, pair)
  proof stays_sound(old matching, matching)

  prove every slot: Size {
    if @has_slot(slot) { matching.ledger.allows(slot, none) }
  }

  proof spots_stay_the_same(was, old matching, matching)
}

// Gives workers to the oldest pair that fits, and leaves it in the queue.
inline fn Backlog.seat_oldest_pair(
  edit self,
  edit matching: Matching,
  after: Ticket,
  rival: Pick?,
) -> Pick? {
  proved require @is_sound(matching)
  claim matching.paths.planned == old matching.paths.planned and identical(@singles, old @singles)
  claim if result is some(placed) {
    @has_placed(matching, placed.index, old self, old matching)
  } else {
    @has_only_looked(matching, old self, old matching)
  }

  var before = rival?.ticket else Int.max_value()
  if matching.board.free_count < 2 { before = min(before, matching.youngest) }
  var pass = @pass_over_pairs(after + 1, before)
  if not @pairs.begins_before(pass.blocks.position, before) { return none }
  @prospects.begin_seating_pairs(matching.board)
  @strain = max(0, @strain - strain_of_a_usual_pass)
  loop {
    invariant @has_only_looked(matching, old self, old matching)
      and matching.paths.planned == old matching.paths.planned
      and identical(@singles, old @singles)
    invariant @pairs.has_jobs_in(pass.blocks.position, pass.lanes)

    lane = try @next_pair(
      edit pass,
      matching.board.roster.holders,
      (edit prospects, edit pairs, position) => {
        prospects.skip_dead_ends(matching.dead_ends, pairs.block(position).tickets[0])
        prospects.hopeful_pairs(edit pairs, matching.board.roster.holders, position)
      },
    )

    proof same_jobs(old self, old matching, self, matching)
    position = pass.blocks.position
    match @try_pair(edit matching, position, lane) {
      :placed => return pick(@pairs, position, lane)
      :passed_over => {}
      :hopeless => return none
    }
  }
}

type Verdict =
  | placed
  | passed_over  // It doesn't fit, but a younger pair might.
  | hopeless     // Neither it nor any younger pair fits.

fn Backlog.try_pair(edit self, edit matching: Matching, position: Size, lane: Size) -> Verdict {
  proved require @is_sound(matching) and @pairs.job_in_lane(position, lane) is not none
  claim @has_same_jobs(old self)
    and matching.is_sound()
    and matching.paths.planned == old matching.paths.planned
    and matching.entitled == old matching.entitled
  claim identical(@singles, old @singles)
  claim every each in 0..64 {
    @pairs.job_in_lane(position, each) == (old @pairs).job_in_lane(position, each)
  }

  claim if result is :placed {
    @pairs.job_in_lane(position, lane) is some(pair)
      and matching.has_gained(old matching, pair.slots[0], pair.slots[1])
  } else {
    matching.is_same_as(old matching)
  }

  @strain += strain_of_a_try
  is_usual = @prospects.count_try()
  job = @pairs.block(position).job(lane, 2)
  proof waiting_is_not_held(old self, matching)
  prove @pairs.has(job) and job.is_pair() and matching.lacks(job)
  choosy = @pairs.block(position).choosy_role(lane)
  @prospects.skip_dead_ends(matching.dead_ends, job.ticket)
  for role in [choosy, choosy.other()] {
    if not matching.board.roster.holders.is_any_able(job.needs_of(role), @prospects.open) {
      @pairs.watch(
        matching.board.roster.holders,
        position,
        lane_of(role, lane),
        drops_mate: is_usual,
      )
      return :passed_over
    }
  }

  match matching.place_pair(job) {
    :placed => return :placed
    :blocked(role) => {
      @prospects.rule_out(matching.board.roster.holders, job.needs_of(role))
      @pairs.watch(
        matching.board.roster.holders,
        position,
        lane_of(role, lane),
        drops_mate: is_usual,
      )
    }
    :crowded => {
      // Dead ends only last while little changes, and then the same pairs fail in every pass.
      if not is_usual or not matching.dead_ends.is_empty() {
        for role in Role.all {
          @pairs.watch(matching.board.roster.holders, position, lane_of(role, lane))
        }

        @prospects.note_crowd(matching, job.ticket)
      }

      if not @prospects.list_vital(matching) { return :hopeless }
    }
    :full => return :hopeless
  }

  :passed_over
}
