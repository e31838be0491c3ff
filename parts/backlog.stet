// The waiting jobs, and the search among them for the oldest that fits.

import ./bits { Bits, bit }
import ./block { first_lanes, mates_of }
import ./holders { Holders, Needs }
import ./jobs { Area, Job, Ticket }
import ./lines { Kind, Lines, kind_of }
import ./matching { Matching }
import ./queue { Queue }
import ./stranded { Stranded }

pub type Backlog {
  singles: Queue<1> = Queue<1>.new(),

  // Pairs are kept apart because they tend to be the oldest, and can all be skipped while fewer
  // than two workers are idle.
  pairs: Queue<2> = Queue<2>.new(),
  stranded: Stranded = Stranded.new(),

  // Most pairs are unlike each other, so they're only lined up once passes over them have proved
  // slow. `strain` measures that, in about the time that it takes to skip a block.
  lines: Lines = Lines.new(),
  strain: Int = 0,

  // These are kept for `line_up_pairs`. In a pool, locals would leave memory behind on each thread.
  kinds_seen: Set<Kind> = Set(),
  repeats: List<Size> = [],

  // These last for one pass over a queue.
  open: Bits = Bits {},    // The idle workers that haven't been found to be of no use.
  few: List<Size> = [],    // All of the idle workers, if there are only a few.
  vital: List<Size> = [],  // If there are any, a pair has no chance without one of these.
}

// Up to this many idle workers are matched with a block of pairs one by one.
const most_few = 3

const strain_of_a_try = 8
const strain_of_a_leap = 32
const strain_of_a_usual_pass = 16
const strain_of_lining_up_a_block = 512

// A job that fits, and its index in its queue.
type Pick { ticket: Ticket, index: Size }

pub fn Backlog.new() -> Backlog { Backlog {} }

pub inline fn Backlog.add(edit self, edit matching: Matching, job: Job) {
  roster = matching.board.roster
  if not roster.can_run(job) {
    @stranded.add(edit matching.places, roster, job)
  } else if job.is_pair() {
    choosy = Int(roster.rarest_of(job.needs[1]).1 < roster.rarest_of(job.needs[0]).1)
    @pairs.add(edit matching.places, roster.holders, job, choosy)
  } else {
    @singles.add(edit matching.places, roster.holders, job, 0)
  }
}

fn Backlog.add_all(edit self, edit matching: Matching, jobs: [Job]) {
  for job in jobs { @add(edit matching, job) }
}

pub inline fn Backlog.job(self, area: Area, index: Size) -> Job {
  match area {
    :among_singles => @singles.job(index)
    :among_pairs => @pairs.job(index)
    :in_line => @lines.job(index)
    :stranded => @stranded.job(index)
    :on_worker => panic("the job is waiting")
  }
}

pub inline fn Backlog.remove(edit self, edit matching: Matching, area: Area, index: Size) {
  if area is :among_singles {
    dequeue(edit @singles, edit @stranded, edit matching, index)
  } else {
    @remove_other(edit matching, area, index)
  }
}

fn Backlog.remove_other(edit self, edit matching: Matching, area: Area, index: Size) {
  job = @job(area, index)
  match area {
    :among_pairs => dequeue(edit @pairs, edit @stranded, edit matching, index)
    :stranded => _ = @stranded.remove(edit matching.places, index)
    :in_line => _ = @lines.remove(kind_of(matching.board.roster.holders, job), index)
    :among_singles | :on_worker => panic("the job is waiting elsewhere")
  }

  if area is :in_line or @lines.is_empty() or not job.is_pair() { return }
  next = @lines.pop_oldest(kind_of(matching.board.roster.holders, job)) else return
  @add(edit matching, next)
}

inline fn dequeue<span>(
  edit from: Queue<span>,
  edit aside: Stranded,
  edit matching: Matching,
  index: Size,
) {
  roster = matching.board.roster
  from.remove(edit matching.places, roster.holders, index, job => roster.can_run(job))
  while from.dropped.pop() is some(job) { aside.add(edit matching.places, roster, job) }
}

// Leaves only the oldest pair of each kind in the queue.
fn Backlog.line_up_pairs(edit self, edit matching: Matching) {
  @strain = 0
  @kinds_seen.clear()
  @pairs.each(pair => {
    if not @kinds_seen.add(kind_of(matching.board.roster.holders, pair)) {
      @repeats.push(pair.slots[0])
    }
  })

  while @repeats.pop() is some(slot) {
    (:among_pairs, index) = matching.places.get(slot) else continue  // It has just been stranded.
    pair = @pairs.job(index)
    dequeue(edit @pairs, edit @stranded, edit matching, index)
    @lines.add(edit matching.places, kind_of(matching.board.roster.holders, pair), pair)
  }
}

// Call this when a worker has joined, before it's offered.
pub fn Backlog.welcome(edit self, edit matching: Matching, worker: Size) {
  @open.widen(matching.board.roster.holders.width)
  @singles.welcome(matching.board.roster.holders, worker)
  @pairs.welcome(matching.board.roster.holders, worker)
  rescued = @stranded.rescue(edit matching.places, matching.board.roster, worker)
  @add_all(edit matching, rescued)
}

// Makes a worker idle, and assigns whatever then fits.
//
// No waiting job fitted before, so a single-worker job fits only by a path that ends at this
// worker. And one more worker makes room for at most one more job, so the first to fit is also the
// last, unless it bumps a pair and so frees that pair's other worker.
pub fn Backlog.offer(edit self, edit matching: Matching, worker: Size) {
  matching.set_idle(worker)
  is_direct = matching.board.taken_count == 0
  single = if is_direct {
    @oldest_single_for(matching.board.roster.holders, worker)
  } else {
    @oldest_single_reaching(edit matching, worker)
  }

  if may_fit_a_pair(matching) and @place_oldest_pair(edit matching, 0, single) is not none {
    if @take_back_bumped(edit matching) is some(pair) { @settle(edit matching, pair) }
  } else if single is some(Pick { index, .. }) {
    part = @singles.job(index).part(:first)
    if is_direct { matching.seat(worker, part) } else { matching.carry_out(part) }
    @remove(edit matching, :among_singles, index)
  }

  matching.spare_rarer_than(worker)
}

inline fn may_fit_a_pair(matching: Matching) -> Bool {
  matching.board.free_count + matching.board.taken_count >= 2
}

// Goes through the waiting jobs that are younger than `after`, and assigns each one that fits.
pub fn Backlog.settle(edit self, edit matching: Matching, after: Ticket) {
  var done = after
  loop {
    single = @oldest_single(edit matching, done)
    if may_fit_a_pair(matching) and @place_oldest_pair(edit matching, done, single) is some(pair) {
      done = pair
    } else {
      Pick { ticket, index } = single else return
      matching.carry_out(@singles.job(index).part(:first))
      @remove(edit matching, :among_singles, index)
      done = ticket
    }

    _ = @take_back_bumped(edit matching)
  }
}

// Returns the ticket of the oldest pair among the bumped jobs.
fn Backlog.take_back_bumped(edit self, edit matching: Matching) -> Ticket? {
  var oldest: Ticket? = none
  while matching.next_bumped() is some(job) {
    @add(edit matching, job)
    if job.is_pair() { oldest = min(job.ticket, oldest else job.ticket) }
  }

  oldest
}

// A pass over a queue's blocks. If it goes on for long, it tries leaping over some.
type Pass { position: Size, next_leap: Int, patience: Int = 12 }

inline fn Pass.new(position: Size) -> Pass { Pass { position, next_leap: position + 12 } }

// Moves on by a block, and says whether it's time to try a leap.
inline fn Pass.step(edit self) -> Bool {
  @position += 1
  @position == @next_leap
}

fn Pass.leap<span>(edit self, edit over: Queue<span>, holders: Holders, workers: Bits) {
  landing = over.leap(holders, @position, workers)
  @patience = if landing > @position + 1 { 1 } else { 2 * @patience }
  (@position, @next_leap) = (landing, landing + @patience)
}

// Returns the oldest single-worker job that a worker can run itself.
inline fn Backlog.oldest_single_for(edit self, holders: Holders, worker: Size) -> Pick? {
  var pass = Pass.new(@singles.start)
  while pass.position < @singles.end() {
    lanes = @singles.block(pass.position).lanes_for(holders, worker)
    if lanes != 0 { return @pick(pass.position, lanes.trailing_zeros()) }
    if pass.step() {
      @open.clear()
      @open.add(worker)
      pass.leap(edit @singles, holders, @open)
    }
  }

  none
}

// Returns the oldest single-worker job that has a path to a worker, and leaves that path planned.
fn Backlog.oldest_single_reaching(edit self, edit matching: Matching, worker: Size) -> Pick? {
  var pass = Pass.new(@singles.start)
  while pass.position < @singles.end() {
    var lanes =
      @singles.hopeful(matching.board.roster.holders, pass.position, matching.search.usable)
    while lanes != 0 {
      lane = lanes.trailing_zeros()
      lanes &= lanes - 1
      if matching.plan_toward(@singles.block(pass.position).lanes.get(lane), worker) {
        return @pick(pass.position, lane)
      }

      @singles.watch(matching.board.roster.holders, pass.position, lane)
    }

    if pass.step() {
      pass.leap(edit @singles, matching.board.roster.holders, matching.search.usable)
    }
  }

  none
}

// Returns the oldest single-worker job that fits, of those that are younger than `after`, and
// leaves its path planned.
fn Backlog.oldest_single(edit self, edit matching: Matching, after: Ticket) -> Pick? {
  @open.copy_from(matching.board.idle)
  var pass = Pass.new(@singles.position_of(after + 1))
  while pass.position < @singles.end() {
    var lanes = @singles.hopeful(matching.board.roster.holders, pass.position, @open)
    while lanes != 0 {
      lane = lanes.trailing_zeros()
      lanes &= lanes - 1
      job = @singles.block(pass.position).job(lane, 1)
      if job.ticket <= after { continue }
      if matching.board.free_count == 0 and job.ticket > matching.youngest { return none }
      if matching.board.roster.holders.is_any_able(job.needs[0], @open) {
        if matching.plan(job.needs[0], job.ticket) { return @pick(pass.position, lane) }
        @rule_out(matching.board.roster.holders, job.needs[0])
      }

      @singles.watch(matching.board.roster.holders, pass.position, lane)
    }

    if pass.step() {
      pass.leap(edit @singles, matching.board.roster.holders, @open)
    }
  }

  none
}

inline fn Backlog.pick(self, position: Size, lane: Size) -> Pick {
  Pick { ticket: @singles.block(position).tickets[lane], index: @singles.index_of(position, lane) }
}

// If some needs found no room, then no younger job can get a worker that meets them.
fn Backlog.rule_out(edit self, holders: Holders, needs: Needs) {
  _ = holders.take_able(needs, edit @open, _ => false)
}

// Assigns the oldest pair that fits, of those between `after` and `rival`, and returns its ticket.
fn Backlog.place_oldest_pair(
  edit self,
  edit matching: Matching,
  after: Ticket,
  rival: Pick?,
) -> Ticket? {
  if @strain > strain_of_lining_up_a_block * (@pairs.end() - @pairs.start) {
    @line_up_pairs(edit matching)
  }

  var before = rival?.ticket else Int.max_value()
  if matching.board.free_count < 2 { before = min(before, matching.youngest) }
  var pass = Pass.new(@pairs.position_of(after + 1))
  if not @pairs.begins_before(pass.position, before) { return none }

  @open.copy_from(matching.board.idle)
  @strain = max(0, @strain - strain_of_a_usual_pass)
  @vital.clear()
  @few.clear()
  if matching.board.free_count + matching.board.taken_count <= most_few {
    @open.list_shared(matching.board.idle, edit @few)
  }

  while @pairs.begins_before(pass.position, before) {
    @strain += 1
    var lanes = @hopeful_pairs(matching.board.roster.holders, pass.position)
    while lanes != 0 {
      lane = lanes.trailing_zeros()
      lanes &= lanes - 1
      ticket = @pairs.block(pass.position).tickets[lane]
      if ticket >= before { return none }
      if ticket > after and (try @try_pair(edit matching, pass.position, lane)) {
        @remove(edit matching, :among_pairs, @pairs.index_of(pass.position, lane))
        return ticket
      }
    }

    if pass.step() {
      @strain += strain_of_a_leap
      pass.leap(edit @pairs, matching.board.roster.holders, @open)
    }
  }

  none
}

// Returns the first lane of each pair in a block that can't be ruled out without a search.
inline fn Backlog.hopeful_pairs(edit self, holders: Holders, position: Size) -> u64 {
  var suited: u64 = 0, staffed: u64 = 0
  if not @few.is_empty() {
    for worker in @few {
      lanes = @pairs.block(position).lanes_for(holders, worker)
      staffed |= suited & mates_of(lanes)
      suited |= lanes
    }

    return first_lanes(staffed, 2)
  }

  if @vital.is_empty() { return @pairs.hopeful(holders, position, @open) }
  for worker in @vital { suited |= @pairs.block(position).lanes_for(holders, worker) }
  if suited == 0 {
    0
  } else {
    @pairs.hopeful(holders, position, @open) & first_lanes(suited, 2)
  }
}

// Says whether a pair has been placed, or returns none if neither it nor any younger one can be.
fn Backlog.try_pair(edit self, edit matching: Matching, position: Size, lane: Size) -> Bool? {
  @strain += strain_of_a_try
  job = @pairs.block(position).job(lane, 2)
  choosy = Int((@pairs.block(position).choosy & bit(lane)) == 0)
  for role in [choosy, 1 - choosy] {
    if not matching.board.roster.holders.is_any_able(job.needs[role], @open) {
      @pairs.watch(matching.board.roster.holders, position, lane + role)
      return false
    }
  }

  match matching.place_pair(job) {
    :placed => return true
    :blocked(role) => {
      @rule_out(matching.board.roster.holders, job.needs[Int(role)])
      @pairs.watch(matching.board.roster.holders, position, lane + Int(role))
    }
    :crowded => {
      // A list of the workers outside the crowd is only worth having if it's short.
      crowd = matching.search.visits
      if 2 * crowd.size < matching.board.free_count + matching.board.taken_count { return false }
      var outside = copy @open
      for visit in crowd { outside.remove(visit.worker) }
      outside.list_shared(@open, edit @vital)
      if @vital.is_empty() { return none }
    }
    :full => return none
  }

  false
}
