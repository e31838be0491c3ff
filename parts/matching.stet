// The tentative assignments: a matching between unstarted jobs and idle workers. A job that has
// started isn't here, and nor are its workers, so nothing here can move it.

import bitset { BitSet }
import ../features { Features }
import ./openings { Openings }
import ./request { Job, Request, Role, Ticket }
import ./roster { Roster }
import ./search { Board, Part, Search }

pub type Matching {
  board: Board = Board {},
  crews: List<[Size?; 2]> = [],  // The workers of each job, by slot and then by role.
  bumped: List<Job> = [],
  freed: List<Size> = [],  // The workers that `spare_rare_workers` hasn't looked at yet.
  newly_taken: BitSet = BitSet.new(),  // The workers that `next_newly_taken` hasn't returned yet.
  candidates: BitSet = BitSet.new(),
  search: Search = Search.new(),
  first_path: List<Size> = [],
  second_path: List<Size> = [],
}

pub fn Matching.new() -> Matching { Matching {} }

// Adds a worker to the roster. It isn't idle until `set_free` is called.
pub fn Matching.enroll(edit self, worker: Size, take features: Features) {
  @board.roster.add(worker, features)
  @board.parts.grow_to(max(@board.parts.size, worker + 1), none)
}

// Takes a worker off the roster. If a job was assigned to it, releases that job and returns it.
pub fn Matching.retire(edit self, worker: Size) -> Job? {
  job = @part_on(worker)?.job
  if job is some(assigned) { @release(assigned) }
  @board.free.remove(worker)
  @board.roster.remove(worker)
  job
}

pub fn Matching.set_free(edit self, worker: Size) {
  @board.parts[worker] = none
  @board.taken.remove(worker)
  @board.free.add(worker)
  @freed.push(worker)
  @search.forget_stuck()
}

pub fn Matching.roster(self) -> read Roster { @board.roster }

pub fn Matching.part_on(self, worker: Size) -> read Part? { try @board.parts[worker] }

pub fn Matching.crew_of(self, job: Job) -> [Size?; 2] { @crews.get(job.slot) else [none, none] }

// Finds workers for all of a job, moving other jobs to make room, or else changes nothing and
// returns false. Younger jobs lose their places if that's the only way, and `next_bumped` has them.
pub fn Matching.place(edit self, job: Job, request: Request) -> Bool {
  if not @search.find_path(@board, request.first, job.ticket, edit @first_path) {
    @search.remember_stuck(job.ticket)
    return false
  }

  var first: Part? = Part { job, role: :first, needs: request.first }, second: Part? = none
  for worker in @first_path { exchange(edit @board, worker, edit first) }
  @second_path.clear()
  if request.second is some(needs) {
    if not @search.find_path(@board, needs, job.ticket, edit @second_path) {
      for worker in reverse @first_path { exchange(edit @board, worker, edit first) }
      return false
    }

    second = Part { job, role: :second, needs }
    for worker in @second_path { exchange(edit @board, worker, edit second) }
  }

  @crews.grow_to(max(@crews.size, job.slot + 1), [none, none])
  for index in 0..@first_path.size { @record_move(@first_path[index]) }
  for index in 0..@second_path.size { @record_move(@second_path[index]) }

  // Each variable now has the part that was pushed off the end of its path, if one was. They may be
  // two halves of one job, so both have to be off their crews before either job is released.
  if first is some(part) { @crews[part.job.slot][Int(part.role)] = none }
  if second is some(part) { @crews[part.job.slot][Int(part.role)] = none }
  if first is some(part) { @bump(part.job) }
  if second is some(part) and part.job != first?.job { @bump(part.job) }
  true
}

// Says whether a single-worker job with these needs and this ticket could be placed.
pub fn Matching.has_room_for(self, needs: Features, ticket: Ticket) -> Bool {
  var search = Search.new(), path = List<Size>()
  search.find_path(@board, needs, ticket, edit path)
}

// Swaps an idle worker's part with the one in hand. Doing that along a path moves each part one
// step forward, and doing it again in reverse undoes that.
fn exchange(edit board: Board, worker: Size, edit in_hand: Part?) {
  swap(edit board.parts[worker], edit in_hand)
  if board.parts[worker] is none {
    board.taken.remove(worker)
    board.free.add(worker)
  } else {
    board.free.remove(worker)
    board.taken.add(worker)
  }
}

fn Matching.record_move(edit self, worker: Size) {
  part = @board.part_on(worker)
  @crews[part.job.slot][Int(part.role)] = worker
  @newly_taken.add(worker)
}

// Returns a worker that has been given a part, though it may have lost it since.
pub fn Matching.next_newly_taken(edit self) -> Size? {
  worker = try @newly_taken.first_from(0)
  @newly_taken.remove(worker)
  worker
}

fn Matching.bump(edit self, job: Job) {
  @release(job)
  @bumped.push(job)
}

// Returns a job that has lost its place to an older one, until there are no more.
pub fn Matching.next_bumped(edit self) -> Job? { @bumped.pop() }

// Moves jobs from rarer workers to those that have become free. Otherwise a job that was assigned
// to a rare worker for lack of any other could go on to start there. Each move is to a less rare
// worker, so the moves come to an end.
pub fn Matching.spare_rare_workers(edit self) {
  while @freed.pop() is some(worker) {
    while @board.free.has(worker) and @rarest_replaced_by(worker) is some(rare) {
      _ = @board.roster.select(@board.free, @board.part_on(rare).needs, edit @candidates)
      target = @board.roster.least_rare(edit @candidates)
      var part = @board.parts[rare].take()
      @set_free(rare)
      exchange(edit @board, target, edit part)
      @record_move(target)
    }
  }
}

// Returns the rarest taken worker whose part `worker` could do, if that's rarer than `worker`.
fn Matching.rarest_replaced_by(self, worker: Size) -> Size? {
  has = @board.roster.features_of(worker)
  var rarest = worker
  for other in @board.taken.iter() {
    if has.has_all(@board.part_on(other).needs) and @board.roster.is_rarer(other, rarest) {
      rarest = other
    }
  }

  if rarest == worker { none } else { rarest }
}

// Takes a job out of the matching, and frees its workers.
pub fn Matching.release(edit self, job: Job) {
  for member in replace(edit @crews[job.slot], [none, none]) {
    if member is some(worker) { @set_free(worker) }
  }
}

// Takes a job out of the matching along with its workers, and returns them by role.
pub fn Matching.take_crew(edit self, job: Job) -> [Size?; 2] {
  crew = replace(edit @crews[job.slot], [none, none])
  for member in crew {
    worker = member else continue
    @board.parts[worker] = none
    @board.taken.remove(worker)
  }

  crew
}

pub fn Matching.has_free_worker(self) -> Bool { not @board.free.is_empty() }

// Sums up the workers that may be of use to the jobs that are younger than `after`.
pub fn Matching.openings(edit self, after: Ticket, newly_free: Size?) -> Openings {
  @search.begin(@board, after)
  Openings.new(@board, @search.unseen, newly_free)
}
