// The tentative assignments: a matching between unstarted jobs and idle workers. A job that has
// started has no idle workers, so nothing here can move it.

import ../features { Features }
import ./bits { Worklist }
import ./board { Board, no_part }
import ./holders { Needs }
import ./jobs { Job, Part, Places, Role, Ticket }
import ./search { Search }

pub type Matching {
  pub board: Board = Board.new(),
  pub places: Places = Places.new(),
  pub readonly search: Search = Search.new(),

  // No assigned job is younger than this. It was last seen on these workers, by role.
  pub readonly youngest: Ticket = 0,
  youngest_on: [Size; 2] = [0, 0],

  bumped: List<Job> = [],
  freed: List<Size> = [],  // The workers that `spare_rare_workers` hasn't looked at yet.
  newly_taken: Worklist = Worklist.new(),
  planned: List<Size> = [],
  first_path: List<Size> = [],
  second_path: List<Size> = [],
}

// What came of trying to place a pair. If it failed, each case says what younger pairs can't have.
pub type Attempt =
  | placed
  | blocked(Role)  // This role has no room even by itself.
  | crowded        // There's room for only one part among the workers that the search last visited.
  | full           // There's room for only one part anywhere.

type Room = found | not_in_reach | nowhere

pub fn Matching.new() -> Matching { Matching {} }

// Adds a worker to the roster. It isn't idle until `set_idle` is called.
pub fn Matching.enroll(edit self, worker: Size, take features: Features) {
  @board.enroll(worker, features)
  @newly_taken.widen(@board.roster.holders.width)
  @search.note_join(@board)
}

// Takes a worker off the roster. If a job was assigned to it, releases that job and returns it.
pub fn Matching.retire(edit self, worker: Size) -> Job? {
  job = if @board.has_part_for(worker) { @release(worker) } else { none }
  @board.retire(worker)
  @search.note_busy(worker)
  job
}

// The caller has to offer the worker to the waiting jobs, and then pass it to `spare_rarer_than`.
pub inline fn Matching.set_idle(edit self, worker: Size) {
  @board.set_idle(worker)
  @search.note_free(@board, worker)
}

// Takes a taken worker out of the matching, along with its part.
pub inline fn Matching.start(edit self, worker: Size) {
  @board.set_busy(worker)
  @search.note_busy(worker)
  @youngest *= Int(@board.taken_count > 0)
}

// Returns the worker that has the other part of an unstarted job, or the same one if it's unpaired.
pub inline fn Matching.worker_of_mate(self, part: Part) -> Size { @places.get(part.mate).1 }

// Places a job that's younger than all others, and so can't bump any, or else returns false.
pub inline fn Matching.place_arrival(edit self, job: Job) -> Bool {
  if job.is_pair() {
    return @board.free_count >= 2 and @place_pair(job) is :placed
  }

  if @board.free_count == 0 { return false }
  part = job.part(:first)
  if @board.least_rare_free(part.needs) is some(worker) {
    @seat(worker, part)
    return true
  }

  if @board.taken_count == 0 or not @plan(part.needs, part.ticket) { return false }
  @carry_out(part)
  true
}

// Says whether a single-worker job fits, and if so keeps a path for `carry_out`.
pub fn Matching.plan(edit self, needs: Needs, ticket: Ticket) -> Bool {
  @find_room(needs, ticket) is :found
}

// Does the same for a job that didn't fit until one worker became free.
pub inline fn Matching.plan_toward(edit self, needs: Needs, worker: Size) -> Bool {
  @search.find_free(edit @board, needs, worker, edit @planned)
}

pub fn Matching.carry_out(edit self, part: Part) {
  var in_hand = part
  for index in 0..@planned.size {
    @exchange(@planned[index], edit in_hand)
    @record_move(@planned[index])
  }

  if in_hand.ticket != 0 { @bump(in_hand) }
}

// Gives a part to a free worker.
pub inline fn Matching.seat(edit self, worker: Size, part: Part) {
  var in_hand = part
  @board.exchange(worker, edit in_hand)
  @record_move(worker)
}

// Finds workers for both parts of a pair, moving other jobs to make room, or else changes nothing.
// Younger jobs lose their places if that's the only way, and `next_bumped` has them.
pub fn Matching.place_pair(edit self, job: Job) -> Attempt {
  var first = job.part(:first), second = job.part(:second)
  swap(edit @planned, edit @first_path)
  for_first = @find_room(first.needs, job.ticket)
  swap(edit @planned, edit @first_path)
  if for_first is not :found { return :blocked(:first) }
  for index in 0..@first_path.size { @exchange(@first_path[index], edit first) }

  (youngest, youngest_on) = (@youngest, @youngest_on)
  swap(edit @planned, edit @second_path)
  for_second = @find_room(second.needs, job.ticket)
  swap(edit @planned, edit @second_path)
  if for_second is not :found {
    for index in reverse 0..@first_path.size { @exchange(@first_path[index], edit first) }
    (@youngest, @youngest_on) = (youngest, youngest_on)
    if for_second is :nowhere { return :full }
    has_met_first = @search.visits.any(visit => visit.worker == @first_path[0])
    return if has_met_first { :crowded } else { :blocked(:second) }
  }

  for index in 0..@second_path.size { @exchange(@second_path[index], edit second) }
  for index in 0..@first_path.size { @record_move(@first_path[index]) }
  for index in 0..@second_path.size { @record_move(@second_path[index]) }

  // Each variable now has the part that was pushed off the end of its path, if one was. They may be
  // two halves of one job.
  if first.ticket != 0 and first.ticket == second.ticket {
    @bumped.push(first.join(second))
  } else {
    if first.ticket != 0 { @bump(first) }
    if second.ticket != 0 { @bump(second) }
  }

  :placed
}

// Sets `planned` to a path that ends at a free worker if possible, and otherwise at a younger part.
fn Matching.find_room(edit self, needs: Needs, ticket: Ticket) -> Room {
  if @board.free_count > 0 {
    only = @board.only_free()
    if @search.find_free(edit @board, needs, only, edit @planned) { return :found }
  }

  if ticket < @youngest { @find_youngest() }
  if ticket >= @youngest {
    return if @board.free_count > 0 { :not_in_reach } else { :nowhere }
  }

  [a, b] = @youngest_on
  is_found = @search.find_younger(@board, needs, ticket, [min(a, b), max(a, b)], edit @planned)
  if is_found { :found } else { :not_in_reach }
}

// Makes `youngest` and `youngest_on` exact.
fn Matching.find_youngest(edit self) {
  [a, b] = @youngest_on
  is_there =
    @youngest_on.all(worker => @board.idle.has(worker) and @board.parts[worker].ticket == @youngest)
  if is_there and @board.parts[a].is_paired() == (a != b) { return }
  var youngest = 0, found = @youngest_on
  @board.roster.ranking.each_taken(worker => {
    ticket = @board.parts[worker].ticket
    if ticket >= youngest {
      found = [if ticket == youngest { found[0] } else { worker }, worker]
      youngest = ticket
    }
  })

  (@youngest, @youngest_on) = (youngest, found)
}

// Swaps an idle worker's part with the one in hand. Doing that along a path moves each part one
// step forward, and doing it again in reverse undoes that.
inline fn Matching.exchange(edit self, worker: Size, edit in_hand: Part) {
  @board.exchange(worker, edit in_hand)
  @search.note_new_part(@board, worker)
}

inline fn Matching.record_move(edit self, worker: Size) {
  part = @board.parts[worker]
  @places.set(part.slot, :on_worker, worker)
  @newly_taken.add(worker)
  if part.ticket >= @youngest {
    @youngest = part.ticket
    if part.is_paired() {
      @youngest_on[Int(part.role())] = worker
    } else {
      @youngest_on = [worker, worker]
    }
  }
}

// Returns a worker that has been given a part, though it may have lost it since.
pub inline fn Matching.next_newly_taken(edit self) -> Size? { @newly_taken.pop_lowest() }

// A part has been pushed off its worker, so its mate has to go too.
fn Matching.bump(edit self, part: Part) {
  @bumped.push(part.join(if part.is_paired() { @unseat(@worker_of_mate(part)) } else { part }))
}

// Returns a job that has lost its place to an older one, until there are no more.
pub inline fn Matching.next_bumped(edit self) -> Job? { @bumped.pop() }

// Takes the job that's assigned to a worker out of the matching, and frees its workers.
pub fn Matching.release(edit self, worker: Size) -> Job {
  part = @board.parts[worker]
  other = @worker_of_mate(part)
  first = @unseat(if part.role() is :first { worker } else { other })
  first.join(if part.is_paired() { @unseat(@worker_of_mate(first)) } else { first })
}

inline fn Matching.unseat(edit self, worker: Size) -> Part {
  var part = no_part
  @board.exchange(worker, edit part)
  @search.note_free(@board, worker)
  @freed.push(worker)
  part
}

// Moves jobs from rarer workers to those that have become free. Otherwise a job that was assigned
// to a rare worker for lack of any other could go on to start there. Each move is to a less rare
// worker, so the moves come to an end.
pub fn Matching.spare_rare_workers(edit self) {
  while @freed.pop() is some(worker) {
    if @board.taken_count == 0 or not @board.idle.has(worker) { continue }
    while @board.parts[worker].ticket == 0 and @board.rarest_replaced_by(worker) is some(rare) {
      target =
        @board.least_rare_free(@board.parts[rare].needs) else panic("the freed worker would do")
      @seat(target, @unseat(rare))
    }
  }
}

// Does the same, with a worker that became free before the others did.
pub inline fn Matching.spare_rarer_than(edit self, worker: Size) {
  if @board.taken_count == 0 or (@board.parts[worker].ticket != 0 and @freed.is_empty()) { return }
  if @freed.is_empty() { @freed.push(worker) } else { @freed.insert(0, worker) }
  @spare_rare_workers()
}
