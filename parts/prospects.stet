// What one pass over the waiting jobs has learned of the idle workers. A pass goes from the oldest
// job to the youngest, so a worker that's of no use to one job is of none to those that follow.
//
// Each pass calls a `begin` method first. The value only outlasts it so that passes don't allocate.

import ./bits { Bits }
import ./block { first_lanes }
import ./board { Board }
import ./crowds { Crowds }
import ./dead_ends { DeadEnds }
import ./holders { Holders, Needs }
import ./jobs { Ticket }
import ./matching { Matching }
import ./queue { Queue }
import ./search { Visit, has_room_for }

pub type Prospects {
  pub readonly open: Bits = Bits {},  // The workers that haven't been found to be of no use.

  // The rest are only for pairs.
  few: List<Size> = [],    // All of the idle workers, if there are only a few.
  vital: List<Size> = [],  // If there are any, a pair has no chance without one of these.
  crowds: Crowds = Crowds.new(),
  tries: Int = 0,
}

// Up to this many idle workers are matched with a block of pairs one by one.
const most_few = 3

// After this many tries in one pass, a pair that fails comes to watch both of its lanes, and crowds
// are noted. That makes its block slower to skip, but saves trying it again in every pass.
const most_usual_tries = 64

pub fn Prospects.new() -> Prospects { Prospects {} }

// Call this when a worker joins.
pub fn Prospects.welcome(edit self, holders: Holders, worker: Size) {
  @open.widen(holders.width)
  @crowds.welcome(worker)
}

pub inline fn Prospects.begin(edit self, workers: Bits) { @open.copy_from(workers) }

pub inline fn Prospects.begin_with_one(edit self, worker: Size) {
  @open.clear()
  @open.add(worker)
}

pub inline fn Prospects.begin_pairs(edit self, workers: Bits) {
  @begin(workers)
  @vital.clear()
  @few.clear()
  @crowds.break_up()
  @tries = 0
}

pub inline fn Prospects.begin_seating_pairs(edit self, board: Board) {
  @begin_pairs(board.idle)
  if board.free_count + board.taken_count <= most_few { @open.list_shared(board.idle, edit @few) }
}

// In a long pass, it pays to try the pairs once, and then go by their watches.
pub inline fn Prospects.note_long_pass(edit self) { @few.clear() }

// Counts a try at placing a pair, and says whether there have been no more than usual.
pub inline fn Prospects.count_try(edit self) -> Bool {
  @tries += 1
  @tries <= most_usual_tries
}

pub inline fn Prospects.skip_dead_ends(edit self, known: DeadEnds, ticket: Ticket) {
  known.rule_out(ticket, edit @open)
}

// If some needs found no room, then no younger job can get a worker that meets them.
pub fn Prospects.rule_out(edit self, holders: Holders, needs: Needs) {
  _ = holders.take_able(needs, edit @open, _ => false)
}

// Says whether one more part with these needs and this ticket could be placed.
pub inline fn Prospects.has_room(
  edit self,
  matching: Matching,
  needs: Needs,
  ticket: Ticket,
) -> Bool {
  board = matching.board
  @skip_dead_ends(matching.dead_ends, ticket)
  if not board.roster.holders.is_any_able(needs, @open) { return false }
  if has_room_for(board, @open, needs, ticket) { return true }
  @rule_out(board.roster.holders, needs)
  false
}

// Returns the first lane of each pair in a block that can't be ruled out without a search.
pub inline fn Prospects.hopeful_pairs(
  edit self,
  edit pairs: Queue<2>,
  holders: Holders,
  position: Size,
) -> u64 {
  claim pairs.has_same_jobs(old pairs) and pairs.has_jobs_in(position, result)
  claim pairs.dropped == old pairs.dropped

  if not @few.is_empty() {
    here = pairs.block(position)
    for worker in @few {
      if @open.has(worker) { @crowds.add_lanes(worker, here.lanes_for(holders, worker)) }
    }

    return first_lanes(@crowds.take_staffed(@few) & here.waiting, 2)
  }

  var suited: u64 = if @vital.is_empty() { u64.max_value() } else { 0 }
  for worker in @vital { suited |= pairs.block(position).lanes_for(holders, worker) }
  if suited == 0 { return 0 }
  pairs.hopeful_pairs(holders, position, @open, edit @crowds) & first_lanes(suited, 2)
}

// Call this when a pair has been crowded out. The leader's path leaves the crowd by its gate.
pub fn Prospects.note_crowd(edit self, matching: Matching, ticket: Ticket) {
  (board, crowd, path) = (matching.board, matching.search.visits, matching.paths.leader)
  gate = path[path.partition_point(worker => crowd.any(visit => visit.worker == worker)) - 1]
  for Visit { worker, .. } in crowd {
    // A worker that's in two crowds would keep changing sides, but usually it has no room at all.
    if @crowds.is_in_another(worker, gate) and @open.has(worker) {
      needs = board.parts[worker].needs
      if not has_room_for(board, @open, needs, ticket) { @rule_out(board.roster.holders, needs) }
    }

    @crowds.add(worker, gate)
  }
}

// Call this when a pair has been crowded out, since younger ones need a worker outside that crowd.
// Returns false if none is left.
pub inline fn Prospects.list_vital(edit self, matching: Matching) -> Bool {
  // The list is only worth having if it's short.
  crowd = matching.search.visits
  if 2 * crowd.size < matching.board.free_count + matching.board.taken_count { return true }
  var outside = copy @open
  for visit in crowd { outside.remove(visit.worker) }
  outside.list_shared(@open, edit @vital)
  not @vital.is_empty()
}
