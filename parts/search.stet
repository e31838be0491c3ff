// The breadth-first search for an augmenting path.

import bitset { BitSet }
import ../features { Features }
import ./request { Job, Role, Ticket }
import ./roster { Roster }

// The part of a job that one worker does.
pub data Part { job: Job, role: Role, needs: Features }

// The idle workers. Each is either free, or taken by a part of a job that hasn't started.
pub data Board {
  roster: Roster = Roster.new(),
  free: BitSet = BitSet.new(),
  taken: BitSet = BitSet.new(),
  parts: List<Part?> = [],  // By worker.
}

pub fn Board.part_on(self, worker: Size) -> read Part {
  @parts[worker] else panic("a taken worker has a part")
}

// The lists and masks are kept from one search to the next, so that a search doesn't allocate.
pub type Search {
  pub readonly unseen: BitSet = BitSet.new(),
  found: BitSet = BitSet.new(),
  visits: List<Visit> = [],

  // Workers that failed searches have visited. Their parts can only trade places with each other,
  // so later searches skip them. That only holds for a job that can't bump those parts either,
  // which is one whose ticket is at least `stuck_from`.
  stuck: BitSet = BitSet.new(),
  stuck_from: Ticket = 0,
}

// A taken worker that the search has reached, and the earlier visit whose part could move to it.
type Visit { worker: Size, from: Size? }

pub fn Search.new() -> Search { Search {} }

// Looks for room for a part, and on success sets `path` to a chain of workers. The part can go to
// the first of them if each one's part moves to the next. The last is free if possible. Otherwise
// it has the youngest part within reach, which is younger than `ticket` and has to give way.
pub fn Search.find_path(
  edit self,
  board: Board,
  needs: Features,
  ticket: Ticket,
  edit path: List<Size>,
) -> Bool {
  path.clear()
  if board.roster.select(board.free, needs, edit @found) {
    path.push(board.roster.least_rare(edit @found))
    return true
  }

  @begin(board, ticket)
  @reach_from(none, board, needs)
  if @visits.is_empty() { return false }

  // A long search has few free workers, so their signature saves most of the looks at them.
  free_features = board.roster.signature_of(board.free)
  var next: Size = 0, youngest: Size? = none, youngest_ticket = ticket
  while next < @visits.size {
    part = board.part_on(@visits[next].worker)
    may_be_free = (part.needs.signature() & ~free_features) == 0
    if may_be_free and board.roster.select(board.free, part.needs, edit @found) {
      @trace(next, edit path)
      path.push(board.roster.least_rare(edit @found))
      return true
    }

    if part.job.ticket > youngest_ticket {
      youngest = next
      youngest_ticket = part.job.ticket
    }

    @reach_from(next, board, part.needs)
    next += 1
  }

  if youngest is some(visit) { @trace(visit, edit path) }
  youngest is not none
}

// Sets `unseen` to the taken workers that may be of use to a job with this ticket or a later one.
pub fn Search.begin(edit self, board: Board, ticket: Ticket) {
  if ticket < @stuck_from { @forget_stuck() }
  @visits.clear()
  @unseen.clear()
  @unseen.add_all(board.taken)
  @unseen.remove_all(@stuck)
}

fn Search.reach_from(edit self, from: Size?, board: Board, needs: Features) {
  if not board.roster.select(@unseen, needs, edit @found) { return }
  @unseen.remove_all(@found)
  for worker in @found.iter() { @visits.push(Visit { worker, from }) }
}

fn Search.trace(self, last: Size, edit path: List<Size>) {
  var at: Size? = last
  while at is some(index) {
    path.push(@visits[index].worker)
    at = @visits[index].from
  }

  path.reverse()
}

// Call this after a search has failed, unless the board that it saw is about to be undone.
pub fn Search.remember_stuck(edit self, ticket: Ticket) {
  for visit in @visits { @stuck.add(visit.worker) }
  @stuck_from = ticket
}

// Call this whenever a worker becomes free.
pub fn Search.forget_stuck(edit self) {
  @stuck.clear()
  @stuck_from = 0
}
