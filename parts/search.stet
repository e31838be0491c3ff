// The breadth-first search for an augmenting path.
//
// A *path* is a chain of workers. A new part can go to the first of them if each one's part moves
// to the next. The last is free, or else has a part that has to give way.

import ./bits { Bits }
import ./board { Board }
import ./holders { Needs }
import ./jobs { Part, Ticket }

// Says whether a single-worker job with these needs and this ticket could be placed.
pub fn has_room_for(board: Board, needs: Needs, ticket: Ticket) -> Bool {
  nearest = board.roster.holders.first_able(needs, board.idle) else return false
  if gives_way(board.parts[nearest], ticket) { return true }
  var unseen = copy board.idle, visits = List<Visit>()
  explore(board, needs, edit unseen, edit visits, part => gives_way(part, ticket))
}

fn gives_way(part: Part, to: Ticket) -> Bool { part.ticket == 0 or part.ticket > to }

// The lists and masks are kept from one search to the next, so that a search doesn't allocate.
pub type Search {
  // The idle workers, less those that are *stuck*: a search that visited them found no free worker,
  // so their parts can only trade places with each other. That lasts until one of them gets another
  // part, or one of `rescuers` becomes free, which has every worker that could do a stuck part.
  pub readonly usable: Bits = Bits {},
  rescuers: Bits = Bits {},

  unseen: Bits = Bits {},
  pub readonly visits: List<Visit> = [],
}

// A worker that the search has reached, and the earlier visit whose part could move to it, or -1.
pub data Visit { worker: Size, from: Int }

pub fn Search.new() -> Search { Search {} }

// Visits the workers of `unseen` that some needs can reach, until one's part passes a test.
inline fn explore(
  board: Board,
  needs: Needs,
  edit unseen: Bits,
  edit visits: List<Visit>,
  is_goal: fn(Part) -> Bool,
) -> Bool {
  visits.clear()
  var from = -1, moving = needs
  loop {
    is_found = board.roster.holders.take_able(moving, edit unseen, worker => {
      visits.push(Visit { worker, from })
      is_goal(board.parts[worker])
    })

    from += 1
    if is_found or from == visits.size { return is_found }
    moving = board.parts[visits[from].worker].needs
  }
}

// Looks for the shortest path to a free worker. Pass `only` if no other free one can be in reach.
pub fn Search.find_free(
  edit self,
  edit board: Board,
  needs: Needs,
  only: Size?,
  edit path: List<Size>,
) -> Bool {
  path.clear()
  if only is some(target) {
    if not board.can_run(target, needs) {
      is_found =
        explore(board, needs, edit @usable, edit @visits, part => board.can_run(target, part.needs))
      if not @conclude(board, is_found, edit path) { return false }
    }

    path.push(target)
    return true
  }

  var target = board.least_rare_free(needs)
  if target is none {
    if board.taken_count > 0 { board.bring_up_to_date() }

    is_found = explore(board, needs, edit @usable, edit @visits, part => {
      board.roster.has_free_for(part.needs)
    })

    if not @conclude(board, is_found, edit path) { return false }
    target = board.least_rare_free(board.parts[path[path.size - 1]].needs)
  }

  path.push(target else panic("the search ended next to a free worker"))
  true
}

// The visited workers become usable again if the search succeeded, and otherwise stay stuck.
inline fn Search.conclude(edit self, board: Board, is_found: Bool, edit path: List<Size>) -> Bool {
  if is_found {
    for visit in @visits { @usable.add(visit.worker) }
    @trace(@visits.size - 1, edit path)
  } else {
    for visit in @visits {
      board.roster.holders.add_able(board.parts[visit.worker].needs, edit @rescuers)
    }
  }

  is_found
}

// Looks for a path to the youngest part within reach, if that's younger than `ticket`. No free
// worker may be in reach. `youngest` has the workers of the youngest job of all, the lower first,
// and the search can stop as soon as it's next to one of them.
pub fn Search.find_younger(
  edit self,
  board: Board,
  needs: Needs,
  ticket: Ticket,
  youngest: [Size; 2],
  edit path: List<Size>,
) -> Bool {
  path.clear()
  var last = needs
  if not youngest.any(worker => board.can_run(worker, needs)) {
    @unseen.copy_from(board.idle)
    is_found = explore(board, needs, edit @unseen, edit @visits, part => {
      youngest.any(worker => board.can_run(worker, part.needs))
    })

    end = if is_found {
      @visits.size - 1
    } else {
      @visits.find_max_by(visit => board.parts[visit.worker].ticket) else return false
    }

    @trace(end, edit path)
    part = board.parts[@visits[end].worker]
    if not is_found { return part.ticket > ticket }
    last = part.needs
  }

  path.push(youngest[Int(not board.can_run(youngest[0], last))])
  true
}

inline fn Search.trace(self, last: Int, edit path: List<Size>) {
  var at = last
  while at >= 0 {
    path.push(@visits[at].worker)
    at = @visits[at].from
  }

  if path.size > 1 { path.reverse() }
}

pub inline fn Search.note_free(edit self, board: Board, worker: Size) {
  if @rescuers.has(worker) { @forget_stuck(board) } else { @usable.add(worker) }
}

pub inline fn Search.note_new_part(edit self, board: Board, worker: Size) {
  if not @usable.has(worker) { @forget_stuck(board) }
}

pub inline fn Search.note_busy(edit self, worker: Size) { @usable.remove(worker) }

pub fn Search.note_join(edit self, board: Board) {
  width = board.roster.holders.width
  @usable.widen(width)
  @rescuers.widen(width)
  @unseen.widen(width)
  @forget_stuck(board)
}

fn Search.forget_stuck(edit self, board: Board) {
  @usable.copy_from(board.idle)
  @rescuers.clear()
}
