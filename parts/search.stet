// The breadth-first search for an augmenting path.
//
// A *path* is a chain of workers. A new part can go to the first of them if each one's part moves
// to the next. The last is free, or else has a part that has to give way.

part proofs/search

import ./bits { Bits, nobody }
import ./board { Board }
import ./dead_ends { DeadEnds }
import ./holders { Needs }
import ./jobs { Part, Ticket }
import ./roster

// Says whether a single-worker job with these needs and this ticket could be placed. `open` has the
// idle workers, less any that are known to have no room for it.
pub fn has_room_for(board: Board, open: Bits, needs: Needs, ticket: Ticket) -> Bool {
  nearest = board.roster.holders.first_able(needs, open) else return false
  if gives_way(board.parts[nearest], ticket) { return true }
  var unseen = copy open, visits = List<Visit>()
  unseen.keep_only(board.idle)
  explore(board, needs, edit unseen, edit visits, part => gives_way(part, ticket))
}

fn gives_way(part: Part, to: Ticket) -> Bool { part.ticket == 0 or part.ticket > to }

// The lists and masks are kept from one search to the next, so that a search doesn't allocate.
pub type Search {
  // The idle workers, less those that are *stuck*: a search that visited them found no free worker,
  // so their parts can only trade places with each other. That lasts until one of them gets another
  // part, or one of `rescuers` becomes free, which has every worker that could do a stuck part.
  pub readonly usable: Bits = Bits {},
  rescuers: Bits = Bits {},

  unseen: Bits = Bits {},
  pub readonly visits: List<Visit> = [],
}

// A worker that the search has reached, and the earlier visit whose part could move to it.
pub data Visit { worker: Size, from: Int }

// The `from` of a worker that could do the new part itself, which comes just before the first
// visit.
const new_part = -1

// A search with half of a pair in place, which is taken back if it fails. It finds nobody stuck,
// since taking that back would forget every stuck worker. It skips the pair's dead ends instead.
pub data Trial { dead_ends: read DeadEnds, ticket: Ticket }

pub fn Search.new() -> Search {
  claim result.usable.is_empty()

  Search {}
}

// Visits the workers of `unseen` that some needs can reach, until one's part passes a test.
inline fn explore(
  board: Board,
  needs: Needs,
  edit unseen: Bits,
  edit visits: List<Visit>,
  is_goal: fn(Part) -> Bool,
) -> Bool {
  proved require every worker: Int {
    if unseen.contains(worker) { board.idle.contains(worker) }
  }

  claim is_tree(board, needs, old unseen, visits)
  claim every worker: Int {
    unseen.contains(worker) == ((old unseen).contains(worker) and not has_visited(visits, worker))
  }

  claim every at, visit in visits {
    is_goal(board.parts[visit.worker]) == (result and at == visits.size - 1)
  }

  claim if result { visits.size > 0 } else { is_closed(board, needs, unseen, visits, visits.size) }

  visits.clear()
  var from = new_part, moving = needs
  loop {
    invariant is_tree(board, needs, old unseen, visits)
    invariant every worker: Int {
      unseen.contains(worker) == ((old unseen).contains(worker) and not has_visited(visits, worker))
    }

    invariant new_part <= from < visits.size and is_closed(board, needs, unseen, visits, from)
    invariant if from == new_part {
      moving == needs
    } else {
      board.is_taken(visits[from].worker) and moving == board.parts[visits[from].worker].needs
    }

    proof roster.rows_agree(board.roster, moving)
    spec earlier = visits
    is_found = board.roster.holders.take_able(moving, edit unseen, worker => {
      invariant is_tree(board, needs, old unseen, visits) and earlier.is_prefix_of(visits)
      invariant every each: Int {
        unseen.contains(each) == ((old unseen).contains(each) and not has_visited(visits, each))
      }

      invariant every visit in visits { not is_goal(board.parts[visit.worker]) }

      visits.push(Visit { worker, from })
      is_goal(board.parts[worker])
    })

    from += 1
    if is_found or from == visits.size { return is_found }
    moving = part_to_move(board, visits[from]).needs
  }
}

// A search stops next to a free worker, or is told that no other is in reach. That rests on no job
// having been left waiting, which isn't proved, so it's checked here.
inline fn part_to_move(board: Board, visit: Visit) -> Part {
  part = board.parts[visit.worker]
  if part.ticket == 0 { panic("no waiting job could have had a free worker") }
  part
}

// Looks for the shortest path to a free worker. Pass `only` if no other free one can be in reach.
pub fn Search.find_free(
  edit self,
  edit board: Board,
  needs: Needs,
  only: Size?,
  edit path: List<Size>,
  trial: Trial? = none,
) -> Bool {
  proved require @is_sound(board)
  proved require if only is some(worker) { board.is_free(worker) }
  claim @is_sound(board) and board.is_same_as(old board)
  claim trial is none or @usable == old @usable
  claim if result {
    is_path(board, needs, path) and board.is_free(path[path.size - 1])
  } else {
    @has_found_crowd(board, needs, trial)
  }

  path.clear()
  if only is some(target) {
    if not board.can_run(target, needs) {
      is_found = @reach(board, needs, edit path, trial, part => board.can_run(target, part.needs))
      if not is_found { return false }
    }

    path.push(target)
    return true
  }

  var target = board.least_rare_free(needs)
  if target is none {
    if board.taken_count > 0 { board.bring_up_to_date() }

    is_found = @reach(board, needs, edit path, trial, part => board.roster.has_free_for(part.needs))
    if not is_found { return false }
    target = board.least_rare_free(board.parts[path[path.size - 1]].needs)
  }

  path.push(target else panic("the search ended next to a free worker"))
  true
}

// Looks for a path to a part that passes a test.
inline fn Search.reach(
  edit self,
  board: Board,
  needs: Needs,
  edit path: List<Size>,
  trial: Trial?,
  is_goal: fn(Part) -> Bool,
) -> Bool {
  proved require @is_sound(board)
  claim @is_sound(board) and (trial is none or @usable == old @usable)
  claim if result {
    is_path(board, needs, path)
      and board.is_taken(path[path.size - 1])
      and is_goal(board.parts[path[path.size - 1]])
  } else {
    @has_found_crowd(board, needs, trial)
  }

  is_found = match trial {
    none => @explore_or_mark_stuck(board, needs, is_goal)
    some(tried) => @explore_past_dead_ends(board, needs, tried, is_goal)
  }

  if is_found {
    @trace(board, proof_only(needs), @visits.size - 1, edit path)
  }

  is_found
}

// Explores the usable workers. If no part passes the test, the visited ones are stuck from now on.
inline fn Search.explore_or_mark_stuck(
  edit self,
  board: Board,
  needs: Needs,
  is_goal: fn(Part) -> Bool,
) -> Bool {
  proved require @is_sound(board)
  claim @is_sound(board) and is_tree(board, needs, board.idle, @visits)
  claim if result {
    @visits.size > 0 and is_goal(board.parts[@visits[@visits.size - 1].worker])
  } else {
    is_crowd(board, needs, @usable, nobody())
  }

  if not explore(board, needs, edit @usable, edit @visits, is_goal) {
    @list_rescuers(board)
    return false
  }

  spec unseen = @usable
  for at, visit in @visits {
    invariant every worker: Int {
      @usable.contains(worker) == (unseen.contains(worker) or has_visited(@visits[..at], worker))
    }

    @usable.add(visit.worker)
  }

  true
}

// Explores the usable workers that aren't dead ends for a trial, and leaves them all usable.
inline fn Search.explore_past_dead_ends(
  edit self,
  board: Board,
  needs: Needs,
  trial: Trial,
  is_goal: fn(Part) -> Bool,
) -> Bool {
  proved require @is_sound(board)
  claim @is_sound(board) and is_tree(board, needs, board.idle, @visits)
  claim if result {
    @visits.size > 0 and is_goal(board.parts[@visits[@visits.size - 1].worker])
  } else {
    is_crowd(board, needs, @unseen, trial.dead_ends.for_ticket(trial.ticket))
  }

  @unseen.copy_from(@usable)
  trial.dead_ends.rule_out(trial.ticket, edit @unseen)
  explore(board, needs, edit @unseen, edit @visits, is_goal)
}

inline fn Search.list_rescuers(edit self, board: Board) {
  proved require every visit in @visits { board.is_taken(visit.worker) }
  claim every worker in 0..board.parts.size {
    @rescuers.contains(worker)
      == ((old @rescuers).contains(worker)
        or any visit in @visits { can_move(board, visit.worker, worker) })
  }

  for visit in @visits {
    proof roster.rows_agree(board.roster, board.parts[visit.worker].needs)
    board.roster.holders.add_able(board.parts[visit.worker].needs, edit @rescuers)
  }
}

// If there's no room for some needs, adds the workers that they can reach to the known dead ends.
pub fn Search.find_dead_ends(
  edit self,
  board: Board,
  edit known: DeadEnds,
  needs: Needs,
  ticket: Ticket,
) {
  @unseen.copy_from(board.idle)
  known.rule_out(ticket, edit @unseen)
  has_room = explore(board, needs, edit @unseen, edit @visits, part => gives_way(part, ticket))
  if not has_room and not @visits.is_empty() { known.add(board, ticket, @visits) }
}

// Looks for a path to the youngest part within reach, if that's younger than `ticket`. No free
// worker may be in reach. `youngest` has the workers of the youngest job of all, the lower first,
// and the search can stop as soon as it's next to one of them.
pub fn Search.find_younger(
  edit self,
  board: Board,
  dead_ends: DeadEnds,
  needs: Needs,
  ticket: Ticket,
  youngest: [Size; 2],
  edit path: List<Size>,
) -> Bool {
  proved require every worker in youngest {
    board.is_taken(worker) and board.parts[worker].ticket > ticket
  }

  claim if result { makes_room(board, needs, ticket, path) }

  path.clear()
  var last = needs
  if not can_either_run(board, youngest, needs) {
    @unseen.copy_from(board.idle)
    dead_ends.rule_out(ticket, edit @unseen)
    for worker in youngest { @unseen.remove(worker) }
    is_found = explore(board, needs, edit @unseen, edit @visits, part => {
      can_either_run(board, youngest, part.needs)
    })

    end = if is_found {
      @visits.size - 1
    } else {
      @visits.find_max_by(visit => board.parts[visit.worker].ticket) else return false
    }

    @trace(board, proof_only(needs), end, edit path)
    part = board.parts[@visits[end].worker]
    if not is_found { return part.ticket > ticket }
    last = part.needs
    prove every visit in @visits { visit.worker != youngest[0] and visit.worker != youngest[1] }
  }

  path.push(youngest[Int(not board.can_run(youngest[0], last))])
  true
}

inline fn can_either_run(board: Board, workers: [Size; 2], needs: Needs) -> Bool {
  claim if max(workers[0], workers[1]) < board.parts.size {
    result == (board.fits(workers[0], needs) or board.fits(workers[1], needs))
  }

  board.can_run(workers[0], needs) or board.can_run(workers[1], needs)
}

// Sets `path` to the workers that lead to a visit.
inline fn Search.trace(
  self,
  board: Board,
  needs: ProofOnly<Needs>,
  last: Size,
  edit path: List<Size>,
) {
  proved require is_tree(board, needs, board.idle, @visits)
  claim is_path(board, needs, path) and path[path.size - 1] == @visits[last].worker
  claim board.is_taken(@visits[last].worker)
  claim every worker in path { has_visited(@visits, worker) }

  _ = part_to_move(board, @visits[last])
  path.clear()
  var at: Int = last
  spec var steps = List<Int>()
  while at > new_part {
    invariant steps.size == path.size and new_part <= at <= last
    invariant every i, step in steps { at < step <= last and path[i] == @visits[step].worker }
    invariant every j in 0..steps.size {
      every i in 0..j { path[i] != path[j] }
    }

    invariant if steps.is_empty() {
      at == last
    } else {
      steps[0] == last and at == @visits[steps[steps.size - 1]].from
    }

    path.push(@visits[at].worker)
    spec steps = steps + [at]
    at = @visits[at].from
  }

  if path.size > 1 { path.reverse() }
}

pub inline fn Search.note_free(edit self, board: Board, worker: Size) {
  if @rescuers.has(worker) { @forget_stuck(board) } else { @usable.add(worker) }
}

pub inline fn Search.note_new_part(edit self, board: Board, worker: Size) {
  if not @usable.has(worker) { @forget_stuck(board) }
}

pub inline fn Search.note_busy(edit self, worker: Size) { @usable.remove(worker) }

pub fn Search.note_join(edit self, board: Board) {
  claim @is_sound(board)

  width = board.roster.holders.width
  @usable.widen(width)
  @rescuers.widen(width)
  @unseen.widen(width)
  @forget_stuck(board)
}

fn Search.forget_stuck(edit self, board: Board) {
  claim @is_sound(board)

  @usable.copy_from(board.idle)
  @rescuers.clear()
}
