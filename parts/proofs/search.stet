// The terms that the claims in search.stet use, and their lemmas.

part of search

pub spec fn is_path(board: Board, needs: Needs, path: [Size]) -> Bool {
  path.size > 0
    and board.fits(path[0], needs)
    and (every j, worker in path {
      board.idle.contains(worker) and every i in 0..j { path[i] != worker }
    })
    and every j in 1..path.size { can_move(board, path[j - 1], path[j]) }
}

pub spec fn can_move(board: Board, from: Int, to: Int) -> Bool {
  board.is_taken(from) and board.fits(to, board.parts[from].needs)
}

// Says that a path ends at a free worker, or at a part that's younger than a ticket.
pub spec fn makes_room(board: Board, needs: Needs, ticket: Ticket, path: [Size]) -> Bool {
  is_path(board, needs, path) and gives_way(board.parts[path[path.size - 1]], ticket)
}

// A *crowd* is a set of taken workers that has every idle worker which could do one of their parts,
// or a new one with these needs. So it's one worker short. Its members are those not in `outside`.
// The `skipped` workers are left out, as if they weren't idle.
pub spec fn is_crowd(board: Board, needs: Needs, outside: Bits, skipped: Bits) -> Bool {
  every worker: Int {
    if board.idle.contains(worker) and not skipped.contains(worker) {
      if outside.contains(worker) {
        not board.fits(worker, needs) and every other: Int {
          outside.contains(other) or skipped.contains(other) or not can_move(board, other, worker)
        }
      } else {
        board.is_taken(worker)
      }
    }
  }
}

// Says what a search for a free worker has shown if it fails. A trial shows the same as any other,
// but only of the workers that aren't its dead ends.
pub spec fn Search.has_found_crowd(self, board: Board, needs: Needs, trial: Trial?) -> Bool {
  is_crowd(board, needs, if trial is none { @usable } else { @unseen }, skipped_by(trial))
}

pub spec fn skipped_by(trial: Trial?) -> Bits {
  if trial is some(tried) { tried.dead_ends.for_ticket(tried.ticket) } else { nobody() }
}

// Says that `moves` gives each taken worker's part an idle worker that could do it, that `extra`
// could do a new part, and that no worker is used twice.
pub spec fn is_rearrangement(board: Board, needs: Needs, moves: [Size], extra: Size) -> Bool {
  moves.size == board.parts.size
    and board.idle.contains(extra)
    and board.fits(extra, needs)
    and every from, to in moves {
      if board.is_taken(from) {
        board.idle.contains(to)
          and can_move(board, from, to)
          and to != extra
          and every other in 0..from { not board.is_taken(other) or moves[other] != to }
      }
    }
}

pub spec fn has_no_room(board: Board, needs: Needs) -> Bool {
  opaque
  every moves: List<Size> {
    every extra: Size { not is_rearrangement(board, needs, moves, extra) }
  }
}

// Says that any rearrangement would have to bring a part into some workers from outside them. With
// no such workers, there's no room at all.
pub spec fn has_no_room_but_in(board: Board, needs: Needs, skipped: Bits) -> Bool {
  opaque
  every moves: List<Size> {
    every extra: Size {
      not (is_rearrangement(board, needs, moves, extra)
        and stays_out_of(board, skipped, moves, extra))
    }
  }
}

spec fn stays_out_of(board: Board, skipped: Bits, moves: [Size], extra: Size) -> Bool {
  not skipped.contains(extra) and every from, to in moves {
    if board.is_taken(from) and skipped.contains(to) { skipped.contains(from) }
  }
}

spec fn members_below(board: Board, outside: Bits, skipped: Bits, end: Int) -> [Int] {
  claim every worker: Int {
    result.has(worker) == (worker < end and is_member(board, outside, skipped, worker))
  }

  claim every j, worker in result {
    0 <= worker < end and every i in 0..j { result[i] < worker }
  }

  if end <= 0 { return [] }
  earlier = members_below(board, outside, skipped, end - 1)
  if is_member(board, outside, skipped, end - 1) { earlier + [end - 1] } else { earlier }
}

spec fn is_member(board: Board, outside: Bits, skipped: Bits, worker: Int) -> Bool {
  board.idle.contains(worker) and not outside.contains(worker) and not skipped.contains(worker)
}

// Says that what's remembered of stuck workers is true.
pub spec fn Search.is_sound(self, board: Board) -> Bool { are_stuck(board, @usable, @rescuers) }

spec fn are_stuck(board: Board, usable: Bits, rescuers: Bits) -> Bool {
  every worker: Int {
    if usable.contains(worker) {
      board.idle.contains(worker) and not rescuers.contains(worker)
    } else {
      not board.is_free(worker) and every other: Int {
        if can_move(board, worker, other) { rescuers.contains(other) }
      }
    }
  }
}

spec fn has_visited(visits: [Visit], worker: Int) -> Bool {
  visits.any(visit => visit.worker == worker)
}

// Says that each visit is to another worker of `among`, which could take the part that leads to it.
spec fn is_tree(board: Board, needs: Needs, among: Bits, visits: [Visit]) -> Bool {
  every at, visit in visits {
    among.contains(visit.worker)
      and board.idle.contains(visit.worker)
      and new_part <= visit.from < at
      and (every earlier in 0..at { visits[earlier].worker != visit.worker })
      and if visit.from == new_part {
        board.fits(visit.worker, needs)
      } else {
        can_move(board, visits[visit.from].worker, visit.worker)
      }
  }
}

// Says that neither the new part nor those of the first visits could go to a worker of `unseen`.
spec fn is_closed(board: Board, needs: Needs, unseen: Bits, visits: [Visit], end: Int) -> Bool {
  (end <= new_part
      or every worker: Int { not (unseen.contains(worker) and board.fits(worker, needs)) })
    and every at, visit in visits {
      at >= end
        or (board.is_taken(visit.worker) and every worker: Int {
          not (unseen.contains(worker) and can_move(board, visit.worker, worker))
        })
    }
}

// This is the easy half of Hall's marriage theorem.
pub proof fn crowd_has_no_room(board: Board, needs: Needs, outside: Bits, skipped: Bits) {
  require is_crowd(board, needs, outside, skipped)
  claim has_no_room_but_in(board, needs, skipped)
  claim if skipped.is_empty() { has_no_room(board, needs) }

  prove every moves: List<Size> {
    every extra: Size {
      not (is_rearrangement(board, needs, moves, extra)
        and stays_out_of(board, skipped, moves, extra))
    }
  } by {
    crowd_is_short(board, needs, outside, skipped, moves, extra)
  }
}

pub proof fn failed_search_has_no_room(search: Search, board: Board, needs: Needs, trial: Trial?) {
  require search.has_found_crowd(board, needs, trial)

  spec skipped = skipped_by(trial)
  claim has_no_room_but_in(board, needs, skipped)
  claim if skipped.is_empty() { has_no_room(board, needs) }

  crowd_has_no_room(
    board,
    needs,
    if trial is none { search.usable } else { search.unseen },
    skipped,
  )
}

proof fn crowd_is_short(
  board: Board,
  needs: Needs,
  outside: Bits,
  skipped: Bits,
  moves: [Size],
  extra: Size,
) {
  require is_crowd(board, needs, outside, skipped)
  claim not (is_rearrangement(board, needs, moves, extra)
    and stays_out_of(board, skipped, moves, extra))

  if is_rearrangement(board, needs, moves, extra) and stays_out_of(board, skipped, moves, extra) {
    crowd = members_below(board, outside, skipped, moves.size)
    used = crowd.map(worker => Int(moves[worker])) + [Int(extra)]
    prove every j in 0..used.size {
      every i in 0..j { used[i] != used[j] }
    }

    pigeonhole(used, worker => worker, crowd)
  }
}
