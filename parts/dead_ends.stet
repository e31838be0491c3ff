// Remembers where searches have found no room, so that each pass over the waiting jobs doesn't have
// to find that out again.
//
// A worker is a *dead end* for a job if it has a part that's no younger, and each idle worker that
// the part could move to is a dead end too. Then it's one for all younger jobs as well.

import ./bits { Bits, nobody }
import ./board { Board }
import ./jobs { Ticket }
import ./search { Visit }

// The layers are oldest first, and each has all of the workers of those before it. So a change
// among the young jobs leaves what's known of the old ones alone.
pub type DeadEnds { layers: List<Layer> = [] }

// `workers` has each one that could do a dead end's part, whether or not it's idle. The idle ones
// are dead ends from this ticket on, until one of the set becomes free or is given another part.
type Layer { ticket: Ticket, workers: Bits }

pub fn DeadEnds.new() -> DeadEnds { DeadEnds {} }

pub fn DeadEnds.is_empty(self) -> Bool { @layers.is_empty() }

// The workers that are dead ends for a ticket, if they're idle.
pub spec fn DeadEnds.for_ticket(self, ticket: Ticket) -> Bits {
  @layers.get(@count_up_to(ticket) - 1)?.workers else nobody()
}

// Takes the dead ends for a ticket out of a set of idle workers.
pub inline fn DeadEnds.rule_out(self, ticket: Ticket, edit open: Bits) {
  claim every worker: Int {
    open.contains(worker)
      == ((old open).contains(worker) and not @for_ticket(ticket).contains(worker))
  }

  count = @count_up_to(ticket)
  if count > 0 { open.remove_all(@layers[count - 1].workers) }
}

inline fn DeadEnds.count_up_to(self, ticket: Ticket) -> Size {
  @layers.partition_point(layer => layer.ticket <= ticket)
}

// Records a search that found no room, and skipped only the workers that `rule_out` does.
pub fn DeadEnds.add(edit self, board: Board, ticket: Ticket, visits: [Visit]) {
  count = @count_up_to(ticket)
  var layer = if count > 0 {
    copy @layers[count - 1]
  } else {
    Layer { ticket: 0, workers: Bits.empty(board.roster.holders.width) }
  }

  for visit in visits {
    part = board.parts[visit.worker]
    layer.ticket = max(layer.ticket, part.ticket)
    board.roster.holders.add_able(part.needs, edit layer.workers)
  }

  for edit later in @layers[count..] { later.workers.add_all(layer.workers) }
  @layers.insert(count, layer)
}

// Call this when a worker becomes free, or is given a part.
pub inline fn DeadEnds.note_change(edit self, worker: Size) {
  while @layers.last() is some(layer) and layer.workers.has(worker) { _ = @layers.pop() }
}

// Call this when a worker joins, since it may be able to do any part.
pub fn DeadEnds.clear(edit self) { @layers.clear() }
