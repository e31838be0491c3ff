// The waiting jobs. Those with the same request stand in one line, oldest first. If the job at the
// front of a line doesn't fit then none behind it does, so only the fronts are ever searched.

import sorted { SortedMap }
import ./request { Job, Request, Ticket }

pub type Backlog {
  lines: Map<Request, Line> = Map(),
  links: List<Link> = [],  // By job slot.

  // Pairs are kept apart because they tend to be the oldest, and can all be skipped while fewer
  // than two workers are idle.
  single_fronts: SortedMap<Ticket, Front> = SortedMap.new(),
  pair_fronts: SortedMap<Ticket, Front> = SortedMap.new(),
}

// A line is a doubly linked list of slots, and is never empty.
type Line { oldest: Size, youngest: Size }
type Link { ticket: Ticket = 0, older: Size? = none, younger: Size? = none }

// The job at the front of a line, with the signatures of its needs.
type Front { slot: Size, first: u64, second: u64 }

pub fn Backlog.new() -> Backlog { Backlog {} }

pub fn Backlog.is_empty(self) -> Bool { @lines.is_empty() }

pub fn Backlog.add(edit self, job: Job, request: Request) {
  @links.grow_to(max(@links.size, job.slot + 1), Link {})
  var link = Link { ticket: job.ticket }
  edit line = @lines.get_or_insert(request, Line { oldest: job.slot, youngest: job.slot })
  if line.oldest != job.slot {
    if job.ticket > @links[line.youngest].ticket {
      link.older = line.youngest
    } else {
      // The job has lost its workers. Only others that have lost theirs can be ahead of it, so the
      // walk is short.
      link.younger = line.oldest
      while link.younger is some(slot) and @links[slot].ticket < job.ticket {
        link.older = slot
        link.younger = @links[slot].younger
      }
    }
  }

  if link.older is some(slot) { @links[slot].younger = job.slot } else { line.oldest = job.slot }
  if link.younger is some(slot) { @links[slot].older = job.slot } else { line.youngest = job.slot }
  @links[job.slot] = link
  if link.older is none { @change_front(request, link.younger, job.slot) }
}

pub fn Backlog.remove(edit self, job: Job, request: Request) {
  Link { older, younger, .. } = @links[job.slot]
  if older is some(slot) { @links[slot].younger = younger }
  if younger is some(slot) { @links[slot].older = older }
  match (older, younger) {
    (none, none) => _ = @lines.swap_remove(request)
    (none, some(slot)) => @line_of(request).oldest = slot
    (some(slot), none) => @line_of(request).youngest = slot
    (some(_), some(_)) => {}
  }

  if older is none { @change_front(request, job.slot, younger) }
}

fn Backlog.line_of(self, request: Request) -> edit Line {
  @lines.get(request) else panic("a waiting job is in a line")
}

fn Backlog.change_front(edit self, request: Request, from: Size?, to: Size?) {
  edit fronts = if request.second is none { @single_fronts } else { @pair_fronts }
  if from is some(slot) { _ = fronts.remove(@links[slot].ticket) }
  if to is some(slot) {
    second = request.second.map(needs => needs.signature()) else 0
    _ = fronts.put(@links[slot].ticket, Front { slot, first: request.first.signature(), second })
  }
}

// Returns the oldest single-worker job at the front of a line that's younger than `after`, and
// whose signature passes a test.
pub fn Backlog.find_single(self, after: Ticket, may_fit: fn(u64) -> Bool) -> Job? {
  for entry in @single_fronts.iter().greater_than(after) {
    if may_fit(entry.value.first) { return Job { slot: entry.value.slot, ticket: entry.key } }
  }

  none
}

// Does the same for paired jobs, and looks only at those that are older than `before`.
pub fn Backlog.find_pair(
  self,
  after: Ticket,
  before: Ticket,
  may_fit: fn(u64, u64) -> Bool,
) -> Job? {
  for entry in @pair_fronts.iter().greater_than(after).less_than(before) {
    front = entry.value
    if may_fit(front.first, front.second) { return Job { slot: front.slot, ticket: entry.key } }
  }

  none
}
