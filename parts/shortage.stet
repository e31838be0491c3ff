// Works out why a job is waiting.

import bitset { BitSet }
import ../features { Features }
import ./matching { Matching }
import ./request { Request, Role, Ticket }

// What one role of a waiting job is short of. Workers that have withdrawn don't count.
pub type Lack =
  | any_worker  // There are no workers at all.
  | features(Features)  // No worker has all that it needs, and the closest one is missing these.
  | another_worker  // Just one worker could take either role of the pair, and it can't take both.
  | idle_worker  // There are workers that could take it, but they're running or promised elsewhere.

pub data Shortage { role: Role, lack: Lack }

pub fn shortages(matching: Matching, request: Request, ticket: Ticket) -> List<Shortage> {
  first = lack_of(matching, request.first, ticket)
  var second: Lack? = none
  if request.second is some(needs) {
    second = if must_share_a_worker(matching, request.first, needs) {
      :another_worker
    } else {
      lack_of(matching, needs, ticket)
    }

    // If either role would fit by itself, then it's the first that leaves no room for the second.
    if first is none and second is none { second = :idle_worker }
  }

  var found = List<Shortage>()
  if first is some(lack) { found.push(Shortage { role: :first, lack }) }
  if second is some(lack) { found.push(Shortage { role: :second, lack }) }
  found
}

fn lack_of(matching: Matching, needs: Features, ticket: Ticket) -> Lack? {
  if capable(matching, needs).is_empty() {
    missing = matching.roster().fewest_missing(needs) else return :any_worker
    return :features(missing)
  }

  if matching.has_room_for(needs, ticket) { none } else { :idle_worker }
}

fn must_share_a_worker(matching: Matching, first: Features, second: Features) -> Bool {
  (for_first, for_second) = (capable(matching, first), capable(matching, second))
  for_first.count() == 1 and for_second.count() == 1 and for_first.has_any(for_second)
}

fn capable(matching: Matching, needs: Features) -> BitSet {
  var found = BitSet.new()
  _ = matching.roster().select(matching.roster().members, needs, edit found)
  found
}
