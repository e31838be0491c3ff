// Works out why a job is waiting.

import ../features { Features }
import ./board { Board }
import ./jobs { Job, Role }
import ./search

// What one role of a waiting job is short of. Workers that have withdrawn don't count.
pub type Lack =
  | any_worker  // There are no workers at all.
  | features(Features)  // No worker has all that it needs, and the closest one is missing these.
  | another_worker  // Just one worker could take either role of the pair, and it can't take both.
  | idle_worker  // There are workers that could take it, but they're running or promised elsewhere.

pub data Shortage { role: Role, lack: Lack }

pub fn shortages(board: Board, job: Job) -> List<Shortage> {
  var found = List<Shortage>()
  if lack_of(board, job, :first) is some(lack) { found.push(Shortage { role: :first, lack }) }
  if not job.is_pair() { return found }
  var second: Lack? = if board.roster.must_share_a_worker(job) {
    :another_worker
  } else {
    lack_of(board, job, :second)
  }

  // If either role would fit by itself, then it's the first that leaves no room for the second.
  if found.is_empty() and second is none { second = :idle_worker }
  if second is some(lack) { found.push(Shortage { role: :second, lack }) }
  found
}

fn lack_of(board: Board, job: Job, role: Role) -> Lack? {
  needs = job.needs[Int(role)]
  if not board.roster.can_meet(needs) {
    missing = board.roster.fewest_missing(needs) else return :any_worker
    return :features(missing)
  }

  // A single-worker job wouldn't be waiting if there were room for it.
  if job.is_pair() and search.has_room_for(board, needs, job.ticket) { none } else { :idle_worker }
}
