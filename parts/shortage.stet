// Works out why a job is waiting.

import ../features { Features }
import ./board { Board }
import ./holders { Needs }
import ./jobs { Job, Role }
import ./search

// What one role of a waiting job is short of. Workers that have withdrawn don't count.
pub type Lack =
  | any_worker  // There are no workers at all.
  | features(Features)  // No worker has all that it needs, and the closest one is missing these.
  | another_worker  // Just one worker could take either role of the pair, and it can't take both.
  | idle_worker  // There are workers that could take it, but they're running or promised elsewhere.

pub data Shortage { role: Role, lack: Lack }

// `reserved` is the role that a pair has reserved a worker for, if any.
pub fn shortages(board: Board, job: Job, reserved: Role?) -> List<Shortage> {
  claim not result.is_empty() and every each in result {
    (each.role is :first or job.is_pair()) and is_true(board, job.part(each.role).needs, each.lack)
  }

  if job.is_pair() and reserved?.other() is some(role) {
    return [Shortage { role, lack: lack_of(board, job, role) else :idle_worker }]
  }

  var found = List<Shortage>()
  if lack_of(board, job, :first) is some(lack) { found.push(Shortage { role: :first, lack }) }
  if not job.is_pair() { return found }
  var second: Lack? = if board.roster.can_meet(job.needs[1])
      and board.roster.must_share_a_worker(job) {
    :another_worker
  } else {
    lack_of(board, job, :second)
  }

  // If either role would fit by itself, then it's the first that leaves no room for the second.
  if found.is_empty() and second is none { second = :idle_worker }
  if second is some(lack) { found.push(Shortage { role: :second, lack }) }
  found
}

fn lack_of(board: Board, job: Job, role: Role) -> Lack? {
  claim is_true(board, job.part(role).needs, result else :idle_worker)

  needs = job.needs_of(role)
  if not board.roster.can_meet(needs) {
    missing = board.roster.fewest_missing(needs) else return :any_worker
    return :features(missing)
  }

  // A single-worker job wouldn't be waiting if there were room for it.
  if job.is_pair() and search.has_room_for(board, board.idle, needs, job.ticket) {
    none
  } else {
    :idle_worker
  }
}

pub spec fn is_true(on: Board, needs: Needs, lack: Lack) -> Bool {
  staff = on.roster
  is_possible = any worker: Size { staff.members.contains(worker) and staff.fits(worker, needs) }
  match lack {
    :any_worker => staff.members.is_empty()
    :features(missing) => not is_possible and any worker, has in staff.features {
      staff.members.contains(worker) and every feature: Size {
        missing.has(feature) == (needs.has(staff.holders.spilled, feature) and not has.has(feature))
      }
    }
    :another_worker | :idle_worker => is_possible
  }
}
