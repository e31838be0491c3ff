// The waiting jobs that no workers on the roster could run. Only a new worker can help them, so
// they're kept out of the way, each on a shelf for a feature that such a worker must have.

import ./holders { Holders }
import ./jobs { Job, Places }
import ./roster { Roster }

// Features share the shelves if there are many. The last is for jobs that any worker might help.
const shelf_count = 256
const general = shelf_count - 1

pub type Stranded { shelves: List<List<Job>> = [] }

pub fn Stranded.new() -> Stranded { Stranded {} }

pub fn Stranded.job(self, index: Size) -> Job { @shelves[index % shelf_count][index / shelf_count] }

fn shelf_for(roster: Roster, job: Job) -> Size {
  unmet = job.needs.first_where(needs => not roster.can_meet(needs)) else return general
  if roster.rarest_of(unmet).0 is some(feature) { feature % general } else { general }
}

pub fn Stranded.add(edit self, edit places: Places, roster: Roster, job: Job) {
  shelf = shelf_for(roster, job)
  @shelves.grow_to(shelf_count, [])
  places.set(job.slots[0], :stranded, @shelves[shelf].size * shelf_count + shelf)
  @shelves[shelf].push(job)
}

pub fn Stranded.remove(edit self, edit places: Places, index: Size) -> Job {
  edit shelf = @shelves[index % shelf_count]
  job = shelf.swap_remove(index / shelf_count)
  if shelf.get(index / shelf_count) is some(moved) { places.set(moved.slots[0], :stranded, index) }
  job
}

// Removes and returns the jobs that can be run now that a worker has joined, oldest first. They
// include any pair that now belongs on another shelf, since only one of its roles has been met.
pub fn Stranded.rescue(edit self, edit places: Places, roster: Roster, worker: Size) -> List<Job> {
  var rescued = List<Job>(), shelves: List<Size> = []
  if @shelves.is_empty() { return rescued }
  shelves.push(general)
  roster.features[worker].each(feature => { _ = shelves.push_unique(feature % general) })
  for shelf in shelves {
    var end = @shelves[shelf].size
    while @shelves[shelf][..end].find_last_where(job => has_role_for(roster.holders, job, worker))
        is some(at) {
      found = @shelves[shelf][at]
      if roster.can_run(found) or shelf_for(roster, found) != shelf {
        rescued.push(@remove(edit places, at * shelf_count + shelf))
      }

      end = at
    }
  }

  rescued.sort_by(job => job.ticket)
  rescued
}

inline fn has_role_for(holders: Holders, job: Job, worker: Size) -> Bool {
  holders.can_run(worker, job.needs[0]) | holders.can_run(worker, job.needs[1])
}
