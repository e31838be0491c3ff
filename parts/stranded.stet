// The waiting jobs that no workers on the roster could run. Only a new worker can help them, so
// they're kept out of the way, each on a shelf for a feature that such a worker must have.

import ./holders { Holders }
import ./jobs { Job, Places, are_apart }
import ./roster { Roster }

// Features share the shelves if there are many. The last is for jobs that any worker might help.
const shelf_count = 256
const general = shelf_count - 1

pub type Stranded { shelves: List<List<Job>> = [] }

pub spec fn Stranded.job_at(self, index: Int) -> Job? {
  opaque
  if index >= 0 and @shelves.get(index % shelf_count) is some(shelf) {
    shelf.get(index / shelf_count)
  } else {
    none
  }
}

pub spec fn Stranded.has(self, job: Job) -> Bool {
  any index: Int { @job_at(index) == job }
}

pub spec fn Stranded.has_slot(self, slot: Int) -> Bool {
  any job: Job { @has(job) and job.slots[0] == slot }
}

pub spec fn Stranded.is_filed(self, places: Places) -> Bool {
  every index: Int {
    if @job_at(index) is some(job) { places.is_at(job.slots[0], :stranded, index) }
  }
}

pub fn Stranded.new() -> Stranded {
  claim every index: Int { result.job_at(index) is none }

  Stranded {}
}

pub fn Stranded.job(self, index: Size) -> Job {
  claim @job_at(index) == result

  @shelves[index % shelf_count][index / shelf_count]
}

fn shelf_for(roster: Roster, job: Job) -> Size {
  claim result < shelf_count

  unmet = job.needs.first_where(needs => not roster.can_meet(needs)) else return general
  if roster.rarest_of(unmet).0 is some(feature) { feature % general } else { general }
}

pub fn Stranded.add(edit self, edit places: Places, roster: Roster, job: Job) {
  proved require @is_filed(places) and not @has_slot(job.slots[0])
  claim @is_filed(places)
  claim every slot: Size {
    places.spot(slot) == (old places).spot(slot) or slot == job.slots[0]
  }

  claim every other: Job { @has(other) == ((old self).has(other) or other == job) }

  shelf = shelf_for(roster, job)
  @shelves.grow_to(shelf_count, [])
  index = @shelves[shelf].size * shelf_count + shelf
  places.set(job.slots[0], :stranded, index)
  @shelves[shelf].push(job)
  prove (old self).job_at(index) is none and @job_at(index) == job
  prove every other: Int { other == index or @job_at(other) == (old self).job_at(other) }
}

pub fn Stranded.remove(edit self, edit places: Places, index: Size) -> Job {
  proved require @is_filed(places)
  claim @is_filed(places) and result == (old self).job_at(index) and not @has_slot(result.slots[0])
  claim every slot: Size {
    places.spot(slot) == (old places).spot(slot)
      or ((old self).has_slot(slot) and places.is_in(slot, :stranded))
  }

  claim every other: Job { @has(other) == ((old self).has(other) and other != result) }

  (shelf, at) = (index % shelf_count, index / shelf_count)
  job = @shelves[shelf].swap_remove(at)
  spec last = @shelves[shelf].size * shelf_count + shelf
  prove (old self).job_at(index) == job
    and (old self).job_at(last) is not none
    and @job_at(last) is none
  prove index == last or @job_at(index) == (old self).job_at(last)
  prove every other: Int {
    other == index or other == last or @job_at(other) == (old self).job_at(other)
  }

  if @shelves[shelf].get(at) is some(moved) { places.set(moved.slots[0], :stranded, index) }
  job
}

// Removes and returns the jobs that can be run now that a worker has joined, oldest first. They
// include any pair that now belongs on another shelf, since only one of its roles has been met.
pub fn Stranded.rescue(edit self, edit places: Places, roster: Roster, worker: Size) -> List<Job> {
  proved require @is_filed(places)
  claim @has_given_up(old self, result, places, old places)

  var rescued = List<Job>(), shelves: List<Size> = []
  if @shelves.is_empty() { return rescued }
  shelves.push(general)
  roster.features[worker].each(feature => { _ = shelves.push_unique(feature % general) })
  for shelf in shelves {
    invariant @has_given_up(old self, rescued, places, old places)

    var end = @shelves[shelf].size
    while @shelves[shelf][..end].find_last_where(job => has_role_for(roster.holders, job, worker))
        is some(at) {
      found = @shelves[shelf][at]
      if roster.can_run(found) or shelf_for(roster, found) != shelf {
        rescued.push(@remove(edit places, at * shelf_count + shelf))
      }

      end = at
    }
  }

  rescued.sort_by(job => job.ticket)
  rescued
}

pub spec fn Stranded.has_given_up(
  self,
  before: Stranded,
  jobs: [Job],
  places: Places,
  were: Places,
) -> Bool {
  @is_filed(places)
    and places.has_same_slots(were)
    and are_apart(jobs)
    and (every job in jobs { not @has_slot(job.slots[0]) })
    and (every job: Job { before.has(job) == (@has(job) or jobs.has(job)) })
    and every slot: Size {
      places.spot(slot) == were.spot(slot)
        or (before.has_slot(slot) and places.is_in(slot, :stranded))
    }
}

inline fn has_role_for(holders: Holders, job: Job, worker: Size) -> Bool {
  holders.can_run(worker, job.needs[0]) | holders.can_run(worker, job.needs[1])
}
