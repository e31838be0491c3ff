// Tests the pairs of a block for two workers that they could have at once.
//
// A *crowd* is some idle workers that have room for only one more part between them, because every
// path out of it goes through one worker, its *gate*. Until a pair has been found to be crowded
// out, each worker is a crowd by itself. Crowds last for one pass over the pairs.

import ./block { mates_of }

// By worker. A crowd is named by the last of a chain of gates, and only that one's lanes are used.
type Member { gate: Size, lanes: u64 = 0 }

pub type Crowds { members: List<Member> = [], gated: List<Size> = [] }

pub fn Crowds.new() -> Crowds { Crowds {} }

// Call this when a worker joins.
pub fn Crowds.welcome(edit self, worker: Size) {
  if worker == @members.size { @members.push(Member { gate: worker }) }
}

pub fn Crowds.break_up(edit self) {
  while @gated.pop() is some(worker) { @members[worker].gate = worker }
}

inline fn Crowds.crowd_of(self, worker: Size) -> Size {
  var last = worker
  while @members[last].gate != last { last = @members[last].gate }
  last
}

// Says whether a worker has been added to a crowd other than a gate's.
pub fn Crowds.is_in_another(self, worker: Size, gate: Size) -> Bool {
  @members[worker].gate != worker and @crowd_of(worker) != @crowd_of(gate)
}

// Records that any room that a worker has is by way of a gate.
pub fn Crowds.add(edit self, worker: Size, gate: Size) {
  if @members[worker].gate == worker { @gated.push(worker) }
  @members[worker].gate = @crowd_of(gate)
}

pub inline fn Crowds.are_one(self, workers: [Size]) -> Bool {
  workers.all(worker => @crowd_of(worker) == @crowd_of(workers[0]))
}

// Records the lanes of a block that a worker could do. Follow this with `take_staffed`.
pub inline fn Crowds.add_lanes(edit self, worker: Size, lanes: u64) {
  @members[@crowd_of(worker)].lanes |= lanes
}

// Returns a lane of each pair whose roles suit two different crowds, and forgets the workers'
// lanes.
pub inline fn Crowds.take_staffed(edit self, workers: [Size]) -> u64 {
  var suited: u64 = 0, staffed: u64 = 0
  for worker in workers {
    lanes = replace(edit @members[@crowd_of(worker)].lanes, 0)
    staffed |= suited & mates_of(lanes)
    suited |= lanes
  }

  staffed
}
