// What the example tests share. The models keep their own helpers, so that one slip can't reach
// both them and the code that they check.

import dispatcher { Crew, Dispatcher, Features, Status, WorkerId }

// These are numbered from 0, so of two that are equally rare, the earlier counts as rarer.
pub type Feature = camera | gps | nfc | thermal | sonar

pub fn of(list: [Feature]) -> Features { Features.of(list.map(feature => Size(Int(feature)))) }

pub const anything = Features.of([])

pub fn on(first: WorkerId, second: WorkerId? = none) -> Status { :assigned(Crew { first, second }) }

pub fn woken(edit lab: Dispatcher) -> List<WorkerId> {
  var workers = List<WorkerId>()
  while lab.next_to_wake() is some(worker) { workers.push(worker) }
  workers
}

// Adds a worker that's running a job. Call this before adding any idle ones.
pub fn add_busy(edit lab: Dispatcher, has: Features) -> WorkerId {
  (worker, job) = (lab.add_worker(has), lab.submit(anything))
  expect woken(edit lab) == [worker] and lab.start(worker)?.job == job
  worker
}
