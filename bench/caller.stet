// What every benchmark does as the dispatcher's caller.
import dispatcher { Dispatcher, Features, JobId, Task, WorkerId }

// What a job needs. Only a pair has a second role.
pub data Order { first: Features, second: Features? = none }

pub inline fn Order.submit_to(self, edit lab: Dispatcher) -> JobId {
  second = @second else return lab.submit(@first)
  lab.submit_pair(@first, second)
}

// Starts the next woken phone that still has a task.
pub inline fn start_next(edit lab: Dispatcher) -> (WorkerId, Task)? {
  while lab.next_to_wake() is some(phone) {
    if lab.start(phone) is some(task) { return (phone, task) }
  }

  none
}

// Starts the woken phones, until `most` are running.
pub inline fn start_woken(
  edit lab: Dispatcher,
  edit running: List<WorkerId>,
  most: Int = Int.max_value(),
) {
  while running.size < most and start_next(edit lab) is some((phone, _)) { running.push(phone) }
}
