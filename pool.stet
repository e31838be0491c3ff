// A dispatcher that threads share. Each job carries an *order*, which is whatever the program needs
// in order to run it. Make a port from the Pool, and provide it around the threads:
//
//     locked port Lab = pool.Pool<Text>
//
//     with Lab = pool.new() { cores.each(…) }
//
// Each worker's thread then calls `serve`, any thread submits jobs, and some thread collects what
// became of them with `next_report`. The methods here do what the Dispatcher's do.

pub module

import tasks
import ./dispatcher {
  Dispatcher, Ending, Features, JobId, Outcome, Shortage, Status, Task, WorkerId,
}

pub port type Pool<Order: Copy + Owned> {
  dispatcher: Dispatcher = Dispatcher.new(),
  orders: Map<JobId, Order> = Map(),
  reports: Deque<Report<Order>> = Deque(),
  reported: tasks.Notify,

  // Each worker that's being served has its own, so that a job wakes only the threads it needs.
  wakers: Map<WorkerId, tasks.Notify> = Map(),
}

// A job that has ended. Its order comes back, so that a failed job can be submitted again.
pub data Report<Order> { job: JobId, order: Order, outcome: Outcome }

pub data AlreadyServed { worker: WorkerId }

pub AlreadyServed is Shown {
  fn text(self) -> Text { "another task is already serving {@worker}" }
}

pub fn new<Order: Copy + Owned>() -> Pool<Order> uses tasks {
  Pool { reported: tasks.Notify.new() }
}

// The worker may be assigned a job at once, so see that some thread calls `serve` for it.
pub fn Pool.add_worker(edit self, take has: Features) -> WorkerId uses tasks {
  worker = @dispatcher.add_worker(has)
  @announce(none)
  worker
}

pub fn Pool.withdraw(edit self, worker: WorkerId) uses tasks {
  @dispatcher.withdraw(worker)
  @wake(worker)
  @announce(none)
}

// Any thread may call this, such as a watchdog that has found a device dead. It doesn't interrupt
// the worker's own thread, whose `serve` returns when its task does.
pub fn Pool.report_failure(edit self, worker: WorkerId) uses tasks {
  ending = @dispatcher.report_failure(worker)
  @wake(worker)
  @announce(ending)
}

pub fn Pool.submit(edit self, take needs: Features, take order: Order) -> JobId uses tasks {
  @keep_order(@dispatcher.submit(needs), order)
}

pub fn Pool.submit_pair(
  edit self,
  take first: Features,
  take second: Features,
  take order: Order,
) -> JobId uses tasks {
  @keep_order(@dispatcher.submit_pair(first, second), order)
}

fn Pool.keep_order(edit self, job: JobId, take order: Order) -> JobId uses tasks {
  @orders[job] = order
  @announce(none)
  job
}

// Removes a job and returns its order, unless it has started or ended. The job gets no report.
pub fn Pool.cancel(edit self, job: JobId) -> Order? uses tasks {
  if not @dispatcher.cancel(job) { return none }
  @announce(none)
  @orders.swap_remove(job)
}

pub fn Pool.status(self, job: JobId) -> Status { @dispatcher.status(job) }

pub fn Pool.lacks(self, job: JobId) -> List<Shortage> { @dispatcher.lacks(job) }

// Calls `run` with each task that a worker gets, and returns once the worker is gone.
//
// If `run` fails or panics, the worker is taken to be broken: it's removed, its job is reported as
// failed, and this call fails. So a test that merely doesn't pass shouldn't make `run` fail.
//
// A cancel removes the worker too. A job that it interrupts may be half done, so that's failed.
pub fn serve<Order: Copy + Owned, E: Copy>(
  pool: port Pool<Order>,
  worker: WorkerId,
  run: concurrent fn(Task, Order) fails E,
) fails E | tasks.StopReport | AlreadyServed uses tasks {
  waker = pool.attach(worker)
  while waker.wait_for_item(() => pool.next_turn(worker)) is :ok(:run(task, order)) {
    tasks.isolated(() => run(task, order)) catch failure {
      pool.detach(worker)
      fail failure
    }

    if tasks.is_canceled() { break }
    pool.finish(worker)
  }

  pool.detach(worker)
}

// Waits for a job to end, or returns none at a cancel or a deadline. Each job that has started gets
// exactly one report, which the pool keeps until it's collected.
pub fn next_report<Order: Copy + Owned>(pool: port Pool<Order>) -> Report<Order>? uses tasks {
  next = pool.report_waker().wait_for_item(() => pool.take_report())
  if take next is :ok(report) { report } else { none }
}

internal type Turn<Order> = run(Task, Order) | leave

internal fn Pool.attach(edit self, worker: WorkerId) -> tasks.Notify fails AlreadyServed
    uses tasks {
  if @wakers.has(worker) { fail AlreadyServed { worker } }
  @wakers.get_or_insert(worker, tasks.Notify.new())
}

// A worker that has no thread can't do what it's given, so it counts as failed if it's still here.
internal fn Pool.detach(edit self, worker: WorkerId) uses tasks {
  _ = @wakers.swap_remove(worker)
  @report_failure(worker)
}

internal fn Pool.next_turn(edit self, worker: WorkerId) -> Turn<Order>? {
  if not @dispatcher.has_worker(worker) { return :leave }
  task = try (@dispatcher.start(worker) catch _ { panic("a worker's one thread is between tasks") })
  :run(task, @orders.get(task.job) else panic("an order is kept until its job ends"))
}

internal fn Pool.finish(edit self, worker: WorkerId) uses tasks {
  if not @dispatcher.has_worker(worker) { return }  // Another thread has reported it as failed.
  @announce(@dispatcher.finish(worker) catch _ {
    panic("a worker's one thread was running a task")
  })
}

internal fn Pool.report_waker(self) -> tasks.Notify { @reported }

internal fn Pool.take_report(edit self) -> Report<Order>? { @reports.pop_front() }

// Every change to the dispatcher has to be followed by this, with the job that it ended, if any.
fn Pool.announce(edit self, ending: Ending?) uses tasks {
  while @dispatcher.next_to_wake() is some(worker) { @wake(worker) }
  Ending { job, outcome } = ending else return
  order = @orders.swap_remove(job) else panic("an order is kept until its job ends")
  @reports.push_back(Report { job, order, outcome })
  @reported.wake_all()
}

fn Pool.wake(self, worker: WorkerId) uses tasks {
  if @wakers.get(worker) is some(waker) { waker.wake_all() }
}
