// A dispatcher that threads share. Each job carries an *order*, which is whatever the program needs
// in order to run it. Make a port from the Pool, and provide it around the threads:
//
//     locked port Lab = pool.Pool<Text>
//
//     with Lab = pool.new() { cores.each(…) }
//
// Each worker's thread then calls `serve`, any thread submits jobs, and some thread collects what
// became of them with `next_report`. The methods here do what the Dispatcher's do.

pub module

import tasks
import ./dispatcher {
  Dispatcher, Ending, Features, JobId, Outcome, Reservation, ReservationLimit, Shortage, Status,
  Task, WorkerId,
}
import ./parts/dorm { Dorm, Wakes, doze }
import ./parts/stops { Stay, Stops }

pub port type Pool<Order: Copy + Owned> {
  dispatcher: Dispatcher = Dispatcher.new(),
  orders: List<Order?> = [],  // By job slot.
  reports: Deque<Report<Order>> = Deque(),
  reported: tasks.Notify,
  collectors: List<Stay> = [],  // The tasks that are waiting for a report.
  served: Map<WorkerId, Stay> = Map(),
  stops: Stops,
  dorm: Dorm = Dorm.new(),
}
  // No call lets the lock go while a wake is owed and no thread is on its way to send it.
  claim every pub method {
    if (old @dorm).is_attended() { @dorm.is_attended() }
  }

// The threads that wait for reports share one bed. Each worker has its own, so that a job wakes
// only the threads it needs.
const report_bed = 0

fn bed_of(worker: WorkerId) -> Size { worker.slot + 1 }

fn has_work(bed: Size, lab: Dispatcher, reports: Size) -> Bool {
  if bed == report_bed { reports > 0 } else { lab.has_task_for(bed - 1) }
}

// A job that has ended. Its order comes back, so that a failed job can be submitted again.
pub data Report<Order> { job: JobId, order: Order, outcome: Outcome }

pub data AlreadyServed { worker: WorkerId }

pub AlreadyServed is Shown {
  fn text(self) -> Text { "another task is already serving {@worker}" }
}

pub fn new<Order: Copy + Owned>() -> Pool<Order> uses tasks {
  claim result.dorm.is_attended()

  Pool { reported: tasks.Notify.new(), stops: Stops.new() }
}

pub fn Pool.set_reservation_limit(edit self, limit: ReservationLimit) uses tasks {
  @dispatcher.set_reservation_limit(limit)
  @announce(none)
}

// The worker may be assigned a job at once, so see that some thread calls `serve` for it.
pub fn Pool.add_worker(edit self, take has: Features) -> WorkerId uses tasks {
  worker = @dispatcher.add_worker(has)
  @announce(none)
  worker
}

// Any thread may call this, and the worker's own goes on serving. It's refused if that thread has
// been stopped, since the worker has then failed.
pub fn Pool.set_features(edit self, worker: WorkerId, take has: Features) -> Bool uses tasks {
  @notice_stops()
  is_accepted = @dispatcher.set_features(worker, has)
  @announce(none)
  is_accepted
}

pub fn Pool.withdraw(edit self, worker: WorkerId) uses tasks {
  if not @dispatcher.has_worker(worker) { return }
  @dispatcher.withdraw(worker)
  @dorm.evict(bed_of(worker))
  @announce(none)
}

// Any thread may call this, such as a watchdog that has found a device dead. It doesn't interrupt
// the worker's own thread, whose `serve` returns when its task does.
pub fn Pool.report_failure(edit self, worker: WorkerId) uses tasks {
  if not @dispatcher.has_worker(worker) { return }
  ending = @dispatcher.report_failure(worker)
  @dorm.evict(bed_of(worker))
  @announce(ending)
}

pub fn Pool.submit(edit self, take needs: Features, take order: Order) -> JobId uses tasks {
  @keep_order(@dispatcher.submit(needs), order)
}

pub fn Pool.submit_pair(
  edit self,
  take first: Features,
  take second: Features,
  take order: Order,
) -> JobId uses tasks {
  @keep_order(@dispatcher.submit_pair(first, second), order)
}

fn Pool.keep_order(edit self, job: JobId, take order: Order) -> JobId uses tasks {
  while @orders.size <= job.slot { @orders.push(none) }
  @orders[job.slot] = order
  @announce(none)
  job
}

// Removes a job and returns its order, unless it has started or ended. The job gets no report.
pub fn Pool.cancel(edit self, job: JobId) -> Order? uses tasks {
  if not @dispatcher.cancel(job) { return none }
  @announce(none)
  @orders[job.slot].take()
}

pub fn Pool.status(edit self, job: JobId) -> Status uses tasks {
  @notice_stops()
  @dispatcher.status(job)
}

pub fn Pool.lacks(edit self, job: JobId) -> List<Shortage> uses tasks {
  @notice_stops()
  @dispatcher.lacks(job)
}

pub fn Pool.reservation_of(edit self, job: JobId) -> Reservation? uses tasks {
  @notice_stops()
  @dispatcher.reservation_of(job)
}

pub fn Pool.reserved_for(edit self, worker: WorkerId) -> JobId? uses tasks {
  @notice_stops()
  @dispatcher.reserved_for(worker)
}

// Calls `run` with each task that a worker gets, and returns once the worker is gone.
//
// If `run` fails or panics, the worker is taken to be broken: it's removed, its job is reported as
// failed, and this call fails. So a test that merely doesn't pass shouldn't make `run` fail.
//
// A cancel removes the worker too, and so does a panic or a limit that stops the caller. A job that
// either interrupts may be half done, so that's failed.
pub fn serve<Order: Copy + Owned, E: Copy>(
  pool: port Pool<Order>,
  worker: WorkerId,
  run: concurrent fn(Task, Order) fails E,
) fails E | tasks.StopReport | AlreadyServed uses tasks {
  bell = pool.attach(worker)
  var next: Turn<Order>? = none
  loop {
    if next is none {
      next = wait_for(bell, is_dozing => pool.next_turn(worker, bell.waker, is_dozing))
    }

    some(:run(task, order)) = next.take() else break
    tasks.isolated(() => run(task, order)) catch failure {
      pool.detach(worker)
      fail failure
    }

    if tasks.is_canceled() { break }
    next = pass_on(pool.finish(worker, bell.waker))
    if next is none { _ = bell.wait(doze) }
  }

  pool.detach(worker)
}

// Waits for a job to end, or returns none at a cancel or a deadline. Each job that has started gets
// exactly one report, which the pool keeps until it's collected.
pub fn next_report<Order: Copy + Owned>(pool: port Pool<Order>) -> Report<Order>? uses tasks {
  if tasks.may_wait() and take pool.take_report() is some(ready) { return ready }
  report = wait_for(pool.start_awaiting_report(), is_dozing => pool.await_report(is_dozing))
  if report is none { pool.stop_awaiting_report() }
  report
}

// What a waiting task listens for: its own wakes, and the alarm that another task has been stopped.
internal data Bell { waker: tasks.Notify, alarm: tasks.Notify }

fn Bell.wait(self, timeout: Duration) -> tasks.WaitEnd uses tasks {
  tasks.cancel_on_wake(@alarm, () => @waker.wait(timeout))
}

// What a thread found when it looked, if anything, and the wakes that it has to send.
internal data Found<T> { item: T?, wakes: Wakes }

fn pass_on<T: Owned>(take found: Found<T>) -> T? uses tasks {
  found.wakes.send()
  take found.item
}

// Calls `look` until it finds something, or returns none at a cancel or a deadline. `look` is told
// whether the next wait will be just a doze.
fn wait_for<T: Owned>(bell: Bell, look: fn(Bool) -> Found<T>) -> T? uses tasks {
  var is_dozing = true
  while tasks.may_wait() {
    if take pass_on(look(is_dozing)) is some(item) { return item }
    is_dozing = bell.wait(if is_dozing { doze } else { forever }) is :woke
  }

  none
}

internal type Turn<Order> = run(Task, Order) | leave

internal fn Pool.attach(edit self, worker: WorkerId) -> Bell fails AlreadyServed uses tasks {
  @notice_stops()
  if @served.has(worker) { fail AlreadyServed { worker } }
  @served[worker] = @stops.begin_stay()
  Bell { waker: tasks.Notify.new(), alarm: @stops.alarm }
}

// A worker that has no thread can't do what it's given, so it counts as failed if it's still here.
internal fn Pool.detach(edit self, worker: WorkerId) uses tasks {
  if @served.swap_remove(worker) is some(stay) { stay.end() }
  @report_failure(worker)
  @notice_stops()
}

// Does for each task that has been stopped what it would have done as it left. The alarm may wake
// just one task, so whatever a task calls after a wait has to call this.
fn Pool.notice_stops(edit self) uses tasks {
  claim if (old @dorm).is_attended() { @dorm.is_attended() }

  if not @stops.take_news() { return }
  for worker in @served.keys() {
    if not @served[worker].was_stopped() { continue }
    _ = @served.swap_remove(worker)
    @report_failure(worker)
  }

  while @collectors.find_where(stay => stay.was_stopped()) is some(index) {
    @dorm.arrive_from_shared(report_bed)
    @drop_collector(index)
  }

  @announce(none)
}

internal fn Pool.next_turn(
  edit self,
  worker: WorkerId,
  waker: tasks.Notify,
  is_dozing: Bool,
) -> Found<Turn<Order>> uses tasks {
  @notice_stops()
  item = @start(worker, waker, is_dozing)
  Found { item, wakes: @take_wakes() }
}

// Also starts the worker's next task, which saves taking the lock again.
internal fn Pool.finish(edit self, worker: WorkerId, waker: tasks.Notify) -> Found<Turn<Order>>
    uses tasks {
  // It's gone if another thread has reported it as failed.
  if @dispatcher.has_worker(worker) {
    @record(@dispatcher.finish(worker) catch _ {
      panic("a worker's one thread was running a task")
    })
  }

  @next_turn(worker, waker, true)
}

fn Pool.start(edit self, worker: WorkerId, waker: tasks.Notify, is_dozing: Bool) -> Turn<Order>? {
  if not @dispatcher.has_worker(worker) { return :leave }
  @dorm.arrive(bed_of(worker))
  started = @dispatcher.start(worker) catch _ { panic("a worker's one thread is between tasks") }
  if started is none { @dorm.lie_down(bed_of(worker), waker, is_dozing) }
  task = try started
  :run(task, @orders[task.job.slot] else panic("an order is kept until its job ends"))
}

internal fn Pool.take_report(edit self) -> Report<Order>? { @reports.pop_front() }

internal fn Pool.start_awaiting_report(edit self) -> Bell uses tasks {
  @collectors.push(@stops.begin_stay())
  Bell { waker: @reported, alarm: @stops.alarm }
}

internal fn Pool.await_report(edit self, is_dozing: Bool) -> Found<Report<Order>> uses tasks {
  @notice_stops()
  @dorm.arrive_from_shared(report_bed)
  if @reports.is_empty() {
    @dorm.lie_down(report_bed, @reported, is_dozing)
  } else {
    @drop_collector(@own_collector())
  }

  Found { item: @reports.pop_front(), wakes: @take_wakes() }
}

internal fn Pool.stop_awaiting_report(edit self) uses tasks {
  @notice_stops()
  @dorm.arrive_from_shared(report_bed)
  @drop_collector(@own_collector())
  @announce(none)
}

fn Pool.own_collector(self) -> Size uses tasks {
  @collectors.find_where(stay => stay.is_callers()) else panic("the caller is awaiting a report")
}

// Nobody would come from an empty bed, so it mustn't be counted on to pass wakes along.
fn Pool.drop_collector(edit self, index: Size) uses tasks {
  @collectors.swap_remove(index).end()
  if @collectors.is_empty() { @dorm.arrive(report_bed) }
}

// Every change that a caller makes has to be followed by this, with the job that it ended, if any.
fn Pool.announce(edit self, ending: Ending?) uses tasks {
  claim @dorm.is_attended()

  @record(ending)
  @dorm.keep_one_coming(bed => has_work(bed, @dispatcher, @reports.size))
}

fn Pool.take_wakes(edit self) -> Wakes {
  @dorm.take_wakes(bed => has_work(bed, @dispatcher, @reports.size))
}

fn Pool.record(edit self, ending: Ending?) uses tasks {
  while @dispatcher.next_to_wake() is some(worker) { @dorm.rouse(bed_of(worker)) }
  Ending { job, outcome } = ending else return
  order = @orders[job.slot].take() else panic("an order is kept until its job ends")
  @reports.push_back(Report { job, order, outcome })
  @dorm.rouse(report_bed)
}
