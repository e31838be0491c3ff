// Matches jobs to workers that have different features.
//
// A job is *assigned* to idle workers as soon as it fits, but that's only tentative. Until one of
// them starts it, the job may be moved to make room for another, or give way to an older one. After
// every call, the assigned jobs are those that you'd get by going through the unstarted jobs from
// oldest to youngest, and taking each one that can be fitted in with those taken so far.
//
// A Dispatcher is a plain value that never waits or locks. To share one among threads, use Pool.

pub module

import ./features
import ./parts/backlog { Backlog }
import ./parts/matching { Matching }
import ./parts/request { Job, Request, Ticket }
import ./parts/shortage

pub type Features = features.Features
pub type Role = request.Role
pub type Lack = shortage.Lack
pub type Shortage = shortage.Shortage

// An id is never reused, so one that has outlived its worker or job can't be taken for another.
// Nothing ties it to one dispatcher, so use it only with the one that it came from.
pub type WorkerId { slot: Size, number: Int }
pub type JobId { job: Job }

pub WorkerId is Equal
pub JobId is Equal

pub WorkerId is Shown {
  fn text(self) -> Text { "worker {@number}" }
}

pub JobId is Shown {
  fn text(self) -> Text { "job {@job.ticket}" }
}

// A job's workers. Only a paired job has a second.
pub data Crew { first: WorkerId, second: WorkerId? = none }

// A paired job is `failing` if one of its workers has failed and the other hasn't finished yet.
pub type Status = waiting | assigned(Crew) | running(Crew) | failing(Crew) | ended

// A job has `failed` if one of its workers failed after it started, and before finishing its task.
pub type Outcome = finished | failed

pub data Ending { job: JobId, outcome: Outcome }

// What a worker is to do. In a paired job, `partner` is the worker that has the other role.
pub data Task { job: JobId, role: Role, partner: WorkerId? }

pub type WorkerError = gone | already_running | not_running

pub WorkerError is Shown {
  fn text(self) -> Text {
    match self {
      :gone => "the worker has withdrawn or failed"
      :already_running => "the worker is already running a job"
      :not_running => "the worker isn't running a job"
    }
  }
}

pub type Dispatcher {
  workers: List<WorkerRecord?> = [],
  vacant_workers: List<Size> = [],
  last_worker_number: Int = 0,
  jobs: List<JobRecord?> = [],
  vacant_jobs: List<Size> = [],
  last_ticket: Ticket = 0,
  matching: Matching = Matching.new(),
  backlog: Backlog = Backlog.new(),
}

type WorkerRecord { number: Int, state: WorkerState = :idle, has_withdrawn: Bool = false }

// A worker is `called` once its partner has started their job, until it calls `start` itself.
type WorkerState = idle | called(Task) | running(Task)

type JobRecord { ticket: Ticket, request: Request, run: Run? = none }
type Run { crew: Crew, parts_left: Int, outcome: Outcome = :finished }

pub fn Dispatcher.new() -> Dispatcher { Dispatcher {} }

// Adds an idle worker.
pub fn Dispatcher.add_worker(edit self, take has: Features) -> WorkerId {
  @last_worker_number += 1
  slot = @vacant_workers.pop() else @workers.size
  if slot == @workers.size { @workers.push(none) }
  @workers[slot] = WorkerRecord { number: @last_worker_number }
  @matching.enroll(slot, has)
  @relieve(slot)
  @id_of(slot)
}

// Takes a worker out of service. An idle one is gone at once, and any job that was assigned to it
// keeps its turn. One whose job has started stays until it has done its task, and gets no other.
pub fn Dispatcher.withdraw(edit self, worker: WorkerId) {
  if not @has_worker(worker) or @worker_in(worker.slot).has_withdrawn { return }
  @worker_in(worker.slot).has_withdrawn = true
  unassigned = @matching.retire(worker.slot)
  if @worker_in(worker.slot).state is :idle { @relieve(worker.slot) }
  if unassigned is some(job) {
    @backlog.add(job, record_in(@jobs, job).request)
    @settle(none)
  }
}

// Removes a worker at once. If its job had started then that job fails, and isn't run again. The
// ending is returned here, unless the worker's partner is running, and then `finish` returns it.
pub fn Dispatcher.report_failure(edit self, worker: WorkerId) -> Ending? {
  @withdraw(worker)
  if not @has_worker(worker) { return none }
  task = @worker_in(worker.slot).task() else panic("an idle worker is gone once it withdraws")
  @run_of(task.job).outcome = :failed
  ending = @end_task(worker.slot, task.job)

  // A partner that hasn't begun is let off, so that it doesn't run half of the job alone.
  if task.partner is some(partner) and @has_worker(partner) {
    if @worker_in(partner.slot).state is :called(other) and other.job == task.job {
      return @end_task(partner.slot, task.job)
    }
  }

  ending
}

// Adds a job for one worker. It's accepted even if no worker could run it, since one may join.
pub fn Dispatcher.submit(edit self, take needs: Features) -> JobId {
  @admit(Request { first: needs })
}

// Adds a job for two workers at once.
pub fn Dispatcher.submit_pair(edit self, take first: Features, take second: Features) -> JobId {
  @admit(Request { first, second })
}

fn Dispatcher.admit(edit self, take request: Request) -> JobId {
  @last_ticket += 1
  job = Job { slot: @vacant_jobs.pop() else @jobs.size, ticket: @last_ticket }

  // The youngest job can't bump another, so it has no chance unless some worker is free.
  if not (@matching.has_free_worker() and @matching.place(job, request)) {
    @backlog.add(job, request)
  }

  if job.slot == @jobs.size { @jobs.push(none) }
  @jobs[job.slot] = JobRecord { ticket: job.ticket, request }
  JobId { job }
}

// Removes a job and returns true, unless it has already started or ended.
pub fn Dispatcher.cancel(edit self, id: JobId) -> Bool {
  match @status(id) {
    :waiting => @backlog.remove(id.job, record_in(@jobs, id.job).request)
    :assigned(_) => {
      @matching.release(id.job)
      @settle(none)
    }
    :running(_) | :failing(_) | :ended => return false
  }

  @forget(id.job)
  true
}

// Returns a worker that has been given something to start, or none once all have been returned.
// After any change, have each of these call `start`, and no worker will need to poll. A worker may
// still find nothing by the time it calls, and then it's returned again when it next has a job.
pub fn Dispatcher.next_to_wake(edit self) -> WorkerId? {
  while @matching.next_newly_taken() is some(slot) {
    is_called = @workers[slot]?.state is some(:called(_))
    if is_called or @matching.part_on(slot) is not none { return @id_of(slot) }
  }

  none
}

// Starts the job that's assigned to a worker, or returns none if there isn't one. From then on the
// job is never moved. The first of a pair to call this starts the job for both of them, and the
// other gets its task when it calls.
pub fn Dispatcher.start(edit self, worker: WorkerId) -> Task? fails WorkerError {
  if not @has_worker(worker) { fail :gone }
  if @worker_in(worker.slot).state is :idle { @call_crew((try @matching.part_on(worker.slot)).job) }
  :called(task) = @worker_in(worker.slot).state else fail :already_running
  @worker_in(worker.slot).state = :running(task)
  task
}

fn Dispatcher.call_crew(edit self, job: Job) {
  crew = @crew_in(@matching.take_crew(job)) else panic("a job with a part on a worker has a crew")
  @record_of(job).run = Run { crew, parts_left: if crew.second is none { 1 } else { 2 } }
  id = JobId { job }
  @worker_in(crew.first.slot).state = :called(Task { job: id, role: :first, partner: crew.second })
  if crew.second is some(second) {
    @worker_in(second.slot).state = :called(Task { job: id, role: :second, partner: crew.first })
  }
}

// Records that a worker has done its task. Returns the job's ending, unless the job is paired and
// its other worker isn't done yet.
pub fn Dispatcher.finish(edit self, worker: WorkerId) -> Ending? fails WorkerError {
  if not @has_worker(worker) { fail :gone }
  :running(task) = @worker_in(worker.slot).state else fail :not_running
  @end_task(worker.slot, task.job)
}

fn Dispatcher.end_task(edit self, slot: Size, id: JobId) -> Ending? {
  @relieve(slot)
  edit run = @run_of(id)
  run.parts_left -= 1
  if run.parts_left > 0 { return none }
  ending = Ending { job: id, outcome: run.outcome }
  @forget(id.job)
  ending
}

fn Dispatcher.forget(edit self, job: Job) {
  @jobs[job.slot] = none
  @vacant_jobs.push(job.slot)
}

// Offers a worker that has no task to the waiting jobs, or lets it go if it has withdrawn.
fn Dispatcher.relieve(edit self, slot: Size) {
  if @worker_in(slot).has_withdrawn {
    @workers[slot] = none
    @vacant_workers.push(slot)
  } else {
    @worker_in(slot).state = :idle
    @matching.set_free(slot)
    @settle(slot)
  }
}

// Goes through the waiting jobs from the oldest, and assigns each one that now fits.
//
// Pass `newly_free` if that worker becoming free is all that has changed. Then only a job that can
// reach it may fit. And one more worker makes room for at most one more job, so the first to fit is
// also the last, unless it bumps another.
fn Dispatcher.settle(edit self, newly_free: Size?) {
  var only_change = newly_free, after: Ticket = 0
  while not @backlog.is_empty() {
    after = (@place_oldest(after, only_change) else break).ticket
    while @matching.next_bumped() is some(bumped) {
      @backlog.add(bumped, record_in(@jobs, bumped).request)
      only_change = none
    }

    if only_change is not none { break }
  }

  @matching.spare_rare_workers()
}

// Assigns and returns the oldest waiting job that fits, of those that are younger than `after`.
fn Dispatcher.place_oldest(edit self, after: Ticket, newly_free: Size?) -> Job? {
  var openings = @matching.openings(after, newly_free)
  var tried = after, single = @backlog.find_single(after, needs => openings.may_fit(needs))
  loop {
    pair = if openings.has_two_workers {
      before = single?.ticket else Int.max_value()
      @backlog.find_pair(tried, before, (first, second) => openings.may_fit_pair(first, second))
    } else {
      none
    }

    job = try (pair else single)
    request = record_in(@jobs, job).request
    if @matching.place(job, request) {
      @backlog.remove(job, request)
      return job
    }

    // The search has shown some workers to be stuck, which rules out every job that needs them.
    tried = job.ticket
    openings = @matching.openings(tried, newly_free)
    if pair is none {
      single = @backlog.find_single(tried, needs => openings.may_fit(needs))
    }
  }
}

pub fn Dispatcher.status(self, id: JobId) -> Status {
  if not @has_job(id) { return :ended }
  if @record_of(id.job).run is some(run) {
    return if run.outcome is :failed { :failing(run.crew) } else { :running(run.crew) }
  }

  if @crew_in(@matching.crew_of(id.job)) is some(crew) { :assigned(crew) } else { :waiting }
}

// Says what a waiting job lacks, with an entry for each role that's short of something. The list
// is empty only if the job isn't waiting.
pub fn Dispatcher.lacks(self, id: JobId) -> List<Shortage> {
  if @status(id) is not :waiting { return [] }
  shortage.shortages(@matching, @record_of(id.job).request, id.job.ticket)
}

// Returns false once a worker is gone.
pub fn Dispatcher.has_worker(self, worker: WorkerId) -> Bool {
  @workers.get(worker.slot) is some(some(record)) and record.number == worker.number
}

fn Dispatcher.has_job(self, id: JobId) -> Bool {
  @jobs.get(id.job.slot) is some(some(record)) and record.ticket == id.job.ticket
}

fn Dispatcher.record_of(self, job: Job) -> edit JobRecord { record_in(edit @jobs, job) }

fn record_in(jobs: [JobRecord?], job: Job) -> edit JobRecord {
  jobs[job.slot] else panic("the job hasn't ended")
}

fn Dispatcher.run_of(self, id: JobId) -> edit Run {
  @record_of(id.job).run else panic("a worker's task is part of a running job")
}

fn Dispatcher.worker_in(self, slot: Size) -> edit WorkerRecord {
  @workers[slot] else panic("the worker isn't gone")
}

fn WorkerRecord.task(self) -> Task? {
  match @state {
    :idle => none
    :called(task) | :running(task) => task
  }
}

fn Dispatcher.id_of(self, slot: Size) -> WorkerId {
  WorkerId { slot, number: @worker_in(slot).number }
}

fn Dispatcher.crew_in(self, slots: [Size?; 2]) -> Crew? {
  Crew { first: @id_of(try slots[0]), second: slots[1].map(slot => @id_of(slot)) }
}
