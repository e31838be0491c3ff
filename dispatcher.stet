// Matches jobs to workers that have different features.
//
// A job is *assigned* to idle workers as soon as it fits, but that's only tentative. Until one of
// them starts it, the job may be moved to make room for another, or give way to an older one. After
// every call, the assigned jobs are those that you'd get by going through the unstarted jobs from
// oldest to youngest, and taking each one that can be fitted in with those taken so far.
//
// A Dispatcher is a plain value that never waits or locks.

pub module

import ./features
import ./parts/backlog { Backlog }
import ./parts/matching { Matching }
import ./parts/request { Job, Request, Ticket }

pub type Features = features.Features
pub type Role = request.Role

// An id is never reused, so one that has outlived its worker or job can't be taken for another.
// Nothing ties it to one dispatcher, so use it only with the one that it came from.
pub type WorkerId { slot: Size, number: Int }
pub type JobId { job: Job }

pub WorkerId is Equal
pub JobId is Equal

pub WorkerId is Shown {
  fn text(self) -> Text { "worker {@number}" }
}

pub JobId is Shown {
  fn text(self) -> Text { "job {@job.ticket}" }
}

// A job's workers. Only a paired job has a second.
pub data Crew { first: WorkerId, second: WorkerId? = none }

pub type Status = waiting | assigned(Crew) | running(Crew) | ended

// What a worker is to do. In a paired job, `partner` is the worker that has the other role.
pub data Task { job: JobId, role: Role, partner: WorkerId? }

pub type WorkerError = gone | already_running | not_running

pub WorkerError is Shown {
  fn text(self) -> Text {
    match self {
      :gone => "the worker has withdrawn or failed"
      :already_running => "the worker is already running a job"
      :not_running => "the worker isn't running a job"
    }
  }
}

pub type Dispatcher {
  workers: List<WorkerRecord> = [],
  last_worker_number: Int = 0,
  jobs: List<JobRecord?> = [],
  vacant_jobs: List<Size> = [],
  last_ticket: Ticket = 0,
  matching: Matching = Matching.new(),
  backlog: Backlog = Backlog.new(),
}

type WorkerRecord { number: Int, state: WorkerState }

// A worker is `called` once its partner has started their job, until it calls `start` itself.
type WorkerState = idle | called(Task) | running(Task)

type JobRecord { ticket: Ticket, request: Request, run: Run? = none }
type Run { crew: Crew, parts_left: Int }

pub fn Dispatcher.new() -> Dispatcher { Dispatcher {} }

// Adds an idle worker.
pub fn Dispatcher.add_worker(edit self, take has: Features) -> WorkerId {
  @last_worker_number += 1
  slot = @workers.size
  @workers.push(WorkerRecord { number: @last_worker_number, state: :idle })
  @matching.enroll(slot, has)
  @set_idle(slot)
  @worker_in(slot)
}

// Adds a job for one worker. It's accepted even if no worker could run it, since one may join.
pub fn Dispatcher.submit(edit self, take needs: Features) -> JobId {
  @admit(Request { first: needs })
}

// Adds a job for two workers at once.
pub fn Dispatcher.submit_pair(edit self, take first: Features, take second: Features) -> JobId {
  @admit(Request { first, second })
}

fn Dispatcher.admit(edit self, take request: Request) -> JobId {
  @last_ticket += 1
  job = Job { slot: @vacant_jobs.pop() else @jobs.size, ticket: @last_ticket }

  // The youngest job can't bump another, so it has no chance unless some worker is free.
  if not (@matching.has_free_worker() and @matching.place(job, request)) {
    @backlog.add(job, request)
  }

  if job.slot == @jobs.size { @jobs.push(none) }
  @jobs[job.slot] = JobRecord { ticket: job.ticket, request }
  JobId { job }
}

// Starts the job that's assigned to a worker, or returns none if there isn't one. From then on the
// job is never moved. The first of a pair to call this starts the job for both of them, and the
// other gets its task when it calls.
pub fn Dispatcher.start(edit self, worker: WorkerId) -> Task? fails WorkerError {
  if not @has_worker(worker) { fail :gone }
  if @workers[worker.slot].state is :idle { @call_crew((try @matching.part_on(worker.slot)).job) }
  :called(task) = @workers[worker.slot].state else fail :already_running
  @workers[worker.slot].state = :running(task)
  task
}

fn Dispatcher.call_crew(edit self, job: Job) {
  crew = @crew_in(@matching.take_crew(job)) else panic("a job with a part on a worker has a crew")
  @record_of(job).run = Run { crew, parts_left: if crew.second is none { 1 } else { 2 } }
  id = JobId { job }
  @workers[crew.first.slot].state = :called(Task { job: id, role: :first, partner: crew.second })
  if crew.second is some(second) {
    @workers[second.slot].state = :called(Task { job: id, role: :second, partner: crew.first })
  }
}

// Records that a worker has done its task and is idle again. Returns the job if that ends it, which
// for a paired job is when its other worker is done too.
pub fn Dispatcher.finish(edit self, worker: WorkerId) -> JobId? fails WorkerError {
  if not @has_worker(worker) { fail :gone }
  :running(task) = @workers[worker.slot].state else fail :not_running
  @set_idle(worker.slot)
  @end_part(task.job)
}

fn Dispatcher.end_part(edit self, id: JobId) -> JobId? {
  edit run = @record_of(id.job).run else panic("a worker's task is part of a running job")
  run.parts_left -= 1
  if run.parts_left > 0 { return none }
  @forget(id.job)
  id
}

fn Dispatcher.forget(edit self, job: Job) {
  @jobs[job.slot] = none
  @vacant_jobs.push(job.slot)
}

fn Dispatcher.set_idle(edit self, slot: Size) {
  @workers[slot].state = :idle
  @matching.set_free(slot)
  @settle(slot)
}

// Goes through the waiting jobs from the oldest, and assigns each one that now fits.
//
// Pass `newly_free` if that worker becoming free is all that has changed. Then only a job that can
// reach it may fit. And one more worker makes room for at most one more job, so the first to fit is
// also the last, unless it bumps another.
fn Dispatcher.settle(edit self, newly_free: Size?) {
  var only_change = newly_free, after: Ticket = 0
  while not @backlog.is_empty() {
    after = (@place_oldest(after, only_change) else break).ticket
    while @matching.next_bumped() is some(bumped) {
      @backlog.add(bumped, record_in(@jobs, bumped).request)
      only_change = none
    }

    if only_change is not none { break }
  }
}

// Assigns and returns the oldest waiting job that fits, of those that are younger than `after`.
fn Dispatcher.place_oldest(edit self, after: Ticket, newly_free: Size?) -> Job? {
  openings = @matching.openings(newly_free)
  var tried = after, single = @backlog.find_single(after, needs => openings.may_fit(needs))
  loop {
    pair = if openings.has_two_workers {
      before = single?.ticket else Int.max_value()
      @backlog.find_pair(tried, before, (first, second) => openings.may_fit_pair(first, second))
    } else {
      none
    }

    job = try (pair else single)
    request = record_in(@jobs, job).request
    if @matching.place(job, request) {
      @backlog.remove(job, request)
      return job
    }

    tried = job.ticket
    if pair is none {
      single = @backlog.find_single(tried, needs => openings.may_fit(needs))
    }
  }
}

pub fn Dispatcher.status(self, id: JobId) -> Status {
  if not @has_job(id) { return :ended }
  if @record_of(id.job).run is some(run) { return :running(run.crew) }
  if @crew_in(@matching.crew_of(id.job)) is some(crew) { :assigned(crew) } else { :waiting }
}

// Returns false once a worker is gone.
pub fn Dispatcher.has_worker(self, worker: WorkerId) -> Bool {
  @workers.get(worker.slot)?.number == worker.number
}

fn Dispatcher.has_job(self, id: JobId) -> Bool {
  @jobs.get(id.job.slot) is some(some(record)) and record.ticket == id.job.ticket
}

fn Dispatcher.record_of(self, job: Job) -> edit JobRecord { record_in(edit @jobs, job) }

fn record_in(jobs: [JobRecord?], job: Job) -> edit JobRecord {
  jobs[job.slot] else panic("the job hasn't ended")
}

fn Dispatcher.worker_in(self, slot: Size) -> WorkerId {
  WorkerId { slot, number: @workers[slot].number }
}

fn Dispatcher.crew_in(self, slots: [Size?; 2]) -> Crew? {
  Crew { first: @worker_in(try slots[0]), second: slots[1].map(slot => @worker_in(slot)) }
}
