// Matches jobs to workers that have different features.
//
// A job is *assigned* to idle workers as soon as it fits, but that's only tentative. Until one of
// them starts it, the job may be moved to make room for another, or give way to an older one. After
// every call, the assigned jobs are those that you'd get by going through the unstarted jobs from
// oldest to youngest, and taking each one that can be fitted in with those taken so far.
//
// A pair is *possible* if two different workers that haven't withdrawn or failed could take its
// roles. With a reservation limit of N, the N oldest possible pairs that wait are *entitled*. In
// its turn, such a pair *reserves* one idle worker, for the first of its roles that can be fitted
// in. That's as tentative as an assignment, but gives the worker nothing to start.
//
// A Dispatcher is a plain value that never waits or locks. To share one among threads, use Pool.

pub module

part core, terms, proofs/core

import ./features
import ./parts/backlog { Backlog }
import ./parts/holders { Needs }
import ./parts/jobs { Area, Job, Part, Ticket, older_of }
import ./parts/matching { Matching }
import ./parts/search
import ./parts/shortage

pub type Features = features.Features
pub type Role = jobs.Role
pub type Lack = shortage.Lack
pub type Shortage = shortage.Shortage

// An id is never reused, so one that has outlived its worker or job can't be taken for another.
// Nothing ties it to one dispatcher, so use it only with the one that it came from.
pub type WorkerId { internal slot: Size, number: Int }
pub type JobId { internal slot: Size, ticket: Ticket }

pub WorkerId is Equal
pub JobId is Equal

pub WorkerId is Shown {
  fn text(self) -> Text { "worker {@number}" }
}

pub JobId is Shown {
  fn text(self) -> Text { "job {@ticket}" }
}

// A job's workers. Only a paired job has a second.
pub data Crew { first: WorkerId, second: WorkerId? = none }

// A paired job is `failing` if one of its workers has failed and the other hasn't finished yet.
pub type Status = waiting | assigned(Crew) | running(Crew) | failing(Crew) | ended

// How many waiting pairs may each reserve a worker.
pub type ReservationLimit = backlog.ReservationLimit

// An idle worker that's being kept for one role of a waiting pair.
pub data Reservation { worker: WorkerId, role: Role }

// A job has `failed` if one of its workers failed after it started, and before finishing its task.
pub type Outcome = finished | failed

pub data Ending { job: JobId, outcome: Outcome }

// What a worker is to do. In a paired job, `partner` is the worker that has the other role.
pub data Task { job: JobId, role: Role, partner: WorkerId? }

pub type WorkerError = gone | already_running | not_running

pub WorkerError is Shown {
  fn text(self) -> Text {
    match self {
      :gone => "the worker has withdrawn or failed"
      :already_running => "the worker is already running a job"
      :not_running => "the worker isn't running a job"
    }
  }
}

// The words that the claims use are defined in terms.stet.
pub type Dispatcher { core: Core }
  claim @core.is_sound() and @core.keeps_limit()
  claim every pub method except [set_reservation_limit] {
    @core.reservation_limit == (old @core).reservation_limit
  }
  // Nothing changes a job's needs or the workers that it started on, and only `set_features`
  // changes a worker's features.
  claim every pub method { @core.history.has_jobs_of(old @core.history) }
  claim every pub method except [set_features] { @core.history.follows(old @core.history) }
  // As a job starts, it has a different worker for each role, with every feature that it asked for.
  claim every pub method { @core.history.are_new_crews_fit(old @core.history) }
  // A running job stays on its workers, and they're given nothing else.
  claim every pub method except [finish, report_failure] {
    every worker: WorkerId { @core.keeps_job_on(old @core, worker) }
  }
  // A worker only becomes busy with a job that hadn't started, and hadn't been canceled.
  claim every pub method {
    every worker: WorkerId {
      if @core.job_on(worker) is some(job) {
        (old @core).job_on(worker) == job
          or ((old @core).is_unstarted(job) and (old @core.history).crew_of(job) is none)
      }
    }
  }
  // A job isn't lost before it starts.
  claim every pub method except [start, cancel] {
    every job: JobId {
      if (old @core).is_unstarted(job) { @core.is_unstarted(job) }
    }
  }
  // A job that has been canceled or has started never waits again. `cancel` says so for itself.
  claim every pub method except [cancel] {
    every job: JobId {
      if @core.is_unstarted(job) {
        (old @core).is_unstarted(job) or not (old @core.history).has_job(job)
      }
    }
  }

// No more workers are reserved than the limit.
pub proof fn reservations_are_limited(lab: Dispatcher, workers: [WorkerId]) {
  require workers.all_distinct(worker => worker)
  require every worker in workers { lab.core.reserver_of(worker) is not none }
  claim workers.size <= lab.core.reservation_limit

  count_reserved(lab.core, workers)
}

pub fn Dispatcher.new() -> Dispatcher {
  claim result.core.reservation_limit == 0

  Dispatcher { core: Core {} }
}

// Lets this many of the oldest possible pairs each reserve a worker while they wait. It starts at
// 0, and a change takes effect at once. Younger jobs may have to wait while such a worker is idle.
pub fn Dispatcher.set_reservation_limit(edit self, limit: ReservationLimit) {
  claim @core.reservation_limit == limit

  @core.set_reservation_limit(limit)
}

// Adds an idle worker.
pub fn Dispatcher.add_worker(edit self, take has: Features) -> WorkerId {
  claim @has_worker(result)
    and @core.history.features.get(result) == has
    and not (old @core.history.features).has(result)

  @core.add_worker(has)
}

// Replaces a worker's features and returns true, unless it has withdrawn or failed. The new set
// counts at once, even if the worker is busy. A job that has started stays on it, even without a
// feature that it needs. One that was assigned to it or had reserved it keeps its turn.
pub fn Dispatcher.set_features(edit self, worker: WorkerId, take has: Features) -> Bool {
  claim result == ((old self).has_worker(worker) and (old @core).is_in_service(worker))

  // No other worker's features change. If it's refused, or the set is the same, nothing does.
  claim if result and (old @core.history.features).get(worker) != has {
    identical(@core.history, (old @core.history).with_worker(worker, has))
  } else {
    identical(self, old self)
  }

  // Every worker keeps its id, and every job its ticket, which is its turn.
  claim every each: WorkerId {
    @has_worker(each) == (old self).has_worker(each)
      and @core.is_in_service(each) == (old @core).is_in_service(each)
  }

  claim every job: JobId { @core.is_unstarted(job) == (old @core).is_unstarted(job) }

  @core.set_features(worker, has)
}

// Takes a worker out of service. An idle one is gone at once, and any job that was assigned to it
// or had reserved it keeps its turn. One whose job has started stays until it has done its task,
// and gets no other.
pub fn Dispatcher.withdraw(edit self, worker: WorkerId) { @core.withdraw(worker) }

// Removes a worker at once. If its job had started then that job fails, and isn't run again. The
// ending is returned here, unless the worker's partner is running, and then `finish` returns it.
pub fn Dispatcher.report_failure(edit self, worker: WorkerId) -> Ending? {
  spec job = (old @core).job_on(worker)
  claim not @has_worker(worker) and @core.has_reported(job, result)

  // The only other worker that can be taken off its job is a partner that hasn't begun.
  claim every other: WorkerId {
    other == worker
      or @core.keeps_job_on(old @core, other)
      or ((old @core).job_on(other) == job and not (old @core).has_begun(other))
  }

  @core.report_failure(worker)
}

// Adds a job for one worker. It's accepted even if no worker could run it, since one may join.
pub fn Dispatcher.submit(edit self, take needs: Features) -> JobId {
  claim @core.is_unstarted(result) and not (old @core.history).has_job(result)
  claim identical(@core.history, (old @core.history).with_job(result, needs, none))

  // It only has to wait if no rearrangement of the assignments and reservations would fit it in.
  claim if @core.is_waiting(result) { @core.has_no_room_for(result) }

  @core.submit(needs, none)
}

// Adds a job for two workers at once.
pub fn Dispatcher.submit_pair(edit self, take first: Features, take second: Features) -> JobId {
  claim @core.is_unstarted(result) and not (old @core.history).has_job(result)
  claim identical(@core.history, (old @core.history).with_job(result, first, second))

  job = @core.submit(first, second)
  @core.update_reservations()
  job
}

// Removes a job and returns true, unless it has already started or ended.
pub fn Dispatcher.cancel(edit self, id: JobId) -> Bool {
  // However old the id is, no other job is removed.
  claim if @core.history.has_job(id) {
    result == (old @core).is_unstarted(id) and every job: JobId {
      @core.is_unstarted(job) == ((old @core).is_unstarted(job) and job != id)
    }
  }

  @core.cancel(id)
}

// Returns a worker that has been given something to start, or none once all have been returned.
// After any change, have each of these call `start`, and no worker will need to poll. A worker may
// still find nothing by the time it calls, and then it's returned again when it next has a job.
pub fn Dispatcher.next_to_wake(edit self) -> WorkerId? {
  claim if result is some(worker) { @core.reserver_of(worker) is none }

  @core.next_to_wake()
}

internal inline fn Dispatcher.has_task_for(self, slot: Size) -> Bool { @core.has_task_for(slot) }

// Starts the job that's assigned to a worker, or returns none if there isn't one. From then on the
// job is never moved. The first of a pair to call this starts the job for both of them, and the
// other gets its task when it calls.
pub fn Dispatcher.start(edit self, worker: WorkerId) -> Task? fails WorkerError {
  // A worker gets the job that it has been given, and only gets it once.
  claim fails == (not (old self).has_worker(worker) or (old @core).has_begun(worker))
  claim if succeeds {
    result?.job == ((old @core).job_on(worker) else (old @core).job_for(worker))
  }

  claim if fails or result is none { identical(self, old self) }

  // A reservation alone never starts anything.
  claim if (old @core).reserver_of(worker) is not none { succeeds and result is none }

  // The job has a different worker for each role, with every feature that was asked for. If this
  // worker's partner started it, then that held of these same workers at the time.
  claim if succeeds and result is some(task) {
    @core.history.crew_of(task.job) == task.crew(worker)
      and (@core.history.is_fit(task.job.ticket, task.crew(worker))
        or (old @core).job_on(worker) == task.job)
  }

  // It starts on all of its workers at once, and no other job starts or is lost.
  claim if succeeds and result is some(task) {
    @core.has_begun(worker)
      and (every each: WorkerId {
        if (old @core).job_for(each) == task.job { @core.job_on(each) == task.job }
      })
      and every job: JobId {
        @core.is_unstarted(job) == ((old @core).is_unstarted(job) and job != task.job)
      }
  }

  @core.start(worker)
}

// Records that a worker has done its task. Returns the job's ending, unless the job is paired and
// its other worker isn't done yet.
pub fn Dispatcher.finish(edit self, worker: WorkerId) -> Ending? fails WorkerError {
  claim succeeds == (old @core).has_begun(worker)
  claim if succeeds {
    @core.job_on(worker) is none and @core.has_reported((old @core).job_on(worker), result)
  } else {
    identical(self, old self)
  }

  claim every other: WorkerId { other == worker or @core.keeps_job_on(old @core, other) }

  @core.finish(worker)
}

pub fn Dispatcher.status(self, id: JobId) -> Status {
  claim if @core.history.has_job(id) { @core.is_true(id, result) }

  @core.status(id)
}

// Says what a waiting job lacks, with an entry for each role that's short of something. The list
// is empty only if the job isn't waiting.
pub fn Dispatcher.lacks(self, id: JobId) -> List<Shortage> {
  claim if @core.history.has_job(id) { result.is_empty() != @core.is_waiting(id) }
  claim every entry in result { @core.is_short(id, entry) }

  @core.lacks(id)
}

// Returns the worker that a waiting pair has reserved, if any.
pub fn Dispatcher.reservation_of(self, id: JobId) -> Reservation? {
  claim if @core.history.has_job(id) { @core.has_reserved(id, result) }

  @core.reservation_of(id)
}

// Returns the waiting pair that has reserved a worker, if any.
pub fn Dispatcher.reserved_for(self, worker: WorkerId) -> JobId? {
  claim result == @core.reserver_of(worker)
  claim if result is some(job) { @core.is_waiting(job) and @core.is_possible(job.ticket) }

  @core.reserved_for(worker)
}

// Returns false once a worker is gone.
pub fn Dispatcher.has_worker(self, worker: WorkerId) -> Bool { @core.has_worker(worker) }
