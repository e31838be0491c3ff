// The terms that a Dispatcher's claims are stated in. None of this exists at run time.

part of dispatcher

// All that callers have passed in, and the workers that each job started on. `features` has each
// worker's latest set.
spec data History {
  features: SpecMap<WorkerId, Features> = SpecMap<WorkerId, Features>(),
  requests: SpecMap<Ticket, Request> = SpecMap<Ticket, Request>(),
  crews: SpecMap<Ticket, Crew> = SpecMap<Ticket, Crew>(),
}

// `slot` is that of the job's id.
data Request { slot: Size, first: Features, second: Features? }

spec fn History.with_worker(self, worker: WorkerId, has: Features) -> History {
  History { ..self, features: @features.with_entry(worker, has) }
}

spec fn History.with_job(self, job: JobId, first: Features, second: Features?) -> History {
  History {
    ..self,
    requests: @requests.with_entry(job.ticket, Request { slot: job.slot, first, second }),
  }
}

spec fn History.with_crew(self, ticket: Ticket, crew: Crew) -> History {
  History { ..self, crews: @crews.with_entry(ticket, crew) }
}

// Says that nothing in an earlier history has been changed.
spec fn History.follows(self, earlier: History) -> Bool {
  (every worker, has in earlier.features { @features.get(worker) == has }) and @has_jobs_of(earlier)
}

// Says the same, except that workers may have other features.
spec fn History.has_jobs_of(self, earlier: History) -> Bool {
  (every ticket, request in earlier.requests { @requests.get(ticket) == request })
    and every ticket, crew in earlier.crews { @crews.get(ticket) == crew }
}

// Says that each job that has started since an earlier history is on workers that suit it.
spec fn History.are_new_crews_fit(self, earlier: History) -> Bool {
  every ticket, crew in @crews { earlier.crews.has(ticket) or @is_fit(ticket, crew) }
}

// Says that an id came from this dispatcher.
spec fn History.has_job(self, job: JobId) -> Bool { @requests.get(job.ticket)?.slot == job.slot }

spec fn History.crew_of(self, job: JobId) -> Crew? { @crews.get(job.ticket) }

// Says that a crew has a different worker for each role of a job, with every feature of that role.
spec fn History.is_fit(self, ticket: Ticket, crew: Crew) -> Bool {
  request = @requests.get(ticket) else return false
  @can_do(crew.first, request.first)
    and if request.second is some(needs) {
      crew.second is some(worker) and worker != crew.first and @can_do(worker, needs)
    } else {
      crew.second is none
    }
}

spec fn History.can_do(self, worker: WorkerId, needs: Features) -> Bool {
  @features.get(worker) is some(has) and every feature: Size {
    if needs.has(feature) { has.has(feature) }
  }
}

spec fn Task.crew(self, worker: WorkerId) -> Crew {
  if @role is :first {
    Crew { first: worker, second: @partner }
  } else {
    Crew { first: @partner else worker, second: worker }
  }
}

spec fn Core.is_unstarted(self, job: JobId) -> Bool {
  @matching.ledger.parts.get(job.slot) is some(part) and id_of_job(part) == job
}

spec fn Core.is_waiting(self, job: JobId) -> Bool {
  @is_unstarted(job) and not @is_assigned(job.slot)
}

// Says that every part of the unstarted job in a slot has a worker.
spec fn Core.is_assigned(self, slot: Size) -> Bool {
  @matching.ledger.parts.get(slot) is some(part)
    and @matching.is_seated(slot)
    and @matching.is_seated(part.mate)
}

spec fn Core.is_running(self, job: JobId) -> Bool {
  any slot, part in @matching.board.parts { @is_busy(slot) and id_of_job(part) == job }
}

// The started job that a worker is busy with.
spec fn Core.job_on(self, worker: WorkerId) -> JobId? {
  if @has_worker(worker) and @is_busy(worker.slot) {
    id_of_job(@matching.board.parts[worker.slot])
  } else {
    none
  }
}

// The unstarted job that's assigned to a worker.
spec fn Core.job_for(self, worker: WorkerId) -> JobId? {
  if @has_worker(worker)
      and @matching.board.is_taken(worker.slot)
      and @is_assigned(@matching.board.parts[worker.slot].slot) {
    id_of_job(@matching.board.parts[worker.slot])
  } else {
    none
  }
}

// The waiting job that has one of its parts on a worker.
spec fn Core.reserver_of(self, worker: WorkerId) -> JobId? {
  if @has_worker(worker) and @matching.board.is_taken(worker.slot) and @job_for(worker) is none {
    id_of_job(@matching.board.parts[worker.slot])
  } else {
    none
  }
}

// Says that a job has reserved this worker and no other, and that the worker suits the role.
spec fn Core.has_reserved(self, job: JobId, reservation: Reservation?) -> Bool {
  (every worker: WorkerId {
    (@reserver_of(worker) == job) == (reservation?.worker == worker)
  })
    and if reservation is some(held) {
      @history.requests.get(job.ticket) is some(request)
        and request.second is some(second)
        and @history.can_do(held.worker, if held.role is :first { request.first } else { second })
    } else {
      true
    }
}

// Says that a worker has been given its task by `start`.
spec fn Core.has_begun(self, worker: WorkerId) -> Bool {
  @has_worker(worker) and @workers.get(worker.slot)?.state == :running
}

// Says that if a worker was busy with a job then it still is, and has got at least as far.
spec fn Core.keeps_job_on(self, before: Core, worker: WorkerId) -> Bool {
  before.job_on(worker) is none
    or (@job_on(worker) == before.job_on(worker)
      and (@has_begun(worker) or not before.has_begun(worker)))
}

// Says that a job's ending is returned just if it has no workers left.
spec fn Core.has_reported(self, job: JobId?, ending: Ending?) -> Bool {
  ending?.job == if job is some(id) and @is_running(id) { none } else { job }
}

// Says that there's no way to give idle workers to a job as well as to all of the assignments and
// reservations.
spec fn Core.has_no_room_for(self, job: JobId) -> Bool {
  @matching.ledger.parts.get(job.slot) is some(part)
    and search.has_no_room(@matching.board, part.needs)
}

spec fn Core.is_true(self, job: JobId, status: Status) -> Bool {
  match status {
    :waiting => @is_waiting(job)
    :assigned(crew) => @is_unstarted(job)
      and @history.is_fit(job.ticket, crew)
      and every worker in [crew.first, crew.second else crew.first] {
        @job_for(worker) == job and @job_on(worker) is none
      }
    :running(crew) | :failing(crew) => @is_running(job) and @history.crew_of(job) == crew
    :ended => not @is_unstarted(job) and not @is_running(job)
  }
}

// Says that a worker has been added, and hasn't withdrawn or failed.
spec fn Core.is_in_service(self, worker: WorkerId) -> Bool {
  @workers.get(worker.slot) is some(record)
    and record.number == worker.number
    and not record.has_withdrawn
}

// Says that a job is a pair, and that two workers in service could take its roles.
spec fn Core.is_possible(self, ticket: Ticket) -> Bool {
  any first: WorkerId {
    any second: WorkerId {
      @is_in_service(first)
        and @is_in_service(second)
        and @history.is_fit(ticket, Crew { first, second })
    }
  }
}

// This doesn't say that the missing features are the fewest, or tell the last two cases apart.
spec fn Core.is_lacking(self, needs: Features, lack: Lack) -> Bool {
  is_possible = any worker: WorkerId { @is_in_service(worker) and @history.can_do(worker, needs) }
  match lack {
    :any_worker => every worker: WorkerId { not @is_in_service(worker) }
    :features(missing) => not is_possible and any worker: WorkerId {
      @is_in_service(worker)
        and @history.features.get(worker) is some(has)
        and every feature: Size {
          missing.has(feature) == (needs.has(feature) and not has.has(feature))
        }
    }
    :another_worker | :idle_worker => is_possible
  }
}

spec fn Core.is_short(self, job: JobId, entry: Shortage) -> Bool {
  request = @history.requests.get(job.ticket) else return false
  if entry.role is :first { return @is_lacking(request.first, entry.lack) }
  request.second is some(needs) and @is_lacking(needs, entry.lack)
}
