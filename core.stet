// The workings of a Dispatcher. They're a type of their own so that a call can take several steps,
// between which the Dispatcher's claims needn't hold.

part of dispatcher

type Core {
  workers: List<WorkerRecord> = [],
  vacant_workers: List<Size> = [],
  last_worker_number: Int = 0,
  last_ticket: Ticket = 0,
  reservation_limit: ReservationLimit = 0,
  matching: Matching = Matching.new(),
  backlog: Backlog = Backlog.new(),
  history: ProofOnly<History> = proof_only(History {}),
}

// `partner` and `outcome` are those of the worker's job, once that has started.
type WorkerRecord {
  number: Int,
  partner: WorkerId = WorkerId { slot: 0, number: 0 },  // Only a paired job sets this.
  state: WorkerState = :gone,
  outcome: Outcome = :finished,
  has_withdrawn: Bool = false,
}

// A worker is `called` once its partner has started their job, until it calls `start` itself. It's
// also `gone` for a moment as it joins, ends a task or has its features changed while idle, until
// it's passed to `relieve`.
type WorkerState = idle | called | running | gone

fn Core.add_worker(edit self, take has: Features) -> WorkerId {
  proved require @is_sound()
  claim @is_sound() and @keeps_busy_workers(old self) and @has_worker(result)
  claim identical(@matching.ledger, old @matching.ledger)
  claim not (old @history).features.has(result)
  claim identical(@history, (old @history).with_worker(result, has))
  claim if (old self).keeps_limit() { @keeps_limit() }

  worker = @enroll(has)
  @backlog.welcome(edit @matching, worker.slot)
  @update_reservations()
  @relieve(worker.slot)
  worker
}

fn Core.enroll(edit self, take has: Features) -> WorkerId {
  proved require @is_sound()
  claim @is_sound() and @keeps_busy_workers(old self)
  claim @can_relieve(result.slot)
    and @id_of(result.slot) == result
    and not @workers[result.slot].has_withdrawn
  claim identical(@matching.ledger, old @matching.ledger)
  claim not (old @history).features.has(result)
  claim identical(@history, (old @history).with_worker(result, has))
  claim if (old self).keeps_limit() { @keeps_limit() }

  @last_worker_number += 1
  record = WorkerRecord { number: @last_worker_number }
  slot = @vacant_workers.pop() else @workers.size
  if slot == @workers.size { @workers.push(record) } else { @workers[slot] = record }
  worker = @id_of(slot)
  @history = proof_only(@history.with_worker(worker, has))
  @matching.enroll(slot, has)
  prove @are_workers_sound()
  worker
}

// The jobs are settled as if the worker were busy, and then an idle one is offered to them.
fn Core.set_features(edit self, worker: WorkerId, take has: Features) -> Bool {
  proved require @is_sound()
  claim @is_sound() and @keeps_busy_workers(old self) and @workers == old @workers
  claim identical(@matching.ledger, old @matching.ledger)
  claim result == ((old self).has_worker(worker) and (old self).is_in_service(worker))
  claim if result and (old @history.features).get(worker) != has {
    identical(@history, (old @history).with_worker(worker, has))
  } else {
    identical(self, old self)
  }

  claim if (old self).keeps_limit() { @keeps_limit() }

  if not @has_worker(worker) or @workers[worker.slot].has_withdrawn { return false }
  if @matching.board.roster.features[worker.slot] == has { return true }
  is_idle = @workers[worker.slot].state is :idle
  unseated = @enroll_again(worker.slot, has)
  @backlog.welcome(edit @matching, worker.slot)
  @update_reservations(older_of(unseated, @take_back_impossible()))
  if is_idle { @relieve(worker.slot) }
  true
}

// Takes a worker off the roster, and puts it back with other features. If a job was assigned to it
// or had reserved it, that waits, and its ticket is returned.
fn Core.enroll_again(edit self, slot: Size, take has: Features) -> Ticket? {
  proved require @is_sound() and slot < @workers.size and not @workers[slot].has_withdrawn
  spec was = (old @workers)[slot]
  claim @is_sound() and @keeps_busy_workers(old self)
  claim if was.state is :idle {
    @can_relieve(slot)
      and @workers == (old @workers).with_item_at(slot, WorkerRecord { ..was, state: :gone })
  } else {
    @workers == old @workers
  }

  claim identical(@matching.ledger, old @matching.ledger)
  claim identical(@history, (old @history).with_worker((old self).id_of(slot), has))

  unseated = @backlog.retire(edit @matching, slot)
  if @workers[slot].state is :idle { @workers[slot].state = :gone }
  @history = proof_only(@history.with_worker(@id_of(slot), has))
  @matching.enroll(slot, has)
  prove @are_workers_sound()
  proof started_stay_sound(old self, self)
  unseated
}

fn Core.withdraw(edit self, worker: WorkerId) {
  proved require @is_sound()
  claim @is_sound() and @keeps_jobs(old self) and @keeps_busy_workers(old self)
  claim if @has_worker(worker) {
    @is_busy(worker.slot) and @workers[worker.slot].has_withdrawn
  }

  claim if (old self).keeps_limit() { @keeps_limit() }

  if not @has_worker(worker) or @workers[worker.slot].has_withdrawn { return }
  is_idle = @workers[worker.slot].state is :idle
  unseated = @retire(worker.slot)
  if is_idle { @relieve(worker.slot) }
  if older_of(unseated, @take_back_impossible()) is some(ticket) { @settle(ticket - 1) }
}

inline fn Core.take_back_impossible(edit self) -> Ticket? {
  proved require @is_sound()
  claim @is_sound() and @keeps_jobs(old self) and @keeps_busy_workers(old self)
  claim @matching.are_entitled_possible() and @matching.entitled.size <= old @matching.entitled.size
  claim @workers == old @workers and @vacant_workers == old @vacant_workers

  oldest = @backlog.take_back_impossible(edit @matching)
  proof after_reshuffle(old self, self)
  oldest
}

// Takes a worker off the roster. If a job was assigned to it or had reserved it, that waits, and
// its ticket is returned.
fn Core.retire(edit self, slot: Size) -> Ticket? {
  proved require @is_sound() and slot < @workers.size
  claim @is_sound()
    and @keeps_jobs(old self)
    and @keeps_busy_workers(old self)
    and @workers[slot].has_withdrawn
  claim if (old @workers)[slot].state is :idle { @can_relieve(slot) }
  claim @matching.entitled.size <= old @matching.entitled.size

  unseated = @backlog.retire(edit @matching, slot)
  @workers[slot].has_withdrawn = true
  if @workers[slot].state is :idle { @workers[slot].state = :gone }
  proof started_stay_sound(old self, self)
  unseated
}

fn Core.report_failure(edit self, worker: WorkerId) -> Ending? {
  proved require @is_sound()
  claim @is_sound() and @keeps_jobs(old self) and not @has_worker(worker)
  claim every slot: Size {
    @is_as_busy(old self, slot) or (not @is_busy(slot) and (old self).is_let_off(slot, worker))
  }

  claim @has_reported((old self).job_on(worker), result)
  claim if (old self).keeps_limit() { @keeps_limit() }

  @withdraw(worker)
  if not @has_worker(worker) { return none }
  partner = @busy_partner(worker.slot)
  ending = @end_task(worker.slot, has_failed: true)

  // A partner that hasn't begun is let off, so that it doesn't run half of the job alone.
  if partner is some(slot) and @workers[slot].state is :called { @end_task(slot) } else { ending }
}

// A single-worker job has no second needs.
inline fn Core.submit(edit self, take first: Features, take second: Features?) -> JobId {
  proved require @is_sound()
  claim @is_sound() and @keeps_busy_workers(old self)
  claim every job: JobId {
    @is_unstarted(job) == ((old self).is_unstarted(job) or job == result)
  }

  claim not (old @history).requests.has(result.ticket)
  claim identical(@history, (old @history).with_job(result, first, second))
  claim second is not none or @matching.is_seated(result.slot) or @has_no_room_for(result)
  claim if (old self).keeps_limit() { @keeps_limit() }

  slot = @claim_slot()
  other = if second is none { slot } else { @claim_slot() }
  slots: [Size; 2] = [min(slot, other), max(slot, other)]
  spec request = Request { slot: slots[0], first, second }
  needs = @pack(first, slots[0])
  other_needs = if take second is some(features) { @pack(features, slots[1]) } else { needs }
  job = Job { ticket: @last_ticket + 1, slots, needs: [needs, other_needs] }
  @admit(job, proof_only(request))
  JobId { slot: slots[0], ticket: job.ticket }
}

inline fn Core.claim_slot(edit self) -> Size {
  proved require @is_sound()
  claim @is_sound()
    and @keeps_jobs(old self)
    and @is_blank_slot(result)
    and not (old self).is_blank_slot(result)
  claim every slot: Size {
    if (old self).is_blank_slot(slot) { @is_blank_slot(slot) }
  }

  slot = @matching.places.claim_slot()
  @matching.places.unset(slot)
  proof backlog.ignores_other_slots(@backlog, old @matching, @matching)
  slot
}

inline fn Core.pack(edit self, take features: Features, slot: Size) -> Needs {
  proved require @is_sound() and @is_blank_slot(slot)
  claim @is_sound() and @keeps_jobs(old self) and result.stands_for(@spilled(), slot, features)
  claim holders.keeps_other_slots(@spilled(), (old self).spilled(), slot)
  claim if (old self).keeps_limit() { @keeps_limit() }

  needs = @matching.pack(features, slot)
  prove @are_unstarted_sound()
  needs
}

inline fn Core.admit(edit self, job: Job, request: ProofOnly<Request>) {
  spec id = JobId { slot: job.slots[0], ticket: job.ticket }
  proved require @is_sound() and @is_blank_slot(job.slots[0]) and @is_blank_slot(job.slots[1])
  proved require job.ticket > @last_ticket
    and job.slots[0] <= job.slots[1]
    and (job.has_span(1) or job.has_span(2))
  proved require request.is_kept_in(job.part(:first), @spilled())
    and request.is_kept_in(job.part(:second), @spilled())
  claim @is_sound() and @keeps_busy_workers(old self)
  claim every each: JobId {
    @is_unstarted(each) == ((old self).is_unstarted(each) or each == id)
  }

  claim identical(@history, (old @history).with_job(id, request.first, request.second))
  claim job.is_pair() or @matching.is_seated(id.slot) or @has_no_room_for(id)
  claim if (old self).keeps_limit() { @keeps_limit() }

  @last_ticket = job.ticket
  @history = proof_only(@history.with_job(id, request.first, request.second))
  @backlog.admit(edit @matching, job)
  prove every slot: Size {
    @matching.places.is_claimed(slot) == (old @matching.places).is_claimed(slot)
  }

  prove @history.follows(old @history) and @history.requests.get(job.ticket) == request
  prove every slot: Size {
    job.has_slot(slot) or @matching.ledger.parts.get(slot) == (old @matching.ledger.parts).get(slot)
  }

  prove @are_unstarted_sound()
  prove @are_workers_sound()
  prove @keeps_busy_workers(old self)
  proof started_stay_sound(old self, self)
}

fn Core.cancel(edit self, id: JobId) -> Bool {
  proved require @is_sound()
  claim @is_sound() and identical(@history, old @history) and @keeps_busy_workers(old self)
  claim if @history.has_job(id) {
    result == (old self).is_unstarted(id) and every job: JobId {
      @is_unstarted(job) == ((old self).is_unstarted(job) and job != id)
    }
  }

  claim if (old self).keeps_limit() { @keeps_limit() }

  (area, index) = @locate(id) else return false
  if area is :on_worker and @workers[index].state is not :idle { return false }
  @discard(area, index, proof_only(id.ticket))
  if area is :on_worker | :entitled { @settle(id.ticket) }
  true
}

inline fn Core.discard(edit self, area: Area, index: Size, ticket: ProofOnly<Ticket>) {
  proved require @is_sound() and @has_unstarted_at(area, index, ticket)
  claim @is_sound() and identical(@history, old @history) and @keeps_busy_workers(old self)
  claim every job: JobId {
    @is_unstarted(job) == ((old self).is_unstarted(job) and job.ticket != ticket)
  }

  claim if (old self).keeps_limit() { @keeps_limit() }

  job = @backlog.discard(edit @matching, area, index)
  prove job.ticket == ticket
  spec before = @matching
  @matching.places.vacate_job(job.part(:first))
  proof backlog.ignores_other_slots(@backlog, before, @matching)
  prove @are_unstarted_sound()
  prove @are_workers_sound()
  prove @keeps_busy_workers(old self)
  proof started_stay_sound(old self, self)
}

fn Core.set_reservation_limit(edit self, limit: ReservationLimit) {
  proved require @is_sound()
  claim @is_sound()
    and @keeps_jobs(Core { ..old self, reservation_limit: limit })
    and @keeps_busy_workers(old self)
  claim if (old @matching).are_entitled_possible() { @keeps_limit() }

  @reservation_limit = limit
  @update_reservations()
}

// Call this when other pairs may have become entitled. `unsettled` is the oldest job that has lost
// its workers or its entitlement since the jobs were last settled.
inline fn Core.update_reservations(edit self, unsettled: Ticket? = none) {
  proved require @is_sound()
  claim @is_sound() and @keeps_jobs(old self) and @keeps_busy_workers(old self)
  claim if (old @matching).are_entitled_possible() { @keeps_limit() }
  claim @workers == old @workers and @vacant_workers == old @vacant_workers

  changed = @backlog.update_entitled(edit @matching, @reservation_limit)
  proof after_reshuffle(old self, self)
  if older_of(unsettled, changed) is some(ticket) { @settle(ticket - 1) }
}

// Call this when a job has lost its workers, or gained or lost its entitlement. That changes
// nothing for any job that's older.
fn Core.settle(edit self, after: Ticket) {
  proved require @is_sound()
  claim @is_sound() and @keeps_jobs(old self) and @keeps_busy_workers(old self)
  claim if (old @matching).are_entitled_possible() { @keeps_limit() }
  claim @workers == old @workers and @vacant_workers == old @vacant_workers

  @backlog.settle(edit @matching, after, @reservation_limit)
  spec before = self
  proof after_reshuffle(old self, self)
  @matching.spare_rare_workers()
  proof backlog.after_moving(@backlog, before.matching, @matching)
  proof after_reshuffle(before, self)
}

inline fn Core.next_to_wake(edit self) -> WorkerId? {
  proved require @is_sound()
  claim @is_sound()
  claim if result is some(worker) { @reserver_of(worker) is none }

  while @matching.next_newly_taken() is some(slot) {
    if @has_task_for(slot) { return @id_of(slot) }
  }

  none
}

inline fn Core.has_task_for(self, slot: Size) -> Bool {
  (@matching.board.has_part_for(slot) and not @matching.is_reserved(slot))
    or @workers[slot].state is :called
}

inline fn Core.start(edit self, worker: WorkerId) -> Task? fails WorkerError {
  proved require @is_sound()
  claim @is_sound()
  claim fails == (not (old self).has_worker(worker) or (old self).has_begun(worker))
  claim if succeeds {
    result?.job == ((old self).job_on(worker) else (old self).job_for(worker))
  }

  claim if fails or result is none { identical(self, old self) }
  claim if succeeds and result is some(task) {
    @job_on(worker) == task.job
      and @has_begun(worker)
      and @history.crew_of(task.job) == task.crew(worker)
      and @history.follows(old @history)
      and @history.are_new_crews_fit(old @history)
      and @has_started(old self, task.job)
  }

  claim if (old self).keeps_limit() { @keeps_limit() }

  if not @has_worker(worker) { fail :gone }
  (state, part) = (@workers[worker.slot].state, @part_on(worker.slot))
  if state is :running { fail :already_running }
  if state is :idle {
    if part.ticket == 0 or @matching.is_reserved(worker.slot) { return none }
    @call_crew(worker.slot)
  }

  @begin(worker.slot)
  partner = if part.is_paired() { @workers[worker.slot].partner } else { none }
  Task { job: id_of_job(part), role: part.role(), partner }
}

// Starts the job that's assigned to a worker, though none of its workers has begun its task yet.
inline fn Core.call_crew(edit self, slot: Size) {
  proved require @is_sound()
    and @matching.board.is_taken(slot)
    and not @matching.is_entitled(@part_on(slot).slot)
  claim @is_sound()
    and @history.follows(old @history)
    and @history.are_new_crews_fit(old @history)
    and @is_busy(slot)
    and @id_of(slot) == (old self).id_of(slot)
  claim @has_started(old self, id_of_job(@part_on(slot)))
  claim if (old self).keeps_limit() { @keeps_limit() }

  other = @matching.partner_of(slot)
  spec part = @part_on(slot)
  proof assigned_is_fit(self, slot, other)
  @backlog.start(edit @matching, slot, other)
  @workers[slot].state = :called
  if other != slot {
    @workers[other].state = :called
    @workers[other].partner = @id_of(slot)
    @workers[slot].partner = @id_of(other)
  }

  @history =
    proof_only(@history.with_crew(part.ticket, crew_with(part, @id_of(slot), @id_of(other))))
  prove @history.is_sound(@last_worker_number, @last_ticket)
  prove @are_unstarted_sound()
  prove @are_workers_sound()
  prove @is_task_sound(slot) and @is_task_sound(other)
  prove every each: Size { each == slot or each == other or @is_as_busy(old self, each) }
  prove every each: Size {
    if (old self).is_busy(each) {
      (old self).part_on(each).ticket != part.ticket and @is_task_sound(each)
    }
  }

  prove @are_started_sound()
}

inline fn Core.begin(edit self, slot: Size) {
  proved require @is_sound() and @is_busy(slot)
  claim @is_sound()
    and @workers
      == (old @workers).with_item_at(slot, WorkerRecord { ..(old @workers)[slot], state: :running })

  @workers[slot].state = :running
}

inline fn Core.finish(edit self, worker: WorkerId) -> Ending? fails WorkerError {
  proved require @is_sound()
  claim @is_sound() and @keeps_jobs(old self)
  claim succeeds == (old self).has_begun(worker)
  claim if fails { identical(self, old self) }
  claim if succeeds {
    @keeps_busy_workers_but(old self, worker.slot)
      and not @is_busy(worker.slot)
      and @has_reported((old self).job_on(worker), result)
  }

  claim if (old self).keeps_limit() { @keeps_limit() }

  if not @has_worker(worker) { fail :gone }
  if @workers[worker.slot].state is not :running { fail :not_running }
  @end_task(worker.slot)
}

inline fn Core.end_task(edit self, slot: Size, has_failed: Bool = false) -> Ending? {
  proved require @is_sound() and @is_busy(slot)
  claim @is_sound()
    and @keeps_jobs(old self)
    and @keeps_busy_workers_but(old self, slot)
    and not @is_busy(slot)
  claim (@workers[slot].state is :gone) == (old @workers)[slot].has_withdrawn
  claim every other, record in @workers {
    other == slot or record.state == (old @workers)[other].state
  }

  claim @has_reported(id_of_job((old self).part_on(slot)), result)
  claim if (old self).keeps_limit() { @keeps_limit() }

  ending = @leave_job(slot, has_failed)
  @relieve(slot)
  ending
}

inline fn Core.leave_job(edit self, slot: Size, has_failed: Bool) -> Ending? {
  proved require @is_sound() and @is_busy(slot)
  claim @is_sound()
    and @keeps_jobs(old self)
    and @keeps_busy_workers_but(old self, slot)
    and @can_relieve(slot)
  claim @workers[slot].has_withdrawn == (old @workers)[slot].has_withdrawn
  claim @has_reported(id_of_job((old self).part_on(slot)), result)

  (part, partner) = (@part_on(slot), @busy_partner(slot))
  outcome = replace(edit @workers[slot].outcome, :finished)
  ending = Ending { job: id_of_job(part), outcome: if has_failed { :failed } else { outcome } }
  @workers[slot].state = :gone
  if partner is some(other) {
    @matching.places.set(ending.job.slot, :on_worker, other)
    @workers[other].outcome = ending.outcome
  } else {
    @matching.places.vacate_job(part)
  }

  prove @are_unstarted_sound()
  prove @are_workers_sound()
  prove @keeps_busy_workers_but(old self, slot)
  prove every each: Size {
    if @is_busy(each) { (old self).is_task_sound(each) and @is_task_sound(each) }
  }

  if partner is none { ending } else { none }
}

// Returns the other worker of a busy worker's job, unless that one is done with its task.
inline fn Core.busy_partner(self, slot: Size) -> Size? {
  proved require @is_sound() and @is_busy(slot)
  claim every other: Size {
    (result == other)
      == (other != slot and @is_busy(other) and @part_on(other).ticket == @part_on(slot).ticket)
  }

  if not @part_on(slot).is_paired() { return none }
  partner = @workers[slot].partner.slot
  is_busy = @workers[partner].state is :called | :running
  if is_busy and @part_on(partner).ticket == @part_on(slot).ticket { partner } else { none }
}

// Offers a worker that has no task to the waiting jobs, or lets it go if it has withdrawn.
inline fn Core.relieve(edit self, slot: Size) {
  proved require @is_sound() and @can_relieve(slot)
  claim @is_sound()
    and @keeps_jobs(old self)
    and @keeps_busy_workers(old self)
    and @id_of(slot) == (old self).id_of(slot)
  claim @workers[slot].state == if (old @workers)[slot].has_withdrawn { :gone } else { :idle }
  claim if (old self).keeps_limit() { @keeps_limit() }

  if @workers[slot].has_withdrawn { return @vacant_workers.push(slot) }
  @workers[slot].state = :idle
  @matching.set_idle(slot)
  proof started_stay_sound(old self, self)
  spec before = self
  @backlog.offer(edit @matching, slot, @reservation_limit)
  proof after_reshuffle(before, self)
}

inline fn Core.status(self, id: JobId) -> Status {
  proved require @is_sound()
  claim if @history.has_job(id) { @is_true(id, result) }

  (area, slot) = @locate(id) else return :ended
  if area is not :on_worker { return :waiting }
  (record, part) = (@workers[slot], @part_on(slot))
  if record.state is :idle {
    other = @matching.partner_of(slot)
    proof assigned_is_fit(self, slot, other)
    return :assigned(crew_with(part, @id_of(slot), @id_of(other)))
  }

  prove @is_task_sound(slot)
  crew = crew_with(part, @id_of(slot), record.partner)
  if record.outcome is :failed { :failing(crew) } else { :running(crew) }
}

inline fn crew_with(part: Part, worker: WorkerId, partner: WorkerId) -> Crew {
  if not part.is_paired() { return Crew { first: worker } }
  if part.role() is :first {
    Crew { first: worker, second: partner }
  } else {
    Crew { first: partner, second: worker }
  }
}

fn Core.lacks(self, id: JobId) -> List<Shortage> {
  proved require @is_sound()
  claim if @history.has_job(id) { result.is_empty() != @is_waiting(id) }
  claim every entry in result { @is_short(id, entry) }

  (area, index) = @locate(id) else return []
  if area is :on_worker { return [] }
  job = if area is :entitled { @matching.entitled[index] } else { @backlog.job(area, index) }
  found = shortage.shortages(@matching.board, job, @reservation_of(id)?.role)
  prove (area is :entitled or @backlog.has(job)) and @matching.ledger.has(job)
  prove every entry in found { @is_short(id, entry) } by {
    if @history.requests.get(id.ticket) is some(request) {
      needs = if entry.role is :first { request.first } else { request.second else request.first }
      lack_is_true(self, job.part(entry.role).needs, needs, entry.lack)
    }
  }

  found
}

inline fn Core.reservation_of(self, id: JobId) -> Reservation? {
  proved require @is_sound()
  claim if @history.has_job(id) { @has_reserved(id, result) }

  (slot, role) = try @matching.reservation(try @matching.find_entitled(id.ticket))
  Reservation { worker: @id_of(slot), role }
}

fn Core.reserved_for(self, worker: WorkerId) -> JobId? {
  proved require @is_sound() and @keeps_limit()
  claim result == @reserver_of(worker)
  claim if result is some(job) { @is_waiting(job) and @is_possible(job.ticket) }

  if not @has_worker(worker) or not @matching.board.has_part_for(worker.slot) { return none }
  if not @matching.is_reserved(worker.slot) { return none }
  proof reserved_is_entitled(self, worker)
  prove every pair in @matching.entitled { @is_possible(pair.ticket) } by {
    entitled_is_possible(self, pair)
  }

  id_of_job(@part_on(worker.slot))
}

inline fn Core.has_worker(self, worker: WorkerId) -> Bool {
  @workers.get(worker.slot) is some(record)
    and record.number == worker.number
    and record.state is not :gone
}

// Says where a job is, or returns none if it has ended.
inline fn Core.locate(self, id: JobId) -> (Area, Size)? {
  proved require @is_sound()
  claim if result is some((area, index)) {
    (area is :entitled
        or (@matching.places.is_at(id.slot, area, index) and not @matching.is_entitled(id.slot)))
      and (@has_unstarted_at(area, index, id.ticket)
        or (area is :on_worker and @is_busy(index) and @part_on(index).ticket == id.ticket))
  } else {
    not @is_unstarted(id) and not @is_running(id)
  }

  proof backlog.finds(@backlog, @matching, id.slot)
  if @matching.find_entitled(id.ticket) is some(found) { return (:entitled, found) }
  prove if @matching.ledger.parts.get(id.slot)?.ticket == id.ticket {
    not @matching.is_entitled(id.slot)
  }

  if not @matching.places.has(id.slot) { return none }
  (area, index) = @matching.places.get(id.slot)
  if area is :entitled { return none }  // Another job has the slot now.
  if area is :on_worker and @workers[index].state is :gone { return none }
  ticket = if area is :on_worker {
    @part_on(index).ticket
  } else {
    @backlog.job(area, index).ticket
  }

  if ticket == id.ticket and ticket != 0 { (area, index) } else { none }
}

inline fn Core.part_on(self, slot: Size) -> Part { @matching.board.parts[slot] }

inline fn Core.id_of(self, slot: Size) -> WorkerId {
  WorkerId { slot, number: @workers[slot].number }
}

inline fn id_of_job(part: Part) -> JobId {
  JobId { slot: min(part.slot, part.mate), ticket: part.ticket }
}
