// Matches jobs to workers that have different features.
//
// A job is *assigned* to idle workers as soon as it fits, but that's only tentative. Until one of
// them starts it, the job may be moved to make room for another, or give way to an older one. After
// every call, the assigned jobs are those that you'd get by going through the unstarted jobs from
// oldest to youngest, and taking each one that can be fitted in with those taken so far.
//
// A Dispatcher is a plain value that never waits or locks. To share one among threads, use Pool.

pub module

import ./features
import ./parts/backlog { Backlog }
import ./parts/jobs { Area, Job, Part, Ticket }
import ./parts/matching { Matching }
import ./parts/shortage

pub type Features = features.Features
pub type Role = jobs.Role
pub type Lack = shortage.Lack
pub type Shortage = shortage.Shortage

// An id is never reused, so one that has outlived its worker or job can't be taken for another.
// Nothing ties it to one dispatcher, so use it only with the one that it came from.
pub type WorkerId { internal slot: Size, number: Int }
pub type JobId { internal slot: Size, ticket: Ticket }

pub WorkerId is Equal
pub JobId is Equal

pub WorkerId is Shown {
  fn text(self) -> Text { "worker {@number}" }
}

pub JobId is Shown {
  fn text(self) -> Text { "job {@ticket}" }
}

// A job's workers. Only a paired job has a second.
pub data Crew { first: WorkerId, second: WorkerId? = none }

// A paired job is `failing` if one of its workers has failed and the other hasn't finished yet.
pub type Status = waiting | assigned(Crew) | running(Crew) | failing(Crew) | ended

// A job has `failed` if one of its workers failed after it started, and before finishing its task.
pub type Outcome = finished | failed

pub data Ending { job: JobId, outcome: Outcome }

// What a worker is to do. In a paired job, `partner` is the worker that has the other role.
pub data Task { job: JobId, role: Role, partner: WorkerId? }

pub type WorkerError = gone | already_running | not_running

pub WorkerError is Shown {
  fn text(self) -> Text {
    match self {
      :gone => "the worker has withdrawn or failed"
      :already_running => "the worker is already running a job"
      :not_running => "the worker isn't running a job"
    }
  }
}

pub type Dispatcher {
  workers: List<WorkerRecord> = [],
  vacant_workers: List<Size> = [],
  last_worker_number: Int = 0,
  last_ticket: Ticket = 0,
  matching: Matching = Matching.new(),
  backlog: Backlog = Backlog.new(),
}

// `partner` and `outcome` are those of the worker's job, once that has started.
type WorkerRecord {
  number: Int,
  partner: WorkerId = WorkerId { slot: 0, number: 0 },  // Only a paired job sets this.
  state: WorkerState = :idle,
  outcome: Outcome = :finished,
  has_withdrawn: Bool = false,
}

// A worker is `called` once its partner has started their job, until it calls `start` itself.
type WorkerState = idle | called | running | gone

pub fn Dispatcher.new() -> Dispatcher { Dispatcher {} }

// Adds an idle worker.
pub fn Dispatcher.add_worker(edit self, take has: Features) -> WorkerId {
  @last_worker_number += 1
  record = WorkerRecord { number: @last_worker_number }
  slot = @vacant_workers.pop() else @workers.size
  if slot == @workers.size { @workers.push(record) } else { @workers[slot] = record }
  @matching.enroll(slot, has)
  @backlog.welcome(edit @matching, slot)
  @matching.set_idle(slot)
  @backlog.offer(edit @matching, slot)
  @id_of(slot)
}

// Takes a worker out of service. An idle one is gone at once, and any job that was assigned to it
// keeps its turn. One whose job has started stays until it has done its task, and gets no other.
pub fn Dispatcher.withdraw(edit self, worker: WorkerId) {
  if not @has_worker(worker) or @workers[worker.slot].has_withdrawn { return }
  @workers[worker.slot].has_withdrawn = true
  unassigned = if @matching.board.has_part_for(worker.slot) {
    @matching.release(worker.slot)
  } else {
    none
  }

  @matching.retire(worker.slot)
  if @workers[worker.slot].state is :idle { @relieve(worker.slot) }
  if unassigned is some(job) {
    @backlog.add(edit @matching, job)
    @settle(job.ticket - 1)
  }
}

// Removes a worker at once. If its job had started then that job fails, and isn't run again. The
// ending is returned here, unless the worker's partner is running, and then `finish` returns it.
pub fn Dispatcher.report_failure(edit self, worker: WorkerId) -> Ending? {
  @withdraw(worker)
  if not @has_worker(worker) { return none }
  @workers[worker.slot].outcome = :failed
  partner = @busy_partner(worker.slot)
  ending = @end_task(worker.slot)

  // A partner that hasn't begun is let off, so that it doesn't run half of the job alone.
  if partner is some(slot) and @workers[slot].state is :called { @end_task(slot) } else { ending }
}

// Adds a job for one worker. It's accepted even if no worker could run it, since one may join.
pub fn Dispatcher.submit(edit self, take needs: Features) -> JobId {
  slot = @matching.places.claim_slot()
  packed = @matching.board.pack(needs, slot)
  @admit(Job { ticket: @last_ticket + 1, slots: [slot, slot], needs: [packed, packed] })
}

// Adds a job for two workers at once.
pub fn Dispatcher.submit_pair(edit self, take first: Features, take second: Features) -> JobId {
  (a, b) = (@matching.places.claim_slot(), @matching.places.claim_slot())
  slots: [Size; 2] = [min(a, b), max(a, b)]
  @matching.places.unset(slots[1])
  edit board = @matching.board
  needs = [board.pack(first, slots[0]), board.pack(second, slots[1])]
  @admit(Job { ticket: @last_ticket + 1, slots, needs })
}

inline fn Dispatcher.admit(edit self, job: Job) -> JobId {
  @last_ticket = job.ticket
  if not @matching.place_arrival(job) { @backlog.add(edit @matching, job) }
  JobId { slot: job.slots[0], ticket: job.ticket }
}

// Removes a job and returns true, unless it has already started or ended.
pub fn Dispatcher.cancel(edit self, id: JobId) -> Bool {
  (area, index) = @locate(id) else return false
  if area is not :on_worker {
    @forget(@backlog.remove(edit @matching, area, index))
  } else if @workers[index].state is :idle {
    @forget(@matching.release(index))
    @settle(id.ticket)
  } else {
    return false
  }

  true
}

fn Dispatcher.forget(edit self, job: Job) {
  @matching.places.vacate(job.slots[0])
  if job.is_pair() { @matching.places.vacate(job.slots[1]) }
}

// Call this when a job has lost its workers. That can't make room for any job that's older.
fn Dispatcher.settle(edit self, after: Ticket) {
  @backlog.settle(edit @matching, after)
  @matching.spare_rare_workers()
}

// Returns a worker that has been given something to start, or none once all have been returned.
// After any change, have each of these call `start`, and no worker will need to poll. A worker may
// still find nothing by the time it calls, and then it's returned again when it next has a job.
pub fn Dispatcher.next_to_wake(edit self) -> WorkerId? {
  while @matching.next_newly_taken() is some(slot) {
    if @has_task_for(slot) { return @id_of(slot) }
  }

  none
}

internal inline fn Dispatcher.has_task_for(self, slot: Size) -> Bool {
  @matching.board.has_part_for(slot) or @workers[slot].state is :called
}

// Starts the job that's assigned to a worker, or returns none if there isn't one. From then on the
// job is never moved. The first of a pair to call this starts the job for both of them, and the
// other gets its task when it calls.
pub fn Dispatcher.start(edit self, worker: WorkerId) -> Task? fails WorkerError {
  if not @has_worker(worker) { fail :gone }
  (state, part) = (@workers[worker.slot].state, @part_on(worker.slot))
  if state is :running { fail :already_running }
  if state is :idle {
    if part.ticket == 0 { return none }
    other = @matching.partner_of(worker.slot)
    @matching.start(worker.slot, other)
    if part.is_paired() { @call_partner(worker, other) }
  }

  @workers[worker.slot].state = :running
  partner = if part.is_paired() { @workers[worker.slot].partner } else { none }
  Task { job: id_of_job(part), role: part.role(), partner }
}

fn Dispatcher.call_partner(edit self, worker: WorkerId, partner: Size) {
  @workers[partner].state = :called
  @workers[partner].partner = worker
  @workers[worker.slot].partner = @id_of(partner)
}

// Records that a worker has done its task. Returns the job's ending, unless the job is paired and
// its other worker isn't done yet.
pub fn Dispatcher.finish(edit self, worker: WorkerId) -> Ending? fails WorkerError {
  if not @has_worker(worker) { fail :gone }
  if @workers[worker.slot].state is not :running { fail :not_running }
  @end_task(worker.slot)
}

inline fn Dispatcher.end_task(edit self, slot: Size) -> Ending? {
  (part, partner) = (@part_on(slot), @busy_partner(slot))
  ending = Ending { job: id_of_job(part), outcome: replace(edit @workers[slot].outcome, :finished) }
  if partner is some(other) {
    @matching.places.set(ending.job.slot, :on_worker, other)
    @workers[other].outcome = ending.outcome
  } else {
    @matching.places.vacate(part.slot)
    if part.is_paired() { @matching.places.vacate(part.mate) }
  }

  @relieve(slot)
  if partner is none { ending } else { none }
}

// Returns the other worker of a busy worker's job, unless that one is done with its task.
inline fn Dispatcher.busy_partner(self, slot: Size) -> Size? {
  if not @part_on(slot).is_paired() { return none }
  other = @workers[slot].partner.slot
  is_busy = @workers[other].state is :called | :running
  if is_busy and @part_on(other).ticket == @part_on(slot).ticket { other } else { none }
}

// Offers a worker that has no task to the waiting jobs, or lets it go if it has withdrawn.
inline fn Dispatcher.relieve(edit self, slot: Size) {
  if @workers[slot].has_withdrawn {
    @workers[slot] = WorkerRecord { number: 0, state: :gone }
    @vacant_workers.push(slot)
  } else {
    @workers[slot].state = :idle
    @matching.set_idle(slot)
    @backlog.offer(edit @matching, slot)
  }
}

pub fn Dispatcher.status(self, id: JobId) -> Status {
  (area, slot) = @locate(id) else return :ended
  if area is not :on_worker { return :waiting }
  (record, part) = (@workers[slot], @part_on(slot))
  var crew = Crew { first: @id_of(slot) }
  if part.is_paired() {
    partner = if record.state is :idle {
      @id_of(@matching.partner_of(slot))
    } else {
      record.partner
    }

    crew.second = if part.role() is :first { partner } else { replace(edit crew.first, partner) }
  }

  if record.state is :idle { return :assigned(crew) }
  if record.outcome is :failed { :failing(crew) } else { :running(crew) }
}

// Says what a waiting job lacks, with an entry for each role that's short of something. The list
// is empty only if the job isn't waiting.
pub fn Dispatcher.lacks(self, id: JobId) -> List<Shortage> {
  (area, index) = @locate(id) else return []
  if area is :on_worker {
    []
  } else {
    shortage.shortages(@matching.board, @backlog.job(area, index))
  }
}

// Returns false once a worker is gone.
pub fn Dispatcher.has_worker(self, worker: WorkerId) -> Bool {
  @workers.get(worker.slot) is some(record) and record.number == worker.number
}

// Says where a job is, or returns none if it has ended.
inline fn Dispatcher.locate(self, id: JobId) -> (Area, Size)? {
  if not @matching.places.has(id.slot) { return none }
  (area, index) = @matching.places.get(id.slot)
  ticket = if area is :on_worker {
    @part_on(index).ticket
  } else {
    @backlog.job(area, index).ticket
  }

  if ticket == id.ticket { (area, index) } else { none }
}

inline fn Dispatcher.part_on(self, slot: Size) -> Part { @matching.board.parts[slot] }

inline fn Dispatcher.id_of(self, slot: Size) -> WorkerId {
  WorkerId { slot, number: @workers[slot].number }
}

inline fn id_of_job(part: Part) -> JobId {
  JobId { slot: min(part.slot, part.mate), ticket: part.ticket }
}
