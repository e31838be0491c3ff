// Runs the dispatcher beside a plain model, which shares no code with it. The model keeps features
// as lists of numbers, and after every step it works out from scratch which jobs should have
// workers.

import dispatcher { Crew, Dispatcher, Ending, Features, JobId, Lack, WorkerId }
import random

type Worker {
  id: WorkerId,
  has: List<Size>,
  job: JobId? = none,       // The started job that it belongs to.
  has_begun: Bool = false,  // Whether it has called `start` itself.
  has_withdrawn: Bool = false,
  is_woken: Bool = false,  // Whether it has been told to call `start`, and hasn't yet.
}

// `needs` has one list for each worker that the job takes.
type Job {
  id: JobId,
  needs: List<List<Size>>,
  running_on: Crew? = none,
  has_failed: Bool = false,
  earlier_crew: Crew? = none,  // The one that it had just before the workers' rarity last changed.
}

// The jobs are oldest first.
type World {
  lab: Dispatcher = Dispatcher.new(),
  workers: List<Worker> = [],
  jobs: List<Job> = [],
  ended: List<JobId> = [],
  gone: List<WorkerId> = [],
  limit: Size = 0,
  promise: Promise? = none,
}

// The pair that rule 8 applies to, and the workers that are still on the tasks that they had then.
type Promise { pair: JobId, awaited: List<WorkerId> }

// What an unstarted job has. A reservation is for a role.
type Share = assigned | reserved(Size) | nothing

fn can_run(worker: Worker, needs: [Size]) -> Bool { needs.all(feature => worker.has.has(feature)) }

fn members(crew: Crew) -> List<WorkerId> {
  if crew.second is some(second) { [crew.first, second] } else { [crew.first] }
}

// A textbook matching. `seated` has the needs that each worker is meeting.
type Seating { seated: List<List<Size>?>, entitled_count: Int = 0 }

fn Seating.seat(edit self, workers: [Worker], needs: [Size], edit tried: List<Bool>) -> Bool {
  for index, worker in workers {
    if tried[index] or not can_run(worker, needs) { continue }
    tried[index] = true
    if @seated[index] is some(other) and not @seat(workers, copy other, edit tried) { continue }
    @seated[index] = copy needs
    return true
  }

  false
}

// Seats all of a job, or none of it.
fn Seating.add(edit self, workers: [Worker], job: Job) -> Bool {
  var attempt = copy self
  for needs in job.needs {
    var tried = List.filled(workers.size, false)
    if not attempt.seat(workers, needs, edit tried) { return false }
  }

  self = attempt
  true
}

fn Seating.add_role(edit self, workers: [Worker], job: Job, role: Size) -> Bool {
  @add(workers, Job { id: job.id, needs: [copy job.needs[role]] })
}

fn empty_seating(workers: [Worker]) -> Seating { Seating { seated: workers.map(_ => none) } }

fn World.idle_workers(self) -> List<Worker> { @workers.filter(worker => worker.job is none) }

fn World.worker(self, id: WorkerId) -> edit Worker {
  @workers.first_where(worker => worker.id == id) else panic("{id} isn't in the lab")
}

fn World.job(self, id: JobId) -> edit Job {
  @jobs.first_where(job => job.id == id) else panic("{id} isn't in the lab")
}

fn World.assigned_crew(self, job: Job) -> Crew? {
  if @lab.status(job.id) is :assigned(crew) { crew } else { none }
}

fn World.share_of(self, job: Job) -> Share {
  if @lab.reservation_of(job.id) is some(held) { return :reserved(Int(held.role)) }
  if @assigned_crew(job) is none { :nothing } else { :assigned }
}

// Returns the worker that's assigned or reserved for each role.
fn World.promised_to(self, job: Job) -> List<WorkerId?> {
  if @assigned_crew(job) is some(crew) { return [crew.first, crew.second] }
  held = @lab.reservation_of(job.id) else return []
  if held.role is :first { [held.worker] } else { [none, held.worker] }
}

fn World.free_workers(self) -> List<Worker> {
  promised = @jobs.flat_map(job => @promised_to(job))
  @idle_workers().filter(worker => not promised.has(worker.id))
}

fn World.is_possible(self, job: Job) -> Bool {
  staff = @workers.filter(worker => not worker.has_withdrawn)
  var seating = empty_seating(staff)
  seating.add(staff, job)
}

// Gives a job what it's due, once all older jobs have had their turns.
fn World.take_turn(self, edit older: Seating, idle: [Worker], job: Job) -> Share {
  if older.add(idle, job) { return :assigned }
  if job.needs.size == 1 or older.entitled_count == @limit or not @is_possible(job) {
    return :nothing
  }

  older.entitled_count += 1
  for role in 0..2 {
    if older.add_role(idle, job, role) { return :reserved(role) }
  }

  :nothing
}

fn World.check(self) {
  @check_crews()
  @check_no_single_is_left_waiting()
  @check_oldest_go_first()
  @check_no_worker_is_wasted()
  @check_no_pair_wastes_a_worker()
  @check_lacks()
  @check_reservations()
  for id in @ended.last_items(20) { expect @lab.status(id) == :ended }
  for id in @gone.last_items(20) { expect not @lab.has_worker(id) }
  for worker in @workers { expect @lab.has_worker(worker.id) }
}

// Rules 1, 2, 4 and 5.
fn World.check_crews(self) {
  var promised = Set<WorkerId>()
  for job in @jobs {
    if job.running_on is some(crew) {
      expect @lab.status(job.id) == if job.has_failed { :failing(crew) } else { :running(crew) }
    } else if @assigned_crew(job) is some(crew) {
      expect members(crew).size == job.needs.size
      for role, id in members(crew) {
        expect can_run(@worker(id), job.needs[role])
        expect @worker(id).job is none and promised.add(id)
      }
    } else {
      expect @lab.status(job.id) == :waiting
    }
  }
}

// Rule 3, in the spec's words: pairs and their reservations stay where they are, and the other
// assignments may move.
fn World.check_no_single_is_left_waiting(self) {
  var workers = @idle_workers()
  for job in @jobs {
    if job.needs.size == 2 {
      promised = @promised_to(job)
      workers.retain(worker => not promised.has(worker.id))
    }
  }

  singles = @jobs.filter(job => job.needs.size == 1)
  var seating = empty_seating(workers)
  for job in singles {
    if @assigned_crew(job) is not none { expect seating.add(workers, job) }
  }

  for job in singles {
    if @lab.status(job.id) == :waiting { expect not seating.add(workers, job) }
  }
}

// Rule 6.
fn World.check_oldest_go_first(self) {
  workers = @idle_workers()
  var seating = empty_seating(workers)
  for job in @jobs {
    if job.running_on is not none { continue }
    expect @share_of(job) == @take_turn(edit seating, workers, job)
  }
}

// No worker is assigned or reserved while a free one with only some of its features would do.
fn World.check_no_worker_is_wasted(self) {
  free = @free_workers()
  for job in @jobs {
    for role, id in @promised_to(job) {
      chosen = @worker(id else continue)
      for other in free {
        is_plainer = can_run(chosen, other.has) and not can_run(other, chosen.has)
        expect not (is_plainer and can_run(other, job.needs[role]))
      }
    }
  }
}

// A rarer worker has a higher number, in which the rarest feature is the highest bit.
fn World.rarities(self) -> Map<WorkerId, Int> {
  staff = @workers.filter(worker => not worker.has_withdrawn)
  rarest_first = feature_numbers.sorted_by(feature => {
    (staff.count(worker => worker.has.has(feature)), feature)
  })

  Map.of(staff, worker => {
    var rarity = 0
    for feature in rarest_first { rarity = 2 * rarity + Int(worker.has.has(feature)) }
    (worker.id, rarity)
  })
}

// Of two choices for a pair, the better has the lower cost.
fn cost_of(rarities: Map<WorkerId, Int>, crew: [WorkerId]) -> (Int, Int) {
  (a, b) = (rarities[crew[0]], rarities[crew[1]])
  (max(a, b), min(a, b))
}

// Tries every two of some workers.
fn least_cost(rarities: Map<WorkerId, Int>, workers: [Worker], needs: [List<Size>]) -> (Int, Int)? {
  var costs = List<(Int, Int)>()
  seconds = workers.filter(worker => can_run(worker, needs[1]))
  for first in workers.filter(worker => can_run(worker, needs[0])) {
    for second in seconds {
      if first.id != second.id { costs.push(cost_of(rarities, [first.id, second.id])) }
    }
  }

  costs.min()
}

// Rule 11. A change of rarity alone needn't move a pair.
fn World.check_no_pair_wastes_a_worker(self) {
  (rarities, free) = (@rarities(), @free_workers())
  for job in @jobs {
    crew = @assigned_crew(job) else continue
    if job.needs.size == 1 or crew == job.earlier_crew { continue }
    choices = free + members(crew).map(id => @worker(id))
    expect cost_of(rarities, members(crew)) == least_cost(rarities, choices, job.needs)
  }
}

// Rule 11, for a pair that's about to be submitted. It leaves other jobs alone if it can.
fn World.check_either_order(self, first: [Size], second: [Size]) {
  crews = [(first, second), (second, first)].map(((a, b)) => {
    var trial = copy @lab
    pair = trial.submit_pair(Features.of(a), Features.of(b))
    if trial.status(pair) is :assigned(crew) { members(crew) } else { [] }
  })

  expect Set.of(crews[0]) == Set.of(crews[1])
  (rarities, free) = (@rarities(), @free_workers())
  best = least_cost(rarities, free, [copy first, copy second]) else return
  expect crews[0].all(id => free.any(worker => worker.id == id))
  expect cost_of(rarities, crews[0]) == best
}

// Rule 7.
fn World.check_lacks(self) {
  idle = @idle_workers()
  var older = empty_seating(idle)
  for job in @jobs {
    shortages = @lab.lacks(job.id)
    share = if job.running_on is none { @take_turn(edit older, idle, job) } else { :assigned }
    if share is :assigned { expect shortages.is_empty() }
    if share is :reserved(role) {
      expect shortages is [only] and Int(only.role) == 1 - role and only.lack == :idle_worker
    }

    if share is not :nothing { continue }

    expect not shortages.is_empty() and shortages.all(each => Int(each.role) < job.needs.size)
    fits_alone = job.needs.map(needs => {
      var attempt = copy older
      attempt.add(idle, Job { id: job.id, needs: [copy needs] })
    })

    for role in 0..job.needs.size {
      is_short = not fits_alone[role] or (role == 1 and fits_alone[0])
      @check_lack(job, role, shortages.first_where(each => Int(each.role) == role)?.lack, is_short)
    }
  }
}

fn World.check_lack(self, job: Job, role: Size, lack: Lack?, is_short: Bool) {
  staff = @workers.filter(worker => not worker.has_withdrawn)
  gaps = staff.map(worker => job.needs[role].filter(feature => not worker.has.has(feature)))
  fewest = gaps.map(gap => gap.size).min() else {
    expect lack == :any_worker
    return
  }

  able = staff.filter(worker => job.needs.any(needs => can_run(worker, needs)))
  if fewest > 0 {
    expect gaps.any(gap => gap.size == fewest and lack == :features(Features.of(gap)))
  } else if role == 1 and able is [only] and can_run(only, job.needs[0]) {
    expect lack == :another_worker
  } else {
    expect lack == if is_short { :idle_worker } else { none }
  }
}

// Rule 9. `start` and `wake_workers` check that a reserved worker is left alone.
fn World.check_reservations(self) {
  reserving = @jobs.filter(job => @lab.reservation_of(job.id) is not none)
  expect reserving.size <= @limit
  expect reserving.size == @workers.count(worker => @lab.reserved_for(worker.id) is not none)
  assigned = @jobs.filter_map(job => @assigned_crew(job)).flat_map(members)
  for job in reserving {
    held = @lab.reservation_of(job.id) else panic("it has one")
    expect job.needs.size == 2 and @is_possible(job) and @lab.status(job.id) == :waiting
    expect @lab.reserved_for(held.worker) == job.id and not assigned.has(held.worker)
    worker = @worker(held.worker)
    expect worker.job is none and can_run(worker, job.needs[Int(held.role)])
  }
}

// Rule 8, which knows nothing of reservations. Call this after every step.
fn World.check_no_pair_starves(edit self) {
  if @limit == 0 {
    @promise = none
    return
  }

  oldest = @jobs.first_where(job => job.running_on is none and @is_possible(job)) else return
  if oldest.needs.size == 1 { return }
  busy = @workers.filter(worker => worker.job is not none).map(worker => worker.id)
  earlier = if @promise is some(made) and made.pair == oldest.id { made.awaited } else { busy }
  awaited = earlier.filter(id => busy.has(id))
  expect not awaited.is_empty() or @assigned_crew(oldest) is not none
  @promise = Promise { pair: oldest.id, awaited }
}

// Only workers that have something to start are woken, and none of those is left asleep.
fn World.wake_workers(edit self) {
  promised = @jobs.filter_map(job => @assigned_crew(job)).flat_map(members)
  called = @workers.filter(each => each.job is not none and not each.has_begun).map(each => each.id)
  while @lab.next_to_wake() is some(id) {
    expect promised.has(id) or called.has(id)
    @worker(id).is_woken = true
  }

  for id in promised + called { expect @worker(id).is_woken }
}

fn World.add_worker(edit self, has: [Size]) {
  @workers.push(Worker { id: @lab.add_worker(Features.of(has)), has: copy has })
}

// Rule 10. Only a change that makes a difference lets the oldest pair wait longer than it was
// promised.
fn World.set_features(edit self, id: WorkerId, has: [Size]) {
  before = @lab
  is_accepted = not @worker(id).has_withdrawn
  expect @lab.set_features(id, Features.of(has)) == is_accepted
  if is_accepted and Set.of(has) != Set.of(@worker(id).has) {
    @worker(id).has = copy has
    @promise = none
  } else {
    @expect_same_answers(before)
  }
}

fn World.expect_same_answers(self, take before: Dispatcher) {
  for Job { id, .. } in @jobs {
    expect @lab.status(id) == before.status(id) and @lab.lacks(id) == before.lacks(id)
    expect @lab.reservation_of(id) == before.reservation_of(id)
  }

  var now = copy @lab
  for _ in 0..=@workers.size { expect now.next_to_wake() == before.next_to_wake() }
}

fn World.submit(edit self, take needs: List<List<Size>>) {
  id = if needs is [first, second] {
    @check_either_order(first, second)
    @lab.submit_pair(Features.of(first), Features.of(second))
  } else {
    @lab.submit(Features.of(needs[0]))
  }

  expect not @ended.has(id) and not @jobs.any(job => job.id == id)
  @jobs.push(Job { id, needs })
}

fn World.start(edit self, id: WorkerId) {
  if @worker(id).has_begun {
    expect @lab.start(id) fails :already_running
    return
  }

  for index in 0..@jobs.size {
    if @assigned_crew(@jobs[index]) is some(crew) and members(crew).has(id) {
      @jobs[index].running_on = crew
      for member in members(crew) { @worker(member).job = @jobs[index].id }
    }
  }

  started = @lab.start(id)
  @worker(id).is_woken = false
  expect started?.job == @worker(id).job
  task = started else return
  crew = members(@job(task.job).running_on else panic("it has started"))
  expect crew[Int(task.role)] == id and task.partner == crew.filter(other => other != id).first()
  @worker(id).has_begun = true
}

fn World.finish(edit self, id: WorkerId) {
  if not @worker(id).has_begun {
    expect @lab.finish(id) fails :not_running
    return
  }

  expect @lab.finish(id) == @leave_job(id)
}

fn World.withdraw(edit self, id: WorkerId) {
  @lab.withdraw(id)
  @worker(id).has_withdrawn = true
  if @worker(id).job is none { _ = @leave_job(id) }
}

fn World.report_failure(edit self, id: WorkerId) {
  @worker(id).has_withdrawn = true
  if @worker(id).job is some(job) {
    @job(job).has_failed = true
    for other in @workers.filter(each => each.job == job and each.id != id and not each.has_begun) {
      _ = @leave_job(other.id)
    }
  }

  expect @lab.report_failure(id) == @leave_job(id)
}

fn World.cancel(edit self, id: JobId) {
  is_unstarted = @job(id).running_on is none
  expect @lab.cancel(id) == is_unstarted
  if is_unstarted { @end(id) }
}

fn World.set_limit(edit self, limit: Size) {
  @limit = limit
  @lab.set_reservation_limit(limit)
}

// Calls that come too late change nothing.
fn World.use_stale_ids(edit self) {
  if @ended.last() is some(id) {
    expect not @lab.cancel(id) and @lab.reservation_of(id) is none
  }

  id = @gone.last() else return
  expect @lab.start(id) fails :gone
  expect @lab.finish(id) fails :gone
  expect @lab.report_failure(id) is none and @lab.reserved_for(id) is none
  expect not @lab.set_features(id, Features.of(feature_numbers))
  @lab.withdraw(id)
}

// Takes a worker off its job if it has one, and returns the ending if it was the job's last worker.
fn World.leave_job(edit self, id: WorkerId) -> Ending? {
  left = @worker(id).job.take()
  @worker(id).has_begun = false
  if @worker(id).has_withdrawn {
    @workers.retain(worker => worker.id != id)
    @gone.push(id)
  }

  job = try left
  if @workers.any(worker => worker.job == job) { return none }
  ending = Ending { job, outcome: if @job(job).has_failed { :failed } else { :finished } }
  @end(job)
  ending
}

fn World.end(edit self, id: JobId) {
  @jobs.retain(job => job.id != id)
  @ended.push(id)
}

// A step's number picks a worker, a job or a limit, or is a mask of features.
type Step =
  | add_worker(u8)
  | set_features(u8, u8)
  | submit(u8)
  | submit_pair(u8, u8)
  | start(u8)
  | finish(u8)
  | withdraw(u8)
  | report_failure(u8)
  | cancel(u8)
  | set_limit(u8)
  | use_stale_ids
  | wake_workers

// These are spread over three words of a mask.
const feature_numbers: [Size; 6] = [0, 1, 2, 65, 3, 130]

fn features_in(mask: u8, kinds: Size) -> List<Size> {
  var features = List<Size>()
  for bit in 0..kinds {
    if ((mask >> bit) & 1) == 1 { features.push(feature_numbers[bit]) }
  }

  features
}

fn World.pick_worker(self, pick: u8) -> WorkerId? {
  if @workers.is_empty() { none } else { @workers[Int(pick) % @workers.size].id }
}

// `kinds` is how many different features there are.
fn World.apply(edit self, step: Step, kinds: Size) {
  if step is :add_worker(_) | :set_features(_, _) | :withdraw(_) | :report_failure(_) {
    for index in 0..@jobs.size { @jobs[index].earlier_crew = @assigned_crew(@jobs[index]) }
  }

  match step {
    :add_worker(has) => @add_worker(features_in(has, kinds))
    :set_features(pick, has) => if @pick_worker(pick) is some(id) {
      @set_features(id, features_in(has, kinds))
    }
    :submit(needs) => @submit([features_in(needs, kinds)])
    :submit_pair(first, second) => @submit([features_in(first, kinds), features_in(second, kinds)])
    :start(pick) => if @pick_worker(pick) is some(id) { @start(id) }
    :finish(pick) => if @pick_worker(pick) is some(id) { @finish(id) }
    :withdraw(pick) => if @pick_worker(pick) is some(id) { @withdraw(id) }
    :report_failure(pick) => if @pick_worker(pick) is some(id) { @report_failure(id) }
    :cancel(pick) => if not @jobs.is_empty() { @cancel(@jobs[Int(pick) % @jobs.size].id) }
    :set_limit(pick) => @set_limit([0, 1, 1, 2, 4, 1000][Int(pick) % 6])
    :use_stale_ids => @use_stale_ids()
    :wake_workers => @wake_workers()
  }

  if step is :add_worker(_) | :withdraw(_) | :report_failure(_) { @promise = none }
  @check_no_pair_starves()
}

type Steps = List<Step> where it.size <= 60

test "it agrees with the model after each of any steps" (steps: Steps) {
  var world = World {}
  for step in steps {
    world.apply(step, 4)
    world.check()
  }
}

fn byte(edit rng: random.Rng) -> u8 { u8(rng.below(256)) }

// Each feature is needed a quarter of the time.
fn sparse(edit rng: random.Rng) -> u8 { byte(edit rng) & byte(edit rng) }

// Keeps the lab near `size` workers, with more jobs than it can hold, so that most steps matter.
fn World.next_step(self, edit rng: random.Rng, size: Size) -> Step {
  if @workers.size < size and rng.chance(0.4) { return :add_worker(byte(edit rng)) }
  if @jobs.size < 2 * size + 4 and rng.chance(0.4) {
    first = sparse(edit rng)
    return if rng.chance(0.35) { :submit_pair(first, sparse(edit rng)) } else { :submit(first) }
  }

  match rng.below(22) {
    0 => :withdraw(byte(edit rng))
    1 => :report_failure(byte(edit rng))
    2 | 3 => :cancel(byte(edit rng))
    4 => :use_stale_ids
    5 | 6 => :wake_workers
    7..=12 => :start(byte(edit rng))
    else => :finish(byte(edit rng))
  }
}

// Checks 200 drawn steps in a small lab with more jobs than it can hold.
fn check_crowded_lab(seed: u32, changes_limit: Bool = false, changes_features: Bool = false) {
  var world = World {}, rng = random.new(seed)
  (size, kinds) = (rng.between(2, 8), rng.between(2, 6))
  for count in 0..200 {
    step = if changes_limit and count % 40 == 0 {
      Step.set_limit(byte(edit rng))
    } else if changes_features and rng.chance(0.2) {
      :set_features(byte(edit rng), byte(edit rng))
    } else {
      world.next_step(edit rng, size)
    }

    world.apply(step, kinds)
    world.check()
  }
}

test "it agrees with the model in a small, crowded lab" (seed: u32) { check_crowded_lab(seed) }

test "it agrees with the model while pairs reserve workers, and the limit changes" (seed: u32) {
  set_time_limit(120s)
  check_crowded_lab(seed, changes_limit: true)
}

test "it agrees with the model while workers' features change" (seed: u32) {
  set_time_limit(120s)
  check_crowded_lab(seed, changes_limit: true, changes_features: true)
}

// Each worker starts its next job as soon as it finishes, which is what starves pairs at limit 0.
test "no pair starves in a busy lab whose workers stay" (seed: u32) {
  set_time_limit(120s)
  var world = World {}, rng = random.new(seed)
  world.set_limit(rng.between(1, 3))
  for _ in 0..rng.between(2, 6) { world.apply(:add_worker(byte(edit rng)), 3) }
  for _ in 0..40 {
    first = sparse(edit rng)
    world.apply(
      if rng.chance(0.2) { :submit_pair(first, sparse(edit rng)) } else { :submit(first) },
      3,
    )
  }

  for _ in 0..60 {
    worker = byte(edit rng)
    for step in [Step.finish(worker), :start(worker)] { world.apply(step, 3) }
  }
}

test "it agrees with the model when the workers fill more than one word" {
  set_time_limit(120s)
  var world = World {}, rng = random.new(each(1, 2))
  world.set_limit(each(0, 4))
  for count in 0..1500 {
    world.apply(world.next_step(edit rng, 80), 6)
    if count % 25 == 0 { world.check() }
  }

  expect world.workers.size > 64
}

// Few jobs start or wait, so pairs have a choice of workers, and often have to make way for others.
test "it agrees with the model in a lab with workers to spare" (seed: u32) {
  set_time_limit(120s)
  var world = World {}, rng = random.new(seed)
  (size, kinds) = (rng.between(4, 12), rng.between(3, 6))
  for _ in 0..size { world.apply(:add_worker(byte(edit rng)), kinds) }
  for _ in 0..100 {
    (pick, first, second) = (byte(edit rng), sparse(edit rng), sparse(edit rng))
    step: Step = match rng.below(if world.jobs.size < size / 2 + 1 { 8 } else { 4 }) {
      0 => :cancel(pick)
      1 => :start(pick)
      2 | 3 => :finish(pick)
      4 | 5 => :submit(first)
      else => :submit_pair(first, second)
    }

    world.apply(step, kinds)
    world.check()
  }
}
