// Runs a pile of jobs through a lab on one thread, in one of the ways that a caller might.
import dispatcher { Dispatcher, Features, JobId, WorkerId }
import random
import unix
import ./caller { Order, start_next }
import ./fleet { Fleet }

// - `in_turn`: every woken phone starts, and then the one that has run longest finishes.
// - `in_rounds`: every woken phone starts, and then they all finish.
// - `as_woken`: the next phone to be woken starts and finishes, while the others wait.
// - `newest_first` and `shuffled`: likewise, but it's the last one that was woken, or any.
pub type Pace = in_turn | in_rounds | as_woken | newest_first | shuffled

// What's done to a phone that finishes. A reset changes its features to none and back. Otherwise
// it's withdrawn, just after it finishes or just before, and one like it is added. An upgrade
// adds one that also has a feature from 64 to 127, which is a different one each time.
pub type Upkeep = nothing | reset | replace | replace_early | upgrade

pub data Load {
  phones: List<Features>,
  orders: List<Order>,
  limit: Size = 0,
  pace: Pace = :in_turn,
  upkeep: Upkeep = :nothing,
  upkeep_every: Size = 1,  // In `in_rounds` this counts rounds, and it's for the first phone.
}

// A tenth of the jobs are paired.
pub fn Load.of_fleet(take fleet: Fleet, jobs: Size) -> Load {
  orders = List.filled_by(jobs, _ => fleet.arrival().order())
  Load { phones: fleet.models.map(model => Features.of(model)), orders }
}

pub data Outcome { time: Duration, is_oldest_first: Bool }

type Run {
  load: read Load,
  lab: Dispatcher = Dispatcher.new(),
  features: Map<WorkerId, Features> = Map(),
  woken: Deque<WorkerId> = Deque(),
  ended: List<JobId> = [],
  steps: Int = 0,
  rng: random.Rng = random.new(1),
}

// Returns none once the time is up. It panics unless each job that the lab can run has finished
// once, and the others are still waiting.
pub fn Load.run(self, time_limit: Duration) -> Outcome? {
  var run = Run { load: self }
  run.lab.set_reservation_limit(@limit)
  for has in @phones { run.features[run.lab.add_worker(has)] = has }
  since = cpu_time()
  jobs = @orders.map(order => order.submit_to(edit run.lab))
  while run.step() {
    if run.steps % 256 == 0 and cpu_time() - since > time_limit { return none }
  }

  time = cpu_time() - since
  ended = Set.of(run.ended)
  if ended.size != run.ended.size { panic("a job ended twice") }
  for at, job in jobs {
    if not ended.has(job) and (run.lab.status(job) != :waiting or @can_run(@orders[at])) {
      panic("{job} was lost or left waiting")
    }
  }

  Outcome { time, is_oldest_first: run.ended == jobs }
}

// Unlike the wall clock, this doesn't count the scripts that run beside this one.
fn cpu_time() -> Duration {
  Duration.from_ms(unix.Process.read_clock(:thread) / 1_000_000)
}

fn Load.can_run(self, order: Order) -> Bool {
  for at, phone in @phones {
    if not phone.has_all(order.first) { continue }
    second = order.second else return true
    for other_at, other in @phones {
      if other_at != at and other.has_all(second) { return true }
    }
  }

  false
}

// Returns false once there's nothing left to do.
fn Run.step(edit self) -> Bool {
  starts_all = @load.pace is :in_turn | :in_rounds
  if starts_all {
    while start_next(edit @lab) is some((phone, _)) { @woken.push_back(phone) }
  } else {
    while @lab.next_to_wake() is some(phone) {
      @woken.push_back(phone)
      if @load.pace is :as_woken { break }
    }
  }

  if @woken.is_empty() { return false }
  if @load.pace is :shuffled {
    (at, last) = (@rng.below(@woken.size), @woken.size - 1)
    chosen = @woken[at]
    @woken[at] = @woken[last]
    @woken[last] = chosen
  }

  phone = (if starts_all { @woken.pop_front() } else { @woken.pop_back() }) else return false
  if not starts_all and (not @lab.has_worker(phone) or @lab.start(phone) is none) { return true }
  @steps += 1
  upkeep = if @steps % @load.upkeep_every == 0 { @load.upkeep } else { :nothing }
  if upkeep is :replace_early { @lab.withdraw(phone) }
  @finish(phone)
  while @load.pace is :in_rounds and @woken.pop_front() is some(other) { @finish(other) }
  @keep_up(phone, upkeep)
  true
}

fn Run.finish(edit self, phone: WorkerId) {
  if @lab.finish(phone) is some(ending) { @ended.push(ending.job) }
}

fn Run.keep_up(edit self, phone: WorkerId, upkeep: Upkeep) {
  match upkeep {
    :nothing => {}
    :reset => for has in [Features.of([]), @features[phone]] {
      if not @lab.set_features(phone, has) { panic("a change was refused") }
    }
    :replace | :replace_early | :upgrade => {
      @lab.withdraw(phone)
      usual = @features.swap_remove(phone) else panic("the phone was added")
      var has = usual
      if upkeep is :upgrade { has.add(64 + @steps % 64) }
      @features[@lab.add_worker(has)] = usual
    }
  }
}
