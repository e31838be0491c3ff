// Simulates a busy lab, to show how long each kind of job waits at each reservation limit.
import dispatcher { Dispatcher, Features, JobId, WorkerId }
import random
import ./caller { start_next }

const phone_count = 40
const nfc_phone_count = 8
const job_count = 2_000_000
const task_minutes = 5.0  // On average.

table Kind | share: F64 | phones: F64 {
  nfc_pair | 0.03       | 2.0
  nfc      | 0.05       | 1.0
  plain    | 0.92       | 1.0
}

// Times are in minutes.
type Lab {
  dispatcher: Dispatcher = Dispatcher.new(),
  rng: random.Rng = random.new(1),
  now: F64 = 0.0,
  unstarted: Map<JobId, (Kind, F64)> = Map(),  // With the time that each arrived.
  running: List<(WorkerId, F64)> = [],         // With the time that each will finish.
  waits: [List<F64>; 3] = [[], [], []],        // By kind.
}

fn Lab.any_time(edit self, mean: F64) -> F64 { @now - mean * (1.0 - @rng.float()).ln() }

fn Lab.submit(edit self) {
  kind = Kind.all[@rng.weighted(Kind.all.map(each => each.share)) else panic("each has a share")]
  needs = Features.of_mask(if kind is :plain { 0 } else { 1 })
  job = if kind is :nfc_pair {
    @dispatcher.submit_pair(needs, needs)
  } else {
    @dispatcher.submit(needs)
  }

  @unstarted[job] = (kind, @now)
}

fn Lab.run_until(edit self, time: F64) {
  loop {
    while start_next(edit @dispatcher) is some((phone, task)) {
      @running.push((phone, @any_time(task_minutes)))
      if @unstarted.swap_remove(task.job) is some((kind, since)) {
        @waits[Int(kind)].push(@now - since)
      }
    }

    next = @running.find_min_by(((_, end)) => end) else break
    if @running[next].1 > time { break }
    (done, ended) = @running.swap_remove(next)
    @now = ended
    _ = @dispatcher.finish(done)
  }

  @now = time
}

fn report(load: F64, limit: Size) {
  var lab = Lab {}
  lab.dispatcher.set_reservation_limit(limit)
  for phone in 0..phone_count {
    _ = lab.dispatcher.add_worker(Features.of_mask(if phone < nfc_phone_count { 1 } else { 0 }))
  }

  gap = task_minutes * Kind.all.sum(kind => kind.share * kind.phones) / (load * F64(phone_count))
  for _ in 0..job_count {
    lab.submit()
    arrival = lab.any_time(gap)
    lab.run_until(arrival)
  }

  means = lab.waits.map(waits => (waits.sum() / F64(waits.size)).to_fixed(1))
  Console.print(
    "load {load}, limit {limit}: pairs wait {means[0]} minutes, NFC jobs {means[1]} and plain jobs {means[2]}"
  )
}

fn main() {
  for load in [0.9, 0.95, 0.98] {
    for limit in [0, 1, 2, 4] { report(load, limit) }
  }
}
