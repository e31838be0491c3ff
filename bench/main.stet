// Times the dispatcher on one thread. Each worker has each of 32 features with a chance that runs
// from 90% down to 2%, and each job needs up to three features of some worker. A tenth are paired.
import dispatcher { Dispatcher, Features, JobId, WorkerId }
import random
import ./caller { Order, start_woken }

const feature_count = 32

type Lab {
  dispatcher: Dispatcher = Dispatcher.new(),
  rng: random.Rng = random.new(1),
  kinds: List<List<Size>> = [],
  running: List<WorkerId> = [],
  ended: Int = 0,
}

fn Lab.new(workers: Size) -> Lab {
  var lab = Lab {}
  for _ in 0..workers {
    var has = List<Size>()
    for feature in 0..feature_count {
      if lab.rng.chance(0.9 * 0.885.powi(feature)) { has.push(feature) }
    }

    _ = lab.dispatcher.add_worker(Features.of(has))
    lab.kinds.push(has)
  }

  lab
}

// The two halves of a pair are modeled on different workers, so that every job can be run.
fn Lab.orders(edit self, count: Size) -> List<Order> {
  List.filled_by(count, _ => {
    kind = @rng.below(@kinds.size)
    first = @needs(kind)
    Order { first, second: if @rng.chance(0.1) { @needs((kind + 1) % @kinds.size) } else { none } }
  })
}

fn Lab.needs(edit self, kind: Size) -> Features {
  count = @rng.below(4)
  Features.of(@rng.sample(@kinds[kind], min(count, @kinds[kind].size)))
}

fn Lab.finish_one(edit self) {
  worker = @running.swap_remove(@rng.below(@running.size))
  if @dispatcher.finish(worker) is not none { @ended += 1 }
}

// Finishes `batch` tasks at a time, and then starts what has been assigned, until all have ended.
fn Lab.drain(edit self, jobs: Size, batch: Size) {
  loop {
    start_woken(edit @dispatcher, edit @running)
    if @running.is_empty() { break }
    for _ in 0..min(batch, @running.size) { @finish_one() }
  }

  if @ended != jobs { panic("only {@ended} of {jobs} jobs ended") }
}

fn report(what: Str, since: MonotonicTime, count: Size) {
  each = (Clock.monotonic() - since).micros() * 1000 / count
  Console.print("  {what.pad_end(58)}{each.with_commas().pad_start(9)} ns")
}

fn time_steady_load(workers: Size, jobs: Size) {
  var lab = Lab.new(workers)
  orders = lab.orders(jobs)
  since = Clock.monotonic()
  for order in orders {
    _ = order.submit_to(edit lab.dispatcher)
    start_woken(edit lab.dispatcher, edit lab.running)
    while lab.running.size > workers / 2 { lab.finish_one() }
  }

  lab.drain(jobs, 1)
  report("submit, start and finish a job, with half the lab busy", since, jobs)
}

fn time_backlog(workers: Size, jobs: Size, batch: Size) {
  var lab = Lab.new(workers)
  orders = lab.orders(jobs)
  var since = Clock.monotonic()
  for order in orders { _ = order.submit_to(edit lab.dispatcher) }
  if batch == 1 {
    report("submit a job, with all of them arriving at once", since, jobs)
  }

  since = Clock.monotonic()
  lab.drain(jobs, batch)
  report("start and finish one of those, {batch} at a time", since, jobs)
}

// Nothing is ever started, so every worker has an assignment that a search may have to move.
fn time_cancels(workers: Size, jobs: Size) {
  var lab = Lab.new(workers)
  orders = lab.orders(jobs)
  var ids = Deque<JobId>()
  since = Clock.monotonic()
  for order in orders {
    ids.push_back(order.submit_to(edit lab.dispatcher))
    if ids.size > 2 * workers and ids.pop_front() is some(id) { _ = lab.dispatcher.cancel(id) }
  }

  report("submit and cancel a job, with every worker assigned", since, jobs)
}

fn main() -> u8 {
  [workers, jobs] = Env.args().filter_map(arg => arg.to_int()) else {
    Log.line("usage: bench WORKERS JOBS")
    return 2
  }

  if workers < 2 or jobs < 1 {
    Log.line("it takes at least two workers and one job")
    return 2
  }

  Console.print("{workers.with_commas()} workers and {jobs.with_commas()} jobs")
  time_steady_load(workers, jobs)
  time_backlog(workers, jobs, 1)
  time_backlog(workers, jobs, max(2, workers / 4))
  time_cancels(workers, jobs)
  0
}
