// Runs a million waiting jobs, and the longest possible augmenting path, through the built package.
import dispatcher { Crew, Dispatcher, Features, WorkerId }

fn check(is_true: Bool, what: Str) {
  if not is_true { panic("expected that {what}") }
}

// Half of the jobs need a feature that no worker has. They mustn't hold up the others.
fn drain_a_backlog(worker_count: Size, job_count: Size) {
  var lab = Dispatcher.new()
  for n in 0..worker_count { _ = lab.add_worker(Features.of_mask(u64(n % 256))) }
  jobs = List.filled_by(job_count, n => lab.submit(Features.of_mask(u64(n % 512))))
  var running = Deque<WorkerId>(), ended = 0
  loop {
    while lab.next_to_wake() is some(worker) {
      if lab.start(worker) is not none { running.push_back(worker) }
    }

    if lab.finish(running.pop_front() else break) is not none { ended += 1 }
  }

  for n, job in jobs {
    check(lab.status(job) == if n % 512 < 256 { :ended } else { :waiting }, "{job} ran if it could")
  }

  check(ended == jobs.count(job => lab.status(job) == :ended), "each job ended once")
}

// Worker n has features n and n + 1, so the last job fits only if every other job moves.
fn shift_a_chain(length: Size) {
  var lab = Dispatcher.new()
  var workers = List.filled_by(length, n => lab.add_worker(Features.of([n, n + 1])))
  jobs = List.filled_by(length, n => lab.submit(Features.of([n + 1])))
  last = lab.submit(Features.of([0]))
  check(lab.status(last) == :waiting, "the lab is full")
  workers.push(lab.add_worker(Features.of([length])))
  check(lab.status(last) == :assigned(Crew { first: workers[0] }), "the last job has a worker")
  for n, job in jobs {
    check(lab.status(job) == :assigned(Crew { first: workers[n + 1] }), "{job} has moved")
  }
}

fn main() {
  drain_a_backlog(1000, 1_000_000)
  shift_a_chain(2000)
}
