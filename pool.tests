import cores
import sim

locked port Lab = Pool<Int>

// What the workers have actually done.
locked port Runs = RunLog { add, all }

data Run { order: Int, worker: WorkerId, task: Task }
type RunLog { runs: List<Run> = [] }

fn RunLog.add(edit self, run: Run) { @runs.push(run) }

fn RunLog.all(self) -> List<Run> { @runs }

with Lab = new<Int>(), Runs = RunLog {}

data Unplugged {}

const anything = Features.of([])
const camera = Features.of([0])

fn serve_and_log(worker: WorkerId) {
  serve(Lab, worker, (task, order) => {
    Runs.add(Run { order, worker, task })
    _ = tasks.sleep(10ms)
  })
}

fn collect(count: Size) -> List<Report<Int>> {
  List.filled_by(count, _ => next_report(Lab) else panic("the test isn't canceled"))
}

test "on several threads, each job runs once, on workers that have its features" {
  workers = [Lab.add_worker(camera), Lab.add_worker(anything)]
  simulate(only: [], () => cores.each(4, thread => match thread {
    0 | 1 => serve_and_log(workers[thread])
    2 => _ = [Lab.submit(anything, 1), Lab.submit(camera, 2)]
    else => {
      _ = [Lab.submit_pair(anything, camera, 3), Lab.submit(anything, 4)]
      reports = collect(4)
      expect reports.map(report => report.order).sorted() == [1, 2, 3, 4]
      expect reports.all(report => report.outcome == :finished)
      for worker in workers { Lab.withdraw(worker) }
    }
  }))

  runs = Runs.all()
  expect runs.map(run => run.order).sorted() == [1, 2, 3, 3, 4]
  for run in runs {
    if run.order == 2 or run.task.role == :second { expect run.worker == workers[0] }
    if run.order == 3 and run.task.role == :first { expect run.worker == workers[1] }
  }
}

test "no job is lost or run twice, whenever a worker fails and another withdraws" {
  workers = List.filled_by(4, _ => Lab.add_worker(anything))
  simulate(only: [], () => cores.each(6, thread => match thread {
    0..=3 => serve_and_log(workers[thread])
    4 => {
      _ = tasks.sleep(5ms * Sim.below(4))
      Lab.report_failure(workers[Sim.below(2)])
      Lab.withdraw(workers[2])
    }
    else => {
      _ = Lab.submit_pair(anything, anything, 0)
      for order in 1..5 { _ = Lab.submit(anything, order) }
      reports = collect(5)
      expect reports.map(report => report.order).sorted() == [0, 1, 2, 3, 4]
      expect reports.count(report => report.outcome == :failed) <= 1
      for worker in workers { Lab.withdraw(worker) }
      for report in reports {
        roles = Runs.all().filter(run => run.order == report.order).map(run => run.task.role)
        expect Set.of(roles).size == roles.size
        if report.outcome == :finished {
          expect roles.size == if report.order == 0 { 2 } else { 1 }
        }
      }
    }
  }))

  expect tasks.limit_waits(1s, () => next_report(Lab)) is none
}

test "a worker whose task fails or panics is removed, and the order comes back" {
  does_panic = each(false, true)
  if does_panic { sim.allow_panics(1) }
  worker = Lab.add_worker(anything)
  (job, next) = (Lab.submit(anything, 7), Lab.submit(anything, 8))
  if does_panic {
    expect serve(Lab, worker, (_, _) => panic("the screen fell off")) fails tasks.StopReport { .. }
  } else {
    expect serve(Lab, worker, (_, _) => fail Unplugged {}) fails Unplugged {}
  }

  expect next_report(Lab) == Report { job, order: 7, outcome: :failed }
  expect Lab.lacks(next) == [Shortage { role: :first, lack: :any_worker }]
}

test "a job that a cancel interrupts isn't reported as finished" {
  worker = Lab.add_worker(anything)
  _ = Lab.submit(anything, 1)
  _ = tasks.within(1s, () => serve(Lab, worker, (_, _) => { _ = tasks.sleep(1h) }))
  expect next_report(Lab)?.outcome == :failed
}

test "a worker that's canceled while idle gets no more jobs" {
  worker = Lab.add_worker(anything)
  _ = tasks.within(1s, () => serve_and_log(worker))
  expect Lab.status(Lab.submit(anything, 1)) == :waiting
}

// The worker's thread has a second task, whose panic stops both of them.
fn serve_until_stopped(worker: WorkerId, after: Duration) {
  sim.allow_panics(1)
  _ = tasks.isolated(
    () => tasks.all(
      () => serve_and_log(worker),
      () => {
        _ = tasks.sleep(after)
        panic("the phone's log reader fell over")
      },
    )
  ) catch _ {}
}

test "a job fails if a panic elsewhere stops its worker's thread" {
  worker = Lab.add_worker(anything)
  job = Lab.submit(anything, 1)
  serve_until_stopped(worker, 1ms)
  if each(false, true) { expect Lab.status(job) == :ended }
  report = tasks.limit_waits(1s, () => next_report(Lab))
  expect report == Report { job, order: 1, outcome: :failed }
}

test "a worker whose thread was stopped while idle gets no more jobs" {
  serve_until_stopped(Lab.add_worker(anything), 1s)
  expect Lab.lacks(Lab.submit(anything, 1)) == [Shortage { role: :first, lack: :any_worker }]
}

test "a job that's canceled while a worker wakes for it is either run or returned" {
  worker = Lab.add_worker(anything)
  simulate(only: [], () => cores.each(2, thread => if thread == 0 {
    serve_and_log(worker)
  } else {
    returned = Lab.cancel(Lab.submit(anything, 1))
    if returned is none { expect next_report(Lab)?.order == 1 }
    Lab.withdraw(worker)
    _ = tasks.sleep(1s)
    expect Runs.all().size == if returned == 1 { 0 } else { 1 }
  }))
}

test "two tasks can't serve one worker" {
  worker = Lab.add_worker(anything)
  _ = tasks.all(
    () => serve_and_log(worker),
    () => {
      _ = tasks.sleep(1s)
      expect serve_and_log(worker) fails AlreadyServed { .. }
      Lab.withdraw(worker)
    },
  )
}

test "a sleeping worker is woken when another's job moves to it" {
  does_fail = each(false, true)
  (sleeper, unserved) = (Lab.add_worker(camera), Lab.add_worker(anything))
  _ = Lab.submit(anything, 1)
  expect_to_wake(sleeper, () => if does_fail {
    Lab.report_failure(unserved)
  } else {
    Lab.withdraw(unserved)
  })
}

test "a sleeping worker is woken when a new one completes its pair" {
  sleeper = Lab.add_worker(camera)
  _ = Lab.submit_pair(camera, anything, 1)
  expect_to_wake(sleeper, () => { _ = Lab.add_worker(anything) })
}

test "a sleeping worker is woken when a cancel completes its pair" {
  (sleeper, _) = (Lab.add_worker(camera), Lab.add_worker(anything))
  blocker = Lab.submit(anything, 2)
  _ = Lab.submit_pair(camera, anything, 1)
  expect_to_wake(sleeper, () => { _ = Lab.cancel(blocker) })
}

test "a sleeping worker is woken when its reservation ends" {
  Lab.set_reservation_limit(1)
  (busy, sleeper) = (add_busy(camera), Lab.add_worker(camera))
  pair = Lab.submit_pair(camera, camera, 2)
  _ = Lab.submit(camera, 1)
  expect_to_wake(sleeper, () => match each(0..3) {
    0 => Lab.set_reservation_limit(0)
    1 => expect Lab.cancel(pair) == 2
    else => Lab.withdraw(busy)
  })
}

test "a reserved worker is gone once its thread has been stopped" {
  Lab.set_reservation_limit(1)
  (_, worker) = (add_busy(camera), Lab.add_worker(camera))
  pair = Lab.submit_pair(camera, camera, 1)
  expect Lab.reserved_for(worker) == pair
  serve_until_stopped(worker, 1s)
  if each(false, true) { expect Lab.reserved_for(worker) is none }
  expect Lab.reservation_of(pair) is none and Lab.status(pair) == :waiting
}

test "a sleeping worker runs the job that it lacked a feature for, once another thread adds it" {
  (gps, nfc) = (1, 2)
  worker = Lab.add_worker(Features.of([gps]))
  job = Lab.submit(Features.of([nfc]), 1)
  simulate(only: [], () => cores.each(2, thread => if thread == 0 {
    serve_and_log(worker)
  } else {
    _ = tasks.sleep(1s)
    expect Lab.status(job) == :waiting and Lab.set_features(worker, Features.of([gps, nfc]))
    expect next_report(Lab) == Report { job, order: 1, outcome: :finished }
    Lab.withdraw(worker)
  }))

  expect Runs.all().map(run => (run.order, run.worker)) == [(1, worker)]
  expect tasks.limit_waits(1s, () => next_report(Lab)) is none
}

test "a sleeping worker is woken when another loses the feature that its job needs" {
  (sleeper, unserved) = (Lab.add_worker(Features.of([0, 1])), Lab.add_worker(camera))
  _ = Lab.submit(camera, 1)
  expect_to_wake(sleeper, () => { expect Lab.set_features(unserved, anything) })
}

test "a task can change its own worker's features" {
  worker = Lab.add_worker(anything)
  _ = [Lab.submit(camera, 1), Lab.submit(anything, 2)]
  serve(Lab, worker, (_, order) => {
    if order == 1 { Lab.withdraw(worker) }
    expect Lab.set_features(worker, camera) == (order == 2)
  })

  expect collect(2).map(report => (report.order, report.outcome))
    == [(2, :finished), (1, :finished)]
}

test "a change is refused for a worker whose thread has been stopped" {
  worker = Lab.add_worker(anything)
  serve_until_stopped(worker, 1s)
  expect not Lab.set_features(worker, camera)
}

// Adds a worker that has started a job, and never finishes it.
fn add_busy(has: Features) -> WorkerId {
  (worker, _) = (Lab.add_worker(has), Lab.submit(has, 0))
  _ = Lab.next_turn(worker, Lab.attach(worker).waker, false)
  worker
}

// Orders 0 and 1 keep the workers busy for 1 s and 2 s, and order 2 is the pair.
test "a worker that finishes waits for its partner, however many younger jobs there are" {
  set_time_limit(120s)
  Lab.set_reservation_limit(1)
  workers = [Lab.add_worker(camera), Lab.add_worker(camera)]
  for order in 0..2 { _ = Lab.submit(camera, order) }
  cores.each(3, thread => if thread < 2 {
    worker = workers[thread]
    serve(Lab, worker, (task, order) => {
      Runs.add(Run { order, worker, task })
      _ = tasks.sleep(if order < 2 { 1s * (order + 1) } else { 10ms })
    })
  } else {
    _ = tasks.sleep(500ms)
    pair = Lab.submit_pair(camera, camera, 2)
    for order in 3..1003 { _ = Lab.submit(camera, order) }
    _ = tasks.sleep(1s)
    expect Lab.reservation_of(pair) == Reservation { worker: workers[0], role: :first }
    expect Lab.reserved_for(workers[0]) == pair and Runs.all().size == 2
    reports = collect(1003)
    expect reports.map(report => report.order).sorted() == List.filled_by(1003, order => order)
    expect reports.all(report => report.outcome == :finished)
    for worker in workers { Lab.withdraw(worker) }
  })

  expect Runs.all()[2..4].all(run => run.order == 2) and Runs.all().size == 1004
  expect tasks.limit_waits(1s, () => next_report(Lab)) is none
}

// Makes a change once a worker's thread has gone to sleep, and expects it to run order 1 then. The
// thread also has to wake and return when its worker is reported as failed.
fn expect_to_wake(sleeper: WorkerId, change: fn()) {
  _ = tasks.all(
    () => {
      _ = tasks.sleep(1s)
      expect Runs.all().is_empty()
      change()
      _ = tasks.sleep(1s)
      expect Runs.all().map(run => (run.order, run.worker)) == [(1, sleeper)]
      Lab.report_failure(sleeper)
    },
    () => serve_and_log(sleeper),
  )
}

// At 1 ms the other tasks are dozing, and at 1 s they're asleep.
test "a burst of jobs starts every worker at once, and reaches every collector" {
  pause = each(1ms, 1s)
  workers = List.filled_by(6, _ => Lab.add_worker(anything))
  since = Clock.monotonic()
  tasks.each_index(13, task => match task {
    0..=5 => serve(Lab, workers[task], (_, _) => { _ = tasks.sleep(2ms) })
    6..=11 => {
      expect next_report(Lab) is not none
      expect Clock.monotonic() - since < pause + 3ms
    }
    else => {
      _ = tasks.sleep(pause)
      for order in 0..6 { _ = Lab.submit(anything, order) }
      _ = tasks.sleep(1s)
      for worker in workers { Lab.withdraw(worker) }
    }
  })
}

test "a worker whose thread is held up delays another by no more than a doze" {
  (held_up, other) = (Lab.add_worker(camera), Lab.add_worker(anything))
  _ = Lab.next_turn(held_up, Lab.attach(held_up).waker, false)
  _ = tasks.all(
    () => {
      _ = tasks.sleep(each(1ms, 1s))
      _ = [Lab.submit(camera, 1), Lab.submit(anything, 2)]
      _ = tasks.sleep(doze)
      expect Runs.all().map(run => run.order) == [2]
      Lab.withdraw(other)
    },
    () => serve_and_log(other),
  )
}

test "collectors that come and go on several threads each get a report" {
  worker = Lab.add_worker(anything)
  simulate(only: [], () => cores.each(6, thread => {
    _ = tasks.sleep(doze / 2 * Sim.below(5))
    match thread {
      0 => serve(Lab, worker, (_, order) => if order == 2 { Lab.withdraw(worker) })
      1 => for order in 0..3 { _ = Lab.submit(anything, order) }
      2 => expect tasks.limit_waits(0s, () => next_report(Lab)) is none
      else => expect next_report(Lab) is not none
    }
  }))
}

test "a collector that has given up doesn't hold up the workers" {
  worker = Lab.add_worker(anything)
  _ = tasks.all(
    () => {
      expect tasks.limit_waits(1s, () => next_report(Lab)) is none
      for order in 0..3 {
        job = Lab.submit(anything, order)
        _ = tasks.sleep(1ms)
        expect Lab.status(job) == :ended
      }

      Lab.withdraw(worker)
    },
    () => serve(Lab, worker, (_, _) => {}),
  )
}
