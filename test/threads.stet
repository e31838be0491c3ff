// Runs many jobs on real threads, while workers keep failing, withdrawing and joining again, and
// the reservation limit and their features keep changing. It panics if a job reaches the wrong
// worker, or if one is lost or run twice.
import cores
import dispatcher { Features, Role, Task, WorkerId }
import random
import tasks
import dispatcher/pool

const phone_count = 32
const submitter_count = 4
const jobs_each = 25_000
const job_count = submitter_count * jobs_each

data Order { number: Size, first: u64, second: u64? }
data Crashed {}

locked port Lab = pool.Pool<Order>
locked port Records = Ledger { join, worker_at, close, add_run, runs_of }

type Ledger {
  workers: List<WorkerId?> = List.filled(phone_count, none),
  is_closed: Bool = false,
  runs: List<[Int; 2]> = List.filled(job_count, [0, 0]),
}

// Returns false if the test is over.
fn Ledger.join(edit self, phone: Size, worker: WorkerId) -> Bool {
  @workers[phone] = worker
  not @is_closed
}

fn Ledger.worker_at(self, phone: Size) -> WorkerId? { @workers[phone] }

fn Ledger.close(edit self) -> List<WorkerId> {
  @is_closed = true
  @workers.filter_map(worker => worker)
}

fn Ledger.add_run(edit self, number: Size, role: Role) { @runs[number][Int(role)] += 1 }

fn Ledger.runs_of(self, number: Size) -> [Int; 2] { @runs[number] }

// A phone's number is the mask of all the features that it can have.
fn run_phone(phone: Size) {
  loop {
    worker = Lab.add_worker(Features.of_mask(u64(phone)))
    if not Records.join(phone, worker) { return Lab.withdraw(worker) }
    pool.serve(Lab, worker, (task, order) => run_task(phone, task, order)) catch Crashed {} {}
  }
}

fn run_task(phone: Size, task: Task, order: Order) {
  needs = if task.role == :first { order.first } else { order.second else panic("it isn't a pair") }
  if (needs & ~u64(phone)) != 0 { panic("phone {phone} got a job that needs {needs}") }
  Records.add_run(order.number, task.role)
  if order.number % 101 == 0 { fail Crashed {} }
}

// No job needs more than four of the five features, so two phones can run each.
fn submit_jobs(submitter: Size) {
  var rng = random.new(submitter)
  for number in submitter * jobs_each..(submitter + 1) * jobs_each {
    first = u64(rng.below(31) & rng.below(31))
    if rng.chance(0.1) {
      second = u64(rng.below(31) & rng.below(31))
      order = Order { number, first, second }
      _ = Lab.submit_pair(Features.of_mask(first), Features.of_mask(second), order)
    } else {
      _ = Lab.submit(Features.of_mask(first), Order { number, first, second: none })
    }

    if number % 20 == 0 { take_features_for_a_moment(edit rng) }
  }
}

fn take_features_for_a_moment(edit rng: random.Rng) {
  phone = rng.below(phone_count)
  worker = Records.worker_at(phone) else return
  was_accepted = Lab.set_features(worker, Features.of_mask(u64(phone) & rng.next()))
  is_accepted = Lab.set_features(worker, Features.of_mask(u64(phone)))
  if is_accepted and not was_accepted { panic("{worker} came back after it had left") }
}

fn supervise() {
  var rng = random.new(99), reported = Set<Size>(), failures = 0
  for count in 0..job_count {
    report = tasks.limit_waits(60s, () => pool.next_report(Lab)) else panic("a job is stuck")
    if not reported.add(report.order.number) { panic("{report.job} was reported twice") }
    if report.outcome == :failed {
      failures += 1
    } else if Records.runs_of(report.order.number) != [1, Int(report.order.second is not none)] {
      panic("{report.job} finished, but didn't run once in each role")
    }

    if count % 500 == 0 { Lab.set_reservation_limit([0, 0, 1, 4][rng.below(4)]) }
    if count % 50 == 0 and Records.worker_at(rng.below(phone_count)) is some(worker) {
      if rng.chance(0.5) { Lab.withdraw(worker) } else { Lab.report_failure(worker) }
    }
  }

  for worker in Records.close() { Lab.withdraw(worker) }

  // Each crash and each reported failure costs at most one job.
  if failures > job_count / 101 + 1 + job_count / 50 { panic("{failures} jobs failed") }
  Console.print("{job_count} jobs ended, and {failures} of them failed")
}

fn main() {
  with Lab = pool.new(), Records = Ledger {} {
    cores.each(phone_count + submitter_count + 1, thread => {
      if thread < phone_count {
        run_phone(thread)
      } else if thread < phone_count + submitter_count {
        submit_jobs(thread - phone_count)
      } else {
        supervise()
      }
    })

    for number in 0..job_count {
      if Records.runs_of(number).any(runs => runs > 1) { panic("job {number} ran twice") }
    }
  }
}
