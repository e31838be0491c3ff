// Looks for lost wake-ups. A dozing thread finds its own work within 10 ms, which hides them from a
// test that only waits for the result. Here the clock moves on by just a moment after each burst of
// calls, and by then nothing may be left for any waiting thread to do.

import cores
import dispatcher { Features, JobId, Task, WorkerId }
import random
import sim
import tasks
import dispatcher/pool

const phone_count = 5
const collector_count = 2
const tick = 2ms  // Sleeps are rounded up to 1 ms, and a doze is a whole number of ticks.
const ticks = 80

// An order is how many ticks its job takes.
locked port Lab = pool.Pool<Int>
locked port Facts = Ledger { change, read }

// What each thread is doing, as far as the thread itself can tell.
data Ledger {
  serving: Set<WorkerId> = Set(),
  busy: Set<WorkerId> = Set(),
  has_run: Set<(JobId, WorkerId)> = Set(),
  collectors: Int = 0,
  reported: Set<JobId> = Set(),
  is_over: Bool = false,
}

type Event =
  | joined(WorkerId)
  | began(WorkerId, Task)
  | finished(WorkerId)
  | left(WorkerId)
  | collecting
  | collected(JobId)
  | done_collecting
  | over

fn Ledger.change(edit self, event: Event) {
  match event {
    :joined(worker) => _ = @serving.add(worker)
    :began(worker, task) => expect @busy.add(worker) and @has_run.add((task.job, worker))
    :finished(worker) => _ = @busy.swap_remove(worker)
    :left(worker) => _ = @serving.swap_remove(worker)
    :collecting => @collectors += 1
    :collected(job) => expect @reported.add(job)
    :done_collecting => @collectors -= 1
    :over => @is_over = true
  }
}

fn Ledger.read(self) -> Ledger { self }

with Lab = pool.new<Int>(), Facts = Ledger {}

// Most pauses are short enough for the other threads to keep dozing.
fn any_pause(edit rng: random.Rng) -> Int { [0, 0, 0, 1, 1, 1, 2, 3, 12][rng.below(9)] }

fn pause(count: Int) {
  if count > 0 { _ = tasks.sleep(tick * count) }
}

// How a call of the pool is cut off, if it takes more than some ticks.
type Cutoff = deadline(Int) | cancel(Int) | stop(Int)

fn any_cutoff(edit rng: random.Rng) -> Cutoff {
  count = 1 + any_pause(edit rng) * rng.between(1, 3)
  [Cutoff.deadline(count), :cancel(count), :stop(count), :stop(count)][rng.below(4)]
}

fn until(cutoff: Cutoff?, call: concurrent fn()) {
  match cutoff else return call() {
    :deadline(count) => tasks.limit_waits(tick * count, call)
    :cancel(count) => tasks.cancel_when(call, () => pause(count))
    :stop(count) => tasks.isolated(() => tasks.cancel_when(call, () => {
      if tasks.sleep(tick * count) is :woke { panic("another task on the thread fell over") }
    })) catch _ {}
  }
}

fn serve_phone(worker: WorkerId) {
  pool.serve(Lab, worker, (task, length) => {
    Facts.change(:began(worker, task))
    pause(length)
    Facts.change(:finished(worker))
  }) catch _ {
    panic("a phone's tasks don't fail")
  }
}

fn run_phone(edit rng: random.Rng, has_cutoffs: Bool) {
  while not Facts.read().is_over {
    worker = Lab.add_worker(Features.of_mask(rng.next() % 4))
    Facts.change(:joined(worker))
    until(if has_cutoffs { any_cutoff(edit rng) } else { none }, () => serve_phone(worker))
    Facts.change(:left(worker))
    pause(any_pause(edit rng))
  }
}

fn collect_reports(edit rng: random.Rng, has_cutoffs: Bool) {
  while not Facts.read().is_over {
    Facts.change(:collecting)
    cutoff = if has_cutoffs { any_cutoff(edit rng) } else { :deadline(1 + any_pause(edit rng)) }

    // A report is recorded inside, since a stop that comes later would discard it as a result.
    until(cutoff, () => if pool.next_report(Lab) is some(report) {
      Facts.change(:collected(report.job))
    })

    Facts.change(:done_collecting)
    pause(any_pause(edit rng))
  }
}

type Caller { rng: random.Rng, jobs: List<JobId> = [], dismissed: Set<WorkerId> = Set() }

fn Caller.needs(edit self) -> Features { Features.of_mask(@rng.next() & @rng.next() & 3) }

fn Caller.make_a_call(edit self) {
  match @rng.below(13) {
    0..=4 => @jobs.push(Lab.submit(@needs(), any_pause(edit @rng) / 2))
    5 | 6 => @jobs.push(Lab.submit_pair(@needs(), @needs(), any_pause(edit @rng) / 2))
    7 | 8 => if @jobs.last() is some(job) and Lab.cancel(job) is not none { _ = @jobs.pop() }
    9 => Lab.set_reservation_limit([0, 0, 1, 3][@rng.below(4)])
    10 | 11 => if @rng.choice(Facts.read().serving.keys()) is some(worker) {
      is_accepted = Lab.set_features(worker, Features.of_mask(@rng.next() % 4))
      expect not (is_accepted and @dismissed.has(worker))
    }
    else => {
      worker = @rng.choice(Facts.read().serving.keys()) else return
      if @rng.chance(0.5) { Lab.withdraw(worker) } else { Lab.report_failure(worker) }
      _ = @dismissed.add(worker)
    }
  }
}

fn Caller.expect_nothing_left_to_do(self) {
  facts = Facts.read()
  for worker in facts.serving { expect facts.busy.has(worker) or not @dismissed.has(worker) }
  for job in @jobs {
    status = Lab.status(job)
    expect status is not :assigned(_)
    if status is :ended { expect facts.reported.has(job) or facts.collectors == 0 }
    if status is :running(crew) {
      members = [crew.first, crew.second else crew.first]
      expect members.all(each => facts.has_run.has((job, each)))
      expect members.any(each => facts.busy.has(each) and facts.serving.has(each))
    }
  }
}

// The other threads only act on a tick, so halfway between two they should all be at rest.
fn Caller.run(edit self) {
  end = Clock.monotonic() + tick * ticks
  while Clock.monotonic() < end {
    for _ in 0..@rng.below(5) { @make_a_call() }
    _ = tasks.sleep(tick / 2)
    @expect_nothing_left_to_do()
    _ = tasks.sleep(tick / 2)
    pause(any_pause(edit @rng))
  }

  _ = tasks.sleep(tick / 2)
  Facts.change(:over)
  for worker in Facts.read().serving { Lab.withdraw(worker) }
}

fn play(seed: u32, has_cutoffs: Bool) {
  simulate(only: [], () => {
    sim.set_max_delay(0s)
    if has_cutoffs { sim.allow_panics(1000) }
    cores.each(1 + collector_count + phone_count, thread => {
      var caller = Caller { rng: random.new(Int(seed) * 16 + thread) }
      match thread {
        0 => caller.run()
        _ if thread <= collector_count => collect_reports(edit caller.rng, has_cutoffs)
        else => run_phone(edit caller.rng, has_cutoffs)
      }
    })
  })
}

test "no thread has to find its own work, however the threads are ordered" (seed: u32) {
  play(seed, has_cutoffs: false)
}

test "no job or report is held up by a thread that has gone, however it went" (seed: u32) {
  play(seed, has_cutoffs: true)
}
