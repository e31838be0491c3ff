// Times a busy lab on one thread. Jobs arrive in a steady stream and in bursts, some are canceled
// or asked what they lack, and phones come and go. Making up the jobs isn't timed.
//
// The times go to standard error. The counts go to standard output, and no tuning may change them.
import dispatcher { Dispatcher, Ending, Features, JobId, WorkerId }
import random
import ./caller { start_woken }
import ./fleet { Arrival, Fleet, Mix }

const burst_size = 106_000  // This leaves 100,000 waiting after the cancels.
const stream_size = 144_000

data Counts {
  submitted: Int = 0,
  finished: Int = 0,
  failed: Int = 0,
  canceled: Int = 0,
  shortages: Int = 0,
}

type Lab {
  fleet: Fleet,
  dispatcher: Dispatcher = Dispatcher.new(),
  rng: random.Rng = random.new(2),
  phones: List<WorkerId> = [],
  running: List<WorkerId> = [],
  arrivals: List<Arrival> = [],
  next_arrival: Size = 0,
  to_cancel: List<JobId> = [],
  to_ask: List<JobId> = [],
  counts: Counts = Counts {},
  untimed: Duration = 0s,
}

fn Lab.new(take fleet: Fleet) -> Lab {
  var lab = Lab { fleet }
  for model in lab.fleet.models {
    lab.phones.push(lab.dispatcher.add_worker(Features.of(model)))
  }

  lab
}

fn Lab.submit(edit self) {
  if @next_arrival == @arrivals.size { @replace_a_phone() }
  arrival = @arrivals[@next_arrival]
  job = arrival.order().submit_to(edit @dispatcher)
  if arrival.is_canceled { @to_cancel.push(job) }
  if arrival.is_asked { @to_ask.push(job) }
  @next_arrival += 1
  @counts.submitted += 1
}

// Also makes up the jobs that arrive before the next phone is replaced.
fn Lab.replace_a_phone(edit self) {
  since = Clock.monotonic()
  phone = @rng.below(@phones.size)
  if @rng.chance(@fleet.mix.new_model_chance) { @fleet.replace_model(phone) }
  @arrivals.clear()
  for _ in 0..@fleet.mix.jobs_per_replacement { @arrivals.push(@fleet.arrival()) }
  @next_arrival = 0
  @untimed += Clock.monotonic() - since

  if @rng.chance(0.5) {
    @dispatcher.withdraw(@phones[phone])
  } else {
    @count(@dispatcher.report_failure(@phones[phone]))
  }

  @phones[phone] = @dispatcher.add_worker(Features.of(@fleet.models[phone]))
}

fn Lab.count(edit self, ending: Ending?) {
  match (ending else return).outcome {
    :finished => @counts.finished += 1
    :failed => @counts.failed += 1
  }
}

fn Lab.start_all(edit self) {
  while @to_ask.pop() is some(job) { @counts.shortages += @dispatcher.lacks(job).size }
  while @to_cancel.pop() is some(job) { @counts.canceled += Int(@dispatcher.cancel(job)) }
  start_woken(edit @dispatcher, edit @running)
}

fn Lab.finish_one(edit self) {
  if @running.is_empty() { return }
  phone = @running.swap_remove(@rng.below(@running.size))
  if @dispatcher.has_worker(phone) { @count(@dispatcher.finish(phone)) }
}

// Jobs arrive as phones finish, at a rate that keeps 90 to 95% of them running.
fn Lab.stream(edit self, jobs: Size, largest_batch: Size) {
  end = @counts.submitted + jobs
  while @counts.submitted < end {
    busy = @running.size * 100
    arrivals = Int(busy < @phones.size * 90) + Int(busy < @phones.size * 95)
    for _ in 0..=@rng.below(largest_batch) {
      @finish_one()
      for _ in 0..arrivals { @submit() }
    }

    @start_all()
  }
}

// The jobs arrive at once, and are worked off until a quarter of the lab has nothing to do.
fn Lab.burst(edit self, jobs: Size, largest_batch: Size) {
  for _ in 0..jobs { @submit() }
  @start_all()
  while @running.size * 4 > @phones.size * 3 {
    for _ in 0..=@rng.below(largest_batch) { @finish_one() }
    @start_all()
  }
}

table Phase      | is_burst: Bool | is_batched: Bool {
  stream         | false          | false
  burst          | true           | false
  batched_stream | false          | true
  batched_burst  | true           | true
}

// Goes through all of the phases, until at least this many jobs have arrived.
fn Lab.run(edit self, jobs: Size) {
  var times = [0s; 4], sizes = [0; 4]
  while @counts.submitted < jobs {
    for index, phase in Phase.all {
      (since, before) = (Clock.monotonic() - @untimed, @counts.submitted)
      size = min(if phase.is_burst { burst_size } else { stream_size }, jobs.ceil_div(4))
      batch = if phase.is_batched { @phones.size.ceil_div(4) } else { 1 }
      if phase.is_burst { @burst(size, batch) } else { @stream(size, batch) }
      times[index] += Clock.monotonic() - @untimed - since
      sizes[index] += @counts.submitted - before
    }
  }

  each = List.filled_by(4, index => times[index].micros() * 1000 / sizes[index])
  overall = times.sum(time => time.micros()) * 1000 / @counts.submitted
  Log.line("{overall} ns a job: stream {each[0]}, burst {each[1]}, batched {each[2]} and {each[3]}")
}

fn main() -> u8 {
  args = Env.args()
  numbers = args.filter_map(arg => arg.to_int())
  [phones, features, jobs, ..] = numbers else {
    Log.line(
      "usage: lab PHONES FEATURES JOBS [RESERVATION_LIMIT] [skewed | fussy | drifting | restless]"
    )
    return 2
  }

  if phones < 2 or features < 8 or jobs < 1 {
    Log.line("it takes at least two phones, eight features and one job")
    return 2
  }

  mix = Mix.all.first_where(mix => args.any(arg => arg == mix.name)) else Mix.usual
  var lab = Lab.new(Fleet.new(phones, features, mix))
  lab.dispatcher.set_reservation_limit(numbers.get(3) else 0)
  lab.run(jobs)
  Console.print("{lab.counts}")
  0
}
