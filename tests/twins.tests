// Makes the same calls on a Dispatcher and on the plain version, and compares all of their answers.

import dispatcher { Crew, Dispatcher, Ending, Features, JobId, Shortage, Status, WorkerId }
import random
import ./plain { Plain }

// The sort of lab to make up. `backlog` is about how many jobs there are at the height of a burst.
data Shape {
  workers: Size,
  features: Size,
  backlog: Size,
  most_needs: Size = 4,
  pair_chance: F64 = 0.1,
  churn: F64 = 0.03,
  change_chance: F64 = 0.0,
  most_reserved: Size = 0,  // The reservation limit keeps changing, up to this.
  spacing: Size = 1,        // Between the features' numbers.
}

data Phone { id: WorkerId, number: Int, has: List<Size> }

type Twins {
  shape: Shape,
  rng: random.Rng,
  fast: Dispatcher = Dispatcher.new(),
  plain: Plain = Plain.new(),
  phones: List<Phone> = [],
  numbers: Map<WorkerId, Int> = Map(),
  running: List<WorkerId> = [],
  jobs: List<(JobId, Int)> = [],
  ended: List<JobId> = [],
  gone: List<WorkerId> = [],
}

fn describe_ending(ending: Ending?) -> Text? { ending.map(each => "{each.job} {each.outcome}") }

fn describe_shortage(shortage: Shortage) -> (Int, Text) {
  lack: Text = match shortage.lack {
    :any_worker => "any_worker"
    :features(missing) => "features {missing.list()}"
    :another_worker => "another_worker"
    :idle_worker => "idle_worker"
  }

  (Int(shortage.role), lack)
}

fn Twins.numbers_of(self, crew: Crew) -> List<Int> {
  second = crew.second else return [@numbers[crew.first]]
  [@numbers[crew.first], @numbers[second]]
}

fn Twins.describe_status(self, status: Status) -> Text {
  match status {
    :waiting => "waiting"
    :assigned(crew) => "assigned {@numbers_of(crew)}"
    :running(crew) => "running {@numbers_of(crew)}"
    :failing(crew) => "failing {@numbers_of(crew)}"
    :ended => "ended"
  }
}

fn Twins.compare_jobs(edit self) {
  @use_old_ids()
  for (id, number) in @jobs {
    expect @describe_status(@fast.status(id)) == @plain.status(number)
    expect @fast.lacks(id).map(describe_shortage) == @plain.lacks(number)
    held = @fast.reservation_of(id)
    expect held.map(each => (@numbers[each.worker], Size(Int(each.role))))
      == @plain.reservation_of(number)
    if @fast.status(id) == :ended { @ended.push(id) }
  }

  @jobs.retain(((id, _)) => @fast.status(id) != :ended)
}

// The plain version isn't told of these calls, so any change that they make shows up later.
fn Twins.use_old_ids(edit self) {
  for id in @ended {
    expect @fast.status(id) == :ended and @fast.lacks(id).is_empty() and not @fast.cancel(id)
  }

  for id in @gone {
    expect @fast.start(id) fails :gone
    expect @fast.finish(id) fails :gone
    expect @fast.report_failure(id) is none
    expect not @fast.set_features(id, Features.of([0]))
    @fast.withdraw(id)
  }
}

// Features run from nearly universal to held by a phone or two.
fn Twins.any_features(edit self) -> List<Size> {
  ratio = (1.0 / F64(@shape.workers + 1)).pow(1.0 / F64(@shape.features))
  var has = List<Size>()
  for feature in 0..@shape.features {
    if @rng.chance(0.95 * ratio.powi(feature * 101 % @shape.features)) {
      has.push(feature * @shape.spacing)
    }
  }

  if @rng.chance(0.2) and @rng.choice(@phones) is some(other) { has = other.has }
  has
}

fn Twins.add_worker(edit self) { @join(@any_features()) }

fn Twins.join(edit self, take has: List<Size>) {
  (id, number) = (@fast.add_worker(Features.of(has)), @plain.add_worker(has))
  expect "{id}" == "worker {number}"
  @numbers[id] = number
  @phones.push(Phone { id, number, has })
}

// The phone gets a whole new set, or some of the features that it has.
fn Twins.change_features(edit self) {
  if @phones.is_empty() { return }
  at = @rng.below(@phones.size)
  has = copy @phones[at].has
  next = if @rng.chance(0.7) { @any_features() } else { has.filter(_ => @rng.chance(0.7)) }
  @set_features(at, next)
}

fn Twins.set_features(edit self, at: Size, take has: List<Size>) {
  Phone { id, number, .. } = copy @phones[at]
  expect @fast.set_features(id, Features.of(has)) == @plain.set_features(number, has)
  @phones[at].has = has
}

fn Twins.remove_worker(edit self) {
  if @phones.is_empty() { return }
  Phone { id, number, .. } = @phones.swap_remove(@rng.below(@phones.size))
  if @rng.chance(0.5) {
    @fast.withdraw(id)
    @plain.withdraw(number)
  } else {
    expect describe_ending(@fast.report_failure(id)) == @plain.report_failure(number)
  }

  expect @fast.has_worker(id) == @plain.has_worker(number)
  if not @fast.has_worker(id) { @gone.push(id) }
}

// Most needs are modeled on a phone. The rest may be more than any phone has.
fn Twins.needs(edit self) -> List<Size> {
  choices = if @rng.chance(0.95) and @rng.choice(@phones) is some(phone) {
    phone.has
  } else {
    List.filled_by(@shape.features, feature => Size(feature * @shape.spacing))
  }

  count = min(@rng.below(@shape.most_needs + 1), choices.size)
  @rng.sample(choices, count)
}

fn Twins.submit(edit self) {
  roles = 1 + Int(@rng.chance(@shape.pair_chance))
  @submit_for(List.filled_by(roles, _ => @needs()))
}

fn Twins.submit_for(edit self, take needs: List<List<Size>>) {
  id = if needs is [first, second] {
    @fast.submit_pair(Features.of(first), Features.of(second))
  } else {
    @fast.submit(Features.of(needs[0]))
  }

  number = @plain.submit(needs)
  expect "{id}" == "job {number}"
  @jobs.push((id, number))
}

fn Twins.cancel(edit self) {
  (id, number) = @rng.choice(@jobs) else return
  expect @fast.cancel(id) == @plain.cancel(number)
}

fn Twins.change_limit(edit self) {
  limit = @rng.between(0, @shape.most_reserved)
  @fast.set_reservation_limit(limit)
  @plain.set_limit(limit)
}

fn Twins.start(edit self, limit: Size) {
  for _ in 0..limit {
    woken = @fast.next_to_wake()
    expect woken.map(id => @numbers[id]) == @plain.next_to_wake()
    id = woken else return
    task = @fast.start(id) else panic("a woken worker has a task")
    part = @plain.start(@numbers[id]) else panic("a woken worker has a part")
    expect "{task.job}" == "job {part.job}" and Int(task.role) == part.role
    @running.push(id)
  }
}

fn Twins.finish(edit self) {
  if @running.is_empty() { return }
  id = @running.swap_remove(@rng.below(@running.size))
  expect @fast.has_worker(id) == @plain.has_worker(@numbers[id])
  if not @fast.has_worker(id) { return }
  expect describe_ending(@fast.finish(id)) == @plain.finish(@numbers[id])
}

// Some phones finish while jobs and phones come and go, and then most of those with a job start it.
fn Twins.play_round(edit self, largest_batch: Size, has_arrivals: Bool) {
  for _ in 0..=@rng.below(largest_batch) {
    @finish()
    while has_arrivals and @rng.chance(0.5) { @submit() }
    if @rng.chance(0.15) { @cancel() }
    if @shape.most_reserved > 0 and @rng.chance(0.1) { @change_limit() }
    while @shape.change_chance > 0.0 and @rng.chance(@shape.change_chance) { @change_features() }
    if @rng.chance(@shape.churn) { @remove_worker() }
    if @rng.chance(@shape.churn * if @phones.size < @shape.workers { 3.0 } else { 0.5 }) {
      @add_worker()
    }
  }

  if @rng.chance(0.3) { @compare_jobs() }
  @start(if @rng.chance(0.8) { 2 * @shape.workers } else { @rng.below(largest_batch + 1) })
}

// Half of the phones join after the first jobs have. Then each phase is a burst or a steady stream,
// in which phones finish either one at a time or in batches, about `finishes` times.
fn play(shape: Shape, seed: Int, phases: Size, finishes: Size) {
  var twins = Twins { shape, rng: random.new(seed) }
  for count in 0..shape.workers {
    twins.add_worker()
    if count >= shape.workers / 2 { twins.submit() }
  }

  for phase in 0..phases {
    (is_burst, is_batched) = (phase % 2 == 0, (seed + phase / 2) % 2 == 0)
    twins.compare_jobs()
    while is_burst and twins.jobs.size < shape.workers + shape.backlog {
      twins.submit()
      if twins.rng.chance(0.2) { twins.start(shape.workers) }
    }

    batch = if is_batched { min(shape.workers / 2 + 1, 24) } else { 1 }
    for _ in 0..2 * finishes / (batch + 1) { twins.play_round(batch, not is_burst) }
  }

  twins.compare_jobs()
}

fn any_small_shape(edit rng: random.Rng) -> Shape {
  Shape {
    workers: rng.between(1, 12),
    features: rng.between(2, 16),
    backlog: rng.below(25),
    most_needs: rng.between(1, 7),
    pair_chance: 0.7 * rng.float(),
    churn: 0.2 * rng.float(),
    spacing: [1, 1, 13, 5000][rng.below(4)],
  }
}

test "it gives the plain answers in any small lab" (seed: u32) {
  set_time_limit(120s)
  var rng = random.new(seed)
  shape = any_small_shape(edit rng)
  play(shape, seed, 4, 30)
  play(Shape { ..shape, most_reserved: rng.between(1, 8) }, seed, 4, 30)
}

test "it gives the plain answers in any small lab whose phones' features change" (seed: u32) {
  set_time_limit(120s)
  var rng = random.new(seed)
  shape = Shape { ..any_small_shape(edit rng), change_chance: 0.6 * rng.float() }
  play(Shape { ..shape, most_reserved: rng.below(8) }, seed, 4, 30)
}

test "it gives the plain answers with hundreds of jobs waiting" {
  set_time_limit(120s)
  play(Shape { workers: 8, features: 12, backlog: 250, pair_chance: 0.35 }, each(1, 2), 4, 180)
}

// The piles are long enough to be leapt over, and their pairs to be lined up.
test "it gives the plain answers with jobs piled up for two busy phones" {
  set_time_limit(120s)
  churn = each(0.005, 0.1)
  shape = Shape { workers: 10, features: 6, backlog: 0, pair_chance: 0.3, churn }
  var twins = Twins { shape, rng: random.new(each(1, 2)) }
  special: List<Size> = [20, 21, 22, 23, 24, 25, 26, 27]
  for _ in 0..2 {
    twins.join(special)
    twins.submit_for([special])
  }

  twins.start(2)
  busy = twins.running.take()
  for _ in 0..8 { twins.add_worker() }
  for count in 0..1400 {
    roles = 1 + Int(count % 5 < 2)
    twins.submit_for(List.filled_by(roles, _ => twins.rng.sample(special, 3)))
    if count % 20 == 0 { twins.submit() }
  }

  for round in 0..120 {
    if round == 80 { twins.running.extend(busy) }
    twins.play_round(1 + round % 4, true)
  }
}

// While a special phone is away, the only possible pairs are a few that are far down the pile.
test "it gives the plain answers while a phone that reserving pairs need keeps dropping out" {
  set_time_limit(120s)
  shape = Shape { workers: 4, features: 6, backlog: 0, churn: 0.0, most_reserved: 3 }
  var twins = Twins { shape, rng: random.new(each(1, 2)) }
  special: List<Size> = [20, 21, 22, 23]
  for _ in 0..2 { twins.join(special) }
  for _ in 0..2 { twins.add_worker() }
  for count in 0..150 {
    twins.submit_for(List.filled_by(2, _ => twins.rng.sample(special, 3)))
    if count % 30 == 29 { twins.submit_for([[], []]) }
  }

  for round in 0..60 {
    twins.change_limit()
    twins.set_features(round % 2, twins.rng.sample(special, twins.rng.below(4)))
    twins.play_round(3, round % 4 == 0)
    twins.compare_jobs()
    twins.set_features(round % 2, special)
    twins.play_round(3, false)
  }
}

// Most phones keep their jobs unstarted, so searches keep running into the same dead ends.
test "it gives the plain answers when woken phones start one at a time" {
  set_time_limit(120s)
  (workers, most_reserved) = each((14, 0), (14, 4), (30, 0), (30, 2))
  shape = Shape { workers, features: 10, backlog: 40, pair_chance: 0.3, most_reserved }
  var twins = Twins { shape, rng: random.new(each(1, 2, 3)) }
  for _ in 0..workers { twins.add_worker() }
  for round in 0..150 {
    while twins.jobs.size < workers + shape.backlog { twins.submit() }
    twins.start(1)
    twins.finish()
    if twins.rng.chance(0.2) { twins.cancel() }
    if twins.rng.chance(0.1) { twins.change_features() }
    if round % 25 == 0 { twins.change_limit() }
    if round % 5 == 0 { twins.compare_jobs() }
  }
}

test "it gives the plain answers in a lab of 64 phones" {
  set_time_limit(120s)
  play(Shape { workers: 64, features: 100, backlog: 100 }, 1, 4, 120)
}

test "it gives the plain answers in a lab of 140 phones" {
  set_time_limit(120s)
  play(Shape { workers: 140, features: 40, backlog: 70, pair_chance: 0.2 }, 1, 4, 60)
}

test "it gives the plain answers in larger labs whose pairs reserve workers" {
  set_time_limit(120s)
  (workers, backlog) = each((8, 200), (140, 70))
  play(Shape { workers, features: 12, backlog, pair_chance: 0.3, most_reserved: 12 }, 1, 4, 60)
}

test "it gives the plain answers in larger labs whose phones' features change" {
  set_time_limit(120s)
  (workers, backlog) = each((8, 200), (140, 70))
  shape = Shape { workers, features: 12, backlog, pair_chance: 0.3, change_chance: 0.3 }
  play(Shape { ..shape, most_reserved: each(0, 12) }, 1, 4, 60)
}

test "it gives the plain answers in a lab of 1,050 phones" {
  set_time_limit(120s)
  play(Shape { workers: 1050, features: 12, backlog: 0 }, 1, 4, 25)
}
