// Piles thousands of jobs up in labs of many shapes, which is when the dispatcher starts to skip
// some. After each call, a textbook matching works out which jobs should have workers.
//
// To try other labs, give it the first seed and the number of labs. With the word `reserving`,
// each lab has a reservation limit that keeps changing. With `changing`, so do its phones'
// features.
import cores
import dispatcher { Crew, Dispatcher, Ending, Features, JobId, Role, WorkerId }
import random

const most_phones = 16
const thread_count = 3

// A set of phones is a mask, with a bit for each index of `Lab.phones`.
type Phones = u64

data Phone { id: WorkerId, has: List<Size>, job: JobId? = none, has_begun: Bool = false }

// A job that hasn't started. Each list has an entry for each role.
data Job { id: JobId, needs: List<List<Size>>, able: List<Phones> }

table Step | weight: F64 {
  submit   | 3.0
  start    | 8.0
  finish   | 8.0
  cancel   | 2.0
  join     | 1.0
  leave    | 0.8
}

type Lab {
  seed: Int,
  rng: random.Rng,
  features: List<Size>,
  size: Size,
  fillers: Size = 0,
  is_reserving: Bool,
  is_changing: Bool,
  limit: Size = 0,
  withdrawn: Set<WorkerId> = Set(),
  dispatcher: Dispatcher = Dispatcher.new(),
  phones: List<Phone?> = List.filled(most_phones, none),
  jobs: List<Job> = [],  // Oldest first.
  ended: List<JobId> = [],

  // These change with each pile.
  slow: Phones = 0,  // The phones that don't finish.
  kinds: List<List<List<Size>>> = [],
  pair_chance: F64 = 0.0,
}

fn only(phone: Size) -> Phones { u64(1) << phone }

// For each phone that has a part, `able` has the phones that could do that part.
type Seating { free: Phones, able: [Phones; most_phones] = [0; most_phones] }

fn Seating.seat(edit self, able: Phones, edit untried: Phones) -> Bool {
  while (able & untried) != 0 {
    phone = (able & untried).trailing_zeros()
    untried &= ~only(phone)

    // allow(may-not-terminate): each level tries another phone.
    if (@free & only(phone)) != 0 or @seat(@able[phone], edit untried) {
      @free &= ~only(phone)
      @able[phone] = able
      return true
    }
  }

  false
}

// Seats all of these roles, or none of them.
fn Seating.add(edit self, roles: [Phones], idle: Phones) -> Bool {
  if @free == 0 or roles.any(able => (able & idle) == 0) { return false }
  var attempt = self
  for able in roles {
    var untried = idle
    if not attempt.seat(able, edit untried) { return false }
  }

  self = attempt
  true
}

// A role that needs nothing could be left to a filler.
fn Lab.is_possible_pair(self, job: Job, staff: Phones) -> Bool {
  if job.needs.size == 1 { return false }
  var seating = Seating { free: staff }
  for role, needs in job.needs {
    if needs.is_empty() and @fillers > 0 { continue }
    if not seating.add([job.able[role]], staff) { return false }
  }

  true
}

fn members(crew: Crew) -> List<WorkerId> {
  if crew.second is some(second) { [crew.first, second] } else { [crew.first] }
}

fn Lab.check(self, is_true: Bool, what: Str) {
  if not is_true { panic("in lab {@seed}, expected that {what}") }
}

fn Lab.phones_where(self, test: fn(Phone) -> Bool) -> Phones {
  var found: Phones = 0
  for index, entry in @phones {
    if entry is some(phone) and test(phone) { found |= only(index) }
  }

  found
}

fn Lab.able_for(self, needs: [List<Size>]) -> List<Phones> {
  needs.map(role => @phones_where(phone => role.all(feature => phone.has.has(feature))))
}

fn Lab.check_assignments(self) {
  idle = @phones_where(phone => phone.job is none)
  staff = @phones_where(phone => not @withdrawn.has(phone.id))
  var seating = Seating { free: idle }, unpromised = idle, entitled_count = 0
  for job in @jobs {
    status = @dispatcher.status(job.id)
    if not seating.add(job.able, idle) {
      @check(status is :waiting, "a job waits if the older ones leave it no room")
      var due: Role? = none
      if entitled_count < @limit and @is_possible_pair(job, staff) {
        entitled_count += 1
        for role in Role.all {
          if due is none and seating.add([job.able[Int(role)]], idle) { due = role }
        }
      }

      if @is_reserving {
        @check(
          @dispatcher.reservation_of(job.id)?.role == due,
          "an entitled pair reserves the first role that fits",
        )
      }

      continue
    }

    crew = if status is :assigned(workers) { members(workers) } else { [] }
    @check(crew.size == job.able.size, "a job that fits has a worker for each role")
    for role, id in crew {
      phone = @phones_where(each => each.id == id)
      @check((phone & job.able[role] & unpromised) != 0, "each role has a suitable phone to itself")
      unpromised &= ~phone
    }
  }
}

fn Lab.check_old_id(edit self) {
  id = @rng.choice(@ended) else return
  is_over = @dispatcher.status(id) is :ended and @dispatcher.lacks(id).is_empty()
  is_canceled = @dispatcher.cancel(id)
  @check(is_over and not is_canceled, "an old id doesn't find the job that has its slot")
}

fn Lab.pick(edit self, among: Phones) -> Size? { @rng.choice(Features.of_mask(among).list()) }

// Most needs are modeled on one of these phones. The rest may be more than any phone has.
fn Lab.any_needs(edit self, models: Phones) -> List<List<Size>> {
  List.filled_by(1 + Int(@rng.chance(@pair_chance)), _ => {
    var choices = copy @features
    if @rng.chance(0.97) and @pick(models) is some(index) and @phones[index] is some(phone) {
      choices = phone.has
    }

    count = @rng.between((choices.size + 1) / 2, choices.size)
    @rng.sample(choices, count)
  })
}

fn Lab.submit(edit self, take needs: List<List<Size>>) {
  id = if needs is [first, second] {
    @dispatcher.submit_pair(Features.of(first), Features.of(second))
  } else {
    @dispatcher.submit(Features.of(needs[0]))
  }

  @jobs.push(Job { id, able: @able_for(needs), needs })
}

// Old jobs are the likeliest to have workers, or others in line behind them.
fn Lab.cancel(edit self) {
  if @jobs.is_empty() { return }
  from = @rng.below(if @rng.chance(0.3) { min(@jobs.size, 4) } else { @jobs.size })
  assigned = @jobs[from..].find_where(job => @dispatcher.status(job.id) is :assigned(_)) else 0
  id = @jobs.remove(from + assigned * @rng.below(2)).id
  is_canceled = @dispatcher.cancel(id)
  @check(is_canceled, "a job that hasn't started can be canceled")
  @ended.push(id)
}

fn Lab.start(edit self) {
  id = @dispatcher.next_to_wake() else {
    is_any_left = @jobs.any(job => @dispatcher.status(job.id) is :assigned(_))
    return @check(not is_any_left, "every phone that has a job is woken")
  }

  task = @dispatcher.start(id) else return @check(false, "a woken phone has a task")
  is_new = @jobs.any(job => job.id == task.job)
  @jobs.retain(job => job.id != task.job)
  for edit entry in @phones {
    edit phone = entry else continue
    if is_new and (phone.id == id or phone.id == task.partner) { phone.job = task.job }
    if phone.id == id { phone.has_begun = true }
  }

  has_it = @phones_where(phone => phone.id == id and phone.job == task.job) != 0
  @check(has_it, "a job only starts once")
}

fn Lab.finish(edit self) {
  index = @pick(@phones_where(phone => phone.has_begun) & ~@slow) else return
  edit phone = @phones[index] else return
  (phone.job, phone.has_begun) = (none, false)
  @record(@dispatcher.finish(phone.id))
}

// Some sets are just what the pile is waiting for.
fn Lab.any_features(edit self) -> List<Size> {
  var has = @features.filter(_ => @rng.chance(0.5))
  if @rng.chance(0.2) and @rng.choice(@kinds) is some(kind) { has = kind[@rng.below(kind.size)] }
  has
}

fn Lab.join(edit self) {
  index = @phones[..@size].find_where(entry => entry is none) else return
  has = @any_features()
  @phones[index] = Phone { id: @dispatcher.add_worker(Features.of(has)), has }
  @note_features(index, has)
}

fn Lab.change_features(edit self) {
  (index, has) = (@rng.below(@size), @any_features())
  edit phone = @phones[index] else return
  is_accepted = @dispatcher.set_features(phone.id, Features.of(has))
  if is_accepted { phone.has = has }
  @check(is_accepted != @withdrawn.has(phone.id), "only a withdrawn phone can't be changed")
  if is_accepted { @note_features(index, has) }
  @check_assignments()
}

fn Lab.note_features(edit self, index: Size, has: [Size]) {
  for edit job in @jobs {
    for role, needs in job.needs {
      job.able[role] &= ~only(index)
      if needs.all(feature => has.has(feature)) { job.able[role] |= only(index) }
    }
  }
}

fn Lab.leave(edit self) {
  id = @phones[@rng.below(@size)]?.id else return
  if @rng.chance(0.5) { return @record(@dispatcher.report_failure(id)) }
  @dispatcher.withdraw(id)
  _ = @withdrawn.add(id)
  @record(none)
}

fn Lab.change_limit(edit self) {
  @limit = [0, 1, 1, 2, 4, 4, 40, 5000][@rng.below(8)]
  @dispatcher.set_reservation_limit(@limit)
  @check_assignments()
}

fn Lab.record(edit self, ending: Ending?) {
  if ending is some(Ending { job, .. }) { @ended.push(job) }
  for edit entry in @phones {
    edit phone = entry else continue
    if phone.job == ending?.job { phone.job = none }
    if not @dispatcher.has_worker(phone.id) { entry = none }
  }
}

// Makes some phones slow, and piles up jobs that are modeled on them.
fn Lab.pile_up(edit self) {
  everyone = @phones_where(_ => true)
  models = everyone & @rng.next()
  @slow = models & (@rng.next() | @rng.next())
  @pair_chance = [0.05, 0.5, 0.95][@rng.below(3)]
  @kinds = List.filled_by([1, 4, 300][@rng.below(3)], _ => @any_needs(models))
  for _ in @jobs.size..@rng.below(2500) {
    is_odd = @rng.chance(0.01)
    @submit(if is_odd { @any_needs(everyone) } else { @kinds[@rng.below(@kinds.size)] })
  }
}

fn Lab.take_steps(edit self, count: Size) {
  weights = Step.all.map(step => step.weight * (0.02 + @rng.float().powi(2)))
  for _ in 0..count {
    match Step.all[@rng.weighted(weights) else panic("every step has some weight")] {
      :submit => @submit(@any_needs(@phones_where(_ => true)))
      :start => @start()
      :finish => @finish()
      :cancel => @cancel()
      :join => @join()
      :leave => @leave()
    }

    @check_old_id()
    @check_assignments()
    if @is_reserving and @rng.chance(0.01) { @change_limit() }
    if @is_changing and @rng.chance(0.1) { @change_features() }
  }
}

fn play(seed: Int, is_reserving: Bool, is_changing: Bool) {
  var rng = random.new(seed)
  spacing = [1, 1, 17, 64][rng.below(4)]
  features = List.filled_by(rng.between(2, 10), number => Size(number * spacing))
  var lab = Lab {
    seed,
    features,
    size: rng.between(3, most_phones),
    is_reserving,
    is_changing,
    rng,
  }

  // Workers that never finish push the phones' slots across the edge of a word, or of a vector.
  lab.fillers = [0, 60, 124, 508][seed % 4]
  for _ in 0..lab.fillers {
    worker = lab.dispatcher.add_worker(Features.of([]))
    _ = lab.dispatcher.submit(Features.of([]))
    _ = lab.dispatcher.start(worker)
  }

  for _ in 0..3 { lab.join() }
  for _ in 0..6 {
    lab.pile_up()
    lab.take_steps(400)
  }
}

fn main() {
  numbers = Env.args().filter_map(arg => arg.to_int())
  (first, count) = (numbers.get(0) else 0, numbers.get(1) else 300)
  is_reserving = Env.args().any(arg => arg == "reserving")
  is_changing = Env.args().any(arg => arg == "changing")
  cores.each(thread_count, thread => {
    for seed in first + thread..first + count by thread_count {
      play(seed, is_reserving, is_changing)
    }
  })
}
