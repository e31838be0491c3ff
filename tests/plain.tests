// A plain dispatcher, which defines every answer that the real one has to give, down to the choice
// of worker and the order of wake-ups. It has no masks or indexes, and remembers nothing from one
// search to the next. It shares no code with the package.

// Workers and jobs are each numbered from 1, and a role is 0 or 1.
pub data Part { job: Int, role: Size }

// A reservation is kept as a pair that's assigned to just one worker.
type State = joining | free | assigned(Part) | called(Part) | running(Part)

type Worker { number: Int, has: List<Size>, state: State = :free, has_withdrawn: Bool = false }

type Job { needs: List<List<Size>>, started_on: List<Int> = [], has_failed: Bool = false }

// A worker's place in `workers` is its slot, and ties go to the lowest slot.
pub type Plain {
  workers: List<Worker?> = [],
  vacant: List<Size> = [],
  last_worker: Int = 0,
  jobs: Map<Int, Job> = Map(),
  last_job: Int = 0,
  freed: List<Size> = [],
  reshuffled: List<Size> = [],  // Workers that have been given part of a pair in a reshuffle.
  to_wake: List<Size> = [],
  rarest_first: List<Size> = [],
  limit: Size = 0,
}

pub fn Plain.new() -> Plain { Plain {} }

fn Plain.worker(self, slot: Size) -> edit Worker { @workers[slot] else panic("it isn't gone") }

fn Plain.slots_where(self, test: fn(Worker) -> Bool) -> List<Size> {
  var slots = List<Size>()
  for slot, entry in @workers {
    if entry is some(worker) and test(worker) { slots.push(slot) }
  }

  slots
}

fn Plain.slot_of(self, number: Int) -> Size? { @workers.find_where(each => each?.number == number) }

fn Worker.part(self) -> Part? {
  match @state {
    :joining | :free => none
    :assigned(part) | :called(part) | :running(part) => part
  }
}

fn Worker.can_run(self, needs: [Size]) -> Bool { needs.all(feature => @has.has(feature)) }

fn Plain.part_on(self, slot: Size) -> Part { @worker(slot).part() else panic("it isn't free") }

fn Plain.needs_of(self, part: Part) -> List<Size> { @jobs[part.job].needs[part.role] }

fn Plain.crew_of(self, job: Int) -> List<Size> {
  @slots_where(each => each.part()?.job == job).sorted_by(slot => @part_on(slot).role)
}

fn Plain.rank_features(edit self) {
  var counts = Map<Size, Int>()
  for slot in @slots_where(each => not each.has_withdrawn) {
    for feature in @worker(slot).has { counts.increment(feature) }
  }

  @rarest_first = counts.keys().sorted_by(feature => (counts[feature], feature))
}

fn Plain.is_rarer(self, slot: Size, than: Size) -> Bool {
  for feature in @rarest_first {
    has = @worker(slot).has.has(feature)
    if has != @worker(than).has.has(feature) { return has }
  }

  false
}

fn Plain.least_rare_free(self, needs: [Size], but: Size? = none) -> Size? {
  able = @slots_where(each => each.state is :free and each.can_run(needs)).filter(at => at != but)
  var best = try able.first()
  for slot in able {
    if @is_rarer(best, slot) { best = slot }
  }

  best
}

// Searches breadth first for a chain of workers that ends at a free one, or failing that, at the
// youngest job within reach that's younger than this one.
fn Plain.find_path(self, part: Part) -> List<Size>? {
  var paths: List<List<Size>> = [[]], seen = Set<Size>(), next: Size = 0
  var youngest = part.job, best: List<Size>? = none
  while next < paths.size {
    path = copy paths[next]
    mover = path.last().map(slot => @part_on(slot)) else part
    needs = @needs_of(mover)
    if @least_rare_free(needs) is some(slot) { return path + [slot] }
    if mover.job > youngest { (youngest, best) = (mover.job, path) }
    for slot in @slots_where(each => each.state is :assigned(_) and each.can_run(needs)) {
      if seen.add(slot) { paths.push(path + [slot]) }
    }

    next += 1
  }

  best
}

// A role that has a free worker goes before one that hasn't. If both want the same one, the role
// that can least do without it goes first. If that's no help, they go by their needs.
fn Plain.roles_in_turn(self, job: Int) -> List<Size> {
  [first, second] = @jobs[job].needs else return [0]
  (a, b) = (@least_rare_free(first), @least_rare_free(second))
  (next_a, next_b) = (@least_rare_free(first, but: a), @least_rare_free(second, but: b))
  is_reversed = if a != b {
    a is none
  } else if next_a is some(mine) {
    next_b.map(theirs => @is_rarer(theirs, mine)) else true
  } else {
    next_b is none and sort_key(second) < sort_key(first)
  }

  if is_reversed { [1, 0] } else { [0, 1] }
}

// This order of needs is arbitrary, and only has to be the same as the real dispatcher's.
fn sort_key(needs: [Size]) -> (Bool, List<Size>) {
  var numbers = needs.sorted()
  is_small = numbers.size <= 4 and numbers.all(number => number < 128)
  if is_small { numbers.grow_to(4, 128) }
  (is_small, numbers.reversed())
}

// Places all of a job's roles, or just one if that's named, or else returns false.
fn Plain.place(edit self, job: Int, only: Size? = none) -> Bool {
  var before = List<(Size, State)>(), bumped = List<Int>(), reshuffled = List<Size>()
  for role in @roles_in_turn(job) {
    if role != (only else role) { continue }
    path = @find_path(Part { job, role }) else {
      for (slot, state) in reverse before { @worker(slot).state = state }
      return false
    }

    var in_hand = State.assigned(Part { job, role })
    for slot in path {
      swap(edit @worker(slot).state, edit in_hand)
      before.push((slot, in_hand))
    }

    if path.size > 1 { reshuffled.extend(path) }
    if in_hand is :assigned(part) { bumped.push(part.job) }
  }

  for (slot, _) in before { _ = @to_wake.push_unique(slot) }
  @reshuffled.extend(reshuffled.filter(slot => @has_half_a_pair(slot)))
  for other in bumped { @release(other) }
  true
}

fn Plain.is_waiting(self, job: Int) -> Bool {
  @jobs[job].started_on.is_empty() and @crew_of(job).size < @jobs[job].needs.size
}

fn Plain.is_possible_pair(self, job: Int) -> Bool {
  [first, second] = @jobs[job].needs else return false
  others = @slots_where(each => not each.has_withdrawn and each.can_run(second))
  @slots_where(each => not each.has_withdrawn and each.can_run(first))
    .any(slot => others.any(other => other != slot))
}

// Returns the pairs that are entitled, and ends the reservations of any others.
fn Plain.entitle(edit self) -> List<Int> {
  var entitled = List<Int>()
  pairs = @jobs.keys().sorted().filter(job => @jobs[job].needs.size == 2 and @is_waiting(job))
  for job in pairs {
    if entitled.size < @limit and @is_possible_pair(job) { entitled.push(job) }
  }

  for job in reverse pairs {
    if not entitled.has(job) { @release(job) }
  }

  entitled
}

// A reservation stays where it is, unless the pair would do better without it.
fn Plain.place_or_reserve(edit self, job: Int) {
  var trial = copy self
  trial.release(job)
  _ = trial.place(job) or trial.place(job, 0) or trial.place(job, 1)
  if trial.roles_of(job) != @roles_of(job) { self = trial }
}

fn Plain.roles_of(self, job: Int) -> List<Size> { @crew_of(job).map(slot => @part_on(slot).role) }

fn Plain.release(edit self, job: Int) {
  for slot in @crew_of(job) { @set_free(slot) }
}

fn Plain.set_free(edit self, slot: Size) {
  if @worker(slot).has_withdrawn {
    @workers[slot] = none
    @vacant.push(slot)
  } else {
    @worker(slot).state = :free
    @freed.push(slot)
  }
}

// Tries every waiting job from the oldest, and then moves jobs off rare workers.
fn Plain.settle(edit self) {
  var entitled = @entitle()
  for job in @jobs.keys().sorted() {
    if not @is_waiting(job) { continue }
    if entitled.has(job) { @place_or_reserve(job) } else { _ = @place(job) }
    if not @crew_of(job).is_empty() { entitled = @entitle() }
  }

  @spare_rare_workers()
}

fn Plain.spare_rare_workers(edit self) {
  loop {
    if @freed.pop() is some(slot) {
      while @workers[slot]?.state == :free and @rarest_replaced_by(slot) is some(rare) {
        expect @spare(rare)
      }
    } else {
      slot = @reshuffled.pop() else return
      if @partner_of(slot) is some(partner) { _ = @spare(slot) or @spare(partner) }
    }
  }
}

fn Plain.has_half_a_pair(self, slot: Size) -> Bool {
  @workers[slot]?.state is some(:assigned(part)) and @jobs[part.job].needs.size == 2
}

fn Plain.partner_of(self, slot: Size) -> Size? {
  if not @has_half_a_pair(slot) { return none }
  @crew_of(@part_on(slot).job).first_where(other => other != slot)
}

// Returns the workers whose parts a free one could take, to let this one go. That's this one, and
// its partner if that could take over from it.
fn Plain.ways_to_spare(self, slot: Size) -> List<Size> {
  partner = @partner_of(slot) else return [slot]
  if @worker(partner).can_run(@needs_of(@part_on(slot))) { [slot, partner] } else { [slot] }
}

fn Plain.spare(edit self, rare: Size) -> Bool {
  var best = rare, way = rare
  for slot in @ways_to_spare(rare) {
    if @least_rare_free(@needs_of(@part_on(slot))) is some(free) and @is_rarer(best, free) {
      (best, way) = (free, slot)
    }
  }

  if best == rare { return false }
  @move(way, best)
  if way != rare { @move(rare, way) }
  true
}

fn Plain.move(edit self, from: Size, to: Size) {
  @worker(to).state = :assigned(@part_on(from))
  _ = @to_wake.push_unique(to)
  @set_free(from)
  if @has_half_a_pair(to) { @reshuffled.push(to) }
}

fn Plain.rarest_replaced_by(self, slot: Size) -> Size? {
  var rarest = slot
  for other in @slots_where(each => each.state is :assigned(_)) {
    if @is_rarer(other, rarest)
        and @ways_to_spare(other).any(way => @worker(slot).can_run(@needs_of(@part_on(way)))) {
      rarest = other
    }
  }

  if rarest == slot { none } else { rarest }
}

pub fn Plain.add_worker(edit self, take has: List<Size>) -> Int {
  @last_worker += 1
  slot = @vacant.pop() else @workers.size
  if slot == @workers.size { @workers.push(none) }
  @workers[slot] = Worker { number: @last_worker, has, state: :joining }
  @rank_features()
  if @limit > 0 { @settle() }  // Other pairs may be possible now.
  @set_free(slot)
  @settle()
  @last_worker
}

// An idle worker is left out until the jobs have settled without it, like one that's joining.
pub fn Plain.set_features(edit self, number: Int, take has: List<Size>) -> Bool {
  slot = @slot_of(number) else return false
  if @worker(slot).has_withdrawn { return false }
  if has.sorted() == @worker(slot).has.sorted() { return true }
  if @worker(slot).state is :assigned(part) { @release(part.job) }
  is_idle = @worker(slot).state is :free
  if is_idle { @worker(slot).state = :joining }
  @worker(slot).has = has
  @rank_features()

  // Pairs that are no longer possible free their workers before any that are now over the limit.
  for job in reverse @jobs.keys().sorted() {
    if @is_waiting(job) and not @is_possible_pair(job) { @release(job) }
  }

  @settle()
  if is_idle {
    @set_free(slot)
    @settle()
  }

  true
}

pub fn Plain.withdraw(edit self, number: Int) {
  slot = @slot_of(number) else return
  @worker(slot).has_withdrawn = true
  @rank_features()
  match @worker(slot).state {
    :free => @set_free(slot)
    :assigned(part) => @release(part.job)
    :joining | :called(_) | :running(_) => {}
  }

  @settle()
}

pub fn Plain.report_failure(edit self, number: Int) -> Text? {
  @withdraw(number)
  slot = try @slot_of(number)
  job = @part_on(slot).job
  @jobs[job].has_failed = true
  ending = @end_task(slot)
  if @crew_of(job) is [partner] and @worker(partner).state is :called(_) {
    return @end_task(partner)
  }

  ending
}

pub fn Plain.submit(edit self, take needs: List<List<Size>>) -> Int {
  @last_job += 1
  @jobs[@last_job] = Job { needs }
  if not @place(@last_job) and @limit > 0 and @entitle().has(@last_job) {
    @place_or_reserve(@last_job)
  }

  @spare_rare_workers()
  @last_job
}

pub fn Plain.set_limit(edit self, limit: Size) {
  @limit = limit
  @settle()
}

// Returns the worker and the role.
pub fn Plain.reservation_of(self, job: Int) -> (Int, Size)? {
  if not @jobs.has(job) or not @is_waiting(job) { return none }
  slot = try @crew_of(job).first()
  (@worker(slot).number, @part_on(slot).role)
}

pub fn Plain.cancel(edit self, job: Int) -> Bool {
  if not @jobs.has(job) or not @jobs[job].started_on.is_empty() { return false }
  @release(job)
  _ = @jobs.swap_remove(job)
  @settle()
  true
}

pub fn Plain.next_to_wake(edit self) -> Int? {
  while @to_wake.min() is some(slot) {
    @to_wake.retain(other => other != slot)
    if @workers[slot]?.state is some(:assigned(part) | :called(part))
        and not @is_waiting(part.job) {
      return @worker(slot).number
    }
  }

  none
}

// The worker has to be there, and not running.
pub fn Plain.start(edit self, number: Int) -> Part? {
  slot = @slot_of(number) else panic("it isn't gone")
  part = try @worker(slot).part()
  if @is_waiting(part.job) { return none }
  if @worker(slot).state is :assigned(_) {
    for member in @crew_of(part.job) {
      @jobs[part.job].started_on.push(@worker(member).number)
      @worker(member).state = :called(@part_on(member))
    }
  }

  @worker(slot).state = :running(part)
  part
}

// The worker has to be running.
pub fn Plain.finish(edit self, number: Int) -> Text? {
  @end_task(@slot_of(number) else panic("it isn't gone"))
}

fn Plain.end_task(edit self, slot: Size) -> Text? {
  job = @part_on(slot).job
  @set_free(slot)
  @settle()
  if not @crew_of(job).is_empty() { return none }
  "job {job} {if (try @jobs.swap_remove(job)).has_failed { "failed" } else { "finished" }}"
}

pub fn Plain.has_worker(self, number: Int) -> Bool { @slot_of(number) is not none }

pub fn Plain.status(self, number: Int) -> Text {
  job = @jobs.get(number) else return "ended"
  if job.has_failed { return "failing {job.started_on}" }
  if not job.started_on.is_empty() { return "running {job.started_on}" }
  crew = @crew_of(number).map(slot => @worker(slot).number)
  if @is_waiting(number) { "waiting" } else { "assigned {crew}" }
}

// Returns each role that's short of something, and what that is.
pub fn Plain.lacks(self, job: Int) -> List<(Int, Text)> {
  if @status(job) != "waiting" { return [] }
  staff = @slots_where(each => not each.has_withdrawn)
  able = @jobs[job].needs.map(needs => staff.filter(slot => @worker(slot).can_run(needs)))
  var found = List<(Int, Text)>()
  for role, needs in @jobs[job].needs {
    if @roles_of(job).has(role) { continue }  // It has a reservation.
    if able[role].is_empty() {
      gaps = staff.map(slot => needs.filter(feature => not @worker(slot).has.has(feature)))
      closest = gaps.min_by(gap => gap.size)
      found.push(
        (role, if closest is some(gap) { "features {gap.sorted()}" } else { "any_worker" })
      )
    } else if role == 1 and able[1].size == 1 and able[0] == able[1] {
      found.push((role, "another_worker"))
    } else if @find_path(Part { job, role }) is none or (role == 1 and found.is_empty()) {
      found.push((role, "idle_worker"))
    }
  }

  found
}
