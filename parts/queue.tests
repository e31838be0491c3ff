import random
import ../features { Features }

// Worker n has feature n. No worker has feature 3 at first. `waiting` has tickets.
type Rig<span> {
  queue: Queue<span>,
  holders: Holders = Holders.new(),
  places: Places = Places.new(),
  jobs: List<Job> = [],
  waiting: Set<Ticket> = Set(),
}

fn Rig.join(edit self, worker: Size, features: [Size]) {
  @holders.add(worker, Features.of(features))
  @queue.welcome(@holders, worker)
}

fn Rig.submit(edit self, feature: Size, second_feature: Size? = none) {
  slot = @places.claim_slot()
  mate = if span == 2 { @places.claim_slot() } else { slot }
  first = @holders.pack(Features.of([feature]), slot)
  second = @holders.pack(Features.of([second_feature else feature]), mate)
  @jobs.push(Job { ticket: @jobs.size + 1, slots: [slot, mate], needs: [first, second] })
  @toggle(@jobs.size)
}

fn Rig.toggle(edit self, ticket: Ticket) {
  job = @jobs[ticket - 1]
  if @waiting.add(ticket) {
    return @queue.add(edit @places, @holders, job, Role.all[ticket % span])
  }

  (_, index) = @places.get(job.slots[0])
  expect @queue.job(index) == job and @waiting.swap_remove(ticket)
  @queue.remove(edit @places, @holders, index, _ => true)
}

// Expects to find all of a worker's jobs in order, after a leap.
fn Rig.check(edit self, worker: Size) {
  var only = Bits {}, found = List<Ticket>()
  only.add(worker)
  for position in @queue.leap(@holders, @queue.start, only)..@queue.end() {
    lanes = first_lanes(@queue.block(position).lanes_for(@holders, worker), span)
    expect (lanes & ~@queue.hopeful(@holders, position, only)) == 0
    each_bit(lanes, lane => {
      found.push(@queue.block(position).tickets[lane])
      @queue.watch(@holders, position, lane)
    })
  }

  expect found == @waiting.keys()
    .sorted()
    .filter(ticket => @holders.can_run(worker, @jobs[ticket - 1].needs[0]))
}

fn play<span>(take empty: Queue<span>, seed: u16) {
  var rng = random.new(seed), rig = Rig { queue: empty }
  for worker in 0..3 { rig.join(worker, [worker]) }
  for round in 0..12 {
    if round == 8 { rig.join(0, [0, 3]) }
    usual = rng.below(4)
    for _ in 0..rng.below(100) {
      rig.submit(if rng.chance(0.97) { usual } else { rng.below(4) })
    }

    (leaves, returns) = (rng.float(), rng.float().powi(4))
    for ticket in 1..=rig.jobs.size {
      if rng.chance(if rig.waiting.has(ticket) { leaves } else { returns }) { rig.toggle(ticket) }
    }

    for worker in 0..3 { rig.check(worker) }
  }
}

test "a worker finds its jobs in order, however they came and went" (seed: u16, has_pairs: Bool) {
  set_time_limit(120s)
  if has_pairs { play(Queue<2>.new(), seed) } else { play(Queue<1>.new(), seed) }
}

test "a bookmark doesn't pass a job that's alone in its block" {
  var rig = Rig { queue: Queue<1>.new() }
  rig.join(0, [0])
  for _ in 0..64 { rig.submit(1) }
  rig.submit(0)
  for _ in 0..2 { rig.check(0) }
}

test "a worker takes over the bookmark of one that had all of its features, and misses no job" {
  var rig = Rig { queue: Queue<1>.new() }
  rig.join(0, [0, 1])
  for ticket in 1..=200 {
    rig.submit(if ticket == 70 { 0 } else if ticket == 5 { 3 } else { 2 })
  }

  rig.toggle(70)
  rig.check(0)
  rig.queue.bequeath_bookmark(0, Features.of([0, 1]))
  rig.holders.remove(0, Features.of([0, 1]))
  if each(false, true) { rig.toggle(70) }
  has: List<Size> = each([0, 1], [1], [0, 3])
  rig.join(0, has)
  rig.queue.inherit_bookmark(0, Features.of(has))
  expect (rig.queue.bookmarks[0] > 0) == not has.has(3)
  rig.check(0)
}

test "a pair that comes back is found by a worker for its second role" {
  var rig = Rig { queue: Queue<2>.new() }, only = Bits {}
  rig.join(0, [0])
  only.add(0)
  for ticket in 1..=40 {
    rig.submit(1, if ticket == 1 { 0 } else { 1 })
  }

  rig.toggle(1)
  expect rig.queue.leap(rig.holders, 0, only) == 2
  rig.toggle(1)
  expect rig.queue.leap(rig.holders, 0, only) == 0
}

test "a pair that comes back is found by its choosy role, even if that has changed" {
  var rig = Rig { queue: Queue<2>.new() }, only = Bits {}
  rig.join(0, [0])
  only.add(0)
  for _ in 1..=40 { rig.submit(1) }
  rig.submit(0, 1)
  for choosy in [Role.second, :first, :second] {
    rig.toggle(41)
    rig.queue.add(edit rig.places, rig.holders, rig.jobs[40], choosy)
    _ = rig.waiting.add(41)
    expect rig.queue.leap(rig.holders, 0, only) == 1 + Int(choosy)
  }
}

test "the oldest job is found behind a block whose jobs were all dropped" {
  var rig = Rig { queue: Queue<1>.new() }
  for _ in 0..129 { rig.submit(0) }
  for index in 0..128 {
    if index % 64 < 48 {
      rig.queue.remove(edit rig.places, rig.holders, index, _ => false)
    }
  }

  expect rig.queue.block(rig.queue.start).waiting == 0
  expect rig.queue.oldest().map(index => rig.queue.job(index).ticket) == 129
}
