import random
import ../features { Features }

// Worker n has feature n. No worker has feature 3 at first. `waiting` has tickets.
type Rig {
  queue: Queue,
  holders: Holders = Holders.new(),
  places: Places = Places.new(),
  jobs: List<Job> = [],
  waiting: Set<Ticket> = Set(),
}

fn Rig.join(edit self, worker: Size, feature: Size) {
  @holders.add(worker, feature)
  @queue.welcome(@holders, worker)
}

fn Rig.submit(edit self, feature: Size) {
  (needs, slot) = (@holders.pack(Features.of([feature])), @places.claim_slot())
  mate = if @queue.span == 2 { @places.claim_slot() } else { slot }
  @jobs.push(Job { ticket: @jobs.size + 1, slots: [slot, mate], needs: [needs, needs] })
  @toggle(@jobs.size)
}

fn Rig.toggle(edit self, ticket: Ticket) {
  job = @jobs[ticket - 1]
  if @waiting.add(ticket) {
    return @queue.add(edit @places, @holders, job, ticket % @queue.span)
  }

  (_, index) = @places.get(job.slots[0]) else panic("it's waiting")
  expect @queue.job(index) == job and @waiting.swap_remove(ticket)
  @queue.remove(edit @places, index, _ => true)
}

// Expects to find all of a worker's jobs in order, after a leap.
fn Rig.check(edit self, worker: Size) {
  var only = Bits {}, found = List<Ticket>()
  only.add(worker)
  for position in @queue.leap(@holders, @queue.start, only)..@queue.end() {
    lanes = first_lanes(@queue.lanes_for(@holders, position, worker), @queue.span)
    expect (lanes & ~@queue.hopeful(@holders, position, only)) == 0
    each_bit(lanes, lane => {
      found.push(@queue.block(position).tickets[lane])
      @queue.watch(@holders, position, lane)
    })
  }

  expect found == @waiting.keys()
    .sorted()
    .filter(ticket => @holders.can_run(worker, @jobs[ticket - 1].needs[0]))
}

test "a worker finds its jobs in order, however they came and went" (seed: u16) {
  set_time_limit(120s)
  var rng = random.new(seed)
  var rig = Rig { queue: if rng.chance(0.5) { Queue.for_singles() } else { Queue.for_pairs() } }
  for worker in 0..3 { rig.join(worker, worker) }
  for round in 0..12 {
    if round == 8 { rig.join(0, 3) }
    usual = rng.below(4)
    for _ in 0..rng.below(100) {
      rig.submit(if rng.chance(0.97) { usual } else { rng.below(4) })
    }

    (leaves, returns) = (rng.float(), rng.float().powi(4))
    for ticket in 1..=rig.jobs.size {
      if rng.chance(if rig.waiting.has(ticket) { leaves } else { returns }) { rig.toggle(ticket) }
    }

    for worker in 0..3 { rig.check(worker) }
  }
}
