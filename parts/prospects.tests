import random
import ../features { Features }
import ./jobs { Job }
import ./matching { Attempt }

// Each set of workers has a feature of its own, whose number is the set's mask.
const worker_count = 7
const set_count = 1 << worker_count

// Tickets are even, so that a pair can be tried between any two jobs.
type Rig { matching: Matching = Matching.new(), prospects: Prospects = Prospects.new() }

fn Rig.join(edit self, worker: Size) {
  sets = List.filled_by(set_count, set => Size(set)).filter(set => ((set >> worker) & 1) == 1)
  @matching.enroll(worker, Features.of(sets))
  @prospects.welcome(@matching.board.roster.holders, worker)
  @matching.set_idle(worker)
}

fn job_for(edit matching: Matching, ticket: Ticket, sets: [Size]) -> Job {
  slots = sets.map(_ => matching.places.claim_slot())
  needs = List.filled_by(sets.size, role => matching.pack(Features.of([sets[role]]), slots[role]))
  last = sets.size - 1
  Job { ticket, slots: [slots[0], slots[last]], needs: [needs[0], needs[last]] }
}

// Returns what would come of a pair. If it's crowded out, that's noted.
fn Rig.attempt(edit self, ticket: Ticket, sets: [Size]) -> Attempt {
  var trial = copy @matching
  pair = job_for(edit trial, ticket, sets)
  attempt = trial.place_pair(pair)
  if attempt is :crowded { @prospects.note_crowd(trial, ticket) }
  attempt
}

fn Rig.may_have_room(edit self, first: Size, second: Size) -> Bool {
  @prospects.crowds.add_lanes(first, 1)
  @prospects.crowds.add_lanes(second, 2)
  is_staffed = @prospects.crowds.take_staffed([first, second]) != 0
  is_staffed and @prospects.open.has(first) and @prospects.open.has(second)
}

fn small_set(edit rng: random.Rng) -> Size {
  var set = 0
  for _ in 0..rng.between(1, 3) { set |= 1 << rng.below(worker_count) }
  set
}

test "the crowds never rule out two workers that a pair could have" (seed: u32) {
  set_time_limit(120s)
  var rng = random.new(seed), rig = Rig {}
  for worker in 0..worker_count { rig.join(worker) }
  for count in 1..=rng.between(3, 7) {
    _ = rig.matching.place_arrival(job_for(edit rig.matching, 2 * count, [small_set(edit rng)]))
  }

  rig.prospects.begin_pairs(rig.matching.board.idle)
  for ticket in [5, 9, 11, 15] {
    for _ in 0..60 {
      (first, second) = (rng.below(worker_count), rng.below(worker_count))
      if not rig.may_have_room(first, second) {
        expect rig.attempt(ticket, [1 << first, 1 << second]) != :placed
      }

      _ = rig.attempt(ticket, [small_set(edit rng), small_set(edit rng)])
    }
  }
}
