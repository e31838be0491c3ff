// Drains piles of unlike jobs in labs of many shapes, and panics if the time goes on jobs that have
// to keep waiting. Each pile is timed against the same needs as single-worker jobs, so the speed of
// the machine doesn't matter.
//
// To try other labs, give it the first seed and the number of labs.
import dispatcher { Dispatcher, Features, WorkerId }
import random
import ./caller { start_woken }

const pile = 20_000
const features_per_family = 16

// A search for each waiting pair, whenever a phone finishes, takes thousands of times as long.
const most_times_slower = 1000

// Each job needs a few of one family's features. A flagship has those of every family, and a plain
// phone has none, so it's always idle.
data Shape {
  reservation_limit: Size = 0,
  families: Size = 1,
  family_size: Size = 4,
  flagships: Size = 0,
  plain_phones: Size = 60,
  mixed_chance: F64 = 0.0,  // That a pair's roles are for different families.
  single_chance: F64 = 0.0,
  batch: Size = 1,  // How many phones finish before any starts again.
}

fn features_of(family: Size) -> List<Size> {
  List.filled_by(features_per_family, n => Size(family * features_per_family + n))
}

fn Shape.make_lab(self) -> Dispatcher {
  var lab = Dispatcher.new()
  lab.set_reservation_limit(@reservation_limit)
  for family in 0..@families {
    for _ in 0..@family_size { _ = lab.add_worker(Features.of(features_of(family))) }
  }

  everything = Features.of(List.filled_by(@families * features_per_family + 1, n => n))
  for _ in 0..@flagships { _ = lab.add_worker(everything) }
  for _ in 0..@plain_phones { _ = lab.add_worker(Features.of([])) }
  lab
}

// Some of the single-worker jobs can only run on a flagship.
fn Shape.submit(self, edit lab: Dispatcher, edit rng: random.Rng, has_pairs: Bool) {
  family = rng.below(@families)
  other = if rng.chance(@mixed_chance) { (family + 1) % @families } else { family }
  first = Features.of(rng.sample(features_of(family), 3))
  second = Features.of(rng.sample(features_of(other), 3))
  if not rng.chance(@single_chance) {
    _ = if has_pairs { lab.submit_pair(first, second) } else { lab.submit(first) }
  } else if @flagships > 0 and rng.chance(0.5) {
    _ = lab.submit(Features.of([@families * features_per_family]))
  } else {
    _ = lab.submit(first)
  }
}

// Returns how long it takes to run a whole pile, or none once that's over a limit.
fn Shape.drain(self, seed: Int, has_pairs: Bool, limit: Duration) -> Duration? {
  var lab = @make_lab(), rng = random.new(seed), running = List<WorkerId>(), ended = 0
  since = Clock.monotonic()
  for _ in 0..pile { @submit(edit lab, edit rng, has_pairs) }
  while ended < pile {
    if Clock.monotonic() - since > limit { return none }
    start_woken(edit lab, edit running)
    if running.is_empty() { panic("jobs are left with nothing running") }
    for _ in 0..min(@batch, running.size) {
      if lab.finish(running.swap_remove(rng.below(running.size))) is not none { ended += 1 }
    }
  }

  Clock.monotonic() - since
}

fn Shape.check(self, seed: Int) {
  Console.print("{self}")
  singles = @drain(seed, false, 10s) else panic("even single-worker jobs are slow")
  pairs = @drain(seed, true, singles * most_times_slower) else panic("the pairs are too slow")
  Console.print("  {pairs} with pairs, and {singles} without")
}

fn any_shape(seed: Int) -> Shape {
  var rng = random.new(seed)
  Shape {
    families: [1, 1, 2, 3, 6][rng.below(5)],
    family_size: rng.between(2, 7),
    flagships: rng.below(3),
    plain_phones: [0, 1, 3, 60, 500][rng.below(5)],
    mixed_chance: [0.0, 0.0, 0.5, 1.0][rng.below(4)],
    single_chance: [0.0, 0.01, 0.3][rng.below(3)],
    batch: [1, 1, 3, 100][rng.below(4)],
  }
}

fn main() {
  numbers = Env.args().filter_map(arg => arg.to_int())
  (first, count) = (numbers.get(0) else 0, numbers.get(1) else 24)
  for reservation_limit in [0, 4] {
    Shape { reservation_limit }.check(0)
    for seed in first..first + count { Shape { ..any_shape(seed), reservation_limit }.check(seed) }
  }
}
