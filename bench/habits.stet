// Draws loads that a caller's habits could make slow, and times each against the same jobs run in
// the easiest way. It panics if one takes more than 20 times as long, and 5 s on top of that.
//
// To try other loads, give it the first seed and the number of seeds.
import dispatcher { Features }
import random
import ./caller { Order }
import ./fleet { Fleet, Mix }
import ./load { Load, Pace, Upkeep }

const pile = 30_000
const most_times_slower = 20

fn check(what: Str, load: Load) {
  Console.print("{what}, limit {load.limit}, {load.pace}, {load.upkeep}")
  easy = Load { phones: load.phones, orders: load.orders }.run(10s) else panic("even that is slow")
  hard = load.run(easy.time * most_times_slower + 5s) else panic("the load is too slow")
  Console.print("  {hard.time.ms()} ms, and {easy.time.ms()} ms in the easiest way")
}

fn one_of<T: Copy + Owned>(edit rng: random.Rng, choices: [T]) -> T {
  choices[rng.below(choices.size)]
}

// Most phones have a job that they haven't started, which is in the way of those that wait.
fn start_phones_late(edit rng: random.Rng) {
  (phones, features) = (rng.between(50, 1000), rng.between(16, 128))
  mix = one_of(edit rng, [Mix.usual, :skewed])
  var load = Load.of_fleet(Fleet.new(phones, features, mix), pile)
  for pace in [Pace.as_woken, :newest_first, :shuffled] {
    (load.pace, load.limit) = (pace, one_of(edit rng, [0, 1, 4]))
    check("{phones} phones with {features} features, {mix}", load)
  }
}

// A lab in which only some phones have the scarce feature, and all have the common and the odd
// ones. Each role needs all of the common ones, and any two of the odd ones, which make the jobs
// unlike.
data Shape { scarce_phones: Size, plain_phones: Size, common: Size, odd: Size, spacing: Size = 1 }

// `roles` says which of each job's roles need the scarce feature. The features' numbers are drawn.
fn Shape.pile_up(self, edit rng: random.Rng, size: Size, roles: fn(Size) -> List<Bool>) -> Load {
  numbers = rng.sample(List.filled_by(64, n => Size(n * @spacing)), 1 + @common + @odd)
  orders = List.filled_by(size, at => {
    needs = roles(at).map(is_scarce => {
      odd = rng.sample(numbers[1 + @common..], min(2, @odd))
      Features.of(numbers[1 - Int(is_scarce)..1 + @common] + odd)
    })

    Order { first: needs[0], second: needs.get(1) }
  })

  phones = List.filled(@scarce_phones, Features.of(numbers))
    + List.filled(@plain_phones, Features.of(numbers[1..]))
  Load { phones, orders }
}

// While one of the two scarce phones is away, no pair in the pile is possible.
fn drop_a_phone_that_reserving_pairs_need(edit rng: random.Rng, common: Size, odd: Size) {
  shape = Shape { scarce_phones: 2, plain_phones: rng.below(60), common, odd }
  load = Load {
    ..shape.pile_up(edit rng, pile, _ => [true, true]),
    limit: rng.between(1, 4),
    pace: :in_rounds,
    upkeep: one_of(edit rng, [Upkeep.reset, :replace, :replace_early]),
  }

  check("pairs for two phones, {shape}", load)
}

// The plain phones are idle throughout, and no pair can use one until a scarce phone finishes.
fn reset_phones_while_pairs_wait(edit rng: random.Rng, common: Size, odd: Size) {
  plain_phones = rng.between(50, 800)
  shape = Shape { scarce_phones: plain_phones / rng.between(2, 20), plain_phones, common, odd }
  roles: List<Bool> = if rng.chance(0.5) { [true, false] } else { [false, true] }
  load = Load {
    ..shape.pile_up(edit rng, pile, _ => roles),
    upkeep: one_of(edit rng, [Upkeep.reset, :replace, :upgrade]),
  }

  check("pairs for a scarce phone, {shape}", load)
}

// The plain phones' jobs are behind a pile for the scarce one, and all need over four features.
fn number_the_features_any_way(edit rng: random.Rng, spacing: Size, upkeep: Upkeep) {
  (plain_phones, common, odd) = (rng.between(2, 8), rng.between(4, 11), one_of(edit rng, [0, 16]))
  shape = Shape { scarce_phones: 1, plain_phones, common, odd, spacing }
  load = Load { ..shape.pile_up(edit rng, 2 * pile, at => [at < pile]), upkeep }
  check("jobs for one phone, {shape}", load)
}

fn main() {
  numbers = Env.args().filter_map(arg => arg.to_int())
  (first, count) = (numbers.get(0) else 0, numbers.get(1) else 4)
  for seed in first..first + count {
    var rng = random.new(seed)
    start_phones_late(edit rng)
    for (common, odd) in [(0, 0), (5, 0), (1, 3), (1, 16)] {
      drop_a_phone_that_reserving_pairs_need(edit rng, common, odd)
      reset_phones_while_pairs_wait(edit rng, common, odd)
    }

    // At a spacing of 4, about half of the features are numbered from 128.
    for (spacing, upkeep) in [(1, Upkeep.upgrade), (4, :reset), (4, :replace_early)] {
      number_the_features_any_way(edit rng, spacing, upkeep)
    }
  }
}
