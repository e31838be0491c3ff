// Draws loads that a caller's habits could make slow, and times each against the same jobs run in
// the easiest way. It panics if one takes over 5 s and also over 300 times as long, so a slow
// machine doesn't matter.
//
// To try other loads, give it the first seed and the number of seeds.
import random
import ./fleet { Fleet, Mix }
import ./load { Load, Pace }

const pile = 30_000
const most_times_slower = 300

fn check(what: Str, load: Load) {
  Console.print("{what}, limit {load.limit}, {load.pace}, {load.upkeep}")
  easy = Load { phones: load.phones, orders: load.orders }.run(10s) else panic("even that is slow")
  hard = load.run(max(5s, easy.time * most_times_slower)) else panic("the load is too slow")
  Console.print("  {hard.time.ms()} ms, and {easy.time.ms()} ms in the easiest way")
}

fn one_of<T: Copy + Owned>(edit rng: random.Rng, choices: [T]) -> T {
  choices[rng.below(choices.size)]
}

// Most phones have a job that they haven't started, which is in the way of those that wait.
fn start_phones_late(edit rng: random.Rng) {
  (phones, features) = (rng.between(50, 1000), rng.between(16, 128))
  mix = one_of(edit rng, [Mix.usual, :skewed])
  var load = Load.of_fleet(Fleet.new(phones, features, mix), pile)
  for pace in [Pace.as_woken, :newest_first, :shuffled] {
    (load.pace, load.limit) = (pace, one_of(edit rng, [0, 1, 4]))
    check("{phones} phones with {features} features, {mix}", load)
  }
}

fn main() {
  numbers = Env.args().filter_map(arg => arg.to_int())
  (first, count) = (numbers.get(0) else 0, numbers.get(1) else 8)
  for seed in first..first + count {
    var rng = random.new(seed)
    start_phones_late(edit rng)
  }
}
