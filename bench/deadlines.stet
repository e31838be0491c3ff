// Runs large loads that users have reported, and panics if one takes 10 seconds.
import dispatcher { Features }
import ./caller { Order }
import ./fleet { Fleet }
import ./load { Load, Outcome, Upkeep }

const pile = 100_000

fn check(what: Str, load: Load) -> Outcome {
  outcome = load.run(10s) else panic("{what}: too slow")
  Console.print("{what}: {outcome.time.ms()} ms")
  outcome
}

fn run_each_job_as_its_phone_is_woken(limit: Size) {
  usual = Load.of_fleet(Fleet.new(1000, 100, :usual), pile)
  _ = check("run as woken, at limit {limit}", Load { ..usual, limit, pace: :as_woken })
}

fn drop_a_phone_that_reserving_pairs_need(upkeep: Upkeep) {
  nfc = Features.of([1])
  orders = List.filled(pile, Order { first: nfc, second: nfc })
  load = Load { phones: [nfc, nfc], orders, limit: 1, pace: :in_rounds, upkeep }
  outcome = check("pairs for two phones, {upkeep}", load)
  if not outcome.is_oldest_first { panic("the pairs were out of order") }
}

fn reset_phones_while_pairs_wait(common: [Size], upkeep: Upkeep, upkeep_every: Size) {
  (scarce, plain) = (Features.of([0] + common), Features.of(common))
  phones = List.filled_by(1000, phone => if phone % 5 == 0 { scarce } else { plain })
  orders = List.filled(pile, Order { first: scarce, second: plain })
  what = "pairs for {scarce.list()} and {common}, {upkeep}"
  _ = check(what, Load { phones, orders, upkeep, upkeep_every })
}

fn number_a_scarce_feature(number: Size, upkeep: Upkeep) {
  (scarce, plain) = (Features.of([number, 1, 2, 3, 4]), Features.of([1, 2, 3, 4]))
  orders = List.filled(pile, Order { first: scarce }) + List.filled(pile, Order { first: plain })
  load = Load { phones: [scarce, plain, plain, plain, plain], orders, upkeep }
  _ = check("jobs for scarce feature {number}, {upkeep}", load)
}

fn main() {
  for limit in [0, 1] { run_each_job_as_its_phone_is_woken(limit) }
  for upkeep in [Upkeep.reset, :replace] { drop_a_phone_that_reserving_pairs_need(upkeep) }
  for upkeep in [Upkeep.reset, :replace] { reset_phones_while_pairs_wait([1], upkeep, 1) }
  reset_phones_while_pairs_wait([1, 2, 3, 4], :reset, 100)

  // Feature 129 has the same remainder by 128 as one that every phone has.
  for number in [0, 9, 129] {
    for upkeep in [Upkeep.replace_early, :reset] { number_a_scarce_feature(number, upkeep) }
  }
}
