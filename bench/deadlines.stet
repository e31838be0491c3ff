// Runs large loads that users have reported, and panics if one takes 10 seconds.
import ./fleet { Fleet }
import ./load { Load, Outcome }

const pile = 100_000

fn check(what: Str, load: Load) -> Outcome {
  outcome = load.run(10s) else panic("{what}: too slow")
  Console.print("{what}: {outcome.time.ms()} ms")
  outcome
}

fn run_each_job_as_its_phone_is_woken(limit: Size) {
  usual = Load.of_fleet(Fleet.new(1000, 100, :usual), pile)
  _ = check("run as woken, at limit {limit}", Load { ..usual, limit, pace: :as_woken })
}

fn main() {
  for limit in [0, 1] { run_each_job_as_its_phone_is_woken(limit) }
}
