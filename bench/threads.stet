// Times a Pool with a thread for each of 64 phones, and one that submits jobs and collects reports.
// The jobs do nothing, so all of the time is the pool's.
import cores
import dispatcher { Features }
import random
import dispatcher/pool
import ./fleet { Fleet }

const phone_count = 64

locked port Lab = pool.Pool<Int>

type Client { fleet: Fleet, rng: random.Rng = random.new(2), unreported: Int = 0 }

// The two halves of a pair are modeled on different phones, so that every job can be run.
fn Client.submit(edit self, number: Int) {
  phone = @rng.below(phone_count)
  needs = @fleet.wish_for(phone).features()
  job = if @rng.chance(0.1) {
    Lab.submit_pair(needs, @fleet.wish_for((phone + 1) % phone_count).features(), number)
  } else {
    Lab.submit(needs, number)
  }

  if @rng.chance(0.1) { _ = Lab.lacks(job) }
  if not (@rng.chance(0.05) and Lab.cancel(job) is not none) { @unreported += 1 }
}

fn Client.collect_down_to(edit self, limit: Int) {
  while @unreported > limit and pool.next_report(Lab) is not none { @unreported -= 1 }
}

// Half of the jobs arrive as fast as others end, and half in bursts of 100,000.
fn Client.run(edit self, jobs: Int) {
  start = Clock.monotonic()
  for number in 0..jobs / 2 {
    @submit(number)
    @collect_down_to(phone_count)
  }

  middle = Clock.monotonic()
  for number in jobs / 2..jobs {
    @submit(number)
    if (number + 1) % 100_000 == 0 { @collect_down_to(phone_count) }
  }

  @collect_down_to(0)
  end = Clock.monotonic()
  Log.line("{(end - start).ms()} ms: stream {(middle - start).ms()}, bursts {(end - middle).ms()}")
}

fn main() -> u8 {
  [jobs] = Env.args().filter_map(arg => arg.to_int()) else {
    Log.line("usage: threads JOBS")
    return 2
  }

  stock = Fleet.new(phone_count, 100, :usual)
  with Lab = pool.new() {
    phones = stock.models.map(model => Lab.add_worker(Features.of(model)))
    cores.each(phone_count + 1, thread => {
      if thread < phone_count {
        pool.serve(Lab, phones[thread], (_, _) => {})
      } else {
        var client = Client { fleet: copy stock }
        client.run(jobs)
        for phone in phones { Lab.withdraw(phone) }
      }
    })
  }

  0
}
