// Times bursts of 100,000 jobs, a tenth of them paired, on 64 phones with a reservation limit of 4.
// It panics if one takes over a second, and also over ten times as long as it does at limit 0,
// so a slow machine doesn't matter.
import dispatcher { Dispatcher, Features, WorkerId }
import random
import ./caller { Order, start_woken }
import ./fleet { Fleet }

const phone_count = 64
const job_count = 100_000
const nfc = 100  // The fleet's own features come before this.

// `nfc_phones` also have every other feature. If there are any, each pair needs two of them, and
// `nfc_chance` is the chance that another job needs one. Unlike pairs need other features too.
table Demand    | nfc_phones: Size | nfc_chance: F64 | has_unlike_pairs: Bool {
  usual         | 0                | 0.0             | true
  two_nfc       | 2                | 0.0             | false
  contested_nfc | 8                | 0.5             | false
  unlike_nfc    | 7                | 0.05            | true
  impossible    | 1                | 0.01            | true
}

// `batch` phones finish at a time, and then others start until `most_running` are.
table Batching | batch: Size | most_running: Size {
  one_by_one   | 1           | 64
  batched      | 16          | 64
  in_rounds    | 64          | 64
  half_late    | 1           | 32
}

type Maker {
  demand: Demand,
  fleet: Fleet = Fleet.new(phone_count, nfc, :usual),
  rng: random.Rng = random.new(1),
}

fn Maker.lab(self) -> Dispatcher {
  var lab = Dispatcher.new()
  everything = List.filled_by(nfc + 1, feature => Size(feature))
  for phone, model in @fleet.models {
    _ = lab.add_worker(Features.of(if phone < @demand.nfc_phones { everything } else { model }))
  }

  lab
}

fn Maker.needs(edit self, is_paired: Bool) -> Features {
  var needs = Features.of([])
  if @demand.has_unlike_pairs or not is_paired {
    needs = @fleet.wish_for(@rng.below(phone_count)).features()
  }

  if (is_paired and @demand.nfc_phones > 0) or @rng.chance(@demand.nfc_chance) { needs.add(nfc) }
  needs
}

fn Maker.order(edit self, is_paired: Bool) -> Order {
  first = @needs(is_paired)
  Order { first, second: if is_paired { @needs(true) } else { none } }
}

fn time_burst(demand: Demand, batching: Batching, limit: Int) -> Duration {
  var maker = Maker { demand }, running = List<WorkerId>()
  var lab = maker.lab()
  orders = List.filled_by(job_count, number => maker.order(number % 10 == 0))
  lab.set_reservation_limit(limit)
  since = Clock.monotonic()
  jobs = orders.map(order => order.submit_to(edit lab))
  loop {
    start_woken(edit lab, edit running, most: batching.most_running)
    if running.is_empty() { break }
    for _ in 0..min(batching.batch, running.size) {
      _ = lab.finish(running.swap_remove(maker.rng.below(running.size)))
    }
  }

  time = Clock.monotonic() - since
  if jobs.any(job => lab.lacks(job).any(each => each.lack is :idle_worker)) {
    panic("a possible job was left waiting")
  }

  time
}

fn main() {
  for demand in Demand.all {
    for batching in Batching.all {
      (plain, reserving) = (time_burst(demand, batching, 0), time_burst(demand, batching, 4))
      Console.print("{demand}, {batching}: {reserving.ms()} ms, and {plain.ms()} ms at limit 0")
      if reserving > 1s and reserving > plain * 10 { panic("the reservations are too slow") }
    }
  }
}
