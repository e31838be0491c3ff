// Times loads that are nothing like a busy lab's, so that tuning for one doesn't ruin the others.
import dispatcher { Dispatcher, Features, WorkerId }
import ./caller { start_woken }
import ./fleet { Fleet }

const pile = 100_000
const anything = Features.of([])
const thermal = Features.of([1])
const nfc = Features.of([2])

fn report(what: Str, since: MonotonicTime, count: Size) {
  each = (Clock.monotonic() - since).micros() * 1000 / count
  Console.print("{what.pad_end(64)}{each.with_commas().pad_start(11)} ns")
}

fn run_plain_jobs(edit lab: Dispatcher, count: Size) {
  for _ in 0..count { _ = lab.submit(anything) }
  var running = List<WorkerId>()
  start_woken(edit lab, edit running)
  for phone in running { _ = lab.finish(phone) }
}

// The only thermal phone stays busy, and so does one of the two with NFC. The pile keeps growing.
fn time_pile(what: Str, add_one: fn(edit Dispatcher)) {
  var lab = Dispatcher.new()
  for has in [thermal, nfc] {
    phone = lab.add_worker(has)
    _ = lab.submit(has)
    _ = lab.start(phone)
  }

  _ = lab.add_worker(nfc)
  for _ in 0..61 { _ = lab.add_worker(anything) }
  since = Clock.monotonic()
  for _ in 0..pile { add_one(edit lab) }
  for _ in 0..pile {
    add_one(edit lab)
    run_plain_jobs(edit lab, 10)
  }

  report("run a job past a pile of {what}", since, 10 * pile)
}

fn time_growth(phones: Size) {
  stock = Fleet.new(phones, 100, :usual)
  var lab = Dispatcher.new()
  since = Clock.monotonic()
  for model in stock.models {
    _ = lab.add_worker(Features.of(model))
    run_plain_jobs(edit lab, 1)
  }

  report("add a phone and run a job, up to {phones.with_commas()} phones", since, phones)
}

fn time_tiny_labs() {
  since = Clock.monotonic()
  for _ in 0..10_000 {
    var lab = Dispatcher.new()
    for feature in 0..2 { _ = lab.add_worker(Features.of([feature])) }
    run_plain_jobs(edit lab, 2)
  }

  report("make a lab of two phones, and run two jobs", since, 10_000)
}

fn main() {
  time_tiny_labs()
  time_growth(1000)
  time_growth(10_000)
  time_pile("jobs for a busy phone", (edit lab) => { _ = lab.submit(thermal) })
  time_pile("pairs for a busy phone", (edit lab) => { _ = lab.submit_pair(nfc, thermal) })
  time_pile("pairs that have one phone", (edit lab) => { _ = lab.submit_pair(nfc, nfc) })
}
