// A testing lab with one thread for each simulated phone. One phone breaks in the middle of a job.
import cores
import dispatcher { Features, JobId, Shortage, WorkerId }
import tasks
import dispatcher/pool

type Feature = camera | gps | nfc | thermal

data Phone { name: Text, has: List<Feature>, breaks: Bool = false }

// A test with `partner_needs` runs on two phones at once.
data Test { name: Text, needs: List<Feature>, partner_needs: List<Feature>? = none }

data Crashed {}

locked port Lab = pool.Pool<Test>

const phones: List<Phone> = [
  Phone { name: "rugged", has: [:camera, :gps, :thermal] },
  Phone { name: "flagship", has: [:camera, :gps, :nfc] },
  Phone { name: "wallet", has: [:camera, :nfc] },
  Phone { name: "budget", has: [:camera], breaks: true },
]

const tests: List<Test> = [
  Test { name: "login", needs: [] },
  Test { name: "maps", needs: [:gps] },
  Test { name: "tap to pay", needs: [:nfc], partner_needs: [:nfc] },
  Test { name: "heat map", needs: [:thermal] },
]

fn mask(features: [Feature]) -> Features { Features.of(features.map(each => Size(Int(each)))) }

fn submit(wanted: Test) -> JobId {
  partner_needs = wanted.partner_needs else return Lab.submit(mask(wanted.needs), wanted)
  Lab.submit_pair(mask(wanted.needs), mask(partner_needs), wanted)
}

fn describe(shortage: Shortage) -> Text {
  match shortage.lack {
    :any_worker => "any phone at all"
    :features(missing) => missing.list().map(number => Feature.all[number].name).join(" and ")
    :another_worker => "one more suitable phone"
    :idle_worker => "an idle phone"
  }
}

fn print_status(name: Str, job: JobId, names: Map<WorkerId, Text>) {
  match Lab.status(job) {
    :assigned(crew) => {
      partner = crew.second.map(worker => " and {names[worker]}") else ""
      Console.print("  {name} is assigned to {names[crew.first]}{partner}")
    }
    :waiting => Console.print("  {name} lacks {Lab.lacks(job).map(describe).join(" and ")}")
    :running(_) | :failing(_) | :ended => Console.print("  {name} has started")
  }
}

// No thread is running yet, so the assignments can be seen to change as the tests arrive.
fn submit_tests(names: Map<WorkerId, Text>) {
  var jobs = List<JobId>()
  for wanted in tests {
    Console.print("{wanted.name} arrives")
    jobs.push(submit(wanted))
    for index, job in jobs { print_status(tests[index].name, job, names) }
  }

  impossible = submit(Test { name: "hot card", needs: [:gps, :nfc, :thermal] })
  Console.print("hot card arrives, and is canceled once we see why it's waiting")
  print_status("hot card", impossible, names)
  _ = Lab.cancel(impossible)
}

fn run_phone(phone: Phone, worker: WorkerId) {
  pool.serve(Lab, worker, (_, wanted) => {
    Console.print("  {phone.name} runs {wanted.name}")
    _ = tasks.sleep(if phone.breaks { 20ms } else { 50ms })
    if phone.breaks { fail Crashed {} }
  }) catch _ {
    Console.print("  {phone.name} has broken")
  }
}

fn supervise(workers: [WorkerId]) {
  var unfinished = tests.size
  while unfinished > 0 and pool.next_report(Lab) is some(report) {
    Console.print("  {report.order.name} {report.outcome}")
    match report.outcome {
      :finished => unfinished -= 1
      :failed => _ = submit(report.order)
    }
  }

  for worker in workers { Lab.withdraw(worker) }
}

fn main() {
  with Lab = pool.new() {
    workers = phones.map(phone => Lab.add_worker(mask(phone.has)))
    submit_tests(Map.of_pairs(List.filled_by(phones.size, n => (workers[n], copy phones[n].name))))
    Console.print("the phones' threads start")
    cores.each(phones.size + 1, thread => {
      if thread < phones.size {
        run_phone(phones[thread], workers[thread])
      } else {
        supervise(workers)
      }
    })
  }
}
