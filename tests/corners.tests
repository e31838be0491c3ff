// Examples of the corners that README.md and NOTES.md warn of. Ties in rarity go by a feature's
// number, so these spell the numbers out.

import dispatcher { Crew, Dispatcher, Ending, Features, Reservation, Shortage, Task }
import ./helpers { add_busy, anything, on, woken }

const thermal = 0
const nfc = 1
const gps = 2

test "separate jobs move to fit one more in, but not just to spare a rarer worker" {
  var lab = Dispatcher.new()
  (g, n) = (lab.add_worker(Features.of([gps])), lab.add_worker(Features.of([nfc])))
  r = lab.add_worker(Features.of([gps, thermal]))
  plain = lab.submit(anything)
  expect lab.status(plain) == on(g)
  maps = lab.submit(Features.of([gps]))
  expect lab.status(maps) == on(r) and lab.status(plain) == on(g)
  heat = lab.submit(Features.of([thermal]))
  expect [plain, maps, heat].map(job => lab.status(job)) == [on(n), on(g), on(r)]
}

test "if either role would fit alone, it's the second that lacks a worker" {
  var lab = Dispatcher.new()
  (a, n) = (add_busy(edit lab, anything), lab.add_worker(Features.of([nfc])))
  pair = lab.submit_pair(anything, Features.of([nfc]))
  expect lab.status(pair) == :waiting
  expect lab.lacks(pair) == [Shortage { role: :second, lack: :idle_worker }]
  _ = lab.finish(a)
  expect lab.status(pair) == on(a, n)
}

test "a reserved worker may end up with the pair's other role" {
  var lab = Dispatcher.new()
  lab.set_reservation_limit(1)
  (n, g) = (add_busy(edit lab, Features.of([nfc])), lab.add_worker(Features.of([gps])))
  pair = lab.submit_pair(anything, Features.of([gps]))
  expect lab.reservation_of(pair) == Reservation { worker: g, role: :first }
  _ = lab.finish(n)
  expect lab.status(pair) == on(n, g) and woken(edit lab) == [n, g]
  expect lab.reservation_of(pair) is none and [n, g].all(worker => lab.reserved_for(worker) is none)
}

test "a worker that fails after finishing its own task doesn't fail the pair" {
  var lab = Dispatcher.new()
  (a, b) = (lab.add_worker(anything), lab.add_worker(anything))
  job = lab.submit_pair(anything, anything)
  for worker in [a, b] { expect lab.start(worker)?.job == job }
  expect lab.finish(a) is none and lab.report_failure(a) is none
  expect lab.status(job) == :running(Crew { first: a, second: b })
  expect lab.finish(b) == Ending { job, outcome: :finished }
}

test "withdrawing a partner that hasn't begun doesn't end a pair that has started" {
  var lab = Dispatcher.new()
  (a, b) = (lab.add_worker(anything), lab.add_worker(anything))
  job = lab.submit_pair(anything, anything)
  _ = lab.start(a)
  lab.withdraw(b)
  expect lab.finish(a) is none and not lab.cancel(job)
  expect lab.status(job) == :running(Crew { first: a, second: b })
  if each(true, false) {
    expect lab.report_failure(b) == Ending { job, outcome: :failed }
  } else {
    expect lab.start(b) == Task { job, role: :second, partner: a }
    expect lab.finish(b) == Ending { job, outcome: :finished }
  }

  expect not lab.has_worker(b)
}

test "of two equally rare features, the lower number counts as rarer" {
  var lab = Dispatcher.new()
  numbers: [Size; 2] = each([0, 200], [200, 0])
  workers = Map.of(numbers, number => (number, lab.add_worker(Features.of([number]))))
  expect lab.status(lab.submit(anything)) == on(workers[200])
}

test "a job lacks what the closest worker does, however high the numbers" {
  var lab = Dispatcher.new()
  (_, b) = (lab.add_worker(Features.of([1, 130])), lab.add_worker(Features.of([2])))
  job = lab.submit(Features.of([1, 2, 130, 700]))
  expect lab.lacks(job) == [Shortage { role: :first, lack: :features(Features.of([2, 700])) }]
  expect lab.set_features(b, Features.of([1, 2, 700]))
  expect lab.lacks(job) == [Shortage { role: :first, lack: :features(Features.of([130])) }]
  expect lab.set_features(b, Features.of([1, 2, 130, 700])) and lab.status(job) == on(b)
}
