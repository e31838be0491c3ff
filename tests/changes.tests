// Examples of workers whose features change.

import dispatcher { Crew, Dispatcher, Ending, JobId, Lack, Reservation, Shortage, Task }
import ./helpers { add_busy, anything, of, on, woken }

fn waits_for(lab: Dispatcher, job: JobId, lack: Lack) -> Bool {
  lab.status(job) == :waiting and lab.lacks(job) == [Shortage { role: :first, lack }]
}

test "a worker that gains a feature is woken for the job that lacked it" {
  var lab = Dispatcher.new()
  (a, s) = (lab.add_worker(of([:gps])), lab.submit(of([:nfc])))
  expect waits_for(lab, s, :features(of([:nfc])))
  expect lab.set_features(a, of([:gps, :nfc]))
  expect lab.status(s) == on(a) and woken(edit lab) == [a] and lab.start(a)?.job == s
}

test "a worker that loses a feature only gets jobs that don't need it" {
  var lab = Dispatcher.new()
  a = lab.add_worker(of([:gps, :nfc]))
  expect lab.set_features(a, of([:gps]))
  s = lab.submit(of([:nfc]))
  expect waits_for(lab, s, :features(of([:nfc])))
  expect lab.status(lab.submit(of([:gps]))) == on(a)
}

test "a busy worker's new features count at once" {
  var lab = Dispatcher.new()
  (a, earlier) = (lab.add_worker(of([:gps])), lab.submit(anything))
  expect woken(edit lab) == [a] and lab.start(a)?.job == earlier
  s = lab.submit(of([:nfc]))
  expect waits_for(lab, s, :features(of([:nfc])))
  expect lab.set_features(a, of([:gps, :nfc]))
  expect waits_for(lab, s, :idle_worker)
  expect lab.finish(a) == Ending { job: earlier, outcome: :finished } and lab.status(s) == on(a)
}

test "a change moves a job to make room, and the same set again moves nothing" {
  var lab = Dispatcher.new()
  (a, b) = (lab.add_worker(of([:gps, :camera])), lab.add_worker(of([])))
  (s, t) = (lab.submit(of([:gps])), lab.submit(of([:camera])))
  expect lab.status(s) == on(a) and lab.status(t) == :waiting
  expect lab.set_features(b, of([:gps]))
  expect lab.status(s) == on(b) and lab.status(t) == on(a) and woken(edit lab) == [a, b]
  expect lab.set_features(b, of([:gps]))
  expect lab.status(s) == on(b) and lab.status(t) == on(a) and woken(edit lab) == []
}

test "the new features decide which worker is the less rare" {
  var lab = Dispatcher.new()
  (a, b) = (lab.add_worker(of([:gps, :camera])), lab.add_worker(of([:gps])))
  expect lab.set_features(b, of([:gps, :camera, :nfc]))
  expect lab.status(lab.submit(of([:gps]))) == on(a)
}

test "a pair that a change makes possible reserves a worker" {
  var lab = Dispatcher.new()
  lab.set_reservation_limit(1)
  b = add_busy(edit lab, of([:gps]))
  a = lab.add_worker(of([:nfc]))
  (p, s) = (lab.submit_pair(of([:nfc]), of([:nfc])), lab.submit(of([:nfc])))
  expect lab.reservation_of(p) is none and lab.status(s) == on(a)
  expect lab.set_features(b, of([:gps, :nfc]))
  expect lab.reservation_of(p) == Reservation { worker: a, role: :first }
  expect lab.status(s) == :waiting
  _ = lab.finish(b)
  expect lab.status(p) == on(a, b) or lab.status(p) == on(b, a)
}

test "a change is refused once a worker has withdrawn, even if another has its slot" {
  var lab = Dispatcher.new()
  a = add_busy(edit lab, of([:gps]))
  lab.withdraw(a)
  expect not lab.set_features(a, of([:nfc])) and not lab.set_features(a, of([:gps]))
  _ = lab.finish(a)
  _ = lab.add_worker(of([:gps]))
  expect not lab.set_features(a, of([:nfc]))
  s = lab.submit(of([:nfc]))
  expect waits_for(lab, s, :features(of([:nfc])))
}

test "a change doesn't bring back a worker that has failed" {
  var lab = Dispatcher.new()
  (a, s) = (lab.add_worker(of([:gps])), lab.submit(of([:nfc])))
  _ = lab.report_failure(a)
  expect not lab.set_features(a, each(of([:nfc]), of([:gps]), of([])))
  expect not lab.has_worker(a) and waits_for(lab, s, :any_worker)
}

test "a job whose worker loses a feature takes another from a younger job" {
  var lab = Dispatcher.new()
  (a, b) = (lab.add_worker(of([:gps])), lab.add_worker(of([:gps])))
  (older, younger) = (lab.submit(of([:gps])), lab.submit(of([:gps])))
  expect lab.set_features(a, of([]))
  expect lab.status(older) == on(b) and lab.status(younger) == :waiting and lab.start(a) is none
}

test "a job leaves a worker that becomes rare, and goes to one that becomes plain" {
  var lab = Dispatcher.new()
  (a, b) = (lab.add_worker(of([:gps])), lab.add_worker(of([:gps, :camera])))
  s = lab.submit(of([:gps]))
  expect lab.status(s) == on(a)
  expect lab.set_features(a, of([:gps, :camera, :nfc])) and lab.status(s) == on(b)
  expect lab.set_features(a, of([:gps])) and lab.status(s) == on(a)
}

test "one change can pass the limit from a pair that it makes impossible to an older one" {
  var lab = Dispatcher.new()
  lab.set_reservation_limit(1)
  b = add_busy(edit lab, of([:gps]))
  (n, g) = (lab.add_worker(of([:nfc])), lab.add_worker(of([:gps])))
  (p, q) = (lab.submit_pair(of([:nfc]), of([:nfc])), lab.submit_pair(of([:gps]), of([:gps])))
  (s, t) = (lab.submit(of([:nfc])), lab.submit(of([:gps])))
  expect lab.status(s) == on(n) and lab.reserved_for(g) == q and woken(edit lab) == [n]
  expect lab.set_features(b, of([:nfc]))
  expect lab.reserved_for(n) == p and lab.status(t) == on(g) and woken(edit lab) == [g]
  expect lab.reservation_of(q) is none and lab.status(s) == :waiting
}

test "a pair that has started stays on a worker that loses what it needs" {
  var lab = Dispatcher.new()
  (a, b) = (lab.add_worker(of([:camera])), lab.add_worker(of([:nfc])))
  job = lab.submit_pair(of([:camera]), of([:nfc]))
  _ = lab.start(a)
  expect lab.set_features(each(a, b), of([]))
  expect lab.status(job) == :running(Crew { first: a, second: b })
  expect lab.start(b) == Task { job, role: :second, partner: a }
  expect lab.finish(a) is none and lab.finish(b) == Ending { job, outcome: :finished }
}
