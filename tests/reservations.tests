// Examples of pairs that reserve a worker.

import dispatcher { Dispatcher, JobId, Reservation, Role, Shortage, WorkerId }
import ./helpers { add_busy, of, on, woken }

const camera = of([:camera])
const gps = of([:gps])
const nfc = of([:nfc])
const thermal = of([:thermal])
const sonar = of([:sonar])

fn lab_with_limit(limit: Int) -> Dispatcher {
  var lab = Dispatcher.new()
  lab.set_reservation_limit(limit)
  lab
}

fn has_reserved(lab: Dispatcher, job: JobId, worker: WorkerId, role: Role = :first) -> Bool {
  lab.status(job) == :waiting
    and lab.reservation_of(job) == Reservation { worker, role }
    and lab.reserved_for(worker) == job
}

fn has_nothing(lab: Dispatcher, job: JobId) -> Bool {
  lab.status(job) == :waiting and lab.reservation_of(job) is none
}

fn idle_worker_for(role: Role) -> List<Shortage> { [Shortage { role, lack: :idle_worker }] }

test "a pair keeps one worker until another has finished" {
  var lab = lab_with_limit(each(1, Int.max_value()))
  (a, b) = (add_busy(edit lab, nfc), add_busy(edit lab, nfc))
  (p, s) = (lab.submit_pair(nfc, nfc), lab.submit(nfc))
  _ = lab.finish(a)
  expect has_reserved(lab, p, a) and lab.lacks(p) == idle_worker_for(:second)
  expect has_nothing(lab, s) and lab.lacks(s) == idle_worker_for(:first)
  expect woken(edit lab) == [] and lab.start(a) is none
  _ = lab.finish(b)
  expect lab.status(p) == on(a, b) and woken(edit lab) == [a, b]
  expect lab.reservation_of(p) is none and [a, b].all(worker => lab.reserved_for(worker) is none)
}

test "nothing is reserved until a limit is set" {
  var lab = Dispatcher.new()
  (a, _) = (add_busy(edit lab, nfc), add_busy(edit lab, nfc))
  (p, s) = (lab.submit_pair(nfc, nfc), lab.submit(nfc))
  _ = lab.finish(a)
  expect has_nothing(lab, p) and lab.status(s) == on(a) and lab.reserved_for(a) is none
}

test "a reservation gets the less rare worker, and moves to make room" {
  var lab = lab_with_limit(1)
  _ = [add_busy(edit lab, camera), add_busy(edit lab, thermal)]
  (a, b) = (lab.add_worker(of([:gps, :camera])), lab.add_worker(of([:gps, :nfc])))
  p = lab.submit_pair(gps, thermal)
  expect has_reserved(lab, p, a)
  s = lab.submit(camera)
  expect lab.status(s) == on(a) and has_reserved(lab, p, b)
  u = lab.submit(nfc)
  expect has_nothing(lab, u) and has_reserved(lab, p, b) and woken(edit lab) == [a]
}

test "a pair only has a reservation while it's possible" {
  var lab = lab_with_limit(1)
  (b, a) = (add_busy(edit lab, nfc), lab.add_worker(nfc))
  (p, s) = (lab.submit_pair(nfc, nfc), lab.submit(nfc))
  expect has_reserved(lab, p, a) and has_nothing(lab, s)
  lab.withdraw(b)
  expect has_nothing(lab, p) and lab.status(s) == on(a) and woken(edit lab) == [a]
  expect lab.start(a)?.job == s
  c = lab.add_worker(nfc)
  expect has_reserved(lab, p, c)
}

test "the oldest possible pairs use up the limit, even if they find no worker" {
  var lab = lab_with_limit(1)
  _ = [add_busy(edit lab, thermal), add_busy(edit lab, nfc)]
  g = lab.add_worker(gps)
  (x, p) = (lab.submit_pair(sonar, gps), lab.submit_pair(thermal, nfc))
  (q, s) = (lab.submit_pair(gps, thermal), lab.submit(gps))
  expect [x, p, q].all(pair => has_nothing(lab, pair)) and lab.status(s) == on(g)
  lab.set_reservation_limit(2)
  expect has_reserved(lab, q, g) and has_nothing(lab, s) and woken(edit lab) == []
  lab.set_reservation_limit(1)
  expect has_nothing(lab, q) and lab.status(s) == on(g) and woken(edit lab) == [g]
  expect lab.cancel(p)
  expect has_reserved(lab, q, g) and has_nothing(lab, s)
}

test "a pair reserves for its second role if its first has no room" {
  var lab = lab_with_limit(2)
  (t, n) = (add_busy(edit lab, thermal), add_busy(edit lab, nfc))
  (s, p, q) = (lab.submit(thermal), lab.submit_pair(thermal, nfc), lab.submit_pair(nfc, thermal))
  _ = lab.finish(n)
  expect has_reserved(lab, p, n, :second) and has_nothing(lab, q)
  expect lab.lacks(p) == idle_worker_for(:first)
  expect lab.lacks(q) == idle_worker_for(:first) + idle_worker_for(:second)
  _ = lab.finish(t)
  expect lab.status(s) == on(t) and has_reserved(lab, p, n, :second)
  expect lab.start(t)?.job == s and lab.finish(t)?.job == s
  expect lab.status(p) == on(t, n) and has_nothing(lab, q)
}

test "a pair outlives its reserved worker, and can be canceled" {
  var lab = lab_with_limit(1)
  (b, _, a) = (add_busy(edit lab, nfc), add_busy(edit lab, nfc), lab.add_worker(nfc))
  p = lab.submit_pair(nfc, nfc)
  expect has_reserved(lab, p, a)
  if each(true, false) { expect lab.report_failure(a) is none } else { lab.withdraw(a) }
  expect has_nothing(lab, p) and not lab.has_worker(a) and lab.reserved_for(a) is none
  _ = lab.finish(b)
  s = lab.submit(nfc)
  expect has_reserved(lab, p, b) and has_nothing(lab, s)
  expect lab.cancel(p)
  expect lab.reserved_for(b) is none and lab.status(s) == on(b) and woken(edit lab) == [b]
}

test "old ids don't find the reservation that has their slots" {
  var lab = lab_with_limit(1)
  _ = add_busy(edit lab, nfc)
  (gone, ended) = (lab.add_worker(nfc), [lab.submit(sonar), lab.submit(sonar)])
  lab.withdraw(gone)
  for job in ended { expect lab.cancel(job) }
  (a, p) = (lab.add_worker(nfc), lab.submit_pair(nfc, nfc))
  for job in ended {
    expect lab.reservation_of(job) is none and lab.status(job) == :ended and not lab.cancel(job)
  }

  expect lab.reserved_for(gone) is none and has_reserved(lab, p, a)
}
