import ./tests/helpers { anything, of, on }

test "a job runs on a worker that has its features" {
  var lab = Dispatcher.new()
  basic = lab.add_worker(of([:camera]))
  full = lab.add_worker(of([:camera, :gps]))
  job = lab.submit(of([:camera, :gps]))
  expect lab.status(job) == on(full) and lab.start(basic) is none
  expect lab.start(full) == Task { job, role: :first, partner: none }
  expect lab.status(job) == :running(Crew { first: full })
  expect lab.finish(full) == Ending { job, outcome: :finished } and lab.status(job) == :ended
}

test "a job that anything could run doesn't take the rare worker" {
  var lab = Dispatcher.new()
  _ = lab.add_worker(of([:thermal]))
  common = lab.add_worker(of([:camera, :gps]))
  _ = lab.add_worker(of([:camera, :gps]))
  expect lab.status(lab.submit(anything)) == on(common)
}

test "a job leaves the rare worker when a common one becomes free" {
  var lab = Dispatcher.new()
  rare = lab.add_worker(of([:camera, :thermal]))
  common = lab.add_worker(of([:camera]))
  _ = lab.submit(anything)
  _ = lab.start(common)
  job = lab.submit(anything)
  expect lab.status(job) == on(rare)
  _ = lab.finish(common)
  expect lab.status(job) == on(common) and lab.start(rare) is none
}

test "an arrival moves a chain of jobs to make room" {
  var lab = Dispatcher.new()
  workers =
    [of([:camera, :gps]), of([:gps, :nfc]), of([:nfc, :thermal])].map(has => lab.add_worker(has))
  (gps, nfc) = (lab.submit(of([:gps])), lab.submit(of([:nfc])))
  expect lab.status(gps) == on(workers[1]) and lab.status(nfc) == on(workers[2])
  thermal = lab.submit(of([:thermal]))
  expect lab.status(thermal) == on(workers[2])
  expect lab.status(gps) == on(workers[0]) and lab.status(nfc) == on(workers[1])
}

test "a new worker moves a whole chain of jobs, across several words of workers" {
  var lab = Dispatcher.new()
  var workers = List.filled_by(200, n => lab.add_worker(Features.of([n, n + 1])))
  jobs = List.filled_by(200, n => lab.submit(Features.of([n + 1])))
  last = lab.submit(Features.of([0]))
  expect lab.status(last) == :waiting
  workers.push(lab.add_worker(Features.of([200])))
  expect lab.status(last) == on(workers[0])
  for n, job in jobs { expect lab.status(job) == on(workers[n + 1]) }
}

test "a running job isn't moved, even for one that needs its worker" {
  var lab = Dispatcher.new()
  rare = lab.add_worker(of([:thermal]))
  easy = lab.submit(anything)
  _ = lab.start(rare)
  _ = lab.add_worker(anything)
  hard = lab.submit(of([:thermal]))
  expect lab.status(easy) == :running(Crew { first: rare }) and lab.status(hard) == :waiting
  _ = lab.finish(rare)
  expect lab.status(hard) == on(rare)
}

test "a pair starts on both workers at once, and ends with the second to finish" {
  var lab = Dispatcher.new()
  reader = lab.add_worker(of([:nfc]))
  job = lab.submit_pair(of([:camera]), of([:nfc]))
  expect lab.status(job) == :waiting and lab.start(reader) is none
  filmer = lab.add_worker(of([:camera]))
  expect lab.start(reader) == Task { job, role: :second, partner: filmer }
  expect lab.status(job) == :running(Crew { first: filmer, second: reader })
  expect lab.status(lab.submit(anything)) == :waiting
  expect lab.start(filmer) == Task { job, role: :first, partner: reader }
  expect lab.finish(filmer) is none and lab.finish(reader)?.job == job
}

test "a waiting pair doesn't hold a worker, but takes one back from a job that hasn't started" {
  var lab = Dispatcher.new()
  first = lab.add_worker(anything)
  pair = lab.submit_pair(anything, anything)
  single = lab.submit(anything)
  expect lab.status(pair) == :waiting and lab.status(single) == on(first)
  _ = lab.add_worker(anything)
  expect lab.status(pair) is :assigned(_) and lab.status(single) == :waiting
}

test "an ended job isn't mistaken for the one that takes its slot" {
  var lab = Dispatcher.new()
  worker = lab.add_worker(anything)
  earlier = lab.submit(anything)
  _ = lab.start(worker)
  _ = lab.finish(worker)
  later = lab.submit(anything)
  expect later.slot == earlier.slot and lab.status(earlier) == :ended
}

test "a worker can't start twice, or finish what it hasn't started" {
  var lab = Dispatcher.new()
  worker = lab.add_worker(anything)
  _ = lab.submit(anything)
  expect lab.finish(worker) fails :not_running
  _ = lab.start(worker)
  expect lab.start(worker) fails :already_running
}

test "a job whose worker withdraws takes another from a younger job" {
  var lab = Dispatcher.new()
  (first, second) = (lab.add_worker(anything), lab.add_worker(anything))
  (older, younger) = (lab.submit(anything), lab.submit(anything))
  lab.withdraw(first)
  expect lab.status(older) == on(second) and lab.status(younger) == :waiting
}

test "a worker that withdraws in the middle of a job finishes it, and gets no other" {
  var lab = Dispatcher.new()
  worker = lab.add_worker(anything)
  (job, next) = (lab.submit(anything), lab.submit(anything))
  _ = lab.start(worker)
  lab.withdraw(worker)
  expect lab.has_worker(worker) and lab.finish(worker) == Ending { job, outcome: :finished }
  expect not lab.has_worker(worker) and lab.status(next) == :waiting
}

test "a late call from a failed worker doesn't touch the one that takes its slot" {
  var lab = Dispatcher.new()
  dead = lab.add_worker(anything)
  (job, next) = (lab.submit(anything), lab.submit(anything))
  _ = lab.start(dead)
  expect lab.report_failure(dead) == Ending { job, outcome: :failed }
  replacement = lab.add_worker(anything)
  expect replacement.slot == dead.slot and lab.start(replacement)?.job == next
  expect lab.finish(dead) fails :gone
  expect lab.report_failure(dead) is none and lab.has_worker(replacement)
}

test "a failed worker's partner is let off if it hasn't begun, and otherwise has to finish" {
  var lab = Dispatcher.new()
  (first, second) = (lab.add_worker(anything), lab.add_worker(anything))
  job = lab.submit_pair(anything, anything)
  failed = Ending { job, outcome: :failed }
  _ = lab.start(first)
  if each(false, true) {
    _ = lab.start(second)
    expect lab.report_failure(first) is none and lab.status(job) is :failing(_)
    expect lab.finish(second) == failed
  } else {
    expect lab.report_failure(first) == failed
  }

  expect lab.start(second) is none and lab.status(lab.submit(anything)) == on(second)
}

test "canceling a pair makes room for two jobs" {
  var lab = Dispatcher.new()
  workers = [lab.add_worker(anything), lab.add_worker(anything)]
  pair = lab.submit_pair(anything, anything)
  singles = [lab.submit(anything), lab.submit(anything)]
  expect lab.cancel(pair) and not lab.cancel(pair)
  expect lab.start(workers[0])?.job == singles[0] and lab.start(workers[1])?.job == singles[1]
  expect not lab.cancel(singles[0])
}

test "what a job lacks changes as the lab does" {
  var lab = Dispatcher.new()
  _ = lab.submit(of([:gps]))
  job = lab.submit(of([:camera, :gps, :nfc]))
  expect lab.lacks(job) == [Shortage { role: :first, lack: :any_worker }]
  _ = lab.add_worker(of([:nfc]))
  expect lab.lacks(job) == [Shortage { role: :first, lack: :features(of([:camera, :gps])) }]
  full = lab.add_worker(of([:camera, :gps, :nfc]))
  expect lab.lacks(job) == [Shortage { role: :first, lack: :idle_worker }]
  _ = lab.add_worker(of([:camera, :gps]))
  expect lab.lacks(job).is_empty()
  lab.withdraw(full)
  expect lab.lacks(job) == [Shortage { role: :first, lack: :features(of([:nfc])) }]
}

test "a pair learns which of its roles is short" {
  var lab = Dispatcher.new()
  _ = lab.add_worker(of([:nfc]))
  both_nfc = lab.submit_pair(of([:nfc]), of([:nfc]))
  expect lab.lacks(both_nfc) == [Shortage { role: :second, lack: :another_worker }]
  needs_gps = lab.submit_pair(of([:gps]), of([:nfc]))
  expect lab.lacks(needs_gps) == [Shortage { role: :first, lack: :features(of([:gps])) }]
}

test "a job that once had nowhere to go can move after a worker joins" {
  var lab = Dispatcher.new()
  both = lab.add_worker(of([:camera, :thermal]))
  _ = lab.add_worker(anything)
  _ = lab.submit(of([:camera]))
  expect lab.cancel(lab.submit(of([:thermal])))
  _ = lab.add_worker(of([:camera, :gps]))
  expect lab.status(lab.submit(of([:thermal]))) == on(both)
}

test "an ended job isn't mistaken for the second half of a waiting pair" {
  var lab = Dispatcher.new()
  earlier = [lab.submit(anything), lab.submit(anything)]
  expect lab.cancel(earlier[1]) and lab.cancel(earlier[0])
  _ = lab.submit_pair(anything, anything)
  expect earlier.all(job => lab.status(job) == :ended)
}

test "a pile of alike pairs keeps its order once it has been lined up" {
  var lab = Dispatcher.new()
  phones = [of([:nfc]), of([:nfc]), anything, anything].map(has => lab.add_worker(has))
  _ = lab.add_worker(anything)
  _ = lab.submit(of([:nfc]))
  _ = lab.start(phones[0])
  var pairs = List.filled_by(100, _ => lab.submit_pair(of([:nfc]), of([:nfc])))
  for _ in 0..20 {
    _ = lab.submit(anything)
    _ = lab.start(phones[2])
    _ = lab.finish(phones[2])
  }

  expect lab.core.locate(pairs[1]) is some((:in_line, _))
  expect lab.lacks(pairs[1]) == [Shortage { role: :second, lack: :idle_worker }]
  for at in [99, 50, 1, 0] { expect lab.cancel(pairs.remove(at)) }
  _ = lab.finish(phones[0])
  for pair in pairs {
    for phone in phones[..2] { expect lab.start(phone)?.job == pair }
    for phone in phones[..2] { _ = lab.finish(phone) }
  }

  expect lab.start(phones[0]) is none
}

test "a pair that can use the odd phone is found behind many that can't" {
  var lab = Dispatcher.new()
  odd = lab.add_worker(of([:gps]))
  for _ in 0..3 {
    _ = lab.add_worker(of([:nfc]))
    _ = lab.submit(of([:nfc]))
  }

  for _ in 0..40 { _ = lab.submit_pair(of([:nfc]), of([:nfc])) }
  pair = lab.submit_pair(of([:nfc]), of([:gps]))
  joined = lab.add_worker(of([:nfc]))
  expect lab.status(pair) == :assigned(Crew { first: joined, second: odd })
}

test "a line of pairs outlasts its phones, and the pair at its front" {
  var lab = Dispatcher.new()
  phones = [of([:nfc]), of([:nfc]), anything, anything, anything].map(has => lab.add_worker(has))
  _ = lab.submit(of([:nfc]))
  _ = lab.start(phones[0])
  pairs = List.filled_by(100, _ => lab.submit_pair(of([:nfc]), of([:nfc])))

  // The front one is found to be stranded as the others are lined up.
  _ = lab.report_failure(phones[0])
  for _ in 0..20 {
    _ = lab.submit(anything)
    _ = lab.start(phones[2])
    _ = lab.finish(phones[2])
  }

  for pair in pairs[..99] { expect lab.cancel(pair) }
  _ = lab.add_worker(of([:nfc]))
  expect lab.status(pairs[99]) is :assigned(_)
}
