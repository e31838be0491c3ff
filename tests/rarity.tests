// Examples of the workers that a pair gets.

import dispatcher { Crew, Dispatcher, Features, Shortage, Status, WorkerId }

type Feature = thermal | nfc | gps | camera

fn of(list: [Feature]) -> Features { Features.of(list.map(feature => Size(Int(feature)))) }

fn on(first: WorkerId, second: WorkerId? = none) -> Status { :assigned(Crew { first, second }) }

// Adds three idle phones, from the least rare. Each also has the extra features.
fn add_phones(edit lab: Dispatcher, extra: [Feature] = []) -> (WorkerId, WorkerId, WorkerId) {
  gps = lab.add_worker(of(extra + [:gps]))
  nfc = lab.add_worker(of(extra + [:nfc]))
  (gps, nfc, lab.add_worker(of(extra + [:gps, :thermal])))
}

test "a pair leaves the rarest phone for the job that needs it, whichever role is first" {
  var lab = Dispatcher.new()
  lab.set_reservation_limit(each(0, 1))
  (gps, nfc, rare) = add_phones(edit lab)
  if each(true, false) {
    expect lab.status(lab.submit_pair(of([]), of([:gps]))) == on(nfc, gps)
  } else {
    expect lab.status(lab.submit_pair(of([:gps]), of([]))) == on(gps, nfc)
  }

  _ = lab.start(gps)
  expect lab.status(lab.submit(of([:thermal]))) == on(rare)
}

test "a pair's first role gives up the least rare phone, even if it has needs of its own" {
  var lab = Dispatcher.new()
  (gps, nfc, _) = add_phones(edit lab, [:camera])
  expect lab.status(lab.submit_pair(of([:camera]), of([:gps]))) == on(nfc, gps)
}

test "a pair takes the rarest phone if no other two will do" {
  var lab = Dispatcher.new()
  (gps, _, rare) = add_phones(edit lab)
  expect lab.status(lab.submit_pair(of([:gps]), of([:gps]))) == on(gps, rare)
  thermal = lab.submit(of([:thermal]))
  expect lab.status(thermal) == :waiting
  expect lab.lacks(thermal) == [Shortage { role: :first, lack: :idle_worker }]
}

test "an assigned pair leaves the rarest phone when one for its other role finishes" {
  var lab = Dispatcher.new()
  (gps, nfc, rare) = add_phones(edit lab)
  _ = lab.submit(of([:nfc]))
  _ = lab.start(nfc)
  pair = lab.submit_pair(of([]), of([:gps]))
  expect lab.status(pair) == on(gps, rare)
  _ = lab.finish(nfc)
  expect lab.status(pair) == on(nfc, gps) and lab.start(rare) is none
}

test "a pair that makes way for another job gets the least rare phones that are left" {
  var lab = Dispatcher.new()
  (gps, nfc, _) = add_phones(edit lab)
  camera = lab.add_worker(of([:gps, :camera]))
  pair = lab.submit_pair(of([]), of([:gps]))
  expect lab.status(pair) == on(gps, camera)
  expect lab.status(lab.submit(of([:camera]))) == on(camera) and lab.status(pair) == on(nfc, gps)
}
