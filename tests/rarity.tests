// Examples of the workers that a pair gets.

import dispatcher { Dispatcher, Shortage, WorkerId }
import ./helpers { Feature, of, on }

// Adds three idle phones, from the least rare. Each also has the extra features.
fn add_phones(edit lab: Dispatcher, extra: [Feature] = []) -> (WorkerId, WorkerId, WorkerId) {
  nfc = lab.add_worker(of(extra + [:nfc]))
  gps = lab.add_worker(of(extra + [:gps]))
  (nfc, gps, lab.add_worker(of(extra + [:nfc, :camera])))
}

test "a pair leaves the rarest phone for the job that needs it, whichever role is first" {
  var lab = Dispatcher.new()
  lab.set_reservation_limit(each(0, 1))
  (nfc, gps, rare) = add_phones(edit lab)
  if each(true, false) {
    expect lab.status(lab.submit_pair(of([]), of([:nfc]))) == on(gps, nfc)
  } else {
    expect lab.status(lab.submit_pair(of([:nfc]), of([]))) == on(nfc, gps)
  }

  _ = lab.start(nfc)
  expect lab.status(lab.submit(of([:camera]))) == on(rare)
}

test "a pair's first role gives up the least rare phone, even if it has needs of its own" {
  var lab = Dispatcher.new()
  (nfc, gps, _) = add_phones(edit lab, [:thermal])
  expect lab.status(lab.submit_pair(of([:thermal]), of([:nfc]))) == on(gps, nfc)
}

test "a pair takes the rarest phone if no other two will do" {
  var lab = Dispatcher.new()
  (nfc, _, rare) = add_phones(edit lab)
  expect lab.status(lab.submit_pair(of([:nfc]), of([:nfc]))) == on(nfc, rare)
  camera = lab.submit(of([:camera]))
  expect lab.status(camera) == :waiting
  expect lab.lacks(camera) == [Shortage { role: :first, lack: :idle_worker }]
}

test "an assigned pair leaves the rarest phone when one for its other role finishes" {
  var lab = Dispatcher.new()
  (nfc, gps, rare) = add_phones(edit lab)
  _ = lab.submit(of([:gps]))
  _ = lab.start(gps)
  pair = lab.submit_pair(of([]), of([:nfc]))
  expect lab.status(pair) == on(nfc, rare)
  _ = lab.finish(gps)
  expect lab.status(pair) == on(gps, nfc) and lab.start(rare) is none
}

test "a pair that makes way for another job gets the least rare phones that are left" {
  var lab = Dispatcher.new()
  (nfc, gps, _) = add_phones(edit lab)
  thermal = lab.add_worker(of([:nfc, :thermal]))
  pair = lab.submit_pair(of([]), of([:nfc]))
  expect lab.status(pair) == on(nfc, thermal)
  expect lab.status(lab.submit(of([:thermal]))) == on(thermal) and lab.status(pair) == on(gps, nfc)
}
