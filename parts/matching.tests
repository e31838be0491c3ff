fn matching_of(masks: [u64]) -> Matching {
  var matching = Matching.new()
  for worker, mask in masks {
    matching.enroll(worker, Features.of_mask(mask))
    matching.set_free(worker)
  }

  matching
}

fn job(ticket: Size) -> Job { Job { slot: ticket, ticket } }

fn single(mask: u64) -> Request { Request { first: Features.of_mask(mask) } }

fn pair(first: u64, second: u64) -> Request {
  Request { first: Features.of_mask(first), second: Features.of_mask(second) }
}

test "a job moves aside for one that has no other choice" {
  var matching = matching_of([0b011, 0b110])
  expect matching.place(job(1), single(0b010)) and matching.crew_of(job(1)) == [1, none]
  expect matching.place(job(2), single(0b100))
  expect matching.crew_of(job(1)) == [0, none] and matching.crew_of(job(2)) == [1, none]
}

test "a pair that doesn't fit puts back what its first half moved" {
  var matching = matching_of([0b011, 0b110])
  expect matching.place(job(1), single(0b010))
  expect not matching.place(job(2), pair(0b100, 0))
  expect matching.part_on(1)?.job == job(1) and matching.part_on(0) is none
  expect matching.crew_of(job(2)) == [none, none]
}

test "a pair's second half can move its first" {
  var matching = matching_of([0b011, 0b110])
  expect matching.place(job(1), pair(0b010, 0b100)) and matching.crew_of(job(1)) == [0, 1]
}

test "a pair that loses one worker to an older job loses both" {
  var matching = matching_of([0b01, 0b10])
  expect matching.place(job(2), pair(0b01, 0b10)) and matching.place(job(1), single(0b10))
  expect matching.next_bumped() == job(2) and matching.next_bumped() is none
  expect matching.part_on(0) is none and matching.crew_of(job(2)) == [none, none]
}

test "a pair that loses both workers is bumped once" {
  var matching = matching_of([0, 0])
  expect matching.place(job(2), pair(0, 0)) and matching.place(job(1), pair(0, 0))
  expect matching.next_bumped() == job(2) and matching.next_bumped() is none
}

test "a started job's workers are out of reach" {
  var matching = matching_of([0])
  expect matching.place(job(2), single(0)) and matching.take_crew(job(2)) == [0, none]
  expect not matching.place(job(1), single(0))
}
