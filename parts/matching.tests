fn matching_of(masks: [u64]) -> Matching {
  var matching = Matching.new()
  for worker, mask in masks {
    matching.enroll(worker, Features.of_mask(mask))
    matching.set_idle(worker)
  }

  matching
}

// A job has a mask for each role.
fn Matching.job(edit self, ticket: Ticket, masks: [u64]) -> Job {
  (slots, last) = (masks.map(_ => @places.claim_slot()), masks.size - 1)
  needs =
    List.filled_by(masks.size, role => @board.pack(Features.of_mask(masks[role]), slots[role]))
  Job { ticket, slots: [slots[0], slots[last]], needs: [needs[0], needs[last]] }
}

fn Matching.place(edit self, ticket: Ticket, masks: [u64]) -> Bool {
  job = @job(ticket, masks)
  if job.is_pair() { return @place_pair(job) is :placed }
  if not @plan(job.needs[0], ticket) { return false }
  @carry_out(job.part(:first))
  true
}

fn Matching.crew_of(self, ticket: Ticket) -> List<Size> {
  var crew = List<Size>()
  @board.idle.each(worker => if @board.parts[worker].ticket == ticket { crew.push(worker) })
  for worker in crew {
    expect @places.get(@board.parts[worker].slot) == (:on_worker, worker)
  }

  crew.sorted_by(worker => Int(@board.parts[worker].role()))
}

test "a job moves aside for one that has no other choice" {
  var matching = matching_of([0b011, 0b110])
  expect matching.place(1, [0b010]) and matching.crew_of(1) == [1]
  expect matching.place(2, [0b100])
  expect matching.crew_of(1) == [0] and matching.crew_of(2) == [1]
}

test "a pair that doesn't fit puts back what its first half moved" {
  var matching = matching_of([0b011, 0b110])
  expect matching.place(1, [0b010])
  expect not matching.place(2, [0b100, 0])
  expect matching.crew_of(1) == [1] and not matching.board.has_part_for(0)
  expect matching.crew_of(2) == []
}

test "a pair's second half can move its first" {
  var matching = matching_of([0b011, 0b110])
  expect matching.place(1, [0b010, 0b100]) and matching.crew_of(1) == [0, 1]
}

test "a pair that loses one worker to an older job loses both" {
  var matching = matching_of([0b01, 0b10])
  expect matching.place(2, [0b01, 0b10]) and matching.place(1, [0b10])
  expect matching.next_bumped()?.ticket == 2 and matching.next_bumped() is none
  expect not matching.board.has_part_for(0) and matching.crew_of(2) == []
}

test "a pair that loses both workers is bumped once" {
  var matching = matching_of([0, 0])
  expect matching.place(2, [0, 0]) and matching.place(1, [0, 0])
  expect matching.next_bumped()?.ticket == 2 and matching.next_bumped() is none
}

test "a started job's workers are out of reach" {
  var matching = matching_of([0])
  expect matching.place(2, [0]) and matching.crew_of(2) == [0]
  matching.start(0, 0)
  expect not matching.place(1, [0])
}

fn Matching.add_entitled(edit self, ticket: Ticket, masks: [u64]) {
  @entitle(@job(ticket, masks))
  @try_entitled(@find_entitled(ticket) else panic("it has just been entitled"))
}

test "an entitled pair gets both workers, or else reserves one for the first role that fits" {
  var matching = matching_of([0b001, 0b010, 0b100, 0b100])
  matching.add_entitled(1, [0b100, 0b100])
  expect matching.crew_of(1) == [2, 3] and matching.entitled.is_empty()
  for ticket, masks in Map.of_pairs([(2, [u64(1), 1]), (3, [1, 2]), (4, [2, 1])]) {
    matching.add_entitled(ticket, masks)
  }

  expect matching.reservation(0) == (0, :first) and matching.reservation(1) == (1, :second)
  expect matching.reservation(2) is none
  expect matching.is_reserved(0) and matching.is_reserved(1) and not matching.is_reserved(2)
}

test "a reservation moves for any job, and only gives way to an older one" {
  var matching = matching_of([0b011, 0b110])
  matching.add_entitled(2, [0b010, 0b1000])
  expect matching.reservation(0) == (1, :first)
  expect matching.place(3, [0b100]) and matching.reservation(0) == (0, :first)
  expect not matching.place(4, [0b001])
  _ = matching.release(1)
  matching.retire(1)
  expect matching.place(1, [0b001]) and matching.reservation(0) is none
  expect matching.find_entitled(2) == 0 and matching.next_bumped() is none
}

// Worker n has features n and n + 1. The first workers are taken, each by a part that needs the
// feature which it shares with the next worker, and whose ticket is given.
fn chain(workers: Size, tickets: [Ticket]) -> Matching {
  var matching = matching_of(List.filled_by(workers, worker => u64(3) << worker))
  for worker, ticket in tickets {
    slot = matching.places.claim_slot()
    needs = matching.board.pack(Features.of([worker + 1]), slot)
    matching.seat(worker, Part { needs, ticket, slot, mate: slot })
  }

  matching
}

fn Matching.path(edit self, feature: Size, ticket: Ticket) -> List<Size>? {
  needs = @board.pack(Features.of([feature]), @places.claim_slot())
  if @plan(needs, ticket) { @paths.planned } else { none }
}

test "a path follows a chain of moves to a free worker" {
  var matching = chain(4, [1, 2, 3])
  expect matching.path(3, 9) == [3]
  expect matching.path(0, 9) == [0, 1, 2, 3]
  expect matching.path(7, 9) is none
}

test "a younger part gives way only if no free worker is in reach" {
  var roomy = chain(4, [6, 8, 7]), full = chain(3, [6, 8, 7])
  expect roomy.path(0, 5) == [0, 1, 2, 3]
  expect full.path(0, 5) == [0, 1]
  expect full.path(0, 9) is none
}

test "what stops a young job doesn't stop an older one" {
  var matching = chain(3, [6, 8, 7])
  matching.enroll(3, Features.of([]))  // There's no search unless some worker is free.
  matching.set_idle(3)
  expect matching.path(0, 9) is none and matching.search.visits.size == 3
  expect matching.path(0, 10) is none and matching.search.visits.is_empty()
  expect matching.path(0, 5) == [0, 1]
}
