// The waiting pairs that are *entitled* to reserve a worker. The backlog decides which those are.
//
// A *reservation* is one part of such a pair, on a worker. Searches move it and bump it like any
// other part. A part of an entitled pair that isn't on a worker has the area `:entitled`.

part of matching

// Says whether a taken worker's part is only a reservation.
pub inline fn Matching.is_reserved(self, worker: Size) -> Bool {
  claim if @is_sound() and @board.is_taken(worker) {
    result == @is_entitled(@board.parts[worker].slot)
      and result != @is_seated(@board.parts[worker].mate)
  }

  not @entitled.is_empty() and @is_reservation(@board.parts[worker])
}

inline fn Matching.is_reservation(self, part: Part) -> Bool {
  part.is_paired() and @places.get(part.mate).0 is :entitled
}

// Returns the index of an entitled pair.
pub inline fn Matching.find_entitled(self, ticket: Ticket) -> Size? {
  proved require @is_sound()
  claim if result is some(index) {
    index < @entitled.size and @entitled[index].ticket == ticket
  } else {
    every pair in @entitled { pair.ticket != ticket }
  }

  index = @entitled.partition_point(pair => pair.ticket < ticket)
  if @entitled.get(index)?.ticket == ticket { index } else { none }
}

// Returns the worker that an entitled pair has reserved, and the role that it's for.
pub inline fn Matching.reservation(self, index: Size) -> (Size, Role)? {
  proved require @is_sound() and index < @entitled.size
  spec pair = @entitled[index]
  claim if result is some((worker, role)) {
    @board.is_taken(worker)
      and @board.parts[worker] == pair.part(role)
      and @places.is_in(pair.part(role).mate, :entitled)
  } else {
    @places.is_in(pair.slots[0], :entitled) and @places.is_in(pair.slots[1], :entitled)
  }

  [first, second] = @entitled[index].slots
  if @places.get(first) is (:on_worker, worker) { return (worker, :first) }
  if @places.get(second) is (:on_worker, worker) { return (worker, :second) }
  none
}

// Takes in a waiting pair. It has no reservation until it's tried.
pub fn Matching.entitle(edit self, pair: Job) {
  proved require @is_sound() and @lacks(pair) and pair.is_pair()
  claim @is_sound() and @has_gained(old self, pair.slots[0], pair.slots[1])
  claim @can_seat_alone(pair.part(:first)) and @can_seat_alone(pair.part(:second))
  claim @entitled.size == old @entitled.size + 1
    and every each in @entitled { each == pair or (old @entitled).has(each) }

  prove every other in @entitled {
    other.ticket != pair.ticket
      and not pair.has_slot(other.slots[0])
      and not pair.has_slot(other.slots[1])
  }

  insert_by_age(edit @entitled, pair)
  @places.set(pair.slots[0], :entitled, 0)
  @places.set(pair.slots[1], :entitled, 0)
}

fn insert_by_age(edit pairs: List<Job>, pair: Job) {
  proved require are_oldest_first(pairs) and every other in pairs { other.ticket != pair.ticket }
  claim are_oldest_first(pairs) and every each in pairs { each == pair or (old pairs).has(each) }
  claim every slot: Size {
    has_slot(pairs, slot) == (has_slot(old pairs, slot) or pair.has_slot(slot))
  }

  claim pairs.size == old pairs.size + 1

  pairs.insert(pairs.partition_point(other => other.ticket < pair.ticket), pair)
}

// Takes an entitled pair out of the matching, and frees any worker that it had reserved.
pub fn Matching.release_entitled(edit self, index: Size) -> Job {
  proved require @is_sound() and index < @entitled.size
  claim @is_sound() and @board.is_reshuffle_of(old @board)
  claim result == (old @entitled)[index] and result.is_pair() and @ledger.has(result)
  claim @entitled == (old @entitled)[..index] + (old @entitled)[index + 1..]
  claim (old self).holds(result.slots[0]) and (old self).holds(result.slots[1])
  claim every slot: Size {
    @holds(slot) == ((old self).holds(slot) and not result.has_slot(slot))
  }

  claim every worker, part in @board.parts {
    part.ticket == 0 or part == (old @board.parts)[worker]
  }

  claim @entitles_no_more(old self)

  if @reservation(index) is some((worker, _)) { _ = @unseat(worker) }
  @entitled.remove(index)
}

// Assigns an entitled pair if it fits, and otherwise reserves a worker for the first role that
// does. Younger jobs lose their places if need be, and `next_bumped` has them.
pub fn Matching.try_entitled(edit self, index: Size) {
  proved require @is_sound() and index < @entitled.size
  claim @is_sound() and @holds_same_jobs(old self)
  claim @entitles_no_more(old self)

  pair = @release_entitled(index)
  if @place_pair(pair) is :placed { return }
  @entitle(pair)
  if not @reserve(pair.part(:first)) { _ = @reserve(pair.part(:second)) }
}

fn Matching.reserve(edit self, part: Part) -> Bool {
  proved require @is_sound() and @can_seat_alone(part) and part.is_paired()
  claim @is_sound() and @holds_same_jobs(old self)
  claim result or @is_same_as(old self)
  claim @entitled == old @entitled

  if not @plan(part.needs, part.ticket) { return false }
  @carry_out(part)
  true
}
