// The waiting pairs that are *entitled* to reserve a worker. The backlog decides which those are.
//
// A *reservation* is one part of such a pair, on a worker. Searches move it and bump it like any
// other part. A part of an entitled pair that isn't on a worker has the area `:entitled`.

part of matching

// Says whether a taken worker's part is only a reservation.
pub inline fn Matching.is_reserved(self, worker: Size) -> Bool {
  not @entitled.is_empty() and @is_reservation(@board.parts[worker])
}

inline fn Matching.is_reservation(self, part: Part) -> Bool {
  part.is_paired() and @places.get(part.mate).0 is :entitled
}

// Returns the index of an entitled pair.
pub inline fn Matching.find_entitled(self, ticket: Ticket) -> Size? {
  index = @entitled.partition_point(pair => pair.ticket < ticket)
  if @entitled.get(index)?.ticket == ticket { index } else { none }
}

// Returns the worker that an entitled pair has reserved, and the role that it's for.
pub inline fn Matching.reservation(self, index: Size) -> (Size, Role)? {
  [first, second] = @entitled[index].slots
  if @places.get(first) is (:on_worker, worker) { return (worker, :first) }
  if @places.get(second) is (:on_worker, worker) { return (worker, :second) }
  none
}

// Takes in a waiting pair. It has no reservation until it's tried.
pub fn Matching.entitle(edit self, pair: Job) {
  @entitled.insert(@entitled.partition_point(other => other.ticket < pair.ticket), pair)
  @places.set(pair.slots[0], :entitled, 0)
  @places.set(pair.slots[1], :entitled, 0)
}

// Takes an entitled pair out of the matching, and frees any worker that it had reserved.
pub fn Matching.release_entitled(edit self, index: Size) -> Job {
  if @reservation(index) is some((worker, _)) { _ = @unseat(worker) }
  @entitled.remove(index)
}

// Assigns an entitled pair if it fits, and otherwise reserves a worker for the first role that
// does. Younger jobs lose their places if need be, and `next_bumped` has them.
pub fn Matching.try_entitled(edit self, index: Size) {
  pair = @release_entitled(index)
  if @place_pair(pair) is :placed { return }
  @entitle(pair)
  if not @reserve(pair.part(:first)) { _ = @reserve(pair.part(:second)) }
}

fn Matching.reserve(edit self, part: Part) -> Bool {
  if not @plan(part.needs, part.ticket) { return false }
  @carry_out(part)
  true
}
