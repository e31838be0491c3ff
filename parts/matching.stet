// The tentative assignments: a matching between unstarted jobs and idle workers. A job that has
// started has no idle workers, so nothing here can move it.

part pairing, reservations, sparing, proofs/matching

import ../features { Features }
import ./bits { Bits, Worklist, nobody }
import ./board { Board, no_part }
import ./dead_ends { DeadEnds }
import ./holders { Needs }
import ./jobs { Job, Part, Places, Role, Ticket }
import ./ledger { Ledger }
import ./roster { stand_in_for }
import ./search { Search, Trial, has_no_room, has_no_room_but_in, is_path, makes_room }

// With fewer workers taken than this, a search costs too little for its dead ends to be noted.
const fewest_worth_noting = 8

pub type Matching {
  pub board: Board = Board.new(),
  pub places: Places = Places.new(),
  pub readonly search: Search = Search.new(),
  pub readonly dead_ends: DeadEnds = DeadEnds.new(),
  pub ledger: ProofOnly<Ledger> = proof_only(Ledger {}),

  // No assigned job is younger than this. It was last seen on these workers, by role.
  pub readonly youngest: Ticket = 0,
  youngest_on: [Size; 2] = [0, 0],

  pub readonly entitled: List<Job> = [],  // Oldest first.
  pub readonly bumped: List<Job> = [],

  // The workers that `spare_rare_workers` hasn't looked at since they became free, and since they
  // were given part of a pair in a reshuffle.
  freed: List<Size> = [],
  reshuffled: List<Size> = [],

  newly_taken: Worklist = Worklist.new(),
  pub readonly paths: Paths = Paths {},
}

// How a part is being placed. A pair's parts go one after the other, and either role may lead. The
// follower's search is a Trial, since the leader's moves are taken back if it fails.
type Placing = alone | leader | follower

// The last path that was found for each. A method that edits the matching is given a Placing, since
// passing it the path would copy that.
pub data Paths { planned: List<Size> = [], leader: List<Size> = [], follower: List<Size> = [] }

inline fn Paths.of(self, placing: Placing) -> edit List<Size> {
  match placing {
    :alone => @planned
    :leader => @leader
    :follower => @follower
  }
}

type Room = found | not_in_reach | nowhere

pub fn Matching.new() -> Matching {
  claim result.is_sound() and result.board.parts.is_empty() and result.bumped.is_empty()
  claim result.ledger.parts.is_empty() and every slot: Size { not result.places.is_claimed(slot) }

  Matching {}
}

// The result is good until the slot is used again.
pub inline fn Matching.pack(edit self, take features: Features, slot: Size) -> Needs {
  spec spilled = old @board.roster.holders.spilled
  proved require @is_sound()
  proved require every other, part in @ledger.parts {
    other != slot and part.needs.is_kept_in(spilled)
  }

  claim @is_sound() and result.stands_for(@board.roster.holders.spilled, slot, features)
  claim holders.keeps_other_slots(@board.roster.holders.spilled, spilled, slot)
  claim every _, part in @ledger.parts {
    part.needs.is_kept_in(@board.roster.holders.spilled)
      and part.needs.is_unchanged(@board.roster.holders.spilled, spilled)
  }

  claim if (old self).are_entitled_possible() { @are_entitled_possible() }

  needs = @board.pack(features, slot)
  prove every _, part in @ledger.parts {
    part.needs.is_unchanged(@board.roster.holders.spilled, spilled)
  }

  prove every _, part in @ledger.parts {
    every worker: Int {
      @board.fits(worker, part.needs) == (old @board).fits(worker, part.needs)
    }
  }

  prove every pair in @entitled {
    if (old @board.roster).is_possible(pair) { @board.roster.is_possible(pair) }
  } by {
    roster.stays_possible(old @board.roster, @board.roster, pair)
  }

  needs
}

// Adds a worker to the roster. It isn't idle until `set_idle` is called.
pub fn Matching.enroll(edit self, worker: Size, take features: Features) {
  proved require @is_sound() and not @board.idle.contains(worker)
  claim @is_sound() and @board.has_enrolled(old @board, worker, features)
  claim every slot: Size { @is_seated(slot) == (old self).is_seated(slot) }
  claim if (old self).are_entitled_possible() and not (old @board.roster.members).contains(worker) {
    @are_entitled_possible()
  }

  @board.enroll(worker, features)
  @newly_taken.widen(@board.roster.holders.width)
  @search.note_join(@board)
  @dead_ends.clear()
  prove every pair in @entitled {
    if (old @board.roster).is_possible(pair) and not (old @board.roster.members).contains(worker) {
      @board.roster.is_possible(pair)
    }
  }
}

// Takes a worker that's free or busy off the roster.
pub fn Matching.retire(edit self, worker: Size) {
  proved require @is_sound()
  claim @is_sound() and @board.has_retired(old @board, worker)
  claim every slot: Size { @is_seated(slot) == (old self).is_seated(slot) }

  @board.retire(worker)
  @search.note_busy(worker)
}

// The caller has to offer the worker to the waiting jobs, and then pass it to `end_offer`.
pub inline fn Matching.set_idle(edit self, worker: Size) {
  proved require @is_sound()
  claim @is_sound() and @board.has_set_idle(old @board, worker)
  claim every slot: Size { @is_seated(slot) == (old self).is_seated(slot) }

  @board.set_idle(worker)
  @search.note_free(@board, worker)
  @dead_ends.note_change(worker)
}

// Takes a worker's job out of the matching, along with its workers, which keep their parts.
pub inline fn Matching.start(edit self, worker: Size, partner: Size) {
  proved require @is_sound() and @are_mates(worker, partner)
  spec part = (old @board.parts)[worker]
  claim @is_sound() and @board.roster.has_same_staff(old @board.roster)
  claim identical(@ledger, (old @ledger).without(part))
  claim every other: Int {
    @board.idle.contains(other)
      == ((old @board.idle).contains(other) and other != worker and other != partner)
  }

  claim every slot: Size {
    @is_seated(slot) == ((old self).is_seated(slot) and slot != part.slot and slot != part.mate)
  }

  @ledger = proof_only(@ledger.without(@board.parts[worker]))
  @set_busy(worker)
  if partner != worker { @set_busy(partner) }
  @youngest *= Int(@board.taken_count > 0)
}

inline fn Matching.set_busy(edit self, worker: Size) {
  proved require @search.is_sound(@board)
  claim @search.is_sound(@board) and @board.roster.has_same_staff(old @board.roster)
  claim every other: Int {
    @board.idle.contains(other) == ((old @board.idle).contains(other) and other != worker)
  }

  @board.set_busy(worker)
  @search.note_busy(worker)
}

// Returns the worker that has the other part of an unstarted job, or the same one if it's unpaired.
pub inline fn Matching.partner_of(self, worker: Size) -> Size {
  proved require @is_sound()
    and @board.is_taken(worker)
    and not @is_entitled(@board.parts[worker].slot)
  claim @are_mates(worker, result)

  part = @board.parts[worker]
  if part.is_paired() { @places.get(part.mate).1 } else { worker }
}

// Places a job that's younger than all others, and so can't bump any, or else returns false.
pub inline fn Matching.place_arrival(edit self, job: Job) -> Bool {
  proved require @is_sound() and @lacks(job)
  proved require every _, part in @ledger.parts { part.ticket <= job.ticket }
  claim @is_sound() and @bumped == old @bumped
  claim if result {
    @has_gained(old self, job.slots[0], job.slots[1])
  } else {
    @is_same_as(old self)
  }

  claim result or job.is_pair() or has_no_room(@board, job.needs[0])

  if job.is_pair() {
    if @board.free_count < 2 or @place_pair(job) is not :placed { return false }
    if not @reshuffled.is_empty() { @spare_rare_workers() }
    return true
  }

  proof no_free_no_room(@board, job.needs[0])
  if @board.free_count == 0 { return false }
  part = job.part(:first)
  if @board.least_rare_free(part.needs) is some(worker) {
    @seat(worker, part)
    return true
  }

  if @board.taken_count == 0 or not @plan(part.needs, part.ticket) { return false }
  @carry_out(part)
  if not @reshuffled.is_empty() { @spare_rare_workers() }
  true
}

// Says whether one more part fits, and if so keeps a path for `carry_out`.
pub fn Matching.plan(edit self, needs: Needs, ticket: Ticket) -> Bool {
  proved require @is_sound() and ticket > 0
  claim @is_sound() and @is_same_as(old self)
  claim if result {
    makes_room(@board, needs, ticket, @paths.planned)
  } else {
    has_no_room(@board, needs)
  }

  is_found = @find_room(needs, ticket, :alone) is :found
  if not is_found { @note_dead_ends(needs, ticket, :alone) }
  is_found
}

// Does the same for a job that didn't fit until one worker became free.
pub inline fn Matching.plan_toward(edit self, needs: Needs, worker: Size) -> Bool {
  proved require @is_sound() and @board.is_free(worker)
  claim @is_sound() and @is_same_as(old self)
  claim if result { @has_planned(needs) and @has_planned_no_bump() }

  @search.find_free(edit @board, needs, worker, edit @paths.planned)
}

pub fn Matching.carry_out(edit self, part: Part) {
  proved require @is_sound() and @has_planned(part.needs) and @can_seat_alone(part)
  claim @is_sound() and @has_gained(old self, part.slot, part.slot)
  claim if (old self).has_planned_no_bump() { @bumped == old @bumped }
  claim @entitled == old @entitled

  var in_hand = part
  shift(edit @board, edit @search, @paths.planned, edit in_hand)
  @record_moves(:alone)
  proof after_moves(old self, self, part, no_part, in_hand, no_part)
  if in_hand.ticket != 0 { @bump(in_hand, proof_only(no_part)) }
}

// Gives the part in hand to a path's first worker, and takes the last one's.
inline fn shift(edit on: Board, edit stuck: Search, path: [Size], edit in_hand: Part) {
  proved require stuck.is_sound(on) and all_fit(on) and has_no_repeats(on)
  proved require is_path(on, in_hand.needs, path) and in_hand.ticket != 0 and is_new_to(on, in_hand)
  claim stuck.is_sound(on) and on.is_reshuffle_of(old on)
  claim is_shifted(on.parts, old on.parts, path, old in_hand, path.size)
  claim in_hand == (old on.parts)[path[path.size - 1]]
  claim has_shifted(on, old on, path, old in_hand, in_hand)

  for at, worker in path {
    invariant is_shifted(on.parts, old on.parts, path, old in_hand, at)
    invariant in_hand == if at == 0 { old in_hand } else { (old on.parts)[path[at - 1]] }

    exchange(edit on, edit stuck, worker, edit in_hand)
  }

  proof after_shift(on, old on, path, old in_hand)
}

// Gives a part to a free worker.
pub inline fn Matching.seat(edit self, worker: Size, part: Part) {
  proved require @is_sound() and @board.is_free(worker) and @board.fits(worker, part.needs)
  proved require @ledger.has_part(part) and not part.is_paired() and not @holds(part.slot)
  claim @is_sound() and @has_gained(old self, part.slot, part.slot)

  var in_hand = part
  @board.exchange(worker, edit in_hand)
  @record_move(worker)
}

// Looks for a path that ends at a free worker if possible, and otherwise at a younger part, and
// leaves it in `paths`. If a free worker has been chosen for the part, the path is just that one.
fn Matching.find_room(
  edit self,
  needs: Needs,
  ticket: Ticket,
  placing: Placing,
  chosen: Size? = none,
) -> Room {
  require if chosen is some(worker) { @board.idle.has(worker) and @board.parts[worker].ticket == 0 }
  proved require @search.is_sound(@board) and ticket > 0

  // A trial doesn't look among its dead ends, so it only shows that there's no room elsewhere.
  spec skipped = if placing is :follower { (old @dead_ends).for_ticket(ticket) } else { nobody() }
  claim @search.is_sound(@board) and @board.is_same_as(old @board)
  claim every other: Placing {
    other == placing or @paths.of(other) == (old @paths).of(other)
  }

  claim if result is :found {
    makes_room(@board, needs, ticket, @paths.of(placing))
  } else {
    has_no_room_but_in(@board, needs, skipped)
      and if skipped.is_empty() { has_no_room(@board, needs) }
  }

  if chosen is some(worker) {
    if not @board.can_run(worker, needs) { panic("the chosen worker meets the needs") }
    edit path = @paths.of(placing)
    path.clear()
    path.push(worker)
    return :found
  }

  if @board.free_count > 0 {
    trial: Trial? = if placing is :follower {
      Trial { dead_ends: @dead_ends, ticket }
    } else {
      none
    }

    only = @board.only_free()
    if @search.find_free(edit @board, needs, only, edit @paths.of(placing), trial) { return :found }
    proof search.failed_search_has_no_room(@search, @board, needs, trial)
  }

  proof no_free_no_room(@board, needs)
  if ticket < @youngest { @find_youngest() }
  if ticket >= @youngest {
    return if @board.free_count > 0 { :not_in_reach } else { :nowhere }
  }

  [a, b] = @youngest_on
  youngest: [Size; 2] = [min(a, b), max(a, b)]
  is_found =
    @search.find_younger(@board, @dead_ends, needs, ticket, youngest, edit @paths.of(placing))
  if is_found { :found } else { :not_in_reach }
}

// Call this when some needs have found no room. If there was no younger job to look for, and the
// workers are known to be stuck, then the next search is quick as it is. So that's only added to
// other dead ends, which show that little is changing.
inline fn Matching.note_dead_ends(edit self, needs: Needs, ticket: Ticket, placing: Placing) {
  if @board.taken_count < fewest_worth_noting { return }
  is_known = ticket >= @youngest and (placing is not :follower or @search.visits.is_empty())
  if is_known and @dead_ends.is_empty() { return }
  @search.find_dead_ends(@board, edit @dead_ends, needs, ticket)
}

// Makes `youngest` and `youngest_on` exact.
fn Matching.find_youngest(edit self) {
  claim @youngest == 0 or every worker in @youngest_on {
    @board.is_taken(worker) and @board.parts[worker].ticket == @youngest
  }

  [a, b] = @youngest_on
  is_there =
    @youngest_on.all(worker => @board.idle.has(worker) and @board.parts[worker].ticket == @youngest)
  if is_there and @board.parts[a].is_paired() == (a != b) { return }
  var youngest = 0, found = @youngest_on
  @board.roster.ranking.each_taken(worker => {
    invariant youngest == 0 or every each in found {
      @board.is_taken(each) and @board.parts[each].ticket == youngest
    }

    prove @board.roster.ranking.is_taken(worker)
    ticket = @board.parts[worker].ticket
    if ticket >= youngest {
      found = [if ticket == youngest { found[0] } else { worker }, worker]
      youngest = ticket
    }
  })

  (@youngest, @youngest_on) = (youngest, found)
}

inline fn exchange(edit on: Board, edit stuck: Search, worker: Size, edit in_hand: Part) {
  proved require stuck.is_sound(on)
  claim stuck.is_sound(on) and on.roster.has_same_staff(old on.roster)
  claim in_hand == (old on.parts)[worker]
    and on.parts == (old on.parts).with_item_at(worker, old in_hand)

  on.exchange(worker, edit in_hand)
  stuck.note_new_part(on, worker)
}

inline fn Matching.record_moves(edit self, placing: Placing) {
  proved require has_no_repeats(@board)
    and every worker in @paths.of(placing) { @board.is_taken(worker) }
  claim @has_recorded(old self, @paths.of(placing))

  for at in 0..@paths.of(placing).size {
    worker = @paths.of(placing)[at]
    @record_move(worker)
    if @paths.of(placing).size > 1 and @board.parts[worker].is_paired() { @reshuffled.push(worker) }
  }
}

inline fn Matching.record_move(edit self, worker: Size) {
  part = @board.parts[worker]
  @places.set(part.slot, :on_worker, worker)
  @newly_taken.add(worker)
  @dead_ends.note_change(worker)
  if part.ticket >= @youngest {
    @youngest = part.ticket
    if part.is_paired() {
      @youngest_on[Int(part.role())] = worker
    } else {
      @youngest_on = [worker, worker]
    }
  }
}

// Returns a worker that has been given a part, though it may have lost it since.
pub inline fn Matching.next_newly_taken(edit self) -> Size? { @newly_taken.pop_lowest() }

// A part has been pushed off its worker, so its mate has to go too. An entitled pair stays so.
fn Matching.bump(edit self, part: Part, other: ProofOnly<Part>) {
  proved require @is_sound_but(part, other) and part.ticket != 0 and other.ticket != part.ticket
  claim @is_sound_but(other, no_part) and @board.is_reshuffle_of(old @board)
  claim every slot: Size {
    @places.spot(slot) == (old @places).spot(slot) or @is_entitled(slot)
  }

  claim every slot: Size {
    @holds(slot) == ((old self).holds(slot) or slot == part.slot)
  }

  if @is_reservation(part) { return @places.set(part.slot, :entitled, 0) }
  job = part.join(if part.is_paired() { @unseat(@places.get(part.mate).1) } else { part })
  prove @ledger.has(job) and every slot: Size {
    job.has_slot(slot) == (slot == part.slot or slot == part.mate)
  }

  @bumped.push(job)
}

// The parts may be two halves of one job.
inline fn Matching.bump_both(edit self, a: Part, b: Part) {
  proved require @is_sound_but(a, b)
  claim @is_sound() and @board.is_reshuffle_of(old @board)
  claim every slot: Size {
    @holds(slot) == ((old self).holds(slot) or is_in(a, slot) or is_in(b, slot))
  }

  claim every slot: Size {
    @places.spot(slot) == (old @places).spot(slot) or @is_entitled(slot)
  }

  claim if a.ticket == 0 and b.ticket == 0 { @bumped == old @bumped }

  if a.ticket != 0 and a.ticket == b.ticket { return @bumped.push(a.join(b)) }

  if a.ticket != 0 { @bump(a, proof_only(b)) }
  if b.ticket != 0 { @bump(b, proof_only(no_part)) }
}

// Returns a job that has lost its place to an older one, until there are no more.
pub inline fn Matching.next_bumped(edit self) -> Job? {
  proved require @is_sound()
  claim @is_sound()
  claim if result is some(job) {
    @lacks(job)
      and (old self).holds(job.slots[0])
      and every slot: Size { job.has_slot(slot) or @holds(slot) == (old self).holds(slot) }
  } else {
    @bumped.is_empty() and @is_same_as(old self)
  }

  @bumped.pop()
}

// Takes the job that has a part on a worker out of the matching, and frees its workers.
pub fn Matching.release(edit self, worker: Size) -> Job {
  proved require @is_sound() and @board.is_taken(worker)
  claim @is_sound() and @board.is_reshuffle_of(old @board) and @board.is_free(worker)
  claim @ledger.has(result)
    and (old self).holds(result.slots[0])
    and result.ticket == (old @board.parts)[worker].ticket
  claim every slot: Size {
    @holds(slot) == ((old self).holds(slot) and not result.has_slot(slot))
  }

  claim @entitles_no_more(old self)

  if @find_entitled(@board.parts[worker].ticket) is some(index) { return @release_entitled(index) }
  (part, partner) = (@board.parts[worker], @partner_of(worker))
  (leader, follower) = if part.role() is :first { (worker, partner) } else { (partner, worker) }
  first = @unseat(leader)
  job = first.join(if part.is_paired() { @unseat(follower) } else { first })
  prove @ledger.has(job) and every slot: Size {
    job.has_slot(slot) == (slot == part.slot or slot == part.mate)
  }

  prove every slot: Size {
    @is_seated(slot) == ((old self).is_seated(slot) and not job.has_slot(slot))
  }

  job
}

inline fn Matching.unseat(edit self, worker: Size) -> Part {
  proved require @search.is_sound(@board) and @board.is_taken(worker)
  claim @search.is_sound(@board) and @board.roster.has_same_staff(old @board.roster)
  claim result == (old @board.parts)[worker]
    and @board.parts == (old @board.parts).with_item_at(worker, no_part)

  var part = no_part
  @board.exchange(worker, edit part)
  @search.note_free(@board, worker)
  @dead_ends.note_change(worker)
  @freed.push(worker)
  part
}
