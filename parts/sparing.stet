// Spares the rare workers, by moving assignments and reservations to less rare ones that are free.
// No job gains or loses its place here.

part of matching

// Moves jobs from rarer workers to those that have become free, and gives each pair that has been
// moved the best that's free. Otherwise a job that was assigned to a rare worker for lack of any
// other could go on to start there. Each move is to a less rare worker, so they come to an end.
pub fn Matching.spare_rare_workers(edit self) {
  proved require @is_sound()
  claim @is_sound() and @is_reshuffle_of(old self)

  loop {
    invariant @is_sound() and @is_reshuffle_of(old self)

    if @freed.pop() is some(worker) {
      @move_jobs_onto(worker)
    } else {
      @improve_crew_of(@reshuffled.pop() else return)
    }
  }
}

// Call this once a newly idle worker has been offered to the waiting jobs. It counts as the first
// to have been freed, since the offer may have freed others.
pub inline fn Matching.end_offer(edit self, worker: Size) {
  proved require @is_sound()
  claim @is_sound() and @is_reshuffle_of(old self)

  if @board.taken_count == 0 { return }
  if @board.parts[worker].ticket != 0 and @freed.is_empty() and @reshuffled.is_empty() { return }
  if @freed.is_empty() { @freed.push(worker) } else { @freed.insert(0, worker) }
  @spare_rare_workers()
}

// Gives a free worker the part of the rarest one that it can replace, for as long as it stays free.
inline fn Matching.move_jobs_onto(edit self, worker: Size) {
  proved require @is_sound()
  claim @is_sound() and @is_reshuffle_of(old self)

  if @board.taken_count == 0 or not @board.idle.has(worker) { return }
  while @board.parts[worker].ticket == 0
      and @board.rarest_replaced_by(worker, @places) is some(rare) {
    invariant @is_sound() and @is_reshuffle_of(old self)

    if not @replace_with_less_rare(rare) { panic("the freed worker would do") }
  }
}

// Replaces one worker of the pair that's assigned to this one, if a less rare one is free.
inline fn Matching.improve_crew_of(edit self, worker: Size) {
  proved require @is_sound()
  claim @is_sound() and @is_reshuffle_of(old self)

  if @board.free_count == 0 or not @board.has_part_for(worker) { return }
  if not @board.parts[worker].is_paired() or @is_reserved(worker) { return }
  partner = @partner_of(worker)
  if not @replace_with_less_rare(worker) { _ = @replace_with_less_rare(partner) }
}

// Replaces a taken worker with the least rare free one that would do, unless that's no less rare.
// The free one may take the other role of a pair, if that role's worker can stand in for this one.
fn Matching.replace_with_less_rare(edit self, rare: Size) -> Bool {
  proved require @is_sound() and @board.is_taken(rare)
  claim @is_sound() and @is_reshuffle_of(old self)
  claim result or @is_same_as(old self)

  part = @board.parts[rare]
  var target = rare
  if @less_rare_free(part.needs, rare) is some(free) { target = free }
  if stand_in_for(@board.roster.holders, part, @places) is some(partner)
      and @less_rare_free(@board.parts[partner].needs, target) is some(free) {
    prove not @is_entitled(part.slot) and @board.is_taken(partner) and partner != rare
    prove @board.fits(partner, part.needs)
    @move(partner, free)
    target = partner
  }

  if target == rare { return false }
  @move(rare, target)
  true
}

inline fn Matching.less_rare_free(edit self, needs: Needs, than: Size) -> Size? {
  claim @board.is_same_as(old @board)
  claim if result is some(free) { @board.is_free(free) and @board.fits(free, needs) }

  free = try @board.least_rare_free(needs)
  if @board.roster.is_rarer(than, free) { free } else { none }
}

fn Matching.move(edit self, from: Size, to: Size) {
  proved require @is_sound() and @board.is_taken(from)
  proved require @board.is_free(to) and @board.fits(to, @board.parts[from].needs)
  claim @is_sound() and @is_reshuffle_of(old self)
  claim @board.parts
    == (old @board.parts).with_item_at(from, no_part).with_item_at(to, (old @board.parts)[from])

  var part = @unseat(from)
  exchange(edit @board, edit @search, to, edit part)
  @record_move(to)
  if @board.parts[to].is_paired() { @reshuffled.push(to) }
  prove every slot: Size { @is_seated(slot) == (old self).is_seated(slot) }
}
