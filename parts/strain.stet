// Thins out the queue of pairs, by lining up those that are alike and stranding those that aren't
// possible. That takes a look at every pair, so it waits until passes have wasted about as long.
//
// *Strain* measures that waste, in about the time that it takes to skip a block.

part of backlog

const strain_of_a_try = 8
const strain_of_a_leap = 32
const strain_of_a_usual_pass = 16
const strain_of_lining_up_a_block = 512

// Takes the pairs that needn't be looked at out of the queue, if passes over them have been slow.
inline fn Backlog.ease_strain(edit self, edit matching: Matching) {
  proved require @is_sound(matching)
  claim @is_sound(matching) and matching.has_same_spots(old matching)
  claim identical(@singles, old @singles)

  if @strain <= strain_of_lining_up_a_block * (@pairs.end() - @pairs.start) { return }
  proof waiting_is_not_held(self, matching)
  @line_up_pairs(edit matching.places, matching.board.roster)
  @strand_impossible(edit matching.places, matching.board.roster)
  proof stays_sound(old matching, matching)
}

fn Backlog.strand_impossible(edit self, edit places: Places, roster: Roster) {
  proved require @is_filed(places)
  claim @has_removed(none, places, old self, old places) and identical(@singles, old @singles)

  while @pairs.oldest() is some(index) and @pairs.job(index).ticket < @possible_from {
    invariant @has_removed(none, places, old self, old places)

    pair = @pairs.job(index)
    @remove_pair(edit places, roster, index)
    @stranded.add(edit places, roster, pair)
  }
}

// Leaves only the oldest pair of each kind in the queue.
fn Backlog.line_up_pairs(edit self, edit places: Places, roster: Roster) {
  proved require @is_filed(places)
  claim @has_removed(none, places, old self, old places) and identical(@singles, old @singles)

  @strain = 0
  @oldest_by_kind.clear()
  @repeats.clear()
  @pairs.each(pair => {
    invariant every slot in @repeats { @pairs.has_slot(slot) }

    oldest = @oldest_by_kind.get_or_insert(kind_of(roster.holders, pair), pair.ticket)
    if oldest != pair.ticket { @repeats.push(pair.slots[0]) }
  })

  while @repeats.pop() is some(slot) {
    invariant @has_removed(none, places, old self, old places)
    invariant every each in @repeats { (old @pairs).has_slot(each) }

    @line_up(edit places, roster, slot)
  }
}

fn Backlog.line_up(edit self, edit places: Places, roster: Roster, slot: Size) {
  proved require @is_filed(places) and @has_slot(slot)
  claim @has_removed(none, places, old self, old places) and identical(@singles, old @singles)

  (:among_pairs, index) = places.get(slot) else return  // It has just been stranded.
  pair = @pairs.job(index)
  @remove_pair(edit places, roster, index)
  @put_in_line(edit places, kind_of(roster.holders, pair), pair)
}

inline fn Backlog.put_in_line(edit self, edit places: Places, kind: Kind, pair: Job) {
  proved require @is_filed(places) and not @has_slot(pair.slots[0]) and pair.has_span(2)
  claim @has_filed(places, old self, old places)
  claim every other: Job { @has(other) == ((old self).has(other) or other == pair) }

  @lines.add(edit places, kind, @oldest_by_kind[kind], pair)
  prove @has(pair) and @singles.is_filed(places) and @pairs.is_filed(places)
}
