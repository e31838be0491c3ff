// The idle workers, in order of rarity.
//
// Of two workers, the rarer is the one with the rarest feature that only one of them has. A
// worker's
// *rank* counts from the least rare, and among alike workers from the lowest slot. The sets here
// are numbered by rank, so the least rare worker that will do is just the first bit of an AND.
//
// The ranks only change when a worker joins or leaves, and aren't worked out until they're needed.
// If workers come and go so often that this wouldn't pay, each question is answered by `sift`.

import ./bits { Bits, bit, vector, zeros }
import ./grid { Grid }
import ./holders { Holders, Needs }

// Ranking the workers costs about as much as sifting them this many times.
const most_sifts = 8

pub type Ranking {
  counts: List<Size> = [],        // How many workers have each feature.
  rarest_first: List<Size> = [],  // The features that some worker has.
  is_stale: Bool = false,
  questions: Int = 0,              // Since the ranks last went stale.
  is_worth_ranking: Bool = false,  // Whether it paid the time before.
  rank_of: List<Size> = [],
  ranked: List<Ranked> = [],
  free: Bits = Bits {},
  taken: Bits = Bits {},

  // A worker's *key* is its features as a number, with the rarest as the highest bit. Each grid has
  // one word of every key, and the first has the highest.
  keys: List<Grid> = [],
  scratch: Grid = Grid.new(0),
}

// `top` is the highest word of the worker's key.
type Ranked { top: u64, worker: Size }

pub fn Ranking.new() -> Ranking { Ranking {} }

pub fn Ranking.add_slot(edit self, width: Size) {
  @rank_of.push(@ranked.size)
  @ranked.push(Ranked { top: 0, worker: @ranked.size })
  @free.widen(width)
  @taken.widen(width)
  @go_stale()
}

pub fn Ranking.count_of(self, feature: Size) -> Size { @counts.get(feature) else 0 }

// Records that a feature has one more holder, or one fewer.
pub fn Ranking.recount(edit self, feature: Size, change: Int) {
  @counts.grow_to(max(@counts.size, feature + 1), 0)
  if @counts[feature] > 0 { _ = @rarest_first.remove(@position_of(feature)) }
  @counts[feature] += change
  if @counts[feature] > 0 { @rarest_first.insert(@position_of(feature), feature) }
  @go_stale()
}

fn Ranking.position_of(self, feature: Size) -> Size {
  @rarest_first.partition_point(other => (@counts[other], other) < (@counts[feature], feature))
}

fn Ranking.go_stale(edit self) {
  if @questions > 0 { @is_worth_ranking = @questions > most_sifts }
  (@is_stale, @questions) = (true, 0)
}

// Counts a question, and says whether the ranks can be used to answer it.
inline fn Ranking.consult(edit self, edit holders: Holders) -> Bool {
  @questions += 1
  if @is_stale and (@is_worth_ranking or @questions > most_sifts) { @refresh(edit holders) }
  not @is_stale
}

pub inline fn Ranking.flip_free(edit self, worker: Size) { @free.flip(@rank_of[worker]) }

pub inline fn Ranking.flip_taken(edit self, worker: Size) { @taken.flip(@rank_of[worker]) }

pub inline fn Ranking.each_taken(self, visit: fn(Size)) {
  @taken.each(rank => visit(@ranked[rank].worker))
}

// Returns the free worker that meets some needs, and would be missed least.
pub inline fn Ranking.least_rare_free(
  edit self,
  edit holders: Holders,
  idle: Bits,
  needs: Needs,
) -> Size? {
  if not @consult(edit holders) { return @sift_free(holders, idle, needs) }
  @ranked[try holders.first_able(needs, @free, :by_rank)].worker
}

fn Ranking.sift_free(self, holders: Holders, idle: Bits, needs: Needs) -> Size? {
  var able = copy idle
  for index, edit word in able.words { word &= holders.word(needs, index) }
  @each_taken(worker => able.remove(worker))
  @sift(holders, edit able, keeps_rarest: false)
  able.first()
}

// Leaves only the rarest of some workers, or only the least rare.
fn Ranking.sift(self, holders: Holders, edit workers: Bits, keeps_rarest: Bool) {
  flip = if keeps_rarest { 0 } else { u64.max_value() }
  var kept = copy workers
  for feature in @rarest_first {
    var any_kept: u64 = 0
    for at in 0..holders.width by vector {
      for k, having in holders.piece(feature, at) {
        kept.words[at + k] = workers.words[at + k] & (having ^ flip)
        any_kept |= kept.words[at + k]
      }
    }

    if any_kept != 0 { swap(edit workers, edit kept) }
  }
}

pub inline fn Ranking.bring_up_to_date(edit self, edit holders: Holders) {
  if @is_stale { @refresh(edit holders) }
}

// Says whether any free worker meets some needs. Call `bring_up_to_date` first.
pub inline fn Ranking.has_free_for(self, holders: Holders, needs: Needs) -> Bool {
  if @is_stale { panic("the ranks are up to date") }
  holders.is_any_able(needs, @free, :by_rank)
}

// Returns the rarest taken worker that passes a test, if that's rarer than `than`.
pub inline fn Ranking.rarest_taken(
  edit self,
  edit holders: Holders,
  than: Size,
  test: fn(Holders, Size) -> Bool,
) -> Size? {
  if not @consult(edit holders) {
    var rivals = Bits { words: List.filled(holders.width, u64(0)) }
    rivals.add(than)
    @each_taken(worker => if test(holders, worker) { rivals.add(worker) })
    @sift(holders, edit rivals, keeps_rarest: true)
    return if rivals.has(than) { none } else { rivals.first() }
  }

  rank = try @last_taken_above(@rank_of[than], worker => test(holders, worker))
  if @are_alike(rank, @rank_of[than]) { return none }
  if not @are_alike(rank - 1, rank) { return @ranked[rank].worker }

  // A tie goes to the lowest slot.
  var first = @ranked[..rank].partition_point(each => not @are_alike(@rank_of[each.worker], rank))
  while not (@taken.has(first) and test(holders, @ranked[first].worker)) { first += 1 }
  @ranked[first].worker
}

inline fn Ranking.last_taken_above(self, floor: Size, test: fn(Size) -> Bool) -> Size? {
  for index in reverse floor / 64..@taken.words.size {
    var rest = @taken.words[index]
    while rest != 0 {
      rank = index * 64 + 63 - rest.leading_zeros()
      if rank < floor { return none }
      if test(@ranked[rank].worker) { return rank }
      rest ^= bit(rank)
    }
  }

  none
}

inline fn Ranking.are_alike(self, rank: Size, other_rank: Size) -> Bool {
  (a, b) = (@ranked[rank], @ranked[other_rank])
  a.top == b.top and @keys.all(grid => grid.word_of(a.worker) == grid.word_of(b.worker))
}

fn Ranking.refresh(edit self, edit holders: Holders) {
  claim holders.is_same_by_slot(old holders)

  if @scratch.width != holders.width { (@keys, @scratch) = ([], Grid.new(holders.width)) }
  @make_keys(holders)
  for edit each in @ranked {
    each.top = if @keys.is_empty() { 0 } else { @keys[0].word_of(each.worker) }
  }

  sort_nearly_sorted(edit @ranked, @keys)
  @renumber()
  for number, grid in @keys {
    for rank, each in @ranked { @scratch.set_word_of(rank, grid.word_of(each.worker)) }
    @scratch.transpose()
    for index, feature in @rarest_first.chunk_up_to(number, 64) {
      holders.set_ranks(feature, @scratch.row(63 - index))
    }
  }

  @is_stale = false
}

fn Ranking.make_keys(edit self, holders: Holders) {
  count = @rarest_first.size.ceil_div(64)
  @keys.truncate(count)
  while @keys.size < count { @keys.push(Grid.new(holders.width)) }
  for number, edit grid in @keys {
    make_key_words(edit grid, holders, @rarest_first.chunk_up_to(number, 64))
  }
}

fn make_key_words(edit grid: Grid, holders: Holders, features: [Size]) {
  for index in 0..64 {
    for number in 0..holders.width.ceil_div(vector) {
      at = number * vector
      words = if index < features.size {
        holders.piece(features[index], at)
      } else {
        zeros[..min(holders.width, vector)]
      }

      grid.store(63 - index, at, words)
    }
  }

  grid.transpose()
}

fn Ranking.renumber(edit self) {
  var free = Bits {}, taken = Bits {}
  free.widen(@free.words.size)
  taken.widen(@free.words.size)
  for index in 0..@ranked.size.ceil_div(64) {
    var free_word: u64 = 0, taken_word: u64 = 0
    for offset, each in @ranked.chunk_up_to(index, 64) {
      former = replace(edit @rank_of[each.worker], index * 64 + offset)
      free_word |= u64(Int(@free.has(former))) << offset
      taken_word |= u64(Int(@taken.has(former))) << offset
    }

    (free.words[index], taken.words[index]) = (free_word, taken_word)
  }

  (@free, @taken) = (free, taken)
}

// One worker joining or leaving disturbs the order only a little, which suits an insertion sort. If
// that turns out to be slow, an ordinary sort takes over.
fn sort_nearly_sorted(edit ranked: [Ranked], keys: [Grid]) {
  var moves = 0
  for next in 1..ranked.size {
    if not comes_before(ranked[next], ranked[next - 1], keys) { continue }
    moving = ranked[next]
    var at = next
    while at > 0 and comes_before(moving, ranked[at - 1], keys) {
      ranked[at] = ranked[at - 1]
      at -= 1
    }

    ranked[at] = moving
    moves += next - at
    if moves > 32 * ranked.size { return ranked.sort_with((a, b) => comes_before(a, b, keys)) }
  }
}

inline fn comes_before(a: Ranked, b: Ranked, keys: [Grid]) -> Bool {
  if a.top != b.top { return a.top < b.top }
  for number in 1..keys.size {
    (mine, theirs) = (keys[number].word_of(a.worker), keys[number].word_of(b.worker))
    if mine != theirs { return mine < theirs }
  }

  a.worker < b.worker
}
