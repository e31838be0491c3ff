// The idle workers, in order of rarity.
//
// Of two workers, the rarer is the one with the rarest feature that only one of them has. A
// worker's *rank* counts from the least rare, and among alike workers from the lowest slot. The
// sets here are numbered by rank, so the least rare worker that will do is the first bit of an AND.
//
// The ranks only change when a worker joins or leaves, and aren't worked out until they're needed.
// If workers come and go so often that this wouldn't pay, each question is answered by `sift`.

part proofs/ranking

import ../features { Features }
import ./bits { Bits, bit, vector, zeros }
import ./grid { Grid }
import ./holders { Holders, Needs }

// Ranking the workers costs about as much as sifting them this many times.
const most_sifts = 8

pub type Ranking {
  pub readonly counts: List<Size> = [],  // How many workers have each feature.
  rarest_first: List<Size> = [],         // The features that some worker has.
  is_stale: Bool = false,
  questions: Int = 0,              // Since the ranks last went stale.
  is_worth_ranking: Bool = false,  // Whether it paid the time before.
  rank_of: List<Size> = [],
  ranked: List<Ranked> = [],
  free: Bits = Bits {},
  taken: Bits = Bits {},

  // A worker's *key* is its features as a number, with the rarest as the highest bit. Each grid has
  // one word of every key, and the first has the highest.
  keys: List<Grid> = [],
  scratch: Grid = Grid.new(0),
}
  claim are_inverses(@ranked, @rank_of)
  claim every rank: Int {
    rank < @ranked.size or not (@free.contains(rank) or @taken.contains(rank))
  }
  claim is_by_rarity(@rarest_first, @counts)
  claim every feature: Size {
    @rarest_first.has(feature) == ((@counts.get(feature) else 0) > 0)
  }
  claim every grid in @keys { grid.width == @scratch.width }

// `top` is the highest word of the worker's key.
type Ranked { top: u64, worker: Size }

pub fn Ranking.new() -> Ranking {
  claim result.slot_count() == 0 and every feature: Size { result.count_of(feature) == 0 }

  Ranking {}
}

pub fn Ranking.add_slot(edit self, width: Size) {
  claim @is_stale and @slot_count() == (old self).slot_count() + 1
  claim every worker: Int {
    @is_free(worker) == (old self).is_free(worker)
      and @is_taken(worker) == (old self).is_taken(worker)
  }

  @rank_of.push(@ranked.size)
  @ranked.push(Ranked { top: 0, worker: @ranked.size })
  @free.widen(width)
  @taken.widen(width)
  @go_stale()
}

pub fn Ranking.count_of(self, feature: Size) -> Size { @counts.get(feature) else 0 }

// Records that a feature has one more holder, or one fewer.
pub fn Ranking.recount(edit self, feature: Size, change: Int) {
  claim @is_stale
  claim every other: Size {
    @count_of(other) == (old self).count_of(other) + if other == feature { change } else { 0 }
  }

  @counts.grow_to(max(@counts.size, feature + 1), 0)
  if @counts[feature] > 0 { remove_feature(edit @rarest_first, @counts, feature) }
  @counts[feature] += change
  if @counts[feature] > 0 { insert_feature(edit @rarest_first, @counts, feature) }
  @go_stale()
}

pub fn Ranking.recount_all(edit self, features: Features, change: Int) {
  claim @is_stale or (not old @is_stale and every feature: Size { not features.has(feature) })
  claim every feature: Size {
    @count_of(feature)
      == (old self).count_of(feature) + if features.has(feature) { change } else { 0 }
  }

  for each in features.walk() {
    invariant every feature: Size {
      @count_of(feature)
        == (old self).count_of(feature) + if _rest.has_passed(feature) { change } else { 0 }
    }

    @recount(each, change)
  }
}

fn position_of(features: [Size], counts: [Size], feature: Size) -> Size {
  proved require is_by_rarity(features, counts)
  claim result <= features.size
    and every at, other in features { is_rarer(counts, other, feature) == (at < result) }

  count = counts[feature]
  position = features.partition_point(other => (counts[other], other) < (count, feature))
  prove position == features.size or not is_rarer(counts, features[position], feature)
  position
}

fn remove_feature(edit features: List<Size>, counts: [Size], feature: Size) {
  proved require is_by_rarity(features, counts) and features.has(feature)
  claim is_by_rarity(features, counts)
  claim every other: Size {
    features.has(other) == ((old features).has(other) and other != feature)
  }

  position = position_of(features, counts, feature)
  _ = features.remove(position)
}

fn insert_feature(edit features: List<Size>, counts: [Size], feature: Size) {
  proved require is_by_rarity(features, counts) and not features.has(feature)
  claim is_by_rarity(features, counts)
  claim every other: Size {
    features.has(other) == ((old features).has(other) or other == feature)
  }

  features.insert(position_of(features, counts, feature), feature)
}

fn Ranking.go_stale(edit self) {
  if @questions > 0 { @is_worth_ranking = @questions > most_sifts }
  (@is_stale, @questions) = (true, 0)
}

// Counts a question, and says whether the ranks can be used to answer it.
inline fn Ranking.consult(edit self, edit holders: Holders) -> Bool {
  proved require @is_in_step(holders)
  claim @is_in_step(holders)
    and @has_same_workers(old self)
    and holders.is_same_by_slot(old holders)
  claim result == not @is_stale

  @questions += 1
  if @is_stale and (@is_worth_ranking or @questions > most_sifts) { @refresh(edit holders) }
  not @is_stale
}

pub inline fn Ranking.flip_free(edit self, worker: Size) {
  claim every other: Int {
    @is_free(other) == ((old self).is_free(other) != (other == worker))
  }

  @free.flip(@rank_of[worker])
}

pub inline fn Ranking.flip_taken(edit self, worker: Size) {
  claim every other: Int {
    @is_taken(other) == ((old self).is_taken(other) != (other == worker))
  }

  @taken.flip(@rank_of[worker])
}

pub inline fn Ranking.each_taken(self, visit: fn(Size)) {
  @taken.each(rank => visit(@ranked[rank].worker))
}

// Returns the free worker that meets some needs, and would be missed least.
pub inline fn Ranking.least_rare_free(
  edit self,
  edit holders: Holders,
  idle: Bits,
  needs: Needs,
) -> Size? {
  proved require @is_in_step(holders)
  claim @is_in_step(holders)
    and @has_same_workers(old self)
    and holders.is_same_by_slot(old holders)
  claim if @divides(idle) { @is_choice(holders, needs, result) }

  if not @consult(edit holders) { return @sift_free(holders, idle, needs) }
  proof ranks_meet_the_same(self, holders, needs)
  @ranked[try holders.first_able(needs, @free, :by_rank)].worker
}

fn Ranking.sift_free(self, holders: Holders, idle: Bits, needs: Needs) -> Size? {
  claim if @divides(idle) { @is_choice(holders, needs, result) }

  var able = Bits.empty(holders.width)
  holders.add_able(needs, edit able)
  able.keep_only(idle)
  for rank in @taken.walk() {
    invariant every worker: Int {
      is_done = @rank_of.get(worker) is some(its) and _rest.has_passed(its)
      able.contains(worker)
        == (idle.contains(worker) and holders.meets(worker, needs) and not is_done)
    }

    able.remove(@ranked[rank].worker)
  }

  prove every worker: Int {
    able.contains(worker)
      == (idle.contains(worker) and holders.meets(worker, needs) and not @is_taken(worker))
  }

  @sift(holders, edit able, keeps_rarest: false)
  able.first()
}

// Leaves only the rarest of some workers, or only the least rare.
fn Ranking.sift(self, holders: Holders, edit workers: Bits, keeps_rarest: Bool) {
  claim every worker: Int {
    if workers.contains(worker) { (old workers).contains(worker) }
  }

  claim workers.is_empty() == (old workers).is_empty()

  flip = if keeps_rarest { 0 } else { u64.max_value() }
  var kept = copy workers
  for feature in @rarest_first {
    invariant workers.is_part_of(old workers) and kept.is_part_of(old workers)
    invariant workers == old workers or workers.words.any(word => word != 0)

    var any_kept: u64 = 0
    spec var found = 0
    for at in 0..holders.width by vector {
      invariant any_kept == 0 or (0 <= found < min(at, kept.words.size) and kept.words[found] != 0)

      for k, having in holders.piece(feature, at) {
        invariant any_kept == 0
          or (0 <= found < min(at + k, kept.words.size) and kept.words[found] != 0)

        kept.words[at + k] = workers.words[at + k] & (having ^ flip)
        any_kept |= kept.words[at + k]
        spec found = if kept.words[at + k] != 0 { at + k } else { found }
      }
    }

    if any_kept != 0 { swap(edit workers, edit kept) }
  }

  proof bits.has_a_member(workers)
}

pub inline fn Ranking.bring_up_to_date(edit self, edit holders: Holders) {
  proved require @is_in_step(holders)
  claim @is_in_step(holders)
    and @has_same_workers(old self)
    and holders.is_same_by_slot(old holders)

  if @is_stale { @refresh(edit holders) }
}

// Says whether any free worker meets some needs. Call `bring_up_to_date` first.
pub inline fn Ranking.has_free_for(self, holders: Holders, needs: Needs) -> Bool {
  proved require @is_in_step(holders)
  claim result or @is_choice(holders, needs, none)

  if @is_stale { panic("the ranks are up to date") }
  proof ranks_meet_the_same(self, holders, needs)
  holders.is_any_able(needs, @free, :by_rank)
}

// Returns the rarest taken worker that passes a test, if that's rarer than `than`.
pub inline fn Ranking.rarest_taken(
  edit self,
  edit holders: Holders,
  than: Size,
  test: fn(Holders, Size) -> Bool,
) -> Size? {
  proved require @is_in_step(holders)
  claim @is_in_step(holders)
    and @has_same_workers(old self)
    and holders.is_same_by_slot(old holders)
  claim if result is some(worker) { @is_taken(worker) and test(holders, worker) }

  if not @consult(edit holders) {
    var rivals = Bits.empty(holders.width)
    rivals.add(than)
    for each in @taken.walk() {
      invariant _rest.set == @taken
      invariant every worker: Size {
        if rivals.contains(worker) and worker != than {
          @is_taken(worker) and test(holders, worker)
        }
      }

      if test(holders, @ranked[each].worker) { rivals.add(@ranked[each].worker) }
    }

    @sift(holders, edit rivals, keeps_rarest: true)
    return if rivals.has(than) { none } else { rivals.first() }
  }

  rank = try @last_taken_above(@rank_of[than], worker => test(holders, worker))
  if @are_alike(rank, @rank_of[than]) { return none }
  if not @are_alike(rank - 1, rank) { return @ranked[rank].worker }

  // A tie goes to the lowest slot.
  var first = @ranked[..rank].partition_point(each => not @are_alike(@rank_of[each.worker], rank))
  while not (@taken.has(first) and test(holders, @ranked[first].worker)) { first += 1 }
  @ranked[first].worker
}

inline fn Ranking.last_taken_above(self, floor: Size, test: fn(Size) -> Bool) -> Size? {
  claim if result is some(rank) { @taken.contains(rank) and test(@ranked[rank].worker) }

  for index in reverse floor / 64..@taken.words.size {
    var rest = @taken.words[index]
    while rest != 0 {
      invariant every k in 0..64 {
        if has_bit(rest, k) { @taken.contains(index * 64 + k) }
      }

      prove has_bit(rest, 63 - rest.leading_zeros())
      rank = index * 64 + 63 - rest.leading_zeros()
      if rank < floor { return none }
      if test(@ranked[rank].worker) { return rank }
      rest ^= bit(rank)
    }
  }

  none
}

pub fn Ranking.is_rarer(self, features: [Features], worker: Size, than: Size) -> Bool {
  if not @is_stale {
    return @rank_of[worker] > @rank_of[than] and not @are_alike(@rank_of[worker], @rank_of[than])
  }

  (mine, theirs) = (features[worker], features[than])
  @rarest_first.first_where(each => mine.has(each) != theirs.has(each)) is some(feature)
    and mine.has(feature)
}

inline fn Ranking.are_alike(self, rank: Size, other_rank: Size) -> Bool {
  (a, b) = (@ranked[rank], @ranked[other_rank])
  a.top == b.top and @keys.all(grid => grid.word_of(a.worker) == grid.word_of(b.worker))
}

fn Ranking.refresh(edit self, edit holders: Holders) {
  proved require @is_in_step(holders)
  claim @is_in_step(holders)
    and @has_same_workers(old self)
    and holders.is_same_by_slot(old holders)

  if @scratch.width != holders.width { (@keys, @scratch) = ([], Grid.new(holders.width)) }
  @make_keys(holders)
  @sort()
  for number in 0..@keys.size {
    invariant holders.is_same_by_slot(old holders) and are_in_step(holders, @rank_of, @counts, true)
    invariant every at, feature in @rarest_first {
      at >= 64 * number or is_ranked(holders, @rank_of, feature)
    }

    features = @rarest_first[64 * number..min(64 * number + 64, @rarest_first.size)]
    reorder(@keys[number], @ranked, edit @scratch)
    set_ranks(edit holders, @scratch, features)
    prove every at, feature in features {
      every worker, rank in @rank_of {
        holders.has(64 * holders.width + rank, feature) == holders.has(worker, feature)
      }
    } by {
      prove @ranked[rank].worker == worker
      prove holders.has(64 * holders.width + rank, feature)
        == has_bit(@scratch.cell(63 - at, rank / 64), rank % 64)
    }
  }

  @is_stale = false
}

// Turns a word of each worker's key into rows that are numbered by rank.
fn reorder(keys: Grid, ranked: [Ranked], edit rows: Grid) {
  proved require ranked.size <= 64 * rows.width
  claim every rank, each in ranked {
    every row in 0..64 {
      has_bit(rows.cell(row, rank / 64), rank % 64)
        == has_bit(keys.cell(each.worker % 64, each.worker / 64), row)
    }
  }

  for rank, each in ranked { rows.set_word_of(rank, keys.word_of(each.worker)) }

  rows.transpose()
}

fn set_ranks(edit holders: Holders, rows: Grid, features: [Size]) {
  proved require every j in 0..features.size {
    every i in 0..j { features[i] != features[j] }
  }

  claim holders.is_same_by_slot(old holders)
  claim has_ranks(holders, old holders, rows, features, features.size)

  for index, feature in features { holders.set_ranks(feature, rows.row(63 - index)) }
}

fn Ranking.make_keys(edit self, holders: Holders) {
  proved require @scratch.width == holders.width
  claim @keys.size == @rarest_first.size.ceil_div(64)
  claim every number, grid in @keys {
    has_key_words(
      grid,
      holders,
      @rarest_first[64 * number..min(64 * number + 64, @rarest_first.size)],
    )
  }

  count = @rarest_first.size.ceil_div(64)
  @keys.truncate(count)
  while @keys.size < count { @keys.push(Grid.new(holders.width)) }
  for number in 0..count {
    make_key_words(
      edit @keys[number],
      holders,
      @rarest_first[64 * number..min(64 * number + 64, @rarest_first.size)],
    )
  }
}

fn make_key_words(edit grid: Grid, holders: Holders, features: [Size]) {
  proved require grid.width == holders.width and features.size <= 64
  claim has_key_words(grid, holders, features)

  for index in 0..64 {
    for number in 0..holders.width.ceil_div(vector) {
      invariant has_rows(grid, holders, features, index, number * vector)

      at = number * vector
      words = if index < features.size {
        holders.piece(features[index], at)
      } else {
        zeros[..min(holders.width, vector)]
      }

      grid.store(63 - index, at, words)
    }
  }

  grid.transpose()
}

// Puts the workers in the order of their keys.
fn Ranking.sort(edit self) {
  claim @has_same_workers(old self)

  for rank in 0..@ranked.size {
    @ranked[rank].top = if @keys.is_empty() { 0 } else { @keys[0].word_of(@ranked[rank].worker) }
  }

  sort_nearly_sorted(edit @ranked, @keys)
  (@free, @taken) = (renumbered(@free, @ranked, @rank_of), renumbered(@taken, @ranked, @rank_of))
  for rank, each in @ranked { @rank_of[each.worker] = rank }
}

// Returns a set by its members' new ranks.
fn renumbered(set: Bits, ranked: [Ranked], former: [Size]) -> Bits {
  claim every rank: Int {
    result.contains(rank)
      == (ranked.get(rank) is some(each) and is_ranked_in(set, former, each.worker))
  }

  var moved = Bits.empty(set.words.size)
  for index in 0..ranked.size.ceil_div(64) {
    var word: u64 = 0
    for offset in 0..min(64, ranked.size - 64 * index) {
      invariant every k in 0..64 {
        has_bit(word, k)
          == (k < offset and is_ranked_in(set, former, ranked[64 * index + k].worker))
      }

      word |= u64(Int(set.has(former[ranked[64 * index + offset].worker]))) << offset
    }

    moved.words[index] = word
  }

  moved
}

// One worker joining or leaving disturbs the order only a little, which suits an insertion sort. If
// that turns out to be slow, an ordinary sort takes over.
fn sort_nearly_sorted(edit ranked: [Ranked], keys: [Grid]) {
  claim is_permutation(ranked, old ranked)

  var moves = 0
  for next in 1..ranked.size {
    if not comes_before(ranked[next], ranked[next - 1], keys) { continue }
    moving = ranked[next]
    var at = next
    while at > 0 and comes_before(moving, ranked[at - 1], keys) {
      // `at` is a hole: with `moving` put in it, nothing is lost or doubled.
      invariant is_permutation(ranked.with_item_at(at, moving), old ranked)

      ranked[at] = ranked[at - 1]
      at -= 1
    }

    ranked[at] = moving
    moves += next - at
    if moves > 32 * ranked.size { return ranked.sort_with((a, b) => comes_before(a, b, keys)) }
  }
}

inline fn comes_before(a: Ranked, b: Ranked, keys: [Grid]) -> Bool {
  if a.top != b.top { return a.top < b.top }
  for number in 1..keys.size {
    (mine, theirs) = (keys[number].word_of(a.worker), keys[number].word_of(b.worker))
    if mine != theirs { return mine < theirs }
  }

  a.worker < b.worker
}
