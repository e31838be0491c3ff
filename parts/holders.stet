// Which workers have each feature, and so which of them meet a job's needs.

part proofs/holders

import ../features { Features }
import ./bits { Bits, Lane, bit, narrow, take_lowest, vector, zeros }

// What one role of a job needs, in one word. Up to four features below 128 are kept as four bytes,
// so that a test is four loads and no branch. Each byte names a row, and unused ones name a row
// that has everybody. Any other set is *spilled* to a list, and its code is negative.
pub type Needs { code: Int }
  claim @code < 0
    or (@code < 1 << 32 and every index in 0..4 { byte_of(@code, index) <= everybody })

// Feature n has row n, or n + 1 from here on.
const everybody = 128

pub const no_needs = Needs { code: everybody * 0x0101_0101 }

// Each row has its workers twice: numbered by slot, and then by rank (see Ranking).
pub type Order = by_slot | by_rank

// One vector from each of 256 rows, so that any byte is a valid index.
type Slab = [[u64; vector]; 256]

// The features below 128 that a worker doesn't have. Feature n is bit n / 16 of byte n % 16, which
// takes two shuffles to look up. `folded` is the same for its features' remainders by 128.
type Gaps { exact: [u8; 16] = [0xff; 16], folded: [u8; 16] = [0xff; 16] }

const gap_bits: [u8; 16] = [1, 2, 4, 8, 16, 32, 64, 128, 0, 0, 0, 0, 0, 0, 0, 0]

pub type Holders {
  pub readonly width: Size = narrow,
  slabs_across: Size = 1,  // How many it takes to hold a whole row.
  slabs: List<Slab> = blank_slabs(1, 1),
  gaps: List<Gaps> = [],                      // By worker.
  pub readonly spilled: List<Features> = [],  // By job slot.

  // How many of the workers' features have each remainder by 128.
  folded_counts: [Int; 128] = [0; 128],
}
  claim (@width == narrow and @slabs_across == 1)
    or (@width > 0 and @width % vector == 0 and @slabs_across * vector == 2 * @width)
  claim @has_everybody()
  claim every worker in 0..64 * @width { @has_true_gaps(worker) }
  claim @gaps.size <= 64 * @width

fn blank_slabs(across: Size, down: Size) -> List<Slab> {
  claim result.size == across * down
  claim every at, slab in result {
    every row in 0..256 {
      every k in 0..vector {
        slab[row][k] == if at < across and row == everybody { u64.max_value() } else { 0 }
      }
    }
  }

  var slabs = List<Slab>.filled(across * down, [[0; vector]; 256])
  for edit slab in slabs[..across] { slab[everybody] = [u64.max_value(); vector] }
  slabs
}

fn row_of(feature: Size) -> Int { feature + Int(feature >= everybody) }

pub fn Holders.new() -> Holders {
  claim result.width == narrow
  claim every column: Int {
    every feature: Size { not result.has(column, feature) }
  }

  Holders {}
}

// The halves that are by rank have to be filled in again after this.
pub fn Holders.widen(edit self, width: Size) {
  require width > @width and width % vector == 0
  claim @width == width
  claim every column: Int {
    every feature: Size {
      @has(column, feature) == (column < 64 * old @width and (old self).has(column, feature))
    }
  }

  (across, down) = (2 * width / vector, @slabs.size.ceil_div(@slabs_across))
  var slabs = blank_slabs(across, down)
  for row in 0..256 * down {
    invariant @is_copied_to(slabs, across, row, 0)

    for index in 0..@width {
      invariant @is_copied_to(slabs, across, row, index)

      store(edit slabs, across, row, index, @cell(row, index))
    }
  }

  (@slabs, @slabs_across, @width) = (slabs, across, width)
  prove every row: Int {
    every index in 0..2 * width {
      @word_at(row, index)
        == if index < old @width { (old self).word_at(row, index) } else { blank_word(row) }
    }
  }

  prove every column: Int {
    every feature: Size {
      @has(column, feature) == (column < 64 * old @width and (old self).has(column, feature))
    }
  }

  prove every feature: Size { Gaps {}.agree(feature, false) }
}

inline fn Holders.cell(self, row: Size, index: Size) -> u64 {
  claim result == @word_at(row, index)

  @slabs[row / 256 * @slabs_across + index / vector][row % 256][index % vector]
}

inline fn store(edit slabs: [Slab], across: Size, row: Size, index: Size, word: u64) {
  proved require index < across * vector
  claim every r: Int {
    every i in 0..across * vector {
      word_in(slabs, across, r, i)
        == if r == row and i == index { word } else { word_in(old slabs, across, r, i) }
    }
  }

  slabs[row / 256 * across + index / vector][row % 256][index % vector] = word
}

inline fn Holders.has_row(self, row: Size) -> Bool { row / 256 * @slabs_across < @slabs.size }

pub fn Holders.add(edit self, worker: Size, features: Features) {
  require worker < 64 * @width
  claim every column: Int {
    every feature: Size {
      @has(column, feature)
        == ((old self).has(column, feature) or (column == worker and features.has(feature)))
    }
  }

  var gaps = @gaps.get(worker) else Gaps {}
  for feature in features.walk() {
    invariant every column: Int {
      every each: Size {
        @has(column, each)
          == ((old self).has(column, each) or (column == worker and _rest.has_passed(each)))
      }
    }

    invariant every each: Size {
      gaps.agree(each, (old self).has(worker, each) or _rest.has_passed(each))
    }

    spec before = @slabs
    size = (row_of(feature) / 256 + 1) * @slabs_across
    if @slabs.size < size { @slabs.grow_to(size, [[0; vector]; 256]) }

    store_bit(edit @slabs, @slabs_across, row_of(feature), worker, true)
    prove every column: Int {
      every each: Size {
        @has(column, each)
          == (has_in(before, @slabs_across, @width, column, each)
            or (column == worker and each == feature))
      }
    }

    @folded_counts[feature % 128] += 1
    close_gap(edit gaps.folded, feature % 128)
    if feature < everybody { close_gap(edit gaps.exact, feature) }
  }

  @gaps.grow_to(worker + 1, Gaps {})
  @gaps[worker] = gaps
}

inline fn close_gap(edit gaps: [u8; 16], row: Size) {
  require row < 128
  claim every other: Int {
    is_gap(gaps, other) == (is_gap(old gaps, other) and other != row)
  }

  gaps[row % 16] &= ~gap_bits[row / 16]
}

inline fn store_run(edit slabs: [Slab], across: Size, row: Size, at: Size, words: [u64]) {
  proved require at < across * vector
  claim every r: Int {
    every i in 0..across * vector {
      is_new = r == row and 0 <= i - at < words.size
      word_in(slabs, across, r, i)
        == if is_new { words[i - at] } else { word_in(old slabs, across, r, i) }
    }
  }

  slabs[row / 256 * across + at / vector][row % 256][at % vector
    ..at % vector + words.size].copy_from(words)
}

inline fn store_bit(edit slabs: [Slab], across: Size, row: Size, column: Size, is_set: Bool) {
  proved require column < 64 * across * vector
  claim every r: Int {
    every i in 0..across * vector {
      (r == row and i == column / 64)
        or word_in(slabs, across, r, i) == word_in(old slabs, across, r, i)
    }
  }

  claim every k in 0..64 {
    has_bit(word_in(slabs, across, row, column / 64), k)
      == if k == column % 64 {
        is_set
      } else {
        has_bit(word_in(old slabs, across, row, column / 64), k)
      }
  }

  index = column / 64
  word = slabs[row / 256 * across + index / vector][row % 256][index % vector]
  store(
    edit slabs,
    across,
    row,
    index,
    if is_set { word | bit(column) } else { word & ~bit(column) },
  )
}

// Its features are taken from every rank too. The next ranking fills in those that are still held.
pub fn Holders.remove(edit self, worker: Size, features: Features) {
  proved require worker < 64 * @width
  proved require every feature: Size { @has(worker, feature) == features.has(feature) }
  claim every column: Int {
    every feature: Size {
      is_cleared = features.has(feature) and (column == worker or column >= 64 * @width)
      @has(column, feature) == ((old self).has(column, feature) and not is_cleared)
    }
  }

  for feature in features.walk() {
    invariant every column: Int {
      every each: Size {
        is_cleared = _rest.has_passed(each) and (column == worker or column >= 64 * @width)
        @has(column, each) == ((old self).has(column, each) and not is_cleared)
      }
    }

    @folded_counts[feature % 128] -= 1
    row = row_of(feature)
    store_bit(edit @slabs, @slabs_across, row, worker, false)
    spec before = @slabs
    for number in 0..@width.ceil_div(vector) {
      invariant every r: Int {
        every i in 0..2 * @width {
          @word_at(r, i)
            == if r == row and 0 <= i - @width < number * vector {
              0
            } else {
              word_in(before, @slabs_across, r, i)
            }
        }
      }

      store_run(
        edit @slabs,
        @slabs_across,
        row,
        @width + number * vector,
        zeros[..min(@width, vector)],
      )
    }
  }

  @gaps[worker] = Gaps {}
}

// Sets the half of a feature's row that's by rank. Some worker must have had the feature.
pub fn Holders.set_ranks(edit self, feature: Size, ranks: [u64]) {
  require ranks.size == @width
  claim every column: Int {
    every each: Size {
      @has(column, each)
        == if each == feature and 64 * @width <= column < 128 * @width {
          has_bit(ranks[column / 64 - @width], column % 64)
        } else {
          (old self).has(column, each)
        }
    }
  }

  row = row_of(feature)
  for number in 0..@width.ceil_div(vector) {
    invariant every r: Int {
      every i in 0..2 * @width {
        @word_at(r, i)
          == if r == row and 0 <= i - @width < number * vector {
            ranks[i - @width]
          } else {
            (old self).word_at(r, i)
          }
      }
    }

    at = number * vector
    store_run(edit @slabs, @slabs_across, row, @width + at, ranks[at..at + min(@width, vector)])
  }
}

// Returns up to a vector of the words of a feature's row by slot. Some worker must have had it.
pub inline fn Holders.piece(self, feature: Size, at: Size) -> [u64] {
  proved require at < @width and at % vector == 0
  claim result.size == min(@width, vector)
  claim every i, word in result {
    every k in 0..64 { has_bit(word, k) == @has(64 * (at + i) + k, feature) }
  }

  row = row_of(feature)
  @slabs[row / 256 * @slabs_across + at / vector][row % 256][..min(@width, vector)]
}

// The result is good until the job's slot is used again.
pub inline fn Holders.pack(edit self, take features: Features, slot: Size) -> Needs {
  claim every feature: Size { result.has(@spilled, feature) == features.has(feature) }
  claim result.is_for(slot) and result.is_kept_in(@spilled) and @spilled.size >= old @spilled.size
  claim every other in 0..old @spilled.size {
    other == slot or @spilled.get(other) == (old @spilled)[other]
  }

  claim every column: Int {
    every feature: Size { @has(column, feature) == (old self).has(column, feature) }
  }

  var low = features.word(0), middle = features.word(1), rows = [u8(0); 4]
  for index in 0..4 {
    invariant every feature in 0..128 {
      features.has(feature)
        == (is_among(low, middle, feature) or any i in 0..index { rows[i] == feature })
    }

    rows[index] = take_row(edit low, edit middle)
  }

  if (low | middle) == 0 and features.word_count() == 2 {
    Needs.of_rows(rows)
  } else {
    @spill(features, slot)
  }
}

// Removes the lowest feature of two words, and returns it. If both are empty, that's everybody.
inline fn take_row(edit low: u64, edit middle: u64) -> u8 {
  claim result <= everybody
  claim every k in 0..64 { has_bit(old low, k) == (has_bit(low, k) or k == result) }
  claim every k in 0..64 {
    has_bit(old middle, k) == (has_bit(middle, k) or k + 64 == result)
  }

  low_is_done = u64(Int(low == 0))
  row = low.trailing_zeros() + Int(low_is_done) * middle.trailing_zeros()
  middle &= middle -% low_is_done
  low &= low -% 1
  u8(row)
}

inline fn Needs.of_rows(rows: [u8; 4]) -> Needs {
  proved require every index in 0..4 { rows[index] <= everybody }
  claim result.code >= 0 and every index in 0..4 { byte_of(result.code, index) == rows[index] }

  Needs { code: Int(rows[0]) | (Int(rows[1]) << 8) | (Int(rows[2]) << 16) | (Int(rows[3]) << 24) }
}

fn Holders.spill(edit self, take features: Features, slot: Size) -> Needs {
  @spilled.grow_to(max(@spilled.size, slot + 1), Features.of_mask(0))
  @spilled[slot] = features
  Needs { code: -1 - slot }
}

inline fn Needs.row(self, index: Size) -> u8 {
  require index < 4
  claim result == byte_of(@code, index)

  u8.wrap(@code >> (8 * index))
}

pub inline fn Holders.each_feature(self, needs: Needs, visit: fn(Size)) {
  if needs.code < 0 { return @spilled[-1 - needs.code].each(visit) }
  for index in 0..4 {
    if needs.row(index) != everybody { visit(needs.row(index)) }
  }
}

pub fn Holders.unpack(self, needs: Needs) -> Features {
  claim every feature: Size { result.has(feature) == needs.has(@spilled, feature) }

  if needs.code < 0 { return @spilled[-1 - needs.code] }
  var features = Features.of_mask(0)
  @each_feature(needs, feature => features.add(feature))
  features
}

// Puts needs in an order that means nothing, but doesn't depend on the slots that they're for.
pub inline fn Holders.comes_before(self, needs: Needs, other: Needs) -> Bool {
  if needs.code >= 0 or other.code >= 0 { return needs.code < other.code }
  @spilled[-1 - needs.code].comes_before(@spilled[-1 - other.code])
}

// Returns one word of the set of workers that have a feature.
pub inline fn Holders.word_with(self, feature: Size, index: Size) -> u64 {
  claim if index < 2 * @width {
    every k in 0..64 { has_bit(result, k) == @has(64 * index + k, feature) }
  }

  if @has_row(row_of(feature)) { @cell(row_of(feature), index) } else { 0 }
}

// Returns one word of the set of workers that meet some needs.
pub inline fn Holders.word(self, needs: Needs, index: Size) -> u64 {
  claim if index < 2 * @width {
    every k in 0..64 { has_bit(result, k) == @meets(64 * index + k, needs) }
  }

  if needs.code < 0 { return @spilled_word(needs, index) }

  slab = @slabs[index / vector]
  var able = u64.max_value()
  for k in 0..4 { able &= slab[needs.row(k)][index % vector] }
  proof if index < 2 * @width { rows_meet(self, needs, index, able) }
  able
}

// This and `spilled_met_by` are `simd` only so that they aren't inlined into the hot loops.
simd fn Holders.spilled_word(self, needs: Needs, index: Size) -> u64 {
  claim if index < 2 * @width {
    every k in 0..64 { has_bit(result, k) == @meets(64 * index + k, needs) }
  }

  var able = u64.max_value()
  for feature in @spilled[-1 - needs.code].walk() {
    invariant index >= 2 * @width or every k in 0..64 {
      has_bit(able, k) == every done: Size {
        if _rest.has_passed(done) { @has(64 * index + k, done) }
      }
    }

    able &= @word_with(feature, index)
  }

  able
}

// Returns a vector of those words.
inline fn Holders.words(self, needs: Needs, at: Size) -> [u64; vector] {
  proved require at % vector == 0 and at + vector <= 2 * @width
  claim every i in 0..vector {
    every k in 0..64 { has_bit(result[i], k) == @meets(64 * (at + i) + k, needs) }
  }

  var able = [u64.max_value(); vector]
  if needs.code < 0 {
    spilled = @spilled_words(needs, at)
    for k in 0..vector { able[k] = spilled[k] }
  } else {
    slab = @slabs[at / vector]
    for index in 0..4 {
      having = slab[needs.row(index)]
      for k in 0..vector { able[k] &= having[k] }
    }

    prove every i in 0..vector {
      able[i]
        == slab[needs.row(0)][i]
          & slab[needs.row(1)][i]
          & slab[needs.row(2)][i]
          & slab[needs.row(3)][i]
    }

    prove every i in 0..vector {
      every k in 0..64 { has_bit(able[i], k) == @meets(64 * (at + i) + k, needs) }
    } by {
      rows_meet(self, needs, at + i, able[i])
    }
  }

  able
}

simd fn Holders.spilled_words(self, needs: Needs, at: Size) -> [u64; vector] {
  proved require at % vector == 0 and at + vector <= 2 * @width
  claim every i in 0..vector {
    every k in 0..64 { has_bit(result[i], k) == @meets(64 * (at + i) + k, needs) }
  }

  var able = [u64.max_value(); vector]
  for feature in @spilled[-1 - needs.code].walk() {
    invariant every i in 0..vector {
      every k in 0..64 {
        has_bit(able[i], k) == every done: Size {
          if _rest.has_passed(done) { @has(64 * (at + i) + k, done) }
        }
      }
    }

    row = row_of(feature)
    if not @has_row(row) { return [0; vector] }
    having = @slabs[row / 256 * @slabs_across + at / vector][row % 256]
    prove every i in 0..vector {
      every k in 0..64 { has_bit(having[i], k) == @has(64 * (at + i) + k, feature) }
    }

    spec before = able
    for k in 0..vector { able[k] &= having[k] }
    prove every i in 0..vector {
      every k in 0..64 {
        has_bit(able[i], k) == (has_bit(before[i], k) and @has(64 * (at + i) + k, feature))
      }
    }
  }

  able
}

pub inline fn Holders.can_run(self, worker: Size, needs: Needs) -> Bool {
  claim if worker < 64 * @width { result == @meets(worker, needs) }

  (@word(needs, worker / 64) & bit(worker)) != 0
}

// The slots and needs of 64 *lanes*, laid out so that a worker can be tested against all of them at
// once. A spilled lane has the remainders by 128 of its four rarest features, which rule out most
// workers.
pub type Lanes {
  rows: [[u8; 64]; 4] = [[0; 64]; 4],
  spilled: u64 = 0,
  pub readonly slots: [Size; 64] = [0; 64],
}
  claim every index in 0..4 {
    every lane in 0..64 { @rows[index][lane] <= everybody }
  }

pub fn Lanes.new() -> Lanes { Lanes {} }

pub inline fn Lanes.set(edit self, holders: Holders, lane: Lane, slot: Size, needs: Needs) {
  claim @slots[lane] == slot
  claim if needs.is_for(slot) { @get(lane) == needs and @is_current(holders.spilled, lane) }
  claim every other: Lane { other == lane or @is_same_as(old self, other) }

  @slots[lane] = slot
  kept = if needs.code < 0 {
    holders.fold(needs)
  } else {
    [needs.row(0), needs.row(1), needs.row(2), needs.row(3)]
  }

  for index in 0..4 { @rows[index][lane] = kept[index] }
  @spilled = (@spilled & ~bit(lane)) | (u64(Int(needs.code < 0)) << lane)
}

fn Holders.fold(self, needs: Needs) -> [u8; 4] {
  claim every row in result { row <= everybody and is_remainder_of(@spilled, needs, row) }

  var rows = [u8(everybody); 4], counts = [Int.max_value(); 4], commonest = 0
  for feature in @spilled[-1 - needs.code].walk() {
    count = @folded_counts[feature % 128]
    if count >= counts[commonest] { continue }
    (rows[commonest], counts[commonest]) = (u8(feature % 128), count)
    for index in 0..4 {
      if counts[index] > counts[commonest] { commonest = index }
    }
  }

  rows
}

pub inline fn Lanes.get(self, lane: Lane) -> Needs {
  claim result.is_for(@slots[lane]) and (result.code < 0) == has_bit(@spilled, lane)
  claim result.code < 0 or every index in 0..4 { byte_of(result.code, index) == @rows[index][lane] }

  if (@spilled & bit(lane)) != 0 { return Needs { code: -1 - @slots[lane] } }
  var code = 0
  for index in 0..4 { code |= Int(@rows[index][lane]) << (8 * index) }
  Needs { code }
}

// Returns those of the lanes in `among` whose needs a worker meets.
pub inline fn Holders.met_by(self, worker: Size, lanes: Lanes, among: u64) -> u64 {
  claim every lane: Lane {
    if worker < 64 * @width and lanes.is_current(@spilled, lane) {
      has_bit(result, lane) == (has_bit(among, lane) and @meets(worker, lanes.get(lane)))
    }
  }

  claim every lane: Lane {
    if has_bit(result, lane) {
      has_bit(among, lane) and (worker >= 64 * @width or @meets(worker, lanes.get(lane)))
    }
  }

  found = lanes.clear_of(@gaps[worker].exact) & among
  if (lanes.spilled & among) == 0 { return found }
  (found & ~lanes.spilled) | @spilled_met_by(worker, lanes, lanes.spilled & among)
}

simd fn Holders.spilled_met_by(self, worker: Size, lanes: Lanes, among: u64) -> u64 {
  claim every lane: Lane {
    if worker < 64 * @width and lanes.is_current(@spilled, lane) and has_bit(lanes.spilled, lane) {
      has_bit(result, lane) == (has_bit(among, lane) and @meets(worker, lanes.get(lane)))
    }
  }

  claim every lane: Lane {
    if has_bit(result, lane) {
      has_bit(among, lane) and (worker >= 64 * @width or @meets(worker, lanes.get(lane)))
    }
  }

  hopeful = lanes.clear_of(@gaps[worker].folded) & among
  prove every lane: Lane {
    if worker < 64 * @width
        and lanes.is_current(@spilled, lane)
        and has_bit(lanes.spilled, lane)
        and @meets(worker, lanes.get(lane)) {
      @has_true_gaps(worker)
        and every index in 0..4 { not is_gap(@gaps[worker].folded, lanes.rows[index][lane]) }
    }
  }

  var rest = hopeful, found: u64 = 0
  while rest != 0 {
    invariant every lane: Lane {
      has_bit(hopeful, lane) or not (has_bit(rest, lane) or has_bit(found, lane))
    }

    invariant every lane: Lane {
      if worker < 64 * @width {
        has_bit(found, lane)
          == (has_bit(hopeful, lane)
            and not has_bit(rest, lane)
            and @meets(worker, lanes.get(lane)))
      }
    }

    lane = take_lowest(edit rest)
    if @can_run(worker, lanes.get(lane)) { found |= bit(lane) }
  }

  found
}

inline fn gap_at(gaps: [u8; 16], row: u8) -> u8 {
  claim (result != 0) == is_gap(gaps, row)

  gaps[Int(row & 15)] & gap_bits[Int(row >> 4)]
}

simd fn Lanes.clear_of(self, gaps: [u8; 16]) -> u64 {
  claim every lane in 0..64 {
    has_bit(result, lane) == every index in 0..4 { not is_gap(gaps, @rows[index][lane]) }
  }

  var missing = [u8(0); 64]
  for index in 0..4 {
    invariant every lane in 0..64 {
      (missing[lane] == 0) == every i in 0..index { not is_gap(gaps, @rows[i][lane]) }
    }

    for k in 0..64 { missing[k] |= gap_at(gaps, @rows[index][k]) }
  }

  var found: u64 = 0
  for k in 0..64 {
    invariant every lane in 0..64 { has_bit(found, lane) == (lane < k and missing[lane] == 0) }

    found |= if missing[k] == 0 { u64(1) << k } else { 0 }
  }

  found
}

// Adds the workers that meet some needs to a set.
pub inline fn Holders.add_able(self, needs: Needs, edit set: Bits) {
  claim every worker: Int {
    set.contains(worker)
      == ((old set).contains(worker) or (0 <= worker < 64 * @width and @meets(worker, needs)))
  }

  if @width != narrow { return @add_able_widely(needs, edit set) }
  for index in 0..narrow { set.words[index] |= @word(needs, index) }
}

simd fn Holders.add_able_widely(self, needs: Needs, edit set: Bits) {
  proved require @width != narrow
  claim every worker: Int {
    set.contains(worker)
      == ((old set).contains(worker) or (0 <= worker < 64 * @width and @meets(worker, needs)))
  }

  for at in 0..@width by vector {
    invariant every worker: Int {
      set.contains(worker)
        == ((old set).contains(worker) or (0 <= worker < 64 * at and @meets(worker, needs)))
    }

    able = @words(needs, at)
    edit part = set.words[at..][..vector]
    for k in 0..vector { part[k] |= able[k] }
  }
}

// Has a bit for each of the next 64 words of `among`, set if a worker in it meets the needs.
simd fn Holders.touched(self, needs: Needs, among: Bits, from: Size, half: Size) -> u64 {
  proved require @width != narrow and from % 64 == 0 and (half == 0 or half == @width)
  claim every i in 0..64 {
    has_bit(result, i) == @has_able(needs, among, half, from + i)
  }

  claim result == 0 or @has_able(needs, among, half, from + result.trailing_zeros())
  claim every member in 64 * from..64 * (from + 64) {
    if @is_able(needs, among, half, member) { has_bit(result, member / 64 - from) }
  }

  var touched: u64 = 0
  for at in from..min(from + 64, @width) by vector {
    invariant every i in 0..64 {
      has_bit(touched, i) == (from + i < at and @has_able(needs, among, half, from + i))
    }

    (able, part) = (@words(needs, half + at), among.words[at..][..vector])
    var found: u64 = 0
    for k in 0..vector {
      found |= if (able[k] & part[k]) != 0 { u64(1) << k } else { 0 }
    }

    prove every k in 0..vector {
      @has_able(needs, among, half, at + k) == ((able[k] & part[k]) != 0)
    } by {
      able_word(self, needs, among, half, at + k, able[k])
    }

    prove every k in 0..64 {
      has_bit(found, k) == (k < vector and @has_able(needs, among, half, at + k))
    }

    touched |= found <<% (at - from)
  }

  touched
}

// Returns one word of the members of `among` that meet some needs.
inline fn Holders.able_in(self, needs: Needs, among: Bits, half: Size, index: Size) -> u64 {
  proved require index < @width and half <= @width
  claim every member in 64 * index..64 * index + 64 {
    @is_able(needs, among, half, member) == has_bit(result, member % 64)
  }

  claim @has_able(needs, among, half, index) == (result != 0)

  able = @word(needs, half + index)
  found = able & among.words[index]
  found
}

pub inline fn Holders.is_any_able(
  self,
  needs: Needs,
  among: Bits,
  order: Order = :by_slot,
) -> Bool {
  claim result == any member: Size { @is_able(needs, among, Int(order) * @width, member) }

  half = Int(order) * @width
  if @width == narrow {
    return (@able_in(needs, among, half, 0) | @able_in(needs, among, half, 1)) != 0
  }

  for from in 0..@width by 64 {
    invariant every member in 0..64 * from { not @is_able(needs, among, half, member) }

    if @touched(needs, among, from, half) != 0 { return true }
  }

  false
}

// Returns the lowest member of `among` that meets some needs.
pub inline fn Holders.first_able(
  self,
  needs: Needs,
  among: Bits,
  order: Order = :by_slot,
) -> Size? {
  claim if result is some(first) { @is_able(needs, among, Int(order) * @width, first) }
  claim every member in 0..(result else (64 * @width)) {
    not @is_able(needs, among, Int(order) * @width, member)
  }

  half = Int(order) * @width
  if @width == narrow {
    (low, high) = (@able_in(needs, among, half, 0), @able_in(needs, among, half, 1))
    if (low | high) == 0 { return none }
    return low.trailing_zeros() + Int(low == 0) * high.trailing_zeros()
  }

  for from in 0..@width by 64 {
    invariant every member in 0..64 * from { not @is_able(needs, among, half, member) }

    touched = @touched(needs, among, from, half)
    if touched != 0 {
      index = from + touched.trailing_zeros()
      return index * 64 + @able_in(needs, among, half, index).trailing_zeros()
    }
  }

  none
}

// Takes each worker that meets some needs out of `among`, from the lowest, and passes it to
// `visit`. Stops and returns true if that does.
pub inline fn Holders.take_able(
  self,
  needs: Needs,
  edit among: Bits,
  visit: fn(Size) -> Bool,
) -> Bool {
  claim result or every member: Int { not @is_able(needs, among, 0, member) }

  for from in 0..@width by 64 {
    invariant every member in 0..64 * from { not @is_able(needs, among, 0, member) }

    var touched = if @width == narrow {
      u64(Int(among.words[0] != 0) + 2 * Int(among.words[1] != 0))
    } else {
      @touched(needs, among, from, 0)
    }

    while touched != 0 {
      invariant every member in 0..64 * (from + 64) {
        if @is_able(needs, among, 0, member) { has_bit(touched, member / 64 - from) }
      }

      invariant every k in 0..64 {
        if has_bit(touched, k) { from + k < @width }
      }

      index = from + take_lowest(edit touched)
      spec before = among
      var found = @able_in(needs, among, 0, index)
      while found != 0 {
        invariant every member: Int {
          if among.contains(member) { before.contains(member) }
        }

        invariant every member in 64 * index..64 * index + 64 {
          @is_able(needs, among, 0, member) == has_bit(found, member % 64)
        }

        worker = index * 64 + take_lowest(edit found)
        prove @is_able(needs, among, 0, worker)
        is_done = visit(worker)
        among.remove(worker)
        if is_done { return true }
      }
    }
  }

  false
}
