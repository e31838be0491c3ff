// Which workers have each feature, and so which of them meet a job's needs.

import ../features { Features }
import ./bits { Bits, Lane, bit, each_bit, narrow, vector }

// What one role of a job needs, in one word. Up to four features below 128 are kept as four bytes,
// so that a test is four loads and no branch. Each byte names a row, and the spare ones name a row
// that has everybody. Any other set is *spilled* to a list, and its code is negative.
pub type Needs { code: Int }

// Feature n has row n, or n + 1 from here on.
const everybody = 128

pub const no_needs = Needs { code: everybody * 0x0101_0101 }

// Each row has its workers twice: numbered by slot, and then by rank (see Ranking).
pub type Order = by_slot | by_rank

// One vector from each of 256 rows, so that any byte is a valid index.
type Slab = [[u64; vector]; 256]

// The features below 128 that a worker doesn't have. Feature n is bit n / 16 of byte n % 16, which
// takes two shuffles to look up. `folded` is the same for its features' remainders by 128.
type Gaps { exact: [u8; 16] = [0xff; 16], folded: [u8; 16] = [0xff; 16] }

const gap_bits: [u8; 16] = [1, 2, 4, 8, 16, 32, 64, 128, 0, 0, 0, 0, 0, 0, 0, 0]

pub type Holders {
  pub readonly width: Size = narrow,
  slabs_across: Size = 1,  // How many it takes to hold a whole row.
  slabs: List<Slab> = blank_slabs(1, 1),
  gaps: List<Gaps> = [],         // By worker.
  spilled: List<Features> = [],  // By job slot.
}

fn blank_slabs(across: Size, down: Size) -> List<Slab> {
  var slabs = List<Slab>.filled(across * down, [[0; vector]; 256])
  for edit slab in slabs[..across] { slab[everybody] = [u64.max_value(); vector] }
  slabs
}

fn row_of(feature: Size) -> Int { feature + Int(feature >= everybody) }

pub fn Holders.new() -> Holders { Holders {} }

// The halves that are by rank have to be filled in again after this.
pub fn Holders.widen(edit self, width: Size) {
  (across, down) = (2 * width / vector, @slabs.size / @slabs_across)
  var slabs = blank_slabs(across, down)
  for row in 0..256 * down {
    for index in 0..@width {
      slabs[row / 256 * across + index / vector][row % 256][index % vector] = @cell(row, index)
    }
  }

  (@slabs, @slabs_across, @width) = (slabs, across, width)
}

inline fn Holders.cell(self, row: Size, index: Size) -> edit u64 {
  @slabs[row / 256 * @slabs_across + index / vector][row % 256][index % vector]
}

inline fn Holders.has_row(self, row: Size) -> Bool { row / 256 * @slabs_across < @slabs.size }

pub fn Holders.add(edit self, worker: Size, features: Features) {
  var gaps = Gaps {}
  features.each(feature => {
    while not @has_row(row_of(feature)) { @slabs.grow_by(@slabs_across, [[0; vector]; 256]) }
    @cell(row_of(feature), worker / 64) |= bit(worker)
    gaps.folded[feature % 16] &= ~gap_bits[feature / 16 % 8]
    if feature < everybody { gaps.exact[feature % 16] &= ~gap_bits[feature / 16] }
  })

  @gaps.grow_to(max(@gaps.size, worker + 1), Gaps {})
  @gaps[worker] = gaps
}

pub fn Holders.remove(edit self, worker: Size, features: Features) {
  features.each(feature => {
    @cell(row_of(feature), worker / 64) &= ~bit(worker)

    // The next ranking fills this in again, unless the feature has no holders left.
    for at in 0..@width by vector { @piece(feature, :by_rank, at).fill(0) }
  })
}

// Returns up to a vector of the words of a feature's row. Some worker must have had the feature.
pub inline fn Holders.piece(self, feature: Size, order: Order, at: Size) -> edit [u64] {
  (row, index) = (row_of(feature), Int(order) * @width + at)
  @slabs[row / 256 * @slabs_across + index / vector][row % 256][index % vector..][..min(
    @width, vector,
  )]
}

// The result is good until the job's slot is used again.
pub inline fn Holders.pack(edit self, take features: Features, slot: Size) -> Needs {
  var low = features.word(0), middle = features.word(1), code = 0
  for index in 0..4 {
    // With both words empty this comes to 128, which is everybody.
    low_is_done = u64(Int(low == 0))
    code |= (low.trailing_zeros() + Int(low_is_done) * middle.trailing_zeros()) << (8 * index)
    middle &= middle -% low_is_done
    low &= low -% 1
  }

  if (low | middle) == 0 and features.word_count() == 2 {
    Needs { code }
  } else {
    @spill(features, slot)
  }
}

fn Holders.spill(edit self, take features: Features, slot: Size) -> Needs {
  @spilled.grow_to(max(@spilled.size, slot + 1), Features.of_mask(0))
  @spilled[slot] = features
  Needs { code: -1 - slot }
}

inline fn Needs.row(self, index: Size) -> u8 { u8.wrap(@code >> (8 * index)) }

pub inline fn Holders.each_feature(self, needs: Needs, visit: fn(Size)) {
  if needs.code < 0 { return @spilled[-1 - needs.code].each(visit) }
  for index in 0..4 {
    if needs.row(index) != everybody { visit(needs.row(index)) }
  }
}

pub fn Holders.unpack(self, needs: Needs) -> Features {
  var features = Features.of_mask(0)
  @each_feature(needs, feature => features.add(feature))
  features
}

// Returns one word of the set of workers that have a feature.
pub inline fn Holders.word_with(self, feature: Size, index: Size) -> u64 {
  if @has_row(row_of(feature)) { @cell(row_of(feature), index) } else { 0 }
}

// Returns one word of the set of workers that meet some needs.
pub inline fn Holders.word(self, needs: Needs, index: Size) -> u64 {
  if needs.code < 0 { return @spilled_word(needs, index) }

  slab = @slabs[index / vector]
  var able = u64.max_value()
  for k in 0..4 { able &= slab[needs.row(k)][index % vector] }
  able
}

// This and `spilled_met_by` are `simd` only so that they aren't inlined into the hot loops.
simd fn Holders.spilled_word(self, needs: Needs, index: Size) -> u64 {
  var able = u64.max_value()
  @spilled[-1 - needs.code].each(feature => { able &= @word_with(feature, index) })
  able
}

// Returns a vector of those words.
inline fn Holders.words(self, needs: Needs, at: Size) -> [u64; vector] {
  var able = [u64.max_value(); vector]
  if needs.code < 0 {
    spilled = @spilled_words(needs, at)
    for k in 0..vector { able[k] = spilled[k] }
  } else {
    slab = @slabs[at / vector]
    for index in 0..4 {
      having = slab[needs.row(index)]
      for k in 0..vector { able[k] &= having[k] }
    }
  }

  able
}

simd fn Holders.spilled_words(self, needs: Needs, at: Size) -> [u64; vector] {
  var able = [u64.max_value(); vector], is_known = true
  @spilled[-1 - needs.code].each(feature => {
    row = row_of(feature)
    is_known = @has_row(row)
    if is_known {
      having = @slabs[row / 256 * @slabs_across + at / vector][row % 256]
      for k in 0..vector { able[k] &= having[k] }
    }
  })

  if is_known { able } else { [0; vector] }
}

pub inline fn Holders.can_run(self, worker: Size, needs: Needs) -> Bool {
  (@word(needs, worker / 64) & bit(worker)) != 0
}

// The slots and needs of 64 *lanes*, laid out so that a worker can be tested against all of them at
// once. A spilled lane has the remainders by 128 of some of its features, which rule out most
// workers.
pub type Lanes {
  rows: [[u8; 64]; 4] = [[0; 64]; 4],
  spilled: u64 = 0,
  pub readonly slots: [Size; 64] = [0; 64],
}

pub fn Lanes.new() -> Lanes { Lanes {} }

pub inline fn Lanes.set(edit self, holders: Holders, lane: Lane, slot: Size, needs: Needs) {
  @slots[lane] = slot
  kept = if needs.code < 0 { holders.fold(needs) } else { needs }
  for index in 0..4 { @rows[index][lane] = kept.row(index) }
  @spilled = (@spilled & ~bit(lane)) | (u64(Int(needs.code < 0)) << lane)
}

fn Holders.fold(self, needs: Needs) -> Needs {
  var code = no_needs.code
  @each_feature(needs, feature => { code = (code >> 8) | ((feature % 128) << 24) })
  Needs { code }
}

pub inline fn Lanes.get(self, lane: Lane) -> Needs {
  if (@spilled & bit(lane)) != 0 { return Needs { code: -1 - @slots[lane] } }
  var code = 0
  for index in 0..4 { code |= Int(@rows[index][lane]) << (8 * index) }
  Needs { code }
}

// Returns those of the lanes in `among` whose needs a worker meets.
pub inline fn Holders.met_by(self, worker: Size, lanes: Lanes, among: u64) -> u64 {
  found = lanes.clear_of(@gaps[worker].exact) & among
  if (lanes.spilled & among) == 0 { return found }
  (found & ~lanes.spilled) | @spilled_met_by(worker, lanes, lanes.spilled & among)
}

simd fn Holders.spilled_met_by(self, worker: Size, lanes: Lanes, among: u64) -> u64 {
  var found: u64 = 0
  each_bit(lanes.clear_of(@gaps[worker].folded) & among, lane => {
    if @can_run(worker, lanes.get(lane)) { found |= bit(lane) }
  })

  found
}

simd fn Lanes.clear_of(self, gaps: [u8; 16]) -> u64 {
  var missing = [u8(0); 64]
  for index in 0..4 {
    for k in 0..64 {
      missing[k] |= gaps[Int(@rows[index][k] & 15)] & gap_bits[Int(@rows[index][k] >> 4)]
    }
  }

  var found: u64 = 0
  for k in 0..64 {
    found |= if missing[k] == 0 { u64(1) << k } else { 0 }
  }

  found
}

// Adds the workers that meet some needs to a set.
pub inline fn Holders.add_able(self, needs: Needs, edit set: Bits) {
  if @width != narrow { return @add_able_widely(needs, edit set) }
  for index in 0..narrow { set.words[index] |= @word(needs, index) }
}

simd fn Holders.add_able_widely(self, needs: Needs, edit set: Bits) {
  for at in 0..@width by vector {
    able = @words(needs, at)
    edit part = set.words[at..][..vector]
    for k in 0..vector { part[k] |= able[k] }
  }
}

// Has a bit for each of the next 64 words of `among`, set if a worker in it meets the needs.
simd fn Holders.touched(self, needs: Needs, among: Bits, from: Size, half: Size) -> u64 {
  var touched: u64 = 0
  for at in from..min(from + 64, @width) by vector {
    (able, part) = (@words(needs, half + at), among.words[at..][..vector])
    var found: u64 = 0
    for k in 0..vector {
      found |= if (able[k] & part[k]) != 0 { u64(1) << k } else { 0 }
    }

    touched |= found <<% (at - from)
  }

  touched
}

pub inline fn Holders.is_any_able(
  self,
  needs: Needs,
  among: Bits,
  order: Order = :by_slot,
) -> Bool {
  half = Int(order) * @width
  if @width == narrow {
    return ((@word(needs, half) & among.words[0]) | (@word(needs, half + 1) & among.words[1])) != 0
  }

  for from in 0..@width by 64 {
    if @touched(needs, among, from, half) != 0 { return true }
  }

  false
}

// Returns the lowest member of `among` that meets some needs.
pub inline fn Holders.first_able(
  self,
  needs: Needs,
  among: Bits,
  order: Order = :by_slot,
) -> Size? {
  half = Int(order) * @width
  if @width == narrow {
    (low, high) = (@word(needs, half) & among.words[0], @word(needs, half + 1) & among.words[1])
    if (low | high) == 0 { return none }
    return low.trailing_zeros() + Int(low == 0) * high.trailing_zeros()
  }

  for from in 0..@width by 64 {
    touched = @touched(needs, among, from, half)
    if touched != 0 {
      index = from + touched.trailing_zeros()
      return index * 64 + (@word(needs, half + index) & among.words[index]).trailing_zeros()
    }
  }

  none
}

// Takes each worker that meets some needs out of `among`, from the lowest, and passes it to
// `visit`. Stops and returns true if that does.
pub inline fn Holders.take_able(
  self,
  needs: Needs,
  edit among: Bits,
  visit: fn(Size) -> Bool,
) -> Bool {
  for from in 0..@width by 64 {
    var touched = if @width == narrow {
      u64(Int(among.words[0] != 0) + 2 * Int(among.words[1] != 0))
    } else {
      @touched(needs, among, from, 0)
    }

    while touched != 0 {
      index = from + touched.trailing_zeros()
      var found = @word(needs, index) & among.words[index]
      while found != 0 {
        among.words[index] &= ~bit(found.trailing_zeros())
        if visit(index * 64 + found.trailing_zeros()) { return true }
        found &= found - 1
      }

      touched &= touched - 1
    }
  }

  false
}
