// Which workers have each feature, and so which of them meet a job's needs.

import ../features { Features }
import ./bits { Bits, bit, each_bit, narrow, vector }

// What one role of a job needs, in one word. Up to four features are kept as four row numbers of 16
// bits, so that a test is four loads and no branch. The spare ones name a row that has everybody.
// Any other set is *spilled* to a list, and its code is negative.
pub type Needs { code: Int }

// Feature n has row n, or n + 1 from here on.
const everybody = 128

pub const no_needs = Needs { code: everybody * 0x0001_0001_0001_0001 }

// Each row has its workers twice: numbered by slot, and then by rank (see Ranking).
pub type Order = by_slot | by_rank

pub type Holders {
  pub readonly width: Size = narrow,
  row_count: Size = everybody + 1,
  cells: List<u64> = blank_rows(everybody + 1, narrow),
  spilled: List<Features> = [],
  vacant: List<Size> = [],
}

fn blank_rows(count: Size, width: Size) -> List<u64> {
  var cells = List.filled(count * 2 * width, u64(0))
  cells.chunk(everybody, 2 * width).fill(u64.max_value())
  cells
}

fn row_of(feature: Size) -> Int { feature + Int(feature >= everybody) }

pub fn Holders.new() -> Holders { Holders {} }

// The halves that are by rank have to be filled in again after this.
pub fn Holders.widen(edit self, width: Size) {
  var cells = blank_rows(@row_count, width)
  for row in 0..@row_count {
    cells[row * 2 * width..][..@width].copy_from(@cells.chunk(row * 2, @width))
  }

  (@cells, @width) = (cells, width)
}

pub fn Holders.add(edit self, worker: Size, feature: Size) {
  @row_count = max(@row_count, row_of(feature) + 1)
  @cells.grow_to(@row_count * 2 * @width, 0)
  @of(feature, :by_slot)[worker / 64] |= bit(worker)
}

pub fn Holders.remove(edit self, worker: Size, feature: Size) {
  @of(feature, :by_slot)[worker / 64] &= ~bit(worker)

  // The next ranking fills this in again, unless the feature has no holders left.
  @of(feature, :by_rank).fill(0)
}

// Returns the holders of a feature that some worker has had.
pub fn Holders.of(self, feature: Size, order: Order) -> edit [u64] {
  @cells[(row_of(feature) * 2 + Int(order)) * @width..][..@width]
}

// Pass the result to `discard` when its job no longer needs it.
pub inline fn Holders.pack(edit self, take features: Features) -> Needs {
  var low = features.word(0), middle = features.word(1), code = 0
  for index in 0..4 {
    // With both words empty this comes to 128, which is everybody.
    low_is_done = u64(Int(low == 0))
    code |= (low.trailing_zeros() + Int(low_is_done) * middle.trailing_zeros()) << (16 * index)
    middle &= middle -% low_is_done
    low &= low -% 1
  }

  if (low | middle) == 0 and features.word_count() == 2 { return Needs { code } }
  @pack_slowly(features)
}

fn Holders.pack_slowly(edit self, take features: Features) -> Needs {
  var code = no_needs.code, count = 0, last_row = 0
  features.each(feature => {
    (count, last_row) = (count + 1, row_of(feature))
    code = (code >> 16) | ((last_row % 0x8000) << 48)
  })

  if count <= 4 and last_row < min(@row_count, 0x8000) { return Needs { code } }
  index = @vacant.pop() else @spilled.size
  if index == @spilled.size { @spilled.push(features) } else { @spilled[index] = features }
  Needs { code: -1 - index }
}

pub inline fn Holders.discard(edit self, needs: Needs) {
  if needs.code < 0 { @vacant.push(-1 - needs.code) }
}

inline fn Needs.row(self, index: Size) -> Size { (@code >> (16 * index)) & 0xffff }

pub inline fn Holders.each_feature(self, needs: Needs, visit: fn(Size)) {
  if needs.code < 0 { return @spilled[-1 - needs.code].each(visit) }
  for index in 0..4 {
    row = needs.row(index)
    if row != everybody { visit(row - Int(row > everybody)) }
  }
}

// Returns one word of the set of workers that have a feature.
pub fn Holders.word_with(self, feature: Size, index: Size) -> u64 {
  if row_of(feature) < @row_count { @cells[row_of(feature) * 2 * @width + index] } else { 0 }
}

// Returns one word of the set of workers that meet some needs.
pub inline fn Holders.word(self, needs: Needs, index: Size) -> u64 {
  if needs.code < 0 { return @spilled_word(needs, index) }
  var able = u64.max_value()
  for k in 0..4 { able &= @cells[needs.row(k) * 2 * @width + index] }
  able
}

fn Holders.spilled_word(self, needs: Needs, index: Size) -> u64 {
  var able = u64.max_value()
  @spilled[-1 - needs.code].each(feature => { able &= @word_with(feature, index) })
  able
}

// Returns a vector of those words.
inline fn Holders.words(self, needs: Needs, at: Size) -> [u64; vector] {
  var able = [u64.max_value(); vector]
  if needs.code < 0 {
    @spilled[-1 - needs.code].each(feature => {
      if row_of(feature) < @row_count {
        @narrow_down(edit able, row_of(feature), at)
      } else {
        able = [0; vector]
      }
    })
  } else {
    for index in 0..4 { @narrow_down(edit able, needs.row(index), at) }
  }

  able
}

inline fn Holders.narrow_down(self, edit able: [u64; vector], row: Size, at: Size) {
  having = @cells[row * 2 * @width + at..][..vector]
  for k in 0..vector { able[k] &= having[k] }
}

pub inline fn Holders.can_run(self, worker: Size, needs: Needs) -> Bool {
  (@word(needs, worker / 64) & bit(worker)) != 0
}

// Returns those of the lanes whose needs a worker meets.
pub fn Holders.met_by(self, worker: Size, needs: [Needs; 64], lanes: u64) -> u64 {
  var found: u64 = 0
  each_bit(lanes, lane => { found |= u64(Int(@can_run(worker, needs[lane]))) << lane })
  found
}

// Sets `set` to the workers that meet some needs, along with those that it had if `keeps` is true.
pub simd fn Holders.write_able(self, needs: Needs, edit set: [u64], keeps: Bool) {
  kept = if keeps { u64.max_value() } else { 0 }
  if @width == narrow {
    for index in 0..narrow { set[index] = (set[index] & kept) | @word(needs, index) }
    return
  }

  for at in 0..@width by vector {
    able = @words(needs, at)
    edit part = set[at..][..vector]
    for k in 0..vector { part[k] = (part[k] & kept) | able[k] }
  }
}

// Has a bit for each of the next 64 words of `among`, set if a worker in it meets the needs.
simd fn Holders.touched(self, needs: Needs, among: Bits, from: Size, half: Size) -> u64 {
  var touched: u64 = 0
  for at in from..min(from + 64, @width) by vector {
    (able, part) = (@words(needs, half + at), among.words[at..][..vector])
    var found: u64 = 0
    for k in 0..vector {
      found |= if (able[k] & part[k]) != 0 { u64(1) << k } else { 0 }
    }

    touched |= found <<% (at - from)
  }

  touched
}

pub inline fn Holders.is_any_able(
  self,
  needs: Needs,
  among: Bits,
  order: Order = :by_slot,
) -> Bool {
  half = Int(order) * @width
  if @width == narrow {
    return ((@word(needs, half) & among.words[0]) | (@word(needs, half + 1) & among.words[1])) != 0
  }

  for from in 0..@width by 64 {
    if @touched(needs, among, from, half) != 0 { return true }
  }

  false
}

// Returns the lowest member of `among` that meets some needs.
pub inline fn Holders.first_able(
  self,
  needs: Needs,
  among: Bits,
  order: Order = :by_slot,
) -> Size? {
  half = Int(order) * @width
  if @width == narrow {
    (low, high) = (@word(needs, half) & among.words[0], @word(needs, half + 1) & among.words[1])
    if (low | high) == 0 { return none }
    return low.trailing_zeros() + Int(low == 0) * high.trailing_zeros()
  }

  for from in 0..@width by 64 {
    touched = @touched(needs, among, from, half)
    if touched != 0 {
      index = from + touched.trailing_zeros()
      return index * 64 + (@word(needs, half + index) & among.words[index]).trailing_zeros()
    }
  }

  none
}

// Takes each worker that meets some needs out of `among`, from the lowest, and passes it to
// `visit`. Stops and returns true if that does.
pub inline fn Holders.take_able(
  self,
  needs: Needs,
  edit among: Bits,
  visit: fn(Size) -> Bool,
) -> Bool {
  for from in 0..@width by 64 {
    var touched = if @width == narrow {
      u64(Int(among.words[0] != 0) + 2 * Int(among.words[1] != 0))
    } else {
      @touched(needs, among, from, 0)
    }

    while touched != 0 {
      index = from + touched.trailing_zeros()
      var found = @word(needs, index) & among.words[index]
      while found != 0 {
        among.words[index] &= ~bit(found.trailing_zeros())
        if visit(index * 64 + found.trailing_zeros()) { return true }
        found &= found - 1
      }

      touched &= touched - 1
    }
  }

  false
}
