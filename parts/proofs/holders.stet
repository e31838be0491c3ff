// The terms that the claims in holders.stet use, and their lemmas.

part of holders

spec fn byte_of(code: Int, index: Int) -> Int {
  require 0 <= index < 4

  (code >> (8 * index)) & 255
}

spec fn Holders.word_at(self, row: Int, index: Int) -> u64 {
  word_in(@slabs, @slabs_across, row, index)
}

spec fn word_in(slabs: [Slab], across: Int, row: Int, index: Int) -> u64 {
  at = row / 256 * across + index / vector
  if row >= 0 and index >= 0 and 0 <= at < slabs.size {
    slabs[at][row % 256][index % vector]
  } else {
    0
  }
}

// A worker has two *columns*: its slot, and `64 * width` plus its rank.
pub spec fn Holders.has(self, column: Int, feature: Size) -> Bool {
  has_in(@slabs, @slabs_across, @width, column, feature)
}

spec fn has_in(slabs: [Slab], across: Int, width: Int, column: Int, feature: Size) -> Bool {
  opaque
  0 <= column < 128 * width
    and has_bit(word_in(slabs, across, row_of(feature), column / 64), column % 64)
}

pub spec fn Holders.is_same_by_slot(self, other: Holders) -> Bool {
  @width == other.width and @spilled == other.spilled and every worker in 0..64 * @width {
    every feature: Size { @has(worker, feature) == other.has(worker, feature) }
  }
}

// Says whether some needs include a feature.
pub spec fn Needs.has(self, spilled: [Features], feature: Size) -> Bool {
  if @code < 0 {
    return spilled.get(-1 - @code) is some(features) and features.has(feature)
  }

  feature < everybody
    and (byte_of(@code, 0) == feature
      or byte_of(@code, 1) == feature
      or byte_of(@code, 2) == feature
      or byte_of(@code, 3) == feature)
}

// Says whether these needs could have been packed for a slot.
pub spec fn Needs.is_for(self, slot: Int) -> Bool { @code >= 0 or @code == -1 - slot }

pub spec fn Needs.is_kept_in(self, spilled: [Features]) -> Bool { -1 - @code < spilled.size }

pub spec fn Needs.stands_for(self, spilled: [Features], slot: Int, features: Features) -> Bool {
  @is_for(slot)
    and @is_kept_in(spilled)
    and every feature: Size { @has(spilled, feature) == features.has(feature) }
}

pub spec fn Needs.is_unchanged(self, spilled: [Features], before: [Features]) -> Bool {
  every feature: Size { @has(spilled, feature) == @has(before, feature) }
}

pub spec fn keeps_other_slots(spilled: [Features], before: [Features], slot: Int) -> Bool {
  spilled.size >= before.size
    and every other, kept in before { other == slot or spilled[other] == kept }
}

// Every test of a worker in this module is claimed to come to this.
pub spec fn Holders.meets(self, column: Int, needs: Needs) -> Bool {
  opaque
  every feature: Size {
    if needs.has(@spilled, feature) { @has(column, feature) }
  }
}

spec fn Holders.has_everybody(self) -> Bool {
  every index in 0..2 * @width { @word_at(everybody, index) == u64.max_value() }
}

spec fn is_gap(gaps: [u8; 16], row: Int) -> Bool {
  0 <= row < 128 and has_bit(gaps[row % 16], row / 16)
}

spec fn Holders.gaps_of(self, worker: Int) -> Gaps { @gaps.get(worker) else Gaps {} }

spec fn Holders.has_true_gaps(self, worker: Int) -> Bool {
  every feature: Size { @gaps_of(worker).agree(feature, @has(worker, feature)) }
}

spec fn Gaps.agree(self, feature: Size, is_held: Bool) -> Bool {
  opaque
  if is_held {
    not is_gap(@exact, feature) and not is_gap(@folded, feature % 128)
  } else {
    feature >= 128 or is_gap(@exact, feature)
  }
}

spec fn blank_word(row: Int) -> u64 {
  if row == everybody { u64.max_value() } else { 0 }
}

// Says that `slabs` are blank, but for the words by slot that come before a row and an index.
spec fn Holders.is_copied_to(
  self,
  slabs: [Slab],
  across: Int,
  end_row: Int,
  end_index: Int,
) -> Bool {
  every row: Int {
    every index in 0..across * vector {
      is_copied = index < @width and (row < end_row or (row == end_row and index < end_index))
      word_in(slabs, across, row, index)
        == if is_copied { @word_at(row, index) } else { blank_word(row) }
    }
  }
}

spec fn is_among(low: u64, middle: u64, feature: Int) -> Bool {
  has_bit(low, feature) or has_bit(middle, feature - 64)
}

pub spec fn Lanes.is_same_as(self, other: Lanes, lane: Lane) -> Bool {
  @get(lane) == other.get(lane)
    and @slots[lane] == other.slots[lane]
    and every index in 0..4 { @rows[index][lane] == other.rows[index][lane] }
}

// A spilled lane's remainders are only right for as long as its slot has the same features.
pub spec fn Lanes.is_current(self, spilled: [Features], lane: Lane) -> Bool {
  every index in 0..4 { is_remainder_of(spilled, @get(lane), @rows[index][lane]) }
}

spec fn is_remainder_of(spilled: [Features], needs: Needs, row: Int) -> Bool {
  needs.code >= 0
    or row == everybody
    or any feature: Size { needs.has(spilled, feature) and feature % 128 == row }
}

// Says whether a member of a set meets some needs. `half` is the row's word at which the set
// begins.
spec fn Holders.is_able(self, needs: Needs, among: Bits, half: Int, member: Int) -> Bool {
  member < 64 * @width and among.contains(member) and @meets(64 * half + member, needs)
}

// Says whether one word of a set has such a member.
spec fn Holders.has_able(self, needs: Needs, among: Bits, half: Int, index: Int) -> Bool {
  opaque
  any member in 64 * index..64 * index + 64 { @is_able(needs, among, half, member) }
}

// The AND of the four rows that some packed needs name has the workers that meet them.
proof fn rows_meet(holders: Holders, needs: Needs, index: Int, able: u64) {
  require needs.code >= 0 and 0 <= index < 2 * holders.width
  require able
    == holders.word_at(needs.row(0), index)
      & holders.word_at(needs.row(1), index)
      & holders.word_at(needs.row(2), index)
      & holders.word_at(needs.row(3), index)
  claim every k in 0..64 { has_bit(able, k) == holders.meets(64 * index + k, needs) }
}

proof fn able_word(holders: Holders, needs: Needs, among: Bits, half: Int, index: Int, able: u64) {
  require 0 <= index < min(holders.width, among.words.size)
  require every k in 0..64 {
    has_bit(able, k) == holders.meets(64 * (half + index) + k, needs)
  }

  spec found = able & among.words[index]
  claim every member in 64 * index..64 * index + 64 {
    holders.is_able(needs, among, half, member) == has_bit(found, member % 64)
  }

  claim holders.has_able(needs, among, half, index) == (found != 0)
}
