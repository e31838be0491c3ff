// The terms that the claims in grid.stet use, and their lemmas.

part of grid

spec fn cell_in(cells: [u64], width: Int, row: Int, index: Int) -> u64 {
  opaque
  cells.get(row * width + index) else 0
}

pub spec fn Grid.cell(self, row: Int, index: Int) -> u64 { cell_in(@cells, @width, row, index) }

// Says that the squares from one index up to another have been transposed, and no others.
pub spec fn Grid.is_transposed(self, before: Grid, from: Int, to: Int) -> Bool {
  every row in 0..64 {
    every i in 0..@width {
      every k in 0..64 {
        has_bit(@cell(row, i), k)
          == if from <= i < to {
            has_bit(before.cell(k, i), row)
          } else {
            has_bit(before.cell(row, i), k)
          }
      }
    }
  }
}

// Returns a number with the octal digit that counts `unit`s replaced by another number's.
spec fn with_digit<unit>(number: Int, other: Int) -> Int {
  if unit == 1 { number / 8 * 8 + other % 8 } else { other / 8 * 8 + number % 8 }
}

spec fn Grid.is_swapped<unit>(self, before: Grid, row: Int, from: Int, to: Int) -> Bool {
  every i in 0..@width {
    every k in 0..64 {
      has_bit(@cell(row, i), k)
        == if from <= i < to {
          has_bit(before.cell(with_digit<unit>(row, k), i), with_digit<unit>(k, row))
        } else {
          has_bit(before.cell(row, i), k)
        }
    }
  }
}

// A round swaps one binary digit of a bit's row with one of its place in the word.
spec fn source<unit, step>(r: Int, k: Int) -> (Int, Int) {
  claim if 0 <= r < 8 and 0 <= k < 64 { 0 <= result.0 < 8 and 0 <= result.1 < 64 }

  change = k / (unit * step) % 2 - r / step % 2
  (r + change * step, k - change * unit * step)
}

spec fn has_had_round<n, unit, step>(row: [u64; n], r: Int, before: [[u64; n]; 8]) -> Bool {
  opaque

  require 0 <= r < 8

  every i in 0..n {
    every k in 0..64 {
      (q, b) = source<unit, step>(r, k)
      has_bit(row[i], k) == has_bit(before[q][i], b)
    }
  }
}

spec fn are_swapped<unit, step>(low: u64, high: u64, a: u64, b: u64) -> Bool {
  shift = unit * step
  every k in 0..64 {
    if k / shift % 2 == 0 {
      has_bit(low, k) == has_bit(a, k) and has_bit(high, k) == has_bit(a, k + shift)
    } else {
      has_bit(low, k) == has_bit(b, k - shift) and has_bit(high, k) == has_bit(b, k)
    }
  }
}

proof fn three_rounds<unit>(r: Int, k: Int) {
  require 0 <= r < 8, 0 <= k < 64

  spec second = source<unit, 4>(r, k)
  spec first = source<unit, 2>(second.0, second.1)
  claim source<unit, 1>(first.0, first.1) == (k / unit % 8, with_digit<unit>(k, r * unit))
}
