// A square of 64 by 64 bits for each word of a set. It's filled with 64 sets, as rows. Once it has
// been transposed, it has a word for each worker, which says which of those sets had the worker.
// Transposing it again turns those words back into rows.

import ./bits { narrow, vector }

pub type Grid { pub readonly width: Size, cells: List<u64> }

spec fn cell_in(cells: [u64], width: Int, row: Int, index: Int) -> u64 {
  opaque
  cells.get(row * width + index) else 0
}

pub spec fn Grid.cell(self, row: Int, index: Int) -> u64 { cell_in(@cells, @width, row, index) }

pub fn Grid.new(width: Size) -> Grid { Grid { width, cells: List.filled(64 * width, u64(0)) } }

pub inline fn Grid.row(self, number: Size) -> [u64] {
  claim result.size == @width and every index in 0..@width { result[index] == @cell(number, index) }

  @cells[number * @width..][..@width]
}

// Copies some words into a row.
pub inline fn Grid.store(edit self, row: Size, at: Size, words: [u64]) {
  require at + words.size <= @width
  claim every r: Size {
    every i in 0..@width {
      @cell(r, i)
        == if r == row and 0 <= i - at < words.size { words[i - at] } else { (old self).cell(r, i) }
    }
  }

  start = row * @width + at
  @cells[start..start + words.size].copy_from(words)
}

pub inline fn Grid.word_of(self, worker: Size) -> u64 {
  claim result == @cell(worker % 64, worker / 64)

  @cells[worker % 64 * @width + worker / 64]
}

pub inline fn Grid.set_word_of(edit self, worker: Size, word: u64) {
  claim if worker < 64 * @width {
    every r: Size {
      every i in 0..@width {
        @cell(r, i)
          == if r == worker % 64 and i == worker / 64 { word } else { (old self).cell(r, i) }
      }
    }
  }

  @cells[worker % 64 * @width + worker / 64] = word
}

pub simd fn Grid.transpose(edit self) {
  claim @is_transposed(old self, 0, @width)

  if @width == narrow { return @transpose_strip<narrow>(0) }
  for number in 0..@width.ceil_div(vector) {
    invariant @is_transposed(old self, 0, number * vector)

    @transpose_strip<vector>(number * vector)
  }
}

// Says that the squares from one index up to another have been transposed, and no others.
pub spec fn Grid.is_transposed(self, before: Grid, from: Int, to: Int) -> Bool {
  every row in 0..64 {
    every i in 0..@width {
      every k in 0..64 {
        has_bit(@cell(row, i), k)
          == if from <= i < to {
            has_bit(before.cell(k, i), row)
          } else {
            has_bit(before.cell(row, i), k)
          }
      }
    }
  }
}

// Transposes n squares side by side. A bit's row and its place in the word each have two octal
// digits, and each half of the work swaps one digit of the two.
inline fn Grid.transpose_strip<n>(edit self, at: Size) {
  claim @is_transposed(old self, at, at + n)

  @swap_digits<n, 8>(at)
  @swap_digits<n, 1>(at)
  prove every row in 0..64 {
    every i in 0..@width {
      every k in 0..64 {
        if at <= i < at + n {
          has_bit(@cell(row, i), k) == has_bit((old self).cell(k, i), row)
        }
      }
    }
  } by {
    (r, b) = (with_digit<1>(row, k), with_digit<1>(k, row))
    prove 0 <= r < 64 and 0 <= b < 64 and with_digit<8>(r, b) == k and with_digit<8>(b, r) == row
  }
}

// Returns a number with the octal digit that counts `unit`s replaced by another number's.
spec fn with_digit<unit>(number: Int, other: Int) -> Int {
  if unit == 1 { number / 8 * 8 + other % 8 } else { other / 8 * 8 + number % 8 }
}

// This works on groups of eight rows, which stay in registers.
inline fn Grid.swap_digits<n, unit>(edit self, at: Size) {
  claim every row in 0..64 { @is_swapped<unit>(old self, row, at, at + n) }

  for group in 0..8 {
    invariant every row in 0..64 {
      @is_swapped<unit>(old self, row, at, if row / (8 / unit) % 8 < group { at + n } else { at })
    }

    first = group * (8 / unit)
    var rows = [[u64(0); n]; 8]
    for r in 0..8 {
      invariant every q in 0..r {
        every k in 0..n { rows[q][k] == @cell(first + q * unit, at + k) }
      }

      row = @row(first + r * unit)[at..at + n]
      for k in 0..n { rows[r][k] = row[k] }
    }

    swap_among<n, unit>(edit rows)
    spec before = self
    for r in 0..8 {
      invariant every row in 0..64 {
        every i in 0..@width {
          is_new = row / (8 / unit) % 8 == group and row / unit % 8 < r and at <= i < at + n
          @cell(row, i) == if is_new { rows[row / unit % 8][i - at] } else { before.cell(row, i) }
        }
      }

      @store(first + r * unit, at, rows[r])
    }
  }
}

spec fn Grid.is_swapped<unit>(self, before: Grid, row: Int, from: Int, to: Int) -> Bool {
  every i in 0..@width {
    every k in 0..64 {
      has_bit(@cell(row, i), k)
        == if from <= i < to {
          has_bit(before.cell(with_digit<unit>(row, k), i), with_digit<unit>(k, row))
        } else {
          has_bit(before.cell(row, i), k)
        }
    }
  }
}

inline fn swap_among<n, unit>(edit rows: [[u64; n]; 8]) {
  claim every r in 0..8 {
    every i in 0..n {
      every k in 0..64 {
        has_bit(rows[r][i], k)
          == has_bit((old rows)[k / unit % 8][i], with_digit<unit>(k, r * unit))
      }
    }
  }

  swap_round<n, unit, 1>(edit rows)
  spec first = rows
  swap_round<n, unit, 2>(edit rows)
  spec second = rows
  swap_round<n, unit, 4>(edit rows)
  prove every r in 0..8 {
    every i in 0..n {
      every k in 0..64 {
        has_bit(rows[r][i], k)
          == has_bit((old rows)[k / unit % 8][i], with_digit<unit>(k, r * unit))
      }
    }
  } by {
    (r2, k2) = source<unit, 4>(r, k)
    (r1, k1) = source<unit, 2>(r2, k2)
    three_rounds<unit>(r, k)
    prove has_bit(rows[r][i], k) == has_bit(second[r2][i], k2)
    prove has_bit(second[r2][i], k2) == has_bit(first[r1][i], k1)
  }
}

// A round swaps one binary digit of a bit's row with one of its place in the word.
spec fn source<unit, step>(r: Int, k: Int) -> (Int, Int) {
  claim if 0 <= r < 8 and 0 <= k < 64 { 0 <= result.0 < 8 and 0 <= result.1 < 64 }

  change = k / (unit * step) % 2 - r / step % 2
  (r + change * step, k - change * unit * step)
}

proof fn three_rounds<unit>(r: Int, k: Int) {
  require 0 <= r < 8, 0 <= k < 64

  spec second = source<unit, 4>(r, k)
  spec first = source<unit, 2>(second.0, second.1)
  claim source<unit, 1>(first.0, first.1) == (k / unit % 8, with_digit<unit>(k, r * unit))
}

inline fn swap_round<n, unit, step>(edit rows: [[u64; n]; 8]) {
  claim every r in 0..8 { has_had_round<n, unit, step>(rows[r], r, old rows) }

  for r in 0..8 {
    invariant every q in 0..8 {
      if q - q / step % 2 * step < r {
        has_had_round<n, unit, step>(rows[q], q, old rows)
      } else {
        rows[q] == (old rows)[q]
      }
    }

    if r / step % 2 == 0 {
      (low, high) = swap_halves<n, unit, step>(rows[r], rows[r + step])
      prove has_had_round<n, unit, step>(low, r, old rows)
      prove has_had_round<n, unit, step>(high, r + step, old rows)
      rows[r] = low
      rows[r + step] = high
    }
  }
}

spec fn has_had_round<n, unit, step>(row: [u64; n], r: Int, before: [[u64; n]; 8]) -> Bool {
  opaque

  require 0 <= r < 8

  every i in 0..n {
    every k in 0..64 {
      (q, b) = source<unit, step>(r, k)
      has_bit(row[i], k) == has_bit(before[q][i], b)
    }
  }
}

inline fn swap_halves<n, unit, step>(a: [u64; n], b: [u64; n]) -> ([u64; n], [u64; n]) {
  claim every i in 0..n {
    are_swapped<unit, step>(result.0[i], result.1[i], a[i], b[i])
  }

  var low = a, high = b
  for i in 0..n { (low[i], high[i]) = swap_words<unit, step>(a[i], b[i]) }

  (low, high)
}

inline fn swap_words<unit, step>(a: u64, b: u64) -> (u64, u64) {
  claim are_swapped<unit, step>(result.0, result.1, a, b) by bits

  shift = unit * step
  low_halves = u64.max_value() / ((u64(1) << shift) + 1)
  change = ((a >> shift) ^ b) & low_halves
  (a ^ (change <<% shift), b ^ change)
}

spec fn are_swapped<unit, step>(low: u64, high: u64, a: u64, b: u64) -> Bool {
  shift = unit * step
  every k in 0..64 {
    if k / shift % 2 == 0 {
      has_bit(low, k) == has_bit(a, k) and has_bit(high, k) == has_bit(a, k + shift)
    } else {
      has_bit(low, k) == has_bit(b, k - shift) and has_bit(high, k) == has_bit(b, k)
    }
  }
}
