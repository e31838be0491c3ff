// A square of 64 by 64 bits for each word of a set. It's filled with 64 sets, as rows. Once it has
// been transposed, it has a word for each worker, which says which of those sets had the worker.
// Transposing it again turns those words back into rows.

part proofs/grid

import ./bits { narrow, vector }

pub type Grid { pub readonly width: Size, cells: List<u64> }

pub fn Grid.new(width: Size) -> Grid { Grid { width, cells: List.filled(64 * width, u64(0)) } }

pub inline fn Grid.row(self, number: Size) -> [u64] {
  claim result.size == @width and every index in 0..@width { result[index] == @cell(number, index) }

  @cells[number * @width..][..@width]
}

// Copies some words into a row.
pub inline fn Grid.store(edit self, row: Size, at: Size, words: [u64]) {
  require at + words.size <= @width
  claim every r: Size {
    every i in 0..@width {
      @cell(r, i)
        == if r == row and 0 <= i - at < words.size { words[i - at] } else { (old self).cell(r, i) }
    }
  }

  start = row * @width + at
  @cells[start..start + words.size].copy_from(words)
}

pub inline fn Grid.word_of(self, worker: Size) -> u64 {
  claim result == @cell(worker % 64, worker / 64)

  @cells[worker % 64 * @width + worker / 64]
}

pub inline fn Grid.set_word_of(edit self, worker: Size, word: u64) {
  claim if worker < 64 * @width {
    every r: Size {
      every i in 0..@width {
        @cell(r, i)
          == if r == worker % 64 and i == worker / 64 { word } else { (old self).cell(r, i) }
      }
    }
  }

  @cells[worker % 64 * @width + worker / 64] = word
}

pub simd fn Grid.transpose(edit self) {
  claim @is_transposed(old self, 0, @width)

  if @width == narrow { return @transpose_strip<narrow>(0) }
  for number in 0..@width.ceil_div(vector) {
    invariant @is_transposed(old self, 0, number * vector)

    @transpose_strip<vector>(number * vector)
  }
}

// Transposes n squares side by side. A bit's row and its place in the word each have two octal
// digits, and each half of the work swaps one digit of the two.
inline fn Grid.transpose_strip<n>(edit self, at: Size) {
  claim @is_transposed(old self, at, at + n)

  @swap_digits<n, 8>(at)
  @swap_digits<n, 1>(at)
  prove every row in 0..64 {
    every i in 0..@width {
      every k in 0..64 {
        if at <= i < at + n {
          has_bit(@cell(row, i), k) == has_bit((old self).cell(k, i), row)
        }
      }
    }
  } by {
    (r, b) = (with_digit<1>(row, k), with_digit<1>(k, row))
    prove 0 <= r < 64 and 0 <= b < 64 and with_digit<8>(r, b) == k and with_digit<8>(b, r) == row
  }
}

// This works on groups of eight rows, which stay in registers.
inline fn Grid.swap_digits<n, unit>(edit self, at: Size) {
  claim every row in 0..64 { @is_swapped<unit>(old self, row, at, at + n) }

  for group in 0..8 {
    invariant every row in 0..64 {
      @is_swapped<unit>(old self, row, at, if row / (8 / unit) % 8 < group { at + n } else { at })
    }

    first = group * (8 / unit)
    var rows = [[u64(0); n]; 8]
    for r in 0..8 {
      invariant every q in 0..r {
        every k in 0..n { rows[q][k] == @cell(first + q * unit, at + k) }
      }

      row = @row(first + r * unit)[at..at + n]
      for k in 0..n { rows[r][k] = row[k] }
    }

    swap_among<n, unit>(edit rows)
    spec before = self
    for r in 0..8 {
      invariant every row in 0..64 {
        every i in 0..@width {
          is_new = row / (8 / unit) % 8 == group and row / unit % 8 < r and at <= i < at + n
          @cell(row, i) == if is_new { rows[row / unit % 8][i - at] } else { before.cell(row, i) }
        }
      }

      @store(first + r * unit, at, rows[r])
    }
  }
}

inline fn swap_among<n, unit>(edit rows: [[u64; n]; 8]) {
  claim every r in 0..8 {
    every i in 0..n {
      every k in 0..64 {
        has_bit(rows[r][i], k)
          == has_bit((old rows)[k / unit % 8][i], with_digit<unit>(k, r * unit))
      }
    }
  }

  swap_round<n, unit, 1>(edit rows)
  spec first = rows
  swap_round<n, unit, 2>(edit rows)
  spec second = rows
  swap_round<n, unit, 4>(edit rows)
  prove every r in 0..8 {
    every i in 0..n {
      every k in 0..64 {
        has_bit(rows[r][i], k)
          == has_bit((old rows)[k / unit % 8][i], with_digit<unit>(k, r * unit))
      }
    }
  } by {
    (r2, k2) = source<unit, 4>(r, k)
    (r1, k1) = source<unit, 2>(r2, k2)
    three_rounds<unit>(r, k)
    prove has_bit(rows[r][i], k) == has_bit(second[r2][i], k2)
    prove has_bit(second[r2][i], k2) == has_bit(first[r1][i], k1)
  }
}

inline fn swap_round<n, unit, step>(edit rows: [[u64; n]; 8]) {
  claim every r in 0..8 { has_had_round<n, unit, step>(rows[r], r, old rows) }

  for r in 0..8 {
    invariant every q in 0..8 {
      if q - q / step % 2 * step < r {
        has_had_round<n, unit, step>(rows[q], q, old rows)
      } else {
        rows[q] == (old rows)[q]
      }
    }

    if r / step % 2 == 0 {
      (low, high) = swap_halves<n, unit, step>(rows[r], rows[r + step])
      prove has_had_round<n, unit, step>(low, r, old rows)
      prove has_had_round<n, unit, step>(high, r + step, old rows)
      rows[r] = low
      rows[r + step] = high
    }
  }
}

inline fn swap_halves<n, unit, step>(a: [u64; n], b: [u64; n]) -> ([u64; n], [u64; n]) {
  claim every i in 0..n {
    are_swapped<unit, step>(result.0[i], result.1[i], a[i], b[i])
  }

  var low = a, high = b
  for i in 0..n { (low[i], high[i]) = swap_words<unit, step>(a[i], b[i]) }

  (low, high)
}

inline fn swap_words<unit, step>(a: u64, b: u64) -> (u64, u64) {
  claim are_swapped<unit, step>(result.0, result.1, a, b) by bits

  shift = unit * step
  low_halves = u64.max_value() / ((u64(1) << shift) + 1)
  change = ((a >> shift) ^ b) & low_halves
  (a ^ (change <<% shift), b ^ change)
}
