import random
import ./bits { Bits, bit, width_for }

test "a transposed grid says which rows had each worker" (seed: u8) {
  var rng = random.new(seed)
  width = width_for([64, 129, 1025][seed % 3])
  sets = List.filled_by(64, _ => Bits { words: List.filled_by(width, _ => rng.next()) })
  var grid = Grid.new(width)
  for number, set in sets { grid.store(number, 0, set.words) }
  grid.transpose()
  for _ in 0..20 {
    worker = rng.below(width * 64)
    for number, set in sets {
      expect set.has(worker) == ((grid.word_of(worker) & bit(number)) != 0)
    }
  }

  grid.transpose()
  for number, set in sets { expect grid.row(number) == set.words }
}
