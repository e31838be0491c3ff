import random

test "a transposed grid says which rows had each worker" (seed: u8) {
  var rng = random.new(seed)
  width = width_for([64, 129, 1025][seed % 3])
  sets = List.filled_by(64, _ => Bits { words: List.filled_by(width, _ => rng.next()) })
  var grid = Grid.new(width)
  for number, set in sets { grid.row(number).copy_from(set.words) }
  grid.transpose()
  for _ in 0..20 {
    worker = rng.below(width * 64)
    for number, set in sets {
      expect set.has(worker) == ((grid.word_of(worker) & bit(number)) != 0)
    }
  }

  grid.transpose()
  for number, set in sets { expect grid.row(number) == set.words }
}

test "it lists what two sets share" (mine: List<u16>, theirs: List<u16>, both: List<u16>) {
  size = each(128, 1536)
  var a = Bits {}, b = Bits {}, found: List<Size> = [7], expected = List<Size>()
  a.widen(width_for(size))
  b.widen(width_for(size))
  for member in mine + both { a.add(Int(member) % size) }
  for member in theirs + both { b.add(Int(member) % size) }
  a.list_shared(b, edit found)
  a.each(member => if b.has(member) { expected.push(member) })
  expect found == expected and both.all(member => found.has(Int(member) % size))
}
