// A set of features, as a bit mask. It says what a worker has, or what a job needs.

pub module

// Features are numbered from 0, and what each number means is up to the program. A mask has a bit
// for every number up to its largest, so keep them close together. Those below 64 need no heap.
//
// `high` never ends with a zero, so that equal sets have equal fields.
pub type Features { low: u64, high: List<u64> }

pub Features is Equal

pub fn Features.of(numbers: [Size]) -> Features {
  claim every number: Size { result.has(number) == numbers.has(number) }

  var features = Features.of_mask(0)
  for number in numbers { features.add(number) }
  features
}

// Returns the set that has feature n if bit n of the mask is set.
pub fn Features.of_mask(mask: u64) -> Features { Features { low: mask, high: [] } }

pub fn Features.add(edit self, number: Size) {
  claim every other: Size { @has(other) == (other == number or (old self).has(other)) }

  bit = u64(1) << (number % 64)
  if number < 64 {
    @low |= bit
  } else {
    @high.grow_to(max(@high.size, number / 64), 0)
    @high[number / 64 - 1] |= bit
  }
}

pub fn Features.has(self, number: Size) -> Bool {
  (@word(number / 64) & (u64(1) << (number % 64))) != 0
}

pub fn Features.has_all(self, needs: Features) -> Bool {
  claim result == every number: Size {
    if needs.has(number) { @has(number) }
  }

  for index in 0..=needs.high.size {
    missing = needs.word(index) & ~@word(index)
    if missing != 0 {
      spec witness = index * 64 + missing.trailing_zeros()
      prove needs.has(witness) and not @has(witness)
      return false
    }
  }

  true
}

// Returns the features of this set that `other` doesn't have.
pub fn Features.without(self, other: Features) -> Features {
  var rest = Features.of_mask(0)
  @each(number => if not other.has(number) { rest.add(number) })
  rest
}

// Calls `visit` with each feature, in ascending order.
pub inline fn Features.each(self, visit: fn(Size)) {
  for index in 0..=@high.size {
    var rest = @word(index)
    while rest != 0 {
      visit(index * 64 + rest.trailing_zeros())
      rest &= rest - 1
    }
  }
}

pub fn Features.list(self) -> List<Size> {
  var numbers = List<Size>()
  @each(number => numbers.push(number))
  numbers
}

// Folds the set into one word, for a quick test that rules out most workers: if `a.has_all(b)`,
// then a's signature has all the bits of b's. For features below 64 the test is exact.
internal fn Features.signature(self) -> u64 {
  var folded = @low
  for word in @high { folded |= word }
  folded
}

fn Features.word(self, index: Size) -> u64 {
  if index == 0 { @low } else if index <= @high.size { @high[index - 1] } else { 0 }
}
