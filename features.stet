// A set of features, as a bit mask. It says what a worker has, or what a job needs.

pub module

import ./parts/bits { take_lowest }

// Features are numbered from 0, and what each number means is up to the program. A mask has a bit
// for every number up to its largest, so keep them close together. Those below 128 need no heap.
//
// `high` is never empty and never ends with a zero, so that equal sets have equal fields.
pub type Features { low: u64, middle: u64, high: Box<List<u64>>? }

pub Features is Equal

pub fn Features.of(numbers: [Size]) -> Features {
  claim every number: Size { result.has(number) == numbers.has(number) }

  var features = Features.of_mask(0)
  for number in numbers { features.add(number) }
  features
}

// Returns the set that has feature n if bit n of the mask is set.
pub fn Features.of_mask(mask: u64) -> Features {
  claim every number: Size { result.has(number) == has_bit(mask, number) }

  Features { low: mask, middle: 0, high: none }
}

pub fn Features.add(edit self, number: Size) {
  claim every other: Size { @has(other) == (other == number or (old self).has(other)) }

  if number >= 128 { return @add_high(number) }

  // A branch on the word would often be mispredicted.
  bit = u64(1) << (number % 64)
  in_middle = u64(number / 64) << (number % 64)
  @low |= bit ^ in_middle
  @middle |= in_middle
}

fn Features.add_high(edit self, number: Size) {
  require number >= 128
  claim every other: Size { @has(other) == (other == number or (old self).has(other)) }

  var high = @high.take() else Box.of(List<u64>())
  high.value.grow_to(max(high.value.size, number / 64 - 1), 0)
  high.value[number / 64 - 2] |= u64(1) << (number % 64)
  @high = high
}

pub fn Features.has(self, number: Size) -> Bool {
  (@word(number / 64) & (u64(1) << (number % 64))) != 0
}

pub fn Features.has_all(self, needs: Features) -> Bool {
  claim result == every number: Size {
    if needs.has(number) { @has(number) }
  }

  for index in 0..needs.word_count() {
    missing = needs.word(index) & ~@word(index)
    if missing != 0 {
      spec witness = index * 64 + missing.trailing_zeros()
      prove needs.has(witness) and not @has(witness)
      return false
    }
  }

  true
}

// Returns the features of this set that `other` doesn't have.
pub fn Features.without(self, other: Features) -> Features {
  claim every number: Size {
    result.has(number) == (@has(number) and not other.has(number))
  }

  var rest = Features.of_mask(0)
  for number in @walk() {
    invariant every n: Size { rest.has(n) == (_rest.has_passed(n) and not other.has(n)) }

    if not other.has(number) { rest.add(number) }
  }

  rest
}

// Calls `visit` with each feature, in ascending order.
pub inline fn Features.each(self, visit: fn(Size)) {
  for number in @walk() { visit(number) }
}

pub fn Features.list(self) -> List<Size> {
  var numbers = List<Size>()
  @each(number => numbers.push(number))
  numbers
}

// Puts sets in an order that means nothing, but is always the same.
internal fn Features.comes_before(self, other: Features) -> Bool {
  for index in reverse 0..max(@word_count(), other.word_count()) {
    if @word(index) != other.word(index) { return @word(index) < other.word(index) }
  }

  false
}

internal fn Features.word_count(self) -> Int {
  if @high is some(high) { 2 + high.value.size } else { 2 }
}

internal fn Features.word(self, index: Int) -> u64 {
  if index == 0 { return @low }
  if index == 1 { return @middle }
  if @high is some(high) { high.value.get(index - 2) else 0 } else { 0 }
}

// Goes through a set's features in ascending order. Unlike `each`, it lets a loop's invariant say
// which of them are done.
internal type Walk { internal readonly features: read Features, index: Size, rest: u64 }
  claim every k in 0..64 {
    if has_bit(@rest, k) { has_bit(@features.word(@index), k) }
  }

internal inline fn Features.walk(self) -> Walk {
  claim result.features == self and every number: Size { not result.has_passed(number) }

  Walk { features: self, index: 0, rest: @low }
}

internal spec fn Walk.has_passed(self, number: Size) -> Bool {
  @features.has(number)
    and (number / 64 < @index or (number / 64 == @index and not has_bit(@rest, number % 64)))
}

pub Walk is Iterator {
  inline fn next(edit self) -> Size? {
    claim @features == old @features
    claim every number: Size {
      @has_passed(number) == ((old self).has_passed(number) or result == number)
    }

    claim if result is some(number) {
      not (old self).has_passed(number) and @features.has(number)
    } else {
      every number: Size { @has_passed(number) == @features.has(number) }
    }

    while @rest == 0 {
      invariant every number: Size { @has_passed(number) == (old self).has_passed(number) }

      if @index + 1 >= @features.word_count() { return none }
      @index += 1
      @rest = @features.word(@index)
    }

    @index * 64 + take_lowest(edit @rest)
  }
}
