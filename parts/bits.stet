// Sets of workers. A worker here is a small number, so one AND tests 64 of them.
//
// All of a dispatcher's sets have the same *width*, which is a number of words.

// A small lab has two words, which are handled one by one. A larger one has whole vectors.
pub const narrow = 2
pub const vector = 8
pub const zeros = [u64(0); vector]

pub fn width_for(workers: Size) -> Size {
  if workers <= narrow * 64 { narrow } else { workers.ceil_div(vector * 64) * vector }
}

pub type Lane = Int where 0 <= it < 64

pub inline fn bit(number: Size) -> u64 {
  claim every k in 0..64 { has_bit(result, k) == (k == number % 64) }

  u64(1) << (number % 64)
}

// Clears a word's lowest set bit, and returns its position.
pub inline fn take_lowest(edit word: u64) -> Lane {
  require word != 0
  claim has_bit(old word, result) and every k in 0..result { not has_bit(old word, k) }
  claim every k in 0..64 { has_bit(word, k) == (has_bit(old word, k) and k != result) }

  lowest = word.trailing_zeros()
  word &= word - 1
  lowest
}

// Calls `visit` with the position of each set bit, from the lowest.
pub inline fn each_bit(word: u64, visit: fn(Lane)) {
  var rest = word
  while rest != 0 { visit(take_lowest(edit rest)) }
}

pub data Bits { words: List<u64> = List.filled(narrow, u64(0)) }

pub spec fn Bits.contains(self, member: Int) -> Bool {
  opaque

  claim if result { 0 <= member < 64 * @words.size }

  0 <= member < @words.size * 64 and has_bit(@words[member / 64], member % 64)
}

pub spec fn nobody() -> Bits {
  claim every member: Int { not result.contains(member) }

  Bits { words: [] }
}

pub fn Bits.empty(width: Size) -> Bits {
  claim result.words.size == width and every member: Int { not result.contains(member) }

  Bits { words: List.filled(width, u64(0)) }
}

pub fn Bits.widen(edit self, width: Size) {
  claim every member: Int { @contains(member) == (old self).contains(member) }
  claim @words.size == max(width, old @words.size)

  @words.grow_to(width, 0)
}

pub inline fn Bits.has(self, member: Size) -> Bool {
  claim result == @contains(member)

  (@words[member / 64] & bit(member)) != 0
}

pub inline fn Bits.add(edit self, member: Size) {
  claim every other: Int {
    @contains(other) == ((old self).contains(other) or other == member)
  }

  @words[member / 64] |= bit(member)
}

pub inline fn Bits.remove(edit self, member: Size) {
  claim every other: Int {
    @contains(other) == ((old self).contains(other) and other != member)
  }

  @words[member / 64] &= ~bit(member)
}

pub inline fn Bits.flip(edit self, member: Size) {
  claim every other: Int {
    @contains(other) == ((old self).contains(other) != (other == member))
  }

  @words[member / 64] ^= bit(member)
}

pub fn Bits.clear(edit self) {
  claim every member: Int { not @contains(member) }

  @words.fill(0)
}

pub fn Bits.copy_from(edit self, other: Bits) {
  claim self == other

  @words.copy_from(other.words)
}

pub fn Bits.keep_only(edit self, other: Bits) {
  require @words.size == other.words.size
  claim every member: Int {
    @contains(member) == ((old self).contains(member) and other.contains(member))
  }

  for index, edit word in @words { word &= other.words[index] }
}

pub fn Bits.add_all(edit self, other: Bits) {
  for index, edit word in @words { word |= other.words[index] }
}

pub fn Bits.remove_all(edit self, other: Bits) {
  claim every member: Int {
    @contains(member) == ((old self).contains(member) and not other.contains(member))
  }

  for index, edit word in @words { word &= ~other.words[index] }
}

pub spec fn Bits.is_empty(self) -> Bool {
  every member: Int { not @contains(member) }
}

pub spec fn Bits.is_part_of(self, other: Bits) -> Bool {
  @words.size == other.words.size and every index, word in @words {
    every k in 0..64 {
      if has_bit(word, k) { has_bit(other.words[index], k) }
    }
  }
}

pub proof fn has_a_member(set: Bits) {
  claim if set.words.any(word => word != 0) { not set.is_empty() }
}

pub fn Bits.first(self) -> Size? {
  claim if result is some(member) {
    @contains(member)
  } else {
    every member: Int { not @contains(member) }
  }

  index = try @words.find_where(word => word != 0)
  index * 64 + @words[index].trailing_zeros()
}

pub inline fn Bits.each(self, visit: fn(Size)) {
  for member in @walk() { visit(member) }
}

// Goes through a set's members from the lowest. Unlike `each`, it lets a loop's invariant say which
// of them are done.
pub type Walk { pub readonly set: read Bits, end: Size, rest: u64 }
  claim every k in 0..64 {
    if has_bit(@rest, k) { @set.contains(64 * (@end - 1) + k) }
  }

pub inline fn Bits.walk(self) -> Walk {
  claim result.set == self and every member: Int { not result.has_passed(member) }

  Walk { set: self, end: 0, rest: 0 }
}

pub spec fn Walk.has_passed(self, member: Int) -> Bool {
  @set.contains(member) and member < 64 * @end and not has_bit(@rest, member - 64 * (@end - 1))
}

pub Walk is Iterator {
  inline fn next(edit self) -> Size? {
    claim @set == old @set
    claim every member: Int {
      @has_passed(member) == ((old self).has_passed(member) or result == member)
    }

    claim if result is some(member) {
      not (old self).has_passed(member) and @set.contains(member)
    } else {
      every member: Int { @has_passed(member) == @set.contains(member) }
    }

    while @rest == 0 {
      @rest = try @set.words.get(@end)
      @end += 1
    }

    64 * (@end - 1) + take_lowest(edit @rest)
  }
}

// Sets `found` to the members that are in both sets, from the lowest.
pub inline fn Bits.list_shared(self, other: Bits, edit found: List<Size>) {
  found.clear()
  if @words.size != narrow { return @list_shared_widely(other, edit found) }
  for index in 0..narrow {
    each_bit(@words[index] & other.words[index], offset => found.push(index * 64 + offset))
  }
}

simd fn Bits.list_shared_widely(self, other: Bits, edit found: List<Size>) {
  for at in 0..@words.size by vector {
    (mine, theirs) = (@words[at..at + vector], other.words[at..at + vector])
    var touched: u64 = 0
    for k in 0..vector {
      touched |= if (mine[k] & theirs[k]) != 0 { u64(1) << k } else { 0 }
    }

    each_bit(
      touched,
      k => each_bit(mine[k] & theirs[k], offset => found.push((at + k) * 64 + offset)),
    )
  }
}

// A set that's emptied from the lowest member. `busy` says which of its words aren't zero, and its
// own words are all zero before `start`.
pub type Worklist {
  members: Bits = Bits { words: [] },
  busy: Bits = Bits { words: [] },
  start: Size = 0,
}
  claim every index: Size {
    if @busy.contains(index) { index < @members.words.size and @members.words[index] != 0 }
  }

pub spec fn Worklist.contains(self, member: Int) -> Bool { @members.contains(member) }

pub fn Worklist.new() -> Worklist {
  claim every member: Int { not result.contains(member) }

  Worklist {}
}

pub fn Worklist.widen(edit self, width: Size) {
  claim every member: Int { @contains(member) == (old self).contains(member) }

  @members.widen(width)
  @busy.widen(width.ceil_div(64))
}

pub inline fn Worklist.has(self, member: Size) -> Bool { @members.has(member) }

pub inline fn Worklist.add(edit self, member: Size) {
  claim every other: Int {
    @contains(other) == ((old self).contains(other) or other == member)
  }

  @members.add(member)
  @busy.add(member / 64)
  @start = min(@start, member / (64 * 64))
}

pub inline fn Worklist.pop_lowest(edit self) -> Size? {
  claim if result is some(member) { (old self).contains(member) }
  claim every other: Int {
    @contains(other) == ((old self).contains(other) and result != other)
  }

  while @start < @busy.words.size {
    edit busy = @busy.words[@start]
    if busy != 0 {
      index = @start * 64 + busy.trailing_zeros()
      word = @members.words[index]
      rest = word & (word - 1)
      @members.words[index] = rest
      busy &= busy - u64(Int(rest == 0))
      return index * 64 + word.trailing_zeros()
    }

    @start += 1
  }

  none
}
