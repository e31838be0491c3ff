fn features_of(numbers: [u8]) -> Features { Features.of(numbers.map(number => Size(number))) }

test "a mask's bits are its features" {
  expect Features.of_mask(0b1010).list() == [1, 3]
  expect Features.of_mask(1 << 63) == Features.of([63])
}

test "features on both sides of a word's edge are kept apart" {
  features = Features.of([1000, 128, 127, 64, 63, 0])
  expect features.list() == [0, 63, 64, 127, 128, 1000]
  expect not Features.of([0]).has_all(Features.of([64]))
  expect not Features.of([64]).has_all(Features.of([128]))
}

test "it behaves like a list of numbers" (mine: List<u8>, theirs: List<u8>, probe: u8) {
  (a, b) = (features_of(mine), features_of(theirs))
  expect a.has(probe) == mine.has(probe)
  expect a.list() == Set.of(mine).keys().sorted().map(number => Size(number))
  expect a.has_all(b) == theirs.all(number => mine.has(number))
  expect a.without(b) == features_of(mine.filter(number => not theirs.has(number)))
}

test "extra features never rule out a worker" (needs: List<u8>, extras: List<u8>) {
  has = features_of(needs + extras)
  expect has.has_all(features_of(needs))
}

const far_apart = Features.of([3, 100, 700])

test "a set can be a constant and a key, however high its features are" {
  expect Set.of([Features.of([700, 100, 3])]).has(far_apart)
}
