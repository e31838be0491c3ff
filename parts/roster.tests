fn roster_of(workers: [Features]) -> Roster {
  var roster = Roster.new()
  for worker, features in workers { roster.add(worker, features) }
  roster
}

fn first_workers(count: Size) -> BitSet { BitSet.new().complement(count) }

// Spreads four bits over three words of features.
fn spread(bits: u8) -> Features {
  Features.of(Features.of_mask(bits % 16).list().map(bit => Size(bit * 50)))
}

test "it selects exactly the workers that have every feature" (masks: List<u8>, needs: u8) {
  workers = masks.map(spread)
  var found = BitSet.of([workers.size])  // This is left from an earlier call.
  is_any = roster_of(workers).select(first_workers(workers.size), spread(needs), edit found)
  for worker, features in workers { expect found.has(worker) == features.has_all(spread(needs)) }
  expect not found.has(workers.size) and is_any == not found.is_empty()
}

test "one rare feature counts for more than several common ones" {
  common = Features.of([0, 1, 2])
  roster = roster_of([Features.of([3]), common, common])
  var candidates = first_workers(3)
  expect roster.least_rare(edit candidates) == 1
  expect roster.is_rarer(0, 1) and not roster.is_rarer(1, 0) and not roster.is_rarer(1, 2)
}

test "a feature gets rarer as its workers leave" {
  var roster = roster_of([0, 0, 0, 1, 1].map(feature => Features.of([feature])))
  expect roster.is_rarer(3, 0)
  roster.remove(1)
  roster.remove(2)
  expect roster.is_rarer(0, 3)
}

test "the least rare worker is rarer than no other" (first: u8, others: List<u8>) {
  workers = [spread(first)] + others.map(spread)
  roster = roster_of(workers)
  var candidates = first_workers(workers.size)
  chosen = roster.least_rare(edit candidates)
  for other in 0..workers.size { expect not roster.is_rarer(chosen, other) }
}
