fn roster_of(workers: [Features]) -> Roster {
  var roster = Roster.new()
  for worker, features in workers { roster.add(worker, features) }
  roster
}

// Spreads eight bits over four words of features.
fn spread(mask: u8) -> Features {
  Features.of(Features.of_mask(mask).list().map(k => Size(k * 30)))
}

test "the least rare worker is rarer than no other" (first: u8, others: List<u8>) {
  workers = [spread(first)] + others.map(spread)
  var roster = roster_of(workers)
  for worker in 0..workers.size { roster.ranking.flip_free(worker) }
  chosen = roster.ranking.least_rare_free(edit roster.holders, roster.members, holders.no_needs)
    else panic("all are free")
  roster.ranking.flip_taken(chosen)
  for other in 0..workers.size {
    expect roster.ranking.rarest_taken(edit roster.holders, other, (_, _) => true) is none
  }
}

test "the closest worker is the first of those that miss the fewest" (masks: List<u8>, mask: u8) {
  var roster = roster_of(masks.map(spread))
  needs = roster.pack(spread(mask), 0)
  gaps = masks.map(has => mask & ~has)
  expect roster.fewest_missing(needs)
    == gaps.min_by(gap => gap.count_ones()).map(gap => spread(gap))
}
