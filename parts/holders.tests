import ./bits

// These are on both sides of each edge: of a word, of everybody's row, and of a slab.
const numbers: [Size; 8] = [0, 63, 64, 127, 128, 129, 254, 255]

fn spread(mask: u8) -> Features {
  Features.of(Features.of_mask(mask).list().map(k => numbers[k]))
}

test "it finds exactly the workers that have every feature" (
  masks: List<u8>,
  mask: u8,
  is_wide: Bool,
) {
  set_time_limit(120s)
  var holders = Holders.new(), among = Bits {}, expected = List<Size>()
  early = holders.pack(spread(mask), 0)  // This names features that no worker has had.
  for index, has in masks.first_items(20) {
    worker = index * if is_wide { 50 } else { 6 }
    if bits.width_for(worker + 1) > holders.width { holders.widen(bits.width_for(worker + 1)) }
    among.widen(holders.width)
    among.add(worker)
    holders.add(worker, spread(has))
    if (mask & ~has) == 0 { expected.push(worker) }
  }

  for slot, needs in [early, holders.pack(spread(mask), 1)] {
    var unpacked = Features.of([]), able = copy among, rest = copy among, found = List<Size>()
    holders.each_feature(needs, feature => unpacked.add(feature))
    expect unpacked == spread(mask) and holders.first_able(needs, among) == expected.first()
    var lanes = Lanes.new()
    lanes.set(holders, 5, slot, needs)
    expect lanes.get(5) == needs
    able.clear()
    holders.add_able(needs, edit able)
    among.each(worker => {
      expect holders.can_run(worker, needs) == expected.has(worker)
      expect holders.met_by(worker, lanes, bit(5)) == if expected.has(worker) { bit(5) } else { 0 }
      expect able.has(worker) == expected.has(worker)
    })

    expect not holders.take_able(needs, edit rest, worker => {
      found.push(worker)
      false
    })

    expect found == expected and holders.first_able(needs, rest) is none
  }
}

test "it finds a worker beyond the first 64 words" {
  var holders = Holders.new(), among = Bits {}
  holders.widen(bits.width_for(5000))
  among.widen(holders.width)
  among.add(7)
  among.add(4999)
  holders.add(4999, Features.of([1]))
  needs = holders.pack(Features.of([1]), 0)
  expect holders.first_able(needs, among) == 4999
  expect holders.take_able(needs, edit among, worker => worker == 4999) and among.has(7)
}
