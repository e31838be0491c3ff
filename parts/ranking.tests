import ../features { Features }

// All of its workers start out free.
type Lab {
  holders: Holders = Holders.new(),
  ranking: Ranking = Ranking.new(),
  idle: Bits = Bits {},
}

fn lab_of(workers: [List<Size>]) -> Lab {
  var lab = Lab {}
  for worker, features in workers {
    lab.ranking.add_slot(lab.holders.width)
    lab.flip(worker)
    lab.holders.add(worker, Features.of(features))
    for feature in features { lab.ranking.recount(feature, 1) }
  }

  lab
}

fn Lab.least_rare(edit self, features: [Size]) -> Size? {
  needs = @holders.pack(Features.of(features), 0)
  sifted = @ranking.sift_free(@holders, @idle, needs)
  @ranking.bring_up_to_date(edit @holders)
  expect @ranking.least_rare_free(edit @holders, @idle, needs) == sifted
  sifted
}

fn Lab.flip(edit self, worker: Size) {
  @idle.flip(worker)
  @ranking.flip_free(worker)
}

fn Lab.remove(edit self, worker: Size, feature: Size) {
  @holders.remove(worker, Features.of([feature]))
  @ranking.recount(feature, -1)
  @flip(worker)
}

test "one rare feature counts for more than several common ones" {
  var lab = lab_of([[3], [0, 1, 2], [0, 1, 2]])
  expect lab.least_rare([]) == 1 and lab.least_rare([3]) == 0 and lab.least_rare([0, 3]) is none
}

test "a feature gets rarer as its workers leave, until nobody has it" {
  var lab = lab_of([[0], [0], [0], [1], [1]])
  expect lab.least_rare([]) == 0
  lab.remove(1, 0)
  lab.remove(2, 0)
  expect lab.least_rare([]) == 3
  lab.remove(0, 0)
  expect lab.least_rare([0]) is none
}

test "the rarest taken worker is the lowest of its kind, and is never merely as rare" {
  var lab = lab_of([[], [1], [1], [1], [1], [1]])
  for worker in 2..6 { lab.ranking.flip_taken(worker) }
  if each(false, true) { lab.ranking.bring_up_to_date(edit lab.holders) }
  expect lab.ranking.rarest_taken(edit lab.holders, 0, (_, worker) => worker != 2) == 3
  expect lab.ranking.rarest_taken(edit lab.holders, 1, (_, _) => true) is none
}

test "the ranks follow a key of several words, from any order" {
  var lab = lab_of(List.filled_by(128, worker => [Size(worker)].list()))
  for worker in reverse 0..128 {
    expect lab.least_rare([]) == worker
    lab.flip(worker)
  }
}
