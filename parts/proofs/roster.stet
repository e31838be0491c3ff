// The terms that the claims in roster.stet use, and their lemmas.

part of roster

spec fn has_rows_by_rank(holders: Holders, order: Ranking) -> Bool {
  opaque
  order.is_in_step(holders)
}

spec fn has_counts(counts: [Size], workers: [Features]) -> Bool {
  opaque
  every feature: Size {
    (counts.get(feature) else 0) == holder_count(workers, feature)
  }
}

spec fn holder_count(workers: [Features], feature: Size) -> Int {
  workers.count(each => each.has(feature))
}

// Says whether a worker has every feature of some needs.
pub spec fn Roster.fits(self, worker: Int, needs: Needs) -> Bool {
  suits(@features, @holders.spilled, worker, needs)
}

spec fn suits(workers: [Features], spilled: [Features], worker: Int, needs: Needs) -> Bool {
  opaque

  claim if result { 0 <= worker < workers.size }

  0 <= worker < workers.size and every feature: Size {
    if needs.has(spilled, feature) { workers[worker].has(feature) }
  }
}

// Says that a worker fits a part, or fits its mate while the mate's worker fits the part. That the
// mate's worker is one of those in `parts` is for the matching to say.
pub spec fn Roster.can_replace(
  self,
  worker: Int,
  part: Part,
  parts: [Part],
  places: Places,
) -> Bool {
  @fits(worker, part.needs)
    or (part.is_paired()
      and places.spot(part.mate) is some(spot)
      and spot.area is :on_worker
      and if parts.get(spot.index) is some(mate) {
        @fits(spot.index, part.needs) and @fits(worker, mate.needs)
      })
}

// Says that two different members could take a pair's roles.
pub spec fn Roster.is_possible(self, pair: Job) -> Bool {
  could_staff(@members, @features, @holders.spilled, pair)
}

spec fn could_staff(members: Bits, workers: [Features], spilled: [Features], pair: Job) -> Bool {
  opaque
  any a: Size {
    any b: Size {
      a != b
        and members.contains(a)
        and members.contains(b)
        and suits(workers, spilled, a, pair.needs[0])
        and suits(workers, spilled, b, pair.needs[1])
    }
  }
}

// Says that nothing has changed but the ranks, and which workers are free or taken.
pub spec fn Roster.has_same_staff(self, other: Roster) -> Bool {
  @features == other.features
    and @holders.spilled == other.holders.spilled
    and @members == other.members
}

spec fn has_rows_by_slot(holders: Holders, workers: [Features]) -> Bool {
  opaque
  every worker in 0..64 * holders.width {
    every feature: Size {
      holders.has(worker, feature) == (worker < workers.size and workers[worker].has(feature))
    }
  }
}

pub spec fn Roster.has_none_free_for(self, needs: Needs) -> Bool {
  every worker: Int { not (@ranking.is_free(worker) and @fits(worker, needs)) }
}

pub proof fn rows_agree(roster: Roster, needs: Needs) {
  claim every worker in 0..roster.features.size {
    roster.holders.meets(worker, needs) == roster.fits(worker, needs)
  }
}

pub proof fn stays_possible(before: Roster, now: Roster, pair: Job) {
  require every worker: Size {
    if before.members.contains(worker) {
      now.members.contains(worker)
        and now.fits(worker, pair.needs[0]) == before.fits(worker, pair.needs[0])
        and now.fits(worker, pair.needs[1]) == before.fits(worker, pair.needs[1])
    }
  }

  claim if before.is_possible(pair) { now.is_possible(pair) }
}

spec fn Roster.is_able(self, worker: Int, needs: Needs) -> Bool {
  @members.contains(worker) and @fits(worker, needs)
}

// Says that a worker is the only member that could take either of a pair's roles.
spec fn Roster.is_only_choice(self, worker: Size, pair: Job) -> Bool {
  opaque
  every other: Size {
    @is_able(other, pair.needs[0]) == (other == worker)
      and @is_able(other, pair.needs[1]) == (other == worker)
  }
}

proof fn only_choice_in_word(
  roster: Roster,
  pair: Job,
  worker: Size,
  index: Size,
  role: Size,
  word: u64,
) {
  require role < 2 and index < roster.members.words.size and roster.is_only_choice(worker, pair)
  require every k in 0..64 {
    has_bit(word, k)
      == (roster.holders.meets(64 * index + k, pair.needs[role])
        and has_bit(roster.members.words[index], k))
  }

  claim word == if worker / 64 == index { bits.bit(worker) } else { 0 }
  claim word.count_ones() == Int(worker / 64 == index)

  rows_agree(roster, pair.needs[role])
  prove every k in 0..64 {
    has_bit(roster.members.words[index], k) == roster.members.contains(64 * index + k)
  }

  prove every k in 0..64 { has_bit(word, k) == (64 * index + k == worker) }
}
