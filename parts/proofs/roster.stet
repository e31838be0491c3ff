// The terms that the claims in roster.stet use, and their lemmas.

part of roster

spec fn has_rows_by_rank(holders: Holders, order: Ranking) -> Bool {
  opaque
  order.is_in_step(holders)
}

spec fn has_counts(counts: [Size], workers: [Features]) -> Bool {
  opaque
  every feature: Size {
    (counts.get(feature) else 0) == holder_count(workers, feature)
  }
}

spec fn holder_count(workers: [Features], feature: Size) -> Int {
  workers.count(each => each.has(feature))
}

// Says whether a worker has every feature of some needs.
pub spec fn Roster.fits(self, worker: Int, needs: Needs) -> Bool {
  suits(@features, @holders.spilled, worker, needs)
}

spec fn suits(workers: [Features], spilled: [Features], worker: Int, needs: Needs) -> Bool {
  opaque

  claim if result { 0 <= worker < workers.size }

  0 <= worker < workers.size and every feature: Size {
    if needs.has(spilled, feature) { workers[worker].has(feature) }
  }
}

// Says that nothing has changed but the ranks, and which workers are free or taken.
pub spec fn Roster.has_same_staff(self, other: Roster) -> Bool {
  @features == other.features
    and @holders.spilled == other.holders.spilled
    and @members == other.members
}

spec fn has_rows_by_slot(holders: Holders, workers: [Features]) -> Bool {
  opaque
  every worker in 0..64 * holders.width {
    every feature: Size {
      holders.has(worker, feature) == (worker < workers.size and workers[worker].has(feature))
    }
  }
}

pub spec fn Roster.has_none_free_for(self, needs: Needs) -> Bool {
  every worker: Int { not (@ranking.is_free(worker) and @fits(worker, needs)) }
}

pub proof fn rows_agree(roster: Roster, needs: Needs) {
  claim every worker in 0..roster.features.size {
    roster.holders.meets(worker, needs) == roster.fits(worker, needs)
  }
}
