// The terms that the claims in ranking.stet use, and their lemmas.

part of ranking

spec fn are_inverses(ranked: [Ranked], rank_of: [Size]) -> Bool {
  ranked.size == rank_of.size
    and (every rank, each in ranked { rank_of.get(each.worker) == rank })
    and (every worker, rank in rank_of { rank < ranked.size and ranked[rank].worker == worker })
}

spec fn is_rarer(counts: [Size], a: Size, b: Size) -> Bool {
  (mine, theirs) = (counts.get(a) else 0, counts.get(b) else 0)
  mine < theirs or (mine == theirs and a < b)
}

spec fn is_by_rarity(features: [Size], counts: [Size]) -> Bool {
  every j in 0..features.size {
    every i in 0..j { is_rarer(counts, features[i], features[j]) }
  }
}

pub spec fn Ranking.slot_count(self) -> Int { @rank_of.size }

pub spec fn Ranking.is_free(self, worker: Int) -> Bool { is_ranked_in(@free, @rank_of, worker) }

pub spec fn Ranking.is_taken(self, worker: Int) -> Bool { is_ranked_in(@taken, @rank_of, worker) }

spec fn is_ranked_in(set: Bits, rank_of: [Size], worker: Int) -> Bool {
  opaque

  claim if result { 0 <= worker < rank_of.size }

  0 <= worker < rank_of.size and set.contains(rank_of[worker])
}

pub spec fn Ranking.has_same_workers(self, other: Ranking) -> Bool {
  @slot_count() == other.slot_count() and @counts == other.counts and every worker: Int {
    @is_free(worker) == other.is_free(worker) and @is_taken(worker) == other.is_taken(worker)
  }
}

// Says that each of these workers is either free or taken, and no other is.
pub spec fn Ranking.divides(self, idle: Bits) -> Bool {
  every worker: Int {
    Int(idle.contains(worker)) == Int(@is_free(worker)) + Int(@is_taken(worker))
  }
}

// Unless the ranks are marked as stale, a worker has the same features by rank as it does by slot.
pub spec fn Ranking.is_in_step(self, holders: Holders) -> Bool {
  are_in_step(holders, @rank_of, @counts, @is_stale)
}

spec fn are_in_step(holders: Holders, rank_of: [Size], counts: [Size], is_stale: Bool) -> Bool {
  rank_of.size <= 64 * holders.width
    and (every column: Int {
      every feature: Size {
        if holders.has(column, feature) { (counts.get(feature) else 0) > 0 }
      }
    })
    and (is_stale or every feature: Size { is_ranked(holders, rank_of, feature) })
}

spec fn is_ranked(holders: Holders, rank_of: [Size], feature: Size) -> Bool {
  opaque
  every worker, rank in rank_of {
    holders.has(64 * holders.width + rank, feature) == holders.has(worker, feature)
  }
}

// Says that `choice` is a free worker that meets some needs, or is none because there isn't one.
pub spec fn Ranking.is_choice(self, holders: Holders, needs: Needs, choice: Size?) -> Bool {
  if choice is some(worker) { return @is_free(worker) and holders.meets(worker, needs) }
  every worker: Int { not (@is_free(worker) and holders.meets(worker, needs)) }
}

spec fn has_ranks(
  holders: Holders,
  before: Holders,
  rows: Grid,
  features: [Size],
  end: Int,
) -> Bool {
  require 0 <= end <= features.size

  (every at in 0..end {
    every rank in 0..64 * holders.width {
      holders.has(64 * holders.width + rank, features[at])
        == has_bit(rows.cell(63 - at, rank / 64), rank % 64)
    }
  })
    and every column: Int {
      every feature: Size {
        features.has(feature) or holders.has(column, feature) == before.has(column, feature)
      }
    }
}

spec fn has_key_words(grid: Grid, holders: Holders, features: [Size]) -> Bool {
  opaque
  every at, feature in features {
    every worker in 0..64 * holders.width {
      has_bit(grid.cell(worker % 64, worker / 64), 63 - at) == holders.has(worker, feature)
    }
  }
}

// Says that a grid has the rows of some features, up to an index in one of them.
spec fn has_rows(grid: Grid, holders: Holders, features: [Size], end: Int, end_index: Int) -> Bool {
  every at, feature in features {
    every index in 0..holders.width {
      if at < end or (at == end and index < end_index) {
        every k in 0..64 {
          has_bit(grid.cell(63 - at, index), k) == holders.has(64 * index + k, feature)
        }
      }
    }
  }
}

proof fn ranks_meet_the_same(ranking: Ranking, holders: Holders, needs: Needs) {
  require ranking.is_in_step(holders) and not ranking.is_stale
  claim every worker, rank in ranking.rank_of {
    holders.meets(64 * holders.width + rank, needs) == holders.meets(worker, needs)
  }
}
