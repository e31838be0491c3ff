// Which workers have which features, and how rare each feature is. A worker here is a small number,
// so that a set of workers is a bit mask, and one AND tests 64 of them for a feature.

import bitset { BitSet }
import ../features { Features }

pub type Roster {
  pub readonly members: BitSet = BitSet.new(),
  features: List<Features> = [],  // By worker.
  holders: List<Holders> = [],    // By feature.
  rarest_first: List<Size> = [],  // The features that some worker has.
}

type Holders { workers: BitSet = BitSet.new(), count: Size = 0 }

pub fn Roster.new() -> Roster { Roster {} }

pub fn Roster.add(edit self, worker: Size, take features: Features) {
  features.each(feature => {
    @holders.grow_to(max(@holders.size, feature + 1), Holders {})
    edit holders = @holders[feature]
    holders.workers.add(worker)
    holders.count += 1
    if holders.count == 1 { @rarest_first.push(feature) }
  })

  @features.grow_to(max(@features.size, worker + 1), Features.of_mask(0))
  @features[worker] = features
  @members.add(worker)
  @rank_features()
}

pub fn Roster.remove(edit self, worker: Size) {
  replace(edit @features[worker], Features.of_mask(0)).each(feature => {
    edit holders = @holders[feature]
    holders.workers.remove(worker)
    holders.count -= 1
  })

  @members.remove(worker)
  @rank_features()
}

fn Roster.rank_features(edit self) {
  @rarest_first.retain(feature => @holders[feature].count > 0)
  @rarest_first.sort_by(feature => (@holders[feature].count, feature))
}

pub fn Roster.features_of(self, worker: Size) -> read Features { @features[worker] }

// Returns the signature of all the features that these workers have between them.
pub fn Roster.signature_of(self, workers: BitSet) -> u64 {
  var signature: u64 = 0
  for worker in workers.iter() { signature |= @features[worker].signature() }
  signature
}

// Sets `found` to the workers of `among` that have all of `needs`, and says whether there are any.
pub fn Roster.select(self, among: BitSet, needs: Features, edit found: BitSet) -> Bool {
  found.clear()
  found.add_all(among)
  needs.each(feature => {
    if feature < @holders.size {
      found.retain_all(@holders[feature].workers)
    } else {
      found.clear()
    }
  })

  not found.is_empty()
}

// Returns the needs that the closest worker doesn't meet, or none if there are no workers.
pub fn Roster.fewest_missing(self, needs: Features) -> Features? {
  wanted = needs.list()
  closest = try @members.list().max_by(worker => wanted.count(each => @features[worker].has(each)))
  needs.without(@features[closest])
}

// Of two workers, the rarer is the one with the rarest feature that only one of them has.
pub fn Roster.is_rarer(self, worker: Size, than: Size) -> Bool {
  if @features[worker] == @features[than] { return false }
  for feature in @rarest_first {
    having = @holders[feature].workers
    if having.has(worker) != having.has(than) { return having.has(worker) }
  }

  false
}

// Returns the candidate that would be missed least, and uses `candidates` as scratch space.
pub fn Roster.least_rare(self, edit candidates: BitSet) -> Size {
  var count = candidates.count()
  for feature in @rarest_first {
    if count <= 1 { break }
    having = @holders[feature].workers
    rare = candidates.count_shared(having)
    if 0 < rare < count {
      candidates.remove_all(having)
      count -= rare
    }
  }

  candidates.first_from(0) else panic("there has to be a candidate")
}
