// A summary of the idle workers, which rules out most waiting jobs by their signatures alone. It
// may let through a job that doesn't fit, but never rules out one that does.

import bitset { BitSet }
import ./search { Board }

pub type Openings {
  anywhere: u64,  // The features of all of the workers.
  in_reach: u64,  // The features of those where a path that didn't exist before could begin.
  pub readonly has_two_workers: Bool,
}

// `movable` has the taken workers that aren't known to be stuck. If no waiting job fitted until one
// worker became free, pass it as `newly_free`.
pub fn Openings.new(board: Board, movable: BitSet, newly_free: Size?) -> Openings {
  roster = board.roster
  taken = roster.signature_of(movable)
  anywhere = taken | roster.signature_of(board.free)
  in_reach = newly_free.map(worker => taken | roster.features_of(worker).signature()) else anywhere
  Openings { anywhere, in_reach, has_two_workers: board.free.count() + movable.count() >= 2 }
}

pub fn Openings.may_fit(self, needs: u64) -> Bool { (needs & ~@in_reach) == 0 }

pub fn Openings.may_fit_pair(self, first: u64, second: u64) -> Bool {
  ((first | second) & ~@anywhere) == 0 and (@may_fit(first) or @may_fit(second))
}
