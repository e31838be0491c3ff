// The workers that haven't withdrawn, whether or not they're idle, and their features.

import ../features { Features }
import ./bits { Bits, width_for }
import ./holders { Holders, Needs }
import ./jobs { Job, Part }
import ./ranking { Ranking }

pub type Roster {
  pub readonly members: Bits = Bits {},
  pub readonly features: List<Features> = [],  // By worker.
  pub readonly holders: Holders = Holders.new(),
  pub readonly ranking: Ranking = Ranking.new(),
}
  claim @features.size <= 64 * @holders.width and @members.words.size == @holders.width
  claim has_rows_by_slot(@holders, @features)

spec fn has_rows_by_slot(holders: Holders, workers: [Features]) -> Bool {
  opaque
  every worker in 0..64 * holders.width {
    every feature: Size {
      holders.has(worker, feature) == (worker < workers.size and workers[worker].has(feature))
    }
  }
}

pub fn Roster.new() -> Roster { Roster {} }

// The worker's slot is either a vacant one, or the next after the last.
pub fn Roster.add(edit self, worker: Size, take features: Features) {
  require worker == @features.size or @features[worker] == Features.of_mask(0)

  if worker == @features.size {
    if worker == @holders.width * 64 { @holders.widen(width_for(worker + 1)) }
    @members.widen(@holders.width)
    @ranking.add_slot(@holders.width)
    @features.push(Features.of_mask(0))
  }

  @holders.add(worker, features)
  features.each(feature => @ranking.recount(feature, 1))
  @features[worker] = features
  @members.add(worker)
}

pub fn Roster.remove(edit self, worker: Size) {
  features = replace(edit @features[worker], Features.of_mask(0))
  @holders.remove(worker, features)
  features.each(feature => @ranking.recount(feature, -1))
  @members.remove(worker)
}

pub inline fn Roster.pack(edit self, take features: Features, slot: Size) -> Needs {
  claim @features == old @features

  @holders.pack(features, slot)
}

pub inline fn Roster.flip_free(edit self, worker: Size) { @ranking.flip_free(worker) }

pub inline fn Roster.flip_taken(edit self, worker: Size) { @ranking.flip_taken(worker) }

pub inline fn Roster.bring_up_to_date(edit self) {
  claim @features == old @features

  @ranking.bring_up_to_date(edit @holders)
}

pub inline fn Roster.least_rare_free(edit self, idle: Bits, needs: Needs) -> Size? {
  claim @features == old @features

  @ranking.least_rare_free(edit @holders, idle, needs)
}

// Returns the rarest taken worker whose part `worker` could do, if that's rarer than `worker`.
pub inline fn Roster.rarest_replaced_by(edit self, worker: Size, parts: [Part]) -> Size? {
  claim @features == old @features

  @ranking.rarest_taken(edit @holders, worker, (holders, other) => {
    holders.can_run(worker, parts[other].needs)
  })
}

pub inline fn Roster.can_meet(self, needs: Needs) -> Bool { @holders.is_any_able(needs, @members) }

// Says whether a job would fit if every worker were free.
pub inline fn Roster.can_run(self, job: Job) -> Bool {
  @can_meet(job.needs[0])
    and (not job.is_pair() or (@can_meet(job.needs[1]) and not @must_share_a_worker(job)))
}

pub fn Roster.must_share_a_worker(self, pair: Job) -> Bool {
  var count = 0
  for index, members in @members.words {
    able = @holders.word(pair.needs[0], index) & members
    count += able.count_ones()
    if count > 1 or able != (@holders.word(pair.needs[1], index) & members) { return false }
  }

  count == 1
}

// Returns the needed feature that has the fewest holders, and their number.
pub fn Roster.rarest_of(self, needs: Needs) -> (Size?, Int) {
  var rarest: Size? = none, fewest = Int.max_value()
  @holders.each_feature(needs, feature => {
    if @ranking.count_of(feature) < fewest {
      (rarest, fewest) = (feature, @ranking.count_of(feature))
    }
  })

  (rarest, fewest)
}

// Returns the needs that the closest worker doesn't meet, or none if there are no workers.
pub fn Roster.fewest_missing(self, needs: Needs) -> Features? {
  wanted = @holders.unpack(needs)
  var closest: Size? = none, most = -1, wanted_count = 0
  wanted.each(_ => { wanted_count += 1 })

  // This counts what 64 workers have at once. Each word has one binary digit of all their counts.
  var digits = List.filled(u64(wanted_count).bit_width(), u64(0))
  for index, members in @members.words {
    if members == 0 { continue }
    digits.fill(0)
    wanted.each(feature => {
      var carry = @holders.word_with(feature, index)
      for edit digit in digits { (digit, carry) = (digit ^ carry, digit & carry) }
    })

    var best = members, count = 0
    for digit in reverse digits {
      count = count * 2 + Int((best & digit) != 0)
      if (best & digit) != 0 { best &= digit }
    }

    if count > most {
      (closest, most) = (index * 64 + best.trailing_zeros(), count)
    }
  }

  wanted.without(@features[try closest])
}
