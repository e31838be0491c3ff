// The workers that haven't withdrawn, whether or not they're idle, and their features.

import ../features { Features }
import ./bits { Bits, width_for }
import ./holders { Holders, Needs }
import ./jobs { Job }
import ./ranking { Ranking }

pub data Roster {
  members: Bits = Bits {},
  features: List<Features> = [],  // By worker.
  holders: Holders = Holders.new(),
  ranking: Ranking = Ranking.new(),
}

// The worker's slot is either a vacant one, or the next after the last.
pub fn Roster.add(edit self, worker: Size, take features: Features) {
  if worker == @features.size {
    if worker == @holders.width * 64 { @holders.widen(width_for(worker + 1)) }
    @members.widen(@holders.width)
    @ranking.add_slot(@holders.width)
    @features.push(Features.of_mask(0))
  }

  @holders.add(worker, features)
  features.each(feature => @ranking.recount(feature, 1))
  @features[worker] = features
  @members.add(worker)
}

pub fn Roster.remove(edit self, worker: Size) {
  features = replace(edit @features[worker], Features.of_mask(0))
  @holders.remove(worker, features)
  features.each(feature => @ranking.recount(feature, -1))
  @members.remove(worker)
}

pub inline fn Roster.can_meet(self, needs: Needs) -> Bool { @holders.is_any_able(needs, @members) }

// Says whether a job would fit if every worker were free.
pub inline fn Roster.can_run(self, job: Job) -> Bool {
  @can_meet(job.needs[0])
    and (not job.is_pair() or (@can_meet(job.needs[1]) and not @must_share_a_worker(job)))
}

pub fn Roster.must_share_a_worker(self, pair: Job) -> Bool {
  var count = 0
  for index, members in @members.words {
    able = @holders.word(pair.needs[0], index) & members
    count += able.count_ones()
    if count > 1 or able != (@holders.word(pair.needs[1], index) & members) { return false }
  }

  count == 1
}

// Returns the needed feature that has the fewest holders, and their number.
pub fn Roster.rarest_of(self, needs: Needs) -> (Size?, Int) {
  var rarest: Size? = none, fewest = Int.max_value()
  @holders.each_feature(needs, feature => {
    if @ranking.count_of(feature) < fewest {
      (rarest, fewest) = (feature, @ranking.count_of(feature))
    }
  })

  (rarest, fewest)
}

// Returns the needs that the closest worker doesn't meet, or none if there are no workers.
pub fn Roster.fewest_missing(self, needs: Needs) -> Features? {
  wanted = @holders.unpack(needs)
  var closest: Size? = none, most = -1, wanted_count = 0
  wanted.each(_ => { wanted_count += 1 })

  // This counts what 64 workers have at once. Each word has one binary digit of all their counts.
  var digits = List.filled(u64(wanted_count).bit_width(), u64(0))
  for index, members in @members.words {
    if members == 0 { continue }
    digits.fill(0)
    wanted.each(feature => {
      var carry = @holders.word_with(feature, index)
      for edit digit in digits { (digit, carry) = (digit ^ carry, digit & carry) }
    })

    var best = members, count = 0
    for digit in reverse digits {
      count = count * 2 + Int((best & digit) != 0)
      if (best & digit) != 0 { best &= digit }
    }

    if count > most {
      (closest, most) = (index * 64 + best.trailing_zeros(), count)
    }
  }

  wanted.without(@features[try closest])
}
