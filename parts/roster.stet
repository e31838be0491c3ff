// The workers that haven't withdrawn, whether or not they're idle, and their features.

part proofs/roster

import ../features { Features }
import ./bits { Bits, width_for }
import ./holders { Holders, Needs }
import ./jobs { Job, Part, Places, Role }
import ./ranking { Ranking }

pub type Roster {
  pub readonly members: Bits = Bits {},
  pub readonly features: List<Features> = [],  // By worker.
  pub readonly holders: Holders = Holders.new(),
  pub readonly ranking: Ranking = Ranking.new(),
}
  claim @features.size <= 64 * @holders.width and @members.words.size == @holders.width
  claim has_rows_by_slot(@holders, @features)
  claim has_rows_by_rank(@holders, @ranking)
  claim has_counts(@ranking.counts, @features)
  claim @ranking.slot_count() == @features.size
  claim every worker: Int {
    if @members.contains(worker) { worker < @features.size }
  }

pub fn Roster.new() -> Roster {
  claim result.features.is_empty()

  Roster {}
}

// The worker's slot is either a vacant one, or the next after the last.
pub fn Roster.add(edit self, worker: Size, take features: Features) {
  require worker == @features.size or @features[worker] == Features.of_mask(0)
  claim @features
    == if worker == old @features.size {
      old @features + [features]
    } else {
      (old @features).with_item_at(worker, features)
    }

  claim every other: Int {
    @members.contains(other) == ((old @members).contains(other) or other == worker)
  }

  claim every other: Int {
    every needs: Needs {
      other == worker or @fits(other, needs) == (old self).fits(other, needs)
    }
  }

  claim @holders.width >= old @holders.width
  claim every other: Int {
    @ranking.is_free(other) == (old @ranking).is_free(other)
      and @ranking.is_taken(other) == (old @ranking).is_taken(other)
  }

  if worker == @features.size { @add_slot() }
  spec before = @features
  @holders.add(worker, features)
  @ranking.recount_all(features, 1)
  @features[worker] = features
  @members.add(worker)
  prove every feature: Size {
    holder_count(@features, feature)
      == holder_count(before, feature) + Int(@features[worker].has(feature))
  }
}

fn Roster.add_slot(edit self) {
  claim @features == old @features + [Features.of_mask(0)] and @holders.width >= old @holders.width
  claim every other: Int { @members.contains(other) == (old @members).contains(other) }
  claim every other: Int {
    @ranking.is_free(other) == (old @ranking).is_free(other)
      and @ranking.is_taken(other) == (old @ranking).is_taken(other)
  }

  if @features.size == @holders.width * 64 { @holders.widen(width_for(@features.size + 1)) }
  @members.widen(@holders.width)
  @ranking.add_slot(@holders.width)
  @features.push(Features.of_mask(0))
  prove every feature: Size {
    holder_count(@features, feature) == holder_count(old @features, feature)
  }
}

pub fn Roster.remove(edit self, worker: Size) {
  claim @features == (old @features).with_item_at(worker, Features.of_mask(0))
  claim every other: Int {
    @members.contains(other) == ((old @members).contains(other) and other != worker)
  }

  claim every other: Int {
    every needs: Needs {
      other == worker or @fits(other, needs) == (old self).fits(other, needs)
    }
  }

  claim every needs: Needs {
    if @fits(worker, needs) { (old self).fits(worker, needs) }
  }

  claim every other: Int {
    @ranking.is_free(other) == (old @ranking).is_free(other)
      and @ranking.is_taken(other) == (old @ranking).is_taken(other)
  }

  features = replace(edit @features[worker], Features.of_mask(0))
  @holders.remove(worker, features)
  @ranking.recount_all(features, -1)
  @members.remove(worker)
  prove every feature: Size {
    holder_count(@features, feature)
      == holder_count(old @features, feature) - Int(features.has(feature))
  }

  prove has_rows_by_slot(@holders, @features)
  prove every other in 0..@features.size {
    every feature: Size {
      if @features[other].has(feature) { holder_count(@features, feature) > 0 }
    }
  }

  prove every column: Int {
    every feature: Size {
      if @holders.has(column, feature) { @ranking.count_of(feature) > 0 }
    }
  }
}

pub inline fn Roster.pack(edit self, take features: Features, slot: Size) -> Needs {
  // Whichever way the needs are kept, a worker fits them just if `has_all` says so.
  claim every worker, has in @features { @fits(worker, result) == has.has_all(features) }
  claim every feature: Size {
    result.has(@holders.spilled, feature) == features.has(feature)
  }

  claim result.is_for(slot)
    and result.is_kept_in(@holders.spilled)
    and @holders.spilled.size >= old @holders.spilled.size
  claim every other, kept in old @holders.spilled {
    other == slot or @holders.spilled[other] == kept
  }

  @holders.pack(features, slot)
}

pub inline fn Roster.flip_free(edit self, worker: Size) { @ranking.flip_free(worker) }

pub inline fn Roster.flip_taken(edit self, worker: Size) { @ranking.flip_taken(worker) }

pub inline fn Roster.bring_up_to_date(edit self) {
  claim @has_same_staff(old self) and @ranking.has_same_workers(old @ranking)

  @ranking.bring_up_to_date(edit @holders)
}

pub inline fn Roster.least_rare_free(edit self, idle: Bits, needs: Needs) -> Size? {
  claim @has_same_staff(old self) and @ranking.has_same_workers(old @ranking)
  claim if @ranking.divides(idle) {
    if result is some(worker) {
      @ranking.is_free(worker) and @fits(worker, needs)
    } else {
      @has_none_free_for(needs)
    }
  }

  choice = @ranking.least_rare_free(edit @holders, idle, needs)
  proof rows_agree(self, needs)
  choice
}

// Call `bring_up_to_date` first.
pub inline fn Roster.has_free_for(self, needs: Needs) -> Bool {
  claim result or @has_none_free_for(needs)

  proof rows_agree(self, needs)
  @ranking.has_free_for(@holders, needs)
}

pub inline fn Roster.is_rarer(self, worker: Size, than: Size) -> Bool {
  @ranking.is_rarer(@features, worker, than)
}

// Returns the rarest taken worker that `worker` could replace, if that's rarer than `worker`. So
// `worker` fits the rare one's part, or else the part of a stand-in that could take over from it.
pub inline fn Roster.rarest_replaced_by(
  edit self,
  worker: Size,
  parts: [Part],
  places: Places,
) -> Size? {
  proved require worker < @features.size and parts.size == @features.size
  claim @has_same_staff(old self) and @ranking.has_same_workers(old @ranking)
  claim if result is some(rare) {
    @ranking.is_taken(rare) and @can_replace(worker, parts[rare], parts, places)
  }

  rarest = @ranking.rarest_taken(edit @holders, worker, (holders, other) => {
    holders.can_run(worker, parts[other].needs)
      or (stand_in_for(holders, parts[other], places) is some(partner)
        and holders.can_run(worker, parts[partner].needs))
  })

  proof if rarest is some(rare) and rare < parts.size {
    rows_agree(self, parts[rare].needs)
    if places.spot(parts[rare].mate) is some(spot) and parts.get(spot.index) is some(mate) {
      rows_agree(self, mate.needs)
    }
  }

  rarest
}

// Returns the other worker of an assigned pair, if it could do this part instead of its own.
pub inline fn stand_in_for(holders: Holders, part: Part, places: Places) -> Size? {
  claim if result is some(partner) {
    part.is_paired()
      and places.is_at(part.mate, :on_worker, partner)
      and (partner >= 64 * holders.width or holders.meets(partner, part.needs))
  }

  if not part.is_paired() { return none }
  (:on_worker, partner) = places.get(part.mate) else return none
  if holders.can_run(partner, part.needs) { partner } else { none }
}

pub inline fn Roster.can_meet(self, needs: Needs) -> Bool {
  claim result == any worker: Size { @members.contains(worker) and @fits(worker, needs) }

  proof rows_agree(self, needs)
  @holders.is_any_able(needs, @members)
}

// Says whether a job would fit if every worker were free.
pub inline fn Roster.can_run(self, job: Job) -> Bool {
  claim if result and job.is_pair() { @is_possible(job) }

  @can_meet(job.needs[0])
    and (not job.is_pair() or (@can_meet(job.needs[1]) and not @must_share_a_worker(job)))
}

pub fn Roster.must_share_a_worker(self, pair: Job) -> Bool {
  claim every worker: Size {
    if @is_able(worker, pair.needs[0]) and @is_only_choice(worker, pair) { result }
  }

  var count = 0
  for index, members in @members.words {
    invariant every worker: Size {
      if @is_only_choice(worker, pair) { count == Int(worker / 64 < index) }
    }

    able = @holders.word(pair.needs[0], index) & members
    also_able = @holders.word(pair.needs[1], index) & members
    prove every worker: Size {
      if @is_only_choice(worker, pair) {
        able == also_able and able.count_ones() == Int(worker / 64 == index)
      }
    } by {
      only_choice_in_word(self, pair, worker, index, 0, able)
      only_choice_in_word(self, pair, worker, index, 1, also_able)
    }

    count += able.count_ones()
    if count > 1 or able != also_able { return false }
  }

  count == 1
}

// Returns the needed feature that has the fewest holders, and their number.
pub fn Roster.rarest_of(self, needs: Needs) -> (Size?, Int) {
  var rarest: Size? = none, fewest = Int.max_value()
  @holders.each_feature(needs, feature => {
    if @ranking.count_of(feature) < fewest {
      (rarest, fewest) = (feature, @ranking.count_of(feature))
    }
  })

  (rarest, fewest)
}

// Returns the role of a pair that's likely to suit fewer workers.
pub inline fn Roster.choosy_role(self, pair: Job) -> Role {
  if @rarest_of(pair.needs[1]).1 < @rarest_of(pair.needs[0]).1 { :second } else { :first }
}

// Returns the needs that the closest worker doesn't meet, or none if there are no workers.
pub fn Roster.fewest_missing(self, needs: Needs) -> Features? {
  claim if result is some(missing) {
    any worker, has in @features {
      @members.contains(worker) and every feature: Size {
        missing.has(feature) == (needs.has(@holders.spilled, feature) and not has.has(feature))
      }
    }
  } else {
    @members.is_empty()
  }

  wanted = @holders.unpack(needs)
  var closest: Size? = none, most = -1, wanted_count = 0
  wanted.each(_ => { wanted_count += 1 })

  // This counts what 64 workers have at once. Each word has one binary digit of all their counts.
  var digits = List.filled(u64(wanted_count).bit_width(), u64(0))
  for index, members in @members.words {
    invariant if closest is some(worker) {
      @members.contains(worker)
    } else {
      most == -1 and every worker in 0..64 * index { not @members.contains(worker) }
    }

    if members == 0 { continue }
    digits.fill(0)
    wanted.each(feature => {
      var carry = @holders.word_with(feature, index)
      for edit digit in digits { (digit, carry) = (digit ^ carry, digit & carry) }
    })

    var best = members, count = 0
    for digit in reverse digits {
      invariant count >= 0 and best != 0 and (best & members) == best

      count = count * 2 + Int((best & digit) != 0)
      if (best & digit) != 0 { best &= digit }
    }

    prove has_bit(members, best.trailing_zeros())
    if count > most {
      (closest, most) = (index * 64 + best.trailing_zeros(), count)
    }
  }

  wanted.without(@features[try closest])
}
