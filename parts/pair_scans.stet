// Looks through the waiting pairs, from the oldest, and gives workers to the first that fits.

part of backlog

// A pass over the pairs whose tickets are in `start..end`. `lanes` has those of the present block
// that are still to come.
type PairPass { start: Ticket, end: Ticket, blocks: Pass, lanes: u64 = 0, has_begun: Bool = false }

inline fn Backlog.pass_over_pairs(self, start: Ticket, end: Ticket) -> PairPass {
  PairPass { start, end, blocks: Pass.new(@pairs.position_of(start)) }
}

// Moves on to the next pair that's worth a look, and returns its first lane. `hopeful` picks those
// out of each block. The work is added to the strain.
inline fn Backlog.next_pair(
  edit self,
  edit pass: PairPass,
  holders: Holders,
  hopeful: fn(edit Prospects, edit Queue<2>, Size) -> u64,
) -> Size? {
  proved require @pairs.has_jobs_in(pass.blocks.position, pass.lanes)
  claim @has_same_jobs(old self) and @pairs.has_jobs_in(pass.blocks.position, pass.lanes)
  claim if result is some(lane) { @pairs.job_in_lane(pass.blocks.position, lane) is not none }

  loop {
    invariant @has_same_jobs(old self) and @pairs.has_jobs_in(pass.blocks.position, pass.lanes)

    if pass.lanes != 0 {
      lane = take_lowest(edit pass.lanes)
      ticket = @pairs.block(pass.blocks.position).tickets[lane]
      if ticket >= pass.end { return none }
      if ticket >= pass.start { return lane }
      continue
    }

    if pass.has_begun and pass.blocks.step() {
      @prospects.note_long_pass()
      pass.blocks.leap(edit @pairs, holders, @prospects.open)
      @strain += strain_of_a_leap + @pairs.scanned
    }

    if not @pairs.begins_before(pass.blocks.position, pass.end) { return none }
    pass.has_begun = true
    @strain += 1
    pass.lanes = hopeful(edit @prospects, edit @pairs, pass.blocks.position)
  }
}

// Assigns the oldest pair that fits, of those between `after` and `rival`, and returns its ticket.
fn Backlog.place_oldest_pair(
  edit self,
  edit matching: Matching,
  after: Ticket,
  rival: Pick?,
) -> Ticket? {
  proved require @is_sound(matching)
  claim @is_sound(matching) and matching.leaves_started_alone(old matching)
  claim if result is none {
    identical(@singles, old @singles)
      and matching.board.is_same_as(old matching.board)
      and matching.paths.planned == old matching.paths.planned
      and matching.bumped == old matching.bumped
  }

  claim matching.entitled == old matching.entitled

  @ease_strain(edit matching)
  spec before = self
  spec was = matching
  placed = @seat_oldest_pair(edit matching, after, rival) else {
    proof same_jobs(before, was, self, matching)
    return none
  }

  @remove_placed(edit matching, placed.index, proof_only(before), proof_only(was))
  placed.ticket
}

inline fn Backlog.remove_placed(
  edit self,
  edit matching: Matching,
  index: Size,
  before: ProofOnly<Backlog>,
  was: ProofOnly<Matching>,
) {
  proved require before.is_sound(was)
    and @has_placed(matching, index, before, was)
    and identical(matching.ledger, was.ledger)
  claim @is_sound(matching) and matching.leaves_started_alone(was)

  pair = @pairs.job(index)
  proof same_jobs(before, was, self, was)
  proof waiting_is_not_held(self, was)
  proof holds_whole_jobs(matching)
  prove @has(pair) and matching.has_same_spots(was)
  prove every job: Job {
    if @has(job) and job != pair {
      not matching.holds(job.slots[0])
        and matching.places.spot(job.slots[0]) == was.places.spot(job.slots[0])
    }
  }

  proof others_stay_filed(self, was.places, matching.places, index)
  @remove_pair(edit matching.places, matching.board.roster, index)
  @call_next_in_line(edit matching.places, matching.board.roster, pair)
  proof stays_sound(old matching, matching)

  prove every slot: Size {
    if @has_slot(slot) { matching.ledger.allows(slot, none) }
  }

  proof spots_stay_the_same(was, old matching, matching)
}

// Gives workers to the oldest pair that fits, and leaves it in the queue.
inline fn Backlog.seat_oldest_pair(
  edit self,
  edit matching: Matching,
  after: Ticket,
  rival: Pick?,
) -> Pick? {
  proved require @is_sound(matching)
  claim matching.paths.planned == old matching.paths.planned and identical(@singles, old @singles)
  claim if result is some(placed) {
    @has_placed(matching, placed.index, old self, old matching)
  } else {
    @has_only_looked(matching, old self, old matching)
  }

  var before = rival?.ticket else Int.max_value()
  if matching.board.free_count < 2 { before = min(before, matching.youngest) }
  var pass = @pass_over_pairs(after + 1, before)
  if not @pairs.begins_before(pass.blocks.position, before) { return none }
  @prospects.begin_seating_pairs(matching.board)
  @strain = max(0, @strain - strain_of_a_usual_pass)
  loop {
    invariant @has_only_looked(matching, old self, old matching)
      and matching.paths.planned == old matching.paths.planned
      and identical(@singles, old @singles)
    invariant @pairs.has_jobs_in(pass.blocks.position, pass.lanes)

    lane = try @next_pair(
      edit pass,
      matching.board.roster.holders,
      (edit prospects, edit pairs, position) => {
        prospects.skip_dead_ends(matching.dead_ends, pairs.block(position).tickets[0])
        prospects.hopeful_pairs(edit pairs, matching.board.roster.holders, position)
      },
    )

    proof same_jobs(old self, old matching, self, matching)
    position = pass.blocks.position
    match @try_pair(edit matching, position, lane) {
      :placed => return pick(@pairs, position, lane)
      :passed_over => {}
      :hopeless => return none
    }
  }
}

type Verdict =
  | placed
  | passed_over  // It doesn't fit, but a younger pair might.
  | hopeless     // Neither it nor any younger pair fits.

fn Backlog.try_pair(edit self, edit matching: Matching, position: Size, lane: Size) -> Verdict {
  proved require @is_sound(matching) and @pairs.job_in_lane(position, lane) is not none
  claim @has_same_jobs(old self)
    and matching.is_sound()
    and matching.paths.planned == old matching.paths.planned
    and matching.entitled == old matching.entitled
  claim identical(@singles, old @singles)
  claim every each in 0..64 {
    @pairs.job_in_lane(position, each) == (old @pairs).job_in_lane(position, each)
  }

  claim if result is :placed {
    @pairs.job_in_lane(position, lane) is some(pair)
      and matching.has_gained(old matching, pair.slots[0], pair.slots[1])
  } else {
    matching.is_same_as(old matching)
  }

  @strain += strain_of_a_try
  is_usual = @prospects.count_try()
  job = @pairs.block(position).job(lane, 2)
  proof waiting_is_not_held(old self, matching)
  prove @pairs.has(job) and job.is_pair() and matching.lacks(job)
  choosy = @pairs.block(position).choosy_role(lane)
  @prospects.skip_dead_ends(matching.dead_ends, job.ticket)
  for role in [choosy, choosy.other()] {
    if not matching.board.roster.holders.is_any_able(job.needs_of(role), @prospects.open) {
      @pairs.watch(
        matching.board.roster.holders,
        position,
        lane_of(role, lane),
        drops_mate: is_usual,
      )
      return :passed_over
    }
  }

  match matching.place_pair(job) {
    :placed => return :placed
    :blocked(role) => {
      @prospects.rule_out(matching.board.roster.holders, job.needs_of(role))
      @pairs.watch(
        matching.board.roster.holders,
        position,
        lane_of(role, lane),
        drops_mate: is_usual,
      )
    }
    :crowded => {
      // Dead ends only last while little changes, and then the same pairs fail in every pass.
      if not is_usual or not matching.dead_ends.is_empty() {
        for role in Role.all {
          @pairs.watch(matching.board.roster.holders, position, lane_of(role, lane))
        }

        @prospects.note_crowd(matching, job.ticket)
      }

      if not @prospects.list_vital(matching) { return :hopeless }
    }
    :full => return :hopeless
  }

  :passed_over
}
