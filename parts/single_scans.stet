// Looks through the waiting single-worker jobs, from the oldest, for the first that fits.

part of backlog

// Returns the oldest single-worker job that a worker can run itself.
inline fn Backlog.oldest_single_for(edit self, roster: Roster, worker: Size) -> Pick? {
  proved require worker < roster.features.size
  claim if result is some(found) {
    @singles.job_at(found.index) is some(job) and roster.fits(worker, job.needs[0])
  }

  holders = roster.holders
  var pass = Pass.new(@singles.start_for(worker))
  while pass.position < @singles.end() {
    lanes = @singles.block(pass.position).lanes_for(holders, worker)
    if lanes != 0 {
      lane = lanes.trailing_zeros()
      proof if @singles.job_in_lane(pass.position, lane) is some(job) {
        rows_agree(roster, job.needs[0])
      }

      return pick(@singles, pass.position, lane)
    }

    if pass.step() {
      @prospects.begin_with_one(worker)
      pass.leap(edit @singles, holders, @prospects.open)
    }
  }

  none
}

// Returns the oldest single-worker job that has a path to a worker, and leaves that path planned.
fn Backlog.oldest_single_reaching(edit self, edit matching: Matching, worker: Size) -> Pick? {
  proved require matching.is_sound() and matching.board.is_free(worker)
  claim @has_only_looked(matching, old self, old matching)
  claim if result is some(found) {
    @is_planned(matching, found) and matching.has_planned_no_bump()
  }

  var pass = Pass.new(@singles.start)
  while pass.position < @singles.end() {
    var lanes =
      @singles.hopeful(matching.board.roster.holders, pass.position, matching.search.usable)
    while lanes != 0 {
      invariant @singles.has_jobs_in(pass.position, lanes)

      lane = take_lowest(edit lanes)
      if matching.plan_toward(@singles.block(pass.position).lanes.get(lane), worker) {
        return pick(@singles, pass.position, lane)
      }

      @singles.watch(matching.board.roster.holders, pass.position, lane)
    }

    if pass.step() {
      pass.leap(edit @singles, matching.board.roster.holders, matching.search.usable)
    }
  }

  none
}

// Returns the oldest single-worker job that fits, of those that are younger than `after`, and
// leaves its path planned.
fn Backlog.oldest_single(edit self, edit matching: Matching, after: Ticket) -> Pick? {
  require after >= 0
  proved require matching.is_sound()
  claim @has_only_looked(matching, old self, old matching)
  claim if result is some(found) { @is_planned(matching, found) }

  @prospects.begin(matching.board.idle)
  var pass = Pass.new(@singles.position_of(after + 1))
  while pass.position < @singles.end() {
    var lanes = @singles.hopeful(matching.board.roster.holders, pass.position, @prospects.open)
    while lanes != 0 {
      invariant @singles.has_jobs_in(pass.position, lanes)

      lane = take_lowest(edit lanes)
      job = @singles.block(pass.position).job(lane, 1)
      if job.ticket <= after { continue }
      if matching.board.free_count == 0 and job.ticket > matching.youngest { return none }
      @prospects.skip_dead_ends(matching.dead_ends, job.ticket)
      if matching.board.roster.holders.is_any_able(job.needs[0], @prospects.open) {
        if matching.plan(job.needs[0], job.ticket) { return pick(@singles, pass.position, lane) }
        @prospects.rule_out(matching.board.roster.holders, job.needs[0])
      }

      @singles.watch(matching.board.roster.holders, pass.position, lane)
    }

    if pass.step() {
      pass.leap(edit @singles, matching.board.roster.holders, @prospects.open)
    }
  }

  none
}
