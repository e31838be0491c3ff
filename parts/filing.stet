// Puts each waiting job where it belongs, takes it out again, and keeps Places up to date.

part of backlog

pub inline fn Backlog.add(edit self, edit matching: Matching, job: Job) {
  proved require @is_sound_but(matching, job.slots[0]) and matching.lacks(job)
  claim @is_sound(matching) and matching.has_same_spots(old matching) and @has(job)

  proof others_are_not_held(self, matching, job.slots[0])
  @file(edit matching.places, matching.board.roster, job)
  proof stays_sound(old matching, matching)
}

inline fn Backlog.file(edit self, edit places: Places, roster: Roster, job: Job) {
  proved require @is_filed(places)
    and not @has_slot(job.slots[0])
    and (job.has_span(1) or job.has_span(2))
  claim @has_filed(places, old self, old places)
  claim every other: Job { @has(other) == ((old self).has(other) or other == job) }

  if not roster.can_run(job) {
    @stranded.add(edit places, roster, job)
  } else if job.is_pair() {
    @possible_from = min(@possible_from, job.ticket)
    @pairs.add(edit places, roster.holders, job, roster.choosy_role(job))
    prove every slot: Size {
      places.spot(slot) == (old places).spot(slot)
        or slot == job.slots[0]
        or (old places).is_in(slot, :among_pairs)
    }
  } else {
    @singles.add(edit places, roster.holders, job, choosy: :first)
    prove every slot: Size {
      places.spot(slot) == (old places).spot(slot)
        or slot == job.slots[0]
        or (old places).is_in(slot, :among_singles)
    }
  }

  prove @stranded.is_filed(places) and @lines.is_filed(places)
}

pub inline fn Backlog.job(self, area: Area, index: Size) -> Job {
  claim if @job_at(area, index) is some(job) { result == job }

  match area {
    :among_singles => @singles.job(index)
    :among_pairs => @pairs.job(index)
    :in_line => @lines.job(index)
    :stranded => @stranded.job(index)
    :on_worker | :entitled => panic("the job is in the backlog")
  }
}

pub inline fn Backlog.remove(edit self, edit matching: Matching, area: Area, index: Size) -> Job {
  proved require @is_sound(matching) and @job_at(area, index) is not none
  claim result == (old self).job_at(area, index) and matching.lacks(result)
  claim @is_sound_but(matching, result.slots[0]) and matching.has_same_spots(old matching)

  proof waiting_is_not_held(self, matching)
  job = @job(area, index)
  if area is :among_singles {
    @remove_single(edit matching.places, matching.board.roster, index)
  } else {
    @remove_other(edit matching.places, matching.board.roster, area, index)
  }

  proof stays_sound(old matching, matching)
  job
}

inline fn Backlog.remove_single(edit self, edit places: Places, roster: Roster, index: Size) {
  proved require @is_filed(places) and @singles.job_at(index) is not none
  claim @has_removed((old @singles).job_at(index), places, old self, old places)

  dequeue(edit @singles, edit @stranded, edit places, roster, index)
}

// The pair may already have been given workers.
fn Backlog.remove_pair(edit self, edit places: Places, roster: Roster, index: Size) {
  proved require @pairs.is_filed_but(places, index) and @are_others_filed(places)
  proved require @pairs.job_at(index) is some(job)
    and (places.is_in(job.slots[0], :among_pairs) or places.is_in(job.slots[0], :on_worker))
  claim @has_removed((old @pairs).job_at(index), places, old self, old places)
  claim every slot: Size {
    places.spot(slot) == (old places).spot(slot) or @has_slot(slot)
  }

  claim (old @pairs).job_at(index) is some(job) and not @has_slot(job.slots[0])

  dequeue(edit @pairs, edit @stranded, edit places, roster, index)

  // Only pairs have moved, so the other areas are as they were.
  prove every slot: Size {
    places.spot(slot) == (old places).spot(slot) or (old places).is_in(slot, :among_pairs)
  }
}

fn Backlog.remove_other(edit self, edit places: Places, roster: Roster, area: Area, index: Size) {
  proved require @is_filed(places) and @job_at(area, index) is not none
  claim @has_removed((old self).job_at(area, index), places, old self, old places)

  job = @job(area, index)
  match area {
    :among_pairs => @remove_pair(edit places, roster, index)
    :stranded => _ = @stranded.remove(edit places, index)
    :in_line => _ = @lines.remove(kind_of(roster.holders, job), index)
    :among_singles | :on_worker | :entitled => panic("the job is waiting elsewhere")
  }

  prove @has_removed(job, places, old self, old places)
  if area is not :in_line { @call_next_in_line(edit places, roster, job) }
}

// Call this when a job that may have had others in line behind it has left.
inline fn Backlog.call_next_in_line(edit self, edit places: Places, roster: Roster, left: Job) {
  proved require @is_filed(places)
  claim @has_removed(none, places, old self, old places)

  if @lines.is_empty() or not left.is_pair() { return }
  next = @lines.pop_next(kind_of(roster.holders, left), left.ticket) else return
  prove (old @lines).has(next) and @has_removed(next, places, old self, places)
  @file(edit places, roster, next)
}

inline fn dequeue<span>(
  edit from: Queue<span>,
  edit aside: Stranded,
  edit places: Places,
  roster: Roster,
  index: Size,
) {
  proved require from.is_filed_but(places, index)
    and from.dropped.is_empty()
    and aside.is_filed(places)
  claim from.is_filed(places) and from.dropped.is_empty() and aside.is_filed(places)
  claim every job: Job {
    (from.has(job) or aside.has(job))
      == (((old from).has(job) and job != (old from).job_at(index)) or (old aside).has(job))
  }

  claim every slot: Size {
    places.spot(slot) == (old places).spot(slot) or stays(old from, index, slot)
  }

  from.remove(edit places, roster.holders, index, job => roster.can_run(job))
  while from.dropped.pop() is some(job) {
    invariant from.is_filed(places) and aside.is_filed(places) and jobs.are_apart(from.dropped)
    invariant every each in from.dropped {
      not from.has_slot(each.slots[0])
        and not aside.has_slot(each.slots[0])
        and stays(old from, index, each.slots[0])
    }

    invariant every each: Job {
      (from.has(each) or aside.has(each) or from.dropped.has(each))
        == (((old from).has(each) and each != (old from).job_at(index)) or (old aside).has(each))
    }

    aside.add(edit places, roster, job)
  }
}

// Files again the stranded jobs that a new worker makes a difference to.
fn Backlog.rescue(edit self, edit places: Places, roster: Roster, worker: Size) {
  proved require @is_filed(places)
  claim @has_removed(none, places, old self, old places)

  rescued = @stranded.rescue(edit places, roster, worker)
  for at, job in rescued {
    invariant @has_filed(places, old self, old places)
    invariant every each: Job {
      (old self).has(each) == (@has(each) or rescued[at..].has(each))
    }

    invariant every later in at..rescued.size { not @has_slot(rescued[later].slots[0]) }

    @file(edit places, roster, job)
  }
}
