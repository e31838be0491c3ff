// What's always true of a Core between calls, and the lemmas that show it.

part of dispatcher

spec fn Core.is_sound(self) -> Bool {
  @history.is_sound(@last_worker_number, @last_ticket)
    and @are_workers_sound()
    and @are_unstarted_sound()
    and @are_started_sound()
}

// This is kept apart from `is_sound`, since it doesn't hold between all of a call's steps.
spec fn Core.keeps_limit(self) -> Bool { @matching.keeps_limit(@reservation_limit) }

spec fn History.is_sound(self, last_worker_number: Int, last_ticket: Int) -> Bool {
  last_ticket >= 0
    and (every worker: WorkerId {
      if @features.has(worker) { worker.number <= last_worker_number }
    })
    and (every ticket: Ticket {
      if @requests.has(ticket) { 0 < ticket <= last_ticket }
    })
    and every ticket: Ticket {
      if @crews.has(ticket) { @requests.has(ticket) }
    }
}

spec fn Core.are_workers_sound(self) -> Bool {
  @workers.size == @matching.board.parts.size
    and (every slot, record in @workers {
      @matching.board.idle.contains(slot) == (record.state is :idle)
        and not (record.state is :idle and record.has_withdrawn)
        and @has_true_features(slot)
        and @matching.board.roster.members.contains(slot) != record.has_withdrawn
    })
    and every at, slot in @vacant_workers {
      slot < @workers.size
        and @workers[slot].state is :gone
        and @workers[slot].has_withdrawn
        and every earlier in 0..at { @vacant_workers[earlier] != slot }
    }
}

spec fn Core.has_true_features(self, slot: Size) -> Bool {
  @workers.get(slot) is some(record)
    and (record.has_withdrawn
      or @history.features.get(WorkerId { slot, number: record.number })
        == @matching.board.roster.features.get(slot))
}

spec fn Core.can_relieve(self, slot: Size) -> Bool {
  slot < @workers.size
    and @workers[slot].state is :gone
    and not @vacant_workers.has(slot)
    and @has_true_features(slot)
}

spec fn Core.spilled(self) -> [Features] { @matching.board.roster.holders.spilled }

// Each unstarted job has its slots, and the needs that were asked for. No other slot that's in use
// points into the backlog, where an old id could find what its job left behind.
spec fn Core.are_unstarted_sound(self) -> Bool {
  places = @matching.places
  @backlog.is_sound(@matching)
    and @matching.bumped.is_empty()
    and (every slot: Size {
      if @matching.ledger.parts.get(slot) is some(part) {
        places.is_claimed(slot)
          and not @history.crews.has(part.ticket)
          and @history.requests.get(part.ticket) is some(request)
          and request.is_kept_in(part, @spilled())
      }
    })
    and every slot: Size {
      if places.is_claimed(slot) and places.spot(slot) is some(spot) {
        spot.area is :on_worker or @matching.ledger.allows(slot, spot)
      }
    }
}

spec fn Request.has_part(self, part: Part) -> Bool {
  @slot == min(part.slot, part.mate) and part.is_paired() == (@second is not none)
}

spec fn Request.is_kept_in(self, part: Part, spilled: [Features]) -> Bool {
  @has_part(part)
    and part.needs.stands_for(
      spilled,
      part.slot,
      if part.role() is :first { @first } else { @second else @first },
    )
}

spec fn Core.is_busy(self, slot: Int) -> Bool {
  0 <= slot < min(@workers.size, @matching.board.parts.size)
    and @workers[slot].state is :called | :running
}

// Two busy workers either have the two parts of one job, or share no slot.
spec fn Core.are_started_sound(self) -> Bool {
  (every slot: Size {
    if @is_busy(slot) { @is_task_sound(slot) }
  })
    and every slot, part in @matching.board.parts {
      every other, its in @matching.board.parts {
        if @is_busy(slot) and @is_busy(other) and slot != other {
          if part.ticket == its.ticket {
            part.is_paired() and part.is_mate_of(its)
          } else {
            not part.uses(its.slot) and not part.uses(its.mate)
          }
        }
      }
    }
}

spec fn Core.is_task_sound(self, slot: Size) -> Bool {
  record = @workers.get(slot) else return false
  part = @matching.board.parts.get(slot) else return false
  places = @matching.places
  places.is_claimed(part.slot)
    and not @matching.ledger.parts.has(part.slot)
    and places.is_claimed(part.mate)
    and not @matching.ledger.parts.has(part.mate)
    and @history.requests.get(part.ticket) is some(request)
    and request.has_part(part)
    and @history.crews.get(part.ticket)
      == crew_with(part, WorkerId { slot, number: record.number }, record.partner)
    and (not part.is_paired() or record.partner.slot != slot)
    and places.spot(request.slot) is some(spot)
    and spot.area is :on_worker
    and @is_busy(spot.index)
    and @matching.board.parts[spot.index].ticket == part.ticket
}

// Says that a slot has been claimed, but that no job has it yet.
spec fn Core.is_blank_slot(self, slot: Size) -> Bool {
  @matching.places.is_claimed(slot)
    and @matching.places.spot(slot) is none
    and not @matching.ledger.parts.has(slot)
    and every worker, part in @matching.board.parts { not (@is_busy(worker) and part.uses(slot)) }
}

spec fn Core.has_unstarted_at(self, area: Area, index: Size, ticket: Ticket) -> Bool {
  if area is :entitled { return @matching.entitled.get(index)?.ticket == ticket }
  if area is not :on_worker {
    return @backlog.job_at(area, index) is some(job) and job.ticket == ticket
  }

  @matching.board.is_taken(index) and @matching.board.parts[index].ticket == ticket
}

spec fn Core.is_as_busy(self, before: Core, slot: Int) -> Bool {
  if not before.is_busy(slot) { return not @is_busy(slot) }
  @is_busy(slot)
    and @matching.board.parts[slot] == before.matching.board.parts[slot]
    and @workers[slot].number == before.workers[slot].number
    and @workers[slot].state == before.workers[slot].state
    and @workers[slot].partner == before.workers[slot].partner
}

// Says that no worker has become busy, or left its task, or got further with it.
spec fn Core.keeps_busy_workers(self, before: Core) -> Bool {
  every slot: Int { @is_as_busy(before, slot) }
}

// Says the same of all but the worker in one slot.
spec fn Core.keeps_busy_workers_but(self, before: Core, but: Int) -> Bool {
  every slot: Int { slot == but or @is_as_busy(before, slot) }
}

spec fn Core.keeps_jobs(self, before: Core) -> Bool {
  @reservation_limit == before.reservation_limit
    and identical(@history, before.history)
    and identical(@matching.ledger, before.matching.ledger)
}

// Says that a slot has a failed worker, or its partner that hasn't begun.
spec fn Core.is_let_off(self, slot: Size, failed: WorkerId) -> Bool {
  @is_busy(slot)
    and @job_on(failed) == id_of_job(@matching.board.parts[slot])
    and (slot == failed.slot or @workers[slot].state is :called)
}

// Says that one job has been started, if it hadn't been, and that no worker has been taken off one.
spec fn Core.has_started(self, before: Core, job: JobId) -> Bool {
  (every other: JobId {
    @is_unstarted(other) == (before.is_unstarted(other) and other != job)
  })
    and every worker: WorkerId {
      (@job_on(worker) == before.job_on(worker)
          or (before.job_on(worker) is none
            and @job_on(worker) == job
            and before.is_unstarted(job)))
        and (@has_begun(worker) or not before.has_begun(worker))
        and (before.job_for(worker) != job or @job_on(worker) == job)
    }
}

proof fn started_stay_sound(before: Core, now: Core) {
  require before.are_started_sound()
    and now.keeps_busy_workers(before)
    and now.history.has_jobs_of(before.history)
  require every worker, part in before.matching.board.parts {
    if before.is_busy(worker) {
      is_left_alone(before, now, part.slot) and is_left_alone(before, now, part.mate)
    }
  }

  claim now.are_started_sound()
}

spec fn is_left_alone(before: Core, now: Core, slot: Size) -> Bool {
  now.matching.places.is_claimed(slot)
    and not now.matching.ledger.parts.has(slot)
    and now.matching.places.spot(slot) == before.matching.places.spot(slot)
}

proof fn after_reshuffle(before: Core, now: Core) {
  require before.is_sound()
    and now.backlog.is_sound(now.matching)
    and now.matching.bumped.is_empty()
  require identical(now, Core { ..before, matching: now.matching, backlog: now.backlog })
  require now.matching.leaves_started_alone(before.matching)
    and identical(now.matching.ledger, before.matching.ledger)
  require every slot: Size {
    now.matching.places.is_claimed(slot) == before.matching.places.is_claimed(slot)
  }

  claim now.is_sound() and now.keeps_busy_workers(before)

  prove now.are_unstarted_sound()
  prove now.are_workers_sound()
}

proof fn assigned_is_fit(core: Core, slot: Size, other: Size) {
  require core.is_sound() and core.matching.are_mates(slot, other)

  spec part = core.matching.board.parts[slot]
  claim core.history.is_fit(part.ticket, crew_with(part, core.id_of(slot), core.id_of(other)))
  claim core.is_unstarted(id_of_job(part)) and core.history.has_job(id_of_job(part))

  prove core.matching.board.fits(slot, part.needs) and core.matching.ledger.has_part(part)
  prove core.matching.board.fits(other, core.matching.board.parts[other].needs)
    and core.matching.ledger.has_part(core.matching.board.parts[other])
  prove core.has_true_features(slot) and core.has_true_features(other)
}

proof fn lack_is_true(core: Core, packed: Needs, needs: Features, lack: Lack) {
  require core.are_workers_sound() and shortage.is_true(core.matching.board, packed, lack)
  require every feature: Size { packed.has(core.spilled(), feature) == needs.has(feature) }
  claim core.is_lacking(needs, lack)

  roster = core.matching.board.roster
  prove every worker: WorkerId {
    if core.is_in_service(worker) {
      roster.members.contains(worker.slot)
        and core.history.features.get(worker) == roster.features.get(worker.slot)
        and core.history.can_do(worker, needs) == roster.fits(worker.slot, packed)
    }
  }

  prove every slot, record in core.workers {
    if roster.members.contains(slot) {
      core.is_in_service(WorkerId { slot, number: record.number })
    }
  }
}

proof fn reserved_is_entitled(core: Core, worker: WorkerId) {
  require core.is_sound() and core.reserver_of(worker) is not none

  spec part = core.matching.board.parts[worker.slot]
  claim any pair in core.matching.entitled { pair.ticket == part.ticket }
  claim core.matching.ledger.has_part(part)
    and core.matching.places.is_at(part.slot, :on_worker, worker.slot)
    and not core.matching.is_seated(part.mate)
}

proof fn entitled_is_possible(core: Core, pair: Job) {
  require core.is_sound() and core.matching.ledger.has(pair) and pair.is_pair()
  require core.matching.board.roster.is_possible(pair)
  claim core.is_possible(pair.ticket)

  roster = core.matching.board.roster
  prove every a: Size {
    every b: Size {
      if a != b
          and roster.members.contains(a)
          and roster.members.contains(b)
          and roster.fits(a, pair.needs[0])
          and roster.fits(b, pair.needs[1]) {
        core.is_possible(pair.ticket)
      }
    }
  } by {
    prove core.is_in_service(core.id_of(a)) and core.is_in_service(core.id_of(b))
    prove core.history.is_fit(pair.ticket, Crew { first: core.id_of(a), second: core.id_of(b) })
  }
}

// Each reserved worker belongs to a different entitled pair.
proof fn count_reserved(core: Core, workers: [WorkerId]) {
  require core.is_sound() and workers.all_distinct(worker => worker)
  require every worker in workers { core.reserver_of(worker) is not none }
  claim workers.size <= core.matching.entitled.size

  entitled = core.matching.entitled.map(pair => pair.ticket)
  tickets = workers.map(worker => core.matching.board.parts.get(worker.slot)?.ticket else 0)
  prove every at, ticket in tickets { entitled.has(ticket) } by {
    reserved_is_entitled(core, workers[at])
  }

  // Two reserved workers can't have the same ticket, or their pair would be assigned.
  prove every j in 0..tickets.size {
    every i in 0..j { tickets[i] != tickets[j] }
  } by {
    reserved_is_entitled(core, workers[i])
    reserved_is_entitled(core, workers[j])
  }

  pigeonhole(tickets, ticket => ticket, entitled)
}
