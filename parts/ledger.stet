// What the proofs remember of the jobs that haven't started. None of this exists at run time.

import ./jobs { Job, Part, Spot }

pub spec data Ledger { parts: SpecMap<Size, Part> = SpecMap<Size, Part>() }  // By slot.

pub spec fn Ledger.has_part(self, part: Part) -> Bool { @parts.get(part.slot) == part }

pub spec fn Ledger.has(self, job: Job) -> Bool {
  job.slots[0] <= job.slots[1] and @has_part(job.part(:first)) and @has_part(job.part(:second))
}

// Each part has its mate, and no other part has its ticket.
pub spec fn Ledger.is_sound(self) -> Bool {
  (every slot: Size {
    if @parts.get(slot) is some(part) {
      part.slot == slot
        and part.ticket > 0
        and part.needs.is_for(slot)
        and @parts.get(part.mate) is some(mate)
        and mate.is_mate_of(part)
    }
  })
    and every a: Size {
      every b: Size {
        if @parts.get(a) is some(part) and @parts.get(b)?.ticket == part.ticket {
          b == a or b == part.mate
        }
      }
    }
}

pub spec fn Ledger.can_take(self, job: Job) -> Bool {
  job.ticket > 0
    and job.slots[0] <= job.slots[1]
    and (job.has_span(1) or job.has_span(2))
    and every slot: Size {
      if @parts.get(slot) is some(part) { not job.has_slot(slot) and part.ticket < job.ticket }
    }
}

pub spec fn Ledger.with_job(self, job: Job) -> Ledger {
  claim every slot: Size {
    result.parts.get(slot)
      == if slot == job.slots[0] {
        job.part(:first)
      } else if slot == job.slots[1] {
        job.part(:second)
      } else {
        @parts.get(slot)
      }
  }

  claim if @is_sound() and @can_take(job) { result.is_sound() and result.has(job) }

  Ledger {
    parts: @parts
      .with_entry(job.slots[1], job.part(:second))
      .with_entry(job.slots[0], job.part(:first)),
  }
}

pub spec fn Ledger.without(self, part: Part) -> Ledger {
  claim if @is_sound() and @has_part(part) { result.is_sound() }
  claim every slot: Size {
    result.parts.get(slot)
      == if slot == part.slot or slot == part.mate { none } else { @parts.get(slot) }
  }

  Ledger { parts: @parts.without(part.slot).without(part.mate) }
}

pub spec fn Ledger.allows(self, slot: Size, spot: Spot?) -> Bool {
  @parts.get(slot) is some(part)
    and (slot <= part.mate or spot?.area is some(:on_worker | :entitled))
}
