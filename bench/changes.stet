// Times changing a phone's features, beside withdrawing it and adding another with the new ones. It
// panics if the changes take over 0.1 s and also over three times as long, so a slow machine
// doesn't matter.
import dispatcher { Dispatcher, Features, WorkerId }
import random
import ./fleet { Fleet }

const change_count = 10_000

// Of the phones that are given a job, `started` percent start it.
table Occupancy | jobs: Size | started: Size {
  quiet         | 0          | 0
  busy          | 100_000    | 100
  half_started  | 100_000    | 50
  unstarted     | 100_000    | 0
}

type Lab {
  fleet: Fleet,
  dispatcher: Dispatcher = Dispatcher.new(),
  phones: List<WorkerId> = [],
  rng: random.Rng = random.new(2),
}

fn Lab.new(phone_count: Size, occupancy: Occupancy, limit: Int) -> Lab {
  var lab = Lab { fleet: Fleet.new(phone_count, 100, :usual) }
  lab.dispatcher.set_reservation_limit(limit)
  for model in lab.fleet.models {
    lab.phones.push(lab.dispatcher.add_worker(Features.of(model)))
  }

  for _ in 0..occupancy.jobs {
    _ = lab.fleet.arrival().order().submit_to(edit lab.dispatcher)
  }

  for phone in lab.phones[..phone_count * occupancy.started / 100] {
    _ = lab.dispatcher.start(phone)
  }

  lab
}

// A busy phone's replacement starts a job, if it's given one, so that as many stay busy.
fn Lab.time_changes(take self, occupancy: Occupancy, is_in_place: Bool) -> Duration {
  var time = 0s
  for _ in 0..change_count {
    phone = @rng.below(@phones.size)
    @fleet.replace_model(phone)
    has = Features.of(@fleet.models[phone])
    since = Clock.monotonic()
    if is_in_place {
      if not @dispatcher.set_features(@phones[phone], has) { panic("a change was refused") }
    } else {
      @dispatcher.withdraw(@phones[phone])
      @phones[phone] = @dispatcher.add_worker(has)
    }

    time += Clock.monotonic() - since
    if not is_in_place and phone < @phones.size * occupancy.started / 100 {
      _ = @dispatcher.start(@phones[phone])
    }
  }

  time
}

fn main() {
  for phone_count in [64, 1000] {
    for occupancy in Occupancy.all {
      for limit in [0, 4] {
        changing = Lab.new(phone_count, occupancy, limit).time_changes(occupancy, is_in_place: true)
        replacing =
          Lab.new(phone_count, occupancy, limit).time_changes(occupancy, is_in_place: false)
        each = [changing, replacing].map(time => time.micros() / change_count)
        Console.print(
          "{phone_count} phones, {occupancy}, limit {limit}: {each[0]} µs, or {each[1]} µs to replace"
        )
        if changing > 100ms and changing > replacing * 3 { panic("the changes are too slow") }
      }
    }
  }
}
