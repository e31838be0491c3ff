// Keeps track of the threads that wait for a pool, and of who is to wake them.
//
// A wake that's sent under the pool's lock is costly: the woken thread may take over the sender's
// core, only to spin on the lock that the sender still holds. So while one thread is on its way to
// the lock, other wakes are left for that thread to send, once it has let the lock go.
//
// That thread might be held up, so this is only done to sleepers that are *dozing*, which means
// that they'll look for themselves within `doze`. If they find nothing then, they sleep for good.

import tasks

pub const doze = 10ms

// Waking more than this many at once only makes them fight over the lock.
const most_coming = 3

type State =
  | awake
  | dozing
  | owed  // It's dozing, and there's something for it to do.
  | asleep
  | coming  // It has been woken, and hasn't called `arrive` yet.

type Bed { waker: tasks.Notify, state: State = :awake, is_listed: Bool = false }

pub type Dorm {
  beds: List<Bed> = [],
  owed: Deque<Size> = Deque(),  // The beds that are listed. Some are no longer owed a wake.
  coming: Int = 0,
}
  claim @coming == @beds.count(bed => bed.state is :coming)
  claim every bed in @beds { bed.is_listed or bed.state is not :owed }
  claim every number, bed in @beds {
    if bed.is_listed { @owed.items().has(number) }
  }

spec fn Dorm.state_of(self, bed: Int) -> State { @beds.get(bed)?.state else :awake }

// Says that if any wake is owed, some thread is on its way to send it.
pub spec fn Dorm.is_attended(self) -> Bool {
  @beds.any(bed => bed.state is :coming) or every bed in @beds { bed.state is not :owed }
}

// Says that no wake has been dropped, except that of a thread with nothing to do.
spec fn Dorm.keeps_wakes(self, before: Dorm, has_work: fn(Size) -> Bool) -> Bool {
  every bed: Size {
    @state_of(bed) == before.state_of(bed)
      or (before.state_of(bed) is :owed
        and (@state_of(bed) is :coming or (@state_of(bed) is :dozing and not has_work(bed))))
  }
}

// Wakes that have to be sent as soon as the lock has been let go.
pub type Wakes { wakers: [tasks.Notify?; most_coming] = [none; most_coming] }

pub fn Wakes.send(self) uses tasks {
  for entry in @wakers {
    if entry is some(waker) { waker.wake_all() }
  }
}

pub fn Dorm.new() -> Dorm { Dorm {} }

// Records that a bed's thread has found nothing to do, and is about to wait on `waker`.
pub fn Dorm.lie_down(edit self, bed: Size, waker: tasks.Notify, is_dozing: Bool) {
  require @beds.get(bed)?.state != :coming
  claim @state_of(bed) is :asleep or (@state_of(bed) is :dozing and is_dozing)

  @beds.grow_to(max(@beds.size, bed + 1), Bed { waker })
  edit here = @beds[bed]
  here.waker = waker
  here.state = if is_dozing and here.state is not :asleep { :dozing } else { :asleep }
}

// Records that a bed's thread isn't waiting any more.
pub fn Dorm.arrive(edit self, bed: Size) {
  if bed < @beds.size and replace(edit @beds[bed].state, :awake) is :coming { @coming -= 1 }
}

// Does the same for a bed that threads share. Unless it was woken, others may still be in it.
pub fn Dorm.arrive_from_shared(edit self, bed: Size) {
  if bed < @beds.size and @beds[bed].state is :coming { @arrive(bed) }
}

// Sees that a bed's thread gets up. Follow this with `take_wakes` or `keep_one_coming`.
pub fn Dorm.rouse(edit self, bed: Size) uses tasks {
  claim @state_of(bed) is :awake | :owed | :coming
  claim if (old self).state_of(bed) is :asleep { @state_of(bed) is :coming }

  if bed >= @beds.size { return }
  match @beds[bed].state {
    :asleep => @summon(bed).wake_all()
    :dozing => {
      @beds[bed].state = :owed
      if not replace(edit @beds[bed].is_listed, true) { @owed.push_back(bed) }
    }
    :awake | :owed | :coming => {}
  }
}

// Wakes a bed's thread, if it's waiting, and gives up the bed.
pub fn Dorm.evict(edit self, bed: Size) uses tasks {
  if bed < @beds.size and @beds[bed].state is not :awake { @beds[bed].waker.wake_all() }
  @arrive(bed)
}

// `has_work` says whether a bed's thread still has something to do.
pub fn Dorm.take_wakes(edit self, has_work: fn(Size) -> Bool) -> Wakes {
  claim @is_attended() and @keeps_wakes(old self, has_work)

  var wakes = Wakes {}
  while @coming < most_coming and @summon_next(has_work) is some(waker) {
    invariant @keeps_wakes(old self, has_work)

    wakes.wakers[@coming - 1] = waker
  }

  wakes
}

// This is for a call that can do nothing after it lets the lock go.
pub fn Dorm.keep_one_coming(edit self, has_work: fn(Size) -> Bool) uses tasks {
  claim @is_attended() and @keeps_wakes(old self, has_work)

  if @coming == 0 and @summon_next(has_work) is some(waker) { waker.wake_all() }
}

// Returns the next wake that's owed, which the caller has to send.
fn Dorm.summon_next(edit self, has_work: fn(Size) -> Bool) -> tasks.Notify? {
  claim @is_attended() and @keeps_wakes(old self, has_work)

  while @owed.pop_front() is some(bed) {
    invariant @keeps_wakes(old self, has_work)
    invariant @coming == @beds.count(each => each.state is :coming)
    invariant every each in @beds { each.is_listed or each.state is not :owed }
    invariant every number, each in @beds {
      if each.is_listed { @owed.items().has(number) }
    }

    @beds[bed].is_listed = false
    if @beds[bed].state is not :owed { continue }
    @beds[bed].state = :dozing
    if has_work(bed) { return @summon(bed) }
  }

  none
}

fn Dorm.summon(edit self, bed: Size) -> tasks.Notify {
  proved require @state_of(bed) is not :coming
  claim every each: Int {
    @state_of(each) == if each == bed { :coming } else { (old self).state_of(each) }
  }

  @beds[bed].state = :coming
  @coming += 1
  @beds[bed].waker
}
