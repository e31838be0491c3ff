// Keeps track of the threads that wait for a pool, and of who is to wake them.
//
// A wake that's sent under the pool's lock is costly: the woken thread may take over the sender's
// core, only to spin on the lock that the sender still holds. So while one thread is on its way to
// the lock, other wakes are left for that thread to send, once it has let the lock go.
//
// That thread might be held up, so this is only done to sleepers that are *dozing*, which means
// that they'll look for themselves within `doze`. If they find nothing then, they sleep for good.

import tasks

pub const doze = 10ms

// Waking more than this many at once only makes them fight over the lock.
const most_coming = 3

type State =
  | awake
  | dozing
  | owed  // It's dozing, and there's something for it to do.
  | asleep
  | coming  // It has been woken, and hasn't called `arrive` yet.

type Bed { waker: tasks.Notify, state: State = :awake, is_listed: Bool = false }

pub type Dorm {
  beds: List<Bed> = [],
  owed: Deque<Size> = Deque(),  // The beds that are listed. Some are no longer owed a wake.
  coming: Int = 0,
}

// Wakes that have to be sent as soon as the lock has been let go.
pub type Wakes { wakers: [tasks.Notify?; most_coming] = [none; most_coming] }

pub fn Wakes.send(self) uses tasks {
  for entry in @wakers {
    if entry is some(waker) { waker.wake_all() }
  }
}

pub fn Dorm.new() -> Dorm { Dorm {} }

// Records that a bed's thread has found nothing to do, and is about to wait on `waker`.
pub fn Dorm.lie_down(edit self, bed: Size, waker: tasks.Notify, is_dozing: Bool) {
  @beds.grow_to(max(@beds.size, bed + 1), Bed { waker })
  edit here = @beds[bed]
  here.waker = waker
  here.state = if is_dozing and here.state is not :asleep { :dozing } else { :asleep }
}

// Records that a bed's thread isn't waiting any more.
pub fn Dorm.arrive(edit self, bed: Size) {
  if bed < @beds.size and replace(edit @beds[bed].state, :awake) is :coming { @coming -= 1 }
}

// Does the same for a bed that threads share. Unless it was woken, others may still be in it.
pub fn Dorm.arrive_from_shared(edit self, bed: Size) {
  if bed < @beds.size and @beds[bed].state is :coming { @arrive(bed) }
}

// Sees that a bed's thread gets up. Follow this with `take_wakes` or `keep_one_coming`.
pub fn Dorm.rouse(edit self, bed: Size) uses tasks {
  if bed >= @beds.size { return }
  match @beds[bed].state {
    :asleep => @summon(bed).wake_all()
    :dozing => {
      @beds[bed].state = :owed
      if not replace(edit @beds[bed].is_listed, true) { @owed.push_back(bed) }
    }
    :awake | :owed | :coming => {}
  }
}

// Wakes a bed's thread, if it's waiting, and gives up the bed.
pub fn Dorm.evict(edit self, bed: Size) uses tasks {
  if bed < @beds.size and @beds[bed].state is not :awake { @beds[bed].waker.wake_all() }
  @arrive(bed)
}

// `has_work` says whether a bed's thread still has something to do.
pub fn Dorm.take_wakes(edit self, has_work: fn(Size) -> Bool) -> Wakes {
  var wakes = Wakes {}
  while @coming < most_coming and @next_owed(has_work) is some(bed) {
    index = @coming
    wakes.wakers[index] = @summon(bed)
  }

  wakes
}

// This is for a call that can do nothing after it lets the lock go.
pub fn Dorm.keep_one_coming(edit self, has_work: fn(Size) -> Bool) uses tasks {
  if @coming == 0 and @next_owed(has_work) is some(bed) { @summon(bed).wake_all() }
}

fn Dorm.next_owed(edit self, has_work: fn(Size) -> Bool) -> Size? {
  while @owed.pop_front() is some(bed) {
    @beds[bed].is_listed = false
    if @beds[bed].state is not :owed { continue }
    if has_work(bed) { return bed }
    @beds[bed].state = :dozing
  }

  none
}

fn Dorm.summon(edit self, bed: Size) -> tasks.Notify {
  @beds[bed].state = :coming
  @coming += 1
  @beds[bed].waker
}
