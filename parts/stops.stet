// Notices when a task that's using a pool is stopped, by a panic or a limit in its unit of work.
// None of the task's code runs after that, so it can't tell the pool itself.

import tasks

pub type Stops { pub readonly alarm: tasks.Notify, ends_seen: Int = 0 }

// A task's time in a call of the pool. If it's stopped before `end`, the alarm wakes a waiting
// task.
pub type Stay { unit: tasks.UnitId, wake: tasks.EndWake }

pub fn Stops.new() -> Stops uses tasks { Stops { alarm: tasks.Notify.new() } }

pub fn Stops.begin_stay(self) -> Stay uses tasks {
  Stay { unit: tasks.current_unit(), wake: @alarm.wake_one_at_end() }
}

// Says whether any stay may have been stopped since the last time that this was asked.
pub fn Stops.take_news(edit self) -> Bool uses tasks {
  count = tasks.end_wake_count()
  replace(edit @ends_seen, count) != count
}

pub fn Stay.end(self) uses tasks { @wake.cancel() }

pub fn Stay.was_stopped(self) -> Bool uses tasks { @unit.has_ended() }

// The tasks of one unit of work are stopped together, so any of their stays can stand for another.
pub fn Stay.is_callers(self) -> Bool uses tasks { @unit == tasks.current_unit() }
