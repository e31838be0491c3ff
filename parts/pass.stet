// A pass over a queue's blocks. If it goes on for long, it tries leaping over some.

import ./bits { Bits }
import ./holders { Holders }
import ./queue { Queue }

// A leap looks at every open worker's bookmark, which costs as much as skipping many blocks. So a
// pass first steps through this many, in which it usually finds its job.
const first_patience = 12

// `patience` is how many blocks it steps through before it next tries a leap.
pub type Pass { pub readonly position: Size, next_leap: Int, patience: Int = first_patience }

pub inline fn Pass.new(position: Size) -> Pass {
  Pass { position, next_leap: position + first_patience }
}

// Moves on by a block, and says whether it's time to try a leap.
pub inline fn Pass.step(edit self) -> Bool {
  @position += 1
  @position == @next_leap
}

// Skips blocks that have no job for these workers. If that gains little, it's tried less often.
// It's inline so that the caller can keep its pass in registers.
pub inline fn Pass.leap<span>(edit self, edit over: Queue<span>, holders: Holders, workers: Bits) {
  claim over.has_same_jobs(old over) and over.dropped == old over.dropped

  landing = over.leap(holders, @position, workers)
  @patience = if landing > @position + 1 { 1 } else { 2 * @patience }
  (@position, @next_leap) = (landing, landing + @patience)
}
