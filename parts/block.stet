// A run of waiting jobs, oldest first. Each role has one of 64 *lanes*, so a set of them is a word.
// A pair has an even lane and the next, and `span` is the number of lanes that each job has.

import ./bits { Bits, Grid, bit, each_bit }
import ./holders { Holders, Needs, no_needs }
import ./jobs { Job, Ticket }

pub data Block {
  // The lanes that have been written. A job that leaves stays in its lanes, in case it comes back.
  filled: Size = 0,
  waiting: u64 = 0,

  // One lane of each job: the one that's likely to suit fewer workers.
  choosy: u64 = 0,

  // The grid says which of the `indexed` lanes each worker could do. `effort` counts the other
  // lanes that have had to be tested one by one since it was made.
  indexed: u64 = 0,
  effort: Int = 0,
  grid: Grid = Grid.new(0),

  // A job that was tried in vain *watches* the lane that found no room. `wanted` has at least the
  // workers that could do a watched lane, so those jobs are skipped while none of them is idle.
  watched: u64 = 0,
  wanted: Bits = Bits { words: [] },

  last_ticket: Ticket = 0,
  tickets: [Ticket; 64] = [0; 64],
  needs: [Needs; 64] = [no_needs; 64],
  slots: [Size; 64] = [0; 64],
}

const even_lanes: u64 = 0x5555_5555_5555_5555

pub inline fn lanes_of_job(lane: Size, span: Size) -> u64 { bit(lane) | bit(lane + span - 1) }

// Returns the first lane of each job that has one of these.
pub inline fn first_lanes(lanes: u64, span: Size) -> u64 {
  if span == 1 { lanes } else { (lanes | (lanes >> 1)) & even_lanes }
}

// Returns the other lane of each pair.
pub inline fn mates_of(lanes: u64) -> u64 {
  ((lanes >> 1) & even_lanes) | ((lanes & even_lanes) << 1)
}

pub inline fn Block.job(self, lane: Size, span: Size) -> Job {
  last = lane + span - 1
  Job {
    ticket: @tickets[lane],
    slots: [@slots[lane], @slots[last]],
    needs: [@needs[lane], @needs[last]],
  }
}

// Adds a job at the end, and returns its lane. `choosy` is 0 or 1, for a role.
pub inline fn Block.push(edit self, job: Job, span: Size, choosy: Size) -> Size {
  lane = @filled
  for role in 0..span {
    @tickets[lane + role] = job.ticket
    @needs[lane + role] = job.needs[role]
    @slots[lane + role] = job.slots[role]
  }

  @waiting |= lanes_of_job(lane, span)
  @choosy |= bit(lane + choosy)
  @last_ticket = job.ticket
  @filled += span
  lane
}

pub fn Block.clear(edit self) {
  (@filled, @waiting, @choosy, @indexed, @effort, @watched) = (0, 0, 0, 0, 0, 0)
}

// Returns those of the lanes that a worker could do.
pub inline fn Block.lanes_for(edit self, holders: Holders, worker: Size, lanes: u64) -> u64 {
  var found: u64 = 0
  if (lanes & @indexed) != 0 { found = @grid.word_of(worker) & lanes & @indexed }
  if (lanes & ~@indexed) != 0 {
    @effort += (lanes & ~@indexed).count_ones()
    found |= holders.met_by(worker, @needs, lanes & ~@indexed)
  }

  found
}

// A grid is made once it would have paid for itself.
pub inline fn Block.deserves_index(self, width: Size) -> Bool { @effort > 64 + 8 * width }

pub fn Block.index(edit self, holders: Holders) {
  each_bit(@waiting, lane => holders.write_able(@needs[lane], edit @grid.row(lane), keeps: false))
  @grid.transpose()
  (@indexed, @effort) = (@waiting, 0)
}

pub fn Block.watch(edit self, holders: Holders, lane: Size, span: Size) {
  if @watched == 0 {
    @wanted.widen(holders.width)
    @wanted.clear()
  }

  if span == 2 { @watched &= ~mates_of(bit(lane)) }
  @watched |= bit(lane)
  holders.write_able(@needs[lane], edit @wanted.words, keeps: true)
}

// Call this when a worker joins, since its slot may have been another's.
pub fn Block.welcome(edit self, holders: Holders, worker: Size) {
  if @wanted.words.size != holders.width { @watched = 0 }
  if @watched != 0 { @wanted.add(worker) }
  @indexed &= if @grid.width == holders.width { @waiting } else { 0 }
  if @indexed != 0 {
    @grid.word_of(worker) = holders.met_by(worker, @needs, @indexed)
  }
}
