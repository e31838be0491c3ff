// Waiting jobs in order of age, in blocks. One queue has single-worker jobs, and another has pairs.

import ./bits { Bits, bit, each_bit }
import ./block { Block, first_lanes, lanes_of_job }
import ./holders { Holders }
import ./jobs { Area, Job, Places, Ticket }

// A block with this few waiting lanes is merged into the one before it, if there's room.
const sparse = 16
const roomy = 56

// Each job has `span` lanes.
pub type Queue<span> {
  // A block's *id* is its index here, and doesn't change. Its *position* is its index in `order`,
  // whose entries before `start` are unused.
  blocks: List<Block> = [],
  vacant: List<Size> = [],
  order: List<Size> = [],
  pub readonly start: Size = 0,

  // No block that begins after this ticket has a watched lane.
  reach: Ticket = 0,

  // By worker: it can do the choosy lane of no waiting job that's older than this.
  bookmarks: List<Ticket> = [],
  last_bookmark: Ticket = 0,

  // Jobs that were dropped as blocks were merged, because no workers could run them any more.
  pub dropped: List<Job> = [],

  entries: List<Entry> = [],
  workers: List<Size> = [],
}

type Entry { job: Job, choosy: Size }

pub fn Queue.new() -> Queue<span> { Queue {} }

inline fn Queue.area(self) -> Area {
  if span == 1 { :among_singles } else { :among_pairs }
}

pub inline fn Queue.end(self) -> Size { @order.size }

pub inline fn Queue.block(self, position: Size) -> edit Block { @blocks[@order[position]] }

// Says whether there's a block at this position that may have jobs older than a ticket.
pub inline fn Queue.begins_before(self, position: Size, ticket: Ticket) -> Bool {
  position < @end() and @block(position).tickets[0] < ticket
}

// Returns the index that Places has for the job in a lane.
pub inline fn Queue.index_of(self, position: Size, lane: Size) -> Size {
  @order[position] * 64 + lane
}

pub inline fn Queue.job(self, index: Size) -> Job { @blocks[index / 64].job(index % 64, span) }

pub fn Queue.each(self, visit: fn(Job)) {
  for position in @start..@end() {
    here = @block(position)
    each_bit(first_lanes(here.waiting, span), lane => visit(here.job(lane, span)))
  }
}

// Returns the position of the first block that reaches a ticket. It's usually near the front.
pub fn Queue.position_of(self, ticket: Ticket) -> Size {
  near = min(@start + 8, @end())
  for position in @start..near {
    if @block(position).last_ticket >= ticket { return position }
  }

  near + @order[near..].partition_point(id => @blocks[id].last_ticket < ticket)
}

// `choosy` is 0 or 1, for the role that's likely to suit fewer workers.
pub inline fn Queue.add(edit self, edit places: Places, holders: Holders, job: Job, choosy: Size) {
  if job.ticket < @last_bookmark { @rewind_bookmarks(holders, job) }
  if @start < @end() {
    id = @order[@end() - 1]
    edit last = @blocks[id]
    if last.filled < 64 and last.last_ticket < job.ticket {
      lane = last.push(holders, job, span, choosy)
      return places.set(job.slots[0], @area(), id * 64 + lane)
    }
  }

  @insert(edit places, holders, Entry { job, choosy })
}

fn Queue.insert(edit self, edit places: Places, holders: Holders, entry: Entry) {
  ticket = entry.job.ticket
  position = @position_of(ticket)
  if position == @end() {
    // `remove` leaves the last block in place, even if it's empty.
    is_reused = position > @start and @block(position - 1).waiting == 0
    if is_reused { @block(position - 1).clear() } else { @order.push(@new_block()) }
    return @push(edit places, holders, @end() - 1, entry)
  }

  edit home = @block(position)
  lane = home.tickets[..home.filled].partition_point(other => other < ticket)
  if lane < home.filled and home.tickets[lane] == ticket {
    home.waiting |= lanes_of_job(lane, span)
    return places.set(entry.job.slots[0], @area(), @index_of(position, lane))
  }

  @entries.clear()
  @empty_out(position)
  @entries.insert(@entries.partition_point(other => other.job.ticket < ticket), entry)
  is_split = @entries.size * span > 64
  if is_split { @order.insert(position + 1, @new_block()) }
  for index in 0..@entries.size {
    @push(
      edit places,
      holders,
      position + Int(is_split and index >= @entries.size / 2),
      @entries[index],
    )
  }
}

fn Queue.new_block(edit self) -> Size {
  if @vacant.pop() is some(id) { return id }
  @blocks.push(Block {})
  @blocks.size - 1
}

fn Queue.push(edit self, edit places: Places, holders: Holders, position: Size, entry: Entry) {
  lane = @block(position).push(holders, entry.job, span, entry.choosy)
  places.set(entry.job.slots[0], @area(), @index_of(position, lane))
}

// Moves a block's waiting jobs to the end of `entries`.
fn Queue.empty_out(edit self, position: Size) {
  edit from = @blocks[@order[position]]
  each_bit(first_lanes(from.waiting, span), lane => {
    @entries.push(Entry { job: from.job(lane, span), choosy: Int((from.choosy & bit(lane)) == 0) })
  })

  from.clear()
}

// Removes a job, which may change the positions of blocks and the indexes of other jobs. Any job
// that it moves goes to `dropped` instead, unless it passes `is_runnable`.
pub inline fn Queue.remove(
  edit self,
  edit places: Places,
  holders: Holders,
  index: Size,
  is_runnable: fn(Job) -> Bool,
) {
  edit home = @blocks[index / 64]
  home.waiting &= ~lanes_of_job(index % 64, span)
  home.watched &= home.waiting
  if home.waiting.count_ones() <= sparse and index / 64 != @order[@end() - 1] {
    @tidy(edit places, holders, @position_of(@blocks[index / 64].last_ticket), is_runnable)
  }
}

fn Queue.tidy(
  edit self,
  edit places: Places,
  holders: Holders,
  position: Size,
  is_runnable: fn(Job) -> Bool,
) {
  count = @block(position).waiting.count_ones()
  if count > 0
      and (position == @start or @block(position - 1).waiting.count_ones() + count > roomy) {
    return
  }

  @entries.clear()
  if count > 0 and @block(position - 1).filled + count > 64 { @empty_out(position - 1) }
  @empty_out(position)
  for index in 0..@entries.size {
    entry = @entries[index]
    if is_runnable(entry.job) {
      @push(edit places, holders, position - 1, entry)
    } else {
      @dropped.push(entry.job)
    }
  }

  @delete(position)
}

// Closes the gap from whichever end is nearer.
fn Queue.delete(edit self, position: Size) {
  @vacant.push(@order[position])

  // The blocks that follow one that has run out are the next to be used.
  if position + 2 < @end() { @block(position + 2).prefetch() }
  if position - @start > @end() - position {
    _ = @order.remove(position)
    return
  }

  @order.copy_items(@start, @start + 1, position - @start)
  @start += 1
  if @start * 2 > @end() {
    @order.remove_range(0, @start)
    @start = 0
  }
}

// Returns the first lane of each job in a block, unless it watches a lane that none of `among`
// could do.
pub inline fn Queue.hopeful(edit self, holders: Holders, position: Size, among: Bits) -> u64 {
  edit here = @blocks[@order[position]]
  var hits: u64 = 0
  if here.watched != 0 {
    here.wanted.list_shared(among, edit @workers)
    for worker in @workers {
      lanes = holders.met_by(worker, here.lanes, here.watched)
      if lanes == 0 { here.wanted.remove(worker) }
      hits |= lanes
    }
  }

  first_lanes(here.waiting, span) & ~first_lanes(here.watched & ~hits, span)
}

pub fn Queue.watch(edit self, holders: Holders, position: Size, lane: Size) {
  @block(position).watch(holders, lane, span)
  @reach = max(@reach, @block(position).last_ticket)
}

// Call this when a worker joins.
pub fn Queue.welcome(edit self, holders: Holders, worker: Size) {
  @bookmarks.grow_to(max(@bookmarks.size, worker + 1), 0)
  @bookmarks[worker] = 0
  for position in @start..@end() {
    if @block(position).tickets[0] > @reach { break }
    @block(position).welcome(holders, worker)
  }
}

// Returns a position, no earlier than `from`, such that none of `workers` can do the choosy lane of
// any job between the two. It keeps a pile of jobs for a few busy workers from slowing the others.
pub fn Queue.leap(edit self, holders: Holders, from: Size, workers: Bits) -> Size {
  var nearest = @end()
  workers.each(worker => {
    if nearest > from and @bookmarks[worker] <= @block(nearest - 1).last_ticket {
      nearest = @advance_bookmark(holders, worker, nearest)
    }
  })

  max(from, nearest)
}

fn Queue.advance_bookmark(edit self, holders: Holders, worker: Size, limit: Size) -> Size {
  var position = @position_of(@bookmarks[worker])
  while position < limit
      and (@block(position).lanes_for(holders, worker) & @block(position).choosy) == 0 {
    @bookmarks[worker] = @block(position).last_ticket + 1
    position += 1
  }

  @last_bookmark = max(@last_bookmark, @bookmarks[worker])
  position
}

// A job that returns to its old lanes keeps the choosy one that it had, so both roles count here.
fn Queue.rewind_bookmarks(edit self, holders: Holders, job: Job) {
  for index in 0..@bookmarks.size.ceil_div(64) {
    edit marks = @bookmarks.chunk_up_to(index, 64)
    each_bit(holders.word(job.needs[0], index) | holders.word(job.needs[1], index), offset => {
      if offset < marks.size { marks[offset] = min(marks[offset], job.ticket) }
    })
  }
}
