// Waiting jobs in order of age, in blocks. One queue has single-worker jobs, and another has pairs.

part proofs/queue

import ../features { Features }
import ./bits { Bits, bit, each_bit, take_lowest }
import ./block { Block, first_lanes, is_first_lane, lane_of, lanes_of_job, mates_of }
import ./crowds { Crowds }
import ./holders { Holders, Needs }
import ./jobs { Area, Job, Places, Role, Ticket, are_apart }

// A block with this few waiting lanes is merged into the one before it, if there's room.
const sparse = 16
const roomy = 56

// Each job has `span` lanes.
pub type Queue<span> {
  // A block's *id* is its index here, and doesn't change. Its *position* is its index in `order`,
  // whose entries before `start` are unused.
  blocks: List<Block> = [],
  vacant: List<Size> = [],
  order: List<Size> = [],
  pub readonly start: Size = 0,

  // The ids of the blocks that may have a watched lane.
  watching: Bits = Bits { words: [] },

  // By worker: it can do the choosy lane of no waiting job that's older than this.
  bookmarks: List<Ticket> = [],
  last_bookmark: Ticket = 0,
  legacies: List<Legacy> = [],    // Oldest first.
  pub readonly scanned: Int = 0,  // How many blocks the bookmarks passed in the last leap.

  // Jobs that were dropped as blocks were merged, because no workers could run them any more.
  pub dropped: List<Job> = [],

  entries: List<Entry> = [],
  workers: List<Size> = [],
}
  claim every each in @blocks { each.is_sound(span) }

// The bookmark of a worker that has left. It's good for any that joins with no other features,
// which saves a phone that's reset or replaced from going through a whole pile again.
type Legacy { features: Features, bookmark: Ticket }

const most_legacies = 8

type Entry { job: Job, choosy: Role }

pub fn Queue.new() -> Queue<span> {
  claim result.dropped.is_empty() and every index: Size { result.job_at(index) is none }

  Queue {}
}

inline fn Queue.area(self) -> Area {
  if span == 1 { :among_singles } else { :among_pairs }
}

pub inline fn Queue.end(self) -> Size { @order.size }

pub inline fn Queue.block(self, position: Size) -> read Block {
  claim result.is_sound(span)
    and every lane in 0..64 { result.job_at(lane, span) == @job_in_lane(position, lane) }

  @blocks[@order[position]]
}

// Says whether there's a block at this position that may have jobs older than a ticket.
pub inline fn Queue.begins_before(self, position: Size, ticket: Ticket) -> Bool {
  position < @end() and @block(position).tickets[0] < ticket
}

// Returns the index that Places has for the job in a lane.
pub inline fn Queue.index_of(self, position: Size, lane: Size) -> Size {
  claim if lane < 64 { @job_at(result) == @job_in_lane(position, lane) }

  @order[position] * 64 + lane
}

pub inline fn Queue.job(self, index: Size) -> Job {
  claim if @job_at(index) is some(job) { result == job }

  @blocks[index / 64].job(index % 64, span)
}

// Returns the index of the oldest job. A block can be empty, if a merge dropped all of its jobs.
pub inline fn Queue.oldest(self) -> Size? {
  claim if result is some(index) { @job_at(index) is not none }

  for position in @start..@end() {
    lanes = first_lanes(@block(position).waiting, span)
    if lanes != 0 { return @index_of(position, lanes.trailing_zeros()) }
  }

  none
}

pub inline fn Queue.each(self, visit: fn(Job)) {
  for position in @start..@end() {
    var rest = first_lanes(@block(position).waiting, span)
    while rest != 0 {
      invariant @has_jobs_in(position, rest)

      visit(@job(@index_of(position, take_lowest(edit rest))))
    }
  }
}

// Returns the position of the first block that reaches a ticket. It's usually near the front.
pub fn Queue.position_of(self, ticket: Ticket) -> Size {
  near = min(@start + 8, @end())
  for position in @start..near {
    if @block(position).last_ticket >= ticket { return position }
  }

  near + @order[near..].partition_point(id => @blocks[id].last_ticket < ticket)
}

// `choosy` is the role that's likely to suit fewer workers.
pub inline fn Queue.add(edit self, edit places: Places, holders: Holders, job: Job, choosy: Role) {
  proved require @is_filed(places) and job.has_span(span) and not @has_slot(job.slots[0])
  claim @has_filed(places, old places)
  claim every other: Job { @has(other) == ((old self).has(other) or other == job) }

  if job.ticket < @last_bookmark { @rewind_bookmarks(holders, job.needs_of(choosy), job.ticket) }
  if @start < @end() {
    last = @block(@end() - 1)
    if last.filled < 64 and last.last_ticket < job.ticket {
      return @push(edit places, holders, @end() - 1, Entry { job, choosy })
    }
  }

  @insert(edit places, holders, Entry { job, choosy })
}

fn Queue.insert(edit self, edit places: Places, holders: Holders, entry: Entry) {
  proved require @is_filed(places)
    and entry.job.has_span(span)
    and not @has_slot(entry.job.slots[0])
  claim @has_filed(places, old places)
  claim every other: Job { @has(other) == ((old self).has(other) or other == entry.job) }

  ticket = entry.job.ticket
  position = @position_of(ticket)
  if position == @end() {
    @open_last_block()
    return @push(edit places, holders, @end() - 1, entry)
  }

  if @revive(edit places, position, entry.job, entry.choosy) { return }
  @entries.clear()
  @empty_out(position, proof_only(places))
  spec emptied = @entries
  @entries.insert(@entries.partition_point(other => other.job.ticket < ticket), entry)

  prove every each in emptied {
    (old self).has(each.job) and each.job.slots[0] != entry.job.slots[0]
  }

  @refill(edit places, holders, position)
}

// `remove` leaves the last block in place, even if it's empty.
inline fn Queue.open_last_block(edit self) {
  claim @has_same_jobs(old self)

  is_reused = @end() > @start and @block(@end() - 1).waiting == 0
  if is_reused { @blocks[@order[@end() - 1]].clear() } else { @order.push(@new_block()) }
}

// Puts a job back in the lanes that it once had in a block, or returns false if they're gone.
inline fn Queue.revive(
  edit self,
  edit places: Places,
  position: Size,
  job: Job,
  choosy: Role,
) -> Bool {
  proved require @is_filed(places) and job.has_span(span) and not @has_slot(job.slots[0])
  claim if result {
    @has_filed(places, old places)
  } else {
    places == old places and @has_same_jobs(old self)
  }

  claim every other: Job {
    @has(other) == ((old self).has(other) or (result and other == job))
  }

  id = @order[position]
  home = @blocks[id]
  lane = home.tickets[..home.filled].partition_point(other => other < job.ticket) / span * span
  if lane >= home.filled or home.job(lane, span) != job { return false }
  prove @job_at(id * 64 + lane) is none by { prove not @has(job) }
  @blocks[id].waiting |= lanes_of_job(lane, span)
  @blocks[id].choosy_lanes &= ~lanes_of_job(lane, span)
  @blocks[id].choosy_lanes |= bit(lane_of(choosy, lane))
  places.set(job.slots[0], @area(), id * 64 + lane)
  prove every index: Size {
    @job_at(index) == if index == id * 64 + lane { job } else { (old self).job_at(index) }
  }

  prove @has(job)
  true
}

// Puts `entries` in an empty block, and in a new one after it if they need two.
inline fn Queue.refill(edit self, edit places: Places, holders: Holders, position: Size) {
  proved require @is_filed(places) and @can_take(@entries)
  claim @has_filed(places, old places)
  claim every job: Job {
    @has(job) == ((old self).has(job) or has_entry(@entries, job))
  }

  is_split = @entries.size * span > 64
  if is_split { @order.insert(position + 1, @new_block()) }
  for index in 0..@entries.size {
    invariant every job: Job {
      @has(job) == ((old self).has(job) or has_entry(@entries[..index], job))
    }

    is_later = is_split and index >= @entries.size / 2
    @push(edit places, holders, position + Int(is_later), @entries[index])
  }
}

fn Queue.new_block(edit self) -> Size {
  claim @has_same_jobs(old self)

  if @vacant.pop() is some(id) { return id }
  @blocks.push(Block {})
  @watching.widen(@blocks.size.ceil_div(64))
  @blocks.size - 1
}

inline fn Queue.push(
  edit self,
  edit places: Places,
  holders: Holders,
  position: Size,
  entry: Entry,
) {
  proved require @is_filed(places)
    and entry.job.has_span(span)
    and not @has_slot(entry.job.slots[0])
  claim @has_filed(places, old places)
  claim every other: Job { @has(other) == ((old self).has(other) or other == entry.job) }

  id = @order[position]
  lane = @blocks[id].push(holders, entry.job, span, entry.choosy)
  places.set(entry.job.slots[0], @area(), id * 64 + lane)
  prove (old self).job_at(id * 64 + lane) is none
  prove every index: Size {
    @job_at(index) == if index == id * 64 + lane { entry.job } else { (old self).job_at(index) }
  }

  prove @has(entry.job)
}

// Moves a block's waiting jobs to the end of `entries`.
fn Queue.empty_out(edit self, position: Size, places: ProofOnly<Places>) {
  proved require @is_filed(places) and @can_take(@entries)
  claim @is_filed(places) and @can_take(@entries)
  claim every job: Job {
    (@has(job) or has_entry(@entries, job)) == ((old self).has(job) or has_entry(old @entries, job))
  }

  id = @order[position]
  while @blocks[id].waiting != 0 {
    invariant @is_filed(places) and @can_take(@entries)
    invariant every job: Job {
      (@has(job) or has_entry(@entries, job))
        == ((old self).has(job) or has_entry(old @entries, job))
    }

    from = @blocks[id]
    lane = from.waiting.trailing_zeros()
    index: Size = id * 64 + lane
    entry = Entry { job: from.job(lane, span), choosy: from.choosy_role(lane) }
    prove is_first_lane(lane, span) and from.job_at(lane, span) == entry.job
    proof in_block(@blocks, id, lane, span)
    prove @has(entry.job)
    spec before = self
    @strike(index, places)

    prove not @has_slot(entry.job.slots[0]) and before.has_slot(entry.job.slots[0])
    @entries.push(entry)
  }

  spec emptied = self
  @blocks[id].clear()
  prove @has_same_jobs(emptied)
}

// Marks a job as no longer waiting.
inline fn Queue.strike(edit self, index: Size, places: ProofOnly<Places>) {
  proved require @is_filed_but(places, index)
  claim @is_filed(places) and (old self).job_at(index) is some(job) and not @has_slot(job.slots[0])
  claim every job: Job {
    @has(job) == ((old self).has(job) and job != (old self).job_at(index))
  }

  @blocks[index / 64].waiting &= ~lanes_of_job(index % 64, span)
  @blocks[index / 64].watched &= @blocks[index / 64].waiting
  prove @blocks[index / 64].is_sound(span)
  prove every other: Size {
    @job_at(other) == if other == index { none } else { (old self).job_at(other) }
  }
}

// Removes a job, which may change the positions of blocks and the indexes of other jobs. Any job
// that it moves goes to `dropped` instead, unless it passes `is_runnable`.
pub inline fn Queue.remove(
  edit self,
  edit places: Places,
  holders: Holders,
  index: Size,
  is_runnable: fn(Job) -> Bool,
) {
  proved require @is_filed_but(places, index) and @dropped.is_empty()
  claim @has_filed(places, old places)
  claim are_apart(@dropped) and every job in @dropped { not @has_slot(job.slots[0]) }
  claim every job: Job {
    (@has(job) or @dropped.has(job)) == ((old self).has(job) and job != (old self).job_at(index))
  }

  @strike(index, proof_only(places))
  if @blocks[index / 64].waiting.count_ones() <= sparse and index / 64 != @order[@end() - 1] {
    @tidy(edit places, holders, @position_of(@blocks[index / 64].last_ticket), is_runnable)
  }
}

fn Queue.tidy(
  edit self,
  edit places: Places,
  holders: Holders,
  position: Size,
  is_runnable: fn(Job) -> Bool,
) {
  proved require @is_filed(places) and @dropped.is_empty()
  claim @has_filed(places, old places)
  claim are_apart(@dropped) and every job in @dropped { not @has_slot(job.slots[0]) }
  claim every job: Job { (@has(job) or @dropped.has(job)) == (old self).has(job) }

  count = @block(position).waiting.count_ones()
  if count > 0
      and (position == @start or @block(position - 1).waiting.count_ones() + count > roomy) {
    return
  }

  @entries.clear()
  if count > 0 and @block(position - 1).filled + count > 64 {
    @empty_out(position - 1, proof_only(places))
  }

  @empty_out(position, proof_only(places))
  @merge(edit places, holders, position - 1, is_runnable)
  @delete(position)
}

// Adds `entries` to the end of a block, or drops those that don't pass `is_runnable`.
inline fn Queue.merge(
  edit self,
  edit places: Places,
  holders: Holders,
  position: Int,
  is_runnable: fn(Job) -> Bool,
) {
  proved require @is_filed(places) and @can_take(@entries) and @dropped.is_empty()
  claim @has_filed(places, old places)
  claim are_apart(@dropped) and every job in @dropped { not @has_slot(job.slots[0]) }
  claim every job: Job {
    (@has(job) or @dropped.has(job)) == ((old self).has(job) or has_entry(@entries, job))
  }

  for index in 0..@entries.size {
    invariant every job in @dropped {
      not @has_slot(job.slots[0]) and has_entry(@entries[..index], job)
    }

    invariant every job: Job {
      (@has(job) or @dropped.has(job)) == ((old self).has(job) or has_entry(@entries[..index], job))
    }

    entry = @entries[index]
    if is_runnable(entry.job) {
      @push(edit places, holders, position, entry)
    } else {
      @dropped.push(entry.job)
    }
  }
}

// Closes the gap from whichever end is nearer.
fn Queue.delete(edit self, position: Size) {
  @vacant.push(@order[position])

  // The blocks that follow one that has run out are the next to be used.
  if position + 2 < @end() { @block(position + 2).prefetch() }
  if position - @start > @end() - position {
    _ = @order.remove(position)
    return
  }

  @order.copy_items(@start, @start + 1, position - @start)
  @start += 1
  if @start * 2 > @end() {
    @order.remove_range(0, @start)
    @start = 0
  }
}

// Returns the first lane of each job in a block, unless it watches a lane that none of `among`
// could do.
pub inline fn Queue.hopeful(edit self, holders: Holders, position: Size, among: Bits) -> u64 {
  claim @has_same_jobs(old self) and @has_jobs_in(position, result)

  edit here = @blocks[@order[position]]
  var hits: u64 = 0
  if here.watched != 0 {
    here.wanted.list_shared(among, edit @workers)
    for worker in @workers { hits |= here.watched_by(holders, worker) }
  }

  first_lanes(here.waiting, span) & ~first_lanes(here.watched & ~hits, span)
}

// Does the same, and also leaves out each pair that watches both of its lanes, unless they suit two
// different crowds.
pub inline fn Queue.hopeful_pairs(
  edit self,
  holders: Holders,
  position: Size,
  among: Bits,
  edit crowds: Crowds,
) -> u64 {
  claim @has_same_jobs(old self) and @has_jobs_in(position, result)

  edit here = @blocks[@order[position]]
  both = here.watched & mates_of(here.watched)
  var hits: u64 = 0, staffed: u64 = 0
  if here.watched != 0 {
    here.wanted.list_shared(among, edit @workers)
    if both != here.watched or not crowds.are_one(@workers) {
      for worker in @workers {
        invariant here == Block { ..(old @blocks)[@order[position]], wanted: here.wanted }

        lanes = here.watched_by(holders, worker)
        hits |= lanes
        crowds.add_lanes(worker, lanes)
      }

      staffed = crowds.take_staffed(@workers)
    }
  }

  blocked = first_lanes(here.watched & ~hits, span)
  crowded = first_lanes(both, span) & ~first_lanes(staffed, span)
  first_lanes(here.waiting, span) & ~(blocked | crowded)
}

pub fn Queue.watch(
  edit self,
  holders: Holders,
  position: Size,
  lane: Size,
  drops_mate: Bool = false,
) {
  claim @has_same_jobs(old self)

  @blocks[@order[position]].watch(holders, lane, drops_mate)
  @watching.add(@order[position])
}

// Call this when a worker joins.
pub fn Queue.welcome(edit self, holders: Holders, worker: Size) {
  claim @has_same_jobs(old self)

  @bookmarks.grow_to(max(@bookmarks.size, worker + 1), 0)
  @bookmarks[worker] = 0
  for index in 0..@watching.words.size {
    var rest = @watching.words[index]
    while rest != 0 {
      id = index * 64 + take_lowest(edit rest)
      @blocks[id].welcome(holders, worker)
      if @blocks[id].watched == 0 { @watching.remove(id) }
    }
  }
}

// Call this when a worker leaves.
pub fn Queue.bequeath_bookmark(edit self, worker: Size, features: Features) {
  var bookmark = @bookmarks[worker]
  if bookmark == 0 { return }
  if @legacies.find_where(each => each.features == features) is some(at) {
    bookmark = max(bookmark, @legacies.remove(at).bookmark)
  } else if @legacies.size == most_legacies {
    _ = @legacies.remove(0)
  }

  @legacies.push(Legacy { features, bookmark })
}

// Call this when a worker joins, after `welcome`.
pub fn Queue.inherit_bookmark(edit self, worker: Size, features: Features) {
  for legacy in @legacies {
    if legacy.bookmark > @bookmarks[worker] and legacy.features.has_all(features) {
      @bookmarks[worker] = legacy.bookmark
    }
  }
}

// Returns the first position that a worker's bookmark hasn't passed.
pub inline fn Queue.start_for(self, worker: Size) -> Size {
  if @bookmarks[worker] == 0 { @start } else { @position_of(@bookmarks[worker]) }
}

// Returns a position, no earlier than `from`, such that none of `workers` can do the choosy lane of
// any job between the two. It keeps a pile of jobs for a few busy workers from slowing the others.
pub fn Queue.leap(edit self, holders: Holders, from: Size, workers: Bits) -> Size {
  var nearest = @end()
  @scanned = 0
  workers.each(worker => {
    if nearest > from and @bookmarks[worker] <= @block(nearest - 1).last_ticket {
      nearest = @advance_bookmark(holders, worker, nearest)
    }
  })

  max(from, nearest)
}

fn Queue.advance_bookmark(edit self, holders: Holders, worker: Size, limit: Size) -> Size {
  var position = @start_for(worker)
  while position < limit and @block(position).choosy_lanes_for(holders, worker) == 0 {
    @bookmarks[worker] = @block(position).last_ticket + 1
    position += 1
    @scanned += 1
  }

  @last_bookmark = max(@last_bookmark, @bookmarks[worker])
  position
}

// Call this with the needs of a job's choosy lane, as it joins the queue.
fn Queue.rewind_bookmarks(edit self, holders: Holders, needs: Needs, ticket: Ticket) {
  for edit legacy in @legacies {
    if legacy.bookmark <= ticket { continue }
    var is_able = true
    holders.each_feature(needs, feature => { is_able = is_able and legacy.features.has(feature) })
    if is_able { legacy.bookmark = ticket }
  }

  for index in 0..@bookmarks.size.ceil_div(64) {
    edit marks = @bookmarks.chunk_up_to(index, 64)
    each_bit(holders.word(needs, index), offset => {
      if offset < marks.size { marks[offset] = min(marks[offset], ticket) }
    })
  }
}
