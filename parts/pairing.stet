// Places both parts of a pair, or neither.
//
// The part that's placed before the other is the *leader*, and the other is the *follower*. Which
// role leads depends on the free workers and the needs, and not on which role was written first.

part of matching

// What came of trying to place a pair. If it failed, each case says what younger pairs can't have.
pub type Attempt =
  | placed
  | blocked(Role)  // This role has no room even by itself.
  | crowded        // There's room for only one part among the workers that the search last visited.
  | full           // There's room for only one part anywhere.

// Finds workers for both parts of a pair, moving other jobs to make room, or else changes nothing.
// Younger jobs lose their places if that's the only way, and `next_bumped` has them.
pub fn Matching.place_pair(edit self, job: Job) -> Attempt {
  proved require @is_sound() and @lacks(job) and job.is_pair()
  claim @is_sound() and @paths.planned == old @paths.planned
  claim if result is :placed {
    @has_gained(old self, job.slots[0], job.slots[1])
  } else {
    @is_same_as(old self)
  }

  claim if every _, part in @ledger.parts { part.ticket <= job.ticket } { @bumped == old @bumped }
  claim @entitled == old @entitled

  free = @board.choose_free(job)
  leading: Role = match free {
    [some(_), _] => :first
    [none, some(_)] => :second
    [none, none] => @board.tie_winner(job)
  }

  var leader = job.part(leading), follower = job.part(leading.other())
  attempt = @shift_pair(edit leader, edit follower, free)
  if attempt is :blocked(role) {
    placing: Placing = if role == leading { :leader } else { :follower }
    @note_dead_ends(job.needs_of(role), job.ticket, placing)
  }

  if attempt is not :placed { return attempt }
  @record_moves(:leader)
  @record_moves(:follower)
  proof after_moves(old self, self, job.part(leading), job.part(leading.other()), leader, follower)
  @bump_both(leader, follower)
  :placed
}

// Moves the leader onto the board and then the follower, or else takes the leader off again. If
// both are placed, each variable is left with what was pushed off the end of its path. `free` has
// the workers that have been chosen, by role.
inline fn Matching.shift_pair(
  edit self,
  edit leader: Part,
  edit follower: Part,
  free: [Size?; 2],
) -> Attempt {
  proved require @search.is_sound(@board) and all_fit(@board) and has_no_repeats(@board)
  proved require leader.ticket == follower.ticket
    and leader.ticket > 0
    and leader.slot != follower.slot
  proved require is_new_to(@board, leader) and is_new_to(@board, follower)
  claim @search.is_sound(@board) and @paths.planned == old @paths.planned
  claim if result is not :placed { @board.is_same_as(old @board) }
  claim if result is :placed {
    @board.is_reshuffle_of(old @board)
      and all_fit(@board)
      and has_no_repeats(@board)
      and (every worker in @paths.leader { @board.is_taken(worker) })
      and (every worker in @paths.follower { @board.is_taken(worker) })
      and every worker, part in @board.parts {
        @paths.leader.has(worker)
          or @paths.follower.has(worker)
          or part == (old @board.parts)[worker]
      }
  }

  claim if result is :placed {
    (leader.ticket == 0 or (leader.ticket > old leader.ticket and is_on(old @board, leader)))
      and (follower.ticket == 0
        or (follower.ticket > old leader.ticket
          and is_on(old @board, follower)
          and follower != leader))
  }

  claim if result is :placed {
    every part: Part {
      is_on(@board, part)
        == (part == old leader
          or part == old follower
          or (is_on(old @board, part) and part != leader and part != follower))
    }
  }

  for_leader = @find_room(leader.needs, leader.ticket, :leader, free[Int(leader.role())])
  if for_leader is not :found { return :blocked(leader.role()) }

  // If this were left to the follower, it would be undone and repeated for each pair that fails.
  if leader.ticket < @youngest { @find_youngest() }
  shift(edit @board, edit @search, @paths.leader, edit leader)

  (youngest, youngest_on) = (@youngest, @youngest_on)
  for_follower = @find_room(follower.needs, follower.ticket, :follower, free[Int(follower.role())])
  if for_follower is :found {
    shift(edit @board, edit @search, @paths.follower, edit follower)
    return :placed
  }

  unshift(
    edit @board,
    edit @search,
    @paths.leader,
    edit leader,
    proof_only(old @board.parts),
    proof_only(old leader),
  )
  (@youngest, @youngest_on) = (youngest, youngest_on)
  if for_follower is :nowhere { return :full }
  has_met_leader = @search.visits.any(visit => visit.worker == @paths.leader[0])
  if has_met_leader { :crowded } else { :blocked(follower.role()) }
}

// Undoes a `shift`. The proof is told what the parts were before that, and which one was given.
fn unshift(
  edit on: Board,
  edit stuck: Search,
  path: [Size],
  edit in_hand: Part,
  before: ProofOnly<List<Part>>,
  given: ProofOnly<Part>,
) {
  proved require stuck.is_sound(on) and is_shifted(on.parts, before, path, given, path.size)
  proved require every j in 0..path.size {
    every i in 0..j { path[i] != path[j] }
  }

  proved require path.size > 0 and in_hand == before[path[path.size - 1]]
  claim stuck.is_sound(on) and on.roster.has_same_staff(old on.roster) and on.parts == before

  for at in reverse 0..path.size {
    invariant is_shifted(on.parts, before, path, given, at)
    invariant at == 0 or in_hand == before[path[at - 1]]

    exchange(edit on, edit stuck, path[at], edit in_hand)
  }
}
