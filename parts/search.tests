// Worker n has features n and n + 1. The first workers are taken, each by a part that needs the
// feature which it shares with the next worker, and whose ticket is given.
fn chain(workers: Size, tickets: [Ticket]) -> Board {
  var board = Board {}
  for worker in 0..workers {
    board.roster.add(worker, Features.of([worker, worker + 1]))
    if tickets.get(worker) is some(ticket) {
      job = Job { slot: worker, ticket }
      board.parts.push(Part { job, role: :first, needs: Features.of([worker + 1]) })
      board.taken.add(worker)
    } else {
      board.parts.push(none)
      board.free.add(worker)
    }
  }

  board
}

fn Search.path(edit self, board: Board, feature: Size, ticket: Ticket) -> List<Size>? {
  var path = List<Size>()
  if @find_path(board, Features.of([feature]), ticket, edit path) { path } else { none }
}

test "a path follows a chain of moves to a free worker" {
  var search = Search.new()
  expect search.path(chain(4, [1, 2, 3]), 3, 9) == [3]
  expect search.path(chain(4, [1, 2, 3]), 0, 9) == [0, 1, 2, 3]
  expect search.path(chain(4, [1, 2, 3]), 7, 9) is none
}

test "a younger part gives way only if no free worker is in reach" {
  var search = Search.new()
  expect search.path(chain(4, [6, 8, 7]), 0, 5) == [0, 1, 2, 3]
  expect search.path(chain(3, [6, 8, 7]), 0, 5) == [0, 1]
  expect search.path(chain(3, [6, 8, 7]), 0, 9) is none
}

test "what stops a young job doesn't stop an older one" {
  board = chain(3, [6, 8, 7])
  var search = Search.new()
  expect search.path(board, 0, 9) is none
  search.remember_stuck(9)
  expect search.path(board, 0, 10) is none and search.visits.is_empty()
  expect search.path(board, 0, 5) == [0, 1]
}
