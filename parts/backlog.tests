import ../features { Features }

// Each of 16 jobs has a fixed request, and there are two kinds of single job and two of pair.
fn request_of(slot: Size) -> Request {
  first = Features.of([slot % 2])
  Request { first, second: if slot % 4 < 2 { none } else { first } }
}

// Slots aren't in order of age.
fn job_in(slot: Size) -> Job { Job { slot, ticket: slot * 7 % 16 + 1 } }

test "it finds the oldest job of each line, however they came and went" (toggles: List<u8>) {
  var backlog = Backlog.new(), waiting = Set<Size>()
  for toggle in toggles {
    slot = Size(toggle % 16)
    if waiting.swap_remove(slot) {
      backlog.remove(job_in(slot), request_of(slot))
    } else {
      waiting.add(slot)
      backlog.add(job_in(slot), request_of(slot))
    }

    expect backlog.is_empty() == waiting.is_empty()
    for kind in 0..4 {
      signature = u64(1) << (kind % 2)
      found = if kind < 2 {
        backlog.find_single(0, first => first == signature)
      } else {
        backlog.find_pair(0, 99, (first, second) => first == signature and second == signature)
      }

      line = waiting.keys().filter(each => each % 4 == kind).map(job_in)
      expect found == line.min_by(job => job.ticket)
    }
  }
}

test "a search keeps between its two tickets" {
  var backlog = Backlog.new()
  for slot in 0..4 {
    backlog.add(Job { slot, ticket: slot + 1 }, request_of(slot))
  }

  expect backlog.find_single(1, _ => true)?.ticket == 2
  expect backlog.find_pair(3, 9, (_, _) => true)?.ticket == 4
  expect backlog.find_pair(3, 4, (_, _) => true) is none
}
