# dispatcher

This Stet package decides which worker should run which job, when the workers aren't all alike. It's made for places such as a testing lab, where each phone has its own features and each test needs some of them, sometimes on two phones at once.

You tell it about your workers and jobs, and it tells you which worker should start what. Until a job starts, the dispatcher may move it to another worker to make room, so that a rare device isn't wasted on a job that anything could run. Its main rules are proved, and [a section below](#whats-proved-and-whats-tested) says which ones are only tested.

## A first program

Make a program, and add this package to it. In place of `../dispatcher`, write the path from the new program to this folder.

```sh
stet new lab tool empty
cd lab
stet add ../dispatcher lab/dispatcher
```

Replace src/main.stet with this:

```stet
import lab/dispatcher { Crew, Dispatcher, Features }

fn main() {
  (camera, gps, thermal) = (0, 1, 2)  // Features are small numbers, which you choose.
  var lab = Dispatcher.new()
  rugged = lab.add_worker(Features.of([gps, thermal]))
  flagship = lab.add_worker(Features.of([camera, gps]))

  maps = lab.submit(Features.of([gps]))  // This is assigned to rugged.
  _ = lab.submit(Features.of([thermal]))  // Only rugged can run this, so maps moves.
  if lab.status(maps) == :assigned(Crew { first: flagship }) {
    Console.print("{maps} has moved to {flagship}")
  }

  selfie = lab.submit(Features.of([camera, thermal]))  // No phone has both, so this waits.
  if lab.lacks(selfie)[0].lack is :features(missing) {
    Console.print("{selfie} lacks the features {missing.list()}")
  }

  while lab.next_to_wake() is some(worker) {
    if lab.start(worker) is some(task) { Console.print("{worker} runs {task.job}") }
  }

  if lab.finish(rugged) is some(ending) { Console.print("{ending.job} {ending.outcome}") }
}
```

Then `stet run` prints:

```text
job 1 has moved to worker 2
job 3 lacks the features [0]
worker 1 runs job 2
worker 2 runs job 1
job 2 finished
```

That's the whole cycle: add workers, submit jobs, `start` each worker that `next_to_wake` returns, and call `finish` when its task is done. A `Dispatcher` never waits or runs anything itself. If each worker has a thread, a [`Pool`](#on-many-threads) does that cycle for you.

## The calls

A *pair* is a job for two workers at once, and each of them has one of its two *roles*.

| Call | What it does |
|-|-|
| `add_worker(has)` | Adds an idle worker. |
| `set_features(worker, has)` | Replaces a worker's features, and says whether that was accepted. |
| `submit(needs)`, `submit_pair(first, second)` | Adds a job, and assigns it if it fits. Otherwise it waits, even if no worker could run it yet. |
| `next_to_wake()` | Returns each worker that has been given something to start. |
| `start(worker)` | Starts the worker's job, which is never moved after that. A pair starts on both workers when either calls this. |
| `finish(worker)` | Makes the worker idle, and returns the job's ending if it was the last to finish. |
| `withdraw(worker)` | Removes a worker, after its task if its job has started. An unstarted job keeps its turn. |
| `report_failure(worker)` | Removes a worker at once. A job that it had started ends as `:failed`, and isn't run again. |
| `cancel(job)` | Removes a job that hasn't started. |
| `status(job)` | Says whether a job is waiting, assigned, running, failing or ended, and on which workers. |
| `lacks(job)` | Says what each role of a waiting job is short of: features, a second suitable worker, an idle worker, or any worker at all. |
| `set_reservation_limit(limit)` | Lets that many waiting pairs each reserve a worker. It starts at 0. |
| `reservation_of(job)`, `reserved_for(worker)` | Says which worker a job has reserved and for which role, or which job has reserved a worker. |

Older jobs come first, and take workers from younger ones that haven't started.

A job gets the least rare *free* worker that will do, which is one that's idle, and neither assigned nor reserved. A pair gets the best two, whichever role you write first. NOTES.md says exactly how rarity is judged.

## Changing a worker's features

```stet
import lab/dispatcher { Dispatcher, Features }

fn main() {
  (gps, nfc) = (0, 1)
  var lab = Dispatcher.new()
  phone = lab.add_worker(Features.of([gps]))
  _ = lab.submit(Features.of([nfc]))  // This waits.

  if lab.set_features(phone, Features.of([gps, nfc])) {
    while lab.next_to_wake() is some(worker) { Console.print("{worker} has a job") }
  }
}
```

The new set may have more features, fewer, others or none, and the worker keeps its id. The set counts at once, even if the worker is busy: in matching, in rarity, in which pairs are possible and in what a job lacks. Whatever now fits is assigned, and a job that loses its worker keeps its turn. In a pool, any thread may make the call, and the worker's own thread goes on serving.

It returns false, and changes nothing, if the worker has withdrawn or failed, even if it's still finishing its task. Giving a worker the set that it already has returns true, and changes nothing.

## Letting pairs reserve a worker

```stet
import lab/dispatcher { Dispatcher, Features }

fn main() {
  nfc = Features.of([0])
  var lab = Dispatcher.new()
  lab.set_reservation_limit(1)  // A pool has this too. It can be changed at any time.
  busy = lab.add_worker(nfc)
  _ = lab.submit(nfc)
  _ = lab.start(busy)

  _ = lab.add_worker(nfc)
  pair = lab.submit_pair(nfc, nfc)
  younger = lab.submit(nfc)
  if lab.reservation_of(pair) is some(held) { Console.print("{pair} has reserved {held.worker}") }
  Console.print("{younger} waits: {lab.status(younger) == :waiting}")

  _ = lab.finish(busy)  // The pair is assigned to both workers.
}
```

A pair is *possible* if two different workers that haven't withdrawn or failed could take its roles. With a limit of N, each of the N oldest waiting possible pairs reserves one idle worker if it can, for its first role or else its second. It uses up its share of the limit even if it finds none.

A reservation moves to make room for any job, and gives way to older jobs, but a younger one can't take it away. The pair is still waiting, and the worker isn't woken. Once a possible pair is the oldest unstarted job that the lab could run, it's assigned by the time the tasks then running have finished, if no worker joins, leaves or has its features changed meanwhile.

**What it costs other jobs.** Up to N workers may stand idle while younger jobs that could use them wait, and `lacks` says that those jobs are short of an idle worker. So the lab gets less done, and the busier it is, the more that shows. Start with a limit of 1, and raise it if pairs wait for different kinds of worker.

bench/waits.stet simulates 40 phones, 8 of them with NFC, whose tasks take 5 minutes on average. Of the jobs, 3% are NFC pairs and 5% need one NFC phone. These are the mean waits in minutes, and limits of 2 and 4 give the same as 1.

| Load | Limit | NFC pairs | NFC jobs | Plain jobs |
|-:|-:|-:|-:|-:|
| 90% | 0 | 13.1 | 0.7 | 0.3 |
| 90% | 1 | 1.8 | 1.3 | 0.5 |
| 95% | 0 | 153.1 | 1.2 | 0.6 |
| 95% | 1 | 3.7 | 3.1 | 1.9 |
| 98% | 0 | weeks | 1.7 | 1.1 |
| 98% | 1 | 8.7 | 8.0 | 6.6 |

## On many threads

A `Pool` is a dispatcher behind a lock. Each job carries a value of your own type, and each worker's thread sleeps in `serve` until it has a job. Put `may use tasks` under the package's entry in your package.stet.

```stet
import cores
import lab/dispatcher { Features }
import lab/dispatcher/pool

locked port Lab = pool.Pool<Text>

fn main() {
  with Lab = pool.new() {
    nfc = Features.of([0])
    phones = [Lab.add_worker(nfc), Lab.add_worker(nfc)]
    cores.each(3, thread => {
      if thread < 2 {
        pool.serve(
          Lab,
          phones[thread],
          (task, name) => Console.print("{name}: {task.role}"),
        ) catch why {
          Log.line("{phones[thread]} has failed: {why}")
        }
      } else {
        _ = Lab.submit_pair(nfc, nfc, "tap to pay")
        if pool.next_report(Lab) is some(report) {
          Console.print("{report.order} {report.outcome}")
        }

        for phone in phones { Lab.withdraw(phone) }
      }
    })
  }
}
```

If the function that you give `serve` fails or panics, its worker is removed and its job is reported as failed. The same goes if the call of `serve` is canceled, or is stopped by a panic or a limit around it. demo/main.stet is a fuller program, which submits such a job again. Build it with `stet build demo/main.stet -o tmp/demo`.

## Speed

On one core, the dispatcher usually spends under a microsecond on a job, with up to 1,000 workers and 100,000 jobs waiting. A change of features takes up to about 15 µs. A pool of 64 threads runs a million empty jobs in a few seconds. A waiting job takes about 30 bytes for each worker that it needs, and an empty dispatcher about 18 KB.

These loads are slower. The times are rough, and [bench/README.md](bench/README.md) has the details.

- **Jobs with many features.** A job takes up to ten times as long if a role needs more than four features, or any that's numbered 128 or more.
- **Workers that start late.** Start every woken worker before you finish the next, if you can. If 1,000 workers take turns to start and finish, 100,000 jobs take 1.5 s instead of 0.1 s. They take 10 s if they need up to twelve features each, and 30 s if each worker's features are also cleared and restored after every job, even with four.
- **A long pile of pairs whose needs all differ.** 20,000 take from 0.3 to 2 s, or several times that if each role needs six features, and the time grows with the square of the pile. If a worker that they need keeps dropping out, 100,000 take 7 s, or 16 s at a reservation limit of 1.
- **Reservations while workers keep changing.** If 100,000 alike pairs wait for the scarce fifth of 1,000 workers, and each worker's features are cleared and restored as it finishes, they take 6 s at a limit of 1, and 0.5 s at 0.
- **A large reservation limit.** Keep it small. With 10,000 pairs allowed to reserve, 100,000 jobs take up to 13 s.
- **Canceling a pile from its oldest job.** With hundreds of jobs assigned and not started, a cancel can take 1.5 ms, so cancel from the youngest. Withdrawing or changing an assigned worker, or changing which pairs may reserve, can cost as much.
- **Adding or changing a worker while many jobs wait.** With 100,000 waiting, a worker with a new set of features takes about 25 µs. If no worker could run those jobs, it can take 0.6 ms.

## Limits

- **Unless you set a reservation limit, a pair can wait indefinitely** while single-worker jobs keep the lab busy.
- **Use an id only with the dispatcher that it came from.** Nothing checks that, and an id from another dispatcher can act on the wrong job or worker.
- **Number your features from 0, and keep the numbers small.** Memory grows with the highest feature number. One phone with feature 20270108 takes over 1.2 GB.
- **A job that has started stays on its workers, even if one loses a feature that it needs.** That includes a pair that only its other worker has called `start` for. If the job mustn't go on, use `report_failure`.
- **Withdrawing a worker doesn't end a pair that has started.** If the pair's other worker has no thread to call `start`, the job stays running and can't be canceled, even after you withdraw that worker. Reporting that worker as failed does end it.
- **`lacks` names a pair's second role when either role would fit alone,** though a worker for the first might do. With a plain phone busy and an NFC phone idle, the pair (anything, NFC) is told that its NFC role lacks an idle worker, but it's assigned once the plain phone finishes.
- **Separate jobs aren't reshuffled just to spare a rarer worker,** only to fit one more job in. Say that G {gps}, N {nfc} and R {gps, thermal} are idle, from the least rare. A job that needs nothing gets G, so a later one that needs gps gets R, though N and G would do. If a thermal job comes before they start, they do move.
- **A bug in the package panics, which in a pool ends the process.** Indexes, sums and some of its own bookkeeping are checked at run time, and not proved.

## What's proved and what's tested

A proved rule holds for every sequence of calls on a `Dispatcher`, with ids that came from it, and `stet prove` checks that. A tested rule has only been seen to hold in the cases that the tests try. The claims that are proved are in dispatcher.stet, and terms.stet defines their words.

These rules are **proved**:
- A job is only assigned to, or started on, workers that have, at that moment, every feature it was submitted with.
- A paired job is assigned two different workers or none. It starts on both as soon as either calls `start`, so the other's features are judged then, and not at its own call.
- A job that has started stays on its workers, and they're given nothing else. A worker only leaves it by finishing or failing, or because its partner failed before it had begun.
- A job is waiting or assigned until it's started or canceled, whichever workers withdraw or fail. It's never started twice, or after it was canceled, and its ending is returned just when its last worker leaves it.
- A worker's features are those that it was added with, or last given by `set_features`, which changes no other worker's. That call keeps every worker's id, and every job's id and age. It's refused just if the worker is gone or has withdrawn. If it's refused, or the set is the same, nothing changes at all.
- `status` says truly whether a job is waiting, assigned, started or ended, and on which workers. An old id never finds or cancels another job.
- A single-worker job is assigned **as it's submitted** if rearranging unstarted assignments and reservations could fit it in.
- No more workers are reserved than the limit, which starts at 0 and only changes when it's set. A reservation belongs to a waiting, possible pair, which has no other, and its worker suits the role. `reservation_of` and `reserved_for` say truly what's reserved.
- A reserved worker gets nothing from `start`, and `next_to_wake` doesn't return it.
- `lacks` has an entry just if the job is waiting. It only says `:any_worker` if there are no workers. It only says `:features` if no worker has all that the role needs, and then it names exactly what one of them is missing. Its other answers are only given for a role that some worker could do.
- A `Features` has exactly what was put in it, as `has`, `has_all` and `without` see it.
- When a `Pool` puts off waking a thread, it has another thread on record as coming to do it.

**Where the proofs stop.** They're about calls that return, and don't rule out a panic or a call that never ends. The rest is **only tested**:
- A job that's already waiting gets its workers as soon as it fits, and is never kept waiting by a younger one that hasn't started, also after a change of features. So does a pair as it arrives. The shortcuts that skip waiting jobs are proved not to lose or change one, but could still pass over one that fits.
- The right pairs reserve, for the right roles, and keep their reservations from younger jobs, and so **the oldest pair doesn't starve.** The claims would let nothing ever be reserved.
- A job or a reservation gets the least rare free worker that will do, and a pair the least rare two, whichever role is written first.
- The features that `lacks` names are the fewest, it lists the right roles, and it chooses rightly between `:another_worker` and `:idle_worker`.
- A job is `:failing` or `:failed` just if one of its workers failed.
- **`withdraw` takes a worker out of service,** so that it gets no more jobs, and nothing else does but a failure. The proved rules on refused changes, possible pairs and `lacks` take the dispatcher's word for which workers are in service.
- A `Features` gives the right numbers from `list` and `each`, and two with the same numbers are `==`. That's how `set_features` tells that a set is the same.
- `next_to_wake` returns every worker that has a job.
- Everything else about a pool, including that its wakes reach their threads, and that each job gets one report.

| Test | What it does |
|-|-|
| tests/model.tests | Checks every rule against a plain model, after each of many generated steps. It tries every two workers for each pair, and submits each pair both ways round. |
| tests/twins.tests | Compares every answer with a plain dispatcher's, down to the choice of worker and the order of wake-ups, in labs of up to 1,050 workers. It keeps using the ids of ended jobs and gone workers. |
| test/piles.stet | Checks piles of up to 2,500 jobs against a textbook matching, in 300 labs whose phones come and go. test/reserving_piles.sh does it again with a reservation limit that keeps changing, and test/changing_piles.sh with features that do too. |
| tests/wakes.tests | Runs a pool under simulated orders of threads, and fails if one has work for 1 ms, which is too soon for a doze to hide a lost wake. It also cancels and stops threads at any moment. |
| test/threads.stet | Runs 100,000 jobs on 37 real threads, while workers fail, withdraw and have their features changed. |
| test/scale.stet | Runs a million waiting jobs, and a chain of 2,000 moves. |
| The other scripts in test/ | Run the first program above, and the five checks of speed that bench/README.md lists. |

A program that imports the package proves many of these claims again in its first `stet prove` or release, which takes a few minutes on four cores.

## Working on the package

`stet test` runs the tests, in under a minute. Before a change lands, run `stet prove --thorough` and `stet test --thorough --scripts`, which can take half an hour. NOTES.md has the rules that a change has to keep, and [parts/README.md](parts/README.md) is a map of the code.
