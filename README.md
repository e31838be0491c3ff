# dispatcher

Matches jobs to worker threads that have different features, such as the phones of a testing lab. A job names the features that it needs of one worker, or of two at once. Until it starts, its assignment is tentative, and the dispatcher reshuffles assignments along augmenting paths so that a rare device isn't wasted on a job that anything could run.

Add it to a program with `stet add DIR lab/dispatcher`, where DIR is this folder.

## On one thread

```stet
import lab/dispatcher { Crew, Dispatcher, Features }

fn main() {
  (camera, gps, thermal) = (0, 1, 2)  // Features are small numbers, as many as you like.
  var lab = Dispatcher.new()
  rugged = lab.add_worker(Features.of([gps, thermal]))
  flagship = lab.add_worker(Features.of([camera, gps]))

  maps = lab.submit(Features.of([gps]))  // This is assigned to rugged.
  _ = lab.submit(Features.of([thermal]))  // Only rugged can run this, so maps moves.
  Console.print("maps moved: {lab.status(maps) == :assigned(Crew { first: flagship })}")

  selfie = lab.submit(Features.of([camera, thermal]))
  if lab.lacks(selfie)[0].lack is :features(missing) { Console.print("lacks {missing.list()}") }

  while lab.next_to_wake() is some(worker) {
    if lab.start(worker) is some(task) { Console.print("{worker} runs {task.job}") }
  }

  if lab.finish(rugged) is some(ending) { Console.print("{ending.job} {ending.outcome}") }
}
```

| Call | What it does |
|-|-|
| `add_worker(has)` | Adds an idle worker. |
| `set_features(worker, has)` | Replaces a worker's features, and says whether that was accepted. |
| `submit(needs)`, `submit_pair(first, second)` | Adds a job, and assigns it if it fits. Otherwise it waits, even if no worker could run it yet. |
| `next_to_wake()` | Returns each worker that has been given something to start. |
| `start(worker)` | Starts the worker's job, which is never moved after that. A pair starts on both workers when either calls this. |
| `finish(worker)` | Makes the worker idle, and returns the job's ending if it was the last to finish. |
| `withdraw(worker)` | Removes a worker, after its task if its job has started. An unstarted job keeps its turn. |
| `report_failure(worker)` | Removes a worker at once. A job that it had started ends as `:failed`, and isn't run again. |
| `cancel(job)` | Removes a job that hasn't started. |
| `status(job)` | Says whether a job is waiting, assigned, running, failing or ended, and on which workers. |
| `lacks(job)` | Says what each role of a waiting job is short of: features, a second suitable worker, an idle worker, or any worker at all. |
| `set_reservation_limit(limit)` | Lets that many waiting pairs each reserve a worker. It starts at 0. |
| `reservation_of(job)`, `reserved_for(worker)` | Says which worker a job has reserved and for which role, or which job has reserved a worker. |

Older jobs come first, and take workers from younger ones that haven't started. **Unless you set a reservation limit, a pair can wait indefinitely** while single-worker jobs keep the lab busy.

A job gets the least rare *free* worker that will do, which is one that's idle, and neither assigned nor reserved. A pair gets the best two, whichever role you write first. Of two choices, the better is the one whose rarer worker is less rare, and if those tie, the one whose other worker is.

**Separate jobs aren't reshuffled just to spare a rarer worker,** only to fit one more job in. Say that G {gps}, N {nfc} and R {gps, thermal} are idle, from the least rare. A job that needs nothing gets G, so a later one that needs gps gets R, though N and G would do. If a thermal job comes before they start, they do move.

## Changing a worker's features

```stet
import lab/dispatcher { Dispatcher, Features }

fn main() {
  (gps, nfc) = (0, 1)
  var lab = Dispatcher.new()
  phone = lab.add_worker(Features.of([gps]))
  _ = lab.submit(Features.of([nfc]))  // This waits.

  if lab.set_features(phone, Features.of([gps, nfc])) {
    while lab.next_to_wake() is some(worker) { Console.print("{worker} has a job") }
  }
}
```

The new set may have more features, fewer, others or none, and the worker keeps its id. The set counts at once, even if the worker is busy: in matching, in rarity, in which pairs are possible and in what a job lacks. Whatever now fits is assigned, and a job that loses its worker keeps its turn. In a pool, any thread may make the call, and the worker's own thread goes on serving.

It returns false, and changes nothing, if the worker has withdrawn or failed, even if it's still finishing its task. Giving a worker the set that it already has returns true, and changes nothing.

**A job that has started stays on its workers, even if one loses a feature that it needs.** That includes a pair that only its other worker has called `start` for. If the job mustn't go on, use `report_failure`.

## Letting pairs reserve a worker

```stet
import lab/dispatcher { Dispatcher, Features }

fn main() {
  nfc = Features.of([0])
  var lab = Dispatcher.new()
  lab.set_reservation_limit(1)  // A pool has this too. It can be changed at any time.
  busy = lab.add_worker(nfc)
  _ = lab.submit(nfc)
  _ = lab.start(busy)

  _ = lab.add_worker(nfc)
  pair = lab.submit_pair(nfc, nfc)
  younger = lab.submit(nfc)
  if lab.reservation_of(pair) is some(held) { Console.print("{pair} has reserved {held.worker}") }
  Console.print("{younger} waits: {lab.status(younger) == :waiting}")

  _ = lab.finish(busy)  // The pair is assigned to both workers.
}
```

A pair is *possible* if two different workers that haven't withdrawn or failed could take its roles. With a limit of N, each of the N oldest waiting possible pairs reserves one idle worker if it can, for its first role or else its second. It uses up its share of the limit even if it finds none.

A reservation moves to make room for any job, and gives way to older jobs, but a younger one can't take it away. The pair is still waiting, and the worker isn't woken. Once a possible pair is the oldest unstarted job that the lab could run, it's assigned by the time the tasks then running have finished, if no worker joins, leaves or has its features changed meanwhile.

**What it costs other jobs.** Up to N workers may stand idle while younger jobs that could use them wait, and `lacks` says that those jobs are short of an idle worker. So the lab gets less done, and the busier it is, the more that shows. Start with a limit of 1, and raise it if pairs wait for different kinds of worker.

bench/waits.stet simulates 40 phones, 8 of them with NFC, whose tasks take 5 minutes on average. Of the jobs, 3% are NFC pairs and 5% need one NFC phone. These are the mean waits in minutes, and limits of 2 and 4 give the same as 1.

| Load | Limit | NFC pairs | NFC jobs | Plain jobs |
|-:|-:|-:|-:|-:|
| 90% | 0 | 13.1 | 0.7 | 0.3 |
| 90% | 1 | 1.8 | 1.3 | 0.5 |
| 95% | 0 | 153.1 | 1.2 | 0.6 |
| 95% | 1 | 3.7 | 3.1 | 1.9 |
| 98% | 0 | weeks | 1.7 | 1.1 |
| 98% | 1 | 8.7 | 8.0 | 6.6 |

## On many threads

A `Pool` is a dispatcher behind a lock. Each job carries a value of your own type, and each worker's thread sleeps in `serve` until it has a job. Put `may use tasks` under the package's entry in your package.stet.

```stet
import cores
import lab/dispatcher { Features }
import lab/dispatcher/pool

locked port Lab = pool.Pool<Text>

fn main() {
  with Lab = pool.new() {
    nfc = Features.of([0])
    phones = [Lab.add_worker(nfc), Lab.add_worker(nfc)]
    cores.each(3, thread => {
      if thread < 2 {
        pool.serve(
          Lab,
          phones[thread],
          (task, name) => Console.print("{name}: {task.role}"),
        ) catch why {
          Log.line("{phones[thread]} has failed: {why}")
        }
      } else {
        _ = Lab.submit_pair(nfc, nfc, "tap to pay")
        if pool.next_report(Lab) is some(report) {
          Console.print("{report.order} {report.outcome}")
        }

        for phone in phones { Lab.withdraw(phone) }
      }
    })
  }
}
```

If the function that you give `serve` fails or panics, its worker is removed and its job is reported as failed. The same goes if the call of `serve` is canceled, or is stopped by a panic or a limit around it. demo/main.stet is a fuller program, which submits such a job again. Build it with `stet build demo/main.stet -o tmp/demo`.

## Speed

Sets of workers are bit masks, so one AND tests 64 workers for a feature. Waiting jobs are kept in blocks of 64, and a worker is tested against a whole block with a few vector instructions.

bench/lab.stet runs four million jobs through a busy lab, in a steady stream and in bursts of 100,000, with pairs, cancels, questions, and phones that come and go. These times are at reservation limit 0, and include the caller's own work. They were measured on one core of a shared machine, and vary by about a quarter from run to run.

| With 100 features | 64 phones | 1,000 phones |
|-|-:|-:|
| A job in the stream, with phones finishing one at a time | 0.16 µs | 0.18 µs |
| A job in a burst, likewise | 0.16 µs | 0.27 µs |
| A job in the stream, with up to a quarter of the lab finishing before any starts again | 0.25 µs | 0.35 µs |
| A job in a burst, likewise | 0.3 µs | 0.4 µs |
| The whole program's peak memory | 5.3 MB | 6.6 MB |

bench/threads.stet runs a million empty jobs through a pool of 64 threads in 1.3 to 3 s on four cores, which goes mostly on the lock and on waking threads. bench/main.stet and bench/odd.stet time other loads.

bench/deadlines.stet runs piles of 100,000 jobs or more in ways that are harder on the dispatcher. These times, and those in the list below, are from a machine that takes two or three times as long as the table above says.

| The load | Time |
|-|-:|
| 100,000 of the usual jobs on 1,000 phones, each started and finished as its phone is woken, at limit 0 or 1 | 1.7 to 2.5 s |
| 100,000 alike pairs for two phones at limit 1, with one phone reset or replaced after each | 0.6 s |
| 100,000 alike pairs for the scarce fifth of 1,000 phones, which are reset or replaced as they finish | 0.6 s |
| 200,000 jobs for five phones, likewise, of which the older half need five features that only one phone has | 0.3 to 0.9 s |

- **Jobs are fastest if each role needs at most four features, all numbered below 128.** Any other job gets the same answers more slowly. With up to twelve features each, a job takes about 2.5 µs on 64 phones and 7 µs on 1,000. Below 128, the numbers make little difference.
- An arrival takes a search or two for each worker that it needs, however many jobs are waiting, or a few more if it moves a pair or is one that may reserve a worker. A job that no worker could run when it arrives is set aside, and only looked at when a worker joins or its features change. With 100,000 such jobs, that can take 0.6 ms each time.
- **Start every woken phone before you finish the next, if you can.** Jobs that are assigned and not started have to be searched, so the first load above takes ten times as long or more. It takes 12 s with up to twelve features to a job.
- **A long pile of unlike pairs is slower.** If they wait while a phone that suits them is idle, each `finish` looks through them, 32 at a time. In bench/drains.stet, a pile of 20,000 takes about 0.3 s to run, and up to about 2 s, or several times that if each role needs six features. That grows with the square of the pile. If the pairs of the second load above are unlike, it takes 20 s, or 8 s at limit 0.
- Canceling an assigned job, or withdrawing its worker, may search all of the assigned jobs several times. With 1,000 phones, half of them yet to start their jobs, canceling 100,000 jobs from the oldest has taken up to 1.5 ms each, so cancel a pile from its youngest job. Any call that changes which pairs may reserve a worker makes the same search.
- Changing a worker's features costs about as much as withdrawing it and adding another, or less, and may make that search too. In bench/changes.stet, with up to 1,000 phones and 100,000 jobs, a change takes 4 to 25 µs on average. It takes about 20 µs in the third load above at limit 1, and 0.2 ms in the first, where nearly every phone has a job that it hasn't started.
- A worker that joins or is changed may look through the waiting jobs once, which takes about 25 µs for 100,000. It's spared that if one of the last few to leave or change had all of its features, as when a phone is reset or replaced.
- With a reservation limit of 4, bench/bursts.stet runs 100,000 jobs, a tenth paired, through 64 phones in 0.02 to 0.3 s, or about 0.5 s if unlike pairs pile up. The worst such pile that we found took 2 s, and 0.9 s at limit 0.
- **Keep the reservation limit small.** Each `finish` may look at every pair that's allowed to reserve. With all 10,000 allowed, those bursts take up to 13 s.
- A waiting job usually takes about 30 bytes for each worker that it needs, and an empty dispatcher about 18 KB.

## What's proved and what's tested

The claims to read are in dispatcher.stet, and terms.stet defines their words. They cover every sequence of calls on a `Dispatcher`, with ids that came from it. `stet doc FILE --code` prints a file without its proofs.

**Proved:**
- A job is only assigned to, or started on, workers that have, at that moment, every feature it was submitted with.
- A paired job is assigned two different workers or none. It starts on both as soon as either calls `start`, so the other's features are judged then, and not at its own call.
- A job that has started stays on its workers, and they're given nothing else. A worker only leaves it by finishing or failing, or because its partner failed before it had begun.
- A job is waiting or assigned until it's started or canceled, whichever workers withdraw or fail. It's never started twice, or after it was canceled, and its ending is returned just when its last worker leaves it.
- A worker's features are those that it was added with, or last given by `set_features`, which changes no other worker's. That call keeps every worker's id, and every job's id and age. It's refused just if the worker is gone or has withdrawn. If it's refused, or the set is the same, nothing changes at all.
- `status` says truly whether a job is waiting, assigned, started or ended, and on which workers. An old id never finds or cancels another job.
- A single-worker job is assigned **as it's submitted** if rearranging unstarted assignments and reservations could fit it in.
- No more workers are reserved than the limit, which starts at 0 and only changes when it's set. A reservation belongs to a waiting, possible pair, which has no other, and its worker suits the role. `reservation_of` and `reserved_for` say truly what's reserved.
- A reserved worker gets nothing from `start`, and `next_to_wake` doesn't return it.
- `lacks` has an entry just if the job is waiting. It only says `:any_worker` if there are no workers. It only says `:features` if no worker has all that the role needs, and then it names exactly what one of them is missing. Its other answers are only given for a role that some worker could do.
- A `Features` has exactly what was put in it, as `has`, `has_all` and `without` see it.
- When a `Pool` puts off waking a thread, it has another thread on record as coming to do it.

**Where the proofs stop.** They're about calls that return, and don't rule out a panic or a call that never ends. The rest is **only tested**:
- A job that's already waiting gets its workers as soon as it fits, and is never kept waiting by a younger one that hasn't started, also after a change of features. So does a pair as it arrives. The shortcuts that skip waiting jobs are proved not to lose or change one, but could still pass over one that fits.
- The right pairs reserve, for the right roles, and keep their reservations from younger jobs, and so **the oldest pair doesn't starve.** The claims would let nothing ever be reserved.
- A job or a reservation gets the least rare free worker that will do, and a pair the least rare two, whichever role is written first.
- The features that `lacks` names are the fewest, it lists the right roles, and it chooses rightly between `:another_worker` and `:idle_worker`.
- A job is `:failing` or `:failed` just if one of its workers failed.
- **`withdraw` takes a worker out of service,** so that it gets no more jobs, and nothing else does but a failure. The proved rules on refused changes, possible pairs and `lacks` take the dispatcher's word for which workers are in service.
- A `Features` gives the right numbers from `list` and `each`, and two with the same numbers are `==`. That's how `set_features` tells that a set is the same.
- `next_to_wake` returns every worker that has a job.
- Everything else about a pool, including that its wakes reach their threads, and that each job gets one report.

| Test | What it does |
|-|-|
| tests/model.tests | Checks every rule against a plain model, after each of many generated steps. It tries every two workers for each pair, and submits each pair both ways round. |
| tests/twins.tests | Compares every answer with a plain dispatcher's, down to the choice of worker and the order of wake-ups, in labs of up to 1,050 workers. It keeps using the ids of ended jobs and gone workers. |
| test/piles.stet | Checks piles of up to 2,500 jobs against a textbook matching, in 300 labs whose phones come and go. test/reserving_piles.sh does it again with a reservation limit that keeps changing, and test/changing_piles.sh with features that do too. |
| test/drains.sh | Times piles of 20,000 unlike pairs in 25 labs, at limits 0 and 4, and fails if one takes 1,000 times as long as single-worker jobs do. |
| test/bursts.sh | Times 20 bursts at limit 4, and fails if one takes over a second and also ten times as long as at limit 0. |
| test/changes.sh | Times changes of features in 16 labs, and fails if they take three times as long as withdrawing and adding workers does. |
| test/deadlines.sh | Runs the loads in the second table under Speed, and fails if one takes 10 s, or loses a job. |
| test/habits.sh | Times 56 drawn loads of those kinds, and fails if one takes 5 s more than 20 times as long as it does with prompt starts, no reservations and phones that stay. |
| tests/wakes.tests | Runs a pool under simulated orders of threads, and fails if one has work for 1 ms, which is too soon for a doze to hide a lost wake. It also cancels and stops threads at any moment. |
| test/threads.stet | Runs 100,000 jobs on 37 real threads, while workers fail, withdraw and have their features changed. |

**Checked at run time:** indexes, sums and some of the package's own bookkeeping, such as that a search never runs into a free worker that a waiting job could have had. A bug there panics, which in a pool ends the process.

A program that imports the package proves many of these claims again in its first `stet prove` or release, which takes about a minute on four cores.
