# Benchmarks

Build one from the project's top, and then run it. `stet run` doesn't optimize, so its times mean little.

```sh
stet build bench/lab.stet -o tmp/lab
tmp/lab 64 100 4000000
```

**Five are checks.** `stet test --scripts` runs each through the script of the same name in test/, and fails if it's too slow.

| Check | What it runs | It fails if |
|-|-|-|
| bursts.stet | 20 bursts of 100,000 jobs on 64 phones, at reservation limit 4 | one takes over a second, and also ten times as long as at limit 0. |
| changes.stet | Changes of features in 16 labs | they take over 0.1 s, and also three times as long as withdrawing and adding workers. |
| deadlines.stet | Piles of 100,000 jobs or more that were once slow | one takes 10 s, or loses a job. |
| drains.stet | Piles of 20,000 unlike pairs in 25 labs, at limits 0 and 4 | one takes 1,000 times as long as single-worker jobs do. |
| habits.stet | 56 drawn loads, of the kinds in deadlines.stet | one takes 5 s more than 20 times as long as with prompt starts, no reservations and phones that stay. |

**Five only print times.**

| Benchmark | Its arguments | What it times |
|-|-|-|
| lab.stet | `PHONES FEATURES JOBS [LIMIT] [MIX]` | A busy lab, with pairs, cancels, questions, and phones that come and go. |
| main.stet | `WORKERS JOBS` | Submitting, running and canceling jobs, each by itself. |
| odd.stet | | Tiny labs, growing labs, and jobs that have to pass a pile. |
| threads.stet | `JOBS` | A pool of 64 threads, with jobs that do nothing. |
| waits.stet | | How long jobs wait at each reservation limit, in simulated minutes. |

The other three files are shared. caller.stet submits an `Order` and starts the woken phones, fleet.stet makes up phones and jobs, and load.stet runs a `Load` for deadlines.stet and habits.stet.

## Times

These are from one shared machine with four cores, and vary by about a quarter from run to run. They include the caller's own work. The reservation limit is 0 unless a row gives another.

| A job in lab.stet, with 100 features | 64 phones | 1,000 phones |
|-|-:|-:|
| In a steady stream, with phones finishing one at a time | 0.3 µs | 0.35 µs |
| In a burst of 100,000, likewise | 0.3 µs | 0.6 µs |
| In a stream, with up to a quarter of the lab finishing before any starts again | 0.55 µs | 0.75 µs |
| In a burst, likewise | 0.55 µs | 0.7 µs |
| Over all four, if a job needs up to twelve features (`fussy`) | 2 µs | 6 µs |

| From | The load | Time |
|-|-|-:|
| threads.stet | A million empty jobs, whose time goes mostly on the lock and on waking threads | 3.5 s |
| bursts.stet | 100,000 jobs at limit 4, a tenth of them paired | 0.02 to 0.4 s |
| changes.stet | One change of features, with up to 1,000 phones and 100,000 jobs | 3 to 15 µs |
| drains.stet | A pile of 20,000 unlike pairs | usually 0.3 s, and up to 2 s |
| deadlines.stet | 100,000 of the usual jobs on 1,000 phones, each started and finished as its phone is woken, at limit 0 or 1 | 1.2 to 1.7 s |
| deadlines.stet | 100,000 alike pairs for two phones at limit 1, with one phone reset or replaced after each | 0.3 to 0.6 s |
| deadlines.stet | 100,000 alike pairs for the scarce fifth of 1,000 phones, which are reset or replaced as they finish | 0.3 to 0.6 s |
| deadlines.stet | 200,000 jobs for five phones that are reset or replaced, of which the older half need five features that only one phone has | 0.2 to 0.9 s |

## Loads that are still slow

No check runs these. Each has 100,000 jobs, was timed on the same machine, and can be written as a `Load`. To reset a phone is to change its features to none and back.

| The load | Time |
|-|-:|
| The usual jobs on 1,000 phones, run `:as_woken` with up to twelve features to a job | 10 s |
| The usual jobs on 1,000 phones, run `:as_woken` with each phone reset as it finishes | 31 s |
| Unlike pairs for two phones, with one phone reset after each | 7 s, or 16 s at limit 1 |
| Alike pairs for the scarce fifth of 1,000 phones, which are reset as they finish, at limit 1 | 6 s |

Started promptly and left alone, the usual jobs take 0.07 s.

## What each call costs

The figures here were taken earlier, some on a machine two or three times as fast, so read them as rough.

- An arrival takes a search or two for each worker that it needs, however many jobs are waiting. It takes a few more if it moves a pair, or is one that may reserve a worker.
- While unlike pairs wait and a phone that suits them is idle, each `finish` looks through them, 32 at a time. A pile takes several times as long if each role needs six features. The worst pile that we found for bursts.stet took 2 s at limit 4, and 0.9 s at limit 0.
- Each `finish` may look at every pair that's allowed to reserve. With all 10,000 allowed, a burst of bursts.stet takes up to 13 s.
- Canceling an assigned job, or withdrawing its worker, may search all of the assigned jobs several times. So may a change of features, and any call that changes which pairs may reserve. With 1,000 phones, half of them yet to start their jobs, canceling 100,000 jobs from the oldest has taken up to 1.5 ms each.
- A worker that joins or is changed may look through the waiting jobs once, which takes about 25 µs for 100,000. It needn't if one of the last few to leave or change had all of its features, as when a phone is reset or replaced.
- A job that no worker could run is set aside, and only looked at when a worker joins or is changed. With 100,000 such jobs, that can take 0.6 ms each time.
- The whole of lab.stet peaks at 5.3 MB with 64 phones, and 6.6 MB with 1,000.
