# Reviews

## 2027-01-08, at fbf1dbc

I found two bugs, both of speed, and no wrong answer, lost job or panic. Times are from `stet build`, on a shared machine with four cores.

### Bugs

**1. With a reservation limit, a pile of pairs takes minutes if a phone that they need keeps dropping out.**
- Input: set the limit to 1, add A {nfc} and B {nfc}, and submit 100,000 pairs (nfc, nfc). Until all have run: start both phones, finish both, change A to {}, and change it back to {nfc}. That's a phone whose NFC is reset after each test.
- Right: about as long as at limit 0, where the same calls take 0.34 s. Only one pair may reserve, and README.md puts a change at 4 to 25 µs with 100,000 jobs. Its warnings are about unlike pairs and large limits, and this has neither.
- Seen: **720 s**. Piles of 5,000, 10,000 and 20,000 took 1.7, 9 and 32 s, so it grows with the square. Withdrawing A and adding another, as for a reboot, is as slow: 30 s for 20,000, against 0.013 s at limit 0.

**2. A caller that runs each job as `next_to_wake` returns it takes 1,000 times as long, if some jobs are pairs.**
- Input: add the 1,000 phones of `Fleet.new(1000, 100, :usual)` in bench/fleet.stet, and submit 300,000 of its `order()`s, a tenth of which are pairs. The limit is 0, and nothing is canceled or changed. Then run `while lab.next_to_wake() is some(w) { if lab.start(w) is some(_) { _ = lab.finish(w) } }`, the plainest loop for one thread.
- Right: under a second. The same jobs take 0.19 s if every woken phone starts before the next one finishes, and README.md gives 0.3 to 0.4 µs for a job in a burst. Its warning about unlike pairs allows 20,000 of them 1.5 s, and here just 1,250 take 4.4 s.
- Seen: **247 s**. With 12,500, 25,000 and 100,000 jobs it took 4.4, 14 and 78 s. 100,000 took 16 s on 300 phones, 2 s on 64, and 0.09 s on 1,000 with no pairs. Limits of 1 and 4 are about as slow. A pool with 1,000 serving tasks ran a similar pile in 0.06 s.

### For the owner to decide
I saw each of these. README.md, NOTES.md or a comment allows them, but they could hurt a user.
- **A phone can be handed a task after it has lost the feature.** Pair (nfc, nfc) is assigned to A and B. A calls `start`, B is changed to {}, and B's `start` still returns the task. This is NOTES.md's open question.
- **By default a pair can starve.** At limit 0, an NFC pair was still waiting after 10,000 younger jobs had run on its two phones.
- **The rarest phone can be used when a reshuffle would spare it.** Idle, from least rare: G {gps}, N {nfc} and R {gps, thermal, camera}. Submit a job that needs nothing, and then one that needs gps. They go to G and R, and N stays idle, though N and G would do.
- **`lacks` can point at the wrong kind of phone.** With the only NFC phone idle and a plain one busy, pair ({}, nfc) is told that its NFC role needs an idle worker. Any second phone would do.
- **An id from another dispatcher acts on the wrong job.** Given the first job of one lab, another lab's `cancel` returns true and removes its own first job. Only a comment in dispatcher.stet warns of it.
- **Jobs that nothing can run slow down changes.** With 100,000 jobs that need two features which no phone has together, changing a phone that has one of them took 0.6 ms each time.

### What else I tried
- test/piles.stet on 5,000 new labs with changing features, 3,000 of them with reservations. The comparison of tests/twins.tests on 40 new labs of 17 to 70 phones. All agreed.
- 600 timed labs of 4 to 1,000 phones and 100,000 jobs, with changes, cancels, slow phones and late starts. None panicked. Canceling 100,000 jobs from the oldest, which README.md warns of, took only 0.1 s in my lab.
- A pool on 13 real threads, whose workers fail, withdraw, change each other's features, and are canceled or stopped by panics. Of 12 million jobs, each got one report with its own order, or was still there to cancel.
- Programs that import the package: README.md's four examples run and prove, in 95 s, and the pool's test above releases.

## 2027-01-08, at ff91a7b

A second review of the same code, which looks where the first didn't. I found three more bugs: one wrong choice of phone, and two of speed. All three show at reservation limit 0. No job was lost and nothing panicked. Times are from `stet build`, on a shared machine with four cores.

### Bugs

**1. A pair takes the rarest phone when two commoner ones are idle, depending on which role is written first.**
- Input: number thermal 0, nfc 1 and gps 2. Add G {gps}, N {nfc} and R {gps, thermal}, which is their order from least rare. Submit pair ({}, gps), and start it. Then submit a job that needs thermal.
- Right: the pair gets N and G, and the thermal job gets R. NOTES.md says that "a pair that's assigned gets the least rare workers that will do", and SPEC.md that a rare device isn't wasted.
- Seen: **the pair gets G and R, and the thermal job waits while N is idle**, at limit 1 too. Written as (gps, {}), the same pair gets G and N, and the thermal job gets R at once. The first review left the like for two separate jobs to the owner, but for a pair NOTES.md rules it out.

**2. While alike pairs wait for a scarce phone, changing an idle phone and back can take a fifth of a second.**
- Input: add 1,000 phones {1, 2, 3, 4}, of which every fifth also has feature 0. Submit 100,000 pairs ({0, 1, 2, 3, 4}, {1, 2, 3, 4}). Until all have run, start every woken phone, and finish the one that has run longest. After every 100th finish, change that phone to {} and back.
- Right: a second or two. It takes 1.1 s without the changes, and README.md puts a change at 4 to 25 µs in a lab and a pile of this size. Its warnings are about unlike pairs and about searching the assigned jobs, and these pairs are all alike and waiting.
- Seen: **433 s**, for 2,000 such resets, and 21 s on 40 phones. It needn't be five features. With phones {0, 1} and {1}, pairs ({0, 1}, {1}) and a reset after every finish, it took **88 s**, against 0.17 s with none. There, withdrawing each phone after its `finish` and adding another took 125 s, but withdrawing it just before took 0.7 s.

**3. Single-worker jobs that need five features take 60 times as long if the scarce one has the lowest number, and phones are replaced.**
- Input: add one phone {0, 1, 2, 3, 4} and four {1, 2, 3, 4}. Submit 100,000 jobs that need {0, 1, 2, 3, 4}, and then 100,000 that need {1, 2, 3, 4}. Run them as in bug 2, but withdraw each phone just before its `finish`, and then add one like it. That's a fresh phone for each test.
- Right: about 1.7 s, which is what the same calls take with feature 0 renumbered as 9. README.md allows a job with many features to be slower, but gives 1.5 to 7 µs for one with up to twelve.
- Seen: **101 s**, or 500 µs a job. Totals of 50,000 and 100,000 jobs took 6.5 and 25 s, so it grows with the square. Changing each phone to {} and back took 106 s, and leaving the phones alone 0.9 s.

### For the owner to decide
I saw each of these. README.md or a comment allows them, but they could hurt a user.
- **Withdrawing a phone whose thread never came up can leave a pair without a report.** In a pool, add A and B, submit a pair, and serve only A, which runs its half. Withdraw B. The pair stays `running`, can't be canceled and gets no report, until B is reported as failed.
- **One large feature number takes a lot of memory.** A single phone with feature 20270108, such as a build's date, took 1.2 GB. A thousand phones with feature 1,000,000 took 433 MB. README.md says only that features are small numbers.

### What else I tried
- 1,600 timed labs of 3 to 1,000 phones and 100,000 jobs, each stopped after about a second. They had jobs pinned to one phone, jobs submitted a suite at a time, features numbered past 1,000, and phones reset after each task. Bugs 2 and 3 came from these.
- test/piles.stet on 120 new labs of 1,020 to 8,200 workers, all but 16 or fewer of them busy throughout, with reservations and changing features. All agreed.
- Pools with an optional order and an empty one, a task that waits for a job in a second pool, and a pool behind a `shared port`.
- A deadline around `serve` with jobs still waiting, and a CPU limit two units out that stops half of a pair. Each failed just the job that it interrupted.
- Up to 10,000 tasks that each submit a job and wait for a report, with no slowing. A million workers that each join, run one 10 KB order and leave, with no growth in memory.
