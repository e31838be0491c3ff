# Notes

## Open questions about the spec
None.

## Rules that must always hold
1. Up to the moment that it starts, my job only goes to a worker that has every feature I asked for.
2. My paired job gets two different workers or none.
3. My single-worker job isn't left waiting if rearranging unstarted assignments and reservations could fit it. The one exception is that it can't take a reservation away from an older pair.
4. Once my job is running, it stays on its workers, and they're given nothing else. That holds even if one loses a feature that I asked for, and even if it's a pair's partner that hasn't begun.
5. My job is never lost or started twice, whenever workers withdraw or fail.
6. My job is never kept waiting by a younger one that hasn't started.
7. When I ask what my waiting job lacks, the answer is true.
8. With a reservation limit of 1 or more, once my possible pair is the oldest unstarted job that the lab could run, it's assigned by the time the tasks then running have finished, if no worker joins, leaves or has its features changed meanwhile.
9. No more workers are reserved than the limit, and none for a pair that isn't possible.
10. A reservation alone never starts anything.
11. Changing a worker's features never changes its id, or any job's turn.
12. A change that's refused, or that gives a worker the set it already has, changes nothing.
13. My pair gets the least rare workers that will do, whichever role I write first. Of two choices, the better is the one whose rarer worker is less rare, and if those tie, the one whose other worker is. The choice is among its own workers and the free ones, which are idle and neither assigned nor reserved.

## Other rules
- When an idle worker's features change, the job that it was assigned or reserved for is placed afresh. So that job may move even if the worker still suits it, and if it stays, the worker may be woken again.
- A change of features can alter which of two other workers is the rarer, as a worker joining or leaving can. That alone moves no job between them.
- In a pool, a worker whose `serve` has been canceled or stopped has failed, so a change of its features is refused.
- Rarity is judged among the workers that haven't withdrawn, running or not. Of two workers, the rarer has the rarest feature that only one of them has, and between equally rare features the lower number counts as rarer.
- A pair that's assigned is placed afresh, so the worker that it had reserved may take its other role, or neither.
- A new pair moves no other job if two free workers will do. An assigned pair may move, and its workers may trade roles, when that spares a rarer worker.
- Each worker of a pair is idle again as soon as it finishes its own task. The two threads don't wait for each other, so a job that needs them in step has to arrange that.
- If a paired job's worker fails, a partner that hasn't called `start` is let off, and one that has stays busy until it finishes. A worker that fails after finishing its own task doesn't fail the job.
- Withdrawing a worker that's gone, or reporting it as failed, does nothing.
- In a pool, a thread that has been waiting for under 10 ms may be woken by another of the pool's threads. If that one is held up, the sleeper finds its job or report by itself when the 10 ms are over.
- In a pool, a worker that finishes a task starts its next in the same step, if one fits.
