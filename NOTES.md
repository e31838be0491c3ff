# Notes

## Rules that must always hold
The tests cite these by number.

1. Up to the moment that it starts, my job only goes to a worker that has every feature I asked for.
2. My paired job gets two different workers or none.
3. My single-worker job isn't left waiting if rearranging unstarted assignments and reservations could fit it. The one exception is that it can't take a reservation away from an older pair.
4. Once my job is running, it stays on its workers, and they're given nothing else. That holds even if one loses a feature that I asked for, and even if it's a pair's partner that hasn't begun.
5. My job is never lost or started twice, whenever workers withdraw or fail.
6. My job is never kept waiting by a younger one that hasn't started.
7. When I ask what my waiting job lacks, the answer is true.
8. With a reservation limit of 1 or more, once my possible pair is the oldest unstarted job that the lab could run, it's assigned by the time the tasks then running have finished, if no worker joins, leaves or has its features changed meanwhile.
9. No more workers are reserved than the limit, and none for a pair that isn't possible. A reservation alone never starts anything.
10. Changing a worker's features never changes its id, or any job's turn. If the change is refused, or the set is the same, nothing changes at all.
11. My pair gets the least rare two of its own workers and the free ones that will do, whichever role I write first. Of two choices, the better is the one whose rarer worker is less rare, and if those tie, the one whose other worker is.

## Other rules
- Rarity is judged among the workers that haven't withdrawn, running or not. Of two workers, the rarer has the rarest feature that only one of them has, and between equally rare features the lower number counts as rarer. When a third worker joins, leaves or is changed, that can alter which of two is the rarer, but that alone moves no job between them.
- A new pair moves no other job if two free workers will do. An assigned pair may move, and its workers may trade roles, when that spares a rarer worker.
- A job is placed afresh when the features of its assigned or reserved worker change. So it may move even if the worker still suits it, and if it stays, the worker may be woken again. A pair is also placed afresh as it's assigned, so the worker that it had reserved may take its other role, or neither.
- Each worker of a pair is idle again as soon as it finishes its own task, and doesn't fail the job if it fails after that. The two threads don't wait for each other, so a job that needs them in step has to arrange that.
- If a paired job's worker fails, a partner that hasn't called `start` is let off, and one that has stays busy until it finishes.
- Withdrawing a worker that's gone, or reporting it as failed, does nothing.
- In a pool, a worker that finishes a task starts its next in the same step, if one fits.
- In a pool, a thread that has been waiting for under 10 ms may be woken by another of the pool's threads. If that one is held up, the sleeper finds its job or report by itself when the 10 ms are over.
