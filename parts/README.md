# The parts

None of these modules is public. ../core.stet drives the two main ones: the `Matching` has the jobs that are assigned or entitled to reserve a worker, and the `Backlog` has the rest of those that haven't started.

| Module | Its parts | What it rests on |
|-|-|-|
| matching | pairing, reservations, sparing | board, roster, ranking and holders know the workers. search finds paths, and dead_ends remembers where it found none. |
| backlog | filing, settling, single_scans, pair_scans, entitlement, strain | queue, block, lines and stranded keep the jobs. pass, prospects and crowds last for one pass over a queue. |

dorm and stops are for the pool. proofs/ has the terms that each module's claims use, and its lemmas.

## The shortcuts

After a change, the backlog makes a *pass* over its queues, from the oldest job, to find one that fits. Eight shortcuts let it skip most of the workers and jobs. None may change an answer, so each has to end as soon as what it says could be false. Ending early only costs time.

These three skip **workers**.

| Shortcut | What it says | It starts when | It ends when |
|-|-|-|-|
| Stuck workers (search.stet) | No path through these workers reaches a free one. That goes for a job of any age, though an old one may still bump their parts. | A search for a free worker fails, unless it's a trial. | One of them gets another part, a worker that could do one of their parts becomes free, or any worker joins. All are then forgotten. |
| Dead ends (dead_ends.stet) | These workers have no room even by bumping, for a job that's no older than some ticket. | A part finds no room, and the next search for it would be long. | A worker that could do one of their parts becomes free or is given a part, which leaves the layers for older tickets alone. A worker that joins ends them all. |
| Crowds (crowds.stet) | These workers have room for one more part between them, so a pair can't have two of them. | A pair's leader finds room and leaves none for its follower, in a pass that has had many tries or has dead ends. | The pass ends. |

These three skip **jobs that stay in the queue**.

| Shortcut | What it says | It starts when | It ends when |
|-|-|-|-|
| Watches (block.stet) | This job needs a worker for the watched lane, so it's skipped while the pass has none open that could do it. | The job is tried in vain. | The job leaves, its block is rewritten, the pair comes to watch its other lane instead, or the sets of workers get wider. A worker that joins is just added to those that are wanted. |
| Bookmarks (queue.stet) | This worker can do the choosy role of no job that's older than some ticket. | A long pass tries a leap. | A job that the worker could do comes back behind it, which winds it back. A worker that joins has none, unless it inherits one from a worker that had all of its features. |
| `possible_from` (entitlement.stet) | No pair in the queue that's older than this ticket is possible. Only the search for a pair to entitle goes by it. | That search passes over impossible pairs. | An older possible pair is filed, which winds it back, or any worker joins, which resets it. |

These two take **jobs out of the queue**.

| Shortcut | What it says | It starts when | It ends when |
|-|-|-|-|
| Lines (lines.stet) | This pair has the same needs as an older one, so it can't fit before that does. | Passes over the pairs have been slow (strain.stet). | The pair at the front of its line leaves the backlog, which brings back the next. |
| Stranding (stranded.stet) | No workers on the roster could run this job, even if all were free. | The job is filed, or is moved as blocks merge. When passes have been slow, the pairs behind `possible_from` go too. | A worker joins that makes it runnable. |

A worker whose features change counts as leaving and joining again.
