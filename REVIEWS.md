# Reviews

## 2027-01-09, after narrowing was added (4607b85)
I found no wrong answer, and two bugs in how long a narrowing takes. Both need the grant to have a
growth waiting.

### What I tried
- A plain model of my own, on crowded grids of 4 to 64 records with up to 50 callers. In 30,000 runs
  of 1,500 steps, it agreed on every grant, blocker, sample, circle and check. That took in 3.9
  million narrowings, and 4,200 more that were refused as deadlocks.
- 1.8 million jobs that grow, narrow and block, as 12 tasks on four real threads. No two clashed and
  none hung. Those that lock in rising order were never told of a deadlock.
- Both ends of the 64-bit range, 129 categories, empty names, long names that differ only in the
  middle, negative timeouts, and timeouts behind a grant that keeps narrowing.
- README's two samples, which build, and the ticket's case 8 with one thing changed at a time.

### Bugs
**1. A narrowing doesn't return while other threads keep retrying a growth.** The only field is id,
from 1 to 1,000,000, and there are four threads.

- D writes id 9, and keeps it. A writes ids 1 to 2.
- Three other threads each read id 3, and then go round a loop of
  `grant.grow([:reading(:exactly("id", 9))], 1ms) catch GaveUp(_) {}`.
- 10,000 requests wait to write id 2. Then A asks to grow by writing ids 2 to 3, and waits.
- A narrows to writing id 1.

It should succeed at once, and let the first of the 10,000 in. There's no circle, and the ticket,
README.md and NOTES.md all say that a narrowing never waits. With nobody retrying, it takes 8 ms.

It returned only when the three threads stopped: after 19 s in each of three runs, and after **149
s** when they went on for that long. It's sensitive to timing. With a timeout of 5 ms it took from
0.1 to 7 s, with one thread retrying from 0.3 to 8 s, and with a queue of 2,000 it took 0.4 s.
README.md says that the search may be repeated, but not that it may never end.

**2. A narrowing that gives nothing back takes 11 s and 4.7 GB.** The fields are id and price, each
from 1 to 1,000,000.

- A writes the 10,000 even ids from 2 to 20,000, as an `:any_of` of `:exactly`.
- B writes {id: 1, price: 2}.
- A asks to grow by writing the 10,000 even prices from 2 to 20,000, and waits.
- A narrows to the very lock that it began with.

It should answer at once. Without the growth it takes 8 ms, and the process peaks at 14 MB. With the
growth and no narrowing, it peaks at 20 MB.

It gave the right answer after 11 s, and peaked at 4.7 GB. The time goes with the product of the two
counts: 3,000 of each take about 1 s. README.md doesn't list this among the slow cases.

### For the owner to decide
README.md or NOTES.md names each of these.

- **Case 8 is slow if the waiters block instead of polling.** With 10,000 tasks in `acquire` and a
  pause of 0.1 ms after each narrowing, it takes 8 s, against 2 s with no waiters. With 30,000 it
  takes 75 s, against 5 s.
- **Somebody can be left waiting for what was given back,** which the ticket says mustn't happen. A
  writes days 1 to 9, and waits to grow by writing 1 to 20, since B writes day 20. C asks to write
  day 5. A narrows to no locks, and C still waits, as A "is ahead in line for {day: 5}".
- **Naming only what's held can still fail.** In that case, let C ask for days 1 and 5 before A
  grows. A's narrowing to writing day 1 then fails with `Deadlock`.
- **One small request can take gigabytes.** Three sets of 200 among 20,000 categories took 10 s and
  4.3 GB when each set had every hundredth one. README.md gives 5 s and 1.6 GB for that size.
