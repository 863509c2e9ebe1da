# Reviews

## 2027-01-09, after narrowing was added (4607b85)
I found no wrong answer, and two bugs in how long a narrowing takes. Both need the grant to have a
growth waiting.

### What I tried
- A plain model of my own, on crowded grids of 4 to 64 records with up to 50 callers. In 30,000 runs
  of 1,500 steps, it agreed on every grant, blocker, sample, circle and check. That took in 3.9
  million narrowings, and 4,200 more that were refused as deadlocks.
- 1.8 million jobs that grow, narrow and block, as 12 tasks on four real threads. No two clashed and
  none hung. Those that lock in rising order were never told of a deadlock.
- Both ends of the 64-bit range, 129 categories, empty names, long names that differ only in the
  middle, negative timeouts, and timeouts behind a grant that keeps narrowing.
- README's two samples, which build, and the ticket's case 8 with one thing changed at a time.

### Bugs
**1. A narrowing doesn't return while other threads keep retrying a growth.** The only field is id,
from 1 to 1,000,000, and there are four threads.

- D writes id 9, and keeps it. A writes ids 1 to 2.
- Three other threads each read id 3, and then go round a loop of
  `grant.grow([:reading(:exactly("id", 9))], 1ms) catch GaveUp(_) {}`.
- 10,000 requests wait to write id 2. Then A asks to grow by writing ids 2 to 3, and waits.
- A narrows to writing id 1.

It should succeed at once, and let the first of the 10,000 in. There's no circle, and the ticket,
README.md and NOTES.md all say that a narrowing never waits. With nobody retrying, it takes 8 ms.

It returned only when the three threads stopped: after 19 s in each of three runs, and after **149
s** when they went on for that long. It's sensitive to timing. With a timeout of 5 ms it took from
0.1 to 7 s, with one thread retrying from 0.3 to 8 s, and with a queue of 2,000 it took 0.4 s.
README.md says that the search may be repeated, but not that it may never end.

**2. A narrowing that gives nothing back takes 11 s and 4.7 GB.** The fields are id and price, each
from 1 to 1,000,000.

- A writes the 10,000 even ids from 2 to 20,000, as an `:any_of` of `:exactly`.
- B writes {id: 1, price: 2}.
- A asks to grow by writing the 10,000 even prices from 2 to 20,000, and waits.
- A narrows to the very lock that it began with.

It should answer at once. Without the growth it takes 8 ms, and the process peaks at 14 MB. With the
growth and no narrowing, it peaks at 20 MB.

It gave the right answer after 11 s, and peaked at 4.7 GB. The time goes with the product of the two
counts: 3,000 of each take about 1 s. README.md doesn't list this among the slow cases.

### For the owner to decide
README.md or NOTES.md names each of these.

- **Case 8 is slow if the waiters block instead of polling.** With 10,000 tasks in `acquire` and a
  pause of 0.1 ms after each narrowing, it takes 8 s, against 2 s with no waiters. With 30,000 it
  takes 75 s, against 5 s.
- **Somebody can be left waiting for what was given back,** which the ticket says mustn't happen. A
  writes days 1 to 9, and waits to grow by writing 1 to 20, since B writes day 20. C asks to write
  day 5. A narrows to no locks, and C still waits, as A "is ahead in line for {day: 5}".
- **Naming only what's held can still fail.** In that case, let C ask for days 1 and 5 before A
  grows. A's narrowing to writing day 1 then fails with `Deadlock`.
- **One small request can take gigabytes.** Three sets of 200 among 20,000 categories took 10 s and
  4.3 GB when each set had every hundredth one. README.md gives 5 s and 1.6 GB for that size.

## 2027-01-09, a second look (5bcd22f)
I found no wrong answer, and two bugs in how long a growth takes. Neither needs a narrowing. The
code hasn't changed since the review above, and I didn't try its bugs again.

### What I tried
- Another plain model, on larger tables: 65 to 200 categories, days up to two billion, up to 400
  callers and up to 59 locks in a request, with spells of wide requests. Over 80 million steps, it
  agreed on every grant, blocker, sample, circle and check. That took in 10 million growths, 5
  million narrowings and 1.3 million refusals.
- 11 million jobs on those schemas, as 24 tasks on four real threads, mixing growths and narrowings
  with timeouts, cancels and work that's stopped at a CPU limit. No two clashed, none hung, and each
  table ended empty.
- 1,900 stops at a memory or CPU limit, during large requests, growths and narrowings. None left a
  lock behind.
- One table inside another, records of up to 200 fields, a narrowing that spans 100,000 overlapping
  growths, and growths among crowds of different shapes.

### Bugs
**1. A growth that nobody is in the way of takes 14 s, and makes another thread's 10 ms timeout take
13 s.** The fields are id, from 1 to 1,000,000, and day, from 1 to 365.

- A writes days 182 to 212, and days 335 to 365, as two locks.
- 10,000 requests wait, one for each even id from 2 to 20,000. Each is to write its id in either of
  two weeks, as an `:any_of` of days 183 to 189 and 197 to 203.
- A grows by reading those ids, as an `:any_of` of `:exactly`, with a timeout of 1 s.
- A second later, another thread calls `acquire` to write {id: 2, day: 10}, with a timeout of 10 ms.

The growth should be granted at once, since the waiters want only what A already holds. It takes
16 ms if A holds just the first of its two locks, and README.md gives 15 ms for 10,000 ids. The other
thread should give up after about 10 ms.

The growth was granted after 14 s, with or without the other thread, whose call timed out after 13
to 15 s. With 20,000 ids and waiters the growth took **62 s**, and with 3,000 it took 1.2 s.

One waiter is enough if it's large, and then it costs memory too. The fields are id and price, each
from 1 to 1,000,000. A writes prices 1 to 30,000, and 999,999. One request waits to write the 10,000
even prices from 2 to 20,000. A grows by writing the 10,000 even ids. That was granted after 7 s,
and peaked at **4.6 GB**.

**2. A growth takes over a minute to say that it has to wait, behind readers and a line of bookings
that overlap.** The fields are id and price, as above, and no lock limits the price.

- A writes id 900,000, and one request waits to write it too.
- 30,000 grants each read ids 1 to 800,000.
- 30,000 requests wait to write ids 10 to 11, 11 to 12, and so on up to 30,009 to 30,010.
- A calls `request_growth` to write id 30,010.

It should answer at once. README.md says that the search for a circle takes about 10 ms for a queue
of 10,000. With just one reader it takes 13 ms, and with just one booking 12 ms.

It gave the right answer after **80 s** in one run, and 113 s in another. With 10,000 of each it took
5 s.

### For the owner to decide
- **Case 8 takes 15 s, and not two, if A has a growth waiting that asks for the same ids.** B writes
  id 10,001, and after the 10,000 have begun to wait, A asks to grow by writing 1 to 10,001. With
  30,000 ids I stopped it at 200 s. If the growth asks only for id 10,001, the 10,000 take 7 ms.
  README.md says that each such narrowing searches for a circle.
- **Many readers that all try to write are refused slowly.** 10,000 grants read the same 31 ids, and
  one waits to grow by writing one of them. Refusing the other 9,999 in turn, each of which then
  releases, takes 7 s. README.md says that a search visits everyone that the growth would wait for.
- **Requests are slow behind the waiting growth of a grant that has grown many times.** A has grown
  by 100,000 single ids, and waits to write id 1, which B writes. 10,000 requests to read id 1 then
  take 10 s, against 5 ms without that growth. After 10,000 growths they take 0.5 s. README.md
  doesn't mention this, but each request still answers in about 1 ms.
