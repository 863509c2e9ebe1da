# predlocks

Predicate locks for threads. A thread locks every record that matches a condition, including records
that don't exist yet. If it has to wait, it's shown a sample record that both requests would cover.

Add the package with `stet add PATH/TO/THIS/FOLDER local/predlocks`. It waits and wakes threads, so
write `may use tasks`, indented, below its entry in your package.stet.

```stet
import local/predlocks { Condition, Field, LockTable, Locks, Record, Schema }

fn main() {
  schema = Schema([
    Field { name: "day", domain: :range(1, 365) },
    Field { name: "kind", domain: :categories(["city", "beach", "ski"]) },
  ])

  // Start your threads inside this block, so that they share the table.
  with Locks = LockTable(schema) {
    july_beaches = Condition.all_of([:between("day", 182, 212), :one_of("kind", ["beach"])])
    grant = predlocks.acquire([:writing(july_beaches)], 5s)

    // This fails unless the record is covered both before and after the change.
    before = Record([("day", :number(190)), ("kind", :category("beach"))])
    grant.check_update(before, before.updated("day", :number(197)))

    if predlocks.request([:reading(:between("day", 210, 216))]) is :waiting(wait) {
      Console.print("{wait.conflict}")  // request 1 holds {day: 210, kind: beach}
    }

    grant.release()  // Dropping it does the same.
  }
}
```

demo/main.stet has two planners on two threads. Build it with `stet build demo/main.stet`, and run
tmp/main.

## Using it
A schema lists a record's fields, each a range of whole numbers or a list of categories. A condition
is `:exactly`, `:between`, `:at_least` or `:at_most` on a number, `:one_of` on a category, or
`:all_of` or `:any_of` other conditions. A lock is `:reading` or `:writing` a condition.

| Call | What it does |
|-|-|
| `acquire(locks, timeout)` | Waits for all of the locks together, and returns a Grant. If it times out or is canceled, it fails with `GaveUp`, which has the conflict. The timeout is optional. |
| `request(locks)` | Answers at once, with `:granted(grant)` or `:waiting(wait)`. |
| `wait.conflict` | The number of an earlier request that's in the way, whether that one is waiting too, and the sample. |
| `wait.until_granted(timeout)` | Goes on as `acquire` does. |
| `wait.poll(timeout)` | Answers as `request` does, and keeps its place in line. |
| `grant.check_read(record)` | Fails unless one of the locks covers the record. |
| `grant.check_write(record)` | Fails unless a write lock covers it. This is for inserts and deletes. |
| `grant.check_update(before, after)` | Fails unless write locks cover both. |

Two requests conflict when some possible record satisfies both and at least one of them writes it. A
request is granted as soon as no earlier one that conflicts with it is left, held or waiting, so a
waiter is never overtaken. Dropping a Grant or a Wait takes it out of the table.

- **Ask for everything in one request.** Threads that do so can't deadlock. One that asks again
  while it holds a grant can, even with itself, and nothing detects that. So grow the grant instead,
  or give that call a timeout.
- **The package doesn't hold your records.** Call a check before each change, and guard your
  storage's own memory as usual.
- **A table is provided once,** by a `with` around all the threads that share it. It can't be
  copied, so a program that gives the same one to a second `with` doesn't build.
- **A table has one schema.** To lock several kinds of record together, add a category field that
  says which kind each is. Using a Wait or releasing a Grant under another table's `with` panics.

## Reading, and then writing
A holder can add locks to its grant, which is called a growth. If that would end in a deadlock, it's
refused at once, and the grant keeps what it had.

```stet
// Reads July, and then writes only the day that it picks.
fn book_in_july(pick_day: fn() -> Int, book: fn(Record)) {
  july = Condition.between("day", 182, 212)
  var grant = predlocks.acquire([:reading(july)])
  var day = pick_day()
  grant.grow([:writing(:exactly("day", day))]) catch predlocks.Deadlock(_) {
    // Others are waiting for this grant, so let it go, and ask for everything in one request.
    grant.release()
    grant = predlocks.acquire([:writing(july)])
    day = pick_day()  // What was read before may have changed.
    grant.narrow([:writing(:exactly("day", day))])  // Others may have the rest of July.
  }

  booking = Record([("day", :number(day)), ("kind", :category("beach"))])
  grant.check_write(booking)
  book(booking)
}
```

After a refusal, asking for the same growth again fails again for as long as the circle lasts.
Either finish with what the grant has, or undo any changes, release it and start over, as this does.

| Call | What it does |
|-|-|
| `grant.grow(locks, timeout)` | Waits for all of the locks together, and adds them. It fails with `Deadlock`, or as `acquire` does. The timeout is optional. |
| `grant.request_growth(locks)` | Answers at once, with `:granted` or `:waiting(growth)`, or fails with `Deadlock`. |
| `growth.conflict` | What's in the way, as for a Wait. |
| `growth.until_granted(edit grant, timeout)` | Goes on as `grow` does. |
| `growth.poll(edit grant, timeout)` | Answers as `request_growth` does, and keeps its place in line. |
| `deadlock.circle` | The steps of the circle, from the refused grant on. Each has a `waiter`, its `blocker` and a `sample`. |

A Deadlock prints as `deadlock: request 2 would wait for request 1 on {day: 7}, and request 1 waits
for request 2 on {day: 3}`.

- **A growth joins the back of the line,** and waits as a request does, but never for its own grant.
  Only records that the grant doesn't already hold as strongly count.
- **Until it's granted, the grant is as it was,** and so are its checks. Afterward they count the
  old and new locks together. Dropping a Growth takes it out of the line, as does releasing its
  grant.
- **One growth waits at a time.** Meanwhile another that has anything new fails with
  `AlreadyGrowing`. Polling a Growth with any grant but its own panics.
- **A grant keeps its number,** and conflicts name its growths by that. Later numbers may skip.

## Giving some back
A holder can narrow its grant to the locks that it still needs, as the planner above does once it
has picked a day. Releasing and asking again would let somebody else take that day in between.

| Call | What it does |
|-|-|
| `grant.narrow(locks)` | Keeps just these locks, and never waits. If it fails, nothing changes. |

- **The checks then answer by those locks alone,** whether the old ones came from the request or
  from growths. Naming for reading what was held for writing lets other readers in. An empty list
  gives everything back. The grant keeps its number, and can grow or narrow again.
- **Those who waited only for what's given back go on,** and the rest keep their places.
- **It can't add anything.** If the locks cover a record that the grant doesn't hold as strongly, it
  fails with the `Denial` that a check of that record gives. An unknown field or category fails as
  it does in a request.
- **A waiting growth keeps its place, and still gets all of its locks.** If you give back a record
  that it asks for, those who asked for that before the growth go on, and it waits for them. Those
  who asked after it stay behind it. If that would close a circle, the narrowing fails with
  `Deadlock`. Drop the growth, or wait for it, and narrow again.

## Speed
Conditions are reduced to boxes on the caller's thread, and the rule for waiting is in
core/arbiter.stet. The table is split by the values of one field, the *key*, into 64 stripes that
have a lock each.

- **The quickest request** is one lock on a conjunction that holds the key to one value. Its parts
  may be ranges, sets, or alternative ranges of one field, up to 32 values and ranges in all. It's
  kept in its stripe, where a scan of 16-byte signatures skips most comparisons.
- **Any other** is kept in R-trees under one lock, as is whatever a stripe has no room for. A stripe
  holds 512, or about 32 that look alike. While more than an eighth of the requests span several
  stripes, all new ones go in the trees.
- **A signature is coarse.** It spreads a number field's whole range over 32 bits, so if a day may
  be anything up to 2^31, all real days look alike. A stripe that has had to compare about 8,000
  requests in full within 512 arrivals puts its requests in R-trees too, for the rest of those
  arrivals. A read of one week in every hotel among 10,000 such writers takes about 3.5 µs, most of
  it in asking all 64 stripes. Giving a field its real range makes for better signatures.
- **The key** is the category field with the fewest values, of those that have at least 16. Failing
  that it's such a number field, and failing that the field with the most values.

These times are from a shared four-core server. In bench/catalog.stet, four threads make 2,000,000
requests on a catalog whose key is the region, and check an update for most of them. That takes
0.75 s if each is released before the next, and 1.1 s with 10,000 kept in the table. The process
peaks at 11 MB. About 0.3 s of each time is the caller building its conditions and records.

These, from bench/main.stet, are for one thread to build a request, make it and release one.

| Requests in the table | 10 | 1,000 | 100,000 |
|-|-|-|-|
| Single ids, which aren't the key | 0.3 µs | 0.9 µs | 2.9 µs |
| A week in one hotel, which is | 0.3 µs | 0.4 µs | 4.1 µs |
| Mixed shapes, of which two thirds wait at 100,000 | 0.5 µs | 1.2 µs | 11 µs |

Every request takes its number under one lock, which holds four threads to about three million
requests a second. With five fields, a request in a stripe takes about 300 bytes, and a box in the
trees about 1 KB.

A growth is kept in the trees. A read that grows into a write takes 1.6 µs in all, and four threads
that do nothing else manage only 270,000 a second between them, since the trees have one lock. The
search for a circle visits each request that the growth would wait for, directly or not. That takes
about 10 ms for a queue of 10,000, and 60 ms for 30,000 readers and a line of 30,000 bookings that
each overlap the next. It's skipped for a small grant that nobody waits for. A grant takes about
15 ms to grow by 10,000 single ids, or 50 ms if 10,000 requests wait for what it holds of them.

A narrowed grant is kept in the trees too. Giving back 10,000 ids one at a time, each to its own
waiter, takes about 15 ms. One that gives back what a waiting growth asks for also searches for a
circle. Other threads can't keep it searching, however long they go on asking, growing and giving
up.

Alternatives for one field that come together in a conjunction are reduced in about linear time, so
"every id but these 100,000" takes half a second.

### Slow requests
- **A conjunction of alternatives on different fields takes a box for each combination,** so limit
  the size of conditions from untrusted callers. A set counts as one alternative for each block of
  64 categories that it touches, so at worst for each of its categories. Three sets of 200 among
  20,000 then make 8 million boxes, which take up to 21 s and 4.6 GB.
- **To reckon the memory,** multiply the sets' sizes, counting none as more than its field has
  blocks. Allow 200 bytes for each of those boxes and each field of the schema, whether or not the
  condition names it. So three sets of 100 take up to 0.6 GB with three fields, and 2 GB with ten.
  Allow twice as much for a growth or a narrowing, and more if what's held cuts a growth's boxes up.
- **Each part of a conjunction whose alternatives span fields goes over all the boxes so far.**
  Leaving out 1,000 single pairs of values takes 4 s.
- **The trees skip less when requests limit different fields.** Among readers of one field each and
  writers of single records, a request takes 9 µs with 100,000 in the table and 50 µs with 400,000.

### Slow growths and narrowings
A thread that finds a new growth in its way helps with its search for a circle, and heeds its own
timeout only after that.

- **A box that's held only by many of the grant's together takes time for each of them.** If a grant
  has 10,000 ids as separate boxes, growing by 10,000 prices of all those ids takes 18 s, as does
  narrowing to them. So can comparing a growth with its grant's waiters, or with what a narrowing
  gives back, if both sides have many boxes that cross like that.
- **Each search for a circle starts afresh.** Giving back 10,000 ids one at a time takes 25 s in all
  if the grant's waiting growth asks for them too. Refusing 10,000 readers of the same records, who
  each try to write one, takes 13 s.
- **Whatever meets a waiting growth takes time for each of its grant's earlier growths.** After
  100,000 of those, each request behind it takes over 1 ms. After 10,000, a search for a circle that
  meets 10,000 of its boxes takes over a second.
- **A growth takes time for each of its grant's earlier ones that it crosses,** so 1,800 whole days
  and 1,800 whole prices, one at a time, take 0.5 s.
- **Each of a growth's boxes, and each step of a search, asks every stripe that it has records in.**
  A line of 30,000 takes about a second if the stripes are full. So does a growth by 10,000 ids that
  has a blocker in every stripe, where 10,000 requests wait for what its grant holds.
- **The trees skip less for these too.** A growth by 10,000 prices can take over half a second among
  10,000 ids and 10,000 scattered records.
- **Each narrowing wakes all the threads that sleep behind the grant,** and they look again. Giving
  back 10,000 ids, one every 0.1 ms, takes 6 s longer if their waiters sleep. 30,000 take 70 s
  longer.

## What's proved and what's tested
NOTES.md has the ten rules. **What a grant's checks allow is proved. These are only tested: that
two grants never conflict, that nobody is overtaken or waits without cause (rules 1 to 5), and that
deadlocks are refused (rule 7).** So is what a growth or a narrowing does to the table, and that a
narrowing always answers (rule 10).

The table is in shards: 64 stripes, and a center that has the trees. Each shard's search is proved,
but not that their answers add up to the rules while other threads come and go. Below, a growth
*excuses* those that it needn't wait for: its own grant, and anyone who conflicts with it only on
what that already holds.

### Proved, for every schema and every request
- **A request's boxes have exactly the possible records that its locks describe,** and so does the
  compact form that a stripe keeps. `Condition.matches` in core/condition.stet is the meaning that
  they're held to.
- **Each of the three checks succeeds exactly when** its records are possible and match a lock
  that's strong enough (rule 6). Those are the locks that were asked for, however long the request
  waited, or else those of the last narrowing, with those of each growth that was granted since.
  That assumes that the Locks port is the package's own LockTable.
- **A growth adds all of its locks to the checks if it's granted, and otherwise none** (rule 8).
  That one which isn't granted leaves nothing in the table is only tested.
- **After a narrowing, the checks allow just what it named, and nothing that they didn't before.**
  If it fails, they're as they were (rules 6 and 8). Which narrowings fail is only tested.
- **The boxes that are made for a growth have every record that's new to its grant,** and none that
  it didn't ask for. If a comparison with another request finds no new conflict, there's none.
- **The center reports a conflict exactly when** an earlier request or growth there has one, apart
  from any that a growth excuses. It names such a request, and a point that both cover and one
  writes. That takes in the R-trees, through any inserts and removals, and what a waiter remembers
  of its last search, even after a grant is narrowed or moved there.
- **A stripe misses no conflict** on its own records with a request that it knows to have an earlier
  number and isn't excused, and reports only real ones, with such a point. An arrival skips that
  search only if nobody there conflicts with it. A request is sent to a stripe only if all of its
  records belong there.
- **Each conflict that a shard lists** in the search for a circle is a real one, with such a point.
- **A search asks about each box** in each stripe that it was sent to and that the box has a record
  in, until it finds a conflict or finds the stripe empty. A new request in the center is sent to
  each of its stripes that the center has marked as in use. That a growth is sent to each stripe
  where it has a blocker is only tested.
- **A poll grants a request or a growth only after looking again,** and never just because it woke
  or timed out. That `acquire`, `grow` and `until_granted` go by the poll's answer is only tested.
- **A release takes that request out of its shard,** and no other.
- **No index, sum or conversion can fail while a stripe or the center is being changed,** where a
  panic would end the process, apart from those under "Checked at run time".

The proofs leave three gaps:

- They're about calls that return, so that a growth or a narrowing answers at once is only tested.
- A field or a category is never taken for another, but that each one is found is only tested.
- A conflict is a point in both requests' boxes, but that it's a possible record is only tested.

### Only tested
- **The whole table** is compared with a plain version that knows only records, on random schemas of
  up to six fields and 20,000 categories, and with a test of every pair of boxes on a catalog. That
  checks grants, blockers, samples and the three checks. Plain tests put a conflict in each box of a
  wide request in turn.
- **Growths and deadlocks** are compared with another plain version, on random schemas of up to
  three fields. That checks what's new, whom a growth excuses, that a growth is refused exactly when
  it would close a circle, each step of that circle, and that everyone is served in the end. It also
  covers that the search for a circle misses no conflict, that only a granted growth is marked as
  part of its grant, and that a release frees all of a grant's growths.
- **Narrowings** are compared with that version too. That checks who goes on, what the rest are
  told, what a waiting growth then waits for, and that a narrowing fails exactly when it names too
  much or would close a circle. On simulated threads they race with requests, sleepers, growths and
  each other, which covers that no search misses a grant as it moves from its stripe to the center.
  Growths and narrowings that race have to be refused just as they would be in some order.
- **Threads.** Numbering, turn-taking, marking stripes as in use, waking, timeouts, opposite lock
  orders and races to close a circle run on simulated threads, in many orders. Plain tests cover
  cancels, a thread that stalls in mid request, growth or narrowing, and that locks are freed by a
  drop or a panic.
- **Names.** That each name in the schema is found, which requests are refused, which failure a
  check gives, and turning a sample's point back into a possible record.
- **Granting.** That a stripe stores the right number for a request and marks the right one as
  granted, and that the answer to a request or a poll is what the searches found.
- **Which blocker is named,** and whether it's said to be waiting.
- **Skipping most comparisons.** Tests count them in the trees, and in stripes whose signatures all
  look alike, and check that pruning leaves no box inside another. The times above aren't tested.
- **Answering at once.** Scripts give growths and narrowings a second or two: on drawn shapes of
  10,000 boxes to a side, within 200 MB, through long lines past drawn crowds, and on real threads
  while others keep asking, growing and giving up.
- Other scripts run four real threads, units of work that are stopped at a limit, 100,000 holders, a
  queue of 100,000, a request for 100,000 ids and conjunctions of 100,000 ranges. More run growths
  on real threads, behind a queue of 10,000 and in a circle of 10,000, and narrowings on real
  threads, before 10,000 waiters and to 100,000 ids. One checks that a table can't be provided
  twice, and one that a project can add the package without trusting it.

### In a program that uses the package
Its `stet prove` goes over the 140 or so claims that the guards rest on, which takes under a minute
the first time. After changing a claim here, run slow/as_a_dependency.sh, which tries that.

### Checked at run time
These end the process if they fail: that a counter stays below 2^63, that there are fewer than 2^32
requests and boxes, that a tree's height fits the stack, and that the package sends each shard its
own kind of call, in the right order and for its own schema. That last one relies on you leaving the
list that `LockTable(schema)` returns as it is. Going far past the process's memory limit while a
shard is being changed ends it too. Outside those changes, any index or sum that isn't proved is
checked, and a failure is an ordinary panic in the caller.

## Where the tests are
- **Beside a file,** as in core/center.tests, are the tests that look inside it.
- **tests/** has tests of the public calls, on simulated time and threads. `stet test` runs both of
  these kinds, and calendar.tests and threads.tests have the helpers that they share.
- **test/** has scripts, for what only a built program shows: real threads, real time, memory and
  the largest inputs. `stet test --scripts` runs them too. Their helpers are in test/helpers/.
