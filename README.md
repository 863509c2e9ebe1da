# predlocks

This Stet package lets a thread lock every record that matches a condition, including records that
don't exist yet. Say that one thread reprices all July beach holidays while another adds a week in a
coastal hotel. Locks on single records miss that clash, because the new week has no record to lock.
Here the second thread waits, and is shown a sample record that both of them would cover.

## A first program
Run these commands in an empty folder. The last one allows the package to make threads wait.

```sh
stet new . tool empty
stet add PATH/TO/PREDLOCKS local/predlocks
echo "  may use tasks" >> package.stet
```

Replace src/main.stet with this program.

```stet
import local/predlocks { Condition, Field, LockTable, Locks, Record, Schema }

fn main() {
  schema = Schema([
    Field { name: "day", domain: :range(1, 365) },
    Field { name: "kind", domain: :categories(["city", "beach", "ski"]) },
  ])

  // Start your threads inside this block, so that they share the table.
  with Locks = LockTable(schema) {
    july_beaches = Condition.all_of([:between("day", 182, 212), :one_of("kind", ["beach"])])
    grant = predlocks.acquire([:writing(july_beaches)], 5s)

    // This fails unless the record is covered both before and after the change.
    before = Record([("day", :number(190)), ("kind", :category("beach"))])
    grant.check_update(before, before.updated("day", :number(197)))

    // A request that overlaps the grant has to wait, and is told why.
    if predlocks.request([:reading(:between("day", 210, 216))]) is :waiting(wait) {
      Console.print("{wait.conflict}")
    }

    grant.release()  // Dropping it does the same.
  }
}
```

Then `stet run` prints this line.

```text
request 1 holds {day: 210, kind: beach}
```

To see two planners on two threads, run `stet build demo/main.stet` in this package's folder, and
then run tmp/main.

## Locking records
A *schema* lists a record's fields, and each field is a range of whole numbers or a list of
categories. A *condition* is `:exactly`, `:between`, `:at_least` or `:at_most` on a number,
`:one_of` on a category, or `:all_of` or `:any_of` other conditions. A *lock* is `:reading` or
`:writing` a condition, and a write lock allows reading too. A *request* asks for a list of locks,
and gets a *grant* that holds them all. Requests are numbered from 1, in order of arrival.

Two requests conflict when some possible record satisfies both and at least one of them writes it. A
request is granted as soon as no earlier one that conflicts with it is left, held or waiting, so a
waiter is never overtaken. Dropping a Grant or a Wait takes it out of the table.

| Call | What it does |
|-|-|
| `acquire(locks, timeout)` | Waits for all of the locks together, and returns a Grant. If it times out or is canceled, it fails with `GaveUp`, which has the conflict. The timeout is optional. |
| `request(locks)` | Answers at once, with `:granted(grant)` or `:waiting(wait)`. |
| `wait.conflict` | Has the number of an earlier request that's in the way, whether that one is waiting too, and a sample record. Others may be in the way as well. |
| `wait.until_granted(timeout)` | Goes on as `acquire` does. |
| `wait.poll(timeout)` | Answers as `request` does, and keeps its place in line. |
| `grant.check_read(record)` | Fails with a `Denial` unless one of the locks covers the record. |
| `grant.check_write(record)` | Does the same unless a write lock covers it. This is for inserts and deletes. |
| `grant.check_update(before, after)` | Does the same unless write locks cover both. |

A call fails with a `Mismatch` if its locks or its record don't fit the schema.

- **Ask for everything in one request.** Threads that do so can't deadlock. One that asks again
  while it holds a grant can, even with itself, and nothing detects that. So grow the grant instead,
  as the next section shows, or give that call a timeout.
- **The package doesn't hold your records.** Call a check before each change, and guard your
  storage's own memory as usual.
- **A table is provided once,** by a `with` around all the threads that share it. It can't be
  copied, so a program that gives the same one to a second `with` doesn't build.
- **A table has one schema.** To lock several kinds of record together, add a category field that
  says which kind each is. Using a Wait or releasing a Grant under another table's `with` panics.

## Reading, and then writing
A holder can add locks to its grant, which is called a *growth*. If that would close a circle of
threads that wait for each other, it's refused at once, and the grant keeps what it had.

```stet
// Reads July, and then writes only the day that it picks.
fn book_in_july(pick_day: fn() -> Int, book: fn(Record)) {
  july = Condition.between("day", 182, 212)
  var grant = predlocks.acquire([:reading(july)])
  var day = pick_day()
  grant.grow([:writing(:exactly("day", day))]) catch predlocks.Deadlock(_) {
    // Others are waiting for this grant, so let it go, and ask for everything in one request.
    grant.release()
    grant = predlocks.acquire([:writing(july)])
    day = pick_day()  // What was read before may have changed.
    grant.narrow([:writing(:exactly("day", day))])  // Others may have the rest of July.
  }

  booking = Record([("day", :number(day)), ("kind", :category("beach"))])
  grant.check_write(booking)
  book(booking)
}
```

After a refusal, asking for the same growth again fails again for as long as the circle lasts.
Either finish with what the grant has, or undo any changes, release it and start over, as this does.

| Call | What it does |
|-|-|
| `grant.grow(locks, timeout)` | Waits for all of the locks together, and adds them. It fails with `Deadlock`, or as `acquire` does. The timeout is optional. |
| `grant.request_growth(locks)` | Answers at once, with `:granted` or `:waiting(growth)`, or fails with `Deadlock`. |
| `growth.conflict` | Says what's in the way, as for a Wait. |
| `growth.until_granted(edit grant, timeout)` | Goes on as `grow` does. |
| `growth.poll(edit grant, timeout)` | Answers as `request_growth` does, and keeps its place in line. |
| `deadlock.circle` | Lists the steps of the circle, from the refused grant on. Each has a `waiter`, its `blocker` and a `sample`. |

A Deadlock prints as `deadlock: request 2 would wait for request 1 on {day: 7}, and request 1 waits
for request 2 on {day: 3}`.

- **A growth joins the back of the line,** and waits as a request does, but never for its own grant.
  Only records that the grant doesn't already hold as strongly count.
- **Until it's granted, the grant is as it was,** and so are its checks. Afterward they count the
  old and new locks together. Dropping a Growth takes it out of the line, as does releasing its
  grant.
- **One growth waits at a time.** Meanwhile another that has anything new fails with
  `AlreadyGrowing`. Polling a Growth with any grant but its own panics.
- **A grant keeps its number,** and conflicts name its growths by that. Later numbers may skip.

## Giving some back
`grant.narrow(locks)` keeps just those locks, and gives the rest back. This is called a *narrowing*,
and the planner above makes one once it has picked a day. Releasing and asking again would let
somebody else take that day in between. A narrowing never waits, and if it fails, nothing changes.

- **The checks then answer by those locks alone,** whether the old ones came from the request or
  from growths. Naming for reading what was held for writing lets other readers in. An empty list
  gives everything back. The grant keeps its number, and can grow or narrow again.
- **Those who waited only for what's given back go on,** and the rest keep their places.
- **It can't add anything.** If the locks cover a record that the grant doesn't hold as strongly, it
  fails with the `Denial` that a check of that record gives.
- **A waiting growth keeps its place, and still gets all of its locks.** If you give back a record
  that it asks for, those who asked for that before the growth go on, and it waits for them. Those
  who asked after it stay behind it. If that would close a circle, the narrowing fails with
  `Deadlock`. Drop the growth, or wait for it, and narrow again.

## What's proved and what's only tested
The rules that are numbered here are in NOTES.md. **These are proved,** for every schema and every
request, so long as `Locks` is provided by the package's own LockTable:

- Each of the three checks succeeds exactly when its records are possible and match a lock that's
  strong enough. The locks are those that were asked for, or else those of the last narrowing, with
  those of each growth that was granted since (rule 6).
- A growth adds all of its locks to the checks if it's granted. One that isn't, or a narrowing that
  fails, leaves the checks as they were (part of rule 8).
- After a narrowing, the checks allow nothing that they didn't allow before.

**These are only tested:**

- Two grants never conflict, nobody is overtaken or waits without cause, and a sample is a possible
  record on which the two requests conflict (rules 1 to 4). Locks are granted together, and are
  freed however the work ends (rule 5).
- A deadlock is refused exactly when there would be one (rule 7).
- A growth that isn't granted leaves nothing in the table. A narrowing fails only when it should,
  lets the right waiters go on, and always answers (the rest of rule 8, and rules 9 and 10).
- Each field and category in the schema is found by its name, each failure is the right one, and a
  wait names the right request and says rightly whether that one is waiting.

The tests compare the table with plain versions that try every record, on random schemas. They run
simulated threads in many orders, and real threads under load. The proofs are about calls that
return, so they say nothing of time. The last section says which inner parts are proved too.

## Speed and memory
A request usually takes from 0.3 to 11 µs, with up to 100,000 others in the table, and a read that
grows into a write takes about 1.6 µs. Four threads manage about three million requests a second
between them, but only 270,000 growths. All times here were measured by hand on a shared four-core
server, and bench/ has the programs for these first ones.

Costs go by *boxes*. A box is a condition with no alternatives in it, such as days 1 to 9 at the
beach. Each of your conditions is broken into boxes, and with five fields each takes up to about
1 KB in the table. The quickest request is one simple lock that has a single value of the *key*.
That's the category field with the fewest values, of those that have at least 16. Failing that it's
such a number field, and failing that the field with the most values. The key splits the table into
64 *stripes*, so that threads seldom hold each other up. Give each number field its real range,
since values are harder to tell apart in a far wider one.

### Slow requests
- **The worst case is an `:all_of` whose parts have alternatives on different fields.** It takes a
  box for each combination, so limit the size of conditions from untrusted callers. A `:one_of`
  counts as one alternative for each block of 64 categories that it touches, so at worst for each of
  its categories. Three sets of 200 among 20,000 then make 8 million boxes, which take up to 21 s
  and 4.6 GB.
- **To reckon the memory,** multiply the sets' sizes, counting none as more than its field has
  blocks. Allow 200 bytes for each of those boxes and each field of the schema, whether or not the
  condition names it. So three sets of 100 take up to 0.6 GB with three fields, and 2 GB with ten.
  Allow twice as much for a growth or a narrowing, and more if what's held cuts a growth's boxes up.
- **Each part of an `:all_of` whose alternatives span fields goes over all the boxes so far.**
  Leaving out 1,000 single pairs of values takes 4 s, though leaving out 100,000 ids takes 0.5 s.
- **Requests that limit different fields are harder to tell apart.** Among readers of one field each
  and writers of single records, one takes 9 µs with 100,000 in the table and 50 µs with 400,000.

### Slow growths and narrowings
A growth looks for a deadlock among all the requests that it would wait for, directly or not, which
takes about 10 ms for a queue of 10,000. So does a narrowing that gives back what its waiting growth
asks for. A thread that finds a new growth in its way helps with that search, and heeds its own
timeout only afterward.

- **A box that's held only by many of the grant's boxes together takes time for each of them.** If a
  grant has 10,000 separate ids, growing by 10,000 prices of all those ids takes 18 s, as does
  narrowing to them. So can comparing a growth with its grant's waiters, or with what a narrowing
  gives back, if both sides have many boxes that cross like that.
- **Each search for a deadlock starts afresh.** Giving back 10,000 ids one at a time takes 25 s in
  all if the grant's waiting growth asks for them too. Refusing 10,000 readers of the same records,
  who each try to write one, takes 13 s.
- **Whatever meets a waiting growth takes time for each of its grant's earlier growths.** After
  100,000 of those, each request behind it takes over 1 ms. After 10,000, a search for a deadlock
  that meets 10,000 of its boxes takes over a second.
- **A growth takes time for each of its grant's earlier ones that it crosses,** so 1,800 whole days
  and 1,800 whole prices, one at a time, take 0.5 s.
- **Each of a growth's boxes, and each step of a search, asks every stripe that it has records in.**
  A line of 30,000 waiters takes about a second if the stripes are full. So does a growth by 10,000
  ids that has somebody in its way in every stripe, while 10,000 requests wait for its grant.
- **Growths that limit different fields are slower too.** One by 10,000 prices can take over half a
  second among 10,000 ids and 10,000 scattered records.
- **Each narrowing wakes all the threads that sleep behind the grant,** and they look again. Giving
  back 10,000 ids, one every 0.1 ms, takes 6 s longer if their waiters sleep. 30,000 take 70 s
  longer.

## For programmers of the package
The table is in *shards* that have a lock each. A stripe keeps simple requests, called *products*,
that have all of their records in it. The *center* keeps the rest, and every growth, in R-trees.
A growth *excuses* those that it needn't wait for: its own grant, and anyone who conflicts with it
only on what that already holds. Read core/arbiter.stet first, since it has the rule for waiting.

| Job | Files, which are in core/ after the first two rows |
|-|-|
| The public calls | predlocks, growing, narrowing |
| What the shards are asked, and what they answer | shard, messages |
| Who waits for whom | arbiter, arrival, place, stripe_search, review |
| Growths, narrowings and deadlocks | growth, narrowing, verdict, rivals, difference, circle, sweep |
| What a grant's checks allow | scope |
| Schemas and records | schema, names, record |
| From conditions to boxes | condition, conjunction, region, box, footprint, product |
| A stripe | stripe, signature |
| The center | center, tracking, proposals, refiling |
| The R-trees | shelves, box_index, index/, node, row, placement, notes, cutoff |
| What the larger proofs rest on | proofs/ |

### Where the tests are
- **Beside a file,** as in core/center.tests, are the tests that may look inside it.
- **tests/** has tests of the public calls, on simulated time and threads. `stet test` runs both of
  these kinds. They share the helpers in tests/calendar.tests and tests/threads.tests.
- **test/** has scripts, for what only a built program shows: real threads, time limits, memory and
  the largest inputs. `stet test --scripts` runs them too. Their helpers are in test/helpers/.
- **slow/as_a_dependency.sh** follows this page's first program in a new project, and proves the
  package there. Run it after changing a claim or an example.

### Which inner parts are proved
Each shard's search is proved. That their answers add up to the rules, while other threads come and
go, is only tested.

- A request's boxes, or its product, have exactly the possible records that its locks describe. A
  growth's boxes have every record that's new to its grant, and none that it didn't ask for. If a
  comparison with another request finds no new conflict, there's none. Whom it's compared with, and
  so whom it excuses, is only tested.
- The center reports a conflict exactly when an earlier request there has one and isn't excused. A
  stripe does the same on its own records, among the requests that it knows to be earlier.
- A search asks about each box in each stripe that it was sent to, until it finds a conflict or
  finds the stripe empty. A new request in the center is sent to each of its stripes that's marked
  as in use. Which stripes a growth is sent to is only tested.
- Each conflict that a shard lists in a search for a deadlock is a real one. That it misses none is
  only tested.
- A poll grants a request or a growth only after looking again. That `acquire`, `grow` and
  `until_granted` go by the poll's answer is only tested.
- A release takes that request out of its shard, and no other.
- No index, sum or conversion can fail while a stripe or the center is being changed, apart from
  those in the next paragraph.

Some things are checked at run time, and end the process if they fail: that a counter stays below
2^63, that there are fewer than 2^32 requests and boxes, that a tree's height fits the stack, and
that each shard gets its own kind of call, in the right order and for its own schema. That last one
relies on callers leaving the list that `LockTable(schema)` returns as it is. Going far past the
process's memory limit while a shard is being changed ends it too. Anywhere else, a failed check is
an ordinary panic in the caller.
