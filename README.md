# predlocks

Predicate locks for threads. A thread locks every record that matches a condition, including records
that don't exist yet. If it has to wait, it's shown a sample record that both requests would cover.

Add the package with `stet add PATH/TO/THIS/FOLDER local/predlocks`. It waits and wakes threads, so
write `may use tasks`, indented, below its entry in your package.stet.

```stet
import local/predlocks { Condition, Field, LockTable, Locks, Record, Schema }

fn main() {
  schema = Schema([
    Field { name: "day", domain: :range(1, 365) },
    Field { name: "kind", domain: :categories(["city", "beach", "ski"]) },
  ])

  // Start your threads inside this block, so that they share the table.
  with Locks = LockTable(schema) {
    july_beaches = Condition.all_of([:between("day", 182, 212), :one_of("kind", ["beach"])])
    grant = predlocks.acquire([:writing(july_beaches)], 5s)

    // This fails unless the record is covered both before and after the change.
    before = Record([("day", :number(190)), ("kind", :category("beach"))])
    grant.check_update(before, before.updated("day", :number(197)))

    if predlocks.request([:reading(:between("day", 210, 216))]) is :waiting(wait) {
      Console.print("{wait.conflict}")  // request 1 holds {day: 210, kind: beach}
    }

    grant.release()  // Dropping it does the same.
  }
}
```

demo/main.stet has two planners on two threads. Build it with `stet build demo/main.stet`, and run
tmp/main.

## Using it
A schema lists a record's fields, each a range of whole numbers or a list of categories. A condition
is `:exactly`, `:between`, `:at_least` or `:at_most` on a number, `:one_of` on a category, or
`:all_of` or `:any_of` other conditions. A lock is `:reading` or `:writing` a condition.

| Call | What it does |
|-|-|
| `acquire(locks, timeout)` | Waits for all of the locks together, and returns a Grant. If it times out or is canceled, it fails with `GaveUp`, which has the conflict. The timeout is optional. |
| `request(locks)` | Answers at once, with `:granted(grant)` or `:waiting(wait)`. |
| `wait.conflict` | The number of an earlier request that's in the way, whether that one is waiting too, and the sample. |
| `wait.until_granted(timeout)` | Goes on as `acquire` does. |
| `wait.poll(timeout)` | Answers as `request` does, and keeps its place in line. |
| `grant.check_read(record)` | Fails unless one of the locks covers the record. |
| `grant.check_write(record)` | Fails unless a write lock covers it. This is for inserts and deletes. |
| `grant.check_update(before, after)` | Fails unless write locks cover both. |

Two requests conflict when some possible record satisfies both and at least one of them writes it. A
request is granted as soon as no earlier one that conflicts with it is left, held or waiting, so a
waiter is never overtaken. Dropping a Grant or a Wait takes it out of the table.

- **Ask for everything in one request.** Threads that do so can't deadlock. One that asks again while
  it holds a grant can, even with itself, so give that call a timeout.
- **The package doesn't hold your records.** Call a check before each change, and guard your
  storage's own memory as usual.
- **A table has one schema.** To lock several kinds of record together, add a category field that
  says which kind each is. Using a Wait or releasing a Grant under another table's `with` panics.

## Speed
Conditions are reduced to boxes on the caller's thread, and the rule for waiting is in
core/arbiter.stet. The table is split by the values of one field, the *key*, into 64 stripes that
have a lock each.

- **The quickest request** is one lock on a conjunction that holds the key to one value. Its parts
  may be ranges, sets, or alternative ranges of one field, up to 32 values and ranges in all. It's
  kept in its stripe, where a scan of 16-byte signatures skips most comparisons.
- **Any other** is kept in R-trees under one lock, as is whatever a stripe has no room for. A stripe
  holds 512, or about 32 that look alike. While more than an eighth of the requests span several
  stripes, all new ones go in the trees.
- **The key** is the category field with the fewest values, of those that have at least 16. Failing
  that it's such a number field, and failing that the field with the most values.

These times are from a shared four-core server. In bench/catalog.stet, four threads make 2,000,000
requests on a catalog whose key is the region, and check an update for most of them. That takes
0.75 s if each is released before the next, and 1.1 s with 10,000 kept in the table. The process
peaks at 11 MB. About 0.3 s of each time is the caller building its conditions and records.

These, from bench/main.stet, are for one thread to build a request, make it and release one.

| Requests in the table | 10 | 1,000 | 100,000 |
|-|-|-|-|
| Single ids, which aren't the key | 0.3 µs | 0.9 µs | 2.9 µs |
| A week in one hotel, which is | 0.3 µs | 0.4 µs | 4.1 µs |
| Mixed shapes, of which two thirds wait at 100,000 | 0.5 µs | 1.2 µs | 11 µs |

Every request takes its number under one lock, which holds four threads to about three million
requests a second. With five fields, a request in a stripe takes about 300 bytes, and a box in the
trees about 1 KB. A conjunction of alternatives on different fields takes a box for each
combination, so limit the size of conditions from untrusted callers.

## What's proved and what's tested
These are proved for every input, in core/box.stet:
- The sample that's picked for two boxes lies in both, and none is picked only if they share no point.
- The intersection of two of a box's sides has exactly the values that both have. If two sides are
  joined, the result has exactly the values that either has.
- The plain test of whether a box covers a point is exact. A request in a stripe has its own test.

The rest is only tested, including that locks exclude each other and that nobody is overtaken:
- Reducing conditions to boxes, the three checks, and the trees' grants, waits and samples are
  compared with a plain version that tries every record of a small schema. The trees are compared
  with a search of every box.
- The compact form that stripes keep is compared with the plain reduction. Their signatures, and the
  whole table's grants, blockers and samples, are compared with a test of every pair of boxes.
- Numbering, turn-taking, timeouts and opposite lock orders run on simulated threads, in many
  orders. Plain tests cover cancels, panics and a thread that stalls in mid request.
- Scripts run four real threads, units of work that are stopped at a limit, 100,000 holders, a queue
  of 100,000 and a request for 100,000 ids.

Indexes and arithmetic that the compiler can't prove safe are checked at run time.
