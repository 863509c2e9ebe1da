# Notes

## Open questions about the spec
None.

## Rules that must always hold
A growth is the locks that a holder asks to add to its grant. Only what's new in it counts: the
records that the grant doesn't already hold as strongly. Rules 1 to 5 treat that as a request. A
narrowing replaces all that a grant holds with the locks that its holder names.

1. Nobody else holds a lock on a record that I hold for writing, even one that doesn't exist yet.
2. I wait only if an earlier request, still held or waiting, conflicts with mine: some possible
   record satisfies both, and at least one of us writes it. A growth never waits for its own grant.
3. When I wait, the sample that I'm shown is a possible record on which the two requests conflict.
4. A later request that conflicts with mine is never granted ahead of me.
5. I get all of my conditions together or none, and what I held or waited for is freed however my
   work ends. Releasing a grant frees its growths, and one that's still waiting.
6. My checks allow exactly what my granted locks cover, and an update needs write locks on the
   record both before and after. My locks are those of my request, or else of my last narrowing,
   with those of each growth that has been granted since.
7. Requests and growths never stay waiting in a circle, and a growth or a narrowing is refused as a
   deadlock exactly when it would close a real one, also while other threads come and go. If two
   race to close one, only the later is refused. A first request is never refused as one.
8. A growth that isn't granted, or a narrowing that fails, leaves my grant exactly as it was.
9. Once I've narrowed my grant, nobody is left waiting for what I gave back, unless that's behind my
   growth that asks for it.
10. My narrowing answers, however long other threads go on asking, growing and giving up.

## Other rules
- A number is a 64-bit integer, so nothing lies between 5 and 6.
- A record is possible if it has a value that the schema allows for every field, and no other
  fields. Any other is refused by the checks, and is never locked.
- No request, growth or narrowing is refused for its size.
- A range that's backward or outside its field matches nothing, as does an empty set. A request that
  matches nothing is granted at once, and covers no record.
- An unknown field or category refuses the whole request, growth or narrowing, even where it
  couldn't change the answer.
- Locks in one request never conflict with each other.
- An update's two versions may be covered by different write locks, but only of the same grant.
- Within the overlap that a wait found, its sample has the numbers nearest to zero and the earliest
  categories in the schema.
- If a grant both holds the sample against me and waits for more of it, it's said to hold it.
- A growth's locks count in the checks once a call has said that it's granted. Until then it's the
  grant's one waiting growth, and can still be dropped, and a narrowing can't name its new records.
- A narrowing uses up no number. A lock that it names may span several of the grant's.
- A refusal lists a circle with the fewest steps.
- Conditions may nest as deep as the caller's stack allows. Past that, the caller panics before the
  table is touched.
- A table keeps the memory of its busiest moment, and uses it again.
