# Notes

## Open questions about the spec
- **Are numbers whole?** Taken as yes: a number is a 64-bit integer, so prices are in cents and dates
  are day numbers. Nothing lies between 5 and 6, so `..=5` and `6..` don't conflict.
- **What is a "possible record"?** Taken as one that fits a schema, which gives each number field its
  range and each category field its names. A record outside the schema is refused, never locked.
- **May a thread ask again while it holds locks?** The spec has threads ask for their conditions
  together. A second request is treated like anyone else's, so it can wait for the thread's first.
- **Should a request that needs very many boxes be refused?** Taken as no, since the spec gives no
  limit. So three sets of 200 categories can take 1.6 GB. The alternative is a limit on boxes, with
  a failure that callers would have to handle.

## Rules that must always hold
1. Nobody else holds a lock on a record that I hold for writing, even one that doesn't exist yet.
2. I wait only if an earlier request, still held or waiting, conflicts with mine: some possible
   record satisfies both, and at least one of us writes it.
3. When I wait, the sample that I'm shown is a possible record on which the two requests conflict.
4. A later request that conflicts with mine is never granted ahead of me.
5. I get all of my conditions together or none, and what I held or waited for is freed however my
   work ends.
6. My update is allowed exactly when my granted write locks cover the record both before and after.

## Other rules
- A range that's backward or outside its field matches nothing, as does an empty set. A request that
  matches nothing is granted at once, and covers no record.
- An unknown field or category refuses the whole request, even where it couldn't change the answer.
- A record that's checked needs a possible value for every field, and no other fields.
- A write lock allows reading, and locks in one request never conflict with each other.
- An update's two versions may be covered by different write locks, but only of the same grant.
- A wait names one request that's in its way, though there may be more. Within the overlap that it
  found, the sample has the numbers nearest to zero and the earliest categories in the schema.
- Conditions may nest as deep as the caller's stack allows. Past that, the caller panics before the
  table is touched.
- A table keeps the memory of its busiest moment, and uses it again.
