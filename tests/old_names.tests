// The Locks port makes some types of core/ public, so a program may call their methods.

import predlocks { Footprint, Side }
import ./calendar { writing }

fn days(first: Int, last: Int) -> Side { Side { low: first, high: last, bits: 1 } }

test "a program can still call Footprint.of_parts" {
  schema = calendar.schema()
  parts = [1, 3].map(day => (day, Frozen.of(Footprint(schema, [writing(day, day)]))))
  expect Footprint.of_parts(parts, [days(1, 365)]).box_count() == 2
}
