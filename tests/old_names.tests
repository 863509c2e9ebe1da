// The Locks port makes some types of core/ public, so a program may call their methods.

import predlocks { Footprint, Region, Side }
import ./calendar { writing }

fn days(first: Int, last: Int) -> Side { Side { low: first, high: last, bits: 1 } }

test "a program can still call Footprint.of_parts" {
  schema = calendar.schema()
  parts = [1, 3].map(day => (day, Frozen.of(Footprint(schema, [writing(day, day)]))))
  expect Footprint.of_parts(parts, [days(1, 365)]).box_count() == 2
}

test "a program can still call Region.narrow and Region.narrow_to_any" {
  var region = Region.of_box([days(1, 9)])
  region.narrow(0, days(3, 20))
  region.narrow_to_any(0, [days(1, 4), days(8, 20)])
  expect region.box_count() == 2 and region.box(0) == [days(3, 4)] and region.box(1) == [days(8, 9)]
}
