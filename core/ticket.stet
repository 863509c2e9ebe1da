// How the parts of the table name a request, and say what's in its way.

import ./box { Coordinate }
import ./record { Record }
import ./schema { Schema }
import ./signature { stripe_count }

pub type StripeId = Int where 0 <= it < stripe_count

// A place in a list of requests, which is used again after a release.
pub type Seat = u32

// A request is kept in one of the stripes, or if that's none, in the center. Each of those counts
// its own arrivals, so that a serial is never used again there.
pub data Ticket { stripe: StripeId?, seat: Seat, serial: Int }

// Why a request waits. Both requests cover the point, and at least one of them writes it.
pub data Obstacle {
  // Which of the waiter's boxes has the point.
  box: Size,
  blocker: Ticket,
  blocker_number: Int,
  // This is none if it depends on parts of the table that haven't been asked.
  is_blocker_waiting: Bool?,
  point: List<Coordinate>,
}

// A waiter is told of the first of its boxes that has a conflict, and the newest request there. So
// a long queue for the same records forms a chain, and a release wakes only the next in line.
pub fn Obstacle.yields_to(self, box: Size, number: Int) -> Bool {
  box < @box or (box == @box and number > @blocker_number)
}

pub fn Obstacle.sample(self, schema: Schema) -> Record { schema.record_at(@point) }
