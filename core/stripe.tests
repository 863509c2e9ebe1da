import random
import ./footprint { Lock }
import ./signature { Layout }
import ./wide_world

data Seated { ticket: Ticket, number: Int, footprint: Footprint }

fn is_in_the_way(other: Footprint, footprint: Footprint, number: Size) -> Bool {
  any theirs in 0..other.box_count() {
    (other.is_write(theirs) or footprint.is_write(number))
      and box.shared_point(other.box(theirs), footprint.box(number)) is not none
  }
}

// Returns the first box that has a conflict, and the newest request there.
fn plain_search(seated: [Seated], footprint: Footprint, number: Int) -> (Size, Ticket)? {
  for at in 0..footprint.box_count() {
    rival = seated.last_where(other => {
      other.number < number and is_in_the_way(other.footprint, footprint, at)
    })

    if rival is some(found) { return (at, found.ticket) }
  }

  none
}

fn Stripe.offer(edit self, schema: Schema, locks: [Lock]) -> Admission {
  simple = Product.reduce(schema, locks) else return :turned_away
  @admit(Frozen.of(simple))
}

fn numbered(number: Int) -> Numbering { Numbering { number, is_center_empty: true } }

test "a stripe finds what a comparison of every pair of boxes does, with shelves or without" (
  seed: u32,
) {
  schema = wide_world.schema()
  layout = Layout(schema)
  var rng = random.new(seed), stripe = Stripe(0, Setup(schema)), seated = List<Seated>()
  first_shelved = rng.below(90)
  for number in 1..=60 {
    if rng.below(3) == 0 and not seated.is_empty() {
      stripe.release(seated.remove(rng.below(seated.size)).ticket)
    }

    locks = wide_world.random_locks(edit rng, 10)
    :seated(ticket) = stripe.offer(schema, locks) else continue
    if number >= first_shelved { stripe.count_comparisons(max_comparisons) }
    stripe.set_number(ticket.serial, numbered(number))
    seated.push(Seated { ticket, number, footprint: Footprint(schema, locks) })
    is_free = plain_search(seated, Footprint(schema, locks), number) is none
    expect (stripe.standing(ticket) is some((_, :granted))) == is_free

    asker = seated[rng.below(seated.size)]
    probes = List.filled_by(asker.footprint.box_count(), at => {
      Probe { ..layout.probe(asker.footprint, at), stripes: 1 }
    })

    for excused_count in [0, 20] {
      excused = Set.of(List.filled_by(excused_count, _ => rng.below(number)))
      cutoff = Cutoff { limit: asker.number, excused: Frozen.of(excused) }
      found = stripe.search(Query { footprint: asker.footprint, cutoff, probes })
      rest = seated.filter(other => not excused.has(other.number))
      expect found.obstacle.map(obstacle => (obstacle.box, obstacle.blocker))
        == plain_search(rest, asker.footprint, asker.number)
    }
  }
}

fn write_day(day: Int) -> List<Lock> { [:writing(:exactly("day", day))] }

test "nobody is seated until the last arrival has its number or has left" {
  schema = wide_world.schema()
  var stripe = Stripe(0, Setup(schema))
  :seated(first) = stripe.offer(schema, write_day(1)) else panic("it's empty")
  expect stripe.offer(schema, write_day(2)) == :behind(first.serial)
  stripe.set_number(first.serial, numbered(7))

  :seated(second) = stripe.offer(schema, write_day(2)) else panic("the first has its number")
  stripe.set_number(first.serial, numbered(8))
  expect stripe.standing(first)?.0 == 7
  expect stripe.offer(schema, write_day(3)) == :behind(second.serial)
  stripe.release(second)

  :seated(third) = stripe.offer(schema, write_day(3)) else panic("the second has left")
  stripe.release(second)
  expect third.seat == second.seat and stripe.has(third) and not stripe.has(second)
}

test "a stripe turns requests away once it's full, or once many look alike" {
  (step, expected) = each((0, max_candidates + 1), (1, max_seats))
  schema = wide_world.schema()
  var stripe = Stripe(0, Setup(schema)), count = 0
  while stripe.offer(schema, write_day(count * step)) is :seated(ticket) {
    count += 1
    stripe.set_number(ticket.serial, numbered(count))
  }

  expect count == expected
}

test "shelves are set up after many comparisons, and dropped after many arrivals" {
  schema = wide_world.schema()
  var stripe = Stripe(0, Setup(schema))
  stripe.count_comparisons(max_comparisons - 1)
  expect stripe.shelves is none
  stripe.count_comparisons(1)
  for number in 1..=arrivals_per_spell {
    expect stripe.shelves is not none
    :seated(ticket) = stripe.offer(schema, write_day(1)) else panic("it's empty")
    stripe.set_number(ticket.serial, numbered(number))
    stripe.release(ticket)
  }

  expect stripe.shelves is none and stripe.comparison_count == 0
}
