// What always holds of a stripe.

part of stripe

spec fn Stripe.has_right_sizes(self) -> Bool {
  @requests.size % seats_per_block == 0
    and @requests.size <= max_seats
    and @lanes.size == @requests.size * lane_count
}

spec fn is_in(taken: [u64; max_seats / 64], seat: Int) -> Bool {
  0 <= seat < max_seats and has_bit(taken[seat / 64], seat % 64)
}

spec fn Stripe.is_taken(self, seat: Int) -> Bool { is_in(@taken, seat) }

spec fn signature_at(lanes: [u32], seat: Int) -> Signature {
  at = seat * lane_count
  if seat < 0 or at + lane_count > lanes.size { return blank }
  Signature { lanes: [lanes[at], lanes[at + 1], lanes[at + 2], lanes[at + 3]] }
}

spec fn Stripe.signature_in(self, seat: Int) -> Signature { signature_at(@lanes, seat) }

spec fn Stripe.is_signature_of(self, signature: Signature, product: Product) -> Bool {
  product.field_count == @setup.layout.field_count and every point: [Coordinate] {
    if point.size == product.field_count and is_within(point, product.limits) {
      signature.marks(@setup.layout.spot_of(point), product.is_write)
    }
  }
}

spec fn Stripe.is_signed_right(self, seat: Int) -> Bool {
  if not 0 <= seat < @requests.size { return true }
  product = @requests[seat].product else return @signature_in(seat) == blank
  @is_signature_of(@signature_in(seat), product)
}

spec fn Request.is_shelved_as(self, shelved: (Int, Footprint)?, schema: Schema) -> Bool {
  product = @product else return shelved is none
  if @number == no_number { return shelved is none }
  shelved is some((number, footprint)) and number == @number and every point: [Coordinate] {
    every for_writing: Bool {
      footprint.has(point, for_writing)
        == (is_inside(point, schema.universe) and product.has(point, for_writing))
    }
  }
}

// The shelves have the requests that are seated before the end, and no others.
spec fn are_shelved(requests: [Request], shelves: Shelves, schema: Schema, end: Int) -> Bool {
  shelves.field_count == schema.universe.size and every seat: Int {
    if 0 <= seat < min(end, requests.size) {
      requests[seat].is_shelved_as(shelves.request(seat), schema)
    } else {
      shelves.request(seat) is none
    }
  }
}

spec fn Stripe.is_candidate(self, seat: Int, probe: Signature) -> Bool {
  probe.finds(@signature_in(seat))
}

spec fn Stripe.has_no_rival(self, product: Product, end: Int) -> Bool {
  every seat in 0..end {
    every point: [Coordinate] {
      not (@product_in(seat) is some(other) and product.clashes_at(other, point))
    }
  }
}

spec fn Stripe.meets(self, seat: Int, sides: [Side], is_write: Bool, cutoff: Cutoff) -> Bool {
  @product_in(seat) is some(product)
    and cutoff.admits(@requests[seat].number)
    and (is_write or product.is_write)
    and product.meets(sides)
}

spec fn Stripe.has_no_blocker(
  self,
  probe: Signature,
  sides: [Side],
  is_write: Bool,
  cutoff: Cutoff,
  end: Int,
) -> Bool {
  every seat in 0..end {
    every point: [Coordinate] {
      not (@is_candidate(seat, probe) and @blocks_at(seat, sides, is_write, cutoff, point))
    }
  }
}
