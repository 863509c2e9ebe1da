part of predlocks

// One of the separately locked parts of a table. Only core/arbiter.stet talks to them. Each
// method's first parameter is what picks the shard.
pub port type Shard { table_id: tasks.Notify, role: Role }

type Role = stripe(Stripe) | center(Box<Center>) | reference(Frozen<Setup>)

fn new_shards(table_id: tasks.Notify, setup: Setup) -> List<Shard> {
  var roles = List.filled_by(center_id, id => Role.stripe(Stripe(id)))
  roles.push(:center(Box.of(Center(setup.schema))))
  roles.push(:reference(Frozen.of(setup)))
  roles.map(role => Shard { table_id, role })
}

const wrong_role = "a shard's id says what its role is"

fn Shard.center(self) -> edit Center {
  :center(center) = edit @role else panic(wrong_role)
  center
}

internal fn Shard.plan(self, _id: Int, locks: [Lock]) -> Plan fails Mismatch {
  :reference(setup) = @role else panic(wrong_role)
  Plan { table_id: @table_id, setup, product: Product.reduce(setup.schema, locks) }
}

internal fn Shard.add(edit self, _id: Int, offer: CenterOffer) -> (Ticket, Obstacle?) {
  @center().add(offer.footprint)
}

internal fn Shard.obstacle(edit self, _id: Int, ticket: Ticket) -> Obstacle? {
  @center().obstacle(ticket)
}

internal fn Shard.has(self, _id: Int, key: Key) -> Bool {
  key.table_id == @table_id and @center().has(key.ticket)
}

// Returns what will be woken when the request leaves, or none if it has left.
internal fn Shard.watch(edit self, _id: Int, ticket: Ticket) -> tasks.Notify? uses tasks {
  @center().watch(ticket)
}

// Returns false if the key is another table's.
internal fn Shard.release(edit self, _id: Int, key: Key) -> Bool uses tasks {
  if key.table_id != @table_id { return false }

  @center().release(key.ticket)
  true
}
