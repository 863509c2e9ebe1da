part of predlocks

// One of the separately locked parts of a table. Only the code in core/ talks to them. Each
// method's first parameter is what picks the shard. A copy would grant the same records again.
pub unique port type Shard { table_id: tasks.Notify, role: Role }

type Role = stripe(Stripe) | center(Box<Center>) | reference(Reference)

fn new_shards(table_id: tasks.Notify, setup: Setup) -> List<Shard> {
  var shards =
    List.filled_by(center_id, id => { Shard { table_id, role: :stripe(Stripe(id, setup)) } })

  shards.push(Shard { table_id, role: :center(Box.of(Center(setup.schema))) })
  shards.push(Shard {
    table_id,
    role: :reference(Reference { setup, shared_copy: Frozen.of(setup) }),
  })

  shards
}

const wrong_role = "a shard's id says what its role is"

// The reference

// A request keeps a counted reference to a copy of the setup. A count that threads share costs a
// cache miss each time, so a busy thread gets a copy of its own.
type Reference {
  setup: Setup,
  shared_copy: Frozen<Setup>,
  own_copies: List<(tasks.UnitId, Frozen<Setup>)> = [],
  uses_stripes: Bool = true,
}

const max_own_copies = 32

fn Shard.reference(self) -> edit Reference {
  :reference(reference) = edit @role else panic(wrong_role)
  reference
}

fn Reference.route(self, setup: Setup, locks: [Lock]) -> Route fails Mismatch {
  claim if succeeds { result.is_for(locks, setup) }

  product = Product.reduce(setup.schema, locks) else return :unreduced
  if not @uses_stripes { return :to_center(product) }

  stripes = setup.layout.stripes_of_product(product.limits)
  if not stripes.is_power_of_two() { return :to_center(product) }

  :to_stripe(stripes.trailing_zeros(), Frozen.of(product))
}

internal fn Shard.plan(self, _id: Int, locks: [Lock]) -> Plan fails Mismatch uses tasks {
  claim if succeeds { result.locks == locks }

  reference = @reference()
  unit = tasks.current_unit()
  own = reference.own_copies.first_where(((owner, _)) => owner == unit)
  setup = if own is some((_, copied)) { copied } else { reference.shared_copy }
  route = reference.route(setup, locks)
  Plan(@table_id, setup, is_setup_shared: own is none, route, locks)
}

internal fn Shard.uses_stripes(self, _id: Int) -> Bool { @reference().uses_stripes }

// These two hold up every thread for a moment, so they should be rare.
internal fn Shard.set_uses_stripes(edit self, _id: Int, uses_stripes: Bool) {
  @reference().uses_stripes = uses_stripes
}

internal fn Shard.give_own_setup(edit self, _id: Int) uses tasks {
  edit reference = @reference()
  if reference.own_copies.size == max_own_copies { reference.own_copies.clear() }
  reference.own_copies.push((tasks.current_unit(), Frozen.of(reference.setup)))
}

// The stripes

fn Shard.stripe(self) -> edit Stripe {
  :stripe(stripe) = edit @role else panic(wrong_role)
  stripe
}

internal fn Shard.admit(edit self, _id: Int, product: Frozen<Product>) -> Admission {
  @stripe().admit(product)
}

internal fn Shard.set_number(edit self, _id: Int, serial: Int, numbering: Numbering) {
  @stripe().set_number(serial, numbering)
}

internal fn Shard.standing(self, _id: Int, ticket: Ticket) -> (Int, Standing)? {
  @stripe().standing(ticket)
}

// Does both of those under one lock.
internal fn Shard.settle(
  edit self,
  _id: Int,
  ticket: Ticket,
  numbering: Numbering?,
) -> (Int, Standing)? {
  if numbering is some(given) { @stripe().set_number(ticket.serial, given) }
  @stripe().standing(ticket)
}

internal fn Shard.search_stripe(self, _id: Int, query: Query) -> StripeReport {
  @stripe().search(query)
}

internal fn Shard.unnumbered(self, _id: Int) -> Int? { @stripe().unnumbered_serial() }

internal fn Shard.sweep_stripe(self, id: Int, queries: [Query], edit sweep: Sweep) -> List<Listed> {
  @stripe().sweep(queries, edit sweep.stripes.get_or_insert_by(id, () => StripeSweep()))
}

internal fn Shard.count_comparisons(edit self, _id: Int, count: Int) {
  @stripe().count_comparisons(count)
}

internal fn Shard.mark_granted(edit self, _id: Int, ticket: Ticket) -> Bool {
  @stripe().mark_granted(ticket)
}

internal fn Shard.hand_over(edit self, _id: Int, ticket: Ticket) uses tasks {
  @stripe().hand_over(ticket)
}

// The center

fn Shard.center(self) -> edit Center {
  :center(center) = edit @role else panic(wrong_role)
  center
}

internal fn Shard.issue_number(edit self, _id: Int, stripe: StripeId, serial: Int) -> Numbering? {
  @center().issue_number(stripe, serial)
}

internal fn Shard.forget_stripe(edit self, _id: Int, stripe: StripeId, arrival_count: Int) {
  @center().forget_stripe(stripe, arrival_count)
}

internal fn Shard.take_wide_count(edit self, _id: Int) -> Int { @center().take_wide_count() }

internal fn Shard.add(edit self, _id: Int, offer: Errand) -> (Ticket, Inspection) {
  @center().add(offer)
}

internal fn Shard.inspect(edit self, _id: Int, ticket: Ticket) -> Inspection? {
  @center().inspect(ticket)
}

internal fn Shard.search_center(self, _id: Int, query: Query) -> Obstacle? {
  @center().search(query)
}

internal fn Shard.used_stripes(self, _id: Int) -> u64 { @center().used_stripes }

internal fn Shard.sweep_center(
  self,
  _id: Int,
  queries: [Query],
  edit sweep: Sweep,
) -> List<Listed> {
  @center().sweep(queries, edit sweep.center)
}

internal fn Shard.advance(
  edit self,
  _id: Int,
  ticket: Ticket,
  revision: Int,
  stripes: u64,
  cleared: Size,
) -> Bool {
  @center().advance(ticket, revision, stripes, cleared)
}

internal fn Shard.start_tracking(edit self, _id: Int, grant_number: Int, first: Frozen<Footprint>) {
  @center().start_tracking(grant_number, first)
}

internal fn Shard.asked_for(self, _id: Int, grant_number: Int) -> (Ticket, Frozen<Footprint>)? {
  @center().asked_for(grant_number)
}

internal fn Shard.waiting_growth(self, _id: Int, grant_number: Int) -> Ticket? {
  @center().waiting_growth(grant_number)
}

internal fn Shard.part_numbers(self, _id: Int, grant_number: Int) -> Set<Int> {
  @center().part_numbers(grant_number)
}

internal fn Shard.part_footprints(self, _id: Int, grant_number: Int) -> List<Frozen<Footprint>> {
  @center().part_footprints(grant_number)
}

internal fn Shard.keep_growth(edit self, _id: Int, grant_number: Int) {
  @center().keep_growth(grant_number)
}

internal fn Shard.take_over(edit self, _id: Int, grant_number: Int) -> Ticket uses tasks {
  @center().take_over(grant_number)
}

internal fn Shard.narrow(edit self, _id: Int, first: Ticket, named: Frozen<Footprint>) uses tasks {
  @center().narrow(first, named)
}

internal fn Shard.last_revision(self, _id: Int) -> Int { @center().last_revision }

internal fn Shard.propose_growth(
  edit self,
  _id: Int,
  grant_number: Int,
  offer: Errand,
  asked: Frozen<Footprint>,
) -> Proposal {
  @center().propose_growth(grant_number, offer, asked)
}

internal fn Shard.propose_renewal(
  edit self,
  _id: Int,
  growth: Ticket,
  offer: Errand,
  narrowing: Narrowing,
) -> Proposal {
  @center().propose_renewal(growth, offer, narrowing)
}

internal fn Shard.proposal(self, _id: Int, grant_number: Int) -> Proposal? {
  @center().proposal(grant_number)
}

internal fn Shard.growth_seen_from(
  self,
  _id: Int,
  grant_number: Int,
  horizon: Horizon,
) -> SeenGrowth {
  @center().growth_seen_from(grant_number, horizon)
}

internal fn Shard.decide(edit self, _id: Int, grant_number: Int, turn: Int, verdict: Verdict)
    uses tasks {
  @center().decide(grant_number, turn, verdict)
}

internal fn Shard.take_refusal(edit self, _id: Int, grant_number: Int) -> List<Link>? {
  @center().take_refusal(grant_number)
}

// Returns false if the id is another table's.
internal fn Shard.stop_tracking(
  edit self,
  _id: Int,
  table_id: tasks.Notify,
  grant_number: Int,
) -> Bool uses tasks {
  if table_id != @table_id { return false }
  @center().stop_tracking(grant_number)
  true
}

// Either of those

// Returns none if the request has left.
internal fn Shard.look_up(self, _id: Int, ticket: Ticket) -> Entry? {
  if @role is :stripe(stripe) { stripe.look_up(ticket) } else { @center().look_up(ticket) }
}

internal fn Shard.has(self, _id: Int, key: Key) -> Bool {
  if key.table_id != @table_id { return false }
  if @role is :stripe(stripe) { stripe.has(key.ticket) } else { @center().has(key.ticket) }
}

internal fn Shard.is_unchanged(self, _id: Int, ticket: Ticket, revision: Int) -> Bool {
  if @role is :stripe(stripe) {
    stripe.has(ticket)
  } else {
    @center().is_unchanged(ticket, revision)
  }
}

// Returns what will be woken when the request leaves or changes, or none if it has left.
internal fn Shard.watch(edit self, _id: Int, ticket: Ticket) -> tasks.Notify? uses tasks {
  if edit @role is :stripe(stripe) { stripe.watch(ticket) } else { @center().watch(ticket) }
}

// Returns false if the key is another table's.
internal fn Shard.release(edit self, _id: Int, key: Key) -> Bool uses tasks {
  if key.table_id != @table_id { return false }

  if edit @role is :stripe(stripe) {
    stripe.release(key.ticket)
  } else {
    @center().release(key.ticket)
  }

  true
}
