// Keeps each proposal until it has a verdict, and then carries that out. verdict.stet says what a
// proposal is, and why a new growth and a renewal aren't treated quite alike.

part of center

// Puts a growth in line, as add does a request, and proposes that it stay.
pub fn Center.propose_growth(
  edit self,
  grant_number: Int,
  offer: Errand,
  asked: Frozen<Footprint>,
) -> Proposal {
  claim @is_added(old self, offer, result.growth)

  ticket = @put_in_line(offer)
  @requests[ticket.seat].grant_number = grant_number
  @requests[ticket.seat].stage = :undecided
  proposal = @propose(grant_number, ticket, offer, narrowing: none)
  edit grant = @tracked.get(grant_number) else panic(not_tracked)
  grant.waiting = WaitingGrowth { ticket, asked, turn: proposal.turn }
  proposal
}

// Proposes that the grant be narrowed, and that its waiting growth then have the offer's boxes.
pub fn Center.propose_renewal(
  edit self,
  growth: Ticket,
  offer: Errand,
  narrowing: Narrowing,
) -> Proposal {
  claim identical(self, Center { ..old self, tracked: @tracked, last_turn: result.turn })

  @propose(narrowing.first.serial, growth, offer, narrowing)
}

fn Center.propose(
  edit self,
  grant_number: Int,
  growth: Ticket,
  offer: Errand,
  narrowing: Narrowing?,
) -> Proposal {
  claim identical(self, Center { ..old self, tracked: @tracked, last_turn: result.turn })
  claim result.growth == growth

  @last_turn += 1
  proposal = Proposal { grant_number, turn: @last_turn, growth, offer, narrowing }
  edit grant = @tracked.get(grant_number) else panic(not_tracked)
  grant.proposal = Box.of(proposal)
  proposal
}

// Returns the grant's proposal, until that has been decided.
pub fn Center.proposal(self, grant_number: Int) -> Proposal? {
  (try (try @tracked.get(grant_number)).proposal).value
}

// Says what a search for a circle should make of the grant's waiting growth.
pub fn Center.growth_seen_from(self, grant_number: Int, horizon: Horizon) -> SeenGrowth {
  grant = @tracked.get(grant_number) else return :absent
  WaitingGrowth { ticket, turn, .. } = grant.waiting else return :absent
  if not @has(ticket) { return :absent }
  if turn > horizon.turn { return :later }
  if grant.proposal is some(proposal) and proposal.turn < horizon.turn {
    return :undecided(proposal.value)
  }

  if @requests[ticket.seat].revision > horizon.revision { return :just_renewed }
  :waiting(@entry(ticket))
}

// Several threads may work out a verdict on the proposal that has this turn. The first one counts.
pub fn Center.decide(edit self, grant_number: Int, turn: Int, take verdict: Verdict) {
  claim if (old self).proposal(grant_number) is some(proposal) and proposal.turn == turn {
    if proposal.narrowing is none {
      @keeps_others(old self, proposal.growth.seat)
        and @keeps_stages(old self, proposal.growth.seat)
    } else if (old verdict) is :refused(_) and (old self).has(proposal.growth) {
      identical(self, Center { ..old self, tracked: @tracked })
    }
  } else {
    identical(self, old self)
  }

  if @proposal(grant_number)?.turn != turn { return }

  edit grant = @tracked.get(grant_number) else panic(not_tracked)
  proposal = (grant.proposal.take() else never).value
  if not @has(proposal.growth) {
    // A growth that has left closes no circle.
    if proposal.narrowing is some(narrowing) { @narrow(narrowing.first, narrowing.named) }
    return
  }

  match take verdict {
    :admitted(excused, stripes) => {
      if proposal.narrowing is some(narrowing) { @renew(proposal, narrowing) }
      @admit(proposal.growth, excused, stripes)
    }
    :refused(links) => {
      if proposal.narrowing is none { @release(proposal.growth) }
      (@tracked.get(grant_number) else panic(not_tracked)).refusal = links
    }
  }
}

// Narrows the grant, and leaves its growth as a new one would be, but in its old place.
fn Center.renew(edit self, proposal: Proposal, narrowing: Narrowing) {
  Proposal { grant_number, turn, growth, offer, .. } = proposal
  @narrow(narrowing.first, narrowing.named)
  if not @has(growth) { panic(renewed_in_line) }

  @refile(growth.seat, growth.serial, offer.footprint, :undecided)
  @requests[growth.seat].errand = @errand_for(offer)
  edit grant = @tracked.get(grant_number) else panic(not_tracked)
  edit waiting = grant.waiting else panic(renewed_in_line)
  waiting.turn = turn
}

const renewed_in_line = "a narrowing leaves its grant's waiting growth in line"

// Lets a growth stay in line, where it has nobody to wait for outside the center and these stripes.
fn Center.admit(edit self, growth: Ticket, take excused: Frozen<Set<Int>>, stripes: u64) {
  claim @keeps_others(old self, growth.seat) and @keeps_stages(old self, growth.seat)

  if not (@has(growth) and @requests[growth.seat].stage is :undecided) {
    panic("a growth has only one verdict for each proposal")
  }

  _ = @advance(growth, @requests[growth.seat].revision, stripes, cleared: 0)
  @move_on(growth, :admitted(excused))
}

pub fn Center.take_refusal(edit self, grant_number: Int) -> List<Link>? {
  claim identical(self, Center { ..old self, tracked: @tracked })

  edit grant = @tracked.get(grant_number) else panic(not_tracked)
  grant.refusal.take()
}
