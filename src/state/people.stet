// Who someone is to a case: whose agent they are, and whose they've been under any sign-in.
part of state

pub fn State.actor(self, user_id: Str, rank: Int) -> Actor {
  // The rules and the mutations both call this, so only these claims would notice a mistake in it.
  claim result.id == user_id and result.employer == @employers.row(user_id)
  claim @are_departures_of_address(result.departures, user_id)
  claim if rank <= Role.member.rank() { not result.is_officer }

  Actor {
    id: user_id,
    is_officer: rank >= Role.officer.rank(),
    employer: @employers.get(user_id),
    departures: @departures_of_address(user_id),
  }
}

// ## Agents

pub fn State.agents_of(self, provider_id: Str) -> List<Text> {
  @employers.all_with_key(it => it.provider, provider_id).keys()
}

pub fn State.people_on(self, case: Case, side: Side) -> List<Text> {
  // Nobody is mailed or counted as a side that they don't sit as.
  claim every id in result {
    case.seat_of(@actor(id, Role.member.rank())) == some(:side(side))
  }

  if side is :customer { return [case.customer.id] }
  @agents_of(case.provider.id).filter(id => id != case.customer.id)
}

// Does nothing if they aren't an agent.
pub fn State.end_agency(edit self, user_id: Str, now: Moment) {
  provider_id = @employers.get(user_id) else return
  @departures.put(user_id, @departures_of(user_id) + [Departure { provider_id, at: now }])
  @employers.remove(user_id)
}

fn State.departures_of(self, user_id: Str) -> List<Departure> { @departures.get(user_id) else [] }

// ## Addresses

// Call this in the change that adds a sign-in.
pub fn State.note_address(edit self, user_id: Str, address: Str) {
  if not @addresses.has(user_id) { @addresses.put(user_id, address) }
}

// With `flat_map` in place of the loop, the proofs of `State.rules` look inside this, and run out.
fn State.departures_of_address(self, user_id: Str) -> List<Departure> {
  claim @are_departures_of_address(result, user_id)

  ids = @sign_ins_of(user_id)
  var found = List<Departure>()
  for done, id in ids {
    invariant every left: Departure {
      found.has(left) == any i in 0..done { (@departures.row(ids[i]) else []).has(left) }
    }

    found.append(@departures_of(id))
  }

  found
}

// They're those of every sign-in that has had this one's address, and no others.
spec fn State.are_departures_of_address(self, listed: [Departure], user_id: Str) -> Bool {
  opaque
  every left: Departure {
    listed.has(left) == any id: Text {
      @share_address(id, user_id) and (@departures.row(id) else []).has(left)
    }
  }
}

// The id of each sign-in that has had this one's address.
fn State.sign_ins_of(self, user_id: Str) -> List<Text> {
  claim every id: Text { result.has(id) == @share_address(id, user_id) }

  address = @addresses.get(user_id) else return [user_id]
  @addresses.all_with_key(it => it.folded, unicode.name_key(address)).keys()
}

spec fn State.share_address(self, one_id: Str, other_id: Str) -> Bool {
  one_id == other_id
    or (@addresses.row(one_id) is some(one)
      and @addresses.row(other_id) is some(other)
      and unicode.name_key(one) == unicode.name_key(other))
}
