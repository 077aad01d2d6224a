// The register of phone companies, and of the agents who answer for them.
import calls
import unicode
import server/backend { After, Staff, Tx }
import ./access
import ./account { UserName }
import ./agents
import ./mailing
import ./people
import ./roles { Role }
import ./state { database, Provider, State }

pub data Agent { key id: Text, name: Text, email: Text }
pub data Listing { key id: Text, name: Text, agents: List<Agent> }

export query list(_: Staff) -> List<Listing> {
  db = database.state()
  var listings = List<Listing>()
  for row in db.providers.all() {
    listings.push(Listing {
      id: row.key(),
      name: row.value().name,
      agents: listed_agents(db, row.key()),
    })
  }

  listings.sorted_by(listing => unicode.name_key(listing.name))
}

fn listed_agents(db: State, provider_id: Str) -> List<Agent> {
  db.agents_of(provider_id).filter_map(id => {
    member = try database.members().get(id)
    Agent { id, name: account.name_of(db, id), email: member.name }
  })
}

export mutation add(_: Staff, edit db: State, edit tx: Tx, name: UserName) -> Text {
  if db.providers.all().values().any(it => unicode.name_key(it.name) == unicode.name_key(name)) {
    fail calls.invalid("That provider is already in the register.", field: "name")
  }

  id = tx.new_id()
  db.providers.insert(id, Provider { name })
  id
}

export mutation add_agent(
  _: Staff,
  provider_id: Text,
  name: UserName,
  email: Text,
) -> After<NewAgent, ()> {
  mailing.check_can_send()
  After(NewAgent { provider_id, name, email })
}

data NewAgent { provider_id: Text, name: UserName, email: Text }

NewAgent is backend.Change {
  fn save(self, staff: Staff, edit db: State, edit tx: Tx) {
    if not db.providers.has(@provider_id) { fail calls.not_found("There's no such provider.") }
    access.check_may_choose_agents(db, staff, tx, @provider_id)

    agent = people.find_or_invite(staff, edit db, edit tx, @name, @email)
    if agent.role >= Role.officer.rank() {
      fail calls.invalid("An officer can't act for a provider.", field: "email")
    }

    if db.employers.get(agent.id) is some(employer) {
      if employer == @provider_id { return }
      fail calls.invalid("They already act for another provider.", field: "email")
    }

    agents.add(staff, edit db, edit tx, @provider_id, agent.id)
  }
}

// It names the provider too, so that an old screen can't remove someone from their next one.
export mutation remove_agent(
  staff: Staff,
  edit db: State,
  edit tx: Tx,
  provider_id: Text,
  agent_id: Text,
) {
  access.check_may_choose_agents(db, staff, tx, provider_id)
  if db.employers.get(agent_id) != provider_id { return }
  agents.remove(staff, edit db, edit tx, agent_id, :removed)
  tx.withhold_stored_responses(agent_id)
}
