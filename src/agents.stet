// Changes who acts for a provider, in sight of its other agents and of everyone on its cases.
import server/backend { Staff, Tx }
import ../share/record { AgentChange }
import ./access
import ./account
import ./case_mail
import ./state { State }

// They mustn't be anyone's agent yet.
pub fn add(staff: Staff, edit db: State, edit tx: Tx, provider_id: Str, agent_id: Str) {
  make_known(staff, edit db, edit tx, provider_id, agent_id, :added)
  db.employers.put(agent_id, provider_id)
}

// Does nothing if they aren't an agent.
pub fn remove(staff: Staff, edit db: State, edit tx: Tx, agent_id: Str, how: AgentChange) {
  provider_id = db.employers.get(agent_id) else return
  make_known(staff, edit db, edit tx, provider_id, agent_id, how)
  db.end_agency(agent_id, tx.now)
}

// Call this just before the change, since it mails the agents that the provider has now.
fn make_known(
  staff: Staff,
  edit db: State,
  edit tx: Tx,
  provider_id: Str,
  agent_id: Str,
  how: AgentChange,
) {
  undecided = access.undecided_against(db, staff, provider_id)
  if not undecided.is_empty() { case_mail.warn_agents(db, edit tx, provider_id) }

  name = account.name_of(db, agent_id)
  for it in undecided {
    db.record(edit tx, it.id, it.case, :agent_changed(how, name))
  }
}
