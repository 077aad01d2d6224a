// Changes who acts for a provider, in sight of its other agents and of everyone on its cases.
import server/backend { Staff, Tx }
import ../share/record { AgentChange, days_of_notice }
import ./access { Seated }
import ./account
import ./case { Case }
import ./case_mail
import ./local_time
import ./lockouts
import ./state { State }

// They mustn't be anyone's agent yet.
pub fn add(staff: Staff, edit db: State, edit tx: Tx, provider_id: Str, agent_id: Str) {
  name = account.name_of(db, agent_id)
  for it in begin_change(staff, db, edit tx, provider_id) {
    var case = it.case
    db.add_line(edit tx, it.id, edit case, :agent_changed(:added, name))
    if case.by_provider.standing is :draft and case.customer.id != agent_id {
      give_time_if_locked_out(db, edit tx, it.id, edit case)
      case_mail.ask_new_agent(edit tx, it.id, case, agent_id)
    }

    db.save_case(it.id, case)
  }

  db.employers.put(agent_id, provider_id)
}

// Does nothing if they aren't an agent.
pub fn remove(staff: Staff, edit db: State, edit tx: Tx, agent_id: Str, how: AgentChange) {
  provider_id = db.employers.get(agent_id) else return
  name = account.name_of(db, agent_id)
  for it in begin_change(staff, db, edit tx, provider_id) {
    db.record(edit tx, it.id, it.case, :agent_changed(how, name))
  }

  db.end_agency(agent_id, tx.now)
}

// Returns the cases that have to say so. If there are any, it mails the agents that there are now.
fn begin_change(staff: Staff, db: State, edit tx: Tx, provider_id: Str) -> List<Seated> {
  undecided = access.undecided_against(db, staff, provider_id)
  if not undecided.is_empty() { case_mail.warn_agents(db, edit tx, provider_id) }
  undecided
}

// A day that adds no time isn't recorded, since it would tell the customer of the lockout.
fn give_time_if_locked_out(db: State, edit tx: Tx, id: Str, edit case: Case) {
  if lockouts.find(db, tx.members, case, :provider) is none { return }
  until = local_time.today(case.time_zone, tx.now).plus_days(days_of_notice)
    else panic("the calendar has ended")
  if case.last_day(:provider) < until { db.add_line(edit tx, id, edit case, :gave_time(until)) }
}
