// Changes who acts for a provider, in sight of its other agents and of everyone on its cases.
import server/backend { Staff, Tx, User }
import ../share/record { AgentChange, Event }
import ./access
import ./account
import ./case { Case }
import ./case_mail
import ./deadlines
import ./history
import ./lockouts
import ./state { State, is_same_call }

// They mustn't be anyone's agent yet.
pub fn add(staff: Staff, edit db: State, edit tx: Tx, provider_id: Str, agent_id: Str) {
  make_known(staff, edit db, edit tx, provider_id, agent_id, :added)
  db.employers.put(agent_id, provider_id)
}

// Does nothing if they aren't an agent.
pub fn remove(staff: Staff, edit db: State, edit tx: Tx, agent_id: Str, how: AgentChange) {
  provider_id = db.employers.get(agent_id) else return
  make_known(staff, edit db, edit tx, provider_id, agent_id, how)
  db.end_agency(agent_id, tx.now)
}

// Call this just before the change, since it goes by the agents that the provider has now.
fn make_known(
  staff: Staff,
  edit db: State,
  edit tx: Tx,
  provider_id: Str,
  agent_id: Str,
  how: AgentChange,
) {
  // The proofs of `State.rules` need these.
  spec line = (old db).line_about(old tx, agent_id, how)
  claim is_same_call(old tx, tx)
  claim identical(db, State { ..old db, cases: db.cases })
  claim if succeeds {
    every id: Text {
      if (old db).cases.rows_with(it => it.provider, provider_id).has(id) {
        is_told(old db, db, id, line)
      } else {
        identical(db.cases.row(id), (old db).cases.row(id))
      }
    }
  }

  ids = db.cases.all_with_key(it => it.provider, provider_id).keys()
  var has_undecided_case = false
  for done, id in ids {
    invariant is_same_call(old tx, tx)
    invariant identical(db, State { ..old db, cases: db.cases })
    invariant every any_id: Text {
      if ids[..done].has(any_id) {
        is_told(old db, db, any_id, line)
      } else {
        identical(db.cases.row(any_id), (old db).cases.row(any_id))
      }
    }

    var case = access.to_read(db, User.of_staff(staff), id).case
    prove (old db).saved_case(id) is some(was) and identical(was, case)

    if case.decision is not none { continue }
    has_undecided_case = true
    tell(db, edit tx, id, edit case, agent_id, how)
    db.save_case(id, case)
    prove is_told(old db, db, id, line)
  }

  if has_undecided_case { case_mail.announce_to_agents(db, edit tx, provider_id) }
}

spec fn is_told(before: State, after: State, id: Str, line: Event) -> Bool {
  before.saved_case(id) is some(was)
    and after.saved_case(id) is some(now)
    and if was.decision is none {
      only_gains_lines(was, now, line)
    } else {
      identical(after.cases.row(id), before.cases.row(id))
    }
}

spec fn only_gains_lines(was: Case, now: Case, first: Event) -> Bool {
  identical(now, Case { ..was, history: now.history })
    and now.history.size > was.history.size
    and now.history[..was.history.size] == was.history
    and now.history[was.history.size] == first
}

fn tell(db: State, edit tx: Tx, id: Str, edit case: Case, agent_id: Str, how: AgentChange) {
  claim is_same_call(old tx, tx)
  claim if succeeds {
    only_gains_lines(old case, case, db.line_about(old tx, agent_id, how))
  }

  history.add_line(db, edit tx, id, edit case, :agent_changed(how, account.name_of(db, agent_id)))
  if how is :added and case.by_provider.standing is :draft and case.customer.id != agent_id {
    give_time_if_locked_out(db, edit tx, id, edit case)
    case_mail.ask_new_agent(edit tx, id, case, agent_id)
  }
}

// A day that adds no time isn't recorded, since it would tell the customer of the lockout.
fn give_time_if_locked_out(db: State, edit tx: Tx, id: Str, edit case: Case) {
  if lockouts.find(db, tx.members, case, :provider) is none { return }
  until = deadlines.day_for_new_agent(case, tx.now) else return
  history.add_line(db, edit tx, id, edit case, :gave_time(until))
}
