// Tells people by email when a case needs them or has ended, or their provider's agents change. A
// mail has at most a case's number, a link and a date, so its reader has to sign in to learn more.
import json { Json }
import server/jobs
import server/saved_state { Tx }
import ../share/dispute { Side }
import ../share/record { Happening }
import ./case { Case }
import ./deadlines
import ./local_time { in_words }
import ./mailing { Letter }
import ./state { State, database, is_same_call }

data Notice { user_id: Text, case_id: Text, news: Text }

Notice is Json { is_saved = true }

data Notices {}

Notices is jobs.Queue {
  name = "case_notices"
  Value = Notice
}

// Each job is the id of an agent to tell that their provider's agents have changed.
data AgentChanges {}

// Waiting jobs are saved under this name, so it has to stay.
AgentChanges is jobs.Queue { name = "agent_warnings" }

pub fn announce_to_agents(db: State, edit tx: Tx, provider_id: Str) {
  claim is_same_call(old tx, tx)

  for user_id in db.agents_of(provider_id) { AgentChanges {}.add(edit tx, user_id, user_id) }
}

// The mail is queued in the same change as what it's about, so a crash can't lose it.
pub fn announce(db: State, edit tx: Tx, case_id: Str, case: Case, what: Happening) {
  claim is_same_call(old tx, tx)

  (readers, news) = audience(db, case, what) else return
  for user_id in readers {
    Notices {}.add(edit tx, user_id, Notice { user_id, case_id, news })
  }
}

pub fn ask_new_agent(edit tx: Tx, case_id: Str, case: Case, user_id: Str) {
  claim is_same_call(old tx, tx)

  deadline = deadlines.of(case, :provider, tx.now)
  news = if deadline.is_late {
    "needs your account, which is overdue"
  } else {
    "needs your account by {in_words(deadline.last_day)}"
  }

  Notices {}.add(edit tx, user_id, Notice { user_id, case_id, news })
}

fn audience(db: State, case: Case, what: Happening) -> (List<Text>, Text)? {
  both_sides = Side.all.flat_map(side => db.people_on(case, side))
  due = in_words(case.particulars.due)
  match what {
    :opened(_) => (both_sides, "has been opened, and needs your account by {due}")
    :amended(_) if has_moved_due_date(case) =>
      (both_sides, "has been amended, and accounts are now due by {due}")
    :amended(_) => (both_sides, "has been amended")
    :submitted(_) if case.has_both_statements() => ([case.officer.id], "is ready for your rulings")
    :closed(side) | :closed_locked_out(side) =>
      (db.people_on(case, side), "is going on with your account as it stood")
    :reopened(side, _, _) => (db.people_on(case, side), "needs your account again by {due}")
    :decided(_) => (both_sides, "has been decided")
    :submitted(_) | :ruled(_) | :took_over | :lapsed(_, _) | :agent_changed(_, _) | :gave_time(_) =>
      none
  }
}

// Whether the last line of the history that gives a due date differs from the one before.
fn has_moved_due_date(case: Case) -> Bool {
  case.history.filter_map(it => it.what.due()) is [.., was, now] and was != now
}

pub fn send_notices() { mailing.send_queued(Notices {}, write_notice) }

fn write_notice(site_url: Href, notice: Notice) -> Letter? {
  Notice { user_id, case_id, news } = notice
  reader = try database.members().get(user_id)
  if reader.disabled { return none }

  link: Href = "{site_url}/cases/{case_id}"
  text = "Phone outage case {case_id} {news}.\n\n{link}\n"
  Letter { to: reader.name, subject: "Case {case_id} {news}", text }
}

pub fn send_agent_changes() { mailing.send_queued(AgentChanges {}, write_agent_change) }

// It goes even to someone who can't sign in, or an officer could disable an agent to keep it quiet.
fn write_agent_change(site_url: Href, agent_id: Text) -> Letter? {
  to = database.state().addresses.get(agent_id) else panic("every agent's address is kept")
  subject = "Your provider's agents have changed"
  text = "{subject}. The history of each of its undecided cases says how.\n\n{site_url}\n"
  Letter { to, subject, text }
}
