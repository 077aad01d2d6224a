// How long an invitation lasts. Stet's sign-in has one lifetime for them all, so an officer's or an
// admin's, which opens every case, is ended sooner here.
import error
import server/members { Member }
import server/rules
import ./roles { Role }
import ./state { database, State }

// This outlasts the usual due date.
pub const days_to_accept = 30
pub const days_for_officers = 7

// Call this in the change that sets their password. It goes by the role that they have by then.
pub fn accept_any(edit db: State, member: Member, now: Moment) {
  sent_at = db.invitations.get(member.id) else return
  if member.role >= Role.officer.rank() and now >= sent_at + 24h * days_for_officers {
    fail error.forbidden("This invitation has expired. Ask an admin to invite you again.")
  }

  db.invitations.remove(member.id)
}

// An earlier release didn't record its invitations, and ADMIN_EMAIL can bypass one.
pub fn catch_up() {
  strays = database.members()
    .list().items
    .filter(it => it.invited != database.state().invitations.has(it.id))
  if strays.is_empty() { return }
  database.change(rules.no_caller(), (db, _) => correct(edit db, strays))
}

fn correct(edit db: State, strays: [Member]) {
  for member in strays {
    if member.invited {
      db.invitations.put(member.id, first_invited_at(member.id))
    } else {
      db.invitations.remove(member.id)
    }
  }
}

// A member's id has a letter, and then the microsecond when it was made, in 14 hex digits. If one
// doesn't, an officer has to be invited again.
fn first_invited_at(id: Str) -> Moment {
  digits = id.strip_prefix("m")?.first_bytes(14)
  Moment.from_ms((digits?.parse_digits(16) else 0) / 1_000)
}
