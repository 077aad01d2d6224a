// How long an invitation lasts. Stet's sign-in has one lifetime for them all, so an officer's or an
// admin's, which opens every case, is ended sooner here.
import error
import server/members { Member }
import ./roles { Role }
import ./state { State }

// This outlasts the usual due date.
pub const days_to_accept = 30
pub const days_for_officers = 7

// Call this in the change that sets their password. It goes by the role that they have by then.
pub fn accept_any(edit db: State, member: Member, now: Moment) {
  sent_at = db.invitations.get(member.id) else return
  if member.role >= Role.officer.rank() and now >= sent_at + 24h * days_for_officers {
    fail error.forbidden("This invitation has expired. Ask an admin to invite you again.")
  }

  db.invitations.remove(member.id)
}
