// Sides that can't write their statement, since nobody on them can sign in. The officer would
// otherwise take that for silence.
import calls
import server/backend { After, Staff, Tx, User }
import server/members { Members }
import ../share/dispute { Side }
import ./access
import ./account
import ./case { Case }
import ./mailing
import ./people
import ./roles { Role }
import ./state { database, State }

// `people` is everyone on that side, so it's empty if the provider has no agent.
pub data Lockout { key side: Side, people: List<Absentee> }

pub data Absentee { key id: Text, name: Text, email: Text, obstacle: Obstacle }

pub type Obstacle = not_accepted | disabled

// This is apart from the case's file, since it's only for officers.
export query list(staff: Staff, id: Text) -> List<Lockout> {
  (db, everyone) = (database.state(), database.members())
  case = access.to_read(db, User.of_staff(staff), id).case
  if case.decision is not none { return [] }
  Side.all
    .filter(side => case.statement(side).standing is :draft)
    .filter_map(side => find(db, everyone, case, side))
}

// Returns none if someone on that side can sign in.
pub fn find(db: State, everyone: Members, case: Case, side: Side) -> Lockout? {
  claim if result is some(found) { found.side == side }

  var absentees = List<Absentee>()
  for member in db.people_on(case, side).filter_map(id => everyone.get(id)) {
    if not member.disabled and not member.invited { return none }
    absentees.push(Absentee {
      id: member.id,
      name: account.name_of(db, member.id),
      email: member.name,
      obstacle: if member.disabled { :disabled } else { :not_accepted },
    })
  }

  Lockout { side, people: absentees }
}

// The new link ends the one before.
export mutation invite_again(_: Staff, id: Text, person_id: Text) -> After<Reminder, ()> {
  mailing.check_can_send()
  After(Reminder { case_id: id, person_id })
}

data Reminder { case_id: Text, person_id: Text }

Reminder is backend.Change {
  fn save(self, staff: Staff, edit db: State, edit tx: Tx) {
    case = access.to_judge(db, User.of_staff(staff), @case_id)
    if not Side.all.any(side => db.people_on(case, side).has(@person_id)) {
      fail calls.invalid("They aren't on either side of this case.")
    }

    person = tx.members.get(@person_id) else panic("a side's sign-in is never removed")
    if person.disabled { fail calls.invalid("That person's sign-in is disabled.") }
    if not person.invited { fail calls.invalid("They've already accepted.") }
    if person.role >= Role.officer.rank() and staff.role < Role.admin.rank() {
      fail calls.forbidden("They were invited as an officer, so an admin has to do that.")
    }

    _ = people.send_invitation(staff, edit db, edit tx, person.name)
  }
}
