// What staff and admins do to other people's accounts. Each can change those of a lower rank, and
// admins can also demote or disable each other. Nobody can change their own, so an admin is always
// left. Nor can a case's customer change those of its officer or its provider's agents.
//
// Nothing here sets a password or an address, since whoever can do that can sign in as anyone, and
// read what's private to them. People choose their own passwords, by a link that's mailed to them.
import calls
import fields
import server/backend { After, Staff, Tx }
import server/members
import server/password_reset
import ./access
import ./account
import ./account { UserName }
import ./agents
import ./mailing
import ./roles
import ./roles { Role }
import ./state { database, State }

// If the role went to whoever joined first, a stranger could take over a new server. If no admin
// can sign in, a new ADMIN_EMAIL adds another, who can then disable the old ones.
pub fn add_first_admin() {
  members.add_admin_from_env_with(
    "ADMIN_EMAIL",
    "ADMIN_PASSWORD",
    database,
    Role.admin.rank(),
    (draft, admin) => {
      draft.state.names.insert(admin.id, "Admin")
      draft.state.note_address(admin.id, admin.name)
    },
  )
}

pub data Person {
  key id: Text,
  name: Text,
  email: Text,
  role: Role,
  is_invited: Bool,
  is_disabled: Bool,
  may_change: Bool,
}

pub Person is fields.Fields

export query list(staff: Staff) -> List<Person> {
  database.members().list().items.map(member => Person {
    id: member.id,
    name: account.name_of(database.state(), member.id),
    email: member.name,
    role: roles.with_rank(member.role),
    is_invited: member.invited,
    is_disabled: member.disabled,
    may_change: member.role < staff.role
      or (member.role == staff.role and staff.role >= Role.admin.rank() and member.id != staff.id),
  })
}

// Adds a member, and mails them a link. Until they've used it, inviting them again sends a new one.
// Checking the mail settings needs a port, which a transaction can't use. So this returns `After`,
// and Invitation's `save` is the transaction.
export mutation invite(_: Staff, name: UserName, email: Text, role: Role) -> After<Invitation, ()> {
  mailing.check_can_send()
  After(Invitation { name, email, role })
}

data Invitation { name: UserName, email: Text, role: Role }

Invitation is backend.Change {
  fn save(self, staff: Staff, edit db: State, edit tx: Tx) {
    if @role is not :member { roles.check_at_least(staff.role, :admin) }
    member = send_invitation(staff, edit db, edit tx, @email)
    give_role(staff, db, edit tx, member.id, @role)
    db.names.put(member.id, @name)
  }
}

// Returns whoever has this address. If nobody has signed in with it yet, they're mailed a link.
pub fn find_or_invite(
  staff: Staff,
  edit db: State,
  edit tx: Tx,
  name: UserName,
  email: Str,
) -> members.Member {
  if tx.members.by_name(email.trim()) is some(known) {
    if known.disabled {
      fail calls.invalid("That person's sign-in is disabled.", field: "email")
    }

    if not known.invited or known.role != Role.member.rank() { return known }
  }

  invitee = send_invitation(staff, edit db, edit tx, email.trim())
  db.names.put(invitee.id, name)
  invitee
}

pub fn send_invitation(staff: Staff, edit db: State, edit tx: Tx, email: Str) -> members.Member {
  if tx.members.by_name(email) is some(known) { access.check_may_manage(db, staff, tx, known.id) }
  invitee = password_reset.invite(edit tx, email, members.as_staff(staff), database)
  db.note_address(invitee.id, invitee.name)
  db.invitations.put(invitee.id, tx.now)
  invitee
}

// Removes someone who hasn't accepted, which ends their link and frees their address.
export mutation withdraw(staff: Staff, edit db: State, edit tx: Tx, id: Text) {
  access.check_may_manage(db, staff, tx, id)
  if db.cases.count_by(it => it.customer, id) > 0 {
    fail calls.invalid("They're the customer in a case. To keep them out, disable them instead.")
  }

  members.withdraw_invitation(edit tx, id, members.as_staff(staff), database)
  agents.remove(staff, edit db, edit tx, id, :withdrawn)
  db.names.remove(id)
  db.invitations.remove(id)
}

export mutation set_role(staff: Staff, edit db: State, edit tx: Tx, id: Text, role: Role) {
  roles.check_at_least(staff.role, :admin)
  give_role(staff, db, edit tx, id, role)
}

fn give_role(staff: Staff, db: State, edit tx: Tx, id: Str, role: Role) {
  access.check_may_manage(db, staff, tx, id)
  if role is not :member and db.employers.has(id) {
    fail calls.invalid("An officer can't act for a provider. Remove them as its agent first.")
  }

  members.set_role(edit tx, id, role.rank(), members.as_staff(staff), database)
}

// For someone who has left. They're signed out and can't sign in, and their rows stay.
export mutation set_disabled(
  staff: Staff,
  edit db: State,
  edit tx: Tx,
  id: Text,
  is_disabled: Bool,
) {
  access.check_may_manage(db, staff, tx, id)
  if is_disabled {
    members.disable(edit tx, id, members.as_staff(staff), database)
  } else {
    members.enable(edit tx, id, members.as_staff(staff), database)
  }
}
