// Records what earlier releases didn't about sign-ins.
import server/members { Member }
import server/rules
import ../state { State, database }

// Call this at each start, once the first admin has been added.
pub fn catch_up() {
  note_missing_addresses()
  match_invitations()
}

fn note_missing_addresses() {
  missing = database.members().list().items.filter(it => not database.state().addresses.has(it.id))
  if missing.is_empty() { return }
  database.change(rules.no_caller(), (db, _) => {
    for member in missing { db.note_address(member.id, member.name) }
  })
}

// New data needs this too, since ADMIN_EMAIL can bypass an invitation.
fn match_invitations() {
  strays = database.members()
    .list().items
    .filter(it => it.invited != database.state().invitations.has(it.id))
  if strays.is_empty() { return }
  database.change(rules.no_caller(), (db, _) => correct(edit db, strays))
}

fn correct(edit db: State, strays: [Member]) {
  for member in strays {
    if member.invited {
      db.invitations.put(member.id, first_invited_at(member.id))
    } else {
      db.invitations.remove(member.id)
    }
  }
}

// A member's id has a letter, and then the microsecond when it was made, in 14 hex digits. If one
// doesn't, an officer has to be invited again.
fn first_invited_at(id: Str) -> Moment {
  digits = id.strip_prefix("m")?.first_bytes(14)
  Moment.from_ms((digits?.parse_digits(16) else 0) / 1_000)
}
