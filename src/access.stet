// Who may see and change a case. Queries and mutations can only get one from these functions.
import calls
import server/backend { User }
import server/private_rows
import ../share/record { Seat }
import ./case { Case }
import ./roles { Role }
import ./state { State }

// A case, and where the user sits in it.
pub data Seated { id: Text, case: Case, seat: Seat }

// Returns none if there's no such case, or the user may not see it.
pub fn find(db: State, user: User, id: Str) -> Seated? {
  claim if result is some(found) {
    user.id == found.case.customer.id
      or db.employers.row(user.id) == found.case.provider.id
      or user.role >= Role.officer.rank()
  }

  stored = try db.cases.get(id)
  case = try stored.read(private_rows.read_as(stored.owner))
  Seated { id, seat: try case.seat_of(db.actor(user.id, user.role)), case }
}

pub fn all_cases(db: State, user: User) -> List<Seated> {
  candidate_ids(db, user).filter_map(id => find(db, user, id))
}

fn candidate_ids(db: State, user: User) -> List<Text> {
  actor = db.actor(user.id, user.role)
  if actor.is_officer { return db.cases.all().keys() }

  own = db.cases.all_with_key(it => it.customer, user.id).keys()
  employer = actor.employer else return own
  own + db.cases.all_with_key(it => it.provider, employer).keys().filter(id => not own.has(id))
}
