// Who may see and change a case. Queries and mutations can only get one from these functions.
import calls
import server/backend { User }
import server/private_rows
import ../share/dispute { Side }
import ../share/record { Seat }
import ./case { Case }
import ./roles { Role }
import ./state { State }

// A case, and where the user sits in it.
pub data Seated { id: Text, case: Case, seat: Seat }

// Returns none if there's no such case, or the user may not see it.
pub fn find(db: State, user: User, id: Str) -> Seated? {
  claim if result is some(found) {
    user.id == found.case.customer.id
      or db.employers.row(user.id) == found.case.provider.id
      or user.role >= Role.officer.rank()
  }

  stored = try db.cases.get(id)
  case = try stored.read(private_rows.read_as(stored.owner))
  Seated { id, seat: try case.seat_of(db.actor(user.id, user.role)), case }
}

pub fn all_cases(db: State, user: User) -> List<Seated> {
  candidate_ids(db, user).filter_map(id => find(db, user, id))
}

fn candidate_ids(db: State, user: User) -> List<Text> {
  actor = db.actor(user.id, user.role)
  if actor.is_officer { return db.cases.all().keys() }

  own = db.cases.all_with_key(it => it.customer, user.id).keys()
  employer = actor.employer else return own
  own + db.cases.all_with_key(it => it.provider, employer).keys().filter(id => not own.has(id))
}

// A stranger gets the same answer whether or not the case exists.
pub fn to_read(db: State, user: User, id: Str) -> Seated {
  find(db, user, id) else fail calls.not_found("You have no case with that number.")
}

fn to_change(db: State, user: User, id: Str) -> Seated {
  seated = to_read(db, user, id)
  if seated.case.decision is not none {
    fail calls.forbidden("This case has been decided, so nothing in it can change.")
  }

  seated
}

// Also returns the side whose statement the user may write.
pub fn to_write(db: State, user: User, id: Str) -> (Case, Side) {
  Seated { case, seat, .. } = to_change(db, user, id)
  :side(side) = seat else fail calls.forbidden("Only a side can change its own account.")
  if case.statement(side).standing is not :draft {
    fail calls.forbidden("Your account has been handed in. Ask the officer to reopen it.")
  }

  (case, side)
}

pub fn to_judge(db: State, user: User, id: Str) -> Case {
  Seated { case, seat, .. } = to_change(db, user, id)
  if seat is not :officer {
    fail calls.forbidden("Only this case's officer can do that.")
  }

  case
}

pub fn to_take_over(db: State, user: User, id: Str) -> Case {
  Seated { case, seat, .. } = to_change(db, user, id)
  match seat {
    :observer => case
    :officer => fail calls.invalid("This is already your case.")
    :side(_) => fail calls.forbidden("You can't judge a case that you're a side in.")
    :recused => fail calls.forbidden("You can't judge a case that you've been a side in.")
  }
}
