// Who may see and change a case, or choose who takes part in it. Queries and mutations can only get
// a case from these functions.
import calls
import server/backend { Staff, Tx, User }
import server/private_rows
import ../share/dispute { Side }
import ../share/record { Seat }
import ./case { Case }
import ./phone
import ./roles { Role }
import ./state { State }

// A case, and where the user sits in it.
pub data Seated { id: Text, case: Case, seat: Seat }

// Returns none if there's no such case, or the user may not see it.
pub fn find(db: State, user: User, id: Str) -> Seated? {
  claim if result is some(found) {
    user.id == found.case.customer.id
      or db.employers.row(user.id) == found.case.provider.id
      or user.role >= Role.officer.rank()
  }

  stored = try db.cases.get(id)
  case = try stored.read(private_rows.read_as(stored.owner))
  Seated { id, seat: try case.seat_of(db.actor(user.id, user.role)), case }
}

pub fn all_cases(db: State, user: User) -> List<Seated> {
  candidate_ids(db, user).filter_map(id => find(db, user, id))
}

fn candidate_ids(db: State, user: User) -> List<Text> {
  actor = db.actor(user.id, user.role)
  if actor.is_officer { return db.cases.all().keys() }

  own = db.cases.all_with_key(it => it.customer, user.id).keys()
  employer = actor.employer else return own
  own + db.cases.all_with_key(it => it.provider, employer).keys().filter(id => not own.has(id))
}

// The other cases about the same phone number, of those that the user may see.
pub fn others_on_line(db: State, user: User, this: Seated) -> List<Seated> {
  claim every it in result {
    find(db, user, it.id) is some(found) and identical(found, it)
  }

  claim every id: Text {
    (any it in result { it.id == id }) == is_other_on_line(db, user, this, id)
  }

  digits = phone.digits_of(this.case.particulars.line) else return []
  ids = db.cases.all_with_key(it => it.line, digits).keys()

  // The index has just the cases with those digits.
  prove every id: Text {
    ids.has(id) == db.cases.rows_with(it => it.line, digits).has(id)
  }

  prove every id: Text {
    if db.cases.row(id) is some(stored)
        and stored.read(private_rows.read_as(stored.owner)) is some(case) {
      ids.has(id) == (phone.digits_of(case.particulars.line) == digits)
    }
  }

  prove every id: Text {
    if find(db, user, id) is some(other) {
      ids.has(id) == (phone.digits_of(other.case.particulars.line) == digits)
    }
  }

  ids.filter(id => id != this.id).filter_map(id => find(db, user, id))
}

pub spec fn is_other_on_line(db: State, user: User, this: Seated, id: Str) -> Bool {
  id != this.id
    and find(db, user, id) is some(other)
    and phone.digits_of(this.case.particulars.line) is some(digits)
    and phone.digits_of(other.case.particulars.line) == digits
}

// A stranger gets the same answer whether or not the case exists.
pub fn to_read(db: State, user: User, id: Str) -> Seated {
  find(db, user, id) else fail calls.not_found("You have no case with that number.")
}

fn to_change(db: State, user: User, id: Str) -> Seated {
  seated = to_read(db, user, id)
  if seated.case.decision is not none {
    fail calls.forbidden("This case has been decided, so nothing in it can change.")
  }

  seated
}

// Also returns the side whose statement the user may write.
pub fn to_write(db: State, user: User, id: Str) -> (Case, Side) {
  Seated { case, seat, .. } = to_change(db, user, id)
  :side(side) = seat else fail calls.forbidden("Only a side can change its own account.")
  if case.statement(side).standing is not :draft {
    fail calls.forbidden("Your account has been handed in. Ask the officer to reopen it.")
  }

  (case, side)
}

pub fn to_judge(db: State, user: User, id: Str) -> Case {
  Seated { case, seat, .. } = to_change(db, user, id)
  if seat is not :officer {
    fail calls.forbidden("Only this case's officer can do that.")
  }

  case
}

pub fn to_take_over(db: State, user: User, id: Str) -> Case {
  Seated { case, seat, .. } = to_change(db, user, id)
  match seat {
    :observer => case
    :officer => fail calls.invalid("This is already your case.")
    :side(_) => fail calls.forbidden("You can't judge a case that you're a side in.")
    :recused => fail calls.forbidden("You can't judge a case that you've been a side in.")
  }
}

// Call this before adding or removing one of a provider's agents.
pub fn check_may_choose_agents(db: State, staff: Staff, tx: Tx, provider_id: Str) {
  check_not_own_cause(db, staff, tx, case => case.provider.id == provider_id)
}

// Call this before changing someone's sign-in, invitation or role.
pub fn check_may_manage(db: State, staff: Staff, tx: Tx, person_id: Str) {
  claim if succeeds { not db.is_opposing(tx.user_id, db.employers.row(person_id)) }

  employer = db.employers.get(person_id)
  check_not_own_cause(
    db,
    staff,
    tx,
    case => case.provider.id == employer or case.officer.id == person_id,
  )
}

fn check_not_own_cause(db: State, staff: Staff, tx: Tx, is_affected: fn(Case) -> Bool) {
  for id in db.cases.all_with_key(it => it.customer, tx.user_id).keys() {
    case = to_read(db, User.of_staff(staff), id).case
    if case.decision is none and is_affected(case) {
      fail calls.forbidden("You're the customer in case {id}, so a colleague has to do that.")
    }
  }
}
