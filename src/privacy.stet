// Proves that asking for a case tells an outsider nothing, not even that it exists. Nothing calls
// this code.
import calls { CallError }
import error
import server/backend { Now, User }
import ./access
import ./case { Case }
import ./case_file { CaseFile }
import ./roles { Role }
import ./state { State }

// Each mutation of a case begins with one of the last three.
pub type Purpose = read | write | judge | take_over

type Reply = file(CaseFile) | case(Case) | refused(CallError) | failed(error.Error)

fn reply_to(db: State, user: User, now: Now, purpose: Purpose, id: Text) -> Reply {
  ask(db, user, now, purpose, id) catch failure {
    match failure {
      CallError(refusal) => :refused(refusal)
      error.Error(cause) => :failed(cause)
    }
  }
}

fn ask(db: State, user: User, now: Now, purpose: Purpose, id: Text) -> Reply {
  match purpose {
    :read => :file(case_file.get(user, db, now, id))
    :write => :case(access.to_write(db, user, id).0)
    :judge => :case(access.to_judge(db, user, id))
    :take_over => :case(access.to_take_over(db, user, id))
  }
}

// Whichever case they ask for, an outsider to `secret` gets the same answer or refusal as if it had
// never been opened.
pub fn outsider_cant_tell(
  edit db: State,
  user: User,
  now: Now,
  purpose: Purpose,
  asked_id: Text,
  id: Text,
  secret: Case,
) -> ProofOnly<Bool> fails nothing {
  claim result

  // This doesn't call `seat_of`, or a slip there would change the rule along with the code.
  is_outsider = user.role <= Role.member.rank()
    and user.id != secret.customer.id
    and db.employers.get(user.id) != secret.provider.id
  if db.cases.has(id) or not is_outsider { return proof_only(true) }

  before = reply_to(db, user, now, purpose, asked_id)
  spec found = access.find(db, user, asked_id)
  db.save_case(id, secret)
  prove identical(found, access.find(db, user, asked_id)) by { cases asked_id == id }
  after = reply_to(db, user, now, purpose, asked_id)
  proof_only(identical(before, after))
}
