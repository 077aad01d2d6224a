// Proves that asking for a case tells an outsider nothing, not even that it exists. Nothing calls
// this code.
import calls { CallError }
import error
import server/backend { Now, User }
import ./access
import ./case { Case }
import ./case_file { CaseFile }
import ./other_cases { OtherCase }
import ./roles { Role }
import ./state { State }

// Each mutation of a case begins with one of the last three.
pub type Purpose = read | list_others | write | judge | take_over

type Reply =
  | file(CaseFile)
  | others(List<OtherCase>)
  | case(Case)
  | refused(CallError)
  | failed(error.Error)

fn reply_to(db: State, user: User, now: Now, purpose: Purpose, id: Text) -> Reply {
  ask(db, user, now, purpose, id) catch failure {
    match failure {
      CallError(refusal) => :refused(refusal)
      error.Error(cause) => :failed(cause)
    }
  }
}

fn ask(db: State, user: User, now: Now, purpose: Purpose, id: Text) -> Reply {
  match purpose {
    :read => :file(case_file.get(user, db, now, id))
    :list_others => :others(other_cases.list(user, db, id))
    :write => :case(access.to_write(db, user, id).0)
    :judge => :case(access.to_judge(db, user, id))
    :take_over => :case(access.to_take_over(db, user, id))
  }
}

// Whichever case they ask for, an outsider to `secret` gets the same answer or refusal as if it had
// never been opened.
pub fn outsider_cant_tell(
  edit db: State,
  user: User,
  now: Now,
  purpose: Purpose,
  asked_id: Text,
  id: Text,
  secret: Case,
) -> ProofOnly<Bool> fails nothing {
  claim result

  // This doesn't call `seat_of`, or a slip there would change the rule along with the code.
  is_outsider = user.role <= Role.member.rank()
    and user.id != secret.customer.id
    and db.employers.get(user.id) != secret.provider.id
  if db.cases.has(id) or not is_outsider { return proof_only(true) }

  before = reply_to(db, user, now, purpose, asked_id)
  spec earlier = db
  db.save_case(id, secret)
  prove every any_id: Text {
    identical(access.find(earlier, user, any_id), access.find(db, user, any_id))
  }

  after = reply_to(db, user, now, purpose, asked_id)

  // The order of the other cases is only tested.
  if (before, after) is (:others(was), :others(listed)) {
    return proof_only(was.all(it => listed.has(it)) and listed.all(it => was.has(it)))
  }

  proof_only(identical(before, after))
}
