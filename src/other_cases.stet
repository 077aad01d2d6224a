// The other cases about a case's phone number. They're apart from its file, since each reader is
// told only of those that they may see.
import server/backend { User }
import ../share/record { Stage }
import ../share/terms { Money }
import ./access { Seated }
import ./case { Case }
import ./state { State }

pub data OtherCase {
  key id: Text,
  subject: Text,
  stage: Stage,
  award: Money?,
  minutes_paid: Int,  // by its award, of those that an account in this case reports as an outage
}

// The last one opened comes first.
export query list(user: User, db: State, id: Text) -> List<OtherCase> {
  this = access.to_read(db, user, id)
  others = access.others_on_line(db, user, this)
  others.sorted_by(it => opening(it.case)).reversed().map(other => row(this.case, other))
}

// An earlier release saved no `opened_at`, but every history begins with the opening.
fn opening(case: Case) -> Moment { case.history.first()?.at else case.opened_at }

fn row(this: Case, other: Seated) -> OtherCase {
  OtherCase {
    id: other.id,
    subject: other.case.particulars.subject,
    stage: other.case.stage(),
    award: other.case.amount_awarded(),
    minutes_paid: already_paid(this, other.case),
  }
}

fn already_paid(this: Case, other: Case) -> Int {
  if other.amount_awarded() is none { return 0 }
  (paid, here) = (other.comparison().award(other.rulings).paid, this.comparison())
  unreported = paid.without(here.customer.outages + here.provider.outages)
  paid.length() - unreported.length()
}
