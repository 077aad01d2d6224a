// The other cases about a case's phone number. They're apart from its file, since each reader is
// told only of those that they may see.
import server/backend { User }
import ../share/record { Stage }
import ../share/terms { Money }
import ./access { Seated }
import ./case { Case }
import ./state { State }

pub data OtherCase { key id: Text, subject: Text, stage: Stage, award: Money? }

// The last one opened comes first.
export query list(user: User, db: State, id: Text) -> List<OtherCase> {
  this = access.to_read(db, user, id)
  others = access.others_on_line(db, user, this)
  others.sorted_by(it => -opening(it.case).ms()).map(other => row(other))
}

// An earlier release saved no `opened_at`, but every history begins with the opening.
fn opening(case: Case) -> Moment { case.history.first()?.at else case.opened_at }

fn row(other: Seated) -> OtherCase {
  OtherCase {
    id: other.id,
    subject: other.case.particulars.subject,
    stage: other.case.stage(),
    award: other.case.amount_awarded(),
  }
}
