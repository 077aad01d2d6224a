// The list of a person's cases.
import fields
import time
import server/backend { Now, User }
import ../share/record { Stage }
import ../share/terms { Money }
import ./access { Seated }
import ./deadlines
import ./state { State }

pub data Row {
  key id: Text,
  subject: Text,
  customer: Text,
  provider: Text,
  officer: Text,
  stage: Stage,
  is_my_turn: Bool,
  due: time.Date,
  updated: Moment?,
  by_customer: Money,
  by_provider: Money,
  award: Money?,
}

pub Row is fields.Fields

// Those that wait for this user come first, and then those that moved last.
export query list(user: User, db: State, now: Now) -> List<Row> {
  rows = access.all_cases(db, user).map(seated => row(seated, now))
  rows.sorted_by(it => (it.is_my_turn, it.updated?.ms() else 0)).reversed()
}

fn row(seated: Seated, now: Moment) -> Row {
  case = seated.case
  Row {
    id: seated.id,
    subject: case.particulars.subject,
    customer: case.customer.name,
    provider: case.provider.name,
    officer: case.officer.name,
    stage: case.stage(),
    is_my_turn: is_their_turn(seated, now),
    due: case.particulars.due,
    updated: case.history.last()?.at,
    by_customer: case.owed_under(:customer).amount,
    by_provider: case.owed_under(:provider).amount,
    award: case.amount_awarded(),
  }
}

fn is_their_turn(seated: Seated, now: Moment) -> Bool {
  case = seated.case
  match (case.stage(), seated.seat) {
    (:collecting, :side(side)) => case.statement(side).standing is :draft
    (:collecting, :officer) => deadlines.has_late_draft(case, now)
    (:ruling, :officer) => true
    else => false
  }
}
