// A case as its page is sent it. Only `seat` depends on who is reading.
import time
import tzdata
import server/backend { Now, User }
import ../share/dispute { Side }
import ../share/record { Decision, Entry, Event, Particulars, Seat, Stage, Standing }
import ../share/span { Span }
import ../share/terms { Money }
import ./access
import ./case { Case }
import ./compensation { Reckoning }
import ./deadlines
import ./questions { Question }
import ./state { State }
import ./statements { Typed }

pub data CaseFile {
  id: Text,
  revision: Int,
  seat: Seat,
  stage: Stage,
  officer: Text,
  time_zone: Text,
  zone_data: List<u8>,  // that zone's rules, as a TZif file
  particulars: Particulars,
  is_past_due: Bool,  // As `customer.is_late`, for a tab that's still open on an earlier release
  customer: SideFile,
  provider: SideFile,
  questions: List<Question>,
  at_stake: Money,  // between the customer's losing every dispute and winning every one

  // These are the ends of the range that the rulings so far leave, and meet when all are made.
  least_award: Money,
  award: Figures,
  is_fully_ruled: Bool,
  decision: Decision?,
  history: List<Event>,
}

pub data SideFile {
  key side: Side,
  name: Text,
  standing: Standing,
  last_day: time.Date,
  is_late: Bool,
  lines: List<Line>,
  attachments: List<Attachment>,
  figures: Figures,
}

pub data Attachment { key id: Text, name: Text }

// An entry, and what its form starts with.
pub data Line { entry: Entry, typed: Typed }

// Each minute that service was down is in just one of these lists.
pub data Figures { grace: List<Span>, paused: List<Span>, paid: List<Span>, amount: Money }

export query get(user: User, db: State, now: Now, id: Text) -> CaseFile {
  claim if succeeds {
    access.find(db, user, id) is some(found) and is_true_to(result, found.case)
  }

  access.Seated { case, seat, .. } = access.to_read(db, user, id)
  file_of(id, case, seat, now)
}

fn file_of(id: Str, case: Case, seat: Seat, now: Moment) -> CaseFile {
  claim if succeeds { is_true_to(result, case) }

  both = case.comparison()
  CaseFile {
    id,
    revision: case.revision(),
    seat,
    stage: case.stage(),
    officer: case.officer.name,
    time_zone: case.time_zone,
    zone_data: tzdata.tzif(case.time_zone) else panic("a case is opened in a known zone"),
    particulars: case.particulars,
    is_past_due: deadlines.of(case, :customer, now).is_late,
    customer: side_file(case, :customer, case.customer.name, now),
    provider: side_file(case, :provider, case.provider.name, now),
    questions: questions.all(case),
    at_stake: both.at_stake(),
    least_award: both.least_award(case.rulings).amount,
    award: figures(both.award(case.rulings)),
    is_fully_ruled: case.stage() is not :dismissed and case.final_award() is not none,
    decision: case.decision,
    history: case.history,
  }
}

// Each figure is sent under its own name, and for its own side.
spec fn is_true_to(file: CaseFile, case: Case) -> Bool {
  questions.are_all_of(file.questions, case)
    and file.at_stake == case.comparison().at_stake()
    and file.least_award == case.comparison().least_award(case.rulings).amount
    and shows(file.award, case.comparison().award(case.rulings))
    and shows(file.customer.figures, case.owed_under(:customer))
    and shows(file.provider.figures, case.owed_under(:provider))
    and file.decision == case.decision
}

spec fn shows(sent: Figures, owed: Reckoning) -> Bool {
  sent.amount == owed.amount and sent.paid == owed.paid.spans
}

fn side_file(case: Case, side: Side, name: Str, now: Moment) -> SideFile {
  (statement, clocks) = (case.statement(side), case.clocks())
  deadline = deadlines.of(case, side, now)
  SideFile {
    side,
    name,
    standing: statement.standing,
    last_day: deadline.last_day,
    is_late: deadline.is_late,
    lines: statement.entries.map(entry => Line {
      entry,
      typed: statements.as_typed(entry, clocks),
    }),
    attachments: statement.exhibits.map(it => Attachment { id: it.id, name: it.file.name }),
    figures: figures(case.owed_under(side)),
  }
}

fn figures(reckoning: Reckoning) -> Figures {
  Reckoning { grace, paused, paid, amount, .. } = reckoning
  Figures { grace: grace.spans, paused: paused.spans, paid: paid.spans, amount }
}
