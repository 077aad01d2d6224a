// What's needed for the cases that earlier releases saved.
part of case

// ## From before the time of opening was saved

// Every history begins with the opening.
pub fn Case.time_of_opening(self) -> Moment { @history.first()?.at else @opened_at }

// ## From before a due date needed notice

// When it was last opened or reopened, or had its due date brought forward. deadlines.stet
// gives the sides the rest of their seven days from then.
pub fn Case.last_notice(self) -> Moment {
  var given = @opened_at, due: time.Date? = none
  for event in @history {
    next = event.what.due() else continue
    if event.what is not :amended(_) or (due is some(was) and next < was) { given = event.at }
    due = next
  }

  given
}

// ## From before rulings could lapse

pub Case is store.Row {
  version = 2

  fn upgrade(take old: CaseV1) -> Case {
    claim never panics
    claim old.decision is not none or every it in result.rulings { result.lapse_of(it) is none }
    claim if old.decision is not none {
      result.rulings == old.rulings and result.history == old.history
    }

    var case = Case {
      customer: old.customer,
      provider: old.provider,
      officer: old.officer,
      time_zone: old.time_zone,
      particulars: old.particulars,
      by_customer: old.by_customer,
      by_provider: old.by_provider,
      rulings: old.rulings,
      decision: old.decision,
      history: old.history,
      opened_at: old.opened_at,
    }

    if case.decision is not none { return case }

    // A ruling counts as made at its present worth, which is nothing if its dispute has gone.
    both = case.comparison()
    disputes = both.disputes()
    for edit ruling in case.rulings {
      if disputes.has(ruling.dispute) {
        ruling.minutes_at_stake = both.worth(ruling.dispute).minutes
      }
    }

    case.drop_lapsed_rulings(old.history.last()?.at else old.opened_at)
    case
  }
}

// Its rulings have no `minutes_at_stake`.
data CaseV1 {
  customer: Party,
  provider: Party,
  officer: Party,
  time_zone: Text,
  particulars: Particulars,
  by_customer: Statement = Statement {},
  by_provider: Statement = Statement {},
  rulings: List<Ruling> = [],
  decision: Decision? = none,
  history: List<Event> = [],
  opened_at: Moment = Moment.epoch(),
}

pub CaseV1 is store.Row
