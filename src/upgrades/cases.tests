// Cases as an earlier release saved them.
import time
import ../../share/record { Happening }
import ../compensation { usual_terms }
import ../deadlines

fn entry(kind: Kind, start: Int, end: Int) -> Entry {
  Entry { id: "{start}", kind, span: Span { start, end }, note: "" }
}

fn allowing(start: Int, end: Int) -> Ruling {
  dispute = Dispute { kind: :pause, span: Span { start, end }, reported_by: :provider }
  Ruling { dispute, is_upheld: true, reason: "" }
}

// Two pauses were allowed. The first has 30 minutes past the grace period, and the other has gone.
fn old_case() -> CaseV1 {
  (outage, due) = (entry(:outage, 0, 600), time.date(Moment.epoch()))
  CaseV1 {
    customer: Party { id: "ann", name: "Ann" },
    provider: Party { id: "northline", name: "Northline" },
    officer: Party { id: "olga", name: "Olga" },
    time_zone: "UTC",
    particulars: Particulars { subject: "No tone", line: "555", terms: usual_terms, due },
    by_customer: Statement { entries: [outage], standing: :submitted },
    by_provider: Statement { entries: [outage, entry(:pause, 30, 90)], standing: :submitted },
    rulings: [allowing(30, 90), allowing(120, 180)],
    history: [Event { at: Moment.epoch() + 1h, by: "Pat", what: :submitted(:provider) }],
  }
}

test "an old ruling counts as made at its present worth, and lapses if its dispute had gone" {
  case = Case.upgrade(old_case())
  expect case.rulings == [Ruling { ..allowing(30, 90), minutes_at_stake: 30 }]
  expect case.final_award() == some(51.00)
  expect case.history[1..]
    == [Event { at: Moment.epoch() + 1h, by: "", what: :lapsed(allowing(120, 180), :dispute_gone) }]
}

test "an old ruling on a draft is weighed as the draft stood at the upgrade" {
  var saved = old_case()
  saved.by_provider.standing = :draft
  var case = Case.upgrade(saved)
  expect case.rulings.map(it => it.minutes_at_stake) == [30, 0] and case.history.size == 1

  case.by_provider.entries.push(entry(:pause, 120, 180))
  case.by_provider.standing = :submitted
  case.drop_lapsed_rulings(Moment.epoch() + 2h)
  expect case.rulings.map(it => it.dispute) == [allowing(30, 90).dispute]
}

test "a decided case is read just as it was" {
  decision = Decision { outcome: :awarded(51.00), reasons: "So.", at: Moment.epoch() + 2h }
  case = Case.upgrade(CaseV1 { ..old_case(), decision })
  expect case.rulings == old_case().rulings and case.history == old_case().history
  expect case.final_award() == some(51.00)
}

fn day(number: Int) -> time.Date { time.date(Moment.epoch() + 24h * number) }

fn due_on(number: Int) -> Particulars { Particulars { ..old_case().particulars, due: day(number) } }

fn is_late_from(case: Case, midnight: Moment) -> Bool {
  Side.all.all(side => {
    not deadlines.of(case, side, midnight - 1ms).is_late
      and deadlines.of(case, side, midnight).is_late
  })
}

// Each of these was done at noon on day 10, in a case that was due on day 12.
test "a due date that was set with less notice isn't past until seven days have gone by" {
  (what, last_day) = each<(Happening, Int)>(
    (:amended(due_on(10)), 17),
    (:reopened(:customer, "Again.", day(13)), 17),
    (:amended(due_on(12)), 12),
    (:amended(due_on(13)), 13),
  )
  case = Case.upgrade(CaseV1 {
    ..old_case(),
    particulars: Particulars { ..due_on(0), due: what.due() else never },
    history: [
      Event { at: Moment.epoch(), by: "Olga", what: :opened(due_on(12)) },
      Event { at: day(10).start_of_day() + 12h, by: "Olga", what },
    ],
  })

  expect is_late_from(case, day(last_day + 1).start_of_day())
}

test "nor is one that a case was opened with" {
  opening = Event { at: day(10).start_of_day(), by: "Olga", what: :opened(due_on(10)) }
  case = Case.upgrade(CaseV1 { ..old_case(), particulars: due_on(10), history: [opening] })
  expect is_late_from(case, day(18).start_of_day())
}

test "a case from a release that saved no time of opening is placed by its history" {
  history: List<Event> = [
    Event { at: Moment.epoch() + 1h, by: "Olga", what: :opened(due_on(12)) },
    Event { at: Moment.epoch() + 2h, by: "Ann", what: :submitted(:customer) },
  ]

  expect Case.upgrade(CaseV1 { ..old_case(), history }).time_of_opening() == Moment.epoch() + 1h
}
