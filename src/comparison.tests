import ./compensation { small_spans, usual_terms }
import ../share/timeline { spans_of }

fn report(outages: [(Int, Int)], pauses: [(Int, Int)] = []) -> Report {
  Report { outages: spans_of(outages), pauses: spans_of(pauses) }
}

fn priced(customer: Report, provider: Report) -> List<Text> {
  both = Comparison { terms: usual_terms, customer, provider }
  both.disputes().map(it => {
    "{it.reported_by.name} {it.kind.name} {it.span.start}-{it.span.end} {both.worth(it).amount}"
  })
}

test "accounts that split the same downtime differently don't disagree" {
  expect priced(report([(0, 100), (80, 200)]), report([(0, 200)])).is_empty()
}

test "an earlier start is worth its length, since the grace period moves with it" {
  expect priced(report([(0, 300)]), report([(30, 320)], [(100, 150)]))
    == ["customer outage 0-30 3.00", "provider pause 100-150 5.00", "provider outage 300-320 2.00"]
}

test "a gap in an outage is worth its length and a second grace period" {
  expect priced(report([(0, 300)]), report([(0, 100), (110, 300)]))
    == ["customer outage 100-110 7.00"]
}

test "a short outage, or a pause in the grace period, is worth nothing" {
  expect priced(report([(0, 100), (200, 260)]), report([(0, 100)], [(10, 20)]))
    == ["provider pause 10-20 0.00", "customer outage 200-260 0.00"]
}

test "a pause that both sides report is one dispute, and counts only once it's allowed" {
  same = report([(0, 200)], [(100, 120)])
  expect priced(same, same) == ["both pause 100-120 2.00"]

  both = Comparison { terms: usual_terms, customer: same, provider: same }
  dispute = both.disputes()[0]
  expect both.award([]).amount == 14.00 and both.least_award([]).amount == 12.00
  expect both.award([Ruling { dispute, is_upheld: false, reason: "" }]).amount == 14.00
  expect both.award([Ruling { dispute, is_upheld: true, reason: "" }]).amount == 12.00
}

test "a ruling on what's no longer in dispute counts for nothing, and the others still count" {
  both = Comparison {
    terms: usual_terms,
    customer: report([(0, 300)]),
    provider: report([(0, 200)], [(100, 120)]),
  }

  lapsed = [
    Dispute { kind: :outage, span: Span { start: 150, end: 300 }, reported_by: :customer },
    Dispute { kind: :outage, span: Span { start: 200, end: 300 }, reported_by: :provider },
    Dispute { kind: :pause, span: Span { start: 60, end: 90 }, reported_by: :provider },
  ]

  for is_upheld in [true, false] {
    rulings = lapsed.map(dispute => Ruling { dispute, is_upheld, reason: "" })
    expect both.award(rulings).amount == 24.00 and both.least_award(rulings).amount == 12.00
    allowed = Ruling { dispute: both.disputes()[0], is_upheld: true, reason: "" }
    expect both.award(rulings + [allowed]).amount == 22.00
  }

  expect both.at_stake() == 12.00
}

test "rounding can let a ruling move the award by a cent more than its dispute is worth" {
  both = Comparison {
    terms: Terms { hourly_rate: 0.10, grace_minutes: 0 },
    customer: report([(0, 4)]),
    provider: report([(1, 3)]),
  }

  rulings = both.disputes().map(dispute => Ruling { dispute, is_upheld: false, reason: "" })
  expect both.worth(rulings[1].dispute).amount == 0.00
  expect both.award(rulings[..1]).amount == 0.01 and both.award(rulings).amount == 0.00
}

// Ann reports 8:00 to 21:00, and Northline leaves out 10:00 to 18:00.
test "upheld downtime joins what it touches, and has its own grace period after any gap" {
  both = Comparison {
    terms: usual_terms,
    customer: report([(480, 1260)]),
    provider: report([(480, 600), (1080, 1260)]),
  }

  awards: List<(List<(Int, Int)>, Money)> = [
    ([(600, 720)], 30.00),
    ([(720, 840)], 24.00),
    ([(720, 750)], 18.00),
    ([(600, 720), (960, 1080)], 42.00),
    ([(600, 1079)], 65.90),
  ]

  for (pairs, amount) in awards {
    rulings = [in_part(both.disputes()[0], pairs)]
    expect both.award(rulings).amount == amount and both.least_award(rulings).amount == amount
  }
}

fn in_part(dispute: Dispute, pairs: [(Int, Int)]) -> Ruling {
  Ruling { dispute, is_upheld: true, reason: "Logged.", stretches: spans_of(pairs) }
}

test "only the allowed stretches of a pause take anything off, and none reaches outside it" {
  both = Comparison {
    terms: usual_terms,
    customer: report([(0, 300)]),
    provider: report([(0, 300)], [(100, 200)]),
  }

  expect both.award([in_part(both.disputes()[0], [(110, 120), (150, 170)])]).amount == 21.00
  expect both.award([in_part(both.disputes()[0], [(190, 300)])]).amount == 23.00
}

type Few = List<(u8, u8)> where it.size <= 5
data Drawn { outages: Few, pauses: Few }

fn Drawn.report(self) -> Report {
  Report { outages: small_spans(@outages), pauses: small_spans(@pauses) }
}

type Parts = List<Few> where it.size <= 6

// Each bit of `choices` rules on one dispute. The first few that are upheld may be upheld in part.
fn rule_on_all(both: Comparison, choices: u32, parts: Parts) -> List<Ruling> {
  var rulings = List<Ruling>()
  for i, dispute in both.disputes() {
    is_upheld = (Int(choices) >> i) % 2 == 1
    drawn: Few = if is_upheld and i < parts.size { parts[i] } else { [] }
    stretches = drawn.map(((at, length)) => {
      start = dispute.span.start + Int(at) % dispute.span.length()
      Span { start, end: min(start + length + 1, dispute.span.end) }
    })

    rulings.push(Ruling { dispute, is_upheld, reason: "", stretches })
  }

  rulings
}

// Goes through the minutes one at a time, as a clerk with a stopwatch would.
fn award_by_stopwatch(both: Comparison, rulings: [Ruling]) -> Money {
  var minutes_down = 0, cents = 0
  for minute in 0..1_000 {
    upheld = rulings
      .filter(it => it.is_upheld and it.dispute.span.has(minute))
      .filter(it => it.stretches.is_empty() or it.stretches.any(span => span.has(minute)))
    is_agreed = [both.customer, both.provider].all(it => it.outages.any(span => span.has(minute)))
    is_down = is_agreed or upheld.any(it => it.dispute.kind is :outage)
    minutes_down = if is_down { minutes_down + 1 } else { 0 }
    if minutes_down > 60 and not upheld.any(it => it.dispute.kind is :pause) { cents += 10 }
  }

  Money.units(cents)
}

test "the award matches a count by stopwatch, and stays in the range shown on the way" (
  customer: Drawn,
  provider: Drawn,
  choices: u32,
  parts: Parts,
) {
  both = Comparison { terms: usual_terms, customer: customer.report(), provider: provider.report() }
  rulings = rule_on_all(both, choices, parts)
  amount = award_by_stopwatch(both, rulings)
  expect both.award(rulings).amount == amount and both.least_award(rulings).amount == amount
  for made in 0..rulings.size {
    expect both.least_award(rulings[..made]).amount <= amount <= both.award(rulings[..made]).amount
  }
}

test "no ruling moves the award by more than its dispute is worth" (
  customer: Drawn,
  provider: Drawn,
  choices: u32,
  parts: Parts,
) {
  both = Comparison { terms: usual_terms, customer: customer.report(), provider: provider.report() }
  rulings = rule_on_all(both, choices, parts)
  for i, ruling in rulings {
    var reversed = copy rulings
    reversed[i].is_upheld = not ruling.is_upheld
    expect (both.award(rulings).amount - both.award(reversed).amount).abs()
      <= both.worth(ruling.dispute).amount
  }
}
