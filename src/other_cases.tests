import calls
import server/scenarios { TestClient }
import ../share/record { Event }
import ./account { joined, signed_in }
import ./case { Party }
import ./desk { Desk, decided_desk, during, gap_desk, new_desk, on_the_20th, usual_particulars }
import ./main { play, restart }

with scenarios

// Both sides reported 8:00 to 12:00 on 555-0142, and it was decided at $18.
pub fn case_a() -> Desk {
  desk = new_desk()
  for side in [desk.ann, desk.pat] { desk.submit(side, [during(:outage, "08:00", "12:00")]) }
  desk.decide()
  desk
}

fn listed(desk: Desk, reader: TestClient) -> List<OtherCase> {
  reader.send(Server.other_cases.list(desk.id))
}

fn ids(desk: Desk, reader: TestClient) -> List<Text> { listed(desk, reader).map(it => it.id) }

fn paid(desk: Desk) -> List<Int> { listed(desk, desk.ann).map(it => it.minutes_paid) }

test "everyone on a case is told of another about the same number" {
  play(() => {
    a = case_a()
    b = a.another_case(subject: "Line dead", line: "555 0142")
    for reader in [b.ann, b.pat, b.olga] {
      expect listed(b, reader) == [
        OtherCase {
          id: a.id,
          subject: "No dial tone",
          stage: :decided,
          award: 18.00,
          minutes_paid: 0,
        },
      ]
      expect listed(a, reader) == [
        OtherCase {
          id: b.id,
          subject: "Line dead",
          stage: :collecting,
          award: none,
          minutes_paid: 0,
        },
      ]
    }
  })
}

test "numbers match by their digits alone, and one with none matches nothing" {
  play(() => {
    a = case_a()
    for line in ["555-0143", "1-555-0142", "555-0124", "555-014", "unknown", "unknown"] {
      expect ids(a.another_case(line: line), a.olga) == []
    }

    expect ids(a.another_case(line: "(555) 0142"), a.olga) == [a.id]
  })
}

test "amending a number changes which cases match, and that outlasts a restart" {
  play(() => {
    a = case_a()
    (moved, left) = (a.another_case(line: "555-0143"), a.another_case(line: "555-0143"))
    expect ids(moved, a.ann) == [left.id]
    moved.amend(it => it.line = "555-0142")
    if each(false, true) { restart() }

    expect ids(moved, a.ann) == [a.id] and ids(a, a.ann) == [moved.id] and ids(left, a.ann) == []
  })
}

test "the last case opened comes first, whichever changed last, and none lists itself" {
  play(() => {
    desk = new_desk()
    cases = List.filled_by(6, _ => desk.another_case(line: "555-0199"))
    cases[1].amend(it => it.line = "555 0199")
    for this in cases {
      expect ids(this, desk.ann) == cases.reversed().map(it => it.id).filter(id => id != this.id)
    }
  })
}

test "a case from a release that saved no time of opening is placed by its history" {
  (party, particulars) = (Party { id: "", name: "" }, usual_particulars())
  case = Case {
    customer: party,
    provider: party,
    officer: party,
    time_zone: "UTC",
    particulars,
    history: [
      Event { at: Moment.epoch() + 1h, by: "Olga", what: :opened(particulars) },
      Event { at: Moment.epoch() + 2h, by: "Ann", what: :submitted(:customer) },
    ],
  }

  expect opening(case) == Moment.epoch() + 1h
}

test "a side isn't told of a case about the same number that isn't its own" {
  play(() => {
    (a, bo, rival) = (case_a(), joined("bo"), joined("rival"))
    acme = a.add_provider("Acme")
    a.add_agent("rival", of: acme)
    passed_on = a.another_case(customer: "bo")
    moved = a.another_case(against: acme)
    expect ids(a, a.ann) == [moved.id] and ids(a, a.pat) == [passed_on.id]
    expect ids(passed_on, bo) == [] and ids(moved, rival) == []
    for officer in [a.olga, signed_in("admin")] {
      expect ids(a, officer) == [moved.id, passed_on.id]
    }

    expect listed(a, bo) fails e and e.kind is :not_found
  })
}

test "an agent who leaves is no longer told of the provider's cases from a case of their own" {
  play(() => {
    a = case_a()
    own = a.another_case(customer: "pat")
    expect ids(own, a.pat) == [a.id]
    a.remove_agent("pat")
    expect ids(own, a.pat) == []
  })
}

test "time paid counts both drafts, each minute once, and doesn't stop a second award" {
  play(() => {
    a = case_a()
    (b, first) = (a.another_case(line: "555 0142"), a.file())
    b.enter(b.ann, [during(:outage, "10:00", "15:00")])
    expect paid(b) == [120]
    b.enter(b.pat, [during(:outage, "08:00", "11:00")])
    expect paid(b) == [180]

    for side in [b.ann, b.pat] { b.submit(side, []) }
    expect b.file().least_award == 0.00 and b.file().award.amount == 36.00
    for index in 0..2 { b.rule(index, true) }
    b.decide()
    expect b.file().decision?.outcome == some(:awarded(36.00)) and paid(b) == [180]
    expect a.file() == first and paid(a) == [180]
  })
}

test "the other case's grace period, the time after it and a pause here weren't paid" {
  play(() => {
    desk = case_a().another_case()
    desk.enter(if each(true, false) { desk.ann } else { desk.pat }, [
      during(:outage, "08:00", "09:00"),
      during(:outage, "12:00", "13:00"),
      during(:pause, "10:00", "11:00"),
    ])
    expect paid(desk) == [0]
  })
}

test "a ruling in part counts once its case is decided, and never if that's dismissed" {
  play(() => {
    c = gap_desk()
    c.amend(it => it.line = "555-0177")
    c.rule_in_part(0, [on_the_20th("10:00", "12:00")])
    d = c.another_case(line: "555-0177")
    d.enter(d.ann, [during(:outage, "11:00", "20:00")])
    expect listed(d, d.ann).map(it => (it.stage, it.award, it.minutes_paid)) == [(:ruling, none, 0)]

    if each(true, false) {
      c.decide()
      expect listed(d, d.ann).map(it => (it.stage, it.award, it.minutes_paid))
        == [(:decided, some(30.00), 120)]
    } else {
      c.dismiss()
      expect listed(d, d.ann).map(it => (it.stage, it.award, it.minutes_paid))
        == [(:dismissed, none, 0)]
    }
  })
}

test "a minute is the same moment in both cases, whatever their time zones" {
  play(() => {
    a = case_a()
    desk = a.another_case(time_zone: "America/Chicago")
    desk.enter(desk.ann, [during(:outage, "10:00", "14:00")])
    expect paid(desk) == [60]
  })
}

test "a pause that was allowed there wasn't paid, and a pause or a ruling here takes nothing off" {
  play(() => {
    first = decided_desk()
    desk = first.another_case()
    desk.submit(desk.ann, [during(:outage, "08:00", "16:00"), during(:pause, "09:00", "10:00")])
    desk.submit(desk.pat, [])
    for index, is_upheld in [false, true] { desk.rule(index, is_upheld) }
    expect paid(desk) == [270]
  })
}

test "each listed case has its own total" {
  play(() => {
    a = case_a()
    b = a.another_case()
    for side in [b.ann, b.pat] { b.submit(side, [during(:outage, "10:00", "11:01")]) }
    b.decide()
    desk = a.another_case()
    desk.enter(desk.pat, [during(:outage, "00:00", "23:00"), during(:outage, "09:30", "11:30")])
    expect paid(desk) == [1, 180]
  })
}
