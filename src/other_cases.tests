import server/scenarios { TestClient }
import ./account { joined, signed_in }
import ./desk { Desk, agreed_desk, decided_desk, during, gap_desk, new_desk, on_the_20th }
import ./main { play, restart }

with scenarios

fn listed(desk: Desk, reader: TestClient) -> List<OtherCase> {
  reader.send(Server.other_cases.list(desk.id))
}

fn ids(desk: Desk, reader: TestClient) -> List<Text> { listed(desk, reader).map(it => it.id) }

fn paid(desk: Desk) -> List<Int> { listed(desk, desk.ann).map(it => it.minutes_paid) }

test "everyone on a case is told of another about the same number" {
  play(() => {
    earlier = agreed_desk()
    later = earlier.another_case(subject: "Line dead", line: "555 0142")
    for reader in [later.ann, later.pat, later.olga] {
      expect listed(later, reader) == [
        OtherCase {
          id: earlier.id,
          subject: "No dial tone",
          stage: :decided,
          award: 18.00,
          minutes_paid: 0,
        },
      ]
      expect listed(earlier, reader) == [
        OtherCase {
          id: later.id,
          subject: "Line dead",
          stage: :collecting,
          award: none,
          minutes_paid: 0,
        },
      ]
    }
  })
}

test "numbers match by their digits alone, and one with none matches nothing" {
  play(() => {
    earlier = agreed_desk()
    for line in ["555-0143", "1-555-0142", "555-0124", "555-014", "unknown", "unknown"] {
      expect ids(earlier.another_case(line: line), earlier.olga) == []
    }

    expect ids(earlier.another_case(line: "(555) 0142"), earlier.olga) == [earlier.id]
  })
}

test "amending a number changes which cases match, and that outlasts a restart" {
  play(() => {
    earlier = agreed_desk()
    (moved, left) = (earlier.another_case(line: "555-0143"), earlier.another_case(line: "555-0143"))
    expect ids(moved, earlier.ann) == [left.id]
    moved.amend(it => it.line = "555-0142")
    if each(false, true) { restart() }

    expect ids(moved, earlier.ann) == [earlier.id]
      and ids(earlier, earlier.ann) == [moved.id]
      and ids(left, earlier.ann) == []
  })
}

test "the last case opened comes first, whichever changed last, and none lists itself" {
  play(() => {
    desk = new_desk()
    cases = List.filled_by(6, _ => desk.another_case(line: "555-0199"))
    cases[1].amend(it => it.line = "555 0199")
    for this in cases {
      expect ids(this, desk.ann) == cases.reversed().map(it => it.id).filter(id => id != this.id)
    }
  })
}

test "a side isn't told of a case about the same number that isn't its own" {
  play(() => {
    (earlier, bo, rival) = (agreed_desk(), joined("bo"), joined("rival"))
    acme = earlier.add_provider("Acme")
    earlier.add_agent("rival", of: acme)
    passed_on = earlier.another_case(customer: "bo")
    moved = earlier.another_case(against: acme)
    expect ids(earlier, earlier.ann) == [moved.id] and ids(earlier, earlier.pat) == [passed_on.id]
    expect ids(passed_on, bo) == [] and ids(moved, rival) == []
    for officer in [earlier.olga, signed_in("admin")] {
      expect ids(earlier, officer) == [moved.id, passed_on.id]
    }

    expect listed(earlier, bo) fails e and e.kind is :not_found
  })
}

test "an agent who leaves is no longer told of the provider's cases from a case of their own" {
  play(() => {
    earlier = agreed_desk()
    own = earlier.another_case(customer: "pat")
    expect ids(own, earlier.pat) == [earlier.id]
    earlier.remove_agent("pat")
    expect ids(own, earlier.pat) == []
  })
}

test "time paid counts both drafts, each minute once, and doesn't stop a second award" {
  play(() => {
    earlier = agreed_desk()
    (later, before) = (earlier.another_case(line: "555 0142"), earlier.file())
    later.enter(later.ann, [during(:outage, "10:00", "15:00")])
    expect paid(later) == [120]
    later.enter(later.pat, [during(:outage, "08:00", "11:00")])
    expect paid(later) == [180]

    for side in [later.ann, later.pat] { later.submit(side, []) }
    expect later.file().least_award == 0.00 and later.file().award.amount == 36.00
    for index in 0..2 { later.rule(index, true) }
    later.decide()
    expect later.file().decision?.outcome == some(:awarded(36.00)) and paid(later) == [180]
    expect earlier.file() == before and paid(earlier) == [180]
  })
}

test "the other case's grace period, the time after it and a pause here weren't paid" {
  play(() => {
    desk = agreed_desk().another_case()
    desk.enter(if each(true, false) { desk.ann } else { desk.pat }, [
      during(:outage, "08:00", "09:00"),
      during(:outage, "12:00", "13:00"),
      during(:pause, "10:00", "11:00"),
    ])
    expect paid(desk) == [0]
  })
}

test "a ruling in part counts once its case is decided, and never if that's dismissed" {
  play(() => {
    earlier = gap_desk()
    earlier.amend(it => it.line = "555-0177")
    earlier.rule_in_part(0, [on_the_20th("10:00", "12:00")])
    later = earlier.another_case(line: "555-0177")
    later.enter(later.ann, [during(:outage, "11:00", "20:00")])
    expect listed(later, later.ann).map(it => (it.stage, it.award, it.minutes_paid))
      == [(:ruling, none, 0)]

    if each(true, false) {
      earlier.decide()
      expect listed(later, later.ann).map(it => (it.stage, it.award, it.minutes_paid))
        == [(:decided, some(30.00), 120)]
    } else {
      earlier.dismiss()
      expect listed(later, later.ann).map(it => (it.stage, it.award, it.minutes_paid))
        == [(:dismissed, none, 0)]
    }
  })
}

test "a minute is the same moment in both cases, whatever their time zones" {
  play(() => {
    earlier = agreed_desk()
    desk = earlier.another_case(time_zone: "America/Chicago")
    desk.enter(desk.ann, [during(:outage, "10:00", "14:00")])
    expect paid(desk) == [60]
  })
}

test "a pause that was allowed there wasn't paid, and a pause or a ruling here takes nothing off" {
  play(() => {
    first = decided_desk()
    desk = first.another_case()
    desk.submit(desk.ann, [during(:outage, "08:00", "16:00"), during(:pause, "09:00", "10:00")])
    desk.submit(desk.pat, [])
    for index, is_upheld in [false, true] { desk.rule(index, is_upheld) }
    expect paid(desk) == [270]
  })
}

test "each listed case has its own total" {
  play(() => {
    earlier = agreed_desk()
    later = earlier.another_case()
    for side in [later.ann, later.pat] { later.submit(side, [during(:outage, "10:00", "11:01")]) }
    later.decide()
    desk = earlier.another_case()
    desk.enter(desk.pat, [during(:outage, "00:00", "23:00"), during(:outage, "09:30", "11:30")])
    expect paid(desk) == [1, 180]
  })
}
