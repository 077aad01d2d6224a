import calls { Edit }
import server/scenarios { TestClient, kill, start }
import ../share/record { Particulars }
import ./account { joined, signed_in }
import ./desk { Desk, complaint_by, during, new_desk, usual_particulars }
import ./intake { Complaint }
import ./main { play }
import ./people { id_of }
import ./procedure
import ./providers

with scenarios

// Both sides reported 8:00 to 12:00 on 555-0142, and it was decided at $18.
pub fn case_a() -> Desk {
  desk = new_desk()
  for side in [desk.ann, desk.pat] { desk.submit(side, [during(:outage, "08:00", "12:00")]) }
  desk.decide()
  desk
}

// Opens another case of Ann's against Northline.
pub fn another(desk: Desk, line: Str) -> Desk {
  opened(desk, complaint_by("ann", desk.provider_id), line)
}

pub fn opened(desk: Desk, complaint: Complaint, line: Str) -> Desk {
  particulars = Particulars { ..usual_particulars(), subject: "Line dead", line }
  Desk { ..desk, id: desk.olga.send(Server.intake.open(complaint, particulars)) }
}

pub fn amend_line(desk: Desk, line: Str) {
  was = desk.file().particulars
  _ = desk.olga.send(Server.procedure.amend(desk.id, Edit.of(was, Particulars { ..was, line })))
}

fn listed(desk: Desk, reader: TestClient) -> List<OtherCase> {
  reader.send(Server.other_cases.list(desk.id))
}

fn ids(desk: Desk, reader: TestClient) -> List<Text> { listed(desk, reader).map(it => it.id) }

test "everyone on a case is told of another about the same number" {
  play(() => {
    a = case_a()
    b = another(a, "555 0142")
    for reader in [b.ann, b.pat, b.olga] {
      expect listed(b, reader)
        == [OtherCase { id: a.id, subject: "No dial tone", stage: :decided, award: 18.00 }]
      expect listed(a, reader)
        == [OtherCase { id: b.id, subject: "Line dead", stage: :collecting, award: none }]
    }
  })
}

test "numbers match by their digits alone, and one with none matches nothing" {
  play(() => {
    a = case_a()
    for line in ["555-0143", "1-555-0142", "555-0124", "555-014", "unknown", "unknown"] {
      expect ids(another(a, line), a.olga) == []
    }

    expect ids(another(a, "(555) 0142"), a.olga) == [a.id]
  })
}

test "amending a number changes which cases match, and that outlasts a restart" {
  play(() => {
    a = case_a()
    (moved, left) = (another(a, "555-0143"), another(a, "555-0143"))
    expect ids(moved, a.ann) == [left.id]
    amend_line(moved, "555-0142")
    if each(false, true) {
      kill()
      start([])
    }

    expect ids(moved, a.ann) == [a.id] and ids(a, a.ann) == [moved.id] and ids(left, a.ann) == []
  })
}

test "the last case opened comes first, whichever changed last, and none lists itself" {
  play(() => {
    desk = new_desk()
    cases = List.filled_by(6, _ => another(desk, "555-0199"))
    amend_line(cases[1], "555 0199")
    for this in cases {
      expect ids(this, desk.ann) == cases.reversed().map(it => it.id).filter(id => id != this.id)
    }
  })
}

test "a side isn't told of a case about the same number that isn't its own" {
  play(() => {
    (a, bo, rival) = (case_a(), joined("bo"), joined("rival"))
    acme = a.olga.send(Server.providers.add("Acme"))
    a.olga.send(Server.providers.add_agent(acme, "rival", "rival@example.com"))
    passed_on = opened(a, complaint_by("bo", a.provider_id), "555-0142")
    moved = opened(a, complaint_by("ann", acme), "555-0142")
    expect ids(a, a.ann) == [moved.id] and ids(a, a.pat) == [passed_on.id]
    expect ids(passed_on, bo) == [] and ids(moved, rival) == []
    for officer in [a.olga, signed_in("admin")] {
      expect ids(a, officer) == [moved.id, passed_on.id]
    }

    expect listed(a, bo) fails e and e.kind is :not_found
  })
}

test "an agent who leaves is no longer told of the provider's cases from a case of their own" {
  play(() => {
    a = case_a()
    own = opened(a, complaint_by("pat", a.provider_id), "555-0142")
    expect ids(own, a.pat) == [a.id]
    a.olga.send(Server.providers.remove_agent(a.provider_id, id_of(a.olga, "pat")))
    expect ids(own, a.pat) == []
  })
}
