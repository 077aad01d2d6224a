// The people and the case that the scenes start from.
import calls { Seen }
import time
import zone { LocalTime }
import server/scenarios { TestClient }
import ../share/dispute { Kind }
import ../share/record { Entry, Particulars }
import ./account { joined }
import ./case_file { CaseFile }
import ./compensation { usual_terms }
import ./intake { Complaint }
import ./people { invited }
import ./providers
import ./statements { Typed }

// Olga is the officer, Ann is the customer, and Pat is Northline's agent. `id` is their case's.
pub data Desk { olga: TestClient, ann: TestClient, pat: TestClient, provider_id: Text, id: Text }

// A scene starts on March 1, 2027.
pub fn march(day: Int) -> time.Date { time.Date.of(2027, 3, day) else panic("no such day") }

// The terms are $6 an hour, after an hour's grace.
pub fn usual_particulars() -> Particulars {
  Particulars { subject: "No dial tone", line: "555-0142", terms: usual_terms, due: march(3) }
}

pub fn complaint_by(name: Str, provider_id: Str) -> Complaint {
  Complaint {
    customer_name: name,
    email: "{name}@example.com",
    provider_id,
    time_zone: "America/New_York",
  }
}

pub fn new_desk() -> Desk {
  (olga, ann, pat) = (invited("olga", :officer).0, joined("ann"), joined("pat"))
  provider_id = olga.send(Server.providers.add("Northline"))
  olga.send(Server.providers.add_agent(provider_id, "pat", "pat@example.com"))
  id = olga.send(Server.intake.open(complaint_by("ann", provider_id), usual_particulars()))
  Desk { olga, ann, pat, provider_id, id }
}

pub fn Desk.file(self) -> CaseFile { @olga.send(Server.case_file.get(@id)) }

pub fn between(kind: Kind, start: Str, end: Str, note: Str = "") -> Typed {
  Typed { kind, start: LocalTime.read(start) else never, end: LocalTime.read(end) else never, note }
}

// The times are on February 20.
pub fn during(kind: Kind, start: Str, end: Str, note: Str = "") -> Typed {
  between(kind, "2027-02-20T{start}", "2027-02-20T{end}", note)
}

pub fn Desk.own_entries(self, side: TestClient) -> List<Entry> {
  file = side.send(Server.case_file.get(@id))
  own = if file.seat is :side(:customer) { file.customer } else { file.provider }
  own.lines.map(line => line.entry)
}

pub fn Desk.submit(self, side: TestClient, entries: [Typed]) {
  for typed in entries { side.send(Server.statements.add(@id, typed)) }
  side.send(Server.statements.submit(@id, Seen.of(@own_entries(side))))
}
