// The people and the cases that the scenes start from, and the steps that they share.
import calls { Edit, Seen }
import time
import zone { LocalTime }
import server/scenarios { TestClient, wait }
import ../share/dispute { Kind, Side }
import ../share/record { Entry, Particulars }
import ../share/seen { Contents, WholeCase }
import ../share/terms { Money }
import ./account { joined }
import ./case_file { CaseFile, SideFile }
import ./compensation { usual_terms }
import ./intake { Complaint }
import ./judging { InPart, Outlook }
import ./people { id_of, invited }
import ./procedure
import ./providers
import ./statements { Typed }
import ./stretches { Stretch }

// Olga is the officer, Ann is the customer, and Pat is Northline's agent. `id` is their case's.
pub data Desk { olga: TestClient, ann: TestClient, pat: TestClient, provider_id: Text, id: Text }

// ## Cases to start from

pub fn new_desk() -> Desk {
  (olga, ann, pat) = (invited("olga", :officer).0, joined("ann"), joined("pat"))
  provider_id = olga.send(Server.providers.add("Northline"))
  olga.send(Server.providers.add_agent(provider_id, "pat", "pat@example.com"))
  id = olga.send(Server.intake.open(complaint_by("ann", provider_id), usual_particulars()))
  Desk { olga, ann, pat, provider_id, id }
}

// Ann's case is against West, which has no agent.
pub fn west_desk() -> Desk {
  first = new_desk()
  first.another_case(against: first.add_provider("West"))
}

// Ann's account comes to $42, and Northline's to $21. There are three disputes: the hour from 8:00
// ($6), the pause from 11:00 ($3), and the two hours from 14:00 ($12).
pub fn disputed_desk() -> Desk {
  desk = new_desk()
  desk.submit(desk.ann, [during(:outage, "08:00", "16:00", "Dead all day")])
  desk.submit(desk.pat, [
    during(:outage, "09:00", "14:00"),
    during(:pause, "11:00", "11:30", "Visit refused"),
  ])
  desk
}

// Ann wins the first hour and loses the rest, which comes to $27.
pub fn decided_desk() -> Desk {
  desk = disputed_desk()
  for index, is_upheld in [true, true, false] { desk.rule(index, is_upheld) }
  desk.decide()
  desk
}

// Both sides reported 8:00 to 12:00, and it was decided at $18.
pub fn agreed_desk() -> Desk {
  desk = new_desk()
  for side in [desk.ann, desk.pat] { desk.submit(side, [during(:outage, "08:00", "12:00")]) }
  desk.decide()
  desk
}

// Ann reports a week without service, which Northline denies.
pub fn week_desk() -> Desk {
  desk = new_desk()
  desk.submit(desk.ann, [the_week()])
  desk.submit(desk.pat, [])
  desk
}

// Ann reports 8:00 to 21:00, and the one dispute is over 10:00 to 18:00.
pub fn gap_desk() -> Desk {
  desk = new_desk()
  desk.submit(desk.ann, [during(:outage, "08:00", "21:00")])
  desk.submit(desk.pat, [during(:outage, "08:00", "10:00"), during(:outage, "18:00", "21:00")])
  desk
}

// Olga opens it, and it's Ann's against this desk's provider unless the call says otherwise.
pub fn Desk.another_case(
  self,
  customer: Str = "ann",
  against: Text? = none,
  subject: Str = "No dial tone",
  line: Str = "555-0142",
  due: time.Date = march(8),
  time_zone: Str = "America/New_York",
) -> Desk {
  provider_id = against else @provider_id
  complaint = Complaint { ..complaint_by(customer, provider_id), time_zone }
  particulars = Particulars { ..usual_particulars(), subject, line, due }
  Desk { ..self, provider_id, id: @olga.send(Server.intake.open(complaint, particulars)) }
}

// The terms are $6 an hour, after an hour's grace. Accounts are due in a week.
pub fn usual_particulars() -> Particulars {
  Particulars { subject: "No dial tone", line: "555-0142", terms: usual_terms, due: march(8) }
}

pub fn complaint_by(name: Str, provider_id: Str) -> Complaint {
  Complaint {
    customer_name: name,
    email: "{name}@example.com",
    provider_id,
    time_zone: "America/New_York",
  }
}

// ## Dates and times

// A scene starts on March 1, 2027.
pub fn march(day: Int) -> time.Date { time.Date.of(2027, 3, day) else panic("no such day") }

// This goes to early in the morning of that day in New York.
pub fn wait_until(day: time.Date) { wait(day.start_of_day() + 10h - Clock.now()) }

pub fn between(kind: Kind, start: Str, end: Str, note: Str = "") -> Typed {
  Typed { kind, start: LocalTime.read(start) else never, end: LocalTime.read(end) else never, note }
}

// The times are on February 20.
pub fn during(kind: Kind, start: Str, end: Str, note: Str = "") -> Typed {
  between(kind, "2027-02-20T{start}", "2027-02-20T{end}", note)
}

pub fn the_week() -> Typed { between(:outage, "2027-02-13T08:00", "2027-02-20T08:00") }

pub fn stretch(start: Str, end: Str) -> Stretch {
  Stretch { start: LocalTime.read(start) else never, end: LocalTime.read(end) else never }
}

pub fn on_the_20th(start: Str, end: Str) -> Stretch {
  stretch("2027-02-20T{start}", "2027-02-20T{end}")
}

// ## Reading the case

pub fn Desk.file(self) -> CaseFile { @olga.send(Server.case_file.get(@id)) }

pub fn Desk.revision(self) -> Seen<Int> { Seen.of(@file().revision) }

pub fn Desk.range(self) -> (Money, Money) {
  file = @file()
  (file.least_award, file.award.amount)
}

pub fn Desk.own_entries(self, side: TestClient) -> List<Entry> { @own_contents(side).entries }

pub fn Desk.own_contents(self, side: TestClient) -> Contents {
  file = side.send(Server.case_file.get(@id))
  contents(if file.seat is :side(:customer) { file.customer } else { file.provider })
}

fn contents(party: SideFile) -> Contents {
  Contents {
    entries: party.lines.map(it => it.entry),
    file_ids: party.attachments.map(it => it.id),
  }
}

pub fn whole_case(file: CaseFile) -> Seen<WholeCase> {
  (by_customer, by_provider) = (contents(file.customer), contents(file.provider))
  Seen.of(WholeCase { revision: file.revision, by_customer, by_provider })
}

// ## What a side does

pub fn Desk.enter(self, side: TestClient, entries: [Typed]) {
  for typed in entries { side.send(Server.statements.add(@id, typed)) }
}

pub fn Desk.submit(self, side: TestClient, entries: [Typed]) {
  @enter(side, entries)
  side.send(Server.statements.submit(@id, Seen.of(@own_contents(side))))
}

// ## What an officer does to the case

pub fn Desk.amend(self, make_edit: fn(edit Particulars)) {
  was = @file().particulars
  var amended = copy was
  make_edit(edit amended)
  _ = @olga.send(Server.procedure.amend(@id, Edit.of(was, amended)))
}

pub fn Desk.close(self, side: Side) { @olga.send(Server.procedure.close(@id, @revision(), side)) }

pub fn Desk.reopen(self, side: Side, due: time.Date = march(9)) {
  @olga.send(Server.procedure.reopen(@id, @revision(), side, "Look again.", due))
}

pub fn Desk.rule(self, index: Int, is_upheld: Bool, reason: Str = "") {
  @olga.send(Server.judging.rule(@id, Seen.of(@file().questions[index]), is_upheld, reason))
}

pub fn Desk.rule_in_part(self, index: Int, stretches: [Stretch], reason: Str = "Logged.") {
  seen = Seen.of(@file().questions[index])
  @olga.send(Server.judging.rule_in_part(@id, seen, InPart { stretches, reason }))
}

pub fn Desk.try_in_part(self, index: Int, stretches: [Stretch]) -> Outlook {
  @olga.send(Server.judging.try_in_part(@id, @file().questions[index].dispute, stretches))
}

pub fn Desk.decide(self) {
  @olga.send(Server.judging.decide(@id, @revision(), "As ruled."))
}

pub fn Desk.dismiss(self) {
  @olga.send(Server.judging.dismiss(@id, whole_case(@file()), "Withdrawn."))
}

pub fn Desk.take_over(self, officer: TestClient) {
  officer.send(Server.procedure.take_over(@id, @revision()))
}

// ## What Olga does to providers and people

// Returns its id.
pub fn Desk.add_provider(self, name: Str) -> Text { @olga.send(Server.providers.add(name)) }

// They're invited if they have no sign-in. They act for this desk's provider, unless `of` is given.
pub fn Desk.add_agent(self, name: Str, of: Text? = none) {
  @olga.send(Server.providers.add_agent(of else @provider_id, name, "{name}@example.com"))
}

pub fn Desk.remove_agent(self, name: Str) {
  @olga.send(Server.providers.remove_agent(@provider_id, id_of(@olga, name)))
}

pub fn Desk.set_disabled(self, name: Str, is_disabled: Bool) {
  @olga.send(Server.people.set_disabled(id_of(@olga, name), is_disabled))
}
