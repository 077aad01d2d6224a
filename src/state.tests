// These tests break each rule in `State.rules` on purpose. The mutations never do, so nothing else
// would notice if a rule were weakened or removed.
import time
import server/attachments
import server/backend_uploads { SavedFile }
import ../share/dispute { Ruling, Side }
import ../share/record { Decision, Entry, Event, Outcome, Particulars, Standing }
import ../share/span { Span }
import ../share/timeline { spans_of }
import ./case { Exhibit, Party, Statement }
import ./compensation { usual_terms }

// Olga's case is between Ann and Northline, whose agent is Pat. Otto is another officer, and so is
// Rex, who has just stopped being Northline's agent, under an earlier sign-in. Mal is a stranger.
const everyone: List<Text> = ["ann", "pat", "olga", "otto", "rex", "mal"]
const officers: List<Text> = ["olga", "otto", "rex"]
const leaving = Departure { provider_id: "northline", at: Moment.epoch() }
const outage = Entry { id: "1", kind: :outage, span: Span { start: 0, end: 120 }, note: "" }

// The case is due a week after it's opened, so this is the first moment when it's late.
const late = Moment.epoch() + 192h

fn party(id: Str) -> Party { Party { id, name: id } }

fn exhibit() -> Exhibit {
  file = SavedFile { file: attachments.fake_file("March"), name: "bill", media_type: "text/plain" }
  Exhibit { id: "1", file }
}

fn new_case() -> Case {
  due = time.date(late - 24h)
  Case {
    customer: party("ann"),
    provider: party("northline"),
    officer: party("olga"),
    time_zone: "UTC",
    particulars: Particulars { subject: "No tone", line: "555", terms: usual_terms, due },
    history: [Event { at: Moment.epoch(), by: "olga", what: :took_over }],
  }
}

// Ann's outage of two hours has been upheld, which comes to $6.
fn ruled_case() -> Case {
  var ruled = new_case()
  ruled.by_customer.entries.push(outage)
  for side in Side.all { ruled.statement(side).standing = :submitted }
  ruled.rulings = ruled.unruled().map(dispute => {
    Ruling { dispute, is_upheld: true, reason: "", minutes_at_stake: 60 }
  })

  ruled
}

fn decision(outcome: Outcome) -> Decision {
  Decision { outcome, reasons: "So.", at: Moment.epoch() }
}

fn who_may(
  make_edit: fn(edit State),
  start: Case = new_case(),
  at: Moment = Moment.epoch(),
  names: [Str] = [],
) -> List<Text> {
  everyone.filter(user_id => {
    var before = State {}
    before.employers.put("pat", "northline")
    for name in names { before.names.put(name.lower_ascii(), name) }
    for id in everyone { before.note_address(id, "{id}@example.com") }
    before.note_address("old rex", "Rex@Example.com")
    before.departures.put("old rex", [leaving])
    before.cases.put("1", Private("ann", start))
    role = if officers.has(user_id) { Role.officer } else { Role.member }
    var after = copy before, tx = saved_state.fake_tx(user_id, at, role.rank())
    make_edit(edit after)
    saved_state.run_rules(before, after, edit tx)
    tx.broken_rule is none
  })
}

// This adds a line to the history too, so that no edit is refused just for the lack of one.
fn who_may_edit(start: Case, make_edit: fn(edit Case), at: Moment = Moment.epoch()) -> List<Text> {
  var edited = copy start
  edited.history.push(Event { at, by: "someone", what: :took_over })
  make_edit(edit edited)
  who_may(db => db.cases.put("1", Private("ann", edited)), start: start, at: at)
}

fn add_line(edit db: State, id: Str, what: Happening) {
  var case = copy inside(db.cases.get(id) else never)
  if case.decision is none {
    case.history.push(Event { at: Moment.epoch(), by: "", what })
  }

  db.cases.put(id, Private("ann", case))
}

// These two say so in the case's history.
fn add_agent(edit db: State, user_id: Str) {
  add_line(edit db, "1", :agent_changed(:added, ""))
  db.employers.put(user_id, "northline")
}

fn remove_pat(edit db: State, at: Moment = Moment.epoch()) {
  add_line(edit db, "1", :agent_changed(:removed, ""))
  db.end_agency("pat", at)
}

test "only an officer sets someone else's name, or keeps the register" {
  expect who_may(db => db.names.put("ann", "Ann")) == ["ann", "olga", "otto", "rex"]
  expect who_may(db => db.providers.put("1", Provider { name: "Acme" })) == officers
  expect who_may(db => add_agent(edit db, "mal")) == officers
}

test "the customer in an undecided case doesn't change who acts for its provider" {
  ottos_own = Case { ..new_case(), customer: party("otto") }
  decided = Case { ..ottos_own, decision: decision(:dismissed) }
  (start, allowed) = each((ottos_own, officers.filter(it => it != "otto")), (decided, officers))
  expect who_may(db => add_agent(edit db, "mal"), start: start) == allowed
  expect who_may(db => remove_pat(edit db), start: start) == allowed
  expect who_may(db => db.employers.put("mal", "acme"), start: start) == officers
}

test "no provider's agent is an officer, whichever they become first" {
  (role, was_agent, is_agent) = (each(Role.all), each(true, false), each(true, false))
  var before = State {}, tx = saved_state.fake_tx("olga", Moment.epoch(), Role.admin.rank())
  id = members.add_account(edit tx, "pat@example.com", members.no_password(), database).id
  members.set_role(edit tx, id, role.rank(), members.allowed_by_app(), database)
  before.note_address(id, "pat@example.com")
  if was_agent { before.employers.put(id, "northline") }

  var after = copy before
  if is_agent { after.employers.put(id, "northline") } else { after.end_agency(id, tx.now) }
  saved_state.run_rules(before, after, edit tx)
  expect (tx.broken_rule is none) == (role is :member or not is_agent)
}

test "an agent's leaving is recorded, and never forgotten" {
  expect who_may(db => remove_pat(edit db)) == officers
  expect who_may(db => remove_pat(edit db, at: Moment.epoch() - 1h)).is_empty()
  decided = Case { ..new_case(), decision: decision(:dismissed) }
  expect who_may(db => db.employers.remove("pat"), start: decided).is_empty()
  expect who_may(db => db.employers.put("pat", "acme"), start: decided).is_empty()
  expect who_may(db => db.departures.remove("old rex")).is_empty()
  expect who_may(db => db.departures.put("old rex", [Departure { ..leaving, provider_id: "acme" }]))
    .is_empty()
}

test "an undecided case's history names each agent who joins or leaves, and who did it" {
  (is_joining, how, name) = (each(true, false), each(AgentChange.all), each("Pat", "Mal", ""))
  line = Event { at: Moment.epoch(), by: "Otto", what: :agent_changed(how, name) }
  var told = new_case()
  told.history.push(line)
  is_true = if is_joining {
    how is :added and name == "Mal"
  } else {
    how is not :added and name == "Pat"
  }

  allowed = who_may(names: ["Pat", "Mal", "Otto"], make_edit: db => {
    db.cases.put("1", Private("ann", told))
    if is_joining { db.employers.put("mal", "northline") } else { db.end_agency("pat", line.at) }
  })

  expect allowed == if is_true { ["otto"] } else { [] }
}

test "a line that was there already doesn't tell of a new change of agents" {
  var start = new_case()
  start.history.push(Event { at: Moment.epoch(), by: "", what: :agent_changed(:added, "") })
  expect who_may(db => db.employers.put("mal", "northline"), start: start).is_empty()
  expect who_may(db => db.end_agency("pat", Moment.epoch()), start: start).is_empty()
}

test "a sign-in's address is recorded truly, and is never changed or forgotten" {
  expect who_may(db => db.addresses.remove("old rex")).is_empty()
  expect who_may(db => db.addresses.put("rex", "other@example.com")).is_empty()

  var tx = saved_state.fake_tx("olga", Moment.epoch(), Role.officer.rank()), after = State {}
  id = members.add_account(edit tx, "pat@example.com", members.no_password(), database).id
  address = each("pat@example.com", "other@example.com")
  after.note_address(id, address)
  saved_state.run_rules(State {}, after, edit tx)
  expect (tx.broken_rule is none) == (address == "pat@example.com")
}

test "nobody becomes an agent or changes a case unless their address is known" {
  expect who_may(db => add_agent(edit db, "unknown")).is_empty()

  var tx = saved_state.fake_tx("olga", Moment.epoch(), Role.officer.rank()), before = State {}
  is_known = each(true, false)
  if is_known { before.note_address("olga", "olga@example.com") }
  var after = copy before
  after.save_case("1", new_case())
  saved_state.run_rules(before, after, edit tx)
  expect (tx.broken_rule is none) == is_known
}

test "a case is opened empty by its officer, and is never deleted" {
  expect who_may(db => db.cases.put("2", Private("ann", new_case()))) == ["olga"]
  expect who_may(db => db.cases.put("2", Private("ann", ruled_case()))).is_empty()
  for improper in [
    Case { ..new_case(), opened_at: Moment.epoch() + 1h },
    Case { ..new_case(), by_customer: Statement { entries: [outage] } },
    Case { ..new_case(), by_provider: Statement { standing: :submitted } },
    Case { ..new_case(), rulings: ruled_case().rulings },
    Case { ..new_case(), decision: decision(:awarded(6.00)) },
  ] {
    expect who_may(db => db.cases.put("2", Private("ann", improper))).is_empty()
  }

  expect who_may(db => db.cases.remove("1")).is_empty()
}

test "nothing in a decided case changes" {
  decided = Case { ..new_case(), decision: decision(:dismissed) }
  expect who_may_edit(decided, it => it.decision = none).is_empty()
  expect who_may_edit(decided, it => it.by_customer.entries.push(outage)).is_empty()
}

test "a case keeps its sides and its history" {
  expect who_may_edit(new_case(), it => it.customer = party("mal")).is_empty()
  expect who_may_edit(new_case(), it => it.provider = party("acme")).is_empty()
  expect who_may_edit(new_case(), it => it.time_zone = "Asia/Tokyo").is_empty()
  expect who_may_edit(new_case(), it => it.opened_at += 1h).is_empty()
  expect who_may_edit(new_case(), it => it.history.clear()).is_empty()
  expect who_may_edit(new_case(), it => it.history[0].by = "otto").is_empty()
}

type Step = take_over | amend | reopen(Side) | rule | dismiss

fn take_step(edit case: Case, step: Step) {
  match step {
    :take_over => case.officer = party("otto")
    :amend => case.particulars.terms.hourly_rate = 1.00
    :reopen(side) => case.statement(side).standing = :draft
    :rule => case.rulings[0].is_upheld = false
    :dismiss => case.decision = decision(:dismissed)
  }
}

test "only a draft changes without a line in the history" {
  expect who_may_edit(new_case(), it => {
    it.history.truncate(1)
    it.by_customer.entries.push(outage)
  }) == ["ann"]

  step = each(Step.take_over, :amend, :reopen(:customer), :reopen(:provider), :rule, :dismiss)
  expect who_may_edit(ruled_case(), it => take_step(edit it, step)).size == 1
  expect who_may_edit(ruled_case(), it => {
    it.history.truncate(1)
    take_step(edit it, step)
  }).is_empty()
}

test "only its own side changes a statement, and only while it's a draft" {
  expect who_may_edit(new_case(), it => it.by_customer.entries.push(outage)) == ["ann"]
  expect who_may_edit(new_case(), it => it.by_provider.entries.push(outage)) == ["pat"]
  expect who_may_edit(ruled_case(), it => it.by_customer.entries.clear()).is_empty()
}

test "a statement's files are part of it" {
  (side, writer) = each((Side.customer, "ann"), (Side.provider, "pat"))
  expect who_may_edit(new_case(), it => it.statement(side).exhibits.push(exhibit())) == [writer]

  var start = new_case()
  start.statement(side).exhibits.push(exhibit())
  expect who_may_edit(start, it => it.statement(side).exhibits.clear()) == [writer]
  start.statement(side).standing = each(Standing.submitted, :closed)
  expect who_may_edit(start, it => it.statement(side).exhibits.clear()).is_empty()
  expect who_may_edit(start, it => it.statement(side).exhibits.push(exhibit())).is_empty()
}

test "only its own side submits a statement, and only the officer closes or reopens one" {
  expect who_may_edit(new_case(), it => it.by_customer.standing = :submitted) == ["ann"]
  expect who_may_edit(new_case(), it => it.by_provider.standing = :submitted) == ["pat"]
  expect who_may_edit(new_case(), it => it.by_provider.standing = :closed, at: late) == ["olga"]
  expect who_may_edit(ruled_case(), it => it.by_customer.standing = :draft) == ["olga"]
}

test "a statement that's in can only go back to being a draft" {
  (side, was, now) = (each(Side.all), each(Standing.submitted, :closed), each(Standing.all))
  var start = new_case()
  start.statement(side).standing = was
  expect who_may_edit(start, at: late, make_edit: it => {
    it.statement(side).standing = now
    if now is :draft { it.particulars.due = time.date(late + 168h) }
  }) == if now == was { everyone } else if now is :draft { ["olga"] } else { [] }
}

test "a statement isn't closed until its due date has ended, where the line is" {
  (side, start) = (each(Side.all), Case { ..new_case(), time_zone: "America/New_York" })
  midnight = late + 5h
  expect who_may_edit(start, it => it.statement(side).standing = :closed, at: midnight - 1ms)
    .is_empty()
  expect who_may_edit(start, it => it.statement(side).standing = :closed, at: midnight) == ["olga"]
  expect who_may_edit(start, at: midnight, make_edit: it => {
    it.particulars.due = time.date(midnight + 48h)
    it.statement(side).standing = :closed
  }).is_empty()
}

test "a provider's statement isn't closed until any time that it was given has ended" {
  var start = new_case()
  for until in [time.date(late + 48h), time.date(late)] {
    start.history.push(Event { at: Moment.epoch(), by: "olga", what: :gave_time(until) })
  }

  midnight = late + 72h
  expect who_may_edit(start, it => it.by_provider.standing = :closed, at: midnight - 1ms).is_empty()
  expect who_may_edit(start, it => it.by_provider.standing = :closed, at: midnight) == ["olga"]
  expect who_may_edit(start, it => it.by_customer.standing = :closed, at: late) == ["olga"]
}

test "a due date is never set to a day that has ended, but one that has ended can stay" {
  (tomorrow, midnight) = (time.date(late), late + 24h)
  expect who_may_edit(new_case(), it => it.particulars.due = tomorrow, at: midnight - 1ms)
    == ["olga"]
  expect who_may_edit(new_case(), it => it.particulars.due = tomorrow, at: midnight).is_empty()
  expect who_may_edit(new_case(), it => it.particulars.line = "556", at: midnight) == ["olga"]

  overdue = Case { ..new_case(), opened_at: late }
  expect who_may(db => db.cases.put("2", Private("ann", overdue)), at: late).is_empty()
}

test "opening, reopening and bringing a due date forward each leave seven days, where the line is" {
  (side, time_zone, midnight) = (each(Side.all), "America/New_York", Moment.epoch() + 29h)
  (at, allowed) = each<(Moment, List<Text>)>((midnight - 1ms, ["olga"]), (midnight, []))
  opened = Case { ..new_case(), time_zone, opened_at: at }
  expect who_may(db => db.cases.put("2", Private("ann", opened)), at: at) == allowed

  var start = Case { ..ruled_case(), time_zone }
  expect who_may_edit(start, it => it.statement(side).standing = :draft, at: at) == allowed
  start.particulars.due = time.date(late)
  expect who_may_edit(start, it => it.particulars.due = time.date(late - 24h), at: at) == allowed
}

test "only a case's officer sets its terms, rules and decides, and never in their own cause" {
  expect who_may_edit(new_case(), it => it.particulars.terms.grace_minutes = 0) == ["olga"]
  expect who_may_edit(ruled_case(), it => it.rulings[0].is_upheld = false) == ["olga"]
  expect who_may_edit(new_case(), it => it.decision = decision(:dismissed)) == ["olga"]
  expect who_may_edit(new_case(), it => it.officer = party("otto")) == ["otto"]
  expect who_may_edit(new_case(), it => it.officer = party("mal")).is_empty()
  ottos_own = Case { ..new_case(), customer: party("otto") }
  expect who_may_edit(ottos_own, it => it.officer = party("otto")).is_empty()
}

test "another officer can't judge a case in the very change that takes it over" {
  step = each(Step.amend, :rule, :dismiss)
  expect who_may_edit(ruled_case(), it => {
    it.officer = party("otto")
    take_step(edit it, step)
  }).is_empty()
}

test "nobody judges a case if they've been its provider's agent since it was opened" {
  expect who_may_edit(new_case(), it => it.officer = party("rex")).is_empty()
  rexs_own = Case { ..ruled_case(), officer: party("rex") }
  expect who_may_edit(rexs_own, it => it.rulings[0].is_upheld = false).is_empty()

  later = Case { ..new_case(), opened_at: Moment.epoch() + 1ms }
  for other in [later, Case { ..new_case(), provider: party("acme") }] {
    expect who_may_edit(other, it => it.officer = party("rex")) == ["rex"]
  }
}

test "nothing is ruled on while a statement is a draft" {
  (side, rulings) = (each(Side.all), ruled_case().rulings)
  var unruled = Case { ..ruled_case(), rulings: [] }
  expect who_may_edit(unruled, it => it.rulings = rulings) == ["olga"]
  expect who_may_edit(unruled, it => {
    it.rulings = rulings
    it.statement(side).standing = :draft
  }).is_empty()

  unruled.statement(side).standing = :draft
  expect who_may_edit(unruled, it => it.rulings = rulings).is_empty()
  expect who_may_edit(unruled, at: late, make_edit: it => {
    it.rulings = rulings
    it.statement(side).standing = :closed
  }).is_empty()
}

test "a new ruling is on a present dispute, and is the only one on it" {
  var lapsed = copy ruled_case().rulings[0]
  expect who_may_edit(ruled_case(), it => it.rulings.push(Ruling { ..lapsed, is_upheld: false }))
    .is_empty()
  lapsed.dispute.span.end = 119
  expect who_may_edit(ruled_case(), it => it.rulings.push(lapsed)).is_empty()

  reopened = Case { ..ruled_case(), rulings: [lapsed] }
  expect who_may_edit(reopened, it => it.rulings.append(ruled_case().rulings)) == ["olga"]
}

test "a new ruling records just the minutes that are at stake" {
  minutes = each(59, 61)
  expect who_may_edit(ruled_case(), it => it.rulings[0].minutes_at_stake = minutes).is_empty()
}

fn who_may_uphold(pairs: [(Int, Int)], reason: Str = "So.", is_upheld: Bool = true) -> List<Text> {
  ruling = Ruling { ..ruled_case().rulings[0], is_upheld, reason, stretches: spans_of(pairs) }
  who_may_edit(ruled_case(), it => it.rulings = [ruling])
}

test "a ruling in part has a reason, and up to ten separate stretches inside its dispute" {
  expect who_may_uphold([(0, 10), (11, 120)]) == ["olga"]
  expect who_may_uphold(List.filled_by(10, i => (2 * i, 2 * i + 1))) == ["olga"]
  expect who_may_uphold(List.filled_by(11, i => (2 * i, 2 * i + 1))).is_empty()
  expect who_may_uphold([(0, 10), (10, 20)]).is_empty()
  expect who_may_uphold([(20, 30), (0, 10)]).is_empty()
  expect who_may_uphold([(10, 121)]).is_empty() and who_may_uphold([(0, 120)]).is_empty()
  expect who_may_uphold([(0, 10)], reason: " ").is_empty()
  expect who_may_uphold([(0, 10)], is_upheld: false).is_empty()
}

// Ann's account is a draft again, and her outage now ends at that minute.
fn redrafted(end: Int) -> Case {
  var case = ruled_case()
  case.by_customer = Statement { entries: [Entry { ..outage, span: Span { start: 0, end } }] }
  case
}

test "with both statements in, no ruling is kept if its dispute has gone or has more at stake" {
  expect who_may_edit(ruled_case(), it => it.particulars.terms.grace_minutes = 59).is_empty()
  expect who_may_edit(ruled_case(), it => it.particulars.terms.hourly_rate = 60.00) == ["olga"]
  expect who_may_edit(redrafted(120), it => it.particulars.terms.grace_minutes = 59) == ["olga"]

  (standing, mover) = each((Standing.submitted, "ann"), (Standing.closed, "olga"))
  expect who_may_edit(redrafted(120), it => it.by_customer.standing = standing, at: late) == [mover]
  expect who_may_edit(redrafted(119), it => it.by_customer.standing = standing, at: late).is_empty()
}

test "a ruling stays until it's replaced or it lapses, and the history records a lapse" {
  ruling = copy ruled_case().rulings[0]
  line = Event { at: Moment.epoch(), by: "", what: :lapsed(ruling, :dispute_gone) }
  (end, is_in, is_recorded) = (each(119, 120), each(true, false), each(true, false))
  expect who_may_edit(redrafted(end), it => {
    if is_in { it.by_customer.standing = :submitted }
    if is_recorded { it.history.push(line) }
    it.rulings.clear()
  }) == if end == 119 and is_in and is_recorded { ["ann"] } else { [] }
}

test "a side doesn't slip in a ruling as it submits" {
  expect who_may_edit(redrafted(120), it => {
    it.by_customer.standing = :submitted
    it.rulings[0].is_upheld = false
  }).is_empty()
}

test "an award waits for both statements and every ruling, and is what they come to" {
  award = decision(:awarded(6.00))
  expect who_may_edit(ruled_case(), it => it.decision = award) == ["olga"]
  expect who_may_edit(ruled_case(), it => it.decision = decision(:awarded(6.01))).is_empty()
  expect who_may_edit(Case { ..ruled_case(), rulings: [] }, it => it.decision = award).is_empty()
  expect who_may_edit(new_case(), it => it.decision = decision(:awarded(0.00))).is_empty()

  var reopened = ruled_case()
  reopened.statement(each(Side.all)).standing = :draft
  expect who_may_edit(reopened, it => it.decision = award).is_empty()
}
