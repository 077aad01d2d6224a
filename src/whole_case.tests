// Takes a case through generated steps, beside a plain model of NOTES.md that counts whole hours.
// The rules' proofs would pass a server that refused everything, and this wouldn't.
import calls { Seen }
import time
import server/scenarios { wait }
import ../share/dispute { Kind, Ruling, Side }
import ../share/span { Span }
import ../share/terms { Money }
import ./account { signed_in }
import ./desk { Desk, during, new_desk, on_the_20th }
import ./judging { Outlook }
import ./main { play, restart }
import ./other_cases
import ./statements
import ./stretches { Stretch }

type Hour = u8 where it < 6
type GraceHours = u8 where it < 3
data Period { kind: Kind, from: Hour, hours: Hour }

type Step =
  | enter(Side, Period)
  | remove_oldest(Side)
  | submit(Side)
  | close(Side)
  | reopen(Side)
  | set_grace(GraceHours)
  | rule(which: u8, is_upheld: Bool)
  | rule_in_part(which: u8, hours: u16)  // It has a bit for each hour of the quarrel.
  | decide
  | miss_the_due_date
  | restart

type Steps = List<Step> where it.size <= 8
type Periods = List<Period> where it.size <= 3

data Quarrel { from: Int, until: Int, kind: Kind, by: List<Side> }

data Verdict { upheld_hours: List<Int>, hours_at_stake: Int }

fn Quarrel.hours(self) -> List<Int> { List.filled_by(@until - @from, i => @from + i) }

fn Quarrel.chosen(self, bits: u16) -> List<Int> {
  @hours().filter(hour => (Int(bits) >> (hour - @from)) % 2 == 1)
}

data Model {
  periods: List<(Side, Period)> = [],
  drafts: List<Side> = [:customer, :provider],
  rulings: Map<Quarrel, Verdict> = Map(),
  grace_hours: Int = 1,
  is_late: Bool = false,
  is_decided: Bool = false,
}

fn Period.until(self) -> Int { Int(@from) + @hours + 1 }

fn Model.sides_with(self, fits: fn(Period) -> Bool) -> List<Side> {
  Side.all.filter(side => @periods.any(it => it.0 == side and fits(it.1)))
}

fn Model.say_down(self, hour: Int) -> List<Side> {
  @sides_with(it => it.kind is :outage and it.from <= hour < it.until())
}

fn Model.quarrels(self) -> List<Quarrel> {
  var found = List<Quarrel>()
  for from in 0..12 {
    for until in from + 1..=12 {
      by = @say_down(from)
      if by.size == 1
          and @say_down(from - 1) != by
          and @say_down(until) != by
          and (every hour in from..until { @say_down(hour) == by }) {
        found.push(Quarrel { from, until, kind: :outage, by })
      }

      pausers = @sides_with(it => it.kind is :pause and it.from == from and it.until() == until)
      if not pausers.is_empty() {
        found.push(Quarrel { from, until, kind: :pause, by: pausers })
      }
    }
  }

  found
}

fn Model.quarrel(self, which: u8) -> Quarrel { @quarrels()[Int(which) % @quarrels().size] }

fn Model.hours_paid(self, is_upheld: fn(Quarrel, Int) -> Bool) -> List<Int> {
  quarrels = @quarrels()
  var hours_down = 0, paid = List<Int>()
  for hour in 0..12 {
    kinds =
      quarrels.filter(it => it.from <= hour < it.until and is_upheld(it, hour)).map(it => it.kind)
    hours_down = if @say_down(hour).size == 2 or kinds.has(:outage) { hours_down + 1 } else { 0 }
    if hours_down > @grace_hours and not kinds.has(:pause) { paid.push(hour) }
  }

  paid
}

// A quarrel that has no ruling goes the customer's way if `is_hopeful`, and otherwise against them.
fn Model.award(self, is_hopeful: Bool) -> Money {
  paid = @hours_paid((it, hour) => {
    @rulings.get(it)?.upheld_hours.has(hour) else (is_hopeful == (it.kind is :outage))
  })

  Money.units(paid.size * 600)
}

// The hours that its award paid for, and that an account in `second` reports as an outage.
fn Model.hours_paid_of(self, second: Model) -> Int {
  if not @is_decided { return 0 }
  paid = @hours_paid((it, hour) => @rulings.get(it)?.upheld_hours.has(hour) else never)
  paid.count(hour => not second.say_down(hour).is_empty())
}

fn Model.hours_at_stake(self, quarrel: Quarrel) -> Int {
  @hours_paid((it, _) => it.kind is :outage).size
    - @hours_paid((it, _) => (it.kind is :outage) == (it != quarrel)).size
}

fn Model.drop_lapsed_rulings(edit self) {
  if not @drafts.is_empty() { return }
  for quarrel, verdict in copy @rulings {
    if not @quarrels().has(quarrel) or @hours_at_stake(quarrel) > verdict.hours_at_stake {
      _ = @rulings.swap_remove(quarrel)
    }
  }
}

fn Model.uphold(edit self, quarrel: Quarrel, upheld_hours: [Int]) {
  @rulings[quarrel] = Verdict { upheld_hours, hours_at_stake: @hours_at_stake(quarrel) }
}

// Returns whether the step is allowed.
fn Model.follow(edit self, step: Step) -> Bool {
  is_allowed = match step {
    :miss_the_due_date | :restart => true
    _ if @is_decided => false
    :enter(side, _) | :remove_oldest(side) | :submit(side) => @drafts.has(side)
    :close(side) => @drafts.has(side) and @is_late
    :reopen(side) => not @drafts.has(side)
    :set_grace(_) => true
    :rule(_, _) => @drafts.is_empty()
    :rule_in_part(which, bits) =>
      @drafts.is_empty() and 1 <= @quarrel(which).chosen(bits).size <= 10
    :decide => @drafts.is_empty() and @quarrels().all(it => @rulings.has(it))
  }

  if not is_allowed { return false }
  match step {
    :enter(side, period) => @periods.push((side, period))
    :remove_oldest(side) => _ = @periods.remove(@periods.find_where(it => it.0 == side) else never)
    :submit(side) | :close(side) => @drafts.retain(it => it != side)
    :reopen(side) => {
      @drafts.push(side)
      @is_late = false
    }
    :set_grace(hours) => @grace_hours = hours
    :rule(which, is_upheld) => {
      quarrel = @quarrel(which)
      @uphold(quarrel, if is_upheld { quarrel.hours() } else { [] })
    }
    :rule_in_part(which, bits) => {
      quarrel = @quarrel(which)
      @uphold(quarrel, quarrel.chosen(bits))
    }
    :decide => @is_decided = true
    :miss_the_due_date => @is_late = true
    :restart => {}
  }

  @drop_lapsed_rulings()
  true
}

fn writer(desk: Desk, side: Side) -> scenarios.TestClient {
  if side is :customer { desk.ann } else { desk.pat }
}

fn hour_long(hour: Int) -> Stretch {
  on_the_20th("{hour.zero_pad(2)}:00", "{(hour + 1).zero_pad(2)}:00")
}

// The model has already followed the step.
fn perform(edit desk: Desk, model: Model, step: Step) {
  match step {
    :enter(side, it) => {
      typed = during(it.kind, "{it.from.zero_pad(2)}:00", "{it.until().zero_pad(2)}:00")
      writer(desk, side).send(Server.statements.add(desk.id, typed))
    }
    :remove_oldest(side) => {
      oldest = Seen.of(desk.own_entries(writer(desk, side))[0])
      writer(desk, side).send(Server.statements.remove(desk.id, oldest))
    }
    :submit(side) => desk.submit(writer(desk, side), [])
    :close(side) => desk.close(side)
    :reopen(side) => desk.reopen(side, due: time.date(Clock.now() + 168h))
    :set_grace(hours) => desk.amend(it => it.terms.grace_minutes = Int(hours) * 60)
    :rule(which, is_upheld) => desk.rule(Int(which) % desk.file().questions.size, is_upheld)
    :rule_in_part(which, bits) => {
      index = Int(which) % desk.file().questions.size
      typed = model.quarrel(which).chosen(bits).reversed().map(hour_long)
      shown = some(desk.try_in_part(index, typed)) catch _ { none }
      desk.rule_in_part(index, typed)
      file = desk.file()
      expect shown == Outlook {
        least: file.least_award,
        most: file.award.amount,
        is_fully_ruled: file.is_fully_ruled,
      }
    }
    :decide => desk.decide()
    :miss_the_due_date => {
      wait(216h)

      // A session lasts for 30 days, and a case can take longer.
      desk = Desk { ..desk, olga: signed_in("olga"), ann: signed_in("ann"), pat: signed_in("pat") }
    }
    :restart => restart()
  }
}

// New York is five hours behind UTC.
fn upheld_hours(ruling: Ruling) -> List<Int> {
  if not ruling.is_upheld { return [] }
  spans: List<Span> = if ruling.is_in_part() { ruling.stretches } else { [ruling.dispute.span] }
  spans.flat_map(it => List.filled_by(it.length() / 60, i => (it.start / 60 + i - 5) % 24))
}

fn take_step(edit desk: Desk, edit model: Model, step: Step) {
  if step is :rule(_, _) | :rule_in_part(_, _) and model.quarrels().is_empty() { return }
  if step is :remove_oldest(side) and not model.periods.any(it => it.0 == side) { return }

  if model.follow(step) {
    perform(edit desk, model, step)
  } else {
    expect perform(edit desk, model, step) fails e and e.kind is :invalid | :forbidden
  }

  file = desk.file()
  expect file.questions.map(it => it.ruling.map(upheld_hours))
    == model.quarrels().map(it => model.rulings.get(it)?.upheld_hours)
  expect file.least_award == model.award(false) and file.award.amount == model.award(true)
}

// Hands in the drafts, and rules on whatever has no ruling, by one bit of `choices` each.
fn get_ready(edit desk: Desk, edit model: Model, choices: u16) {
  for side in Side.all { take_step(edit desk, edit model, :submit(side)) }
  for i, quarrel in copy model.quarrels() {
    if model.rulings.has(quarrel) { continue }
    take_step(edit desk, edit model, :rule(u8(i), (Int(choices) >> i) % 2 == 1))
  }
}

// It's about the same number, and its accounts stay drafts.
fn open_second_case(first: Desk, by_customer: Periods, by_provider: Periods) -> (Text, Model) {
  var desk = first.another_case(line: "555 0142"), model = Model {}
  for period in by_customer { take_step(edit desk, edit model, :enter(:customer, period)) }
  for period in by_provider { take_step(edit desk, edit model, :enter(:provider, period)) }
  (desk.id, model)
}

fn minutes_paid(desk: Desk, id: Str) -> List<Int> {
  desk.pat.send(Server.other_cases.list(id)).map(it => it.minutes_paid)
}

test "the server allows just what the model does, and awards the same" (
  by_customer: Periods,
  by_provider: Periods,
  early: Steps,
  later: Steps,
  choices: u16,
  part: (u8, u16),
  reopened: Side,
  last_grace: GraceHours,
  in_second_case: (Periods, Periods),
) with scenarios {
  set_time_limit(3m)
  play(() => {
    var desk = new_desk(), model = Model {}
    (second_id, second) = open_second_case(desk, in_second_case.0, in_second_case.1)
    for period in by_customer { take_step(edit desk, edit model, :enter(:customer, period)) }
    for period in by_provider { take_step(edit desk, edit model, :enter(:provider, period)) }
    for step in early { take_step(edit desk, edit model, step) }
    get_ready(edit desk, edit model, choices)
    take_step(edit desk, edit model, :rule_in_part(part.0, part.1))
    for step in [Step.reopen(reopened)] + later { take_step(edit desk, edit model, step) }
    get_ready(edit desk, edit model, choices)
    take_step(edit desk, edit model, :set_grace(last_grace))
    get_ready(edit desk, edit model, choices)
    expect minutes_paid(desk, second_id) == [model.hours_paid_of(second) * 60]
    take_step(edit desk, edit model, :decide)
    expect desk.file().decision?.outcome == some(:awarded(model.award(true)))
    expect minutes_paid(desk, second_id) == [model.hours_paid_of(second) * 60]
  })
}

test "a case that outlasts everyone's sessions is still decided" with scenarios {
  play(() => {
    var desk = new_desk(), model = Model {}
    for _ in 0..4 { take_step(edit desk, edit model, :miss_the_due_date) }
    get_ready(edit desk, edit model, 0)
    take_step(edit desk, edit model, :decide)
    expect desk.file().stage is :decided
  })
}
