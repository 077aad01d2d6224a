// A case as it's saved.
import time
import zone { Zone }
import server/backend_uploads { SavedFile }
import server/store
import ../share/dispute { Dispute, Kind, Lapse, Ruling, Side }
import ../share/record { Decision, Entry, Event, Particulars, Seat, Stage, Standing }
import ../share/seen { Contents, WholeCase }
import ../share/span { Span }
import ../share/terms { Money }
import ./case_rules
import ./comparison { Comparison, Report }
import ./compensation { Reckoning, is_priced_right, reckon }
import ./local_time
import ../share/timeline { covers }

part upgrades/cases

// The name is kept with the case, so that a decided one reads the same for good.
pub data Party { id: Text, name: Text }

pub data Exhibit { id: Text, file: SavedFile }

pub data Statement {
  entries: List<Entry> = [],
  exhibits: List<Exhibit> = [],
  standing: Standing = :draft,
}

pub data Case {
  customer: Party,
  provider: Party,
  officer: Party,
  time_zone: Text,
  particulars: Particulars,
  by_customer: Statement = Statement {},
  by_provider: Statement = Statement {},
  rulings: List<Ruling> = [],
  decision: Decision? = none,
  history: List<Event> = [],

  // A case that was saved without this is older than every Departure, so the default is right.
  opened_at: Moment = Moment.epoch(),
}

// When someone stopped being a provider's agent.
pub data Departure { provider_id: Text, at: Moment }

// Someone who is signed in. `employer` is the provider whose agent they are, and `departures` has
// those of every sign-in that has had their email address.
pub data Actor { id: Text, is_officer: Bool, employer: Text?, departures: List<Departure> }

// Returns none for a stranger. An officer who is also a side sits as that side.
pub fn Case.seat_of(self, actor: Actor) -> Seat? {
  spec is_side = actor.id == @customer.id or actor.employer == @provider.id
  claim (result is none) == not (is_side or actor.is_officer)
  claim (result is some(:side(:customer))) == (actor.id == @customer.id)
  claim if result is some(:side(:provider)) { actor.employer == @provider.id }

  spec was_side = any it in actor.departures {
    it.provider_id == @provider.id and it.at >= @opened_at
  }

  spec may_judge = actor.is_officer and not is_side and not was_side
  claim (result is some(:officer)) == (may_judge and actor.id == @officer.id)
  claim (result is some(:observer)) == (may_judge and actor.id != @officer.id)

  if actor.id == @customer.id { return :side(:customer) }
  if actor.employer == @provider.id { return :side(:provider) }
  if not actor.is_officer { return none }
  if actor.departures.any(it => it.provider_id == @provider.id and it.at >= @opened_at) {
    return :recused
  }

  if actor.id == @officer.id { :officer } else { :observer }
}

pub fn Case.statement(self, side: Side) -> edit Statement {
  match side {
    :customer => @by_customer
    :provider => @by_provider
  }
}

// Only drafts change without a line in the history, and nothing is awarded on a draft.
pub fn Case.revision(self) -> Int { @history.size }

pub fn Case.whole(self) -> WholeCase {
  WholeCase {
    revision: @revision(),
    by_customer: @by_customer.contents(),
    by_provider: @by_provider.contents(),
  }
}

pub fn Statement.contents(self) -> Contents {
  Statement { entries, exhibits, standing: _ } = self  // A new field has to be listed here.
  Contents { entries, file_ids: exhibits.map(it => it.id) }
}

pub fn Case.stage(self) -> Stage {
  match @decision?.outcome {
    some(:awarded(_)) => :decided
    some(:dismissed) => :dismissed
    none => if @has_both_statements() { :ruling } else { :collecting }
  }
}

// Returns none if it's undecided, or was dismissed.
pub fn Case.amount_awarded(self) -> Money? {
  if @decision?.outcome is some(:awarded(amount)) { amount } else { none }
}

pub fn Case.has_both_statements(self) -> Bool {
  claim result == not @has_a_draft()

  @by_customer.standing is not :draft and @by_provider.standing is not :draft
}

spec fn Case.has_a_draft(self) -> Bool {
  @by_customer.standing is :draft or @by_provider.standing is :draft
}

pub fn Case.clocks(self) -> Zone { local_time.zone_named(@time_zone) }

// What's owed if one side's statement is taken as it stands, pauses and all.
pub fn Case.owed_under(self, side: Side) -> Reckoning {
  spec entries = if side is :customer { @by_customer.entries } else { @by_provider.entries }
  claim is_priced_right(result, @particulars.terms.hourly_rate)
  claim every minute: Int {
    covers(result.paid.spans, minute)
      == (not is_entered(entries, :pause, minute)
        and every earlier in minute - @particulars.terms.grace_minutes..=minute {
          is_entered(entries, :outage, earlier)
        })
  }

  report = @statement(side).report()
  reckon(@particulars.terms, report.outages, report.pauses)
}

pub spec fn is_entered(entries: [Entry], kind: Kind, minute: Int) -> Bool {
  any it in entries { it.kind == kind and it.span.start <= minute < it.span.end }
}

pub fn Case.comparison(self) -> Comparison {
  claim result.terms == @particulars.terms
  claim is_report_of(result.customer, @by_customer) and is_report_of(result.provider, @by_provider)

  Comparison {
    terms: @particulars.terms,
    customer: @by_customer.report(),
    provider: @by_provider.report(),
  }
}

// It has the times of each entry, under that entry's kind, and no others.
spec fn is_report_of(report: Report, statement: Statement) -> Bool {
  every span: Span {
    report.outages.has(span)
        == (any it in statement.entries { it.kind is :outage and it.span == span })
      and report.pauses.has(span)
        == (any it in statement.entries { it.kind is :pause and it.span == span })
  }
}

fn Statement.report(self) -> Report {
  claim is_report_of(result, self)

  Report { outages: @spans(:outage), pauses: @spans(:pause) }
}

fn Statement.spans(self, kind: Kind) -> List<Span> {
  @entries.filter(entry => entry.kind == kind).map(entry => entry.span)
}

// Returns none if the ruling stands. None lapses on a draft, which its side may yet change back.
pub fn Case.lapse_of(self, ruling: Ruling) -> Lapse? {
  if @has_both_statements() { @comparison().lapse_of(ruling) } else { none }
}

// A ruling that has lapsed is kept only in the history, so it can never count again.
pub fn Case.drop_lapsed_rulings(edit self, at: Moment) {
  // The proofs of `State.rules` need these.
  claim identical(self, Case { ..old self, rulings: @rulings, history: @history })
  claim every it in @rulings { (old @rulings).has(it) and @lapse_of(it) is none }
  claim case_rules.has_no_outdated_ruling(self)
  claim if (old @rulings).all_distinct(it => it.dispute) { @rulings.all_distinct(it => it.dispute) }
  claim @history.starts_with(old @history)
  claim case_rules.drops_only_lapsed_rulings(old self, self, at)

  lapses = @rulings.filter_map(it => Event { at, by: "", what: :lapsed(it, try @lapse_of(it)) })
  @rulings = @rulings.filter(it => @lapse_of(it) is none)
  @history.append(lapses)
}

spec fn Case.awaits_ruling(self, dispute: Dispute) -> Bool {
  @comparison().is_dispute(dispute) and every it in @rulings { it.dispute != dispute }
}

pub fn Case.unruled(self) -> List<Dispute> {
  claim every dispute: Dispute { result.has(dispute) == @awaits_ruling(dispute) }

  @comparison().disputes().filter(dispute => not @rulings.any(it => it.dispute == dispute))
}

// Returns none until both statements are in, and every dispute has a ruling.
// The decision and the rule about it both call this, so only these claims would notice a slip.
pub fn Case.final_award(self) -> Money? {
  claim (result is none) == (@has_a_draft() or any dispute: Dispute { @awaits_ruling(dispute) })
  claim if result is some(amount) {
    amount.units == @comparison().cents_owed(@comparison().in_force(@rulings))
  }

  if not @has_both_statements() or not @unruled().is_empty() { return none }
  @comparison().award(@rulings).amount
}
