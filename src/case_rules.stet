// How a case may change. `State.rules` holds every change to these, whichever mutation made it.
import time
import tzdata
import ../share/dispute { Ruling, Side }
import ../share/record { Event, Seat, Standing }
import ../share/span { Span }
import ./case { Actor, Case, Statement }

pub fn is_opened_properly(new: Case, actor: Actor, at: Moment) -> Bool {
  new.seat_of(actor) is some(:officer)
    and new.opened_at == at
    and is_a_week_off(new.particulars.due, new.time_zone, at)
    and new.by_customer == Statement {}
    and new.by_provider == Statement {}
    and new.rulings.is_empty()
    and new.decision is none
}

pub fn keeps_its_past(was: Case, now: Case) -> Bool {
  now.customer == was.customer
    and now.provider == was.provider
    and now.time_zone == was.time_zone
    and now.opened_at == was.opened_at
    and now.history.size >= was.history.size
    and now.history[..was.history.size] == was.history
}

pub fn only_sides_write(was: Case, now: Case, actor: Actor) -> Bool {
  may_rewrite(was.seat_of(actor), :customer, was.by_customer, now.by_customer)
    and may_rewrite(was.seat_of(actor), :provider, was.by_provider, now.by_provider)
}

fn may_rewrite(seat: Seat?, side: Side, was: Statement, now: Statement) -> Bool {
  (now.entries == was.entries and now.exhibits == was.exhibits)
    or (seat == some(:side(side)) and was.standing is :draft)
}

pub fn is_handed_in_properly(was: Case, now: Case, actor: Actor) -> Bool {
  may_move(was.seat_of(actor), :customer, was.by_customer.standing, now.by_customer.standing)
    and may_move(was.seat_of(actor), :provider, was.by_provider.standing, now.by_provider.standing)
}

fn may_move(seat: Seat?, side: Side, was: Standing, now: Standing) -> Bool {
  match (was, now) {
    (:draft, :submitted) => seat == some(:side(side))
    (:draft, :closed) | (:submitted | :closed, :draft) => seat == some(:officer)
    else => now == was
  }
}

pub fn closes_only_when_late(was: Case, now: Case, at: Moment) -> Bool {
  closes_customer = was.by_customer.standing is :draft and now.by_customer.standing is :closed
  closes_provider = was.by_provider.standing is :draft and now.by_provider.standing is :closed
  if not closes_customer and not closes_provider { return true }
  now.particulars.due == was.particulars.due
    and has_ended(was.particulars.due, was.time_zone, at) == true
    and (not closes_provider or has_had_its_extra_time(was, at))
}

pub fn has_had_its_extra_time(case: Case, at: Moment) -> Bool {
  case.history.all(it => {
    :gave_time(until) = it.what else return true
    has_ended(until, case.time_zone, at) == true
  })
}

// `was` is none for a new case.
pub fn sets_no_past_due_date(was: time.Date?, now: Case, at: Moment) -> Bool {
  now.particulars.due == was or has_ended(now.particulars.due, now.time_zone, at) == false
}

// A statement is only closed after the due date, so this keeps it open for seven days.
pub fn gives_notice(was: Case, now: Case, at: Moment) -> Bool {
  is_reopening = (was.by_customer.standing is not :draft and now.by_customer.standing is :draft)
    or (was.by_provider.standing is not :draft and now.by_provider.standing is :draft)
  (not is_reopening and not now.particulars.due < was.particulars.due)
    or is_a_week_off(now.particulars.due, now.time_zone, at)
}

pub fn is_a_week_off(day: time.Date, time_zone: Str, at: Moment) -> Bool {
  clocks = tzdata.load(time_zone) else return false
  day.day_number() - clocks.to_local(at).date.day_number() >= 7
}

// Returns none for an unknown time zone. This doesn't call what the mutations do, so that one slip
// can't change both.
pub fn has_ended(day: time.Date, time_zone: Str, at: Moment) -> Bool? {
  clocks = try tzdata.load(time_zone)
  day < clocks.to_local(at).date
}

// An officer can take a case but can't give one away, and has to have taken it before judging it.
pub fn only_its_officer_judges(was: Case, now: Case, actor: Actor) -> Bool {
  is_judging =
    now.particulars != was.particulars or has_new_ruling(was, now) or now.decision != was.decision
  (now.officer == was.officer or now.seat_of(actor) is some(:officer))
    and (not is_judging or was.seat_of(actor) is some(:officer))
}

fn has_new_ruling(was: Case, now: Case) -> Bool { now.rulings.any(it => not was.rulings.has(it)) }

pub fn rules_only_on_disputes(was: Case, now: Case) -> Bool {
  if not has_new_ruling(was, now) { return true }
  disputes = was.comparison().disputes()
  was.has_both_statements() and now.has_both_statements() and now.rulings.all(it => {
    was.rulings.has(it)
      or (disputes.has(it.dispute)
        and it.minutes_at_stake == was.comparison().worth(it.dispute).minutes)
  })
}

pub fn rules_in_part_properly(was: Case, now: Case) -> Bool {
  now.rulings.all(it => was.rulings.has(it) or is_whole_or_proper(it))
}

pub fn is_whole_or_proper(ruling: Ruling) -> Bool {
  ruling.stretches.is_empty()
    or (ruling.is_upheld
      and not ruling.reason.is_blank()
      and are_parts_of(ruling.dispute.span, ruling.stretches))
}

// They're inside it, in order and apart, and none is all of it.
pub fn are_parts_of(whole: Span, parts: [Span]) -> Bool {
  parts.size <= 10
    and parts.all(it => whole.start <= it.start and it.end <= whole.end and it != whole)
    and every i in 1..parts.size { parts[i - 1].end < parts[i].start }
}

// A ruling needn't be weighed again while the statements stay in, and the terms stay the same.
pub fn keeps_no_outdated_ruling(was: Case, now: Case) -> Bool {
  is_as_it_was = was.has_both_statements()
    and now.by_customer.entries == was.by_customer.entries
    and now.by_provider.entries == was.by_provider.entries
    and now.particulars.terms == was.particulars.terms
  (is_as_it_was and now.rulings == was.rulings)
    or (is_as_it_was
      and now.rulings.all(it => was.rulings.has(it) or now.comparison().lapse_of(it) is none))
    or has_no_outdated_ruling(now)
}

pub fn has_no_outdated_ruling(case: Case) -> Bool {
  not case.has_both_statements() or case.rulings.all(it => case.comparison().lapse_of(it) is none)
}

pub fn drops_only_lapsed_rulings(was: Case, now: Case, at: Moment) -> Bool {
  if now.rulings == was.rulings { return true }
  was.rulings.all(ruling => {
    now.rulings.any(it => it.dispute == ruling.dispute)
      or (now.has_both_statements()
        and now.comparison().lapse_of(ruling) is some(why)
        and now.history.has(Event { at, by: "", what: :lapsed(ruling, why) }))
  })
}

// A case is opened with no rulings, so it never comes to have two on one dispute.
pub fn keeps_one_ruling_each(was: Case, now: Case) -> Bool {
  now.rulings == was.rulings
    or are_on_different_disputes(now.rulings)
    or not are_on_different_disputes(was.rulings)
}

pub fn are_on_different_disputes(rulings: [Ruling]) -> Bool {
  claim result == rulings.all_distinct(it => it.dispute)

  for at, ruling in rulings {
    if rulings[..at].any(it => it.dispute == ruling.dispute) { return false }
  }

  true
}

// A screen is known to be out of date by the length of the history, so no step may skip it.
pub fn records_each_step(was: Case, now: Case) -> Bool {
  now.history.size > was.history.size
    or (now.officer == was.officer
      and now.particulars == was.particulars
      and now.by_customer.standing == was.by_customer.standing
      and now.by_provider.standing == was.by_provider.standing
      and now.rulings == was.rulings
      and now.decision == was.decision)
}

pub fn adds_line(was: Case, now: Case, line: Event) -> Bool {
  any i in was.history.size..now.history.size { now.history[i] == line }
}

pub fn award_follows_rulings(now: Case) -> Bool {
  some(:awarded(amount)) = now.decision?.outcome else return true
  now.final_award() == amount
}
