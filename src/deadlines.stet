// When a side's time to hand in its statement ends, and why. It's late once all of these days have
// ended in the case's time zone:
// - the case's due date;
// - for the provider, any day that it was given for a new agent;
// - the seventh day after notice was last given. That's only later than the due date if an earlier
//   release set that (upgrades/cases.stet), and nobody is shown it.
import time
import ../share/dispute { Side }
import ../share/record { days_of_notice }
import ./case { Case }
import ./case_rules
import ./local_time

pub type Ground = due_date | new_agent

// `last_day` is the day that the side is told. Once it's late, the officer may close its draft.
pub data Deadline { last_day: time.Date, ground: Ground, is_late: Bool }

pub fn of(case: Case, side: Side, now: Moment) -> Deadline {
  claim if succeeds and result.is_late {
    case_rules.has_ended(case.particulars.due, case.time_zone, now) == true
      and (side is :customer or case_rules.has_had_its_extra_time(case, now))
  }

  clocks = case.clocks()
  (last_day, today) = (last_day_of(case, side), clocks.to_local(now).date)
  Deadline {
    last_day,
    ground: if last_day == case.particulars.due { :due_date } else { :new_agent },
    is_late: last_day < today
      and today.day_number() - clocks.to_local(case.last_notice()).date.day_number()
        > days_of_notice,
  }
}

fn last_day_of(case: Case, side: Side) -> time.Date {
  claim case.particulars.due <= result
  claim if side is :customer { result == case.particulars.due }
  claim side is :customer or every it in case.history {
    if it.what is :gave_time(day) { day <= result }
  }

  var last = case.particulars.due
  if side is :customer { return last }
  for event in case.history {
    if event.what is :gave_time(until) and last < until { last = until }
  }

  last
}

// The day to give a provider that had nobody to answer until now, or none if it has that long.
pub fn day_for_new_agent(case: Case, now: Moment) -> time.Date? {
  until = local_time.today(case.time_zone, now).plus_days(days_of_notice)
    else panic("the calendar has ended")
  if last_day_of(case, :provider) < until { until } else { none }
}

// The provider never has less time than the customer, so the first draft settles it. That saves
// the list of cases from loading each one's time zone twice.
pub fn has_late_draft(case: Case, now: Moment) -> Bool {
  if case.by_customer.standing is :draft { return of(case, :customer, now).is_late }
  case.by_provider.standing is :draft and of(case, :provider, now).is_late
}

pub fn Deadline.in_words(self) -> Text {
  match @ground {
    :due_date => "the due date"
    :new_agent => local_time.in_words(@last_day)
  }
}
