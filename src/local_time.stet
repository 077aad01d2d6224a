// Everyone on a case goes by the clocks where the phone line is, wherever they are themselves.
import calls
import time
import tzdata
import zone { LocalTime, Zone }
import ../share/record { days_of_notice }
import ../share/span { Minute, Span }
import ./case_rules

pub fn zone_named(name: Str) -> Zone {
  tzdata.load(name) else fail calls.invalid("Choose a time zone from the list.", field: "time_zone")
}

pub fn today(time_zone: Str, now: Moment) -> time.Date { zone_named(time_zone).to_local(now).date }

pub fn in_words(day: time.Date) -> Text { zone.format("%B %-d, %Y", day.start_of_day()) }

fn check_not_past(due: time.Date, time_zone: Str, now: Moment) {
  claim succeeds == (case_rules.has_ended(due, time_zone, now) == false)

  if due < today(time_zone, now) {
    fail calls.invalid("That day has already passed.", field: "due")
  }
}

pub fn check_gives_notice(due: time.Date, time_zone: Str, now: Moment) {
  claim if succeeds {
    case_rules.is_a_week_off(due, time_zone, now)
      and case_rules.has_ended(due, time_zone, now) == false
  }

  check_not_past(due, time_zone, now)
  if due.day_number() - today(time_zone, now).day_number() < days_of_notice {
    fail calls.invalid(
      "Choose a day that's at least {days_of_notice} days from today.",
      field: "due",
    )
  }
}

pub fn check_may_move(was: time.Date, due: time.Date, time_zone: Str, now: Moment) {
  claim if succeeds and due < was { case_rules.is_a_week_off(due, time_zone, now) }
  claim if succeeds and due != was { case_rules.has_ended(due, time_zone, now) == false }

  if due < was { check_gives_notice(due, time_zone, now) }
  if due > was { check_not_past(due, time_zone, now) }
}

pub fn past_span(from: LocalTime, until: LocalTime, clocks: Zone, now: Moment) -> Span {
  start = past_minute(from, clocks, now, field: "start")
  end = past_minute(until, clocks, now, field: "end")
  if end <= start {
    fail calls.invalid("The end has to be after the start.", field: "end")
  }

  Span { start, end }
}

fn past_minute(typed: LocalTime, clocks: Zone, now: Moment, field: Str) -> Minute {
  moment = moment_at(typed, clocks, field)
  if moment > now {
    fail calls.invalid("That time hasn't come yet.", field: field)
  }

  moment.ms() / 60_000
}

// Anything earlier is taken for a slip in typing the year.
const first_year = 2000

pub fn moment_at(typed: LocalTime, clocks: Zone, field: Str) -> Moment {
  if typed.date.year < first_year { fail calls.invalid("Check the year.", field: field) }

  match clocks.to_moment(typed) {
    :unique(first) | :ambiguous(first, _) => first
    :skipped(_, _) => fail calls.invalid("The clocks went forward past that time.", field: field)
  }
}
