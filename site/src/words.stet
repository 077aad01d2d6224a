// How amounts, times and stages are written on every screen.
import locale
import zone { Zone }
import ../../share/dispute { Kind, Lapse, Ruling }
import ../../share/record { Stage }
import ../../share/span { Span }
import ../../share/terms { Money, Terms, currency }
import ./clocks { date_and_time, reading_at }

pub fn money(amount: Money) -> Text { locale.money(amount, currency) }

// Rates are by the hour, so a long outage is in hours too.
pub fn duration(minutes: Int) -> Text {
  (hours, rest) = (minutes / 60, minutes % 60)
  if hours == 0 { return "{rest}m" }
  if rest == 0 { "{hours.with_commas()}h" } else { "{hours.with_commas()}h {rest}m" }
}

pub fn total_time(spans: [Span]) -> Text { duration(spans.sum(it => it.length())) }

pub fn terms_text(agreed: Terms) -> Text {
  rate = "{money(agreed.hourly_rate)} an hour"
  if agreed.grace_minutes == 0 { return "{rate}, with no grace period" }
  "{rate}, after {duration(agreed.grace_minutes)} of grace"
}

pub fn period(times: Span, zone: Zone) -> Text {
  (from, until) = (reading_at(times.start, zone), reading_at(times.end, zone))
  if from.date == until.date { return "{date_and_time(from)} – {locale.time(until.time)}" }
  "{date_and_time(from)} – {date_and_time(until)}"
}

pub fn zone_label(name: Str) -> Text { name.replace("_", " ") }

pub fn verdict(ruling: Ruling) -> Text {
  if ruling.is_in_part() { return "Upheld in part" }
  whole_verdict(ruling.dispute.kind, ruling.is_upheld)
}

table whole_verdict(kind: Kind, is_upheld: Bool) -> Str {
  :outage | true  => "Service was down"
  :outage | false => "Service was working"
  :pause  | true  => "Pause allowed"
  :pause  | false => "Pause refused"
}

// How much of its dispute a ruling in part upholds.
pub fn extent(ruling: Ruling) -> Text {
  finding = if ruling.dispute.kind is :outage {
    "Service was down"
  } else {
    "The pause was allowed"
  }

  "{finding} for {total_time(ruling.stretches)} of {duration(ruling.dispute.span.length())}"
}

pub fn lapse_text(why: Lapse) -> Text {
  match why {
    :dispute_gone => "its dispute went away when an account changed"
    :more_at_stake(minutes) => "the paid time at stake grew to {duration(minutes)}"
  }
}

pub table stage_label(stage: Stage) -> Str {
  :collecting => "Taking accounts"
  :ruling     => "With the officer"
  :decided    => "Decided"
  :dismissed  => "Dismissed"
}

pub view StageBadge(stage: Stage) {
  <span
    class="badge"
    class.primary={stage is :collecting}
    class.warning={stage is :ruling}
    class.success={stage is :decided}
  >
    {stage_label(stage)}
  </span>
}
