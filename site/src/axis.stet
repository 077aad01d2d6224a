// The timeline's scale.
import locale
import time
import zone { LocalTime }
import ../../share/span { Minute, Span, last_minute }

const hour = 60
const day = 24 * hour
const max_ticks = 8

// The minutes that there may be between two ticks.
const steps = [
  1,
  5,
  15,
  30,
  hour,
  2 * hour,
  3 * hour,
  6 * hour,
  12 * hour,
  day,
  2 * day,
  4 * day,
  7 * day,
]

// The stretch that shows all the spans, with a twentieth of their reach to spare at each end.
pub fn around(spans: [Span]) -> Span? {
  reach = try reach_of(spans)
  widened(reach, reach.length() / 20)
}

// The same for zooming in, with the length of the shortest to spare.
pub fn close_up(spans: [Span]) -> Span? {
  widened(try reach_of(spans), try spans.map(it => it.length()).min())
}

fn reach_of(spans: [Span]) -> Span? {
  Span { start: try spans.map(it => it.start).min(), end: try spans.map(it => it.end).max() }
}

fn widened(times: Span, margin: Int) -> Span {
  Span { start: max(0, times.start - margin), end: min(last_minute, times.end + margin) }
}

// How far along the window a minute is, from 0 to 100.
pub fn percent_along(window: Span, minute: Minute) -> F64 {
  F64((minute.clamp(window.start, window.end) - window.start) * 100) / F64(window.length())
}

pub data Tick { minute: Minute, is_midnight: Bool }

// They fall on round times by the zone's clocks, even if those change within the window.
pub fn ticks(window: Span, zone: Str) -> List<Tick> {
  least_step = window.length().ceil_div(max_ticks)
  step = steps.first_where(it => it >= least_step) else least_step.ceil_div(7 * day) * 7 * day
  (first, last) = (on_the_clock(window.start, zone), on_the_clock(window.end, zone))
  var found = List<Tick>()
  for reading in first.ceil_div(step) * step..=last by step {
    minute = from_the_clock(reading, zone) else continue
    found.push(Tick { minute, is_midnight: reading % day == 0 })
  }

  found
}

// What the zone's clocks read, as minutes since they read midnight on January 1, 1970.
fn on_the_clock(minute: Minute, zone: Str) -> Int {
  minute + (locale.utc_offset(span.moment_of(minute), zone) else 0s).ms() / 60_000
}

pub fn local_time(minute: Minute, time_zone: Str) -> LocalTime {
  as_utc = Moment.from_ms(on_the_clock(minute, time_zone) * 60_000)
  LocalTime { date: time.date(as_utc), time: time.time_of_day(as_utc) }
}

fn from_the_clock(reading: Int, zone: Str) -> Minute? {
  as_utc = Moment.from_ms(reading * 60_000)
  moment = try locale.moment_at(time.date(as_utc), time.time_of_day(as_utc), zone)
  Minute.of(moment.ms() / 60_000)
}
